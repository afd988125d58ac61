# Reviews
The bugs below have been fixed, and the owner has answered the questions. NOTES.md and README.md say what holds today.

## 2027-01-07, at e717c92
One bug was found, and it's about time. No pixel was found that NOTES.md rules out.

### What was tried
All of it went through the built package, from a program that had added it with `stet add`.
- About 190,000 generated scenes, against a new model in floats: every shape, spread and call, 1 to 256 stops with many ties, and runs at the edges of the plane. They were checked for true colors, split runs, spare bits and rule 8. About 120,000 were also packed, in either order, and compared bit for bit. Another 15,000 ran without AVX-512.
- About 13,000 scenes with uneven stops, each slid under the dither's 64 places, for rules 3 and 4.
- A hard edge on each pixel's center in turn, in mirrored linear and radial gradients of 2 to 199 pixels.
- Bad stops and geometry, misuses, the README's examples, the demo and the packed benchmark. slow/every_ratio.stet passes.
- Times for tables of 256 to 65,536 stops, changing one argument at a time.

### Bug: a blend with a stop in each pixel can take a minute a frame, depending on the color under it
**Input.** Fine shaded stripes, as a table of black stops, blended over a flat orange screen of 3840 by 2160:

```stet
stops = List.filled_by(3841, i => {
  Stop { at: F64(i) / 3840.0, color: 0, opacity: if i % 4 < 2 { 40 } else { 100 } }
})
(left, right) = (Point { x: 0.0, y: 0.0 }, Point { x: 3840.0, y: 0.0 })
shade = Painter(stops, :linear(left, right), :rgb(8, 8, 8))
for y in 0..2160 {
  var row = List.filled(3840, u32(0xff8000))
  shade.blend(0, y, edit row)
}
```

**The right answer.** It should take under a second, as it does over FF8001. README.md says that a pixel "looks at the stops around it", in 50 to 250 ns at a greater density than this. For a screen of 1920 by 1080 it gives 80 ms with a stop in each pixel, and 4.6 ms with a stop in each row.

**What it did.** It took 62 s, on an idle machine with AVX-512. The time for each pixel grows with the size of the whole table, although the stops stay one pixel apart:

| The same stripes | Over FF8001 | Over FF8000 |
|-|-|-|
| 3,841 stops across 3840 by 2160 | 0.57 s | 62 s |
| 1,921 stops across 1920 by 1080 | 0.14 s | 7.9 s |
| 1,081 stops down 1920 by 1080 | 0.04 s | 3.0 s |
| 481 stops down 800 by 480, in RGB565, over FC01 or FC00 | 0.01 s | 0.37 s |

White stripes do the same over 2060FF, and not over 2060FE.

### For the owner to decide
Each of these is a gap that README.md or NOTES.md names, so none is counted as a bug.
1. **A translucent color can be speckled where the same color, opaque, is clean.** In RGB565, one stop of C60000 fills with C000 throughout. FF0000 of opacity 198 is that color over black, but 5 pixels in 64 get C800, in a fill or in a blend over black. Should rule 3 cover it?
2. **Very dense tables blend slowly even without that bug,** which README.md gives only as "more if they're denser". A fade of 256 stops, in rings that repeat every 4 pixels, takes about 1.4 µs a pixel at a coverage of 40 in RGB565. That's 2.9 s for 1920 by 1080, where its fill takes 0.09 s.
3. **A blend over black isn't quite the fill.** For a radial fade of two stops in RGB565, 0.5% of the pixels differ, and for one of 256 stops in 60 pixels, 2%. That could show as a faint seam where one part of a picture is filled and the next is blended.
4. **Rounding moves hard edges.** A gradient one pixel long, at 10 degrees, has its edge 2 pixels out of place after 1,080 rows. A sweep that repeats every 7.2 degrees has the pixels at exactly 180 on the other side of their edge from those at 0.

## 2027-01-07, a second review, at 2b9afaf
The first review judged one call at a time, so this one began with calls that paint over each other. It found one new bug, and that the first review's bug is far easier to hit on gray displays.

### What was tried
All of it went through programs that had added the package with `stet add`.
- Blends over the package's own fills, and over its own blends, on grays of 1 to 4 bits and in RGB565.
- 20,000 generated scenes, filled, blended and packed, as a native build, a development build, JavaScript and Wasm. All four have the same checksums. A program for aarch64 builds, but couldn't be run here.
- A user's `stet release` of the README's packed example, which passes and prints what the README says.
- One painter shared between threads, in 500 scenes, and a run that's passed as its own mask. Neither changes a pixel.
- 50,000 slanted tables with rests and hard edges, and stops over two pixels apart, filled and also blended over black. Only 6 pixels in 100,000 differ.
- Times for 30,000 scenes of up to 20 stops, for bell-shaped shadows of up to 1,024, and for preparing up to a million. None was slow enough to count.

### Bug: a blend over the package's own dither gets the wrong shade, and a shadow can be invisible
**Input.** A half-opaque black shadow over a mid-gray background, on a 1-bit screen:

```stet
line: Geometry = :linear(Point { x: 0.0, y: 0.0 }, Point { x: 800.0, y: 0.0 })
paper = Painter([Stop { at: 0.0, color: 0x808080 }], line, :gray(1))
shadow = Painter([Stop { at: 0.0, color: 0, opacity: 128 }], line, :gray(1))
var frame = List.filled(100 * 480, u8(0))
for y in 0..480 {
  paper.fill_packed(0, y, 800, edit frame[100 * y..])
  shadow.blend_packed(0, y, 800, edit frame[100 * y..])
}
```

**The right answer.** Half the pixels are white before the shadow, and by NOTES.md the true result of each is 0.498. So about a quarter should be white after it. This is ordinary use, and the demo also fills and then blends.

**What it did.** The shadow changed none of the 48,000 bytes, which stay 55 and AA. Nor did shadows of opacity 32, 64 or 96. Over the same gray with 55 and AA swapped, the shadow made the screen solid black.

It also brings back bands, which rule 4 is meant to prevent, and it builds up over layers. Each fade here goes from black to white across the screen, and has no bands before the blend.

| What was painted | The right answer | What it did |
|-|-|-|
| That shadow over a fade of 800 pixels, at 1 bit | A fade from black to 50% | The left half isn't darkened, and the right half is one flat band |
| The same at 2 or 4 bits | A smooth fade | Flat bands of about 270 or 50 pixels, which are plain to see |
| The same across 1,920 pixels, in RGB565 | A smooth fade | Blue has flat bands of up to 64 pixels |
| Black of opacity 64 over white at 1 bit, twice or 10 times | 56% or 6% white | 75% white, the same as after once |
| Black of opacity 8 over white in RGB565, 200 times, as a fade-out | Black, since red's true level is 0.05 of 31 | A grid of colored dots, with reds from 0 to 31 that average 15.5. Row 0 starts 0000 8210 2084 A294 |

No proved claim is broken, since each call gives each pixel one of its two nearest levels. The averages that README.md calls tested are over a flat background. It's counted as a bug because no owner would want a shadow that can't be seen, and neither README.md nor NOTES.md warns of it. **The owner should see this before it's fixed,** since the ticket on blending asked for the result to be dithered "by today's pattern".

### The first review's bug is the usual case on gray displays
That review saw its stripes go slow only over particular colors. On a gray display they're slow over most backgrounds: 246 of the 256 levels at 8 bits, and 11 of the 16 at 4 bits. A fix should be tried on these too.

| The same stripes, with a stop in each pixel | In RGB888, over 8D8D8D | In 8-bit gray, over 8D | In 4-bit gray, over white |
|-|-|-|-|
| 800 by 480 | 0.05 s | 1.4 s | 1.4 s |
| 1920 by 1080 | 0.24 s | 17 s | 17 s |

### For the owner to decide
The first review's four questions are still open, and there's one more.

5. **The package can't go into firmware that has no C library.** `stet build --lib c --freestanding` refuses a library that allocates, and preparing a `Painter` does. README.md only promises that painting never allocates, but it does speak of e-paper and small OLED panels.
