# Reviews

## 2027-01-07, at e717c92
One bug was found, and it's about time. No pixel was found that NOTES.md rules out.

### What was tried
All of it went through the built package, from a program that had added it with `stet add`.
- About 190,000 generated scenes, against a new model in floats: every shape, spread and call, 1 to 256 stops with many ties, and runs at the edges of the plane. They were checked for true colors, split runs, spare bits and rule 8. About 120,000 were also packed, in either order, and compared bit for bit. Another 15,000 ran without AVX-512.
- About 13,000 scenes with uneven stops, each slid under the dither's 64 places, for rules 3 and 4.
- A hard edge on each pixel's center in turn, in mirrored linear and radial gradients of 2 to 199 pixels.
- Bad stops and geometry, misuses, the README's examples, the demo and the packed benchmark. slow/every_ratio.stet passes.
- Times for tables of 256 to 65,536 stops, changing one argument at a time.

### Bug: a blend with a stop in each pixel can take a minute a frame, depending on the color under it
**Input.** Fine shaded stripes, as a table of black stops, blended over a flat orange screen of 3840 by 2160:

```stet
stops = List.filled_by(3841, i => {
  Stop { at: F64(i) / 3840.0, color: 0, opacity: if i % 4 < 2 { 40 } else { 100 } }
})
(left, right) = (Point { x: 0.0, y: 0.0 }, Point { x: 3840.0, y: 0.0 })
shade = Painter(stops, :linear(left, right), :rgb(8, 8, 8))
for y in 0..2160 {
  var row = List.filled(3840, u32(0xff8000))
  shade.blend(0, y, edit row)
}
```

**The right answer.** It should take under a second, as it does over FF8001. README.md says that a pixel "looks at the stops around it", in 50 to 250 ns at a greater density than this. For a screen of 1920 by 1080 it gives 80 ms with a stop in each pixel, and 4.6 ms with a stop in each row.

**What it did.** It took 62 s, on an idle machine with AVX-512. The time for each pixel grows with the size of the whole table, although the stops stay one pixel apart:

| The same stripes | Over FF8001 | Over FF8000 |
|-|-|-|
| 3,841 stops across 3840 by 2160 | 0.57 s | 62 s |
| 1,921 stops across 1920 by 1080 | 0.14 s | 7.9 s |
| 1,081 stops down 1920 by 1080 | 0.04 s | 3.0 s |
| 481 stops down 800 by 480, in RGB565, over FC01 or FC00 | 0.01 s | 0.37 s |

White stripes do the same over 2060FF, and not over 2060FE.

### For the owner to decide
Each of these is a gap that README.md or NOTES.md names, so none is counted as a bug.
1. **A translucent color can be speckled where the same color, opaque, is clean.** In RGB565, one stop of C60000 fills with C000 throughout. FF0000 of opacity 198 is that color over black, but 5 pixels in 64 get C800, in a fill or in a blend over black. Should rule 3 cover it?
2. **Very dense tables blend slowly even without that bug,** which README.md gives only as "more if they're denser". A fade of 256 stops, in rings that repeat every 4 pixels, takes about 1.4 µs a pixel at a coverage of 40 in RGB565. That's 2.9 s for 1920 by 1080, where its fill takes 0.09 s.
3. **A blend over black isn't quite the fill.** For a radial fade of two stops in RGB565, 0.5% of the pixels differ, and for one of 256 stops in 60 pixels, 2%. That could show as a faint seam where one part of a picture is filled and the next is blended.
4. **Rounding moves hard edges.** A gradient one pixel long, at 10 degrees, has its edge 2 pixels out of place after 1,080 rows. A sweep that repeats every 7.2 degrees has the pixels at exactly 180 on the other side of their edge from those at 0.
