# gradient
This package paints linear, radial and sweeping gradients into rows of pixels, or blends translucent ones over them. It's for displays with few colors, where a smooth background would turn into stripes. It hides those bands with a fine, regular speckle, called ordered dither, and leaves hard edges and fast ramps clean.

Add it to a project with `stet add DIR paint/gradient`, where DIR is this folder. To see what it paints, run the demo from this folder, which saves gradients.bmp:

    stet build demo/main.stet -o tmp/demo && tmp/demo

## Filling a row
```stet
import paint/gradient { Painter, Point, Stop }

fn main() {
  stops = [
    Stop { at: 0.0, color: 0x141e50 },
    Stop { at: 0.7, color: 0xffb45a },
    Stop { at: 0.7, color: 0x000000 },  // A second stop at 0.7 makes a hard edge.
  ]

  glow = Painter(stops, :radial(Point { x: 160.0, y: 120.0 }, 150.0), :rgb(5, 6, 5))

  var row = [u16(0); 320]
  glow.fill(0, 100, edit row)  // This is row 100, from column 0.
  Console.print("{row[0].hex(4)} {row[160].hex(4)}")  // 0000 39ca
}
```

`Painter(stops, shape, target, spread = :pad)` prepares a gradient once. Then `fill(x, y, edit run)` paints any run of row y, from column x onward, and runs can come in any order.

| Argument | What it can be |
|-|-|
| `stops` | One or more, in order, each with a position from 0 to 1, a color as 0xRRGGBB, and an opacity from 0 to 255, which is 255 if it's left out |
| `shape` | `:linear(from, to)`, `:radial(center, radius)` or `:sweep(center, from, to)`. A sweep's angles are in degrees, clockwise from the right, and it goes counterclockwise if `to` is the smaller |
| `target` | `:rgb(red, green, blue)` or `:gray(bits)`, with 1 to 8 bits in a channel. Blue takes a pixel's lowest bits, then green, and then red |
| `spread` | What lies beyond the ends: `:pad`, `:repeat` or `:reflect` |
| `run` | A slice of u8, u16 or u32, with one item for each pixel |

The pixel at (0, 0) has its center at the point (0.5, 0.5), and y grows downward. Coordinates, radii and angles have to be within 1,000,000 of 0. Points and radii are rounded to 1/256 of a pixel, and angles to about a four-millionth of a degree. That can tilt a very short linear gradient, so set its two points well apart if its direction matters.

`fill` ignores what the run held, and shows translucent stops as over black.

## Blending over a row
```stet
import paint/gradient { Painter, Point, Stop }

fn main() {
  stops = [Stop { at: 0.0, color: 0, opacity: 0 }, Stop { at: 1.0, color: 0, opacity: 128 }]
  (top, bottom) = (Point { x: 0.0, y: 0.0 }, Point { x: 0.0, y: 240.0 })
  scrim = Painter(stops, :linear(top, bottom), :rgb(5, 6, 5))

  var row = [u16(0xffff); 320]  // A row of the photo.
  scrim.blend(0, 200, edit row)

  var letter = [u16(0xffff); 3]  // What's under the soft edge of a letter.
  scrim.blend_masked(40, 200, edit letter, [0, 128, 255])
  Console.print("{row[0].hex(4)} {letter[0].hex(4)} {letter[1].hex(4)}")  // 9492 ffff ce59
}
```

`blend(x, y, edit run, coverage = 255)` paints over the pixels that the run holds, and `blend_masked(x, y, edit run, mask)` takes a coverage for each of them. A coverage goes from 0 to 255.

A pixel's strength is its opacity times its coverage, each as a fraction of 255. Its true result is the gradient's color times the strength, plus the old color times the rest, and that result is what's dithered. Bits above `pixel_bits()`, such as an alpha byte, are ignored and kept.

## Packed rows
E-paper and small OLED panels keep 8, 4 or 2 pixels in each byte. These calls paint such bytes, for any gray or color display whose pixels have 1, 2 or 4 bits in all.

```stet
import paint/gradient { Painter, Point, Stop }

fn main() {
  stops = [Stop { at: 0.0, color: 0x000000 }, Stop { at: 1.0, color: 0xffffff }]
  (left, right) = (Point { x: 0.0, y: 0.0 }, Point { x: 800.0, y: 0.0 })
  fade = Painter(stops, :linear(left, right), :gray(1))

  var frame = List.filled(100 * 480, u8(0))  // A row of 800 pixels takes 100 bytes.
  for y in 0..480 { fade.fill_packed(0, y, 800, edit frame[100 * y..]) }

  // Blend 10 pixels from column 403, which is in byte 50 of its row.
  shadow = Painter([Stop { at: 0.0, color: 0 }], :linear(left, right), :gray(1))
  shadow.blend_packed(403, 0, 10, edit frame[50..])
  Console.print("{frame[50].hex(2)} {frame[51].hex(2)} {frame[52].hex(2)}")  // 40 05 55
}
```

- `fill_packed(x, y, count, edit bytes, order = :highest_first)`
- `blend_packed(x, y, count, edit bytes, coverage = 255, order = :highest_first)`
- `blend_packed_masked(x, y, count, edit bytes, mask, order = :highest_first)`

Each gives `count` pixels the values that the unpacked call would, and changes no others. A run may start and end anywhere in a byte. `bytes` starts with the one that holds column x, and may go on past the run. Column 0 begins a byte, and bytes go on evenly to either side of it. A byte's leftmost pixel is in its highest bits, or with `order: :lowest_first` in its lowest. A mask has one coverage for each pixel, starting with the run's first.

## Failures and panics
`Painter` fails with `BadStops` or `BadGeometry` if it's given no stops, stops that are out of order, a position, coordinate, radius or angle that's out of range, or a gradient with no length.

Painting panics, before it writes any pixel, if the run leaves the range of coordinates, its items have fewer bits than `pixel_bits()`, or a mask's length isn't the run's. A packed call also panics if the display has any other depth, or there are too few bytes.

A color, an opacity or a depth that's out of range, such as a color with an alpha byte, panics in your own code. Check outside input with `Color.of`, `Opacity.of` and `Depth.of`.

## Limits
**A blend over another blend may get the wrong shade.** Fills and blends have different patterns of dither, but all blends share one. Black of opacity 64 over white leaves 75% white at 1 bit, however often it's blended, so a fade-out by repeated weak blends never reaches black. Instead, start each frame from the original picture, and blend once with a coverage that grows to 255. Where two shadows of one color overlap, blend them as one, with a mask that combines their coverages.

**A blend of closely packed stops is slower.** On one core of a server, a pixel of a smooth gradient takes under 1 ns to fill, and a few to blend. The most that a blended pixel takes there depends only on the number of stops, and not on their spacing, the background or the coverage. It's 2 µs for up to 256 stops, 3 µs for 4,096, 6 µs for 65,536 and 12 µs for a million. Beyond that, allow 2 µs more for each doubling. [bench/README.md](bench/README.md) has more times.

**Firmware with no C library can't use this package,** because preparing a gradient allocates. That takes about 3 KB for a few stops, and up to 64 KB more for a horizontal gradient.

## What's proved
The compiler proves these for every gradient, and for runs of u8, u16 and u32. The rules are numbered as in [NOTES.md](NOTES.md). A level is one of the steps that a display's channel can show, so a channel of 5 bits has 32.

- **Split runs (rule 1).** A pixel gets the same value however its row is split, and however wide the run's items are. A blended one depends only on its place, its old value and its coverage.
- **Hard edges (rule 2).** Each channel stays in the range of the two stops that the pixel's center lies between, rounded outward to whole levels, whatever lies across an edge. Beyond the first stop or the last, only that stop counts. In a blend, the range is that of the stops' true results. No channel wraps, or spills into the next.
- **No speckle (rule 3).** If those two stops are opaque, and the display shows a channel of both exactly, as the same level, a filled pixel has that level. So does a blended pixel, if both true results are the same whole level.
- **True colors (rule 5).** In a linear fill, each channel is less than one level from the straight line between its two stops. In a blend of any shape, it's less than one level from the line between their true results, except where rule 8 makes it a fill.
- **No crash (rule 6).** Preparing and painting always finish. They only panic for the misuses above, which are checked on every call. Painting never allocates, which the compiler checks for native code.
- **Clear pixels (rule 7).** Where the opacity or the coverage is 0, a blend keeps every bit of the pixel. It always keeps the bits that the display doesn't use.
- **Opaque stops (rule 8).** If all the stops are opaque, a fully covered pixel has exactly the levels that `fill` gives.
- **Packed rows (rules 9 and 10).** Each pixel gets the value that the unpacked call gives it, and every bit outside the run is kept. Bytes that reach the run's last pixel are always enough.
- **What's accepted.** Stops that are missing, out of range or out of order are refused. Good ones are accepted with any geometry that's in range and spans 0.004 of a pixel across or down, or 0.000001 degrees. That geometry is only rounded.

A sweep's pixels are proved on one assumption, which is that a division that's done in floats gives exact quotients. slow/every_ratio.stet checks that by trying every pair of numbers, and the ordinary tests try a sample.

## What's only tested
Most of these are tested on generated scenes, against a model in floats. The tests also cover the proved rules, on sweeps too, and compare every way of filling with a plain version, pixel for pixel.

- **Where a pixel lies.** The proofs use the package's own formulas for a pixel's projection, distance and angle. The tests find those true to 1/128 of a pixel, or in a sweep to 0.000006 degrees.
- **The true color of a radial or sweeping fill (rule 5).** It's only proved to stay in its two stops' range, and from black to white that's every level. The tests find it less than one level, plus 1/32, from its true color.
- **Which pixels are dithered, and by what pattern (rule 4).** Where bands would be over two pixels wide, a channel averages to its true level, and where they're narrower it has the nearest. That's tested on fills and blends of three stops, and a curved gradient is allowed about 1/32 of a level more. In tables of up to 300 stops it's tested for bands of 10 pixels or more, and a slow blend of up to 3,000 is tested to be dithered throughout. A blend's shortcuts are compared with always searching for its bands. A channel of 1 bit has only two levels, so there every shade between them rests on these tests.
- **A blend's shade over a fill.** Where one color is blended over a fill of one color, each channel's mean in an aligned block of 8 by 8 pixels is within 1/16 of a level of the mean of its true results.
- **Painting never divides (rule 6).** A script reads all the machine code that painting can reach. It needs objdump and x86-64, and is skipped without them.
- **How long a call takes.** The limits above are measured. A script times fine stripes, tight rings and 400 generated tables beside other painting, and fails if one is too slow.
- **Refusals.** Bad geometry is refused, each refusal has the right failure, and each misuse of a blend or a packed run panics.
