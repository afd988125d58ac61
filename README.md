# gradient
Fills runs of pixels with linear, radial and sweeping gradients, or blends translucent ones over them. It steps through a color ramp by integer differences, and adds an 8 by 8 ordered dither only where the display would show bands.

Add it to a project with `stet add DIR paint/gradient`, where DIR is this folder.

```stet
import paint/gradient { Painter, Point, Stop }

fn main() {
  stops = [
    Stop { at: 0.0, color: 0x141e50 },
    Stop { at: 0.7, color: 0xffb45a },
    Stop { at: 0.7, color: 0x000000 },  // A second stop at 0.7 makes a hard edge.
  ]

  glow = Painter(stops, :radial(Point { x: 160.0, y: 120.0 }, 150.0), :rgb(5, 6, 5))

  var row = [u16(0); 320]
  glow.fill(0, 100, edit row)  // This is row 100, from column 0.
  Console.print("{row[0].hex(4)} {row[160].hex(4)}")  // 0000 39ca
}
```

`Painter(stops, shape, target, spread = :pad)` prepares a gradient once, and `fill(x, y, edit run)` paints any run of it, in any order.

| Argument | What it can be |
|-|-|
| `stops` | One or more, in order, each with a position from 0 to 1, a color as 0xRRGGBB, and an opacity from 0 to 255, which is 255 if it's left out |
| `shape` | `:linear(from, to)`, `:radial(center, radius)` or `:sweep(center, from, to)`. A sweep's angles are in degrees, clockwise from the right, and it goes counterclockwise if `to` is the smaller |
| `target` | `:rgb(red, green, blue)` or `:gray(bits)`, with 1 to 8 bits in a channel. Blue takes a pixel's lowest bits, then green, and then red |
| `spread` | What lies beyond the ends: `:pad`, `:repeat` or `:reflect` |
| `run` | A slice of u8, u16 or u32, with one item for each pixel |

The pixel at (0, 0) has its center at the point (0.5, 0.5), and y grows downward. Points and radii are rounded to 1/256 of a pixel, and angles to about a four-millionth of a degree. That can tilt a very short linear gradient, so set its two points well apart if its direction matters. So that the arithmetic fits in 64 bits, coordinates, radii and angles have to be within 1,000,000 of 0.

`Painter` fails with `BadStops` or `BadGeometry` if it's given no stops, stops that are out of order, a position, coordinate, radius or angle that's out of range, or a gradient with no length. Filling or blending panics if the run leaves that range, if its items have fewer bits than `pixel_bits()`, or if a mask's length isn't the run's. That's before any pixel is written. Colors, opacities and depths have ranged types, so one that's out of range, such as a color with an alpha byte, panics in your own code. Check outside input with `Color.of`, `Opacity.of` and `Depth.of`.

## Blending
```stet
import paint/gradient { Painter, Point, Stop }

fn main() {
  stops = [Stop { at: 0.0, color: 0, opacity: 0 }, Stop { at: 1.0, color: 0, opacity: 128 }]
  (top, bottom) = (Point { x: 0.0, y: 0.0 }, Point { x: 0.0, y: 240.0 })
  scrim = Painter(stops, :linear(top, bottom), :rgb(5, 6, 5))

  var row = [u16(0xffff); 320]  // A row of the photo.
  scrim.blend(0, 200, edit row)

  var letter = [u16(0xffff); 3]  // What's under the soft edge of a letter.
  scrim.blend_masked(40, 200, edit letter, [0, 128, 255])
  Console.print("{row[0].hex(4)} {letter[0].hex(4)} {letter[1].hex(4)}")  // 9492 ffff ce59
}
```

`blend(x, y, edit run, coverage = 255)` paints over the pixels that the run holds, and `blend_masked(x, y, edit run, mask)` takes a coverage for each of them. A coverage is a u8, and weakens the gradient as opacity does. The result is dithered once, at the end, where its own bands would show. Bits above `pixel_bits()`, such as an alpha byte, are kept.

`fill` ignores what the run held, and shows translucent stops as over black.

A blend has its own pattern of dither, so it gets the right shade over a fill. **A blend over another blend may not,** since those share a pattern. Black of opacity 64 over white leaves 75% white at 1 bit, however often it's blended, so a fade-out by repeated weak blends never reaches black. Instead, start each frame from the original picture, by filling it again or copying it, and blend once with a coverage that grows to 255. Where two shadows of one color overlap, blend them as one, with a mask that combines their coverages.

## Packed rows
E-paper and small OLED panels keep 8, 4 or 2 pixels in each byte. These calls paint such bytes, for any display whose pixels have 1, 2 or 4 bits in all.

```stet
import paint/gradient { Painter, Point, Stop }

fn main() {
  stops = [Stop { at: 0.0, color: 0x000000 }, Stop { at: 1.0, color: 0xffffff }]
  (left, right) = (Point { x: 0.0, y: 0.0 }, Point { x: 800.0, y: 0.0 })
  fade = Painter(stops, :linear(left, right), :gray(1))

  var frame = List.filled(100 * 480, u8(0))  // A row of 800 pixels takes 100 bytes.
  for y in 0..480 { fade.fill_packed(0, y, 800, edit frame[100 * y..]) }

  // Blend 10 pixels from column 403, which is in byte 50 of its row.
  shadow = Painter([Stop { at: 0.0, color: 0 }], :linear(left, right), :gray(1))
  shadow.blend_packed(403, 0, 10, edit frame[50..])
  Console.print("{frame[50].hex(2)} {frame[51].hex(2)} {frame[52].hex(2)}")  // 40 05 55
}
```

- `fill_packed(x, y, count, edit bytes, order = :highest_first)`
- `blend_packed(x, y, count, edit bytes, coverage = 255, order = :highest_first)`
- `blend_packed_masked(x, y, count, edit bytes, mask, order = :highest_first)`

Each gives `count` pixels the values that the unpacked call would, and changes no others. `bytes` starts with the one that holds column x, and may go on past the run. Column 0 begins a byte. A byte's leftmost pixel is in its highest bits, or with `order: :lowest_first` in its lowest. A mask has one coverage for each pixel.

They panic, before any pixel is written, if the display is of any other depth, the run leaves the range of coordinates, there are too few bytes, or a mask's length isn't `count`.

## The demo and the benchmarks
    stet build demo/main.stet -o tmp/demo && tmp/demo     # saves gradients.bmp
    stet build bench/interface.stet -o tmp/interface && tmp/interface
    stet build bench/main.stet -o tmp/bench && tmp/bench
    stet build bench/scrims.stet -o tmp/scrims && tmp/scrims
    stet build bench/panel.stet -o tmp/panel && tmp/panel
    stet build bench/worst.stet -o tmp/worst && tmp/worst
    stet build bench/tables.stet -o tmp/tables && tmp/tables

The demo paints five gradients and two blends on four displays. The first benchmark paints an animated interface of 1920 by 1080 pixels, with a background, 300 widgets, lettering and a color scale. The second times one gradient at a time, in RGB565. These times are from one core of a 2.3 GHz server.

| | With AVX-512 | With AVX2 |
|-|-|-|
| A frame of the interface, in RGB565 | 6.3 ms | 11 ms |
| The same in RGB888 | 6.9 ms | 13 ms |
| A pixel of a smooth gradient | 0.2 to 0.5 ns | 0.5 to 0.9 ns |
| A pixel where stops are a few pixels apart | 1.3 to 4.4 ns | 1.8 to 7.7 ns |
| A run of 5 pixels, linear or sweeping | 15 or 76 ns | 21 or 90 ns |

The third blends over a whole screen of noise. These times are from one core of a 2.1 GHz server, where fills take about 1.4 times as long as they do above. RGB565 and RGB888 take about the same.

| A blend of 1920 by 1080 pixels | With AVX-512 | With AVX2 |
|-|-|-|
| A linear scrim, with or without a mask | 4.4 ms | 7 ms |
| A vertical one, with up to a stop in each row | 4.6 ms | 7 ms |
| A radial vignette, of 2 or 16 stops | 4.9 or 6.6 ms | 7.3 or 9 ms |
| A sweep | 9.5 ms | 14 ms |
| A slanted or radial table of 256 stops | 11 or 20 ms | 17 or 28 ms |
| A slanted table with a stop in each pixel | 80 ms | 120 ms |
| Opaque stops at full coverage | 1.0 ms | 1.8 ms |
| A masked run of 5 pixels | 160 ns | 220 ns |

Where stops are less than two pixels apart and the blend may be fast, a pixel samples the stops around it. Stripes with a stop in each pixel take about 35 ns a pixel over any background, and rings of 256 stops in 4 pixels take 120 ns, or 3.5 times their fill. bench/tables.stet times those.

**The most that a blended pixel takes** depends only on the number of stops, and not on their spacing, the background or the coverage. bench/worst.stet times the slowest case that's known, in which a table is squeezed into a pixel or two and the background is chosen against the dither. These times are from one core of a server that blends a linear scrim in 2.7 ms, with AVX-512 or AVX2, and in runs of any length.

| Stops | The slowest pixel that's known | At most |
|-|-|-|
| Up to 256 | 0.7 µs | 2 µs |
| Up to 4,096 | 1.0 µs | 3 µs |
| Up to 65,536 | 2.3 µs | 6 µs |
| Up to a million | 5.2 µs | 12 µs |

Beyond that, allow 2 µs more for each doubling, which is mostly spent waiting for memory.

bench/panel.stet paints a packed screen of 800 by 480 pixels, of 1 to 4 bits. These times are from one core of a 2.0 GHz server. Packing takes about 0.03 ms of a fill, and up to 0.1 ms of a blend.

| A packed screen of 800 by 480 | With AVX-512 | With AVX2 |
|-|-|-|
| A vertical or a slanted fill | 0.05 or 0.11 ms | 0.06 or 0.21 ms |
| A radial fill | 0.35 to 0.45 ms | 0.6 to 0.8 ms |
| A sweeping fill | 0.2 to 0.3 ms | 0.35 to 0.5 ms |
| A linear, radial or sweeping blend | 0.7, 0.9 or 1.5 ms | 1.2, 1.4 or 2.3 ms |

Preparing a gradient of a few stops takes about 1 µs and 3 KB. A horizontal one also paints 8 rows beforehand, which takes up to 64 KB, and about 5 µs for a smooth one that crosses the screen. Preparing allocates, so firmware with no C library can't use this package.

## How it paints
span.stet is the general painter. It cuts a row into cells of 8 to 128 pixels, and steps along a parabola in each. The others give exactly its pixels, 16 at a time.

| Gradient | Module | Method |
|-|-|-|
| Vertical | linear | Repeats one pattern along the row |
| Horizontal | strip | Copies from the 8 rows, if they're at most 2,048 pixels long, or repeat within 512 |
| Slanted | linear | Steps straight from stop to stop |
| Narrow stripes | stripes | Steps the positions, and looks up a color in each lane |
| Radial and sweeping | curved, block, short | Measures and judges many cells at once, by gauge and survey |

The general painter takes the few linear pixels whose rounding is in doubt. It also takes a radial or sweeping gradient that has over 16 segments between its stops, sweeps more than one turn, or is painted nearly 4,000 pixels or more from its center. Those take about 0.6 ns a pixel if they're smooth, and 13 ns if they're busy.

A blend has no cells. batch.stet measures each pixel, mix.stet mixes it with what's under it, and judge.stet and band.stet decide its dither. dither.stet has both patterns. With opaque stops, a fully covered pixel is filled instead.

A packed run is painted 1,024 pixels at a time on the stack, with a byte for each, by the unpacked code. packed.stet moves them in and out of the caller's bytes.

## What's proved
The rules are numbered as in NOTES.md. A level is one of the steps that a display's channel can show, so a channel of 5 bits has 32. The list at the end of this section says what the proofs leave out.

### Filling
These are proved of what `fill` writes, by every method, for any gradient and for runs of u8, u16 and u32. proved.stet states them, pixel.stet says what each pixel is, and proofs/ has the lemmas. A translucent stop's levels are its color's times its opacity.
- **Split runs (rule 1).** Two runs of a row agree wherever they overlap. A u8 or u16 run gets the same values as a u32 one.
- **Hard edges (rule 2).** Each channel of a pixel stays in the range of the two stops that its center lies between, rounded outward to whole levels, whatever lies across an edge. Before the first stop or after the last, only that stop counts. No channel wraps from black to white, or spills into the next.
- **No speckle (rule 3).** If those stops are opaque, and the display shows a channel of both exactly, as the same level, the pixel has that level. A translucent stop can be speckled even if the display shows its color over black exactly.
- **True colors (rule 5).** In a linear gradient, each channel of a pixel is less than one level from the straight line between its two stops. That's measured from their own colors, or on a gray display their brightness, with no rounding to a level unless the display shows them exactly.
- **No crash (rule 6).** `Painter` and `fill` always finish. They never panic, unless a run leaves the range of coordinates or its items are too narrow, which is checked on every call. `fill` never allocates, which the compiler checks for native code.
- **What's accepted.** Stops that are missing, out of range or out of order are refused. Good ones are accepted with any geometry that's in range and spans 0.004 of a pixel across or down, or 0.000001 degrees. Its points, radius and angles are only rounded, to the nearest unit.

### Blending
These are proved of what `blend` and `blend_masked` write, for any gradient, old pixels and coverage, and for runs of u8, u16 and u32. proved_blends.stet states them, and blended.stet says what each pixel is. A stop's true result is what blending it alone would give with no rounding: its color, weighted by its opacity times the coverage, over the old level.
- **Split runs (rule 1).** A pixel's new value depends only on its place, its old value and its coverage. It makes no difference how the coverage is given, or how wide the run's items are.
- **Hard edges (rule 2).** As in a fill, each channel stays in the range of its own two stops' true results, rounded outward to whole levels.
- **No speckle (rule 3).** If those results are the same whole level, the pixel has that level.
- **True results (rule 5).** Each channel is less than one level from the straight line between those results, in every shape. The exception is a fully covered pixel of opaque stops, which has what's proved of a fill.
- **No crash (rule 6).** A blend always finishes and never allocates. It only panics where `fill` would, or if a mask has the wrong length, which is checked at the start of every call.
- **Clear pixels (rule 7).** Where the opacity or the coverage is 0, every bit of the pixel is kept. Bits that the display doesn't use are always kept.
- **Opaque stops (rule 8).** If all the stops are opaque, a fully covered pixel has exactly the levels that `fill` gives.

### Packed rows
These are proved of all three packed calls, for each depth and order, and for runs that start and end anywhere in a byte. proved_packed.stet states them.
- **The same pixels (rule 9).** Each pixel of the run gets the value that the unpacked call gives it, from the same old value and coverage. So what's proved above holds of packed pixels too.
- **Other pixels (rule 10).** Every bit outside the run is kept.
- **No crash (rule 6).** They always finish and never allocate. They only panic for a wrong display, a run that's out of range, too few bytes or a mask of the wrong length, which are checked at the start of every call. Bytes that reach the run's last pixel are always enough.

### Where the proofs stop
- **A sweep's pixels are proved on one assumption:** that `ratios` in angle.stet, which works in floats, gives exact quotients. The prover can't follow it, so slow/every_ratio.stet tries every pair of numbers that it can be given. The tests only try a sample, so run that after any change to it. It takes about 3 minutes on 4 cores:

      stet build slow/every_ratio.stet -o tmp/every_ratio && tmp/every_ratio

- **Where a pixel's center lies** is worked out by the package's own formulas, in `Field.position_at`. That those are the true projection, distance and angle is only tested.
- **A radial or sweeping fill** is proved to stay in its two stops' range, and from black to white that's every level. How near it is to its true color within that range is only tested.
- **Which pixels are dithered, and by what pattern (rule 4),** is only tested, in fills and in blends. So is which of its two nearest levels a pixel gets. In a channel of 1 bit those are the only two, so there any shade between off and fully on rests on the tests.
- **How long a call takes** isn't proved, only that it ends. The times above are measured.

`stet prove` takes about 10 minutes on 4 cores the first time, and about one after a small edit.

## What's tested
Generated scenes are compared with a model in floats (tests/model.tests), with a version that measures every pixel (span.tests), and with a plain version that says exactly what each pixel is (tests/plain.tests).
- Every method gives exactly the plain version's pixels, as u8, u16 and u32, and each kind of gradient gets its quick method.
- Rules 1 to 3 are tested as well as proved, on sweeps too, and rule 1 up to the longest run that there can be.
- Where a channel's true bands are over two pixels wide, it averages to its true level across the dither's 64 places. Where they're narrower, it has the nearest level (rule 4). The widths are measured on the model, and a curved gradient is allowed about 1/32 of a level more. Those scenes have three stops. In generated tables of up to 300, bands of 10 pixels or more average to their true level too.
- A pixel is less than one level from the true color, plus 1/32 of a level in a radial or sweeping gradient (rule 5). The true color is taken within 1/128 of a pixel of its center, or in a sweep within 0.000006 degrees.
- A blend is dithered by the bands of its result (rule 4). That's tested on the same scenes and tables as a fill is, with generated opacities, old values and coverages. Its shortcuts give exactly the pixels of a version that always looks for the bands (judge.tests). Over black, a radial table whose stops are over two pixels apart is judged as its fill is, unless a band is within 0.00001 of two pixels wide. A slow table of up to 3,000 stops is dithered throughout, however they crowd or jitter.
- One color blended over a fill of one color is within 1/16 of a level of its true mean in each block (tests/shadows.tests). That's tested on generated colors, and on the two patterns for every pair of shades (dither.tests). Over a flat background, every row, column and small square of a block has about its share of the speckle.
- Rules 1, 3, 5, 7 and 8 are tested on blends as well as proved, on sweeps too, and rule 1 up to the longest run that there can be.
- Rules 9 and 10 are tested as well as proved, on sweeps too, and up to the longest run that there can be.
- Filling and blending never divide, packed or not (rule 6). test/never_divides.stet reads all the machine code that they can reach. It needs objdump and x86-64, and is skipped without them.
- Fine stripes take at most three times as long over a color that they don't move in some channel as over one that they do, and tight rings blend in at most five times their fill. None of 400 generated tables of 4,096 stops takes over 75 times as long as the stripes, which is about the limit above (test/blend_time.stet).
- Bad geometry is refused, and each refusal has the right failure. Each misuse of a blend or a packed run panics.
