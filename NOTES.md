# Notes

## Open questions about the spec
There are none.

## Rules that must always hold
Rules 1 to 6 hold for blending as they do for filling. There, the color is the blended result.
1. A pixel gets the same value however its row is split into runs.
2. Two stops at one position make a hard edge, and no pixel on one side takes any color from the other.
3. A stretch of constant color that the display can show exactly has no speckle.
4. A slow ramp shows no bands, and a fast one has no speckle.
5. Every pixel is one of the two levels next to the gradient's true color there, give or take a small fraction of a level. The true color is taken within 1/128 of a pixel of the pixel's center, after the geometry is rounded.
6. Painting a run never divides or allocates, and no gradient that was accepted can make it crash.
7. Where the gradient is clear or the coverage is 0, blending leaves every bit of the pixel as it was.
8. With opaque stops and full coverage, blending gives exactly the levels that filling gives, whatever was there.
9. Each pixel of a packed run gets the value that the same fill or blend gives it unpacked.
10. A packed run changes no bit outside its own pixels, even in a byte that it shares with others.

## Other rules
- A constant color that the display can't show is dithered.
- The display shows an 8-bit value exactly if a level widens to it, either by scaling and rounding or by repeating its bits.
- A ramp is slow where its bands would be two or more pixels wide, judged for each channel.
- A constant channel in a fast ramp gets the nearest level.
- Geometry and distances are rounded to 1/256 of a pixel.
- A pixel whose center is exactly on a hard edge takes the color that comes next, going the way that the gradient goes. That holds in a mirrored copy too, so stripes keep their widths.
- Of three or more stops at one position, only the first and the last are seen.
- The first and last colors fill the room between their stops and the gradient's ends, in every repeat.
- Edges are placed after the geometry is rounded. So a sweep that repeats every 7.2 degrees has an edge just beside 180, and not on it.
- A sweep starts again at its first angle after one turn, whatever its spread. The pixel at its very center counts as lying to the right.
- A sweep's bands widen as they go out, so its dither starts at some distance from the center.
- Where a channel moves by less than one level across several stops, as in a table of colors, its speed is judged across them all. A hard edge in that channel ends the stretch.
- Otherwise, a channel that doesn't change between two stops is dithered only where one that changes is.
- Filling and blending each have a pattern of dither. Both are fixed to the pixels' coordinates, and don't move with the gradient.
- Colors are mixed, blended and dithered as they're encoded, with no gamma correction.
- A gray display shows each stop's brightness, by the weights of Rec. 601. That isn't rounded, so a constant color that lies between two grays is speckled, even at 8 bits.

## Opacity and blending
- A stop's opacity goes from 0 (clear) to 255 (opaque), and is 255 if it's left out. One that's out of range is treated like a color that is.
- Between stops, opacity is mixed in a straight line, and so is each color times its opacity. Hard edges and spreads apply to opacity too.
- Filling ignores what the run held, and shows translucent stops as over black.
- A translucent color is shown exactly only where its true result is a whole level. So FF0000 of opacity 198 is speckled over black in RGB565, although C60000 isn't.
- Coverage goes from 0 to 255, for a whole run or for each pixel, and is 255 if it's left out. A list of coverage whose length isn't the run's is a misuse, which panics before any pixel is written.
- A pixel's strength is its opacity times its coverage, each as a fraction of 255. A channel's true result is the gradient's color times the strength, plus the old level times the rest.
- One color blended over a fill of one color has the right shade. In each aligned block of 8 by 8 pixels, each channel's mean is within 1/16 of a level of the mean of its true results.
- A blend's pattern is a fine, even speckle over a flat background. Under rule 8, a pixel has the fill's pattern instead.
- It's the result that's dithered. Its bands are judged as if all pixels had this one's old value and coverage, by the rules above for constant channels and tables of colors.
- A fill groups a table's stops from the start of the ramp, and a blend groups them outward from each pixel's own two. They can only disagree where stops are less than two pixels apart.
- There, a blend judges speed from a sample. It looks ahead by strides of 1, 2, 4 and more stops, while the channel keeps within a level, and then back in the same way. It doesn't look back if it stopped at a whole level after at least 7 stops and half a level. Any hard edge in the channel's color or in the opacity ends the search.
- So a slow table is dithered however many stops it has. A fast one may be too, if it leaves a level and comes back within one stride.
- Rule 8 is about a gradient whose stops are all opaque. A blend of any other has the blend's pattern throughout. So over black, or between two opaque stops, it has the fill's shade but not its pixels.
- No background, coverage or table makes a blended pixel take longer than README.md says.
- Blending ignores and keeps the bits above those that the display uses.

## Packed rows
- They're for any display whose pixels have 1, 2 or 4 bits in all, gray or color.
- Column 0 begins a byte, and so does every 8th, 4th or 2nd column on either side of it. A run may start and end anywhere in a byte.
- The caller's bytes start with the one that holds the run's first pixel, and may go on past its last. A run of no pixels needs no bytes, wherever it starts.
- A byte's leftmost pixel is in its highest bits, unless the caller asks for the lowest. A pixel's own bits keep their order either way.
- A list of coverage has one value for each pixel of the run, starting with its first.
- Any other display, too few bytes, or a list of coverage of the wrong length is a misuse, which panics before any pixel is written. That holds for a run of no pixels too.
