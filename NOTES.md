# Notes

## Rules that must always hold
Rules 1 to 6 hold for blending as they do for filling. There, the color is the blended result.
1. A pixel gets the same value however its row is split into runs.
2. Two stops at one position make a hard edge, and no pixel on one side takes any color from the other.
3. A stretch of constant color that the display can show exactly has no speckle.
4. A slow ramp shows no bands, and a fast one has no speckle.
5. Every pixel is one of the two levels next to the gradient's true color there, give or take a small fraction of a level. The true color is taken within 1/128 of a pixel of the pixel's center, after the geometry is rounded.
6. Painting a run never divides or allocates, and no gradient that was accepted can make it crash.
7. Where the gradient is clear or the coverage is 0, blending leaves every bit of the pixel as it was.
8. With opaque stops and full coverage, blending gives exactly the levels that filling gives, whatever was there.
9. Each pixel of a packed run gets the value that the same fill or blend gives it unpacked.
10. A packed run changes no bit outside its own pixels, even in a byte that it shares with others.

## Other rules
### Colors
- Colors are mixed, blended and dithered as they're encoded, with no gamma correction.
- Between stops, opacity is mixed in a straight line, and so is each color times its opacity. Hard edges and spreads apply to opacity too.
- A gray display shows each stop's brightness, by the weights of Rec. 601. That isn't rounded, so a color can lie between two grays even at 8 bits.
- The display shows an 8-bit value exactly if a level widens to it, either by scaling and rounding or by repeating its bits. A translucent color is shown exactly only where its true result is a whole level. So FF0000 of opacity 198 is speckled over black in RGB565, although C60000 isn't.

### Edges and ends
- Distances are rounded to 1/256 of a pixel, and edges are placed after the geometry is rounded. So a sweep that repeats every 7.2 degrees has an edge just beside 180, and not on it.
- A pixel whose center is exactly on a hard edge takes the color that comes next, going the way that the gradient goes. That holds in a mirrored copy too, so stripes keep their widths.
- Of three or more stops at one position, only the first and the last are seen.
- The first and last colors fill the room between their stops and the gradient's ends, in every repeat.
- A sweep starts again at its first angle after one turn, whatever its spread. The pixel at its very center counts as lying to the right.

### Where there is dither
- A ramp is slow where its bands would be two or more pixels wide, judged for each channel. A sweep's bands widen as they go out, so its dither starts at some distance from the center. A blend's bands are those of its result, as if all pixels had this one's old value and coverage.
- Where a channel moves by less than one level across several stops, as in a table of colors, its speed is judged across them all, up to any hard edge in that channel. A fill groups the stops from the start of the ramp, and a blend groups them outward from each pixel's own two. They can only disagree where stops are less than two pixels apart.
- Among stops that close, a blend judges speed from a sample. It looks ahead by strides of 1, 2, 4 and more stops, while the channel keeps within a level, and then back in the same way. It doesn't look back if it stopped at a whole level after at least 7 stops and half a level. Any hard edge in the channel's color or in the opacity ends the search. So a slow table is dithered however many stops it has. A fast one may be too, if it leaves a level and comes back within one stride.
- A channel that's constant across its group of stops is dithered where one that changes is, or if none changes. So a constant color that the display can't show is dithered, and a constant channel in a fast ramp gets the nearest level.

### The two patterns
- Filling and blending each have a pattern of dither, which is a fine, even speckle over a flat background. Both are fixed to the pixels' coordinates, and don't move with the gradient.
- A blended pixel has the fill's pattern only under rule 8, which needs every stop of the gradient to be opaque. So over black, or between two opaque stops, any other blend has the fill's shade but not its pixels.

### Packed rows
- A pixel's own bits keep their order, whichever end of the byte has the leftmost pixel.
- A run of no pixels needs no bytes, wherever it starts. It still panics for a wrong display or a mask that isn't empty.
