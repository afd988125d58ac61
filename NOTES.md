# Notes

## Open questions about the spec
- **Is a constant color that the display can't show speckled?** The spec only exempts one that it can show. It is speckled here, or a visible step would appear where a slow ramp runs into its padding.
- **Which 8-bit colors can a display "show exactly"?** Hardware widens a level to 8 bits by scaling and rounding, or by repeating its bits, and the two sometimes differ by one. Both results count as exact.
- **How slow is a slow ramp?** Here it's one whose bands would be two or more pixels wide, judged for each channel.
- **Should a constant channel be speckled in a fast ramp?** Here it gets the nearest level. So where the ramp meets a constant color, which is dithered, that channel can step by up to half a level. Dithering it would hide the step, but put speckle in a fast ramp.
- **Is 1/256 of a pixel fine enough?** Distances are rounded to it too, so a very steep radial ramp misses rule 5. One from black to white in a pixel's width can be about 1.5 levels out at 8 bits, and a narrower one more. A linear gradient that's one pixel long can also be tilted by 2 pixels in 1,000. A finer unit would need a smaller range of coordinates.

## Rules that must always hold
1. A pixel gets the same value however its row is split into runs.
2. Two stops at one position make a hard edge, and no pixel on one side takes any color from the other.
3. A stretch of constant color that the display can show exactly has no speckle.
4. A slow ramp shows no bands, and a fast one has no speckle.
5. Every pixel is one of the two levels next to the gradient's true color there, give or take a small fraction of a level.
6. Filling a run never divides or allocates, and no gradient that was accepted can make it crash.

## Other rules
- A pixel whose center is exactly on a hard edge takes the color that comes next, going the way that the gradient goes. That holds in a mirrored copy too, so stripes keep their widths.
- Of three or more stops at one position, only the first and the last are seen.
- The first and last colors fill the room between their stops and the gradient's ends, in every repeat.
- Edges are placed after the geometry is rounded. So a sweep that repeats every 7.2 degrees has an edge just beside 180, and not on it.
- A sweep starts again at its first angle after one turn, whatever its spread. The pixel at its very center counts as lying to the right.
- A sweep's bands widen as they go out, so its dither starts at some distance from the center.
- Where a channel moves by less than one level across several stops, as in a table of colors, its speed is judged across them all. A hard edge in that channel ends the stretch.
- Otherwise, a channel that doesn't change between two stops is dithered only where one that changes is.
- The dither's pattern is fixed to the pixels' coordinates, and doesn't move with the gradient.
- Colors are opaque. They're mixed and dithered as they're encoded, with no gamma correction.
- A gray display shows each stop's brightness, by the weights of Rec. 601. That isn't rounded, so a constant color that lies between two grays is speckled, even at 8 bits.
