# Benchmarks
Build one and run it from the package's folder, as in:

    stet build bench/interface.stet -o tmp/interface && tmp/interface

Each section's times are from one core of a different server, so only compare times within a section.

## Filling
interface.stet paints an animated interface of 1920 by 1080 pixels, with a background, 300 widgets, lettering and a color scale. main.stet times one gradient at a time, in RGB565. This server runs at 2.3 GHz.

| | With AVX-512 | With AVX2 |
|-|-|-|
| A frame of the interface, in RGB565 | 6.3 ms | 11 ms |
| The same in RGB888 | 6.9 ms | 13 ms |
| A pixel of a smooth gradient | 0.2 to 0.5 ns | 0.5 to 0.9 ns |
| A pixel where stops are a few pixels apart | 1.3 to 4.4 ns | 1.8 to 7.7 ns |
| A run of 5 pixels, linear or sweeping | 15 or 76 ns | 21 or 90 ns |

The radial and sweeping gradients that are left to the general painter take about 0.6 ns a pixel if they're smooth, and 13 ns if they're busy.

Preparing a gradient of a few stops takes about 1 µs and 3 KB. A horizontal one also paints 8 rows beforehand, which takes up to 64 KB, and about 5 µs for a smooth one that crosses the screen.

## Blending
scrims.stet blends over a whole screen of noise. RGB565 and RGB888 take about the same. This server runs at 2.1 GHz, and its fills take about 1.4 times as long as those above.

| A blend of 1920 by 1080 pixels | With AVX-512 | With AVX2 |
|-|-|-|
| A linear scrim, with or without a mask | 4.4 ms | 7 ms |
| A vertical one, with up to a stop in each row | 4.6 ms | 7 ms |
| A radial vignette, of 2 or 16 stops | 4.9 or 6.6 ms | 7.3 or 9 ms |
| A sweep | 9.5 ms | 14 ms |
| A slanted or radial table of 256 stops | 11 or 20 ms | 17 or 28 ms |
| A slanted table with a stop in each pixel | 80 ms | 120 ms |
| Opaque stops at full coverage | 1.0 ms | 1.8 ms |
| A masked run of 5 pixels | 160 ns | 220 ns |

## Dense tables
tables.stet times blends whose stops are less than two pixels apart, where a pixel samples the stops around it. Stripes with a stop in each pixel take about 35 ns a pixel over any background, and rings of 256 stops in 4 pixels take 120 ns, or 3.5 times their fill. test/blend_time.stet runs it, and it fails if a blend takes too long.

worst.stet times the slowest case that's known, in which a table is squeezed into a pixel or two and the background is chosen against the dither. The limits in the package's README.md come from it. This server blends a linear scrim in 2.7 ms, and the times hold with AVX-512 or AVX2, in runs of any length.

| Stops | The slowest pixel that's known |
|-|-|
| Up to 256 | 0.7 µs |
| Up to 4,096 | 1.0 µs |
| Up to 65,536 | 2.3 µs |
| Up to a million | 5.2 µs |

Beyond that, the time is mostly spent waiting for memory.

## Packed rows
panel.stet paints a packed screen of 800 by 480 pixels, of 1 to 4 bits. Packing takes about 0.03 ms of a fill, and up to 0.1 ms of a blend. This server runs at 2.0 GHz.

| A packed screen of 800 by 480 | With AVX-512 | With AVX2 |
|-|-|-|
| A vertical or a slanted fill | 0.05 or 0.11 ms | 0.06 or 0.21 ms |
| A radial fill | 0.35 to 0.45 ms | 0.6 to 0.8 ms |
| A sweeping fill | 0.2 to 0.3 ms | 0.35 to 0.5 ms |
| A linear, radial or sweeping blend | 0.7, 0.9 or 1.5 ms | 1.2, 1.4 or 2.3 ms |
