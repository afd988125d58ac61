// Times blends over a photo of 1920 by 1080 pixels, on a 16-bit display and on a 32-bit one.

import gradient { Geometry, Painter, Point, Stop }
import random

const width = 1920
const height = 1080

// Noise is the hardest photo, since no pixel is like the last.
data Photo { narrow: List<u16>, wide: List<u32>, mask: List<u8> }

fn Photo.new() -> Photo {
  var rng = random.new(1)
  Photo {
    narrow: List.filled_by(width * height, _ => u16(rng.below(1 << 16))),
    wide: List.filled_by(width * height, _ => u32(rng.below(1 << 32))),
    mask: List.filled_by(width * height, _ => u8(rng.below(256))),
  }
}

// The least time that a frame takes. `blend` is given a run's column and row, and its place in the
// frame.
fn best_time<P: Plain>(photo: [P], run_size: Size, blend: fn(Int, Int, Size, edit [P])) -> Text {
  var best = 1h, frame = copy photo
  for _ in 0..9 {
    frame.copy_from(photo)
    start = Clock.monotonic()
    for y in 0..height {
      for x in 0..width by run_size {
        at = y * width + x
        blend(x, y, at, edit frame[at..at + run_size])
      }
    }

    best = min(best, Clock.monotonic() - start)
  }

  (best.float_seconds() * 1000.0).to_fixed(1).pad_start(8)
}

fn Photo.time(
  self,
  name: Str,
  stops: [Stop],
  shape: Geometry,
  is_masked: Bool = false,
  run_size: Size = width,
) {
  (narrow, wide) = (Painter(stops, shape, :rgb(5, 6, 5)), Painter(stops, shape, :rgb(8, 8, 8)))
  narrow_time = best_time(@narrow, run_size, (x, y, at, edit run) => {
    if is_masked {
      narrow.blend_masked(x, y, edit run, @mask[at..at + run.size])
    } else {
      narrow.blend(x, y, edit run)
    }
  })

  wide_time = best_time(@wide, run_size, (x, y, at, edit run) => {
    if is_masked {
      wide.blend_masked(x, y, edit run, @mask[at..at + run.size])
    } else {
      wide.blend(x, y, edit run)
    }
  })

  Console.print("{name.pad_end(32)}{narrow_time}{wide_time}")
}

// A night blue that fades in, slowly at both ends.
fn eased(count: Int) -> List<Stop> {
  List.filled_by(count, i => {
    at = F64(i) / F64(count - 1)
    opacity = (200.0 * at * at * (3.0 - 2.0 * at)).round().to_int_clamped(0, 255)
    Stop { at, color: 0x0a1432, opacity }
  })
}

fn main() {
  (corner, center) = (Point { x: 0.0, y: 0.0 }, Point { x: 960.0, y: 540.0 })
  down: Geometry = :linear(corner, Point { x: 0.0, y: 1080.0 })
  diagonal: Geometry = :linear(corner, Point { x: 1920.0, y: 1080.0 })
  (photo, scrim) = (Photo(), eased(2))
  opaque = [Stop { at: 0.0, color: 0x141e50 }, Stop { at: 1.0, color: 0xffb45a }]

  Console.print("{"ms a frame".pad_end(32)}  RGB565  RGB888")
  photo.time("vertical scrim", scrim, down)
  photo.time("slanted scrim", scrim, diagonal)
  photo.time("slanted scrim, masked", scrim, diagonal, is_masked: true)
  photo.time("vignette", scrim, :radial(center, 1100.0))
  photo.time("sweep", scrim, :sweep(center, 0.0, 360.0))
  photo.time("vertical, 256 stops", eased(256), down)
  photo.time("slanted, 16 stops", eased(16), diagonal)
  photo.time("slanted, 256 stops", eased(256), diagonal)
  photo.time("vignette, 16 stops", eased(16), :radial(center, 1100.0))
  photo.time("vignette, 256 stops", eased(256), :radial(center, 1100.0))
  photo.time("vertical, a stop in each row", eased(1081), down)
  photo.time("slanted, 2,000 stops", eased(2000), diagonal)
  photo.time("radial, far from its center", scrim, :radial(Point { x: -9000.0, y: 0.0 }, 12_000.0))
  photo.time("opaque", opaque, diagonal)
  photo.time("opaque, masked", opaque, diagonal, is_masked: true)
  photo.time("opaque, masked, in runs of 5", opaque, diagonal, is_masked: true, run_size: 5)
}
