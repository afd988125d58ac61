// Times fills and blends of a packed screen of 800 by 480 pixels, beside unpacked ones.

import gradient { Geometry, Painter, Point, Stop }
import random

const width = 800
const height = 480

// The least time that a screen of noise takes. `paint` is given a row's number and its bytes.
fn best_time(row_size: Size, paint: fn(Int, edit [u8])) -> Text {
  var rng = random.new(1), best = 1h
  noise = List.filled_by(row_size * height, _ => u8(rng.below(256)))
  var frame = copy noise
  for _ in 0..200 {
    frame.copy_from(noise)
    start = Clock.monotonic()
    for y in 0..height { paint(y, edit frame[y * row_size..(y + 1) * row_size]) }
    best = min(best, Clock.monotonic() - start)
  }

  (best.float_seconds() * 1000.0).to_fixed(2).pad_start(10)
}

fn time(name: Str, shape: Geometry) {
  stops = [Stop { at: 0.0, color: 0xffb45a }, Stop { at: 1.0, color: 0x141e50, opacity: 90 }]
  for bits in [1, 2, 4] {
    (painter, size) = (Painter(stops, shape, :gray(bits)), width * bits / 8)
    times = [
      best_time(size, (y, edit row) => painter.fill_packed(0, y, width, edit row)),
      best_time(width, (y, edit row) => painter.fill(0, y, edit row)),
      best_time(size, (y, edit row) => painter.blend_packed(0, y, width, edit row)),
      best_time(width, (y, edit row) => painter.blend(0, y, edit row)),
    ]

    Console.print("{"{name}, {bits}-bit".pad_end(20)}{times.join("")}")
  }
}

fn main() {
  corner = Point { x: 0.0, y: 0.0 }
  Console.print("{"ms a screen".pad_end(20)}      fill  unpacked     blend  unpacked")
  time("vertical", :linear(corner, Point { x: 0.0, y: 480.0 }))
  time("slanted", :linear(corner, Point { x: 800.0, y: 480.0 }))
  time("radial", :radial(Point { x: 400.0, y: 240.0 }, 300.0))
  time("sweep", :sweep(Point { x: 400.0, y: 240.0 }, 0.0, 360.0))
}
