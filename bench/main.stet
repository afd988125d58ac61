// Times frames of 1920 by 1080 pixels for a 16-bit display.

import gradient { Geometry, Painter, Point, Spread, Stop }

const width = 1920
const height = 1080

fn time(name: Str, stops: [Stop], shape: Geometry, spread: Spread = :pad, run_size: Size = width) {
  painter = Painter(stops, shape, :rgb(5, 6, 5), spread)
  var frame = List.filled(width * height, u16(0)), best = 1h
  for _ in 0..15 {
    start = Clock.monotonic()
    for y in 0..height {
      for x in 0..width by run_size {
        painter.fill(x, y, edit frame[y * width + x..y * width + min(x + run_size, width)])
      }
    }

    best = min(best, Clock.monotonic() - start)
  }

  per_pixel = best.float_seconds() * 1e9 / F64(frame.size)
  checksum = frame.sum(pixel => Int(pixel))
  Console.print(
    "{name.pad_end(28)}{per_pixel.to_fixed(2).pad_start(6)} ns a pixel  (sum {checksum})"
  )
}

fn main() {
  (corner, center) = (Point { x: 0.0, y: 0.0 }, Point { x: 960.0, y: 540.0 })
  diagonal: Geometry = :linear(corner, Point { x: 1920.0, y: 1080.0 })
  dusk = [
    Stop { at: 0.0, color: 0x141e50 },
    Stop { at: 0.6, color: 0xa04878 },
    Stop { at: 1.0, color: 0xffb45a },
  ]

  many = List.filled_by(256, i => Stop { at: F64(i) / 255.0, color: i * 0x010001 })
  time("linear", dusk, diagonal)
  time("radial", dusk, :radial(center, 1100.0))
  time("sweep", dusk, :sweep(center, 0.0, 360.0))
  time("linear, 256 stops", many, diagonal)
  time("radial, 12-pixel rings", dusk, :radial(center, 12.0), :reflect)
  time("sweep, 360 spokes", dusk, :sweep(center, 0.0, 1.0), :repeat)
  time("linear, in runs of 5", dusk, diagonal, run_size: 5)
  time("sweep, in runs of 5", dusk, :sweep(center, 0.0, 360.0), run_size: 5)
}
