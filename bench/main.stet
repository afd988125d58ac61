// Times frames of 1920 by 1080 pixels for a 16-bit display.

import gradient { Geometry, Painter, Point, Spread, Stop }

const width = 1920
const height = 1080

fn time(name: Str, stops: [Stop], shape: Geometry, spread: Spread = :pad, run_size: Size = width) {
  painter = Painter(stops, shape, :rgb(5, 6, 5), spread)
  var frame = List.filled(width * height, u16(0)), best = 1h
  for _ in 0..15 {
    start = Clock.monotonic()
    for y in 0..height {
      for x in 0..width by run_size {
        painter.fill(x, y, edit frame[y * width + x..y * width + min(x + run_size, width)])
      }
    }

    best = min(best, Clock.monotonic() - start)
  }

  per_pixel = best.float_seconds() * 1e9 / F64(frame.size)
  checksum = frame.sum(pixel => Int(pixel))
  Console.print(
    "{name.pad_end(28)}{per_pixel.to_fixed(2).pad_start(6)} ns a pixel  (sum {checksum})"
  )
}

// Prepares a gradient just to paint one pixel, which is the worst case for preparing.
fn time_one_pixel(name: Str, stops: [Stop], shape: Geometry, spread: Spread = :pad) {
  var pixel = [u16(0)], checksum = 0, best = 1h
  for _ in 0..15 {
    start = Clock.monotonic()
    for x in 0..1000 {
      Painter(stops, shape, :rgb(5, 6, 5), spread).fill(x, 7, edit pixel)
      checksum += pixel[0]
    }

    best = min(best, Clock.monotonic() - start)
  }

  each = (best.float_seconds() * 1e3).to_fixed(2)
  Console.print("{name.pad_end(28)}{each.pad_start(6)} us in all   (sum {checksum})")
}

fn main() {
  (corner, center) = (Point { x: 0.0, y: 0.0 }, Point { x: 960.0, y: 540.0 })
  diagonal: Geometry = :linear(corner, Point { x: 1920.0, y: 1080.0 })
  dusk = [
    Stop { at: 0.0, color: 0x141e50 },
    Stop { at: 0.6, color: 0xa04878 },
    Stop { at: 1.0, color: 0xffb45a },
  ]

  many = List.filled_by(256, i => Stop { at: F64(i) / 255.0, color: i * 0x010001 })
  time("linear", dusk, diagonal)
  time("radial", dusk, :radial(center, 1100.0))
  time("sweep", dusk, :sweep(center, 0.0, 360.0))
  time("linear, 256 stops", many, diagonal)
  time("radial, 12-pixel rings", dusk, :radial(center, 12.0), :reflect)
  time("sweep, 360 spokes", dusk, :sweep(center, 0.0, 1.0), :repeat)
  time("linear, in runs of 5", dusk, diagonal, run_size: 5)
  time("sweep, in runs of 5", dusk, :sweep(center, 0.0, 360.0), run_size: 5)
  time("radial, in runs of 1", dusk, :radial(center, 1100.0), run_size: 1)
  time("radial, 256 stops", many, :radial(center, 1100.0))
  time("radial, small and padded", dusk, :radial(center, 40.0))
  time("radial, far from its center", dusk, :radial(Point { x: -9000.0, y: 0.0 }, 12_000.0))
  time("linear, finer than a pixel", dusk, :linear(corner, Point { x: 0.1, y: 0.2 }), :repeat)

  // Many levels of these lie exactly on a threshold.
  ties = [Stop { at: 0.0, color: 0 }, Stop { at: 1.0, color: 0xffffff }]
  time("linear, often in doubt", ties, :linear(corner, Point { x: 1984.0, y: 1984.0 }))
  time("stripes, often in doubt", ties, :linear(corner, Point { x: 31.0, y: 31.0 }), :reflect)

  time_one_pixel("one slanted pixel", dusk, diagonal)
  time_one_pixel("one horizontal pixel", dusk, :linear(corner, Point { x: 1920.0, y: 0.0 }))
  time_one_pixel("one radial pixel", dusk, :radial(center, 1100.0))
  time_one_pixel("one sweeping pixel", dusk, :sweep(center, 0.0, 360.0))
}
