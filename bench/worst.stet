// Times the slowest blended pixels that are known, for tables of each size.
//
// The whole table is squeezed into a pixel or two, and never moves a level, so it's searched to
// both ends. One channel is constant, and asks about the other two. The pixels under it are chosen
// so that the dither would change every channel, which makes each of them ask.

import gradient { Geometry, Painter, Point, Stop }

const width = 800
const height = 48
const shape: Geometry = :sweep(Point { x: 400.3, y: -50.0 }, 0.0, 0.25)

// The blend leaves 4A just under half a level higher, and 48 just over.
fn hardest_row(y: Int) -> List<u32> {
  var halves = List.filled(width, u8(0))
  Painter([Stop { at: 0.0, color: 0xffffff, opacity: 128 }], shape, :gray(1))
    .blend(0, y, edit halves)
  halves.map(half => if half == 1 { u32(0x4a4a4a) } else { 0x484848 })
}

fn main() {
  rows = List.filled_by(height, hardest_row)
  Console.print("    stops  ns a pixel  in runs of 1")
  for count in [16, 256, 4096, 65_536, 1_000_000] {
    stops = List.filled_by(count, i => {
      Stop { at: F64(i) / F64(count - 1), color: 0xc8c8c8 + i % 2 * 0x0101 }
    })

    painter = Painter(stops, shape, :rgb(8, 8, 8), :reflect)
    times = [width, 1].map(size => time(painter, rows, size).to_fixed(0).pad_start(12))
    Console.print("{count.with_commas().pad_start(9)}{times[0]}  {times[1]}")
  }
}

fn time(painter: Painter, rows: [List<u32>], run_size: Size) -> F64 {
  var best = 1h
  for _ in 0..9 {
    var frame = copy rows
    start = Clock.monotonic()
    for y, edit row in frame {
      for x in 0..width by run_size { painter.blend(x, y, edit row[x..x + run_size], 1) }
    }

    best = min(best, Clock.monotonic() - start)
  }

  best.float_seconds() * 1e9 / F64(width * height)
}
