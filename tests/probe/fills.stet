// A program that fills and blends runs of each type, and packed ones, for test/never_divides.stet
// to read the machine code of.

import gradient { Display, Geometry, Painter, PixelOrder, Point, Stop }

// It's `simd` so that it stays a function of its own, apart from the preparing.
simd fn fill_each_type(painter: Painter, x: Int, y: Int, size: Size) -> Int {
  var narrow = [u8(0); 4096], middle = [u16(0); 4096], wide = [u32(0); 4096]
  painter.fill(x, y, edit narrow[..size])
  painter.fill(x, y, edit middle[..size])
  painter.fill(x, y, edit wide[..size])
  painter.blend(x, y, edit narrow[..size], u8.wrap(x))
  painter.blend(x, y, edit middle[..size], u8.wrap(x))
  painter.blend(x, y, edit wide[..size], u8.wrap(x))
  mask = narrow
  painter.blend_masked(x, y, edit narrow[..size], mask[..size])
  painter.blend_masked(x, y, edit middle[..size], mask[..size])
  painter.blend_masked(x, y, edit wide[..size], mask[..size])
  if painter.pixel_bits() <= 4 {
    order: PixelOrder = if x < y { :highest_first } else { :lowest_first }
    painter.fill_packed(x, y, size, edit narrow, order)
    painter.blend_packed(x, y, size, edit narrow, u8.wrap(x), order)
    painter.blend_packed_masked(x, y, size, edit narrow, mask[..size], order)
  }

  narrow[size / 2] + Int(middle[size / 2]) + wide[size / 2]
}

// Everything is drawn at random, so that the compiler can leave no method out.
fn main() {
  (from, to) = (any_point(), any_point())
  shapes: List<Geometry> = [:linear(from, to), :radial(from, to.x), :sweep(from, to.x, to.y)]
  stops = [
    Stop { at: 0.0, color: 0 },
    Stop { at: 1.0, color: 0xffffff, opacity: 254 + Random.below(2) },
  ]
  for shape in shapes {
    display: Display = if Random.below(2) == 0 {
      :rgb(3, 3, 2)
    } else {
      :gray(1 << Random.below(3))
    }

    painter = Painter(stops, shape, display)
    Console.print(
      "{fill_each_type(painter, Random.below(999), Random.below(999), Random.below(999))}"
    )
  }
}

fn any_point() -> Point {
  Point { x: F64(1 + Random.below(999)), y: F64(Random.below(999)) }
}
