// Fills and blends the longest run that there can be, whole and in pieces, and checks that they
// agree. Then it does the same packed and unpacked.

import gradient { Geometry, Painter, Point, Spread, Stop, max_coordinate }

// The two rows start out the same.
fn blends_agree(painter: Painter, edit whole: [u16], edit pieces: [u16]) -> Bool {
  mask = List.filled_by(whole.size, k => u8.wrap(k * 7))
  painter.blend_masked(-max_coordinate, -41, edit whole, mask)
  for at in 0..pieces.size by 37 {
    end = min(at + 37, pieces.size)
    painter.blend_masked(at - max_coordinate, -41, edit pieces[at..end], mask[at..end])
  }

  whole == pieces
}

// It's filled, and then blended over that. The first column begins a byte, and so does the last.
fn packed_agrees(painter: Painter) -> Bool {
  (size, bits) = (2 * max_coordinate + 1, painter.pixel_bits())
  mask = List.filled_by(size, k => u8.wrap(k * 7))
  var pixels = List.filled(size, u8(0)), bytes = List.filled((size * bits).ceil_div(8), u8(0))
  painter.fill(-max_coordinate, 900, edit pixels)
  painter.fill_packed(-max_coordinate, 900, size, edit bytes)
  painter.blend(-max_coordinate, 5, edit pixels, 99)
  painter.blend_packed(-max_coordinate, 5, size, edit bytes, 99)
  painter.blend_masked(-max_coordinate, -41, edit pixels, mask)
  painter.blend_packed_masked(-max_coordinate, -41, size, edit bytes, mask)

  var expected = List.filled(bytes.size, u8(0))
  for k, pixel in pixels { expected[k * bits / 8] |= pixel << (8 - bits - k * bits % 8) }
  bytes == expected
}

fn main() -> u8 {
  (corner, center) = (Point { x: -1e6, y: -1e6 }, Point { x: 0.25, y: 3.0 })
  shapes: List<Geometry> = [
    :linear(corner, center),
    :radial(center, 777.7),
    :sweep(center, 10.0, 70.0),
  ]
  stops = [
    Stop { at: 0.0, color: 0x141e50 },
    Stop { at: 0.4, color: 0xffb45a },
    Stop { at: 0.4, color: 0x00ff00 },
    Stop { at: 1.0, color: 0xa04878 },
  ]

  fading = stops.map(stop => Stop { ..stop, opacity: stop.color % 256 })
  var whole = List.filled(2 * max_coordinate + 1, u16(0)), pieces = List.filled(whole.size, u16(1))
  for shape in shapes {
    for spread in Spread.all {
      painter = Painter(stops, shape, :rgb(5, 6, 5), spread)
      painter.fill(-max_coordinate, 900, edit whole)
      for at in 0..pieces.size by 37 {
        painter.fill(at - max_coordinate, 900, edit pieces[at..min(at + 37, pieces.size)])
      }

      if whole != pieces {
        Log.line("the pieces differ from the whole row, for {shape} with {spread}")
        return 1
      }

      if not blends_agree(painter, edit whole, edit pieces)
          or not blends_agree(
            Painter(fading, shape, :rgb(5, 6, 5), spread),
            edit whole,
            edit pieces,
          ) {
        Log.line("the blended pieces differ from the whole row, for {shape} with {spread}")
        return 1
      }
    }

    for bits in [1, 2, 4] {
      if not packed_agrees(Painter(fading, shape, :gray(bits), :reflect)) {
        Log.line("the packed row differs from the unpacked one, for {shape} with {bits} bits")
        return 1
      }
    }
  }

  0
}
