// Fills the longest run that there can be, whole and in pieces, and checks that they agree.

import gradient { Geometry, Painter, Point, Spread, Stop, max_coordinate }

fn main() -> u8 {
  (corner, center) = (Point { x: -1e6, y: -1e6 }, Point { x: 0.25, y: 3.0 })
  shapes: List<Geometry> = [
    :linear(corner, center),
    :radial(center, 777.7),
    :sweep(center, 10.0, 70.0),
  ]
  stops = [
    Stop { at: 0.0, color: 0x141e50 },
    Stop { at: 0.4, color: 0xffb45a },
    Stop { at: 0.4, color: 0x00ff00 },
    Stop { at: 1.0, color: 0xa04878 },
  ]

  var whole = List.filled(2 * max_coordinate + 1, u16(0)), pieces = List.filled(whole.size, u16(1))
  for shape in shapes {
    for spread in Spread.all {
      painter = Painter(stops, shape, :rgb(5, 6, 5), spread)
      painter.fill(-max_coordinate, 900, edit whole)
      for at in 0..pieces.size by 37 {
        painter.fill(at - max_coordinate, 900, edit pieces[at..min(at + 37, pieces.size)])
      }

      if whole != pieces {
        Log.line("the pieces differ from the whole row, for {shape} with {spread}")
        return 1
      }
    }
  }

  0
}
