import ./ramp { Ramp, Stop }

// Blue steps after the third stop, and the opacity after the fifth. Stops are 10 positions apart.
fn stairs() -> Ramp {
  stops = List.filled_by(8, i => {
    Stop { at: F64(i) / 7.0, color: Int(i > 2), opacity: if i > 4 { 254 } else { 255 } }
  })

  Ramp(stops, 70, :repeat, :rgb(8, 8, 8))
}

test "a rest ends where its channel or the opacity changes" {
  spans = Rests(stairs().segments).spans
  expect spans.map(span => span[0].first) == [0, 0, 0, 0, 4, 5, 5]
  expect spans.map(span => span[0].last) == [3, 3, 3, 3, 4, 6, 6]
  expect spans.map(span => span[2].first) == [0, 0, 2, 3, 4, 5, 5]
  expect spans.map(span => span[2].last) == [1, 1, 2, 3, 4, 6, 6]
}

test "a step's band is at least as wide as it and the rest that follows" {
  segments = stairs().segments
  rests = Rests(segments)
  expect List.filled_by(7, i => rests.least_width(segments, i)) == [20, 20, 20, 10, 30, 20, 20]
}
