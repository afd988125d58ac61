test "a tile has each of 64 evenly spaced thresholds once" {
  (left, top) = (each(-13, 0, 5), each(-8, 3))
  found = List.filled_by(64, i => Int(threshold(left + i % 8, top + i / 8, true)))
  expect found.sorted() == List.filled_by(64, rank => rank * one_level / 64 + one_level / 128)
}

test "half a level makes a checkerboard" {
  (x, y) = (each(0..8), each(0..8))
  expect (one_level / 2 + Int(threshold(x, y, true))) / one_level == (x + y) % 2
}
