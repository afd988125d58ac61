// The 8 by 8 thresholds from a corner onward, a row at a time.
fn thresholds_from(pattern: Pattern, left: Int, top: Int) -> List<Int> {
  List.filled_by(64, i => Int(lane_thresholds(pattern, left, top + i / 8, true)[i % 8]))
}

test "a block of either pattern has each of 64 evenly spaced thresholds once" {
  (pattern, left, top) = (each(Pattern.all), each(-13, 0, 5), each(-8, 3))
  found = thresholds_from(pattern, left, top)
  expect found.sorted() == List.filled_by(64, rank => rank * one_level / 64 + one_level / 128)
  for i, added in found {
    expect threshold(pattern, left + i % 8, top + i / 8, true) == added
  }
}

test "half a level makes a checkerboard in a fill" {
  (x, y) = (each(0..8), each(0..8))
  expect (one_level / 2 + Int(threshold(:fill, x, y, true))) / one_level == (x + y) % 2
}

// The least and the most by which a blend can round up more of some pixels than it should, when it
// gives them all one result. The worst results are those at a threshold, or just short of one.
fn error_range(added: [Int]) -> (Int, Int) {
  var least = 0, most = 0
  for rank in 0..64 {
    edge = rank * one_level / 64 + one_level / 128
    for fraction in [edge - 1, edge] {
      error = added.sum(own => (fraction + own) / one_level * one_level - fraction)
      (least, most) = (min(least, error), max(most, error))
    }
  }

  (least, most)
}

test "over every shade of a fill, every blend is within 3 pixels of right in a block" {
  (shade, block) = (each(0..=64) * one_level / 64, thresholds_from(:blend, 0, 0))
  var higher = List<Int>(), lower = List<Int>()
  for i, added in block {
    is_higher = shade + Int(threshold(:fill, i % 8, i / 8, true)) >= one_level
    if is_higher { higher.push(added) } else { lower.push(added) }
  }

  (high, low) = (error_range(higher), error_range(lower))
  expect -3 * one_level <= high.0 + low.0 and high.1 + low.1 <= 3 * one_level
}
