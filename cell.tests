import ./display { one_level }

test "a parabola passes through its three levels" (
  first: Level,
  halfway: Level,
  last: Level,
  scale: Scale,
) {
  curve = Parabola(first, halfway, last, scale)
  for (i, level) in [(0, first), (1 << (scale - 1), halfway), (1 << scale, last)] {
    expect Int(i32.wrap(curve.at(u32(i)) -% u32(level))).abs() < one_level / 500
  }
}

test "a constant level never moves" (level: Level, scale: Scale, i: u8) {
  expect Parabola(level, level, level, scale).at(i) == u32(level)
}

test "stepping lands exactly where starting afresh would" (curve: Parabola, i: u8) {
  expect curve.at(i) +% curve.difference(i) == curve.at(u32(i) + 8)
  expect curve.difference(i) +% curve.second_difference() == curve.difference(u32(i) + 8)
}
