fn widen_by_repeating(level: Int, depth: Depth) -> u8 {
  digits = level.to_radix(2, depth).repeat(8)
  u8(digits[..8].parse_digits(2) else panic("they're binary digits"))
}

fn widen_by_scaling(level: Int, depth: Depth) -> u8 {
  u8((F64(level) * 255.0 / F64((1 << depth) - 1)).round().to_int_clamped())
}

test "a value that the display can show is a whole level" {
  depth = each(1..=8)
  for level in 0..1 << depth {
    expect level_of(widen_by_repeating(level, depth), depth) == level * one_level
    expect level_of(widen_by_scaling(level, depth), depth) == level * one_level
  }
}

test "a value that the display can't show keeps its fraction of a level" {
  depth = each(1..=8)
  top = (1 << depth) - 1
  var shown = Set<u8>()
  for level in 0..=top {
    shown.extend([widen_by_repeating(level, depth), widen_by_scaling(level, depth)])
  }

  for value in 0..=255 {
    if shown.has(u8(value)) { continue }
    exact = F64(value * top) / 255.0
    expect (F64(level_of(u8(value), depth)) / F64(one_level) - exact).abs() < 0.000_001
  }
}

test "a shade has the channels in order" {
  expect shade_of(0xff_00_08, :rgb(5, 6, 5)) == [31 * one_level, 0, one_level]
  expect shade_of(0x00_ff_00, :gray(8)) == [0, 0, 149_685 * one_level / 1000]
}

expect layout_of(:rgb(5, 6, 5)).pack(31, 0, 1) == 0xf801
expect layout_of(:rgb(3, 3, 2)).pack(0, 7, 0) == 0b000_111_00
expect layout_of(:gray(4)).pack(0, 0, 9) == 9
