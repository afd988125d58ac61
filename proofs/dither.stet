part of dither

proof fn rows_repeat(x: Int, y: Int, is_dithered: Bool, k: Int) {
  require 0 <= k < lane_count,
    Int.min_value() <= x <= Int.max_value(),
    Int.min_value() <= y <= Int.max_value()
  claim thresholds[place_of(x, y, is_dithered) + k] == threshold_at(x + k, y, is_dithered)

  if is_dithered { table_repeats((x & 7) + k, y & 7) }
}

proof fn table_repeats(column: Int, row: Int) {
  require 0 <= column < row_size, 0 <= row < 8
  claim thresholds[(row + 1) * row_size + column] == thresholds[(row + 1) * row_size + column % 8]
}
