part of dither

proof fn rows_repeat(pattern: Pattern, x: Int, y: Int, is_dithered: Bool, k: Int) {
  require 0 <= k < lane_count,
    Int.min_value() <= x <= Int.max_value(),
    Int.min_value() <= y <= Int.max_value()
  claim thresholds[place_of(pattern, x, y, is_dithered) + k]
    == threshold_at(pattern, x + k, y, is_dithered)

  if is_dithered { table_repeats(pattern, (x & 7) + k, y & 7) }
}

proof fn table_repeats(pattern: Pattern, column: Int, row: Int) {
  require 0 <= column < row_size, 0 <= row < 8
  claim thresholds[row_start(pattern, row) + column]
    == thresholds[row_start(pattern, row) + column % 8]
}
