part of linear

// Each pixel in a row of a vertical gradient has the level that's measured at any other.
proof fn row_is_level(
  plan: Plan,
  axis_y: Offset,
  first: Coordinate,
  x: Coordinate,
  y: Coordinate,
  c: Channel,
) {
  require plan.field.shape == :linear(0, axis_y)
  claim sum_at(plan, x, y, c)
    == measured_at(plan, first, y, c) + threshold_at(x, y, is_dithered_at(plan, first, y, c))

  plan.field.moves_evenly(0, axis_y, first, x, y)
  dither_is_by_segment(plan, x, y, c)
  dither_is_by_segment(plan, first, y, c)
  sum_is_between(plan, x, y, c)
  unfold level_at(plan, x, y, c)
  if scale_at(plan, x, y) is some(scale) {
    left = left_of(x, scale)
    plan.field.moves_evenly(0, axis_y, first, left, y)
    plan.field.moves_evenly(0, axis_y, first, left + (1 << (scale - 1)), y)
    plan.field.moves_evenly(0, axis_y, first, left + (1 << scale), y)
    flat_curve_is_level(measured_at(plan, first, y, c), scale, x - left)
  }
}
