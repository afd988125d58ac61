part of stripes

// Whether a lane holds the position that's `count` pixels after `first`, in its first two periods.
spec fn Stripes.is_after(self, first: Int, count: Int, position: u32) -> Bool {
  opaque
  period = Int(@gauge.period)
  period > 0
    and position < 2 * period
    and min(position, position -% @gauge.period) == modulo(first + count * @stride(), period)
}

proof fn Stripes.moves_on(
  self,
  plan: Plan,
  first: Int,
  count: Int,
  more: Int,
  position: u32,
  offset: u32,
) {
  require @suits(plan), position == modulo(first + count * @stride(), @gauge.period)
  require offset == modulo(more * @stride(), @gauge.period)
  claim @is_after(first, count + more, position +% offset)

  modulo_of_sum(first + count * @stride(), more * @stride(), @gauge.period)
}

proof fn Stripes.lane_is_right(
  self,
  plan: Plan,
  x: Coordinate,
  y: Coordinate,
  pixels: Sample,
  k: Lane16,
  c: Channel,
  sum: u32,
) {
  require @suits(plan), pixels.is_at(@gauge, plan, k, plan.field.position_at(x, y))
  require sum
    == pixels.levels[c][k]
      +% threshold_at(:fill, x, y, @gauge.dither_from[c][pixels.segments[k]] == 0)
      +% u32(if @has_cells { doubt } else { 0 })
  require not @has_cells or is_sure_sum(sum)
  claim sum >> level_bits == sum_at(plan, x, y, c) >> level_bits

  @gauge.dithers_by_segment(plan, pixels.segments[k], c)
  measured_is_close(plan, x, y, c)
  if @has_cells {
    sure_sum_is_right(plan, @axis_x, @axis_y, x, y, c, sum, 250)
  } else {
    prove every scale in narrowest..=widest {
      is_flat_at(plan, x, y) or not steps(plan, left_of(x, scale), scale, y)
    } by {
      wide_cell_is_flat(plan, @axis_x, @axis_y, 0, scale, x, y)
    }

    sum_is_measured(plan, x, y, c)
  }
}
