part of strip

// Whether the gradient has come to its end on this side, by column x.
spec fn is_beyond(plan: Plan, axis_x: Offset, x: Column, is_right: Bool) -> Bool {
  if is_right {
    plan.field.across(x) > max(axis_x, 0)
  } else {
    plan.field.across(x) < min(axis_x, 0)
  }
}

proof fn lies_in_padding(plan: Plan, axis_x: Offset, x: Coordinate, y: Coordinate, is_right: Bool) {
  require plan.field.shape == :linear(axis_x, 0), axis_x != 0, plan.ramp.period is none
  require is_beyond(plan, axis_x, x, is_right)
  claim is_flat_at(plan, x, y)
  claim index_at(plan, x, y) == if is_right == (axis_x > 0) { plan.styles.size - 1 } else { 0 }

  (across, position) = (plan.field.across(x), plan.field.position_at(x, y))
  if is_right == (axis_x > 0) {
    prove position >= plan.field.length
    plan.ramp.is_found(position, plan.styles.size - 1)
  } else {
    prove position < 0
  }
}

// Two pixels are the same if they have the same levels, segment and place in the dither.
proof fn pixels_match(
  plan: Plan,
  x: Coordinate,
  y: Coordinate,
  other: Coordinate,
  row: Coordinate,
) {
  require plan.field.shape is :linear(_, _), x & 7 == other & 7, y & 7 == row & 7
  require index_at(plan, x, y) == index_at(plan, other, row)
  require is_flat_at(plan, x, y)
    or every c in 0..3 { level_at(plan, x, y, c) == level_at(plan, other, row, c) }
  claim pixel_at(plan, x, y) == pixel_at(plan, other, row)

  prove every c in 0..3 { sum_at(plan, x, y, c) == sum_at(plan, other, row, c) } by {
    level_is_between(plan, x, y, c)
    level_is_between(plan, other, row, c)
    dither_is_by_segment(plan, x, y, c)
  }
}

// Whether moving this many columns comes back to the same place in a horizontal gradient's ramp.
spec fn comes_round(plan: Plan, axis_x: Offset, columns: Int) -> Bool {
  opaque
  plan.field.shape == :linear(axis_x, 0)
    and (columns == 0
      or plan.ramp.period is some(period)
        and modulo(columns * (axis_x * subpixels), period.length) == 0)
}

proof fn places_match(
  plan: Plan,
  axis_x: Offset,
  x: Column,
  y: Coordinate,
  shift: Int,
  row: Coordinate,
) {
  require comes_round(plan, axis_x, shift), size_of(x + shift) <= max_coordinate + 1024
  claim plan.field.position_at(x + shift, row)
    == plan.field.position_at(x, y) + shift * (axis_x * subpixels)
  claim index_at(plan, x + shift, row) == index_at(plan, x, y),
    offset_at(plan, x + shift, row) == offset_at(plan, x, y)

  unfold comes_round(plan, axis_x, shift)
  (first, second) = (plan.field.position_at(x, y), plan.field.position_at(x + shift, row))
  if shift != 0 and plan.ramp.period is some(period) {
    modulo_of_sum(first, shift * (axis_x * subpixels), period.length)
  }

  plan.ramp.holds(first)
  plan.ramp.is_found(second, plan.ramp.index_at(first))
}

proof fn cells_match(
  plan: Plan,
  axis_x: Offset,
  left: Left,
  scale: Scale,
  y: Coordinate,
  shift: Int,
  row: Coordinate,
) {
  require comes_round(plan, axis_x, shift), size_of(left + shift) <= max_coordinate + 512
  claim steps(plan, left + shift, scale, row) == steps(plan, left, scale, y)
  claim every c in 0..3 {
    every i in 0..1 << widest {
      stepped_at(plan, left + shift, scale, row, c, i) == stepped_at(plan, left, scale, y, c, i)
    }
  }

  places_match(plan, axis_x, left, y, shift, row)
  places_match(plan, axis_x, left + (1 << (scale - 1)), y, shift, row)
  places_match(plan, axis_x, left + (1 << scale), y, shift, row)
}

// The pixels repeat when the positions, the cells and the dither all do.
spec fn is_cycle(plan: Plan, axis_x: Offset, columns: Int, grid: Int) -> Bool {
  grid is 8 | 16 | 32 | 64 | 128
    and columns % grid == 0
    and comes_round(plan, axis_x, columns)
    and has_no_wider_cell(plan, size_of(axis_x * subpixels), grid)
}

proof fn scale_matches(
  plan: Plan,
  axis_x: Offset,
  grid: Int,
  x: Coordinate,
  y: Coordinate,
  other: Coordinate,
  row: Coordinate,
  scale: Scale,
) {
  require is_cycle(plan, axis_x, other - x, grid), not is_flat_at(plan, x, y)

  spec (left, other_left) = (left_of(x, scale), left_of(other, scale))
  claim steps(plan, other_left, scale, row) == steps(plan, left, scale, y)
  claim not steps(plan, left, scale, y) or every c in 0..3 {
    stepped_at(plan, other_left, scale, row, c, other - other_left)
      == stepped_at(plan, left, scale, y, c, x - left)
  }

  places_match(plan, axis_x, x, y, other - x, row)
  if 1 << scale >= 2 * grid {
    wide_cell_is_flat(plan, axis_x, 0, grid, scale, x, y)
    wide_cell_is_flat(plan, axis_x, 0, grid, scale, other, row)
  } else {
    moves_whole_cells(x, other, grid, scale)
    cells_match(plan, axis_x, left, scale, y, other - x, row)
  }
}

proof fn moves_whole_cells(x: Int, other: Int, grid: Int, scale: Scale) {
  require grid is 8 | 16 | 32 | 64 | 128 and (other - x) % grid == 0, 1 << scale < 2 * grid
  claim left_of(other, scale) == left_of(x, scale) + (other - x), x & 7 == other & 7

  cases scale, grid == 8, grid == 16, grid == 32, grid == 64
}

proof fn pixels_repeat(
  plan: Plan,
  axis_x: Offset,
  grid: Int,
  x: Coordinate,
  y: Coordinate,
  other: Coordinate,
  row: Coordinate,
) {
  require is_cycle(plan, axis_x, other - x, grid), y & 7 == row & 7
  claim pixel_at(plan, x, y) == pixel_at(plan, other, row)

  places_match(plan, axis_x, x, y, other - x, row)
  moves_whole_cells(x, other, grid, narrowest)
  if not is_flat_at(plan, x, y) {
    prove every scale in narrowest..=widest {
      steps(plan, left_of(other, scale), scale, row) == steps(plan, left_of(x, scale), scale, y)
    } by {
      scale_matches(plan, axis_x, grid, x, y, other, row, scale)
    }

    prove scale_at(plan, x, y) == scale_at(plan, other, row)

    prove every c in 0..3 { level_at(plan, x, y, c) == level_at(plan, other, row, c) } by {
      if scale_at(plan, x, y) is some(scale) {
        scale_matches(plan, axis_x, grid, x, y, other, row, scale)
      }
    }
  }

  pixels_match(plan, x, y, other, row)
}

proof fn multiple_is_cycle(plan: Plan, axis_x: Offset, columns: Int, grid: Int, times: Int) {
  require is_cycle(plan, axis_x, columns, grid)
  claim is_cycle(plan, axis_x, times * columns, grid)

  if columns != 0 and plan.ramp.period is some(period) {
    periods = quotient(columns * (axis_x * subpixels), period.length)
    modulo_is(times * columns * (axis_x * subpixels), period.length, times * periods, 0)
  }
}

// The least common multiple of the ramp's cycle and the cells' is a cycle.
proof fn common_multiple_is_cycle(
  plan: Plan,
  axis_x: Offset,
  period: Int,
  shared: Int,
  grid: Int,
  common: Int,
) {
  require plan.field.shape == :linear(axis_x, 0), plan.ramp.period?.length == period, axis_x != 0
  require grid is 8 | 16 | 32 | 64 | 128
    and has_no_wider_cell(plan, size_of(axis_x * subpixels), grid)
  require 0 < shared and period % shared == 0 and size_of(axis_x * subpixels) % shared == 0

  spec columns = period / shared

  require 0 < common and columns % common == 0 and grid % common == 0

  claim columns * grid / common > 0, is_cycle(plan, axis_x, columns * grid / common, grid)

  (strides, cells, cycles) = (axis_x * subpixels / shared, columns / common, grid / common)
  prove period == columns * shared and axis_x * subpixels == strides * shared
  cycle = columns * grid / common
  prove cycle == cells * grid
  modulo_is(cycle * (axis_x * subpixels), period, cycles * strides, 0)
}

// Whether the strip's column is the one to copy 16 pixels from, for those from column x onward.
spec fn Outline.is_source(self, x: Int, from: Int) -> Bool {
  match @extent {
    :padded(left) => from == min(max(x - left, x & 7), @width - margin + (x & 7))
    :cyclic(cycle) => from == modulo(x, cycle.length)
  }
}

proof fn Outline.source_matches(self, plan: Plan, x: Coordinate, y: Coordinate, from: Int, k: Int) {
  require @suits(plan), @is_source(x, from), 0 <= k < lane_count, x + k <= max_coordinate
  claim pixel_at(plan, x + k, y) == pixel_at(plan, @left() + from + k, y & 7)

  other = @left() + from + k
  if plan.field.shape is :linear(axis_x, _) {
    if @extent is :cyclic(cycle) {
      times = -quotient(x, cycle.length)
      multiple_is_cycle(plan, axis_x, cycle.length, grid_of(plan, axis_x), times)
      pixels_repeat(plan, axis_x, grid_of(plan, axis_x), x + k, y, other, y & 7)
    } else if other == x + k {
      rows_match(plan, axis_x, other, y, y & 7)
    } else {
      lies_in_padding(plan, axis_x, x + k, y, other < x + k)
      lies_in_padding(plan, axis_x, other, y & 7, other < x + k)
      pixels_match(plan, x + k, y, other, y & 7)
    }
  }
}

proof fn rows_match(plan: Plan, axis_x: Offset, x: Coordinate, y: Coordinate, row: Coordinate) {
  require plan.field.shape == :linear(axis_x, 0), y & 7 == row & 7
  claim pixel_at(plan, x, y) == pixel_at(plan, x, row)

  pixels_repeat(plan, axis_x, 1 << widest, x, y, x, row)
}
