part of span

// The three points of a cell that can be stepped all lie in its stretch.
pub proof fn Plan.points_lie_in(self, cell: Cell, middle: Int, stretch: Stretch, y: Coordinate) {
  require @has_measured(cell, middle, stretch, y), steps(self, cell.left, cell.scale, y)

  spec (halfway, right) = (cell.left + (1 << (cell.scale - 1)), cell.left + (1 << cell.scale))
  spec segment = @ramp.segments[stretch.index]
  claim stretch.start <= middle < stretch.end,
    stretch.has(cell.last),
    index_at(self, cell.left, y) == stretch.index
  claim every c in 0..3 {
    measured_at(self, cell.left, y, c) == segment.level_at(c, cell.first - stretch.start)
      and measured_at(self, halfway, y, c) == segment.level_at(c, middle - stretch.start)
      and measured_at(self, right, y, c) == segment.level_at(c, cell.last - stretch.start)
  }

  @ramp.lies_in(stretch.start, stretch.index, cell.first)
  cell_is_uniform(self, cell.left, cell.scale, halfway, y)
  cell_is_uniform(self, cell.left, cell.scale, right, y)
  @ramp.holds(middle)
}

// Whether these hold one channel of the 8 pixels that lie `done` columns after x.
spec fn Plan.has_stepped(
  self,
  cell: Cell,
  x: Int,
  y: Coordinate,
  c: Channel,
  done: Int,
  levels: [u32; 8],
  differences: [u32; 8],
  second_difference: u32,
) -> Bool {
  require @field.has_cell(cell, y), 0 <= x + done - cell.left <= 256

  curve = parabola_of(self, cell.left, cell.scale, y, c)
  second_difference == curve.second_difference() and every k in 0..8 {
    levels[k]
        == curve.value(x + done + k - cell.left)
          +% threshold_at(:fill, x + done + k, y, is_dithered_at(self, cell.left, y, c))
      and differences[k] == curve.gain(x + done + k - cell.left, 8)
  }
}

proof fn Plan.steps_on(
  self,
  cell: Cell,
  x: Int,
  y: Coordinate,
  c: Channel,
  done: Int,
  levels: [u32; 8],
  differences: [u32; 8],
  second_difference: u32,
  next_levels: [u32; 8],
  next_differences: [u32; 8],
) {
  require @field.has_cell(cell, y), 0 <= x + done - cell.left <= 128
  require @has_stepped(cell, x, y, c, done, levels, differences, second_difference)
  require every k in 0..8 {
    next_levels[k] == levels[k] +% differences[k]
      and next_differences[k] == differences[k] +% second_difference
  }

  claim @has_stepped(cell, x, y, c, done + 8, next_levels, next_differences, second_difference)

  curve = parabola_of(self, cell.left, cell.scale, y, c)
  prove every k in 0..8 {
    next_levels[k]
        == curve.value(x + done + 8 + k - cell.left)
          +% threshold_at(:fill, x + done + 8 + k, y, is_dithered_at(self, cell.left, y, c))
      and next_differences[k] == curve.gain(x + done + 8 + k - cell.left, 8)
  } by {
    curve.steps_by(
      x + done + k - cell.left,
      8,
      threshold_at(:fill, x + done + k, y, is_dithered_at(self, cell.left, y, c)),
    )
    prove (x + done + 8 + k) & 7 == (x + done + k) & 7
  }
}
