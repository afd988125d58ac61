part of geometry

pub proof fn squares_keep_order(less: Int, more: Int) {
  require size_of(less) <= size_of(more)
  claim 0 <= less * less <= more * more
}

proof fn roots_keep_order(less: Reach, more: Reach) {
  require less <= more
  claim less.isqrt() <= more.isqrt()
}

proof fn root_of_square(side: Offset) {
  claim 0 <= side * side < 1 << 58, (side * side).isqrt() == size_of(side)
}

// A pixel's reach lies between the least and the greatest of any columns around it.
pub proof fn Field.reach_is_between(self, left: Column, x: Column, right: Column, y: Coordinate) {
  require left <= x <= right
  claim @nearest_reach(left, right, y) <= @reach_at(x, y) <= @farthest_reach(left, right, y)

  squares_keep_order(@nearest(left, right), @across(x))
  squares_keep_order(@across(x), @farthest(left, right))
}

// A linear gradient's position moves by the same stride at each pixel of a row.
pub proof fn Field.moves_evenly(
  self,
  axis_x: Offset,
  axis_y: Offset,
  x: Column,
  to: Column,
  y: Coordinate,
) {
  require @shape == :linear(axis_x, axis_y)
  claim @position_at(to, y) == @position_at(x, y) + (to - x) * axis_x * subpixels
}

// No pixel of a cell that's stepped lies outside the stretch that holds its ends.
pub proof fn Field.stays_between(
  self,
  start: Int,
  end: Int,
  left: Column,
  x: Column,
  right: Column,
  y: Coordinate,
) {
  require left <= x <= right, @keeps_to(start, end, left, right, y)
  require start <= @position_at(left, y) < end, start <= @position_at(right, y) < end
  claim start <= @position_at(x, y) < end

  if @shape is :radial {
    @distance_is_between(left, x, right, y)
  } else if @shape is :sweep(_, _) {
    angle_turns_one_way(@across(left), @across(x), @down(y))
    angle_turns_one_way(@across(x), @across(right), @down(y))
  }
}

proof fn Field.distance_is_between(self, left: Column, x: Column, right: Column, y: Coordinate) {
  require left <= x <= right, @shape is :radial
  claim @position_at(x, y) <= max(@position_at(left, y), @position_at(right, y))
  claim @position_at(x, y) >= size_of(@down(y))
  claim if @across(left) >= 0 { @position_at(x, y) >= @position_at(left, y) }
  claim if @across(right) <= 0 { @position_at(x, y) >= @position_at(right, y) }

  if @across(x) >= 0 { @distance_grows(x, right, y) } else { @distance_grows(x, left, y) }
}

pub proof fn Field.distance_grows(self, near: Column, away: Column, y: Coordinate) {
  require size_of(@across(near)) <= size_of(@across(away)), @shape is :radial
  claim size_of(@down(y)) <= @position_at(near, y) <= @position_at(away, y)

  squares_keep_order(@across(near), @across(away))
  root_of_square(@down(y))
  roots_keep_order(@down(y) * @down(y), @reach_at(near, y))
  roots_keep_order(@reach_at(near, y), @reach_at(away, y))
}

pub proof fn Field.distance_is_short(self, x: Column, y: Coordinate) {
  require @shape is :radial, @reach_at(x, y) < 1 << 40
  claim @position_at(x, y) <= 1 << 20
  claim @across(x) != 0 or @position_at(x, y) == size_of(@down(y))

  root_of_square(@down(y))
}
