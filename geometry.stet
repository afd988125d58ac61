// A gradient's geometry, which gives each pixel a position along the ramp.

part proofs/geometry

import math { tau }
import ./angle { Angle, Offset, angle_at, angle_of, angle_turns_one_way, degree, turn }
import ./cell { Cell, widest }
import ./lanes { Lanes, lane_count, lanes }
import ./numbers { size_of, wrapped }
import ./ramp { Length, Position, Stretch, far }

// This is as far as a product of two distances, in subpixels, safely fits in an Int.
pub const max_coordinate = 1_000_000

// A pixel's column or row. The pixel at (0, 0) has its center at the point (0.5, 0.5).
pub type Coordinate = Int where -max_coordinate <= it <= max_coordinate

// A column that may be a little out of range, as the ends of a cell can be.
pub type Column = Int where -max_column <= it <= max_column

pub const max_column = max_coordinate + 1024

// A place in pixels. x grows to the right, and y grows downward.
pub data Point { x: F64, y: F64 }

pub type Geometry =
  | linear(Point, Point)  // From one point to another.
  | radial(Point, F64)    // From a center out to a radius.
  // Around a center, from one angle to another. They're in degrees, clockwise from the right. If
  // the second is the smaller, it sweeps counterclockwise.
  | sweep(Point, F64, F64)

pub type BadGeometry = out_of_range | empty

BadGeometry is Shown {
  fn text(self) -> Text {
    match self {
      :out_of_range => "a gradient's geometry must be numbers within {max_coordinate} of 0"
      :empty => "the gradient has no length"
    }
  }
}

// Geometry is rounded to this many parts of a pixel, and from then on it's all integers.
pub const subpixels = 256

type Subpixel = Int where -max_coordinate * subpixels <= it <= max_coordinate * subpixels

// What a position is. Each has a unit in which the length is whole, so repeats never drift.
pub type Shape =
  | linear(Offset, Offset)  // The dot product with this axis.
  | radial                  // The distance from the origin in subpixels, rounded down.
  | sweep(Angle, Bool)      // How far it is from this angle, clockwise if true.

// A geometry in integers. The gradient runs from position 0 to position `length`.
pub type Field {
  origin_x: Subpixel,
  origin_y: Subpixel,
  pub readonly shape: Shape,
  pub readonly length: Length,
}
  claim if @shape is :linear(axis_x, axis_y) { @length == axis_x * axis_x + axis_y * axis_y }

// Whether it's the user's own geometry, with each number rounded to the nearest unit.
pub spec fn Field.follows(self, geometry: Geometry) -> Bool {
  match geometry {
    :linear(from, to) => @starts_at(from)
      and @shape is :linear(axis_x, axis_y)
      and is_nearest_subpixel(@origin_x + axis_x, to.x)
      and is_nearest_subpixel(@origin_y + axis_y, to.y)
    :radial(center, radius) =>
      @starts_at(center) and @shape is :radial and is_nearest_subpixel(@length, radius)
    :sweep(center, from, to) => @starts_at(center)
      and @shape is :sweep(start, is_clockwise)
      and any first: Int {
        (first - start) % turn == 0
          and is_nearest_unit(first, from)
          and is_nearest_unit(if is_clockwise { first + @length } else { first - @length }, to)
      }
  }
}

spec fn Field.starts_at(self, point: Point) -> Bool {
  is_nearest_subpixel(@origin_x, point.x) and is_nearest_subpixel(@origin_y, point.y)
}

// These leave a little room for the rounding of their own floats.
spec fn is_nearest_subpixel(n: Int, pixels: F64) -> Bool {
  size_of(n) < 1 << 53 and (F64(n) - pixels * 256.0).abs() <= 0.500_001
}

spec fn is_nearest_unit(n: Int, degrees: F64) -> Bool {
  size_of(n) < 1 << 53 and (F64(n) - degrees * F64(degree)).abs() <= 0.51
}

// A geometry like this is never refused.
pub spec fn is_paintable(geometry: Geometry) -> Bool {
  match geometry {
    :linear(from, to) => is_on_plane(from)
      and is_on_plane(to)
      and ((to.x - from.x).abs() >= 0.004 or (to.y - from.y).abs() >= 0.004)
    :radial(center, radius) => is_on_plane(center) and is_in_range(radius) and radius >= 0.004
    :sweep(center, from, to) =>
      is_on_plane(center) and is_in_range(from) and is_in_range(to) and (to - from).abs() >= 1e-6
  }
}

spec fn is_on_plane(point: Point) -> Bool { is_in_range(point.x) and is_in_range(point.y) }
spec fn is_in_range(number: F64) -> Bool { number.abs() <= 1_000_000.0 }

pub fn Field.new(geometry: Geometry) -> Field fails BadGeometry {
  claim if succeeds { result.follows(geometry) }
  claim if is_paintable(geometry) { succeeds }
  claim never panics

  match geometry {
    :linear(from, to) => {
      dx = to_subpixels(to.x) - to_subpixels(from.x)
      dy = to_subpixels(to.y) - to_subpixels(from.y)
      prove if is_paintable(geometry) { dx != 0 or dy != 0 }
      prove dx == 0 and dy == 0 or 0 < dx * dx + dy * dy < far
      field_at(from, :linear(dx, dy), dx * dx + dy * dy)
    }
    :radial(center, radius) => field_at(center, :radial, to_subpixels(radius))
    :sweep(center, from, to) => {
      (start, end) = (to_angle_units(from), to_angle_units(to))
      field_at(center, :sweep(start.floor_mod(turn), start < end), (end - start).abs())
    }
  }
}

fn field_at(origin: Point, shape: Shape, length: Int) -> Field fails BadGeometry {
  proved require if shape is :linear(axis_x, axis_y) { length == axis_x * axis_x + axis_y * axis_y }

  Field {
    origin_x: to_subpixels(origin.x),
    origin_y: to_subpixels(origin.y),
    shape,
    length: Length.of(length) else fail :empty,
  }
}

fn to_subpixels(pixels: F64) -> Subpixel fails BadGeometry {
  claim if is_in_range(pixels) { succeeds }
  claim if succeeds { is_nearest_subpixel(result, pixels) }

  limit = max_coordinate * subpixels
  (pixels * F64(subpixels)).round().to_int(-limit, limit) else fail :out_of_range
}

fn to_angle_units(degrees: F64) -> Int fails BadGeometry {
  claim if is_in_range(degrees) { succeeds }
  claim if succeeds {
    size_of(result) <= max_coordinate * degree and is_nearest_unit(result, degrees)
  }

  limit = max_coordinate * degree
  (degrees * F64(degree)).round().to_int(-limit, limit) else fail :out_of_range
}

// The position of a pixel's center.
pub spec fn Field.position_at(self, x: Column, y: Coordinate) -> Int {
  opaque

  claim -far / 2 < result < far / 2
  claim @shape is :linear(_, _) or 0 <= result < turn

  (dx, dy) = (@across(x), @down(y))
  proof angle_turns_one_way(dx, dx, dy)
  match @shape {
    :linear(axis_x, axis_y) => dx * axis_x + dy * axis_y
    :radial => @reach_at(x, y).isqrt()
    :sweep(start, is_clockwise) => {
      ((if is_clockwise { angle_at(dx, dy) - start } else { start - angle_at(dx, dy) }) + turn)
        % turn
    }
  }
}

pub inline fn Field.position(self, x: Column, y: Coordinate) -> Position {
  claim result == @position_at(x, y)
  claim never panics

  proof unfold @position_at(x, y)
  (dx, dy) = (offset(x, @origin_x), offset(y, @origin_y))
  match @shape {
    :linear(axis_x, axis_y) => @along(axis_x, axis_y, x, y)
    :radial => (dx * dx + dy * dy).isqrt()
    :sweep(start, is_clockwise) => {
      angle = angle_of(dx, dy)
      swept = if is_clockwise { angle - start } else { start - angle }
      if swept < 0 { swept + turn } else { swept }
    }
  }
}

// The same, for a caller who knows that the shape is linear with this axis.
pub inline fn Field.along(
  self,
  axis_x: Offset,
  axis_y: Offset,
  x: Column,
  y: Coordinate,
) -> Position {
  claim if @shape == :linear(axis_x, axis_y) { result == @position_at(x, y) }

  offset(x, @origin_x) * axis_x + offset(y, @origin_y) * axis_y
}

// The columns just outside the two ends of a horizontal axis, with the leftmost first.
pub fn Field.columns_of(self, axis_x: Offset) -> (Int, Int) {
  (left, right) = (@origin_x + min(axis_x, 0), @origin_x + max(axis_x, 0))
  (left.floor_div(subpixels) - 1, right.floor_div(subpixels) + 1)
}

// How far a pixel's center is from the origin, in subpixels.
pub inline fn Field.across(self, x: Column) -> Offset { offset(x, @origin_x) }
pub inline fn Field.down(self, y: Coordinate) -> Offset { offset(y, @origin_y) }

// `across` for 16 columns, from x onward, that are `spacing` apart.
pub inline fn Field.lanes_across(self, x: Column, spacing: Int) -> Lanes {
  require 0 < spacing <= 1 << widest
  claim every k in 0..lane_count { result[k] == wrapped(@across(x) + k * spacing * subpixels) }

  lanes(k => u32.wrap(@across(x)) +% u32(k * spacing * subpixels))
}

// The square of a distance from the origin, in subpixels.
pub type Reach = Int where 0 <= it <= unreachable

// No pixel is this far away.
pub const unreachable = 1 << 60

pub spec fn Field.reach_at(self, x: Column, y: Coordinate) -> Int { @reach_across(@across(x), y) }

pub spec fn Field.reach_across(self, across: Offset, y: Coordinate) -> Int {
  opaque

  claim 0 <= result < unreachable / 2

  proof squares_keep_order(across, (1 << 29) - 1)
  proof squares_keep_order(@down(y), (1 << 29) - 1)

  across * across + @down(y) * @down(y)
}

// How near to the origin's column, and how far from it, a row comes between two columns.
pub spec fn Field.nearest(self, left: Column, right: Column) -> Int {
  max(0, max(@across(left), -@across(right)))
}

pub spec fn Field.farthest(self, left: Column, right: Column) -> Int {
  max(-@across(left), @across(right))
}

pub spec fn Field.nearest_reach(self, left: Column, right: Column, y: Coordinate) -> Int {
  @reach_across(@nearest(left, right), y)
}

pub spec fn Field.farthest_reach(self, left: Column, right: Column, y: Coordinate) -> Int {
  @reach_across(@farthest(left, right), y)
}

pub inline fn Field.reach(self, x: Column, y: Coordinate) -> Reach {
  claim result == @reach_at(x, y)
  claim never panics

  (dx, dy) = (offset(x, @origin_x), offset(y, @origin_y))
  dx * dx + dy * dy
}

// The least and the greatest reach between two columns of a row.
pub inline fn Field.reaches(self, left: Column, right: Column, y: Coordinate) -> (Reach, Reach) {
  claim result.0 == @nearest_reach(left, right, y), result.1 == @farthest_reach(left, right, y)
  claim never panics

  (first, last, dy) = (offset(left, @origin_x), offset(right, @origin_x), offset(y, @origin_y))
  (near, away) = (max(0, max(first, -last)), max(-first, last))
  (near * near + dy * dy, away * away + dy * dy)
}

// Whether a stretch that holds the positions at both ends of a cell holds all those in between.
pub spec fn Field.keeps_to(
  self,
  start: Int,
  end: Int,
  left: Column,
  right: Column,
  y: Coordinate,
) -> Bool {
  match @shape {
    :linear(_, _) => true
    :radial => @across(left) >= 0 or @across(right) <= 0 or start <= size_of(@down(y)) < end
    :sweep(_, _) => size_of(@position_at(right, y) - @position_at(left, y)) < turn / 2
  }
}

pub spec fn Field.has_cell(self, cell: Cell, y: Coordinate) -> Bool {
  -max_coordinate - 512 <= cell.left <= max_coordinate + 512
    and cell.first == @position_at(cell.left, y)
    and cell.last == @position_at(cell.left + (1 << cell.scale), y)
}

pub inline fn Field.stays_in(self, stretch: Stretch, cell: Cell, y: Coordinate) -> Bool {
  claim if @has_cell(cell, y) {
    result == @keeps_to(stretch.start, stretch.end, cell.left, cell.left + (1 << cell.scale), y)
  }

  match @shape {
    :linear(_, _) => true
    // The distance falls and then rises again where a row passes the center.
    :radial => {
      passes_center = offset(cell.left, @origin_x) < 0 and offset(cell.right(), @origin_x) > 0
      not passes_center or stretch.has(offset(y, @origin_y).abs())
    }
    // A cell only seems to take half a turn or more if it crosses the seam or the center.
    :sweep(_, _) => (cell.last - cell.first).abs() < turn / 2
  }
}

// The least reach at which a parabola through the ends and the middle of `width` pixels stays
// within `error` of their true positions.
pub fn Field.smooth_from(self, width: Int, error: F64) -> Reach {
  require 0 < width <= 1 << widest

  // It's out by at most this much times the third derivative, which for a distance r is under
  // 1.16 / r^2, and for an angle is at most 2 / r^3.
  factor = F64(width * subpixels).powi(3) / 124.0
  match @shape {
    :linear(_, _) => 0
    :radial => reach_of((1.16 * factor / error).sqrt())
    :sweep(_, _) => reach_of((2.0 * factor / (error * tau / F64(turn))).cbrt())
  }
}

// The least reach at which a band of this many positions is at least `pixels` wide. Only a sweep's
// bands widen as they go out.
pub fn Field.wider_from(self, positions: F64, pixels: F64) -> Reach {
  claim @shape is :sweep(_, _) or result == 0 or result == unreachable

  width = pixels * F64(subpixels)
  match @shape {
    :linear(_, _) => if positions >= width * F64(@length).sqrt() { 0 } else { unreachable }
    :radial => if positions >= width { 0 } else { unreachable }
    :sweep(_, _) => reach_of(width / (positions * tau / F64(turn)))
  }
}

// How many pixels wide one position is. In a sweep, that's at one subpixel from the center.
pub fn Field.position_width(self) -> F64 {
  match @shape {
    :linear(_, _) => 1.0 / F64(subpixels) / F64(@length).sqrt()
    :radial => 1.0 / F64(subpixels)
    :sweep(_, _) => tau / F64(turn) / F64(subpixels)
  }
}

fn reach_of(distance: F64) -> Reach { (distance * distance).ceil().to_int_clamped(0, unreachable) }

inline fn offset(pixel: Column, origin: Subpixel) -> Offset {
  pixel * subpixels + subpixels / 2 - origin
}
