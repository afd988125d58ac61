// A gradient's geometry, which gives each pixel a position along the ramp.

import math { tau }
import ./angle { Angle, Offset, angle_of, degree, turn }
import ./ramp { Length, Position }

// This is as far as a product of two distances, in subpixels, safely fits in an Int.
pub const max_coordinate = 1_000_000

// A pixel's column or row. The pixel at (0, 0) has its center at the point (0.5, 0.5).
pub type Coordinate = Int where -max_coordinate <= it <= max_coordinate

// A place in pixels. x grows to the right, and y grows downward.
pub data Point { x: F64, y: F64 }

pub type Geometry =
  | linear(Point, Point)  // From one point to another.
  | radial(Point, F64)    // From a center out to a radius.
  // Around a center, from one angle to another. They're in degrees, clockwise from the right. If
  // the second is the smaller, it sweeps counterclockwise.
  | sweep(Point, F64, F64)

pub type BadGeometry = out_of_range | empty

BadGeometry is Shown {
  fn text(self) -> Text {
    match self {
      :out_of_range => "a gradient's geometry must be numbers within {max_coordinate} of 0"
      :empty => "the gradient has no length"
    }
  }
}

// Geometry is rounded to this many parts of a pixel, and from then on it's all integers.
pub const subpixels = 256

type Subpixel = Int where -max_coordinate * subpixels <= it <= max_coordinate * subpixels

// What a position is. Each has a unit in which the length is whole, so repeats never drift.
type Shape =
  | linear(Offset, Offset)  // The dot product with this axis.
  | radial                  // The distance from the origin in subpixels, rounded down.
  | sweep(Angle, Bool)      // How far it is from this angle, clockwise if true.

// A geometry in integers. The gradient runs from position 0 to position `length`.
pub type Field { origin_x: Subpixel, origin_y: Subpixel, shape: Shape, pub readonly length: Length }

pub fn Field.new(geometry: Geometry) -> Field fails BadGeometry {
  match geometry {
    :linear(from, to) => {
      dx = to_subpixels(to.x) - to_subpixels(from.x)
      dy = to_subpixels(to.y) - to_subpixels(from.y)
      field_at(from, :linear(dx, dy), dx * dx + dy * dy)
    }
    :radial(center, radius) => field_at(center, :radial, to_subpixels(radius))
    :sweep(center, from, to) => {
      (start, end) = (to_angle_units(from), to_angle_units(to))
      field_at(center, :sweep(start.floor_mod(turn), start < end), (end - start).abs())
    }
  }
}

fn field_at(origin: Point, shape: Shape, length: Int) -> Field fails BadGeometry {
  Field {
    origin_x: to_subpixels(origin.x),
    origin_y: to_subpixels(origin.y),
    shape,
    length: Length.of(length) else fail :empty,
  }
}

fn to_subpixels(pixels: F64) -> Subpixel fails BadGeometry {
  limit = max_coordinate * subpixels
  (pixels * F64(subpixels)).round().to_int(-limit, limit) else fail :out_of_range
}

fn to_angle_units(degrees: F64) -> Int fails BadGeometry {
  limit = max_coordinate * degree
  (degrees * F64(degree)).round().to_int(-limit, limit) else fail :out_of_range
}

// The position of a pixel's center.
pub inline fn Field.position(self, x: Coordinate, y: Coordinate) -> Position {
  (dx, dy) = (offset(x, @origin_x), offset(y, @origin_y))
  match @shape {
    :linear(axis_x, axis_y) => dx * axis_x + dy * axis_y
    :radial => (dx * dx + dy * dy).isqrt()
    :sweep(start, is_clockwise) => {
      angle = angle_of(dx, dy)
      swept = if is_clockwise { angle - start } else { start - angle }
      if swept < 0 { swept + turn } else { swept }
    }
  }
}

// The square of a distance from the origin, in subpixels.
pub type Reach = Int where 0 <= it <= unreachable

// No pixel is this far away.
pub const unreachable = 1 << 60

pub inline fn Field.reach(self, x: Coordinate, y: Coordinate) -> Reach {
  (dx, dy) = (offset(x, @origin_x), offset(y, @origin_y))
  dx * dx + dy * dy
}

// The least reach at which a band of this many positions is at least `pixels` wide. Only a sweep's
// bands widen as they go out.
pub fn Field.wider_from(self, positions: F64, pixels: F64) -> Reach {
  width = pixels * F64(subpixels)
  match @shape {
    :linear(_, _) => if positions >= width * F64(@length).sqrt() { 0 } else { unreachable }
    :radial => if positions >= width { 0 } else { unreachable }
    :sweep(_, _) => reach_of(width / (positions * tau / F64(turn)))
  }
}

fn reach_of(distance: F64) -> Reach { (distance * distance).ceil().to_int_clamped(0, unreachable) }

inline fn offset(pixel: Coordinate, origin: Subpixel) -> Offset {
  pixel * subpixels + subpixels / 2 - origin
}
