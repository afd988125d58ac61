// A gradient's geometry, which gives each pixel a position along the ramp.

import ./ramp { Length, Position }

// This is as far as a product of two distances, in subpixels, safely fits in an Int.
pub const max_coordinate = 1_000_000

// A pixel's column or row. The pixel at (0, 0) has its center at the point (0.5, 0.5).
pub type Coordinate = Int where -max_coordinate <= it <= max_coordinate

// A place in pixels. x grows to the right, and y grows downward.
pub data Point { x: F64, y: F64 }

pub type Geometry =
  | linear(Point, Point)  // From one point to another.
  | radial(Point, F64)    // From a center out to a radius.

pub type BadGeometry = out_of_range | empty

BadGeometry is Shown {
  fn text(self) -> Text {
    match self {
      :out_of_range => "a gradient's geometry must be numbers within {max_coordinate} of 0"
      :empty => "the gradient has no length"
    }
  }
}

// Geometry is rounded to this many parts of a pixel, and from then on it's all integers.
pub const subpixels = 256

type Subpixel = Int where -max_coordinate * subpixels <= it <= max_coordinate * subpixels
type Offset = Int where -(1 << 29) < it < 1 << 29

// What a position is. Each has a unit in which the length is whole, so repeats never drift.
type Shape =
  | linear(Offset, Offset)  // The dot product with this axis.
  | radial                  // The distance from the origin in subpixels, rounded down.

// A geometry in integers. The gradient runs from position 0 to position `length`.
pub type Field { origin_x: Subpixel, origin_y: Subpixel, shape: Shape, pub readonly length: Length }

pub fn Field.new(geometry: Geometry) -> Field fails BadGeometry {
  match geometry {
    :linear(from, to) => {
      dx = to_subpixels(to.x) - to_subpixels(from.x)
      dy = to_subpixels(to.y) - to_subpixels(from.y)
      field_at(from, :linear(dx, dy), dx * dx + dy * dy)
    }
    :radial(center, radius) => field_at(center, :radial, to_subpixels(radius))
  }
}

fn field_at(origin: Point, shape: Shape, length: Int) -> Field fails BadGeometry {
  Field {
    origin_x: to_subpixels(origin.x),
    origin_y: to_subpixels(origin.y),
    shape,
    length: Length.of(length) else fail :empty,
  }
}

fn to_subpixels(pixels: F64) -> Subpixel fails BadGeometry {
  limit = max_coordinate * subpixels
  (pixels * F64(subpixels)).round().to_int(-limit, limit) else fail :out_of_range
}

// The position of a pixel's center.
pub inline fn Field.position(self, x: Coordinate, y: Coordinate) -> Position {
  (dx, dy) = (offset(x, @origin_x), offset(y, @origin_y))
  match @shape {
    :linear(axis_x, axis_y) => dx * axis_x + dy * axis_y
    :radial => (dx * dx + dy * dy).isqrt()
  }
}

// Whether a band that takes this many positions is at least `pixels` wide.
pub fn Field.is_wider(self, positions: F64, pixels: F64) -> Bool {
  match @shape {
    :linear(_, _) => positions >= pixels * F64(subpixels) * F64(@length).sqrt()
    :radial => positions >= pixels * F64(subpixels)
  }
}

inline fn offset(pixel: Coordinate, origin: Subpixel) -> Offset {
  pixel * subpixels + subpixels / 2 - origin
}
