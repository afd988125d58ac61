// The pieces that a row is cut into, and the curve that's stepped across each.

part proofs/cell

import ./display { Level, one_level }
import ./geometry { Column, max_column }
import ./numbers { wrapped }
import ./ramp { Position }

// A cell is 2^scale pixels wide. Any wider, and a Parabola's rounding would grow too large.
pub const narrowest = 3
pub const widest = 7
pub type Scale = Int where narrowest <= it <= widest

// The columns from `left`, which is a multiple of the width, with the positions there and at
// `right()`. That's the next cell's first column, so neighbors share a measurement.
pub data Cell { left: Column, scale: Scale, first: Position, last: Position }
  where left + (1 << scale) <= max_column

pub inline fn Cell.middle(self) -> Column { @left + (1 << (@scale - 1)) }
pub inline fn Cell.right(self) -> Column { @left + (1 << @scale) }

// The half that has column x, given the position at the middle.
pub inline fn Cell.half_with(self, x: Int, halfway: Position) -> Cell {
  require @scale > narrowest

  if x < @middle() {
    Cell { ..self, scale: @scale - 1, last: halfway }
  } else {
    Cell { ..self, left: @middle(), scale: @scale - 1, first: halfway }
  }
}

// A channel's level at the i-th pixel of a cell is start + slope * i + bend * i^2, modulo 2^32.
pub data Parabola { start: u32, slope: u32, bend: u32 }

// Rounding a parabola may carry it this far beyond its levels. That's less than any threshold of
// the dither, so a level at either end of its range can't spill over.
pub const overshoot = one_level / 500

// The same in numbers that don't wrap, for the parabola through a cell's ends and its middle.
pub spec fn curve_at(first: Int, halfway: Int, last: Int, scale: Scale, i: Int) -> Int {
  opaque
  first + slope_of(first, halfway, last, scale) * i + bend_of(first, halfway, last, scale) * i * i
}

pub spec fn slope_of(first: Int, halfway: Int, last: Int, scale: Scale) -> Int {
  (4 * halfway - 3 * first - last + (1 << (scale - 1))) >> scale
}

pub spec fn bend_of(first: Int, halfway: Int, last: Int, scale: Scale) -> Int {
  (first - 2 * halfway + last + (1 << (2 * scale - 2))) >> (2 * scale - 1)
}

pub spec fn Parabola.is_through(self, first: Int, halfway: Int, last: Int, scale: Scale) -> Bool {
  @start == wrapped(first)
    and @slope == wrapped(slope_of(first, halfway, last, scale))
    and @bend == wrapped(bend_of(first, halfway, last, scale))
}

pub inline fn Parabola.new(first: Level, halfway: Level, last: Level, scale: Scale) -> Parabola {
  claim result.is_through(first, halfway, last, scale)
  claim never panics

  Parabola {
    start: u32.wrap(first),
    slope: u32.wrap(rounded_shift(4 * halfway - 3 * first - last, scale)),
    bend: u32.wrap(rounded_shift(first - 2 * halfway + last, 2 * scale - 1)),
  }
}

inline fn rounded_shift(n: Int, bits: Int) -> Int { (n + (1 << (bits - 1))) >> bits }

pub spec fn Parabola.value(self, i: Int) -> u32 {
  opaque
  wrapped(@start + @slope * i + @bend * i * i)
}

// How much the level changes from pixel i to pixel i + n.
pub spec fn Parabola.gain(self, i: Int, n: Int) -> u32 {
  opaque
  wrapped(@slope * n + @bend * n * (2 * i + n))
}

pub inline fn Parabola.at(self, i: u32) -> u32 {
  claim result == @value(i)

  @start +% i *% @slope +% (i *% i) *% @bend
}

// How much the level changes from pixel i to pixel i + 8.
pub inline fn Parabola.difference(self, i: u32) -> u32 {
  claim result == @gain(i, 8)

  8 *% @slope +% (16 *% i +% 64) *% @bend
}

// How much that difference changes in 8 pixels.
pub inline fn Parabola.second_difference(self) -> u32 { 128 *% @bend }
