// Fills runs of pixels with linear, radial and sweeping gradients, or blends those over them, and
// dithers where bands would show.

pub module

must not panic

part pieces, proofs/gradient

import ./blend { Coverage }
import ./blended { blend_shows_levels, blended_at }
import ./display
import ./gauge { has_exact_ratios }
import ./geometry
import ./judge { Judge }
import ./method { Method, method_for }
import ./packed { Packing, is_packable }
import ./pixel { is_painted, pixel_at }
import ./ramp
import ./span

pub type Color = display.Color
pub type Opacity = display.Opacity
pub type Depth = display.Depth
pub type Display = display.Display
pub type Stop = ramp.Stop
pub type Spread = ramp.Spread
pub type Point = geometry.Point
pub type Geometry = geometry.Geometry
pub type Coordinate = geometry.Coordinate
pub type PixelOrder = packed.PixelOrder
pub type BadStops = ramp.BadStops
pub type BadGeometry = geometry.BadGeometry

pub const max_coordinate = geometry.max_coordinate

// One gradient, prepared for one display. Painting doesn't change it, so runs can come in any
// order.
pub type Painter { plan: span.Plan, method: Method, judge: Judge, is_opaque: Bool }
  claim @method.suits(@plan), @judge.suits(@plan)

// The stops have to be in order. Two at one position make a hard edge.
pub fn Painter.new(
  stops: [Stop],
  shape: Geometry,
  target: Display,
  spread: Spread = :pad,
) -> Painter fails BadStops | BadGeometry {
  claim if succeeds {
    geometry.Field(shape) returns field and result.field() == field
  }

  claim if succeeds { result.field().follows(shape) }
  claim if succeeds { result.prepared().is_for(stops, target, spread) }
  claim if succeeds {
    result.has_opaque_stops() == stops.all(stop => stop.opacity == 255)
  }

  claim if ramp.are_in_order(stops) and geometry.Field(shape) returns _ { succeeds }
  claim if ramp.are_in_order(stops) and geometry.is_paintable(shape) { succeeds }
  claim never panics
  claim terminates

  field = geometry.Field(shape)
  plan = span.Plan(field, ramp.Ramp(stops, field.length, spread, target), target)
  method = method_for(plan)
  judge = Judge(plan)
  Painter { plan, method, judge, is_opaque: stops.all(stop => stop.opacity == 255) }
}

// How many bits of each pixel are used.
pub fn Painter.pixel_bits(self) -> Int { @plan.layout.bits }

// Fills `run` with the pixels of row y, from column x onward. Its items may be u8, u16 or u32, and
// have to be wide enough for the display. Translucent stops are shown as over black.
pub fn Painter.fill<P: span.Pixel>(self, x: Coordinate, y: Coordinate, edit run: [P]) {
  require @pixel_bits() <= P.bits
  require x + run.size <= max_coordinate + 1
  claim if has_exact_ratios(@plan) { is_painted(@plan, x, y, run) }
  claim never panics
  claim terminates
  claim never allocates

  @method.paint(@plan, x, y, edit run)
}

// Blends the gradient over the pixels that `run` holds, which are as for `fill`. Coverage goes from
// 0 to 255, and weakens it as opacity does. Bits that the display doesn't use are kept.
pub fn Painter.blend<P: span.Pixel>(
  self,
  x: Coordinate,
  y: Coordinate,
  edit run: [P],
  coverage: u8 = 255,
) {
  require @pixel_bits() <= P.bits
  require x + run.size <= max_coordinate + 1
  claim if has_exact_ratios(@plan) {
    every k in 0..run.size { identical(run[k], @over(x + k, y, (old run)[k], coverage)) }
  }

  claim never panics
  claim terminates
  claim never allocates

  @blend_by(x, y, :even(coverage), edit run)
}

// The same, with a coverage for each pixel.
pub fn Painter.blend_masked<P: span.Pixel>(
  self,
  x: Coordinate,
  y: Coordinate,
  edit run: [P],
  mask: [u8],
) {
  require @pixel_bits() <= P.bits
  require x + run.size <= max_coordinate + 1
  require mask.size == run.size
  claim if has_exact_ratios(@plan) {
    every k in 0..run.size { identical(run[k], @over(x + k, y, (old run)[k], mask[k])) }
  }

  claim never panics
  claim terminates
  claim never allocates

  @blend_by(x, y, :masked(mask), edit run)
}

// Fills `count` pixels of row y, from column x onward, on a display that keeps 8, 4 or 2 of them in
// each byte. `bytes` starts with the one that holds column x. No other pixel in them is changed.
pub fn Painter.fill_packed(
  self,
  x: Coordinate,
  y: Coordinate,
  count: Size,
  edit bytes: [u8],
  order: PixelOrder = :highest_first,
) {
  require is_packable(@pixel_bits())
  require x + count <= max_coordinate + 1
  require @has_room(x, count, bytes)
  claim @is_packed_fill(x, y, count, order, old bytes, bytes)
  claim never panics
  claim terminates
  claim never allocates

  @paint_packed(x, y, count, :fill, order, edit bytes)
}

// Blends the gradient over packed pixels, which are as for `fill_packed`.
pub fn Painter.blend_packed(
  self,
  x: Coordinate,
  y: Coordinate,
  count: Size,
  edit bytes: [u8],
  coverage: u8 = 255,
  order: PixelOrder = :highest_first,
) {
  require is_packable(@pixel_bits())
  require x + count <= max_coordinate + 1
  require @has_room(x, count, bytes)
  claim @is_packed_blend(x, y, count, :even(coverage), order, old bytes, bytes)
  claim never panics
  claim terminates
  claim never allocates

  @paint_packed(x, y, count, :blend(:even(coverage)), order, edit bytes)
}

// The same, with a coverage for each pixel.
pub fn Painter.blend_packed_masked(
  self,
  x: Coordinate,
  y: Coordinate,
  count: Size,
  edit bytes: [u8],
  mask: [u8],
  order: PixelOrder = :highest_first,
) {
  require is_packable(@pixel_bits())
  require x + count <= max_coordinate + 1
  require @has_room(x, count, bytes)
  require mask.size == count
  claim @is_packed_blend(x, y, count, :masked(mask), order, old bytes, bytes)
  claim never panics
  claim terminates
  claim never allocates

  @paint_packed(x, y, count, :blend(:masked(mask)), order, edit bytes)
}
