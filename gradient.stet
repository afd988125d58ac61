// Fills runs of pixels with linear, radial and sweeping gradients, dithered where bands would show.

pub module

import ./angle
import ./display
import ./curved
import ./gauge
import ./geometry
import ./lanes
import ./linear
import ./ramp
import ./span
import ./strip

pub type Color = display.Color
pub type Depth = display.Depth
pub type Display = display.Display
pub type Stop = ramp.Stop
pub type Spread = ramp.Spread
pub type Point = geometry.Point
pub type Geometry = geometry.Geometry
pub type Coordinate = geometry.Coordinate
pub type BadStops = ramp.BadStops
pub type BadGeometry = geometry.BadGeometry

pub const max_coordinate = geometry.max_coordinate

// One gradient, prepared for one display. Filling doesn't change it, so runs can come in any order.
pub type Painter { plan: span.Plan, method: Method }

// The quickest way to paint a gradient. They all give the pixels that `general` does.
type Method =
  | general
  | vertical(angle.Offset)
  | horizontal(strip.Strip)
  | slanted(linear.Slant)
  | curved(Box<gauge.Gauge>)

fn method_for(plan: span.Plan, spread: Spread) -> Method {
  match plan.field.shape {
    :linear(0, axis_y) => :vertical(axis_y)
    :linear(axis_x, axis_y) => {
      slant = linear.Slant(plan, axis_x, axis_y)
      if axis_y != 0 or spread is not :pad { return :slanted(slant) }
      (first, last) = plan.field.columns_of(axis_x)
      painted =
        strip.Strip.between(first, last, (x, y, edit run) => slant.paint(plan, x, y, edit run))
      if painted is some(rows) { :horizontal(rows) } else { :slanted(slant) }
    }
    :radial | :sweep(_, _) => if gauge.Gauge.of(plan) is some(found) {
      :curved(Box.of(found))
    } else {
      :general
    }
  }
}

// The stops have to be in order. Two at one position make a hard edge.
pub fn Painter.new(
  stops: [Stop],
  shape: Geometry,
  target: Display,
  spread: Spread = :pad,
) -> Painter fails BadStops | BadGeometry {
  field = geometry.Field(shape)
  plan = span.Plan(field, ramp.Ramp(stops, field.length, spread, target), target)
  method = method_for(plan, spread)
  Painter { plan, method }
}

// How many bits of each pixel are used.
pub fn Painter.pixel_bits(self) -> Int { @plan.layout.bits }

// Fills `run` with the pixels of row y, from column x onward. Its items may be u8, u16 or u32, and
// have to be wide enough for the display.
pub fn Painter.fill<P: span.Pixel>(self, x: Coordinate, y: Coordinate, edit run: [P]) {
  require @pixel_bits() <= P.bits
  require x + run.size <= max_coordinate + 1
  claim never allocates

  match @method {
    :general => @plan.paint(x, y, edit run)
    :vertical(axis_y) => linear.paint_vertical(@plan, axis_y, x, y, edit run)
    :curved(found) => curved.paint(found, @plan, x, y, edit run)
    :horizontal(rows) => rows.paint(x, y, edit run)
    :slanted(slant) if run.size <= lanes.lane_count => slant.paint_short(@plan, x, y, edit run)
    :slanted(slant) => slant.paint(@plan, x, y, edit run)
  }
}
