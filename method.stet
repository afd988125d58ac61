// Chooses the quickest way to fill with a gradient.

import ./angle { Offset }
import ./curved
import ./gauge { Gauge, has_exact_ratios }
import ./geometry { Coordinate, max_coordinate }
import ./lanes { lane_count }
import ./linear { Slant }
import ./pixel { is_painted }
import ./span { Pixel, Plan }
import ./strip { Outline, Strip }
import ./stripes { Stripes }

// They all give the pixels that `general` does.
pub type Method =
  | general
  | vertical(Offset)
  | horizontal(Strip)
  | slanted(Slant)
  | striped(Box<Stripes>)
  | curved(Box<Gauge>)

pub spec fn Method.suits(self, plan: Plan) -> Bool {
  match self {
    :vertical(axis_y) => plan.field.shape == :linear(0, axis_y)
    :slanted(slant) => slant.suits(plan)
    :striped(stripes) => stripes.suits(plan)
    :horizontal(strip) => strip.suits(plan)
    :curved(gauge) => gauge.suits(plan) and plan.field.shape is not :linear(_, _)
    :general => true
  }
}

pub fn method_for(plan: Plan) -> Method {
  claim result.suits(plan)

  :linear(axis_x, axis_y) = plan.field.shape else {
    return if Gauge.of(plan) is some(gauge) { :curved(Box.of(gauge)) } else { :general }
  }

  if axis_x == 0 { return :vertical(axis_y) }
  method: Method = if Stripes.of(plan, axis_x, axis_y) is some(stripes) {
    :striped(Box.of(stripes))
  } else {
    :slanted(Slant(plan, axis_x, axis_y))
  }

  if axis_y != 0 { return method }
  outline = Outline.of(plan, axis_x) else return method
  :horizontal(method.paint_strip(plan, outline))
}

fn Method.paint_strip(self, plan: Plan, outline: Outline) -> Strip {
  proved require @suits(plan), has_exact_ratios(plan), outline.suits(plan)
  claim result.suits(plan)

  (left, width) = (outline.left(), outline.width)
  var pixels = List.filled(8 * width, u32(0))
  for y in 0..8 {
    @paint(plan, left, y, edit pixels[y * width..(y + 1) * width])
  }

  Strip { outline, pixels }
}

pub inline fn Method.paint<P: Pixel>(
  self,
  plan: Plan,
  x: Coordinate,
  y: Coordinate,
  edit run: [P],
) {
  require x + run.size <= max_coordinate + 1
  proved require @suits(plan)
  claim if has_exact_ratios(plan) { is_painted(plan, x, y, run) }

  match self {
    :general => plan.paint(x, y, edit run)
    :vertical(axis_y) => linear.paint_vertical(plan, axis_y, x, y, edit run)
    :horizontal(strip) => strip.paint(plan, x, y, edit run)
    :slanted(slant) if run.size <= lane_count => slant.paint_short(plan, x, y, edit run)
    :slanted(slant) => slant.paint(plan, x, y, edit run)
    :striped(stripes) => stripes.paint(plan, x, y, edit run)
    :curved(gauge) => curved.paint(gauge, plan, x, y, edit run)
  }
}
