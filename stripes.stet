// Paints a linear gradient that repeats in narrow stripes, where a stretch is too short to be worth
// stepping across. The positions of 16 pixels are stepped instead, and each lane finds its own
// color.

import ./angle { Offset }
import ./cell { narrowest }
import ./dither { lane_thresholds }
import ./gauge { Gauge }
import ./geometry { Coordinate, max_coordinate, subpixels }
import ./lanes { Lanes, lane_count, lanes, prefetch, store }
import ./linear { doubt, is_sure, paint_doubtful, widest_cell }
import ./span { Pixel, Plan }

// Stepping is quicker if the average stretch is wider than this many pixels.
const widest_stretch = 24

// The offsets are modulo the period.
pub type Stripes {
  gauge: Gauge,
  axis_x: Offset,
  axis_y: Offset,
  lane_offsets: Lanes,
  step_offset: u32,
  has_cells: Bool,  // Without any, span.stet measures every pixel too, so there's no doubt.
}

pub fn Stripes.of(plan: Plan, axis_x: Offset, axis_y: Offset) -> Stripes? {
  (stride, period) = (axis_x * subpixels, try plan.ramp.period_length())
  if period / plan.ramp.segments.size > widest_stretch * stride.abs() { return none }
  gauge = try Gauge.of(plan)
  if gauge.period == 0 { return none }

  Stripes {
    gauge,
    axis_x,
    axis_y,
    lane_offsets: lanes(k => u32((k * stride).floor_mod(period))),
    step_offset: u32((lane_count * stride).floor_mod(period)),
    has_cells: widest_cell(plan, stride.abs()) is not none,
  }
}

pub simd fn Stripes.paint<P: Pixel>(self, plan: Plan, x: Coordinate, y: Coordinate, edit run: [P]) {
  require x + run.size <= max_coordinate + 1

  prefetch(run)
  var done: Size = 0
  while done < run.size {
    done += @paint_while_sure(plan, x + done, y, edit run[done..])
    done = paint_doubtful(plan, x, y, done, edit run)
  }
}

// Returns how many pixels it painted.
inline fn Stripes.paint_while_sure<P: Pixel>(
  self,
  plan: Plan,
  x: Coordinate,
  y: Coordinate,
  edit run: [P],
) -> Size {
  (packer, period, margin) = (plan.packer, @gauge.period, u32(if @has_cells { doubt } else { 0 }))
  first = u32(plan.ramp.wrap(plan.field.along(@axis_x, @axis_y, x, y)))
  var positions = lanes(k => first +% @lane_offsets[k]), done: Size = 0
  added = lane_thresholds(x, y, true)
  while done < run.size {
    wrapped = lanes(k => min(positions[k], positions[k] -% period))
    pixels = @gauge.sample(lanes(_ => 0), wrapped, wrapped)
    levels = @gauge.dither(pixels.levels, pixels.segments, lanes(_ => 0), added, margin)
    if @has_cells and not is_sure(levels) { break }

    size = min(run.size - done, lane_count)
    store(packer.pack(levels), edit run[done..done + size])
    positions = lanes(k => wrapped[k] +% @step_offset)
    done += size
  }

  done
}
