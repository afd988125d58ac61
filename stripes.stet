// Paints a linear gradient that repeats in narrow stripes, where a stretch is too short to be worth
// stepping across. The positions of 16 pixels are stepped instead, and each lane finds its own
// color.

part proofs/stripes

import masks { Lane16 }
import ./angle { Offset, turn }
import ./cell { narrowest, widest }
import ./display { Channel, level_bits }
import ./dither { lane_thresholds, threshold_at }
import ./gauge { Gauge, Sample }
import ./geometry { Coordinate, max_coordinate, subpixels }
import ./lanes { Lanes, lane_count, lanes, prefetch, store }
import ./linear {
  doubt, has_no_wider_cell, is_sure, is_sure_sum, paint_doubtful, sure_sum_is_right,
  wide_cell_is_flat, widest_cell,
}
import ./numbers { modulo, modulo_of_sum, size_of }
import ./pixel {
  is_flat_at, is_painted, left_of, measured_is_close, packs_as_pixel, pieces_join, pixel_at, steps,
  sum_at, sum_is_measured,
}
import ./span { Pixel, Plan }

// Stepping is quicker if the average stretch is wider than this many pixels.
const widest_stretch = 24

// The offsets are modulo the period.
pub type Stripes {
  gauge: Gauge,
  axis_x: Offset,
  axis_y: Offset,
  lane_offsets: Lanes,
  step_offset: u32,
  has_cells: Bool,  // Without any, span.stet measures every pixel too, so there's no doubt.
}

spec fn Stripes.stride(self) -> Int { @axis_x * subpixels }

pub spec fn Stripes.suits(self, plan: Plan) -> Bool {
  plan.field.shape == :linear(@axis_x, @axis_y)
    and @gauge.suits(plan)
    and plan.ramp.period is some(period)
    and @gauge.period == period.length
    and period.length < turn
    and (every k in 0..lane_count { @lane_offsets[k] == modulo(k * @stride(), @gauge.period) })
    and @step_offset == modulo(lane_count * @stride(), @gauge.period)
    and (@has_cells or has_no_wider_cell(plan, size_of(@stride()), 0))
}

type ShortPeriod = Int where 0 < it < turn

// How far some pixels move a position, within its period.
fn offset_of(pixels: Int, stride: Int, period: ShortPeriod) -> u32 {
  require 0 <= pixels <= lane_count, -(1 << 40) < stride < 1 << 40
  claim result == modulo(pixels * stride, period)

  u32((pixels * stride).floor_mod(period))
}

pub fn Stripes.of(plan: Plan, axis_x: Offset, axis_y: Offset) -> Stripes? {
  require axis_x != 0
  claim if plan.field.shape == :linear(axis_x, axis_y) and result is some(stripes) {
    stripes.suits(plan)
  }

  claim never panics

  (stride, period) = (axis_x * subpixels, try plan.ramp.period_length())
  if period / plan.ramp.segments.size > widest_stretch * stride.abs() { return none }
  gauge = try Gauge.of(plan)
  if gauge.period == 0 { return none }
  short: ShortPeriod = period

  Stripes {
    gauge,
    axis_x,
    axis_y,
    lane_offsets: lanes(k => offset_of(k, stride, short)),
    step_offset: offset_of(lane_count, stride, short),
    has_cells: widest_cell(plan, stride.abs()) is not none,
  }
}

pub simd fn Stripes.paint<P: Pixel>(self, plan: Plan, x: Coordinate, y: Coordinate, edit run: [P]) {
  require x + run.size <= max_coordinate + 1
  proved require @suits(plan)
  claim is_painted(plan, x, y, run)
  claim never panics
  claim terminates

  prefetch(run)
  var done: Size = 0
  while done < run.size {
    invariant done <= run.size, is_painted(plan, x, y, run[..done])
    decreases run.size - done

    sure = @paint_while_sure(plan, x + done, y, edit run[done..])
    done = paint_doubtful(plan, x, y, done + sure, edit run)
  }
}

// Returns how many pixels it painted.
inline fn Stripes.paint_while_sure<P: Pixel>(
  self,
  plan: Plan,
  x: Coordinate,
  y: Coordinate,
  edit run: [P],
) -> Size {
  proved require @suits(plan), x + run.size <= max_coordinate + 1
  claim result <= run.size, is_painted(plan, x, y, run[..result])
  claim never panics
  claim terminates

  (packer, period, margin) = (plan.packer, @gauge.period, u32(if @has_cells { doubt } else { 0 }))
  first = u32(plan.ramp.wrap(plan.field.along(@axis_x, @axis_y, x, y)))
  var positions = lanes(k => first +% @lane_offsets[k]), done: Size = 0
  spec start = plan.field.position_at(x, y)
  prove every k in 0..lane_count { @is_after(start, k, positions[k]) } by {
    @moves_on(plan, start, 0, k, first, @lane_offsets[k])
  }

  added = lane_thresholds(:fill, x, y, true)
  while done < run.size {
    invariant done <= run.size, is_painted(plan, x, y, run[..done])
    invariant done == run.size
      or done % lane_count == 0
        and every k in 0..lane_count { @is_after(start, done + k, positions[k]) }

    wrapped = lanes(k => min(positions[k], positions[k] -% period))
    prove every k in 0..lane_count {
      wrapped[k] == modulo(start + (done + k) * @stride(), period)
    } by {
      unfold @is_after(start, done + k, positions[k])
    }

    pixels = @gauge.sample(lanes(_ => 0), wrapped, wrapped)
    levels = @gauge.dither(pixels.levels, pixels.segments, lanes(_ => 0), added, margin)
    if @has_cells and not is_sure(levels) { break }

    size = min(run.size - done, lane_count)
    prove every k in 0..size {
      packer.packed(levels[0][k], levels[1][k], levels[2][k]) == pixel_at(plan, x + done + k, y)
    } by {
      column = x + done + k
      plan.field.moves_evenly(@axis_x, @axis_y, x, column, y)
      prove plan.field.position_at(column, y) == start + (done + k) * @stride()
      pixels.is_exact(@gauge, plan, k, plan.field.position_at(column, y))
      prove column & 7 == (x + k) & 7
      @lane_is_right(plan, column, y, pixels, k, 0, levels[0][k])
      @lane_is_right(plan, column, y, pixels, k, 1, levels[1][k])
      @lane_is_right(plan, column, y, pixels, k, 2, levels[2][k])
      packs_as_pixel(plan, column, y, levels[0][k], levels[1][k], levels[2][k])
    }

    store(packer.pack(levels), edit run[done..done + size])
    proof pieces_join(plan, x, y, run, done, done + size)
    positions = lanes(k => wrapped[k] +% @step_offset)
    prove every k in 0..lane_count { @is_after(start, done + lane_count + k, positions[k]) } by {
      @moves_on(plan, start, done + k, lane_count, wrapped[k], @step_offset)
    }

    done += size
  }

  done
}
