// Paints vertical and slanted linear gradients, 16 pixels at a time.
//
// A slanted one is stepped straight across each stretch, with no cells. That rounds a little
// differently from span.stet, which only matters where a level all but touches a threshold. Those
// few pixels are handed back to it, so that every pixel is the same either way.

part proofs/linear

import masks
import ./angle { Offset }
import ./cell { Scale, curve_at, narrowest, slope_of, widest }
import ./display { Channel, channels, level_bits, one_level }
import ./dither { lane_thresholds, threshold_at }
import ./geometry { Column, Coordinate, max_coordinate, subpixels }
import ./lanes { Lanes, added_lanes, lane_count, lanes, prefetch, prefetch_ahead, signed, store }
import ./numbers { quotient_is_close, size_of, wrapped }
import ./pixel {
  Left, cell_is_uniform, dither_is_by_segment, flat_curve_is_level, index_at, is_dithered_at,
  is_flat_at, is_painted, left_of, level_at, measured_at, measured_is_close, offset_at,
  packs_as_pixel, pieces_join, pixel_at, scale_at, segment_at, steps, sum_at, sum_is_between,
}
import ./ramp { Segment, far }
import ./span { Pixel, Plan }

// Each row of a vertical gradient is one color, so its pixels repeat with the dither.
pub simd fn paint_vertical<P: Pixel>(
  plan: Plan,
  axis_y: Offset,
  x: Coordinate,
  y: Coordinate,
  edit run: [P],
) {
  proved require plan.field.shape == :linear(0, axis_y), x + run.size <= max_coordinate + 1
  claim is_painted(plan, x, y, run)
  claim never panics
  claim terminates

  if run.size > lane_count { prefetch(run) }
  (index, offset) = plan.ramp.place(plan.field.along(0, axis_y, x, y))
  segment = plan.ramp.segments[index]
  style = plan.styles[index]
  fraction = segment.fraction(offset)

  var levels = [lanes(_ => 0); 3]
  for c in 0..3 {
    invariant every b in 0..c {
      every k in 0..lane_count {
        levels[b][k]
          == measured_at(plan, x, y, b)
            + threshold_at(:fill, x + k, y, is_dithered_at(plan, x, y, b))
      }
    }

    level = u32(segment.level(c, fraction))
    added = lane_thresholds(:fill, x, y, style.dither_from[c] == 0)
    levels[c] = lanes(k => level +% added[k])
  }

  packed = plan.packer.pack(levels)
  prove every k in 0..run.size { packed[k % lane_count] == pixel_at(plan, x + k, y) } by {
    row_is_level(plan, axis_y, x, x + k, y, 0)
    row_is_level(plan, axis_y, x, x + k, y, 1)
    row_is_level(plan, axis_y, x, x + k, y, 2)
    lane = k % lane_count
    prove (x + lane) & 7 == (x + k) & 7
    packs_as_pixel(plan, x + k, y, levels[0][lane], levels[1][lane], levels[2][lane])
  }

  var done: Size = 0
  while run.size - done > lane_count {
    invariant done <= run.size, done % lane_count == 0, is_painted(plan, x, y, run[..done])

    prefetch_ahead(run, done)
    store(packed, edit run[done..done + lane_count])
    done += lane_count
  }

  store(packed, edit run[done..])
}

// A level here and in span.stet differ by no more than this, in units of 2^-22 levels.
pub const doubt = 128

// A level in span.stet strays from the true one by up to this many of those units.
pub const cell_error = 83

// In hundredths of a unit, a level here starts out within the first of these, and each rounded
// change that's added to it adds the second.
const first_error = 1100
const rounding_error = 51

// So the levels are measured afresh after this many pixels.
const longest_piece = 1024

// The width of the widest cell that span.stet could step, leaving out flat segments, which look
// the same in any cells. Pixels are `stride` positions apart.
pub fn widest_cell(plan: Plan, stride: Int) -> Int? {
  require 0 < stride < 1 << 40
  claim result is none | some(8 | 16 | 32 | 64 | 128),
    has_no_wider_cell(plan, stride, result else 0)
  claim never panics

  var longest = 0
  for _index, segment in plan.ramp.segments {
    invariant every i in 0.._index {
      plan.ramp.segments[i].from == plan.ramp.segments[i].to
        or plan.ramp.segments[i].length() <= longest
    }

    if segment.from != segment.to { longest = max(longest, segment.length()) }
  }

  for scale in reverse narrowest..=widest {
    if stride << scale < longest { return 1 << scale }
  }

  none
}

pub spec fn has_no_wider_cell(plan: Plan, stride: Int, width: Int) -> Bool {
  width == 1 << widest or every segment in plan.ramp.segments {
    segment.from == segment.to or segment.length() <= stride * max(2 * width, 1 << narrowest)
  }
}

// A segment, and how its channels change along a row, modulo 2^32.
type Leg { segment: Segment, each_pixel: [u32; 3], each_step: [u32; 3], is_dithered: [Bool; 3] }

spec fn Leg.suits(self, plan: Plan, index: Int, stride: Int) -> Bool {
  0 <= index < plan.styles.size
    and @segment == plan.ramp.segments[index]
    and @steps_by(stride)
    and every c in 0..3 { @is_dithered[c] == (plan.styles[index].dither_from[c] == 0) }
}

spec fn Leg.steps_by(self, stride: Int) -> Bool {
  every c in 0..3 {
    (size_of(stride) >= @segment.length() or is_change_over(@segment, c, stride, @each_pixel[c]))
      and (size_of(lane_count * stride) >= @segment.length()
        or is_change_over(@segment, c, lane_count * stride, @each_step[c]))
  }
}

// Whether this is how much a channel changes over some distance, to the nearest unit.
spec fn is_change_over(segment: Segment, c: Channel, distance: Int, change: u32) -> Bool {
  opaque
  100 * size_of(signed(change) * segment.length() - (segment.to[c] - segment.from[c]) * distance)
    <= rounding_error * segment.length()
}

const share_bits = 56

fn Leg.new(plan: Plan, index: Size, stride: Int) -> Leg {
  require index < plan.styles.size, -far < stride < far
  claim result.suits(plan, index, stride)
  claim never panics

  // A segment that's narrower than a pixel is never stepped.
  segment = plan.ramp.segments[index]
  share = if stride.abs() < segment.length() { share_of(stride, segment.length()) } else { 0 }
  Leg {
    segment,
    each_pixel: channels(c => change_over(segment, c, share)),
    each_step: channels(c => change_over(segment, c, share * lane_count)),
    is_dithered: channels(c => plan.styles[index].dither_from[c] == 0),
  }
}

// A distance as a share of a length, with `share_bits` bits of fraction.
fn share_of(distance: Int, length: Int) -> Int {
  require 0 < length, -length < distance < length
  claim size_of(result) <= 1 << share_bits,
    size_of(result * length - distance * (1 << share_bits)) <= length
  claim never panics

  Int((i128(distance) << share_bits) / length)
}

fn change_over(segment: Segment, c: Channel, share: Int) -> u32 {
  claim every distance: Int {
    if size_of(distance) < segment.length()
        and size_of(share * segment.length() - distance * (1 << share_bits))
          <= lane_count * segment.length() {
      is_change_over(segment, c, distance, result)
    }
  } by {
    change = segment.to[c] - segment.from[c]
    change_is_rounded(
      change,
      distance,
      segment.length(),
      share,
      (change * share + (1 << (share_bits - 1))) >> share_bits,
    )
  }

  claim never panics

  u32.wrap((i128(segment.to[c] - segment.from[c]) * share + (1 << (share_bits - 1))) >> share_bits)
}

pub type Slant { axis_x: Offset, axis_y: Offset, reciprocal: u64, legs: List<Leg> }
  claim @axis_x != 0 and @reciprocal == u64.max_value() / size_of(@axis_x * subpixels)

pub spec fn Slant.suits(self, plan: Plan) -> Bool {
  plan.field.shape == :linear(@axis_x, @axis_y)
    and @legs.size == plan.styles.size
    and every index in 0..@legs.size { @legs[index].suits(plan, index, @stride()) }
}

pub fn Slant.new(plan: Plan, axis_x: Offset, axis_y: Offset) -> Slant {
  require axis_x != 0
  claim if plan.field.shape == :linear(axis_x, axis_y) { result.suits(plan) }
  claim never panics

  stride = axis_x * subpixels
  legs = List.filled_by(plan.styles.size, index => Leg(plan, index, stride))
  Slant { axis_x, axis_y, reciprocal: u64.max_value() / u64(stride.abs()), legs }
}

// How far it is from one pixel's position to the next.
inline fn Slant.stride(self) -> Int { @axis_x * subpixels }

// How many pixels lie in a leg, from the one at an offset into it onward.
inline fn Slant.pixels_left(self, leg: Leg, offset: Int) -> Int {
  proved require 0 <= offset < leg.segment.length()
  claim result > 0, spans(leg.segment, offset, @stride(), result)
  claim never panics

  room = u64(if @axis_x > 0 { leg.segment.length() - 1 - offset } else { offset })
  (strides, stride) = (room.mul_high(@reciprocal), u64(@stride().abs()))
  proof quotient_is_close(room, stride, 1 << 64, @reciprocal, strides)
  Int(strides) + 1 + Int(room - strides * stride >= stride)
}

// Most short runs lie in one stretch, and need no loop.
pub simd fn Slant.paint_short<P: Pixel>(
  self,
  plan: Plan,
  x: Coordinate,
  y: Coordinate,
  edit run: [P],
) {
  require run.size <= lane_count, x + run.size <= max_coordinate + 1
  proved require @suits(plan)
  claim is_painted(plan, x, y, run)
  claim never panics
  claim terminates

  (index, offset) = plan.ramp.place(plan.field.along(@axis_x, @axis_y, x, y))
  leg = @legs[index]
  levels = leg.levels(offset, x, y)
  if 0 <= offset + (run.size - 1) * @stride() < leg.segment.length() and is_sure(levels) {
    proof leg.starts_near(offset, @stride(), x, y, run.size, levels)
    proof @lanes_are_right(plan, index, offset, x, y, run.size, levels, first_error)
    store(plan.packer.pack(levels), edit run)
  } else {
    @paint(plan, x, y, edit run)
  }
}

pub simd fn Slant.paint<P: Pixel>(self, plan: Plan, x: Coordinate, y: Coordinate, edit run: [P]) {
  require x + run.size <= max_coordinate + 1
  proved require @suits(plan)
  claim is_painted(plan, x, y, run)
  claim never panics
  claim terminates

  prefetch(run)
  var done: Size = 0
  while done < run.size {
    invariant done <= run.size, is_painted(plan, x, y, run[..done])
    decreases run.size - done

    sure = @paint_while_sure(plan, x + done, y, edit run[done..])
    done = paint_doubtful(plan, x, y, done + sure, edit run)
  }
}

// Has the general painter do some pixels after the first `done`, and returns how many are then
// done.
pub inline fn paint_doubtful<P: Pixel>(
  plan: Plan,
  x: Coordinate,
  y: Coordinate,
  done: Size,
  edit run: [P],
) -> Size {
  proved require x + run.size <= max_coordinate + 1,
    done <= run.size,
    is_painted(plan, x, y, run[..done])
  claim min(done + 1, run.size) <= result <= run.size, is_painted(plan, x, y, run[..result])
  claim never panics
  claim terminates

  if done == run.size { return done }

  // Doubtful pixels may come thick and fast, so the rest of their cell goes with them.
  end = min((x + done + lane_count).round_up(1 << widest) - x, run.size)
  plan.paint(x + done, y, edit run[done..end])
  end
}

// Returns how many pixels it painted.
inline fn Slant.paint_while_sure<P: Pixel>(
  self,
  plan: Plan,
  x: Coordinate,
  y: Coordinate,
  edit run: [P],
) -> Size {
  proved require @suits(plan), 0 < run.size, x + run.size <= max_coordinate + 1
  claim result <= run.size, is_painted(plan, x, y, run[..result])
  claim never panics
  claim terminates

  packer = plan.packer
  start = plan.ramp.place(plan.field.along(@axis_x, @axis_y, x, y))
  var index = start.0, offset = start.1, done: Size = 0
  loop {
    invariant done < run.size,
      is_painted(plan, x, y, run[..done]),
      @is_at(plan, index, offset, x + done, y, 0)
    decreases run.size - done

    leg = @legs[index]
    prove leg.suits(plan, index, @stride())
    size: Size = min(min(run.size - done, longest_piece), @pixels_left(leg, offset))
    end = done + size
    spec (first, stride) = (done, @stride())
    proof spans_each(leg.segment, offset, stride, @pixels_left(leg, offset), size - 1)
    prove @is_at(plan, index, offset, x + first, y, size)
    spec var here = offset
    spec var error = first_error
    var levels = leg.levels(offset, x + done, y)
    proof leg.starts_near(offset, stride, x + done, y, size, levels)
    changes = channels(c => lanes(_ => leg.each_step[c]))
    while end - done > lane_count {
      invariant first <= done < end, is_painted(plan, x, y, run[..done])

      // Each step adds one rounding to the error, so a piece ends before that outgrows the doubt.
      invariant lane_count * (error - first_error) == rounding_error * (done - first)

      // The lanes are still in the leg.
      invariant @is_at(plan, index, here, x + done, y, end - done)

      // Each is within that error of its true level.
      invariant every c in 0..3 {
        leg.is_in_row(c, here, stride, x + done, y, levels[c], end - done, error)
      }

      prefetch_ahead(run, done)
      if not is_sure(levels) { return done }
      proof @lanes_are_right(plan, index, here, x + done, y, end - done, levels, error)
      store(packer.pack(levels), edit run[done..done + lane_count])
      spec before = levels
      levels = added_lanes(levels, changes)
      prove every c in 0..3 {
        leg.is_in_row(
          c,
          here + lane_count * stride,
          stride,
          x + done + lane_count,
          y,
          levels[c],
          end - done - lane_count,
          error + rounding_error,
        )
      } by {
        leg.row_stays_near(c, here, stride, x + done, y, end - done, before[c], levels[c], error)
      }

      proof @moves_along(plan, index, here, x + done, y, end - done, lane_count)
      spec here += lane_count * stride
      spec error += rounding_error
      done += lane_count
    }

    if not is_sure(levels) { return done }
    proof @lanes_are_right(plan, index, here, x + done, y, end - done, levels, error)
    store(packer.pack(levels), edit run[done..end])
    proof pieces_join(plan, x, y, run, done, end)
    if end == run.size { return end }

    // The next pixel is nearly always in the next leg.
    (done, offset) = (end, offset + size * @stride())
    if offset < 0 {
      index = (if index == 0 { @legs.size } else { index }) - 1
      offset += @legs[index].segment.length()
    } else if offset >= leg.segment.length() {
      index = if index + 1 == @legs.size { 0 } else { index + 1 }
      offset -= leg.segment.length()
    }

    prove @legs[index].segment == plan.ramp.segments[index]
    proof if 0 <= offset < @legs[index].segment.length() {
      @crosses(plan, x + first, x + done, y, index, offset)
    }

    if not (0 <= offset < @legs[index].segment.length()) {
      (index, offset) = plan.ramp.place(plan.field.along(@axis_x, @axis_y, x + done, y))
    }
  }
}

// The levels of 16 pixels from an offset into the leg, with their thresholds and the doubt added.
inline fn Leg.levels(self, offset: Int, x: Int, y: Int) -> [Lanes; 3] {
  proved require 0 <= offset < @segment.length()
  claim every c in 0..3 { @is_first_row(c, offset, x, y, result[c]) }
  claim never panics

  fraction = @segment.fraction(offset)
  var levels = [lanes(_ => 0); 3]
  for c in 0..3 {
    first = u32(@segment.level(c, fraction) + doubt)
    added = lane_thresholds(:fill, x, y, @is_dithered[c])
    levels[c] = lanes(k => first +% (u32(k) *% @each_pixel[c] +% added[k]))
  }

  levels
}

// A level is in doubt if what was added may have carried it past a whole level.
pub spec fn is_sure_sum(sum: u32) -> Bool { sum % one_level >= 2 * doubt }

pub spec fn are_sure(levels: [Lanes; 3]) -> Bool {
  every c in 0..3 {
    every k in 0..lane_count { is_sure_sum(levels[c][k]) }
  }
}

pub inline fn is_sure(levels: [Lanes; 3]) -> Bool {
  claim if result { are_sure(levels) }

  bits = u32(one_level - 2 * doubt)
  sure = masks.bitmask_x16(k => {
    ((levels[0][k] & bits) != 0) & ((levels[1][k] & bits) != 0) & ((levels[2][k] & bits) != 0)
  })

  sure == 0xffff
}
