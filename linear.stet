// Paints vertical and slanted linear gradients, 16 pixels at a time.
//
// A slanted one is stepped straight across each stretch, with no cells. That rounds a little
// differently from span.stet, which only matters where a level all but touches a threshold. Those
// few pixels are handed back to it, so that every pixel is the same either way.

part proofs/linear

import masks
import ./angle { Offset }
import ./cell { narrowest, widest }
import ./display { Channel, channels, level_bits, one_level }
import ./dither { lane_thresholds, threshold_at }
import ./geometry { Coordinate, max_coordinate, subpixels }
import ./lanes { Lanes, lane_count, lanes, prefetch, prefetch_ahead, store }
import ./pixel {
  dither_is_by_segment, flat_curve_is_level, is_dithered_at, is_painted, lanes_pack_as_pixels,
  left_of, level_at, measured_at, packs_as_pixel, pieces_join, pixel_at, scale_at, sum_at,
  sum_is_between,
}
import ./ramp { Segment }
import ./span { Pixel, Plan }

// Each row of a vertical gradient is one color, so its pixels repeat with the dither.
pub simd fn paint_vertical<P: Pixel>(
  plan: Plan,
  axis_y: Offset,
  x: Coordinate,
  y: Coordinate,
  edit run: [P],
) {
  proved require plan.field.shape == :linear(0, axis_y), x + run.size <= max_coordinate + 1
  claim is_painted(plan, x, y, run)
  claim never panics
  claim terminates

  if run.size > lane_count { prefetch(run) }
  (index, offset) = plan.ramp.place(plan.field.along(0, axis_y, x, y))
  segment = plan.ramp.segments[index]
  style = plan.styles[index]
  fraction = segment.fraction(offset)

  var levels = [lanes(_ => 0); 3]
  for c in 0..3 {
    invariant every b in 0..c {
      every k in 0..lane_count {
        levels[b][k]
          == measured_at(plan, x, y, b) + threshold_at(x + k, y, is_dithered_at(plan, x, y, b))
      }
    }

    proof dither_is_by_segment(plan, x, y, c)
    level = u32(segment.level(c, fraction))
    added = lane_thresholds(x, y, style.dither_from[c] == 0)
    levels[c] = lanes(k => level +% added[k])
  }

  packed = plan.packer.pack(levels)
  prove every k in 0..run.size { packed[k % lane_count] == pixel_at(plan, x + k, y) } by {
    row_is_level(plan, axis_y, x, x + k, y, 0)
    row_is_level(plan, axis_y, x, x + k, y, 1)
    row_is_level(plan, axis_y, x, x + k, y, 2)
    lane = k % lane_count
    prove (x + lane) & 7 == (x + k) & 7
    packs_as_pixel(plan, x + k, y, levels[0][lane], levels[1][lane], levels[2][lane])
  }

  var done: Size = 0
  while run.size - done > lane_count {
    invariant done <= run.size, done % lane_count == 0, is_painted(plan, x, y, run[..done])

    prefetch_ahead(run, done)
    store(packed, edit run[done..done + lane_count])
    done += lane_count
  }

  store(packed, edit run[done..])
}

// A level here and in span.stet differ by less than this, in units of 2^-22 levels. A parabola
// strays from the true level by up to 77, and the stepping here by 11, plus a half at each step.
pub const doubt = 128

// So the levels are measured afresh after this many pixels.
const longest_piece = 1024

// The width of the widest cell that span.stet could step, leaving out flat segments, which look
// the same in any cells. Pixels are `stride` positions apart.
pub fn widest_cell(plan: Plan, stride: Int) -> Int? {
  var longest = 0
  for segment in plan.ramp.segments {
    if segment.from != segment.to { longest = max(longest, segment.length()) }
  }

  for scale in reverse narrowest..=widest {
    if stride << scale < longest { return 1 << scale }
  }

  none
}

// A segment, and how its channels change along a row, modulo 2^32.
type Leg { segment: Segment, each_pixel: [u32; 3], each_step: [u32; 3], is_dithered: [Bool; 3] }

pub type Slant { axis_x: Offset, axis_y: Offset, reciprocal: u64, legs: List<Leg> }

pub fn Slant.new(plan: Plan, axis_x: Offset, axis_y: Offset) -> Slant {
  require axis_x != 0

  stride = axis_x * subpixels
  legs = List.filled_by(plan.styles.size, index => {
    segment = plan.ramp.segments[index]

    // A segment that's narrower than a pixel is never stepped.
    share = if stride.abs() < segment.length() { F64(stride) / F64(segment.length()) } else { 0.0 }
    changes = channels(c => F64(segment.to[c] - segment.from[c]) * share)
    Leg {
      segment,
      each_pixel: channels(c => nearest(changes[c])),
      each_step: channels(c => nearest(changes[c] * F64(lane_count))),
      is_dithered: channels(c => plan.styles[index].dither_from[c] == 0),
    }
  })

  Slant { axis_x, axis_y, reciprocal: u64.max_value() / u64(stride.abs()), legs }
}

fn nearest(change: F64) -> u32 {
  u32.wrap(change.round().to_int() else panic("a change is finite"))
}

// How far it is from one pixel's position to the next.
inline fn Slant.stride(self) -> Int { @axis_x * subpixels }

// How many pixels lie in a leg, from the one at an offset into it onward.
inline fn Slant.pixels_left(self, leg: Leg, offset: Int) -> Int {
  room = u64(if @axis_x > 0 { leg.segment.length() - 1 - offset } else { offset })
  (strides, stride) = (room.mul_high(@reciprocal), u64(@stride().abs()))
  Int(strides) + 1 + Int(room - strides * stride >= stride)
}

// Most short runs lie in one stretch, and need no loop.
pub simd fn Slant.paint_short<P: Pixel>(
  self,
  plan: Plan,
  x: Coordinate,
  y: Coordinate,
  edit run: [P],
) {
  require run.size <= lane_count, x + run.size <= max_coordinate + 1

  (index, offset) = plan.ramp.place(plan.field.along(@axis_x, @axis_y, x, y))
  leg = @legs[index]
  levels = leg.levels(offset, x, y)
  if 0 <= offset + (run.size - 1) * @stride() < leg.segment.length() and is_sure(levels) {
    store(plan.packer.pack(levels), edit run)
  } else {
    @paint(plan, x, y, edit run)
  }
}

pub simd fn Slant.paint<P: Pixel>(self, plan: Plan, x: Coordinate, y: Coordinate, edit run: [P]) {
  require x + run.size <= max_coordinate + 1

  prefetch(run)
  paint_around_doubts(
    plan,
    x,
    y,
    edit run,
    (at, edit rest) => @paint_while_sure(plan, at, y, edit rest),
  )
}

// `paint_while_sure` paints from a column until it's in doubt, and returns how many pixels it did.
pub inline fn paint_around_doubts<P: Pixel>(
  plan: Plan,
  x: Coordinate,
  y: Coordinate,
  edit run: [P],
  paint_while_sure: fn(Coordinate, edit [P]) -> Size,
) {
  var done: Size = 0
  while done < run.size {
    done += paint_while_sure(x + done, edit run[done..])
    if done == run.size { return }

    // Doubtful pixels may come thick and fast, so the rest of their cell goes with them.
    end = min((x + done + lane_count).round_up(1 << widest) - x, run.size)
    plan.paint(x + done, y, edit run[done..end])
    done = end
  }
}

// Returns how many pixels it painted.
inline fn Slant.paint_while_sure<P: Pixel>(
  self,
  plan: Plan,
  x: Coordinate,
  y: Coordinate,
  edit run: [P],
) -> Size {
  packer = plan.packer
  start = plan.ramp.place(plan.field.along(@axis_x, @axis_y, x, y))
  var index = start.0, offset = start.1, done: Size = 0
  loop {
    leg = @legs[index]
    size: Size = min(min(run.size - done, longest_piece), @pixels_left(leg, offset))
    end = done + size
    var levels = leg.levels(offset, x + done, y)
    steps = channels(c => lanes(_ => leg.each_step[c]))
    while end - done > lane_count {
      prefetch_ahead(run, done)
      if not is_sure(levels) { return done }
      store(packer.pack(levels), edit run[done..done + lane_count])
      for c in 0..3 { levels[c] = lanes(k => levels[c][k] +% steps[c][k]) }
      done += lane_count
    }

    if not is_sure(levels) { return done }
    store(packer.pack(levels), edit run[done..end])
    if end == run.size { return end }

    // The next pixel is nearly always in the next leg.
    (done, offset) = (end, offset + size * @stride())
    if offset < 0 {
      index = (if index == 0 { @legs.size } else { index }) - 1
      offset += @legs[index].segment.length()
    } else if offset >= leg.segment.length() {
      index = if index + 1 == @legs.size { 0 } else { index + 1 }
      offset -= leg.segment.length()
    }

    if not (0 <= offset < @legs[index].segment.length()) {
      (index, offset) = plan.ramp.place(plan.field.along(@axis_x, @axis_y, x + done, y))
    }
  }
}

// The levels of 16 pixels from an offset into the leg, with their thresholds and the doubt added.
inline fn Leg.levels(self, offset: Int, x: Int, y: Int) -> [Lanes; 3] {
  fraction = @segment.fraction(offset)
  var levels = [lanes(_ => 0); 3]
  for c in 0..3 {
    first = u32(@segment.level(c, fraction) + doubt)
    added = lane_thresholds(x, y, @is_dithered[c])
    levels[c] = lanes(k => first +% (u32(k) *% @each_pixel[c] +% added[k]))
  }

  levels
}

// A level is in doubt if what was added may have carried it past a whole level.
pub inline fn is_sure(levels: [Lanes; 3]) -> Bool {
  bits = u32(one_level - 2 * doubt)
  sure = masks.bitmask_x16(k => {
    ((levels[0][k] & bits) != 0) & ((levels[1][k] & bits) != 0) & ((levels[2][k] & bits) != 0)
  })

  sure == 0xffff
}
