// Dithers a blend, 16 pixels at a time. Most are settled by their own segment, and band.stet is
// asked about the rest.

import masks
import ./band { Site, height_of, is_dithered, one_height, pulls }
import ./display { Layout, channels, level_bits, one_level }
import ./dither { lane_thresholds, threshold, visible_band }
import ./geometry { Column, Coordinate, Field }
import ./lanes { Floats, Lanes, floats, lane_count, lanes, signed }
import ./ramp { Segment }
import ./span { Plan }

// What judging needs to know of a gradient, worked out beforehand.
pub type Judge {
  pace: F32,  // In a sweep, this is at one subpixel from the center.
  // For each segment, the least pace at which it's dithered whatever lies under it.
  pub readonly smooth_from: List<F32>,
}

pub fn Judge.new(plan: Plan) -> Judge {
  // A band that's exactly wide enough has to count, whichever way the floats round.
  narrowest = visible_band * 0.999_996
  pace = F32(F64(one_height) * plan.field.position_width() / narrowest)

  // No band is steeper than the steepest segment. One that's wide enough is no steeper than itself.
  segments = plan.ramp.segments
  var smooth_from = segments.map(segment => highest(segment, plan.layout) / F32(segment.length()))
  var steepest = F32(0.0)
  for slope in smooth_from { steepest = max(steepest, slope) }
  for i, edit slope in smooth_from {
    slope = min(max(slope, F32(one_height) / F32(segments[i].length())), steepest)
  }

  Judge { pace, smooth_from }
}

// The most that a segment can move any channel, which is over black or over white.
fn highest(segment: Segment, layout: Layout) -> F32 {
  var most = F32(0.0)
  for c in 0..3 {
    for under in [0, layout.level(u32.max_value(), c)] {
      (from, to) = pulls(segment, c, under)
      most = max(most, height_of(from, to, 255))
    }
  }

  most
}

// The paces of 16 pixels, from column x onward.
pub inline fn Judge.paces(self, field: Field, x: Column, y: Coordinate) -> Floats {
  if field.shape is not :sweep(_, _) { return floats(_ => @pace) }
  (across, down) = (field.lanes_across(x, 1), F32(field.down(y)))
  floats(k => @pace * (F32(signed(across[k])) * F32(signed(across[k])) + down * down).sqrt())
}

// Sixteen pixels from column x onward, of which the first `count` lie in the segment at `index`.
pub data Sites {
  x: Coordinate,
  y: Coordinate,
  index: Size,
  count: Int where 0 <= it <= lane_count,
  under: [Lanes; 3],
  coverages: Lanes,
  paces: Floats,
}

inline fn Sites.at(self, k: masks.Lane16) -> Site {
  Site {
    index: @index,
    under: channels(c => @under[c][k]),
    coverage: @coverages[k],
    pace: @paces[k],
  }
}

// Adds its threshold to each level that's dithered, and a half to the others.
pub inline fn Sites.dither(self, plan: Plan, levels: [Lanes; 3]) -> [Lanes; 3] {
  proved require @index < plan.ramp.segments.size

  segment = plan.ramp.segments[@index]
  var heights = [floats(_ => 0.0); 3]
  for c in 0..3 {
    heights[c] = floats(k => {
      (from, to) = pulls(segment, c, @under[c][k])
      height_of(from, to, @coverages[k])
    })
  }

  slow_heights = floats(k => F32(segment.length()) * @paces[k])
  tallest = floats(k => max(heights[0][k], max(heights[1][k], heights[2][k])))
  added = lane_thresholds(@x, @y, true)
  var sums = [lanes(_ => 0); 3], doubts = [u16(0); 3]
  for c in 0..3 {
    dithered = lanes(k => levels[c][k] +% added[k])
    nearest = lanes(k => levels[c][k] +% u32(one_level / 2))
    sums[c] = lanes(k => if heights[c][k] <= slow_heights[k] { dithered[k] } else { nearest[k] })

    // Most pixels get the same level either way, and needn't be asked about.
    doubts[c] = masks.bitmask_x16(k => {
      matters = dithered[k] >> level_bits != nearest[k] >> level_bits
      matters & (not is_plain(heights[c][k], tallest[k], slow_heights[k]))
    })
  }

  if doubts[0] | doubts[1] | doubts[2] == 0 { return sums }
  for c in 0..3 {
    for k in 0..@count {
      if (doubts[c] >> k) & 1 == 0 { continue }
      sums[c][k] = levels[c][k] +% threshold(@x + k, @y, is_dithered(plan, @at(k), c))
    }
  }

  sums
}

// Whether a channel's own segment settles its dither, as it would its whole band. `tallest` is the
// greatest of the three channels' heights.
inline fn is_plain(height: F32, tallest: F32, slow_height: F32) -> Bool {
  is_wide = slow_height >= F32(one_height)
  (height >= F32(one_height)) | (is_wide & ((height > 0.0) | (tallest <= slow_height)))
}
