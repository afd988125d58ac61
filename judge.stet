// Dithers a blend, one pixel at a time or 16. Most are settled by their own segment, and band.stet
// searches for the bands of the rest.

part proofs/judge

import masks { Lane16 }
import ./angle { Offset }
import ./band { Site, is_dithered_by_search, visible_band }
import ./display { Channel, channels, level_bits, one_level }
import ./dither { lane_thresholds, threshold_at }
import ./geometry { Column, Coordinate, Field, max_column }
import ./lanes { Floats, Lanes, floats, lane_count, lanes, signed }
import ./numbers { wrapped }
import ./pull { height_of, highest, one_height, pulls }
import ./ramp { Segment }
import ./span { Plan }
import ./surroundings { Surroundings }

// What judging needs to know of a gradient, worked out beforehand.
pub type Judge {
  pace: F32,  // In a sweep, this is at one subpixel from the center.
  surroundings: Surroundings,
  pub readonly limits: List<Limits>,  // For each segment.
}

pub spec fn Judge.suits(self, plan: Plan) -> Bool {
  @surroundings.size() == plan.ramp.segments.size and @limits.size == plan.ramp.segments.size
}

// The least paces at which a segment's bands are wide enough to show.
pub data Limits {
  wide_from: F32,    // Where it moves a channel by less than a level.
  smooth_from: F32,  // Whatever lies under it.
}

pub fn Judge.new(plan: Plan) -> Judge {
  claim result.suits(plan)
  claim never panics

  // A band that's exactly wide enough has to count, whichever way the floats round.
  narrowest = visible_band * 0.999_996
  pace = F32(F64(one_height) * plan.field.position_width() / narrowest)

  segments = plan.ramp.segments
  surroundings = Surroundings(segments)
  var limits = List<Limits>(), steepest = F32(0.0)
  limits.reserve(segments.size)
  for i, segment in segments {
    height = highest(segment, plan.layout)
    slope = height / F32(segment.length())
    wide_from = F32(one_height) / F32(surroundings.least_width(segments, i))
    limits.push(Limits {
      wide_from,
      smooth_from: if height < F32(one_height) { wide_from } else { slope },
    })

    steepest = max(steepest, slope)
  }

  // No band is steeper than the steepest segment.
  for edit limit in limits { limit.smooth_from = min(limit.smooth_from, steepest) }
  Judge { pace, surroundings, limits }
}

pub spec fn Judge.pace_at(self, field: Field, x: Column, y: Coordinate) -> F32 {
  opaque
  if field.shape is not :sweep(_, _) { return @pace }
  @pace * distance(wrapped(field.across(x)), field.down(y))
}

inline fn distance(across: u32, down: Offset) -> F32 {
  (F32(signed(across)) * F32(signed(across)) + F32(down) * F32(down)).sqrt()
}

// Whether a channel of a pixel is dithered. `dithers_alone` is proved to follow this for one pixel,
// and `Sites.dither` for 16.
pub spec fn Judge.should_dither(self, plan: Plan, site: Site, c: Channel) -> Bool {
  opaque
  if not @suits(plan) or site.index >= plan.ramp.segments.size { return false }
  (segment, limits) = (plan.ramp.segments[site.index], @limits[site.index])
  if site.pace >= limits.smooth_from { return true }

  heights = [
    own_height(segment, 0, site.under[0], site.coverage),
    own_height(segment, 1, site.under[1], site.coverage),
    own_height(segment, 2, site.under[2], site.coverage),
  ]
  (tallest, slow_height) =
    (max(heights[0], max(heights[1], heights[2])), F32(segment.length()) * site.pace)
  if needs_search(heights[c], tallest, slow_height, site.pace >= limits.wide_from) {
    is_dithered_by_search(plan, @surroundings, site, c)
  } else {
    is_slow(heights[c], slow_height)
  }
}

inline fn own_height(segment: Segment, c: Channel, under: u32, coverage: u32) -> F32 {
  (from, to) = pulls(segment, c, under)
  height_of(from, to, coverage)
}

// Whether a channel's own segment leaves its dither in doubt. It doesn't if the channel moves a
// whole level there, or if any band there is wide. But a constant channel goes with the others, so
// it's still in doubt if the tallest of them is fast. Any more `and` or `or` would slow the lanes
// down.
inline fn needs_search(height: F32, tallest: F32, slow_height: F32, is_wide: Bool) -> Bool {
  height < F32(one_height) and not (is_wide & ((height > 0.0) | is_slow(tallest, slow_height)))
}

// What the segment says, where it needs no search.
inline fn is_slow(height: F32, slow_height: F32) -> Bool {
  (height < F32(one_height)) | (height <= slow_height)
}

// Whether a channel is dithered, at a lone pixel that isn't sure to be.
pub inline fn Judge.dithers_alone(self, plan: Plan, site: Site, c: Channel) -> Bool {
  proved require @suits(plan), site.index < plan.ramp.segments.size
  proved require not (site.pace >= @limits[site.index].smooth_from)
  claim result == @should_dither(plan, site, c)

  (segment, is_wide) = (plan.ramp.segments[site.index], site.pace >= @limits[site.index].wide_from)
  height = own_height(segment, c, site.under[c], site.coverage)
  slow_height = F32(segment.length()) * site.pace
  if needs_search(height, tallest_height(segment, site), slow_height, is_wide) {
    is_dithered_by_search(plan, @surroundings, site, c)
  } else {
    is_slow(height, slow_height)
  }
}

inline fn tallest_height(segment: Segment, site: Site) -> F32 {
  heights = channels(c => own_height(segment, c, site.under[c], site.coverage))
  max(heights[0], max(heights[1], heights[2]))
}

// The paces of 16 pixels, from column x onward.
pub inline fn Judge.paces(self, field: Field, x: Column, y: Coordinate) -> Floats {
  require x + lane_count <= max_column
  claim every k in 0..lane_count { identical(result[k], @pace_at(field, x + k, y)) }

  if field.shape is not :sweep(_, _) { return floats(_ => @pace) }
  (across, down) = (field.lanes_across(x, 1), field.down(y))
  floats(k => @pace * distance(across[k], down))
}

// Sixteen pixels from column x onward, of which the first `count` lie in the segment at `index`.
pub data Sites {
  x: Coordinate,
  y: Coordinate,
  index: Size,
  count: Int where 0 <= it <= lane_count,
  under: [Lanes; 3],
  coverages: Lanes,
  paces: Floats,
}

pub inline fn Sites.at(self, k: Lane16) -> Site {
  Site {
    index: @index,
    under: channels(c => @under[c][k]),
    coverage: @coverages[k],
    pace: @paces[k],
  }
}

// Adds its threshold to each level that's dithered, and a half to the others.
pub inline fn Sites.dither(self, judge: Judge, plan: Plan, levels: [Lanes; 3]) -> [Lanes; 3] {
  proved require judge.suits(plan), @index < plan.ramp.segments.size
  proved require every k in 0..@count { not (@paces[k] >= judge.limits[@index].smooth_from) }
  claim every c in 0..3 {
    every k in 0..@count { @is_right(judge, plan, c, k, levels[c][k], result[c][k]) }
  }

  (segment, wide_from) = (plan.ramp.segments[@index], judge.limits[@index].wide_from)
  var heights = [floats(_ => 0.0); 3]
  for c in 0..3 {
    invariant every b in 0..c {
      every k in 0..lane_count {
        identical(heights[b][k], own_height(segment, b, @under[b][k], @coverages[k]))
      }
    }

    heights[c] = floats(k => own_height(segment, c, @under[c][k], @coverages[k]))
  }

  slow_heights = floats(k => F32(segment.length()) * @paces[k])
  tallest = floats(k => max(heights[0][k], max(heights[1][k], heights[2][k])))
  added = lane_thresholds(:blend, @x, @y, true)
  var sums = [lanes(_ => 0); 3], doubts = [u16(0); 3]
  for c in 0..3 {
    invariant every b in 0..c {
      every k in 0..@count { (doubts[b] >> k) & 1 == 0 or @is_in_doubt(judge, plan, b, k) }
    }

    invariant every b in 0..c {
      every k in 0..@count {
        (doubts[b] >> k) & 1 != 0 or @is_right(judge, plan, b, k, levels[b][k], sums[b][k])
      }
    }

    dithered = lanes(k => levels[c][k] +% added[k])
    nearest = lanes(k => levels[c][k] +% u32(one_level / 2))
    sums[c] =
      lanes(k => if is_slow(heights[c][k], slow_heights[k]) { dithered[k] } else { nearest[k] })

    // Most pixels get the same level either way, and needn't be asked about.
    doubts[c] = masks.bitmask_x16(k => {
      matters = dithered[k] >> level_bits != nearest[k] >> level_bits
      matters & needs_search(heights[c][k], tallest[k], slow_heights[k], @paces[k] >= wide_from)
    })

    prove every k in 0..@count {
      if (doubts[c] >> k) & 1 == 0 {
        @is_right(judge, plan, c, k, levels[c][k], sums[c][k])
      } else {
        @is_in_doubt(judge, plan, c, k)
      }
    } by {
      unfold judge.should_dither(plan, @at(k), c)
    }
  }

  if doubts[0] | doubts[1] | doubts[2] == 0 { return sums }
  for c in 0..3 {
    invariant every b in 0..3 {
      every j in 0..@count {
        b >= c and (doubts[b] >> j) & 1 != 0
          or @is_right(judge, plan, b, j, levels[b][j], sums[b][j])
      }
    }

    for k in 0..@count {
      invariant every b in 0..3 {
        every j in 0..@count {
          (b > c or b == c and j >= k) and (doubts[b] >> j) & 1 != 0
            or @is_right(judge, plan, b, j, levels[b][j], sums[b][j])
        }
      }

      if (doubts[c] >> k) & 1 == 0 { continue }
      is_speckled = is_dithered_by_search(plan, judge.surroundings, @at(k), c)
      sums[c][k] = levels[c][k] +% if is_speckled { added[k] } else { u32(one_level / 2) }
    }
  }

  sums
}

// Whether a lane's sum has the whole level that it should.
pub spec fn Sites.is_right(
  self,
  judge: Judge,
  plan: Plan,
  c: Channel,
  k: Lane16,
  level: u32,
  sum: u32,
) -> Bool {
  sum >> level_bits
    == (level +% threshold_at(:blend, @x + k, @y, judge.should_dither(plan, @at(k), c)))
      >> level_bits
}

spec fn Sites.is_in_doubt(self, judge: Judge, plan: Plan, c: Channel, k: Lane16) -> Bool {
  require judge.suits(plan), @index < plan.ramp.segments.size

  judge.should_dither(plan, @at(k), c) == is_dithered_by_search(plan, judge.surroundings, @at(k), c)
}
