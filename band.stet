// Judges where a blend is dithered.
//
// dither.stet does that beforehand for a fill. A blend's bands depend on what's under each pixel,
// and on its coverage, so they're judged as it's painted.

import ./display { Channel }
import ./dither { visible_band }
import ./geometry { Coordinate }
import ./mix { one_pull, pulls }
import ./ramp { Segment }
import ./span { Plan }

// A height is how far a blend moves a channel, as a difference of pulls times the coverage.
const one_height = 255 * one_pull

// Two pulls that are truly the same can be this far apart.
const pull_rounding = 2

inline fn height_of(from: i32, to: i32, coverage: u32) -> F32 {
  rise = max(to -% from, from -% to)
  F32(if rise > pull_rounding { rise } else { 0 }) * F32(i32.wrap(coverage))
}

// What judging needs to know of a gradient, worked out beforehand.
pub type Judge { pace: F32 }

pub fn Judge.new(plan: Plan) -> Judge {
  // A band that's exactly wide enough has to count, whichever way the floats round.
  narrowest = visible_band * 0.999_996
  Judge { pace: F32(F64(one_height) * plan.field.position_width() / narrowest) }
}

// The most height for each position that's still slow at a pixel.
pub inline fn Judge.pace_at(self, plan: Plan, x: Coordinate, y: Coordinate) -> F32 {
  @pace * plan.field.widening(x, y)
}

// What one pixel is judged by. `index` is its segment, and `under` has its old levels.
pub data Site { index: Size, under: [u32; 3], coverage: u32, pace: F32 }

type Speed = constant | slow | fast

// A constant channel is dithered where one that changes is, or if none does.
pub fn is_dithered(plan: Plan, site: Site, channel: Channel) -> Bool {
  proved require site.index < plan.ramp.segments.size

  segment = plan.ramp.segments[site.index]
  own = speed(segment, site, channel)
  if own is not :constant { return own is :slow }

  others = [speed(segment, site, (channel + 1) % 3), speed(segment, site, (channel + 2) % 3)]
  others.has(:slow) or not others.has(:fast)
}

fn speed(segment: Segment, site: Site, c: Channel) -> Speed {
  (from, to) = pulls(segment, c, site.under[c])
  height = height_of(from, to, site.coverage)
  if height == 0.0 { return :constant }
  if height <= F32(segment.length()) * site.pace { :slow } else { :fast }
}
