// The arithmetic of how far a blend moves a channel, which is what its bands are measured by.

import ./display { Channel, Layout, level_bits }
import ./lanes { signed }
import ./ramp { Ink, Segment }

// A pull is how far a color would move the level under it, at full coverage. It's counted in 255ths
// of a level, so that an opacity needs no division, with this many bits of fraction.
const pull_bits = 14

// The pulls at a segment's two ends.
pub inline fn pulls(segment: Segment, c: Channel, under: u32) -> (i32, i32) {
  (pull_of(segment.first(), c, under), pull_of(segment.last(), c, under))
}

pub inline fn pull_of(ink: Ink, c: Channel, under: u32) -> i32 {
  (color, opacity) = (u32(ink.shade[c]), u32(ink.opacity))
  signed(color -% (color >> (level_bits - pull_bits)) -% under *% (opacity <<% pull_bits))
}

// A height is how far a blend moves a channel, as a difference of pulls times the coverage.
pub const one_height = (255 * 255) << pull_bits

// Two pulls that are truly the same can be this far apart.
const pull_rounding = 2

pub inline fn height_of(from: i32, to: i32, coverage: u32) -> F32 {
  rise = max(to -% from, from -% to)
  F32(if rise > pull_rounding { rise } else { 0 }) * F32(i32.wrap(coverage))
}

// The most that a segment can move any channel, which is over black or over white.
pub inline fn highest(segment: Segment, layout: Layout) -> F32 {
  thickening = (segment.to_opacity - segment.from_opacity) << level_bits
  var most = 0
  for c in 0..3 {
    over_black = 255 * (segment.to[c] - segment.from[c])
    over_white = over_black - layout.level(u32.max_value(), c) * thickening
    most = max(most, max(over_black.abs(), over_white.abs()))
  }

  F32((255 * most) >> (level_bits - pull_bits))
}
