// Mixes one channel of a gradient with the level that's under it.
//
// These run in lanes too, which is why their arithmetic wraps.

import ./display { Channel, level_bits }
import ./lanes { signed }
import ./ramp { Segment }

// A pull is how far a color would move the level under it, at full coverage. It's counted in
// 255ths of a level, so that an opacity needs no division, with this many bits of fraction.
const pull_bits = 14

// A pull of one level.
pub const one_pull = 255 << pull_bits

// `color` is a Level that's been multiplied by its opacity, as a segment's are.
pub inline fn pull_of(color: u32, opacity: u32, under: u32) -> i32 {
  signed(color -% (color >> (level_bits - pull_bits)) -% under *% (opacity <<% pull_bits))
}

// Turns a pull times a coverage into a Level, with 30 bits of fraction.
const pull_to_level = (1 << (30 + level_bits)) / (255 * one_pull)

// The blended Level, at a Fraction of the way from one pull to another.
pub inline fn mixed(from: i32, to: i32, fraction: u32, under: u32, coverage: u32) -> u32 {
  pull = from +% scaled(2 *% (to -% from), 2 *% fraction)
  moved = scaled(2 *% pull, coverage *% u32(pull_to_level))
  (under <<% level_bits) +% 2 *% u32.wrap(moved)
}

// The upper half of a product.
inline fn scaled(n: i32, factor: u32) -> i32 { i32((Int(n) * Int(signed(factor))) >> 32) }

// The pulls at a segment's two ends.
pub inline fn pulls(segment: Segment, c: Channel, under: u32) -> (i32, i32) {
  (
    pull_of(u32(segment.from[c]), u32(segment.from_opacity), under),
    pull_of(u32(segment.to[c]), u32(segment.to_opacity), under),
  )
}
