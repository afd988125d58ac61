// Mixes one channel of a gradient with the level that's under it.
//
// This runs in lanes, which is why its arithmetic wraps.

part proofs/mix

import ./display { Channel, level_bits, one_level }
import ./lanes { high_product, signed }
import ./numbers { size_of }
import ./ramp { Ink, Segment }

// The bits of fraction that an opacity has between stops.
const opacity_bits = 20

// Turns such an opacity times a coverage into a strength, with 32 bits of fraction.
const to_strength = (1 << (32 + level_bits - opacity_bits)) / (255 * 255)

// The blended Level, at a Fraction of the way along a segment. The color already has its opacity in
// it, so only the coverage weakens it.
pub inline fn mixed(segment: Segment, c: Channel, fraction: u32, coverage: u32, under: u32) -> u32 {
  color = between(u32(segment.from[c] / 255), u32(segment.to[c] / 255), fraction)
  color *% coverage +% under *% (u32(one_level) -% strength(segment, fraction, coverage))
}

// How much of the old level is hidden, where `one_level` is all of it.
inline fn strength(segment: Segment, fraction: u32, coverage: u32) -> u32 {
  (from, to) = (segment.from_opacity << opacity_bits, segment.to_opacity << opacity_bits)
  high_product(between(u32(from), u32(to), fraction), coverage *% u32(to_strength))
}

inline fn between(from: u32, to: u32, fraction: u32) -> u32 {
  from +% u32.wrap((Int(signed(4 *% (to -% from))) * Int(signed(fraction))) >> 32)
}
