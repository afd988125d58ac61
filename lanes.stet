// Sixteen numbers side by side, which the compiler keeps in vector registers.
//
// Some lanes may lie beyond a run's end, or in a cell that's rejected. They hold nonsense that's
// never stored, which is why arithmetic on lanes wraps.

part proofs/lanes

import masks { Lane16 }
import ./display { Layout, level_bits }
import ./span { Pixel }

pub const lane_count = 16

pub type Lanes = [u32; lane_count]
pub type Floats = [F32; lane_count]

pub inline fn lanes(value_in: fn(Lane16) -> u32) -> Lanes {
  claim every k in 0..lane_count { result[k] == value_in(k) }

  var values = [u32(0); lane_count]
  for k in 0..lane_count { values[k] = value_in(k) }
  values
}

pub inline fn floats(value_in: fn(Lane16) -> F32) -> Floats {
  claim every k in 0..lane_count { identical(result[k], value_in(k)) }

  var values = [F32(0.0); lane_count]
  for k in 0..lane_count { values[k] = value_in(k) }
  values
}

pub inline fn added_lanes(levels: [Lanes; 3], changes: [Lanes; 3]) -> [Lanes; 3] {
  claim every c in 0..3 {
    every k in 0..lane_count { result[c][k] == levels[c][k] +% changes[c][k] }
  }

  var sums = levels
  for c in 0..3 { sums[c] = lanes(k => levels[c][k] +% changes[c][k]) }

  sums
}

// Each lane picks a lane of the table, by the lowest 4 bits of its index.
pub inline fn pick(table: Lanes, indexes: Lanes) -> Lanes {
  claim every k in 0..lane_count { result[k] == table[indexes[k] & 15] }

  lanes(k => table[Int(indexes[k] & 15)])
}

// The upper half of a product.
pub inline fn high_product(a: u32, b: u32) -> u32 { u32((u64(a) * u64(b)) >> 32) }

// A lane that holds a negative number holds it modulo 2^32.
pub inline fn signed(n: u32) -> i32 { i32.wrap(n) }

pub inline fn magnitude(n: u32) -> u32 { u32.wrap(max(signed(n), signed(0 -% n))) }

// A Layout in the form that packs lanes in the fewest instructions: how far to shift each level
// down, and the bits of a pixel that lie above green and above blue.
pub data Packer { red_drop: Drop, green_drop: Drop, above_green: u32, above_blue: u32 }

type Drop = u32 where it <= level_bits

pub fn Packer.new(layout: Layout) -> Packer {
  claim never panics

  Packer {
    red_drop: u32(level_bits - layout.red_shift),
    green_drop: u32(level_bits - layout.green_shift),
    above_green: u32.max_value() <<% layout.red_shift,
    above_blue: u32.max_value() <<% layout.green_shift,
  }
}

// The levels have had their thresholds added. Each channel's fraction is covered by the next.
pub inline fn Packer.pack(self, levels: [Lanes; 3]) -> Lanes {
  claim every k in 0..lane_count {
    result[k] == @packed(levels[0][k], levels[1][k], levels[2][k])
  }

  lanes(k => @pack_one(levels[0][k], levels[1][k], levels[2][k]))
}

pub inline fn Packer.pack_one(self, red: u32, green: u32, blue: u32) -> u32 {
  claim result == @packed(red, green, blue)

  (high, middle) = (red >> Int(@red_drop), green >> Int(@green_drop))
  upper = middle ^ ((high ^ middle) & @above_green)
  (upper & @above_blue) | (blue >> level_bits)
}

pub spec fn Packer.packed(self, red: u32, green: u32, blue: u32) -> u32 {
  opaque
  (high, middle) = (red >> Int(@red_drop), green >> Int(@green_drop))
  ((middle ^ ((high ^ middle) & @above_green)) & @above_blue) | (blue >> level_bits)
}

// Fills a run of up to 16 pixels from the first lanes.
pub inline fn store<P: Pixel>(packed: Lanes, edit run: [P]) {
  require run.size <= lane_count
  claim every k in 0..run.size { identical(run[k], P.from_bits(packed[k])) }

  var pixels = [P.from_bits(0); lane_count]
  for k in 0..lane_count { pixels[k] = P.from_bits(packed[k]) }
  run.copy_from(pixels[..run.size])
}

const cache_line_bytes = 64

inline fn pixels_per_line<P: Pixel>() -> Int { 8 * cache_line_bytes / P.bits }

// How many pixels are asked for before they're painted.
const lookahead = 512

// A widget's rows are far apart in memory, so the processor doesn't see them coming. Asking for the
// start of a run lets it arrive while the colors are worked out.
pub inline fn prefetch<P: Pixel>(run: [P]) {
  (line, end) = (pixels_per_line<P>(), min(run.size, lookahead))
  var at: Size = 0
  while at < end {
    decreases end - at

    for i in 0..2 { run.prefetch(at + i * line) }
    at += 2 * line
  }
}

// A long run keeps asking as it goes, for the lines of `count` more pixels. Past its end is most
// likely the next row.
pub inline fn prefetch_ahead<P: Pixel>(run: [P], done: Size, count: u8 = 1) {
  if run.size <= lookahead { return }
  for i in 0..count by pixels_per_line<P>() { run.prefetch(done + lookahead + i) }
}
