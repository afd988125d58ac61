// The direction of a vector, in integers and with no division.

import cpu/simd
import ./lanes { Lanes, high_product, lanes, magnitude, signed }

// A degree is a whole number of units, so that 3 or 6 repeats of a sweep close exactly.
pub const degree = 1 << 22
pub const turn = 360 * degree

pub type Angle = Int where 0 <= it < turn

// One side of a vector.
pub type Offset = Int where -(1 << 29) < it < 1 << 29

const ratio_bits = 30

// The arctangents of 0 to 1 in 1,024 steps, and one more so that 1 has a next entry too.
const arctangents: [u32; 1026] = arctangent_table()

fn arctangent_table() -> [u32; 1026] {
  var angles = [u32(0); 1026]
  for i, edit angle in angles {
    units = (F64(i) / 1024.0).atan().to_degrees() * F64(degree)
    angle = u32(units.round().to_int() else panic("an arctangent is finite"))
  }

  angles
}

// For each 9 leading bits of a 31-bit n, a little less than 2^62 / n.
const reciprocals: [u32; 256] = reciprocal_table()

fn reciprocal_table() -> [u32; 256] {
  var guesses = [u32(0); 256]
  for i, edit guess in guesses { guess = u32((1 << 40) / (257 + i)) }
  guesses
}

// The angle from the x axis toward the y axis, to within 1e-7 radians. It's exact at multiples of
// 45 degrees, and the same all along a ray. The zero vector's is 0.
pub inline fn angle_of(x: Offset, y: Offset) -> Angle {
  (across, down) = (x.abs(), y.abs())
  if down == 0 {
    return if x < 0 { turn / 2 } else { 0 }
  }

  in_octant = arctangent(ratio(min(across, down), max(across, down)))
  in_quadrant = if down > across { turn / 4 - in_octant } else { in_octant }
  in_half = if x < 0 { turn / 2 - in_quadrant } else { in_quadrant }

  // Just short of a turn mustn't round up to it.
  if y < 0 { turn - max(in_half, 1) } else { in_half }
}

inline fn arctangent(tangent: Int) -> Int {
  rest_bits = ratio_bits - 10
  (index, rest) = (tangent >> rest_bits, tangent & ((1 << rest_bits) - 1))
  (low, high) = (Int(arctangents[index]), Int(arctangents[index + 1]))
  low + (((high - low) * rest) >> rest_bits)
}

// small / large with `ratio_bits` bits of fraction, rounded down.
inline fn ratio(small: Offset, large: Offset) -> Int {
  require 0 <= small <= large, 0 < large

  shift = 31 - large.bit_width()
  (dividend, divisor) = (small << shift, large << shift)

  // Each of Newton's steps doubles the bits that are right, and stays below the true reciprocal.
  var reciprocal = Int(reciprocals[(divisor >> 22) - 256])
  for _ in 0..2 {
    reciprocal += (reciprocal * (((1 << 62) - divisor * reciprocal) >> 24)) >> 38
  }

  estimate = (dividend * reciprocal) >> 32
  estimate + Int((estimate + 1) * divisor <= dividend << ratio_bits)
}

// `angle_of` for 16 vectors that share a y. Their sides have to be under 2^20.
pub inline fn angles_of(xs: Lanes, y: Offset) -> Lanes {
  simd.enable_gathers()
  (across, down) = (lanes(k => magnitude(xs[k])), u32(y.abs()))
  tangents = ratios(lanes(k => min(across[k], down)), lanes(k => max(across[k], max(down, 1))))
  steps = lanes(k => min(tangents[k] >> (ratio_bits - 10), 1024))
  (low, high) = (lanes(k => arctangents[steps[k]]), lanes(k => arctangents[steps[k] + 1]))
  in_half = lanes(k => {
    in_octant = low[k] +% high_product(high[k] -% low[k], tangents[k] <<% (42 - ratio_bits))
    in_quadrant = if down > across[k] { u32(turn / 4) -% in_octant } else { in_octant }
    if signed(xs[k]) < 0 { u32(turn / 2) -% in_quadrant } else { in_quadrant }
  })

  if y < 0 { lanes(k => u32(turn) -% max(in_half[k], 1)) } else { in_half }
}

// `ratio` for numbers under 2^20, by long division with two digits of 15 bits. A rough reciprocal
// guesses each digit to within 1, and the remainders are small enough to be exact in floats.
inline fn ratios(small: Lanes, large: Lanes) -> Lanes {
  lanes(k => {
    (dividend, divisor) = (F32(signed(small[k])), F32(signed(large[k])))

    // Negating a float's bits nearly inverts it. Newton's steps take that from 5% out to 0.0007%.
    var reciprocal = F32.from_bits(0x7ef3_11c7 -% divisor.bits())
    for _ in 0..2 { reciprocal *= (-divisor).mul_add(reciprocal, 2.0) }

    (upper, rest) = next_digit(dividend, divisor, reciprocal)
    (lower, remainder) = next_digit(rest, divisor, reciprocal)
    (whole_digit(upper) <<% 15) +% whole_digit(lower) -% (if remainder < 0.0 { 1 } else { 0 })
  })
}

// The digit and the remainder may be negative.
inline fn next_digit(rest: F32, divisor: F32, reciprocal: F32) -> (F32, F32) {
  shifted = rest * 32_768.0
  digit = (shifted * reciprocal).round_half_even()
  (digit, (-digit).mul_add(divisor, shifted))
}

inline fn whole_digit(digit: F32) -> u32 { u32.wrap(digit.to_int_clamped(-65_536, 65_536)) }
