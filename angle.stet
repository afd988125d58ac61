// The direction of a vector, in integers and with no division.

// A degree is a whole number of units, so that 3 or 6 repeats of a sweep close exactly.
pub const degree = 1 << 22
pub const turn = 360 * degree

pub type Angle = Int where 0 <= it < turn

// One side of a vector.
pub type Offset = Int where -(1 << 29) < it < 1 << 29

const ratio_bits = 30

// The arctangents of 0 to 1 in 1,024 steps, and one more so that 1 has a next entry too.
const arctangents: [u32; 1026] = arctangent_table()

fn arctangent_table() -> [u32; 1026] {
  var angles = [u32(0); 1026]
  for i, edit angle in angles {
    units = (F64(i) / 1024.0).atan().to_degrees() * F64(degree)
    angle = u32(units.round().to_int() else panic("an arctangent is finite"))
  }

  angles
}

// For each 9 leading bits of a 31-bit n, a little less than 2^62 / n.
const reciprocals: [u32; 256] = reciprocal_table()

fn reciprocal_table() -> [u32; 256] {
  var guesses = [u32(0); 256]
  for i, edit guess in guesses { guess = u32((1 << 40) / (257 + i)) }
  guesses
}

// The angle from the x axis toward the y axis, to within 1e-7 radians. It's exact at multiples of
// 45 degrees, and the same all along a ray. The zero vector's is 0.
pub inline fn angle_of(x: Offset, y: Offset) -> Angle {
  (across, down) = (x.abs(), y.abs())
  if down == 0 {
    return if x < 0 { turn / 2 } else { 0 }
  }

  in_octant = arctangent(ratio(min(across, down), max(across, down)))
  in_quadrant = if down > across { turn / 4 - in_octant } else { in_octant }
  in_half = if x < 0 { turn / 2 - in_quadrant } else { in_quadrant }

  // Just short of a turn mustn't round up to it.
  if y < 0 { turn - max(in_half, 1) } else { in_half }
}

inline fn arctangent(tangent: Int) -> Int {
  rest_bits = ratio_bits - 10
  (index, rest) = (tangent >> rest_bits, tangent & ((1 << rest_bits) - 1))
  (low, high) = (Int(arctangents[index]), Int(arctangents[index + 1]))
  low + (((high - low) * rest) >> rest_bits)
}

// small / large with `ratio_bits` bits of fraction, rounded down.
inline fn ratio(small: Offset, large: Offset) -> Int {
  require 0 <= small <= large, 0 < large

  shift = 31 - large.bit_width()
  (dividend, divisor) = (small << shift, large << shift)

  // Each of Newton's steps doubles the bits that are right, and stays below the true reciprocal.
  var reciprocal = Int(reciprocals[(divisor >> 22) - 256])
  for _ in 0..2 {
    reciprocal += (reciprocal * (((1 << 62) - divisor * reciprocal) >> 24)) >> 38
  }

  estimate = (dividend * reciprocal) >> 32
  estimate + Int((estimate + 1) * divisor <= dividend << ratio_bits)
}
