// The direction of a vector, in integers and with no division.

part proofs/angle

import ./lanes { Lanes, high_product, lane_count, lanes, magnitude, signed }
import ./numbers { size_of }

// A degree is a whole number of units, so that 3 or 6 repeats of a sweep close exactly.
pub const degree = 1 << 22
pub const turn = 360 * degree

pub type Angle = Int where 0 <= it < turn

// One side of a vector.
pub type Offset = Int where -(1 << 29) < it < 1 << 29

const ratio_bits = 30

// The bits of a ratio that lie between two entries of the table.
const rest_bits = ratio_bits - 10

// The arctangents of 0 to 1 in 1,024 steps, and one more so that 1 has a next entry too.
const arctangents: [u32; 1026] = arctangent_table()

fn arctangent_table() -> [u32; 1026] {
  var angles = [u32(0); 1026]
  for i, edit angle in angles {
    units = (F64(i) / 1024.0).atan().to_degrees() * F64(degree)
    angle = u32(units.round().to_int_clamped(0, turn))
  }

  angles
}

// For each 9 leading bits of a 31-bit n, a little less than 2^62 / n.
const reciprocals: [u32; 256] = reciprocal_table()

fn reciprocal_table() -> [u32; 256] {
  var guesses = [u32(0); 256]
  for i, edit guess in guesses { guess = u32((1 << 40) / (257 + i)) }
  guesses
}

// What `angle_of` gives, written with division.
pub spec fn angle_at(x: Int, y: Int) -> Int {
  opaque
  if y == 0 {
    return if x < 0 { turn / 2 } else { 0 }
  }

  in_quadrant = quadrant_angle(size_of(x), size_of(y))
  in_half = if x < 0 { turn / 2 - in_quadrant } else { in_quadrant }
  if y < 0 { turn - max(in_half, 1) } else { in_half }
}

spec fn quadrant_angle(across: Int, down: Int) -> Int {
  require 0 <= across, 0 < down

  in_octant = arctangent_of(ratio_of(min(across, down), max(across, down)))
  if down > across { turn / 4 - in_octant } else { in_octant }
}

spec fn arctangent_of(tangent: Int) -> Int {
  opaque

  require 0 <= tangent <= 1 << ratio_bits

  (low, high) =
    (Int(arctangents[tangent >> rest_bits]), Int(arctangents[(tangent >> rest_bits) + 1]))
  low + (((high - low) * (tangent % (1 << rest_bits))) >> rest_bits)
}

spec fn ratio_of(small: Int, large: Int) -> Int {
  opaque

  require 0 <= small <= large, 0 < large
  claim 0 <= result <= 1 << ratio_bits

  small * (1 << ratio_bits) / large
}

// The angle from the x axis toward the y axis, to within 1e-7 radians. It's exact at multiples of
// 45 degrees, and the same all along a ray. The zero vector's is 0.
pub inline fn angle_of(x: Offset, y: Offset) -> Angle {
  claim result == angle_at(x, y)
  claim never panics

  (across, down) = (x.abs(), y.abs())
  if down == 0 {
    return if x < 0 { turn / 2 } else { 0 }
  }

  in_octant = arctangent(ratio(min(across, down), max(across, down)))
  in_quadrant = if down > across { turn / 4 - in_octant } else { in_octant }
  in_half = if x < 0 { turn / 2 - in_quadrant } else { in_quadrant }

  // Just short of a turn mustn't round up to it.
  if y < 0 { turn - max(in_half, 1) } else { in_half }
}

inline fn arctangent(tangent: Int) -> Int {
  require 0 <= tangent <= 1 << ratio_bits
  claim result == arctangent_of(tangent), 0 <= result <= turn / 8
  claim never panics

  proof arctangent_is_between(tangent)
  (index, rest) = (tangent >> rest_bits, tangent & ((1 << rest_bits) - 1))
  (low, high) = (Int(arctangents[index]), Int(arctangents[index + 1]))
  low + (((high - low) * rest) >> rest_bits)
}

// small / large with `ratio_bits` bits of fraction, rounded down.
inline fn ratio(small: Offset, large: Offset) -> Int {
  require 0 <= small <= large, 0 < large
  claim result == ratio_of(small, large), 0 <= result <= 1 << ratio_bits
  claim never panics

  shift = 31 - large.bit_width()
  (dividend, divisor) = (small << shift, large << shift)

  proof guess_is_close(divisor)

  // Each of Newton's steps doubles the bits that are right, and stays below the true reciprocal.
  var reciprocal = Int(reciprocals[(divisor >> 22) - 256])
  for _step in 0..2 {
    spec most = if _step == 0 {
      1 << 54
    } else if _step == 1 {
      (1 << 46) + (1 << 32)
    } else {
      (1 << 32) - 1
    }

    invariant 0 <= reciprocal, 0 <= shortfall(divisor, reciprocal) <= most

    proof if _step == 0 {
      newton_improves(divisor, reciprocal, 1 << 54)
    } else {
      newton_improves(divisor, reciprocal, (1 << 46) + (1 << 32))
    }

    reciprocal += (reciprocal * (((1 << 62) - divisor * reciprocal) >> 24)) >> 38
  }

  proof estimate_is_close(dividend, divisor, reciprocal)
  estimate = (dividend * reciprocal) >> 32
  exact = estimate + Int((estimate + 1) * divisor <= dividend << ratio_bits)
  proof ratio_is(small, large, 1 << shift, exact)
  exact
}

// `angle_of` for 16 vectors that share a y. Their sides have to be under 2^20.
pub inline fn angles_of(xs: Lanes, y: Offset) -> Lanes {
  claim every k in 0..lane_count {
    if ratios_are_exact() and size_of(signed(xs[k])) < 1 << 20 and size_of(y) < 1 << 20 {
      result[k] == angle_at(signed(xs[k]), y)
    }
  }

  claim never panics

  (across, down) = (lanes(k => magnitude(xs[k])), u32(y.abs()))
  (steps, rests) =
    ratios(lanes(k => min(across[k], down)), lanes(k => max(across[k], max(down, 1))))

  // Only lanes that hold nonsense can lie beyond the table.
  entries = lanes(k => min(steps[k], 1024))
  (low, high) = (lanes(k => arctangents[entries[k]]), lanes(k => arctangents[1..][entries[k]]))
  in_half = lanes(k => {
    in_octant = low[k] +% high_product(high[k] -% low[k], rests[k] <<% (32 - rest_bits))
    in_quadrant = if down > across[k] { u32(turn / 4) -% in_octant } else { in_octant }
    if signed(xs[k]) < 0 { u32(turn / 2) -% in_quadrant } else { in_quadrant }
  })

  prove every k in 0..lane_count {
    if ratios_are_exact() and size_of(signed(xs[k])) < 1 << 20 and size_of(y) < 1 << 20 {
      angle_at(signed(xs[k]), y) == if y < 0 { u32(turn) -% max(in_half[k], 1) } else { in_half[k] }
    }
  } by {
    half_angle_is_exact(xs[k], y, steps[k], rests[k])
  }

  if y < 0 { lanes(k => u32(turn) -% max(in_half[k], 1)) } else { in_half }
}

// `ratio` for numbers under 2^20, as its upper 10 bits and its lower 20. Those are the two digits
// of a long division, so the table can be read while the second is still being found.
pub inline fn ratios(small: Lanes, large: Lanes) -> (Lanes, Lanes) {
  claim every k in 0..lane_count { (result.0[k], result.1[k]) == digits_of(small[k], large[k]) }

  var steps = lanes(_ => 0), rests = lanes(_ => 0)
  for k in 0..lane_count {
    (step, rest) = lane_ratio(small[k], large[k])
    steps[k] = step
    rests[k] = rest
  }

  (steps, rests)
}

// The prover can't follow the floats in `lane_ratio`, so the claims about a sweep's lanes suppose
// this. slow/every_ratio.stet tries it on every pair.
pub spec fn ratios_are_exact() -> Bool {
  opaque
  every small: u32 {
    every large: u32 {
      if small <= large and 0 < large < 1 << 20 {
        is_exact_ratio(small, large, digits_of(small, large))
      }
    }
  }
}

spec fn is_exact_ratio(small: u32, large: u32, digits: (u32, u32)) -> Bool {
  large > 0
    and digits.1 < 1 << rest_bits
    and (Int(digits.0) << rest_bits) + digits.1 == (Int(small) << ratio_bits) / large
}

inline fn lane_ratio(small: u32, large: u32) -> (u32, u32) {
  (dividend, divisor) = (F32(signed(small)), F32(signed(large)))

  // Negating a float's bits nearly inverts it, and each of Newton's steps squares the 5% error.
  var rough = F32.from_bits(0x7ef3_11c7 -% divisor.bits())
  for _ in 0..2 { rough *= (-divisor).mul_add(rough, 2.0) }
  fine = rough.mul_add((-divisor).mul_add(rough, 1.0), rough)

  (step, remainder) = divide(dividend * 1024.0, divisor, rough)
  (step, divide(remainder * F32(1 << rest_bits), divisor, fine).0)
}

// The quotient and the remainder of two whole numbers. The reciprocal has to give the quotient to
// within a half, and then the remainder is small enough for a float to hold exactly.
inline fn divide(dividend: F32, divisor: F32, reciprocal: F32) -> (u32, F32) {
  // Floats from 2^23 up are whole, so adding that rounds a number and leaves it in the lowest bits.
  shift = F32(1 << 23)
  shifted = dividend.mul_add(reciprocal, shift)
  (nearest, remainder) =
    (shifted.bits() -% shift.bits(), (shift - shifted).mul_add(divisor, dividend))
  if remainder < 0.0 { (nearest -% 1, remainder + divisor) } else { (nearest, remainder) }
}
