part of angle

proof fn table_steps_up(i: Int) {
  require 0 <= i < 1025
  claim arctangents[i] <= arctangents[i + 1]
}

proof fn guess_is_quotient(i: Int) {
  require 0 <= i < 256
  claim (1 << 40) - 512 <= reciprocals[i] * (257 + i) <= 1 << 40
}

// How far a reciprocal falls short, times its divisor.
spec fn shortfall(divisor: Int, reciprocal: Int) -> Int { (1 << 62) - divisor * reciprocal }

proof fn guess_is_close(divisor: Int) {
  require 1 << 30 <= divisor < 1 << 31
  claim 0 <= shortfall(divisor, reciprocals[(divisor >> 22) - 256]) <= 1 << 54

  (leading, guess) = (divisor >> 22, Int(reciprocals[(divisor >> 22) - 256]))
  guess_is_quotient(leading - 256)
}

// Each of Newton's steps squares the shortfall, and never overshoots.
proof fn newton_improves(divisor: Int, reciprocal: Int, most: Int) {
  require 1 << 30 <= divisor < 1 << 31, 0 <= reciprocal
  require 0 <= shortfall(divisor, reciprocal) <= most <= 1 << 54

  spec gain = (reciprocal * (shortfall(divisor, reciprocal) >> 24)) >> 38
  claim 0 <= gain <= 1 << 24, reciprocal <= 1 << 32
  claim 0
    <= shortfall(divisor, reciprocal + gain)
    <= most * most / (1 << 62) + (1 << 31) + (1 << 25)

  short = shortfall(divisor, reciprocal)
  high = short >> 24
  mul_monotonic(reciprocal, 1 << 32, high)
  mul_monotonic(gain * (1 << 38), reciprocal * high, divisor)
  mul_monotonic(short, most, most)
  mul_monotonic(high * (1 << 24), short, short)
}

proof fn estimate_is_close(dividend: Int, divisor: Int, reciprocal: Int) {
  require 0 <= dividend <= divisor, 0 < divisor, 0 <= reciprocal
  require 0 <= shortfall(divisor, reciprocal) < 1 << 32

  spec estimate = (dividend * reciprocal) >> 32
  claim 0 <= dividend * reciprocal <= 1 << 62
  claim estimate * divisor <= dividend * (1 << 30) < (estimate + 2) * divisor

  mul_monotonic(dividend * reciprocal + 1, (estimate + 1) * (1 << 32), divisor)
  mul_monotonic(divisor * reciprocal, 1 << 62, dividend)
}

proof fn ratio_is(small: Int, large: Int, scale: Int, found: Int) {
  require 0 <= small <= large, 0 < large, 0 < scale
  require found * (large * scale) <= small * scale * (1 << 30) < (found + 1) * (large * scale)
  claim found == ratio_of(small, large)
}

proof fn table_rises(i: Int, j: Int) {
  require 0 <= i <= j <= 1025
  decreases j
  claim arctangents[i] <= arctangents[j]

  if i < j {
    table_rises(i, j - 1)
    table_steps_up(j - 1)
  }
}

proof fn arctangent_is_between(tangent: Int) {
  require 0 <= tangent <= 1 << ratio_bits

  spec index = tangent >> rest_bits
  claim arctangents[index] <= arctangent_of(tangent) <= arctangents[index + 1]
  claim arctangent_of(tangent) <= turn / 8

  table_rises(index, index + 1)
  if index < 1024 { table_rises(index + 1, 1024) }
}

proof fn arctangent_rises(less: Int, more: Int) {
  require 0 <= less <= more <= 1 << ratio_bits
  claim arctangent_of(less) <= arctangent_of(more)

  (i, j) = (less >> rest_bits, more >> rest_bits)
  if i < j {
    arctangent_is_between(less)
    arctangent_is_between(more)
    table_rises(i + 1, j)
  } else {
    mul_monotonic(
      less % (1 << rest_bits),
      more % (1 << rest_bits),
      arctangents[i + 1] - arctangents[i],
    )
  }
}

proof fn quadrant_angle_fits(across: Int, down: Int) {
  require 0 <= across, 0 < down
  claim if down > across {
    turn / 8 <= quadrant_angle(across, down) <= turn / 4
  } else {
    0 <= quadrant_angle(across, down) <= turn / 8
  }

  arctangent_is_between(ratio_of(min(across, down), max(across, down)))
}

proof fn quadrant_angle_falls(near: Int, far: Int, down: Int) {
  require 0 <= near <= far, 0 < down
  claim 0 <= quadrant_angle(far, down) <= quadrant_angle(near, down) <= turn / 4

  quadrant_angle_fits(near, down)
  if down > far {
    arctangent_rises(ratio_of(near, down), ratio_of(far, down))
  } else if down <= near {
    arctangent_rises(ratio_of(down, far), ratio_of(down, near))
  }
}

// Along a row, the angle only ever turns one way, and by half a turn at most.
pub proof fn angle_turns_one_way(left: Int, right: Int, y: Int) {
  require left <= right
  claim if y < 0 {
    turn / 2 <= angle_at(left, y) <= angle_at(right, y) < turn
  } else {
    0 <= angle_at(right, y) <= angle_at(left, y) <= turn / 2
  }

  if y != 0 {
    quadrant_angle_falls(
      min(size_of(left), size_of(right)),
      max(size_of(left), size_of(right)),
      size_of(y),
    )
  }
}

spec fn digits_of(small: u32, large: u32) -> (u32, u32) {
  opaque
  lane_ratio(small, large)
}

proof fn digits_are_exact(small: u32, large: u32) {
  require ratios_are_exact(), small <= large, 0 < large < 1 << 20
  claim digits_of(small, large).0 == ratio_of(small, large) >> rest_bits
  claim digits_of(small, large).1 == ratio_of(small, large) % (1 << rest_bits)
}

// What `angles_of` does in one lane, once it has the ratio's digits.
spec fn half_angle(x: u32, down: u32, step: u32, rest: u32) -> u32 {
  opaque
  (low, high) = (arctangents[min(step, 1024)], arctangents[min(step, 1024) + 1])
  in_octant = low +% high_product(high -% low, rest <<% (32 - rest_bits))
  in_quadrant = if down > magnitude(x) { u32(turn / 4) -% in_octant } else { in_octant }
  if signed(x) < 0 { u32(turn / 2) -% in_quadrant } else { in_quadrant }
}

proof fn interpolates_in_lanes(tangent: Int, step: u32, rest: u32) {
  require 0 <= tangent <= 1 << ratio_bits,
    step == tangent >> rest_bits,
    rest == tangent % (1 << rest_bits)

  spec (low, high) = (arctangents[step], arctangents[step + 1])
  claim low +% high_product(high -% low, rest <<% (32 - rest_bits)) == arctangent_of(tangent)

  table_steps_up(step)
}

proof fn half_angle_is_exact(x: u32, y: Offset, step: u32, rest: u32) {
  spec (across, down) = (magnitude(x), u32(size_of(y)))

  require ratios_are_exact(), size_of(signed(x)) < 1 << 20, size_of(y) < 1 << 20
  require (step, rest) == digits_of(min(across, down), max(across, max(down, 1)))

  spec in_half = half_angle(x, down, step, rest)
  claim angle_at(signed(x), y) == if y < 0 { u32(turn) -% max(in_half, 1) } else { in_half }

  prove across == size_of(signed(x))
  (small, large) = (min(across, down), max(across, max(down, 1)))
  digits_are_exact(small, large)
  interpolates_in_lanes(ratio_of(small, large), step, rest)
}
