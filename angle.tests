import math { tau }
import sim

// Each bit width is as likely as any other.
fn any_side() -> Offset { Sim.below(1 << Sim.below(30)) }

test "a ratio is the true quotient" (_seed: u64) {
  (a, b) = (any_side(), max(any_side(), 1))
  (small, large) = (min(a, b), max(a, b))
  expect ratio(small, large) == (small << ratio_bits) / large
}

test "a ratio is right at both ends of each entry in the table" {
  for entry in 256..512 {
    for large in [entry << 20, ((entry + 1) << 20) - 1] {
      for small in [0, 1, large / 3, large - 1, large] {
        expect ratio(small, large) == (small << ratio_bits) / large
      }
    }
  }
}

test "an angle is close to the true one" (_seed: u64) {
  (x, y) = (any_side() * sim.one_of([-1, 1]), any_side() * sim.one_of([-1, 1]))
  expect (F64(angle_of(x, y)) * tau / F64(turn) - F64(y).atan2(F64(x)).floor_mod(tau)).abs() < 1e-7
}

test "the axes and diagonals are exact" {
  n = each(1, 77, (1 << 29) - 1)
  rays = [(n, 0), (n, n), (0, n), (-n, n), (-n, 0), (-n, -n), (0, -n), (n, -n)]
  for i, (x, y) in rays { expect angle_of(x, y) == i * 45 * degree }
}

expect angle_of((1 << 29) - 1, -1) == turn - 1
expect angle_of(0, 0) == 0

// Each bit width up to 20 is as likely as any other.
fn any_short_side() -> Offset { Sim.below(1 << Sim.below(21)) * sim.one_of([-1, 1]) }

test "angles in lanes are the same as one at a time" (_seed: u64) {
  (y, xs) = (any_short_side(), List.filled_by(16, _ => any_short_side()))
  for k, angle in angles_of(lanes(k => u32.wrap(xs[k])), y) { expect angle == angle_of(xs[k], y) }
}

// The guesses are furthest out where the digits are largest, so the dividend is one less.
test "ratios in lanes are right for every divisor" {
  for first in 1..1 << 20 by 16 {
    large = lanes(k => u32(min(first + k, (1 << 20) - 1)))
    (steps, rests) = ratios(lanes(k => large[k] - 1), large)
    for k, step in steps {
      expect (Int(step) << rest_bits) + rests[k] == ((Int(large[k]) - 1) << ratio_bits) / large[k]
    }
  }
}

test "ratios in lanes are right for all small numbers" {
  for large in 1..200 {
    for first in 0..=large by 16 {
      small = lanes(k => u32(min(first + k, large)))
      (steps, rests) = ratios(small, lanes(_ => u32(large)))
      for k, step in steps {
        expect (Int(step) << rest_bits) + rests[k] == (Int(small[k]) << ratio_bits) / large
      }
    }
  }
}
