// Tries `ratios` on all 2^39 pairs that lanes can give it. The proofs about sweeps suppose that
// it's exact, so run this after any change to it. It takes some minutes.

import parallel
import ../angle { ratios }
import ../lanes { lane_count, lanes }

type Divisor = Int where 0 < it < 1 << 20

// Whether each number up to this one is divided by it exactly.
simd fn is_exact(divisor: Divisor) -> Bool {
  large = u32(divisor)
  var faults = lanes(_ => 0)
  for first in 0..=divisor by lane_count {
    small = lanes(k => min(u32(first) + u32(k), large))
    (steps, rests) = ratios(small, lanes(_ => large))
    for k in 0..lane_count {
      // A quotient that's too large makes the remainder wrap to a large one.
      quotient = (steps[k] <<% 20) +% rests[k]
      remainder = (u64(small[k]) << 30) -% u64(quotient) * u64(large)
      faults[k] |= u32((remainder >= u64(large)) | (steps[k] > 1024) | (rests[k] >= 1 << 20))
    }
  }

  faults.all(fault => fault == 0)
}

fn main() -> u8 {
  // An odd multiplier shuffles the divisors, so that each core gets large ones and small ones.
  divisors = List.filled_by((1 << 20) - 1, i => Divisor((i + 1) * 648_055 % (1 << 20)))
  if parallel.find_where(divisors, divisor => not is_exact(divisor)) is some(index) {
    Log.line("a ratio is wrong for the divisor {divisors[index]}")
    return 1
  }

  Console.print("every ratio is exact")
  0
}
