// Terms and facts about whole numbers that the proofs share. Nothing here runs.

part proofs/numbers

// The remainder that's never negative.
pub spec fn modulo(n: Int, divisor: Int) -> Int {
  opaque

  require divisor > 0
  claim 0 <= result < divisor

  if n % divisor < 0 { n % divisor + divisor } else { n % divisor }
}

// The quotient that goes with it.
pub spec fn quotient(n: Int, divisor: Int) -> Int {
  opaque

  require divisor > 0
  claim n == result * divisor + modulo(n, divisor)

  if n % divisor < 0 { n / divisor - 1 } else { n / divisor }
}

pub spec fn size_of(n: Int) -> Int { max(n, -n) }

// What 32 bits keep of a number.
pub spec fn wrapped(n: Int) -> u32 { u32(n & 0xffff_ffff) }
