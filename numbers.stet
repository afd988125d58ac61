// Facts about whole numbers that the proofs share. Nothing here runs.

// The remainder that's never negative.
pub spec fn modulo(n: Int, divisor: Int) -> Int {
  opaque

  require divisor > 0
  claim 0 <= result < divisor

  if n % divisor < 0 { n % divisor + divisor } else { n % divisor }
}

// The quotient that goes with it.
pub spec fn quotient(n: Int, divisor: Int) -> Int {
  opaque

  require divisor > 0
  claim n == result * divisor + modulo(n, divisor)

  if n % divisor < 0 { n / divisor - 1 } else { n / divisor }
}

pub spec fn size_of(n: Int) -> Int { max(n, -n) }

// What 32 bits keep of a number.
pub spec fn wrapped(n: Int) -> u32 { u32(n & 0xffff_ffff) }

pub proof fn modulo_is(n: Int, divisor: Int, times: Int, rest: Int) {
  require 0 <= rest < divisor, n == times * divisor + rest
  claim modulo(n, divisor) == rest
}

pub proof fn modulo_of_sum(a: Int, b: Int, divisor: Int) {
  require divisor > 0

  spec sum = modulo(a, divisor) + modulo(b, divisor)
  claim modulo(a + b, divisor) == if sum < divisor { sum } else { sum - divisor }

  times = quotient(a, divisor) + quotient(b, divisor)
  if sum < divisor {
    modulo_is(a + b, divisor, times, sum)
  } else {
    modulo_is(a + b, divisor, times + 1, sum - divisor)
  }
}

// Barrett's method: multiplying by a reciprocal gives the quotient, or one less.
pub proof fn quotient_is_close(n: Int, divisor: Int, word: Int, reciprocal: Int, guess: Int) {
  require 0 <= n <= word, 0 < divisor, 0 < word, 0 <= reciprocal
  require word - divisor <= reciprocal * divisor <= word
  require guess * word <= n * reciprocal < (guess + 1) * word
  claim 0 <= n - guess * divisor < 2 * divisor
}
