part of numbers

pub proof fn modulo_is(n: Int, divisor: Int, times: Int, rest: Int) {
  require 0 <= rest < divisor, n == times * divisor + rest
  claim modulo(n, divisor) == rest
}

pub proof fn modulo_of_sum(a: Int, b: Int, divisor: Int) {
  require divisor > 0

  spec sum = modulo(a, divisor) + modulo(b, divisor)
  claim modulo(a + b, divisor) == if sum < divisor { sum } else { sum - divisor }

  times = quotient(a, divisor) + quotient(b, divisor)
  if sum < divisor {
    modulo_is(a + b, divisor, times, sum)
  } else {
    modulo_is(a + b, divisor, times + 1, sum - divisor)
  }
}

// Barrett's method: multiplying by a reciprocal gives the quotient, or one less.
pub proof fn quotient_is_close(n: Int, divisor: Int, word: Int, reciprocal: Int, guess: Int) {
  require 0 <= n <= word, 0 < divisor, 0 < word, 0 <= reciprocal
  require word - divisor <= reciprocal * divisor <= word
  require guess * word <= n * reciprocal < (guess + 1) * word
  claim 0 <= n - guess * divisor < 2 * divisor
}
