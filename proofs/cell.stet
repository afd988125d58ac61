part of cell

pub proof fn Parabola.is_curve(self, first: Int, halfway: Int, last: Int, scale: Scale, i: Int) {
  require @is_through(first, halfway, last, scale)
  claim @value(i) == wrapped(curve_at(first, halfway, last, scale, i))
}

// Stepping by differences, any number of pixels at a time, gives what starting afresh would.
pub proof fn Parabola.steps_by(self, i: Int, n: Int, added: u32) {
  claim @value(i) +% added +% @gain(i, n) == @value(i + n) +% added
  claim @gain(i, n) +% wrapped(2 * n * n * @bend) == @gain(i + n, n)
}

// If the ends and the control point of a parabola lie between two levels, then so does all of it,
// give or take its rounding. The control point may be out by 16.
pub proof fn curve_stays_between(
  low: Int,
  high: Int,
  first: Int,
  halfway: Int,
  last: Int,
  scale: Scale,
  i: Int,
) {
  require low <= first <= high, low <= last <= high
  require 2 * low - 32 <= 4 * halfway - first - last <= 2 * high + 32
  require 0 <= i < 1 << scale
  claim low - overshoot <= curve_at(first, halfway, last, scale, i) <= high + overshoot

  (slope, bend) = (slope_of(first, halfway, last, scale), bend_of(first, halfway, last, scale))
  width = 1 << scale
  stays_above(low - 16, first, halfway, last, width, slope, bend, i)
  stays_above(-high - 16, -first, -halfway, -last, width, -slope, -bend, i)
}

proof fn stays_above(
  low: Int,
  first: Int,
  halfway: Int,
  last: Int,
  width: Int,
  slope: Int,
  bend: Int,
  i: Int,
) {
  require low <= first, low <= last, 2 * low <= 4 * halfway - first - last
  require 0 <= i < width <= 1 << widest
  require -width <= 2 * (slope * width - (4 * halfway - 3 * first - last))
  require -width * width <= 2 * (bend * width * width - 2 * (first - 2 * halfway + last))
  claim low - (overshoot - 16) <= first + slope * i + bend * i * i

  // Before it's rounded, a point is a weighted mean of the ends and the control point.
  rest = width - i
  mul_monotonic(low, first, rest * rest)
  mul_monotonic(-width, 2 * (slope * width - (4 * halfway - 3 * first - last)), i * width)
  mul_monotonic(
    -width * width,
    2 * (bend * width * width - 2 * (first - 2 * halfway + last)),
    i * i,
  )
}
