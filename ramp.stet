// The color ramp, which says what shade lies at each position along a gradient.
//
// It's a list of segments and not a table of samples, so a hard edge stays exactly where its stops
// put it, and a long gradient gains no steps of its own.

part proofs/ramp

import ./display {
  Channel, Color, Display, Layout, Level, Opacity, Shade, channels, layout_of, one_level, shade_of,
}
import ./lanes { high_product }
import ./numbers { modulo, modulo_is, quotient, quotient_is_close, size_of }

// A color, and where it lies, from 0 at the gradient's start to 1 at its end.
pub data Stop { at: F64, color: Color, opacity: Opacity = 255 }

// A stop's color times its opacity, which is how it looks over black. It's these that are mixed, so
// a clear stop's color never shows.
internal fn Stop.shade(self, display: Display) -> Shade {
  claim every c in 0..3 { result[c] == shade_of(@color, display)[c] * @opacity / 255 }
  claim layout_of(display).holds(result)
  claim never panics

  full = shade_of(@color, display)
  channels(c => full[c] * @opacity / 255)
}

// What lies beyond the gradient's ends: its end colors, more copies, or mirrored copies.
pub type Spread = pad | repeat | reflect

// Each case that has a number gives the stop's index.
pub type BadStops = no_stops | outside_gradient(Size) | out_of_order(Size)

BadStops is Shown {
  fn text(self) -> Text {
    match self {
      :no_stops => "a gradient needs at least one stop"
      :outside_gradient(index) => "stop {index} isn't between 0 and 1"
      :out_of_order(index) => "stop {index} lies before the stop that it follows"
    }
  }
}

pub const far = 1 << 60

// How far along a gradient something is. The geometry chooses the unit.
pub type Position = Int where -far < it < far
pub type Length = Int where 0 < it < far

// Where a segment starts or ends. A reflected ramp is twice as long as its gradient.
type Bound = Int where -far <= it <= 2 * far

const fraction_bits = 30

// A share of a segment, from none of it to all.
pub type Fraction = Int where 0 <= it <= 1 << fraction_bits

// The positions in start..end, over which the shade and the opacity move evenly.
pub type Segment {
  pub readonly start: Bound,
  pub readonly end: Bound,
  pub readonly from: Shade,
  pub readonly to: Shade,
  pub readonly from_opacity: Opacity,
  pub readonly to_opacity: Opacity,
  // These two divide by the segment's length with two multiplications.
  pub readonly scale: u64,
  pub readonly reciprocal: u64,
}
  claim @start < @end
  // The scale is the power of two that brings the length up to 63 bits.
  claim @scale == 1 << (63 - (@end - @start).bit_width())
  claim 1 << 62 <= (@end - @start) * @scale < 1 << 63
  claim @reciprocal == (1 << (64 + fraction_bits)) / ((@end - @start) * @scale)

// What lies at one end of a segment.
pub data Ink { shade: Shade, opacity: Opacity }

// Whether its shade is no brighter than its opacity allows.
pub spec fn Ink.fits(self, layout: Layout) -> Bool {
  opaque
  every c in 0..3 { 255 * @shade[c] <= layout.top(c) * one_level * @opacity }
}

internal fn Stop.ink(self, display: Display) -> Ink {
  claim result.shade == @shade(display), result.opacity == @opacity
  claim result.fits(layout_of(display))

  Ink { shade: @shade(display), opacity: @opacity }
}

pub inline fn Segment.first(self) -> Ink { Ink { shade: @from, opacity: @from_opacity } }
pub inline fn Segment.last(self) -> Ink { Ink { shade: @to, opacity: @to_opacity } }

fn Segment.new(start: Bound, end: Bound, first: Ink, last: Ink) -> Segment {
  require start < end
  claim result.start == start, result.end == end, result.first() == first, result.last() == last
  claim never panics

  shift = 63 - (end - start).bit_width()
  reciprocal = u64((i128(1) << (64 + fraction_bits)) / ((end - start) << shift))
  Segment {
    start,
    end,
    from: first.shade,
    to: last.shade,
    from_opacity: first.opacity,
    to_opacity: last.opacity,
    scale: u64(1) << shift,
    reciprocal,
  }
}

pub inline fn Segment.length(self) -> Int { @end - @start }

// How much of the segment lies before an offset into it.
pub inline fn Segment.fraction(self, offset: Int) -> Fraction {
  require 0 <= offset < @length()
  claim result == @fraction_at(offset)
  claim never panics

  proof @fraction_is_close(offset)
  Int((u64(offset) * @scale).mul_high(@reciprocal))
}

// Nearly the same, in 32 bits, for a lane whose offset may be nonsense.
pub inline fn Segment.lane_fraction(self, offset: Int) -> u32 {
  upper = u32.wrap((u64.wrap(offset) <<% (@scale.trailing_zeros() & 63)) >> 31)
  high_product(upper, u32.wrap(@reciprocal >> 1))
}

pub spec fn Segment.fraction_at(self, offset: Int) -> Int {
  opaque
  offset * @scale * @reciprocal / (1 << 64)
}

pub inline fn Segment.level(self, channel: Channel, fraction: Fraction) -> Level {
  claim min(@from[channel], @to[channel]) <= result <= max(@from[channel], @to[channel])
  claim result == @level_by(channel, fraction)

  @from[channel] + (((@to[channel] - @from[channel]) * fraction) >> fraction_bits)
}

pub spec fn Segment.level_by(self, channel: Channel, fraction: Int) -> Int {
  opaque
  @from[channel] + (((@to[channel] - @from[channel]) * fraction) >> fraction_bits)
}

// The level that's measured at an offset into the segment.
pub spec fn Segment.level_at(self, channel: Channel, offset: Int) -> Int {
  @level_by(channel, @fraction_at(offset))
}

pub spec fn Segment.least(self, channel: Channel) -> Int { min(@from[channel], @to[channel]) }
pub spec fn Segment.most(self, channel: Channel) -> Int { max(@from[channel], @to[channel]) }

// How far a level is above the true one at an offset, times the length, which keeps it whole.
pub spec fn Segment.error(self, channel: Channel, offset: Int, level: Int) -> Int {
  (level - @from[channel]) * @length() - (@to[channel] - @from[channel]) * offset
}

// How many levels a channel moves from one position to the next.
pub fn Segment.slope(self, channel: Channel) -> F64 {
  F64((@to[channel] - @from[channel]).abs()) / F64(one_level) / F64(@length())
}

// Padding is the flat segment that reaches out from each end of a padded ramp. No band goes on into
// it, or out of it.
pub inline fn is_either_padding(segment: Segment, next: Segment) -> Bool {
  segment.start == -far or next.end == far
}

// Whether a fill's channel goes on into the next segment with no hard edge, and neither is padding.
pub fn Segment.runs_into(self, next: Segment, channel: Channel) -> Bool {
  @to[channel] == next.from[channel] and not is_either_padding(self, next)
}

// Takes remainders without dividing, by Barrett's method.
pub type Period {
  pub readonly length: Int,
  reciprocal: u64,
  bias: Int,  // A multiple of the length that makes every position positive.
}
  claim 0 < @length < 2 * far
  claim @reciprocal == u64.max_value() / @length
  claim far <= @bias < far + @length, @bias % @length == 0

pub fn Period.new(length: Int) -> Period {
  require 0 < length < 2 * far
  claim result.length == length

  Period { length, reciprocal: u64.max_value() / u64(length), bias: far.round_up(length) }
}

pub inline fn Period.remainder(self, position: Position) -> Int {
  claim result == modulo(position, @length)
  claim never panics

  biased = position + @bias
  guess = Int(u64(biased).mul_high(@reciprocal))
  proof quotient_is_close(biased, @length, 1 << 64, @reciprocal, guess)
  rest = biased - guess * @length
  proof if rest >= @length {
    modulo_is(position, @length, guess + 1 - @bias / @length, rest - @length)
  } else {
    modulo_is(position, @length, guess - @bias / @length, rest)
  }

  if rest >= @length { rest - @length } else { rest }
}

// The segments are in order, with no gaps. They cover one period, or else every position.
pub type Ramp { pub readonly segments: List<Segment>, pub readonly period: Period? }
  claim covers(@segments, if @period is not none { 0 } else { -far }, @period?.length else far)

// Whether each position in low..high lies in one of the segments, and no other does.
pub spec fn covers(segments: [Segment], low: Int, high: Int) -> Bool {
  segments.size > 0
    and segments[0].start == low
    and segments[segments.size - 1].end == high
    and every i in 1..segments.size { segments[i - 1].end == segments[i].start }
}

pub fn Ramp.period_length(self) -> Int? { @period?.length }

pub spec fn Ramp.wrapped(self, position: Int) -> Int {
  if @period is some(period) { modulo(position, period.length) } else { position }
}

// Which segment holds a position.
pub spec fn Ramp.index_at(self, position: Int) -> Int {
  opaque

  claim 0 <= result < @segments.size

  @segments.find_where(segment => @wrapped(position) < segment.end) else 0
}

pub spec fn Ramp.segment_at(self, position: Int) -> Segment { @segments[@index_at(position)] }

pub spec fn Ramp.offset_at(self, position: Int) -> Int {
  opaque
  @wrapped(position) - @segment_at(position).start
}

// The level that's measured at a position.
pub spec fn Ramp.level_at(self, channel: Channel, position: Int) -> Int {
  @segment_at(position).level_at(channel, @offset_at(position))
}

// One appearance of a segment, at the positions in start..end.
pub data Stretch { index: Size, start: Int, end: Int }

pub inline fn Stretch.has(self, position: Int) -> Bool { @start <= position < @end }

pub spec fn Ramp.is_stretch(self, stretch: Stretch) -> Bool {
  stretch.index < @segments.size
    and stretch.end - stretch.start == @segments[stretch.index].length()
    and @wrapped(stretch.start) == @segments[stretch.index].start
    and stretch.start < far
    and stretch.end > -far
}

// Whether its shades suit a display, and only flat segments are padding.
pub spec fn Ramp.fits(self, layout: Layout, length: Int) -> Bool {
  last = @segments[@segments.size - 1]
  all_fit(@segments, layout, length)
    and (@period is not none
      or @segments[0].end >= 0 and last.start <= length and last.from == last.to)
}

spec fn all_fit(segments: [Segment], layout: Layout, length: Int) -> Bool {
  every i in 0..segments.size {
    layout.holds(segments[i].from)
      and layout.holds(segments[i].to)
      and segments[i].first().fits(layout)
      and segments[i].last().fits(layout)
      and (segments[i].from == segments[i].to
        or 0 <= segments[i].start and segments[i].length() <= length)
  }
}

// Gap i lies between stops i - 1 and i. The first and the last gap reach to `low` and `high`.
pub spec fn gap_start(stops: [Stop], length: Length, low: Int, gap: Int) -> Int {
  require are_in_order(stops), 0 <= gap <= stops.size

  if gap == 0 { low } else { position_of(stops[gap - 1].at, length) }
}

pub spec fn gap_end(stops: [Stop], length: Length, high: Int, gap: Int) -> Int {
  require are_in_order(stops), 0 <= gap <= stops.size

  if gap == stops.size { high } else { position_of(stops[gap].at, length) }
}

// Whether each gap that isn't empty is a segment, with the inks of its own two stops.
spec fn has_gaps(
  segments: [Segment],
  stops: [Stop],
  length: Length,
  low: Int,
  high: Int,
  display: Display,
  count: Int,
) -> Bool {
  require are_in_order(stops), 0 <= count <= stops.size + 1

  every gap in 0..count {
    if gap_start(stops, length, low, gap) < gap_end(stops, length, high, gap) {
      any i in 0..segments.size {
        segments[i].start == gap_start(stops, length, low, gap)
          and segments[i].end == gap_end(stops, length, high, gap)
          and segments[i].first() == stops[max(gap - 1, 0)].ink(display)
          and segments[i].last() == stops[min(gap, stops.size - 1)].ink(display)
      }
    }
  }
}

pub spec fn Ramp.follows(
  self,
  stops: [Stop],
  length: Length,
  spread: Spread,
  display: Display,
) -> Bool {
  are_in_order(stops) and match spread {
    :pad =>
      @period is none and has_gaps(@segments, stops, length, -far, far, display, stops.size + 1)
    :repeat => @period?.length == length
      and has_gaps(@segments, stops, length, 0, length, display, stops.size + 1)
    :reflect => @period is some(period)
      and period.length == 2 * length
      and has_gaps(@segments, stops, length, 0, length, display, stops.size + 1)
      and every i in 0..@segments.size {
        @segments[@segments.size - 1 - i].mirrors(@segments[i], length)
      }
  }
}

pub fn Ramp.new(stops: [Stop], length: Length, spread: Spread, display: Display) -> Ramp
    fails BadStops {
  claim succeeds == are_in_order(stops)
  claim if succeeds { result.fits(layout_of(display), length) }
  claim if succeeds { result.follows(stops, length, spread, display) }
  claim never panics

  check_stops(stops)
  match spread {
    :pad => Ramp { segments: segments_of(stops, length, -far, far, display), period: none }
    :repeat => Ramp {
      segments: segments_of(stops, length, 0, length, display),
      period: Period(length),
    }
    :reflect => {
      forward = segments_of(stops, length, 0, length, display)
      segments = with_mirror_image(forward, length)
      proof mirror_image_fits(forward, segments, layout_of(display), length)
      Ramp { segments, period: Period(2 * length) }
    }
  }
}

fn with_mirror_image(forward: [Segment], length: Length) -> List<Segment> {
  proved require covers(forward, 0, length)
  claim result.size == 2 * forward.size, covers(result, 0, 2 * length)
  claim every i in 0..forward.size { result[i] == forward[i] }
  claim every i in 0..result.size { result[result.size - 1 - i].mirrors(result[i], length) }
  claim never panics

  prove every i in 0..forward.size { 0 <= forward[i].start and forward[i].end <= length } by {
    are_ordered(forward, 0, length, 0, i)
    are_ordered(forward, 0, length, i, forward.size - 1)
  }

  List.filled_by(2 * forward.size, i => {
    if i < forward.size { return forward[i] }
    segment = forward[2 * forward.size - 1 - i]
    Segment(2 * length - segment.end, 2 * length - segment.start, segment.last(), segment.first())
  })
}

spec fn Segment.mirrors(self, other: Segment, length: Int) -> Bool {
  @start == 2 * length - other.end
    and @end == 2 * length - other.start
    and @first() == other.last()
    and @last() == other.first()
}

// Where a position lies in the gradient itself, once its repeats are taken away.
pub spec fn folded(position: Int, length: Length, spread: Spread) -> Int {
  match spread {
    :pad => position
    :repeat => modulo(position, length)
    :reflect => min(modulo(position, 2 * length), 2 * length - 1 - modulo(position, 2 * length))
  }
}

// The same, but exact in a mirrored copy, where `folded` is one less so as to keep edges in place.
pub spec fn place_of(position: Int, length: Length, spread: Spread) -> Int {
  is_mirrored = spread is :reflect and modulo(position, 2 * length) >= length
  folded(position, length, spread) + Int(is_mirrored)
}

// Whether a position lies in a gap, or in any repeat of it.
pub spec fn is_in_gap(
  position: Int,
  stops: [Stop],
  length: Length,
  spread: Spread,
  gap: Int,
) -> Bool {
  require are_in_order(stops), 0 <= gap <= stops.size

  gap_start(stops, length, -far, gap)
    <= folded(position, length, spread)
    < gap_end(stops, length, far, gap)
}

// Finds the stretch that holds a position. One that's exactly on a stop belongs to what follows.
pub fn Ramp.locate(self, position: Position) -> Stretch {
  claim @is_stretch(result), result.has(position)
  claim never panics
  claim terminates

  (index, offset) = @place(position)
  proof @stretch_starts(position)
  start = position - offset
  Stretch { index, start, end: start + @segments[index].length() }
}

// Brings a position into the first period, if the ramp repeats.
pub inline fn Ramp.wrap(self, position: Position) -> Bound {
  claim result == @wrapped(position)
  claim never panics

  if @period is some(period) { period.remainder(position) } else { position }
}

// The same as `locate`, as a segment's index and the offset into it.
pub inline fn Ramp.place(self, position: Position) -> (Size, Int) {
  claim result.0 == @index_at(position), result.1 == @offset_at(position)
  claim 0 <= result.1 < @segments[result.0].length()
  claim never panics
  claim terminates

  wrapped = @wrap(position)

  // One run is usually near the last, so the processor guesses where a scan will stop.
  var index: Size = 0
  if @segments.size > 12 {
    index = @segments.partition_point(segment => segment.end <= wrapped)
  }

  while @segments[index].end <= wrapped { index += 1 }

  proof @is_found(position, index)
  (index, wrapped - @segments[index].start)
}

// The same, but quicker if the position lies in a stretch that's already known, or next to it.
pub inline fn Ramp.locate_near(self, known: Stretch, position: Position) -> Stretch {
  proved require @is_stretch(known)
  claim @is_stretch(result), result.has(position)
  claim never panics

  if known.has(position) { return known }
  neighbor = if position < known.start { @before(known) } else { @after(known) }
  if neighbor.has(position) { neighbor } else { @locate(position) }
}

inline fn Ramp.before(self, stretch: Stretch) -> Stretch {
  proved require @is_stretch(stretch), stretch.start > -far
  claim result.end == stretch.start, @is_stretch(result)

  proof @has_one_before(stretch.start, stretch.index)
  index = (if stretch.index == 0 { @segments.size } else { stretch.index }) - 1
  Stretch { index, start: stretch.start - @segments[index].length(), end: stretch.start }
}

inline fn Ramp.after(self, stretch: Stretch) -> Stretch {
  proved require @is_stretch(stretch), stretch.end < far
  claim result.start == stretch.end, @is_stretch(result)

  proof @has_one_after(stretch.start, stretch.index)
  index = if stretch.index + 1 == @segments.size { 0 } else { stretch.index + 1 }
  Stretch { index, start: stretch.end, end: stretch.end + @segments[index].length() }
}

pub spec fn are_in_order(stops: [Stop]) -> Bool {
  stops.size > 0
    and (every i in 0..stops.size { 0.0 <= stops[i].at <= 1.0 })
    and (every i in 1..stops.size { stops[i - 1].at <= stops[i].at })
}

fn check_stops(stops: [Stop]) fails BadStops {
  claim succeeds == are_in_order(stops)

  if stops.is_empty() { fail :no_stops }
  for index, stop in stops {
    if not (0.0 <= stop.at <= 1.0) { fail :outside_gradient(index) }
    if index > 0 and stop.at < stops[index - 1].at { fail :out_of_order(index) }
  }
}

// Covers low..high. Stops at one position get no segment between them, which makes a hard edge.
fn segments_of(
  stops: [Stop],
  length: Length,
  low: Bound,
  high: Bound,
  display: Display,
) -> List<Segment> {
  proved require are_in_order(stops), low <= 0, length <= high
  claim covers(result, low, high), all_fit(result, layout_of(display), length)
  claim result[0].end >= 0, result[result.size - 1].start <= length
  claim high == length or result[result.size - 1].from == result[result.size - 1].to
  claim has_gaps(result, stops, length, low, high, display, stops.size + 1)
  claim never panics

  var segments = List<Segment>(), start = low, from = stops[0].ink(display)
  segments.reserve(stops.size + 1)
  for i, stop in stops {
    invariant start == gap_start(stops, length, low, i)
    invariant from == stops[max(i - 1, 0)].ink(display)
    invariant has_gaps(segments, stops, length, low, high, display, i)
    invariant if segments.is_empty() { start == low } else { covers(segments, low, start) }

    (end, to) = (position_of(stop.at, length), stop.ink(display))
    proof if i > 0 { positions_keep_order(stops[i - 1].at, stop.at, length) }
    if start < end { segments.push(Segment(start, end, from, to)) }
    (start, from) = (end, to)
  }

  if start < high { segments.push(Segment(start, high, from, from)) }
  segments
}

// The nearest position. The product is taken in integers, since a float can't hold every length.
pub fn position_of(at: F64, length: Length) -> Int {
  require 0.0 <= at <= 1.0
  claim 0 <= result <= length

  // To the nearest position, it's the stop's share of the length, taken with 62 bits of fraction.
  claim (at * F64(1 << 62)).to_int() is some(share)
    and size_of(result * (1 << 62) - share * length) <= 1 << 61
  claim never panics

  scaled = at.ldexp(62).to_int() else never
  proof mul_monotonic(scaled, 1 << 62, length)
  Int((i128(scaled) * length + (1 << 61)) >> 62)
}
