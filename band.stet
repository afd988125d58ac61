// Finds the band that a blended pixel lies in, and whether it's wide enough to need dither.
//
// dither.stet does that beforehand for a fill. A blend's bands depend on what's under each pixel,
// and on its coverage, so they're found as it's painted.

import cost
import ./display { Channel, Layout, level_bits }
import ./lanes { signed }
import ./ramp { Segment, far }
import ./span { Plan }

// A pull is how far a color would move the level under it, at full coverage. It's counted in 255ths
// of a level, so that an opacity needs no division, with this many bits of fraction.
const pull_bits = 14

// The pulls at a segment's two ends.
pub inline fn pulls(segment: Segment, c: Channel, under: u32) -> (i32, i32) {
  (
    pull_of(u32(segment.from[c]), u32(segment.from_opacity), under),
    pull_of(u32(segment.to[c]), u32(segment.to_opacity), under),
  )
}

inline fn pull_of(color: u32, opacity: u32, under: u32) -> i32 {
  signed(color -% (color >> (level_bits - pull_bits)) -% under *% (opacity <<% pull_bits))
}

// A height is how far a blend moves a channel, as a difference of pulls times the coverage.
pub const one_height = (255 * 255) << pull_bits

// Two pulls that are truly the same can be this far apart.
const pull_rounding = 2

pub inline fn height_of(from: i32, to: i32, coverage: u32) -> F32 {
  rise = max(to -% from, from -% to)
  F32(if rise > pull_rounding { rise } else { 0 }) * F32(i32.wrap(coverage))
}

// The most that a segment can move any channel, which is over black or over white.
pub inline fn highest(segment: Segment, layout: Layout) -> F32 {
  thickening = (segment.to_opacity - segment.from_opacity) << level_bits
  var most = 0
  for c in 0..3 {
    over_black = 255 * (segment.to[c] - segment.from[c])
    over_white = over_black - layout.level(u32.max_value(), c) * thickening
    most = max(most, max(over_black.abs(), over_white.abs()))
  }

  F32((255 * most) >> (level_bits - pull_bits))
}

// The segments from `first` to `last`.
pub data Span { first: Size, last: Size }

// For each segment and channel, the rest that it lies in, or else just itself. In a rest, neither
// the channel nor the opacity changes. A table can have thousands of stops in one, so it's crossed
// whole.
pub type Rests { pub readonly spans: List<[Span; 3]> }
  claim are_around(@spans)

spec fn are_around(spans: [[Span; 3]]) -> Bool {
  every i in 0..spans.size {
    every c in 0..3 { spans[i][c].first <= i <= spans[i][c].last < spans.size }
  }
}

pub fn Rests.new(segments: [Segment]) -> Rests {
  claim result.spans.size == segments.size
  claim never panics

  var spans = List.filled_by(segments.size, i => [Span { first: i, last: i }; 3])
  for c in 0..3 {
    for i in 1..segments.size {
      if rests_into(segments[i - 1], segments[i], c) { spans[i][c].first = spans[i - 1][c].first }
    }

    for i in reverse 1..segments.size {
      if spans[i][c].first < i { spans[i - 1][c].last = spans[i][c].last }
    }
  }

  Rests { spans }
}

inline fn rests_into(segment: Segment, next: Segment, c: Channel) -> Bool {
  is_still(segment, c)
    and is_still(next, c)
    and segment.runs_into(next, c)
    and segment.to_opacity == next.from_opacity
}

inline fn is_still(segment: Segment, c: Channel) -> Bool {
  segment.from[c] == segment.to[c] and segment.from_opacity == segment.to_opacity
}

// The segments around one in which all three channels rest, or else just that one.
inline fn Rests.shared(self, index: Size) -> Span {
  proved require index < @spans.size

  [red, green, blue] = @spans[index]
  Span {
    first: max(red.first, max(green.first, blue.first)),
    last: min(red.last, min(green.last, blue.last)),
  }
}

// The least width of any band that holds a segment, unless that moves a whole level by itself. Such
// a band has the rest that the segment lies in, or that follows it.
pub inline fn Rests.least_width(self, segments: [Segment], index: Size) -> Int {
  proved require index < segments.size, segments.size == @spans.size

  (segment, own) = (segments[index], @shared(index))
  is_followed = segments.get(index + 1) is some(next)
    and segment.to_opacity == next.from_opacity
    and next.from == next.to
    and next.from_opacity == next.to_opacity
    and [0, 1, 2].all(c => segment.runs_into(next, c))
  last = if is_followed { @shared(index + 1).last } else { index }
  segments[last].end - segments[own.first].start
}

// What one pixel is judged by. `index` is its segment, and `under` has its old levels. Its pace is
// the most height for each position that's still slow there.
pub data Site { index: Size, under: [u32; 3], coverage: u32, pace: F32 }

type Speed = constant | slow | fast

// A constant channel is dithered where one that changes is, or if none does.
pub fn is_dithered(plan: Plan, rests: Rests, site: Site, channel: Channel) -> Bool {
  proved require site.index < plan.ramp.segments.size, rests.spans.size == plan.ramp.segments.size
  claim never panics

  // Whatever the stops and the pixel are, doubling a table adds only a few steps.
  claim cost.steps() <= 10 + 6 * plan.ramp.segments.size.bit_width()

  own = Trace(plan, rests, site, channel).speed(site.index)
  if own is not :constant { return own is :slow }

  next = Trace(plan, rests, site, (channel + 1) % 3).speed(site.index)
  last = Trace(plan, rests, site, (channel + 2) % 3).speed(site.index)
  next is :slow or last is :slow or next is :constant and last is :constant
}

// One channel of the blend along the whole ramp, if every pixel were like this one.
type Trace {
  segments: [Segment],
  rests: read Rests,
  channel: Channel,
  under: u32,
  coverage: u32,
  pace: F32,
}
  claim @rests.spans.size == @segments.size

inline fn Trace.new(plan: Plan, rests: Rests, site: Site, channel: Channel) -> Trace {
  proved require rests.spans.size == plan.ramp.segments.size

  Trace {
    segments: plan.ramp.segments,
    rests,
    channel,
    under: site.under[channel],
    coverage: site.coverage,
    pace: site.pace,
  }
}

// The segments from `first` to `last`, and the least and the most pull in them.
data Band { first: Size, last: Size, least: i32, most: i32 } where first <= last

inline fn Band.joined(self, other: Band) -> Band {
  Band {
    first: min(@first, other.first),
    last: max(@last, other.last),
    least: min(@least, other.least),
    most: max(@most, other.most),
  }
}

inline fn Trace.speed(self, index: Size) -> Speed {
  proved require index < @segments.size

  band = @band_around(index)
  if @height(band) == 0.0 { return :constant }
  if @height(band) <= @slow_height(band) { :slow } else { :fast }
}

// As in a fill, neighbors that together move less than a level are judged together, and a rest goes
// with the step before it. A fill counts them off from the start of the ramp, which would take too
// long for each pixel, so here they're gathered from the pixel's own segment outward.
inline fn Trace.band_around(self, index: Size) -> Band {
  proved require index < @segments.size
  claim result.last < @segments.size

  var band = @piece(index)
  while @height(band) == 0.0 {
    invariant band.last < @segments.size
    decreases band.first

    band = band.joined(@before(band) else break)
  }

  while not @is_sure_to_show(band) {
    invariant band.last < @segments.size
    decreases @segments.size - band.last

    wider = band.joined(@after(band) else break)
    if @height(wider) >= F32(one_height) { break }
    band = wider
  }

  var widest = band
  while not @is_sure_to_show(band) {
    invariant band.last < @segments.size, widest.last < @segments.size
    decreases widest.first

    previous = @before(widest) else return widest
    widest = widest.joined(previous)
    if @height(widest) >= F32(one_height) { break }
    if @height(previous) > 0.0 { band = widest }
  }

  band
}

// One segment, or the whole rest that it lies in.
inline fn Trace.piece(self, index: Size) -> Band {
  proved require index < @segments.size

  ((from, to), span) = (@pulls(index), @rests.spans[index][@channel])
  Band { first: span.first, last: span.last, least: min(from, to), most: max(from, to) }
}

// The piece on one side of a band, if the two could be judged together.
inline fn Trace.before(self, band: Band) -> Band? {
  proved require band.last < @segments.size

  if band.first == 0 or not @runs_on(band.first - 1) { return none }
  @if_low(@piece(band.first - 1))
}

inline fn Trace.after(self, band: Band) -> Band? {
  proved require band.last < @segments.size

  if band.last + 1 == @segments.size or not @runs_on(band.last) { return none }
  @if_low(@piece(band.last + 1))
}

inline fn Trace.if_low(self, piece: Band) -> Band? {
  if @height(piece) < F32(one_height) { piece } else { none }
}

// Whether a segment goes on into the next with no hard edge, and neither is padding.
inline fn Trace.runs_on(self, index: Size) -> Bool {
  proved require index + 1 < @segments.size

  @segments[index].start != -far
    and @segments[index + 1].end != far
    and height_of(@pulls(index).1, @pulls(index + 1).0, @coverage) == 0.0
}

inline fn Trace.pulls(self, index: Size) -> (i32, i32) {
  proved require index < @segments.size

  pulls(@segments[index], @channel, @under)
}

inline fn Trace.height(self, band: Band) -> F32 { height_of(band.least, band.most, @coverage) }

// The most that a band of this width could move, and still be slow.
inline fn Trace.slow_height(self, band: Band) -> F32 {
  proved require band.last < @segments.size

  F32(@segments[band.last].end - @segments[band.first].start) * @pace
}

// Whether it's so wide that no more neighbors could make it fast.
inline fn Trace.is_sure_to_show(self, band: Band) -> Bool {
  proved require band.last < @segments.size

  @height(band) > 0.0 and @slow_height(band) >= F32(one_height)
}
