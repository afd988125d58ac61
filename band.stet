// Finds the band that a blended pixel lies in, and whether it's wide enough to need dither.
//
// dither.stet does that beforehand for a fill. A blend's bands depend on what's under each pixel,
// and on its coverage, so they're found as it's painted.

import ./display { Channel, Layout, level_bits, one_level }
import ./lanes { signed }
import ./ramp { Ink, Segment, far }
import ./span { Plan }

// A pull is how far a color would move the level under it, at full coverage. It's counted in 255ths
// of a level, so that an opacity needs no division, with this many bits of fraction.
const pull_bits = 14

// The pulls at a segment's two ends.
pub inline fn pulls(segment: Segment, c: Channel, under: u32) -> (i32, i32) {
  (pull_of(segment.first(), c, under), pull_of(segment.last(), c, under))
}

inline fn pull_of(ink: Ink, c: Channel, under: u32) -> i32 {
  (color, opacity) = (u32(ink.shade[c]), u32(ink.opacity))
  signed(color -% (color >> (level_bits - pull_bits)) -% under *% (opacity <<% pull_bits))
}

// A height is how far a blend moves a channel, as a difference of pulls times the coverage.
pub const one_height = (255 * 255) << pull_bits

// Two pulls that are truly the same can be this far apart.
const pull_rounding = 2

pub inline fn height_of(from: i32, to: i32, coverage: u32) -> F32 {
  rise = max(to -% from, from -% to)
  F32(if rise > pull_rounding { rise } else { 0 }) * F32(i32.wrap(coverage))
}

// The most that a segment can move any channel, which is over black or over white.
pub inline fn highest(segment: Segment, layout: Layout) -> F32 {
  thickening = (segment.to_opacity - segment.from_opacity) << level_bits
  var most = 0
  for c in 0..3 {
    over_black = 255 * (segment.to[c] - segment.from[c])
    over_white = over_black - layout.level(u32.max_value(), c) * thickening
    most = max(most, max(over_black.abs(), over_white.abs()))
  }

  F32((255 * most) >> (level_bits - pull_bits))
}

// The segments from `first` to `last`.
data Span { first: Size, last: Size }

// How far a rest goes on one side of a segment. It goes to the segment `sure`, whatever lies under
// it. But a color and an opacity can change together so as to cancel out over one level, as black
// does over black. Over that level, it goes on to `furthest`.
data Extent { sure: Size, under: u32, furthest: Size }

inline fn Extent.over(self, under: u32) -> Size {
  if under == @under { @furthest } else { @sure }
}

// What lies around a segment in one channel. A rest is where a blend doesn't move the channel, and
// a stretch is where it has no hard edge. Either can have any number of stops.
data Surroundings { rest_before: Extent, rest_after: Extent, stretch: Span }

// For each segment and channel.
pub type Rests { around: List<[Surroundings; 3]> }
  claim every i in 0..@around.size {
    every c in 0..3 { @around[i][c].surrounds(i, @around.size) }
  }

spec fn Surroundings.surrounds(self, index: Int, count: Int) -> Bool {
  max(@rest_before.sure, max(@rest_before.furthest, @stretch.first)) <= index
    and index <= min(@rest_after.sure, min(@rest_after.furthest, @stretch.last))
    and max(@rest_after.sure, max(@rest_after.furthest, @stretch.last)) < count
}

pub fn Rests.size(self) -> Size { @around.size }

pub fn Rests.new(segments: [Segment]) -> Rests {
  claim result.size() == segments.size
  claim never panics

  var around = List.filled_by(segments.size, i => {
    alone = Extent { sure: i, under: 0, furthest: i }
    [Surroundings { rest_before: alone, rest_after: alone, stretch: Span { first: i, last: i } }; 3]
  })

  for c in 0..3 {
    for i in 1..segments.size {
      (segment, previous, known) = (segments[i], segments[i - 1], around[i - 1][c])
      if is_padding(previous) or is_padding(segment) { continue }
      inks = [segment.first(), previous.last(), previous.first()]
      around[i][c].rest_before = known.rest_before.extended(i, inks, c)
      if is_same(inks[0], inks[1], c) { around[i][c].stretch.first = known.stretch.first }
    }

    for i in reverse 1..segments.size {
      (segment, next, known) = (segments[i - 1], segments[i], around[i][c])
      if is_padding(segment) or is_padding(next) { continue }
      inks = [segment.last(), next.first(), next.last()]
      around[i - 1][c].rest_after = known.rest_after.extended(i - 1, inks, c)
      if is_same(inks[0], inks[1], c) { around[i - 1][c].stretch.last = known.stretch.last }
    }
  }

  Rests { around }
}

inline fn is_padding(segment: Segment) -> Bool { segment.start == -far or segment.end == far }

inline fn is_same(ink: Ink, other: Ink, c: Channel) -> Bool {
  ink.shade[c] == other.shade[c] and ink.opacity == other.opacity
}

// Given a segment's extent, this is that of its neighbor at `index`. The inks are at the neighbor's
// near end, and at both ends of the segment.
inline fn Extent.extended(self, index: Size, inks: [Ink; 3], c: Channel) -> Extent {
  other = if inks[1].opacity != inks[0].opacity { inks[1] } else { inks[2] }
  is_even = other.opacity == inks[0].opacity
  under = if is_even { 0 } else { canceling_level(inks[0], other, c) }
  if not (is_level(inks[0], inks[1], c, under) and is_level(inks[1], inks[2], c, under)) {
    return Extent { sure: index, under, furthest: index }
  }

  if is_even { self } else { Extent { sure: index, under, furthest: @over(under) } }
}

// The only level over which two inks of different opacities could give the same result.
fn canceling_level(ink: Ink, other: Ink, c: Channel) -> u32 {
  require ink.opacity != other.opacity

  thickening = (other.opacity - ink.opacity).abs() * one_level
  u32(min((255 * (other.shade[c] - ink.shade[c]).abs() + thickening / 2) / thickening, 255))
}

inline fn is_level(ink: Ink, other: Ink, c: Channel, under: u32) -> Bool {
  height_of(pull_of(ink, c, under), pull_of(other, c, under), 1) == 0.0
}

// The least width of any band that holds a segment, unless that moves a whole level by itself. Such
// a band has the rest that the segment lies in, or that follows it.
pub inline fn Rests.least_width(self, segments: [Segment], index: Size) -> Int {
  proved require index < segments.size, segments.size == @size()

  (segment, [red, green, blue]) = (segments[index], @around[index])
  first = if segment.first() == segment.last() {
    max(red.rest_before.sure, max(green.rest_before.sure, blue.rest_before.sure))
  } else {
    index
  }

  last = min(red.rest_after.sure, min(green.rest_after.sure, blue.rest_after.sure))
  segments[last].end - segments[first].start
}

// What one pixel is judged by. `index` is its segment, and `under` has its old levels. Its pace is
// the most height for each position that's still slow there.
pub data Site { index: Size, under: [u32; 3], coverage: u32, pace: F32 }

type Speed = constant | slow | fast

// A constant channel is dithered where one that changes is, or if none does.
pub fn is_dithered(plan: Plan, rests: Rests, site: Site, channel: Channel) -> Bool {
  proved require site.index < plan.ramp.segments.size, rests.size() == plan.ramp.segments.size
  claim never panics
  claim terminates

  own = Trace(plan, rests, site, channel).speed(site.index)
  if own is not :constant { return own is :slow }

  next = Trace(plan, rests, site, (channel + 1) % 3).speed(site.index)
  last = Trace(plan, rests, site, (channel + 2) % 3).speed(site.index)
  next is :slow or last is :slow or next is :constant and last is :constant
}

// One channel of the blend along the whole ramp, if every pixel were like this one.
type Trace {
  segments: [Segment],
  rests: read Rests,
  channel: Channel,
  under: u32,
  coverage: u32,
  pace: F32,
}
  claim @rests.size() == @segments.size

inline fn Trace.new(plan: Plan, rests: Rests, site: Site, channel: Channel) -> Trace {
  proved require rests.size() == plan.ramp.segments.size

  Trace {
    segments: plan.ramp.segments,
    rests,
    channel,
    under: site.under[channel],
    coverage: site.coverage,
    pace: site.pace,
  }
}

// The segments from `first` to `last`, and the least and the most pull in them.
data Band { first: Size, last: Size, least: i32, most: i32 } where first <= last

inline fn Band.joined(self, other: Band) -> Band {
  Band {
    first: min(@first, other.first),
    last: max(@last, other.last),
    least: min(@least, other.least),
    most: max(@most, other.most),
  }
}

inline fn Trace.speed(self, index: Size) -> Speed {
  proved require index < @segments.size

  band = @band_around(index)
  if @height(band) == 0.0 { return :constant }
  if @height(band) <= @slow_height(band) { :slow } else { :fast }
}

// As in a fill, neighbors that together move less than a level are judged together, and a rest goes
// with the step before it. A fill counts them off from the start of the ramp, which would take too
// long for each pixel, so here they're gathered from the pixel's own segment outward. Rests are
// crossed whole, so there's only a search where stops are less than two pixels apart.
inline fn Trace.band_around(self, index: Size) -> Band {
  proved require index < @segments.size
  claim result.last < @segments.size

  var band = @piece(index)
  if @height(band) >= F32(one_height) { return band }

  band.last = @around(index).rest_after.over(@under)
  if @height(band) == 0.0 {
    band.first = @around(index).rest_before.over(@under)
    band = band.joined(@before(band) else @after(band) else return band)
  }

  band = @widened(band, is_forward: true)
  is_sample = band.last - index >= sample_size and band.last < @around(index).stretch.last
  band.last = @around(band.last).rest_after.over(@under)
  if @is_sure_to_show(band) or is_sample and @height(band) >= F32(one_height / 2) { return band }
  @widened_back(band)
}

// Where a table goes on to move a whole level, this many segments and half a level tell its speed.
const sample_size = 7

inline fn Trace.widened_back(self, band: Band) -> Band {
  proved require band.last < @segments.size
  claim result.last < @segments.size

  var widest = @widened(band, is_forward: false)
  if @height(@piece(widest.first)) > 0.0 { return widest }

  // It starts in a rest, which is left out if that goes with a step that doesn't fit.
  rest = @around(widest.first)
  widest.first = rest.rest_before.over(@under)
  step = @before(widest) else return widest
  @if_low(widest.joined(step))
    else Band { ..widest, first: min(rest.rest_after.over(@under) + 1, band.first) }
}

// Adds neighbors on one side, while they keep within a level. There can be any number, so it only
// looks at the last of each stride, and its strides double.
inline fn Trace.widened(self, core: Band, is_forward: Bool) -> Band {
  proved require core.last < @segments.size
  claim result.last < @segments.size

  stretch = @around(if is_forward { core.last } else { core.first }).stretch
  var band = core
  for scale in 0..@segments.size.bit_width() {
    invariant band.last < @segments.size

    if @is_sure_to_show(band) { break }
    stride = 1 << scale
    next = if is_forward {
      min(band.last + stride, stretch.last)
    } else {
      max(band.first - stride, stretch.first)
    }

    if band.first <= next <= band.last { break }
    band = @if_low(band.joined(@piece(next))) else break
  }

  band
}

inline fn Trace.around(self, index: Size) -> read Surroundings {
  proved require index < @segments.size

  @rests.around[index][@channel]
}

inline fn Trace.piece(self, index: Size) -> Band {
  proved require index < @segments.size

  (from, to) = @pulls(index)
  Band { first: index, last: index, least: min(from, to), most: max(from, to) }
}

// The segment on one side of a band, if the two could be judged together.
inline fn Trace.before(self, band: Band) -> Band? {
  proved require band.last < @segments.size

  if band.first == 0 or not @runs_on(band.first - 1) { return none }
  @if_low(@piece(band.first - 1))
}

inline fn Trace.after(self, band: Band) -> Band? {
  proved require band.last < @segments.size

  if band.last + 1 == @segments.size or not @runs_on(band.last) { return none }
  @if_low(@piece(band.last + 1))
}

// The band, if it moves less than a level. A search waits on this, and integers are quicker.
inline fn Trace.if_low(self, band: Band) -> Band? {
  if Int(band.most -% band.least) * Int(@coverage) < one_height { band } else { none }
}

// Whether a segment goes on into the next with no hard edge, and neither is padding.
inline fn Trace.runs_on(self, index: Size) -> Bool {
  proved require index + 1 < @segments.size

  @segments[index].start != -far
    and @segments[index + 1].end != far
    and height_of(@pulls(index).1, @pulls(index + 1).0, @coverage) == 0.0
}

inline fn Trace.pulls(self, index: Size) -> (i32, i32) {
  proved require index < @segments.size

  pulls(@segments[index], @channel, @under)
}

inline fn Trace.height(self, band: Band) -> F32 { height_of(band.least, band.most, @coverage) }

// The most that a band of this width could move, and still be slow.
inline fn Trace.slow_height(self, band: Band) -> F32 {
  proved require band.last < @segments.size

  F32(@segments[band.last].end - @segments[band.first].start) * @pace
}

// Whether it's so wide that no more neighbors could make it fast.
inline fn Trace.is_sure_to_show(self, band: Band) -> Bool {
  proved require band.last < @segments.size

  @height(band) > 0.0 and @slow_height(band) >= F32(one_height)
}
