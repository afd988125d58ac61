// Finds the bands of one level that a channel would show, and whether they're wide enough to need
// dither.
//
// A fill's are found beforehand, for each segment. A blend's depend on what's under each pixel, and
// on its coverage, so they're searched for as it's painted.

import ./display { Channel, one_level }
import ./geometry { Field, Reach, unreachable }
import ./pull { height_of, one_height, pulls }
import ./ramp { Segment, is_either_padding }
import ./span { Plan }
import ./surroundings { Neighborhood, Surroundings }

// Bands that are narrower than this many pixels aren't seen as stripes.
pub const visible_band = 2.0

// Two shades that are truly the same can be this far apart, since each is rounded twice. Opaque
// ones that differ are further apart.
const shade_rounding = 1

// For each segment of a fill, the slopes that say how wide its channels' bands are. Its own may
// mislead, since a table of 8-bit colors climbs by short steps and rests between them. So neighbors
// that together move a channel by less than one level share a slope in it.
pub fn band_slopes(segments: [Segment]) -> List<[F64; 3]> {
  claim result.size == segments.size
  claim never panics
  claim terminates

  var slopes = List.filled(segments.size, [0.0; 3])
  for channel in 0..3 {
    var first: Size = 0
    while first < segments.size {
      decreases segments.size - first

      (count, slope) = first_band(segments[first..], channel)
      for edit shared in slopes[first..first + count] { shared[channel] = slope }
      first += count
    }
  }

  slopes
}

// How many segments share the first one's slope, and what that is.
fn first_band(segments: [Segment], channel: Channel) -> (Size, F64) {
  require segments.size > 0
  claim 0 < result.0 <= segments.size

  (from, to) = (segments[0].from[channel], segments[0].to[channel])
  var least = min(from, to), most = max(from, to), count: Size = 1
  while count < segments.size and segments[count - 1].runs_into(segments[count], channel) {
    next = segments[count].to[channel]
    if max(most, next) - min(least, next) >= one_level { break }
    (least, most, count) = (min(least, next), max(most, next), count + 1)
  }

  if most - least <= shade_rounding { return (count, 0.0) }
  (count, F64(most - least) / F64(one_level) / F64(segments[count - 1].end - segments[0].start))
}

// For each of a segment's channels, given their slopes, the least reach at which it's dithered.
pub fn dither_reaches(slopes: [F64; 3], field: Field) -> [Reach; 3] {
  claim field.shape is :sweep(_, _)
    or every c in 0..3 { result[c] == 0 or result[c] == unreachable }

  var reaches: [Reach; 3] = [0; 3], nearest: Reach? = none
  for channel in 0..3 {
    if slopes[channel] == 0.0 { continue }
    reaches[channel] = field.wider_from(1.0 / slopes[channel], visible_band)
    nearest = min(nearest else unreachable, reaches[channel])
  }

  // A constant channel makes no bands, so it's only dithered where there's speckle anyway. But a
  // flat segment always is, or a step would show where a slow one runs into it.
  for channel in 0..3 {
    if slopes[channel] == 0.0 { reaches[channel] = nearest else 0 }
  }

  reaches
}

// What one blended pixel is judged by. `index` is its segment, and `under` has its old levels. Its
// pace is the most height for each position that's still slow there.
pub data Site { index: Size, under: [u32; 3], coverage: u32, pace: F32 }

type Speed = constant | slow | fast

// Whether a blended pixel's channel is dithered, by a search for its band. A constant channel is
// dithered where one that changes is, or if none does.
pub fn is_dithered_by_search(
  plan: Plan,
  surroundings: Surroundings,
  site: Site,
  channel: Channel,
) -> Bool {
  proved require site.index < plan.ramp.segments.size,
    surroundings.size() == plan.ramp.segments.size
  claim never panics
  claim terminates

  own = Trace(plan, surroundings, site, channel).speed(site.index)
  if own is not :constant { return own is :slow }

  next = Trace(plan, surroundings, site, (channel + 1) % 3).speed(site.index)
  last = Trace(plan, surroundings, site, (channel + 2) % 3).speed(site.index)
  next is :slow or last is :slow or next is :constant and last is :constant
}

// One channel of the blend along the whole ramp, if every pixel were like this one.
type Trace {
  segments: [Segment],
  surroundings: read Surroundings,
  channel: Channel,
  under: u32,
  coverage: u32,
  pace: F32,
}
  claim @surroundings.size() == @segments.size

inline fn Trace.new(plan: Plan, surroundings: Surroundings, site: Site, channel: Channel) -> Trace {
  proved require surroundings.size() == plan.ramp.segments.size

  Trace {
    segments: plan.ramp.segments,
    surroundings,
    channel,
    under: site.under[channel],
    coverage: site.coverage,
    pace: site.pace,
  }
}

// The segments from `first` to `last`, and the least and the most pull in them.
data Band { first: Size, last: Size, least: i32, most: i32 } where first <= last

inline fn Band.joined(self, other: Band) -> Band {
  Band {
    first: min(@first, other.first),
    last: max(@last, other.last),
    least: min(@least, other.least),
    most: max(@most, other.most),
  }
}

inline fn Trace.speed(self, index: Size) -> Speed {
  proved require index < @segments.size

  band = @band_around(index)
  if @height(band) == 0.0 { return :constant }
  if @height(band) <= @slow_height(band) { :slow } else { :fast }
}

// As in a fill, neighbors that together move less than a level are judged together, and a rest goes
// with the step before it. A fill counts them off from the start of the ramp, which would take too
// long for each pixel. So here they're gathered from the pixel's own segment, first ahead and then
// back, and the result may be only a sample of the band. Rests are crossed whole, so there's only a
// search where stops are less than two pixels apart.
inline fn Trace.band_around(self, index: Size) -> Band {
  proved require index < @segments.size
  claim result.last < @segments.size

  own = @piece(index)
  if @height(own) >= F32(one_height) { return own }

  var core = @with_rest_after(own)
  if @height(core) == 0.0 {
    core.first = @around(index).rest_before.over(@under)
    core = core.joined(@before(core) else @after(core) else return core)
  }

  ahead = @widened(core, is_forward: true)
  band = @with_rest_after(ahead)
  if @is_sure_to_show(band) or @is_fair_sample(index, ahead) { band } else { @widened_back(band) }
}

inline fn Trace.with_rest_after(self, band: Band) -> Band {
  proved require band.last < @segments.size
  claim result.last < @segments.size

  Band { ..band, last: @around(band.last).rest_after.over(@under) }
}

// The fewest segments ahead that can tell a table's speed.
const sample_size = 7

// Whether what lies ahead of a segment tells its speed, so that there's no need to look back. It
// has to have enough segments and half a level, and to have stopped at a whole level, and not an
// edge.
inline fn Trace.is_fair_sample(self, index: Size, ahead: Band) -> Bool {
  proved require index < @segments.size

  ahead.last - index >= sample_size
    and ahead.last < @around(index).chain.last
    and @height(ahead) >= F32(one_height / 2)
}

// Adds the neighbors before a band, and settles where its first rest belongs.
inline fn Trace.widened_back(self, band: Band) -> Band {
  proved require band.last < @segments.size
  claim result.last < @segments.size

  var widest = @widened(band, is_forward: false)
  if @height(@piece(widest.first)) > 0.0 { return widest }

  // It starts in a rest, which is left out if that goes with a step that doesn't fit.
  rest = @around(widest.first)
  widest.first = rest.rest_before.over(@under)
  step = @before(widest) else return widest
  @if_low(widest.joined(step))
    else Band { ..widest, first: min(rest.rest_after.over(@under) + 1, band.first) }
}

// Adds neighbors on one side, while they keep within a level. There can be any number, so it only
// looks at the last of each stride, and its strides double.
inline fn Trace.widened(self, core: Band, is_forward: Bool) -> Band {
  proved require core.last < @segments.size
  claim result.last < @segments.size

  chain = @around(if is_forward { core.last } else { core.first }).chain
  var band = core
  for scale in 0..@segments.size.bit_width() {
    invariant band.last < @segments.size

    if @is_sure_to_show(band) { break }
    stride = 1 << scale
    next = if is_forward {
      min(band.last + stride, chain.last)
    } else {
      max(band.first - stride, chain.first)
    }

    if band.first <= next <= band.last { break }
    band = @if_low(band.joined(@piece(next))) else break
  }

  band
}

inline fn Trace.around(self, index: Size) -> read Neighborhood {
  proved require index < @segments.size

  @surroundings.around[index][@channel]
}

inline fn Trace.piece(self, index: Size) -> Band {
  proved require index < @segments.size

  (from, to) = @pulls(index)
  Band { first: index, last: index, least: min(from, to), most: max(from, to) }
}

// The segment on one side of a band, if the two could be judged together.
inline fn Trace.before(self, band: Band) -> Band? {
  proved require band.last < @segments.size

  if band.first == 0 or not @runs_on(band.first - 1) { return none }
  @if_low(@piece(band.first - 1))
}

inline fn Trace.after(self, band: Band) -> Band? {
  proved require band.last < @segments.size

  if band.last + 1 == @segments.size or not @runs_on(band.last) { return none }
  @if_low(@piece(band.last + 1))
}

// The band, if it moves less than a level. A search waits on this, and integers are quicker.
inline fn Trace.if_low(self, band: Band) -> Band? {
  if Int(band.most -% band.least) * Int(@coverage) < one_height { band } else { none }
}

// Whether a segment goes on into the next with no hard edge, and neither is padding.
inline fn Trace.runs_on(self, index: Size) -> Bool {
  proved require index + 1 < @segments.size

  not is_either_padding(@segments[index], @segments[index + 1])
    and height_of(@pulls(index).1, @pulls(index + 1).0, @coverage) == 0.0
}

inline fn Trace.pulls(self, index: Size) -> (i32, i32) {
  proved require index < @segments.size

  pulls(@segments[index], @channel, @under)
}

inline fn Trace.height(self, band: Band) -> F32 { height_of(band.least, band.most, @coverage) }

// The most that a band of this width could move, and still be slow.
inline fn Trace.slow_height(self, band: Band) -> F32 {
  proved require band.last < @segments.size

  F32(@segments[band.last].end - @segments[band.first].start) * @pace
}

// Whether it's so wide that no more neighbors could make it fast.
inline fn Trace.is_sure_to_show(self, band: Band) -> Bool {
  proved require band.last < @segments.size

  @height(band) > 0.0 and @slow_height(band) >= F32(one_height)
}
