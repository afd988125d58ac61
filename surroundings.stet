// A table of what lies around each segment, which is prepared so that a blend's search for its
// bands can cross any number of stops in one step.

import ./display { Channel, one_level }
import ./pull { height_of, pull_of }
import ./ramp { Ink, Segment, is_either_padding }

// The segments from `first` to `last`, which have no hard edge between them.
pub data Chain { first: Size, last: Size }

// A rest is where a blend doesn't move a channel, and this is where one ends on one side of a
// segment. It goes to the segment `sure`, whatever lies under it. But a color and an opacity can
// change together so as to cancel out over one level, as black does over black. Over that level, it
// goes on to `furthest`.
pub data RestEnd { sure: Size, under: u32, furthest: Size }

pub inline fn RestEnd.over(self, under: u32) -> Size {
  if under == @under { @furthest } else { @sure }
}

// What lies around one segment in one channel.
pub data Neighborhood { rest_before: RestEnd, rest_after: RestEnd, chain: Chain }

// A neighborhood for each segment and channel.
pub type Surroundings { pub readonly around: List<[Neighborhood; 3]> }
  claim every i in 0..@around.size {
    every c in 0..3 { @around[i][c].surrounds(i, @around.size) }
  }

spec fn Neighborhood.surrounds(self, index: Int, count: Int) -> Bool {
  max(@rest_before.sure, max(@rest_before.furthest, @chain.first)) <= index
    and index <= min(@rest_after.sure, min(@rest_after.furthest, @chain.last))
    and max(@rest_after.sure, max(@rest_after.furthest, @chain.last)) < count
}

pub fn Surroundings.size(self) -> Size { @around.size }

pub fn Surroundings.new(segments: [Segment]) -> Surroundings {
  claim result.size() == segments.size
  claim never panics

  var around = List.filled_by(segments.size, i => {
    alone = RestEnd { sure: i, under: 0, furthest: i }
    [Neighborhood { rest_before: alone, rest_after: alone, chain: Chain { first: i, last: i } }; 3]
  })

  for c in 0..3 {
    for i in 1..segments.size {
      (segment, previous, known) = (segments[i], segments[i - 1], around[i - 1][c])
      if is_either_padding(previous, segment) { continue }
      inks = [segment.first(), previous.last(), previous.first()]
      around[i][c].rest_before = known.rest_before.extended(i, inks, c)
      if is_same(inks[0], inks[1], c) { around[i][c].chain.first = known.chain.first }
    }

    for i in reverse 1..segments.size {
      (segment, next, known) = (segments[i - 1], segments[i], around[i][c])
      if is_either_padding(segment, next) { continue }
      inks = [segment.last(), next.first(), next.last()]
      around[i - 1][c].rest_after = known.rest_after.extended(i - 1, inks, c)
      if is_same(inks[0], inks[1], c) { around[i - 1][c].chain.last = known.chain.last }
    }
  }

  Surroundings { around }
}

inline fn is_same(ink: Ink, other: Ink, c: Channel) -> Bool {
  ink.shade[c] == other.shade[c] and ink.opacity == other.opacity
}

// Given where a segment's rest ends, this is the same for its neighbor at `index`. The inks are at
// the neighbor's near end, and at both ends of the segment.
inline fn RestEnd.extended(self, index: Size, inks: [Ink; 3], c: Channel) -> RestEnd {
  other = if inks[1].opacity != inks[0].opacity { inks[1] } else { inks[2] }
  is_even = other.opacity == inks[0].opacity
  under = if is_even { 0 } else { canceling_level(inks[0], other, c) }
  if not (is_level(inks[0], inks[1], c, under) and is_level(inks[1], inks[2], c, under)) {
    return RestEnd { sure: index, under, furthest: index }
  }

  if is_even { self } else { RestEnd { sure: index, under, furthest: @over(under) } }
}

// The only level over which two inks of different opacities could give the same result.
fn canceling_level(ink: Ink, other: Ink, c: Channel) -> u32 {
  require ink.opacity != other.opacity

  thickening = (other.opacity - ink.opacity).abs() * one_level
  u32(min((255 * (other.shade[c] - ink.shade[c]).abs() + thickening / 2) / thickening, 255))
}

inline fn is_level(ink: Ink, other: Ink, c: Channel, under: u32) -> Bool {
  height_of(pull_of(ink, c, under), pull_of(other, c, under), 1) == 0.0
}

// The least width of any band that holds a segment, unless that moves a whole level by itself. Such
// a band has the rest that the segment lies in, or that follows it.
pub inline fn Surroundings.least_width(self, segments: [Segment], index: Size) -> Int {
  proved require index < segments.size, segments.size == @size()

  (segment, [red, green, blue]) = (segments[index], @around[index])
  first = if segment.first() == segment.last() {
    max(red.rest_before.sure, max(green.rest_before.sure, blue.rest_before.sure))
  } else {
    index
  }

  last = min(red.rest_after.sure, min(green.rest_after.sure, blue.rest_after.sure))
  segments[last].end - segments[first].start
}
