part of ramp

// A fraction stays within its segment, and falls short of the true one by under 1.5 parts in 2^30.
pub proof fn Segment.fraction_is_close(self, offset: Int) {
  require 0 <= offset < @length()
  claim offset * @scale < 1 << 63
  claim 0 <= @fraction_at(offset) < 1 << fraction_bits
  claim 0 <= 2 * ((offset << fraction_bits) - @fraction_at(offset) * @length()) < 3 * @length()

  scaled_fraction_is_close(offset, @length(), @scale, @reciprocal, @fraction_at(offset))
}

proof fn scaled_fraction_is_close(
  offset: Int,
  length: Int,
  scale: Int,
  reciprocal: Int,
  fraction: Int,
) {
  require 0 <= offset < length, 0 < scale, 1 << 62 <= length * scale < 1 << 63
  require reciprocal == (1 << 94) / (length * scale)
  require fraction == offset * scale * reciprocal / (1 << 64)
  claim 0 <= fraction < 1 << 30
  claim 0 <= 2 * (offset * (1 << 30) - fraction * length) < 3 * length

  prove (1 << 94) - (1 << 63) <= reciprocal * (length * scale) <= 1 << 94

  mul_monotonic(fraction * (1 << 64), offset * scale * reciprocal, length)
  mul_monotonic(offset * scale * reciprocal, (fraction + 1) * (1 << 64), length)
}

// A measured level lies between the segment's two, and all but on the straight line between them.
pub proof fn Segment.level_is_close(self, channel: Channel, offset: Int) {
  require 0 <= offset < @length()
  claim @least(channel) <= @level_at(channel, offset) <= @most(channel)
  claim -5 * @length() <= 2 * @error(channel, offset, @level_at(channel, offset)) <= 3 * @length()

  @fraction_is_close(offset)
  (change, fraction) = (@to[channel] - @from[channel], @fraction_at(offset))
  share_is_close(change, offset, @length(), fraction, @level_at(channel, offset) - @from[channel])
}

proof fn share_is_close(change: Int, offset: Int, length: Int, fraction: Int, share: Int) {
  require -(1 << 30) <= change <= 1 << 30, 0 < length, 0 <= fraction < 1 << 30
  require 0 <= 2 * (offset * (1 << 30) - fraction * length) < 3 * length
  require share == (change * fraction) >> 30
  claim min(change, 0) <= share <= max(change, 0)
  claim -5 * length <= 2 * (share * length - change * offset) <= 3 * length

  mul_monotonic(share * (1 << 30), change * fraction, length)
}

proof fn positions_keep_order(first: F64, second: F64, length: Length) {
  require 0.0 <= first <= second <= 1.0
  claim position_of(first, length) <= position_of(second, length)

  prove 0.0 <= first.ldexp(62) <= second.ldexp(62) <= 5e18
}

pub proof fn are_ordered(segments: [Segment], low: Int, high: Int, i: Int, j: Int) {
  require covers(segments, low, high), 0 <= i <= j < segments.size
  decreases j
  claim i == j or segments[i].end <= segments[j].start

  if i < j { are_ordered(segments, low, high, i, j - 1) }
}

proof fn mirror_image_fits(forward: [Segment], both: [Segment], layout: Layout, length: Int) {
  require covers(forward, 0, length),
    all_fit(forward, layout, length),
    both.size == 2 * forward.size
  require every i in 0..forward.size { both[i] == forward[i] }
  require every i in 0..both.size { both[both.size - 1 - i].mirrors(both[i], length) }
  claim all_fit(both, layout, length)

  prove every i in forward.size..both.size {
    both[i].mirrors(forward[both.size - 1 - i], length) and forward[both.size - 1 - i].end <= length
  } by {
    are_ordered(forward, 0, length, both.size - 1 - i, forward.size - 1)
  }
}

pub proof fn Ramp.is_ordered(self, i: Int, j: Int) {
  require 0 <= i <= j < @segments.size
  claim i == j or @segments[i].end <= @segments[j].start
}

// Every position lies in its segment.
pub proof fn Ramp.holds(self, position: Int) {
  require -far < position < far
  claim @offset_at(position) == @wrapped(position) - @segment_at(position).start
  claim 0 <= @offset_at(position) < @segment_at(position).length()
}

// And it lies in no other.
pub proof fn Ramp.is_found(self, position: Int, index: Int) {
  require -far < position < far, 0 <= index < @segments.size
  require @segments[index].start <= @wrapped(position) < @segments[index].end
  claim @index_at(position) == index
  claim @offset_at(position) == @wrapped(position) - @segments[index].start

  @is_ordered(min(index, @index_at(position)), max(index, @index_at(position)))
}

// A step that ends in a segment wraps to that place.
proof fn Ramp.wraps_along(self, position: Int, step: Int, index: Int) {
  require 0 <= index < @segments.size
  require @segments[index].start <= @wrapped(position) + step < @segments[index].end
  claim @wrapped(position + step) == @wrapped(position) + step

  @is_ordered(0, index)
  @is_ordered(index, @segments.size - 1)
  if @period is some(period) {
    times = quotient(position, period.length)
    modulo_is(position + step, period.length, times, @wrapped(position) + step)
  }
}

// The stretch around a position starts where its segment does.
pub proof fn Ramp.stretch_starts(self, position: Int) {
  require -far < position < far
  claim 0 <= @offset_at(position) < @segment_at(position).length()
  claim @wrapped(position - @offset_at(position)) == @segment_at(position).start

  @wraps_along(position, -@offset_at(position), @index_at(position))
}

// All the positions in a stretch lie in its segment.
pub proof fn Ramp.lies_in(self, start: Int, index: Int, position: Int) {
  require 0 <= index < @segments.size, @wrapped(start) == @segments[index].start
  require -far < position < far, 0 <= position - start < @segments[index].length()
  claim @index_at(position) == index, @offset_at(position) == position - start

  @wraps_along(start, position - start, index)
}

pub proof fn Ramp.has_one_after(self, start: Int, index: Int) {
  require 0 <= index < @segments.size, @wrapped(start) == @segments[index].start
  require start + @segments[index].length() < far
  claim @wrapped(start + @segments[index].length())
    == @segments[if index + 1 == @segments.size { 0 } else { index + 1 }].start

  length = @segments[index].length()
  if index + 1 < @segments.size { @wraps_along(start, length, index + 1) }
}

pub proof fn Ramp.has_one_before(self, start: Int, index: Int) {
  require 0 <= index < @segments.size, @wrapped(start) == @segments[index].start, start > -far

  spec previous = @segments[(if index == 0 { @segments.size } else { index }) - 1]
  claim @wrapped(start - previous.length()) == previous.start

  if index > 0 {
    @wraps_along(start, -previous.length(), index - 1)
  } else if @period is some(period) {
    times = quotient(start, period.length) - 1
    modulo_is(start - previous.length(), period.length, times, previous.start)
  }
}

// A position between two stops lies in a segment that has those two inks.
pub proof fn Ramp.has_shades_of_gap(
  self,
  stops: [Stop],
  length: Length,
  spread: Spread,
  display: Display,
  position: Position,
  gap: Int,
) {
  require @follows(stops, length, spread, display), 0 <= gap <= stops.size
  require is_in_gap(position, stops, length, spread, gap)

  spec before = stops[max(gap - 1, 0)].ink(display)
  spec after = stops[min(gap, stops.size - 1)].ink(display)
  spec segment = @segment_at(position)
  claim segment.first() == before and segment.last() == after
    or segment.first() == after and segment.last() == before

  (low, high) = if spread is :pad { (-far, far) } else { (0, length) }
  (start, end) = (gap_start(stops, length, low, gap), gap_end(stops, length, high, gap))
  prove @segments.any(
    s => s.start == start and s.end == end and s.first() == before and s.last() == after
  )
  index = @segments.find_where(
    s => s.start == start and s.end == end and s.first() == before and s.last() == after
  ) else 0
  if @wrapped(position) == folded(position, length, spread) {
    @is_found(position, index)
  } else {
    @is_found(position, @segments.size - 1 - index)
  }
}

// And that segment's straight line is the one between the stops.
pub proof fn Ramp.has_line_of_gap(
  self,
  stops: [Stop],
  length: Length,
  spread: Spread,
  display: Display,
  position: Position,
  gap: Int,
  c: Channel,
  level: Int,
) {
  require @follows(stops, length, spread, display), 0 < gap < stops.size
  require is_in_gap(position, stops, length, spread, gap)

  spec (before, after) = (stops[gap - 1].ink(display), stops[gap].ink(display))
  spec (start, end) = (gap_start(stops, length, 0, gap), gap_end(stops, length, 0, gap))
  spec (segment, along) = (@segment_at(position), place_of(position, length, spread) - start)
  claim segment.length() == end - start
  claim segment.first() == before and segment.last() == after and @offset_at(position) == along
    or segment.first() == after
      and segment.last() == before
      and @offset_at(position) == end - start - along
  claim @segment_at(position).error(c, @offset_at(position), level)
    == (level - before.shade[c]) * (end - start)
      - (after.shade[c] - before.shade[c]) * (place_of(position, length, spread) - start)

  prove @segments.any(
    s => s.start == start and s.end == end and s.first() == before and s.last() == after
  )
  index = @segments.find_where(
    s => s.start == start and s.end == end and s.first() == before and s.last() == after
  ) else 0
  if @wrapped(position) == folded(position, length, spread) {
    @is_found(position, index)
    prove @offset_at(position) == place_of(position, length, spread) - start
  } else {
    @is_found(position, @segments.size - 1 - index)
    prove @offset_at(position) == end - place_of(position, length, spread)
    prove @segment_at(position).first() == after, @segment_at(position).last() == before
  }
}

// A lane's fraction falls short of the true one by no more than 4 parts in 2^30.
pub proof fn Segment.lane_fraction_is_close(self, offset: Int) {
  require 0 <= offset < @length()
  claim @lane_fraction(offset) < 1 << fraction_bits
  claim 0 <= (offset << fraction_bits) - @lane_fraction(offset) * @length() <= 4 * @length()

  @fraction_is_close(offset)
  shift = 63 - @length().bit_width()
  shift_is_scale(u64(offset), @scale, shift)
  prove @reciprocal <= 1 << 32
  halves_are_close(offset * @scale, @reciprocal, @fraction_at(offset), @lane_fraction(offset))
}

proof fn shift_is_scale(offset: u64, scale: u64, shift: Int) {
  require 0 <= shift < 63, scale == 1 << shift, offset * scale < 1 << 63
  claim offset <<% (scale.trailing_zeros() & 63) == offset * scale
}

proof fn halves_are_close(scaled: Int, reciprocal: Int, exact: Int, rough: Int) {
  require 0 <= scaled < 1 << 63, 0 <= reciprocal <= 1 << 32
  require exact == scaled * reciprocal / (1 << 64),
    rough == ((scaled >> 31) * (reciprocal >> 1)) >> 32
  claim exact - 2 <= rough <= exact
}
