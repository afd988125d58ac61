part of linear

// Each pixel in a row of a vertical gradient has the level that's measured at any other.
proof fn row_is_level(
  plan: Plan,
  axis_y: Offset,
  first: Coordinate,
  x: Coordinate,
  y: Coordinate,
  c: Channel,
) {
  require plan.field.shape == :linear(0, axis_y)
  claim sum_at(plan, x, y, c)
    == measured_at(plan, first, y, c) + threshold_at(:fill, x, y, is_dithered_at(plan, first, y, c))

  plan.field.moves_evenly(0, axis_y, first, x, y)
  dither_is_by_segment(plan, x, y, c)
  sum_is_between(plan, x, y, c)
  if scale_at(plan, x, y) is some(scale) {
    left = left_of(x, scale)
    plan.field.moves_evenly(0, axis_y, first, left, y)
    plan.field.moves_evenly(0, axis_y, first, left + (1 << (scale - 1)), y)
    plan.field.moves_evenly(0, axis_y, first, left + (1 << scale), y)
    flat_curve_is_level(measured_at(plan, first, y, c), scale, x - left)
  }
}

// Whether a level is within some hundredths of a unit of the true one at an offset.
pub spec fn is_near(
  segment: Segment,
  c: Channel,
  offset: Int,
  level: Int,
  hundredths: Int,
) -> Bool {
  opaque
  100 * size_of(segment.error(c, offset, level)) <= hundredths * segment.length()
}

// The general painter's levels stay close to the straight line between the stops.
pub proof fn level_is_on_line(
  plan: Plan,
  axis_x: Offset,
  axis_y: Offset,
  x: Coordinate,
  y: Coordinate,
  c: Channel,
) {
  require plan.field.shape == :linear(axis_x, axis_y)
  claim is_near(
    segment_at(plan, x, y),
    c,
    offset_at(plan, x, y),
    level_at(plan, x, y, c),
    100 * cell_error,
  )

  measured_is_close(plan, x, y, c)
  if scale_at(plan, x, y) is some(scale) {
    left = left_of(x, scale)
    (middle, right) = (left + (1 << (scale - 1)), left + (1 << scale))
    offsets_move_evenly(plan, axis_x, axis_y, left, scale, x, y)
    offsets_move_evenly(plan, axis_x, axis_y, left, scale, middle, y)
    offsets_move_evenly(plan, axis_x, axis_y, left, scale, right, y)
    measured_is_close(plan, left, y, c)
    measured_is_close(plan, middle, y, c)
    measured_is_close(plan, right, y, c)
    curve_is_on_line(
      segment_at(plan, left, y),
      c,
      offset_at(plan, left, y),
      axis_x * subpixels,
      measured_at(plan, left, y, c),
      measured_at(plan, middle, y, c),
      measured_at(plan, right, y, c),
      scale,
      x - left,
    )
  }
}

pub proof fn offsets_move_evenly(
  plan: Plan,
  axis_x: Offset,
  axis_y: Offset,
  left: Left,
  scale: Scale,
  x: Column,
  y: Coordinate,
) {
  require plan.field.shape == :linear(axis_x, axis_y),
    steps(plan, left, scale, y),
    left <= x <= left + (1 << scale)
  claim index_at(plan, x, y) == index_at(plan, left, y)
  claim offset_at(plan, x, y) == offset_at(plan, left, y) + (x - left) * (axis_x * subpixels)

  cell_is_uniform(plan, left, scale, x, y)
}

pub proof fn wide_cell_is_flat(
  plan: Plan,
  axis_x: Offset,
  axis_y: Offset,
  width: Int,
  scale: Scale,
  x: Coordinate,
  y: Coordinate,
) {
  require plan.field.shape == :linear(axis_x, axis_y), 1 << scale >= 2 * width
  require has_no_wider_cell(plan, size_of(axis_x * subpixels), width)
  claim is_flat_at(plan, x, y) or not steps(plan, left_of(x, scale), scale, y)

  left = left_of(x, scale)
  if steps(plan, left, scale, y) {
    cell_is_uniform(plan, left, scale, x, y)
    measured_is_close(plan, left, y, 0)
    measured_is_close(plan, left + (1 << scale), y, 0)
    prove size_of(axis_x * subpixels) * (1 << scale) < segment_at(plan, x, y).length()
  }
}

spec fn is_measured(segment: Segment, c: Channel, offset: Int, level: Int) -> Bool {
  -5 * segment.length() <= 2 * segment.error(c, offset, level) <= 3 * segment.length()
}

// Three levels that are all but in line have no bend, and the slope is out by a half at most.
proof fn curve_is_on_line(
  segment: Segment,
  c: Channel,
  offset: Int,
  stride: Int,
  first: Int,
  halfway: Int,
  last: Int,
  scale: Scale,
  i: Int,
) {
  require is_measured(segment, c, offset, first)
  require is_measured(segment, c, offset + (1 << (scale - 1)) * stride, halfway)
  require is_measured(segment, c, offset + (1 << scale) * stride, last)
  require 0 <= i < 1 << scale
  claim size_of(segment.error(c, offset + i * stride, curve_at(first, halfway, last, scale, i)))
    <= cell_error * segment.length()

  (length, rise, width) = (segment.length(), (segment.to[c] - segment.from[c]) * stride, 1 << scale)
  prove width == 2 * (1 << (scale - 1)) by { cases scale }
  divides_out(first - 2 * halfway + last, 8, length)

  slope = slope_of(first, halfway, last, scale)
  drift_is_small(4 * halfway - 3 * first - last, slope, rise, length, width, i)
}

proof fn drift_is_small(unrounded: Int, slope: Int, rise: Int, length: Int, width: Int, i: Int) {
  require 0 < length, 0 <= i < width <= 1 << widest
  require size_of(unrounded * length - width * rise) <= 16 * length
  require -width <= 2 * (slope * width - unrounded) <= width
  claim size_of(i * (slope * length - rise)) <= 80 * length
}

pub proof fn divides_out(n: Int, most: Int, factor: Int) {
  require 0 < factor, size_of(n * factor) <= most * factor
  claim size_of(n) <= most
}

// A level that's near the true one is near the segment's range, and any other that's near it.
pub proof fn near_is_in_range(
  segment: Segment,
  c: Channel,
  offset: Int,
  level: Int,
  hundredths: Int,
) {
  require 0 <= offset < segment.length(), is_near(segment, c, offset, level, hundredths)
  claim 100 * segment.least(c) - hundredths <= 100 * level <= 100 * segment.most(c) + hundredths
}

// This is why `doubt` is enough: a sum that's sure has the general painter's whole level.
pub proof fn sure_sum_is_right(
  plan: Plan,
  axis_x: Offset,
  axis_y: Offset,
  x: Coordinate,
  y: Coordinate,
  c: Channel,
  sum: u32,
  hundredths: Int,
) {
  spec level = sum - doubt - threshold_at(:fill, x, y, is_dithered_at(plan, x, y, c))

  require plan.field.shape == :linear(axis_x, axis_y), is_sure_sum(sum)
  require hundredths <= 100 * (doubt - cell_error)
  require is_near(segment_at(plan, x, y), c, offset_at(plan, x, y), level, hundredths)

  claim sum >> level_bits == sum_at(plan, x, y, c) >> level_bits

  (segment, offset, general) =
    (segment_at(plan, x, y), offset_at(plan, x, y), level_at(plan, x, y, c))
  level_is_on_line(plan, axis_x, axis_y, x, y, c)
  prove size_of((level - general) * segment.length()) <= doubt * segment.length() by {
    unfold is_near(segment, c, offset, level, hundredths)
    unfold is_near(segment, c, offset, general, 100 * cell_error)
  }

  divides_out(level - general, doubt, segment.length())
}

proof fn change_is_rounded(change: Int, distance: Int, length: Int, share: Int, rounded: Int) {
  require size_of(change) <= 255 * one_level, size_of(distance) < length
  require size_of(share * length - distance * (1 << share_bits)) <= lane_count * length
  require rounded == (change * share + (1 << (share_bits - 1))) >> share_bits
  claim 100 * size_of(rounded * length - change * distance) <= rounding_error * length
  claim size_of(rounded) <= 1 << 30

  slip = share * length - distance * (1 << share_bits)
  prove size_of(change * slip) <= (1 << 34) * length by {
    mul_monotonic(size_of(change), 1 << 30, size_of(slip))
  }

  mul_monotonic(rounded * (1 << share_bits), change * share + (1 << (share_bits - 1)), length)
}

// Whether this many pixels, from the one at an offset onward, all lie in the segment.
spec fn spans(segment: Segment, offset: Int, stride: Int, count: Int) -> Bool {
  0 <= offset < segment.length()
    and (count <= 0 or 0 <= offset + (count - 1) * stride < segment.length())
}

proof fn spans_each(segment: Segment, offset: Int, stride: Int, count: Int, k: Int) {
  require spans(segment, offset, stride, count), 0 <= k < count
  claim 0 <= offset + k * stride < segment.length()
  claim k * size_of(stride) < segment.length()
  claim k < 1 or size_of(stride) < segment.length()
  claim k < lane_count or size_of(lane_count * stride) < segment.length()
}

// Whether a lane holds a level near the true one at an offset, with its threshold and the doubt.
spec fn Leg.is_in_lane(
  self,
  c: Channel,
  offset: Int,
  x: Int,
  y: Int,
  sum: u32,
  hundredths: Int,
) -> Bool {
  is_near(@segment, c, offset, sum - doubt - threshold_at(:fill, x, y, @is_dithered[c]), hundredths)
}

spec fn Leg.is_in_row(
  self,
  c: Channel,
  offset: Int,
  stride: Int,
  x: Int,
  y: Int,
  sums: Lanes,
  count: Int,
  hundredths: Int,
) -> Bool {
  opaque
  every k in 0..min(count, lane_count) {
    @is_in_lane(c, offset + k * stride, x + k, y, sums[k], hundredths)
  }
}

// Each change that's added adds its own rounding, and the sum doesn't wrap.
proof fn errors_add_up(
  segment: Segment,
  c: Channel,
  offset: Int,
  level: Int,
  hundredths: Int,
  distance: Int,
  change: u32,
  times: Int,
) {
  require is_near(segment, c, offset, level, hundredths), 0 <= times
  require times == 0 or is_change_over(segment, c, distance, change)
  claim is_near(
    segment,
    c,
    offset + times * distance,
    level + times * signed(change),
    hundredths + times * rounding_error,
  )

  unfold is_near(segment, c, offset, level, hundredths)
}

pub proof fn measured_is_near(segment: Segment, c: Channel, offset: Int) {
  require 0 <= offset < segment.length()
  claim is_near(segment, c, offset, segment.level_at(c, offset), 250)
  claim segment.least(c) <= segment.level_at(c, offset) <= segment.most(c)

  segment.level_is_close(c, offset)
}

proof fn Leg.lane_starts_near(
  self,
  c: Channel,
  offset: Int,
  stride: Int,
  x: Int,
  y: Int,
  count: Int,
  k: Int,
  first: u32,
) {
  require @steps_by(stride), spans(@segment, offset, stride, count), 0 <= k < min(count, lane_count)
  require first == @segment.level_at(c, offset) + doubt

  spec added = threshold_at(:fill, x + k, y, @is_dithered[c])
  claim @is_in_lane(
    c,
    offset + k * stride,
    x + k,
    y,
    first +% (u32(k) *% @each_pixel[c] +% added),
    first_error,
  )

  spans_each(@segment, offset, stride, count, k)
  measured_is_near(@segment, c, offset)
  errors_add_up(@segment, c, offset, first - doubt, 250, stride, @each_pixel[c], k)
  level = first - doubt + k * signed(@each_pixel[c])
  near_is_in_range(@segment, c, offset + k * stride, level, first_error)
}

spec fn Leg.is_first_row(self, c: Channel, offset: Int, x: Int, y: Int, sums: Lanes) -> Bool {
  every k in 0..lane_count {
    sums[k]
      == wrapped(@segment.level_at(c, offset) + doubt)
        +% (u32(k) *% @each_pixel[c] +% threshold_at(:fill, x + k, y, @is_dithered[c]))
  }
}

proof fn Leg.starts_near(
  self,
  offset: Int,
  stride: Int,
  x: Int,
  y: Int,
  count: Int,
  levels: [Lanes; 3],
) {
  require @steps_by(stride), spans(@segment, offset, stride, count)
  require every c in 0..3 { @is_first_row(c, offset, x, y, levels[c]) }
  claim every c in 0..3 {
    @is_in_row(c, offset, stride, x, y, levels[c], count, first_error)
  } by {
    measured_is_near(@segment, c, offset)
    prove every k in 0..min(count, lane_count) {
      @is_in_lane(c, offset + k * stride, x + k, y, levels[c][k], first_error)
    } by {
      @lane_starts_near(
        c,
        offset,
        stride,
        x,
        y,
        count,
        k,
        wrapped(@segment.level_at(c, offset) + doubt),
      )
    }
  }
}

proof fn Leg.lane_stays_near(
  self,
  c: Channel,
  offset: Int,
  stride: Int,
  x: Int,
  y: Int,
  count: Int,
  k: Int,
  sum: u32,
  hundredths: Int,
) {
  require @steps_by(stride), spans(@segment, offset, stride, count), 0 <= k, k + lane_count < count
  require @is_in_lane(c, offset + k * stride, x + k, y, sum, hundredths),
    hundredths + rounding_error <= 100 * doubt
  claim @is_in_lane(
    c,
    offset + lane_count * stride + k * stride,
    x + lane_count + k,
    y,
    sum +% @each_step[c],
    hundredths + rounding_error,
  )

  spans_each(@segment, offset, stride, count, k + lane_count)
  level = sum - doubt - threshold_at(:fill, x + k, y, @is_dithered[c])
  near_is_in_range(
    @segment,
    c,
    offset + k * stride + lane_count * stride,
    level + signed(@each_step[c]),
    hundredths + rounding_error,
  )
}

// Whether the pixel at column x lies at this offset into a leg, and `count` pixels stay there.
spec fn Slant.is_at(
  self,
  plan: Plan,
  index: Int,
  offset: Int,
  x: Int,
  y: Coordinate,
  count: Int,
) -> Bool {
  -max_coordinate <= x <= max_coordinate
    and x + count <= max_coordinate + 1
    and index == index_at(plan, x, y)
    and offset == offset_at(plan, x, y)
    and spans(segment_at(plan, x, y), offset, @stride(), count)
}

proof fn Slant.moves_along(
  self,
  plan: Plan,
  index: Int,
  offset: Int,
  x: Int,
  y: Coordinate,
  count: Int,
  k: Int,
) {
  require @suits(plan), @is_at(plan, index, offset, x, y, count), 0 <= k < count
  claim @is_at(plan, index, offset + k * @stride(), x + k, y, count - k)

  position = plan.field.position_at(x, y)
  spans_each(segment_at(plan, x, y), offset, @stride(), count, k)
  plan.ramp.stretch_starts(position)
  plan.ramp.lies_in(position - offset, index, plan.field.position_at(x + k, y))
}

proof fn Slant.lane_is_right(
  self,
  plan: Plan,
  index: Int,
  offset: Int,
  x: Int,
  y: Coordinate,
  count: Int,
  c: Channel,
  k: Int,
  sums: Lanes,
  hundredths: Int,
) {
  require @suits(plan), @is_at(plan, index, offset, x, y, count), 0 <= k < min(count, lane_count)
  require @legs[index].is_in_row(c, offset, @stride(), x, y, sums, count, hundredths)
  require is_sure_sum(sums[k]), hundredths <= 100 * (doubt - cell_error)
  claim sums[k] >> level_bits == sum_at(plan, x + k, y, c) >> level_bits

  unfold @legs[index].is_in_row(c, offset, @stride(), x, y, sums, count, hundredths)
  @moves_along(plan, index, offset, x, y, count, k)
  sure_sum_is_right(plan, @axis_x, @axis_y, x + k, y, c, sums[k], hundredths)
}

proof fn Slant.lanes_are_right(
  self,
  plan: Plan,
  index: Int,
  offset: Int,
  x: Int,
  y: Coordinate,
  count: Int,
  levels: [Lanes; 3],
  hundredths: Int,
) {
  require @suits(plan), @is_at(plan, index, offset, x, y, count), are_sure(levels)
  require every c in 0..3 {
    @legs[index].is_in_row(c, offset, @stride(), x, y, levels[c], count, hundredths)
  }

  require hundredths <= 100 * (doubt - cell_error)
  claim every k in 0..min(count, lane_count) {
    plan.packer.packed(levels[0][k], levels[1][k], levels[2][k]) == pixel_at(plan, x + k, y)
  } by {
    @lane_is_right(plan, index, offset, x, y, count, 0, k, levels[0], hundredths)
    @lane_is_right(plan, index, offset, x, y, count, 1, k, levels[1], hundredths)
    @lane_is_right(plan, index, offset, x, y, count, 2, k, levels[2], hundredths)
    packs_as_pixel(plan, x + k, y, levels[0][k], levels[1][k], levels[2][k])
  }
}

proof fn Leg.row_stays_near(
  self,
  c: Channel,
  offset: Int,
  stride: Int,
  x: Int,
  y: Int,
  count: Int,
  sums: Lanes,
  next: Lanes,
  hundredths: Int,
) {
  require @steps_by(stride), spans(@segment, offset, stride, count)
  require @is_in_row(c, offset, stride, x, y, sums, count, hundredths),
    hundredths + rounding_error <= 100 * doubt
  require every k in 0..lane_count { next[k] == sums[k] +% @each_step[c] }
  claim @is_in_row(
    c,
    offset + lane_count * stride,
    stride,
    x + lane_count,
    y,
    next,
    count - lane_count,
    hundredths + rounding_error,
  )

  prove every k in 0..min(count - lane_count, lane_count) {
    @is_in_lane(
      c,
      offset + lane_count * stride + k * stride,
      x + lane_count + k,
      y,
      next[k],
      hundredths + rounding_error,
    )
  } by {
    @lane_stays_near(c, offset, stride, x, y, count, k, sums[k], hundredths)
  }
}

// A pixel that lies in the leg after another's, or the one before it, is found without a search.
proof fn Slant.crosses(
  self,
  plan: Plan,
  x: Coordinate,
  to: Coordinate,
  y: Coordinate,
  index: Int,
  offset: Int,
) {
  require @suits(plan), 0 <= index < @legs.size, 0 <= offset < plan.ramp.segments[index].length()

  spec (from, moved) = (index_at(plan, x, y), offset_at(plan, x, y) + (to - x) * @stride())

  require if moved < 0 {
    index == (if from == 0 { @legs.size } else { from }) - 1
      and offset == moved + plan.ramp.segments[index].length()
  } else if moved >= plan.ramp.segments[from].length() {
    index == (if from + 1 == @legs.size { 0 } else { from + 1 })
      and offset == moved - plan.ramp.segments[from].length()
  } else {
    index == from and offset == moved
  }

  claim index == index_at(plan, to, y), offset == offset_at(plan, to, y)

  (first, last) = (plan.field.position_at(x, y), plan.field.position_at(to, y))
  start = first - offset_at(plan, x, y)
  plan.field.moves_evenly(@axis_x, @axis_y, x, to, y)
  prove last == start + moved
  plan.ramp.stretch_starts(first)
  if moved < 0 {
    plan.ramp.has_one_before(start, from)
  } else if moved >= plan.ramp.segments[from].length() {
    plan.ramp.has_one_after(start, from)
  }

  plan.ramp.lies_in(last - offset, index, last)
}
