part of survey

// What `keep_steppable` decides for one cell, whose middle is in lane k of the sample.
pub spec fn keeps(
  gauge: Gauge,
  middle: Sample,
  k: Lane16,
  first: u32,
  last: u32,
  scale: Scale,
  down: Offset,
) -> Bool {
  opaque
  entry = gauge.entry(middle.segments[k] & 15)
  origin = middle.positions[k] -% middle.offsets[k]
  (from, to, half) = (first -% origin, last -% origin, u32(subpixels / 2) <<% scale)
  near = max(magnitude(middle.across[k]), half) -% half
  (nearest, farthest) =
    (lane_rank(near, down), lane_rank(magnitude(middle.across[k]) +% half, down))
  max(from, to) < entry.length
    and 4 *% middle.offsets[k] -% from -% to <= 2 *% entry.length
    and nearest >= entry.step_from[scale - narrowest]
    and if gauge.shape is :radial {
      near != 0 or u32(size_of(down)) -% origin < entry.length
    } else {
      magnitude(last -% first) < turn / 2
        and every c in 0..3 { not (nearest < entry.dither_from[c] <= farthest) }
    }
}

// Whether a cell that's kept can be stepped, and one that's dropped can't or else is flat.
pub spec fn is_judged(plan: Plan, left: Left, scale: Scale, y: Coordinate, is_kept: Bool) -> Bool {
  if is_kept {
    steps(plan, left, scale, y)
  } else {
    not steps(plan, left, scale, y) or is_flat_at(plan, left, y)
  }
}

// A position that lies before the origin wraps to an offset that's too large.
proof fn offset_compares(position: u32, middle: u32, offset: u32, length: u32) {
  require position < turn, middle < turn, offset < length <= turn
  claim (position -% (middle -% offset) < length)
    == (middle - offset <= position < middle - offset + length)
}

proof fn control_compares(first: u32, middle: u32, last: u32, offset: u32, length: u32) {
  spec origin = middle - offset

  require first < turn,
    middle < turn,
    last < turn,
    offset < length <= turn,
    size_of(2 * middle - first - last) < turn / 2

  claim (4 *% offset -% (first -% (middle -% offset)) -% (last -% (middle -% offset))
      <= 2 *% length)
    == (2 * origin <= 4 * middle - first - last <= 2 * (origin + length))
}

// The nearest and the farthest point of a cell, as lanes find them from its middle.
proof fn ranks_of_cell(plan: Plan, left: Left, scale: Scale, y: Coordinate, reach: Reach) {
  spec (field, right) = (plan.field, left + (1 << scale))

  require is_in_range(plan, left, y), is_in_range(plan, right, y)

  spec (side, half) =
    (magnitude(wrapped(field.across(left + (1 << (scale - 1))))), u32(subpixels / 2) <<% scale)
  claim max(side, half) -% half == field.nearest(left, right)
  claim (lane_rank(max(side, half) -% half, field.down(y)) >= least_rank_of(reach, field))
    == (field.nearest_reach(left, right, y) >= reach)
  claim (lane_rank(side +% half, field.down(y)) >= least_rank_of(reach, field))
    == (field.farthest_reach(left, right, y) >= reach)

  has_short_sides(plan, left, y)
  prove 2 * half == (1 << scale) * subpixels and 2 * (1 << (scale - 1)) == 1 << scale

  prove max(side, half) -% half == field.nearest(left, right),
    side +% half == field.farthest(left, right)
  field.reach_is_between(left, left, right, y)
  rank_compares(field, field.nearest(left, right), y, reach)
  rank_compares(field, field.farthest(left, right), y, reach)
}

// The test of `steps`, for the positions in start..end and one segment's style.
spec fn fits(
  plan: Plan,
  left: Left,
  scale: Scale,
  y: Coordinate,
  start: Int,
  end: Int,
  index: Int,
) -> Bool {
  opaque

  require 0 <= index < plan.styles.size

  right = left + (1 << scale)
  (first, last) = (plan.field.position_at(left, y), plan.field.position_at(right, y))
  (nearest, farthest) =
    (plan.field.nearest_reach(left, right, y), plan.field.farthest_reach(left, right, y))
  start <= first < end
    and start <= last < end
    and plan.field.keeps_to(start, end, left, right, y)
    and 2 * start
      <= 4 * plan.field.position_at(left + (1 << (scale - 1)), y) - first - last
      <= 2 * end
    and nearest >= plan.styles[index].step_from[scale]
    and every c in 0..3 {
      not (nearest < plan.styles[index].dither_from[c] <= farthest)
    }
}

// Judging a cell by its middle's stretch is the same as by its first column's.
proof fn fits_as_steps(plan: Plan, left: Left, scale: Scale, y: Coordinate) {
  spec middle = left + (1 << (scale - 1))
  spec start = plan.field.position_at(middle, y) - offset_at(plan, middle, y)
  spec end = start + segment_at(plan, middle, y).length()
  claim fits(plan, left, scale, y, start, end, index_at(plan, middle, y))
    == steps(plan, left, scale, y)

  unfold steps(plan, left, scale, y)
  plan.ramp.stretch_starts(plan.field.position_at(middle, y))
  if steps(plan, left, scale, y) { cell_is_uniform(plan, left, scale, middle, y) }
  if start <= plan.field.position_at(left, y) < end {
    plan.ramp.lies_in(start, index_at(plan, middle, y), plan.field.position_at(left, y))
  }
}

// Whether lanes have the points at a cell's ends and its middle.
pub spec fn has_cell(
  gauge: Gauge,
  plan: Plan,
  middle: Sample,
  k: Lane16,
  first: u32,
  last: u32,
  left: Left,
  scale: Scale,
  y: Coordinate,
) -> Bool {
  gauge.suits(plan)
    and plan.field.shape is not :linear(_, _)
    and middle.has_point(gauge, plan, k, left + (1 << (scale - 1)), y)
    and is_in_range(plan, left, y)
    and is_in_range(plan, left + (1 << scale), y)
    and first == plan.field.position_at(left, y)
    and last == plan.field.position_at(left + (1 << scale), y)
}

// A lane's positions are its segment's, or if that's flat, some of them.
proof fn lane_is_part(gauge: Gauge, plan: Plan, middle: Sample, k: Lane16, x: Int, y: Coordinate) {
  require gauge.suits(plan),
    plan.field.shape is not :linear(_, _),
    middle.has_point(gauge, plan, k, x, y)

  spec (offset, length) = (middle.offsets[k], gauge.lengths[middle.segments[k]])
  claim offset < length <= turn
  claim offset <= offset_at(plan, x, y),
    length - offset <= segment_at(plan, x, y).length() - offset_at(plan, x, y)
  claim is_flat_at(plan, x, y)
    or offset == offset_at(plan, x, y) and length == segment_at(plan, x, y).length()

  gauge.wraps_exactly(plan, middle.positions[k])
  gauge.has_entry(plan, middle.segments[k])
  plan.ramp.holds(plan.field.position_at(x, y))
}

proof fn middle_is_near(plan: Plan, left: Left, scale: Scale, y: Coordinate) {
  spec (middle, right) = (left + (1 << (scale - 1)), left + (1 << scale))
  spec (first, last) = (plan.field.position_at(left, y), plan.field.position_at(right, y))

  require is_in_range(plan, left, y), is_in_range(plan, middle, y), is_in_range(plan, right, y)
  require plan.field.shape is :radial
    or plan.field.shape is :sweep(_, _) and size_of(last - first) < turn / 2

  claim size_of(2 * plan.field.position_at(middle, y) - first - last) < turn / 2

  if plan.field.shape is not :radial {
    plan.field.stays_between(min(first, last), max(first, last) + 1, left, middle, right, y)
  }
}

// Nothing in `keeps` wraps in a way that changes its answer.
proof fn keeps_as_fits(
  gauge: Gauge,
  plan: Plan,
  middle: Sample,
  k: Lane16,
  first: u32,
  last: u32,
  left: Left,
  scale: Scale,
  y: Coordinate,
) {
  require has_cell(gauge, plan, middle, k, first, last, left, scale, y)

  spec (origin, length) =
    (middle.positions[k] - middle.offsets[k], gauge.lengths[middle.segments[k]])
  spec index = index_at(plan, left + (1 << (scale - 1)), y)
  claim keeps(gauge, middle, k, first, last, scale, plan.field.down(y))
    == fits(plan, left, scale, y, origin, origin + length, index)

  (down, lane, style) = (plan.field.down(y), middle.segments[k], plan.styles[index])
  (position, offset) = (middle.positions[k], middle.offsets[k])
  prove lane & 15 == lane
  gauge.wraps_as_ramp(plan)
  gauge.has_ranks(plan, lane, scale)
  lane_is_part(gauge, plan, middle, k, left + (1 << (scale - 1)), y)
  offset_compares(first, position, offset, length)
  offset_compares(last, position, offset, length)
  ranks_of_cell(plan, left, scale, y, style.step_from[scale])
  if plan.field.shape is :radial {
    middle_is_near(plan, left, scale, y)
    control_compares(first, position, last, offset, length)
    offset_compares(u32(size_of(down)), position, offset, length)
    plan.field.distance_is_short(left, y)
    plan.field.distance_is_short(left + (1 << scale), y)
    prove style.suits(plan.field)
  } else {
    prove magnitude(last -% first) == size_of(last - first)
    if size_of(last - first) < turn / 2 {
      middle_is_near(plan, left, scale, y)
      control_compares(first, position, last, offset, length)
      ranks_of_cell(plan, left, scale, y, style.dither_from[0])
      ranks_of_cell(plan, left, scale, y, style.dither_from[1])
      ranks_of_cell(plan, left, scale, y, style.dither_from[2])
    }
  }
}

pub proof fn keeps_rightly(
  gauge: Gauge,
  plan: Plan,
  middle: Sample,
  k: Lane16,
  first: u32,
  last: u32,
  left: Left,
  scale: Scale,
  y: Coordinate,
) {
  require has_cell(gauge, plan, middle, k, first, last, left, scale, y)
  claim is_judged(
    plan,
    left,
    scale,
    y,
    keeps(gauge, middle, k, first, last, scale, plan.field.down(y)),
  )

  x = left + (1 << (scale - 1))
  keeps_as_fits(gauge, plan, middle, k, first, last, left, scale, y)
  fits_as_steps(plan, left, scale, y)
  lane_is_part(gauge, plan, middle, k, x, y)
  if steps(plan, left, scale, y) { cell_is_uniform(plan, left, scale, x, y) }
}

// Dropping each cell around a pixel, from the widest that matters down, leaves the narrower ones.
pub proof fn settles_down(plan: Plan, x: Coordinate, y: Coordinate, most: Int, scale: Int) {
  require narrowest - 1 <= scale <= most <= widest, is_settled(plan, x, most, y)
  require every wider in scale + 1..=most { is_judged(plan, left_of(x, wider), wider, y, false) }
  decreases most - scale
  claim is_settled(plan, x, scale, y)

  if scale < most {
    if steps(plan, left_of(x, most), most, y) {
      cell_is_uniform(plan, left_of(x, most), most, x, y)
    }

    settles_down(plan, x, y, most - 1, scale)
  }
}

pub proof fn settled_is_chosen(plan: Plan, x: Coordinate, scale: Scale, y: Coordinate) {
  spec left = left_of(x, scale)

  require is_settled(plan, x, scale, y), steps(plan, left, scale, y)

  claim is_chosen(plan, left, scale, y)

  cell_is_uniform(plan, left, scale, x, y)
  share_wider_cells(x, left, scale)
}

// What `Parabolas.new` gives for one cell.
pub spec fn lane_parabola(first: u32, halfway: u32, last: u32, scale: u32) -> Parabola {
  opaque
  rise = halfway -% first
  bulge = last -% halfway -% rise
  Parabola {
    start: first,
    slope: rounded_shift(rise +% rise -% bulge, scale),
    bend: rounded_shift(bulge, 2 *% scale -% 1),
  }
}

proof fn rounds_in_lanes(n: Int, bits: Int) {
  require size_of(n) <= (1 << 31) - (1 << 20), 1 <= bits <= 13
  claim rounded_shift(wrapped(n), u32(bits)) == wrapped((n + (1 << (bits - 1))) >> bits)
}

// A slope only fits in a lane because the control point of a cell that's stepped is in range.
pub proof fn parabola_fits_lanes(
  plan: Plan,
  left: Left,
  scale: Scale,
  y: Coordinate,
  c: Channel,
  first: u32,
  halfway: u32,
  last: u32,
) {
  require steps(plan, left, scale, y), first == measured_at(plan, left, y, c)
  require halfway == measured_at(plan, left + (1 << (scale - 1)), y, c),
    last == measured_at(plan, left + (1 << scale), y, c)
  claim lane_parabola(first, halfway, last, u32(scale)) == parabola_of(plan, left, scale, y, c)

  points_are_in_range(plan, left, scale, y, c)
  rise = halfway -% first
  bulge = last -% halfway -% rise
  prove bulge == wrapped(first - 2 * halfway + last),
    rise +% rise -% bulge == wrapped(4 * halfway - 3 * first - last)
  rounds_in_lanes(4 * halfway - 3 * first - last, scale)
  rounds_in_lanes(first - 2 * halfway + last, 2 * scale - 1)
  unfold parabola_of(plan, left, scale, y, c)
}

// The i-th pixel along three parabolas, with the thresholds of column x.
pub spec fn stepped_pixel(
  packer: Packer,
  curves: [Parabola; 3],
  is_dithered: [Bool; 3],
  i: Int,
  x: Int,
  y: Int,
) -> u32 {
  packer.packed(
    curves[0].value(i) +% threshold_at(:fill, x, y, is_dithered[0]),
    curves[1].value(i) +% threshold_at(:fill, x, y, is_dithered[1]),
    curves[2].value(i) +% threshold_at(:fill, x, y, is_dithered[2]),
  )
}

// Whether these are the parabolas and the dither of a cell that's chosen.
pub spec fn is_fitted(
  plan: Plan,
  left: Left,
  scale: Scale,
  y: Coordinate,
  curves: [Parabola; 3],
  is_dithered: [Bool; 3],
) -> Bool {
  is_chosen(plan, left, scale, y) and every c in 0..3 {
    curves[c] == parabola_of(plan, left, scale, y, c)
      and is_dithered[c] == is_dithered_at(plan, left, y, c)
  }
}

pub proof fn stepped_pixel_is_right(
  plan: Plan,
  left: Left,
  scale: Scale,
  x: Coordinate,
  y: Coordinate,
  curves: [Parabola; 3],
  is_dithered: [Bool; 3],
) {
  require is_fitted(plan, left, scale, y, curves, is_dithered), left <= x < left + (1 << scale)
  claim stepped_pixel(plan.packer, curves, is_dithered, x - left, x, y) == pixel_at(plan, x, y)

  sum_is_stepped(plan, left, scale, x, y, 0)
  sum_is_stepped(plan, left, scale, x, y, 1)
  sum_is_stepped(plan, left, scale, x, y, 2)
  packs_as_pixel(plan, x, y, sum_at(plan, x, y, 0), sum_at(plan, x, y, 1), sum_at(plan, x, y, 2))
}

// Whether lanes can measure every cell that holds a pixel of this run.
pub spec fn can_survey(gauge: Gauge, plan: Plan, x: Int, y: Coordinate, size: Int) -> Bool {
  gauge.suits(plan)
    and plan.field.shape is not :linear(_, _)
    and x + size <= max_coordinate + 1
    and every column in x - (1 << widest)..x + size + (1 << widest) { is_in_range(plan, column, y) }
}
