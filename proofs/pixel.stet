part of pixel

// Every pixel of a cell that can be stepped lies in one stretch, and is dithered alike.
pub proof fn cell_is_uniform(plan: Plan, left: Left, scale: Scale, x: Column, y: Coordinate) {
  require steps(plan, left, scale, y), left <= x <= left + (1 << scale)
  claim index_at(plan, x, y) == index_at(plan, left, y)
  claim offset_at(plan, x, y) - offset_at(plan, left, y)
    == plan.field.position_at(x, y) - plan.field.position_at(left, y)
  claim every c in 0..3 {
    is_dithered_at(plan, x, y, c) == is_dithered_at(plan, left, y, c)
  }

  (first, right) = (plan.field.position_at(left, y), left + (1 << scale))
  start = first - plan.ramp.offset_at(first)
  plan.ramp.stretch_starts(first)
  plan.field.stays_between(start, start + segment_at(plan, left, y).length(), left, x, right, y)
  plan.ramp.lies_in(start, index_at(plan, left, y), plan.field.position_at(x, y))
  plan.field.reach_is_between(left, x, right, y)
  plan.field.reach_is_between(left, left, right, y)
}

pub proof fn measured_is_close(plan: Plan, x: Column, y: Coordinate, c: Channel) {
  spec segment = segment_at(plan, x, y)
  claim 0 <= offset_at(plan, x, y) < segment.length()
  claim segment.least(c) <= measured_at(plan, x, y, c) <= segment.most(c)
  claim -5 * segment.length()
    <= 2 * segment.error(c, offset_at(plan, x, y), measured_at(plan, x, y, c))
    <= 3 * segment.length()

  segment.level_is_close(c, offset_at(plan, x, y))
}

// The levels at a cell's ends and middle have their control point in the segment, as the positions
// do.
proof fn control_is_between(segment: Segment, c: Channel, first: Int, middle: Int, last: Int) {
  require 0 <= first < segment.length(),
    0 <= middle < segment.length(),
    0 <= last < segment.length()
  require 0 <= 4 * middle - first - last <= 2 * segment.length()

  spec twice =
    4 * segment.level_at(c, middle) - segment.level_at(c, first) - segment.level_at(c, last)
  claim 2 * segment.least(c) - 32 <= twice <= 2 * segment.most(c) + 32

  segment.level_is_close(c, first)
  segment.level_is_close(c, middle)
  segment.level_is_close(c, last)
  (change, length) = (segment.to[c] - segment.from[c], segment.length())
  share_is_between(change, length, 4 * middle - first - last, twice - 2 * segment.from[c])
}

proof fn share_is_between(change: Int, length: Int, place: Int, share: Int) {
  require 0 < length, 0 <= place <= 2 * length
  require -16 * length <= share * length - change * place <= 16 * length
  claim 2 * min(change, 0) - 32 <= share <= 2 * max(change, 0) + 32
}

pub proof fn points_are_in_range(plan: Plan, left: Left, scale: Scale, y: Coordinate, c: Channel) {
  require steps(plan, left, scale, y)

  spec (middle, right) = (left + (1 << (scale - 1)), left + (1 << scale))
  spec (first, halfway, last) =
    (measured_at(plan, left, y, c), measured_at(plan, middle, y, c), measured_at(plan, right, y, c))
  spec segment = segment_at(plan, left, y)
  spec (least, most) = (segment.least(c), segment.most(c))
  claim least <= first <= most, least <= halfway <= most, least <= last <= most
  claim 2 * least - 32 <= 4 * halfway - first - last <= 2 * most + 32

  cell_is_uniform(plan, left, scale, middle, y)
  cell_is_uniform(plan, left, scale, right, y)
  measured_is_close(plan, left, y, c)
  measured_is_close(plan, middle, y, c)
  measured_is_close(plan, right, y, c)

  control_is_between(
    segment,
    c,
    offset_at(plan, left, y),
    offset_at(plan, middle, y),
    offset_at(plan, right, y),
  )
}

proof fn stepped_is_between(
  plan: Plan,
  left: Left,
  scale: Scale,
  y: Coordinate,
  c: Channel,
  i: Int,
) {
  require steps(plan, left, scale, y), 0 <= i < 1 << scale

  spec segment = segment_at(plan, left, y)
  spec level = stepped_at(plan, left, scale, y, c, i)
  claim segment.least(c) - overshoot <= level <= segment.most(c) + overshoot
  claim if segment.from[c] == segment.to[c] { level == segment.from[c] }

  (middle, right) = (left + (1 << (scale - 1)), left + (1 << scale))
  points_are_in_range(plan, left, scale, y, c)
  (first, halfway, last) =
    (measured_at(plan, left, y, c), measured_at(plan, middle, y, c), measured_at(plan, right, y, c))
  curve_stays_between(segment.least(c), segment.most(c), first, halfway, last, scale, i)
}

pub proof fn flat_curve_is_level(level: Int, scale: Scale, i: Int) {
  claim curve_at(level, level, level, scale, i) == level
}

// Whether no cell around column x that's wider than this scale can be stepped.
pub spec fn none_wider(plan: Plan, x: Int, scale: Int, y: Coordinate) -> Bool {
  opaque
  -max_coordinate - 256 <= x <= max_coordinate + 256
    and (scale >= 7 or not steps(plan, left_of(x, 7), 7, y))
    and (scale >= 6 or not steps(plan, left_of(x, 6), 6, y))
    and (scale >= 5 or not steps(plan, left_of(x, 5), 5, y))
    and (scale >= 4 or not steps(plan, left_of(x, 4), 4, y))
    and (scale >= 3 or not steps(plan, left_of(x, 3), 3, y))
}

// Columns that share a cell share all the wider ones too.
pub proof fn share_wider_cells(x: Int, other: Int, scale: Scale) {
  require left_of(x, scale) == left_of(other, scale)
  claim scale > 7 or left_of(x, 7) == left_of(other, 7)
  claim scale > 6 or left_of(x, 6) == left_of(other, 6)
  claim scale > 5 or left_of(x, 5) == left_of(other, 5)
  claim scale > 4 or left_of(x, 4) == left_of(other, 4)
}

pub proof fn is_in_cell(left: Int, scale: Scale, x: Int) {
  require left_of(left, scale) == left, left <= x < left + (1 << scale)
  claim left_of(x, scale) == left
}

pub proof fn none_wider_in_cell(plan: Plan, left: Left, scale: Scale, x: Int, y: Coordinate) {
  require left_of(left, scale) == left,
    left <= x < left + (1 << scale),
    none_wider(plan, left, scale, y)
  require -max_coordinate - 256 <= x <= max_coordinate + 256
  claim none_wider(plan, x, scale, y)
  claim steps(plan, left, scale, y) or none_wider(plan, x, scale - 1, y)

  share_wider_cells(x, left, scale)
}

// A level strays beyond its own segment's by no more than a parabola's rounding, and a constant one
// doesn't stray at all.
pub proof fn level_is_between(plan: Plan, x: Coordinate, y: Coordinate, c: Channel) {
  spec segment = segment_at(plan, x, y)
  claim segment.least(c) - overshoot <= level_at(plan, x, y, c) <= segment.most(c) + overshoot
  claim if segment.from[c] == segment.to[c] { level_at(plan, x, y, c) == segment.from[c] }

  if scale_at(plan, x, y) is some(scale) {
    cell_is_uniform(plan, left_of(x, scale), scale, x, y)
    stepped_is_between(plan, left_of(x, scale), scale, y, c, x - left_of(x, scale))
  } else {
    measured_is_close(plan, x, y, c)
  }
}

pub proof fn scale_steps(plan: Plan, x: Coordinate, y: Coordinate, scale: Scale) {
  claim (scale_at(plan, x, y) == scale)
    == (steps(plan, left_of(x, scale), scale, y) and none_wider(plan, x, scale, y))
}

// So a sum never wraps, and its whole part is between the levels around its segment's two.
pub proof fn sum_is_between(plan: Plan, x: Coordinate, y: Coordinate, c: Channel) {
  spec segment = segment_at(plan, x, y)
  claim sum_at(plan, x, y, c)
    == level_at(plan, x, y, c) + threshold_at(:fill, x, y, is_dithered_at(plan, x, y, c))
  claim segment.least(c) < sum_at(plan, x, y, c) < segment.most(c) + one_level
  claim sum_at(plan, x, y, c) >> level_bits <= plan.layout.top(c)

  level_is_between(plan, x, y, c)
}

// No channel spills into another, or beyond the display's bits.
pub proof fn pixel_shows_sums(plan: Plan, x: Coordinate, y: Coordinate) {
  claim every c in 0..3 {
    plan.layout.unpack(pixel_at(plan, x, y), c) == sum_at(plan, x, y, c) >> level_bits
  }

  claim pixel_at(plan, x, y) < 1 << plan.layout.bits

  sum_is_between(plan, x, y, 0)
  sum_is_between(plan, x, y, 1)
  sum_is_between(plan, x, y, 2)
  plan.layout.packs_apart(
    sum_at(plan, x, y, 0) >> level_bits,
    sum_at(plan, x, y, 1) >> level_bits,
    sum_at(plan, x, y, 2) >> level_bits,
  )
}

pub spec fn is_flat_at(plan: Plan, x: Column, y: Coordinate) -> Bool {
  segment_at(plan, x, y).from == segment_at(plan, x, y).to
}

// Whether no cell around column x that's wider than this scale makes any difference to its pixel.
pub spec fn is_settled(plan: Plan, x: Coordinate, scale: Int, y: Coordinate) -> Bool {
  none_wider(plan, x, scale, y) or is_flat_at(plan, x, y)
}

// Whether stepping this cell gives its pixels. A flat segment looks the same in any cells.
pub spec fn is_chosen(plan: Plan, left: Left, scale: Scale, y: Coordinate) -> Bool {
  left_of(left, scale) == left
    and steps(plan, left, scale, y)
    and (none_wider(plan, left, scale, y) or is_flat_at(plan, left, y))
}

pub spec fn parabola_of(
  plan: Plan,
  left: Left,
  scale: Scale,
  y: Coordinate,
  c: Channel,
) -> Parabola {
  opaque
  (first, last) = (measured_at(plan, left, y, c), measured_at(plan, left + (1 << scale), y, c))
  halfway = measured_at(plan, left + (1 << (scale - 1)), y, c)
  Parabola {
    start: wrapped(first),
    slope: wrapped(slope_of(first, halfway, last, scale)),
    bend: wrapped(bend_of(first, halfway, last, scale)),
  }
}

pub proof fn sum_is_stepped(
  plan: Plan,
  left: Left,
  scale: Scale,
  x: Coordinate,
  y: Coordinate,
  c: Channel,
) {
  require is_chosen(plan, left, scale, y), left <= x < left + (1 << scale)
  claim sum_at(plan, x, y, c)
    == parabola_of(plan, left, scale, y, c).value(x - left)
      +% threshold_at(:fill, x, y, is_dithered_at(plan, left, y, c))

  cell_is_uniform(plan, left, scale, x, y)
  prove level_at(plan, x, y, c) == stepped_at(plan, left, scale, y, c, x - left) by {
    if is_flat_at(plan, left, y) {
      level_is_between(plan, x, y, c)
      stepped_is_between(plan, left, scale, y, c, x - left)
    } else {
      is_in_cell(left, scale, x)
      none_wider_in_cell(plan, left, scale, x, y)
      scale_steps(plan, x, y, scale)
    }
  }

  parabola_of(plan, left, scale, y, c).is_curve(
    measured_at(plan, left, y, c),
    measured_at(plan, left + (1 << (scale - 1)), y, c),
    measured_at(plan, left + (1 << scale), y, c),
    scale,
    x - left,
  )
}

pub proof fn sum_is_measured(plan: Plan, x: Coordinate, y: Coordinate, c: Channel) {
  require none_wider(plan, x, narrowest - 1, y) or is_flat_at(plan, x, y)
  claim sum_at(plan, x, y, c)
    == measured_at(plan, x, y, c) + threshold_at(:fill, x, y, is_dithered_at(plan, x, y, c))

  sum_is_between(plan, x, y, c)
  if is_flat_at(plan, x, y) { level_is_between(plan, x, y, c) }
}

// When a cell ends, the wider cells around the next are among those that were around it.
pub proof fn none_wider_in_next(plan: Plan, left: Left, scale: Scale, next: Scale, y: Coordinate) {
  spec right = left + (1 << scale)

  require left_of(left, scale) == left, none_wider(plan, left, scale, y), right <= max_coordinate
  require is_widest_from(right, next)

  claim none_wider(plan, right, next, y)

  cases scale, next
}

// Whether this is the scale of the widest cell that starts at a column.
pub spec fn is_widest_from(left: Int, scale: Scale) -> Bool {
  left_of(left, scale) == left and (scale == widest or left_of(left, scale + 1) != left)
}

// Painting one piece after another paints the whole.
pub proof fn pieces_join<P: Pixel>(
  plan: Plan,
  x: Int,
  y: Coordinate,
  run: [P],
  cut: Int,
  end: Int,
) {
  require 0 <= cut <= end <= run.size
  require is_painted(plan, x, y, run[..cut]), is_painted(plan, x + cut, y, run[cut..end])
  claim is_painted(plan, x, y, run[..end])
}

pub proof fn packs_as_pixel(
  plan: Plan,
  x: Coordinate,
  y: Coordinate,
  red: u32,
  green: u32,
  blue: u32,
) {
  require red >> level_bits == sum_at(plan, x, y, 0) >> level_bits
  require green >> level_bits == sum_at(plan, x, y, 1) >> level_bits
  require blue >> level_bits == sum_at(plan, x, y, 2) >> level_bits
  claim plan.packer.packed(red, green, blue) == pixel_at(plan, x, y)

  sum_is_between(plan, x, y, 1)
  packs_as_layout(plan.layout, red, green, blue)
}

// Outside a sweep, a channel is dithered all through its segment, or nowhere in it.
pub proof fn dither_is_by_segment(plan: Plan, x: Column, y: Coordinate, c: Channel) {
  require plan.field.shape is not :sweep(_, _)
  claim is_dithered_at(plan, x, y, c) == (plan.styles[index_at(plan, x, y)].dither_from[c] == 0)
}
