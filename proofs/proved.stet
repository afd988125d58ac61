part of proved

proof fn pixel_keeps_rules(
  plan: Plan,
  stops: [Stop],
  display: Display,
  spread: Spread,
  x: Coordinate,
  y: Coordinate,
) {
  require plan.is_for(stops, display, spread)
  claim keeps_rules(stops, plan.field, display, spread, x, y, pixel_at(plan, x, y))

  position = plan.field.position_at(x, y)
  pixel_shows_sums(plan, x, y)
  lies_in_a_gap(position, stops, plan.field.length, spread, 0)
  prove every gap in 0..=stops.size {
    if is_in_gap(position, stops, plan.field.length, spread, gap) {
      keeps_rules_in_gap(stops, plan.field, display, spread, position, gap, pixel_at(plan, x, y))
    }
  } by {
    channel_keeps_rules(plan, stops, display, spread, x, y, gap, 0)
    channel_keeps_rules(plan, stops, display, spread, x, y, gap, 1)
    channel_keeps_rules(plan, stops, display, spread, x, y, gap, 2)
  }
}

proof fn lies_in_a_gap(
  position: Position,
  stops: [Stop],
  length: Length,
  spread: Spread,
  first: Int,
) {
  require are_in_order(stops), 0 <= first <= stops.size
  require gap_start(stops, length, -far, first) <= folded(position, length, spread)
  decreases stops.size - first
  claim any gap in 0..=stops.size { is_in_gap(position, stops, length, spread, gap) }

  if not is_in_gap(position, stops, length, spread, first) {
    lies_in_a_gap(position, stops, length, spread, first + 1)
  }
}

proof fn channel_keeps_rules(
  plan: Plan,
  stops: [Stop],
  display: Display,
  spread: Spread,
  x: Coordinate,
  y: Coordinate,
  gap: Int,
  c: Channel,
) {
  spec (position, level) = (plan.field.position_at(x, y), Int(sum_at(plan, x, y, c) >> level_bits))

  require plan.is_for(stops, display, spread),
    0 <= gap <= stops.size,
    is_in_gap(position, stops, plan.field.length, spread, gap)

  claim is_between_stops(stops, display, gap, c, level),
    has_no_speckle(stops, display, gap, c, level)
  claim plan.field.shape is not :linear(_, _)
    or is_next_to_true_level(stops, plan.field, display, spread, position, gap, c, level)

  plan.ramp.has_shades_of_gap(stops, plan.field.length, spread, display, position, gap)
  sum_is_between(plan, x, y, c)
  prove every exact in 0..256 {
    if is_shown_by(stop_before(stops, gap), display, c, exact)
        and is_shown_by(stop_after(stops, gap), display, c, exact) {
      level == exact
    }
  } by {
    exact_is_whole(display, stop_before(stops, gap).color, c, exact)
    exact_is_whole(display, stop_after(stops, gap).color, c, exact)
  }

  if plan.field.shape is :linear(axis_x, axis_y) {
    (segment, offset) = (segment_at(plan, x, y), offset_at(plan, x, y))
    level_is_on_line(plan, axis_x, axis_y, x, y, c)
    rounds_to_neighbor(segment, c, offset, level_at(plan, x, y, c), level)
    if 0 < gap < stops.size {
      plan.ramp.has_line_of_gap(
        stops,
        plan.field.length,
        spread,
        display,
        position,
        gap,
        c,
        level * one_level,
      )
    }
  }
}

// No threshold is so near to 0 or 1 that a level's small error could carry it past a neighbor.
proof fn rounds_to_neighbor(segment: Segment, c: Channel, offset: Int, level: Int, whole: Int) {
  require is_near(segment, c, offset, level, 100 * cell_error)
  require size_of(whole * one_level - level) <= one_level - one_level / 128
  claim size_of(segment.error(c, offset, whole * one_level)) < one_level * segment.length()

  mul_monotonic(whole * one_level - level, one_level - one_level / 128, segment.length())
  mul_monotonic(level - whole * one_level, one_level - one_level / 128, segment.length())
}
