part of proved

spec fn change_by(painter: Painter, x: Int, y: Coordinate, before: u32, coverage: u8) -> Change {
  Change { before, coverage, after: painter.over(x, y, before, coverage) }
}

proof fn blend_keeps_rules(
  painter: Painter,
  stops: [Stop],
  display: Display,
  spread: Spread,
  x: Coordinate,
  y: Coordinate,
  before: u32,
  coverage: u8,
) {
  spec (plan, change) = (painter.prepared(), change_by(painter, x, y, before, coverage))

  require plan.is_for(stops, display, spread)
  require painter.has_opaque_stops() == stops.all(stop => stop.opacity == 255)

  claim keeps_blend_rules(stops, plan.field, display, spread, x, y, change)

  keeps_spare_bits(painter, x, y, before, coverage)
  if coverage == 255 and painter.has_opaque_stops() {
    pixel_shows_sums(plan, x, y)
    plan.layout.joins_apart(before, pixel_at(plan, x, y))
    pixel_keeps_rules(plan, stops, display, spread, x, y)
  } else {
    position = plan.field.position_at(x, y)
    lies_in_a_gap(position, stops, plan.field.length, spread, 0)
    prove every gap in 0..=stops.size {
      if is_in_gap(position, stops, plan.field.length, spread, gap) {
        blends_in_gap(display, spot_in(stops, plan.field, spread, position, gap), change)
          and (coverage > 0 or change.after == before)
      }
    } by {
      mix_keeps_rules(painter.judging(), plan, stops, display, spread, x, y, gap, change)
    }
  }
}

proof fn mix_keeps_rules(
  judge: Judge,
  plan: Plan,
  stops: [Stop],
  display: Display,
  spread: Spread,
  x: Coordinate,
  y: Coordinate,
  gap: Int,
  change: Change,
) {
  spec position = plan.field.position_at(x, y)

  require plan.is_for(stops, display, spread), 0 <= gap <= stops.size
  require is_in_gap(position, stops, plan.field.length, spread, gap)
  require change.after == blended_at(judge, plan, x, y, change.before, change.coverage)

  spec spot = spot_in(stops, plan.field, spread, position, gap)
  claim blends_in_gap(display, spot, change), change.coverage > 0 or change.after == change.before

  (segment, offset) = (segment_at(plan, x, y), offset_at(plan, x, y))
  plan.ramp.has_shades_of_gap(stops, plan.field.length, spread, display, position, gap)
  if 0 < gap < stops.size {
    plan.ramp.has_line_of_gap(stops, plan.field.length, spread, display, position, gap, 0, 0)
  }

  blend_shows_levels(judge, plan, x, y, change.before, change.coverage)
  is_idle =
    change.coverage == 0 or line(spot.from.opacity, spot.to.opacity, spot.along, spot.length) == 0
  prove every c in 0..3 {
    blends_channel(display, spot, change, c)
      and (not is_idle
        or plan.layout.unpack(change.after, c) == plan.layout.unpack(change.before, c))
  } by {
    level_is_true(judge, plan, x, y, c, change.before, change.coverage)
    channel_blends(segment, offset, display, spot, change, c)
  }

  if is_idle { plan.layout.is_all_there_is(change.before, change.after) }
}

// Whether an offset into a segment is this spot, going either way.
spec fn lies_at(segment: Segment, offset: Int, display: Display, spot: Spot) -> Bool {
  (from, to) = (spot.from.ink(display), spot.to.ink(display))
  (is_forward, is_mirrored) = (
    segment.first() == from and segment.last() == to,
    segment.first() == to and segment.last() == from,
  )
  0 <= offset < segment.length()
    and (identical(spot.from, spot.to) and is_forward and spot.along == 0 and spot.length == 1
      or spot.length == segment.length()
        and (is_forward and spot.along == offset
          or is_mirrored and spot.along == spot.length - offset))
}

proof fn channel_blends(
  segment: Segment,
  offset: Int,
  display: Display,
  spot: Spot,
  change: Change,
  c: Channel,
) {
  spec (under, level) =
    (layout_of(display).unpack(change.before, c), layout_of(display).unpack(change.after, c))
  spec (first, last) = (
    result_of(segment.first(), c, change.coverage, under),
    result_of(segment.last(), c, change.coverage, under),
  )

  require lies_at(segment, offset, display, spot)
  require size_of(parts * level * segment.length() - line(first, last, offset, segment.length()))
    <= fine * most_error * segment.length()

  claim blends_channel(display, spot, change, c)
  claim change.coverage > 0
      and line(spot.from.opacity, spot.to.opacity, spot.along, spot.length) != 0
    or level == under

  (near, away) = (
    result_of(spot.from.ink(display), c, change.coverage, under),
    result_of(spot.to.ink(display), c, change.coverage, under),
  )
  (from, to) = (
    true_result(spot.from, display, c, change.coverage, under),
    true_result(spot.to, display, c, change.coverage, under),
  )

  // Both ends of the segment's line are all but those of the true one.
  result_is_true(spot.from, display, c, change.coverage, under)
  result_is_true(spot.to, display, c, change.coverage, under)
  line_is_the_spots(
    level,
    first,
    last,
    offset,
    segment.length(),
    near,
    away,
    spot.along,
    spot.length,
  )
  keeps_to_line(level, near, away, from, to, spot.along, spot.length)
  if change.coverage == 0
      or line(spot.from.opacity, spot.to.opacity, spot.along, spot.length) == 0 {
    clear_has_clear_end(spot.from.opacity, spot.to.opacity, spot.along, spot.length)
    whole_is_kept(level, under, from, to, spot.along, spot.length)
  }
}

proof fn line_is_the_spots(
  level: Int,
  first: Int,
  last: Int,
  offset: Int,
  size: Int,
  from: Int,
  to: Int,
  along: Int,
  length: Int,
) {
  require 0 < size,
    size_of(parts * level * size - line(first, last, offset, size)) <= fine * most_error * size
  require first == from and last == from and along == 0 and length == 1
    or length == size
      and (first == from and last == to and along == offset
        or first == to and last == from and along == size - offset)
  claim size_of(parts * level * length - line(from, to, along, length))
    <= fine * most_error * length
}

proof fn clear_has_clear_end(from: Int, to: Int, along: Int, length: Int) {
  require 0 <= from, 0 <= to, 0 <= along <= length
  claim line(from, to, along, length) != 0
    or (along == 0 or to == 0) and (along == length or from == 0)
}

// Rounding a stop's color times its opacity loses next to nothing.
proof fn result_is_true(stop: Stop, display: Display, c: Channel, coverage: u8, under: Int) {
  claim 0
    <= true_result(stop, display, c, coverage, under)
      - result_of(stop.ink(display), c, coverage, under)
    <= fine
}

proof fn keeps_to_line(
  level: Int,
  near: Int,
  away: Int,
  from: Int,
  to: Int,
  along: Int,
  length: Int,
) {
  require 0 <= along <= length, 0 < length, 0 <= from - near <= fine, 0 <= to - away <= fine
  require size_of(parts * level * length - line(near, away, along, length))
    <= fine * most_error * length
  claim size_of(parts * level * length - line(from, to, along, length)) < parts * length
  claim min(from, to) - parts < level * parts < max(from, to) + parts

  line_is_between(from, to, along, length)
}

proof fn whole_is_kept(level: Int, under: Int, from: Int, to: Int, along: Int, length: Int) {
  require along == 0 or to == under * parts, along == length or from == under * parts
  require 0 < length,
    size_of(parts * level * length - line(from, to, along, length)) < parts * length
  claim level == under
}

proof fn keeps_spare_bits(
  painter: Painter,
  x: Coordinate,
  y: Coordinate,
  pixel: u32,
  coverage: u8,
) {
  claim painter.over(x, y, pixel, coverage) >> painter.pixel_bits() == pixel >> painter.pixel_bits()

  (plan, after) = (painter.prepared(), painter.over(x, y, pixel, coverage))
  pixel_shows_sums(plan, x, y)
  plan.layout.joins_apart(pixel, pixel_at(plan, x, y))
  blend_shows_levels(painter.judging(), plan, x, y, pixel, coverage)
  plan.layout.stays_narrow(after, pixel, 32)
}
