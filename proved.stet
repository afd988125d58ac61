// The rules in NOTES.md, in terms of a user's own stops, and proved of the calls that a user makes.

part proved_blends, proved_packed, proofs/proved, proofs/proved_blends, proofs/proved_packed

import ./blend { Coverage }
import ./blended { blend_shows_levels, blended_at, level_is_true, most_error }
import ./display {
  Channel, Display, exact_is_whole, layout_of, level_bits, one_level, shade_of, shows_exactly,
}
import ./geometry { Coordinate, Field, Geometry, is_paintable, max_coordinate }
import ./gradient { Painter, PixelOrder }
import ./judge { Judge }
import ./linear { level_is_on_line, cell_error, is_near }
import ./mix { fine, line, line_is_between, result_of }
import ./numbers { size_of }
import ./packed { PackedBits, Packing }
import ./pixel {
  is_painted, level_at, offset_at, pixel_at, pixel_shows_sums, segment_at, sum_at, sum_is_between,
}
import ./ramp {
  Length, Position, Segment, Spread, Stop, are_in_order, far, folded, gap_end, gap_start, is_in_gap,
  place_of,
}
import ./span { Pixel, Plan }

// Rule 1. Two runs of a row agree wherever they overlap, whatever they held before.
pub fn fill_two_runs<P: Pixel>(
  painter: Painter,
  y: Coordinate,
  x: Coordinate,
  edit run: [P],
  other_x: Coordinate,
  edit other: [P],
) {
  require painter.pixel_bits() <= P.bits
  require x + run.size <= max_coordinate + 1, other_x + other.size <= max_coordinate + 1
  claim if painter.has_exact_ratios() {
    every column in max(x, other_x)..min(x + run.size, other_x + other.size) {
      identical(run[column - x], other[column - other_x])
    }
  }

  painter.fill(x, y, edit run)
  painter.fill(other_x, y, edit other)
}

// A narrow pixel loses no bits, so what's proved of u32 pixels holds for the others. These calls
// also have `fill` proved for each type, which a generic function only is if something uses it.
pub fn fill_each_type(
  painter: Painter,
  x: Coordinate,
  y: Coordinate,
  edit narrow: [u8],
  edit middle: [u16],
  edit wide: [u32],
) {
  require narrow.size == wide.size, middle.size == wide.size, x + wide.size <= max_coordinate + 1
  claim if painter.has_exact_ratios() {
    every k in 0..wide.size {
      (painter.pixel_bits() > 8 or narrow[k] == wide[k])
        and (painter.pixel_bits() > 16 or middle[k] == wide[k])
    }
  }

  painter.fill(x, y, edit wide)
  if painter.pixel_bits() <= 16 { painter.fill(x, y, edit middle) }
  if painter.pixel_bits() <= 8 { painter.fill(x, y, edit narrow) }
  prove every k in 0..wide.size {
    pixel_at(painter.prepared(), x + k, y) < 1 << painter.pixel_bits()
  } by {
    pixel_shows_sums(painter.prepared(), x + k, y)
  }
}

// Rules 2, 3 and 5, for every pixel of any run.
pub fn prepare_and_fill(
  stops: [Stop],
  shape: Geometry,
  target: Display,
  spread: Spread,
  x: Coordinate,
  y: Coordinate,
  edit run: [u32],
) -> Painter {
  require x + run.size <= max_coordinate + 1
  claim if are_in_order(stops) and is_paintable(shape) { succeeds }
  claim if succeeds { result.field().follows(shape) }
  claim if succeeds and result.has_exact_ratios() {
    every k in 0..run.size {
      keeps_rules(stops, result.field(), target, spread, x + k, y, run[k])
    }
  }

  painter = Painter(stops, shape, target, spread)
  painter.fill(x, y, edit run)
  prove every k in 0..run.size {
    keeps_rules(
      stops,
      painter.field(),
      target,
      spread,
      x + k,
      y,
      pixel_at(painter.prepared(), x + k, y),
    )
  } by {
    pixel_keeps_rules(painter.prepared(), stops, target, spread, x + k, y)
  }

  painter
}

// A pixel's center lies in a gap between two stops, or before the first or after the last. Two
// stops at one position have an empty gap, so a pixel is on one side of them or the other.
spec fn keeps_rules(
  stops: [Stop],
  field: Field,
  display: Display,
  spread: Spread,
  x: Coordinate,
  y: Coordinate,
  pixel: u32,
) -> Bool {
  opaque
  position = field.position_at(x, y)
  are_in_order(stops)
    and pixel < 1 << layout_of(display).bits
    and (any gap in 0..=stops.size { is_in_gap(position, stops, field.length, spread, gap) })
    and every gap in 0..=stops.size {
      if is_in_gap(position, stops, field.length, spread, gap) {
        keeps_rules_in_gap(stops, field, display, spread, position, gap, pixel)
      }
    }
}

spec fn keeps_rules_in_gap(
  stops: [Stop],
  field: Field,
  display: Display,
  spread: Spread,
  position: Int,
  gap: Int,
  pixel: u32,
) -> Bool {
  require are_in_order(stops), 0 <= gap <= stops.size

  every c in 0..3 {
    level = layout_of(display).unpack(pixel, c)
    is_between_stops(stops, display, gap, c, level)
      and has_no_speckle(stops, display, gap, c, level)
      and (field.shape is not :linear(_, _)
        or is_next_to_true_level(stops, field, display, spread, position, gap, c, level))
  }
}

spec fn stop_before(stops: [Stop], gap: Int) -> Stop {
  require stops.size > 0, 0 <= gap <= stops.size

  stops[max(gap - 1, 0)]
}

spec fn stop_after(stops: [Stop], gap: Int) -> Stop {
  require stops.size > 0, 0 <= gap <= stops.size

  stops[min(gap, stops.size - 1)]
}

// Rule 2. A channel is no further out than the whole levels around those of its own two stops, so
// it takes nothing from a stop beyond an edge.
spec fn is_between_stops(
  stops: [Stop],
  display: Display,
  gap: Int,
  c: Channel,
  level: Int,
) -> Bool {
  require stops.size > 0, 0 <= gap <= stops.size

  (from, to) = (stop_before(stops, gap).shade(display)[c], stop_after(stops, gap).shade(display)[c])
  min(from, to) - one_level < level * one_level < max(from, to) + one_level
}

// Rule 3. If the display shows both stops' values by one level, that's the pixel's level. For
// translucent stops, rule 2 says as much.
spec fn has_no_speckle(stops: [Stop], display: Display, gap: Int, c: Channel, level: Int) -> Bool {
  require stops.size > 0, 0 <= gap <= stops.size

  every exact in 0..256 {
    if is_shown_by(stop_before(stops, gap), display, c, exact)
        and is_shown_by(stop_after(stops, gap), display, c, exact) {
      level == exact
    }
  }
}

spec fn is_shown_by(stop: Stop, display: Display, c: Channel, level: Int) -> Bool {
  stop.opacity == 255 and shows_exactly(display, stop.color, c, level)
}

// Rule 5. A channel is less than one level from the straight line between its two stops.
spec fn is_next_to_true_level(
  stops: [Stop],
  field: Field,
  display: Display,
  spread: Spread,
  position: Int,
  gap: Int,
  c: Channel,
  level: Int,
) -> Bool {
  require are_in_order(stops), 0 <= gap <= stops.size

  (from, to) = (stop_before(stops, gap).shade(display)[c], stop_after(stops, gap).shade(display)[c])
  (start, end) = (gap_start(stops, field.length, 0, gap), gap_end(stops, field.length, 0, gap))
  along = place_of(position, field.length, spread) - start
  from == to
    or size_of((level * one_level - from) * (end - start) - (to - from) * along)
      < one_level * (end - start)
}
