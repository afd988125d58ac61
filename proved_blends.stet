// The same for blends.

part of proved

// Rule 1. Two runs of a row agree wherever they held the same pixel and have the same coverage,
// whatever their other pixels are, and whichever way the coverage is given.
pub fn blend_two_runs<P: Pixel>(
  painter: Painter,
  y: Coordinate,
  x: Coordinate,
  edit run: [P],
  mask: [u8],
  other_x: Coordinate,
  edit other: [P],
  other_mask: [u8],
) {
  require painter.pixel_bits() <= P.bits, mask.size == run.size, other_mask.size == other.size
  require x + run.size <= max_coordinate + 1, other_x + other.size <= max_coordinate + 1
  claim if painter.has_exact_ratios() {
    every column in max(x, other_x)..min(x + run.size, other_x + other.size) {
      (k, j) = (column - x, column - other_x)
      if identical((old run)[k], (old other)[j]) and mask[k] == other_mask[j] {
        identical(run[k], other[j])
      }
    }
  }

  painter.blend_masked(x, y, edit run, mask)
  painter.blend_masked(other_x, y, edit other, other_mask)
}

// One coverage for a run is the same as that coverage for each pixel. So what's proved of masks
// holds for `blend` too.
pub fn blend_both_ways<P: Pixel>(
  painter: Painter,
  x: Coordinate,
  y: Coordinate,
  edit run: [P],
  coverage: u8,
  edit other: [P],
  mask: [u8],
) {
  require painter.pixel_bits() <= P.bits, x + run.size <= max_coordinate + 1
  require other.size == run.size, mask.size == run.size
  claim if painter.has_exact_ratios() {
    every k in 0..run.size {
      if identical((old run)[k], (old other)[k]) and mask[k] == coverage {
        identical(run[k], other[k])
      }
    }
  }

  painter.blend(x, y, edit run, coverage)
  painter.blend_masked(x, y, edit other, mask)
}

// A narrow pixel is blended just as a u32 with the same value is.
pub fn blend_each_type(
  painter: Painter,
  x: Coordinate,
  y: Coordinate,
  edit narrow: [u8],
  edit middle: [u16],
  edit wide: [u32],
  coverage: u8,
) {
  require narrow.size == wide.size, middle.size == wide.size, x + wide.size <= max_coordinate + 1
  claim if painter.has_exact_ratios() {
    every k in 0..wide.size {
      (painter.pixel_bits() > 8 or (old narrow)[k] != (old wide)[k] or narrow[k] == wide[k])
        and (painter.pixel_bits() > 16 or (old middle)[k] != (old wide)[k] or middle[k] == wide[k])
    }
  }

  painter.blend(x, y, edit wide, coverage)
  if painter.pixel_bits() <= 16 { painter.blend(x, y, edit middle, coverage) }
  if painter.pixel_bits() <= 8 { painter.blend(x, y, edit narrow, coverage) }
  prove every k in 0..wide.size {
    painter.over(x + k, y, (old wide)[k], coverage) >> painter.pixel_bits()
      == (old wide)[k] >> painter.pixel_bits()
  } by {
    keeps_spare_bits(painter, x + k, y, (old wide)[k], coverage)
  }
}

// These calls have the laws above, and both blends, proved for each type.
pub fn compare_each_type(
  painter: Painter,
  edit narrow: [u8; 2],
  edit middle: [u16; 2],
  edit wide: [u32; 2],
) {
  require painter.pixel_bits() <= 8

  blend_both_ways(painter, 0, 0, edit narrow[..1], 9, edit narrow[1..], [9])
  blend_both_ways(painter, 0, 0, edit middle[..1], 9, edit middle[1..], [9])
  blend_both_ways(painter, 0, 0, edit wide[..1], 9, edit wide[1..], [9])
  blend_two_runs(painter, 0, 0, edit wide[..1], [9], 0, edit wide[1..], [9])
}

// Rule 8.
pub fn fill_and_blend(
  stops: [Stop],
  shape: Geometry,
  target: Display,
  spread: Spread,
  x: Coordinate,
  y: Coordinate,
  edit filled: [u32],
  edit run: [u32],
  mask: [u8],
) -> Painter {
  require filled.size == run.size, mask.size == run.size, x + run.size <= max_coordinate + 1
  claim if succeeds and result.has_exact_ratios() and stops.all(stop => stop.opacity == 255) {
    every k in 0..run.size {
      if mask[k] == 255 { run[k] % (1 << layout_of(target).bits) == filled[k] }
    }
  }

  painter = Painter(stops, shape, target, spread)
  painter.fill(x, y, edit filled)
  painter.blend_masked(x, y, edit run, mask)
  prove every k in 0..run.size {
    (layout_of(target).spare_bits((old run)[k]) | pixel_at(painter.prepared(), x + k, y))
        % (1 << layout_of(target).bits)
      == pixel_at(painter.prepared(), x + k, y)
  } by {
    pixel_shows_sums(painter.prepared(), x + k, y)
    layout_of(target).joins_apart((old run)[k], pixel_at(painter.prepared(), x + k, y))
  }

  painter
}

// Rules 2, 3, 5 and 7, for every pixel of any run.
pub fn prepare_and_blend(
  stops: [Stop],
  shape: Geometry,
  target: Display,
  spread: Spread,
  x: Coordinate,
  y: Coordinate,
  edit run: [u32],
  mask: [u8],
) -> Painter {
  require x + run.size <= max_coordinate + 1, mask.size == run.size
  claim if are_in_order(stops) and is_paintable(shape) { succeeds }
  claim if succeeds { result.field().follows(shape) }
  claim if succeeds and result.has_exact_ratios() {
    every k in 0..run.size {
      keeps_blend_rules(stops, result.field(), target, spread, x + k, y, Change {
        before: (old run)[k],
        coverage: mask[k],
        after: run[k],
      })
    }
  }

  painter = Painter(stops, shape, target, spread)
  painter.blend_masked(x, y, edit run, mask)
  prove every k in 0..run.size {
    keeps_blend_rules(
      stops,
      painter.field(),
      target,
      spread,
      x + k,
      y,
      change_by(painter, x + k, y, (old run)[k], mask[k]),
    )
  } by {
    blend_keeps_rules(painter, stops, target, spread, x + k, y, (old run)[k], mask[k])
  }

  painter
}

// What a blend did to one pixel.
spec data Change { before: u32, coverage: u8, after: u32 }

// Its spare bits are kept. Under rule 8 it's a filled pixel, and keeps the rules as those do.
spec fn keeps_blend_rules(
  stops: [Stop],
  field: Field,
  display: Display,
  spread: Spread,
  x: Coordinate,
  y: Coordinate,
  change: Change,
) -> Bool {
  opaque
  (position, bits) = (field.position_at(x, y), layout_of(display).bits)
  are_in_order(stops)
    and change.after >> bits == change.before >> bits
    and (change.coverage > 0 or change.after == change.before)
    and if change.coverage == 255 and stops.all(stop => stop.opacity == 255) {
      keeps_rules(stops, field, display, spread, x, y, u32(change.after % (1 << bits)))
    } else {
      (any gap in 0..=stops.size { is_in_gap(position, stops, field.length, spread, gap) })
        and every gap in 0..=stops.size {
          if is_in_gap(position, stops, field.length, spread, gap) {
            blends_in_gap(display, spot_in(stops, field, spread, position, gap), change)
          }
        }
    }
}

// A place that's `along` positions from one stop, on the way to another that's `length` from it.
spec data Spot { from: Stop, to: Stop, along: Int, length: Int }

// Before the first stop or after the last, it's as if it were on that stop.
spec fn spot_in(stops: [Stop], field: Field, spread: Spread, position: Int, gap: Int) -> Spot {
  require are_in_order(stops), 0 <= gap <= stops.size

  (from, to) = (stop_before(stops, gap), stop_after(stops, gap))
  if gap == 0 or gap == stops.size { return Spot { from, to, along: 0, length: 1 } }
  (start, end) = (gap_start(stops, field.length, 0, gap), gap_end(stops, field.length, 0, gap))
  Spot { from, to, along: place_of(position, field.length, spread) - start, length: end - start }
}

// Rule 7, and the others for each channel.
spec fn blends_in_gap(display: Display, spot: Spot, change: Change) -> Bool {
  is_clear = spot.from.opacity * (spot.length - spot.along) + spot.to.opacity * spot.along == 0
  (not is_clear or change.after == change.before)
    and every c in 0..3 { blends_channel(display, spot, change, c) }
}

// A true result has this many parts in a level, which keeps it whole.
const parts = 255 * 255 * one_level

spec fn blends_channel(display: Display, spot: Spot, change: Change, c: Channel) -> Bool {
  (under, level) =
    (layout_of(display).unpack(change.before, c), layout_of(display).unpack(change.after, c))
  from = true_result(spot.from, display, c, change.coverage, under)
  to = true_result(spot.to, display, c, change.coverage, under)

  // Rule 2. It's no further out than the whole levels around the results of its own two stops.
  is_between = min(from, to) - parts < level * parts < max(from, to) + parts

  // Rule 3. If those are the same whole level, that's the pixel's level.
  is_clean = from != to or from % parts != 0 or level * parts == from

  // Rule 5. It's less than one level from the straight line between them.
  is_true =
    size_of((level * parts - from) * spot.length - (to - from) * spot.along) < parts * spot.length
  is_between and is_clean and is_true
}

// The stop's color times the strength, plus the old level times the rest.
spec fn true_result(stop: Stop, display: Display, c: Channel, coverage: Int, under: Int) -> Int {
  strength = stop.opacity * coverage
  shade_of(stop.color, display)[c] * strength + under * one_level * (255 * 255 - strength)
}
