// The same for blends.

part of proved

// Rule 1. Two runs of a row agree wherever they held the same pixel and have the same coverage,
// whatever their other pixels are, and whichever way the coverage is given.
pub fn blend_two_runs<P: Pixel>(
  painter: Painter,
  y: Coordinate,
  x: Coordinate,
  edit run: [P],
  mask: [u8],
  other_x: Coordinate,
  edit other: [P],
  other_mask: [u8],
) {
  require painter.pixel_bits() <= P.bits, mask.size == run.size, other_mask.size == other.size
  require x + run.size <= max_coordinate + 1, other_x + other.size <= max_coordinate + 1
  claim if painter.is_proved() {
    every column in max(x, other_x)..min(x + run.size, other_x + other.size) {
      (k, j) = (column - x, column - other_x)
      if identical((old run)[k], (old other)[j]) and mask[k] == other_mask[j] {
        identical(run[k], other[j])
      }
    }
  }

  painter.blend_masked(x, y, edit run, mask)
  painter.blend_masked(other_x, y, edit other, other_mask)
}

// One coverage for a run is the same as that coverage for each pixel. So what's proved of masks
// holds for `blend` too.
pub fn blend_both_ways<P: Pixel>(
  painter: Painter,
  x: Coordinate,
  y: Coordinate,
  edit run: [P],
  coverage: u8,
  edit other: [P],
  mask: [u8],
) {
  require painter.pixel_bits() <= P.bits, x + run.size <= max_coordinate + 1
  require other.size == run.size, mask.size == run.size
  claim if painter.is_proved() {
    every k in 0..run.size {
      if identical((old run)[k], (old other)[k]) and mask[k] == coverage {
        identical(run[k], other[k])
      }
    }
  }

  painter.blend(x, y, edit run, coverage)
  painter.blend_masked(x, y, edit other, mask)
}

// A narrow pixel is blended just as a u32 with the same value is.
pub fn blend_each_type(
  painter: Painter,
  x: Coordinate,
  y: Coordinate,
  edit narrow: [u8],
  edit middle: [u16],
  edit wide: [u32],
  coverage: u8,
) {
  require narrow.size == wide.size, middle.size == wide.size, x + wide.size <= max_coordinate + 1
  claim if painter.is_proved() {
    every k in 0..wide.size {
      (painter.pixel_bits() > 8 or (old narrow)[k] != (old wide)[k] or narrow[k] == wide[k])
        and (painter.pixel_bits() > 16 or (old middle)[k] != (old wide)[k] or middle[k] == wide[k])
    }
  }

  painter.blend(x, y, edit wide, coverage)
  if painter.pixel_bits() <= 16 { painter.blend(x, y, edit middle, coverage) }
  if painter.pixel_bits() <= 8 { painter.blend(x, y, edit narrow, coverage) }
  prove every k in 0..wide.size {
    painter.over(x + k, y, (old wide)[k], coverage) >> painter.pixel_bits()
      == (old wide)[k] >> painter.pixel_bits()
  } by {
    keeps_spare_bits(painter, x + k, y, (old wide)[k], coverage)
  }
}

// These calls have the laws above, and both blends, proved for each type.
pub fn compare_each_type(
  painter: Painter,
  edit narrow: [u8; 2],
  edit middle: [u16; 2],
  edit wide: [u32; 2],
) {
  require painter.pixel_bits() <= 8

  blend_both_ways(painter, 0, 0, edit narrow[..1], 9, edit narrow[1..], [9])
  blend_both_ways(painter, 0, 0, edit middle[..1], 9, edit middle[1..], [9])
  blend_both_ways(painter, 0, 0, edit wide[..1], 9, edit wide[1..], [9])
  blend_two_runs(painter, 0, 0, edit wide[..1], [9], 0, edit wide[1..], [9])
}

// Rule 8.
pub fn fill_and_blend(
  stops: [Stop],
  shape: Geometry,
  target: Display,
  spread: Spread,
  x: Coordinate,
  y: Coordinate,
  edit filled: [u32],
  edit run: [u32],
  mask: [u8],
) -> Painter {
  require filled.size == run.size, mask.size == run.size, x + run.size <= max_coordinate + 1
  claim if succeeds and result.is_proved() and stops.all(stop => stop.opacity == 255) {
    every k in 0..run.size {
      if mask[k] == 255 { run[k] % (1 << layout_of(target).bits) == filled[k] }
    }
  }

  painter = Painter(stops, shape, target, spread)
  painter.fill(x, y, edit filled)
  painter.blend_masked(x, y, edit run, mask)
  prove every k in 0..run.size {
    (layout_of(target).spare_bits((old run)[k]) | pixel_at(painter.prepared(), x + k, y))
        % (1 << layout_of(target).bits)
      == pixel_at(painter.prepared(), x + k, y)
  } by {
    pixel_shows_sums(painter.prepared(), x + k, y)
    layout_of(target).joins_apart((old run)[k], pixel_at(painter.prepared(), x + k, y))
  }

  painter
}
