// Paints radial and sweeping gradients, 16 pixels at a time, in the same cells as span.stet.

import hint
import masks
import ./angle { Offset }
import ./cell { narrowest, widest }
import ./dither { lane_thresholds }
import ./gauge { Gauge, Sample, range, ranks, scale_count }
import ./geometry { Coordinate, max_coordinate, subpixels }
import ./lanes { Lanes, Packer, lane_count, lanes, magnitude, pick, prefetch, store }
import ./span { Pixel, Plan }
import ./survey { Survey }

pub simd fn paint<P: Pixel>(gauge: Gauge, plan: Plan, x: Coordinate, y: Coordinate, edit run: [P]) {
  require x + run.size <= max_coordinate + 1

  prefetch(run)
  (across, down) = (plan.field.across(x), plan.field.down(y))
  far = max(-across, across + (run.size - 1) * subpixels)
  beyond = far + (subpixels << widest)
  if beyond * beyond + down * down > range * range {
    plan.paint(x, y, edit run)
    return
  }

  // No wider cell than this needs to be tried.
  var most = narrowest - 1
  for reach in gauge.least_step_from { most += Int(reach <= far * far + down * down) }
  row = Row { y, down, origin: plan.field.across(0), packer: plan.packer }
  if most < widest and run.size <= 512 {
    paint_narrow_cells(gauge, row, most, x, edit run)
  } else {
    paint_wide_cells(gauge, row, x, edit run)
  }
}

// `down` is how far the row is from the center, and `origin` is how far across column 0 is.
data Row { y: Coordinate, down: Offset, origin: Offset, packer: Packer }

// How far across 16 points are, which start at column x and are `spacing` pixels apart.
inline fn Row.points(self, x: Int, spacing: Int) -> Lanes {
  lanes(k => u32.wrap(@origin) +% u32.wrap(x) *% u32(subpixels) +% u32(k * spacing * subpixels))
}

// Finds the cells of 32 to 128 pixels, 256 pixels at a time, and leaves the gaps to narrower ones.
simd fn paint_wide_cells<P: Pixel>(gauge: Gauge, row: Row, x: Coordinate, edit run: [P]) {
  require x + run.size <= max_coordinate + 1

  hint.no_inline()

  end = x + run.size
  var left = x & -(1 << widest), at = x
  var points = gauge.measure(row.points(left, 16), row.down)
  while at < end {
    next = if end > left + 128 {
      gauge.measure(row.points(left + 256, 16), row.down)
    } else {
      points
    }

    survey = Survey(gauge, points, next, row.points(left, 16), row.down, 5, widest)
    stepped = masks.bitmask_x16(k => survey.choices[k] != 0)
    while at < min(end, left + 256) {
      lane = (at - left) >> 4
      choice = survey.choices[lane]
      if choice == 0 {
        stop = min(end, left + 16 * (((Int(stepped) | (1 << 16)) >> lane).trailing_zeros() + lane))
        paint_narrow_cells(gauge, row, 4, at, edit run[at - x..stop - x])
        at = stop
      } else {
        stop = min(end, (at | Int(choice >> 8)) + 1)
        step(gauge, row, survey, choice, at, edit run[at - x..stop - x])
        at = stop
      }
    }

    (points, left) = (next, left + 256)
  }
}

// Paints part of one cell, by its differences.
inline fn step<P: Pixel>(
  gauge: Gauge,
  row: Row,
  survey: Survey,
  choice: u32,
  x: Int,
  edit run: [P],
) {
  (cell, segment) = (Int(choice & 15), Int((choice >> 4) & 15))
  i = lanes(k => (u32.wrap(x) & (choice >> 8)) +% u32(k))
  rank = rank_of((row.origin + x * subpixels).abs(), row.down)
  var levels = [lanes(_ => 0); 3], differences = [lanes(_ => 0); 3], bends = [lanes(_ => 0); 3]
  for c in 0..3 {
    (start, slope, bend) = (survey.starts[c][cell], survey.slopes[c][cell], survey.bends[c][cell])
    added = lane_thresholds(x, row.y, rank >= gauge.dither_from[c][segment])
    bent = lanes(k => i[k] *% bend)
    levels[c] = lanes(k => start +% added[k] +% i[k] *% (slope +% bent[k]))
    differences[c] = lanes(k => 16 *% slope +% 256 *% bend +% 32 *% bent[k])
    bends[c] = lanes(_ => 512 *% bend)
  }

  var done: Size = 0
  while run.size - done > lane_count {
    store(row.packer.pack(levels), edit run[done..done + lane_count])
    for c in 0..3 {
      levels[c] = lanes(k => levels[c][k] +% differences[c][k])
      differences[c] = lanes(k => differences[c][k] +% bends[c][k])
    }

    done += lane_count
  }

  store(row.packer.pack(levels), edit run[done..])
}

inline fn rank_of(across: Int, down: Offset) -> u32 {
  u32(2 * (((across * across) >> 9) + ((down * down) >> 9)) + min(across, 1))
}

// Finds the cells of 8 to 2^most pixels, 64 pixels at a time, and measures the pixels in the gaps.
simd fn paint_narrow_cells<P: Pixel>(
  gauge: Gauge,
  row: Row,
  most: Int,
  x: Coordinate,
  edit run: [P],
) {
  require x + run.size <= max_coordinate + 1, 0 <= most < widest

  hint.no_inline()

  end = x + run.size
  if most < narrowest {
    var at = x
    while at < end {
      pixels = gauge.measure(row.points(at, 1), row.down)
      finish(
        gauge,
        row,
        pixels.levels,
        pixels.segments,
        at,
        edit run[at - x..min(at + lane_count, end) - x],
      )
      at += lane_count
    }

    return
  }

  var left = x & -(1 << most), at = x
  var points = gauge.measure(row.points(left, 4), row.down)
  while at < end {
    next = if end > left + 64 - (1 << most) {
      gauge.measure(row.points(left + 64, 4), row.down)
    } else {
      points
    }

    survey = Survey(gauge, points, next, row.points(left, 4), row.down, narrowest, most)
    stop = min(end, left + 64)
    while at < stop {
      size = min(stop - at, lane_count)
      paint_group(gauge, row, survey, left, at, edit run[at - x..at - x + size])
      at += size
    }

    (points, left) = (next, left + 64)
  }
}

// Paints up to 16 pixels of the 64 that were surveyed from column `left`.
inline fn paint_group<P: Pixel>(
  gauge: Gauge,
  row: Row,
  survey: Survey,
  left: Int,
  x: Int,
  edit run: [P],
) {
  require run.size <= lane_count

  columns = lanes(k => u32.wrap(x - left) +% u32(k))
  choices = pick(survey.choices, lanes(k => columns[k] >> 2))
  i = lanes(k => columns[k] & (choices[k] >> 8))
  var segments = lanes(k => choices[k] >> 4), levels = [lanes(_ => 0); 3]
  for c in 0..3 {
    (start, slope, bend) = (
      pick(survey.starts[c], choices),
      pick(survey.slopes[c], choices),
      pick(survey.bends[c], choices),
    )
    levels[c] = lanes(k => start[k] +% i[k] *% (slope[k] +% i[k] *% bend[k]))
  }

  if (Int(masks.bitmask_x16(k => choices[k] == 0)) & ((1 << run.size) - 1)) != 0 {
    pixels = gauge.measure(row.points(x, 1), row.down)
    segments = pixels.segments
    for c in 0..3 {
      levels[c] = lanes(k => if choices[k] == 0 { pixels.levels[c][k] } else { levels[c][k] })
    }
  }

  finish(gauge, row, levels, segments, x, edit run)
}

// Dithers, packs and stores up to 16 pixels.
inline fn finish<P: Pixel>(
  gauge: Gauge,
  row: Row,
  levels: [Lanes; 3],
  segments: Lanes,
  x: Int,
  edit run: [P],
) {
  require run.size <= lane_count

  // A radial segment's channel is dithered everywhere or nowhere.
  var rank = lanes(_ => 0)
  if gauge.shape is not :radial {
    across = row.points(x, 1)
    rank = ranks(lanes(k => magnitude(across[k])), row.down)
  }

  sums = gauge.dither(levels, segments, rank, lane_thresholds(x, row.y, true))
  store(row.packer.pack(sums), edit run)
}
