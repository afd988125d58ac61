// Paints radial and sweeping gradients, in the same cells as span.stet but many at a time.

import hint
import masks { Lane16 }
import ./block { block_width }
import ./cell { Scale, narrowest, widest }
import ./dither { lane_thresholds }
import ./gauge { Gauge, range, rank_of }
import ./geometry { Coordinate, Reach, max_coordinate, subpixels }
import ./lanes { lane_count, lanes, pick, prefetch, prefetch_ahead, store }
import ./short
import ./span { Pixel, Plan }
import ./survey { Cells, Parabolas, no_parabolas }

pub fn paint<P: Pixel>(gauge: Gauge, plan: Plan, x: Coordinate, y: Coordinate, edit run: [P]) {
  require x + run.size <= max_coordinate + 1

  // The run's cells may stick out of it.
  (across, down) = (plan.field.across(x), plan.field.down(y))
  far = max(-across, across + (run.size - 1) * subpixels)
  (reach, beyond) = (far * far + down * down, far + block_width * subpixels)
  if beyond * beyond + down * down > range * range {
    plan.paint(x, y, edit run)
  } else if run.size <= 64 and reach < gauge.least_step_from[0] {
    measure_all(gauge, plan, x, y, edit run)
  } else if (x & 15) + run.size <= short.window {
    short.paint(gauge, plan, x, y, edit run)
  } else {
    prefetch(run)

    // No cell in the run has a wider scale than this.
    var most = narrowest
    for i in 1..gauge.least_step_from.size { most += Int(gauge.least_step_from[i] <= reach) }
    var done: Size = 0
    while done < run.size {
      at = x + done
      if run.size - done > (if most == widest { 2 } else { 4 }) * block_width {
        end = min(run.size, done + 15 * block_width - (at & (block_width - 1)))
        paint_widest_cells(gauge, plan, at, y, edit run[done..end])
        done = end
      } else {
        end = min(run.size, done + block_width - (at & ((1 << most) - 1)))
        block.paint(gauge, plan, most, at, y, edit run[done..end])
        done = end
      }
    }
  }
}

// This is for runs so near the center that no cell can be stepped.
simd fn measure_all<P: Pixel>(
  gauge: Gauge,
  plan: Plan,
  x: Coordinate,
  y: Coordinate,
  edit run: [P],
) {
  hint.no_inline()

  size = min(run.size, lane_count)
  (across, down) = (plan.field.lanes_across(x, 1), plan.field.down(y))
  pixels = gauge.measure(across, down)
  sums = gauge.dither(
    pixels.levels,
    pixels.segments,
    gauge.dither_ranks(across, down),
    lane_thresholds(x, y, true),
  )
  store(plan.packer.pack(sums), edit run[..size])
  if run.size > size { measure_all(gauge, plan, x + size, y, edit run[size..]) }
}

// Tries up to 15 cells of 128 pixels at once, which is all that most of a large gradient needs.
simd fn paint_widest_cells<P: Pixel>(
  gauge: Gauge,
  plan: Plan,
  x: Coordinate,
  y: Coordinate,
  edit run: [P],
) {
  require (x & (block_width - 1)) + run.size <= 15 * block_width

  hint.no_inline()

  (left, down) = (x & -block_width, plan.field.down(y))
  (edges, middles) = gauge.measure_two(
    plan.field.lanes_across(left, block_width),
    plan.field.lanes_across(left + block_width / 2, block_width),
    down,
  )
  (next, scales) = (lanes(k => u32(k + 1)), lanes(_ => u32(widest)))
  cells = Cells {
    middle: middles,
    first: edges.positions,
    last: pick(edges.positions, next),
    scales,
    least: widest,
    most: widest,
  }

  marks = cells.keep_steppable(gauge, down, scales)
  var curves = [no_parabolas; 3]
  for c in 0..3 {
    curves[c] = Parabolas(edges.levels[c], middles.levels[c], pick(edges.levels[c], next), scales)
  }

  var done: Size = 0
  for cell in 0..15 {
    (at, end) = (x + done, min(run.size, left + (cell + 1) * block_width - x))
    for i in 0..block_width by 512 / P.bits { prefetch_ahead(run, done + i) }
    if marks[cell] == 0 {
      block.paint(gauge, plan, widest, at, y, edit run[done..end])
    } else {
      step(gauge, plan, curves, cell, Int(middles.segments[cell] & 15), at, y, edit run[done..end])
    }

    if end == run.size { return }
    done = end
  }
}

// Paints part of one of those cells, by its differences.
inline fn step<P: Pixel>(
  gauge: Gauge,
  plan: Plan,
  curves: [Parabolas; 3],
  cell: Lane16,
  segment: Lane16,
  x: Coordinate,
  y: Coordinate,
  edit run: [P],
) {
  i = lanes(k => u32(x & (block_width - 1)) +% u32(k))
  rank = rank_of(plan.field.across(x).abs(), plan.field.down(y))
  var levels = [lanes(_ => 0); 3]
  var differences = [lanes(_ => 0); 3]
  var second_differences = [lanes(_ => 0); 3]
  for c in 0..3 {
    (start, slope, bend) = (curves[c].starts[cell], curves[c].slopes[cell], curves[c].bends[cell])
    added = lane_thresholds(x, y, rank >= gauge.dither_from[c][segment])
    bent = lanes(k => i[k] *% bend)
    levels[c] = lanes(k => start +% added[k] +% i[k] *% (slope +% bent[k]))
    differences[c] = lanes(k => 16 *% slope +% 256 *% bend +% 32 *% bent[k])
    second_differences[c] = lanes(_ => 512 *% bend)
  }

  packer = plan.packer
  var done: Size = 0
  while run.size - done > lane_count {
    store(packer.pack(levels), edit run[done..done + lane_count])
    for c in 0..3 {
      levels[c] = lanes(k => levels[c][k] +% differences[c][k])
      differences[c] = lanes(k => differences[c][k] +% second_differences[c][k])
    }

    done += lane_count
  }

  store(packer.pack(levels), edit run[done..])
}
