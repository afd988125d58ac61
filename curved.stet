// Paints radial and sweeping gradients, in the same cells as span.stet but many at a time.

import ./block { block_width }
import ./cell { Cell, Parabola, Scale, narrowest, widest }
import ./display { channels }
import ./dither { lane_thresholds }
import ./gauge { Gauge, range, rank_of }
import ./geometry { Coordinate, max_coordinate, subpixels }
import ./lanes { Packer, lane_count, lanes, pick, prefetch, prefetch_ahead, store }
import ./ramp { Stretch }
import ./short
import ./span { Pixel, Plan }
import ./survey { Cells, Parabolas, no_parabolas }

// A short run is likely to lie inside one cell of this scale or more.
const wide = 6

pub fn paint<P: Pixel>(gauge: Gauge, plan: Plan, x: Coordinate, y: Coordinate, edit run: [P]) {
  require x + run.size <= max_coordinate + 1

  // The run's cells may stick out of it.
  (across, down) = (plan.field.across(x), plan.field.down(y))
  far = max(-across, across + (run.size - 1) * subpixels)
  (reach, beyond) = (far * far + down * down, far + block_width * subpixels)
  if beyond * beyond + down * down > range * range {
    plan.paint(x, y, edit run)
  } else if run.size <= 64 and reach < gauge.least_step_from[0] {
    // It's so near the center that no cell can be stepped.
    for done in 0..run.size by lane_count {
      measure_each(gauge, plan, x + done, y, edit run[done..min(done + lane_count, run.size)])
    }
  } else if (x & 15) + run.size <= short.window {
    if reach < gauge.least_step_from[wide - narrowest]
        or not paint_in_wide_cell(plan, gauge.widest_at(reach), x, y, edit run) {
      short.paint(gauge, plan, x, y, edit run)
    }
  } else {
    prefetch(run)
    most = gauge.widest_at(reach)
    var done: Size = 0
    while done < run.size {
      at = x + done
      if run.size - done > (if most == widest { 2 } else { 4 }) * block_width {
        end = min(run.size, done + 15 * block_width - (at & (block_width - 1)))
        paint_widest_cells(gauge, plan, at, y, edit run[done..end])
        done = end
      } else {
        end = min(run.size, done + block_width - (at & ((1 << most) - 1)))
        block.paint(gauge, plan, most, at, y, edit run[done..end])
        done = end
      }
    }
  }
}

simd fn measure_each<P: Pixel>(
  gauge: Gauge,
  plan: Plan,
  x: Coordinate,
  y: Coordinate,
  edit run: [P],
) {
  require run.size <= lane_count

  (across, down) = (plan.field.lanes_across(x, 1), plan.field.down(y))
  pixels = gauge.measure(across, down)
  sums = gauge.dither(
    pixels.levels,
    pixels.segments,
    gauge.dither_ranks(across, down),
    lane_thresholds(x, y, true),
  )
  store(plan.packer.pack(sums), edit run)
}

// Paints the run if it lies in one wide cell that can be stepped, and says whether it did. That
// takes so few points that it's quicker to measure them one at a time.
simd fn paint_in_wide_cell<P: Pixel>(
  plan: Plan,
  most: Scale,
  x: Coordinate,
  y: Coordinate,
  edit run: [P],
) -> Bool {
  left = x & -(1 << most)
  if x + run.size > left + (1 << most) { return false }
  var cell = Cell {
    left,
    scale: most,
    first: plan.field.position(left, y),
    last: plan.field.position(left + (1 << most), y),
  }

  loop {
    middle = plan.field.position(cell.middle(), y)
    (index, offset) = plan.ramp.place(cell.first)
    segment = plan.ramp.segments[index]
    start = cell.first - offset
    if plan.can_step(cell, middle, Stretch { index, start, end: start + segment.length() }, y) {
      (first, last) = (segment.fraction(offset), segment.fraction(cell.last - start))
      halfway = segment.fraction(middle - start)
      curves = channels(c => {
        Parabola(
          segment.level(c, first),
          segment.level(c, halfway),
          segment.level(c, last),
          cell.scale,
        )
      })

      reach = plan.field.reach(x, y)
      is_dithered = channels(c => reach >= plan.styles[index].dither_from[c])
      step(plan.packer, curves, is_dithered, x - cell.left, x, y, edit run)
      return true
    }

    if cell.scale < wide or x < cell.middle() < x + run.size { return false }
    cell = cell.half_with(x, middle)
  }
}

// Tries up to 15 cells of 128 pixels at once, which is all that most of a large gradient needs.
simd fn paint_widest_cells<P: Pixel>(
  gauge: Gauge,
  plan: Plan,
  x: Coordinate,
  y: Coordinate,
  edit run: [P],
) {
  require (x & (block_width - 1)) + run.size <= 15 * block_width

  (left, down) = (x & -block_width, plan.field.down(y))
  (edges, middles) = gauge.measure_two(
    plan.field.lanes_across(left, block_width),
    plan.field.lanes_across(left + block_width / 2, block_width),
    down,
  )
  (next, scales) = (lanes(k => u32(k + 1)), lanes(_ => u32(widest)))
  cells = Cells {
    middle: middles,
    first: edges.positions,
    last: pick(edges.positions, next),
    scales,
    least: widest,
    most: widest,
  }

  marks = cells.keep_steppable(gauge, down, scales)
  var curves = [no_parabolas; 3]
  for c in 0..3 {
    curves[c] = Parabolas(edges.levels[c], middles.levels[c], pick(edges.levels[c], next), scales)
  }

  var done: Size = 0
  for cell in 0..15 {
    (at, end) = (x + done, min(run.size, left + (cell + 1) * block_width - x))
    for i in 0..block_width by 512 / P.bits { prefetch_ahead(run, done + i) }
    if marks[cell] == 0 {
      block.paint(gauge, plan, widest, at, y, edit run[done..end])
    } else {
      parabolas = channels(c => {
        Parabola {
          start: curves[c].starts[cell],
          slope: curves[c].slopes[cell],
          bend: curves[c].bends[cell],
        }
      })

      (rank, segment) = (rank_of(plan.field.across(at).abs(), down), Int(middles.segments[cell]))
      is_dithered = channels(c => rank >= gauge.dither_from[c][segment])
      step(plan.packer, parabolas, is_dithered, at & (block_width - 1), at, y, edit run[done..end])
    }

    if end == run.size { return }
    done = end
  }
}

// Paints part of a cell by its differences, from column x, which is `inset` columns into it.
inline fn step<P: Pixel>(
  packer: Packer,
  curves: [Parabola; 3],
  is_dithered: [Bool; 3],
  inset: Int,
  x: Coordinate,
  y: Coordinate,
  edit run: [P],
) {
  i = lanes(k => u32(inset) +% u32(k))
  var levels = [lanes(_ => 0); 3]
  var differences = [lanes(_ => 0); 3]
  var second_differences = [lanes(_ => 0); 3]
  for c in 0..3 {
    (start, slope, bend) = (curves[c].start, curves[c].slope, curves[c].bend)
    added = lane_thresholds(x, y, is_dithered[c])
    bent = lanes(k => i[k] *% bend)
    levels[c] = lanes(k => start +% added[k] +% i[k] *% (slope +% bent[k]))
    differences[c] = lanes(k => 16 *% slope +% 256 *% bend +% 32 *% bent[k])
    second_differences[c] = lanes(_ => 512 *% bend)
  }

  var done: Size = 0
  while run.size - done > lane_count {
    store(packer.pack(levels), edit run[done..done + lane_count])
    for c in 0..3 {
      levels[c] = lanes(k => levels[c][k] +% differences[c][k])
      differences[c] = lanes(k => differences[c][k] +% second_differences[c][k])
    }

    done += lane_count
  }

  store(packer.pack(levels), edit run[done..])
}
