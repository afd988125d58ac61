// Paints radial and sweeping gradients, in the same cells as span.stet but many at a time.

part proofs/curved

import masks { Lane16 }
import ./block { block_width }
import ./cell { Cell, Parabola, Scale, narrowest, widest }
import ./display { channels }
import ./dither { lane_thresholds, threshold_at }
import ./gauge {
  Gauge, Sample, has_exact_ratios, has_short_sides, is_in_range, range, rank_at, rank_of,
}
import ./geometry { Coordinate, Reach, max_coordinate, subpixels }
import ./lanes {
  Lanes, Packer, added_lanes, lane_count, lanes, pick, prefetch, prefetch_ahead, store,
}
import ./numbers { size_of, wrapped }
import ./pixel {
  Left, cell_is_uniform, is_dithered_at, is_painted, is_settled, left_of, none_wider, parabola_of,
  pieces_join, pixel_at,
}
import ./ramp { Stretch }
import ./short
import ./span { Pixel, Plan }
import ./survey {
  Cells, Parabolas, can_survey, is_fitted, keeps, keeps_rightly, lane_parabola, no_parabolas,
  parabola_fits_lanes, settled_is_chosen, settles_down, stepped_pixel, stepped_pixel_is_right,
}

// A short run is likely to lie inside one cell of this scale or more.
const wide = 6

// A block measures twice to survey its cells, which is wasted where none can be stepped. That's a
// large share of a run that takes four measurements or fewer, so such a run skips the survey.
const longest_measured_run = 4 * lane_count

// Lanes measure 16 edges at once, and those have one fewer cells between them.
const cells_at_once = lane_count - 1

// Every way gives the same pixels, so the choice between them is only about speed.
pub fn paint<P: Pixel>(gauge: Gauge, plan: Plan, x: Coordinate, y: Coordinate, edit run: [P]) {
  require x + run.size <= max_coordinate + 1
  proved require gauge.suits(plan), plan.field.shape is not :linear(_, _)
  claim if has_exact_ratios(plan) { is_painted(plan, x, y, run) }
  claim terminates

  // The run's cells may stick out of it.
  (across, down) = (plan.field.across(x), plan.field.down(y))
  far = max(-across, across + (run.size - 1) * subpixels)
  (reach, beyond) = (far * far + down * down, far + block_width * subpixels)
  if beyond * beyond + down * down > range * range {
    plan.paint(x, y, edit run)
    return
  }

  proof is_all_in_range(plan, x, y, run.size, beyond)
  if run.size <= longest_measured_run and reach < gauge.least_step_from[0] {
    proof run_settles(gauge, plan, x, y, run.size, far, narrowest - 1)
    paint_near_center(gauge, plan, x, y, edit run)
  } else if short.fits(x, run.size) {
    proof run_settles(gauge, plan, x, y, run.size, far, gauge.widest_at(reach))
    paint_short(gauge, plan, reach, x, y, edit run)
  } else {
    proof run_settles(gauge, plan, x, y, run.size, far, gauge.widest_at(reach))
    paint_long(gauge, plan, reach, x, y, edit run)
  }
}

// Paints a run that's so near the center that no cell can be stepped.
inline fn paint_near_center<P: Pixel>(
  gauge: Gauge,
  plan: Plan,
  x: Coordinate,
  y: Coordinate,
  edit run: [P],
) {
  proved require can_survey(gauge, plan, x, y, run.size),
    is_all_settled(plan, x, y, run.size, narrowest - 1)
  claim if has_exact_ratios(plan) { is_painted(plan, x, y, run) }
  claim terminates

  var done: Size = 0
  while done < run.size {
    invariant done <= run.size, if has_exact_ratios(plan) { is_painted(plan, x, y, run[..done]) }

    end = min(done + lane_count, run.size)
    measure_each(gauge, plan, x + done, y, edit run[done..end])
    done = end
  }
}

// Paints a run that fits short.stet's window. `reach` is that of its farther end.
inline fn paint_short<P: Pixel>(
  gauge: Gauge,
  plan: Plan,
  reach: Reach,
  x: Coordinate,
  y: Coordinate,
  edit run: [P],
) {
  proved require short.fits(x, run.size), can_survey(gauge, plan, x, y, run.size)
  proved require is_all_settled(plan, x, y, run.size, gauge.widest_at(reach))
  claim if has_exact_ratios(plan) { is_painted(plan, x, y, run) }
  claim terminates

  if reach < gauge.least_step_from[wide - narrowest]
      or not paint_in_wide_cell(plan, gauge.widest_at(reach), x, y, edit run) {
    short.paint(gauge, plan, x, y, edit run)
  }
}

// Paints any other run, by the widest cells while enough of it is left, and then by blocks.
inline fn paint_long<P: Pixel>(
  gauge: Gauge,
  plan: Plan,
  reach: Reach,
  x: Coordinate,
  y: Coordinate,
  edit run: [P],
) {
  proved require can_survey(gauge, plan, x, y, run.size)
  proved require is_all_settled(plan, x, y, run.size, gauge.widest_at(reach))
  claim if has_exact_ratios(plan) { is_painted(plan, x, y, run) }
  claim terminates

  prefetch(run)
  most = gauge.widest_at(reach)
  var done: Size = 0
  while done < run.size {
    invariant done <= run.size, if has_exact_ratios(plan) { is_painted(plan, x, y, run[..done]) }
    decreases run.size - done

    at = x + done
    if is_worth_trying_widest(run.size - done, most) {
      end = min(run.size, done + cells_at_once * block_width - (at & (block_width - 1)))
      paint_widest_cells(gauge, plan, at, y, edit run[done..end])
      done = end
    } else {
      end = min(run.size, done + block_width - (at & ((1 << most) - 1)))
      block.paint(gauge, plan, most, at, y, edit run[done..end])
      done = end
    }
  }
}

// Trying the widest cells takes as much measuring as one block does, and each cell that fails is
// still painted as a block. So it only pays if a few blocks are left. If `most` rules those cells
// out, only flat segments can have them, which is less likely, and so it takes twice as many.
inline fn is_worth_trying_widest(pixels_left: Size, most: Scale) -> Bool {
  blocks_to_pay = if most == widest { 2 } else { 4 }
  pixels_left > blocks_to_pay * block_width
}

simd fn measure_each<P: Pixel>(
  gauge: Gauge,
  plan: Plan,
  x: Coordinate,
  y: Coordinate,
  edit run: [P],
) {
  require run.size <= lane_count
  proved require can_survey(gauge, plan, x, y, run.size),
    is_all_settled(plan, x, y, run.size, narrowest - 1)
  claim if has_exact_ratios(plan) { is_painted(plan, x, y, run) }

  (across, down) = (plan.field.lanes_across(x, 1), plan.field.down(y))
  pixels = gauge.measure(across, down)
  sums = gauge.dither(
    pixels.levels,
    pixels.segments,
    gauge.dither_ranks(across, down),
    lane_thresholds(:fill, x, y, true),
  )
  prove every k in 0..run.size {
    not has_exact_ratios(plan)
      or plan.packer.packed(sums[0][k], sums[1][k], sums[2][k]) == pixel_at(plan, x + k, y)
  } by {
    pixels.gives_pixel(gauge, plan, k, x + k, y, sums)
  }

  store(plan.packer.pack(sums), edit run)
}

// Paints the run if it lies in one wide cell that can be stepped, and says whether it did. That
// takes so few points that it's quicker to measure them one at a time.
simd fn paint_in_wide_cell<P: Pixel>(
  plan: Plan,
  most: Scale,
  x: Coordinate,
  y: Coordinate,
  edit run: [P],
) -> Bool {
  proved require is_all_settled(plan, x, y, run.size, most)
  claim if result { is_painted(plan, x, y, run) }
  claim terminates

  left = x & -(1 << most)
  prove left == left_of(x, most) by { cases most }
  if x + run.size > left + (1 << most) { return false }
  var cell = Cell {
    left,
    scale: most,
    first: plan.field.position(left, y),
    last: plan.field.position(left + (1 << most), y),
  }

  loop {
    invariant plan.field.has_cell(cell, y),
      cell.left == left_of(x, cell.scale),
      x + run.size <= cell.left + (1 << cell.scale)
    decreases cell.scale

    middle = plan.field.position(cell.middle(), y)
    (index, offset) = plan.ramp.place(cell.first)
    segment = plan.ramp.segments[index]
    start = cell.first - offset
    stretch = Stretch { index, start, end: start + segment.length() }
    proof plan.ramp.stretch_starts(cell.first)
    if plan.can_step(cell, middle, stretch, y) {
      proof plan.points_lie_in(cell, middle, stretch, y)
      proof cell_is_uniform(plan, cell.left, cell.scale, x, y)
      (first, last) = (segment.fraction(offset), segment.fraction(cell.last - start))
      halfway = segment.fraction(middle - start)
      curves = channels(c => {
        Parabola(
          segment.level(c, first),
          segment.level(c, halfway),
          segment.level(c, last),
          cell.scale,
        )
      })

      prove every c in 0..3 { curves[c] == parabola_of(plan, cell.left, cell.scale, y, c) }

      reach = plan.field.reach(x, y)
      is_dithered = channels(c => reach >= plan.styles[index].dither_from[c])
      step(plan.packer, curves, is_dithered, x - cell.left, x, y, edit run)
      proof if run.size > 0 {
        settled_is_chosen(plan, x, cell.scale, y)
        stepped_is_painted(plan, cell.left, cell.scale, x, y, curves, is_dithered, run)
      }

      return true
    }

    if cell.scale < wide or x < cell.middle() < x + run.size { return false }
    proof if run.size > 0 { settles_down(plan, x, y, cell.scale, cell.scale - 1) }
    cell = cell.half_with(x, middle)
    prove cell.left == left_of(x, cell.scale)
  }
}

// Tries up to 15 cells of 128 pixels at once, which is all that most of a large gradient needs.
simd fn paint_widest_cells<P: Pixel>(
  gauge: Gauge,
  plan: Plan,
  x: Coordinate,
  y: Coordinate,
  edit run: [P],
) {
  require (x & (block_width - 1)) + run.size <= cells_at_once * block_width
  proved require run.size > 0, can_survey(gauge, plan, x, y, run.size)
  claim if has_exact_ratios(plan) { is_painted(plan, x, y, run) }
  claim terminates

  (left, down) = (x & -block_width, plan.field.down(y))
  (edges, middles) = gauge.measure_two(
    plan.field.lanes_across(left, block_width),
    plan.field.lanes_across(left + block_width / 2, block_width),
    down,
  )
  (next, scales) = (lanes(k => u32(k + 1)), lanes(_ => u32(widest)))
  cells = Cells {
    middle: middles,
    first: edges.positions,
    last: pick(edges.positions, next),
    scales,
    least: widest,
    most: widest,
  }

  marks = cells.keep_steppable(gauge, down, scales)
  var curves = [no_parabolas; 3]
  for c in 0..3 {
    invariant every b in 0..c {
      every k in 0..cells_at_once {
        curves[b].lane(k) == lane_parabola(
          edges.levels[b][k],
          middles.levels[b][k],
          edges.levels[b][k + 1],
          u32(widest),
        )
      }
    }

    curves[c] = Parabolas(edges.levels[c], middles.levels[c], pick(edges.levels[c], next), scales)
  }

  prove left == x - (x & (block_width - 1)), left % block_width == 0
  var done: Size = 0
  for cell in 0..cells_at_once {
    invariant done < run.size, done == max(left + cell * block_width - x, 0)

    (at, end) = (x + done, min(run.size, left + (cell + 1) * block_width - x))
    prefetch_ahead(run, done, block_width)
    if marks[cell] == 0 {
      prove every column in at..x + end { none_wider(plan, column, widest, y) }

      block.paint(gauge, plan, widest, at, y, edit run[done..end])
    } else {
      parabolas = channels(c => {
        Parabola {
          start: curves[c].starts[cell],
          slope: curves[c].slopes[cell],
          bend: curves[c].bends[cell],
        }
      })

      proof has_short_sides(plan, at, y)
      rank = rank_of(plan.field.across(at).abs(), down)
      segment: Lane16 = Int(middles.segments[cell])
      is_dithered = channels(c => rank >= gauge.dither_from[c][segment])
      step(plan.packer, parabolas, is_dithered, at & (block_width - 1), at, y, edit run[done..end])
      proof if has_exact_ratios(plan) {
        widest_cell_is_fitted(
          gauge, plan, left, y, edges, middles, marks, curves, cell, at, parabolas, is_dithered,
        )
        stepped_is_painted(
          plan,
          left + cell * block_width,
          widest,
          at,
          y,
          parabolas,
          is_dithered,
          run[done..end],
        )
      }
    }

    proof if has_exact_ratios(plan) { pieces_join(plan, x, y, run, done, end) }
    if end == run.size { return }
    done = end
  }
}

// Paints part of a cell by its differences, from column x, which is `inset` columns into it.
inline fn step<P: Pixel>(
  packer: Packer,
  curves: [Parabola; 3],
  is_dithered: [Bool; 3],
  inset: Int,
  x: Coordinate,
  y: Coordinate,
  edit run: [P],
) {
  proved require 0 <= inset < block_width
  claim is_stepped(packer, curves, is_dithered, inset, x, y, run)

  i = lanes(k => u32(inset) +% u32(k))
  var levels = [lanes(_ => 0); 3]
  var differences = [lanes(_ => 0); 3]
  var second_differences = [lanes(_ => 0); 3]
  for c in 0..3 {
    invariant every b in 0..c {
      is_in_step(curves[b], is_dithered[b], inset, x, y, levels[b], differences[b])
    }

    invariant every b in 0..c {
      every k in 0..lane_count { second_differences[b][k] == 512 *% curves[b].bend }
    }

    (start, slope, bend) = (curves[c].start, curves[c].slope, curves[c].bend)
    added = lane_thresholds(:fill, x, y, is_dithered[c])
    bent = lanes(k => i[k] *% bend)
    levels[c] = lanes(k => start +% added[k] +% i[k] *% (slope +% bent[k]))
    differences[c] = lanes(k => 16 *% slope +% 256 *% bend +% 32 *% bent[k])
    second_differences[c] = lanes(_ => 512 *% bend)
    prove every k in 0..lane_count {
      levels[c][k] == curves[c].value(inset + k) +% added[k]
        and differences[c][k] == curves[c].gain(inset + k, lane_count)
    } by {
      starts_in_step(curves[c], i[k], added[k])
    }
  }

  var done: Size = 0
  while run.size - done > lane_count {
    invariant done <= run.size, is_stepped(packer, curves, is_dithered, inset, x, y, run[..done])
    invariant every c in 0..3 {
      is_in_step(curves[c], is_dithered[c], inset + done, x + done, y, levels[c], differences[c])
    }

    store(packer.pack(levels), edit run[done..done + lane_count])
    spec (levels_before, differences_before) = (levels, differences)
    levels = added_lanes(levels, differences)
    differences = added_lanes(differences, second_differences)
    prove every c in 0..3 {
      is_in_step(
        curves[c],
        is_dithered[c],
        inset + done + lane_count,
        x + done + lane_count,
        y,
        levels[c],
        differences[c],
      )
    } by {
      stays_in_step(
        curves[c],
        is_dithered[c],
        inset + done,
        x + done,
        y,
        levels_before[c],
        differences_before[c],
        levels[c],
        differences[c],
      )
    }

    done += lane_count
  }

  store(packer.pack(levels), edit run[done..])
}
