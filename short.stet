// Paints a short run of a radial or sweeping gradient, from one measurement of all the cells that
// could hold it.
//
// It looks at 32 columns, which are two cells of 16. Lanes 0 to 3 hold the middles of their halves,
// lanes 4 and 5 hold their own, and lanes 6 to 11 hold those of the wider cells around each. Every
// cell's ends are among those points, or else are multiples of 128, which lanes 12 to 14 hold.

part proofs/short

import masks { Lane16 }
import ./angle { Offset }
import ./cell { Parabola, Scale, narrowest, widest }
import ./dither { lane_thresholds, threshold_at }
import ./gauge { Gauge, Sample, has_exact_ratios, index_in, is_in_range }
import ./geometry { Coordinate, max_coordinate, subpixels }
import ./lanes { Lanes, lane_count, lanes, pick, store }
import ./numbers { size_of, wrapped }
import ./pixel {
  Left, cell_is_uniform, index_at, is_dithered_at, is_painted, is_settled, left_of, packs_as_pixel,
  parabola_of, pixel_at, steps, sum_at, sum_is_measured, sum_is_stepped,
}
import ./span { Pixel, Plan }
import ./survey {
  Cells, Parabolas, can_survey, is_judged, keeps, keeps_rightly, lane_parabola, no_parabolas,
  parabola_fits_lanes, settled_is_chosen, settles_down,
}

const window = 32

// Whether a run lies in one window, which starts at the multiple of 16 that's at or before x.
pub inline fn fits(x: Coordinate, size: Size) -> Bool { (x & 15) + size <= window }

const scales: Lanes = [3, 3, 3, 3, 4, 4, 5, 5, 6, 6, 7, 7, 7, 7, 7, 7]
const parents: Lanes = [4, 4, 5, 5, 6, 7, 8, 9, 10, 11, 10, 11, 12, 13, 14, 15]

// Each lane's point, in subpixels from the window's start, and the lanes that hold its cell's ends.
data Points { across: Lanes, firsts: Lanes, lasts: Lanes }

// For each place that a window can start at in a cell of 128.
const layouts: [Points; 8] = all_layouts()

fn all_layouts() -> [Points; 8] {
  var all = [points_from(0); 8]
  for i, edit points in all { points = points_from(16 * i) }
  all
}

fn points_from(start: Int) -> Points {
  require 0 <= start < 128

  Points {
    across: lanes(k => u32.wrap((column_of(start, k) - start) * subpixels)),
    firsts: lanes(k => lane_at(start, Int(column_of(start, k)) - half_width(k))),
    lasts: lanes(k => lane_at(start, Int(column_of(start, k)) + half_width(k))),
  }
}

fn half_width(lane: Lane16) -> u8 { u8(1) << (Int(scales[lane]) - 1) }

fn column_of(start: Int, lane: Lane16) -> u16 {
  require 0 <= start < 128

  if lane >= 12 { return u16(128 * ((lane - 12) % 3)) }
  inside = u16(if lane < 4 { start + 8 * lane } else { start + 16 * (lane % 2) })
  half = u16(half_width(lane))
  (inside & (0 -% 2 * half)) | half
}

// Lanes 12 to 15 hold no cell, so their ends may have no lane.
fn lane_at(start: Int, column: Int) -> u32 {
  require 0 <= start < 128

  for lane in 0..lane_count {
    if column_of(start, lane) == column { return u32(lane) }
  }

  0
}

pub simd fn paint<P: Pixel>(gauge: Gauge, plan: Plan, x: Coordinate, y: Coordinate, edit run: [P]) {
  require fits(x, run.size)
  proved require x + run.size <= max_coordinate + 1
  claim if has_exact_ratios(plan) and can_survey(gauge, plan, x, y, run.size) {
    is_painted(plan, x, y, run)
  }

  (layout, left, down) = (layouts[(x >> 4) & 7], plan.field.across(x & -16), plan.field.down(y))
  points = gauge.measure(lanes(k => u32.wrap(left) +% layout.across[k]), down)
  (first, last) = (pick(points.positions, layout.firsts), pick(points.positions, layout.lasts))
  cells = Cells { middle: points, first, last, scales, least: narrowest, most: widest }

  // A mark has a cell's lane in 4 bits, and then its width less one. So the widest is the largest.
  var marks =
    cells.keep_steppable(gauge, down, lanes(k => (((u32(1) << Int(scales[k])) - 1) << 4) | u32(k)))
  spec own = marks
  prove every k in 0..lane_count {
    (((u32(1) << Int(scales[k])) - 1) << 4) | u32(k) == mark_for(k, scales[k])
  }

  marks = inherit(marks)

  var curves = [no_parabolas; 3]
  for c in 0..3 {
    invariant every b in 0..c {
      every k in 0..lane_count {
        curves[b].lane(k) == lane_parabola(
          points.levels[b][layout.firsts[k] & 15],
          points.levels[b][k],
          points.levels[b][layout.lasts[k] & 15],
          scales[k],
        )
      }
    }

    levels = points.levels[c]
    curves[c] = Parabolas(pick(levels, layout.firsts), levels, pick(levels, layout.lasts), scales)
  }

  size = min(run.size, lane_count)
  found = Found { marks, segments: points.segments, curves }
  prove every k in 0..lane_count {
    is_lane_surveyed(gauge, left, down, layout, points, own, curves, k)
  }

  prove x & -16 == x - (x & 15)
  spec is_covered = has_exact_ratios(plan) and can_survey(gauge, plan, x, y, run.size)
  prove if is_covered {
    every column in x..x + run.size {
      found.leads_to(gauge, plan, (column - (x & -16)) / 8, column, y)
    }
  } by {
    prove every column in x..x + run.size {
      found.leads_to(gauge, plan, (column - (x & -16)) / 8, column, y)
    } by {
      found.follows_survey(gauge, plan, x, y, points, own, column)
    }
  }

  found.paint(gauge, plan, x, x & 15, y, edit run[..size])
  if run.size > lane_count {
    found.paint(gauge, plan, x + lane_count, (x & 15) + lane_count, y, edit run[lane_count..])
  }
}

// Each cell takes the largest mark of itself and the cells around it.
inline fn inherit(own: Lanes) -> Lanes {
  claim every slot in 0..4 { is_widest_mark(own, slot, result[slot]) } by { cases slot }

  var marks = own, ancestors = parents
  for _ in 0..3 {
    theirs = pick(marks, ancestors)
    (marks, ancestors) = (lanes(k => max(marks[k], theirs[k])), pick(ancestors, ancestors))
  }

  marks
}

// Lanes 0 to 3 of the marks have the widest cell that can be stepped for each 8 columns, or else 0.
data Found { marks: Lanes, segments: Lanes, curves: [Parabolas; 3] }

// Paints up to 16 pixels, which start `inset` columns into the window.
inline fn Found.paint<P: Pixel>(
  self,
  gauge: Gauge,
  plan: Plan,
  x: Coordinate,
  inset: Int,
  y: Coordinate,
  edit run: [P],
) {
  require run.size <= lane_count, 0 <= inset < window
  claim if @covers(gauge, plan, x, inset, y, run.size) { is_painted(plan, x, y, run) }

  spec is_covered = @covers(gauge, plan, x, inset, y, run.size)
  marks = pick(@marks, lanes(k => (u32(inset) +% u32(k)) >> 3))
  i = lanes(k => (u32.wrap(x) +% u32(k)) & (marks[k] >> 4))
  var segments = pick(@segments, marks), levels = [lanes(_ => 0); 3]
  for c in 0..3 {
    invariant every b in 0..c {
      every k in 0..lane_count { levels[b][k] == @curves[b].lane(marks[k] & 15).value(i[k]) }
    }

    curve = @curves[c]
    (start, slope, bend) =
      (pick(curve.starts, marks), pick(curve.slopes, marks), pick(curve.bends, marks))
    levels[c] = lanes(k => start[k] +% i[k] *% (slope[k] +% i[k] *% bend[k]))
    prove every k in 0..lane_count { levels[c][k] == curve.lane(marks[k] & 15).value(i[k]) } by {
      curve_has_value(curve.lane(marks[k] & 15), i[k])
    }
  }

  prove if is_covered {
    every k in 0..run.size {
      if marks[k] == 0 {
        is_settled(plan, x + k, narrowest - 1, y)
      } else {
        has_levels(gauge, plan, segments, levels, k, x + k, y)
      }
    }
  } by {
    prove every k in 0..run.size {
      if marks[k] == 0 {
        is_settled(plan, x + k, narrowest - 1, y)
      } else {
        has_levels(gauge, plan, segments, levels, k, x + k, y)
      }
    } by {
      prove marks[k] == @marks[(inset + k) / 8], u32.wrap(x) +% u32(k) == u32.wrap(x + k)
    }
  }

  (across, down) = (plan.field.lanes_across(x, 1), plan.field.down(y))
  gaps = masks.bitmask_x16(k => marks[k] == 0)
  prove every k in 0..lane_count { k >= Int(gaps).trailing_zeros() or marks[k] != 0 }

  if Int(gaps).trailing_zeros() < run.size {
    spec stepped = levels
    pixels = gauge.measure(across, down)
    segments = pixels.segments
    for c in 0..3 {
      invariant every b in 0..3 {
        every k in 0..lane_count {
          levels[b][k] == if b < c and marks[k] == 0 { pixels.levels[b][k] } else { stepped[b][k] }
        }
      }

      levels[c] = lanes(k => if marks[k] == 0 { pixels.levels[c][k] } else { levels[c][k] })
    }

    prove every k in 0..run.size {
      not is_covered or has_levels(gauge, plan, segments, levels, k, x + k, y)
    } by {
      pixels.measures(gauge, plan, k, x + k, y)
      if marks[k] == 0 {
        sum_is_measured(plan, x + k, y, 0)
        sum_is_measured(plan, x + k, y, 1)
        sum_is_measured(plan, x + k, y, 2)
      }
    }
  }

  sums = gauge.dither(
    levels,
    segments,
    gauge.dither_ranks(across, down),
    lane_thresholds(:fill, x, y, true),
  )
  prove every k in 0..run.size {
    not is_covered
      or plan.packer.packed(sums[0][k], sums[1][k], sums[2][k]) == pixel_at(plan, x + k, y)
  } by {
    levels_give_pixel(gauge, plan, segments, levels, sums, k, x + k, y)
  }

  store(plan.packer.pack(sums), edit run)
}
