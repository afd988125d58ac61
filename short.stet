// Paints a short run of a radial or sweeping gradient, from one measurement of all the cells that
// could hold it.
//
// It looks at 32 columns, which are two cells of 16. Lanes 0 to 3 hold the middles of their halves,
// lanes 4 and 5 hold their own, and lanes 6 to 11 hold those of the wider cells around each. Every
// cell's ends are among those points, or else are multiples of 128, which lanes 12 to 14 hold.

import masks
import ./dither { lane_thresholds }
import ./cell { narrowest, widest }
import ./gauge { Gauge }
import ./geometry { Coordinate, subpixels }
import ./lanes { Lanes, lane_count, lanes, pick, store }
import ./span { Pixel, Plan }
import ./survey { Cells, Parabolas, no_parabolas }

pub const window = 32

const scales: Lanes = [3, 3, 3, 3, 4, 4, 5, 5, 6, 6, 7, 7, 7, 7, 7, 7]
const parents: Lanes = [4, 4, 5, 5, 6, 7, 8, 9, 10, 11, 10, 11, 12, 13, 14, 15]

// Each lane's point, in subpixels from the window's start, and the lanes that hold its cell's ends.
data Points { across: Lanes, firsts: Lanes, lasts: Lanes }

// For each place that a window can start at in a cell of 128.
const layouts: [Points; 8] = all_layouts()

fn all_layouts() -> [Points; 8] {
  var all = [points_from(0); 8]
  for i, edit points in all { points = points_from(16 * i) }
  all
}

fn points_from(start: Int) -> Points {
  var columns = List.filled_by(12, k => {
    (inside, width) =
      (if k < 4 { start + 8 * k } else { start + 16 * (k % 2) }, 1 << Int(scales[k]))
    inside.round_down(width) + width / 2
  })

  columns.extend([0, 128, 256, 0])
  Points {
    across: lanes(k => u32.wrap((columns[k] - start) * subpixels)),
    firsts: lanes(k => end_of(columns, k, -1)),
    lasts: lanes(k => end_of(columns, k, 1)),
  }
}

fn end_of(columns: [Int], lane: Int, side: Int) -> u32 {
  if lane >= 12 { return 0 }
  u32(
    columns.find(columns[lane] + side * (1 << (Int(scales[lane]) - 1))) else panic("it has a lane")
  )
}

// The window starts at the multiple of 16 that's at or before x.
pub simd fn paint<P: Pixel>(gauge: Gauge, plan: Plan, x: Coordinate, y: Coordinate, edit run: [P]) {
  require (x & 15) + run.size <= window

  (layout, left, down) = (layouts[(x >> 4) & 7], plan.field.across(x & -16), plan.field.down(y))
  points = gauge.measure(lanes(k => u32.wrap(left) +% layout.across[k]), down)
  (first, last) = (pick(points.positions, layout.firsts), pick(points.positions, layout.lasts))
  cells = Cells { middle: points, first, last, scales, least: narrowest, most: widest }

  // A mark has a cell's lane in 4 bits, and then its width less one. So the widest is the largest.
  var marks =
    cells.keep_steppable(gauge, down, lanes(k => (((u32(1) << Int(scales[k])) - 1) << 4) | u32(k)))
  var ancestors = parents
  for _ in 0..3 {
    theirs = pick(marks, ancestors)
    (marks, ancestors) = (lanes(k => max(marks[k], theirs[k])), pick(ancestors, ancestors))
  }

  var curves = [no_parabolas; 3]
  for c in 0..3 {
    levels = points.levels[c]
    curves[c] = Parabolas(pick(levels, layout.firsts), levels, pick(levels, layout.lasts), scales)
  }

  size = min(run.size, lane_count)
  found = Found { marks, segments: points.segments, curves }
  found.paint(gauge, plan, x, x & 15, y, edit run[..size])
  if run.size > lane_count {
    found.paint(gauge, plan, x + lane_count, (x & 15) + lane_count, y, edit run[lane_count..])
  }
}

// Lanes 0 to 3 of the marks have the widest cell that can be stepped for each 8 columns, or else 0.
data Found { marks: Lanes, segments: Lanes, curves: [Parabolas; 3] }

// Paints up to 16 pixels, which start `inset` columns into the window.
inline fn Found.paint<P: Pixel>(
  self,
  gauge: Gauge,
  plan: Plan,
  x: Coordinate,
  inset: Int,
  y: Coordinate,
  edit run: [P],
) {
  require run.size <= lane_count

  marks = pick(@marks, lanes(k => (u32(inset) +% u32(k)) >> 3))
  i = lanes(k => (u32.wrap(x) +% u32(k)) & (marks[k] >> 4))
  var segments = pick(@segments, marks), levels = [lanes(_ => 0); 3]
  for c in 0..3 {
    curve = @curves[c]
    (start, slope, bend) =
      (pick(curve.starts, marks), pick(curve.slopes, marks), pick(curve.bends, marks))
    levels[c] = lanes(k => start[k] +% i[k] *% (slope[k] +% i[k] *% bend[k]))
  }

  (across, down) = (plan.field.lanes_across(x, 1), plan.field.down(y))
  if Int(masks.bitmask_x16(k => marks[k] == 0)).trailing_zeros() < run.size {
    pixels = gauge.measure(across, down)
    segments = pixels.segments
    for c in 0..3 {
      levels[c] = lanes(k => if marks[k] == 0 { pixels.levels[c][k] } else { levels[c][k] })
    }
  }

  sums =
    gauge.dither(levels, segments, gauge.dither_ranks(across, down), lane_thresholds(x, y, true))
  store(plan.packer.pack(sums), edit run)
}
