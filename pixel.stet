// Says what each pixel is, from its own column and row. Nothing here runs.
//
// Every painter claims to write these values, and the rules in NOTES.md are proved of them.

part proofs/pixel

import ./cell {
  Parabola, Scale, bend_of, curve_at, curve_stays_between, narrowest, overshoot, slope_of, widest,
}
import ./display { Channel, level_bits, one_level }
import ./dither { threshold_at }
import ./geometry { Column, Coordinate, max_coordinate }
import ./lanes { packs_as_layout }
import ./numbers { wrapped }
import ./ramp { Segment }
import ./span { Pixel, Plan }

// Whether a run holds the pixels of row y, from column x onward.
pub spec fn is_painted<P: Pixel>(plan: Plan, x: Int, y: Coordinate, run: [P]) -> Bool {
  every k in 0..run.size { identical(run[k], P.from_bits(pixel_at(plan, x + k, y))) }
}

pub spec fn pixel_at(plan: Plan, x: Int, y: Coordinate) -> u32 {
  opaque
  plan.layout.pack(
    sum_at(plan, x, y, 0) >> level_bits,
    sum_at(plan, x, y, 1) >> level_bits,
    sum_at(plan, x, y, 2) >> level_bits,
  )
}

// A channel's level with its threshold added. No pixel lies beyond the plane.
pub spec fn sum_at(plan: Plan, x: Int, y: Coordinate, c: Channel) -> u32 {
  opaque
  if not (-max_coordinate <= x <= max_coordinate) { return 0 }
  wrapped(level_at(plan, x, y, c) + threshold_at(:fill, x, y, is_dithered_at(plan, x, y, c)))
}

pub spec fn is_dithered_at(plan: Plan, x: Column, y: Coordinate, c: Channel) -> Bool {
  plan.field.reach_at(x, y) >= plan.styles[index_at(plan, x, y)].dither_from[c]
}

// A pixel lies on the parabola of the widest cell around it that can be stepped. If there's none,
// it's measured by itself.
pub spec fn level_at(plan: Plan, x: Coordinate, y: Coordinate, c: Channel) -> Int {
  opaque
  scale = scale_at(plan, x, y) else return measured_at(plan, x, y, c)
  stepped_at(plan, left_of(x, scale), scale, y, c, x - left_of(x, scale))
}

pub spec fn measured_at(plan: Plan, x: Column, y: Coordinate, c: Channel) -> Int {
  plan.ramp.level_at(c, plan.field.position_at(x, y))
}

// The level at a cell's i-th pixel.
pub spec fn stepped_at(
  plan: Plan,
  left: Left,
  scale: Scale,
  y: Coordinate,
  c: Channel,
  i: Int,
) -> Int {
  curve_at(
    measured_at(plan, left, y, c),
    measured_at(plan, left + (1 << (scale - 1)), y, c),
    measured_at(plan, left + (1 << scale), y, c),
    scale,
    i,
  )
}

pub spec fn scale_at(plan: Plan, x: Coordinate, y: Coordinate) -> Scale? {
  opaque
  if steps(plan, left_of(x, 7), 7, y) { return 7 }
  if steps(plan, left_of(x, 6), 6, y) { return 6 }
  if steps(plan, left_of(x, 5), 5, y) { return 5 }
  if steps(plan, left_of(x, 4), 4, y) { return 4 }
  if steps(plan, left_of(x, 3), 3, y) { return 3 }
  none
}

// A column that a cell may start at.
pub type Left = Int where -max_coordinate - 512 <= it <= max_coordinate + 512

// Where the cell of this scale that holds column x starts.
pub spec fn left_of(x: Int, scale: Scale) -> Int {
  claim result <= x < result + (1 << scale)

  (x >> scale) << scale
}

// Whether a cell can be stepped.
pub spec fn steps(plan: Plan, left: Left, scale: Scale, y: Coordinate) -> Bool {
  opaque
  right = left + (1 << scale)
  (first, last) = (plan.field.position_at(left, y), plan.field.position_at(right, y))
  middle = plan.field.position_at(left + (1 << (scale - 1)), y)
  start = first - plan.ramp.offset_at(first)
  end = start + segment_at(plan, left, y).length()
  style = plan.styles[index_at(plan, left, y)]
  nearest = plan.field.nearest_reach(left, right, y)
  farthest = plan.field.farthest_reach(left, right, y)
  start <= last < end
    and plan.field.keeps_to(start, end, left, right, y)
    and 2 * start <= 4 * middle - first - last <= 2 * end
    and nearest >= style.step_from[scale]
    and every c in 0..3 { not (nearest < style.dither_from[c] <= farthest) }
}

// Which segment a pixel's center lies in.
pub spec fn index_at(plan: Plan, x: Column, y: Coordinate) -> Int {
  plan.ramp.index_at(plan.field.position_at(x, y))
}

pub spec fn segment_at(plan: Plan, x: Column, y: Coordinate) -> Segment {
  plan.ramp.segments[index_at(plan, x, y)]
}

pub spec fn offset_at(plan: Plan, x: Column, y: Coordinate) -> Int {
  plan.ramp.offset_at(plan.field.position_at(x, y))
}
