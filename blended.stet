// Says what each blended pixel is, from its own column, row, old value and coverage. Nothing here
// runs.

part proofs/blended

import ./band { Site }
import ./display { Channel, Layout, level_bits, one_level }
import ./dither { threshold_at }
import ./geometry { Coordinate, max_coordinate }
import ./judge { Judge }
import ./lanes { packs_as_layout }
import ./mix { fine, line, mix_error, mixed, mixed_is_close, result_of }
import ./numbers { size_of }
import ./pixel { index_at, offset_at, segment_at }
import ./ramp { Ink }
import ./span { Plan }

// No pixel lies beyond the plane.
pub spec fn blended_at(
  judge: Judge,
  plan: Plan,
  x: Int,
  y: Coordinate,
  pixel: u32,
  coverage: u32,
) -> u32 {
  opaque
  if not (-max_coordinate <= x <= max_coordinate) { return pixel }
  plan.layout.spare_bits(pixel) | plan.layout.pack(
    blended_level(judge, plan, x, y, 0, pixel, coverage),
    blended_level(judge, plan, x, y, 1, pixel, coverage),
    blended_level(judge, plan, x, y, 2, pixel, coverage),
  )
}

// A channel is dithered once, after it's mixed.
pub spec fn blended_level(
  judge: Judge,
  plan: Plan,
  x: Coordinate,
  y: Coordinate,
  c: Channel,
  pixel: u32,
  coverage: u32,
) -> u32 {
  opaque
  is_dithered = judge.should_dither(plan, site_at(judge, plan, x, y, pixel, coverage), c)
  (mixed_at(plan, x, y, c, pixel, coverage) +% threshold_at(:blend, x, y, is_dithered))
    >> level_bits
}

pub spec fn mixed_at(
  plan: Plan,
  x: Coordinate,
  y: Coordinate,
  c: Channel,
  pixel: u32,
  coverage: u32,
) -> u32 {
  segment = segment_at(plan, x, y)
  mixed(
    segment,
    c,
    segment.lane_fraction(offset_at(plan, x, y)),
    coverage,
    plan.layout.level(pixel, c),
  )
}

pub spec fn site_at(
  judge: Judge,
  plan: Plan,
  x: Coordinate,
  y: Coordinate,
  pixel: u32,
  coverage: u32,
) -> Site {
  Site {
    index: index_at(plan, x, y),
    under: [plan.layout.level(pixel, 0), plan.layout.level(pixel, 1), plan.layout.level(pixel, 2)],
    coverage,
    pace: judge.pace_at(plan.field, x, y),
  }
}
