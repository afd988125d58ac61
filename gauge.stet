// Measures 16 points of a gradient at once, exactly as one at a time would.
//
// It works in 32 bits, with a lane for each of the ramp's segments. So it takes ramps of up to 16
// segments, and points within `range` of the center.

part proofs/gauge

import masks { Lane16 }
import ./angle { Offset, angle_at, angles_of, ratios_are_exact, turn }
import ./cell { Scale, narrowest, widest }
import ./display { Channel, one_level }
import ./dither { threshold_at }
import ./geometry { Coordinate, Field, Reach, Shape, max_coordinate, subpixels, unreachable }
import ./lanes { Lanes, high_product, lane_count, lanes, magnitude, pick, signed }
import ./numbers { modulo_is, quotient_is_close, size_of, wrapped }
import ./pixel {
  cell_is_uniform, index_at, is_dithered_at, is_flat_at, is_settled, left_of, packs_as_pixel,
  pixel_at, steps, sum_at, sum_is_measured,
}
import ./ramp { Position, Segment }
import ./span { Plan }

pub const range = 4000 * subpixels

pub const scale_count = widest - narrowest + 1

// Each table has a lane for each segment.
pub data Gauge {
  starts: Lanes,
  lengths: Lanes,
  shifts: Lanes,  // With the reciprocals, these turn an offset into a fraction.
  reciprocals: Lanes,
  from: [Lanes; 3],
  twice_change: [Lanes; 3],
  dither_from: [Lanes; 3],  // These two are ranks.
  step_from: [Lanes; scale_count],
  // The least of each `step_from`, leaving out flat segments, which look the same in any cells.
  least_step_from: [Reach; scale_count],
  count: Int,
  period: u32,  // This is 0 if no position lies beyond the first period.
  period_reciprocal: u32,
  shape: Shape,
}

pub fn Gauge.of(plan: Plan) -> Gauge? {
  claim if result is some(gauge) { gauge.suits(plan) }
  claim never panics

  if plan.field.length > turn { return none }

  period = u32(if plan.ramp.period_length() is some(length) and length < turn { length } else { 0 })
  zeros = [u32(0); lane_count]
  var gauge = Gauge {
    starts: [u32.max_value(); lane_count],
    lengths: zeros,
    shifts: zeros,
    reciprocals: zeros,
    from: [zeros; 3],
    twice_change: [zeros; 3],
    dither_from: [zeros; 3],
    step_from: [zeros; scale_count],
    least_step_from: [unreachable; scale_count],
    count: 0,
    period,
    period_reciprocal: u32.max_value() / max(period, 1),
    shape: plan.field.shape,
  }

  // Every position lies in 0..turn, so the padding can be cut to that.
  for index, segment in plan.ramp.segments {
    invariant gauge.has_lanes(plan), gauge.is_wrapping(plan)
    invariant index_in(plan, gauge.count) <= max(index, index_in(plan, 0))
    invariant index_in(plan, gauge.count) >= index
      or plan.ramp.segments[index_in(plan, gauge.count)].start >= turn

    proof comes_before_zero(plan, index)

    if segment.end <= 0 or segment.start >= turn { continue }
    if gauge.count == lane_count { return none }
    gauge.add(plan, index)
  }

  // A wider cell has to lie farther out. The floats agree, but `widest_at` shouldn't rest on them.
  for i in reverse 1..scale_count {
    gauge.least_step_from[i - 1] = min(gauge.least_step_from[i - 1], gauge.least_step_from[i])
  }

  proof comes_before_zero(plan, index_in(plan, 0))
  gauge
}

// Puts a segment in the next lane.
inline fn Gauge.add(edit self, plan: Plan, index: Size) {
  proved require plan.field.length <= turn, @has_lanes(plan), @count < lane_count
  proved require index == index_in(plan, @count), index < plan.styles.size
  proved require plan.ramp.segments[index].end > 0, plan.ramp.segments[index].start < turn
  claim @count == old @count + 1, @has_lanes(plan)
  claim @shape == old @shape, @period == old @period, @period_reciprocal == old @period_reciprocal
  claim never panics

  (k, segment, style) = (@count, plan.ramp.segments[index], plan.styles[index])
  is_flat = segment.from == segment.to
  @count += 1
  @starts[k] = u32(max(segment.start, 0))
  if is_flat {
    @lengths[k] = u32(min(segment.end, turn)) - @starts[k]
  } else {
    // Only the reciprocal of a power of two takes 33 bits, and that one can be halved exactly.
    proof reciprocal_fits(segment)
    excess = Int(segment.reciprocal >> 32)
    @lengths[k] = u32(segment.length())
    @shifts[k] = u32(31 - segment.length().bit_width() + excess)
    @reciprocals[k] = u32(segment.reciprocal >> excess)
  }

  for c in 0..3 {
    @from[c][k] = u32(segment.from[c])
    @twice_change[c][k] = u32.wrap(2 * (segment.to[c] - segment.from[c]))
    @dither_from[c][k] = least_rank(style.dither_from[c], plan.field)
  }

  for i in 0..scale_count {
    reach = style.step_from[narrowest + i]
    @step_from[i][k] = least_rank(reach, plan.field)
    if not is_flat { @least_step_from[i] = min(@least_step_from[i], reach) }
  }

  prove @entry(k).is_for(plan, index)
  prove every j in 0..k { @entry(j) == (old self).entry(j) }
}

// No wider cell that holds a pixel with this reach needs to be tried.
pub inline fn Gauge.widest_at(self, reach: Reach) -> Scale {
  claim if every i in 1..scale_count { @least_step_from[i - 1] <= @least_step_from[i] } {
    result == widest or reach < @least_step_from[result + 1 - narrowest]
  }

  claim never panics

  var most = narrowest
  for i in 1..scale_count { most += Int(@least_step_from[i] <= reach) }
  most
}

// A reach takes 40 bits, so lanes compare ranks instead. Pixels are 256 subpixels apart, so the
// lowest 9 bits of `across` squared are the same for all of them, and so are those of `down`
// squared. A rank drops those, and keeps one bit to tell a pixel from its row's nearest point.
pub inline fn ranks(across: Lanes, down: Offset) -> Lanes {
  claim every k in 0..lane_count { result[k] == lane_rank(across[k], down) }

  lanes(k => {
    squares = high_product(across[k] <<% 12, across[k] <<% 11) +% u32.wrap((down * down) >> 9)
    2 *% squares +% min(across[k], 1)
  })
}

// The least rank of a point that has at least this reach.
fn least_rank(reach: Reach, field: Field) -> u32 {
  claim result == least_rank_of(reach, field)
  claim never panics

  (across, down) = (field.across(0), field.down(0))
  rest = max(reach - ((down * down) & 511), 0)
  (squares, low) = (rest >> 9, rest & 511)
  u32(min(2 * squares + Int(low > 0) + Int(low > ((across * across) & 511)), Int(u32.max_value())))
}

// The same for one point.
pub inline fn rank_of(across: Offset, down: Offset) -> u32 {
  proved require 0 <= across, across * across + down * down <= range * range
  claim result == rank_at(across, down)
  claim never panics

  u32(2 * (((across * across) >> 9) + ((down * down) >> 9)) + min(across, 1))
}

// What lies at 16 points of a row. `across` says how far they are from the center, in subpixels.
pub data Sample {
  across: Lanes,
  positions: Lanes,
  segments: Lanes,
  offsets: Lanes,
  levels: [Lanes; 3],
}

pub inline fn Gauge.measure(self, across: Lanes, down: Offset) -> Sample {
  claim result.across == across, every k in 0..lane_count { result.segments[k] < lane_count }
  claim result.is_measured(self, down)
  claim never panics

  positions = positions_of(@shape, across, down)
  @sample(across, positions, @wrap(positions))
}

// The two take turns, so that the processor can overlap them.
pub inline fn Gauge.measure_two(self, one: Lanes, other: Lanes, down: Offset) -> (Sample, Sample) {
  claim result.0.across == one,
    result.1.across == other,
    every k in 0..lane_count { result.1.segments[k] < lane_count }
  claim result.0.is_measured(self, down)
  claim result.1.is_measured(self, down)
  claim never panics

  (first, second) = (positions_of(@shape, one, down), positions_of(@shape, other, down))
  (first_wrapped, second_wrapped) = (@wrap(first), @wrap(second))
  (@sample(one, first, first_wrapped), @sample(other, second, second_wrapped))
}

// Brings positions into the first period.
inline fn Gauge.wrap(self, positions: Lanes) -> Lanes {
  claim every k in 0..lane_count { result[k] == @wrapping(positions[k]) }

  if @period == 0 { return positions }
  lanes(k => {
    rest = positions[k] -% high_product(positions[k], @period_reciprocal) *% @period
    min(rest, rest -% @period)
  })
}

pub inline fn Gauge.sample(self, across: Lanes, positions: Lanes, folded: Lanes) -> Sample {
  claim result.across == across, result.positions == positions
  claim every k in 0..lane_count { result.is_of(self, k, folded[k]) }

  segments = @search(folded)
  starts = pick(@starts, segments)
  offsets = lanes(k => folded[k] -% starts[k])
  (shifts, reciprocals) = (pick(@shifts, segments), pick(@reciprocals, segments))
  twice_fractions =
    lanes(k => 2 *% high_product(offsets[k] <<% Int(shifts[k] & 31), reciprocals[k]))

  var levels = [lanes(_ => 0); 3]
  for c in 0..3 {
    invariant every b in 0..c {
      every k in 0..lane_count { levels[b][k] == @entry(segments[k]).level(b, offsets[k]) }
    }

    (from, change) = (pick(@from[c], segments), pick(@twice_change[c], segments))
    levels[c] = lanes(k => {
      from[k] +% u32.wrap((Int(signed(change[k])) * Int(signed(twice_fractions[k]))) >> 32)
    })

    prove every k in 0..lane_count { levels[c][k] == @entry(segments[k]).level(c, offsets[k]) }
  }

  Sample { across, positions, segments, offsets, levels }
}

// The ranks that say whether pixels are dithered. Only a sweep's dither depends on them.
pub inline fn Gauge.dither_ranks(self, across: Lanes, down: Offset) -> Lanes {
  claim every k in 0..lane_count { result[k] == @dither_rank(across[k], down) }

  if @shape is :radial { lanes(_ => 0) } else { ranks(lanes(k => magnitude(across[k])), down) }
}

// Adds a margin to each level, and its threshold if it's dithered at that rank, or else a half.
pub inline fn Gauge.dither(
  self,
  levels: [Lanes; 3],
  segments: Lanes,
  rank: Lanes,
  thresholds: Lanes,
  margin: u32 = 0,
) -> [Lanes; 3] {
  claim every c in 0..3 {
    every k in 0..lane_count {
      result[c][k]
        == levels[c][k]
          +% (if rank[k] >= @dither_from[c][segments[k] & 15] {
            thresholds[k]
          } else {
            u32(one_level / 2)
          })
          +% margin
    }
  }

  (added, half) = (lanes(k => thresholds[k] +% margin), u32(one_level / 2) +% margin)
  var sums = [lanes(_ => 0); 3]
  for c in 0..3 {
    dither_from = pick(@dither_from[c], segments)
    sums[c] = lanes(k => levels[c][k] +% (if rank[k] >= dither_from[k] { added[k] } else { half }))
  }

  sums
}

// Where 16 points of a radial or sweeping gradient lie along it.
pub inline fn positions_of(shape: Shape, across: Lanes, down: Offset) -> Lanes {
  claim every k in 0..lane_count { is_position(shape, across[k], down, result[k]) }

  :sweep(start, is_clockwise) = shape else return distances(across, down)
  angles = angles_of(across, down)
  swept = if is_clockwise {
    lanes(k => angles[k] -% u32(start))
  } else {
    lanes(k => u32(start) -% angles[k])
  }

  lanes(k => min(swept[k], swept[k] +% u32(turn)))
}

inline fn distances(across: Lanes, down: Offset) -> Lanes {
  claim every k in 0..lane_count { is_distance(across[k], down, result[k]) }

  lanes(k => distance(across[k], down))
}

// It's rounded down. A float finds the nearest, and the low bits of the squares say which side.
inline fn distance(across: u32, down: Offset) -> u32 {
  claim is_distance(across, down, result)

  side = F32(signed(across))
  nearest = u32((side.mul_add(side, F32(down * down)).sqrt() + 0.5).to_int_clamped(0, 1 << 30))
  spec sum = signed(across) * signed(across) + down * down
  proof if sum < 1 << 40 {
    sides_are_short(signed(across), down)
    nearest_is_close(rough_root(signed(across), down * down), sum)
    excess_decides(across, down * down, sum, nearest)
  }

  excess = across *% across +% u32.wrap(down * down) -% nearest *% nearest
  nearest -% (excess >> 31)
}

// The last segment that starts at or before each position.
inline fn Gauge.search(self, positions: Lanes) -> Lanes {
  claim every k in 0..lane_count { result[k] == @lane_of(positions[k]) }

  var found = lanes(k => if positions[k] >= @starts[4] { 4 } else { 0 })
  if @count > 8 {
    found = lanes(k => if positions[k] >= @starts[8] { 8 } else { found[k] })
    found = lanes(k => if positions[k] >= @starts[12] { 12 } else { found[k] })
  }

  for i in 0..2 {
    later = lanes(k => found[k] +% (u32(2) >> i))
    starts = pick(@starts, later)
    found = lanes(k => if positions[k] >= starts[k] { later[k] } else { found[k] })
  }

  found
}
