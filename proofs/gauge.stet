part of gauge

// What the tables hold in one lane.
pub spec data Entry {
  start: u32,
  length: u32,
  shift: u32,
  reciprocal: u32,
  from: [u32; 3],
  twice_change: [u32; 3],
  dither_from: [u32; 3],
  step_from: [u32; scale_count],
}

pub spec fn Gauge.entry(self, k: Lane16) -> Entry {
  Entry {
    start: @starts[k],
    length: @lengths[k],
    shift: @shifts[k],
    reciprocal: @reciprocals[k],
    from: [@from[0][k], @from[1][k], @from[2][k]],
    twice_change: [@twice_change[0][k], @twice_change[1][k], @twice_change[2][k]],
    dither_from: [@dither_from[0][k], @dither_from[1][k], @dither_from[2][k]],
    step_from: [
      @step_from[0][k],
      @step_from[1][k],
      @step_from[2][k],
      @step_from[3][k],
      @step_from[4][k],
    ],
  }
}

pub spec fn Entry.is_for(self, plan: Plan, index: Int) -> Bool {
  opaque
  if not (0 <= index < plan.styles.size) { return false }
  (segment, style) = (plan.ramp.segments[index], plan.styles[index])
  0 < segment.end
    and segment.start < turn
    and @start == max(segment.start, 0)
    and (if segment.from == segment.to {
      @length == min(segment.end, turn) - @start
    } else {
      @divides_by(segment)
    })
    and (every c in 0..3 {
      @from[c] == segment.from[c]
        and signed(@twice_change[c]) == 2 * (segment.to[c] - segment.from[c])
        and @dither_from[c] == least_rank_of(style.dither_from[c], plan.field)
    })
    and every i in 0..scale_count {
      @step_from[i] == least_rank_of(style.step_from[narrowest + i], plan.field)
    }
}

spec fn Entry.divides_by(self, segment: Segment) -> Bool {
  0 <= segment.start
    and @length == segment.length() <= turn
    and @shift < 32
    and @length << @shift <= 1 << 32
    and (1 << @shift) * @reciprocal * (1 << 32) == segment.scale * segment.reciprocal
}

proof fn reciprocal_fits(segment: Segment) {
  require segment.length() <= turn

  spec excess = segment.reciprocal >> 32
  spec shift = 31 - segment.length().bit_width() + excess
  claim excess <= 1, segment.reciprocal >> excess < 1 << 32, 0 <= shift < 32
  claim segment.length() << shift <= 1 << 32
  claim (1 << shift) * (segment.reciprocal >> excess) * (1 << 32)
    == segment.scale * segment.reciprocal

  prove segment.reciprocal <= 1 << 32
  width = segment.length().bit_width()
  prove 1 <= width <= 31
  cases width, excess
}

// The segment in a lane. The first lane has the one that holds position 0.
pub spec fn index_in(plan: Plan, lane: Int) -> Int { plan.ramp.index_at(0) + lane }

// Whether the lanes hold the segments before this one, as far as they meet 0..turn.
spec fn Gauge.has_lanes(self, plan: Plan) -> Bool {
  0 <= @count <= lane_count
    and (every k in 0..@count { @entry(k).is_for(plan, index_in(plan, k)) })
    and (every k in @count..lane_count { @starts[k] == u32.max_value() })
    and every k in 0..@count { is_least(@least_step_from, plan, index_in(plan, k)) }
}

spec fn is_least(least: [Reach; scale_count], plan: Plan, index: Int) -> Bool {
  0 <= index < plan.styles.size
    and (plan.ramp.segments[index].from == plan.ramp.segments[index].to
      or every i in 0..scale_count { least[i] <= plan.styles[index].step_from[narrowest + i] })
}

pub spec fn Gauge.suits(self, plan: Plan) -> Bool {
  opaque
  @has_lanes(plan)
    and 0 < @count
    and index_in(plan, @count) <= plan.styles.size
    and (index_in(plan, @count) == plan.styles.size
      or plan.ramp.segments[index_in(plan, @count)].start >= turn)
    and (every i in 1..scale_count { @least_step_from[i - 1] <= @least_step_from[i] })
    and @is_wrapping(plan)
}

pub spec fn Gauge.is_wrapping(self, plan: Plan) -> Bool {
  @shape == plan.field.shape
    and @period
      == (if plan.ramp.period is some(period) and period.length < turn { period.length } else { 0 })
    and @period_reciprocal == u32.max_value() / max(@period, 1)
}

pub proof fn Gauge.wraps_as_ramp(self, plan: Plan) {
  require @suits(plan)
  claim @is_wrapping(plan), 0 < @count <= lane_count
  claim every i in 1..scale_count { @least_step_from[i - 1] <= @least_step_from[i] }

  unfold @suits(plan)
}

pub proof fn Gauge.has_entry(self, plan: Plan, lane: Int) {
  require @suits(plan), 0 <= lane < @count
  claim lane < lane_count and @entry(lane).is_for(plan, index_in(plan, lane)),
    is_least(@least_step_from, plan, index_in(plan, lane))

  unfold @suits(plan)
}

// The segments that end at or before position 0 are those before the one that holds it.
proof fn comes_before_zero(plan: Plan, index: Int) {
  require 0 <= index < plan.styles.size
  claim (plan.ramp.segments[index].end <= 0) == (index < index_in(plan, 0))
  claim index > index_in(plan, 0) or plan.ramp.segments[index].start <= 0

  if plan.ramp.period is some(period) { modulo_is(0, period.length, 0, 0) }
  plan.ramp.holds(0)
  plan.ramp.is_ordered(min(index, index_in(plan, 0)), max(index, index_in(plan, 0)))
}

// What `search` finds for one position.
spec fn Gauge.lane_of(self, position: u32) -> Int {
  opaque

  claim 0 <= result < lane_count

  var found = if position >= @starts[4] { 4 } else { 0 }
  if @count > 8 and position >= @starts[8] { found = 8 }
  if @count > 8 and position >= @starts[12] { found = 12 }
  if position >= @starts[found + 2] { found += 2 }
  if position >= @starts[found + 1] { found + 1 } else { found }
}

// What `sample` finds for one offset.
spec fn Entry.level(self, c: Channel, offset: u32) -> u32 {
  opaque
  twice_fraction = 2 *% high_product(offset <<% Int(@shift & 31), @reciprocal)
  @from[c] +% u32.wrap((Int(signed(@twice_change[c])) * Int(signed(twice_fraction))) >> 32)
}

pub spec fn Sample.is_of(self, gauge: Gauge, k: Lane16, wrapped: u32) -> Bool {
  lane = gauge.lane_of(wrapped)
  @segments[k] == lane
    and @offsets[k] == wrapped -% gauge.starts[lane]
    and every c in 0..3 { @levels[c][k] == gauge.entry(lane).level(c, @offsets[k]) }
}

// Whether a lane holds what the ramp has at a position.
pub spec fn Sample.is_at(self, gauge: Gauge, plan: Plan, k: Lane16, position: Int) -> Bool {
  @segments[k] < min(gauge.count, lane_count)
    and index_in(plan, @segments[k]) == plan.ramp.index_at(position)
    and @offsets[k] == plan.ramp.wrapped(position) - gauge.starts[@segments[k]]
    and every c in 0..3 { @levels[c][k] == plan.ramp.level_at(c, position) }
}

// A position's segment has a lane, and the lanes that start at or before it are those up to that.
pub proof fn Gauge.has_lane(self, plan: Plan, position: Position) {
  require @suits(plan), 0 <= plan.ramp.wrapped(position) < turn
  claim index_in(plan, 0) <= plan.ramp.index_at(position) < index_in(plan, @count)

  unfold @suits(plan)
  index = plan.ramp.index_at(position)
  plan.ramp.holds(position)
  comes_before_zero(plan, index)
  if index >= index_in(plan, @count) { plan.ramp.is_ordered(index_in(plan, @count), index) }
}

proof fn Gauge.starts_in_order(self, plan: Plan, position: Position, k: Lane16) {
  require @suits(plan), 0 <= plan.ramp.wrapped(position) < turn
  claim (plan.ramp.wrapped(position) >= @starts[k])
    == (index_in(plan, k) <= plan.ramp.index_at(position))

  @has_lane(plan, position)
  if k < @count {
    @has_entry(plan, k)
    unfold @entry(k).is_for(plan, index_in(plan, k))
    index = plan.ramp.index_at(position)
    plan.ramp.holds(position)
    plan.ramp.is_ordered(min(index, index_in(plan, k)), max(index, index_in(plan, k)))
  } else {
    unfold @suits(plan)
  }
}

proof fn Gauge.finds_lane(self, position: u32, lane: Int) {
  require 0 <= lane < min(@count, lane_count),
    every k in 0..lane_count { (position >= @starts[k]) == (k <= lane) }
  claim @lane_of(position) == lane

  unfold @lane_of(position)
  cases lane
}

proof fn Entry.has_level(self, plan: Plan, index: Int, c: Channel, wrapped: Int) {
  require 0 <= index < plan.styles.size, @is_for(plan, index), 0 <= wrapped < turn

  spec segment = plan.ramp.segments[index]

  require segment.start <= wrapped < segment.end

  claim @start <= wrapped
    and @level(c, u32(wrapped - @start)) == segment.level_at(c, wrapped - segment.start)

  unfold @is_for(plan, index)
  offset = wrapped - @start
  unfold @level(c, u32(offset))
  segment.level_is_close(c, wrapped - segment.start)
  if segment.from != segment.to {
    segment.fraction_is_close(offset)
    fraction = segment.fraction_at(offset)
    unfold segment.fraction_at(offset)
    fraction_fits_lanes(
      u32(offset),
      @length,
      @shift,
      @reciprocal,
      segment.scale * segment.reciprocal,
      fraction,
    )
    unfold segment.level_by(c, fraction)
    prove signed(2 *% u32(fraction)) == 2 * fraction
    prove (2 * (segment.to[c] - segment.from[c]) * (2 * fraction)) >> 32
      == ((segment.to[c] - segment.from[c]) * fraction) >> 30
  }
}

proof fn fraction_fits_lanes(
  offset: u32,
  length: u32,
  shift: u32,
  reciprocal: u32,
  factor: Int,
  fraction: Int,
) {
  require offset < length, shift < 32, length << shift <= 1 << 32
  require (1 << shift) * reciprocal * (1 << 32) == factor, fraction == offset * factor / (1 << 64)
  claim high_product(offset <<% Int(shift & 31), reciprocal) == fraction

  prove offset <<% Int(shift & 31) == offset * (1 << shift) by { cases shift }
  prove offset * factor == offset * (1 << shift) * reciprocal * (1 << 32)
}

// A lane's level is exactly what measuring one position gives, so nothing in it has wrapped.
pub proof fn Sample.is_exact(self, gauge: Gauge, plan: Plan, k: Lane16, position: Position) {
  spec wrapped = plan.ramp.wrapped(position)

  require gauge.suits(plan), 0 <= wrapped < turn and @is_of(gauge, k, u32(wrapped))

  claim @is_at(gauge, plan, k, position)

  gauge.wraps_as_ramp(plan)
  gauge.has_lane(plan, position)
  index = plan.ramp.index_at(position)
  lane = index - index_in(plan, 0)
  prove every j in 0..lane_count { (wrapped >= gauge.starts[j]) == (j <= lane) } by {
    gauge.starts_in_order(plan, position, j)
  }

  gauge.finds_lane(u32(wrapped), lane)
  gauge.has_entry(plan, lane)
  plan.ramp.holds(position)
  gauge.entry(lane).has_level(plan, index, 0, wrapped)
  gauge.entry(lane).has_level(plan, index, 1, wrapped)
  gauge.entry(lane).has_level(plan, index, 2, wrapped)
}

// What `least_rank` gives.
pub spec fn least_rank_of(reach: Reach, field: Field) -> Int {
  opaque

  claim (result == 0) == (reach <= field.down(0) * field.down(0) % 512)

  rest = max(reach - field.down(0) * field.down(0) % 512, 0)
  (squares, low) = (rest / 512, rest % 512)
  min(
    2 * squares + Int(low > 0) + Int(low > field.across(0) * field.across(0) % 512),
    u32.max_value(),
  )
}

// Outside a sweep, rank 0 says whether a segment is dithered.
pub proof fn Gauge.dithers_by_segment(self, plan: Plan, lane: Lane16, c: Channel) {
  require @suits(plan), lane < @count, plan.field.shape is not :sweep(_, _)
  claim index_in(plan, lane) < plan.styles.size
    and (@dither_from[c][lane] == 0) == (plan.styles[index_in(plan, lane)].dither_from[c] == 0)

  @has_entry(plan, lane)
  unfold @entry(lane).is_for(plan, index_in(plan, lane))
  prove plan.styles[index_in(plan, lane)].suits(plan.field)
}
