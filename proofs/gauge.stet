part of gauge

// What the tables hold in one lane.
pub spec data Entry {
  start: u32,
  length: u32,
  shift: u32,
  reciprocal: u32,
  from: [u32; 3],
  twice_change: [u32; 3],
  dither_from: [u32; 3],
  step_from: [u32; scale_count],
}

pub spec fn Gauge.entry(self, k: Lane16) -> Entry {
  Entry {
    start: @starts[k],
    length: @lengths[k],
    shift: @shifts[k],
    reciprocal: @reciprocals[k],
    from: [@from[0][k], @from[1][k], @from[2][k]],
    twice_change: [@twice_change[0][k], @twice_change[1][k], @twice_change[2][k]],
    dither_from: [@dither_from[0][k], @dither_from[1][k], @dither_from[2][k]],
    step_from: [
      @step_from[0][k],
      @step_from[1][k],
      @step_from[2][k],
      @step_from[3][k],
      @step_from[4][k],
    ],
  }
}

pub spec fn Entry.is_for(self, plan: Plan, index: Int) -> Bool {
  opaque
  if not (0 <= index < plan.styles.size) { return false }
  (segment, style) = (plan.ramp.segments[index], plan.styles[index])
  0 < segment.end
    and segment.start < turn
    and @start == max(segment.start, 0)
    and (if segment.from == segment.to {
      @length == min(segment.end, turn) - @start
    } else {
      @divides_by(segment)
    })
    and (every c in 0..3 {
      @from[c] == segment.from[c]
        and signed(@twice_change[c]) == 2 * (segment.to[c] - segment.from[c])
        and @dither_from[c] == least_rank_of(style.dither_from[c], plan.field)
    })
    and every i in 0..scale_count {
      @step_from[i] == least_rank_of(style.step_from[narrowest + i], plan.field)
    }
}

spec fn Entry.divides_by(self, segment: Segment) -> Bool {
  0 <= segment.start
    and @length == segment.length() <= turn
    and @shift < 32
    and @length << @shift <= 1 << 32
    and (1 << @shift) * @reciprocal * (1 << 32) == segment.scale * segment.reciprocal
}

proof fn reciprocal_fits(segment: Segment) {
  require segment.length() <= turn

  spec excess = segment.reciprocal >> 32
  spec shift = 31 - segment.length().bit_width() + excess
  claim excess <= 1, segment.reciprocal >> excess < 1 << 32, 0 <= shift < 32
  claim segment.length() << shift <= 1 << 32
  claim (1 << shift) * (segment.reciprocal >> excess) * (1 << 32)
    == segment.scale * segment.reciprocal

  prove segment.reciprocal <= 1 << 32
  width = segment.length().bit_width()
  prove 1 <= width <= 31
  cases width, excess
}

// The segment in a lane. The first lane has the one that holds position 0.
pub spec fn index_in(plan: Plan, lane: Int) -> Int { plan.ramp.index_at(0) + lane }

// Whether the lanes hold the segments before this one, as far as they meet 0..turn.
spec fn Gauge.has_lanes(self, plan: Plan) -> Bool {
  0 <= @count <= lane_count
    and (every k in 0..@count { @entry(k).is_for(plan, index_in(plan, k)) })
    and (every k in @count..lane_count { @starts[k] == u32.max_value() })
    and every k in 0..@count { is_least(@least_step_from, plan, index_in(plan, k)) }
}

spec fn is_least(least: [Reach; scale_count], plan: Plan, index: Int) -> Bool {
  0 <= index < plan.styles.size
    and (plan.ramp.segments[index].from == plan.ramp.segments[index].to
      or every i in 0..scale_count { least[i] <= plan.styles[index].step_from[narrowest + i] })
}

pub spec fn Gauge.suits(self, plan: Plan) -> Bool {
  opaque
  @has_lanes(plan)
    and 0 < @count
    and index_in(plan, @count) <= plan.styles.size
    and (index_in(plan, @count) == plan.styles.size
      or plan.ramp.segments[index_in(plan, @count)].start >= turn)
    and (every i in 1..scale_count { @least_step_from[i - 1] <= @least_step_from[i] })
    and @is_wrapping(plan)
}

pub spec fn Gauge.is_wrapping(self, plan: Plan) -> Bool {
  @shape == plan.field.shape
    and @period
      == (if plan.ramp.period is some(period) and period.length < turn { period.length } else { 0 })
    and @period_reciprocal == u32.max_value() / max(@period, 1)
}

pub proof fn Gauge.wraps_as_ramp(self, plan: Plan) {
  require @suits(plan)
  claim @is_wrapping(plan), 0 < @count <= lane_count
  claim every i in 1..scale_count { @least_step_from[i - 1] <= @least_step_from[i] }
}

pub proof fn Gauge.has_entry(self, plan: Plan, lane: Int) {
  require @suits(plan), 0 <= lane < @count
  claim lane < lane_count and @entry(lane).is_for(plan, index_in(plan, lane)),
    is_least(@least_step_from, plan, index_in(plan, lane))
}

// The segments that end at or before position 0 are those before the one that holds it.
proof fn comes_before_zero(plan: Plan, index: Int) {
  require 0 <= index < plan.styles.size
  claim (plan.ramp.segments[index].end <= 0) == (index < index_in(plan, 0))
  claim index > index_in(plan, 0) or plan.ramp.segments[index].start <= 0

  plan.ramp.holds(0)
  plan.ramp.is_ordered(min(index, index_in(plan, 0)), max(index, index_in(plan, 0)))
}

// What `search` finds for one position.
spec fn Gauge.lane_of(self, position: u32) -> Int {
  opaque

  claim 0 <= result < lane_count

  var found = if position >= @starts[4] { 4 } else { 0 }
  if @count > 8 and position >= @starts[8] { found = 8 }
  if @count > 8 and position >= @starts[12] { found = 12 }
  if position >= @starts[found + 2] { found += 2 }
  if position >= @starts[found + 1] { found + 1 } else { found }
}

// What `sample` finds for one offset.
spec fn Entry.level(self, c: Channel, offset: u32) -> u32 {
  opaque
  twice_fraction = 2 *% high_product(offset <<% Int(@shift & 31), @reciprocal)
  @from[c] +% u32.wrap((Int(signed(@twice_change[c])) * Int(signed(twice_fraction))) >> 32)
}

pub spec fn Sample.is_of(self, gauge: Gauge, k: Lane16, folded: u32) -> Bool {
  lane = gauge.lane_of(folded)
  @segments[k] == lane
    and @offsets[k] == folded -% gauge.starts[lane]
    and every c in 0..3 { @levels[c][k] == gauge.entry(lane).level(c, @offsets[k]) }
}

// Whether a lane holds what the ramp has at a position.
pub spec fn Sample.is_at(self, gauge: Gauge, plan: Plan, k: Lane16, position: Int) -> Bool {
  @segments[k] < min(gauge.count, lane_count)
    and index_in(plan, @segments[k]) == plan.ramp.index_at(position)
    and @offsets[k] == plan.ramp.wrapped(position) - gauge.starts[@segments[k]]
    and every c in 0..3 { @levels[c][k] == plan.ramp.level_at(c, position) }
}

// A position's segment has a lane, and the lanes that start at or before it are those up to that.
pub proof fn Gauge.has_lane(self, plan: Plan, position: Position) {
  require @suits(plan), 0 <= plan.ramp.wrapped(position) < turn
  claim index_in(plan, 0) <= plan.ramp.index_at(position) < index_in(plan, @count)
}

proof fn Gauge.starts_in_order(self, plan: Plan, position: Position, k: Lane16) {
  require @suits(plan), 0 <= plan.ramp.wrapped(position) < turn
  claim (plan.ramp.wrapped(position) >= @starts[k])
    == (index_in(plan, k) <= plan.ramp.index_at(position))

  if k < @count {
    @has_entry(plan, k)
    index = plan.ramp.index_at(position)
    plan.ramp.is_ordered(min(index, index_in(plan, k)), max(index, index_in(plan, k)))
  }
}

proof fn Gauge.finds_lane(self, position: u32, lane: Int) {
  require 0 <= lane < min(@count, lane_count),
    every k in 0..lane_count { (position >= @starts[k]) == (k <= lane) }
  claim @lane_of(position) == lane
}

proof fn Entry.has_level(self, plan: Plan, index: Int, c: Channel, folded: Int) {
  require 0 <= index < plan.styles.size, @is_for(plan, index), 0 <= folded < turn

  spec segment = plan.ramp.segments[index]

  require segment.start <= folded < segment.end

  claim @start <= folded
    and @level(c, u32(folded - @start)) == segment.level_at(c, folded - segment.start)

  unfold @is_for(plan, index)
  offset = folded - @start
  segment.level_is_close(c, folded - segment.start)
  if segment.from != segment.to {
    segment.fraction_is_close(offset)
    fraction = segment.fraction_at(offset)
    fraction_fits_lanes(
      u32(offset),
      @length,
      @shift,
      @reciprocal,
      segment.scale * segment.reciprocal,
      fraction,
    )
  }
}

proof fn fraction_fits_lanes(
  offset: u32,
  length: u32,
  shift: u32,
  reciprocal: u32,
  factor: Int,
  fraction: Int,
) {
  require offset < length, shift < 32, length << shift <= 1 << 32
  require (1 << shift) * reciprocal * (1 << 32) == factor, fraction == offset * factor / (1 << 64)
  claim high_product(offset <<% Int(shift & 31), reciprocal) == fraction
}

// A lane's level is exactly what measuring one position gives, so nothing in it has folded.
pub proof fn Sample.is_exact(self, gauge: Gauge, plan: Plan, k: Lane16, position: Position) {
  spec folded = plan.ramp.wrapped(position)

  require gauge.suits(plan), 0 <= folded < turn and @is_of(gauge, k, u32(folded))

  claim @is_at(gauge, plan, k, position)

  gauge.has_lane(plan, position)
  index = plan.ramp.index_at(position)
  lane = index - index_in(plan, 0)
  prove every j in 0..lane_count { (folded >= gauge.starts[j]) == (j <= lane) } by {
    gauge.starts_in_order(plan, position, j)
  }

  gauge.finds_lane(u32(folded), lane)
  gauge.has_entry(plan, lane)
  gauge.entry(lane).has_level(plan, index, 0, folded)
  gauge.entry(lane).has_level(plan, index, 1, folded)
  gauge.entry(lane).has_level(plan, index, 2, folded)
}

// What `least_rank` gives.
pub spec fn least_rank_of(reach: Reach, field: Field) -> Int {
  opaque

  claim (result == 0) == (reach <= field.down(0) * field.down(0) % 512)

  rest = max(reach - field.down(0) * field.down(0) % 512, 0)
  (squares, low) = (rest / 512, rest % 512)
  min(
    2 * squares + Int(low > 0) + Int(low > field.across(0) * field.across(0) % 512),
    u32.max_value(),
  )
}

// Outside a sweep, rank 0 says whether a segment is dithered.
pub proof fn Gauge.dithers_by_segment(self, plan: Plan, lane: Lane16, c: Channel) {
  require @suits(plan), lane < @count, plan.field.shape is not :sweep(_, _)
  claim index_in(plan, lane) < plan.styles.size
    and (@dither_from[c][lane] == 0) == (plan.styles[index_in(plan, lane)].dither_from[c] == 0)

  @has_entry(plan, lane)
  prove plan.styles[index_in(plan, lane)].suits(plan.field)
}

proof fn square_is_below(n: Int, square: Int) {
  require 0 <= n <= 1 << 21, 0 <= square < 1 << 40, F64(n) <= F64(square).sqrt() - 0.05
  claim n * n <= square
}

proof fn square_is_above(n: Int, square: Int) {
  require 0 <= n <= 1 << 21, 0 <= square < 1 << 40, F64(square).sqrt() <= F64(n) - 0.05
  claim square < n * n
}

spec fn rough_root(side: i32, square: Int) -> F32 {
  F32(side).mul_add(F32(side), F32(square)).sqrt() + 0.5
}

// A float comes within one of the root, which is close enough for the squares' low bits to decide.
proof fn nearest_is_close(root: F32, sum: Int) {
  require 0 <= sum < 1 << 40, (F64(root) - F64(sum).sqrt() - 0.5).abs() <= 0.42

  spec nearest = root.to_int_clamped(0, 1 << 30)
  claim nearest <= (1 << 20) + 1, sum < (nearest + 1) * (nearest + 1)
  claim nearest == 0 or (nearest - 1) * (nearest - 1) <= sum

  square_is_above(nearest + 1, sum)
  if nearest > 0 { square_is_below(nearest - 1, sum) }
}

proof fn excess_decides(across: u32, square: Int, sum: Int, nearest: u32) {
  require 0 <= square < 1 << 40, sum == signed(across) * signed(across) + square, 0 <= sum < 1 << 40
  require nearest <= (1 << 20) + 1, sum < (nearest + 1) * (nearest + 1)
  require nearest == 0 or (nearest - 1) * (nearest - 1) <= sum
  claim nearest -% ((across *% across +% u32.wrap(square) -% nearest *% nearest) >> 31)
    == sum.isqrt()

  excess = sum - nearest * nearest
  prove across *% across +% u32.wrap(square) -% nearest *% nearest == wrapped(excess)
}

// Whether a lane that's this far across holds its distance from the center.
spec fn is_distance(across: u32, down: Offset, found: u32) -> Bool {
  opaque
  sum = signed(across) * signed(across) + down * down
  sum < 0 or sum >= 1 << 40 or found == sum.isqrt()
}

pub proof fn sides_are_short(across: Int, down: Int) {
  require across * across + down * down < 1 << 40
  claim size_of(across) < 1 << 20, size_of(down) < 1 << 20, 0 <= across * across, 0 <= down * down
}

// Whether lanes can measure the point at column x.
pub spec fn is_in_range(plan: Plan, x: Int, y: Coordinate) -> Bool {
  size_of(x) <= max_coordinate + 512 and plan.field.reach_at(x, y) <= range * range
}

pub proof fn has_short_sides(plan: Plan, x: Int, y: Coordinate) {
  require is_in_range(plan, x, y)

  spec (across, down) = (plan.field.across(x), plan.field.down(y))
  claim plan.field.reach_at(x, y) == across * across + down * down
  claim size_of(across) < 1 << 20, size_of(down) < 1 << 20, signed(wrapped(across)) == across

  sides_are_short(across, down)
}

// What `positions_of` finds for one point.
pub spec fn is_position(shape: Shape, across: u32, down: Offset, found: u32) -> Bool {
  opaque
  :sweep(start, is_clockwise) = shape else return is_distance(across, down, found)
  angle = angle_at(signed(across), down)
  not ratios_are_exact()
    or size_of(signed(across)) >= 1 << 20
    or size_of(down) >= 1 << 20
    or found == ((if is_clockwise { angle - start } else { start - angle }) + turn) % turn
}

// What `wrap` gives for one position.
spec fn Gauge.wrapping(self, position: u32) -> u32 {
  opaque
  if @period == 0 { return position }
  rest = position -% high_product(position, @period_reciprocal) *% @period
  min(rest, rest -% @period)
}

pub proof fn Gauge.wraps_exactly(self, plan: Plan, position: u32) {
  require @is_wrapping(plan), position < turn
  claim @wrapping(position) == plan.ramp.wrapped(position), @wrapping(position) < turn

  if @period != 0 {
    guess = high_product(position, @period_reciprocal)
    quotient_is_close(position, @period, 1 << 32, @period_reciprocal, guess)
    rest = position - guess * @period
    if rest < @period {
      modulo_is(position, @period, guess, rest)
    } else {
      modulo_is(position, @period, guess + 1, rest - @period)
    }
  }
}

pub spec fn Sample.is_measured(self, gauge: Gauge, down: Offset) -> Bool {
  opaque
  every k in 0..lane_count {
    is_position(gauge.shape, @across[k], down, @positions[k])
      and @is_of(gauge, k, gauge.wrapping(@positions[k]))
  }
}

// What the claims about pixels suppose. Only a sweep takes ratios, so for any other gradient this
// is simply true.
pub spec fn has_exact_ratios(plan: Plan) -> Bool {
  plan.field.shape is not :sweep(_, _) or ratios_are_exact()
}

// Whether a lane holds the point at column x.
pub spec fn Sample.has_point(
  self,
  gauge: Gauge,
  plan: Plan,
  k: Lane16,
  x: Int,
  y: Coordinate,
) -> Bool {
  is_in_range(plan, x, y)
    and @across[k] == wrapped(plan.field.across(x))
    and @positions[k] == plan.field.position_at(x, y)
    and @is_at(gauge, plan, k, plan.field.position_at(x, y))
}

pub proof fn position_is_exact(plan: Plan, x: Int, y: Coordinate, found: u32) {
  require plan.field.shape is not :linear(_, _), has_exact_ratios(plan), is_in_range(plan, x, y)
  require is_position(plan.field.shape, wrapped(plan.field.across(x)), plan.field.down(y), found)
  claim found == plan.field.position_at(x, y)

  has_short_sides(plan, x, y)
  unfold is_position(plan.field.shape, wrapped(plan.field.across(x)), plan.field.down(y), found)
}

pub proof fn Sample.measures(self, gauge: Gauge, plan: Plan, k: Lane16, x: Int, y: Coordinate) {
  require plan.field.shape is not :linear(_, _)
  require gauge.suits(plan), has_exact_ratios(plan), @is_measured(gauge, plan.field.down(y))
  require is_in_range(plan, x, y) and @across[k] == wrapped(plan.field.across(x))
  claim @has_point(gauge, plan, k, x, y)

  gauge.wraps_as_ramp(plan)
  position_is_exact(plan, x, y, @positions[k])
  gauge.wraps_exactly(plan, @positions[k])
  @is_exact(gauge, plan, k, plan.field.position_at(x, y))
}

// The rank of a point, whose sides are given.
pub spec fn rank_at(across: Int, down: Int) -> Int {
  opaque
  2 * (across * across / 512 + down * down / 512) + min(across, 1)
}

// What `ranks` gives for one point.
pub spec fn lane_rank(across: u32, down: Offset) -> u32 {
  opaque
  2 *% (high_product(across <<% 12, across <<% 11) +% u32.wrap((down * down) >> 9))
    +% min(across, 1)
}

pub proof fn rank_fits(across: Int, down: Offset) {
  require 0 <= across, across * across + down * down <= range * range
  claim across < 1 << 20,
    0 <= across * across,
    0 <= down * down,
    0 <= rank_at(across, down) < u32.max_value()
  claim lane_rank(wrapped(across), down) == rank_at(across, down)
}

// Whether a side is a whole number of pixels from this one, on either side of the center.
pub spec fn is_on_grid(side: Int, other: Int) -> Bool {
  (side - other) % subpixels == 0 or (side + other) % subpixels == 0
}

proof fn low_bits_agree(side: Int, other: Int) {
  require is_on_grid(side, other)
  claim side * side % 512 == other * other % 512

  near = if (side - other) % subpixels == 0 { other } else { -other }
  pixels = (side - near) / subpixels
  prove side == near + pixels * subpixels
}

// Ranks compare as reaches do, at any pixel of a row, and at the row's nearest point.
pub proof fn rank_compares(field: Field, across: Offset, y: Coordinate, reach: Reach) {
  require 0 <= across, across == 0 or is_on_grid(across, field.across(0))
  require field.reach_across(across, y) <= range * range
  claim (lane_rank(wrapped(across), field.down(y)) >= least_rank_of(reach, field))
    == (field.reach_across(across, y) >= reach)

  down = field.down(y)
  rank_fits(across, down)
  low_bits_agree(down, field.down(0))
  if across != 0 { low_bits_agree(across, field.across(0)) }
}

pub proof fn Gauge.has_ranks(self, plan: Plan, lane: Lane16, scale: Scale) {
  require @suits(plan), lane < @count

  spec index = index_in(plan, lane)
  claim index < plan.styles.size
    and @entry(lane).step_from[scale - narrowest]
      == least_rank_of(plan.styles[index].step_from[scale], plan.field)
    and every c in 0..3 {
      @entry(lane).dither_from[c] == least_rank_of(plan.styles[index].dither_from[c], plan.field)
    }

  @has_entry(plan, lane)
}

// What `dither_ranks` gives for one point.
pub spec fn Gauge.dither_rank(self, across: u32, down: Offset) -> u32 {
  if @shape is :radial { 0 } else { lane_rank(magnitude(across), down) }
}

pub proof fn Gauge.ranks_dither(self, plan: Plan, x: Int, y: Coordinate, lane: Lane16, c: Channel) {
  require @suits(plan),
    is_in_range(plan, x, y) and lane < @count and index_in(plan, lane) == index_at(plan, x, y)

  spec (across, down) = (plan.field.across(x), plan.field.down(y))
  claim (@dither_rank(wrapped(across), down) >= @dither_from[c][lane])
    == is_dithered_at(plan, x, y, c)
  claim (rank_at(size_of(across), down) >= @dither_from[c][lane]) == is_dithered_at(plan, x, y, c)

  @has_entry(plan, lane)
  unfold @entry(lane).is_for(plan, index_in(plan, lane))
  has_short_sides(plan, x, y)
  unfold plan.field.reach_across(size_of(across), y)
  prove size_of(across) * size_of(across) == across * across
  rank_fits(size_of(across), down)
  rank_compares(plan.field, size_of(across), y, plan.styles[index_at(plan, x, y)].dither_from[c])
  if @shape is :radial { @dithers_by_segment(plan, lane, c) }
}

// Whether `dither` added to these levels what the pixels from each lane's column need.
pub spec fn Gauge.is_dithering(
  self,
  sum: u32,
  level: u32,
  c: Channel,
  segment: u32,
  across: u32,
  down: Offset,
  threshold: u32,
) -> Bool {
  sum
    == level
      +% if @dither_rank(across, down) >= @dither_from[c][segment & 15] {
        threshold
      } else {
        u32(one_level / 2)
      }
}

// A pixel that no cell steps is just what its lane measured.
pub proof fn Sample.gives_pixel(
  self,
  gauge: Gauge,
  plan: Plan,
  k: Lane16,
  x: Coordinate,
  y: Coordinate,
  sums: [Lanes; 3],
) {
  require plan.field.shape is not :linear(_, _)
  require gauge.suits(plan), has_exact_ratios(plan), @is_measured(gauge, plan.field.down(y))
  require is_in_range(plan, x, y),
    @across[k] == wrapped(plan.field.across(x)),
    is_settled(plan, x, narrowest - 1, y)
  require every c in 0..3 {
    gauge.is_dithering(
      sums[c][k],
      @levels[c][k],
      c,
      @segments[k],
      @across[k],
      plan.field.down(y),
      threshold_at(:fill, x, y, true),
    )
  }

  claim plan.packer.packed(sums[0][k], sums[1][k], sums[2][k]) == pixel_at(plan, x, y)

  @measures(gauge, plan, k, x, y)
  prove every c in 0..3 { sums[c][k] == sum_at(plan, x, y, c) } by {
    gauge.ranks_dither(plan, x, y, @segments[k], c)
    sum_is_measured(plan, x, y, c)
  }

  packs_as_pixel(plan, x, y, sums[0][k], sums[1][k], sums[2][k])
}

// A cell that has a pixel too near the center can only be stepped if it's flat.
proof fn Gauge.near_cell_is_flat(self, plan: Plan, x: Coordinate, y: Coordinate, scale: Scale) {
  require @suits(plan), plan.field.shape is not :linear(_, _)
  require plan.field.reach_at(x, y) < @least_step_from[scale - narrowest]
  claim is_flat_at(plan, x, y) or not steps(plan, left_of(x, scale), scale, y)

  (left, position) = (left_of(x, scale), plan.field.position_at(x, y))
  if steps(plan, left, scale, y) {
    cell_is_uniform(plan, left, scale, x, y)
    plan.field.reach_is_between(left, x, left + (1 << scale), y)
    @has_lane(plan, position)
    @has_entry(plan, index_at(plan, x, y) - index_in(plan, 0))
  }
}

pub proof fn Gauge.settles(self, plan: Plan, x: Coordinate, y: Coordinate, most: Int) {
  require @suits(plan), plan.field.shape is not :linear(_, _), narrowest - 1 <= most <= widest
  require most == widest or plan.field.reach_at(x, y) < @least_step_from[most + 1 - narrowest]
  claim is_settled(plan, x, most, y)

  prove every scale in most + 1..=widest {
    is_flat_at(plan, x, y) or not steps(plan, left_of(x, scale), scale, y)
  } by {
    @near_cell_is_flat(plan, x, y, scale)
  }
}
