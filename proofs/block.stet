part of block

// What's measured in a block: each slot's edge and middle, and the levels at the block's end.
spec data Points { edges: Sample, middles: Sample, end_levels: [u32; 3] }

// The first slot of the cell of this scale that holds slot k.
spec fn first_slot(k: Lane16, scale: Scale) -> Int {
  claim 0 <= result <= k < result + slots_in(scale) <= lane_count by { cases scale }

  (k >> (scale - narrowest)) << (scale - narrowest)
}

spec fn slots_in(scale: Scale) -> Int { 1 << (scale - narrowest) }

spec fn at_edge(values: Lanes, at_end: u32, slot: Int) -> u32 {
  if 0 <= slot < lane_count { values[slot] } else { at_end }
}

// Whether the cell of this scale around slot k is kept.
spec fn is_kept(
  gauge: Gauge,
  edges: Sample,
  middles: Sample,
  end_position: u32,
  down: Offset,
  k: Lane16,
  scale: Scale,
) -> Bool {
  first = first_slot(k, scale)
  last = at_edge(edges.positions, end_position, first + slots_in(scale))
  if scale == narrowest {
    keeps(gauge, middles, k, edges.positions[k], last, scale, down)
  } else {
    keeps(gauge, edges, first + slots_in(scale) / 2, edges.positions[first], last, scale, down)
  }
}

spec fn is_widest_kept(
  gauge: Gauge,
  edges: Sample,
  middles: Sample,
  end_position: u32,
  down: Offset,
  most: Scale,
  k: Lane16,
  found: u32,
) -> Bool {
  opaque
  (found == 0
      or narrowest <= found <= most
        and is_kept(gauge, edges, middles, end_position, down, k, found))
    and every scale in narrowest..=most {
      scale <= found or not is_kept(gauge, edges, middles, end_position, down, k, scale)
    }
}

// The lane that judges the wider cell around slot k, which has twice 2^doubling slots.
spec fn judge_of(k: Lane16, doubling: Int) -> Int {
  require 0 <= doubling < 4
  claim 0 <= result < lane_count by { cases doubling }

  first_slot(k, narrowest + 1 + doubling) + (1 << doubling)
}

proof fn tables_hold_cell(k: Lane16, doubling: Int) {
  require 0 <= doubling < 4

  spec (judge, scale, half) = (judge_of(k, doubling), narrowest + 1 + doubling, u32(1) << doubling)
  claim ((u32(k) & ~(2 * half - 1)) | half) & 15 == judge
  claim wider_scales[judge] == scale,
    firsts[judge] == first_slot(k, scale),
    half == slots_in(scale) / 2
  claim lasts[judge] == (first_slot(k, scale) + slots_in(scale)) % lane_count
}

// A scale as a mark, if that cell is kept.
spec fn mark_of(
  gauge: Gauge,
  edges: Sample,
  middles: Sample,
  end_position: u32,
  down: Offset,
  most: Scale,
  k: Lane16,
  scale: Scale,
) -> Int {
  opaque
  if scale <= most and is_kept(gauge, edges, middles, end_position, down, k, scale) {
    scale
  } else {
    0
  }
}

spec fn best_mark(
  gauge: Gauge,
  edges: Sample,
  middles: Sample,
  end_position: u32,
  down: Offset,
  most: Scale,
  k: Lane16,
  scale: Int,
) -> Int {
  require narrowest <= scale <= widest
  decreases scale

  mark = mark_of(gauge, edges, middles, end_position, down, most, k, scale)
  if scale == narrowest {
    mark
  } else {
    max(best_mark(gauge, edges, middles, end_position, down, most, k, scale - 1), mark)
  }
}

proof fn best_is_widest(
  gauge: Gauge,
  edges: Sample,
  middles: Sample,
  end_position: u32,
  down: Offset,
  most: Scale,
  k: Lane16,
  found: u32,
) {
  require found == best_mark(gauge, edges, middles, end_position, down, most, k, widest)
  claim is_widest_kept(gauge, edges, middles, end_position, down, most, k, found)
}

// What `step_slots` works out for slot k, whose cell has this scale: the cell's first slot, one
// channel's parabola, and whether that channel is dithered.
spec fn lane_span(scale: u32) -> u32 { u32(1) <<% Int((scale -% u32(narrowest)) & 31) }
spec fn lane_first(k: Lane16, scale: u32) -> u32 { u32(k) & (0 -% lane_span(scale)) }

spec fn Points.curve(self, k: Lane16, scale: u32, c: Channel) -> Parabola {
  opaque
  first = lane_first(k, scale)
  (halfway, last) = ((first +% (lane_span(scale) >> 1)) & 15, (first +% lane_span(scale)) & 15)
  lane_parabola(
    @edges.levels[c][first & 15],
    if scale == narrowest { @middles.levels[c][k] } else { @edges.levels[c][halfway] },
    if last == 0 { @end_levels[c] } else { @edges.levels[c][last] },
    scale,
  )
}

spec fn Points.is_dithered(self, gauge: Gauge, down: Offset, k: Lane16, c: Channel) -> Bool {
  gauge.dither_rank(@edges.across[k], down) >= gauge.dither_from[c][@edges.segments[k] & 15]
}

spec fn inset_of(k: Lane16, scale: u32) -> u32 {
  opaque
  (u32(k) -% lane_first(k, scale)) *% u32(slot_width)
}

spec fn Points.pixel(
  self,
  gauge: Gauge,
  packer: Packer,
  down: Offset,
  y: Coordinate,
  k: Lane16,
  scale: u32,
  column: Int,
) -> u32 {
  opaque
  stepped_pixel(
    packer,
    [@curve(k, scale, 0), @curve(k, scale, 1), @curve(k, scale, 2)],
    [
      @is_dithered(gauge, down, k, 0),
      @is_dithered(gauge, down, k, 1),
      @is_dithered(gauge, down, k, 2),
    ],
    inset_of(k, scale) + column,
    column,
    y,
  )
}

// Whether a lane has come i pixels along a parabola. One that isn't dithered has its half added.
spec fn has_come(
  curve: Parabola,
  is_dithered: Bool,
  i: Int,
  level: u32,
  difference: u32,
  second_difference: u32,
) -> Bool {
  opaque
  level == curve.value(i) +% (if is_dithered { 0 } else { u32(one_level / 2) })
    and difference == curve.gain(i, 1)
    and second_difference == wrapped(2 * curve.bend)
}

proof fn starts_along(curve: Parabola, is_dithered: Bool, i: u32) {
  spec slope = curve.slope +% i *% curve.bend
  spec level = curve.start +% i *% slope
  claim has_come(
    curve,
    is_dithered,
    i,
    if is_dithered { level } else { level +% u32(one_level / 2) },
    slope +% i *% curve.bend +% curve.bend,
    curve.bend +% curve.bend,
  )
}

proof fn comes_on(
  curve: Parabola,
  is_dithered: Bool,
  i: Int,
  level: u32,
  difference: u32,
  second_difference: u32,
) {
  require has_come(curve, is_dithered, i, level, difference, second_difference)
  claim has_come(
    curve,
    is_dithered,
    i + 1,
    level +% difference,
    difference +% second_difference,
    second_difference,
  )
  claim level == curve.value(i) +% (if is_dithered { 0 } else { u32(one_level / 2) })
}

spec fn Points.have_come(
  self,
  gauge: Gauge,
  down: Offset,
  scales: Lanes,
  c: Channel,
  column: Int,
  levels: Lanes,
  differences: Lanes,
  second_differences: Lanes,
) -> Bool {
  opaque
  every k in 0..lane_count {
    has_come(
      @curve(k, scales[k], c),
      @is_dithered(gauge, down, k, c),
      inset_of(k, scales[k]) + column,
      levels[k],
      differences[k],
      second_differences[k],
    )
  }
}

spec fn Points.have_sums(
  self,
  gauge: Gauge,
  down: Offset,
  y: Coordinate,
  scales: Lanes,
  c: Channel,
  column: Int,
  sums: Lanes,
) -> Bool {
  every k in 0..lane_count {
    sums[k]
      == @curve(k, scales[k], c).value(inset_of(k, scales[k]) + column)
        +% threshold_at(:fill, column, y, @is_dithered(gauge, down, k, c))
  }
}

proof fn Points.come_on(
  self,
  gauge: Gauge,
  down: Offset,
  y: Coordinate,
  scales: Lanes,
  c: Channel,
  column: Int,
  levels: Lanes,
  differences: Lanes,
  second_differences: Lanes,
  next_levels: Lanes,
  next_differences: Lanes,
  sums: Lanes,
) {
  require @have_come(gauge, down, scales, c, column, levels, differences, second_differences)
  require every k in 0..lane_count {
    next_levels[k] == levels[k] +% differences[k]
      and next_differences[k] == differences[k] +% second_differences[k]
      and sums[k]
        == if @is_dithered(gauge, down, k, c) {
          levels[k] +% threshold_at(:fill, column, y, true)
        } else {
          levels[k]
        }
  }

  claim @have_come(
    gauge,
    down,
    scales,
    c,
    column + 1,
    next_levels,
    next_differences,
    second_differences,
  )
  claim @have_sums(gauge, down, y, scales, c, column, sums)

  prove every k in 0..lane_count {
    has_come(
      @curve(k, scales[k], c),
      @is_dithered(gauge, down, k, c),
      inset_of(k, scales[k]) + column + 1,
      next_levels[k],
      next_differences[k],
      second_differences[k],
    )
      and sums[k]
        == @curve(k, scales[k], c).value(inset_of(k, scales[k]) + column)
          +% threshold_at(:fill, column, y, @is_dithered(gauge, down, k, c))
  } by {
    comes_on(
      @curve(k, scales[k], c),
      @is_dithered(gauge, down, k, c),
      inset_of(k, scales[k]) + column,
      levels[k],
      differences[k],
      second_differences[k],
    )
  }
}

// Whether these are the points of the block that starts at `left`, as far as column x needs them.
spec fn Points.serve(
  self,
  end_position: u32,
  gauge: Gauge,
  plan: Plan,
  most: Scale,
  left: Left,
  x: Coordinate,
  y: Coordinate,
) -> Bool {
  down = plan.field.down(y)
  has_exact_ratios(plan)
    and can_survey(gauge, plan, x, y, 1)
    and left_of(left, most) == left
    and left <= x < left + block_width
    and @edges.is_measured(gauge, down)
    and @middles.is_measured(gauge, down)
    and (every k in 0..lane_count {
      @edges.across[k] == wrapped(plan.field.across(left) + k * slot_width * subpixels)
        and @middles.across[k]
          == wrapped(plan.field.across(left + slot_width / 2) + k * slot_width * subpixels)
    })
    and (x < left + block_width - (1 << most)
      or end_position == plan.field.position_at(left + block_width, y) and every c in 0..3 {
        @end_levels[c] == measured_at(plan, left + block_width, y, c)
      })
}

proof fn slots_are_cells(most: Scale, left: Int, x: Int, scale: Scale) {
  require left_of(left, most) == left, left <= x < left + block_width, scale <= most

  spec first = first_slot((x - left) / slot_width, scale)
  claim left_of(x, scale) == left + first * slot_width, 1 << scale == slots_in(scale) * slot_width
  claim 1 << (scale - 1)
    == if scale == narrowest { slot_width / 2 } else { slots_in(scale) / 2 * slot_width }
  claim first + slots_in(scale) < lane_count or x >= left + block_width - (1 << most)
  claim scale > narrowest or first == (x - left) / slot_width
}

proof fn Points.have_edge(
  self,
  end_position: u32,
  gauge: Gauge,
  plan: Plan,
  most: Scale,
  left: Left,
  x: Coordinate,
  y: Coordinate,
  slot: Int,
) {
  require @serve(end_position, gauge, plan, most, left, x, y), 0 <= slot <= lane_count
  require slot < lane_count or x >= left + block_width - (1 << most)

  spec column = left + slot * slot_width
  claim is_in_range(plan, column, y)
  claim at_edge(@edges.positions, end_position, slot) == plan.field.position_at(column, y)
  claim every c in 0..3 {
    at_edge(@edges.levels[c], @end_levels[c], slot) == measured_at(plan, column, y, c)
  }

  claim slot == lane_count or @edges.has_point(gauge, plan, slot, column, y)

  if slot < lane_count { @edges.measures(gauge, plan, slot, column, y) }
}

proof fn Points.judge(
  self,
  end_position: u32,
  gauge: Gauge,
  plan: Plan,
  most: Scale,
  left: Left,
  x: Coordinate,
  y: Coordinate,
  scale: Scale,
) {
  require @serve(end_position, gauge, plan, most, left, x, y), scale <= most

  spec (k, down) = ((x - left) / slot_width, plan.field.down(y))
  claim is_judged(
    plan,
    left_of(x, scale),
    scale,
    y,
    is_kept(gauge, @edges, @middles, end_position, down, k, scale),
  )

  slots_are_cells(most, left, x, scale)
  (first, cell) = (first_slot(k, scale), left_of(x, scale))
  last = at_edge(@edges.positions, end_position, first + slots_in(scale))
  @have_edge(end_position, gauge, plan, most, left, x, y, first)
  @have_edge(end_position, gauge, plan, most, left, x, y, first + slots_in(scale))
  if scale == narrowest {
    @middles.measures(gauge, plan, k, cell + slot_width / 2, y)
    keeps_rightly(gauge, plan, @middles, k, @edges.positions[k], last, cell, scale, y)
  } else {
    @have_edge(end_position, gauge, plan, most, left, x, y, first + slots_in(scale) / 2)
    keeps_rightly(
      gauge,
      plan,
      @edges,
      first + slots_in(scale) / 2,
      @edges.positions[first],
      last,
      cell,
      scale,
      y,
    )
  }
}

proof fn lanes_find_slots(k: Lane16, scale: Scale) {
  spec (first, span) = (lane_first(k, u32(scale)), lane_span(u32(scale)))
  claim first & 15 == first_slot(k, scale),
    (first +% (span >> 1)) & 15 == first_slot(k, scale) + slots_in(scale) / 2
  claim (first +% span) & 15 == (first_slot(k, scale) + slots_in(scale)) % lane_count
  claim inset_of(k, u32(scale)) == (k - first_slot(k, scale)) * slot_width
}

proof fn Points.fit(
  self,
  end_position: u32,
  gauge: Gauge,
  plan: Plan,
  most: Scale,
  left: Left,
  x: Coordinate,
  y: Coordinate,
  scale: Scale,
  c: Channel,
) {
  require @serve(end_position, gauge, plan, most, left, x, y),
    scale <= most,
    steps(plan, left_of(x, scale), scale, y)

  spec (k, cell) = ((x - left) / slot_width, left_of(x, scale))
  claim @curve(k, u32(scale), c) == parabola_of(plan, cell, scale, y, c)
  claim @is_dithered(gauge, plan.field.down(y), k, c) == is_dithered_at(plan, cell, y, c)

  slots_are_cells(most, left, x, scale)
  lanes_find_slots(k, scale)
  first = first_slot(k, scale)
  @have_edge(end_position, gauge, plan, most, left, x, y, first)
  @have_edge(end_position, gauge, plan, most, left, x, y, first + slots_in(scale) / 2)
  @have_edge(end_position, gauge, plan, most, left, x, y, first + slots_in(scale))
  if scale == narrowest { @middles.measures(gauge, plan, k, cell + slot_width / 2, y) }
  halfway = if scale == narrowest {
    @middles.levels[c][k]
  } else {
    @edges.levels[c][first + slots_in(scale) / 2]
  }

  last = at_edge(@edges.levels[c], @end_levels[c], first + slots_in(scale))
  parabola_fits_lanes(plan, cell, scale, y, c, @edges.levels[c][first], halfway, last)

  @have_edge(end_position, gauge, plan, most, left, x, y, k)
  cell_is_uniform(plan, cell, scale, left + k * slot_width, y)
  gauge.ranks_dither(plan, left + k * slot_width, y, @edges.segments[k], c)
}

// A slot that has a cell steps to the right pixel, and one that has none is right to be measured.
proof fn Points.give_pixel(
  self,
  end_position: u32,
  gauge: Gauge,
  plan: Plan,
  most: Scale,
  left: Left,
  x: Coordinate,
  y: Coordinate,
  scale: u32,
) {
  require @serve(end_position, gauge, plan, most, left, x, y), is_settled(plan, x, most, y)

  spec (k, down) = ((x - left) / slot_width, plan.field.down(y))

  require is_widest_kept(gauge, @edges, @middles, end_position, down, most, k, scale)

  claim if scale == 0 {
    is_settled(plan, x, narrowest - 1, y)
  } else {
    @pixel(gauge, plan.packer, down, y, k, scale, (x - left) % slot_width) == pixel_at(plan, x, y)
  }

  least = max(Int(scale), narrowest - 1)
  prove every wider in least + 1..=most { is_judged(plan, left_of(x, wider), wider, y, false) } by {
    @judge(end_position, gauge, plan, most, left, x, y, wider)
  }

  settles_down(plan, x, y, most, least)
  if scale != 0 {
    @judge(end_position, gauge, plan, most, left, x, y, least)
    settled_is_chosen(plan, x, least, y)
    @fit(end_position, gauge, plan, most, left, x, y, least, 0)
    @fit(end_position, gauge, plan, most, left, x, y, least, 1)
    @fit(end_position, gauge, plan, most, left, x, y, least, 2)
    slots_are_cells(most, left, x, least)
    lanes_find_slots(k, least)
    prove ((x - left) % slot_width) & 7 == x & 7
    unfold @pixel(gauge, plan.packer, down, y, k, scale, (x - left) % slot_width)
    stepped_pixel_is_right(
      plan,
      left_of(x, least),
      least,
      x,
      y,
      [@curve(k, scale, 0), @curve(k, scale, 1), @curve(k, scale, 2)],
      [
        @is_dithered(gauge, down, k, 0),
        @is_dithered(gauge, down, k, 1),
        @is_dithered(gauge, down, k, 2),
      ],
    )
  }
}

// Whether this is the pixel at column x, if that's one that's measured by itself.
spec fn is_measured_pixel<P: Pixel>(
  gauge: Gauge,
  plan: Plan,
  x: Int,
  y: Coordinate,
  pixel: P,
) -> Bool {
  opaque
  not (size_of(x) <= max_coordinate
      and gauge.suits(plan)
      and plan.field.shape is not :linear(_, _)
      and has_exact_ratios(plan)
      and is_in_range(plan, x, y)
      and is_settled(plan, x, narrowest - 1, y))
    or identical(pixel, P.from_bits(pixel_at(plan, x, y)))
}

proof fn lane_is_pixel<P: Pixel>(
  gauge: Gauge,
  plan: Plan,
  sample: Sample,
  sums: [Lanes; 3],
  k: Lane16,
  x: Column,
  y: Coordinate,
  pixel: P,
) {
  require sample.is_measured(gauge, plan.field.down(y)),
    sample.across[k] == wrapped(plan.field.across(x))
  require every c in 0..3 {
    gauge.is_dithering(
      sums[c][k],
      sample.levels[c][k],
      c,
      sample.segments[k],
      sample.across[k],
      plan.field.down(y),
      threshold_at(:fill, x, y, true),
    )
  }

  require identical(pixel, P.from_bits(plan.packer.packed(sums[0][k], sums[1][k], sums[2][k])))
  claim is_measured_pixel(gauge, plan, x, y, pixel)

  if size_of(x) <= max_coordinate
      and gauge.suits(plan)
      and plan.field.shape is not :linear(_, _)
      and has_exact_ratios(plan)
      and is_in_range(plan, x, y)
      and is_settled(plan, x, narrowest - 1, y) {
    sample.gives_pixel(gauge, plan, k, x, y, sums)
  }
}

spec fn has_slot(slots: u16, k: Int) -> Bool { 0 <= k < lane_count and (u64(slots) >> k) & 1 == 1 }

proof fn lowest_is_taken(slots: u16) {
  claim 0 <= slots.trailing_zeros() <= lane_count, slots == 0 or slots & (slots -% 1) < slots
  claim slots & (slots -% 1) <= slots,
    slots.trailing_zeros() == lane_count or has_slot(slots, slots.trailing_zeros())
  claim every k in 0..lane_count {
    has_slot(slots & (slots -% 1), k) == (has_slot(slots, k) and k != slots.trailing_zeros())
  }
}

proof fn run_has_slot(inset: Int, size: Int, slots: u16, j: Int) {
  require 0 <= inset <= j < inset + size <= block_width

  spec in_run = (1 << ((inset + size + slot_width - 1) >> narrowest)) - (1 << (inset >> narrowest))
  claim 0 <= in_run < 1 << 16
    and has_slot(slots & u16(in_run), j / slot_width) == has_slot(slots, j / slot_width)
}
