part of short

// The lane that holds the middle of the cell of this scale, around the window's slot of 8 columns.
spec fn lane_for(slot: Int, scale: Scale) -> Int {
  require 0 <= slot < 4
  claim 0 <= result < 12

  if scale == narrowest { slot } else { 2 * scale - 4 + slot / 2 }
}

// Each layout has the middle and the ends of every cell that meets its window.
proof fn layout_has_points(place: Int, slot: Int, scale: Scale) {
  require 0 <= place < 8, 0 <= slot < 4

  spec (layout, lane) = (layouts[place], lane_for(slot, scale))
  spec left = left_of(16 * place + 8 * slot, scale) - 16 * place
  claim scales[lane] == scale
  claim layout.across[lane] == wrapped((left + (1 << (scale - 1))) * subpixels)
  claim layout.across[layout.firsts[lane] & 15] == wrapped(left * subpixels)
  claim layout.across[layout.lasts[lane] & 15] == wrapped((left + (1 << scale)) * subpixels)
}

proof fn window_has_cell(x: Int, column: Int, scale: Scale) {
  spec (start, place) = (x & -16, (x >> 4) & 7)

  require size_of(x) <= max_coordinate, start <= column < start + window

  claim left_of(column, scale)
    == start + left_of(16 * place + 8 * ((column - start) / 8), scale) - 16 * place
}

spec fn mark_for(lane: Int, scale: Scale) -> Int { (((1 << scale) - 1) << 4) + lane }

proof fn mark_holds_cell(lane: Lane16, scale: Scale, mark: u32, x: Coordinate) {
  require mark == mark_for(lane, scale)
  claim mark != 0, mark & 15 == lane, u32.wrap(x) & (mark >> 4) == x - left_of(x, scale)
}

// Whether a slot's mark is that of the widest cell around it whose own mark isn't 0.
spec fn is_widest_mark(own: Lanes, slot: Int, mark: u32) -> Bool {
  require 0 <= slot < 4

  mark == max(
    max(own[slot], own[4 + slot / 2]),
    max(max(own[6 + slot / 2], own[8 + slot / 2]), own[10 + slot / 2]),
  )
}

// Whether the points are those of the window that holds column x, and have been judged and fitted.
spec fn is_surveyed(
  gauge: Gauge,
  plan: Plan,
  x: Coordinate,
  y: Coordinate,
  points: Sample,
  own: Lanes,
  curves: [Parabolas; 3],
) -> Bool {
  opaque
  (layout, down) = (layouts[(x >> 4) & 7], plan.field.down(y))
  points.is_measured(gauge, down) and every k in 0..lane_count {
    is_lane_surveyed(gauge, plan.field.across(x & -16), down, layout, points, own, curves, k)
  }
}

spec fn is_lane_surveyed(
  gauge: Gauge,
  left: Offset,
  down: Offset,
  layout: Points,
  points: Sample,
  own: Lanes,
  curves: [Parabolas; 3],
  k: Lane16,
) -> Bool {
  (first, last) = (layout.firsts[k] & 15, layout.lasts[k] & 15)
  is_kept =
    keeps(gauge, points, k, points.positions[first], points.positions[last], scales[k], down)
  points.across[k] == u32.wrap(left) +% layout.across[k]
    and own[k] == (if is_kept { mark_for(k, scales[k]) } else { 0 })
    and every c in 0..3 {
      curves[c].lane(k) == lane_parabola(
        points.levels[c][first],
        points.levels[c][k],
        points.levels[c][last],
        scales[k],
      )
    }
}

proof fn has_point(
  gauge: Gauge,
  plan: Plan,
  x: Coordinate,
  y: Coordinate,
  points: Sample,
  own: Lanes,
  curves: [Parabolas; 3],
  k: Lane16,
  column: Int,
) {
  require gauge.suits(plan),
    plan.field.shape is not :linear(_, _),
    has_exact_ratios(plan),
    is_surveyed(gauge, plan, x, y, points, own, curves),
    is_in_range(plan, column, y)
  require layouts[(x >> 4) & 7].across[k] == wrapped((column - (x & -16)) * subpixels)
  claim points.has_point(gauge, plan, k, column, y)

  points.measures(gauge, plan, k, column, y)
}

// Whether a lane has the segment and the parabolas of a cell.
spec fn has_curves(
  gauge: Gauge,
  plan: Plan,
  segments: Lanes,
  curves: [Parabolas; 3],
  lane: Lane16,
  left: Left,
  scale: Scale,
  y: Coordinate,
) -> Bool {
  segments[lane] < min(gauge.count, lane_count)
    and index_in(plan, segments[lane]) == index_at(plan, left, y)
    and every c in 0..3 { curves[c].lane(lane) == parabola_of(plan, left, scale, y, c) }
}

proof fn cell_is_surveyed(
  gauge: Gauge,
  plan: Plan,
  x: Coordinate,
  y: Coordinate,
  points: Sample,
  own: Lanes,
  curves: [Parabolas; 3],
  column: Coordinate,
  scale: Scale,
) {
  require has_exact_ratios(plan),
    can_survey(gauge, plan, column, y, 1),
    is_surveyed(gauge, plan, x, y, points, own, curves)
  require x & -16 <= column < (x & -16) + window

  spec (lane, left) = (lane_for((column - (x & -16)) / 8, scale), left_of(column, scale))
  claim is_judged(plan, left, scale, y, own[lane] != 0)
  claim own[lane] == 0
    or own[lane] == mark_for(lane, scale)
      and has_curves(gauge, plan, points.segments, curves, lane, left, scale, y)

  layout = layouts[(x >> 4) & 7]
  (first, last, middle) =
    (layout.firsts[lane] & 15, layout.lasts[lane] & 15, left + (1 << (scale - 1)))
  layout_has_points((x >> 4) & 7, (column - (x & -16)) / 8, scale)
  window_has_cell(x, column, scale)
  has_point(gauge, plan, x, y, points, own, curves, first, left)
  has_point(gauge, plan, x, y, points, own, curves, lane, middle)
  has_point(gauge, plan, x, y, points, own, curves, last, left + (1 << scale))
  prove is_lane_surveyed(
    gauge,
    plan.field.across(x & -16),
    plan.field.down(y),
    layout,
    points,
    own,
    curves,
    lane,
  )

  keeps_rightly(
    gauge,
    plan,
    points,
    lane,
    points.positions[first],
    points.positions[last],
    left,
    scale,
    y,
  )
  if own[lane] != 0 {
    cell_is_uniform(plan, left, scale, middle, y)
    prove every c in 0..3 { curves[c].lane(lane) == parabola_of(plan, left, scale, y, c) } by {
      parabola_fits_lanes(
        plan,
        left,
        scale,
        y,
        c,
        points.levels[c][first],
        points.levels[c][lane],
        points.levels[c][last],
      )
    }
  }
}

// Whether a slot's mark leads to the pixel at a column.
spec fn Found.leads_to(
  self,
  gauge: Gauge,
  plan: Plan,
  slot: Int,
  x: Coordinate,
  y: Coordinate,
) -> Bool {
  opaque

  require 0 <= slot < 4

  (mark, lane) = (@marks[slot], @marks[slot] & 15)
  if mark == 0 { return is_settled(plan, x, narrowest - 1, y) }
  @segments[lane] < min(gauge.count, lane_count)
    and index_in(plan, @segments[lane]) == index_at(plan, x, y)
    and every c in 0..3 {
      sum_at(plan, x, y, c)
        == @curves[c].lane(lane).value(u32.wrap(x) & (mark >> 4))
          +% threshold_at(:fill, x, y, is_dithered_at(plan, x, y, c))
    }
}

proof fn Found.follows_survey(
  self,
  gauge: Gauge,
  plan: Plan,
  x: Coordinate,
  y: Coordinate,
  points: Sample,
  own: Lanes,
  column: Coordinate,
) {
  require has_exact_ratios(plan),
    can_survey(gauge, plan, column, y, 1),
    is_surveyed(gauge, plan, x, y, points, own, @curves)
  require x & -16 <= column < (x & -16) + window, @segments == points.segments

  spec slot = (column - (x & -16)) / 8

  require is_widest_mark(own, slot, @marks[slot])

  claim @leads_to(gauge, plan, slot, column, y)

  cell_is_surveyed(gauge, plan, x, y, points, own, @curves, column, 3)
  cell_is_surveyed(gauge, plan, x, y, points, own, @curves, column, 4)
  cell_is_surveyed(gauge, plan, x, y, points, own, @curves, column, 5)
  cell_is_surveyed(gauge, plan, x, y, points, own, @curves, column, 6)
  cell_is_surveyed(gauge, plan, x, y, points, own, @curves, column, 7)
  scale = widest_marked(own, slot)

  settles_down(plan, column, y, widest, scale)
  if scale >= narrowest {
    (lane, left) = (lane_for(slot, scale), left_of(column, scale))

    @steps_to(gauge, plan, slot, lane, scale, column, y)
  }
}

spec fn widest_marked(own: Lanes, slot: Int) -> Int {
  require 0 <= slot < 4

  if own[lane_for(slot, 7)] != 0 { return 7 }
  if own[lane_for(slot, 6)] != 0 { return 6 }
  if own[lane_for(slot, 5)] != 0 { return 5 }
  if own[lane_for(slot, 4)] != 0 { return 4 }
  if own[lane_for(slot, 3)] != 0 { 3 } else { 2 }
}

proof fn Found.steps_to(
  self,
  gauge: Gauge,
  plan: Plan,
  slot: Int,
  lane: Lane16,
  scale: Scale,
  x: Coordinate,
  y: Coordinate,
) {
  spec left = left_of(x, scale)

  require 0 <= slot < 4,
    @marks[slot] == mark_for(lane, scale),
    is_settled(plan, x, scale, y),
    steps(plan, left, scale, y)
  require has_curves(gauge, plan, @segments, @curves, lane, left, scale, y)

  claim @leads_to(gauge, plan, slot, x, y)

  mark_holds_cell(lane, scale, @marks[slot], x)
  settled_is_chosen(plan, x, scale, y)
  cell_is_uniform(plan, left, scale, x, y)
  sum_is_stepped(plan, left, scale, x, y, 0)
  sum_is_stepped(plan, left, scale, x, y, 1)
  sum_is_stepped(plan, left, scale, x, y, 2)
}

// Whether the marks lead to every pixel of a run that starts `inset` columns into the window.
spec fn Found.covers(
  self,
  gauge: Gauge,
  plan: Plan,
  x: Coordinate,
  inset: Int,
  y: Coordinate,
  size: Int,
) -> Bool {
  has_exact_ratios(plan)
    and can_survey(gauge, plan, x, y, size)
    and 0 <= inset <= window - size
    and every k in 0..size { @leads_to(gauge, plan, (inset + k) / 8, x + k, y) }
}

proof fn curve_has_value(curve: Parabola, i: u32) {
  claim curve.start +% i *% (curve.slope +% i *% curve.bend) == curve.value(i)
}

// Whether lane k has a pixel's segment, and its levels before their thresholds are added.
spec fn has_levels(
  gauge: Gauge,
  plan: Plan,
  segments: Lanes,
  levels: [Lanes; 3],
  k: Lane16,
  x: Coordinate,
  y: Coordinate,
) -> Bool {
  segments[k] < min(gauge.count, lane_count)
    and index_in(plan, segments[k]) == index_at(plan, x, y)
    and every c in 0..3 {
      sum_at(plan, x, y, c)
        == levels[c][k] +% threshold_at(:fill, x, y, is_dithered_at(plan, x, y, c))
    }
}

proof fn levels_give_pixel(
  gauge: Gauge,
  plan: Plan,
  segments: Lanes,
  levels: [Lanes; 3],
  sums: [Lanes; 3],
  k: Lane16,
  x: Coordinate,
  y: Coordinate,
) {
  require gauge.suits(plan),
    is_in_range(plan, x, y),
    has_levels(gauge, plan, segments, levels, k, x, y)
  require every c in 0..3 {
    gauge.is_dithering(
      sums[c][k],
      levels[c][k],
      c,
      segments[k],
      wrapped(plan.field.across(x)),
      plan.field.down(y),
      threshold_at(:fill, x, y, true),
    )
  }

  claim plan.packer.packed(sums[0][k], sums[1][k], sums[2][k]) == pixel_at(plan, x, y)

  prove every c in 0..3 { sums[c][k] == sum_at(plan, x, y, c) } by {
    gauge.ranks_dither(plan, x, y, segments[k], c)
  }

  packs_as_pixel(plan, x, y, sums[0][k], sums[1][k], sums[2][k])
}
