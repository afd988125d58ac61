part of curved

// If the farther end of a run is in range with a cell to spare, so is every column around the run.
proof fn is_all_in_range(plan: Plan, x: Coordinate, y: Coordinate, size: Size, beyond: Int) {
  spec (first, last) = (x - block_width, x + size - 1 + block_width)

  require x + size <= max_coordinate + 1, beyond == plan.field.farthest(first, last)
  require beyond * beyond + plan.field.down(y) * plan.field.down(y) <= range * range

  claim every column in first..last + 1 { is_in_range(plan, column, y) } by {
    plan.field.reach_is_between(first, column, last, y)
  }
}

// Whether no cell that's wider than `most` matters anywhere in a run.
spec fn is_all_settled(plan: Plan, x: Coordinate, y: Coordinate, size: Int, most: Int) -> Bool {
  x + size <= max_coordinate + 1
    and every column in x..x + size { is_settled(plan, column, most, y) }
}

proof fn run_settles(
  gauge: Gauge,
  plan: Plan,
  x: Coordinate,
  y: Coordinate,
  size: Size,
  far: Int,
  most: Int,
) {
  require gauge.suits(plan), plan.field.shape is not :linear(_, _), x + size <= max_coordinate + 1
  require far == plan.field.farthest(x, x + size - 1), narrowest - 1 <= most <= widest
  require most == widest
    or far * far + plan.field.down(y) * plan.field.down(y)
      < gauge.least_step_from[most + 1 - narrowest]
  claim is_all_settled(plan, x, y, size, most)

  prove every column in x..x + size { is_settled(plan, column, most, y) } by {
    plan.field.reach_is_between(x, column, x + size - 1, y)
    gauge.settles(plan, column, y, most)
  }
}

// Whether a run holds the pixels along three parabolas, from `inset` columns into their cell.
spec fn is_stepped<P: Pixel>(
  packer: Packer,
  curves: [Parabola; 3],
  is_dithered: [Bool; 3],
  inset: Int,
  x: Int,
  y: Int,
  run: [P],
) -> Bool {
  every k in 0..run.size {
    identical(run[k], P.from_bits(stepped_pixel(packer, curves, is_dithered, inset + k, x + k, y)))
  }
}

proof fn stepped_is_painted<P: Pixel>(
  plan: Plan,
  left: Left,
  scale: Scale,
  x: Coordinate,
  y: Coordinate,
  curves: [Parabola; 3],
  is_dithered: [Bool; 3],
  run: [P],
) {
  require is_fitted(plan, left, scale, y, curves, is_dithered),
    is_stepped(plan.packer, curves, is_dithered, x - left, x, y, run)
  require left <= x, x + run.size <= min(left + (1 << scale), max_coordinate + 1)
  claim is_painted(plan, x, y, run)

  prove every k in 0..run.size { identical(run[k], P.from_bits(pixel_at(plan, x + k, y))) } by {
    stepped_pixel_is_right(plan, left, scale, x + k, y, curves, is_dithered)
  }
}

// Whether lanes hold one channel of the 16 pixels from the i-th along a parabola, at column x.
spec fn is_in_step(
  curve: Parabola,
  is_dithered: Bool,
  i: Int,
  x: Int,
  y: Int,
  levels: Lanes,
  differences: Lanes,
) -> Bool {
  every k in 0..lane_count {
    levels[k] == curve.value(i + k) +% threshold_at(:fill, x + k, y, is_dithered)
      and differences[k] == curve.gain(i + k, lane_count)
  }
}

proof fn starts_in_step(curve: Parabola, i: u32, added: u32) {
  claim curve.start +% added +% i *% (curve.slope +% i *% curve.bend) == curve.value(i) +% added

  claim 16 *% curve.slope +% 256 *% curve.bend +% 32 *% (i *% curve.bend)
    == curve.gain(i, lane_count)
}

proof fn stays_in_step(
  curve: Parabola,
  is_dithered: Bool,
  i: Int,
  x: Int,
  y: Int,
  levels: Lanes,
  differences: Lanes,
  next_levels: Lanes,
  next_differences: Lanes,
) {
  require is_in_step(curve, is_dithered, i, x, y, levels, differences)
  require every k in 0..lane_count {
    next_levels[k] == levels[k] +% differences[k]
      and next_differences[k] == differences[k] +% 512 *% curve.bend
  }

  claim is_in_step(
    curve,
    is_dithered,
    i + lane_count,
    x + lane_count,
    y,
    next_levels,
    next_differences,
  )
}

// Whether these are the edges and the middles of the widest cells from `left` onward.
spec fn are_widest_cells(
  gauge: Gauge,
  plan: Plan,
  left: Left,
  y: Coordinate,
  edges: Sample,
  middles: Sample,
  marks: Lanes,
  curves: [Parabolas; 3],
) -> Bool {
  opaque
  down = plan.field.down(y)
  edges.is_measured(gauge, down)
    and middles.is_measured(gauge, down)
    and (every k in 0..lane_count {
      edges.across[k] == wrapped(plan.field.across(left) + k * block_width * subpixels)
        and middles.across[k]
          == wrapped(plan.field.across(left + block_width / 2) + k * block_width * subpixels)
    })
    and (every k in 0..cells_at_once {
      marks[k] == 0
        or keeps(gauge, middles, k, edges.positions[k], edges.positions[k + 1], widest, down)
    })
    and every c in 0..3 {
      every k in 0..cells_at_once {
        curves[c].lane(k) == lane_parabola(
          edges.levels[c][k],
          middles.levels[c][k],
          edges.levels[c][k + 1],
          u32(widest),
        )
      }
    }
}

proof fn widest_cell_is_fitted(
  gauge: Gauge,
  plan: Plan,
  left: Left,
  y: Coordinate,
  edges: Sample,
  middles: Sample,
  marks: Lanes,
  curves: [Parabolas; 3],
  k: Int,
  x: Coordinate,
  parabolas: [Parabola; 3],
  is_dithered: [Bool; 3],
) {
  spec cell = left + k * block_width

  require has_exact_ratios(plan),
    can_survey(gauge, plan, x, y, 1),
    are_widest_cells(gauge, plan, left, y, edges, middles, marks, curves)
  require 0 <= k < cells_at_once,
    marks[k] != 0,
    left % block_width == 0,
    cell <= x < cell + block_width
  require every c in 0..3 {
    parabolas[c] == curves[c].lane(k)
      and is_dithered[c]
        == (rank_at(size_of(plan.field.across(x)), plan.field.down(y))
          >= gauge.dither_from[c][middles.segments[k] & 15])
  }

  claim is_fitted(plan, cell, widest, y, parabolas, is_dithered)

  edges.measures(gauge, plan, k, cell, y)
  middles.measures(gauge, plan, k, cell + block_width / 2, y)
  edges.measures(gauge, plan, k + 1, cell + block_width, y)
  keeps_rightly(
    gauge,
    plan,
    middles,
    k,
    edges.positions[k],
    edges.positions[k + 1],
    cell,
    widest,
    y,
  )
  cell_is_uniform(plan, cell, widest, x, y)
  cell_is_uniform(plan, cell, widest, cell + block_width / 2, y)
  prove every c in 0..3 {
    parabolas[c] == parabola_of(plan, cell, widest, y, c)
      and is_dithered[c] == is_dithered_at(plan, cell, y, c)
  } by {
    parabola_fits_lanes(
      plan,
      cell,
      widest,
      y,
      c,
      edges.levels[c][k],
      middles.levels[c][k],
      edges.levels[c][k + 1],
    )
    gauge.ranks_dither(plan, x, y, middles.segments[k], c)
  }
}
