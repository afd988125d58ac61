// Paints up to 128 pixels of a radial or sweeping gradient, with a lane for each slot of 8.
//
// Each lane finds the widest cell around its slot that can be stepped, and all 16 step together.
// The slots that have no such cell are then measured a pixel at a time.

part proofs/block

import masks { Lane16 }
import ./angle { Offset }
import ./cell { Parabola, Scale, narrowest, widest }
import ./display { Channel, channels, one_level }
import ./dither { lane_thresholds, threshold, threshold_at }
import ./gauge { Gauge, Sample, has_exact_ratios, is_in_range }
import ./geometry { Column, Coordinate, max_coordinate, subpixels }
import ./lanes { Lanes, Packer, lane_count, lanes, pick, store }
import ./numbers { size_of, wrapped }
import ./pixel {
  Left, cell_is_uniform, is_dithered_at, is_painted, is_settled, left_of, measured_at, parabola_of,
  pixel_at, steps,
}
import ./span { Pixel, Plan }
import ./survey {
  Cells, Parabolas, can_survey, is_judged, keeps, keeps_rightly, lane_parabola, parabola_fits_lanes,
  settled_is_chosen, settles_down, stepped_pixel, stepped_pixel_is_right,
}

pub const block_width = 1 << widest
const slot_width = 1 << narrowest

// Apart from the first, each slot starts at the middle of one wider cell. These are that cell's
// scale, and the slots at its ends. The slot after the last one takes the place of the first.
const wider_scales: Lanes = [4, 4, 5, 4, 6, 4, 5, 4, 7, 4, 5, 4, 6, 4, 5, 4]
const firsts: Lanes = [0, 0, 0, 2, 0, 4, 4, 6, 0, 8, 8, 10, 8, 12, 12, 14]
const lasts: Lanes = [0, 2, 4, 4, 8, 6, 8, 8, 0, 10, 12, 12, 0, 14, 0, 0]

// Whether the proof covers a call of `paint`.
pub spec fn is_ready(
  gauge: Gauge,
  plan: Plan,
  most: Scale,
  x: Coordinate,
  y: Coordinate,
  size: Int,
) -> Bool {
  has_exact_ratios(plan)
    and can_survey(gauge, plan, x, y, size)
    and every column in x..x + size { is_settled(plan, column, most, y) }
}

// No cell of a scale over `most` can be stepped here, so the block can start at any multiple of
// that width. It starts at the one that's at or before x.
pub simd fn paint<P: Pixel>(
  gauge: Gauge,
  plan: Plan,
  most: Scale,
  x: Coordinate,
  y: Coordinate,
  edit run: [P],
) {
  require (x & ((1 << most) - 1)) + run.size <= block_width
  proved require plan.field.shape is not :linear(_, _)
  claim if is_ready(gauge, plan, most, x, y, run.size) { is_painted(plan, x, y, run) }
  claim terminates

  (inset, down) = (x & ((1 << most) - 1), plan.field.down(y))
  left = x - inset
  prove 0 <= inset < block_width and left_of(left, most) == left and left % slot_width == 0

  (edges, middles) = gauge.measure_two(
    plan.field.lanes_across(left, slot_width),
    plan.field.lanes_across(left + slot_width / 2, slot_width),
    down,
  )

  // Only the last cell needs the point at the block's end.
  var end_position = u32(0), end_levels = [u32(0); 3]
  if inset + run.size > block_width - (1 << most) {
    position = plan.field.position(left + block_width, y)
    (index, offset) = plan.ramp.place(position)
    segment = plan.ramp.segments[index]
    end_position = u32(position)
    end_levels = channels(c => u32(segment.level(c, segment.fraction(offset))))
  }

  scales = choose_scales(gauge, edges, middles, end_position, most, down)
  columns = step_slots(gauge, plan.packer, edges, middles, end_levels, scales, down, y)

  // There's room for one slot too many, and to read 16 from any pixel.
  var pixels = [P.from_bits(0); block_width + lane_count]
  groups = transpose(columns)
  for g in 0..slot_width {
    invariant every j in 0..g * lane_count {
      identical(pixels[j], P.from_bits(columns[j % slot_width][j / slot_width]))
    }

    store(groups[g], edit pixels[g * lane_count..(g + 1) * lane_count])
  }

  in_run = (1 << ((inset + run.size + slot_width - 1) >> narrowest)) - (1 << (inset >> narrowest))
  empty = masks.bitmask_x16(k => scales[k] == 0)
  gaps = empty & u16(in_run)
  if gaps != 0 { measure_slots(gauge, plan, gaps, left, y, edit pixels) }

  prove if is_ready(gauge, plan, most, x, y, run.size) {
    every j in inset..inset + run.size {
      identical(pixels[j], P.from_bits(pixel_at(plan, left + j, y)))
    }
  } by {
    points = Points { edges, middles, end_levels }
    prove every j in inset..inset + run.size {
      identical(pixels[j], P.from_bits(pixel_at(plan, left + j, y)))
    } by {
      run_has_slot(inset, run.size, empty, j)
      prove has_slot(gaps, j / slot_width) == (scales[j / slot_width] == 0)
      prove points.serve(end_position, gauge, plan, most, left, left + j, y)
      points.give_pixel(end_position, gauge, plan, most, left, left + j, y, scales[j / slot_width])
      unfold is_measured_pixel(gauge, plan, left + j, y, pixels[j])
    }
  }

  copy_out(pixels, inset, edit run)
}

inline fn copy_out<P: Pixel>(pixels: [P; block_width + lane_count], inset: Size, edit run: [P]) {
  require inset + run.size <= block_width
  claim every k in 0..run.size { identical(run[k], pixels[inset + k]) }

  var done: Size = 0
  while run.size - done > lane_count {
    run[done..done + lane_count].copy_from(pixels[inset + done..][..lane_count])
    done += lane_count
  }

  var rest = [P.from_bits(0); lane_count]
  rest.copy_from(pixels[inset + done..][..lane_count])
  run[done..].copy_from(rest[..run.size - done])
}

// Steps all 16 slots across their 8 columns, each along the cell of its own scale.
inline fn step_slots(
  gauge: Gauge,
  packer: Packer,
  edges: Sample,
  middles: Sample,
  end_levels: [u32; 3],
  scales: Lanes,
  down: Offset,
  y: Coordinate,
) -> [Lanes; slot_width] {
  spec points = Points { edges, middles, end_levels }
  claim every column in 0..slot_width {
    every k in 0..lane_count {
      result[column][k] == points.pixel(gauge, packer, down, y, k, scales[k], column)
    }
  }

  // Where each slot's cell starts, is halfway and ends, counted in slots.
  spans = lanes(k => u32(1) <<% Int((scales[k] -% u32(narrowest)) & 31))
  first = lanes(k => u32(k) & (0 -% spans[k]))
  (halfway, last) = (lanes(k => first[k] +% (spans[k] >> 1)), lanes(k => first[k] +% spans[k]))
  i = lanes(k => (u32(k) -% first[k]) *% u32(slot_width))

  prove every k in 0..lane_count { i[k] == inset_of(k, scales[k]) }

  rank = gauge.dither_ranks(edges.across, down)
  var levels = [lanes(_ => 0); 3]
  var differences = [lanes(_ => 0); 3]
  var second_differences = [lanes(_ => 0); 3]
  var dither_from = [lanes(_ => 0); 3]
  for c in 0..3 {
    invariant every b in 0..c {
      points.have_come(gauge, down, scales, b, 0, levels[b], differences[b], second_differences[b])
    }

    invariant every b in 0..c {
      every k in 0..lane_count {
        (rank[k] >= dither_from[b][k]) == points.is_dithered(gauge, down, k, b)
      }
    }

    wider = pick(edges.levels[c], halfway)
    curve = Parabolas(
      pick(edges.levels[c], first),
      lanes(k => if scales[k] == u32(narrowest) { middles.levels[c][k] } else { wider[k] }),
      pick(ends(edges.levels[c], end_levels[c]), last),
      scales,
    )

    prove every k in 0..lane_count { curve.lane(k) == points.curve(k, scales[k], c) }

    dither_from[c] = pick(gauge.dither_from[c], edges.segments)
    bent = lanes(k => i[k] *% curve.bends[k])
    slopes = lanes(k => curve.slopes[k] +% bent[k])
    levels[c] = lanes(k => {
      level = curve.starts[k] +% i[k] *% slopes[k]
      if rank[k] >= dither_from[c][k] { level } else { level +% u32(one_level / 2) }
    })

    differences[c] = lanes(k => slopes[k] +% bent[k] +% curve.bends[k])
    second_differences[c] = lanes(k => curve.bends[k] +% curve.bends[k])
    prove every k in 0..lane_count {
      has_come(
        curve.lane(k),
        points.is_dithered(gauge, down, k, c),
        i[k],
        levels[c][k],
        differences[c][k],
        second_differences[c][k],
      )
    } by {
      starts_along(curve.lane(k), points.is_dithered(gauge, down, k, c), i[k])
    }

    proof unfold points.have_come(
      gauge,
      down,
      scales,
      c,
      0,
      levels[c],
      differences[c],
      second_differences[c],
    )
  }

  var columns = [lanes(_ => 0); slot_width]
  for column in 0..slot_width {
    added = threshold(:fill, column, y, true)
    var sums = [lanes(_ => 0); 3]
    for c in 0..3 {
      invariant every b in 0..3 {
        points.have_come(
          gauge,
          down,
          scales,
          b,
          if b < c { column + 1 } else { column },
          levels[b],
          differences[b],
          second_differences[b],
        )
      }

      invariant every b in 0..c { points.have_sums(gauge, down, y, scales, b, column, sums[b]) }

      spec (level, difference) = (levels[c], differences[c])
      sums[c] =
        lanes(k => if rank[k] >= dither_from[c][k] { levels[c][k] +% added } else { levels[c][k] })
      levels[c] = lanes(k => levels[c][k] +% differences[c][k])
      differences[c] = lanes(k => differences[c][k] +% second_differences[c][k])
      proof points.come_on(
        gauge,
        down,
        y,
        scales,
        c,
        column,
        level,
        difference,
        second_differences[c],
        levels[c],
        differences[c],
        sums[c],
      )
    }

    columns[column] = packer.pack(sums)
    prove every k in 0..lane_count {
      columns[column][k] == points.pixel(gauge, packer, down, y, k, scales[k], column)
    } by {
      unfold points.pixel(gauge, packer, down, y, k, scales[k], column)
    }
  }

  columns
}

// The values at the slots' edges, with the block's end in place of its start.
inline fn ends(values: Lanes, at_end: u32) -> Lanes {
  lanes(k => if k == 0 { at_end } else { values[k] })
}

// For each slot, the scale of the widest cell around it that can be stepped, or else 0.
inline fn choose_scales(
  gauge: Gauge,
  edges: Sample,
  middles: Sample,
  end_position: u32,
  most: Scale,
  down: Offset,
) -> Lanes {
  claim every k in 0..lane_count {
    is_widest_kept(gauge, edges, middles, end_position, down, most, k, result[k])
  } by {
    best_is_widest(gauge, edges, middles, end_position, down, most, k, result[k])
  }

  later = ends(edges.positions, end_position)
  slots = Cells {
    middle: middles,
    first: edges.positions,
    last: pick(later, lanes(k => u32(k + 1))),
    scales: lanes(_ => u32(narrowest)),
    least: narrowest,
    most: narrowest,
  }

  wider = Cells {
    middle: edges,
    first: pick(edges.positions, firsts),
    last: pick(later, lasts),
    scales: wider_scales,
    least: narrowest + 1,
    most: widest,
  }

  allowed = lanes(k => if wider_scales[k] <= u32(most) { wider_scales[k] } else { 0 })
  marks = wider.keep_steppable(gauge, down, allowed)
  var best = slots.keep_steppable(gauge, down, slots.scales)

  for doubling in 0..4 {
    invariant every k in 0..lane_count {
      best[k] == best_mark(gauge, edges, middles, end_position, down, most, k, narrowest + doubling)
    }

    half = u32(1) << doubling
    around = pick(marks, lanes(k => (u32(k) & ~(2 * half - 1)) | half))
    prove every k in 0..lane_count {
      around[k]
        == mark_of(gauge, edges, middles, end_position, down, most, k, narrowest + 1 + doubling)
    } by {
      tables_hold_cell(k, doubling)
      prove around[k] == marks[judge_of(k, doubling)]
      unfold mark_of(gauge, edges, middles, end_position, down, most, k, narrowest + 1 + doubling)
    }

    best = lanes(k => max(best[k], around[k]))
  }

  best
}

// Turns 8 columns of 16 slots into a row.
inline fn transpose(columns: [Lanes; 8]) -> [Lanes; 8] {
  claim every g in 0..8 {
    every k in 0..lane_count { result[g][k] == columns[k % 8][2 * g + k / 8] }
  }

  interleave(interleave(interleave(columns)))
}

// A perfect shuffle of 128 numbers.
inline fn interleave(rows: [Lanes; 8]) -> [Lanes; 8] {
  claim every r in 0..8 {
    every k in 0..lane_count { result[r][k] == rows[r / 2 + k % 2 * 4][r % 2 * 8 + k / 2] }
  }

  var mixed = [lanes(_ => 0); 8]
  for r in 0..8 {
    (a, b) = (rows[r / 2], rows[r / 2 + 4])
    mixed[r] = lanes(k => if k % 2 == 0 { a[r % 2 * 8 + k / 2] } else { b[r % 2 * 8 + k / 2] })
  }

  mixed
}

// Paints the slots whose bits are set, two at a time.
simd fn measure_slots<P: Pixel>(
  gauge: Gauge,
  plan: Plan,
  slots: u16,
  left: Column,
  y: Coordinate,
  edit pixels: [P; block_width + lane_count],
) {
  proved require left % slot_width == 0, size_of(left) <= max_coordinate + block_width
  claim every j in 0..block_width {
    if has_slot(slots, j / slot_width) {
      is_measured_pixel(gauge, plan, left + j, y, pixels[j])
    } else {
      identical(pixels[j], (old pixels)[j])
    }
  }

  claim terminates

  (origin, down) = (u32.wrap(plan.field.across(left)), plan.field.down(y))
  added = lane_thresholds(:fill, 0, y, true)
  var rest = slots
  while rest != 0 {
    invariant every k in 0..lane_count { has_slot(slots, k) or not has_slot(rest, k) }
    invariant every j in 0..block_width {
      if has_slot(slots, j / slot_width) and not has_slot(rest, j / slot_width) {
        is_measured_pixel(gauge, plan, left + j, y, pixels[j])
      } else {
        identical(pixels[j], (old pixels)[j])
      }
    }

    decreases rest

    proof lowest_is_taken(rest)
    a = rest.trailing_zeros() * slot_width
    rest &= rest -% 1
    proof lowest_is_taken(rest)
    b = rest.trailing_zeros() * slot_width
    rest &= rest -% 1
    across = lanes(k => {
      (if k < slot_width { origin +% u32(a * subpixels) } else { origin +% u32(b * subpixels) })
        +% u32(k % slot_width * subpixels)
    })

    sample = gauge.measure(across, down)
    sums = gauge.dither(sample.levels, sample.segments, gauge.dither_ranks(across, down), added)
    packed = plan.packer.pack(sums)
    var both = [P.from_bits(0); lane_count]
    for k in 0..lane_count { both[k] = P.from_bits(packed[k]) }
    prove every k in 0..slot_width { is_measured_pixel(gauge, plan, left + a + k, y, both[k]) } by {
      prove added[k] == threshold_at(:fill, left + a + k, y, true)
      lane_is_pixel(gauge, plan, sample, sums, k, left + a + k, y, both[k])
    }

    prove every k in 0..slot_width {
      is_measured_pixel(gauge, plan, left + b + k, y, both[slot_width + k])
    } by {
      prove added[slot_width + k] == threshold_at(:fill, left + b + k, y, true)
      prove identical(both[slot_width + k], P.from_bits(packed[slot_width + k]))
      lane_is_pixel(
        gauge,
        plan,
        sample,
        sums,
        slot_width + k,
        left + b + k,
        y,
        both[slot_width + k],
      )
    }

    pixels[a..a + slot_width].copy_from(both[..slot_width])
    pixels[b..b + slot_width].copy_from(both[slot_width..])
  }
}
