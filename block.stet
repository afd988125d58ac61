// Paints up to 128 pixels of a radial or sweeping gradient, with a lane for each slot of 8.
//
// Each lane finds the widest cell around its slot that can be stepped, and all 16 step together.
// The slots that have no such cell are then measured a pixel at a time.

import masks
import ./angle { Offset }
import ./cell { Scale, narrowest, widest }
import ./display { channels, one_level }
import ./dither { lane_thresholds, threshold }
import ./gauge { Gauge, Sample }
import ./geometry { Column, Coordinate, subpixels }
import ./lanes { Lanes, lane_count, lanes, pick, store }
import ./span { Pixel, Plan }
import ./survey { Cells, Parabolas }

pub const block_width = 1 << widest
const slot_width = 1 << narrowest

// Apart from the first, each slot starts at the middle of one wider cell. These are that cell's
// scale, and the slots at its ends. The slot after the last one takes the place of the first.
const wider_scales: Lanes = [4, 4, 5, 4, 6, 4, 5, 4, 7, 4, 5, 4, 6, 4, 5, 4]
const firsts: Lanes = [0, 0, 0, 2, 0, 4, 4, 6, 0, 8, 8, 10, 8, 12, 12, 14]
const lasts: Lanes = [0, 2, 4, 4, 8, 6, 8, 8, 0, 10, 12, 12, 0, 14, 0, 0]

// No cell of a scale over `most` can be stepped here, so the block can start at any multiple of
// that width. It starts at the one that's at or before x.
pub simd fn paint<P: Pixel>(
  gauge: Gauge,
  plan: Plan,
  most: Scale,
  x: Coordinate,
  y: Coordinate,
  edit run: [P],
) {
  require (x & ((1 << most) - 1)) + run.size <= block_width

  (inset, down) = (x & ((1 << most) - 1), plan.field.down(y))
  left = x - inset
  (edges, middles) = gauge.measure_two(
    plan.field.lanes_across(left, slot_width),
    plan.field.lanes_across(left + slot_width / 2, slot_width),
    down,
  )

  // Only the last cell needs the point at the block's end.
  var end_position = u32(0), end_levels = [u32(0); 3]
  if inset + run.size > block_width - (1 << most) {
    position = plan.field.position(left + block_width, y)
    (index, offset) = plan.ramp.place(position)
    segment = plan.ramp.segments[index]
    end_position = u32(position)
    end_levels = channels(c => u32(segment.level(c, segment.fraction(offset))))
  }

  scales = choose_scales(gauge, edges, middles, end_position, most, down)

  // Where each slot's cell starts, is halfway and ends, counted in slots.
  spans = lanes(k => u32(1) <<% Int((scales[k] -% u32(narrowest)) & 31))
  first = lanes(k => u32(k) & (0 -% spans[k]))
  (halfway, last) = (lanes(k => first[k] +% (spans[k] >> 1)), lanes(k => first[k] +% spans[k]))
  i = lanes(k => (u32(k) -% first[k]) *% u32(slot_width))

  rank = gauge.dither_ranks(edges.across, down)
  var levels = [lanes(_ => 0); 3]
  var differences = [lanes(_ => 0); 3]
  var second_differences = [lanes(_ => 0); 3]
  var dither_from = [lanes(_ => 0); 3]
  for c in 0..3 {
    wider = pick(edges.levels[c], halfway)
    curve = Parabolas(
      pick(edges.levels[c], first),
      lanes(k => if scales[k] == u32(narrowest) { middles.levels[c][k] } else { wider[k] }),
      pick(ends(edges.levels[c], end_levels[c]), last),
      scales,
    )

    dither_from[c] = pick(gauge.dither_from[c], edges.segments)
    bent = lanes(k => i[k] *% curve.bends[k])
    slopes = lanes(k => curve.slopes[k] +% bent[k])
    levels[c] = lanes(k => {
      level = curve.starts[k] +% i[k] *% slopes[k]
      if rank[k] >= dither_from[c][k] { level } else { level +% u32(one_level / 2) }
    })

    differences[c] = lanes(k => slopes[k] +% bent[k] +% curve.bends[k])
    second_differences[c] = lanes(k => curve.bends[k] +% curve.bends[k])
  }

  var columns = [lanes(_ => 0); slot_width]
  for column in 0..slot_width {
    added = threshold(column, y, true)
    var sums = [lanes(_ => 0); 3]
    for c in 0..3 {
      sums[c] =
        lanes(k => if rank[k] >= dither_from[c][k] { levels[c][k] +% added } else { levels[c][k] })
      levels[c] = lanes(k => levels[c][k] +% differences[c][k])
      differences[c] = lanes(k => differences[c][k] +% second_differences[c][k])
    }

    columns[column] = plan.packer.pack(sums)
  }

  // There's room for one slot too many, and to read 16 from any pixel.
  var pixels = [P.from_bits(0); block_width + lane_count]
  groups = interleave(interleave(interleave(columns)))
  for g in 0..slot_width {
    store(groups[g], edit pixels[g * lane_count..(g + 1) * lane_count])
  }

  in_run = (1 << ((inset + run.size + slot_width - 1) >> narrowest)) - (1 << (inset >> narrowest))
  gaps = masks.bitmask_x16(k => scales[k] == 0) & u16(in_run)
  if gaps != 0 { measure_slots(gauge, plan, gaps, left, y, edit pixels) }

  var done: Size = 0
  while run.size - done > lane_count {
    run[done..done + lane_count].copy_from(pixels[inset + done..][..lane_count])
    done += lane_count
  }

  var rest = [P.from_bits(0); lane_count]
  rest.copy_from(pixels[inset + done..][..lane_count])
  run[done..].copy_from(rest[..run.size - done])
}

// The values at the slots' edges, with the block's end in place of its start.
inline fn ends(values: Lanes, at_end: u32) -> Lanes {
  lanes(k => if k == 0 { at_end } else { values[k] })
}

// For each slot, the scale of the widest cell around it that can be stepped, or else 0.
inline fn choose_scales(
  gauge: Gauge,
  edges: Sample,
  middles: Sample,
  end_position: u32,
  most: Scale,
  down: Offset,
) -> Lanes {
  later = ends(edges.positions, end_position)
  slots = Cells {
    middle: middles,
    first: edges.positions,
    last: pick(later, lanes(k => u32(k + 1))),
    scales: lanes(_ => u32(narrowest)),
    least: narrowest,
    most: narrowest,
  }

  wider = Cells {
    middle: edges,
    first: pick(edges.positions, firsts),
    last: pick(later, lasts),
    scales: wider_scales,
    least: narrowest + 1,
    most: widest,
  }

  allowed = lanes(k => if wider_scales[k] <= u32(most) { wider_scales[k] } else { 0 })
  marks = wider.keep_steppable(gauge, down, allowed)
  var best = slots.keep_steppable(gauge, down, slots.scales)
  for doubling in 0..4 {
    half = u32(1) << doubling
    around = pick(marks, lanes(k => (u32(k) & ~(2 * half - 1)) | half))
    best = lanes(k => max(best[k], around[k]))
  }

  best
}

// A perfect shuffle of 128 numbers. Three of them turn 8 columns of 16 slots into a row.
inline fn interleave(rows: [Lanes; 8]) -> [Lanes; 8] {
  var mixed = [lanes(_ => 0); 8]
  for r in 0..8 {
    (a, b) = (rows[r / 2], rows[r / 2 + 4])
    mixed[r] = lanes(k => if k % 2 == 0 { a[r % 2 * 8 + k / 2] } else { b[r % 2 * 8 + k / 2] })
  }

  mixed
}

// Paints the slots whose bits are set, two at a time.
simd fn measure_slots<P: Pixel>(
  gauge: Gauge,
  plan: Plan,
  slots: u16,
  left: Column,
  y: Coordinate,
  edit pixels: [P; block_width + lane_count],
) {
  (origin, down) = (u32.wrap(plan.field.across(left)), plan.field.down(y))
  added = lane_thresholds(0, y, true)
  var rest = slots
  while rest != 0 {
    a = rest.trailing_zeros() * slot_width
    rest &= rest -% 1
    b = rest.trailing_zeros() * slot_width
    rest &= rest -% 1
    across = lanes(k => {
      (if k < slot_width { origin +% u32(a * subpixels) } else { origin +% u32(b * subpixels) })
        +% u32(k % slot_width * subpixels)
    })

    sample = gauge.measure(across, down)
    packed = plan.packer.pack(
      gauge.dither(sample.levels, sample.segments, gauge.dither_ranks(across, down), added)
    )
    var both = [P.from_bits(0); lane_count]
    for k in 0..lane_count { both[k] = P.from_bits(packed[k]) }
    pixels[a..a + slot_width].copy_from(both[..slot_width])
    pixels[b..b + slot_width].copy_from(both[slot_width..])
  }
}
