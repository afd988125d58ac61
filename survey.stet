// Judges 15 cells at once, and fits their parabolas, from 17 evenly spaced points.
//
// Lane k stands for the cell whose middle is point k. It reaches as many points to each side as
// k's lowest set bit is worth, so the cells nest just as span.stet halves them.

import ./angle { Offset, turn }
import ./cell { narrowest, widest }
import ./gauge { Gauge, Sample, ranks }
import ./geometry { subpixels }
import ./lanes { Lanes, lanes, magnitude, pick, signed }

// How many times each lane's cell is a doubling of the narrowest. Lane 0 has no cell.
const doublings: Lanes = [0, 0, 1, 0, 2, 0, 1, 0, 3, 0, 1, 0, 2, 0, 1, 0]
const firsts: Lanes = [0, 0, 0, 2, 0, 4, 4, 6, 0, 8, 8, 10, 8, 12, 12, 14]
const lasts: Lanes = [0, 2, 4, 4, 8, 6, 8, 8, 0, 10, 12, 12, 0, 14, 0, 0]

// Lane k of `choices` is for the pixels from point k to the next. It's 0 if they can't be stepped.
// Otherwise it has their cell's lane in 4 bits, its segment in 4 more, and then its width less one.
// The rest are each channel's Parabola.
pub data Survey { choices: Lanes, starts: [Lanes; 3], slopes: [Lanes; 3], bends: [Lanes; 3] }

// The points are at `across`, and the 17th is the first of `next`. The narrowest cells have the
// scale `least`, and none is chosen whose scale is more than `most`.
pub inline fn Survey.new(
  gauge: Gauge,
  points: Sample,
  next: Sample,
  across: Lanes,
  down: Offset,
  least: Int,
  most: Int,
) -> Survey {
  scales = lanes(k => u32(least) + doublings[k])
  widths = lanes(k => u32(1) <<% Int(scales[k] & 31))
  (first, last) = ends(points.positions, next.positions)

  // Those two as offsets into the middle's stretch. One that lies before it wraps to a large one.
  origins = lanes(k => points.positions[k] -% points.offsets[k])
  (from, to) = (lanes(k => first[k] -% origins[k]), lanes(k => last[k] -% origins[k]))
  lengths = pick(gauge.lengths, points.segments)

  halves = lanes(k => widths[k] *% u32(subpixels / 2))
  near = lanes(k => max(magnitude(across[k]), halves[k]) -% halves[k])
  nearest = ranks(near, down)
  var step_from = pick(gauge.step_from[least - narrowest], points.segments)
  for more in 1..4 {
    if least + more > widest { continue }
    wider = pick(gauge.step_from[least + more - narrowest], points.segments)
    step_from = lanes(k => if doublings[k] == u32(more) { wider[k] } else { step_from[k] })
  }

  // These are the tests of Plan.can_step.
  var choices = lanes(k => {
    twice_control = 4 *% points.offsets[k] -% from[k] -% to[k]
    can_step = (max(from[k], to[k]) < lengths[k])
      & (twice_control <= 2 *% lengths[k])
      & (nearest[k] >= step_from[k])
      & (scales[k] <= u32(most))

    if can_step {
      (((widths[k] -% 1) <<% 8) | u32(k)) | (points.segments[k] <<% 4)
    } else {
      0
    }
  })

  if gauge.shape is :radial {
    choices = lanes(k => {
      if (near[k] == 0) & (u32(down.abs()) -% origins[k] >= lengths[k]) { 0 } else { choices[k] }
    })
  } else {
    choices =
      lanes(k => if magnitude(last[k] -% first[k]) < u32(turn / 2) { choices[k] } else { 0 })
    farthest = ranks(lanes(k => magnitude(across[k]) +% halves[k]), down)
    for c in 0..3 {
      dither_from = pick(gauge.dither_from[c], points.segments)
      choices = lanes(k => {
        if (nearest[k] < dither_from[k]) & (dither_from[k] <= farthest[k]) { 0 } else { choices[k] }
      })
    }
  }

  var slopes = [lanes(_ => 0); 3], bends = [lanes(_ => 0); 3], starts = [lanes(_ => 0); 3]
  for c in 0..3 {
    (start, end) = ends(points.levels[c], next.levels[c])
    rise = lanes(k => points.levels[c][k] -% start[k])
    bulge = lanes(k => end[k] -% points.levels[c][k] -% rise[k])
    starts[c] = start
    slopes[c] = lanes(k => rounded_shift(rise[k] +% rise[k] -% bulge[k], scales[k]))
    bends[c] = lanes(k => rounded_shift(bulge[k], 2 *% scales[k] -% 1))
  }

  Survey { choices: widest_around(choices), starts, slopes, bends }
}

// The values at the first and last points of each lane's cell.
inline fn ends(values: Lanes, next: Lanes) -> (Lanes, Lanes) {
  joined = lanes(k => if k == 0 { next[k] } else { values[k] })
  (pick(values, firsts), pick(joined, lasts))
}

inline fn rounded_shift(n: u32, bits: u32) -> u32 {
  u32.wrap(signed(n +% (u32(1) <<% Int((bits -% 1) & 31))) >> Int(bits & 31))
}

// A wider cell's choice is a larger number.
inline fn widest_around(choices: Lanes) -> Lanes {
  var best = lanes(_ => 0)
  for doubling in 0..4 {
    half = u32(1) << doubling
    around = pick(choices, lanes(k => (u32(k) & ~(2 * half - 1)) | half))
    best = lanes(k => max(best[k], around[k]))
  }

  best
}
