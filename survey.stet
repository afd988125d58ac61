// Judges 16 cells of a radial or sweeping gradient at once, and fits their parabolas. Each lane
// does just what Plan.can_step and Parabola.new do for one cell.

import ./angle { Offset, turn }
import ./cell { Scale, narrowest }
import ./gauge { Gauge, Sample, ranks }
import ./geometry { subpixels }
import ./lanes { Lanes, lanes, magnitude, pick, signed }

// `first` and `last` are positions. A lane's scale is between `least` and `most`.
pub data Cells {
  middle: Sample,
  first: Lanes,
  last: Lanes,
  scales: Lanes,
  least: Scale,
  most: Scale,
}

// Returns the lanes of `marks` whose cells can be stepped, and 0 in the rest.
pub inline fn Cells.keep_steppable(self, gauge: Gauge, down: Offset, marks: Lanes) -> Lanes {
  // The ends as offsets into the middle's stretch. One that lies before it wraps to a large one.
  origins = lanes(k => @middle.positions[k] -% @middle.offsets[k])
  (from, to) = (lanes(k => @first[k] -% origins[k]), lanes(k => @last[k] -% origins[k]))
  lengths = pick(gauge.lengths, @middle.segments)

  var step_from = pick(gauge.step_from[@least - narrowest], @middle.segments)
  for scale in @least + 1..=@most {
    wider = pick(gauge.step_from[scale - narrowest], @middle.segments)
    step_from = lanes(k => if @scales[k] == u32(scale) { wider[k] } else { step_from[k] })
  }

  halves = lanes(k => u32(subpixels / 2) <<% Int(@scales[k] & 31))
  near = lanes(k => max(magnitude(@middle.across[k]), halves[k]) -% halves[k])
  nearest = ranks(near, down)
  var kept = lanes(k => {
    twice_control = 4 *% @middle.offsets[k] -% from[k] -% to[k]
    is_inside = (max(from[k], to[k]) < lengths[k]) & (twice_control <= 2 *% lengths[k])
    if is_inside & (nearest[k] >= step_from[k]) { marks[k] } else { 0 }
  })

  // The distance falls and then rises again where a row passes the center.
  if gauge.shape is :radial {
    return lanes(k => {
      if (near[k] == 0) & (u32(down.abs()) -% origins[k] >= lengths[k]) { 0 } else { kept[k] }
    })
  }

  // A sweep's cell mustn't cross the seam, or the place where a channel's dither starts.
  kept = lanes(k => if magnitude(@last[k] -% @first[k]) < u32(turn / 2) { kept[k] } else { 0 })
  farthest = ranks(lanes(k => magnitude(@middle.across[k]) +% halves[k]), down)
  for c in 0..3 {
    dither_from = pick(gauge.dither_from[c], @middle.segments)
    kept = lanes(k => {
      if (nearest[k] < dither_from[k]) & (dither_from[k] <= farthest[k]) { 0 } else { kept[k] }
    })
  }

  kept
}

// One channel's Parabola in each lane.
pub data Parabolas { starts: Lanes, slopes: Lanes, bends: Lanes }

pub const no_parabolas = Parabolas { starts: [0; 16], slopes: [0; 16], bends: [0; 16] }

pub inline fn Parabolas.new(first: Lanes, halfway: Lanes, last: Lanes, scales: Lanes) -> Parabolas {
  rise = lanes(k => halfway[k] -% first[k])
  bulge = lanes(k => last[k] -% halfway[k] -% rise[k])
  Parabolas {
    starts: first,
    slopes: lanes(k => rounded_shift(rise[k] +% rise[k] -% bulge[k], scales[k])),
    bends: lanes(k => rounded_shift(bulge[k], 2 *% scales[k] -% 1)),
  }
}

inline fn rounded_shift(n: u32, bits: u32) -> u32 {
  u32.wrap(signed(n +% (u32(1) <<% Int((bits -% 1) & 31))) >> Int(bits & 31))
}
