// Judges 16 cells of a radial or sweeping gradient at once, and fits their parabolas. Each lane
// does just what Plan.can_step and Parabola.new do for one cell.

part proofs/survey

import masks { Lane16 }
import ./angle { Offset, turn }
import ./cell { Parabola, Scale, narrowest, widest }
import ./display { Channel }
import ./dither { threshold_at }
import ./gauge {
  Gauge, Sample, has_short_sides, is_in_range, lane_rank, least_rank_of, rank_compares, ranks,
}
import ./geometry { Coordinate, Reach, max_coordinate, subpixels }
import ./lanes { Lanes, Packer, lane_count, lanes, magnitude, pick, signed }
import ./numbers { size_of, wrapped }
import ./pixel {
  Left, cell_is_uniform, index_at, is_chosen, is_dithered_at, is_flat_at, is_settled, left_of,
  measured_at, offset_at, packs_as_pixel, parabola_of, pixel_at, points_are_in_range, segment_at,
  share_wider_cells, steps, sum_at, sum_is_stepped,
}
import ./span { Plan }

// `first` and `last` are positions. A lane's scale is between `least` and `most`.
pub data Cells {
  middle: Sample,
  first: Lanes,
  last: Lanes,
  scales: Lanes,
  least: Scale,
  most: Scale,
}

// Returns the lanes of `marks` whose cells can be stepped, and 0 in the rest.
pub inline fn Cells.keep_steppable(self, gauge: Gauge, down: Offset, marks: Lanes) -> Lanes {
  proved require every k in 0..lane_count { @least <= @scales[k] <= @most }
  claim every k in 0..lane_count {
    result[k]
      == if keeps(gauge, @middle, k, @first[k], @last[k], @scales[k], down) { marks[k] } else { 0 }
  }

  claim never panics

  // The ends as offsets into the middle's stretch. One that lies before it wraps to a large one.
  origins = lanes(k => @middle.positions[k] -% @middle.offsets[k])
  (from, to) = (lanes(k => @first[k] -% origins[k]), lanes(k => @last[k] -% origins[k]))
  lengths = pick(gauge.lengths, @middle.segments)

  var step_from = pick(gauge.step_from[@least - narrowest], @middle.segments)
  for scale in @least + 1..@most + 1 {
    invariant every k in 0..lane_count {
      @scales[k] >= scale
        or step_from[k] == gauge.step_from[@scales[k] - narrowest][@middle.segments[k] & 15]
    }

    wider = pick(gauge.step_from[scale - narrowest], @middle.segments)
    step_from = lanes(k => if @scales[k] == u32(scale) { wider[k] } else { step_from[k] })
  }

  prove every k in 0..lane_count {
    step_from[k] == gauge.entry(@middle.segments[k] & 15).step_from[@scales[k] - narrowest]
  }

  halves = lanes(k => u32(subpixels / 2) <<% Int(@scales[k] & 31))
  near = lanes(k => max(magnitude(@middle.across[k]), halves[k]) -% halves[k])
  nearest = ranks(near, down)
  var kept = lanes(k => {
    twice_control = 4 *% @middle.offsets[k] -% from[k] -% to[k]
    is_inside = (max(from[k], to[k]) < lengths[k]) & (twice_control <= 2 *% lengths[k])
    if is_inside & (nearest[k] >= step_from[k]) { marks[k] } else { 0 }
  })

  // The distance falls and then rises again where a row passes the center.
  if gauge.shape is :radial {
    return lanes(k => {
      if (near[k] == 0) & (u32(down.abs()) -% origins[k] >= lengths[k]) { 0 } else { kept[k] }
    })
  }

  // A sweep's cell mustn't cross the seam, or the place where a channel's dither starts.
  kept = lanes(k => if magnitude(@last[k] -% @first[k]) < u32(turn / 2) { kept[k] } else { 0 })
  farthest = ranks(lanes(k => magnitude(@middle.across[k]) +% halves[k]), down)
  spec within_turn = kept
  for c in 0..3 {
    invariant every k in 0..lane_count {
      kept[k]
        == if every b in 0..c {
          not (nearest[k] < gauge.entry(@middle.segments[k] & 15).dither_from[b] <= farthest[k])
        } {
          within_turn[k]
        } else {
          0
        }
    }

    dither_from = pick(gauge.dither_from[c], @middle.segments)
    kept = lanes(k => {
      if (nearest[k] < dither_from[k]) & (dither_from[k] <= farthest[k]) { 0 } else { kept[k] }
    })
  }

  kept
}

// One channel's Parabola in each lane.
pub data Parabolas { starts: Lanes, slopes: Lanes, bends: Lanes }

pub spec fn Parabolas.lane(self, k: Lane16) -> Parabola {
  Parabola { start: @starts[k], slope: @slopes[k], bend: @bends[k] }
}

pub const no_parabolas = Parabolas { starts: [0; 16], slopes: [0; 16], bends: [0; 16] }

pub inline fn Parabolas.new(first: Lanes, halfway: Lanes, last: Lanes, scales: Lanes) -> Parabolas {
  claim every k in 0..lane_count {
    result.lane(k) == lane_parabola(first[k], halfway[k], last[k], scales[k])
  }

  rise = lanes(k => halfway[k] -% first[k])
  bulge = lanes(k => last[k] -% halfway[k] -% rise[k])
  Parabolas {
    starts: first,
    slopes: lanes(k => rounded_shift(rise[k] +% rise[k] -% bulge[k], scales[k])),
    bends: lanes(k => rounded_shift(bulge[k], 2 *% scales[k] -% 1)),
  }
}

inline fn rounded_shift(n: u32, bits: u32) -> u32 {
  u32.wrap(signed(n +% (u32(1) <<% Int((bits -% 1) & 31))) >> Int(bits & 31))
}
