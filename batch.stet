// Blends up to 128 pixels, 16 at a time.
//
// Each pixel is measured where it lies, and mixed with what's under it. It's dithered only then.

part proofs/batch

import masks
import ./band { Site }
import ./blended { blended_at, packs_as_blend }
import ./display { Channel, Layout, channels, level_bits, one_level }
import ./dither { lane_thresholds, threshold, threshold_at }
import ./gauge { has_exact_ratios, position_is_exact, positions_of, range }
import ./geometry { Coordinate, Field, max_coordinate, subpixels }
import ./judge { Judge, Sites }
import ./lanes { Lanes, added_lanes, floats, lane_count, lanes }
import ./mix { mixed }
import ./numbers { size_of }
import ./ramp { Position, Segment, Stretch, far }
import ./span { Plan }

pub const batch_size = 128

// There's room to read or write 16 from any pixel.
const room = batch_size + lane_count

type Count = Int where 0 <= it <= batch_size

// The first `count` pixels lie in row y, from column x onward. The caller gives those with their
// coverages, and gets `blended` back.
pub data Batch {
  x: Coordinate = 0,
  y: Coordinate,
  count: Count = 0,
  pixels: [u32; room] = [0; room],
  coverages: [u32; room] = [0; room],
  positions: [Position; room] = [0; room],
  paces: [F32; room] = [0.0; room],
  blended: [u32; room] = [0; room],
}

pub fn Batch.blend(edit self, judge: Judge, plan: Plan) {
  proved require judge.suits(plan), @count > 0, @x + @count <= max_coordinate + 1
  claim if has_exact_ratios(plan) and @has_coverages() { @has_blended(judge, plan, @count) }
  claim never panics
  claim terminates

  @measure(judge, plan)
  var stretch = plan.ramp.locate(@positions[0]), done: Count = 0
  while done < @count {
    // The pixels so far are right, and the measurements still hold for the rest.
    invariant if has_exact_ratios(plan) and @has_coverages() {
      @is_ready(judge, plan) and @has_blended(judge, plan, done)
    }

    decreases @count - done

    stretch = plan.ramp.locate_near(stretch, @positions[done])
    done = if @paces[done] >= judge.limits[stretch.index].smooth_from {
      @blend_smooth(judge, plan, stretch, done)
    } else if not stretch.has(@positions[done + 1]) {
      @blend_alone(judge, plan, stretch, done)
    } else {
      @blend_judged(judge, plan, stretch, done)
    }
  }
}

simd fn Batch.measure(edit self, judge: Judge, plan: Plan) {
  proved require @x + @count <= max_coordinate + 1
  claim if has_exact_ratios(plan) { @is_placed(plan.field, @count) }
  claim @is_paced(judge, plan.field, @count)
  claim never panics
  claim terminates

  (field, x, y, count) = (plan.field, @x, @y, @count)
  if field.shape is :linear(axis_x, axis_y) {
    var position = field.along(axis_x, axis_y, x, y)
    for k in 0..count {
      invariant position == field.position_at(x + k, y), @is_placed(field, k)

      @positions[k] = position
      position += axis_x * subpixels
    }
  } else if field.reaches(x, x + batch_size, y).1 <= range * range {
    var at: Size = 0
    while at < count {
      invariant at % lane_count == 0,
        if has_exact_ratios(plan) { @is_placed(field, min(at, count)) }

      found = positions_of(field.shape, field.lanes_across(x + at, 1), field.down(y))
      prove every k in 0..lane_count {
        not has_exact_ratios(plan) or found[k] == field.position_at(x + at + k, y)
      } by {
        field.reach_is_between(x, x + at + k, x + batch_size, y)
        if has_exact_ratios(plan) { position_is_exact(plan, x + at + k, y, found[k]) }
      }

      for k in 0..lane_count { @positions[at + k] = found[k] }
      at += lane_count
    }
  } else {
    for k in 0..count { @positions[k] = field.position(x + k, y) }
  }

  var paced: Size = 0
  while paced < count {
    invariant paced % lane_count == 0, @is_paced(judge, field, min(paced, count))

    paces = judge.paces(field, x + paced, y)
    for k in 0..lane_count { @paces[paced + k] = paces[k] }
    paced += lane_count
  }
}

// Blends pixels from `first` onward, while they lie in a stretch and are sure to be dithered.
// Returns where it stopped.
simd fn Batch.blend_smooth(
  edit self,
  judge: Judge,
  plan: Plan,
  stretch: Stretch,
  first: Count,
) -> Count {
  proved require judge.suits(plan), @starts_piece(plan, stretch, first)
  proved require @paces[first] >= judge.limits[stretch.index].smooth_from
  claim first < result <= @count
  claim if @is_ready(judge, plan) and (old self).has_blended(judge, plan, first) {
    @has_blended(judge, plan, result)
  }

  claim never panics
  claim terminates

  spec is_covered = @is_ready(judge, plan) and @has_blended(judge, plan, first)
  (segment, count) = (plan.ramp.segments[stretch.index], @count)
  smooth_from = judge.limits[stretch.index].smooth_from
  added = lane_thresholds(:blend, @x + first, @y, true)
  var at = first
  loop {
    invariant first <= at < count, (at - first) % lane_count == 0
    invariant if is_covered { @has_blended(judge, plan, at) }
    decreases count - at

    under = @under(plan.layout, at)
    sums = added_lanes(@levels(plan.layout, segment, stretch.start, under, at), [added; 3])
    @put(plan, at, sums)
    size = min(@count_alike(stretch, smooth_from, true, at), count - at)
    prove every k in 0..size {
      not is_covered
        or @blended[at + k]
          == blended_at(judge, plan, @x + at + k, @y, @pixels[at + k], @coverages[at + k])
    } by {
      prove (@x + at + k) & 7 == (@x + first + k) & 7
      judge.smooth_is_dithered(plan, @site(plan.layout, stretch.index, at + k))
      if is_covered {
        @gives_pixel(judge, plan, stretch, at + k, [sums[0][k], sums[1][k], sums[2][k]])
      }
    }

    if size < lane_count or at + lane_count == count { return at + size }
    at += lane_count
  }
}

// The same for up to 16 that aren't sure to be.
simd fn Batch.blend_judged(
  edit self,
  judge: Judge,
  plan: Plan,
  stretch: Stretch,
  first: Count,
) -> Count {
  proved require judge.suits(plan), @starts_piece(plan, stretch, first)
  proved require not (@paces[first] >= judge.limits[stretch.index].smooth_from)
  claim first < result <= @count
  claim if @is_ready(judge, plan) and (old self).has_blended(judge, plan, first) {
    @has_blended(judge, plan, result)
  }

  claim never panics
  claim terminates

  smooth_from = judge.limits[stretch.index].smooth_from
  sites = Sites {
    x: @x + first,
    y: @y,
    index: stretch.index,
    count: min(@count_alike(stretch, smooth_from, false, first), @count - first),
    under: @under(plan.layout, first),
    coverages: lanes(k => @coverages[first + k]),
    paces: floats(k => @paces[first + k]),
  }

  levels =
    @levels(plan.layout, plan.ramp.segments[stretch.index], stretch.start, sites.under, first)
  sums = sites.dither(judge, plan, levels)
  @put(plan, first, sums)
  prove every k in 0..sites.count {
    not @is_ready(judge, plan)
      or @blended[first + k]
        == blended_at(judge, plan, @x + first + k, @y, @pixels[first + k], @coverages[first + k])
  } by {
    prove identical(sites.at(k), @site(plan.layout, stretch.index, first + k))
    if @is_ready(judge, plan) {
      @gives_pixel(judge, plan, stretch, first + k, [sums[0][k], sums[1][k], sums[2][k]])
    }
  }

  first + sites.count
}

// The same for one whose neighbor lies in another stretch, as most do in a dense table. Lanes would
// only slow it down.
inline fn Batch.blend_alone(
  edit self,
  judge: Judge,
  plan: Plan,
  stretch: Stretch,
  k: Count,
) -> Count {
  proved require judge.suits(plan), @starts_piece(plan, stretch, k)
  proved require not (@paces[k] >= judge.limits[stretch.index].smooth_from)
  claim result == k + 1
  claim if @is_ready(judge, plan) and (old self).has_blended(judge, plan, k) {
    @has_blended(judge, plan, result)
  }

  (segment, pixel) = (plan.ramp.segments[stretch.index], @pixels[k])
  site = Site {
    index: stretch.index,
    under: channels(c => plan.layout.level(pixel, c)),
    coverage: @coverages[k],
    pace: @paces[k],
  }

  fraction = segment.lane_fraction(@positions[k] -% stretch.start)
  added = threshold(:blend, @x + k, @y, true)
  var sums = [u32(0); 3]
  for c in 0..3 {
    level = mixed(segment, c, fraction, site.coverage, site.under[c])
    (dithered, nearest) = (level +% added, level +% u32(one_level / 2))
    matters = dithered >> level_bits != nearest >> level_bits
    sums[c] = if matters and judge.dithers_alone(plan, site, c) { dithered } else { nearest }
    prove @is_sum(judge, plan, stretch, k, c, sums[c]) by {
      prove identical(site, @site(plan.layout, stretch.index, k))
    }
  }

  proof if @is_ready(judge, plan) { @gives_pixel(judge, plan, stretch, k, sums) }
  @blended[k] = plan.layout.spare_bits(pixel) | plan.packer.pack_one(sums[0], sums[1], sums[2])
  k + 1
}

// How many in a row, of the next 16 pixels, lie in a stretch and are smooth or else aren't.
inline fn Batch.count_alike(
  self,
  stretch: Stretch,
  smooth_from: F32,
  is_smooth: Bool,
  at: Count,
) -> Int {
  proved require size_of(stretch.start) < 4 * far, stretch.start < stretch.end < 4 * far
  claim 0 <= result <= lane_count
  claim every k in 0..result { @is_alike(stretch, smooth_from, is_smooth, at + k) }
  claim result == lane_count or not @is_alike(stretch, smooth_from, is_smooth, at + result)

  length = u64.wrap(stretch.end -% stretch.start)
  outside = masks.bitmask_x16(k => u64.wrap(@positions[at + k] -% stretch.start) >= length)
  unlike = masks.bitmask_x16(k => (@paces[at + k] >= smooth_from) != is_smooth)
  (outside | unlike).trailing_zeros()
}

// The old levels of the next 16 pixels.
inline fn Batch.under(self, layout: Layout, at: Count) -> [Lanes; 3] {
  claim @has_under(layout, at, result)

  var levels = [lanes(_ => 0); 3]
  for c in 0..3 { levels[c] = lanes(k => layout.level(@pixels[at + k], c)) }
  levels
}

// Their blended levels, as far as they lie in a segment that starts at this position.
inline fn Batch.levels(
  self,
  _layout: Layout,
  segment: Segment,
  start: Int,
  under: [Lanes; 3],
  at: Count,
) -> [Lanes; 3] {
  proved require @has_under(_layout, at, under)
  claim every c in 0..3 {
    every k in 0..lane_count { result[c][k] == @level(_layout, segment, start, c, at + k) }
  }

  fractions = lanes(k => segment.lane_fraction(@positions[at + k] -% start))
  var levels = [lanes(_ => 0); 3]
  for c in 0..3 {
    invariant every b in 0..c {
      every k in 0..lane_count { levels[b][k] == @level(_layout, segment, start, b, at + k) }
    }

    levels[c] = lanes(k => mixed(segment, c, fractions[k], @coverages[at + k], under[c][k]))
    prove every k in 0..lane_count {
      levels[c][k] == @level(_layout, segment, start, c, at + k)
    } by {
      unfold @level(_layout, segment, start, c, at + k)
    }
  }

  levels
}

// The levels have had their thresholds added.
inline fn Batch.put(edit self, plan: Plan, at: Count, levels: [Lanes; 3]) {
  claim every k in 0..at { @blended[k] == (old @blended)[k] }
  claim every k in 0..lane_count {
    @blended[at + k]
      == plan.layout.spare_bits(@pixels[at + k])
        | plan.packer.packed(levels[0][k], levels[1][k], levels[2][k])
  }

  packed = plan.packer.pack(levels)
  pixels = lanes(k => plan.layout.spare_bits(@pixels[at + k]) | packed[k])
  for k in 0..lane_count { @blended[at + k] = pixels[k] }
}
