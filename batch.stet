// Blends up to 128 pixels, 16 at a time.
//
// Each pixel is measured where it lies, and mixed with what's under it. It's dithered only then.

import masks
import ./dither { lane_thresholds }
import ./gauge { positions_of, range }
import ./geometry { Coordinate, Field, max_coordinate, subpixels }
import ./judge { Judge, Sites }
import ./lanes { Lanes, added_lanes, floats, lane_count, lanes }
import ./mix { mixed }
import ./numbers { size_of }
import ./ramp { Position, Segment, Stretch, far }
import ./span { Plan }

pub const batch_size = 128

// There's room to read or write 16 from any pixel.
const room = batch_size + lane_count

type Count = Int where 0 <= it <= batch_size

// The first `count` pixels lie in row y, from column x onward. The caller gives those with their
// coverages, and gets `blended` back.
pub data Batch {
  x: Coordinate = 0,
  y: Coordinate,
  count: Count = 0,
  pixels: [u32; room] = [0; room],
  coverages: [u32; room] = [0; room],
  positions: [Position; room] = [0; room],
  paces: [F32; room] = [0.0; room],
  blended: [u32; room] = [0; room],
}

pub fn Batch.blend(edit self, judge: Judge, plan: Plan) {
  proved require judge.suits(plan), @count > 0, @x + @count <= max_coordinate + 1
  claim never panics
  claim terminates

  @measure(judge, plan.field)
  var stretch = plan.ramp.locate(@positions[0]), done: Count = 0
  while done < @count {
    invariant plan.ramp.is_stretch(stretch), @x == old @x, @count == old @count
    decreases @count - done

    stretch = plan.ramp.locate_near(stretch, @positions[done])
    smooth_from = judge.limits[stretch.index].smooth_from
    done = if @paces[done] >= smooth_from {
      @blend_smooth(plan, stretch, smooth_from, done)
    } else {
      @blend_judged(judge, plan, stretch, smooth_from, done)
    }
  }
}

simd fn Batch.measure(edit self, judge: Judge, field: Field) {
  proved require @x + @count <= max_coordinate + 1
  claim never panics
  claim terminates

  (x, y, count) = (@x, @y, @count)
  if field.shape is :linear(axis_x, axis_y) {
    var position = field.along(axis_x, axis_y, x, y)
    for k in 0..count {
      invariant position == field.position_at(x + k, y)

      proof field.moves_evenly(axis_x, axis_y, x + k, x + k + 1, y)
      @positions[k] = position
      position += axis_x * subpixels
    }
  } else if field.reaches(x, x + batch_size, y).1 <= range * range {
    for at in 0..count by lane_count {
      found = positions_of(field.shape, field.lanes_across(x + at, 1), field.down(y))
      for k in 0..lane_count { @positions[at + k] = found[k] }
    }
  } else {
    for k in 0..count { @positions[k] = field.position(x + k, y) }
  }

  for at in 0..count by lane_count {
    paces = judge.paces(field, x + at, y)
    for k in 0..lane_count { @paces[at + k] = paces[k] }
  }
}

spec fn Batch.starts_piece(self, plan: Plan, stretch: Stretch, first: Count) -> Bool {
  @x + @count <= max_coordinate + 1
    and first < @count
    and plan.ramp.is_stretch(stretch)
    and stretch.has(@positions[first])
}

// Blends pixels from `first` onward, while they lie in a stretch and are sure to be dithered.
// Returns where it stopped.
simd fn Batch.blend_smooth(
  edit self,
  plan: Plan,
  stretch: Stretch,
  smooth_from: F32,
  first: Count,
) -> Count {
  proved require @starts_piece(plan, stretch, first), @paces[first] >= smooth_from
  claim first < result <= @count
  claim never panics
  claim terminates

  (segment, count) = (plan.ramp.segments[stretch.index], @count)
  added = lane_thresholds(@x + first, @y, true)
  var at = first
  loop {
    invariant first <= at < count, @positions == old @positions, identical(@paces, old @paces)
    decreases count - at

    @put(plan, at, added_lanes(@levels(segment, stretch, @under(plan, at), at), [added; 3]))
    size = @count_alike(stretch, smooth_from, true, at)
    if size < lane_count or at + lane_count >= count { return min(at + size, count) }
    at += lane_count
  }
}

// The same for up to 16 that aren't sure to be.
simd fn Batch.blend_judged(
  edit self,
  judge: Judge,
  plan: Plan,
  stretch: Stretch,
  smooth_from: F32,
  at: Count,
) -> Count {
  proved require judge.suits(plan),
    @starts_piece(plan, stretch, at),
    not (@paces[at] >= smooth_from)
  proved require identical(smooth_from, judge.limits[stretch.index].smooth_from)
  claim at < result <= @count
  claim never panics
  claim terminates

  sites = Sites {
    x: @x + at,
    y: @y,
    index: stretch.index,
    count: min(@count_alike(stretch, smooth_from, false, at), @count - at),
    under: @under(plan, at),
    coverages: lanes(k => @coverages[at + k]),
    paces: floats(k => @paces[at + k]),
  }

  levels = @levels(plan.ramp.segments[stretch.index], stretch, sites.under, at)
  @put(plan, at, sites.dither(judge, plan, levels))
  at + sites.count
}

// How many in a row, of the next 16 pixels, lie in a stretch and are smooth or else aren't.
inline fn Batch.count_alike(
  self,
  stretch: Stretch,
  smooth_from: F32,
  is_smooth: Bool,
  at: Count,
) -> Int {
  proved require size_of(stretch.start) < 4 * far, stretch.start < stretch.end < 4 * far
  claim 0 <= result <= lane_count
  claim every k in 0..result { @is_alike(stretch, smooth_from, is_smooth, at + k) }
  claim result == lane_count or not @is_alike(stretch, smooth_from, is_smooth, at + result)

  length = u64.wrap(stretch.end -% stretch.start)
  outside = masks.bitmask_x16(k => u64.wrap(@positions[at + k] -% stretch.start) >= length)
  unlike = masks.bitmask_x16(k => (@paces[at + k] >= smooth_from) != is_smooth)
  (outside | unlike).trailing_zeros()
}

spec fn Batch.is_alike(self, stretch: Stretch, smooth_from: F32, is_smooth: Bool, k: Int) -> Bool {
  require 0 <= k < room

  stretch.has(@positions[k]) and (@paces[k] >= smooth_from) == is_smooth
}

// The old levels of the next 16 pixels.
inline fn Batch.under(self, plan: Plan, at: Count) -> [Lanes; 3] {
  var levels = [lanes(_ => 0); 3]
  for c in 0..3 {
    levels[c] = lanes(k => plan.layout.level(@pixels[at + k], c))
  }

  levels
}

// Their blended levels, as far as they lie in a stretch of this segment.
inline fn Batch.levels(
  self,
  segment: Segment,
  stretch: Stretch,
  under: [Lanes; 3],
  at: Count,
) -> [Lanes; 3] {
  fractions = lanes(k => segment.lane_fraction(@positions[at + k] -% stretch.start))
  var levels = [lanes(_ => 0); 3]
  for c in 0..3 {
    levels[c] = lanes(k => mixed(segment, c, fractions[k], @coverages[at + k], under[c][k]))
  }

  levels
}

// The levels have had their thresholds added.
inline fn Batch.put(edit self, plan: Plan, at: Count, levels: [Lanes; 3]) {
  packed = plan.packer.pack(levels)
  pixels = lanes(k => plan.layout.spare_bits(@pixels[at + k]) | packed[k])
  for k in 0..lane_count { @blended[at + k] = pixels[k] }
}
