part of batch

// Whether the first pixels have their true positions.
spec fn Batch.is_placed(self, field: Field, count: Int) -> Bool {
  require count <= @count

  every k in 0..count { @positions[k] == field.position_at(@x + k, @y) }
}

spec fn Batch.is_paced(self, judge: Judge, field: Field, count: Int) -> Bool {
  require count <= @count

  every k in 0..count { identical(@paces[k], judge.pace_at(field, @x + k, @y)) }
}

pub spec fn Batch.has_coverages(self) -> Bool {
  every k in 0..@count { @coverages[k] <= 255 }
}

// Whether the proof covers blending it.
spec fn Batch.is_ready(self, judge: Judge, plan: Plan) -> Bool {
  @has_coverages() and @is_placed(plan.field, @count) and @is_paced(judge, plan.field, @count)
}

pub spec fn Batch.has_blended(self, judge: Judge, plan: Plan, count: Int) -> Bool {
  require count <= @count

  every k in 0..count {
    @blended[k] == blended_at(judge, plan, @x + k, @y, @pixels[k], @coverages[k])
  }
}

spec fn Batch.starts_piece(self, plan: Plan, stretch: Stretch, first: Count) -> Bool {
  @x + @count <= max_coordinate + 1
    and first < @count
    and plan.ramp.is_stretch(stretch)
    and stretch.has(@positions[first])
}

spec fn Batch.is_alike(self, stretch: Stretch, smooth_from: F32, is_smooth: Bool, k: Int) -> Bool {
  require 0 <= k < room

  stretch.has(@positions[k]) and (@paces[k] >= smooth_from) == is_smooth
}

spec fn Batch.has_under(self, layout: Layout, at: Count, under: [Lanes; 3]) -> Bool {
  every c in 0..3 {
    every k in 0..lane_count { under[c][k] == layout.level(@pixels[at + k], c) }
  }
}

// What `levels` gives for one pixel.
spec fn Batch.level(self, layout: Layout, segment: Segment, start: Int, c: Channel, k: Int) -> u32 {
  opaque

  require 0 <= k < room, Int.min_value() <= start <= Int.max_value()

  mixed(
    segment,
    c,
    segment.lane_fraction(@positions[k] -% start),
    @coverages[k],
    layout.level(@pixels[k], c),
  )
}

spec fn Batch.site(self, layout: Layout, index: Size, k: Int) -> Site {
  require 0 <= k < room

  Site {
    index,
    under: [layout.level(@pixels[k], 0), layout.level(@pixels[k], 1), layout.level(@pixels[k], 2)],
    coverage: @coverages[k],
    pace: @paces[k],
  }
}

// Whether a sum has the whole level that a pixel should, if it lies in this stretch.
spec fn Batch.is_sum(
  self,
  judge: Judge,
  plan: Plan,
  stretch: Stretch,
  k: Count,
  c: Channel,
  sum: u32,
) -> Bool {
  require @starts_piece(plan, stretch, k)

  level = @level(plan.layout, plan.ramp.segments[stretch.index], stretch.start, c, k)
  is_dithered = judge.should_dither(plan, @site(plan.layout, stretch.index, k), c)
  sum >> level_bits == (level +% threshold_at(:blend, @x + k, @y, is_dithered)) >> level_bits
}

// Sums that have the right whole levels give a pixel, if it lies in the stretch that they're for.
proof fn Batch.gives_pixel(
  self,
  judge: Judge,
  plan: Plan,
  stretch: Stretch,
  k: Count,
  sums: [u32; 3],
) {
  require @starts_piece(plan, stretch, k), @is_ready(judge, plan)
  require every c in 0..3 { @is_sum(judge, plan, stretch, k, c, sums[c]) }
  claim plan.layout.spare_bits(@pixels[k]) | plan.packer.packed(sums[0], sums[1], sums[2])
    == blended_at(judge, plan, @x + k, @y, @pixels[k], @coverages[k])

  plan.ramp.lies_in(stretch.start, stretch.index, @positions[k])

  packs_as_blend(judge, plan, @x + k, @y, @pixels[k], @coverages[k], sums)
}
