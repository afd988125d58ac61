part of blended

// A channel is less than one level from the straight line between the true results at its segment's
// ends, with a little to spare, and so it fits the display.
pub proof fn level_is_true(
  judge: Judge,
  plan: Plan,
  x: Coordinate,
  y: Coordinate,
  c: Channel,
  pixel: u32,
  coverage: u32,
) {
  require coverage <= 255

  spec (segment, offset) = (segment_at(plan, x, y), offset_at(plan, x, y))
  spec (level, under) =
    (blended_level(judge, plan, x, y, c, pixel, coverage), plan.layout.level(pixel, c))
  spec (from, to) =
    (result_of(segment.first(), c, coverage, under), result_of(segment.last(), c, coverage, under))
  claim 0 <= offset < segment.length()
  claim size_of(
    fine * one_level * level * segment.length() - line(from, to, offset, segment.length())
  ) <= fine * most_error * segment.length()
  claim level <= plan.layout.top(c)

  plan.ramp.holds(plan.field.position_at(x, y))
  mixed_is_close(segment, c, offset, coverage, under)
  result_fits(plan.layout, segment.first(), c, coverage, under)
  result_fits(plan.layout, segment.last(), c, coverage, under)
  truth = line(from, to, offset, segment.length())
  added = threshold_at(
    :blend,
    x,
    y,
    judge.should_dither(plan, site_at(judge, plan, x, y, pixel, coverage), c),
  )
  rounds_closely(
    mixed_at(plan, x, y, c, pixel, coverage),
    added,
    truth,
    segment.length(),
    plan.layout.top(c),
  )
}

pub const most_error = one_level - one_level / 256

proof fn result_fits(layout: Layout, ink: Ink, c: Channel, coverage: Int, under: Int) {
  require ink.fits(layout), 0 <= coverage <= 255, 0 <= under <= layout.top(c)
  claim result_of(ink, c, coverage, under) <= fine * one_level * layout.top(c)
}

// No threshold is so near to 0 or 1 that a level's small error could carry it past a neighbor.
proof fn rounds_closely(level: u32, added: u32, truth: Int, length: Int, top: Int) {
  require 0 < length, top <= 255, truth <= fine * one_level * top * length
  require one_level / 128 <= added <= one_level - one_level / 128
  require size_of(fine * level * length - truth) <= mix_error * fine * length

  spec whole = (level +% added) >> level_bits
  claim whole <= top,
    size_of(fine * one_level * whole * length - truth) <= fine * most_error * length

  mul_monotonic(whole * one_level - level, one_level - one_level / 128, length)
  mul_monotonic(level - whole * one_level, one_level - one_level / 128, length)
}

// No channel spills into another, or into the bits that the display doesn't use.
pub proof fn blend_shows_levels(
  judge: Judge,
  plan: Plan,
  x: Coordinate,
  y: Coordinate,
  pixel: u32,
  coverage: u32,
) {
  require coverage <= 255

  spec after = blended_at(judge, plan, x, y, pixel, coverage)
  claim every c in 0..3 {
    plan.layout.unpack(after, c) == blended_level(judge, plan, x, y, c, pixel, coverage)
  }

  claim plan.layout.spare_bits(after) == plan.layout.spare_bits(pixel)

  level_is_true(judge, plan, x, y, 0, pixel, coverage)
  level_is_true(judge, plan, x, y, 1, pixel, coverage)
  level_is_true(judge, plan, x, y, 2, pixel, coverage)
  red = blended_level(judge, plan, x, y, 0, pixel, coverage)
  green = blended_level(judge, plan, x, y, 1, pixel, coverage)
  blue = blended_level(judge, plan, x, y, 2, pixel, coverage)
  plan.layout.packs_apart(red, green, blue)
  plan.layout.joins_apart(pixel, plan.layout.pack(red, green, blue))
}

pub proof fn packs_as_blend(
  judge: Judge,
  plan: Plan,
  x: Coordinate,
  y: Coordinate,
  pixel: u32,
  coverage: u32,
  sums: [u32; 3],
) {
  require coverage <= 255
  require every c in 0..3 {
    sums[c] >> level_bits == blended_level(judge, plan, x, y, c, pixel, coverage)
  }

  claim plan.layout.spare_bits(pixel) | plan.packer.packed(sums[0], sums[1], sums[2])
    == blended_at(judge, plan, x, y, pixel, coverage)

  level_is_true(judge, plan, x, y, 1, pixel, coverage)
  packs_as_layout(plan.layout, sums[0], sums[1], sums[2])
}
