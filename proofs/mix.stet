part of mix

// A true result is a Level times this, which keeps it whole.
pub const fine = 255 * 255

// What blending should give at one end of a segment.
pub spec fn result_of(ink: Ink, c: Channel, coverage: Int, under: Int) -> Int {
  255 * ink.shade[c] * coverage + under * one_level * (fine - ink.opacity * coverage)
}

// What lies at an offset along a straight line, times its length.
pub spec fn line(from: Int, to: Int, offset: Int, length: Int) -> Int {
  from * (length - offset) + to * offset
}

// A blended Level is within this of the true one. It's far less than any threshold of the dither.
pub const mix_error = 2048

pub proof fn mixed_is_close(segment: Segment, c: Channel, offset: Int, coverage: u32, under: u32) {
  require 0 <= offset < segment.length(), coverage <= 255, under <= 255

  spec level = mixed(segment, c, segment.lane_fraction(offset), coverage, under)
  spec (from, to) =
    (result_of(segment.first(), c, coverage, under), result_of(segment.last(), c, coverage, under))
  claim size_of(fine * level * segment.length() - line(from, to, offset, segment.length()))
    <= mix_error * fine * segment.length()

  (fraction, length) = (segment.lane_fraction(offset), segment.length())
  segment.lane_fraction_is_close(offset)
  (dark, light) = (u32(segment.from[c] / 255), u32(segment.to[c] / 255))
  (thin, thick) =
    (u32(segment.from_opacity << opacity_bits), u32(segment.to_opacity << opacity_bits))
  between_is_close(dark, light, fraction, offset, length)
  between_is_close(thin, thick, fraction, offset, length)
  (color, opacity) = (between(dark, light, fraction), between(thin, thick, fraction))
  hidden = strength(segment, fraction, coverage)

  // The strength never passes the whole, so the old level's share can't wrap.
  strength_is_close(opacity, coverage, hidden)
  sum_fits(color, coverage, under, hidden)
  color_is_close(segment.from[c], segment.to[c], offset, length, color, coverage)
  rest_is_close(
    line(segment.from_opacity, segment.to_opacity, offset, length),
    length,
    opacity,
    coverage,
    hidden,
    under,
  )
}

proof fn between_is_close(from: u32, to: u32, fraction: u32, offset: Int, length: Int) {
  require from < 1 << 28, to < 1 << 28, fraction < 1 << 30, 0 <= offset < length
  require 0 <= (offset << 30) - fraction * length <= 4 * length
  claim min(from, to) <= between(from, to, fraction) <= max(from, to)
  claim size_of(between(from, to, fraction) * length - line(from, to, offset, length)) <= 2 * length

  change = Int(to) - Int(from)
  share_is_close(change, offset, length, fraction, (change * fraction) >> 30)
  prove between(from, to, fraction) == from + ((change * fraction) >> 30)
}

proof fn share_is_close(change: Int, offset: Int, length: Int, fraction: Int, share: Int) {
  require size_of(change) < 1 << 28, 0 < length, 0 <= fraction < 1 << 30
  require 0 <= (offset << 30) - fraction * length <= 4 * length, share == (change * fraction) >> 30
  claim min(change, 0) <= share <= max(change, 0)
  claim size_of(share * length - change * offset) <= 2 * length

  mul_monotonic(share * (1 << 30), change * fraction, length)
  mul_monotonic(change * fraction, (share + 1) * (1 << 30), length)
}

proof fn strength_is_close(opacity: u32, coverage: u32, hidden: u32) {
  require opacity <= 255 << opacity_bits, coverage <= 255
  require hidden == high_product(opacity, coverage *% u32(to_strength))
  claim hidden <= one_level, size_of(fine * hidden - 4 * opacity * coverage) <= 2 * fine
}

proof fn sum_fits(color: u32, coverage: u32, under: u32, hidden: u32) {
  require color <= one_level, coverage <= 255, under <= 255, hidden <= one_level
  claim color *% coverage +% under *% (u32(one_level) -% hidden)
    == color * coverage + under * (one_level - hidden)
}

proof fn color_is_close(from: Int, to: Int, offset: Int, length: Int, color: Int, coverage: Int) {
  require 0 <= from, 0 <= to, 0 <= offset < length, 0 <= coverage <= 255
  require size_of(color * length - line(from / 255, to / 255, offset, length)) <= 2 * length
  claim size_of(fine * color * coverage * length - 255 * coverage * line(from, to, offset, length))
    <= 765 * fine * length

  error = 255 * color * length - line(from, to, offset, length)
  prove size_of(error) <= 765 * length
}

// `truth` is the true opacity times the length.
proof fn rest_is_close(
  truth: Int,
  length: Int,
  opacity: Int,
  coverage: Int,
  hidden: Int,
  under: Int,
) {
  require 0 < length, 0 <= coverage <= 255, 0 <= under <= 255
  require size_of(opacity * length - (truth << opacity_bits)) <= 2 * length
  require size_of(fine * hidden - 4 * opacity * coverage) <= 2 * fine
  claim size_of(under * (fine * hidden * length - one_level * truth * coverage))
    <= 765 * fine * length

  scaled_error(opacity * length - (truth << opacity_bits), 2 * length, coverage)
}

proof fn scaled_error(error: Int, most: Int, factor: Int) {
  require size_of(error) <= most, 0 <= factor <= 255
  claim size_of(error * factor) <= 255 * most
}

pub proof fn line_is_between(from: Int, to: Int, offset: Int, length: Int) {
  require 0 <= offset <= length
  claim min(from, to) * length <= line(from, to, offset, length) <= max(from, to) * length
}
