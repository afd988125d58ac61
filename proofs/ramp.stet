part of ramp

// A fraction stays within its segment, and falls short of the true one by under 1.5 parts in 2^30.
pub proof fn Segment.fraction_is_close(self, offset: Int) {
  require 0 <= offset < @length()
  claim offset * @scale < 1 << 63
  claim 0 <= @fraction_at(offset) < 1 << fraction_bits
  claim 0 <= 2 * ((offset << fraction_bits) - @fraction_at(offset) * @length()) < 3 * @length()

  mul_monotonic(offset, @length(), @scale)
  scaled_fraction_is_close(offset, @length(), @scale, @reciprocal, @fraction_at(offset))
}

proof fn scaled_fraction_is_close(
  offset: Int,
  length: Int,
  scale: Int,
  reciprocal: Int,
  fraction: Int,
) {
  require 0 <= offset < length, 0 < scale, 1 << 62 <= length * scale < 1 << 63
  require reciprocal == (1 << 94) / (length * scale)
  require fraction == offset * scale * reciprocal / (1 << 64)
  claim 0 <= fraction < 1 << 30
  claim 0 <= 2 * (offset * (1 << 30) - fraction * length) < 3 * length

  prove (1 << 94) - (1 << 63) <= reciprocal * (length * scale) <= 1 << 94

  mul_monotonic(reciprocal * (length * scale), 1 << 94, offset)
  mul_monotonic((1 << 94) - (1 << 63), reciprocal * (length * scale), offset)
  mul_monotonic(fraction * (1 << 64), offset * scale * reciprocal, length)
  mul_monotonic(offset * scale * reciprocal, (fraction + 1) * (1 << 64), length)
}

// A measured level lies between the segment's two, and all but on the straight line between them.
pub proof fn Segment.level_is_close(self, channel: Channel, offset: Int) {
  require 0 <= offset < @length()
  claim @least(channel) <= @level_at(channel, offset) <= @most(channel)
  claim -5 * @length() <= 2 * @error(channel, offset, @level_at(channel, offset)) <= 3 * @length()

  @fraction_is_close(offset)
  (change, fraction) = (@to[channel] - @from[channel], @fraction_at(offset))
  share_is_close(change, offset, @length(), fraction, @level_at(channel, offset) - @from[channel])
}

proof fn share_is_close(change: Int, offset: Int, length: Int, fraction: Int, share: Int) {
  require -(1 << 30) <= change <= 1 << 30, 0 < length, 0 <= fraction < 1 << 30
  require 0 <= 2 * (offset * (1 << 30) - fraction * length) < 3 * length
  require share == (change * fraction) >> 30
  claim min(change, 0) <= share <= max(change, 0)
  claim -5 * length <= 2 * (share * length - change * offset) <= 3 * length

  shortfall = offset * (1 << 30) - fraction * length
  mul_monotonic(share * (1 << 30), change * fraction, length)
  mul_monotonic(change * fraction, (share + 1) * (1 << 30), length)
  mul_monotonic(change, 1 << 30, shortfall)
  mul_monotonic(-(1 << 30), change, shortfall)
}
