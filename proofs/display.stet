part of display

// Levels that fit their channels don't spill into each other, or beyond the pixel.
pub proof fn Layout.packs_apart(self, red: u32, green: u32, blue: u32) {
  require red <= @top(0), green <= @top(1), blue <= @top(2)

  spec pixel = @pack(red, green, blue)
  claim @unpack(pixel, 0) == red, @unpack(pixel, 1) == green, @unpack(pixel, 2) == blue
  claim pixel < 1 << @bits
}

// A pixel's spare bits and its levels keep out of each other's way.
pub proof fn Layout.joins_apart(self, pixel: u32, levels: u32) {
  require levels < 1 << @bits

  spec joined = @spare_bits(pixel) | levels
  claim @spare_bits(joined) == @spare_bits(pixel), joined % (1 << @bits) == levels
  claim every c in 0..3 { @unpack(joined, c) == @unpack(levels, c) }
}

proof fn Layout.spare_bits_are_upper(self, pixel: u32) {
  claim @spare_bits(pixel) == (pixel >> @bits) * (1 << @bits)
}

// A pixel is nothing but its levels and its spare bits.
pub proof fn Layout.is_all_there_is(self, pixel: u32, other: u32) {
  require @spare_bits(pixel) == @spare_bits(other)
  require every c in 0..3 { @unpack(pixel, c) == @unpack(other, c) }
  claim pixel == other

  @repacks(pixel)
  @repacks(other)
}

proof fn Layout.repacks(self, pixel: u32) {
  claim pixel == @spare_bits(pixel) | @pack(@level(pixel, 0), @level(pixel, 1), @level(pixel, 2))
}

// A pixel that has a narrow one's spare bits is as narrow.
pub proof fn Layout.stays_narrow(self, pixel: u32, other: u32, width: Int) {
  require @spare_bits(pixel) == @spare_bits(other), @bits <= width <= 32, pixel < 1 << width
  claim pixel >> @bits == other >> @bits, other < 1 << width

  // Both pixels are multiples of the same power of two, apart from their levels.
  @spare_bits_are_upper(pixel)
  @spare_bits_are_upper(other)
}

pub proof fn exact_is_whole(display: Display, color: Color, channel: Channel, level: Int) {
  require shows_exactly(display, color, channel, level)
  claim shade_of(color, display)[channel] == level * one_level
}
