// What a display can show, and how its pixels are laid out.

// A color as 0xRRGGBB.
pub type Color = Int where 0 <= it <= 0xff_ff_ff

// The number of bits in one channel.
pub type Depth = Int where 1 <= it <= 8

// An rgb pixel has blue in its lowest bits, then green, and then red. A gray one is just its level.
pub type Display = rgb(Depth, Depth, Depth) | gray(Depth)

pub const level_bits = 22
pub const one_level = 1 << level_bits

// A channel's brightness in the display's own levels, with `level_bits` bits of fraction.
pub type Level = Int where 0 <= it <= 255 * one_level

// Red, green and blue. A gray display uses only the last, and the others stay at 0.
pub type Shade = [Level; 3]
pub type Channel = Int where 0 <= it < 3

pub inline fn channels<T: Plain>(value_in: fn(Channel) -> T) -> [T; 3] {
  [value_in(0), value_in(1), value_in(2)]
}

pub type Shift = Int where 0 <= it <= 16

// Where the channels lie in a pixel, and how many bits they take in all.
pub data Layout { red_shift: Shift, green_shift: Shift, bits: Int }

pub fn layout_of(display: Display) -> Layout {
  match display {
    :rgb(red, green, blue) => Layout {
      red_shift: green + blue,
      green_shift: blue,
      bits: red + green + blue,
    }
    :gray(depth) => Layout { red_shift: depth, green_shift: depth, bits: depth }
  }
}

pub inline fn Layout.pack(self, red: u32, green: u32, blue: u32) -> u32 {
  (red <<% @red_shift) | (green <<% @green_shift) | blue
}

pub fn shade_of(color: Color, display: Display) -> Shade {
  (red, green, blue) = (u8(color >> 16), u8.wrap(color >> 8), u8.wrap(color))
  match display {
    :rgb(red_depth, green_depth, blue_depth) => {
      [level_of(red, red_depth), level_of(green, green_depth), level_of(blue, blue_depth)]
    }
    :gray(depth) => [0, 0, level_of(luma(red, green, blue), depth)]
  }
}

// The brightness of a color, by the weights of Rec. 601.
fn luma(red: u8, green: u8, blue: u8) -> u8 {
  claim if red == green and green == blue { result == red }

  u8((299 * Int(red) + 587 * Int(green) + 114 * Int(blue) + 500) / 1000)
}

// A value that the display can show gets a whole level, which leaves nothing for dither to spread.
pub fn level_of(value: u8, depth: Depth) -> Level {
  claim every level in 0..1 << depth {
    if is_shown_as(level, depth, value) { result == level * one_level }
  } by {
    cases depth
  }

  // Any value lands within half a level of where it belongs, and never above the top one.
  claim (255 * result - value * ((1 << depth) - 1) * one_level).abs() <= 255 * one_level / 2
  claim result <= ((1 << depth) - 1) * one_level

  top = (1 << depth) - 1
  nearest = (Int(value) * top + 127) / 255
  scaled = (nearest * 255 + top / 2) / top
  repeated = min(nearest * 256 / top, 255)  // The digits of n / top in binary are n's, repeated.
  if value == scaled or value == repeated { return nearest * one_level }

  Int(value) * top * one_level / 255
}

// Whether a display may show a level as this 8-bit value, by scaling it or by repeating its bits.
spec fn is_shown_as(level: Int, depth: Depth, value: u8) -> Bool {
  top = (1 << depth) - 1
  repeated = match depth {
    1 => level * 0b1111_1111
    2 => level * 0b0101_0101
    3 => level * 0b100_100 + level / 2
    else => level * (1 << (8 - depth)) + level / (1 << (2 * depth - 8))
  }

  2 * (value * top - level * 255).abs() < top or value == repeated
}
