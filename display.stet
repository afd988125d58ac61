// What a display can show, and how its pixels are laid out.

part proofs/display

// A color as 0xRRGGBB.
pub type Color = Int where 0 <= it <= 0xff_ff_ff

// How much a color hides what's behind it, from 0 (clear) to 255 (opaque).
pub type Opacity = Int where 0 <= it <= 255

// The number of bits in one channel.
pub type Depth = Int where 1 <= it <= 8

// An rgb pixel has blue in its lowest bits, then green, and then red. A gray one is just its level.
pub type Display = rgb(Depth, Depth, Depth) | gray(Depth)

pub const level_bits = 22
pub const one_level = 1 << level_bits

// A channel's brightness in the display's own levels, with `level_bits` bits of fraction.
pub type Level = Int where 0 <= it <= 255 * one_level

// Red, green and blue. A gray display uses only the last, and the others stay at 0.
pub type Shade = [Level; 3]
pub type Channel = Int where 0 <= it < 3

pub inline fn channels<T: Plain>(value_in: fn(Channel) -> T) -> [T; 3] {
  [value_in(0), value_in(1), value_in(2)]
}

pub type Shift = Int where 0 <= it <= 16

// Where the channels lie in a pixel, and how many bits they take in all.
pub type Layout {
  pub readonly red_shift: Shift,
  pub readonly green_shift: Shift,
  pub readonly bits: Int,
}
  claim 0 < @green_shift <= 8, 0 <= @red_shift - @green_shift <= 8, 0 <= @bits - @red_shift <= 8

pub spec fn Layout.shift(self, channel: Channel) -> Int {
  if channel == 0 { @red_shift } else if channel == 1 { @green_shift } else { 0 }
}

// A channel's highest level.
pub spec fn Layout.top(self, channel: Channel) -> Int {
  opaque

  claim 0 <= result <= 255

  (1 << ((if channel == 0 { @bits } else { @shift(channel - 1) }) - @shift(channel))) - 1
}

pub spec fn Layout.holds(self, shade: Shade) -> Bool {
  every channel in 0..3 { shade[channel] <= @top(channel) * one_level }
}

// The level that a display shows for a pixel.
pub spec fn Layout.unpack(self, pixel: u32, channel: Channel) -> Int {
  (Int(pixel) >> @shift(channel)) & @top(channel)
}

pub fn layout_of(display: Display) -> Layout {
  claim if display is :rgb(red, green, blue) {
    result.top(0) == (1 << red) - 1
      and result.top(1) == (1 << green) - 1
      and result.top(2) == (1 << blue) - 1
  }

  claim if display is :gray(depth) {
    result.top(0) == 0 and result.top(1) == 0 and result.top(2) == (1 << depth) - 1
  }

  match display {
    :rgb(red, green, blue) => Layout {
      red_shift: green + blue,
      green_shift: blue,
      bits: red + green + blue,
    }
    :gray(depth) => Layout { red_shift: depth, green_shift: depth, bits: depth }
  }
}

pub inline fn Layout.pack(self, red: u32, green: u32, blue: u32) -> u32 {
  (red <<% @red_shift) | (green <<% @green_shift) | blue
}

// The same as `unpack`, for code that runs.
pub inline fn Layout.level(self, pixel: u32, channel: Channel) -> u32 {
  claim result == @unpack(pixel, channel), result <= @top(channel)

  (low, high) = match channel {
    0 => (@red_shift, @bits)
    1 => (@green_shift, @red_shift)
    else => (0, @green_shift)
  }

  (pixel & ~(u32.max_value() <<% (high & 31))) >> low
}

// A pixel without the bits that the display uses.
pub inline fn Layout.spare_bits(self, pixel: u32) -> u32 {
  pixel & (u32.max_value() <<% (@bits & 31))
}

pub fn shade_of(color: Color, display: Display) -> Shade {
  claim layout_of(display).holds(result)
  claim every channel in 0..3 { is_true_level(display, color, channel, result[channel]) }
  claim never panics

  (red, green, blue) = (u8(color >> 16), u8.wrap(color >> 8), u8.wrap(color))
  match display {
    :rgb(red_depth, green_depth, blue_depth) => {
      [level_of(red, red_depth), level_of(green, green_depth), level_of(blue, blue_depth)]
    }
    :gray(depth) => [0, 0, gray_level(red, green, blue, depth)]
  }
}

// A color's brightness, by the weights of Rec. 601. It's only a whole level if it's exactly a gray
// that the display can show.
fn gray_level(red: u8, green: u8, blue: u8, depth: Depth) -> Level {
  thousandths = 299 * Int(red) + 587 * Int(green) + 114 * Int(blue)
  if thousandths % 1000 == 0 { return level_of(u8(thousandths / 1000), depth) }

  thousandths * ((1 << depth) - 1) * one_level / 255_000
}

// A value that the display can show gets a whole level, which leaves nothing for dither to spread.
pub fn level_of(value: u8, depth: Depth) -> Level {
  claim every level in 0..1 << depth {
    if is_shown_as(level, depth, value) { result == level * one_level }
  } by {
    cases depth
  }

  // Any value lands within half a level of where it belongs, and never above the top one.
  claim (255 * result - value * ((1 << depth) - 1) * one_level).abs() <= 255 * one_level / 2
  claim result <= ((1 << depth) - 1) * one_level

  // One that the display can't show keeps its fraction of a level, for dither to spread.
  claim result == value * ((1 << depth) - 1) * one_level / 255
    or result % one_level == 0 and is_shown_as(result / one_level, depth, value)

  top = (1 << depth) - 1
  nearest = (Int(value) * top + 127) / 255
  scaled = (nearest * 255 + top / 2) / top
  repeated = min(nearest * 256 / top, 255)  // The digits of n / top in binary are n's, repeated.
  if value == scaled or value == repeated { return nearest * one_level }

  Int(value) * top * one_level / 255
}

// Whether a display may show a level as this 8-bit value, by scaling it or by repeating its bits.
spec fn is_shown_as(level: Int, depth: Depth, value: u8) -> Bool {
  top = (1 << depth) - 1
  repeated = match depth {
    1 => level * 0b1111_1111
    2 => level * 0b0101_0101
    3 => level * 0b100_100 + level / 2
    else => level * (1 << (8 - depth)) + level / (1 << (2 * depth - 8))
  }

  2 * (value * top - level * 255).abs() < top or value == repeated
}

// What one of a display's channels should show of a color, from 0 to 255,000, and its depth.
spec fn wanted(display: Display, color: Color, channel: Channel) -> (Int, Depth) {
  values = [color / 65_536, color / 256 % 256, color % 256]
  match display {
    :rgb(red, green, blue) => (1000 * values[channel], [red, green, blue][channel])
    :gray(depth) if channel == 2 => (299 * values[0] + 587 * values[1] + 114 * values[2], depth)
    :gray(depth) => (0, depth)
  }
}

// Whether a display shows one channel of a color exactly, by this level.
pub spec fn shows_exactly(display: Display, color: Color, channel: Channel, level: Int) -> Bool {
  (value, depth) = wanted(display, color, channel)
  value % 1000 == 0 and 0 <= level < 1 << depth and is_shown_as(level, depth, u8(value / 1000))
}

// A color keeps all its fraction of a level, for dither to spread, unless it's shown exactly.
spec fn is_true_level(display: Display, color: Color, channel: Channel, level: Level) -> Bool {
  (value, depth) = wanted(display, color, channel)
  level == value * ((1 << depth) - 1) * one_level / 255_000
    or level % one_level == 0 and shows_exactly(display, color, channel, level / one_level)
}
