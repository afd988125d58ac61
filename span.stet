// Paints a run of pixels.

import ./display { Display, Layout, layout_of }
import ./dither { quantize, dither_reaches, threshold }
import ./geometry { Coordinate, Field, Reach, max_coordinate }
import ./ramp { Ramp, Stretch }

// A type that a frame buffer keeps its pixels in.
pub trait Pixel: Plain {
  const bits: Int
  from_bits(packed: u32) -> Self uses nothing
}

u8 is Pixel {
  bits = 8
  fn from_bits(packed: u32) -> u8 { u8.wrap(packed) }
}

u16 is Pixel {
  bits = 16
  fn from_bits(packed: u32) -> u16 { u16.wrap(packed) }
}

u32 is Pixel {
  bits = 32
  fn from_bits(packed: u32) -> u32 { packed }
}

// All that painting needs to know, worked out beforehand.
pub type Plan {
  field: Field,
  ramp: Ramp,
  dithers: List<[Reach; 3]>,  // There's one for each of the ramp's segments.
  pub readonly layout: Layout,
}

pub fn Plan.new(field: Field, take ramp: Ramp, display: Display) -> Plan {
  dithers = ramp.segments.map(segment => dither_reaches(segment, field))
  Plan { field, ramp, dithers, layout: layout_of(display) }
}

pub fn Plan.paint<P: Pixel>(self, x: Coordinate, y: Coordinate, edit run: [P]) {
  require x + run.size <= max_coordinate + 1

  var stretch = Stretch { index: 0, start: 0, end: 0 }
  for i in 0..run.size {
    position = @field.position(x + i, y)
    if not stretch.has(position) { stretch = @ramp.locate(position) }
    segment = @ramp.segments[stretch.index]
    fraction = segment.fraction(position - stretch.start)
    var levels = [u32(0); 3]
    for channel in 0..3 {
      added = threshold(x + i, y, @field.reach(x + i, y) >= @dithers[stretch.index][channel])
      levels[channel] = quantize(u32(segment.level(channel, fraction)), added)
    }

    run[i] = P.from_bits(@layout.pack(levels[0], levels[1], levels[2]))
  }
}
