// Pixels of 1, 2 or 4 bits, kept several to a byte.
//
// A pixel's slot is how many pixels come before it in the bytes.

// Which bits of a byte hold its leftmost pixel.
pub type PixelOrder = highest_first | lowest_first

pub type PackedBits = Int where is_packable(it)

pub inline fn is_packable(bits: Int) -> Bool { bits == 1 or bits == 2 or bits == 4 }

pub data Packing { bits: PackedBits, order: PixelOrder }

pub spec fn Packing.per_byte(self) -> Int {
  match @bits {
    1 => 8
    2 => 4
    else => 2
  }
}

pub spec fn Packing.pixel(self, bytes: [u8], slot: Int) -> u8 {
  pixel_in(@per_byte(), @order, bytes, slot)
}

// As much of a value as a slot can hold.
pub spec fn Packing.narrowed(self, value: u8) -> Int { value % (1 << @bits) }

// Whether every pixel outside these slots is as it was. Each bit belongs to one of them.
pub spec fn Packing.keeps_rest(self, before: [u8], bytes: [u8], from: Int, to: Int) -> Bool {
  every slot in 0..@per_byte() * bytes.size {
    from <= slot < to or @pixel(bytes, slot) == @pixel(before, slot)
  }
}

// What a slot holds, where a byte has n pixels. Each is a digit of the byte, in base 2, 4 or 16.
spec fn pixel_in(n: Int, order: PixelOrder, bytes: [u8], slot: Int) -> u8 {
  if n > 0 and 0 <= slot < n * bytes.size { digit(n, order, bytes[slot / n], slot % n) } else { 0 }
}

spec fn digit(n: Int, order: PixelOrder, byte: u8, place: Int) -> u8 {
  opaque
  if not (0 <= place < n <= 8) { return 0 }
  lower_digits = if order is :highest_first { n - 1 - place } else { place }
  u8((Int(byte) >> (lower_digits * (8 / n))) % (1 << (8 / n)))
}

// Where a column lies in its own byte. The mask is right for negative columns too.
pub inline fn Packing.slot_of(self, x: Int) -> Size {
  claim result < @per_byte(), (x - result) % @per_byte() == 0

  x & match @bits {
    1 => 7
    2 => 3
    else => 1
  }
}

// Whether this many bytes have room for the pixels. No pixels need no room, even inside a byte.
pub inline fn Packing.fits(self, first: Size, count: Size, byte_count: Size) -> Bool {
  count == 0 or (first + count) * @bits <= 8 * byte_count
}

// Gets the pixels in the slots from `first` onward.
pub fn Packing.read(self, bytes: [u8], first: Size, edit pixels: [u8]) {
  require (first + pixels.size) * @bits <= 8 * bytes.size
  claim every k in 0..pixels.size { pixels[k] == @pixel(bytes, first + k) }

  match @bits {
    1 => read_by<8>(@order, bytes, first, edit pixels)
    2 => read_by<4>(@order, bytes, first, edit pixels)
    else => read_by<2>(@order, bytes, first, edit pixels)
  }
}

// Puts the pixels in the slots from `first` onward.
pub fn Packing.write(self, pixels: [u8], first: Size, edit bytes: [u8]) {
  require (first + pixels.size) * @bits <= 8 * bytes.size
  claim every k in 0..pixels.size { @pixel(bytes, first + k) == @narrowed(pixels[k]) }
  claim @keeps_rest(old bytes, bytes, first, first + pixels.size)

  match @bits {
    1 => write_by<8>(@order, pixels, first, edit bytes)
    2 => write_by<4>(@order, pixels, first, edit bytes)
    else => write_by<2>(@order, pixels, first, edit bytes)
  }
}

// From here on, a byte holds n pixels. That's a constant, so dividing by it is only a shift.
simd fn read_by<n>(order: PixelOrder, bytes: [u8], first: Size, edit pixels: [u8]) {
  require first + pixels.size <= n * bytes.size
  claim every k in 0..pixels.size { pixels[k] == pixel_in(n, order, bytes, first + k) }

  (from, to) = whole_bytes<n>(first, pixels.size)
  read_each<n>(order, bytes, first, edit pixels[..from])
  unpack<n>(order, bytes[(first + from) / n..(first + to) / n], edit pixels[from..to])
  read_each<n>(order, bytes, first + to, edit pixels[to..])
}

simd fn write_by<n>(order: PixelOrder, pixels: [u8], first: Size, edit bytes: [u8]) {
  require first + pixels.size <= n * bytes.size
  claim is_written(n, order, pixels, first, old bytes, bytes)

  (from, to) = whole_bytes<n>(first, pixels.size)
  write_each<n>(order, pixels[..from], first, edit bytes)
  pack<n>(order, pixels[from..to], edit bytes[(first + from) / n..(first + to) / n])
  write_each<n>(order, pixels[to..], first + to, edit bytes)
}

spec fn is_written(
  n: Int,
  order: PixelOrder,
  pixels: [u8],
  first: Int,
  before: [u8],
  bytes: [u8],
) -> Bool {
  require 0 < n

  every slot in 0..n * bytes.size {
    pixel_in(n, order, bytes, slot)
      == if first <= slot < first + pixels.size {
        pixels[slot - first] % (1 << (8 / n))
      } else {
        pixel_in(n, order, before, slot)
      }
  }
}

// Which of a run's pixels make up whole bytes. Those at its ends may share theirs with others.
inline fn whole_bytes<n>(first: Size, count: Size) -> (Size, Size) {
  from = min((n - first % n) % n, count)
  (from, count - (count - from) % n)
}

inline fn read_each<n>(order: PixelOrder, bytes: [u8], first: Size, edit pixels: [u8]) {
  require first + pixels.size <= n * bytes.size
  claim every k in 0..pixels.size { pixels[k] == pixel_in(n, order, bytes, first + k) }

  for k, edit pixel in pixels {
    pixel = picked<n>(order, bytes[(first + k) / n], (first + k) % n)
  }
}

inline fn write_each<n>(order: PixelOrder, pixels: [u8], first: Size, edit bytes: [u8]) {
  require first + pixels.size <= n * bytes.size
  claim is_written(n, order, pixels, first, old bytes, bytes)

  for k, pixel in pixels {
    (at, place) = ((first + k) / n, (first + k) % n)
    bytes[at] = replaced<n>(order, bytes[at], place, pixel)
  }
}

inline fn unpack<n>(order: PixelOrder, bytes: [u8], edit pixels: [u8]) {
  require pixels.size == n * bytes.size
  claim every k in 0..pixels.size { pixels[k] == pixel_in(n, order, bytes, k) }

  for at, byte in bytes {
    for place in 0..n { pixels[at * n + place] = picked<n>(order, byte, place) }
  }
}

inline fn pack<n>(order: PixelOrder, pixels: [u8], edit bytes: [u8]) {
  require pixels.size == n * bytes.size
  claim every k in 0..pixels.size { pixel_in(n, order, bytes, k) == pixels[k] % (1 << (8 / n)) }

  for at in 0..bytes.size { bytes[at] = joined<n>(order, pixels[at * n..at * n + n]) }
}

inline fn joined<n>(order: PixelOrder, pixels: [u8]) -> u8 {
  require pixels.size == n
  claim every place in 0..n {
    digit(n, order, result, place) == pixels[place] % (1 << (8 / n))
  }

  var byte = u8(0)
  for place in 0..n { byte |= placed<n>(order, pixels[place], place) }
  byte
}

inline fn replaced<n>(order: PixelOrder, byte: u8, place: Int, pixel: u8) -> u8 {
  require 0 <= place < n
  claim every other in 0..n {
    digit(n, order, result, other)
      == if other == place { pixel % (1 << (8 / n)) } else { digit(n, order, byte, other) }
  }

  (byte & ~placed<n>(order, 0xff, place)) | placed<n>(order, pixel, place)
}

// One of a byte's pixels. Their places are counted from the left.
inline fn picked<n>(order: PixelOrder, byte: u8, place: Int) -> u8 {
  require 0 <= place < n
  claim result == digit(n, order, byte, place)

  (byte >> shift_of<n>(order, place)) & top<n>()
}

// A byte with nothing in it but one pixel.
inline fn placed<n>(order: PixelOrder, pixel: u8, place: Int) -> u8 {
  require 0 <= place < n

  (pixel & top<n>()) <<% shift_of<n>(order, place)
}

inline fn shift_of<n>(order: PixelOrder, place: Int) -> Int {
  require 0 <= place < n

  8 / n * if order is :lowest_first { place } else { n - 1 - place }
}

inline fn top<n>() -> u8 { u8((1 << (8 / n)) - 1) }
