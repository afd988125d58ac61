// Pixels of 1, 2 or 4 bits, kept several to a byte.
//
// A pixel's slot is how many pixels come before it in the bytes.

// Which bits of a byte hold its leftmost pixel.
pub type PixelOrder = highest_first | lowest_first

pub type PackedBits = Int where is_packable(it)

pub inline fn is_packable(bits: Int) -> Bool { bits == 1 or bits == 2 or bits == 4 }

pub data Packing { bits: PackedBits, order: PixelOrder }

// Where a column lies in its own byte. The mask is right for negative columns too.
pub inline fn Packing.slot_of(self, x: Int) -> Size {
  x & match @bits {
    1 => 7
    2 => 3
    else => 1
  }
}

// Whether this many bytes have room for the pixels. No pixels need no room, even inside a byte.
pub inline fn Packing.fits(self, first: Size, count: Size, byte_count: Size) -> Bool {
  count == 0 or (first + count) * @bits <= 8 * byte_count
}

// Gets the pixels in the slots from `first` onward.
pub fn Packing.read(self, bytes: [u8], first: Size, edit pixels: [u8]) {
  require (first + pixels.size) * @bits <= 8 * bytes.size

  match @bits {
    1 => read_by<8>(@order, bytes, first, edit pixels)
    2 => read_by<4>(@order, bytes, first, edit pixels)
    else => read_by<2>(@order, bytes, first, edit pixels)
  }
}

// Puts the pixels in the slots from `first` onward.
pub fn Packing.write(self, pixels: [u8], first: Size, edit bytes: [u8]) {
  require (first + pixels.size) * @bits <= 8 * bytes.size

  match @bits {
    1 => write_by<8>(@order, pixels, first, edit bytes)
    2 => write_by<4>(@order, pixels, first, edit bytes)
    else => write_by<2>(@order, pixels, first, edit bytes)
  }
}

// From here on, a byte holds n pixels. That's a constant, so dividing by it is only a shift.
simd fn read_by<n>(order: PixelOrder, bytes: [u8], first: Size, edit pixels: [u8]) {
  require first + pixels.size <= n * bytes.size

  (from, to) = whole_bytes<n>(first, pixels.size)
  read_each<n>(order, bytes, first, edit pixels[..from])
  unpack<n>(order, bytes[(first + from) / n..(first + to) / n], edit pixels[from..to])
  read_each<n>(order, bytes, first + to, edit pixels[to..])
}

simd fn write_by<n>(order: PixelOrder, pixels: [u8], first: Size, edit bytes: [u8]) {
  require first + pixels.size <= n * bytes.size

  (from, to) = whole_bytes<n>(first, pixels.size)
  write_each<n>(order, pixels[..from], first, edit bytes)
  pack<n>(order, pixels[from..to], edit bytes[(first + from) / n..(first + to) / n])
  write_each<n>(order, pixels[to..], first + to, edit bytes)
}

// Which of a run's pixels make up whole bytes. Those at its ends may share theirs with others.
inline fn whole_bytes<n>(first: Size, count: Size) -> (Size, Size) {
  from = min((n - first % n) % n, count)
  (from, count - (count - from) % n)
}

inline fn read_each<n>(order: PixelOrder, bytes: [u8], first: Size, edit pixels: [u8]) {
  require first + pixels.size <= n * bytes.size

  for k, edit pixel in pixels {
    pixel = picked<n>(order, bytes[(first + k) / n], (first + k) % n)
  }
}

inline fn write_each<n>(order: PixelOrder, pixels: [u8], first: Size, edit bytes: [u8]) {
  require first + pixels.size <= n * bytes.size

  for k, pixel in pixels {
    (at, place) = ((first + k) / n, (first + k) % n)
    bytes[at] = (bytes[at] & ~placed<n>(order, 0xff, place)) | placed<n>(order, pixel, place)
  }
}

inline fn unpack<n>(order: PixelOrder, bytes: [u8], edit pixels: [u8]) {
  require pixels.size == n * bytes.size

  for at, byte in bytes {
    for place in 0..n { pixels[at * n + place] = picked<n>(order, byte, place) }
  }
}

inline fn pack<n>(order: PixelOrder, pixels: [u8], edit bytes: [u8]) {
  require pixels.size == n * bytes.size

  for at in 0..bytes.size {
    var byte = u8(0)
    for place in 0..n { byte |= placed<n>(order, pixels[at * n + place], place) }
    bytes[at] = byte
  }
}

// One of a byte's pixels. Their places are counted from the left.
inline fn picked<n>(order: PixelOrder, byte: u8, place: Int) -> u8 {
  require 0 <= place < n

  (byte >> shift_of<n>(order, place)) & top<n>()
}

// A byte with nothing in it but one pixel.
inline fn placed<n>(order: PixelOrder, pixel: u8, place: Int) -> u8 {
  require 0 <= place < n

  (pixel & top<n>()) <<% shift_of<n>(order, place)
}

inline fn shift_of<n>(order: PixelOrder, place: Int) -> Int {
  require 0 <= place < n

  8 / n * if order is :lowest_first { place } else { n - 1 - place }
}

inline fn top<n>() -> u8 { u8((1 << (8 / n)) - 1) }
