// Rules 9 and 10. Each law makes a packed call and the unpacked one, and compares them.

part of proved

pub fn fill_packed_and_not(
  painter: Painter,
  x: Coordinate,
  y: Coordinate,
  edit run: [u8],
  edit bytes: [u8],
  order: PixelOrder,
) {
  require is_allowed(painter.pixel_bits(), x, run.size, bytes.size)

  spec row = Row { bits: painter.pixel_bits(), order, x }
  claim if painter.has_exact_ratios() { row.holds(bytes, run) }
  claim row.keeps_others(old bytes, bytes, run.size)
  claim never panics

  painter.fill(x, y, edit run)
  painter.fill_packed(x, y, run.size, edit bytes, order)
  proof row.fills_alike(painter, y, old bytes, bytes, run)
}

pub fn blend_packed_and_not(
  painter: Painter,
  x: Coordinate,
  y: Coordinate,
  edit run: [u8],
  edit bytes: [u8],
  coverage: u8,
  order: PixelOrder,
) {
  require is_allowed(painter.pixel_bits(), x, run.size, bytes.size)

  spec row = Row { bits: painter.pixel_bits(), order, x }
  claim if painter.has_exact_ratios() and row.holds(old bytes, old run) { row.holds(bytes, run) }
  claim row.keeps_others(old bytes, bytes, run.size)
  claim never panics

  painter.blend(x, y, edit run, coverage)
  painter.blend_packed(x, y, run.size, edit bytes, coverage, order)
  proof row.blends_alike(painter, y, :even(coverage), old bytes, bytes, old run, run)
}

pub fn mask_packed_and_not(
  painter: Painter,
  x: Coordinate,
  y: Coordinate,
  edit run: [u8],
  edit bytes: [u8],
  mask: [u8],
  order: PixelOrder,
) {
  require is_allowed(painter.pixel_bits(), x, run.size, bytes.size), mask.size == run.size

  spec row = Row { bits: painter.pixel_bits(), order, x }
  claim if painter.has_exact_ratios() and row.holds(old bytes, old run) { row.holds(bytes, run) }
  claim row.keeps_others(old bytes, bytes, run.size)
  claim never panics

  painter.blend_masked(x, y, edit run, mask)
  painter.blend_packed_masked(x, y, run.size, edit bytes, mask, order)
  proof row.blends_alike(painter, y, :masked(mask), old bytes, bytes, old run, run)
}

// The bytes only have to reach the run's last pixel.
fn is_allowed(bits: Int, x: Coordinate, count: Size, byte_count: Size) -> Bool {
  (bits == 1 or bits == 2 or bits == 4)
    and x + count <= max_coordinate + 1
    and (count == 0 or ((x + count - 1) * bits).floor_div(8) - (x * bits).floor_div(8) < byte_count)
}

// Part of a packed row, whose bytes start with the one that holds column x.
spec data Row { bits: PackedBits, order: PixelOrder, x: Coordinate }

// How many bits lie to the left of a column in those bytes. Column 0 begins a byte.
spec fn Row.bits_before(self, column: Int) -> Int { column * @bits - 8 * (@x * @bits).floor_div(8) }

// A column's pixel, if it's in the bytes.
spec fn Row.pixel(self, bytes: [u8], column: Int) -> Int? {
  opaque
  before = @bits_before(column)
  if not (0 <= before < 8 * bytes.size) { return none }
  below = if @order is :lowest_first { before % 8 } else { 8 - @bits - before % 8 }
  (Int(bytes[before / 8]) >> below) % (1 << @bits)
}

// Rule 9.
spec fn Row.holds(self, bytes: [u8], run: [u8]) -> Bool {
  every k in 0..run.size { @pixel(bytes, @x + k) == Int(run[k]) }
}

// Rule 10. Every bit of the bytes is in some column's pixel.
spec fn Row.keeps_others(self, before: [u8], bytes: [u8], count: Int) -> Bool {
  every column: Int {
    @x <= column < @x + count or @pixel(bytes, column) == @pixel(before, column)
  }
}
