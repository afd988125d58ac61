// Packed runs have the pixels of unpacked ones, and leave the rest of their bytes alone.

import gradient { Display, Painter, PixelOrder }
import random
import sim
import ./model { Scene, across, any_scene, any_strength, point, solid, stops, translucent }

const displays: List<Display> = [
  :gray(1),
  :gray(2),
  :gray(4),
  :rgb(1, 2, 1),
  :rgb(2, 1, 1),
  :rgb(1, 1, 2),
]

fn black_to_white(from: F64, to: F64, display: Display) -> Painter {
  Painter(stops([(0.0, 0), (1.0, 0xff_ff_ff)]), across(from, to), display)
}

// Every pixel in the bytes, from the left. It cuts up their binary digits, and shifts nothing.
fn unpacked(bytes: [u8], bits: Int, order: PixelOrder) -> List<u8> {
  bytes.flat_map(byte => {
    digits = Int(byte).to_radix(2, 8)
    pixels = List.filled_by(8 / bits, i => {
      u8(digits[i * bits..(i + 1) * bits].parse_digits(2) else panic("they're binary digits"))
    })

    if order is :lowest_first { pixels.reversed() } else { pixels }
  })
}

// Where a packed run lies, and what its bytes held.
data Run { x: Int, y: Int, count: Size, order: PixelOrder, bytes: List<u8> }

// Whether one call leaves in the bytes what the other leaves in their unpacked pixels.
fn Run.agrees(self, bits: Int, packed_call: fn(edit [u8]), unpacked_call: fn(edit [u8])) -> Bool {
  var bytes = copy @bytes, expected = unpacked(@bytes, bits, @order)
  first = @x.floor_mod(8 / bits)
  packed_call(edit bytes)
  unpacked_call(edit expected[first..first + @count])
  unpacked(bytes, bits, @order) == expected
}

fn Run.fills_as_unpacked(self, painter: Painter) -> Bool {
  @agrees(
    painter.pixel_bits(),
    (edit bytes) => painter.fill_packed(@x, @y, @count, edit bytes, @order),
    (edit pixels) => painter.fill(@x, @y, edit pixels),
  )
}

fn Run.blends_as_unpacked(self, painter: Painter, coverage: u8) -> Bool {
  @agrees(
    painter.pixel_bits(),
    (edit bytes) => painter.blend_packed(@x, @y, @count, edit bytes, coverage, @order),
    (edit pixels) => painter.blend(@x, @y, edit pixels, coverage),
  )
}

fn Run.masks_as_unpacked(self, painter: Painter, mask: [u8]) -> Bool {
  @agrees(
    painter.pixel_bits(),
    (edit bytes) => painter.blend_packed_masked(@x, @y, @count, edit bytes, mask, @order),
    (edit pixels) => painter.blend_masked(@x, @y, edit pixels, mask),
  )
}

fn any_bytes(size: Size) -> List<u8> { List.filled_by(size, _ => u8(Sim.below(256))) }

// The same noise for the same seed, for tests that generate nothing.
fn noise(size: Size, seed: Int) -> List<u8> {
  var rng = random.new(u64.wrap(seed))
  List.filled_by(size, _ => u8(rng.below(256)))
}

// A run of any length, sometimes of several pieces, with or without bytes to spare.
fn any_run() -> (Painter, Run) {
  count = Sim.below(sim.one_of([10, 40, 300, 2500]))
  (drawn, x, y) = any_scene(max(count, 1))
  opaque = Scene { ..drawn, display: sim.one_of(displays) }
  scene = if Sim.below(3) == 0 { opaque } else { opaque.with_any_opacities() }
  trace((scene, x, y, count))
  per_byte = 8 / scene.depths().sum()
  size = (x.floor_mod(per_byte) + count).ceil_div(per_byte) + sim.one_of([0, 0, 1, 70])
  (scene.painter(), Run { x, y, count, order: sim.one_of(PixelOrder.all), bytes: any_bytes(size) })
}

fn glow(display: Display) -> Painter {
  Painter(
    translucent([(0.0, 0xff_b4_5a, 255), (1.0, 0x14_1e_50, 90)]),
    :radial(point(400.0, 240.0), 300.0),
    display,
  )
}

test "a byte's leftmost pixel is in its highest bits, or else its lowest" {
  edge = Painter(stops([(0.25, 0), (0.25, 0xff_ff_ff)]), across(0.0, 16.0), :gray(1))
  var bytes = [u8(0x5a); 2]
  edge.fill_packed(0, 0, 16, edit bytes)
  expect bytes == [0x0f, 0xff]

  edge.fill_packed(0, 0, 16, edit bytes, :lowest_first)
  expect bytes == [0xf0, 0xff]
}

test "a pixel's own bits keep their order" {
  ramp = black_to_white(0.5, 3.5, :gray(2))
  var bytes = [u8(0x5a); 2]
  ramp.fill_packed(0, 0, 8, edit bytes)
  expect bytes == [0x1b, 0xff]

  ramp.fill_packed(0, 0, 8, edit bytes, :lowest_first)
  expect bytes == [0xe4, 0xff]
}

test "a packed color pixel has red in its highest bit, in either order" {
  colors = [0xff_00_00, 0x00_ff_00, 0x00_00_ff, 0x00_aa_00]
  edges = List.filled_by(8, i => (F64((i + 1) / 2) / 4.0, colors[i / 2]))
  painter = Painter(stops(edges), across(0.0, 4.0), :rgb(1, 2, 1))
  var bytes = [u8(0x5a); 2]
  painter.fill_packed(0, 0, 4, edit bytes)
  expect bytes == [0x86, 0x14]

  painter.fill_packed(0, 0, 4, edit bytes, :lowest_first)
  expect bytes == [0x68, 0x41]
}

test "the bytes start with the run's first pixel, and may go on past its last" {
  ramp = black_to_white(0.5, 15.5, :gray(4))
  var row = [u8(0); 8], part: [u8; 3] = [0x00, 0x00, 0x5a]
  ramp.fill_packed(0, 0, 16, edit row)
  expect row == [0x01, 0x23, 0x45, 0x67, 0x89, 0xab, 0xcd, 0xef]

  ramp.fill_packed(6, 0, 4, edit part)
  expect part == [0x67, 0x89, 0x5a]
}

test "a packed dither is fixed to the pixels' coordinates" {
  (y, expected) = each((0, u8(0x55)), (1, 0xaa))
  var bytes = [u8(0); 2]
  solid(0x80_80_80, :gray(1)).painter().fill_packed(each(0, -8), y, 16, edit bytes)
  expect bytes == [expected; 2]
}

test "a run that starts or ends inside a byte keeps its neighbors" {
  (black, x) = (solid(0, :gray(1)).painter(), each(3, -5))
  (count, order, expected) = each(
    (7, PixelOrder.highest_first, [u8(0xe0), 0x3f]),
    (7, :lowest_first, [0x07, 0xfc]),
    (2, :highest_first, [0xe7, 0xff]),
  )

  var bytes = [u8(0xff); 2]
  black.fill_packed(x, 0, count, edit bytes, order)
  expect bytes == expected
}

test "a packed blend is weakened by opacity or by coverage" {
  var darkened: [u8; 2] = [0xf5, 0xa0], lightened: [u8; 2] = [0xf5, 0xa0]
  solid(0, :gray(4), opacity: 51).painter().blend_packed(0, 0, 4, edit darkened)
  expect darkened == [0xc4, 0x80]

  solid(0xff_ff_ff, :gray(4)).painter().blend_packed(0, 0, 4, edit lightened, 51)
  expect lightened == [0xf7, 0xb3]
}

test "each packed pixel can have a coverage of its own" {
  var bytes: [u8; 2] = [0x00, 0x55]
  solid(0xff_ff_ff, :gray(4)).painter().blend_packed_masked(0, 0, 4, edit bytes, [17, 51, 255, 51])
  expect bytes == [0x13, 0xf7]
}

test "a mask starts with the run's first pixel, and not with its byte" {
  var bytes: [u8; 2] = [0x00, 0x00]
  solid(0xff_ff_ff, :gray(1)).painter().blend_packed_masked(6, 0, 4, edit bytes, [255, 0, 0, 255])
  expect bytes == [0x02, 0x40]
}

test "short runs are right from every place in a byte" {
  (painter, order) = (glow(each(displays)), each(PixelOrder.all))
  for x in 296..304 {
    for count in 0..=25 {
      run = Run { x, y: 200, count, order, bytes: noise(14, x * count) }
      expect run.fills_as_unpacked(painter)
      expect run.masks_as_unpacked(painter, noise(count, x))
    }
  }
}

test "a packed screen has the unpacked one's pixels" {
  (painter, order) = (glow(each(displays[..4])), each(PixelOrder.all))
  for y in 0..480 {
    run = Run { x: 0, y, count: 800, order, bytes: noise(100 * painter.pixel_bits(), y) }
    expect run.fills_as_unpacked(painter)
    expect run.blends_as_unpacked(painter, u8.wrap(y))
    expect run.masks_as_unpacked(painter, noise(800, 480 + y))
  }
}

test "any packed fill has the unpacked one's pixels" (_seed: u64) {
  (painter, run) = any_run()
  expect run.fills_as_unpacked(painter)
}

test "any packed blend has the unpacked one's pixels" (_seed: u64) {
  (painter, run) = any_run()
  expect run.blends_as_unpacked(painter, u8(any_strength()))
  expect run.masks_as_unpacked(painter, List.filled_by(run.count, _ => u8(any_strength())))
}
