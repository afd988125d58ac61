// Which pattern a blend has. Its own is even, and gives the right shade over a fill that's already
// speckled.

import gradient { Display, Painter, Stop }
import sim
import ./model { Scene, any_scene, any_strength, horizontal, solid, stops }

fn blended(painter: Painter, left: Int, top: Int, under: [u32], coverage: u8 = 255) -> List<u32> {
  var block = copy under
  for y in 0..8 {
    painter.blend(left, top + y, edit block[8 * y..8 * y + 8], coverage)
  }

  block
}

test "a shadow or a light changes a 1-bit gray by its strength" {
  (color, opacity, coverage, least, most) = each(
    (0, 0, u8(255), 32, 32),
    (0, 32, 255, 24, 31),
    (0, 64, 255, 20, 27),
    (0, 128, 255, 12, 19),
    (0, 192, 255, 4, 11),
    (0, 255, 128, 12, 19),
    (0xff_ff_ff, 128, 255, 45, 52),
  )

  (left, top) = each((0, 0), (792, 472), (-8, -16))
  (paper, shadow) = (solid(0x80_80_80, :gray(1)), solid(color, :gray(1), opacity).painter())
  white = blended(shadow, left, top, paper.block(left, top), coverage).count(pixel => pixel == 1)
  expect least <= white <= most

  var bytes = [u8(0); 8]
  for y in 0..8 {
    paper.painter().fill_packed(left, top + y, 8, edit bytes[y..])
    shadow.blend_packed(left, top + y, 8, edit bytes[y..], coverage)
  }

  expect bytes.sum(byte => byte.count_ones()) == white
}

test "a shadow over a filled fade has no bands" {
  (display, length) =
    each((Display.gray(1), 800), (:gray(2), 800), (:gray(4), 800), (:rgb(5, 6, 5), 1920))
  fade = horizontal(F64(length), stops([(0.0, 0), (1.0, 0xff_ff_ff)]), display)
  shadow = solid(0, display, opacity: 128).painter()
  for left in 0..length by 8 {
    block = blended(shadow, left, 0, fade.block(left, 0))
    for c, level in fade.levels_near(F64(left + 4), 4.0) {
      expect (fade.mean(block, c) - level * 127.0 / 255.0).abs() <= 0.1
    }
  }
}

test "a shadow over 1-bit white has its own shade" {
  shadow = solid(0, :gray(1), opacity: 64).over(1)
  expect 47 <= shadow.block(each(0, -8, 800), each(0, 8)).count(pixel => pixel == 1) <= 49
}

test "a blend's pattern is fixed to the pixels' coordinates" {
  (shadow, corner) = (solid(0, :gray(1), opacity: 128).painter(), each(0, -8))
  var bytes = [u8(0xff); 8]
  for y in 0..8 { shadow.blend_packed(corner, corner + y, 8, edit bytes[y..]) }
  expect bytes == [0x45, 0x59, 0x57, 0xb4, 0x8a, 0x6a, 0xab, 0xb4]
}

test "an opaque blend has the fill's pattern, over any bytes" (before: [u8; 2]) {
  for y, expected in [u8(0x55), 0xaa] {
    var bytes = before
    solid(0x80_80_80, :gray(1)).painter().blend_packed(0, y, 16, edit bytes)
    expect bytes == [expected; 2]
  }
}

test "an opaque blend has its own pattern wherever the coverage is short of full" {
  mask = List.filled_by(16, x => if x < 8 { u8(255) } else { 254 })
  var bytes = [u8(0); 2]
  solid(0x80_80_80, :gray(1)).painter().blend_packed_masked(0, 0, 16, edit bytes, mask)
  expect bytes == [0x55, 0x45]
}

// Each channel's mean has to be within 1/16 of a level of the mean of its true results. The scene
// has one color.
fn expect_true_shade(scene: Scene, left: Int, top: Int, under: [u32], coverage: u8) {
  block = blended(scene.painter(), left, top, under, coverage)
  truths = under.map(pixel => scene.over(pixel, coverage).levels_of(scene.stops[0]))
  for c in 0..scene.depths().size {
    expect (scene.mean(block, c) - truths.sum(levels => levels[c]) / 64.0).abs() <= 1.0 / 16.0
  }
}

test "any color over a fill of any other has the right shade in every block" (_seed: u64) {
  (drawn, x, y) = any_scene(8)
  (left, top) = (min(x & -8, 999_992), min(y & -8, 999_992))
  for _ in 0..8 {
    paper = solid(Sim.below(1 << 24), drawn.display, any_strength())
    (color, opacity, coverage) = (Sim.below(1 << 24), any_strength(), u8(any_strength()))
    ink = Scene { ..drawn, stops: drawn.stops.map(stop => Stop { ..stop, color, opacity }) }
    trace((paper, ink, coverage, left, top))
    expect_true_shade(ink, left, top, paper.block(left, top), coverage)
  }
}

// A block is evenly speckled if each part of it has about its share of the white pixels.
test "a blend over a flat background is a fine, even speckle" {
  shadow = solid(0, :gray(1), each(0..256)).over(1)
  rows = List.filled_by(16, y => shadow.row(-3, y - 5, 16))
  share = shadow.levels_of(shadow.stops[0])[0]
  for (width, height, leeway) in [
    (8, 8, 0.51),
    (4, 4, 2.2),
    (2, 2, 1.5),
    (8, 1, 1.4),
    (1, 8, 1.4),
  ] {
    for i in 0..64 {
      white = rows[i / 8..][..height].sum(row => row[i % 8..][..width].count(pixel => pixel == 1))
      expect (F64(white) - share * F64(width * height)).abs() <= leeway
    }
  }
}
