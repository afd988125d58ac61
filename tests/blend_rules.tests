// The rules in NOTES.md, for blends over any pixels with any coverage. Rule 4 is in
// blend_banding.tests.

import gradient { Painter, Stop }
import sim
import ./model {
  Backdrop, Scene, any_geometry, any_scene, any_strength, point, table_of, translucent,
}
import ./rules { expect_true_levels }

// What a run holds, with random spare bits too, and each pixel's coverage.
data Photo { pixels: List<u32>, mask: List<u8> }

fn any_photo(size: Size) -> Photo {
  Photo {
    pixels: List.filled_by(size, _ => u32(Sim.below(1 << 32))),
    mask: List.filled_by(size, _ => u8(any_strength())),
  }
}

// It's blended in runs of the sizes that `next_size` gives.
fn Photo.blended(self, painter: Painter, x: Int, y: Int, next_size: fn() -> Int) -> List<u32> {
  var row = copy @pixels, done = 0
  while done < row.size {
    end = min(done + next_size(), row.size)
    painter.blend_masked(x + done, y, edit row[done..end], @mask[done..end])
    done = end
  }

  row
}

fn Photo.blended_whole(self, painter: Painter, x: Int, y: Int) -> List<u32> {
  @blended(painter, x, y, () => @pixels.size)
}

fn any_blend(size: Size) -> (Scene, Int, Int) {
  (opaque, x, y) = any_scene(size)
  scene = if Sim.below(4) == 0 { opaque } else { opaque.with_any_opacities() }
  trace((scene, x, y))
  (scene, x, y)
}

fn glow(last: Stop) -> Painter {
  Painter(
    [Stop { at: 0.0, color: 0xff_b4_5a }, last],
    :radial(point(160.0, 120.0), 150.0),
    :rgb(5, 6, 5),
  )
}

test "a glow blends the same whole or in runs of 1, 5 or 37" (_seed: u64) {
  (painter, photo) = (glow(Stop { at: 1.0, color: 0, opacity: 0 }), any_photo(320))
  whole = photo.blended_whole(painter, 0, 100)
  for size in [1, 5, 37] { expect photo.blended(painter, 0, 100, () => size) == whole }
}

test "tight rings blend the same whole or in runs of 1, 5 or 37" {
  rings = Scene {
    stops: table_of(256, i => (i * 0x01_01_01, 255)),
    geometry: :radial(point(960.0, 540.0), 4.0),
    display: :rgb(5, 6, 5),
    spread: :repeat,
    backdrop: Backdrop { pixel: 0x8410, coverage: 40 },
  }

  (painter, size) = (rings.painter(), each(1, 5, 37))
  var row = List.filled(1920, u32(0x8410))
  for x in 0..1920 by size { painter.blend(x, 100, edit row[x..min(x + size, 1920)], 40) }
  expect row == rings.row(0, 100, 1920)
}

test "a blended pixel is the same however its row is split" (_seed: u64) {
  ((scene, x, y), photo) = (any_blend(300), any_photo(300))
  pieces = photo.blended(scene.painter(), x, y, () => 1 + Sim.below(sim.one_of([3, 150])))
  expect pieces == photo.blended_whole(scene.painter(), x, y)
}

test "no pixel depends on its neighbors or its spare bits, and those are kept" (_seed: u64) {
  ((scene, x, y), photo) = (any_blend(50), any_photo(50))
  used = (u32(1) << scene.painter().pixel_bits()) - 1
  for k, pixel in photo.blended_whole(scene.painter(), x, y) {
    backdrop = Backdrop { pixel: photo.pixels[k] & used, coverage: photo.mask[k] }
    expect pixel == Scene { ..scene, backdrop }.row(x, y, 50)[k] | (photo.pixels[k] & ~used)
  }
}

test "a color over itself is unchanged, whatever its opacity and coverage" (_seed: u64) {
  fade = translucent([0.0, 0.3, 0.3, 1.0].map(at => (at, 0x84_82_84, any_strength())))
  var run = [u16(0x8410); 200]
  Painter(fade, any_geometry(100), :rgb(5, 6, 5))
    .blend(-100, Sim.below(100), edit run, u8(any_strength()))
  expect run == [0x8410; 200]
}

test "every blended pixel is a level next to the true result" (_seed: u64) {
  (scene, x, y) = any_scene(200)
  expect_true_levels(scene.over_any_backdrop(), x, y)
}

test "a pixel is left alone where the gradient is clear or the coverage is 0" (_seed: u64) {
  ((drawn, x, y), photo) = (any_blend(300), any_photo(300))
  opacities = [(0.0, any_strength()), (0.2, 0), (0.7, 0), (0.7, 255), (1.0, any_strength())]
  scene = Scene {
    ..drawn,
    stops: translucent(opacities.map(((at, opacity)) => (at, Sim.below(1 << 24), opacity))),
  }

  for k, pixel in photo.blended_whole(scene.painter(), x, y) {
    (t, doubt) = scene.place(x + k, y)
    is_clear = 0.2 + doubt < scene.fold(t) < 0.7 - doubt
    if is_clear or photo.mask[k] == 0 { expect pixel == photo.pixels[k] }
  }
}

test "an opaque glow at full coverage is exactly its fill" (_seed: u64) {
  painter = glow(Stop { at: 1.0, color: 0x14_1e_50 })
  var filled = List.filled(320, u16(0)), blended = any_photo(320).pixels.map(bits => u16.wrap(bits))
  painter.fill(0, 100, edit filled)
  painter.blend(0, 100, edit blended)
  expect blended == filled
}

test "opaque stops give the fill's levels wherever the coverage is full" (_seed: u64) {
  ((scene, x, y), photo) = (any_scene(600), any_photo(600))
  trace((scene, x, y))
  (painter, filled) = (scene.painter(), scene.row(x, y, 600))
  spare = u32.max_value() <<% painter.pixel_bits()
  var even = copy photo.pixels
  painter.blend(x, y, edit even)
  for k, masked in photo.blended_whole(painter, x, y) {
    expect even[k] == filled[k] | (photo.pixels[k] & spare)
    if photo.mask[k] == 255 { expect masked == even[k] }
  }
}

test "pixels of each width are blended alike" (_seed: u64) {
  ((scene, x, y), photo) = (any_blend(100), any_photo(100))
  painter = scene.painter()
  wide = photo.blended_whole(painter, x, y)
  if painter.pixel_bits() <= 16 {
    var middle = photo.pixels.map(pixel => u16.wrap(pixel))
    painter.blend_masked(x, y, edit middle, photo.mask)
    expect middle == wide.map(pixel => u16.wrap(pixel))
  }

  if painter.pixel_bits() <= 8 {
    var narrow = photo.pixels.map(pixel => u8.wrap(pixel))
    painter.blend_masked(x, y, edit narrow, photo.mask)
    expect narrow == wide.map(pixel => u8.wrap(pixel))
  }
}
