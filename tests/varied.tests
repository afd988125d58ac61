// The rules in NOTES.md, for blends over varied pixels with varied coverage.

import gradient { Painter, Stop }
import sim
import ./model { Backdrop, Scene, any_scene, any_strength, point, translucent }

// What a run holds, with random spare bits too, and each pixel's coverage.
data Photo { pixels: List<u32>, mask: List<u8> }

fn any_photo(size: Size) -> Photo {
  Photo {
    pixels: List.filled_by(size, _ => u32(Sim.below(1 << 32))),
    mask: List.filled_by(size, _ => u8(any_strength())),
  }
}

// It's blended in runs of the sizes that `next_size` gives.
fn Photo.blended(self, painter: Painter, x: Int, y: Int, next_size: fn() -> Int) -> List<u32> {
  var row = copy @pixels, done = 0
  while done < row.size {
    end = min(done + next_size(), row.size)
    painter.blend_masked(x + done, y, edit row[done..end], @mask[done..end])
    done = end
  }

  row
}

fn Photo.blended_whole(self, painter: Painter, x: Int, y: Int) -> List<u32> {
  @blended(painter, x, y, () => @pixels.size)
}

fn any_blend(size: Size) -> (Scene, Int, Int) {
  (opaque, x, y) = any_scene(size)
  scene = if Sim.below(4) == 0 { opaque } else { opaque.with_any_opacities() }
  trace((scene, x, y))
  (scene, x, y)
}

fn glow(last: Stop) -> Painter {
  Painter(
    [Stop { at: 0.0, color: 0xff_b4_5a }, last],
    :radial(point(160.0, 120.0), 150.0),
    :rgb(5, 6, 5),
  )
}

test "a glow is the same whole or in runs of 1, 5 or 37" (_seed: u64) {
  (painter, photo) = (glow(Stop { at: 1.0, color: 0, opacity: 0 }), any_photo(320))
  whole = photo.blended_whole(painter, 0, 100)
  for size in [1, 5, 37] { expect photo.blended(painter, 0, 100, () => size) == whole }
}

test "a blended pixel is the same however its row is split" (_seed: u64) {
  ((scene, x, y), photo) = (any_blend(300), any_photo(300))
  pieces = photo.blended(scene.painter(), x, y, () => 1 + Sim.below(sim.one_of([3, 150])))
  expect pieces == photo.blended_whole(scene.painter(), x, y)
}

test "no pixel depends on its neighbors or its spare bits, and those are kept" (_seed: u64) {
  ((scene, x, y), photo) = (any_blend(50), any_photo(50))
  used = (u32(1) << scene.painter().pixel_bits()) - 1
  for k, pixel in photo.blended_whole(scene.painter(), x, y) {
    backdrop = Backdrop { pixel: photo.pixels[k] & used, coverage: photo.mask[k] }
    expect pixel == Scene { ..scene, backdrop }.row(x, y, 50)[k] | (photo.pixels[k] & ~used)
  }
}

test "a pixel is left alone where the gradient is clear or the coverage is 0" (_seed: u64) {
  ((drawn, x, y), photo) = (any_blend(300), any_photo(300))
  opacities = [(0.0, any_strength()), (0.2, 0), (0.7, 0), (0.7, 255), (1.0, any_strength())]
  scene = Scene {
    ..drawn,
    stops: translucent(opacities.map(((at, opacity)) => (at, Sim.below(1 << 24), opacity))),
  }

  for k, pixel in photo.blended_whole(scene.painter(), x, y) {
    (t, doubt) = scene.place(x + k, y)
    is_clear = 0.2 + doubt < scene.fold(t) < 0.7 - doubt
    if is_clear or photo.mask[k] == 0 { expect pixel == photo.pixels[k] }
  }
}

test "an opaque glow at full coverage is exactly its fill" (_seed: u64) {
  painter = glow(Stop { at: 1.0, color: 0x14_1e_50 })
  var filled = List.filled(320, u16(0)), blended = any_photo(320).pixels.map(bits => u16.wrap(bits))
  painter.fill(0, 100, edit filled)
  painter.blend(0, 100, edit blended)
  expect blended == filled
}

test "opaque stops give the fill's levels wherever the coverage is full" (_seed: u64) {
  ((scene, x, y), photo) = (any_scene(600), any_photo(600))
  trace((scene, x, y))
  (painter, filled) = (scene.painter(), scene.row(x, y, 600))
  spare = u32.max_value() <<% painter.pixel_bits()
  var even = copy photo.pixels
  painter.blend(x, y, edit even)
  for k, masked in photo.blended_whole(painter, x, y) {
    expect even[k] == filled[k] | (photo.pixels[k] & spare)
    if photo.mask[k] == 255 { expect masked == even[k] }
  }
}

test "pixels of each width are blended alike" (_seed: u64) {
  ((scene, x, y), photo) = (any_blend(100), any_photo(100))
  painter = scene.painter()
  wide = photo.blended_whole(painter, x, y)
  if painter.pixel_bits() <= 16 {
    var middle = photo.pixels.map(pixel => u16.wrap(pixel))
    painter.blend_masked(x, y, edit middle, photo.mask)
    expect middle == wide.map(pixel => u16.wrap(pixel))
  }

  if painter.pixel_bits() <= 8 {
    var narrow = photo.pixels.map(pixel => u8.wrap(pixel))
    painter.blend_masked(x, y, edit narrow, photo.mask)
    expect narrow == wide.map(pixel => u8.wrap(pixel))
  }
}
