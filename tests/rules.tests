// The rules in NOTES.md, for fills of generated scenes. Rule 4 is in banding.tests.

import sim
import ./model { Scene, any_scene, stops }

test "a pixel is the same however its row is split" (_seed: u64) {
  (scene, x, y) = any_scene(300)
  var pieces = List<u32>()
  while pieces.size < 300 {
    size = min(Sim.below(if Sim.below(2) == 0 { 3 } else { 150 }) + 1, 300 - pieces.size)
    pieces.append(scene.row(x + pieces.size, y, size))
  }

  expect pieces == scene.row(x, y, 300)
}

test "every pixel is a level next to the true color" (_seed: u64) {
  (scene, x, y) = any_scene(200)
  expect_true_levels(scene, x, y)
}

test "translucent stops are filled as over black" (_seed: u64) {
  (scene, x, y) = any_scene(200)
  expect_true_levels(scene.with_any_opacities(), x, y)
}

pub fn expect_true_levels(scene: Scene, x: Int, y: Int) {
  trace((scene, x, y))

  // Stepping along a curve may add 1/32 of a level.
  leeway = if not scene.is_curve_stepped() { 1.0 } else { 1.0 + 1.0 / 32.0 }
  for i, pixel in scene.row(x, y, 200) {
    levels = scene.unpack(pixel)
    for channel, (least, most) in scene.true_levels(x + i, y) {
      expect least - leeway < F64(levels[channel]) < most + leeway
    }
  }
}

test "a hard edge between two slow ramps mixes none of their colors" (_seed: u64) {
  (drawn, x, y) = any_scene(300)
  edge = F64(1 + Sim.below(99)) / 100.0
  scene = Scene {
    ..drawn,
    stops: stops([(0.0, 0x30_00_00), (edge, 0x50_00_00), (edge, 0x00_00_50), (1.0, 0x00_00_30)]),
    display: :rgb(4, 4, 4),
  }

  trace((scene, x, y))
  for i, pixel in scene.row(x, y, 300) {
    is_red = pixel is 0x200 | 0x300 | 0x400 | 0x500
    expect is_red or pixel is 2..=5

    (t, doubt) = scene.place(x + i, y)
    sides = [t - doubt, t, t + doubt].map(near => scene.fold(near) < edge)
    if doubt < 0.004 { expect sides.has(is_red) }
  }
}

test "a constant stretch that the display can show has no speckle" (_seed: u64) {
  (drawn, x, y) = any_scene(300)
  (color, expected) = drawn.any_exact_color()
  pairs = [(0.0, Sim.below(1 << 24)), (0.2, color), (0.8, color), (1.0, Sim.below(1 << 24))]
  scene = Scene { ..drawn, stops: stops(pairs) }

  trace((scene, x, y))
  for i, pixel in scene.row(x, y, 300) {
    (t, doubt) = scene.place(x + i, y)
    if 0.2 + doubt < scene.fold(t) < 0.8 - doubt { expect pixel == expected }
  }

  expect Scene { ..scene, stops: stops([(0.5, color)]) }.row(x, y, 300)
    .all(pixel => pixel == expected)
}
