// The rules in NOTES.md, on generated scenes.

import sim
import ./model { Scene, any_scene }

test "a pixel is the same however its row is split" (_seed: u64) {
  (scene, x, y) = any_scene(300)
  var pieces = List<u32>()
  while pieces.size < 300 {
    size = min(Sim.below(if Sim.below(2) == 0 { 3 } else { 150 }) + 1, 300 - pieces.size)
    pieces.append(scene.row(x + pieces.size, y, size))
  }

  expect pieces == scene.row(x, y, 300)
}

test "every pixel is a level next to the true color" (_seed: u64) {
  (scene, x, y) = any_scene(200)
  trace((scene, x, y))
  for i, pixel in scene.row(x, y, 200) {
    levels = scene.unpack(pixel)
    for channel, (least, most) in scene.true_levels(x + i, y) {
      expect least - 1.0 < F64(levels[channel]) < most + 1.0
    }
  }
}
