// Blends whose pixels are known.

import gradient { Display, Geometry, Painter, Spread }
import sim
import ./model { Backdrop, Scene, across, any_geometry, any_strength, point, solid, translucent }

test "a translucent black darkens every pixel alike, and keeps its alpha byte" {
  painter = solid(0, :rgb(8, 8, 8), opacity: 51).painter()
  alpha = each(u32(0), 0xab_00_00_00)
  var run = [alpha | 0xff_64_32; 21]
  painter.blend(0, each(0..8), edit run)
  expect run == [alpha | 0xcc_50_28; 21]
}

test "a fade has no fringe of its clear stop's color" {
  fade = translucent([(0.0, 0xff_00_00, 255), (1.0, 0x00_00_ff, 0)])
  var run = [u32(0xff_ff_ff); 6]
  Painter(fade, across(0.5, 5.5), :rgb(8, 8, 8)).blend(0, 0, edit run)
  expect run == [0xff_00_00, 0xff_33_33, 0xff_66_66, 0xff_99_99, 0xff_cc_cc, 0xff_ff_ff]
}

test "a pixel's strength is its opacity times its coverage" {
  var run = [u8(0x64); 3]
  solid(0xff_ff_ff, :gray(8), opacity: 85).painter().blend(0, 0, edit run, 153)
  expect run == [0x83; 3]
}

test "each pixel can have a coverage of its own" {
  var run = [u8(0x64); 3]
  solid(0xff_ff_ff, :gray(8)).painter().blend_masked(0, 0, edit run, [0, 51, 255])
  expect run == [0x64, 0x83, 0xff]
}

test "opacity has hard edges, and spreads" {
  edge = translucent([(0.5, 0x00_ff_00, 0), (0.5, 0x00_00_ff, 255)])
  (spread, beyond) =
    each((Spread.pad, [0x1f, 0x1f]), (:repeat, [0x1234, 0x1f]), (:reflect, [0x1f, 0x1234]))
  var run = [u16(0x1234); 16]
  Painter(edge, across(0.0, 8.0), :rgb(5, 6, 5), spread).blend(0, 0, edit run)
  expect run.map(pixel => Int(pixel))
    == ([0x1234, 0x1f].list() + beyond).flat_map(pixel => List.filled(4, pixel))
}

fn scrim(height: F64) -> Scene {
  Scene {
    stops: translucent([(0.0, 0, 0), (1.0, 0, 128)]),
    geometry: :linear(point(0.0, 0.0), point(0.0, height)),
    display: :rgb(5, 6, 5),
    backdrop: Backdrop { pixel: 0xffff },
  }
}

test "a slow scrim averages to its true color in every block" {
  (scene, left) = (scrim(400.0), each(0, 8, 16))
  for top in 0..400 by 8 {
    block = scene.block(left, top)
    for c, white in [31.0, 63.0, 31.0] {
      mean = scene.mean(block, c)
      expect (mean - white * (1.0 - 128.0 / 255.0 * F64(top + 4) / 400.0)).abs() <= 0.1
      if top == 200 and c == 0 { expect (mean - 23.06).abs() <= 0.1 }
    }
  }
}

test "a fast scrim has the nearest levels" {
  scene = scrim(4.0)
  for y, levels in [[29, 59, 29], [25, 51, 25], [21, 43, 21], [17, 35, 17]] {
    expect scene.row(0, y, 24).all(pixel => scene.unpack(pixel) == levels.list())
  }
}

test "a color over itself is unchanged, whatever its opacity and coverage" (_seed: u64) {
  fade = translucent([0.0, 0.3, 0.3, 1.0].map(at => (at, 0x84_82_84, any_strength())))
  var run = [u16(0x8410); 200]
  Painter(fade, any_geometry(100), :rgb(5, 6, 5))
    .blend(-100, Sim.below(100), edit run, u8(any_strength()))
  expect run == [0x8410; 200]
}

test "a translucent color is only clean where its true result is a whole level" {
  (color, opacity, reds) = each((0xc6_00_00, 255, 1), (0xff_00_00, 198, 2))
  expect Set.of(solid(color, :rgb(5, 6, 5), opacity).over(0).block(0, 0)).size == reds
}
