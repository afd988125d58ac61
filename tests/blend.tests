// Blends whose pixels are known.

import gradient { Painter, Spread }
import ./model { Scene, across, horizontal, solid, translucent }

test "a translucent black darkens every pixel alike, and keeps its alpha byte" {
  painter = solid(0, :rgb(8, 8, 8), opacity: 51).painter()
  alpha = each(u32(0), 0xab_00_00_00)
  var run = [alpha | 0xff_64_32; 21]
  painter.blend(0, each(0..8), edit run)
  expect run == [alpha | 0xcc_50_28; 21]
}

test "a fade has no fringe of its clear stop's color" {
  fade = translucent([(0.0, 0xff_00_00, 255), (1.0, 0x00_00_ff, 0)])
  var run = [u32(0xff_ff_ff); 6]
  Painter(fade, across(0.5, 5.5), :rgb(8, 8, 8)).blend(0, 0, edit run)
  expect run == [0xff_00_00, 0xff_33_33, 0xff_66_66, 0xff_99_99, 0xff_cc_cc, 0xff_ff_ff]
}

test "a pixel's strength is its opacity times its coverage" {
  var run = [u8(0x64); 3]
  solid(0xff_ff_ff, :gray(8), opacity: 85).painter().blend(0, 0, edit run, 153)
  expect run == [0x83; 3]
}

test "each pixel can have a coverage of its own" {
  var run = [u8(0x64); 3]
  solid(0xff_ff_ff, :gray(8)).painter().blend_masked(0, 0, edit run, [0, 51, 255])
  expect run == [0x64, 0x83, 0xff]
}

test "opacity has hard edges, and spreads" {
  edge = translucent([(0.5, 0x00_ff_00, 0), (0.5, 0x00_00_ff, 255)])
  (spread, beyond) =
    each((Spread.pad, [0x1f, 0x1f]), (:repeat, [0x1234, 0x1f]), (:reflect, [0x1f, 0x1234]))
  var run = [u16(0x1234); 16]
  Painter(edge, across(0.0, 8.0), :rgb(5, 6, 5), spread).blend(0, 0, edit run)
  expect run.map(pixel => Int(pixel))
    == ([0x1234, 0x1f].list() + beyond).flat_map(pixel => List.filled(4, pixel))
}

test "a blended pixel on a hard edge takes what comes next, in a mirrored copy too" {
  stripes = Scene {
    stops: translucent([(0.5, 0, 0), (0.5, 0, 51)]),
    geometry: across(4.5, 0.5),
    display: :gray(8),
    spread: :reflect,
  }

  expect stripes.over(0x64).row(0, 0, 12)
    == [0x50, 0x50, 0x50, 0x64, 0x64, 0x64, 0x64, 0x50, 0x50, 0x50, 0x50, 0x64]
}

test "of three stops at one position, a blend shows only the first and the last" {
  edge = translucent([(0.5, 0xff_00_00, 51), (0.5, 0x00_ff_00, 255), (0.5, 0x00_00_ff, 204)])
  expect horizontal(4.0, edge, :rgb(8, 8, 8)).over(0xab_64_64_64).row(0, 0, 4)
    == [0xab_83_50_50, 0xab_83_50_50, 0xab_14_14_e0, 0xab_14_14_e0]
}

test "a translucent color is only clean where its true result is a whole level" {
  (color, opacity, reds) = each((0xc6_00_00, 255, 1), (0xff_00_00, 198, 2))
  expect Set.of(solid(color, :rgb(5, 6, 5), opacity).over(0).block(0, 0)).size == reds
}
