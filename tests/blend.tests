// Blends whose pixels are known.

import gradient { Painter, Spread }
import ./model { across, solid, translucent }

test "a translucent black darkens every pixel alike, and keeps its alpha byte" {
  painter = solid(0, :rgb(8, 8, 8), opacity: 51).painter()
  alpha = each(u32(0), 0xab_00_00_00)
  var run = [alpha | 0xff_64_32; 21]
  painter.blend(0, each(0..8), edit run)
  expect run == [alpha | 0xcc_50_28; 21]
}

test "a fade has no fringe of its clear stop's color" {
  fade = translucent([(0.0, 0xff_00_00, 255), (1.0, 0x00_00_ff, 0)])
  var run = [u32(0xff_ff_ff); 6]
  Painter(fade, across(0.5, 5.5), :rgb(8, 8, 8)).blend(0, 0, edit run)
  expect run == [0xff_00_00, 0xff_33_33, 0xff_66_66, 0xff_99_99, 0xff_cc_cc, 0xff_ff_ff]
}

test "a pixel's strength is its opacity times its coverage" {
  var run = [u8(0x64); 3]
  solid(0xff_ff_ff, :gray(8), opacity: 85).painter().blend(0, 0, edit run, 153)
  expect run == [0x83; 3]
}

test "each pixel can have a coverage of its own" {
  var run = [u8(0x64); 3]
  solid(0xff_ff_ff, :gray(8)).painter().blend_masked(0, 0, edit run, [0, 51, 255])
  expect run == [0x64, 0x83, 0xff]
}

test "opacity has hard edges, and spreads" {
  edge = translucent([(0.5, 0x00_ff_00, 0), (0.5, 0x00_00_ff, 255)])
  (spread, beyond) =
    each((Spread.pad, [0x1f, 0x1f]), (:repeat, [0x1234, 0x1f]), (:reflect, [0x1f, 0x1234]))
  var run = [u16(0x1234); 16]
  Painter(edge, across(0.0, 8.0), :rgb(5, 6, 5), spread).blend(0, 0, edit run)
  expect run.map(pixel => Int(pixel))
    == ([0x1234, 0x1f].list() + beyond).flat_map(pixel => List.filled(4, pixel))
}

test "a translucent color is only clean where its true result is a whole level" {
  (color, opacity, reds) = each((0xc6_00_00, 255, 1), (0xff_00_00, 198, 2))
  expect Set.of(solid(color, :rgb(5, 6, 5), opacity).over(0).block(0, 0)).size == reds
}
