// Blends of tables whose stops are a pixel or less apart. bench/tables.stet times them.

import gradient { Display, Stop }
import ./model { Backdrop, Scene, horizontal, point, table_of }

test "stripes have the nearest levels between their opacities" {
  (display, pixel, expected) = each(
    (Display.rgb(8, 8, 8), u32(0xff_80_00), u32(0xb9_5d_00)),
    (:gray(8), 0x8d, 0x66),
    (:gray(4), 0xf, 0xb),
  )

  stripes = table_of(1921, i => (0, if i % 4 < 2 { 40 } else { 100 }))
  row = horizontal(1920.0, stripes, display).over(pixel).row(0, each(0..8), 1920)
  for x in 1..1920 by 2 { expect row[x] == expected }
}

test "tight rings are the same whole or in runs of 1, 5 or 37" {
  rings = Scene {
    stops: table_of(256, i => (i * 0x01_01_01, 255)),
    geometry: :radial(point(960.0, 540.0), 4.0),
    display: :rgb(5, 6, 5),
    spread: :repeat,
    backdrop: Backdrop { pixel: 0x8410, coverage: 40 },
  }

  (painter, size) = (rings.painter(), each(1, 5, 37))
  var row = List.filled(1920, u32(0x8410))
  for x in 0..1920 by size { painter.blend(x, 100, edit row[x..min(x + size, 1920)], 40) }
  expect row == rings.row(0, 100, 1920)
}

test "a slow scrim of thousands of stops has no bands" {
  scrim = horizontal(800.0, table_of(4096, i => (0, 255 * i / 4095)), :gray(4)).over(0xf)
  for left in 0..800 by 8 {
    truth = List.filled_by(8, x => scrim.levels_near(F64(left + x) + 0.5, 0.5)[0]).sum() / 8.0
    expect (scrim.mean(scrim.block(left, 0), 0) - truth).abs() <= 0.1
  }
}

test "a fast table that repeats tightly has the nearest levels" {
  count = each(64, 256, 1000)
  rings = Scene {
    stops: table_of(count, i => (255 * i / (count - 1) * 0x01_01_01, 255)),
    geometry: :radial(point(0.0, 0.0), 4.0),
    display: :rgb(5, 6, 5),
    spread: :repeat,
    backdrop: Backdrop { pixel: 0x8410, coverage: 40 },
  }

  y = each(0..8)
  for x, pixel in rings.row(0, y, 200) {
    levels = rings.unpack(pixel)
    for c, (least, most) in rings.true_levels(x, y) {
      expect least - 0.501 <= F64(levels[c]) <= most + 0.501
    }
  }
}
