// A blend is dithered where the bands of its result would show, and nowhere else (rule 4).

import gradient { Display, Stop }
import ./model { Backdrop, Scene, any_strength, horizontal, point, stops, table_of, translucent }
import ./speckle {
  any_banded_scene, any_table_scene, color_table, expect_dither_by_band, expect_no_wide_band,
  has_true_mean, is_speckled,
}

fn scrim(height: F64) -> Scene {
  Scene {
    stops: translucent([(0.0, 0, 0), (1.0, 0, 128)]),
    geometry: :linear(point(0.0, 0.0), point(0.0, height)),
    display: :rgb(5, 6, 5),
    backdrop: Backdrop { pixel: 0xffff },
  }
}

test "a slow scrim averages to its true color in every block" {
  (scene, left) = (scrim(400.0), each(0, 8, 16))
  for top in 0..400 by 8 {
    block = scene.block(left, top)
    for c, white in [31.0, 63.0, 31.0] {
      mean = scene.mean(block, c)
      expect (mean - white * (1.0 - 128.0 / 255.0 * F64(top + 4) / 400.0)).abs() <= 0.1
      if top == 200 and c == 0 { expect (mean - 23.06).abs() <= 0.1 }
    }
  }
}

test "a fast scrim has the nearest levels" {
  scene = scrim(4.0)
  for y, levels in [[29, 59, 29], [25, 51, 25], [21, 43, 21], [17, 35, 17]] {
    expect scene.row(0, y, 24).all(pixel => scene.unpack(pixel) == levels.list())
  }
}

// From clear black to opaque black, with each opacity rounded.
fn scrim_of(count: Int) -> List<Stop> {
  color_table(0, 0xff, count).map(stop => Stop { at: stop.at, color: 0, opacity: stop.color })
}

test "a scrim is dithered over the levels that it moves slowly" {
  // Over level 10, its bands are exactly two pixels wide.
  (scene, under) = (horizontal(20.0, scrim_of(2), :gray(4)), each(1..16))
  expect is_speckled(scene.over(u32(under)), 0, 0, 20) == (under <= 10)
}

test "a fast ramp is dithered where its coverage makes it slow" {
  scene = horizontal(20.0, stops([(0.0, 0), (1.0, 0xff_ff_ff)]), :gray(4))
  coverage = each(u8(1), 100, 170, 171, 254, 255)
  expect is_speckled(scene.over(7, coverage), 0, 0, 20) == (coverage <= 170)
}

test "a blend's constant channel is dithered where one that changes is, or if none does" {
  (color, is_dithered) =
    each((0x00_00_0c, true), (0x20_00_0c, true), (0xff_00_0c, false), (0xff_10_0c, true))
  ramp = color_table(0x00_00_0c, color, each(2, 100))
  expect is_speckled(horizontal(20.0, ramp, :rgb(5, 6, 5)).over(0xffff, 200), 2, 0, 20)
    == is_dithered
}

test "a hard edge ends the stretch that a blend is judged across" {
  // The second ramp moves half a level in half a pixel, and the first one is slow.
  (edge, at) = (each(0x10, 0x11), 100.25 / 100.75)
  ramps = translucent([
    (0.0, 0, 0),
    (at, 0xff_ff_ff, 0x10),
    (at, 0xff_ff_ff, edge),
    (1.0, 0xff_ff_ff, 0x90),
  ])
  expect is_speckled(horizontal(100.75, ramps, :gray(1)).over(0), 0, 100, 1) == (edge == 0x10)
}

test "a blend is dithered by the bands of its result" (_seed: u64) {
  scene = any_banded_scene(is_blended: true)
  trace(scene)
  expect_dither_by_band(scene)
}

test "a blend's rounding can tip a level that all but touches a threshold" {
  expect_dither_by_band(Scene {
    stops: translucent([(0.0, 0x59_5d_00, 242), (0.5, 0x35_00_00, 31), (1.0, 0, 0)]),
    geometry: :linear(point(-88.726_562_5, 0.0), point(266.179_687_5, 0.0)),
    display: :rgb(5, 6, 5),
    backdrop: Backdrop { pixel: 0x6de0 },
  })
}

test "a blend's band is judged whole where it goes on into a mirrored copy near a sweep's center" {
  expect_dither_by_band(Scene {
    stops: translucent([(0.0, 0, 0), (0.5, 0x26_00_00, 31), (1.0, 0xdf_00_05, 255)]),
    geometry: :sweep(point(17.457_031_25, 0.0), 170.0, 210.0),
    display: :rgb(5, 6, 5),
    spread: :reflect,
    backdrop: Backdrop { pixel: 0xffff },
  })
}

test "a blend's wide band is dithered away however many colors and opacities lie in it" (
  _seed: u64,
) {
  scene = any_table_scene().over_any_backdrop()
  opacities = color_table(any_strength(), any_strength(), scene.stops.size)
  faded =
    List.filled_by(opacities.size, i => Stop { ..scene.stops[i], opacity: opacities[i].color })
  expect_no_wide_band(Scene { ..scene, stops: faded })
}

test "a table of opacities is dithered as its two ends would be" {
  (count, under) = (each(2, 16, 64, 256, 1000), each(1, 5, 9, 11, 15))
  scene = horizontal(20.0, scrim_of(count), :gray(4)).over(u32(under))
  expect is_speckled(scene, 0, 0, 20) == (under < 10)
}

test "coverage can join a table's whole steps into a slow band" {
  // Blue steps by a level every 25 pixels, in a quarter of a pixel, and green is fast.
  scene =
    horizontal(50.0, color_table(0x00_00_41, 0x00_ff_43, 200), :rgb(8, 8, 8)).over(0x10_10_10, 128)
  for left in 0..42 by 7 { expect has_true_mean(scene, left, 0) }
  expect is_speckled(scene, 2, 0, 10) and not is_speckled(scene, 1, 0, 50)
}

test "a channel that's constant after a step of over a level gets the nearest, in a fast table" {
  // Red goes from 218 to 219.14 at the middle, where its color and its opacity both step.
  colors = color_table(0xda_24_1d, 0xdb_84_93, 256)
  faded = colors.map(stop => Stop { ..stop, opacity: if stop.at < 0.5 { 255 } else { 254 } })
  expect not is_speckled(horizontal(30.0, faded, :rgb(8, 8, 8)).over(0xff_ff_ff), 0, 0, 30)
}

test "blended stripes have the nearest levels between their opacities" {
  (display, pixel, expected) = each(
    (Display.rgb(8, 8, 8), u32(0xff_80_00), u32(0xb9_5d_00)),
    (:gray(8), 0x8d, 0x66),
    (:gray(4), 0xf, 0xb),
  )

  stripes = table_of(1921, i => (0, if i % 4 < 2 { 40 } else { 100 }))
  row = horizontal(1920.0, stripes, display).over(pixel).row(0, each(0..8), 1920)
  for x in 1..1920 by 2 { expect row[x] == expected }
}

test "a slow scrim of thousands of stops has no bands" {
  scrim = horizontal(800.0, table_of(4096, i => (0, 255 * i / 4095)), :gray(4)).over(0xf)
  for left in 0..800 by 8 {
    truth = List.filled_by(8, x => scrim.levels_near(F64(left + x) + 0.5, 0.5)[0]).sum() / 8.0
    expect (scrim.mean(scrim.block(left, 0), 0) - truth).abs() <= 0.1
  }
}

test "a blend of a fast table that repeats tightly has the nearest levels" {
  count = each(64, 256, 1000)
  rings = Scene {
    stops: table_of(count, i => (255 * i / (count - 1) * 0x01_01_01, 255)),
    geometry: :radial(point(0.0, 0.0), 4.0),
    display: :rgb(5, 6, 5),
    spread: :repeat,
    backdrop: Backdrop { pixel: 0x8410, coverage: 40 },
  }

  y = each(0..8)
  for x, pixel in rings.row(0, y, 200) {
    levels = rings.unpack(pixel)
    for c, (least, most) in rings.true_levels(x, y) {
      expect least - 0.501 <= F64(levels[c]) <= most + 0.501
    }
  }
}
