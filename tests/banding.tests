// A fill is dithered where bands would show, and nowhere else (rule 4).

import gradient { Display }
import ./model { Scene, horizontal, point, stops, table_of, translucent }
import ./speckle {
  any_banded_scene, any_table_scene, color_table, expect_dither_by_band, expect_no_wide_band,
  has_true_mean, is_speckled,
}

test "a slow ramp averages to its true color, where rounding would be half a level out" {
  display = each(Display.rgb(5, 6, 5), :rgb(3, 3, 2), :rgb(8, 8, 8), :gray(1), :gray(4))
  scene = horizontal(800.0, stops([(0.0, 0x20_30_58), (1.0, 0x2c_3a_50)]), display)
  for left in -40..840 by 37 { expect has_true_mean(scene, left, left % 5) }
}

test "a slow ramp is still dithered when it has a stop at every pixel" {
  many = table_of(256, i => (i * 0x01_01_01, 255))
  scene = horizontal(255.0, many, :gray(2))
  for left in 0..248 by 13 { expect has_true_mean(scene, left, 0) }
}

test "a slow channel of a table is dithered beside a fast one" {
  // Blue's bands are 50 pixels wide, and it's the same at most pairs of neighboring stops.
  scene =
    horizontal(100.0, color_table(0x00_00_40, 0x00_ff_50, each(2, 32, 64, 256)), :rgb(5, 6, 5))
  for left in 0..92 by 7 { expect has_true_mean(scene, left, 0) }
}

test "dither starts where bands are two pixels wide" {
  black_to_white = stops([(0.0, 0), (1.0, 0xff_ff_ff)])
  expect not is_speckled(horizontal(29.9, black_to_white, :gray(4)), 0, 0, 30)
  expect is_speckled(horizontal(30.1, black_to_white, :gray(4)), 0, 0, 30)
}

test "a fast ramp has the nearest levels, even in a constant channel that the display can't show" {
  scene = horizontal(40.0, stops([(0.0, 0x00_ff_0c), (1.0, 0xff_00_0c)]), :rgb(5, 6, 5))
  for x, pixel in scene.row(0, each(0..8), 40) {
    levels = scene.unpack(pixel)
    for c, (least, _) in scene.true_levels(x, 0) { expect (F64(levels[c]) - least).abs() <= 0.5 }
  }
}

test "a channel is constant if its color times its opacity is" {
  opacity = each(60..=85)
  fade = translucent([(0.0, 0x00_00_d2, opacity), (1.0, 0xff_00_46, 3 * opacity)])
  expect not is_speckled(horizontal(20.0, fade, :rgb(5, 6, 5)), 2, 0, 20)
}

test "only the slow channels of a ramp are dithered" {
  scene = horizontal(40.0, stops([(0.0, 0x00_00_40), (1.0, 0xff_00_60)]), :rgb(5, 6, 5))
  expect [0, 1, 2].map(channel => is_speckled(scene, channel, 0, 40)) == [false, false, true]
}

test "a fast ramp stays clean between two slow ones" {
  scene = horizontal(
    200.0,
    stops([(0.0, 0), (0.45, 0x20_20_20), (0.5, 0xe0_e0_e0), (1.0, 0xff_ff_ff)]),
    :gray(4),
  )
  expect is_speckled(scene, 0, 0, 90) and is_speckled(scene, 0, 100, 100)
  expect not is_speckled(scene, 0, 90, 10)
}

test "slow radial and sweeping ramps average to their true colors" {
  center = point(-150.0, -90.0)
  scene = Scene {
    stops: stops([(0.0, 0x20_30_58), (1.0, 0x3c_4a_40)]),
    geometry: each(:radial(center, 900.0), :sweep(center, 0.0, 90.0)),
    display: each(Display.rgb(5, 6, 5), :gray(2)),
  }

  for left in 0..600 by 47 { expect has_true_mean(scene, left, left / 3) }
}

test "wide bands are dithered away, and narrow ones get no speckle" (_seed: u64) {
  scene = any_banded_scene()
  trace(scene)
  expect_dither_by_band(scene)
}

test "a band that's just under one level high is judged whole" {
  expect_dither_by_band(Scene {
    stops: stops([(0.0, 0xa2_00_dc), (0.5, 0xa2_00_dc), (1.0, 0x9a_28_b8)]),
    geometry: :sweep(point(5.722_656_25, 0.300_781_25), 173.0, 213.0),
    display: :gray(4),
  })
}

test "a wide band is dithered away however many stops lie in it" (_seed: u64) {
  expect_no_wide_band(any_table_scene())
}

test "a fast table has no speckle, even where neighboring stops are the same" {
  scene = horizontal(each(9.0, 13.0), color_table(0, 0x80_80_80, each(2, 256, 1000)), :gray(4))
  expect not is_speckled(scene, 0, 0, 9)
}

test "a table of blues has no bands on a gray display" {
  // Each stop is 0.114 of a level brighter than the last, so a level takes 66 pixels.
  scene = horizontal(1920.0, color_table(0, 0x00_00_ff, 256), :gray(8))
  for left in 0..1912 by 29 {
    truth = 0.114 * 255.0 * F64(left + 4) / 1920.0
    expect (scene.mean(scene.block(left, 0), 0) - truth).abs() < 0.05
  }
}
