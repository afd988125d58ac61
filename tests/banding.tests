// Dither appears where bands would show, and nowhere else.

import gradient { Display, Stop }
import ./model { Scene, point, stops }

fn across(length: F64, colors: List<Stop>, display: Display) -> Scene {
  Scene { stops: colors, geometry: :linear(point(0.0, 0.0), point(length, 0.0)), display }
}

// The mean of an 8 by 8 tile has to lie among its true levels, to the nearest 64th of a level.
fn has_true_mean(scene: Scene, left: Int, top: Int) -> Bool {
  scene.depths().size.all_below(channel => {
    var total = 0, least = 255.0, most = 0.0
    for y in top..top + 8 {
      for i, pixel in scene.row(left, y, 8) {
        total += scene.unpack(pixel)[channel]
        (low, high) = scene.true_levels(left + i, y)[channel]
        (least, most) = (min(least, low), max(most, high))
      }
    }

    64.0 * least - 0.5 <= F64(total) <= 64.0 * most + 0.5
  })
}

// Whether a channel of a horizontal gradient differs from one row to the next.
fn is_speckled(scene: Scene, channel: Int, left: Int, size: Size) -> Bool {
  rows = List.filled_by(8, y => scene.row(left, y, size).map(pixel => scene.unpack(pixel)[channel]))
  rows.any(row => row != rows[0])
}

test "a slow ramp averages to its true color, where rounding would be half a level out" {
  display = each(Display.rgb(5, 6, 5), :rgb(3, 3, 2), :rgb(8, 8, 8), :gray(1), :gray(4))
  scene = across(800.0, stops([(0.0, 0x20_30_58), (1.0, 0x2c_3a_50)]), display)
  for left in -40..840 by 37 { expect has_true_mean(scene, left, left % 5) }
}

test "a slow ramp is still dithered when it has a stop at every pixel" {
  many = List.filled_by(256, i => Stop { at: F64(i) / 255.0, color: i * 0x01_01_01 })
  scene = across(255.0, many, :gray(2))
  for left in 0..248 by 13 { expect has_true_mean(scene, left, 0) }
}

test "dither starts where bands are two pixels wide" {
  black_to_white = stops([(0.0, 0), (1.0, 0xff_ff_ff)])
  expect not is_speckled(across(29.9, black_to_white, :gray(4)), 0, 0, 30)
  expect is_speckled(across(30.1, black_to_white, :gray(4)), 0, 0, 30)
}

test "a fast ramp has the nearest levels, even in a constant channel that the display can't show" {
  scene = across(40.0, stops([(0.0, 0x00_ff_0c), (1.0, 0xff_00_0c)]), :rgb(5, 6, 5))
  for x, pixel in scene.row(0, each(0..8), 40) {
    levels = scene.unpack(pixel)
    for c, (least, _) in scene.true_levels(x, 0) { expect (F64(levels[c]) - least).abs() <= 0.5 }
  }
}

test "only the slow channels of a ramp are dithered" {
  scene = across(40.0, stops([(0.0, 0x00_00_40), (1.0, 0xff_00_60)]), :rgb(5, 6, 5))
  expect [0, 1, 2].map(channel => is_speckled(scene, channel, 0, 40)) == [false, false, true]
}

test "a fast ramp stays clean between two slow ones" {
  scene = across(
    200.0,
    stops([(0.0, 0), (0.45, 0x20_20_20), (0.5, 0xe0_e0_e0), (1.0, 0xff_ff_ff)]),
    :gray(4),
  )
  expect is_speckled(scene, 0, 0, 90) and is_speckled(scene, 0, 100, 100)
  expect not is_speckled(scene, 0, 90, 10)
}

test "slow radial and sweeping ramps average to their true colors too" {
  center = point(-150.0, -90.0)
  scene = Scene {
    stops: stops([(0.0, 0x20_30_58), (1.0, 0x3c_4a_40)]),
    geometry: each(:radial(center, 900.0), :sweep(center, 0.0, 90.0)),
    display: each(Display.rgb(5, 6, 5), :gray(2)),
  }

  for left in 0..600 by 47 { expect has_true_mean(scene, left, left / 3) }
}
