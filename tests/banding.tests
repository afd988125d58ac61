// Dither appears where bands would show, and nowhere else.

import gradient { Display, Geometry, Point, Spread, Stop }
import sim
import ./model {
  Backdrop, Scene, any_display, any_strength, horizontal, point, stops, table_of, translucent,
}

// The mean of an 8 by 8 block has to lie among its true levels, to the nearest 64th of a level.
fn has_true_mean(scene: Scene, left: Int, top: Int) -> Bool {
  block = scene.block(left, top)
  scene.depths().size.all_below(channel => {
    var least = 255.0, most = 0.0
    for i in 0..64 {
      (low, high) = scene.true_levels(left + i % 8, top + i / 8)[channel]
      (least, most) = (min(least, low), max(most, high))
    }

    least - 1.0 / 128.0 <= scene.mean(block, channel) <= most + 1.0 / 128.0
  })
}

// Whether a channel of a horizontal gradient differs from one row to the next.
fn is_speckled(scene: Scene, channel: Int, left: Int, size: Size) -> Bool {
  rows = List.filled_by(8, y => scene.row(left, y, size).map(pixel => scene.unpack(pixel)[channel]))
  rows.any(row => row != rows[0])
}

test "a slow ramp averages to its true color, where rounding would be half a level out" {
  display = each(Display.rgb(5, 6, 5), :rgb(3, 3, 2), :rgb(8, 8, 8), :gray(1), :gray(4))
  scene = horizontal(800.0, stops([(0.0, 0x20_30_58), (1.0, 0x2c_3a_50)]), display)
  for left in -40..840 by 37 { expect has_true_mean(scene, left, left % 5) }
}

test "a slow ramp is still dithered when it has a stop at every pixel" {
  many = table_of(256, i => (i * 0x01_01_01, 255))
  scene = horizontal(255.0, many, :gray(2))
  for left in 0..248 by 13 { expect has_true_mean(scene, left, 0) }
}

// A ramp between two colors, as a table of evenly spaced stops that are each rounded to 8 bits.
fn color_table(from: Int, to: Int, count: Int) -> List<Stop> {
  table_of(count, i => {
    at = F64(i) / F64(count - 1)
    color = [16, 8, 0].sum(shift => {
      (first, last) = (F64((from >> shift) & 255), F64((to >> shift) & 255))
      (first + (last - first) * at).round().to_int_clamped() << shift
    })

    (color, 255)
  })
}

test "a slow channel of a table is dithered beside a fast one" {
  // Blue's bands are 50 pixels wide, and it's the same at most pairs of neighboring stops.
  scene =
    horizontal(100.0, color_table(0x00_00_40, 0x00_ff_50, each(2, 32, 64, 256)), :rgb(5, 6, 5))
  for left in 0..92 by 7 { expect has_true_mean(scene, left, 0) }
}

test "dither starts where bands are two pixels wide" {
  black_to_white = stops([(0.0, 0), (1.0, 0xff_ff_ff)])
  expect not is_speckled(horizontal(29.9, black_to_white, :gray(4)), 0, 0, 30)
  expect is_speckled(horizontal(30.1, black_to_white, :gray(4)), 0, 0, 30)
}

test "a fast ramp has the nearest levels, even in a constant channel that the display can't show" {
  scene = horizontal(40.0, stops([(0.0, 0x00_ff_0c), (1.0, 0xff_00_0c)]), :rgb(5, 6, 5))
  for x, pixel in scene.row(0, each(0..8), 40) {
    levels = scene.unpack(pixel)
    for c, (least, _) in scene.true_levels(x, 0) { expect (F64(levels[c]) - least).abs() <= 0.5 }
  }
}

test "a channel is constant if its color times its opacity is" {
  opacity = each(60..=85)
  fade = translucent([(0.0, 0x00_00_d2, opacity), (1.0, 0xff_00_46, 3 * opacity)])
  expect not is_speckled(horizontal(20.0, fade, :rgb(5, 6, 5)), 2, 0, 20)
}

test "only the slow channels of a ramp are dithered" {
  scene = horizontal(40.0, stops([(0.0, 0x00_00_40), (1.0, 0xff_00_60)]), :rgb(5, 6, 5))
  expect [0, 1, 2].map(channel => is_speckled(scene, channel, 0, 40)) == [false, false, true]
}

test "a fast ramp stays clean between two slow ones" {
  scene = horizontal(
    200.0,
    stops([(0.0, 0), (0.45, 0x20_20_20), (0.5, 0xe0_e0_e0), (1.0, 0xff_ff_ff)]),
    :gray(4),
  )
  expect is_speckled(scene, 0, 0, 90) and is_speckled(scene, 0, 100, 100)
  expect not is_speckled(scene, 0, 90, 10)
}

test "slow radial and sweeping ramps average to their true colors too" {
  center = point(-150.0, -90.0)
  scene = Scene {
    stops: stops([(0.0, 0x20_30_58), (1.0, 0x3c_4a_40)]),
    geometry: each(:radial(center, 900.0), :sweep(center, 0.0, 90.0)),
    display: each(Display.rgb(5, 6, 5), :gray(2)),
  }

  for left in 0..600 by 47 { expect has_true_mean(scene, left, left / 3) }
}

// The rest judge generated scenes by the rule's own words. A band's width is measured on the true
// colors around a pixel, and speckle is seen by sliding the gradient under the dither.

// The run at the origin, 64 times, as the gradient and the run are moved together over a tile.
fn slid_rows(scene: Scene, size: Size) -> List<List<List<Int>>> {
  List.filled_by(64, i => {
    (dx, dy) = (F64(i % 8), F64(i / 8))
    geometry: Geometry = match scene.geometry {
      :linear(from, to) => :linear(point(from.x + dx, from.y + dy), point(to.x + dx, to.y + dy))
      :radial(center, radius) => :radial(point(center.x + dx, center.y + dy), radius)
      :sweep(center, from, to) => :sweep(point(center.x + dx, center.y + dy), from, to)
    }

    Scene { ..scene, geometry }.row(i % 8, i / 8, size).map(pixel => scene.unpack(pixel))
  })
}

// How many levels each channel crosses in a pixel's width, or none beside a stop or a center.
fn speeds_at(scene: Scene, x: F64, y: F64) -> List<F64>? {
  step = 1.0 / 32.0
  here = scene.levels_near(x, y)
  (left, right) = (scene.levels_near(x - step, y), scene.levels_near(x + step, y))
  (up, down) = (scene.levels_near(x, y - step), scene.levels_near(x, y + step))
  var speeds = List<F64>()
  for c, level in here {
    change = (right[c] - left[c]).hypot(down[c] - up[c])
    kink = (left[c] + right[c] - 2.0 * level).hypot(up[c] + down[c] - 2.0 * level)
    if kink > change / 200.0 { return none }
    speeds.push(speed_across_stops(scene, c, x, y) else (change / (2.0 * step)))
  }

  speeds
}

// A channel that keeps within one level on both sides of a stop, or of a reflection, makes one band
// of them. This is its speed across that band, if a point lies in one. The scene has three stops.
fn speed_across_stops(scene: Scene, c: Int, x: F64, y: F64) -> F64? {
  t = scene.fold(scene.place_of(x, y).0)
  if not (0.0 <= t <= 1.0) { return none }

  levels = scene.stops.map(stop => scene.levels_of(stop)[c])
  (length, is_mirrored) = (scene.length_at(x, y), scene.spread is :reflect)
  if is_within_a_level(levels) {
    return range_of(levels) / if is_mirrored { 2.0 * length } else { length }
  }

  if is_mirrored and t > 0.5 and is_within_a_level(levels[1..]) {
    return range_of(levels[1..]) / length
  }

  none
}

// How many pixels long the gradient is, along the line or the circle through a point.
fn Scene.length_at(self, x: F64, y: F64) -> F64 {
  match @geometry {
    :linear(from, to) => (to.x - from.x).hypot(to.y - from.y)
    :radial(_, radius) => radius
    :sweep(center, from, to) => (x - center.x).hypot(y - center.y) * (to - from).abs().to_radians()
  }
}

// A scene whose bands near the origin are about two pixels wide, or else of any width.
fn any_banded_scene(is_blended: Bool = false) -> Scene {
  colors =
    List.filled_by(3, _ => Sim.below(1 << 24) & sim.one_of([0xff_ff_ff, 0xff_ff_ff, 0xff_00_ff]))
  second = sim.one_of([colors[1], colors[1], colors[1] | 0x4d00, colors[0]])
  filled =
    horizontal(1.0, stops([(0.0, colors[0]), (0.5, second), (1.0, colors[2])]), any_display())
  blank = if is_blended { filled.over_any_backdrop() } else { filled }
  channel = Sim.below(blank.depths().size)
  levels = range_of(blank.stops[..2].map(stop => blank.levels_of(stop)[channel]))
  band = sim.one_of([1.9, 2.1, F64(150 + Sim.below(100)) / 100.0, F64(1 + Sim.below(200)) / 10.0])
  length = (2.0 * levels * band).clamp(4.0, 1500.0)

  // The first half of the gradient crosses the origin, going any way.
  degrees = sim.one_of([0.0, 90.0, 180.0, F64(Sim.below(360)), F64(Sim.below(360))])
  geometry: Geometry = match Sim.below(3) {
    0 => :linear(toward(degrees, -length / 4.0), toward(degrees, length * 0.75))
    1 => :radial(toward(degrees, -length / 4.0), length.round())
    else => {
      extent = sim.one_of([40.0, 180.0, -180.0, 360.0, 720.0])
      from = degrees - extent / 4.0
      :sweep(toward(degrees, -length / extent.abs().to_radians()), from, from + extent)
    }
  }

  Scene { ..blank, geometry, spread: sim.one_of(Spread.all) }
}

// A point that needs no rounding.
fn toward(degrees: F64, distance: F64) -> Point {
  (x, y) = (distance * degrees.to_radians().cos(), distance * degrees.to_radians().sin())
  point((x * 256.0).round() / 256.0, (y * 256.0).round() / 256.0)
}

test "wide bands are dithered away, and narrow ones get no speckle" (_seed: u64) {
  scene = any_banded_scene()
  trace(scene)
  expect_dither_by_band(scene)
}

test "a blend is dithered by the bands of its result" (_seed: u64) {
  scene = any_banded_scene(is_blended: true)
  trace(scene)
  expect_dither_by_band(scene)
}

test "a blend's rounding can tip a level that all but touches a threshold" {
  expect_dither_by_band(Scene {
    stops: translucent([(0.0, 0x59_5d_00, 242), (0.5, 0x35_00_00, 31), (1.0, 0, 0)]),
    geometry: :linear(point(-88.726_562_5, 0.0), point(266.179_687_5, 0.0)),
    display: :rgb(5, 6, 5),
    backdrop: Backdrop { pixel: 0x6de0 },
  })
}

test "a band that's just under one level high is judged whole" {
  expect_dither_by_band(Scene {
    stops: stops([(0.0, 0xa2_00_dc), (0.5, 0xa2_00_dc), (1.0, 0x9a_28_b8)]),
    geometry: :sweep(point(5.722_656_25, 0.300_781_25), 173.0, 213.0),
    display: :gray(4),
  })
}

test "so is a blend's, where it goes on into a mirrored copy near a sweep's center" {
  expect_dither_by_band(Scene {
    stops: translucent([(0.0, 0, 0), (0.5, 0x26_00_00, 31), (1.0, 0xdf_00_05, 255)]),
    geometry: :sweep(point(17.457_031_25, 0.0), 170.0, 210.0),
    display: :rgb(5, 6, 5),
    spread: :reflect,
    backdrop: Backdrop { pixel: 0xffff },
  })
}

fn expect_dither_by_band(scene: Scene) {
  rows = slid_rows(scene, 20)

  // A blend's arithmetic is proved to be this close.
  rounding = if scene.backdrop is none { 0.0001 } else { 1.0 / 2048.0 }
  for x in 0..20 {
    speeds = speeds_at(scene, F64(x) + 0.5, 0.5) else continue
    for c, truth in scene.levels_near(F64(x) + 0.5, 0.5) {
      // A channel that doesn't change goes with the slowest that does, if there is one.
      slowest = speeds.filter(speed => speed > 0.0).min() else 0.0
      band = 1.0 / if speeds[c] > 0.0 { speeds[c] } else { slowest }
      curve_error = if scene.geometry is :linear(_, _) {
        0.0
      } else {
        1.0 / 32.0 + speeds[c] / 128.0
      }

      shown = rows.map(row => F64(row[x][c]))
      if band > 2.02 {
        expect (shown.sum() / 64.0 - truth).abs() <= 1.0 / 128.0 + curve_error + rounding
      } else if band < 1.98 {
        expect shown.all(level => (level - truth).abs() <= 0.5 + curve_error + rounding)
      }
    }
  }
}

// A table whose middle crosses the origin, with channels that move at very different speeds.
fn any_table_scene() -> Scene {
  from = Sim.below(1 << 24)
  changes = List.filled_by(3, _ => Sim.below(sim.one_of([4, 32, 256])))
  to = from ^ ((changes[0] << 16) | (changes[1] << 8) | changes[2])
  (length, degrees) = (F64(sim.one_of([30, 60, 120, 30 + Sim.below(400)])), F64(Sim.below(360)))
  Scene {
    stops: color_table(from, to, sim.one_of([16, 64, 256, 2 + Sim.below(300)])),
    geometry: sim.one_of([
      Geometry.linear(toward(degrees, -length / 2.0), toward(degrees, length / 2.0)),
      :radial(toward(degrees, -length / 2.0), length),
      :sweep(toward(degrees, -length), degrees - 30.0, degrees + 30.0),
    ]),
    display: any_display(),
    spread: sim.one_of(Spread.all),
  }
}

// The levels of the stops within some pixels of column x in row 0, and of one more on each side.
fn Scene.stops_around(self, x: Int, pixels: F64) -> List<List<F64>> {
  t = @place(x, 0).0
  reach = pixels / @length_at(F64(x) + 0.5, 0.5) + 1.0 / F64(@stops.size - 1)
  @stops.filter(stop => (stop.at - t).abs() <= reach).map(stop => @levels_of(stop))
}

fn range_of(levels: [F64]) -> F64 {
  (levels.max() else panic("there's a level")) - (levels.min() else panic("there's a level"))
}

// Stops' levels are multiples of 1/255,000, so this margin only takes up the floats' rounding.
fn is_within_a_level(levels: [F64]) -> Bool { range_of(levels) < 1.0 - 1e-6 }

// Whether a place in a table lies in a constant stretch, with no step of under a level at its ends.
fn is_constant_at(levels: [F64], t: F64) -> Bool {
  at = (t * F64(levels.size - 1)).floor().to_int_clamped(0, levels.size - 2)
  here = levels[at]
  ends = [
    levels[..at].last_where(level => level != here),
    levels[at..].first_where(level => level != here),
  ]
  levels[at + 1] == here
    and not ends.any(end => end is some(level) and is_within_a_level([here, level]))
}

test "a wide band is dithered away however many stops lie in it" (_seed: u64) {
  expect_no_wide_band(any_table_scene())
}

test "so is a wide band of a blend, whose opacity may be a table too" (_seed: u64) {
  scene = any_table_scene().over_any_backdrop()
  opacities = color_table(any_strength(), any_strength(), scene.stops.size)
  faded =
    List.filled_by(opacities.size, i => Stop { ..scene.stops[i], opacity: opacities[i].color })
  expect_no_wide_band(Scene { ..scene, stops: faded })
}

fn expect_no_wide_band(scene: Scene) {
  trace(scene)
  all = scene.stops.map(stop => scene.levels_of(stop))
  rows = slid_rows(scene, 8)
  for x in 0..8 {
    near = scene.stops_around(x, 5.0)
    for c, (least, most) in scene.true_levels(x, 0) {
      if not is_within_a_level(near.map(levels => levels[c])) { continue }
      if least != least.round()
          and is_constant_at(all.map(levels => levels[c]), scene.place(x, 0).0) {
        continue
      }

      leeway = if scene.geometry is :linear(_, _) { 1.0 / 128.0 } else { 1.0 / 128.0 + 1.0 / 32.0 }
      mean = rows.map(row => F64(row[x][c])).sum() / 64.0
      expect least - leeway - 0.0001 <= mean <= most + leeway + 0.0001
    }
  }
}

test "a fast table has no speckle, even where neighboring stops are the same" {
  scene = horizontal(each(9.0, 13.0), color_table(0, 0x80_80_80, each(2, 256, 1000)), :gray(4))
  expect not is_speckled(scene, 0, 0, 9)
}

test "a table of blues has no bands on a gray display" {
  // Each stop is 0.114 of a level brighter than the last, so a level takes 66 pixels.
  scene = horizontal(1920.0, color_table(0, 0x00_00_ff, 256), :gray(8))
  for left in 0..1912 by 29 {
    truth = 0.114 * 255.0 * F64(left + 4) / 1920.0
    expect (scene.mean(scene.block(left, 0), 0) - truth).abs() < 0.05
  }
}

// From clear black to opaque black, with each opacity rounded.
fn scrim_of(count: Int) -> List<Stop> {
  color_table(0, 0xff, count).map(stop => Stop { at: stop.at, color: 0, opacity: stop.color })
}

test "a scrim is dithered over the levels that it moves slowly" {
  // Over level 10, its bands are exactly two pixels wide.
  (scene, under) = (horizontal(20.0, scrim_of(2), :gray(4)), each(1..16))
  expect is_speckled(scene.over(u32(under)), 0, 0, 20) == (under <= 10)
}

test "a fast ramp is dithered where its coverage makes it slow" {
  scene = horizontal(20.0, stops([(0.0, 0), (1.0, 0xff_ff_ff)]), :gray(4))
  coverage = each(u8(1), 100, 170, 171, 254, 255)
  expect is_speckled(scene.over(7, coverage), 0, 0, 20) == (coverage <= 170)
}

test "a table of opacities is dithered as its two ends would be" {
  (count, under) = (each(2, 16, 64, 256, 1000), each(1, 5, 9, 11, 15))
  scene = horizontal(20.0, scrim_of(count), :gray(4)).over(u32(under))
  expect is_speckled(scene, 0, 0, 20) == (under < 10)
}

test "coverage can join a table's whole steps into a slow band" {
  // Blue steps by a level every 25 pixels, in a quarter of a pixel, and green is fast.
  scene =
    horizontal(50.0, color_table(0x00_00_41, 0x00_ff_43, 200), :rgb(8, 8, 8)).over(0x10_10_10, 128)
  for left in 0..42 by 7 { expect has_true_mean(scene, left, 0) }
  expect is_speckled(scene, 2, 0, 10) and not is_speckled(scene, 1, 0, 50)
}

test "a blend's constant channel is dithered where one that changes is, or if none does" {
  (color, is_dithered) =
    each((0x00_00_0c, true), (0x20_00_0c, true), (0xff_00_0c, false), (0xff_10_0c, true))
  ramp = color_table(0x00_00_0c, color, each(2, 100))
  expect is_speckled(horizontal(20.0, ramp, :rgb(5, 6, 5)).over(0xffff, 200), 2, 0, 20)
    == is_dithered
}

test "a channel that's constant after a step of over a level gets the nearest, in a fast table" {
  // Red goes from 218 to 219.14 at the middle, where its color and its opacity both step.
  colors = color_table(0xda_24_1d, 0xdb_84_93, 256)
  faded = colors.map(stop => Stop { ..stop, opacity: if stop.at < 0.5 { 255 } else { 254 } })
  expect not is_speckled(horizontal(30.0, faded, :rgb(8, 8, 8)).over(0xff_ff_ff), 0, 0, 30)
}

test "a hard edge ends the stretch that a blend is judged across" {
  // The second ramp moves half a level in half a pixel, and the first one is slow.
  (edge, at) = (each(0x10, 0x11), 100.25 / 100.75)
  ramps = translucent([
    (0.0, 0, 0),
    (at, 0xff_ff_ff, 0x10),
    (at, 0xff_ff_ff, edge),
    (1.0, 0xff_ff_ff, 0x90),
  ])
  expect is_speckled(horizontal(100.75, ramps, :gray(1)).over(0), 0, 100, 1) == (edge == 0x10)
}
