// Helpers that judge dither by the words of rule 4, for fills and for blends. A band's width is
// measured on the true colors around a pixel, and speckle is seen by sliding the gradient under the
// dither.

import gradient { Geometry, Point, Spread, Stop }
import sim
import ./model { Scene, any_display, horizontal, point, stops, table_of }

// The mean of an 8 by 8 block has to lie among its true levels, to the nearest 64th of a level.
pub fn has_true_mean(scene: Scene, left: Int, top: Int) -> Bool {
  block = scene.block(left, top)
  scene.depths().size.all_below(channel => {
    var least = 255.0, most = 0.0
    for i in 0..64 {
      (low, high) = scene.true_levels(left + i % 8, top + i / 8)[channel]
      (least, most) = (min(least, low), max(most, high))
    }

    least - 1.0 / 128.0 <= scene.mean(block, channel) <= most + 1.0 / 128.0
  })
}

// Whether a channel of a horizontal gradient differs from one row to the next.
pub fn is_speckled(scene: Scene, channel: Int, left: Int, size: Size) -> Bool {
  rows = List.filled_by(8, y => scene.row(left, y, size).map(pixel => scene.unpack(pixel)[channel]))
  rows.any(row => row != rows[0])
}

// A ramp between two colors, as a table of evenly spaced stops that are each rounded to 8 bits.
pub fn color_table(from: Int, to: Int, count: Int) -> List<Stop> {
  table_of(count, i => {
    at = F64(i) / F64(count - 1)
    color = [16, 8, 0].sum(shift => {
      (first, last) = (F64((from >> shift) & 255), F64((to >> shift) & 255))
      (first + (last - first) * at).round().to_int_clamped() << shift
    })

    (color, 255)
  })
}

// A scene whose bands near the origin are about two pixels wide, or else of any width.
pub fn any_banded_scene(is_blended: Bool = false) -> Scene {
  colors =
    List.filled_by(3, _ => Sim.below(1 << 24) & sim.one_of([0xff_ff_ff, 0xff_ff_ff, 0xff_00_ff]))
  second = sim.one_of([colors[1], colors[1], colors[1] | 0x4d00, colors[0]])
  filled =
    horizontal(1.0, stops([(0.0, colors[0]), (0.5, second), (1.0, colors[2])]), any_display())
  blank = if is_blended { filled.over_any_backdrop() } else { filled }
  channel = Sim.below(blank.depths().size)
  levels = range_of(blank.stops[..2].map(stop => blank.levels_of(stop)[channel]))
  band = sim.one_of([1.9, 2.1, F64(150 + Sim.below(100)) / 100.0, F64(1 + Sim.below(200)) / 10.0])
  length = (2.0 * levels * band).clamp(4.0, 1500.0)

  // The first half of the gradient crosses the origin, going any way.
  degrees = sim.one_of([0.0, 90.0, 180.0, F64(Sim.below(360)), F64(Sim.below(360))])
  geometry: Geometry = match Sim.below(3) {
    0 => :linear(toward(degrees, -length / 4.0), toward(degrees, length * 0.75))
    1 => :radial(toward(degrees, -length / 4.0), length.round())
    else => {
      extent = sim.one_of([40.0, 180.0, -180.0, 360.0, 720.0])
      from = degrees - extent / 4.0
      :sweep(toward(degrees, -length / extent.abs().to_radians()), from, from + extent)
    }
  }

  Scene { ..blank, geometry, spread: sim.one_of(Spread.all) }
}

// A point that needs no rounding.
fn toward(degrees: F64, distance: F64) -> Point {
  (x, y) = (distance * degrees.to_radians().cos(), distance * degrees.to_radians().sin())
  point((x * 256.0).round() / 256.0, (y * 256.0).round() / 256.0)
}

pub fn expect_dither_by_band(scene: Scene) {
  rows = slid_rows(scene, 20)

  // A blend's arithmetic is proved to be this close.
  rounding = if scene.backdrop is none { 0.0001 } else { 1.0 / 2048.0 }
  for x in 0..20 {
    speeds = speeds_at(scene, F64(x) + 0.5, 0.5) else continue
    for c, truth in scene.levels_near(F64(x) + 0.5, 0.5) {
      // A channel that doesn't change goes with the slowest that does, if there is one.
      slowest = speeds.filter(speed => speed > 0.0).min() else 0.0
      band = 1.0 / if speeds[c] > 0.0 { speeds[c] } else { slowest }
      curve_error = if scene.geometry is :linear(_, _) {
        0.0
      } else {
        1.0 / 32.0 + speeds[c] / 128.0
      }

      shown = rows.map(row => F64(row[x][c]))
      if band > 2.02 {
        expect (shown.sum() / 64.0 - truth).abs() <= 1.0 / 128.0 + curve_error + rounding
      } else if band < 1.98 {
        expect shown.all(level => (level - truth).abs() <= 0.5 + curve_error + rounding)
      }
    }
  }
}

// The run at the origin, 64 times, as the gradient and the run are moved together over a block.
fn slid_rows(scene: Scene, size: Size) -> List<List<List<Int>>> {
  List.filled_by(64, i => {
    (dx, dy) = (F64(i % 8), F64(i / 8))
    geometry: Geometry = match scene.geometry {
      :linear(from, to) => :linear(point(from.x + dx, from.y + dy), point(to.x + dx, to.y + dy))
      :radial(center, radius) => :radial(point(center.x + dx, center.y + dy), radius)
      :sweep(center, from, to) => :sweep(point(center.x + dx, center.y + dy), from, to)
    }

    Scene { ..scene, geometry }.row(i % 8, i / 8, size).map(pixel => scene.unpack(pixel))
  })
}

// How many levels each channel crosses in a pixel's width, or none beside a stop or a center.
fn speeds_at(scene: Scene, x: F64, y: F64) -> List<F64>? {
  step = 1.0 / 32.0
  here = scene.levels_near(x, y)
  (left, right) = (scene.levels_near(x - step, y), scene.levels_near(x + step, y))
  (up, down) = (scene.levels_near(x, y - step), scene.levels_near(x, y + step))
  var speeds = List<F64>()
  for c, level in here {
    change = (right[c] - left[c]).hypot(down[c] - up[c])
    kink = (left[c] + right[c] - 2.0 * level).hypot(up[c] + down[c] - 2.0 * level)
    if kink > change / 200.0 { return none }
    speeds.push(speed_across_stops(scene, c, x, y) else (change / (2.0 * step)))
  }

  speeds
}

// A channel that keeps within one level on both sides of a stop, or of a reflection, makes one band
// of them. This is its speed across that band, if a point lies in one. The scene has three stops.
fn speed_across_stops(scene: Scene, c: Int, x: F64, y: F64) -> F64? {
  t = scene.fold(scene.place_of(x, y).0)
  if not (0.0 <= t <= 1.0) { return none }

  levels = scene.stops.map(stop => scene.levels_of(stop)[c])
  (length, is_mirrored) = (scene.length_at(x, y), scene.spread is :reflect)
  if is_within_a_level(levels) {
    return range_of(levels) / if is_mirrored { 2.0 * length } else { length }
  }

  if is_mirrored and t > 0.5 and is_within_a_level(levels[1..]) {
    return range_of(levels[1..]) / length
  }

  none
}

// How many pixels long the gradient is, along the line or the circle through a point.
fn Scene.length_at(self, x: F64, y: F64) -> F64 {
  match @geometry {
    :linear(from, to) => (to.x - from.x).hypot(to.y - from.y)
    :radial(_, radius) => radius
    :sweep(center, from, to) => (x - center.x).hypot(y - center.y) * (to - from).abs().to_radians()
  }
}

// A table whose middle crosses the origin, with channels that move at very different speeds.
pub fn any_table_scene() -> Scene {
  from = Sim.below(1 << 24)
  changes = List.filled_by(3, _ => Sim.below(sim.one_of([4, 32, 256])))
  to = from ^ ((changes[0] << 16) | (changes[1] << 8) | changes[2])
  (length, degrees) = (F64(sim.one_of([30, 60, 120, 30 + Sim.below(400)])), F64(Sim.below(360)))
  Scene {
    stops: color_table(from, to, sim.one_of([16, 64, 256, 2 + Sim.below(300)])),
    geometry: sim.one_of([
      Geometry.linear(toward(degrees, -length / 2.0), toward(degrees, length / 2.0)),
      :radial(toward(degrees, -length / 2.0), length),
      :sweep(toward(degrees, -length), degrees - 30.0, degrees + 30.0),
    ]),
    display: any_display(),
    spread: sim.one_of(Spread.all),
  }
}

pub fn expect_no_wide_band(scene: Scene) {
  trace(scene)
  all = scene.stops.map(stop => scene.levels_of(stop))
  rows = slid_rows(scene, 8)
  for x in 0..8 {
    near = scene.stops_around(x, 5.0)
    for c, (least, most) in scene.true_levels(x, 0) {
      if not is_within_a_level(near.map(levels => levels[c])) { continue }
      if least != least.round()
          and is_constant_at(all.map(levels => levels[c]), scene.place(x, 0).0) {
        continue
      }

      leeway = if scene.geometry is :linear(_, _) { 1.0 / 128.0 } else { 1.0 / 128.0 + 1.0 / 32.0 }
      mean = rows.map(row => F64(row[x][c])).sum() / 64.0
      expect least - leeway - 0.0001 <= mean <= most + leeway + 0.0001
    }
  }
}

// The levels of the stops within some pixels of column x in row 0, and of one more on each side.
fn Scene.stops_around(self, x: Int, pixels: F64) -> List<List<F64>> {
  t = @place(x, 0).0
  reach = pixels / @length_at(F64(x) + 0.5, 0.5) + 1.0 / F64(@stops.size - 1)
  @stops.filter(stop => (stop.at - t).abs() <= reach).map(stop => @levels_of(stop))
}

fn range_of(levels: [F64]) -> F64 {
  (levels.max() else panic("there's a level")) - (levels.min() else panic("there's a level"))
}

// Stops' levels are multiples of 1/255,000, so this margin only takes up the floats' rounding.
fn is_within_a_level(levels: [F64]) -> Bool { range_of(levels) < 1.0 - 1e-6 }

// Whether a place in a table lies in a constant stretch, with no step of under a level at its ends.
fn is_constant_at(levels: [F64], t: F64) -> Bool {
  at = (t * F64(levels.size - 1)).floor().to_int_clamped(0, levels.size - 2)
  here = levels[at]
  ends = [
    levels[..at].last_where(level => level != here),
    levels[at..].first_where(level => level != here),
  ]
  levels[at + 1] == here
    and not ends.any(end => end is some(level) and is_within_a_level([here, level]))
}
