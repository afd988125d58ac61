// Every pixel is exactly the plain version's, whichever way the package paints it.

import gradient { Display, Geometry, Spread, Stop }
import sim
import ./model { Scene, across, any_display, any_scene, point, stops, table_of }
import ./plain { plain_row }

// The run is painted in each type of pixel that's wide enough.
fn is_exact(scene: Scene, x: Int, y: Int, size: Size) -> Bool {
  expected = plain_row(scene, x, y, size)
  painter = scene.painter()
  var wide = List.filled(size, u32(7))
  painter.fill(x, y, edit wide)
  if painter.pixel_bits() <= 16 {
    var middle = List.filled(size, u16(7))
    painter.fill(x, y, edit middle)
    if middle.map(pixel => u32(pixel)) != expected { return false }
  }

  if painter.pixel_bits() <= 8 {
    var narrow = List.filled(size, u8(7))
    painter.fill(x, y, edit narrow)
    if narrow.map(pixel => u32(pixel)) != expected { return false }
  }

  wide == expected
}

// Round places and colors put levels exactly on thresholds, where the least error would show.
fn any_stops() -> List<Stop> {
  count = sim.one_of([2, 2, 3, 2 + Sim.below(7), 2 + Sim.below(7), 1 + Sim.below(40)])
  (parts, spacing) = (sim.one_of([4, 16, 1000]), Sim.below(3))
  places = List.filled_by(count, i => {
    if spacing == 0 {
      F64(i) / F64(max(count - 1, 1))
    } else {
      F64(Sim.below(parts + 1)) / F64(parts)
    }
  })

  mask = sim.one_of([0xff_ff_ff, 0xff_ff_ff, 0xe0_e0_e0, 0x1f_00_0f])
  places.sorted().map(at => Stop {
    at,
    color: sim.one_of([0xff_ff_ff, Sim.below(1 << 24) & mask, Sim.below(1 << 24) & mask]),
  })
}

// A number of pixels up to `most`, which is often whole.
fn any_distance(most: Int) -> F64 {
  parts = sim.one_of([1, 1, 2, 256])
  F64(1 + Sim.below(most * parts)) / F64(parts)
}

fn any_sign() -> F64 { sim.one_of([1.0, -1.0]) }

// The kind of gradient that an interface has, and a run that passes through it or near it.
fn is_any_widget_exact(shape_at: fn(F64, F64, Int) -> Geometry) -> Bool {
  span = sim.one_of([12, 40, 120, 120, 400, 2000, 5000])
  (left, top) = (any_distance(2000) - 500.0, any_distance(2000) - 500.0)
  scene = Scene {
    stops: any_stops(),
    geometry: shape_at(left, top, span),
    display: any_display(),
    spread: sim.one_of([Spread.pad, :pad, :repeat, :reflect]),
  }

  size = 1 + Sim.below(sim.one_of([12, 40, 150, 600]))
  x = left.to_int_clamped() + Sim.below(2 * span) - span - size / 2
  down = sim.one_of([2, span, span])
  y = top.to_int_clamped() + Sim.below(2 * down) - down
  trace((scene, x, y, size))
  is_exact(scene, x, y, size)
}

test "any scene is exact" (_seed: u64) {
  (scene, x, y) = any_scene(200)
  trace((scene, x, y))
  expect is_exact(scene, x, y, 200)
}

test "any scene of translucent stops is exact" (_seed: u64) {
  (opaque, x, y) = any_scene(200)
  scene = opaque.with_any_opacities()
  trace((scene, x, y))
  expect is_exact(scene, x, y, 200)
}

test "linear widgets are exact" (_seed: u64) {
  expect is_any_widget_exact((x, y, span) => {
    (a, b) = (any_distance(span) * any_sign(), any_distance(span) * any_sign())
    (right, down) =
      sim.one_of([(a, 0.0), (a, 0.0), (0.0, b), (a, b), (a, b), (a, a), (b / 256.0, b)])
    :linear(point(x, y), point(x + right, y + down))
  })
}

test "radial widgets are exact" (_seed: u64) {
  expect is_any_widget_exact((x, y, span) => :radial(point(x, y), any_distance(span)))
}

test "sweeping widgets are exact" (_seed: u64) {
  expect is_any_widget_exact((x, y, _) => {
    from = sim.one_of([0.0, 45.0, -90.0, any_distance(360)])
    extent = sim.one_of([360.0, 360.0, 270.0, any_distance(30), any_distance(400)])
    :sweep(point(x, y), from, from + extent * any_sign())
  })
}

test "a ramp whose every level lies on a threshold is exact" {
  (right, down) = each((255.0, 0.0), (-255.0, 0.0), (127.5, 127.5), (8160.0, 8160.0))
  scene = Scene {
    stops: stops([(0.0, 0), (1.0, 0xff_ff_ff)]),
    geometry: :linear(point(0.0, 0.5), point(right, 0.5 + down)),
    display: :rgb(8, 8, 8),
    spread: each(Spread.all),
  }

  for y in 0..3 { expect is_exact(scene, -270, y, 560) }
}

test "a color scale of 256 stops is exact" {
  scale = table_of(256, i => (i * i * 251, 255))
  scene = Scene {
    stops: scale,
    geometry: :linear(point(3.0, 0.0), each(point(515.0, 0.0), point(515.0, 256.0))),
    display: each(Display.rgb(5, 6, 5), :rgb(8, 8, 8)),
  }

  expect is_exact(scene, -5, 77, 530)
}

test "a horizontal gradient is exact at its ends, beyond them and at the edge of the plane" {
  (from, length) =
    each((0.5, 7.0), (3.0, -1980.0), (-8.0, 2100.0), (999_900.0, 100.0), (-999_990.0, -9.5))
  scene = Scene {
    stops: stops([(0.0, 0x12_34_56), (0.0, 0xff_00_00), (1.0, 0x00_80_ff), (1.0, 0x65_43_21)]),
    geometry: across(from, from + length),
    display: :rgb(5, 6, 5),
  }

  for near in [from, from + length, -1e6, 1e6] {
    x = (near - 61.0).to_int_clamped(-1_000_000, 1_000_001 - 130)
    expect is_exact(scene, x, x % 11, 130)
  }
}

test "stripes are exact, even where their levels lie on thresholds" {
  (period, slant) = (each(1.0, 8.0, 10.5, 17.0, -24.0, 39.0, 64.0), each(0.0, 1.0))
  scene = Scene {
    stops: stops(each([(0.0, 0), (1.0, 0xff_33_c0)].list(), [
      (0.0, 0),
      (0.5, 0x55),
      (0.5, 0xff_00_00),
    ])),
    geometry: :linear(point(0.0, 0.5), point(period, 0.5 + slant * period)),
    display: :rgb(8, 8, 8),
    spread: each(Spread.repeat, :reflect),
  }

  expect is_exact(scene, -1001, 3, 150) and is_exact(scene, 999_851, -4, 150)
}

const dusk = [(0.0, 0x14_1e_50), (0.6, 0xa0_48_78), (0.6, 0x21_b0_33), (1.0, 0xff_b4_5a)]

test "rows of a whole screen are exact" {
  center = point(1100.25, 540.0)
  scene = Scene {
    stops: stops(dusk),
    geometry: each(
      :linear(point(0.0, 0.0), point(2500.0, 1080.0)),
      :linear(point(2500.0, 0.0), point(0.0, 0.0)),
      :radial(center, 1100.0),
      :sweep(center, 20.0, 380.0),
    ),
    display: each(Display.rgb(5, 6, 5), :rgb(8, 8, 8)),
  }

  for y in [3, 539] { expect is_exact(scene, -77, y, 2400) }
}

test "curved gradients are exact on both sides of the range that lanes can measure" {
  center = point(0.3, 0.6)
  scene = Scene {
    stops: stops(dusk),
    geometry: each(:radial(center, 900.0), :sweep(center, 0.0, 7.0)),
    display: :rgb(8, 8, 8),
    spread: :reflect,
  }

  for distance in 3700..4200 by 33 {
    expect is_exact(scene, distance, 5, 70) and is_exact(scene, -distance, -900, 9)
    expect is_exact(scene, -35, distance, 70)
  }
}

test "ramps are exact whether or not their segments fit in lanes" {
  (count, center) = (each(15..=18), point(0.0, 0.0))
  scene = Scene {
    stops: table_of(count, i => (i * 0x0d_07_0b, 255)),
    geometry: each(
      :radial(center, 90.0),
      :sweep(center, 0.0, 360.0),
      :linear(center, point(30.0, 9.0)),
    ),
    display: :rgb(5, 6, 5),
    spread: each(Spread.pad, :repeat),
  }

  for y in [-4, 30] { expect is_exact(scene, -100, y, 200) }
}
