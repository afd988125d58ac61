import ./display { one_level }
import ./tests/model { Scene, any_scene, point, stops }
import ./tests/plans { plan_of }

// Measures a pixel by itself. For each channel it gives the least and the greatest level that
// stepping may come to. A flat channel has no leeway, and nor does an edge.
fn Plan.measured_levels(self, x: Int, y: Int, is_linear: Bool) -> List<(Int, Int)> {
  position = @field.position(x, y)
  stretch = @ramp.locate(position)
  segment = @ramp.segments[stretch.index]
  List.filled_by(3, c => {
    (from, to) = (segment.from[c], segment.to[c])
    level = from + Int(i128(to - from) * (position - stretch.start) / (stretch.end - stretch.start))
    added = Int(threshold(:fill, x, y, @field.reach(x, y) >= @styles[stretch.index].dither_from[c]))

    // A distance or an angle is rounded to a whole position, and so are the parabola's points.
    curve_error = if is_linear { 0.0 } else { 1.0 / 32.0 + 1.25 * segment.slope(c) }
    leeway = if from == to { 0 } else { ((curve_error + 0.002) * F64(one_level)).to_int_clamped() }
    least = max(level - leeway, min(from, to) - min(leeway, one_level / 500))
    most = min(level + leeway, max(from, to) + min(leeway, one_level / 500))
    ((least + added) >> level_bits, (most + added) >> level_bits)
  })
}

fn agrees_with_measuring(scene: Scene, x: Int, y: Int, size: Size) -> Bool {
  plan = plan_of(scene)
  for i, pixel in scene.row(x, y, size) {
    levels = scene.unpack(pixel)
    allowed = plan.measured_levels(x + i, y, scene.geometry is :linear(_, _))
    for c, (least, most) in allowed.last_items(levels.size) {
      if not (least <= levels[c] <= most) { return false }
    }
  }

  true
}

test "stepping agrees with measuring every pixel" (_seed: u64) {
  (scene, x, y) = any_scene(300)
  trace((scene, x, y))
  expect agrees_with_measuring(scene, x, y, 300)
}

test "stepping finds a small disk in the middle of a cell" {
  disk = Scene {
    stops: stops([(1.0, 0xff_ff_ff), (1.0, 0)]),
    geometry: :radial(point(each(3.5, 21.5, 100.5), 0.5), 1.2),
    display: :gray(1),
  }

  for y in -2..=2 { expect agrees_with_measuring(disk, 0, y, 128) }
  expect disk.row(0, 0, 128).count(pixel => pixel == 1) == 3
}

test "stepping keeps up with the bends around a center" {
  center = point(each(64.5, 37.25), 0.5)
  scene = Scene {
    stops: stops([(0.0, 0xff_00_80), (1.0, 0x00_ff_90)]),
    geometry: each(:radial(center, 150.0), :sweep(center, 90.0, 450.0), :sweep(center, 180.0, 0.0)),
    display: :rgb(8, 8, 8),
  }

  for y in [0, 1, -2, 5, 17, -40, 81, 120] { expect agrees_with_measuring(scene, -130, y, 400) }
}

// A sweep of several turns has room for a parabola that leaps the seam.
test "stepping doesn't cross a sweep's seam" {
  scene = Scene {
    stops: stops([(0.0, 0), (1.0, 0xff_ff_ff)]),
    geometry: :sweep(point(each(20.0, 100.0), 0.0), 90.0, 90.0 + each(360.0, 1080.0, -1080.0)),
    display: :gray(8),
  }

  for y in [30, 300, 3000] { expect agrees_with_measuring(scene, 0, y, 128) }
}
