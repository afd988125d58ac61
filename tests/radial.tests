import gradient { Painter }
import ./model { Scene, point, stops }

test "a radial ramp is sampled by distance from the center" {
  scene = Scene {
    stops: stops([(0.0, 0), (1.0, 0x64_64_64)]),
    geometry: :radial(point(0.5, 0.5), 5.0),
    display: :gray(8),
  }

  expect scene.row(-6, 0, 13) == [100, 100, 80, 60, 40, 20, 0, 20, 40, 60, 80, 100, 100]
  expect scene.row(0, 3, 5) == [60, 63, 72, 85, 100]
}

test "hard-edged rings are exact circles, even through the centers of pixels" {
  scene = Scene {
    stops: stops([(0.5, 0), (0.5, 0xff_ff_ff)]),
    geometry: :radial(point(0.5, 0.5), 130.0),
    display: :gray(1),
    spread: :repeat,
  }

  top = each(-140, 999_720)
  for y in top..=top + 280 {
    expect scene.row(-150, y, 300)
      == List.filled_by(300, i => { u32(((i - 150) * (i - 150) + y * y).isqrt() / 65 % 2) })
  }
}

test "a radial ramp is dithered where its bands are two pixels wide" {
  (radius, is_slow) = each((29.9, false), (30.1, true))
  scene = Scene {
    stops: stops([(0.0, 0), (1.0, 0xff_ff_ff)]),
    geometry: :radial(point(0.0, 0.0), radius),
    display: :gray(4),
  }

  // Only dither can make the two halves differ.
  expect (scene.row(0, 0, 30) != scene.row(-30, 0, 30).reversed()) == is_slow
}

test "a bad radius is refused" {
  (black, center) = (stops([(0.0, 0)]), point(0.0, 0.0))
  expect Painter(black, :radial(center, each(0.0, -1.0)), :gray(1)) fails :empty
  expect Painter(black, :radial(center, each(2e6, F64.nan())), :gray(1)) fails :out_of_range
}
