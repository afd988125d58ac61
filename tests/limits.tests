// The smallest and largest geometry, seen from the corners of the plane and from its middle.

import gradient { Geometry, Spread }
import ./model { Backdrop, Scene, point, stops, translucent }

const edge = 1_000_000.0
const tiny = 1.0 / 256.0

const extremes: List<Geometry> = [
  :linear(point(-edge, -edge), point(edge, edge)),
  :linear(point(edge, -edge), point(edge - tiny, -edge)),
  :radial(point(-edge, edge), edge),
  :radial(point(edge, edge), tiny),
  :sweep(point(edge, -edge), -edge, edge),
  :sweep(point(0.5, 0.5), 0.0, 1.0 / 4_194_304.0),
]

test "extreme gradients keep their true colors" {
  scene = Scene {
    stops: stops([(0.0, 0xff_00_ff), (1e-300, 0), (0.5, 0xff_ff_00), (1.0, 0x00_00_ff)]),
    geometry: each(extremes),
    display: :rgb(8, 8, 8),
    spread: each(Spread.all),
  }

  expect_true_colors(scene)
}

test "blends of extreme gradients keep their true colors" {
  expect_true_colors(Scene {
    stops: translucent([
      (0.0, 0xff_00_ff, 255),
      (1e-300, 0, 1),
      (0.5, 0xff_ff_00, 255),
      (1.0, 0x00_00_ff, 0),
    ]),
    geometry: each(extremes),
    display: :rgb(8, 8, 8),
    spread: each(Spread.all),
    backdrop: Backdrop { pixel: 0x00_ff_81, coverage: each(u8(255), 77) },
  })
}

fn expect_true_colors(scene: Scene) {
  for x in [-1_000_000, -10, 999_981] {
    for y in [-1_000_000, 0, 1_000_000] {
      for i, pixel in scene.row(x, y, 20) {
        levels = scene.unpack(pixel)
        for c, (least, most) in scene.true_levels(x + i, y) {
          expect least - 1.0 < F64(levels[c]) < most + 1.0
        }
      }
    }
  }
}
