import gradient { Opacity, Painter }
import ./model { Scene, across, point, solid, stops, translucent }

test "a ramp is sampled at the centers of pixels" {
  scene = Scene {
    stops: stops([(0.0, 0), (1.0, 0x50_50_50)]),
    geometry: across(0.0, 4.0),
    display: :gray(8),
  }

  expect scene.row(-1, 0, 6) == [0, 10, 30, 50, 70, 80]
  expect Scene { ..scene, spread: :repeat }.row(-1, 9, 6) == [70, 10, 30, 50, 70, 10]
  expect Scene { ..scene, spread: :reflect }.row(-1, 9, 6) == [10, 10, 30, 50, 70, 70]
}

test "a fade is filled as over black, and its clear stop's color never shows" {
  scene = Scene {
    stops: translucent([(0.0, 0xff_00_00, 255), (1.0, 0x00_00_ff, 0)]),
    geometry: across(0.5, 5.5),
    display: :rgb(8, 8, 8),
  }

  expect scene.row(0, 0, 6) == [0xff_00_00, 0xcc_00_00, 0x99_00_00, 0x66_00_00, 0x33_00_00, 0]
}

test "an opacity goes from 0 to 255" {
  expect [-1, 0, 255, 256].filter_map(n => Opacity.of(n)) == [0, 255]
}

test "diagonal stripes haven't drifted a million pixels away" {
  scene = Scene {
    stops: stops([(0.5, 0), (0.5, 0xff_ff_ff)]),
    geometry: :linear(point(0.0, 0.0), point(3.0, 3.0)),
    display: :gray(1),
    spread: :repeat,
  }

  (x, y) = (each(-1_000_000, 0, 999_701), each(-1_000_000, 0, 1_000_000))
  expect scene.row(x, y, 300) == List.filled_by(300, i => u32((x + i + y + 1).floor_mod(6) / 3))
}

test "pixels of each width get the same values" {
  painter = Painter(stops([(0.0, 0xff_00_00), (1.0, 0x00_80_ff)]), across(0.0, 90.0), :rgb(3, 3, 2))
  var narrow = [u8(0); 99], middle = [u16(0); 99], wide = [u32(0); 99]
  painter.fill(-3, 0, edit narrow)
  painter.fill(-3, 0, edit middle)
  painter.fill(-3, 0, edit wide)
  expect narrow.map(pixel => u32(pixel)) == wide.list()
    and middle.map(pixel => u32(pixel)) == wide.list()
  expect wide[0] == 0b111_000_00
}

test "an empty run is allowed" {
  expect Scene { stops: stops([(0.0, 0)]), geometry: across(0.0, 1.0), display: :gray(1) }.row(
    5,
    5,
    0,
  ) == []
}

test "bad geometry is refused" {
  black = stops([(0.0, 0)])
  expect Painter(black, across(0.0, each(0.0, 0.001)), :gray(1)) fails :empty
  expect Painter(
    black,
    across(0.0, each(1_000_001.0, F64.nan(), -F64.infinity())),
    :gray(1),
  ) fails :out_of_range
}

test "a hard edge is placed after its points are rounded to 1/256 of a pixel" {
  (from, to, expected) =
    each((2.501, 12.501, [u32(0), 0, 1, 1, 1]), (2.503, 12.503, [0, 0, 0, 1, 1]))
  edge = stops([(0.0, 0), (0.0, 0xff_ff_ff)])
  expect Scene { stops: edge, geometry: across(from, to), display: :gray(1) }.row(0, 0, 5)
    == expected.list()
}

test "a gradient is refused only if its length rounds to nothing" {
  edge = stops([(0.0, 0), (0.0, 0xff_ff_ff)])
  expect Painter(edge, across(0.0, 0.002), :gray(1)) succeeds
  expect Painter(edge, across(0.0, 0.0019), :gray(1)) fails :empty
}

test "a gray pixel is next to the true brightness of colored stops" {
  // Their brightnesses are 1.482 and 3.42.
  scene = Scene {
    stops: stops([(0.0, 13), (1.0, 30)]),
    geometry: across(0.0, 1000.0),
    display: :gray(8),
  }

  for x, pixel in scene.row(0, each(0..8), 1000) {
    expect (F64(pixel) - 0.114 * (13.0 + 17.0 * (F64(x) + 0.5) / 1000.0)).abs() < 1.0
  }
}

test "a constant color that lies between two grays is speckled, even at 8 bits" {
  block = solid(0x00_ff_00, :gray(8)).block(each(0, 8, -800), each(0, -8, 472))
  expect block.count(pixel => pixel == 0x96) == 44 and block.count(pixel => pixel == 0x95) == 20
}
