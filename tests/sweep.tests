import gradient { Painter }
import ./model { Scene, point, stops, translucent }

fn wheel(from: F64, to: F64) -> Scene {
  Scene {
    stops: stops([(0.0, 0), (1.0, 0x50_50_50)]),
    geometry: :sweep(point(0.5, 0.5), from, to),
    display: :gray(8),
  }
}

// The eight neighbors of the center, clockwise from the right.
fn ring(scene: Scene) -> List<u32> {
  [(1, 0), (1, 1), (0, 1), (-1, 1), (-1, 0), (-1, -1), (0, -1), (1, -1)].map(((x, y)) => {
    scene.row(x, y, 1)[0]
  })
}

test "a sweep goes from its first angle to its second" {
  expect ring(wheel(0.0, 360.0)) == [0, 10, 20, 30, 40, 50, 60, 70]
  expect ring(wheel(-90.0, 270.0)) == [20, 30, 40, 50, 60, 70, 0, 10]
  expect ring(wheel(360.0, 0.0)) == [0, 70, 60, 50, 40, 30, 20, 10]
  expect ring(wheel(0.0, 720.0)) == [0, 5, 10, 15, 20, 25, 30, 35]
}

test "the spread fills the rest of the turn" {
  expect ring(wheel(0.0, 90.0)) == [0, 40, 80, 80, 80, 80, 80, 80]
  expect ring(Scene { ..wheel(0.0, 90.0), spread: :repeat }) == [0, 40, 0, 40, 0, 40, 0, 40]
  expect ring(Scene { ..wheel(0.0, 90.0), spread: :reflect }) == [0, 40, 80, 40, 0, 40, 80, 40]
}

test "the pixel at a sweep's very center counts as lying to the right" {
  scene = wheel(-90.0, 270.0)
  expect scene.row(-1, 0, 3) == [0x3c, 0x14, 0x14]

  shadow = Scene { ..scene, stops: translucent([(0.0, 0, 0), (1.0, 0, 204)]) }
  expect shadow.over(0x64).row(-1, 0, 3) == [0x28, 0x50, 0x50]
}

test "a sweep's seam is a clean edge" {
  (from, lean) = each((45.0, 1), (90.0, 0), (135.0, -1))
  for y in 40..400 by 9 {
    run = wheel(from, from + 360.0).row(lean * y - 10, y, 21)
    expect run[..11].all(level => level <= 4) and run[11..].all(level => level >= 76)
  }
}

test "a sweep is dithered only where its bands are two pixels wide" {
  // Each of 255 levels takes two pixels of a circle whose radius is 81.2.
  scene = Scene { ..wheel(0.0, 360.0), stops: stops([(0.0, 0), (1.0, 0xff_ff_ff)]) }
  var inside = 0, just_outside = 0
  for y in -90..=90 {
    for i, pixel in scene.row(-90, y, 181) {
      (least, _) = scene.true_levels(i - 90, y)[0]
      is_nearest = (F64(pixel) - least).abs() < 0.6
      if y == 0 or is_nearest { continue }
      distance = F64(i - 90).hypot(F64(y))
      if distance < 81.1 { inside += 1 } else if distance < 83.0 { just_outside += 1 }
    }
  }

  expect inside == 0 and just_outside > 50
}

test "bad angles are refused" {
  (black, center) = (stops([(0.0, 0)]), point(0.0, 0.0))
  expect Painter(black, :sweep(center, 10.0, 10.0), :gray(1)) fails :empty
  expect Painter(black, :sweep(center, 0.0, each(2e6, F64.nan())), :gray(1)) fails :out_of_range
}
