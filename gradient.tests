// Stepping rounds differently from the general painter at only a few pixels in a million, which is
// too rare for the plain version to find. So these compare whole screens with the general painter.
test "a slanted screen has the general painter's pixels" {
  stops = [Stop { at: 0.0, color: 0x031efb }, Stop { at: 1.0, color: 0xf1e40a }]
  (from, to) = (Point { x: 0.3, y: 0.0 }, Point { x: each(2777.7, 611.1), y: 403.9 })
  painter = Painter(stops, :linear(from, to), :rgb(8, 8, 8), :reflect)
  expect painter.method is :slanted(_)

  var row = [u32(0); 1920], expected = [u32(0); 1920]
  for y in 0..1080 {
    painter.fill(0, y, edit row)
    painter.plan.paint(0, y, edit expected)
    expect row == expected
  }
}

// The exact tests only cover a method if their gradients choose it.
test "each kind of gradient chooses its own method" {
  stops = [Stop { at: 0.0, color: 0 }, Stop { at: 1.0, color: 0xffffff }]
  origin = Point { x: 0.0, y: 0.0 }
  (down, right) = (Point { x: 0.0, y: 10.0 }, Point { x: 10.0, y: 0.0 })
  display = Display.rgb(5, 6, 5)
  expect Painter(stops, :linear(origin, down), display).method is :vertical(_)
  expect Painter(stops, :linear(origin, right), display, each(Spread.all)).method is :horizontal(_)
  expect Painter(stops, :linear(down, right), display).method is :slanted(_)
  expect Painter(stops, :linear(down, right), display, :repeat).method is :striped(_)
  expect Painter(stops, :radial(origin, 20.0), display).method is :curved(_)
  expect Painter(stops, :sweep(origin, 0.0, 360.0), display).method is :curved(_)
  expect Painter(stops, :sweep(origin, 0.0, 361.0), display).method is :general
}
