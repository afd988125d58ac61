// Scenes for the tests to paint, and a model in floats of their true colors. The model shares no
// code with the package.

import gradient { Display, Geometry, Painter, Point, Spread, Stop }
import sim

// With a backdrop it's blended, and without one it's filled.
pub data Scene {
  stops: List<Stop>,
  geometry: Geometry,
  display: Display,
  spread: Spread = :pad,
  backdrop: Backdrop? = none,
}

// What every pixel held, and its coverage.
pub data Backdrop { pixel: u32, coverage: u8 = 255 }

pub fn point(x: F64, y: F64) -> Point { Point { x, y } }

pub fn stops(pairs: [(F64, Int)]) -> List<Stop> { pairs.map(((at, color)) => Stop { at, color }) }

// Each has a position, a color and an opacity.
pub fn translucent(triples: [(F64, Int, Int)]) -> List<Stop> {
  triples.map(((at, color, opacity)) => Stop { at, color, opacity })
}

// Evenly spaced stops, which are each given as a color and an opacity.
pub fn table_of(count: Int, ink_of: fn(Int) -> (Int, Int)) -> List<Stop> {
  List.filled_by(count, i => {
    (color, opacity) = ink_of(i)
    Stop { at: F64(i) / F64(count - 1), color, opacity }
  })
}

// A linear gradient from one column to another.
pub fn across(from: F64, to: F64) -> Geometry { :linear(point(from, 0.0), point(to, 0.0)) }

// A scene whose gradient goes to the right from column 0.
pub fn horizontal(length: F64, colors: List<Stop>, display: Display) -> Scene {
  Scene { stops: colors, geometry: across(0.0, length), display }
}

pub fn solid(color: Int, display: Display, opacity: Int = 255) -> Scene {
  horizontal(1.0, translucent([(0.0, color, opacity)]), display)
}

// The scene blended over a flat background.
pub fn Scene.over(self, pixel: u32, coverage: u8 = 255) -> Scene {
  Scene { ..self, backdrop: Backdrop { pixel, coverage } }
}

// What the package paints.
pub fn Scene.row(self, x: Int, y: Int, size: Size) -> List<u32> {
  var run = List.filled(size, @backdrop?.pixel else 0xdead_beef)
  if @backdrop is some(backdrop) {
    @painter().blend(x, y, edit run, backdrop.coverage)
  } else {
    @painter().fill(x, y, edit run)
  }

  run
}

// The 8 by 8 pixels from a corner onward, a row at a time.
pub fn Scene.block(self, left: Int, top: Int) -> List<u32> {
  List.filled_by(8, y => @row(left, top + y, 8)).flat_map(row => row)
}

pub fn Scene.painter(self) -> Painter { Painter(@stops, @geometry, @display, @spread) }

// A blend measures every pixel, unless it takes the fill's levels.
pub fn Scene.is_curve_stepped(self) -> Bool {
  @geometry is not :linear(_, _)
    and if @backdrop is some(backdrop) {
      backdrop.coverage == 255 and @stops.all(stop => stop.opacity == 255)
    } else {
      true
    }
}

pub fn Scene.depths(self) -> List<Int> {
  match @display {
    :rgb(red, green, blue) => [red, green, blue]
    :gray(depth) => [depth]
  }
}

pub fn Scene.unpack(self, pixel: u32) -> List<Int> {
  var rest = Int(pixel), levels = List<Int>()
  for depth in reverse @depths() {
    levels.insert(0, rest % (1 << depth))
    rest = rest >> depth
  }

  if rest != 0 { panic("the pixel has bits that the display doesn't use") }
  levels
}

// A channel's mean level in some pixels.
pub fn Scene.mean(self, pixels: [u32], channel: Int) -> F64 {
  F64(pixels.sum(pixel => @unpack(pixel)[channel])) / F64(pixels.size)
}

// A color that the display can show exactly, and the pixel that shows it.
pub fn Scene.any_exact_color(self) -> (Int, u32) {
  var color = 0, pixel = 0
  for depth in @depths() {
    top = (1 << depth) - 1
    level = Sim.below(top + 1)
    (color, pixel) = (color * 256 + (510 * level + top) / (2 * top), (pixel << depth) + level)
  }

  (if @display is :gray(_) { color * 0x01_01_01 } else { color }, u32(pixel))
}

// A color in the display's levels, with fractions.
fn Scene.color_levels(self, color: Int) -> List<F64> {
  (red, green, blue) = (color / 65_536, color / 256 % 256, color % 256)
  match @display {
    :rgb(r, g, b) => [true_level(F64(red), r), true_level(F64(green), g), true_level(F64(blue), b)]
    :gray(depth) => [true_level(F64(299 * red + 587 * green + 114 * blue) / 1000.0, depth)]
  }
}

// The true levels where a stop lies. Those between two stops are on the straight line.
pub fn Scene.levels_of(self, stop: Stop) -> List<F64> {
  backdrop = @backdrop else Backdrop { pixel: 0 }
  strength = F64(stop.opacity) / 255.0 * F64(backdrop.coverage) / 255.0
  (color, under) = (@color_levels(stop.color), @unpack(backdrop.pixel))

  // It's written so that a color over itself comes out exact.
  List.filled_by(color.size, c => F64(under[c]) + (color[c] - F64(under[c])) * strength)
}

fn true_level(value: F64, depth: Int) -> F64 {
  top = F64((1 << depth) - 1)
  exact = value * top / 255.0
  level = exact.round()
  repeated = level.to_int_clamped().to_radix(2, depth).repeat(8)[..8].parse_digits(2)
  is_shown = (level * 255.0 / top).round() == value or repeated.map(n => F64(n)) == value
  if is_shown { level } else { exact }
}

// How far along the gradient a pixel's center is, and how far the package may be from that.
pub fn Scene.place(self, x: Int, y: Int) -> (F64, F64) { @place_of(F64(x) + 0.5, F64(y) + 0.5) }

// The true levels at any point.
pub fn Scene.levels_near(self, px: F64, py: F64) -> List<F64> { @levels_at(@place_of(px, py).0) }

pub fn Scene.place_of(self, px: F64, py: F64) -> (F64, F64) {
  match @geometry {
    :linear(from, to) => {
      (dx, dy) = (to.x - from.x, to.y - from.y)
      squared = dx * dx + dy * dy
      t = ((px - from.x) * dx + (py - from.y) * dy) / squared
      (t, 1.0 / (65_536.0 * squared) + 1e-14 * (1.0 + t.abs()))
    }
    :radial(center, radius) => ((px - center.x).hypot(py - center.y) / radius, 2.0 / 256.0 / radius)
    :sweep(center, from, to) => {
      angle = (py - center.y).atan2(px - center.x).to_degrees()
      (
        ((angle - from) * (to - from).sign()).floor_mod(360.0) / (to - from).abs(),
        6e-6 / (to - from).abs(),
      )
    }
  }
}

pub fn Scene.fold(self, t: F64) -> F64 {
  match @spread {
    :pad => t
    :repeat => t - t.floor()
    :reflect => 1.0 - (t.floor_mod(2.0) - 1.0).abs()
  }
}

fn Scene.levels_at(self, t: F64) -> List<F64> {
  folded = @fold(t)
  next = @stops.find_where(stop => stop.at > folded) else return @levels_of(@stops[@stops.size - 1])

  if next == 0 { return @levels_of(@stops[0]) }
  (before, after) = (@stops[next - 1], @stops[next])
  (from, to) = (@levels_of(before), @levels_of(after))
  share = (folded - before.at) / (after.at - before.at)
  List.filled_by(from.size, c => from[c] + (to[c] - from[c]) * share)
}

// The least and the most that each channel's true level can be, given the doubt about its place.
pub fn Scene.true_levels(self, x: Int, y: Int) -> List<(F64, F64)> {
  (t, doubt) = @place(x, y)
  var candidates = [@levels_at(t - doubt), @levels_at(t + doubt)].list()

  // A stop right at the end of the range has to count, whichever way the floats round.
  margin = doubt * 1.01
  for stop in @stops {
    is_near = match @spread {
      :pad => (t - stop.at).abs() <= margin
      :repeat => is_near_multiple(t - stop.at, 1.0, margin)
      :reflect =>
        is_near_multiple(t - stop.at, 2.0, margin) or is_near_multiple(t + stop.at, 2.0, margin)
    }

    if is_near { candidates.push(@levels_of(stop)) }
  }

  List.filled_by(@depths().size, c => {
    var least = 255.0, most = 0.0
    for levels in candidates {
      (least, most) = (min(least, levels[c]), max(most, levels[c]))
    }

    (least, most)
  })
}

fn is_near_multiple(value: F64, step: F64, doubt: F64) -> Bool {
  (value - (value / step).round() * step).abs() <= doubt
}

// A number within `reach` of 0 that needs no rounding. Whole and half pixels are common, for ties.
fn any_number(reach: Int) -> F64 {
  parts = sim.one_of([1, 2, 256])
  F64(Sim.below(2 * reach * parts + 1) - reach * parts) / F64(parts)
}

pub fn any_geometry(reach: Int) -> Geometry {
  origin = point(any_number(reach), any_number(reach))
  if Sim.below(3) == 0 {
    from = sim.one_of([0.0, 45.0, -90.0, any_number(400)])
    extent = sim.one_of([360.0, 360.0, 60.0, max(any_number(1500).abs(), 1.0 / 256.0)])
    center = sim.one_of([origin, point(origin.x.floor() + 0.5, origin.y.floor() + 0.5)])
    return :sweep(center, from, from + extent * sim.one_of([1.0, -1.0]))
  }

  if Sim.below(2) == 0 {
    return :radial(origin, max(any_number(reach).abs(), 1.0 / 256.0))
  }

  end = point(any_number(reach), sim.one_of([origin.y, any_number(reach)]))
  :linear(origin, if end == origin { point(origin.x, origin.y + 1.0 / 256.0) } else { end })
}

pub fn any_display() -> Display {
  depths = List.filled_by(3, _ => 1 + Sim.below(8))
  sim.one_of([
    Display.rgb(5, 6, 5),
    :rgb(8, 8, 8),
    :rgb(depths[0], depths[1], depths[2]),
    :gray(depths[0]),
  ])
}

// A number from 0 to 255, which is often at one end or next to it.
pub fn any_strength() -> Int {
  sim.one_of([0, 255, 255, sim.one_of([1, 254]), Sim.below(256), Sim.below(256), Sim.below(256)])
}

pub fn Scene.with_any_opacities(self) -> Scene {
  Scene { ..self, stops: @stops.map(stop => Stop { ..stop, opacity: any_strength() }) }
}

// The scene blended over something. It's sometimes left opaque.
pub fn Scene.over_any_backdrop(self) -> Scene {
  white = (1 << @depths().sum()) - 1
  pixel = u32(sim.one_of([0, white, Sim.below(white + 1), Sim.below(white + 1)]))
  scene = if Sim.below(4) == 0 { self } else { @with_any_opacities() }
  Scene { ..scene, backdrop: Backdrop { pixel, coverage: u8(any_strength()) } }
}

// A scene, and the start of a run in it. Most lie near the origin, and some reach the limits.
pub fn any_scene(run_size: Size) -> (Scene, Int, Int) {
  reach = sim.one_of([1, 20, 300, 300, 4000, 999_999])
  places = List.filled_by(1 + Sim.below(6), _ => sim.one_of([0, 500, 1000, Sim.below(1001)]))
  pairs = places.sorted().map(place => {
    (F64(place) / 1000.0, sim.one_of([0, 0xff_ff_ff, Sim.below(1 << 24), Sim.below(1 << 24)]))
  })

  scene = Scene {
    stops: stops(pairs),
    geometry: any_geometry(reach),
    display: any_display(),
    spread: sim.one_of(Spread.all),
  }

  view = sim.one_of([reach, reach, reach, 1_000_000])
  x = (Sim.below(2 * view + 1) - view - run_size / 2).clamp(-1_000_000, 1_000_001 - run_size)
  (scene, x, Sim.below(2 * view + 1) - view)
}
