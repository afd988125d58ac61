// The plain version, which says exactly what each pixel is. It works out one pixel at a time, it
// divides wherever it likes, and it shares no code with the package.

import gradient { Display, Stop }
import math { tau }
import ./model { Scene }

const one_level = 1 << 22
const turn = 360 << 22
const far = 1 << 60

// The positions in start..end, over which the levels move evenly from `from` to `to`. The dither
// goes by `band_slopes`.
data Segment {
  start: Int,
  end: Int,
  from: [Int; 3],
  to: [Int; 3],
  band_slopes: [F64; 3] = [0.0; 3],
}

type Shape = linear(Int, Int) | radial | sweep(Int, Bool)

type Plain { x: Int, y: Int, shape: Shape, length: Int, period: Int?, segments: List<Segment> }

pub fn plain_row(scene: Scene, x: Int, y: Int, size: Size) -> List<u32> {
  plain = Plain(scene)
  depths = depths_of(scene.display)
  List.filled_by(size, i => {
    var pixel = 0
    for c, level in plain.pixel(x + i, y) { pixel = (pixel << depths[c]) + level }
    u32(pixel)
  })
}

fn whole(n: F64) -> Int { n.round().to_int() else panic("it's finite") }

fn Plain.new(scene: Scene) -> Plain {
  (origin, shape, length) = match scene.geometry {
    :linear(from, to) => {
      dx = whole(to.x * 256.0) - whole(from.x * 256.0)
      dy = whole(to.y * 256.0) - whole(from.y * 256.0)
      (from, Shape.linear(dx, dy), dx * dx + dy * dy)
    }
    :radial(center, radius) => (center, Shape.radial, whole(radius * 256.0))
    :sweep(center, from, to) => {
      (start, end) = (whole(from.ldexp(22)), whole(to.ldexp(22)))
      (center, Shape.sweep(start, start < end), (end - start).abs())
    }
  }

  (low, high) = if scene.spread is :pad { (-far, far) } else { (0, length) }
  var segments = List<Segment>(), start = low, from = shade(scene.stops[0], scene.display)
  for stop in scene.stops {
    end = Int((i128(whole(stop.at.ldexp(62).floor())) * length + (1 << 61)) >> 62)
    to = shade(stop, scene.display)
    if start < end { segments.push(Segment { start, end, from, to }) }
    (start, from) = (end, to)
  }

  if start < high { segments.push(Segment { start, end: high, from, to: from }) }
  if scene.spread is :reflect {
    for s in segments.reversed() {
      segments.push(Segment {
        start: 2 * length - s.end,
        end: 2 * length - s.start,
        from: s.to,
        to: s.from,
      })
    }
  }

  for c in 0..3 {
    var done = 0
    for band in bands_of(segments, c) {
      width = band.sum(s => s.end - s.start)
      rise = if height(band, c) > 1 { height(band, c) } else { 0 }  // 1 is only rounding.
      for edit s in segments[done..done + band.size] {
        s.band_slopes[c] = F64(rise) / F64(one_level) / F64(width)
      }

      done += band.size
    }
  }

  period: Int? = match scene.spread {
    :pad => none
    :repeat => length
    :reflect => 2 * length
  }

  Plain { x: whole(origin.x * 256.0), y: whole(origin.y * 256.0), shape, length, period, segments }
}

// Each takes segments until one would bring a hard edge, padding or a whole level of change.
fn bands_of(segments: [Segment], c: Int) -> List<List<Segment>> {
  var bands = List<List<Segment>>(), band = [segments[0]].list()
  for s in segments[1..] {
    has_edge = band[band.size - 1].to[c] != s.from[c]
    if has_edge or band[0].start == -far or s.end == far or height(band + [s], c) >= one_level {
      bands.push(replace(edit band, []))
    }

    band.push(s)
  }

  bands + [band]
}

fn height(band: [Segment], c: Int) -> Int {
  levels = band.flat_map(s => [s.from[c], s.to[c]].list()).sorted()
  levels[levels.size - 1] - levels[0]
}

fn depths_of(display: Display) -> [Int; 3] {
  match display {
    :rgb(red, green, blue) => [red, green, blue]
    :gray(depth) => [0, 0, depth]
  }
}

fn shade(stop: Stop, display: Display) -> [Int; 3] {
  var levels = opaque_shade(stop.color, display)
  for edit level in levels { level = level * stop.opacity / 255 }
  levels
}

fn opaque_shade(color: Int, display: Display) -> [Int; 3] {
  (red, green, blue) = (color / 65_536, color / 256 % 256, color % 256)
  match display {
    :rgb(r, g, b) => [level_of(red, r), level_of(green, g), level_of(blue, b)]
    :gray(depth) => {
      brightness = 299 * red + 587 * green + 114 * blue
      exact = brightness * ((1 << depth) - 1) * one_level / 255_000
      [0, 0, if brightness % 1000 == 0 { level_of(brightness / 1000, depth) } else { exact }]
    }
  }
}

fn level_of(value: Int, depth: Int) -> Int {
  top = (1 << depth) - 1
  nearest = (value * top + 127) / 255
  is_shown = value == (nearest * 255 + top / 2) / top or value == min(nearest * 256 / top, 255)
  if is_shown { nearest * one_level } else { value * top * one_level / 255 }
}

fn Plain.dx(self, x: Int) -> Int { 256 * x + 128 - @x }
fn Plain.dy(self, y: Int) -> Int { 256 * y + 128 - @y }

fn Plain.position(self, x: Int, y: Int) -> Int {
  (dx, dy) = (@dx(x), @dy(y))
  match @shape {
    :linear(axis_x, axis_y) => dx * axis_x + dy * axis_y
    :radial => (dx * dx + dy * dy).isqrt()
    :sweep(start, is_clockwise) => {
      (if is_clockwise { angle(dx, dy) - start } else { start - angle(dx, dy) }).floor_mod(turn)
    }
  }
}

fn arctangent(step: Int) -> Int { whole((F64(step) / 1024.0).atan().to_degrees().ldexp(22)) }

fn angle(x: Int, y: Int) -> Int {
  if x == 0 and y == 0 { return 0 }
  ratio = (min(x.abs(), y.abs()) << 30) / max(x.abs(), y.abs())
  (low, high) = (arctangent(ratio >> 20), arctangent((ratio >> 20) + 1))
  var swept = low + (high - low) * (ratio % (1 << 20)) / (1 << 20)
  if y.abs() > x.abs() { swept = turn / 4 - swept }
  if x < 0 { swept = turn / 2 - swept }
  if y < 0 { turn - max(swept, 1) } else { swept }
}

// The segment that holds a position, moved to where that repeat of it lies.
fn Plain.segment_at(self, position: Int) -> Segment {
  shift = if @period is some(period) { position - position.floor_mod(period) } else { 0 }
  found = @segments.first_where(s => position - shift < s.end) else panic("there are no gaps")
  Segment { ..found, start: found.start + shift, end: found.end + shift }
}

fn Segment.has(self, position: Int) -> Bool { @start <= position < @end }

fn Segment.level(self, c: Int, position: Int) -> Int {
  bits = (@end - @start).bit_width()
  reciprocal = (i128(1) << (31 + bits)) / (@end - @start)
  fraction = Int((reciprocal * (position - @start)) >> (bits + 1))
  @from[c] + (((@to[c] - @from[c]) * fraction) >> 30)
}

// In levels for each position.
fn Segment.slope(self, c: Int) -> F64 {
  F64((@to[c] - @from[c]).abs()) / F64(one_level) / F64(@end - @start)
}

fn squared(distance: F64) -> Int { (distance * distance).ceil().to_int_clamped(0, far) }

// The least squared distance from the origin at which a channel is dithered.
fn Plain.dither_from(self, segment: Segment, c: Int) -> Int {
  if segment.band_slopes[c] == 0.0 {
    moving = [0, 1, 2].filter(other => segment.band_slopes[other] > 0.0)
    return moving.map(other => @dither_from(segment, other)).min() else 0
  }

  band = 1.0 / segment.band_slopes[c]
  match @shape {
    :linear(_, _) => if band >= 512.0 * F64(@length).sqrt() { 0 } else { far }
    :radial => if band >= 512.0 { 0 } else { far }
    :sweep(_, _) => squared(512.0 / (band * tau / F64(turn)))
  }
}

// The least squared distance at which a cell of this width bends little enough to be stepped.
fn Plain.step_from(self, segment: Segment, width: Int) -> Int {
  steepest = max(segment.slope(0), max(segment.slope(1), segment.slope(2)))
  if steepest == 0.0 { return 0 }
  (factor, error) = (F64(256 * width).powi(3) / 124.0, 1.0 / 32.0 / steepest)
  match @shape {
    :linear(_, _) => 0
    :radial => squared((1.16 * factor / error).sqrt())
    :sweep(_, _) => squared((2.0 * factor / (error * tau / F64(turn))).cbrt())
  }
}

fn Plain.can_step(self, left: Int, width: Int, y: Int) -> Bool {
  (first, last) = (@position(left, y), @position(left + width, y))
  segment = @segment_at(first)
  (from, to, dy) = (@dx(left), @dx(left + width), @dy(y))
  if not segment.has(last) { return false }
  if @shape is :radial and from < 0 < to and not segment.has(dy.abs()) { return false }
  if @shape is :sweep(_, _) and (last - first).abs() >= turn / 2 { return false }

  twice_control = 4 * @position(left + width / 2, y) - first - last
  nearest = max(0, max(from, -to)).pow(2) + dy * dy
  farthest = max(-from, to).pow(2) + dy * dy
  2 * segment.start <= twice_control <= 2 * segment.end
    and nearest >= @step_from(segment, width)
    and not [0, 1, 2].any(c => nearest < @dither_from(segment, c) <= farthest)
}

// A pixel lies on the parabola of the widest cell around it that can be stepped, if there is one.
fn Plain.pixel(self, x: Int, y: Int) -> List<Int> {
  width = [128, 64, 32, 16, 8].first_where(wide => @can_step(x - x.floor_mod(wide), wide, y)) else 0
  i = if width == 0 { 0 } else { x.floor_mod(width) }
  places = [0, width / 2, width].map(along => @position(x - i + along, y))
  segment = @segment_at(places[0])
  reach = @dx(x).pow(2) + @dy(y).pow(2)
  List.filled_by(3, c => {
    levels = places.map(place => segment.level(c, place))
    (first, halfway, last) = (levels[0], levels[1], levels[2])
    slope = rounded(4 * halfway - 3 * first - last, max(width, 1))
    bend = rounded(2 * (first - 2 * halfway + last), max(width * width, 1))
    added = if reach >= @dither_from(segment, c) { bayer(x, y) } else { one_level / 2 }
    (first + slope * i + bend * i * i + added) / one_level
  })
}

fn rounded(n: Int, divisor: Int) -> Int { (n + divisor / 2).floor_div(divisor) }

fn bayer(x: Int, y: Int) -> Int {
  var rank = 0
  for bit in 0..3 {
    rank = 4 * rank + [[0, 2], [3, 1]][(y >> bit) & 1][(x >> bit) & 1]
  }

  (2 * rank + 1) * one_level / 128
}
