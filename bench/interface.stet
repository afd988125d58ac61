// Times the frames of an animated user interface, on a 16-bit display and on a 32-bit one.

import gradient { Display, Geometry, Painter, Point, Spread, Stop }
import random { Rng }

const width = 1920
const height = 1080

// What the two frame buffers hold.
trait Pixel: Plain {
  paint(painter: Painter, x: Int, y: Int, edit run: [Self]) uses nothing
}

u16 is Pixel {
  fn paint(painter: Painter, x: Int, y: Int, edit run: [u16]) { painter.fill(x, y, edit run) }
}

u32 is Pixel {
  fn paint(painter: Painter, x: Int, y: Int, edit run: [u32]) { painter.fill(x, y, edit run) }
}

type Part = background | buttons | stripes | knobs | gauges | lettering | scale

data Area { left: Int, top: Int, width: Int, height: Int }

const screen = Area { left: 0, top: 0, width, height }

fn Area.point(self, across: F64, down: F64) -> Point {
  Point { x: F64(@left) + across * F64(@width), y: F64(@top) + down * F64(@height) }
}

// Vertical, horizontal and slanted gradients take turns.
fn Area.axis(self, turn: Int) -> Geometry {
  :linear(@point(0.0, 0.0), @point(F64(Int(turn % 3 != 0)), F64(Int(turn % 3 != 1))))
}

fn between(edit rng: Rng, least: Int, most: Int) -> Int { least + rng.below(most - least + 1) }

fn any_area(edit rng: Rng, wide: Int, high: Int) -> Area {
  (left, top) = (rng.below(width - wide + 1), rng.below(height - high + 1))
  Area { left, top, width: wide, height: high }
}

fn any_widget(edit rng: Rng) -> Area {
  (wide, high) = (between(edit rng, 24, 400), between(edit rng, 24, 120))
  any_area(edit rng, wide, high)
}

// One in six of the inner stops makes a hard edge with the one before.
fn any_stops(edit rng: Rng, most: Int) -> List<Stop> {
  count = between(edit rng, 2, most)
  var stops = List<Stop>(), at = 0.0
  for i in 0..count {
    if i == count - 1 {
      at = 1.0
    } else if i > 0 and (i == 1 or rng.below(6) != 0) {
      at = (F64(i) + 0.8 * (rng.float() - 0.5)) / F64(count - 1)
    }

    stops.push(Stop { at, color: rng.below(1 << 24) })
  }

  stops
}

fn fill_run<P: Pixel>(painter: Painter, x: Int, y: Int, size: Int, edit frame: [P]) {
  P.paint(painter, x, y, edit frame[y * width + x..y * width + x + size])
}

fn fill_area<P: Pixel>(painter: Painter, area: Area, edit frame: [P]) {
  for y in area.top..area.top + area.height {
    fill_run(painter, area.left, y, area.width, edit frame)
  }
}

fn paint_background<P: Pixel>(number: Int, display: Display, edit rng: Rng, edit frame: [P]) {
  center = screen.point(0.3 + 0.4 * rng.float(), 0.3 + 0.4 * rng.float())
  shape: Geometry = match number % 4 {
    0 => screen.axis(0)
    1 => screen.axis(2)
    2 => :radial(center, 1100.0)
    else => :sweep(center, F64(number), F64(number) + 360.0)
  }

  fill_area(Painter(any_stops(edit rng, 5), shape, display), screen, edit frame)
}

fn paint_buttons<P: Pixel>(display: Display, edit rng: Rng, edit frame: [P]) {
  for i in 0..160 {
    area = any_widget(edit rng)
    fill_area(Painter(any_stops(edit rng, 8), area.axis(i), display), area, edit frame)
  }
}

fn paint_stripes<P: Pixel>(display: Display, edit rng: Rng, edit frame: [P]) {
  for i in 0..40 {
    area = any_widget(edit rng)
    (from, period) = (area.point(rng.float(), 0.0), F64(between(edit rng, 8, 40)))
    (across, down) = [(0.0, 1.0), (1.0, 0.0), (0.8, 0.6)][i % 3]
    to = Point { x: from.x + period * across, y: from.y + period * down }
    spread: Spread = if i % 2 == 0 { :repeat } else { :reflect }
    fill_area(Painter(any_stops(edit rng, 8), :linear(from, to), display, spread), area, edit frame)
  }
}

// A knob is square, and a glow has any widget's size.
fn paint_knobs<P: Pixel>(display: Display, edit rng: Rng, edit frame: [P]) {
  for i in 0..60 {
    side = between(edit rng, 24, 120)
    area = if i % 2 == 0 { any_area(edit rng, side, side) } else { any_widget(edit rng) }
    shape: Geometry = :radial(area.point(0.5, 0.5), F64(max(area.width, area.height)) / 2.0)
    fill_area(Painter(any_stops(edit rng, 8), shape, display), area, edit frame)
  }
}

fn paint_gauges<P: Pixel>(display: Display, edit rng: Rng, edit frame: [P]) {
  for i in 0..40 {
    outer = between(edit rng, 12, 60)
    inner = outer - between(edit rng, 4, min(outer - 4, 20))
    area = any_area(edit rng, 2 * outer, 2 * outer)
    from = 360.0 * rng.float()
    shape: Geometry = :sweep(area.point(0.5, 0.5), from, from + [270.0, 360.0][i % 2])
    painter = Painter(any_stops(edit rng, 8), shape, display)
    for dy in -outer..outer {
      (middle, y) = (area.left + outer, area.top + outer + dy)
      far = max((outer * outer - dy * dy).isqrt(), 4)
      near = min(max(inner * inner - dy * dy, 0).isqrt(), far - 4)
      size = min(far - near, 40)
      fill_run(painter, middle - far, y, size, edit frame)
      fill_run(painter, middle + far - size, y, size, edit frame)
    }
  }
}

data Stroke { x: u16, y: u16, size: u8 }

// Row after row of short runs, with gaps between them.
fn lay_out_lettering(edit rng: Rng) -> List<Stroke> {
  var strokes = List<Stroke>(), x = 0, y = 0
  while strokes.size < 50_000 {
    size = between(edit rng, 1, 12)
    if x + size > 1600 { (x, y) = (rng.below(8), y + 1) }
    strokes.push(Stroke { x: u16(x), y: u16(y), size: u8(size) })
    x += size + between(edit rng, 2, 14)
  }

  strokes
}

fn paint_lettering<P: Pixel>(
  number: Int,
  strokes: [Stroke],
  display: Display,
  edit rng: Rng,
  edit frame: [P],
) {
  area = any_area(edit rng, 1600, Int(strokes[strokes.size - 1].y) + 1)
  shape = if number % 5 == 4 { :radial(area.point(0.5, 0.5), 800.0) } else { area.axis(number) }
  painter = Painter(any_stops(edit rng, 5), shape, display)
  for stroke in strokes {
    fill_run(painter, area.left + stroke.x, area.top + stroke.y, stroke.size, edit frame)
  }
}

fn paint_scale<P: Pixel>(number: Int, display: Display, edit rng: Rng, edit frame: [P]) {
  area = any_area(edit rng, 512, 256)
  stops = List.filled_by(256, i => {
    Stop { at: F64(i) / 255.0, color: (i << 16) | (((i * i / 97 + number) % 256) << 8) | (255 - i) }
  })

  fill_area(Painter(stops, area.axis(1), display), area, edit frame)
}

fn animate<P: Pixel>(name: Str, display: Display, blank: P, frames: Int, bits_of: fn(P) -> u64) {
  var rng = random.new(1), frame = List.filled(width * height, blank)
  var times = List.filled(Part.all.size, 0s), checksum = u64(0)
  strokes = lay_out_lettering(edit rng)
  for number in 0..frames {
    for part in Part.all {
      start = Clock.monotonic()
      match part {
        :background => paint_background(number, display, edit rng, edit frame)
        :buttons => paint_buttons(display, edit rng, edit frame)
        :stripes => paint_stripes(display, edit rng, edit frame)
        :knobs => paint_knobs(display, edit rng, edit frame)
        :gauges => paint_gauges(display, edit rng, edit frame)
        :lettering => paint_lettering(number, strokes, display, edit rng, edit frame)
        :scale => paint_scale(number, display, edit rng, edit frame)
      }

      times[Int(part)] += Clock.monotonic() - start
    }

    // Every kind of background and lettering gets its turn in the checksum.
    if number % 19 == 0 {
      for pixel in frame { checksum = checksum *% 1_000_003 +% bits_of(pixel) }
    }
  }

  per_frame = times.map(time => time.float_seconds() * 1000.0 / F64(frames))
  parts = Part.all.map(part => "{part.name} {per_frame[Int(part)].to_fixed(2)}").join(", ")
  Console.print("{name}: {per_frame.sum().to_fixed(2)} ms a frame ({parts})")
  Console.print("{name}: checksum {checksum.hex(16)}")
}

fn main() {
  frames = Env.args().first().map(count => count.to_int() else panic("give a count")) else 600
  animate("RGB565", :rgb(5, 6, 5), u16(0), frames, pixel => u64(pixel))
  animate("RGB888", :rgb(8, 8, 8), u32(0), frames, pixel => u64(pixel))
}
