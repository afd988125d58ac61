// Fills runs of pixels with linear, radial and sweeping gradients, or blends those over them, and
// dithers where bands would show.

pub module

must not panic

import ./angle { Offset }
import ./blend { Coverage }
import ./blended { blend_shows_levels, blended_at }
import ./curved
import ./display
import ./gauge { Gauge, has_exact_ratios }
import ./geometry
import ./judge { Judge }
import ./lanes { lane_count }
import ./linear { Slant }
import ./packed { Packing, is_packable }
import ./pixel { is_painted, pixel_at }
import ./ramp
import ./span
import ./strip { Outline, Strip }
import ./stripes { Stripes }

pub type Color = display.Color
pub type Opacity = display.Opacity
pub type Depth = display.Depth
pub type Display = display.Display
pub type Stop = ramp.Stop
pub type Spread = ramp.Spread
pub type Point = geometry.Point
pub type Geometry = geometry.Geometry
pub type Coordinate = geometry.Coordinate
pub type PixelOrder = packed.PixelOrder
pub type BadStops = ramp.BadStops
pub type BadGeometry = geometry.BadGeometry

pub const max_coordinate = geometry.max_coordinate

// One gradient, prepared for one display. Painting doesn't change it, so runs can come in any
// order.
pub type Painter { plan: span.Plan, method: Method, judge: Judge, is_opaque: Bool }
  claim @method.suits(@plan), @judge.suits(@plan)

// The quickest way to paint a gradient. They all give the pixels that `general` does.
type Method =
  | general
  | vertical(Offset)
  | horizontal(Strip)
  | slanted(Slant)
  | striped(Box<Stripes>)
  | curved(Box<Gauge>)

spec fn Method.suits(self, plan: span.Plan) -> Bool {
  match self {
    :vertical(axis_y) => plan.field.shape == :linear(0, axis_y)
    :slanted(slant) => slant.suits(plan)
    :striped(stripes) => stripes.suits(plan)
    :horizontal(strip) => strip.suits(plan)
    :curved(gauge) => gauge.suits(plan) and plan.field.shape is not :linear(_, _)
    :general => true
  }
}

fn method_for(plan: span.Plan) -> Method {
  claim result.suits(plan)

  :linear(axis_x, axis_y) = plan.field.shape else {
    return if Gauge.of(plan) is some(gauge) { :curved(Box.of(gauge)) } else { :general }
  }

  if axis_x == 0 { return :vertical(axis_y) }
  method: Method = if Stripes.of(plan, axis_x, axis_y) is some(stripes) {
    :striped(Box.of(stripes))
  } else {
    :slanted(Slant(plan, axis_x, axis_y))
  }

  if axis_y != 0 { return method }
  outline = Outline.of(plan, axis_x) else return method
  :horizontal(method.paint_strip(plan, outline))
}

fn Method.paint_strip(self, plan: span.Plan, outline: Outline) -> Strip {
  proved require @suits(plan), has_exact_ratios(plan), outline.suits(plan)
  claim result.suits(plan)

  (left, width) = (outline.left(), outline.width)
  var pixels = List.filled(8 * width, u32(0))
  for y in 0..8 {
    @paint(plan, left, y, edit pixels[y * width..(y + 1) * width])
  }

  Strip { outline, pixels }
}

inline fn Method.paint<P: span.Pixel>(
  self,
  plan: span.Plan,
  x: Coordinate,
  y: Coordinate,
  edit run: [P],
) {
  require x + run.size <= max_coordinate + 1
  proved require @suits(plan)
  claim if has_exact_ratios(plan) { is_painted(plan, x, y, run) }

  match self {
    :general => plan.paint(x, y, edit run)
    :vertical(axis_y) => linear.paint_vertical(plan, axis_y, x, y, edit run)
    :horizontal(strip) => strip.paint(plan, x, y, edit run)
    :slanted(slant) if run.size <= lane_count => slant.paint_short(plan, x, y, edit run)
    :slanted(slant) => slant.paint(plan, x, y, edit run)
    :striped(stripes) => stripes.paint(plan, x, y, edit run)
    :curved(gauge) => curved.paint(gauge, plan, x, y, edit run)
  }
}

// The stops have to be in order. Two at one position make a hard edge.
pub fn Painter.new(
  stops: [Stop],
  shape: Geometry,
  target: Display,
  spread: Spread = :pad,
) -> Painter fails BadStops | BadGeometry {
  claim if succeeds {
    geometry.Field(shape) returns field and result.field() == field
  }

  claim if succeeds { result.field().follows(shape) }
  claim if succeeds { result.prepared().is_for(stops, target, spread) }
  claim if succeeds {
    result.has_opaque_stops() == stops.all(stop => stop.opacity == 255)
  }

  claim if ramp.are_in_order(stops) and geometry.Field(shape) returns _ { succeeds }
  claim if ramp.are_in_order(stops) and geometry.is_paintable(shape) { succeeds }
  claim never panics
  claim terminates

  field = geometry.Field(shape)
  plan = span.Plan(field, ramp.Ramp(stops, field.length, spread, target), target)
  method = method_for(plan)
  judge = Judge(plan)
  Painter { plan, method, judge, is_opaque: stops.all(stop => stop.opacity == 255) }
}

// What the claims say of a painter.
internal spec fn Painter.prepared(self) -> span.Plan { @plan }
internal spec fn Painter.field(self) -> geometry.Field { @plan.field }
internal spec fn Painter.has_exact_ratios(self) -> Bool { has_exact_ratios(@plan) }
internal spec fn Painter.judging(self) -> Judge { @judge }
internal spec fn Painter.has_opaque_stops(self) -> Bool { @is_opaque }

// What a blend makes of a pixel.
internal spec fn Painter.over<P: span.Pixel>(
  self,
  x: Int,
  y: Coordinate,
  pixel: P,
  coverage: u8,
) -> P {
  P.from_bits(
    if @is_opaque and coverage == 255 {
      @plan.layout.spare_bits(pixel.to_bits()) | pixel_at(@plan, x, y)
    } else {
      blended_at(@judge, @plan, x, y, pixel.to_bits(), coverage)
    }
  )
}

// How many bits of each pixel are used.
pub fn Painter.pixel_bits(self) -> Int { @plan.layout.bits }

// Fills `run` with the pixels of row y, from column x onward. Its items may be u8, u16 or u32, and
// have to be wide enough for the display. Translucent stops are shown as over black.
pub fn Painter.fill<P: span.Pixel>(self, x: Coordinate, y: Coordinate, edit run: [P]) {
  require @pixel_bits() <= P.bits
  require x + run.size <= max_coordinate + 1
  claim if has_exact_ratios(@plan) { is_painted(@plan, x, y, run) }
  claim never panics
  claim terminates
  claim never allocates

  @method.paint(@plan, x, y, edit run)
}

// Blends the gradient over the pixels that `run` holds, which are as for `fill`. Coverage goes from
// 0 to 255, and weakens it as opacity does. Bits that the display doesn't use are kept.
pub fn Painter.blend<P: span.Pixel>(
  self,
  x: Coordinate,
  y: Coordinate,
  edit run: [P],
  coverage: u8 = 255,
) {
  require @pixel_bits() <= P.bits
  require x + run.size <= max_coordinate + 1
  claim if has_exact_ratios(@plan) {
    every k in 0..run.size { identical(run[k], @over(x + k, y, (old run)[k], coverage)) }
  }

  claim never panics
  claim terminates
  claim never allocates

  @blend_by(x, y, :even(coverage), edit run)
}

// The same, with a coverage for each pixel.
pub fn Painter.blend_masked<P: span.Pixel>(
  self,
  x: Coordinate,
  y: Coordinate,
  edit run: [P],
  mask: [u8],
) {
  require @pixel_bits() <= P.bits
  require x + run.size <= max_coordinate + 1
  require mask.size == run.size
  claim if has_exact_ratios(@plan) {
    every k in 0..run.size { identical(run[k], @over(x + k, y, (old run)[k], mask[k])) }
  }

  claim never panics
  claim terminates
  claim never allocates

  @blend_by(x, y, :masked(mask), edit run)
}

// An opaque gradient is filled this many pixels at a time, and then copied over the run.
const piece_size = 256

// A fill's parabolas stray a little from the levels that a blend measures. So where nothing of the
// old pixel is left, an opaque gradient takes the fill's own.
inline fn Painter.blend_by<P: span.Pixel>(
  self,
  x: Coordinate,
  y: Coordinate,
  coverage: Coverage,
  edit run: [P],
) {
  proved require @pixel_bits() <= P.bits,
    x + run.size <= max_coordinate + 1,
    coverage.suits(run.size)
  claim if has_exact_ratios(@plan) {
    every k in 0..run.size {
      identical(run[k], @over(x + k, y, (old run)[k], coverage.at(k)))
    }
  }

  claim never panics
  claim terminates

  if not (@is_opaque and coverage is :even(255)) {
    blend.paint(@judge, @plan, x, y, coverage, edit run)
  }

  if not @is_opaque or coverage is :even(0..=254) { return }
  spec mixed = run
  var filled = [u32(0); piece_size], done: Size = 0
  while done < run.size {
    invariant done <= run.size, blend.is_unchanged(mixed, run, done)
    invariant if has_exact_ratios(@plan) {
      every k in 0..done {
        identical(run[k], @over(x + k, y, (old run)[k], coverage.at(k)))
      }
    }

    decreases run.size - done

    end = min(done + piece_size, run.size)
    @fill(x + done, y, edit filled[..end - done])
    blend.cover(@plan.layout, filled[..end - done], coverage.part(done, end), edit run[done..end])
    prove every k in done..end {
      not has_exact_ratios(@plan)
        or identical(run[k], @over(x + k, y, (old run)[k], coverage.at(k)))
    } by {
      before = (old run)[k].to_bits()
      blend_shows_levels(@judge, @plan, x + k, y, before, coverage.at(k))
      @plan.layout.stays_narrow(
        before,
        blended_at(@judge, @plan, x + k, y, before, coverage.at(k)),
        P.bits,
      )
      if has_exact_ratios(@plan) {
        prove filled[k - done] == pixel_at(@plan, x + k, y)
        prove @plan.layout.spare_bits(mixed[k].to_bits()) == @plan.layout.spare_bits(before)
        prove identical(
          run[k],
          blend.covered(@plan.layout, filled[k - done], coverage.at(k), mixed[k]),
        )
      }
    }

    done = end
  }
}

// A packed run is painted this many pixels at a time, with a byte for each.
const packed_piece_size = 1024

// Fills `count` pixels of row y, from column x onward, on a display that keeps 8, 4 or 2 of them in
// each byte. `bytes` starts with the one that holds column x. No other pixel in them is changed.
pub fn Painter.fill_packed(
  self,
  x: Coordinate,
  y: Coordinate,
  count: Size,
  edit bytes: [u8],
  order: PixelOrder = :highest_first,
) {
  require is_packable(@pixel_bits())
  require x + count <= max_coordinate + 1
  require @packing(order).fits(@packing(order).slot_of(x), count, bytes.size)
  claim @is_packed_fill(x, y, count, order, old bytes, bytes)
  claim never panics
  claim terminates
  claim never allocates

  packing = @packing(order)
  var pixels = [u8(0); packed_piece_size], done: Size = 0
  while done < count {
    invariant done <= count, @is_packed_fill(x, y, done, order, old bytes, bytes)
    decreases count - done

    end = min(done + packed_piece_size, count)
    edit piece = pixels[..end - done]
    @fill(x + done, y, edit piece)
    packing.write(piece, packing.slot_of(x) + done, edit bytes)
    done = end
  }
}

// Blends the gradient over packed pixels, which are as for `fill_packed`.
pub fn Painter.blend_packed(
  self,
  x: Coordinate,
  y: Coordinate,
  count: Size,
  edit bytes: [u8],
  coverage: u8 = 255,
  order: PixelOrder = :highest_first,
) {
  require is_packable(@pixel_bits())
  require x + count <= max_coordinate + 1
  require @packing(order).fits(@packing(order).slot_of(x), count, bytes.size)
  claim @is_packed_blend(x, y, count, :even(coverage), order, old bytes, bytes)
  claim never panics
  claim terminates
  claim never allocates

  @blend_packed_by(x, y, count, :even(coverage), order, edit bytes)
}

// The same, with a coverage for each pixel.
pub fn Painter.blend_packed_masked(
  self,
  x: Coordinate,
  y: Coordinate,
  count: Size,
  edit bytes: [u8],
  mask: [u8],
  order: PixelOrder = :highest_first,
) {
  require is_packable(@pixel_bits())
  require x + count <= max_coordinate + 1
  require @packing(order).fits(@packing(order).slot_of(x), count, bytes.size)
  require mask.size == count
  claim @is_packed_blend(x, y, count, :masked(mask), order, old bytes, bytes)
  claim never panics
  claim terminates
  claim never allocates

  @blend_packed_by(x, y, count, :masked(mask), order, edit bytes)
}

fn Painter.blend_packed_by(
  self,
  x: Coordinate,
  y: Coordinate,
  count: Size,
  coverage: Coverage,
  order: PixelOrder,
  edit bytes: [u8],
) {
  proved require is_packable(@pixel_bits()), x + count <= max_coordinate + 1, coverage.suits(count)
  proved require @packing(order).fits(@packing(order).slot_of(x), count, bytes.size)
  claim @is_packed_blend(x, y, count, coverage, order, old bytes, bytes)
  claim never panics
  claim terminates

  packing = @packing(order)
  var pixels = [u8(0); packed_piece_size], done: Size = 0
  while done < count {
    invariant done <= count, @is_packed_blend(x, y, done, coverage, order, old bytes, bytes)
    decreases count - done

    end = min(done + packed_piece_size, count)
    edit piece = pixels[..end - done]
    packing.read(bytes, packing.slot_of(x) + done, edit piece)
    @blend_by(x + done, y, coverage.part(done, end), edit piece)
    packing.write(piece, packing.slot_of(x) + done, edit bytes)
    done = end
  }
}

inline fn Painter.packing(self, order: PixelOrder) -> Packing {
  require is_packable(@pixel_bits())

  Packing { bits: @pixel_bits(), order }
}

// Whether a packed run's first pixels are filled, and nothing else has changed.
internal spec fn Painter.is_packed_fill(
  self,
  x: Coordinate,
  y: Coordinate,
  count: Size,
  order: PixelOrder,
  before: [u8],
  bytes: [u8],
) -> Bool {
  require is_packable(@pixel_bits())

  (packing, first) = (@packing(order), @packing(order).slot_of(x))
  packing.keeps_rest(before, bytes, first, first + count)
    and (not has_exact_ratios(@plan) or every k in 0..count {
      packing.pixel(bytes, first + k) == packing.narrowed(u8.wrap(pixel_at(@plan, x + k, y)))
    })
}

// The same for a blend.
internal spec fn Painter.is_packed_blend(
  self,
  x: Coordinate,
  y: Coordinate,
  count: Size,
  coverage: Coverage,
  order: PixelOrder,
  before: [u8],
  bytes: [u8],
) -> Bool {
  require is_packable(@pixel_bits()), if coverage is :masked(mask) { count <= mask.size }

  (packing, first) = (@packing(order), @packing(order).slot_of(x))
  packing.keeps_rest(before, bytes, first, first + count)
    and (not has_exact_ratios(@plan) or every k in 0..count {
      packing.pixel(bytes, first + k)
        == packing.narrowed(@over(x + k, y, packing.pixel(before, first + k), coverage.at(k)))
    })
}
