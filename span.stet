// The general painter, which paints a run of any gradient. The quicker ones give the same pixels,
// and hand it whatever they can't do.
//
// A row is cut into cells. In most, only the ends and the middle are measured, and the pixels are
// stepped along a parabola through those. A cell that can't be stepped, because it holds a stop or
// bends too much, is halved, and the narrowest are painted a pixel at a time.
//
// The cuts depend only on the row, and stepping is exact, so no pixel depends on where a run
// starts.

part proofs/span

import ./band { band_slopes, dither_reaches }
import ./cell { Cell, Parabola, Scale, narrowest, widest }
import ./display { Channel, Display, Layout, layout_of, level_bits }
import ./dither { eight_thresholds, threshold, threshold_at }
import ./geometry { Coordinate, Field, Reach, max_coordinate, unreachable }
import ./lanes { Packer }
import ./pixel {
  cell_is_uniform, index_at, is_chosen, is_dithered_at, is_painted, is_widest_from, left_of,
  measured_at, none_wider, none_wider_in_cell, none_wider_in_next, parabola_of, pieces_join,
  pixel_at, steps, sum_at, sum_is_measured, sum_is_stepped,
}
import ./ramp { Position, Ramp, Segment, Spread, Stop, Stretch }

type PixelBits = Int where 8 <= it <= 32

// A type that a frame buffer keeps its pixels in.
pub trait Pixel: Plain {
  const bits: PixelBits

  from_bits(packed: u32) -> Self uses nothing
    claim packed >= 1 << Self.bits or result.to_bits() == packed
    claim never panics
    claim terminates

  to_bits(self) -> u32 uses nothing
    claim result < 1 << Self.bits
    claim never panics
    claim terminates
}

u8 is Pixel {
  bits = 8
  fn from_bits(packed: u32) -> u8 { u8.wrap(packed) }
  fn to_bits(self) -> u32 { self }
}

u16 is Pixel {
  bits = 16
  fn from_bits(packed: u32) -> u16 { u16.wrap(packed) }
  fn to_bits(self) -> u32 { self }
}

u32 is Pixel {
  bits = 32
  fn from_bits(packed: u32) -> u32 { packed }
  fn to_bits(self) -> u32 { self }
}

// How far a parabola may stray from the true color, in the display's levels.
const tolerance = 1.0 / 32.0

// How to paint one of the ramp's segments.
pub data Style {
  dither_from: [Reach; 3],         // For each channel.
  step_from: [Reach; widest + 1],  // For each scale of cell.
}

// Only a sweep's dither starts partway out, and a straight line never bends too much.
pub spec fn Style.suits(self, field: Field) -> Bool {
  (field.shape is :sweep(_, _)
      or every c in 0..3 { @dither_from[c] == 0 or @dither_from[c] == unreachable })
    and (field.shape is not :linear(_, _) or every scale in 0..=widest { @step_from[scale] == 0 })
}

fn Style.new(segment: Segment, band_slope: [F64; 3], field: Field) -> Style {
  claim result.suits(field)

  steepest = max(segment.slope(0), max(segment.slope(1), segment.slope(2)))
  var step_from: [Reach; widest + 1] = [0; widest + 1]
  if steepest > 0.0 and field.shape is not :linear(_, _) {
    for scale in narrowest..=widest {
      step_from[scale] = field.smooth_from(1 << scale, tolerance / steepest)
    }
  }

  Style { dither_from: dither_reaches(band_slope, field), step_from }
}

// All that painting needs to know, worked out beforehand.
pub type Plan {
  pub readonly field: Field,
  pub readonly ramp: Ramp,
  pub readonly styles: List<Style>,
  pub readonly layout: Layout,
  pub readonly packer: Packer,
}
  claim @styles.size == @ramp.segments.size
  claim every i in 0..@styles.size { @styles[i].suits(@field) }
  claim @ramp.fits(@layout, @field.length), @packer == Packer(@layout)

pub spec fn Plan.is_for(self, stops: [Stop], display: Display, spread: Spread) -> Bool {
  @ramp.follows(stops, @field.length, spread, display) and @layout == layout_of(display)
}

pub fn Plan.new(field: Field, take ramp: Ramp, display: Display) -> Plan {
  proved require ramp.fits(layout_of(display), field.length)
  claim result.field == field, identical(result.ramp, ramp), result.layout == layout_of(display)
  claim never panics

  slopes = band_slopes(ramp.segments)
  styles = List.filled_by(slopes.size, i => Style(ramp.segments[i], slopes[i], field))
  layout = layout_of(display)
  Plan { field, ramp, styles, layout, packer: Packer(layout) }
}

pub simd fn Plan.paint<P: Pixel>(self, x: Coordinate, y: Coordinate, edit run: [P]) {
  require x + run.size <= max_coordinate + 1
  claim is_painted(self, x, y, run)
  claim never panics
  claim terminates

  end = x + run.size
  start = x & -(1 << widest)
  proof unfold none_wider(self, start, widest, y)
  var cell = @cell_at(start, @field.position(start, y), y)
  var stretch = @ramp.locate(cell.first), at = x
  while at < end {
    invariant x <= at <= end, is_painted(self, x, y, run[..at - x])
    invariant @field.has_cell(cell, y), @ramp.is_stretch(stretch)
    invariant left_of(cell.left, cell.scale) == cell.left,
      none_wider(self, cell.left, cell.scale, y)
    invariant cell.left <= at <= cell.left + (1 << cell.scale)
    decreases (end - at, if at == cell.left + (1 << cell.scale) { widest + 1 } else { cell.scale })

    if at == cell.right() {
      spec before = cell
      prove at % 8 == 0 by { cases cell.scale }
      cell = @cell_at(at, cell.last, y)
      proof none_wider_in_next(self, before.left, before.scale, cell.scale, y)
    }

    stretch = @ramp.locate_near(stretch, cell.first)
    middle = @field.position(cell.middle(), y)
    stop = min(cell.right(), end)
    if @can_step(cell, middle, stretch, y) {
      @step(cell, middle, stretch, at, y, edit run[at - x..stop - x])
    } else if cell.scale > narrowest {
      spec whole_cell = cell
      cell = cell.half_with(at, middle)
      prove left_of(cell.left, cell.scale) == cell.left by { cases whole_cell.scale }
      proof none_wider_in_cell(self, whole_cell.left, whole_cell.scale, cell.left, y)
      continue
    } else {
      prove every column in at..stop { none_wider(self, column, narrowest - 1, y) } by {
        none_wider_in_cell(self, cell.left, cell.scale, column, y)
      }

      @paint_each(edit stretch, at, y, edit run[at - x..stop - x])
    }

    proof pieces_join(self, x, y, run, at - x, stop - x)
    at = stop
  }
}

// The widest cell that starts at a column, whose position is known.
inline fn Plan.cell_at(self, left: Int, first: Position, y: Coordinate) -> Cell {
  proved require -max_coordinate - 128 <= left <= max_coordinate, left % 8 == 0
  claim result.left == left, result.first == first, is_widest_from(left, result.scale)
  claim result.last == @field.position_at(left + (1 << result.scale), y)
  claim never panics

  scale: Scale = (left | (1 << widest)).trailing_zeros()
  Cell { left, scale, first, last: @field.position(left + (1 << scale), y) }
}

// Whether these are the cell's own measurements, and the stretch that holds its first position.
pub spec fn Plan.has_measured(
  self,
  cell: Cell,
  middle: Int,
  stretch: Stretch,
  y: Coordinate,
) -> Bool {
  @field.has_cell(cell, y)
    and middle == @field.position_at(cell.left + (1 << (cell.scale - 1)), y)
    and @ramp.is_stretch(stretch)
    and stretch.has(cell.first)
}

pub inline fn Plan.can_step(
  self,
  cell: Cell,
  middle: Position,
  stretch: Stretch,
  y: Coordinate,
) -> Bool {
  proved require @has_measured(cell, middle, stretch, y)
  claim result == steps(self, cell.left, cell.scale, y)
  claim never panics

  proof @ramp.lies_in(stretch.start, stretch.index, cell.first)
  if not stretch.has(cell.last) or not @field.stays_in(stretch, cell, y) { return false }

  // A parabola stays between its ends and its control point, so then it can't overshoot a stop.
  twice_control = 4 * middle - cell.first - cell.last
  if not (2 * stretch.start <= twice_control <= 2 * stretch.end) { return false }

  style = @styles[stretch.index]
  (nearest, farthest) = @field.reaches(cell.left, cell.right(), y)
  nearest >= style.step_from[cell.scale]
    and not style.dither_from.any(reach => nearest < reach <= farthest)
}

// Paints part of a cell, from column x onward, 8 pixels at a time.
inline fn Plan.step<P: Pixel>(
  self,
  cell: Cell,
  middle: Position,
  stretch: Stretch,
  x: Coordinate,
  y: Coordinate,
  edit run: [P],
) {
  proved require @has_measured(cell, middle, stretch, y), is_chosen(self, cell.left, cell.scale, y)
  proved require cell.left <= x,
    x + run.size <= min(cell.left + (1 << cell.scale), max_coordinate + 1)
  claim is_painted(self, x, y, run)
  claim never panics
  claim terminates

  proof @points_lie_in(cell, middle, stretch, y)
  proof cell_is_uniform(self, cell.left, cell.scale, x, y)
  segment = @ramp.segments[stretch.index]
  (first, last) =
    (segment.fraction(cell.first - stretch.start), segment.fraction(cell.last - stretch.start))
  halfway = segment.fraction(middle - stretch.start)
  reach = @field.reach(x, y)

  // The sums wrap, since a difference may be negative, and so may a lane beyond the run's end.
  var levels = [[u32(0); 8]; 3], differences = [[u32(0); 8]; 3], second_differences = [u32(0); 3]
  for c in 0..3 {
    invariant every b in 0..c {
      @has_stepped(cell, x, y, b, 0, levels[b], differences[b], second_differences[b])
    }

    curve = Parabola(
      segment.level(c, first),
      segment.level(c, halfway),
      segment.level(c, last),
      cell.scale,
    )
    prove curve == parabola_of(self, cell.left, cell.scale, y, c) by {
      unfold parabola_of(self, cell.left, cell.scale, y, c)
    }

    added = eight_thresholds(:fill, x, y, reach >= @styles[stretch.index].dither_from[c])
    for k in 0..8 {
      invariant every j in 0..k {
        levels[c][j] == curve.value(x + j - cell.left) +% added[j]
          and differences[c][j] == curve.gain(x + j - cell.left, 8)
      }

      i = u32.wrap(x - cell.left) +% u32.wrap(k)
      levels[c][k] = curve.at(i) +% added[k]
      differences[c][k] = curve.difference(i)
    }

    second_differences[c] = curve.second_difference()
    prove @has_stepped(cell, x, y, c, 0, levels[c], differences[c], second_differences[c])
  }

  layout = @layout
  var done: Size = 0
  loop {
    invariant done <= run.size, done % 8 == 0, is_painted(self, x, y, run[..done])
    invariant every c in 0..3 {
      @has_stepped(cell, x, y, c, done, levels[c], differences[c], second_differences[c])
    }

    decreases run.size - done

    packed = pack_eight(levels, layout)
    prove every k in 0..min(8, run.size - done) {
      packed[k] == pixel_at(self, x + done + k, y)
    } by {
      sum_is_stepped(self, cell.left, cell.scale, x + done + k, y, 0)
      sum_is_stepped(self, cell.left, cell.scale, x + done + k, y, 1)
      sum_is_stepped(self, cell.left, cell.scale, x + done + k, y, 2)
    }

    if done + 8 > run.size {
      for k, edit pixel in run[done..] { pixel = P.from_bits(packed[k]) }
      return
    }

    for k in 0..8 { run[done + k] = P.from_bits(packed[k]) }
    spec (levels_before, differences_before) = (levels, differences)
    for c in 0..3 {
      invariant every b in c..3 {
        levels[b] == levels_before[b] and differences[b] == differences_before[b]
      }

      invariant every b in 0..c {
        @has_stepped(cell, x, y, b, done + 8, levels[b], differences[b], second_differences[b])
      }

      for k in 0..8 {
        invariant every j in k..8 {
          levels[c][j] == levels_before[c][j] and differences[c][j] == differences_before[c][j]
        }

        invariant every j in 0..k {
          levels[c][j] == levels_before[c][j] +% differences_before[c][j]
            and differences[c][j] == differences_before[c][j] +% second_differences[c]
        }

        levels[c][k] = levels[c][k] +% differences[c][k]
        differences[c][k] = differences[c][k] +% second_differences[c]
      }

      proof @steps_on(
        cell,
        x,
        y,
        c,
        done,
        levels_before[c],
        differences_before[c],
        second_differences[c],
        levels[c],
        differences[c],
      )
    }

    done += 8
  }
}

inline fn Plan.paint_each<P: Pixel>(
  self,
  edit stretch: Stretch,
  x: Coordinate,
  y: Coordinate,
  edit run: [P],
) {
  require run.size <= 8
  proved require x + run.size <= max_coordinate + 1, @ramp.is_stretch(stretch)
  proved require every column in x..x + run.size { none_wider(self, column, narrowest - 1, y) }
  claim is_painted(self, x, y, run), @ramp.is_stretch(stretch)
  claim never panics

  // Measuring has a loop of its own, so that the processor can overlap the pixels.
  var positions: [Position; 8] = [0; 8], levels = [[u32(0); 8]; 3]
  for k in 0..run.size { positions[k] = @field.position(x + k, y) }

  for k in 0..run.size {
    invariant every j in 0..k {
      every c in 0..3 { levels[c][j] == sum_at(self, x + j, y, c) }
    }

    stretch = @ramp.locate_near(stretch, positions[k])
    proof @ramp.lies_in(stretch.start, stretch.index, positions[k])
    segment = @ramp.segments[stretch.index]
    style = @styles[stretch.index]
    fraction = segment.fraction(positions[k] - stretch.start)
    reach = @field.reach(x + k, y)
    for c in 0..3 {
      proof sum_is_measured(self, x + k, y, c)
      added = threshold(:fill, x + k, y, reach >= style.dither_from[c])
      levels[c][k] = u32.wrap(segment.level(c, fraction)) +% added
    }
  }

  packed = pack_eight(levels, @layout)
  prove every k in 0..run.size { packed[k] == pixel_at(self, x + k, y) }

  for k, edit pixel in run { pixel = P.from_bits(packed[k]) }
}

// The levels have had their thresholds added.
inline fn pack_eight(levels: [[u32; 8]; 3], layout: Layout) -> [u32; 8] {
  claim every k in 0..8 {
    result[k] == layout.pack(whole(levels[0][k]), whole(levels[1][k]), whole(levels[2][k]))
  }

  var packed = [u32(0); 8]
  for k in 0..8 {
    packed[k] = layout.pack(whole(levels[0][k]), whole(levels[1][k]), whole(levels[2][k]))
  }

  packed
}

inline fn whole(level: u32) -> u32 { level >> level_bits }
