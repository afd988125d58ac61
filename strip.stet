// Paints a horizontal gradient by copying. Its rows differ only in their dither, so 8 of them are
// painted beforehand, as far as the color changes or until the pixels repeat.

part proofs/strip

import ./angle { Offset }
import ./cell { Scale, narrowest, widest }
import ./geometry { Column, Coordinate, max_coordinate, subpixels }
import ./lanes { lane_count, lanes, prefetch, store }
import ./linear { has_no_wider_cell, wide_cell_is_flat, widest_cell }
import ./numbers { modulo, modulo_is, modulo_of_sum, quotient, size_of }
import ./pixel {
  Left, dither_is_by_segment, index_at, is_flat_at, is_painted, left_of, level_at, level_is_between,
  offset_at, pixel_at, scale_at, stepped_at, steps, sum_at,
}
import ./ramp { Period }
import ./span { Pixel, Plan }

// Wider gradients are stepped, since their strips would be slow to make and crowd the cache.
const most_columns = 2048
const longest_cycle = 512

// This many columns at each end are padding, which is enough to read 16 from any of the first 8.
const margin = lane_count + 8

type Extent =
  | padded(Coordinate)  // The strip starts at this column. That and its width are multiples of 8.
  | cyclic(Period)      // It starts at column 0, and goes 16 columns past the end of its cycle.

// The columns that a strip holds.
pub type Outline { extent: Extent, pub readonly width: Int where 0 < it <= most_columns }
  claim match @extent {
    :padded(left) => left % 8 == 0 and @width % 8 == 0 and margin <= @width <= max_coordinate - left
    :cyclic(cycle) => lane_count <= cycle.length and @width == cycle.length + lane_count
  }

pub fn Outline.left(self) -> Coordinate {
  if @extent is :padded(column) { column } else { 0 }
}

// Whether those columns have all of a gradient's pixels.
pub spec fn Outline.suits(self, plan: Plan) -> Bool {
  plan.field.shape is :linear(axis_x, 0) and axis_x != 0 and match @extent {
    :padded(left) => plan.ramp.period is none
      and is_beyond(plan, axis_x, left + margin - 1, false)
      and is_beyond(plan, axis_x, left + @width - margin, true)
    :cyclic(cycle) => is_cycle(plan, axis_x, cycle.length, grid_of(plan, axis_x))
  }
}

pub fn Outline.of(plan: Plan, axis_x: Offset) -> Outline? {
  require axis_x != 0
  proved require plan.field.shape == :linear(axis_x, 0)
  claim if result is some(outline) { outline.suits(plan) }
  claim never panics

  if plan.ramp.period_length() is some(period) {
    // The pixels repeat when the positions, the cells and the dither all do.
    shared = period.gcd(axis_x.abs() * subpixels)
    (columns, grid) = (period / shared, grid_of(plan, axis_x))
    if columns > longest_cycle { return none }
    common = columns.gcd(grid)
    proof common_multiple_is_cycle(plan, axis_x, period, shared, grid, common)
    proof multiple_is_cycle(plan, axis_x, columns * grid / common, grid, 2)
    cycle = max(columns * grid / common, lane_count)
    if cycle > longest_cycle { return none }
    return Outline { extent: :cyclic(Period(cycle)), width: cycle + lane_count }
  }

  (first, last) = plan.field.columns_of(axis_x)
  (left, right) = ((first & -8) - margin, ((last + 8) & -8) + margin)
  if right - left > most_columns or left < -max_coordinate or right > max_coordinate { return none }
  Outline { extent: :padded(left), width: right - left }
}

// The cells that matter repeat after this many columns, and so does the dither.
fn grid_of(plan: Plan, axis_x: Offset) -> Int {
  require axis_x != 0
  claim result is 8 | 16 | 32 | 64 | 128,
    has_no_wider_cell(plan, size_of(axis_x * subpixels), result)
  claim never panics

  widest_cell(plan, axis_x.abs() * subpixels) else 8
}

// Rows 0 to 7.
pub data Strip { outline: Outline, pixels: List<u32> } where pixels.size == 8 * outline.width

pub spec fn Strip.suits(self, plan: Plan) -> Bool {
  @outline.suits(plan) and has_rows(plan, @outline, @pixels, 8)
}

pub spec fn has_rows(plan: Plan, outline: Outline, pixels: [u32], count: Int) -> Bool {
  require pixels.size == 8 * outline.width, count <= 8

  every y in 0..count {
    is_painted(plan, outline.left(), y, pixels[y * outline.width..(y + 1) * outline.width])
  }
}

pub simd fn Strip.paint<P: Pixel>(self, _plan: Plan, x: Coordinate, y: Coordinate, edit run: [P]) {
  proved require @suits(_plan), x + run.size <= max_coordinate + 1
  claim is_painted(_plan, x, y, run)
  claim never panics
  claim terminates

  if run.size > lane_count { prefetch(run) }
  (extent, width) = (@outline.extent, @outline.width)
  row = @pixels[(y & 7) * width..][..width]
  prove is_painted(_plan, @outline.left(), y & 7, row)

  // Beyond the ends, the padding repeats every 8 columns.
  (least, most) = (x & 7, width - margin + (x & 7))
  var done: Size = 0
  var column = match extent {
    :padded(left) => x - left
    :cyclic(cycle) => cycle.remainder(x)
  }

  loop {
    invariant done % lane_count == 0, is_painted(_plan, x, y, run[..done])
    invariant column
      == if extent is :cyclic(cycle) {
        modulo(x + done, cycle.length)
      } else {
        x + done - @outline.left()
      }

    decreases run.size - done

    from = if extent is :padded(_) { min(max(column, least), most) } else { column }
    group = row[from..from + lane_count]
    packed = lanes(k => group[k])
    prove every k in 0..min(run.size - done, lane_count) {
      packed[k] == pixel_at(_plan, x + done + k, y)
    } by {
      @outline.source_matches(_plan, x + done, y, from, k)
    }

    if run.size - done <= lane_count {
      store(packed, edit run[done..])
      return
    }

    store(packed, edit run[done..done + lane_count])
    proof if extent is :cyclic(cycle) { modulo_of_sum(x + done, lane_count, cycle.length) }

    column += lane_count
    if extent is :cyclic(cycle) and column >= cycle.length { column -= cycle.length }
    done += lane_count
  }
}
