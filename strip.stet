// Paints a horizontal gradient by copying. Its rows differ only in their dither, so 8 of them are
// painted beforehand, as far as the color changes or until the pixels repeat.

import ./angle { Offset }
import ./geometry { Coordinate, max_coordinate, subpixels }
import ./lanes { lane_count, lanes, prefetch, store }
import ./linear { widest_cell }
import ./ramp { Period }
import ./span { Pixel, Plan }

// Wider gradients are stepped, since their strips would be slow to make and crowd the cache.
const most_columns = 2048
const longest_cycle = 512

// This many columns at each end are padding, which is enough to read 16 from any of the first 8.
const margin = lane_count + 8

type Extent =
  | padded(Coordinate)  // The strip starts at this column. That and its width are multiples of 8.
  | cyclic(Period)      // It starts at column 0, and goes 16 columns past the end of its cycle.

// Rows 0 to 7.
pub type Strip { extent: Extent, width: Int where 0 < it <= most_columns, pixels: List<u32> }

// `paint` fills a run some other way.
pub fn Strip.of(
  plan: Plan,
  axis_x: Offset,
  paint: fn(Coordinate, Coordinate, edit [u32]),
) -> Strip? {
  (extent, width) = try extent_of(plan, axis_x)
  left = if extent is :padded(column) { column } else { 0 }
  var pixels = List.filled(8 * width, u32(0))
  for y in 0..8 { paint(left, y, edit pixels[y * width..(y + 1) * width]) }
  Strip { extent, width, pixels }
}

fn extent_of(plan: Plan, axis_x: Offset) -> (Extent, Int)? {
  if plan.ramp.period_length() is some(period) {
    // The pixels repeat when the positions, the cells and the dither all do.
    stride = axis_x.abs() * subpixels
    (columns, grid) = (period / period.gcd(stride), widest_cell(plan, stride) else 8)
    if columns > longest_cycle { return none }
    cycle = max(columns * grid / columns.gcd(grid), lane_count)
    return if cycle <= longest_cycle { (:cyclic(Period(cycle)), cycle + lane_count) } else { none }
  }

  (first, last) = plan.field.columns_of(axis_x)
  (left, right) = ((first & -8) - margin, ((last + 8) & -8) + margin)
  if right - left > most_columns or left < -max_coordinate or right > max_coordinate { return none }
  (:padded(left), right - left)
}

pub simd fn Strip.paint<P: Pixel>(self, x: Coordinate, y: Coordinate, edit run: [P]) {
  if run.size > lane_count { prefetch(run) }
  row = @pixels[(y & 7) * @width..][..@width]
  match @extent {
    :padded(left) => {
      // Beyond the ends, the padding repeats every 8 columns.
      (least, most) = (x & 7, @width - margin + (x & 7))
      var column = x - left
      copy_groups(row, edit run, () => {
        column += lane_count
        min(max(column - lane_count, least), most)
      })
    }
    :cyclic(cycle) => {
      var column = cycle.remainder(x)
      copy_groups(row, edit run, () => {
        from = column
        column += if column + lane_count < cycle.length {
          lane_count
        } else {
          lane_count - cycle.length
        }

        from
      })
    }
  }
}

// `next_column` says where in the row each group of 16 pixels comes from.
inline fn copy_groups<P: Pixel>(row: [u32], edit run: [P], next_column: fn() -> Int) {
  var done: Size = 0
  loop {
    from = next_column()
    group = row[from..from + lane_count]
    packed = lanes(k => group[k])
    if run.size - done <= lane_count {
      store(packed, edit run[done..])
      return
    }

    store(packed, edit run[done..done + lane_count])
    done += lane_count
  }
}
