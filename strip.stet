// Paints a horizontal gradient by copying. Its rows differ only in their dither, so 8 of them are
// painted beforehand, as far along as the color changes.

import ./angle { Offset }
import ./geometry { Coordinate, max_coordinate }
import ./lanes { lane_count, lanes, prefetch, store }
import ./span { Pixel, Plan }

// A wider gradient is stepped, since its strip would be slow to make and crowd the cache.
const most_columns = 2048

// This many columns at each end are padding, which is enough to read 16 from any of the first 8.
const margin = lane_count + 8

// Rows 0 to 7, from column `left` on. That and the width are multiples of 8.
pub type Strip {
  left: Coordinate,
  width: Int where 2 * margin <= it <= most_columns,
  pixels: List<u32>,
}

// `paint` fills a run some other way.
pub fn Strip.of(
  plan: Plan,
  axis_x: Offset,
  paint: fn(Coordinate, Coordinate, edit [u32]),
) -> Strip? {
  if plan.ramp.period_length() is not none { return none }
  (first, last) = plan.field.columns_of(axis_x)
  (left, right) = ((first & -8) - margin, ((last + 8) & -8) + margin)
  width = right - left
  if width > most_columns or left < -max_coordinate or right > max_coordinate { return none }

  var pixels = List.filled(8 * width, u32(0))
  for y in 0..8 { paint(left, y, edit pixels[y * width..(y + 1) * width]) }
  Strip { left, width, pixels }
}

pub simd fn Strip.paint<P: Pixel>(self, x: Coordinate, y: Coordinate, edit run: [P]) {
  if run.size > lane_count { prefetch(run) }
  row = @pixels[(y & 7) * @width..][..@width]

  // Beyond its ends, the padding repeats every 8 columns.
  (least, most) = (x & 7, @width - margin + (x & 7))
  var done: Size = 0
  loop {
    from = min(max(x - @left + done, least), most)
    packed = lanes(k => row[from + k])
    if run.size - done <= lane_count {
      store(packed, edit run[done..])
      return
    }

    store(packed, edit run[done..done + lane_count])
    done += lane_count
  }
}
