// Blends a gradient over the pixels that a run holds.
//
// Each pixel is measured where it lies, and mixed with what's under it. It's dithered only then.

import ./band { Judge, Site, is_dithered }
import ./display { Layout, channels, level_bits }
import ./dither { threshold }
import ./geometry { Coordinate, max_coordinate }
import ./mix { mixed, pulls }
import ./span { Pixel, Plan }

// How much of each pixel of a run is covered, from 0 to 255.
pub type Coverage = even(u8) | masked([u8])

pub inline fn Coverage.suits(self, size: Size) -> Bool {
  if self is :masked(mask) { mask.size == size } else { true }
}

pub inline fn Coverage.at(self, k: Size) -> u8 {
  require if self is :masked(mask) { k < mask.size }

  match self {
    :even(all) => all
    :masked(mask) => mask[k]
  }
}

pub inline fn Coverage.part(self, from: Size, to: Size) -> Coverage {
  require from <= to, if self is :masked(mask) { to <= mask.size }

  if self is :masked(mask) { :masked(mask[from..to]) } else { self }
}

pub simd fn paint<P: Pixel>(
  judge: Judge,
  plan: Plan,
  x: Coordinate,
  y: Coordinate,
  coverage: Coverage,
  edit run: [P],
) {
  require x + run.size <= max_coordinate + 1, coverage.suits(run.size)

  for k, edit pixel in run {
    pixel = P.from_bits(blended(judge, plan, x + k, y, pixel.to_bits(), coverage.at(k)))
  }
}

fn blended(
  judge: Judge,
  plan: Plan,
  x: Coordinate,
  y: Coordinate,
  old_pixel: u32,
  coverage: u32,
) -> u32 {
  (index, offset) = plan.ramp.place(plan.field.position(x, y))
  (segment, layout) = (plan.ramp.segments[index], plan.layout)
  under = channels(c => layout.level(old_pixel, c))
  site = Site { index, under, coverage, pace: judge.pace_at(plan, x, y) }
  levels = channels(c => {
    (from, to) = pulls(segment, c, under[c])
    level = mixed(from, to, u32(segment.fraction(offset)), under[c], coverage)
    (level +% threshold(x, y, is_dithered(plan, site, c))) >> level_bits
  })

  layout.spare_bits(old_pixel) | layout.pack(levels[0], levels[1], levels[2])
}

// Gives the filled levels to each pixel that's fully covered.
pub simd fn cover<P: Pixel>(layout: Layout, filled: [P], coverage: Coverage, edit run: [P]) {
  require filled.size == run.size, coverage.suits(run.size)

  for k, edit pixel in run {
    covered = P.from_bits(layout.spare_bits(pixel.to_bits()) | filled[k].to_bits())
    pixel = if coverage.at(k) == 255 { covered } else { pixel }
  }
}
