// Blends a gradient over the pixels that a run holds.

import ./batch { Batch, batch_size }
import ./display { Layout }
import ./geometry { Coordinate, max_coordinate }
import ./judge { Judge }
import ./lanes { prefetch, prefetch_ahead }
import ./span { Pixel, Plan }

// How much of each pixel of a run is covered, from 0 to 255.
pub type Coverage = even(u8) | masked([u8])

pub inline fn Coverage.suits(self, size: Size) -> Bool {
  if self is :masked(mask) { mask.size == size } else { true }
}

pub inline fn Coverage.at(self, k: Size) -> u8 {
  require if self is :masked(mask) { k < mask.size }

  match self {
    :even(all) => all
    :masked(mask) => mask[k]
  }
}

pub inline fn Coverage.part(self, from: Size, to: Size) -> Coverage {
  require from <= to, if self is :masked(mask) { to <= mask.size }

  if self is :masked(mask) { :masked(mask[from..to]) } else { self }
}

pub simd fn paint<P: Pixel>(
  judge: Judge,
  plan: Plan,
  x: Coordinate,
  y: Coordinate,
  coverage: Coverage,
  edit run: [P],
) {
  proved require judge.suits(plan), x + run.size <= max_coordinate + 1, coverage.suits(run.size)
  claim never panics
  claim terminates

  prefetch(run)
  var batch = Batch { y }, done: Size = 0
  while done < run.size {
    decreases run.size - done

    count = min(run.size - done, batch_size)
    for i in 0..batch_size by 512 / P.bits { prefetch_ahead(run, done + i) }
    edit piece = run[done..done + count]
    batch.x = x + done
    batch.count = count
    for k in 0..count { batch.pixels[k] = piece[k].to_bits() }
    match coverage.part(done, done + count) {
      :even(all) => for k in 0..count { batch.coverages[k] = all }
      :masked(mask) => for k in 0..count { batch.coverages[k] = mask[k] }
    }

    batch.blend(judge, plan)
    for k in 0..count { piece[k] = P.from_bits(batch.blended[k]) }
    done += count
  }
}

// Gives the filled levels to each pixel that's fully covered.
pub simd fn cover<P: Pixel>(layout: Layout, filled: [P], coverage: Coverage, edit run: [P]) {
  require filled.size == run.size, coverage.suits(run.size)
  claim never panics
  claim terminates

  for k, edit pixel in run {
    covered = P.from_bits(layout.spare_bits(pixel.to_bits()) | filled[k].to_bits())
    pixel = if coverage.at(k) == 255 { covered } else { pixel }
  }
}
