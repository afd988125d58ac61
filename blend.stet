// Blends a gradient over the pixels that a run holds.

import ./batch { Batch, batch_size }
import ./blended { blended_at }
import ./display { Layout }
import ./gauge { has_exact_ratios }
import ./geometry { Coordinate, max_coordinate }
import ./judge { Judge }
import ./lanes { prefetch, prefetch_ahead }
import ./span { Pixel, Plan }

// How much of each pixel of a run is covered, from 0 to 255.
pub type Coverage = even(u8) | masked([u8])

pub inline fn Coverage.suits(self, size: Size) -> Bool {
  if self is :masked(mask) { mask.size == size } else { true }
}

pub inline fn Coverage.at(self, k: Size) -> u8 {
  require if self is :masked(mask) { k < mask.size }

  match self {
    :even(all) => all
    :masked(mask) => mask[k]
  }
}

pub inline fn Coverage.part(self, from: Size, to: Size) -> Coverage {
  require from <= to, if self is :masked(mask) { to <= mask.size }

  if self is :masked(mask) { :masked(mask[from..to]) } else { self }
}

// Whether a run's first pixels are those that it held before, blended.
pub spec fn is_blended<P: Pixel>(
  judge: Judge,
  plan: Plan,
  x: Int,
  y: Coordinate,
  coverage: Coverage,
  before: [P],
  run: [P],
  count: Int,
) -> Bool {
  require before.size == run.size, coverage.suits(run.size), count <= run.size

  every k in 0..count {
    identical(
      run[k],
      P.from_bits(blended_at(judge, plan, x + k, y, before[k].to_bits(), coverage.at(k))),
    )
  }
}

pub spec fn is_unchanged<P: Pixel>(before: [P], run: [P], from: Int) -> Bool {
  require before.size == run.size, 0 <= from

  every k in from..run.size { identical(run[k], before[k]) }
}

pub simd fn paint<P: Pixel>(
  judge: Judge,
  plan: Plan,
  x: Coordinate,
  y: Coordinate,
  coverage: Coverage,
  edit run: [P],
) {
  proved require judge.suits(plan), x + run.size <= max_coordinate + 1, coverage.suits(run.size)
  claim if has_exact_ratios(plan) {
    is_blended(judge, plan, x, y, coverage, old run, run, run.size)
  }

  claim never panics
  claim terminates

  prefetch(run)
  var batch = Batch { y }, done: Size = 0
  while done < run.size {
    invariant done <= run.size, batch.y == y, is_unchanged(old run, run, done)
    invariant if has_exact_ratios(plan) {
      is_blended(judge, plan, x, y, coverage, old run, run, done)
    }

    decreases run.size - done

    count = min(run.size - done, batch_size)
    prefetch_ahead(run, done, batch_size)
    edit piece = run[done..done + count]
    batch.x = x + done
    batch.count = count
    for k in 0..count { batch.pixels[k] = piece[k].to_bits() }
    match coverage.part(done, done + count) {
      :even(all) => for k in 0..count { batch.coverages[k] = all }
      :masked(mask) => for k in 0..count { batch.coverages[k] = mask[k] }
    }

    prove every k in 0..count {
      batch.pixels[k] == (old run)[done + k].to_bits()
        and batch.coverages[k] == coverage.at(done + k)
    }

    batch.blend(judge, plan)
    for k in 0..count { piece[k] = P.from_bits(batch.blended[k]) }
    done += count
  }
}

// Gives the filled levels to each pixel that's fully covered.
pub simd fn cover<P: Pixel>(layout: Layout, filled: [u32], coverage: Coverage, edit run: [P]) {
  require filled.size == run.size, coverage.suits(run.size)
  claim every k in 0..run.size {
    identical(run[k], covered(layout, filled[k], coverage.at(k), (old run)[k]))
  }

  claim never panics
  claim terminates

  for k, edit pixel in run { pixel = covered(layout, filled[k], coverage.at(k), pixel) }
}

pub inline fn covered<P: Pixel>(layout: Layout, filled: u32, coverage: u8, pixel: P) -> P {
  replaced = P.from_bits(layout.spare_bits(pixel.to_bits()) | filled)
  if coverage == 255 { replaced } else { pixel }
}
