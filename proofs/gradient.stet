part of gradient

// What the claims say of a painter.
internal spec fn Painter.prepared(self) -> span.Plan { @plan }
internal spec fn Painter.field(self) -> geometry.Field { @plan.field }
internal spec fn Painter.has_exact_ratios(self) -> Bool { has_exact_ratios(@plan) }
internal spec fn Painter.judging(self) -> Judge { @judge }
internal spec fn Painter.has_opaque_stops(self) -> Bool { @is_opaque }

// What a blend makes of a pixel.
internal spec fn Painter.over<P: span.Pixel>(
  self,
  x: Int,
  y: Coordinate,
  pixel: P,
  coverage: u8,
) -> P {
  P.from_bits(
    if @is_opaque and coverage == 255 {
      @plan.layout.spare_bits(pixel.to_bits()) | pixel_at(@plan, x, y)
    } else {
      blended_at(@judge, @plan, x, y, pixel.to_bits(), coverage)
    }
  )
}

// Whether a run's first pixels have the fill's levels where they're fully covered, and are
// otherwise as they were.
spec fn Painter.has_covered<P: span.Pixel>(
  self,
  x: Int,
  y: Coordinate,
  coverage: Coverage,
  before: [P],
  run: [P],
  count: Int,
) -> Bool {
  require before.size == run.size, coverage.suits(run.size), count <= run.size

  every k in 0..count {
    identical(
      run[k],
      blend.covered(@plan.layout, pixel_at(@plan, x + k, y), coverage.at(k), before[k]),
    )
  }
}

// Mixing keeps a pixel's spare bits, so it makes no difference to one that's then covered.
proof fn Painter.covering_ends_blend<P: span.Pixel>(
  self,
  x: Coordinate,
  y: Coordinate,
  coverage: Coverage,
  before: [P],
  mixed: [P],
  run: [P],
) {
  require @is_opaque, @pixel_bits() <= P.bits, x + run.size <= max_coordinate + 1
  require before.size == run.size, mixed.size == run.size, coverage.suits(run.size)
  require blend.is_blended(@judge, @plan, x, y, coverage, before, mixed, run.size)
  require @has_covered(x, y, coverage, mixed, run, run.size)

  claim every k in 0..run.size {
    identical(run[k], @over(x + k, y, before[k], coverage.at(k)))
  } by {
    bits = before[k].to_bits()
    blend_shows_levels(@judge, @plan, x + k, y, bits, coverage.at(k))
    @plan.layout.stays_narrow(
      bits,
      blended_at(@judge, @plan, x + k, y, bits, coverage.at(k)),
      P.bits,
    )
  }
}

// Whether a packed run's first pixels are filled, and nothing else has changed.
internal spec fn Painter.is_packed_fill(
  self,
  x: Coordinate,
  y: Coordinate,
  count: Size,
  order: PixelOrder,
  before: [u8],
  bytes: [u8],
) -> Bool {
  require is_packable(@pixel_bits())

  (packing, first) = (@packing(order), @packing(order).slot_of(x))
  packing.keeps_rest(before, bytes, first, first + count)
    and (not has_exact_ratios(@plan) or every k in 0..count {
      packing.pixel(bytes, first + k) == packing.narrowed(u8.wrap(pixel_at(@plan, x + k, y)))
    })
}

// The same for a blend.
internal spec fn Painter.is_packed_blend(
  self,
  x: Coordinate,
  y: Coordinate,
  count: Size,
  coverage: Coverage,
  order: PixelOrder,
  before: [u8],
  bytes: [u8],
) -> Bool {
  require is_packable(@pixel_bits()), if coverage is :masked(mask) { count <= mask.size }

  (packing, first) = (@packing(order), @packing(order).slot_of(x))
  packing.keeps_rest(before, bytes, first, first + count)
    and (not has_exact_ratios(@plan) or every k in 0..count {
      packing.pixel(bytes, first + k)
        == packing.narrowed(@over(x + k, y, packing.pixel(before, first + k), coverage.at(k)))
    })
}

// One or the other.
spec fn Painter.is_packed_paint(
  self,
  x: Coordinate,
  y: Coordinate,
  count: Size,
  operation: Operation,
  order: PixelOrder,
  before: [u8],
  bytes: [u8],
) -> Bool {
  require is_packable(@pixel_bits()), if operation is :blend(:masked(mask)) { count <= mask.size }

  match operation {
    :fill => @is_packed_fill(x, y, count, order, before, bytes)
    :blend(coverage) => @is_packed_blend(x, y, count, coverage, order, before, bytes)
  }
}
