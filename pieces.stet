// What lies behind the public blends and packed calls, which paint some runs in pieces, through a
// buffer on the stack.

part of gradient

// A fill's parabolas stray a little from the levels that a blend measures. So where nothing of the
// old pixel is left, an opaque gradient takes the fill's own.
inline fn Painter.blend_by<P: span.Pixel>(
  self,
  x: Coordinate,
  y: Coordinate,
  coverage: Coverage,
  edit run: [P],
) {
  proved require @pixel_bits() <= P.bits,
    x + run.size <= max_coordinate + 1,
    coverage.suits(run.size)
  claim if has_exact_ratios(@plan) {
    every k in 0..run.size {
      identical(run[k], @over(x + k, y, (old run)[k], coverage.at(k)))
    }
  }

  claim never panics
  claim terminates

  match coverage {
    :even(255) if @is_opaque => @fill_covered(x, y, coverage, edit run)
    :masked(_) if @is_opaque => {
      blend.paint(@judge, @plan, x, y, coverage, edit run)
      spec mixed = run
      @fill_covered(x, y, coverage, edit run)
      proof if has_exact_ratios(@plan) { @covering_ends_blend(x, y, coverage, old run, mixed, run) }
    }
    else => blend.paint(@judge, @plan, x, y, coverage, edit run)
  }
}

// An opaque gradient is filled this many pixels at a time, and then copied over the run.
const piece_size = 256

// Gives the fill's levels to each pixel that's fully covered, and leaves the others alone.
inline fn Painter.fill_covered<P: span.Pixel>(
  self,
  x: Coordinate,
  y: Coordinate,
  coverage: Coverage,
  edit run: [P],
) {
  proved require x + run.size <= max_coordinate + 1, coverage.suits(run.size)
  claim if has_exact_ratios(@plan) { @has_covered(x, y, coverage, old run, run, run.size) }
  claim never panics
  claim terminates

  var filled = [u32(0); piece_size], done: Size = 0
  while done < run.size {
    invariant done <= run.size, blend.is_unchanged(old run, run, done)
    invariant if has_exact_ratios(@plan) { @has_covered(x, y, coverage, old run, run, done) }
    decreases run.size - done

    end = min(done + piece_size, run.size)
    @fill(x + done, y, edit filled[..end - done])
    blend.cover(@plan.layout, filled[..end - done], coverage.part(done, end), edit run[done..end])
    done = end
  }
}

// A packed run is painted this many pixels at a time, with a byte for each.
const packed_piece_size = 1024

// What's done to a packed run's pixels.
type Operation = fill | blend(Coverage)

inline fn Painter.paint_packed(
  self,
  x: Coordinate,
  y: Coordinate,
  count: Size,
  operation: Operation,
  order: PixelOrder,
  edit bytes: [u8],
) {
  proved require is_packable(@pixel_bits()), x + count <= max_coordinate + 1
  proved require @has_room(x, count, bytes),
    if operation is :blend(coverage) { coverage.suits(count) }
  claim @is_packed_paint(x, y, count, operation, order, old bytes, bytes)
  claim never panics
  claim terminates

  packing = @packing(order)
  var pixels = [u8(0); packed_piece_size], done: Size = 0
  while done < count {
    invariant done <= count, @is_packed_paint(x, y, done, operation, order, old bytes, bytes)
    decreases count - done

    (first, end) = (packing.slot_of(x) + done, min(done + packed_piece_size, count))
    edit piece = pixels[..end - done]
    match operation {
      :fill => @fill(x + done, y, edit piece)
      :blend(coverage) => {
        packing.read(bytes, first, edit piece)
        @blend_by(x + done, y, coverage.part(done, end), edit piece)
      }
    }

    packing.write(piece, first, edit bytes)
    done = end
  }
}

// Whether the bytes reach a packed run's last pixel, which is the same in either order.
inline fn Painter.has_room(self, x: Coordinate, count: Size, bytes: [u8]) -> Bool {
  require is_packable(@pixel_bits())

  packing = @packing(:highest_first)
  packing.fits(packing.slot_of(x), count, bytes.size)
}

inline fn Painter.packing(self, order: PixelOrder) -> Packing {
  require is_packable(@pixel_bits())

  Packing { bits: @pixel_bits(), order }
}
