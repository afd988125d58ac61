part of proved

spec fn Row.packing(self) -> Packing { Packing { bits: @bits, order: @order } }

spec fn Row.first(self) -> Int { @packing().slot_of(@x) }

// A column's pixel is the one in its slot.
proof fn Row.column_is_slot(self, bytes: [u8], column: Int) {
  spec slot = @first() + column - @x
  claim @pixel(bytes, column)
      == if 0 <= slot < @packing().per_byte() * bytes.size {
        some(Int(@packing().pixel(bytes, slot)))
      } else {
        none
      } by {
    cases @bits
  }
}

proof fn Row.others_are_the_rest(self, before: [u8], bytes: [u8], count: Int) {
  require before.size == bytes.size,
    @packing().keeps_rest(before, bytes, @first(), @first() + count)
  claim @keeps_others(before, bytes, count)

  prove every column: Int {
    @x <= column < @x + count or @pixel(bytes, column) == @pixel(before, column)
  } by {
    @column_is_slot(before, column)
    @column_is_slot(bytes, column)
  }
}

proof fn Row.fills_alike(
  self,
  painter: Painter,
  y: Coordinate,
  before: [u8],
  bytes: [u8],
  run: [u8],
) {
  require @bits == painter.pixel_bits(),
    before.size == bytes.size,
    @x + run.size <= max_coordinate + 1
  require run.size == 0 or @first() + run.size <= @packing().per_byte() * bytes.size
  require painter.is_packed_fill(@x, y, run.size, @order, before, bytes)
  require if painter.has_exact_ratios() { is_painted(painter.prepared(), @x, y, run) }
  claim @keeps_others(before, bytes, run.size)
  claim if painter.has_exact_ratios() { @holds(bytes, run) }

  @others_are_the_rest(before, bytes, run.size)
  if painter.has_exact_ratios() {
    prove every k in 0..run.size { @pixel(bytes, @x + k) == Int(run[k]) } by {
      @column_is_slot(bytes, @x + k)
      pixel_shows_sums(painter.prepared(), @x + k, y)
    }
  }
}

proof fn Row.blends_alike(
  self,
  painter: Painter,
  y: Coordinate,
  coverage: Coverage,
  before: [u8],
  bytes: [u8],
  under: [u8],
  run: [u8],
) {
  require @bits == painter.pixel_bits(),
    before.size == bytes.size,
    @x + run.size <= max_coordinate + 1
  require under.size == run.size, coverage.suits(run.size)
  require painter.is_packed_blend(@x, y, run.size, coverage, @order, before, bytes)
  require if painter.has_exact_ratios() {
    every k in 0..run.size { run[k] == painter.over(@x + k, y, under[k], coverage.at(k)) }
  }

  claim @keeps_others(before, bytes, run.size)
  claim if painter.has_exact_ratios() and @holds(before, under) { @holds(bytes, run) }

  @others_are_the_rest(before, bytes, run.size)
  if painter.has_exact_ratios() and @holds(before, under) {
    prove every k in 0..run.size { @pixel(bytes, @x + k) == Int(run[k]) } by {
      @column_is_slot(before, @x + k)
      @column_is_slot(bytes, @x + k)
      prove under[k] < 1 << @bits
      keeps_spare_bits(painter, @x + k, y, under[k], coverage.at(k))
      prove run[k] < 1 << @bits
    }
  }
}
