import sim
import ./geometry { Point }

test "distances in lanes are rounded down, even next to a whole number" (_seed: u64) {
  down = Sim.below(1 << Sim.below(20))
  distance = down + Sim.below(range - down)
  first = (distance * distance - down * down).isqrt() - 8
  for k, found in distances(lanes(k => u32.wrap(first + k)), down) {
    expect found == ((first + k) * (first + k) + down * down).isqrt()
  }
}

test "ranks compare as reaches do" (x: u8, y: u8, column: u16, row: u16, difference: i16) {
  field = Field(:radial(Point { x: F64(x) / 256.0, y: F64(y) / 256.0 }, 1.0))
  across = each(0, field.across(Int(column) % 2800).abs())
  down = field.down(Int(row) % 2800)
  reach = across * across + down * down
  rank = ranks(lanes(_ => u32(across)), down)[0]
  for least in [reach, reach + 1, max(reach + Int(difference) % 600, 0), 0, unreachable] {
    expect (rank >= least_rank(least, field)) == (reach >= least)
  }
}
