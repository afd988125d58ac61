import ./display { one_level }

fn gray_ramp(stops: [(F64, Int)], length: Length, spread: Spread) -> Ramp {
  Ramp(stops.map(((at, value)) => Stop { at, color: value * 0x01_01_01 }), length, spread, :gray(8))
}

fn Ramp.grays(self, first: Int, last: Int) -> List<Int> {
  List.filled_by(last - first + 1, i => {
    stretch = @locate(first + i)
    segment = @segments[stretch.index]
    (segment.level(2, segment.fraction(first + i - stretch.start)) + one_level / 2) / one_level
  })
}

test "each spread continues the ramp in its own way" {
  stops = [(0.0, 0), (1.0, 30)]
  expect gray_ramp(stops, 3, :pad).grays(-4, 7) == [0, 0, 0, 0, 0, 10, 20, 30, 30, 30, 30, 30]
  expect gray_ramp(stops, 3, :repeat).grays(-4, 7) == [20, 0, 10, 20, 0, 10, 20, 0, 10, 20, 0, 10]
  expect gray_ramp(stops, 3, :reflect).grays(-4, 7)
    == [20, 30, 20, 10, 0, 10, 20, 30, 20, 10, 0, 10]
}

test "the end colors fill the room before the first stop and after the last" {
  expect gray_ramp([(0.25, 10), (0.5, 30)], 8, :repeat).grays(0, 8)
    == [10, 10, 10, 20, 30, 30, 30, 30, 10]
  expect gray_ramp([(0.5, 7)], 2, each(Spread.all)).grays(-2, 2) == [7, 7, 7, 7, 7]
}

test "stops at one position make an edge, and any between them are never seen" {
  stops = [(0.5, 1), (0.5, 99), (0.5, 2)]
  expect gray_ramp(stops, 4, :pad).grays(0, 3) == [1, 1, 2, 2]
  expect gray_ramp(stops, 4, :reflect).grays(0, 7) == [1, 1, 2, 2, 2, 2, 1, 1]
}

test "the longest ramp keeps its precision" {
  ramp = gray_ramp([(0.0, 0), (1.0, 200)], far - 1, each(Spread.all))
  expect ramp.grays(far / 4, far / 4) == [50] and ramp.grays(far - 2, far - 2) == [200]
}

test "bad stops are refused" {
  expect gray_ramp([], 9, :pad) fails :no_stops
  expect gray_ramp([(0.0, 0), (each(-0.1, 1.1, F64.nan()), 0)], 9, :pad) fails :outside_gradient(1)
  expect gray_ramp([(0.6, 0), (0.5, 0)], 9, :pad) fails :out_of_order(1)
}

test "a period's remainder is the true one" (length: Length, is_doubled: Bool, position: Position) {
  period = if is_doubled { 2 * length } else { length }
  expect Period(period).remainder(position) == position.floor_mod(period)
}

test "every position lies in a stretch" (
  places: List<u8>,
  length: Length,
  spread: Spread,
  position: Position,
) {
  stops = (places + [128]).sorted().map(place => (F64(place) / 255.0, Int(place)))
  expect gray_ramp(stops, length, spread).locate(position).has(position)
}

test "a nearby stretch is the one that a search finds" (
  places: List<u8>,
  length: u8,
  spread: Spread,
  from: i16,
  step: i8,
) {
  stops = (places + [128]).sorted().map(place => (F64(place) / 255.0, Int(place)))
  ramp = gray_ramp(stops, Int(length) + 1, spread)
  expect ramp.locate_near(ramp.locate(from), Int(from) + step) == ramp.locate(Int(from) + step)
}
