import sim
import ./ramp { Ramp, Spread, Stop, far }

// Blue steps after the third stop, and the opacity after the fifth. Stops are 10 positions apart.
fn stairs() -> Ramp {
  stops = List.filled_by(8, i => {
    Stop { at: F64(i) / 7.0, color: Int(i > 2), opacity: if i > 4 { 254 } else { 255 } }
  })

  Ramp(stops, 70, :repeat, :rgb(8, 8, 8))
}

test "a rest ends where its channel or the opacity changes" {
  around = Surroundings(stairs().segments).around
  expect around.map(all => all[0].rest_before.sure) == [0, 0, 0, 0, 0, 5, 5]
  expect around.map(all => all[0].rest_after.sure) == [3, 3, 3, 3, 6, 6, 6]
  expect around.map(all => all[2].rest_before.sure) == [0, 0, 0, 3, 3, 5, 5]
  expect around.map(all => all[2].rest_after.sure) == [1, 1, 3, 3, 6, 6, 6]
}

// Most of its stops give one result over a level that's chosen, though their opacities differ. Some
// make hard edges.
fn any_canceling_ramp(under: Int) -> Ramp {
  pull = sim.one_of([0, 0, 200, -200])
  stops = List.filled_by(2 + Sim.below(30), _ => Sim.below(40)).sorted().map(place => {
    opacity = sim.one_of([10, 10, 40, 100, 200])
    blue = under + pull / opacity + sim.one_of([0, 0, 0, 0, 0, 1])
    Stop { at: F64(place) / 39.0, color: blue.clamp(0, 255), opacity }
  })

  Ramp(stops, 390, sim.one_of(Spread.all), :rgb(8, 8, 8))
}

test "over any level, a rest ends where a walk along the stops finds the result changing" (
  _seed: u64,
) {
  level = sim.one_of([0, 255, Sim.below(256)])
  segments = any_canceling_ramp(level).segments
  surroundings = Surroundings(segments)
  for under in [level, max(level - 1, 0), min(level + 1, 255), Sim.below(256)] {
    // Each segment's true results at both ends, less the old level, in 255ths of a level.
    results = segments.map(segment => {
      [segment.first(), segment.last()].map(ink => {
        (255 * ink.shade[2] + one_level / 2) / one_level - under * ink.opacity
      })
    })

    for i, segment in segments {
      var first = i, last = i
      while first > 0 and segment.end != far and segments[first - 1].start != -far {
        if results[first - 1].any(result => result != results[i][0]) { break }
        first -= 1
      }

      while last + 1 < segments.size and segment.start != -far and segments[last + 1].end != far {
        if results[last + 1].any(result => result != results[i][1]) { break }
        last += 1
      }

      expect surroundings.around[i][2].rest_before.over(u32(under)) == first
      expect surroundings.around[i][2].rest_after.over(u32(under)) == last
    }
  }
}

test "a step's band is at least as wide as it and the rest that follows" {
  segments = stairs().segments
  surroundings = Surroundings(segments)
  expect List.filled_by(7, i => surroundings.least_width(segments, i))
    == [20, 20, 20, 10, 30, 20, 20]
}
