// The two patterns of ordered dither. band.stet says where they're needed.
//
// A threshold is added to a level before its fraction is dropped. It never moves a position, so it
// can't carry color across an edge, and it's less than one level, so it can't change a whole one.

part proofs/dither

import ./display { one_level }
import ./lanes { Lanes, lane_count, lanes }

// Fills and blends each have their own.
pub type Pattern = fill | blend

// The order in which the pixels of an 8 by 8 block take the higher of their two levels.
type Ranks = [[Rank; 8]; 8]
type Rank = Int where 0 <= it < 64

// A fill's is the Bayer matrix.
fn fill_ranks() -> Ranks {
  var ranks: Ranks = [[0; 8]; 8]
  for y in 0..8 {
    for x in 0..8 {
      var rank = 0
      for bit in 0..3 {
        rank = 4 * rank + 2 * (((x ^ y) >> bit) & 1) + ((y >> bit) & 1)
      }

      ranks[y][x] = rank
    }
  }

  ranks
}

// A blend usually lies over a fill, and has to treat the pixels that were rounded up there just as
// it does the others. So its pattern takes a fair share of each, whatever the two shades are. This
// one was found by swapping ranks at random, for that and for an even speckle. dither.tests and
// tests/blend_patterns.tests check both.
const blend_ranks: Ranks = [
  [26, 41, 5, 21, 9, 59, 30, 50],
  [6, 46, 25, 56, 49, 23, 10, 35],
  [16, 52, 13, 32, 1, 37, 44, 62],
  [39, 27, 43, 63, 15, 54, 19, 3],
  [58, 8, 20, 29, 40, 7, 48, 31],
  [22, 53, 47, 4, 57, 24, 34, 11],
  [36, 0, 33, 17, 51, 12, 61, 45],
  [55, 14, 60, 42, 28, 38, 2, 18],
]

// The first row rounds to the nearest level, and each pattern's 8 rows follow. A row repeats, so
// that 16 thresholds can be read from any column.
const row_size = 24
const row_count = 1 + 2 * 8
const thresholds: [u32; row_count * row_size] = all_thresholds()

fn all_thresholds() -> [u32; row_count * row_size] {
  var rows = [u32(one_level / 2); row_count * row_size]
  for (pattern, ranks) in [(Pattern.fill, fill_ranks()), (Pattern.blend, blend_ranks)] {
    for y in 0..8 {
      for x in 0..row_size {
        rows[row_start(pattern, y) + x] = u32((2 * ranks[y][x % 8] + 1) * one_level / 128)
      }
    }
  }

  rows
}

inline fn row_start(pattern: Pattern, y: Int) -> Int { (1 + 8 * Int(pattern) + (y & 7)) * row_size }

inline fn place_of(pattern: Pattern, x: Int, y: Int, is_dithered: Bool) -> Int {
  if is_dithered { row_start(pattern, y) + (x & 7) } else { 0 }
}

// It leaves a whole level as it is, even one that's out by a little either way.
spec fn is_safe_threshold(added: u32) -> Bool {
  one_level / 128 <= added <= one_level - one_level / 128
}

// What's added to a channel at a pixel. Without dither, it rounds to the nearest level.
pub spec fn threshold_at(pattern: Pattern, x: Int, y: Int, is_dithered: Bool) -> u32 {
  claim is_safe_threshold(result)

  if is_dithered { threshold_of(pattern, x & 7, y & 7) } else { u32(one_level / 2) }
}

spec fn threshold_of(pattern: Pattern, column: Int, row: Int) -> u32 {
  opaque

  require 0 <= column < 8, 0 <= row < 8
  claim is_safe_threshold(result)

  thresholds[row_start(pattern, row) + column]
}

pub inline fn threshold(pattern: Pattern, x: Int, y: Int, is_dithered: Bool) -> u32 {
  claim is_safe_threshold(result)
  claim result == threshold_at(pattern, x, y, is_dithered)

  thresholds[place_of(pattern, x, y, is_dithered)]
}

// The same for 8 pixels, from x onward. They hold for every later 8 too.
pub inline fn eight_thresholds(pattern: Pattern, x: Int, y: Int, is_dithered: Bool) -> [u32; 8] {
  claim every k in 0..8 { is_safe_threshold(result[k]) }
  claim every k in 0..8 { result[k] == threshold_at(pattern, x + k, y, is_dithered) } by {
    rows_repeat(pattern, x, y, is_dithered, k)
  }

  place = place_of(pattern, x, y, is_dithered)
  var added = [u32(0); 8]
  for k in 0..8 { added[k] = thresholds[place + k] }
  added
}

// The same for 16.
pub inline fn lane_thresholds(pattern: Pattern, x: Int, y: Int, is_dithered: Bool) -> Lanes {
  claim every k in 0..lane_count { is_safe_threshold(result[k]) }
  claim every k in 0..lane_count { result[k] == threshold_at(pattern, x + k, y, is_dithered) }

  place = place_of(pattern, x, y, is_dithered)
  lanes(k => thresholds[place + k])
}
