// How to get nearer to a far trial without a big change to the running system.

import ./distances { Distances }
import ./meaning { distance_of, gets_nearest, is_on_the_way, is_well_formed, rows_of }

// Why a stride was refused.
pub type BadStride = | below_one(stride: Int)

pub BadStride is Shown {
  fn text(self) -> Text {
    match self {
      :below_one(stride) => "the stride has to be at least 1, but is {stride}"
    }
  }
}

// Of the candidates that are within a stride of the running setting, and nearer than it to the
// wanted one, the nearest to the wanted one, or the lowest of those that tie.
pub fn find_stepping_stone(
  distances: Distances,
  candidates: [Int],
  running: Int,
  wanted: Int,
  stride: Int,
) -> Int? {
  spec count = rows_of(distances).size

  proved require is_well_formed(distances) and 0 <= running < count and 0 <= wanted < count
  proved require every setting in candidates { 0 <= setting < count }

  claim if result is some(stone) {
    candidates.has(stone) and is_on_the_way(distances, stone, running, wanted, stride)
  }

  claim every other in candidates {
    if is_on_the_way(distances, other, running, wanted, stride) {
      result is some(stone) and gets_nearest(distances, stone, other, wanted)
    }
  }

  var nearest: Int? = none, least_left = distances.between(running, wanted)
  for at, setting in candidates {
    invariant least_left == distance_of(distances, nearest else running, wanted)

    // This is the nearest of the candidates that have been looked at.
    invariant every other in candidates[..at] {
      if is_on_the_way(distances, other, running, wanted, stride) {
        nearest is some(stone) and gets_nearest(distances, stone, other, wanted)
      }
    }

    if distances.between(running, setting) > stride { continue }
    left = distances.between(setting, wanted)
    if left < least_left or (left == least_left and nearest is some(leader) and setting < leader) {
      nearest = setting
      least_left = left
    }
  }

  nearest
}
