// The settings, which are numbered from 0, and how far apart they are.

import ./meaning { distance_of, gap }

pub type Distances =
  // A row for each setting, with its distance to every setting.
  | matrix(List<List<Int>>)
  // Each setting's coordinates. A distance is the sum of the differences along each axis.
  | points(List<List<Int>>)

// Why some distances were refused.
pub type BadDistances =
  // A matrix isn't square, or this point doesn't have as many coordinates as the first.
  | wrong_row_size(setting: Int)
  | negative(from: Int, to: Int)
  | not_zero_to_itself(setting: Int)
  | not_symmetric(from: Int, to: Int)
  // Two settings are closer by way of a third than they are directly.
  | shortcut(from: Int, via: Int, to: Int)
  // The distance across the box that holds the points doesn't fit in an Int.
  | too_far_apart

pub BadDistances is Shown {
  fn text(self) -> Text {
    match self {
      :wrong_row_size(setting) => "the row for setting {setting} has the wrong size"
      :negative(from, to) => "the distance from setting {from} to {to} is negative"
      :not_zero_to_itself(setting) => "the distance from setting {setting} to itself isn't 0"
      :not_symmetric(from, to) => "the distance from setting {from} to {to} isn't the same back"
      :shortcut(from, via, to) => "settings {from} and {to} are closer via {via} than directly"
      :too_far_apart => "the points are too far apart for a 64-bit distance"
    }
  }
}

pub fn Distances.setting_count(self) -> Size {
  match self {
    :matrix(rows) | :points(rows) => rows.size
  }
}

// The distances have to have passed `validate`.
pub fn Distances.between(self, from: Int, to: Int) -> Int {
  claim result == distance_of(self, from, to)

  match self {
    :matrix(rows) => rows[from][to]
    :points(points) => manhattan(points[from], points[to])
  }
}

fn manhattan(a: [Int], b: [Int]) -> Int {
  claim result == gap(a, b, a.size)

  var total = 0
  for axis, coordinate in a { total += (coordinate - b[axis]).abs() }
  total
}

pub fn Distances.validate(self) fails BadDistances {
  claim if succeeds {
    every setting in 0..@setting_count() { distance_of(self, setting, setting) == 0 }
  }

  match self {
    :matrix(rows) => {
      validate_entries(rows)
      refuse_shortcuts(rows)
    }
    :points(points) => validate_points(points)
  }
}

fn validate_entries(rows: [List<Int>]) fails BadDistances {
  if rows.find_where(row => row.size != rows.size) is some(setting) {
    fail :wrong_row_size(setting)
  }

  for from, row in rows {
    if row[from] != 0 { fail :not_zero_to_itself(setting: from) }
    for to, distance in row {
      if distance < 0 { fail :negative(from, to) }
      if distance != rows[to][from] { fail :not_symmetric(from, to) }
    }
  }
}

// With a shortcut, two observations could contradict the bounds by way of the setting between them,
// and comparing the pair at their direct distance would miss it.
fn refuse_shortcuts(rows: [List<Int>]) fails BadDistances {
  for from, direct in rows {
    for via, onward in rows {
      first_leg = direct[via]
      for to in from + 1..rows.size {
        if direct[to] - first_leg > onward[to] { fail :shortcut(from, via, to) }
      }
    }
  }
}

fn validate_points(points: [List<Int>]) fails BadDistances {
  first = points.first() else return
  if points.find_where(point => point.size != first.size) is some(setting) {
    fail :wrong_row_size(setting)
  }

  var across: i128 = 0
  for axis, start in first {
    var low = start, high = start
    for point in points {
      low = min(low, point[axis])
      high = max(high, point[axis])
    }

    across += i128(high) - low
    if across > Int.max_value() { fail :too_far_apart }
  }
}
