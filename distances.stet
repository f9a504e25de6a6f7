// The settings, which are numbered from 0, and how far apart they are.

import ./meaning {
  box_span, box_width, distance_of, fit_in_a_box, gap, is_square, is_well_formed, item,
  obeys_distance_laws, rows_of,
}

pub type Distances =
  // A row for each setting, with its distance to every setting.
  | matrix(List<List<Int>>)
  // Each setting's coordinates. A distance is the sum of the differences along each axis.
  | points(List<List<Int>>)

// Why some distances were refused.
pub type BadDistances =
  // A matrix isn't square, or this point doesn't have as many coordinates as the first.
  | wrong_row_size(setting: Int)
  | negative(from: Int, to: Int)
  | not_zero_to_itself(setting: Int)
  | not_symmetric(from: Int, to: Int)
  // Two settings are closer by way of a third than they are directly.
  | shortcut(from: Int, via: Int, to: Int)
  // The distance across the box that holds the points doesn't fit in an Int.
  | too_far_apart

pub BadDistances is Shown {
  fn text(self) -> Text {
    match self {
      :wrong_row_size(setting) => "the row for setting {setting} has the wrong size"
      :negative(from, to) => "the distance from setting {from} to {to} is negative"
      :not_zero_to_itself(setting) => "the distance from setting {setting} to itself isn't 0"
      :not_symmetric(from, to) => "the distance from setting {from} to {to} isn't the same back"
      :shortcut(from, via, to) => "settings {from} and {to} are closer via {via} than directly"
      :too_far_apart => "the points are too far apart for a 64-bit distance"
    }
  }
}

internal fn Distances.setting_count(self) -> Size {
  claim result == rows_of(self).size

  match self {
    :matrix(rows) | :points(rows) => rows.size
  }
}

internal fn Distances.between(self, from: Int, to: Int) -> Int {
  proved require is_well_formed(self)
  proved require 0 <= from < rows_of(self).size and 0 <= to < rows_of(self).size

  claim result == distance_of(self, from, to)

  match self {
    :matrix(rows) => rows[from][to]
    :points(points) => {
      proof gap_fits_in_the_box(points, from, to, points[from].size)
      manhattan(points[from], points[to])
    }
  }
}

fn manhattan(a: [Int], b: [Int]) -> Int {
  proved require a.size == b.size and gap(a, b, a.size) <= Int.max_value()

  claim result == gap(a, b, a.size)

  var total = 0
  for axis, coordinate in a {
    invariant total == gap(a, b, axis)

    prove total + (coordinate - b[axis]).abs() == gap(a, b, axis + 1)
    total += (coordinate - b[axis]).abs()
  }

  total
}

internal fn Distances.validate(self) fails BadDistances {
  claim succeeds == (is_well_formed(self) and obeys_distance_laws(self))

  match self {
    :matrix(rows) => {
      validate_entries(rows)
      refuse_shortcuts(rows)
    }
    :points(points) => validate_points(points)
  }
}

fn validate_entries(rows: [List<Int>]) fails BadDistances {
  claim succeeds == has_valid_entries(rows)

  if rows.find_where(row => row.size != rows.size) is some(setting) {
    fail :wrong_row_size(setting)
  }

  for from, row in rows {
    if row[from] != 0 { fail :not_zero_to_itself(setting: from) }
    for to, distance in row {
      if distance < 0 { fail :negative(from, to) }
      if distance != rows[to][from] { fail :not_symmetric(from, to) }
    }
  }
}

// With a shortcut, two observations could contradict the bounds by way of the setting between them,
// and comparing the pair at their direct distance would miss it.
fn refuse_shortcuts(rows: [List<Int>]) fails BadDistances {
  proved require has_valid_entries(rows)

  claim succeeds == every from in 0..rows.size {
    every via in 0..rows.size {
      every to in from + 1..rows.size { rows[from][to] <= rows[from][via] + rows[via][to] }
    }
  }

  for from, direct in rows {
    for via, onward in rows {
      first_leg = direct[via]
      for to in from + 1..rows.size {
        if direct[to] - first_leg > onward[to] { fail :shortcut(from, via, to) }
      }
    }
  }
}

fn validate_points(points: [List<Int>]) fails BadDistances {
  claim succeeds == fit_in_a_box(points)

  first = points.first() else return
  if points.find_where(point => point.size != first.size) is some(setting) {
    fail :wrong_row_size(setting)
  }

  var across: i128 = 0
  for axis in 0..first.size {
    invariant across == box_span(points, axis) and across <= Int.max_value()

    across += width(points, axis)
    if across > Int.max_value() { fail :too_far_apart }
  }
}

fn width(points: [List<Int>], axis: Int) -> i128 {
  proved require not points.is_empty() and every point in points { 0 <= axis < point.size }

  claim result == box_width(points, axis)

  var low = points[0][axis], high = low
  for at, point in points {
    invariant any other in points { other[axis] == low }
    invariant any other in points { other[axis] == high }
    invariant every done in points[..at] { low <= done[axis] <= high }

    low = min(low, point[axis])
    high = max(high, point[axis])
  }

  i128(high) - low
}

spec fn has_valid_entries(rows: [List<Int>]) -> Bool {
  is_square(rows) and every from in 0..rows.size {
    rows[from][from] == 0
      and every to in 0..rows.size { rows[from][to] >= 0 and rows[from][to] == rows[to][from] }
  }
}

pub proof fn distance_fits(distances: Distances, from: Int, to: Int) {
  require is_well_formed(distances)
  require 0 <= from < rows_of(distances).size and 0 <= to < rows_of(distances).size

  claim distance_of(distances, from, to) <= Int.max_value()

  if distances is :points(points) { gap_fits_in_the_box(points, from, to, points[from].size) }
}

proof fn gap_fits_in_the_box(points: [List<Int>], from: Int, to: Int, axes: Int) {
  require 0 <= from < points.size and 0 <= to < points.size

  claim gap(points[from], points[to], axes) <= box_span(points, axes)
}
