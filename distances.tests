fn check_matrix(take rows: List<List<Int>>) { Distances.matrix(rows).validate() }
fn check_points(take points: List<List<Int>>) { Distances.points(points).validate() }

test "a matrix gives its own entries" {
  distances = Distances.matrix([[0, 2, 5], [2, 0, 3], [5, 3, 0]])
  distances.validate()
  expect distances.setting_count() == 3
  expect distances.between(0, 2) == 5 and distances.between(2, 1) == 3
}

test "points are as far apart as their differences add up to" {
  distances = Distances.points([[0, 0], [3, -4]])
  distances.validate()
  expect distances.setting_count() == 2
  expect distances.between(0, 1) == 7 and distances.between(1, 0) == 7
}

test "a matrix that doesn't hold distances is refused" {
  expect check_matrix([[0, 1], [1]]) fails :wrong_row_size(setting: 1)
  expect check_matrix([[0, -1], [-1, 0]]) fails :negative(from: 0, to: 1)
  expect check_matrix([[0, 1], [1, 1]]) fails :not_zero_to_itself(setting: 1)
  expect check_matrix([[0, 1], [2, 0]]) fails :not_symmetric(from: 0, to: 1)
}

test "a shortcut is refused wherever it is" {
  expect check_matrix([[0, 1, 3], [1, 0, 1], [3, 1, 0]]) fails :shortcut(from: 0, via: 1, to: 2)
  expect check_matrix([[0, 3, 1], [3, 0, 1], [1, 1, 0]]) fails :shortcut(from: 0, via: 2, to: 1)
  expect check_matrix([[0, 1, 1], [1, 0, 3], [1, 3, 0]]) fails :shortcut(from: 1, via: 0, to: 2)
}

test "points need the same axes, and distances that fit" {
  expect check_points([[0, 1], [1]]) fails :wrong_row_size(setting: 1)
  check_points([[0], [Int.max_value()]])
  expect check_points([[-1], [Int.max_value()]]) fails :too_far_apart
  expect check_points([[0, 0], [Int.max_value(), 1]]) fails :too_far_apart
}

test "whatever is accepted obeys the triangle inequality" (distances: Distances) {
  distances.validate() catch _ { return }
  count = distances.setting_count()
  for a in 0..count {
    for b in 0..count {
      for c in 0..count {
        expect distances.between(a, c) - distances.between(a, b) <= distances.between(b, c)
      }
    }
  }
}

test "the reason for refusing a small matrix is true of it" {
  (a, b, c) = (each(-1..=3), each(-1..=3), each(-1..=3))
  var rows: List<List<Int>> = [[0, a, b], [a, 0, c], [b, c, 0]]
  rows[each(0..3)][each(0..3)] += each(-1..=1)
  check_matrix(rows) catch reason {
    expect match reason {
      :negative(from, to) => rows[from][to] < 0
      :not_zero_to_itself(setting) => rows[setting][setting] != 0
      :not_symmetric(from, to) => rows[from][to] != rows[to][from]
      :shortcut(from, via, to) => rows[from][via] + rows[via][to] < rows[from][to]
      :wrong_row_size(_) | :too_far_apart => false
    }
  }
}

test "a refusal says which settings are at fault" {
  expect "{BadDistances.wrong_row_size(1)}" == "the row for setting 1 has the wrong size"
  expect "{BadDistances.negative(1, 2)}" == "the distance from setting 1 to 2 is negative"
  expect "{BadDistances.not_zero_to_itself(1)}" == "the distance from setting 1 to itself isn't 0"
  expect "{BadDistances.not_symmetric(1, 2)}"
    == "the distance from setting 1 to 2 isn't the same back"
  expect "{BadDistances.shortcut(from: 1, via: 2, to: 3)}"
    == "settings 1 and 3 are closer via 2 than directly"
  expect "{BadDistances.too_far_apart}" == "the points are too far apart for a 64-bit distance"
}
