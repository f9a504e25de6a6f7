// The choice of a stepping stone. tests/striding.tests tries whole explorations with a stride.

const line = Distances.points([[0], [10], [20], [30], [40]])

test "a stepping stone goes as far as the stride allows, in either direction" {
  (stride, steps) = each((10, 1), (19, 1), (20, 2), (39, 3))
  expect find_stepping_stone(line, [0, 1, 2, 3, 4], running: 0, wanted: 4, stride) == steps
  expect find_stepping_stone(line, [0, 1, 2, 3, 4], running: 4, wanted: 0, stride) == 4 - steps
}

test "only a candidate can be a stepping stone" {
  expect find_stepping_stone(line, [1, 3], running: 0, wanted: 4, stride: 20) == 1
  expect find_stepping_stone(line, [3], running: 0, wanted: 4, stride: 20) is none
  expect find_stepping_stone(line, [], running: 0, wanted: 4, stride: 20) is none
}

test "a tie goes to the lowest setting, in whatever order the candidates come" {
  square = Distances.points([[0, 0], [0, 1], [1, 0], [1, 1]])
  expect find_stepping_stone(square, each([1, 2], [2, 1]), running: 0, wanted: 3, stride: 1) == 1
}

test "a step sideways, backward or on the spot is no stepping stone" {
  plane = Distances.points([[1, 1], [-1, 0], [0, 0], [0, 0], [9, 0]])
  expect find_stepping_stone(plane, [0, 1, 2, 3, 4], running: 3, wanted: 4, stride: 2) is none
}
