import ./knowledge { initial_knowledge }
import ./tests/samples { row, seen }

fn find_after(history: [Observation], later: Observation) -> Contradiction? {
  problem = row(9)
  var known = copy initial_knowledge(problem)[later.setting]
  for count in 1..=history.size { known.learn(problem, later.setting, history[..count]) }
  find(problem, history, known, later)
}

test "a pair is reported once any metric is past its bounds, even one with no limit" {
  first = seen(0, [50, 20])
  expect find_after([first], seen(2, [72, 30])) is none
  expect find_after([first], seen(2, [73, 30])) == :too_steep("heat", first, seen(2, [73, 30]))
  expect find_after([first], seen(2, [72, 9])) == :too_steep("speed", first, seen(2, [72, 9]))
}

test "two trials of one setting can contradict the bound on noise" {
  expect find_after([seen(0, [50, 0])], seen(0, [52, 0])) is none
  expect find_after([seen(0, [50, 0])], seen(0, [53, 0])) is some(:too_steep("heat", _, _))
}

test "the pair has the oldest observation that disagrees" {
  history = [seen(0, [50, 0]), seen(3, [50, 0]), seen(4, [50, 0])]
  later = seen(4, [80, 0])
  expect find_after(history, later) == :too_steep("heat", history[1], later)
}

test "a declaration is only contradicted when noise and distance can't explain the reading" {
  expect find_after([], seen(0, [101, 0])) is none
  expect find_after([], seen(0, [102, 0])) == :not_safe("heat", 0, seen(0, [102, 0]))
  expect find_after([], seen(2, [121, 0])) is none
  expect find_after([], seen(2, [122, 0])) == :not_safe("heat", 0, seen(2, [122, 0]))
}

test "a contradiction prints both halves of its pair" {
  expect "{Contradiction.too_steep("heat", seen(0, [50, 0]), seen(1, [90, 0]))}"
    == "heat differs by more than its bounds allow: setting 0 read [50, 0], and setting 1 read [90, 0]"
  expect "{Contradiction.not_safe("heat", 0, seen(1, [200, 0]))}"
    == "setting 0 was declared safe, but its heat can't be: setting 1 read [200, 0]"
}
