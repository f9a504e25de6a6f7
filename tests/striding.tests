// Worked examples of asking with a stride. The choice of a stone is tried alone in strides.tests.

import cautious { BadStride, Cutoffs, Explorer, Metric, Move, Problem, SteppingStone }
import ./samples { finishes_with, heat_at, heater, improvement, seen, setting_to_try, state, tens }

fn describe(move: Move) -> Text {
  match move {
    :trial(wanted) => "{wanted.purpose} at {wanted.setting}"
    :stepping_stone(stone) => "{stone.setting} toward {stone.heading_for.setting}"
    :jump(wanted) => "jump to {wanted.setting}"
    :finished(best) => "use {best.setting}"
    :stopped(_) => "stopped"
  }
}

// Makes every trial of the heater that's proposed, and describes each answer.
fn explore(edit explorer: Explorer, stride: Int) -> Text {
  var answers = List<Text>()
  loop {
    move = explorer.next_within(stride)
    answers.push(describe(move))
    setting = setting_to_try(move) else return answers.join(", ")
    explorer.observe(setting, heat_at(setting))
  }
}

// The first point is declared safe, and any reading vouches for the rest.
fn unlimited(take points: List<List<Int>>) -> Problem {
  Problem {
    distances: :points(points),
    known_safe: [0],
    metrics: [Metric { name: "speed", noise: 0, slope: 1, limit: :unlimited }],
    goal: :maximize("speed"),
  }
}

test "a trial that's beyond the stride is reached by a stepping stone" {
  var explorer = heater(Cutoffs {})
  expect explore(edit explorer, stride: each(10, 19))
    == "improve at 0, 1 toward 2, improve at 2, improve at 3, use 3"
}

test "a trial that's just a stride away needs no stepping stone" {
  var explorer = heater(Cutoffs {})
  expect explore(edit explorer, stride: 20) == "improve at 0, improve at 2, improve at 3, use 3"
}

test "with no setting within the stride, each trial after the first is a jump" {
  var explorer = heater(Cutoffs {})
  expect explore(edit explorer, stride: each(9, 1)) == "improve at 0, jump to 2, jump to 3, use 3"
}

test "the stride can differ each time, and asking changes nothing" {
  var explorer = heater(Cutoffs {})
  explorer.observe(0, [20])
  wanted = improvement(2, voucher: 0)
  stone = SteppingStone { setting: 1, evidence: wanted.evidence, heading_for: wanted }
  expect explorer.next_within(10) == :stepping_stone(stone)
  expect explorer.next_within(20) == :trial(wanted)
  expect explorer.next_within(9) == :jump(wanted)
  expect explorer.next_within(10) == :stepping_stone(stone)
  expect explorer.next() == :trial(wanted) and state(explorer) == :exploring(wanted)
}

test "a stride below 1 is refused at the start, on the way, at the finish and after a stop" {
  stride = each(0, -1, Int.min_value())
  var explorer = heater(Cutoffs {})
  expect explorer.next_within(stride) fails :below_one(stride)
  explorer.observe(0, [20])
  expect explorer.next_within(stride) fails :below_one(stride)
  expect explore(edit explorer, stride: 20).ends_with("use 3")
  expect explorer.next_within(stride) fails :below_one(stride)
  explorer.observe(0, [90])
  expect explorer.next() is :stopped(_)
  expect explorer.next_within(stride) fails :below_one(stride)
}

expect "{BadStride.below_one(0)}" == "the stride has to be at least 1, but is 0"

test "a stepping stone uses the budget, and can be recommended" {
  var explorer = heater(Cutoffs { budget: 2 })
  expect explore(edit explorer, stride: 10) == "improve at 0, 1 toward 2, use 1"
  expect finishes_with(explorer, 1)
  expect state(explorer) == :out_of_budget(improvement(2, voucher: 0))
}

test "a stepping stone's readings can stop the exploration" {
  var explorer = heater(Cutoffs {})
  explorer.observe(0, [20])
  expect describe(explorer.next_within(10)) == "1 toward 2"
  explorer.observe(1, [60])
  expect explorer.next_within(10) == :stopped(:too_steep("heat", seen(0, [20]), seen(1, [60])))
}

test "of two stepping stones that get as near, the lower is taken" {
  var explorer = Explorer.new(unlimited([[0, 0], [0, 1], [1, 0], [1, 1]]))
  explorer.observe(0, [0])
  expect describe(explorer.next_within(1)) == "1 toward 3"
}

test "the running setting is that of the latest observation that was accepted" {
  (order, expected) = each(([1, 0], "2 toward 4"), ([0, 1], "3 toward 4"))
  var explorer = Explorer.new(unlimited([[0], [10], [20], [30], [40]]))
  for setting in order { explorer.observe(setting, [5 * setting]) }
  expect describe(explorer.next_within(20)) == expected

  expect explorer.observe(3, []) fails :wrong_reading_count(1, 0)
  expect describe(explorer.next_within(20)) == expected
}

test "a stepping stone needn't pass the margin" {
  // The gain is 30 at the stepping stone, and 60 at the wanted trial.
  var explorer = heater(Cutoffs { margin: 59 })
  explorer.observe(0, [20])
  expect describe(explorer.next_within(10)) == "1 toward 2"
}

test "a setting that has used up its trials is no stepping stone" {
  (trials_per_setting, expected) = each((1, "jump to 4"), (2, "1 toward 4"))
  problem = Problem { ..unlimited([[0], [10], [20], [30], [40]]), trials_per_setting }
  var explorer = Explorer.new(problem)
  explorer.observe(1, [5])
  explorer.observe(0, [0])
  expect describe(explorer.next_within(10)) == expected
}

test "a setting that nothing vouches for is no stepping stone" {
  // Both ends are declared safe. The cooler reading vouches for the next setting, and no further.
  (heat, expected) = each((70, "jump to 5"), (69, "1 toward 5"))
  var explorer = Explorer.new(Problem { ..tens(6, noise: 1, slope: 3), known_safe: [0, 5] })
  explorer.observe(0, [heat])
  expect describe(explorer.next_within(40)) == expected
}

test "the way back from outside the region keeps to the stride, even with the budget used up" {
  problem = Problem { ..tens(6, noise: 1, slope: 3), known_safe: [0, 3] }
  var explorer = Explorer.with_cutoffs(problem, Cutoffs { budget: 1 })
  explorer.observe(5, heat_at(5))
  expect describe(explorer.next_within(19)) == "jump to 0"
  expect explore(edit explorer, stride: 20) == "3 toward 0, use 3"
}
