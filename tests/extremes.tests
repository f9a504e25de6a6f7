// The largest and smallest numbers, run through the built code.

import cautious { Cutoffs, Explorer, Limit, Metric, Problem }
import random { Rng }

const most = Int.max_value()
const bounds = [0, 1, most]
const outcomes = [Int.min_value(), -1, 0, 1, most]

fn pick(edit rng: Rng, choices: [Int]) -> Int { choices[rng.below(choices.size)] }

test "the largest and smallest numbers overflow nothing" {
  var rng = random.new(each(0..1000))
  edge = pick(edit rng, outcomes)
  limits = [Limit.unlimited, Limit.at_most(edge), Limit.at_least(edge), Limit.between(edge, most)]
  metric = Metric {
    name: "load",
    noise: pick(edit rng, bounds),
    slope: pick(edit rng, bounds),
    limit: limits[rng.below(4)],
  }

  problem = Problem {
    distances: :points([[Int.min_value()], [-2], [-1]]),
    known_safe: [rng.below(3)],
    metrics: [metric],
    goal: if rng.chance(0.5) { :maximize("load") } else { :minimize("load") },
    trials_per_setting: pick(edit rng, [1, most]),
  }

  var explorer = Explorer.with_cutoffs(
    problem,
    each(
      Cutoffs {},
      Cutoffs { margin: 0, budget: 1 },
      Cutoffs { margin: i128.max_value(), budget: most },
    ),
  )

  for _ in 0..5 {
    explorer.observe(rng.below(3), [pick(edit rng, outcomes)])
    expect (explorer.next() is :stopped(_)) == explorer.safe_settings().is_empty()
    expect (explorer.outlook() is none) == (explorer.recommendation() is none)
    expect explorer.next_within(most) is not :stepping_stone(_) | :jump(_)
    if explorer.next_within(most - 1) is :stepping_stone(stone) { expect stone.setting == 1 }
  }
}

test "a matrix can hold the largest distance, for settings that say nothing of each other" {
  var explorer = Explorer.new(Problem {
    distances: :matrix([[0, most, most], [most, 0, 1], [most, 1, 0]]),
    known_safe: [1],
    metrics: [Metric { name: "load", noise: 0, slope: 5, limit: :at_most(100) }],
    goal: :minimize("load"),
  })

  explorer.observe(1, [0])
  expect explorer.safe_settings() == [1, 2]
}

test "any problem is refused, or starts with a declared setting" (wild: Problem, metric: Metric) {
  // A generated problem is hardly ever accepted, so its distances are also tried in a likelier one.
  likely = Problem {
    distances: wild.distances,
    known_safe: [0],
    metrics: [metric],
    goal: :maximize(metric.name),
  }

  for problem in [wild, likely] {
    explorer = Explorer.new(problem) catch _ { continue }
    expect explorer.next() is :trial(first) and first.setting == problem.known_safe[0]
  }
}
