// Worked examples of finishing early, and of the outlook.

import cautious {
  BadCutoffs, Cutoffs, Explorer, Gain, Metric, Outlook, Problem, Proposal, Purpose, State,
}
import ./samples { finishes_with, heat_at, heater, improvement, outlook_of, state, tens }

// Makes every trial that's proposed, and returns them.
fn explore(edit explorer: Explorer) -> List<(Int, Purpose)> {
  var trials = List<(Int, Purpose)>()
  while explorer.next() is :trial(proposal) {
    trials.push((proposal.setting, proposal.purpose))
    explorer.observe(proposal.setting, heat_at(proposal.setting))
  }

  trials
}

// The largest gains, in the region and anywhere.
fn gains(explorer: Explorer) -> (Gain, Gain) {
  outlook = outlook_of(explorer)
  (outlook.in_region, outlook.anywhere)
}

fn gain(amount: i128, at: Int) -> Gain { Gain { amount, setting: at } }

const no_gain = Gain { amount: 0, setting: none }

test "the outlook follows an exploration that has no cutoffs" {
  var explorer = Explorer.new(tens(6, noise: 1, slope: 3))
  expect explorer.outlook() is none

  explorer.observe(0, heat_at(0))
  expect gains(explorer) == (gain(60, at: 2), gain(81, at: 3))
  expect state(explorer) == :exploring(improvement(2, voucher: 0))
  explorer.observe(2, heat_at(2))
  expect gains(explorer) == (gain(30, at: 3), gain(41, at: 4))
  explorer.observe(3, heat_at(3))
  expect gains(explorer) == (no_gain, gain(21, at: 4))
  expect outlook_of(explorer)
    is Outlook { observations: 3, trials_left: none, state: :nothing_left, .. }
}

test "it's finished once the budget is used up, but still takes observations" {
  var explorer = heater(Cutoffs { budget: 2 })
  expect explore(edit explorer) == [(0, :improve), (2, :improve)]
  expect finishes_with(explorer, 2)
  expect outlook_of(explorer).trials_left == 0
  expect state(explorer) == :out_of_budget(improvement(3, voucher: 2))

  var stopped = copy explorer
  stopped.observe(3, [200])
  expect stopped.next() is :stopped(_) and stopped.outlook() is none

  explorer.observe(3, [80])
  expect finishes_with(explorer, 3)
  expect outlook_of(explorer).observations == 3 and outlook_of(explorer).trials_left == 0
  expect state(explorer) == :nothing_left
}

test "a budget that's just enough changes no trial, and nor does having none" {
  var explorer = heater(Cutoffs { budget: each(3, none) })
  expect explore(edit explorer) == [(0, :improve), (2, :improve), (3, :improve)]
  expect state(explorer) == :nothing_left
}

test "the first declared setting is proposed, even with the budget used up" {
  var explorer = heater(Cutoffs { budget: 1 })
  explorer.observe(5, [120])
  expect explorer.outlook() is none
  expect explore(edit explorer) == [(0, :improve)]
  expect finishes_with(explorer, 0)
  expect outlook_of(explorer).observations == 2 and outlook_of(explorer).trials_left == 0
  expect state(explorer) == :out_of_budget(improvement(2, voucher: 0))
}

test "an observation that's refused uses none of the budget" {
  var explorer = heater(Cutoffs { budget: 2 })
  expect explorer.observe(6, [0]) fails :unknown_setting(6)
  expect explore(edit explorer).size == 2
}

test "a trial is proposed only for a gain that's more than the margin" {
  (margin, trials) = each(
    (29, [(0, Purpose.improve), (2, Purpose.improve), (3, Purpose.improve)][..]),
    (30, [(0, Purpose.improve), (2, Purpose.improve), (3, Purpose.expand(4))][..]),
    (41, [(0, Purpose.improve), (2, Purpose.improve)][..]),
  )

  var explorer = heater(Cutoffs { margin: i128(margin) })
  expect explore(edit explorer) == trials
  expect finishes_with(explorer, trials[trials.size - 1].0)
}

test "the outlook says what a margin gave up" {
  var explorer = heater(Cutoffs { margin: 41, budget: each(none, 2) })
  _ = explore(edit explorer)
  expect gains(explorer) == (gain(30, at: 3), gain(41, at: 4))
  expect state(explorer) == :good_enough(improvement(3, voucher: 2))
}

test "the outlook says when an unlucky reading finished it" {
  var explorer = Explorer.new(tens(2, noise: 5, slope: 1))
  explorer.observe(0, [88])
  expect finishes_with(explorer, 0)
  expect gains(explorer) == (no_gain, gain(10, at: 1))
  expect state(explorer)
    == :needs_retry(Proposal { setting: 0, purpose: :expand(1), evidence: :declared })

  explorer.observe(0, [84])
  expect state(explorer) is :exploring(Proposal { setting: 1, purpose: :improve, .. })
}

test "noisy settings may be proposed until their trials are used up, unless a budget ends that" {
  problem = Problem { ..tens(6, noise: 11, slope: 3), trials_per_setting: 1000 }
  var explorer = Explorer.with_cutoffs(problem, each(Cutoffs {}, Cutoffs { margin: 22 }))
  expect explore(edit explorer).map(trial => trial.0).sorted()
    == List.filled_by(3000, at => at / 1000)
  expect finishes_with(explorer, 2)

  var budgeted = Explorer.with_cutoffs(problem, Cutoffs { budget: 10 })
  expect explore(edit budgeted).map(trial => trial.0) == [0, 2, 1, 1, 1, 1, 1, 1, 1, 1]
  expect finishes_with(budgeted, 2)

  var once_each = Explorer.new(tens(6, noise: 11, slope: 3))
  expect explore(edit once_each).size == 3 and finishes_with(once_each, 2)
}

// Four settings, whose heat is limited and whose cost is to be minimized, after a trial of the
// first.
fn costly(cost_slope: Int, cutoffs: Cutoffs) -> Explorer {
  var problem = Problem { ..tens(4, noise: 0, slope: 2), goal: :minimize("cost") }
  problem.metrics.push(Metric { name: "cost", noise: 0, slope: cost_slope, limit: :unlimited })
  var explorer = Explorer.with_cutoffs(problem, cutoffs)
  explorer.observe(0, [70, 50])
  explorer
}

test "a setting that's ruled out has no part in the outlook" {
  var explorer = costly(cost_slope: 1, Cutoffs {})
  expect gains(explorer) == (gain(10, at: 1), gain(30, at: 3))
  explorer.observe(3, [125, 20])
  expect gains(explorer) == (gain(10, at: 1), gain(10, at: 1))
}

test "gains are exact past 64 bits" {
  huge = 1 << 62
  var explorer = Explorer.new(Problem {
    distances: :points([[0], [huge]]),
    known_safe: [0],
    metrics: [Metric { name: "speed", noise: 0, slope: huge, limit: :unlimited }],
    goal: :maximize("speed"),
  })

  explorer.observe(0, [0])
  expect gains(explorer) == (gain(i128(huge) * huge, at: 1), gain(i128(huge) * huge, at: 1))
}

test "a margin of 0 drops expansions toward settings that can't be better" {
  :trial(expansion) = costly(cost_slope: 0, Cutoffs {}).next() else panic("nothing was proposed")
  expect expansion.setting == 1 and expansion.purpose == :expand(2)

  explorer = costly(cost_slope: 0, Cutoffs { margin: 0 })
  expect finishes_with(explorer, 0)
  expect gains(explorer) == (no_gain, no_gain)
  expect state(explorer) == :good_enough(expansion)
}

test "a target that was too near the recommendation counts again when that moves away" {
  var explorer = Explorer.with_cutoffs(
    Problem {
      distances: :points([[0], [10], [11], [12]]),
      known_safe: [0, 1, 2],
      metrics: [
        Metric { name: "heat", noise: 0, slope: 10, limit: :at_most(100) },
        Metric { name: "speed", noise: 50, slope: 1, limit: :unlimited },
      ],
      goal: :maximize("speed"),
    },
    Cutoffs { margin: 11 },
  )

  for speed in [0, 10, 20] {
    explorer.observe(1, [85, speed])
    expect finishes_with(explorer, 1)

    explorer.observe(0, [85, speed + 5])
    expect explorer.next() is :trial(Proposal { setting: 2, purpose: :expand(3), .. })
  }
}

test "a negative margin is refused, with the reason" {
  margin = each(-1, i128.min_value())
  expect heater(Cutoffs { margin, budget: each(0, 1) }) fails :negative_margin(margin)
  expect "{BadCutoffs.negative_margin(-1)}" == "the margin can't be negative, but is -1"
}

test "a budget below 1 is refused, with the reason" {
  budget = each(0, -1, Int.min_value())
  expect heater(Cutoffs { budget }) fails :budget_below_one(budget)
  expect "{BadCutoffs.budget_below_one(0)}" == "the budget has to be at least 1 trial, but is 0"
}

test "a fault in the problem is reported before one in the cutoffs" {
  expect Explorer.with_cutoffs(tens(0, noise: 1, slope: 3), Cutoffs {
    budget: 0,
  }) fails :unknown_safe_setting(0)
}
