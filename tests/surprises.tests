// Worked examples of answers that follow the rules, but that may surprise a user.

import cautious { Cutoffs, Explorer, Gain, Interval, Metric, Problem, Proposal }
import ./samples { finishes_with, heat, heater, outlook_of, row, seen, speed, state, tens }

fn final_range(explorer: Explorer) -> (Int, Interval) {
  :finished(best) = explorer.next() else panic("it isn't finished")
  (best.setting, best.outcome)
}

test "a limit that's narrower than twice the noise never vouches for anything" {
  band = Metric { name: "heat", noise: 11, slope: 1, limit: :between(40, 60) }
  var noisy = Explorer.new(row(6, [band]))
  noisy.observe(0, [50])
  expect noisy.safe_settings() == [0] and state(noisy) == :nothing_left
  expect final_range(noisy) == (0, Interval { low: 39, high: 61 })

  var quieter = Explorer.new(row(6, [Metric { ..band, noise: 9 }]))
  quieter.observe(0, [50])
  expect quieter.safe_settings() == [0, 1]
  expect quieter.next() is :trial(Proposal { setting: 1, purpose: :improve, .. })
}

test "a declared setting's range can reach past its limit" {
  var hot = Explorer.new(tens(6, noise: 5, slope: 3))
  hot.observe(0, [105])
  expect final_range(hot) == (0, Interval { low: 100, high: 110 })

  var hotter = Explorer.new(tens(6, noise: 5, slope: 3))
  hotter.observe(0, [106])
  expect hotter.next() == :stopped(:not_safe("heat", 0, seen(0, [106])))
}

test "a stop lasts until the history is replayed with looser bounds" {
  history = [seen(0, [20]), seen(1, [55]), seen(2, [60])]
  var stopped = heater(Cutoffs {})
  for trial in history { stopped.observe(trial.setting, trial.readings) }
  expect stopped.next() == :stopped(:too_steep("heat", history[0], history[1]))
  expect stopped.observations() == history

  var looser = Explorer.new(tens(6, noise: 1, slope: 4))
  for trial in stopped.observations() { looser.observe(trial.setting, trial.readings) }
  expect final_range(looser) == (2, Interval { low: 59, high: 61 })
  expect state(looser) is :needs_retry(Proposal { setting: 2, purpose: :expand(3), .. })
}

test "no stepping stone leads to the recommendation at the finish" {
  var explorer = Explorer.new(row(11, [Metric { ..speed, slope: 2 }]))
  expect explorer.next_within(1) is :trial(Proposal { setting: 0, .. })
  explorer.observe(0, [0])
  for position in 1..=7 {
    :stepping_stone(stone) = explorer.next_within(1) else panic("there's no stepping stone")
    expect stone.setting == position and stone.heading_for.setting == 10
    explorer.observe(position, [-position])
  }

  expect explorer.next_within(1) is :finished(best) and best.setting == 0
}

// Explores a row whose speed falls as far as position 30, and then rises to its best at 100.
fn across_a_dip(cutoffs: Cutoffs) -> Explorer {
  problem = row(101, [Metric { ..heat, noise: 0 }, Metric { ..speed, slope: 1 }])
  var explorer = Explorer.with_cutoffs(problem, cutoffs)
  while explorer.next() is :trial(proposal) {
    explorer.observe(proposal.setting, [0, (proposal.setting - 30).abs() - 30])
  }

  explorer
}

test "even a margin of 0 can finish at a dip, and only the outlook shows the loss" {
  thorough = across_a_dip(Cutoffs {})
  expect thorough.observations().map(trial => trial.setting) == List.filled_by(11, at => 10 * at)
  expect finishes_with(thorough, 100)

  hasty = across_a_dip(Cutoffs { margin: 0 })
  expect hasty.observations().map(trial => trial.setting) == [0, 10, 20, 30]
  expect finishes_with(hasty, 0)
  expect state(hasty) is :good_enough(Proposal { setting: 40, purpose: :expand(41), .. })
  expect outlook_of(hasty).anywhere == Gain { amount: 40, setting: 100 }
}

test "two observations that each clear one limit don't vouch together" {
  exact = Metric { ..heat, noise: 0 }
  var explorer = Explorer.new(Problem {
    ..row(3, [exact, Metric { ..exact, name: "load" }]),
    known_safe: [0, 2],
    goal: :maximize("heat"),
  })

  explorer.observe(0, [90, 95])
  explorer.observe(2, [95, 90])
  expect explorer.safe_settings() == [0, 2]
  expect finishes_with(explorer, 2) and state(explorer) == :nothing_left
  expect outlook_of(explorer).anywhere == Gain { amount: 5, setting: 1 }
}
