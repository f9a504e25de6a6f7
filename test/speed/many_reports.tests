// Long histories. A test has a time limit, which these would exceed if each report were compared
// with all of those before it.

import cautious { Cutoffs, Explorer, Interval, Proposal }
import /tests/samples { heat_at, heater, seen, tens }

// Three days of readings, at one a second.
const reports = 259_200

test "days of readings after the finish are all kept, and still catch a contradiction" {
  var explorer = heater(Cutoffs {})
  for setting in [0, 2, 3] { explorer.observe(setting, heat_at(setting)) }
  for report in 0..reports { explorer.observe(3, [79 + report % 3]) }

  :finished(best) = explorer.next() else panic("it isn't finished")
  expect best.setting == 3 and best.outcome == Interval { low: 80, high: 80 }
  expect explorer.observations().size == 259_203

  explorer.observe(3, [82])
  expect explorer.next() == :stopped(:too_steep("heat", seen(3, [79]), seen(3, [82])))
}

test "after days of readings that never repeat, a contradiction has the oldest that conflicts" {
  var problem = tens(6, noise: 200_000, slope: 3)
  problem.metrics[0].limit = :unlimited
  var explorer = Explorer.new(problem)
  for heat in 0..reports { explorer.observe(0, [heat]) }
  expect explorer.next() is :trial(Proposal { setting: 5, purpose: :improve, .. })

  explorer.observe(0, [-150_000])
  expect explorer.next() == :stopped(:too_steep("heat", seen(0, [250_001]), seen(0, [-150_000])))
}
