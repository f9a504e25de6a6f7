// Large problems that need little work. A test has a limit on its steps, which these would exceed
// if they looked at every pair of settings.

import cautious { Cutoffs, Explorer, Interval, Metric, Problem, Proposal }
import /tests/samples { row, state }

const count = 200_000

// A long row, whose load is to be minimized.
fn long_row(noise: Int, most_load: Int) -> Problem {
  load = Metric { name: "load", noise, slope: 1, limit: :at_most(most_load) }
  Problem { ..row(count, [load]), goal: :minimize("load") }
}

test "one reading can vouch for a large problem at once" {
  var explorer = Explorer.new(long_row(noise: 0, most_load: count))
  explorer.observe(0, [0])
  expect explorer.safe_settings().size == count
}

test "work doesn't grow as the square of the region, however that became safe" {
  // A few settings may be too far away to reach, and may come anywhere in the order.
  distant: List<Int> = each([], [0, count / 2, count - 1])
  near = List.filled_by(count, setting => setting).filter(setting => not distant.has(setting))
  (known_safe, most_load) = each((near, count), ([1], 2 * count), ([1], count / 2 + 5))
  var explorer = Explorer.new(Problem {
    ..long_row(noise: 0, most_load),
    distances: :points(List.filled_by(count, at => [if distant.has(at) { 9 * count } else { at }])),
    known_safe,
  })

  // The load is lowest in the middle. Under the tightest limit, the first reading vouches for only
  // its neighbors, and the second for the rest.
  for setting in [1, count / 2 + 1] {
    explorer.observe(setting, [(setting - count / 2).abs()])
    expect explorer.next() is :trial(_)
  }

  expect explorer.safe_settings() == near
}

test "with a margin, one report can show that a whole region leads nowhere" {
  problem = long_row(noise: 1, most_load: count - 1)
  var explorer = Explorer.with_cutoffs(problem, Cutoffs { margin: 5 })
  for setting in [0, count - 2] { explorer.observe(setting, [setting]) }

  :finished(best) = explorer.next() else panic("it isn't finished")
  expect best.setting == 0 and best.outcome == Interval { low: -1, high: 1 }
  expect explorer.next_within(1) == :finished(best)
  expect state(explorer) is :good_enough(Proposal { setting: 1, purpose: :improve, .. })
}
