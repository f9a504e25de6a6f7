// Large problems that need little work. A test has a limit on its steps, which these would pass
// many times over if they looked at every pair of settings.

import cautious { Explorer, Metric, Problem }

const count = 200_000

test "one reading can vouch for a large problem at once" {
  var explorer = Explorer.new(Problem {
    distances: :points(List.filled_by(count, setting => [setting])),
    known_safe: [0],
    metrics: [Metric { name: "load", noise: 0, slope: 1, limit: :at_most(count) }],
    goal: :minimize("load"),
  })

  explorer.observe(0, [0])
  expect explorer.safe_settings().size == count
}
