// Explores a grid of 10,000 settings to the end.

import cautious { Explorer, Metric, Problem }

const side = 100

fn coordinates(setting: Int) -> List<Int> { [setting / side, setting % side] }

// Half of the grid is safe, and speed peaks at (25, 33).
fn measure(setting: Int) -> List<Int> {
  (x, y) = (setting / side, setting % side)
  [10 * (x + y), -10 * ((x - 25).abs() + (y - 33).abs())]
}

fn main() {
  var explorer = Explorer.new(Problem {
    distances: :points(List.filled_by(side * side, coordinates)),
    known_safe: [0],
    metrics: [
      Metric { name: "heat", noise: 4, slope: 20, limit: :at_most(1000) },
      Metric { name: "speed", noise: 4, slope: 20, limit: :unlimited },
    ],
    goal: :maximize("speed"),
  })

  while explorer.next() is :trial(proposal) {
    readings = measure(proposal.setting)
    if readings[0] > 1000 { panic("an unsafe setting was proposed") }
    explorer.observe(proposal.setting, readings)
  }

  :finished(best) = explorer.next() else panic("an honest system was stopped")
  if coordinates(best.setting) != [25, 33] { panic("the peak was missed") }

  // A trial at x + y = 97 reaches one step further, and one at 98 doesn't.
  if explorer.safe_settings().size != 99 * 100 / 2 { panic("the region is the wrong size") }
  Console.print("finished after {explorer.observations().size} trials")
}
