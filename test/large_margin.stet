// Explores a grid of 10,000 settings with a margin, in the ways that make a search for targets
// slow.

import cautious { Cutoffs, Explorer, Metric, Problem }

const side = 100

// Each of these takes a few seconds. Searching from every setting whenever the recommendation moved
// took minutes.
const time_allowed = 60s

// Half of the grid is safe. The function gives a setting's speed, after some number of trials.
fn explore(heat_slope: Int, noise: Int, margin: i128, speed: fn(Int, Int, Int) -> Int) {
  started = Clock.monotonic()
  problem = Problem {
    distances: :points(List.filled_by(side * side, setting => [setting / side, setting % side])),
    known_safe: [0],
    metrics: [
      Metric { name: "heat", noise: 4, slope: heat_slope, limit: :at_most(1000) },
      Metric { name: "speed", noise, slope: 20, limit: :unlimited },
    ],
    goal: :maximize("speed"),
  }

  var explorer = Explorer.with_cutoffs(problem, Cutoffs { margin }), trials = 0
  while explorer.next() is :trial(proposal) {
    (x, y) = (proposal.setting / side, proposal.setting % side)
    if 10 * (x + y) > 1000 { panic("an unsafe setting was proposed") }
    explorer.observe(proposal.setting, [10 * (x + y), speed(x, y, trials)])
    trials += 1
  }

  outlook = explorer.outlook() else panic("an honest system was stopped")
  if outlook.in_region.amount > max(margin, 2 * i128(noise)) { panic("it finished too soon") }

  taken = Clock.monotonic() - started
  Console.print("a margin of {margin} took {trials} trials and {taken}")
  if taken > time_allowed { panic("that's too slow") }
}

fn main() {
  // Speed has one peak, far from the limit.
  explore(20, noise: 4, margin: 30, (x, y, _) => -10 * ((x - 25).abs() + (y - 33).abs()))

  // The most promising settings can only reach others that aren't worth it.
  explore(10, noise: 4, margin: 30, (_, _, trials) => trials / 750)

  // Readings drift up within their noise, so the recommendation moves with every trial.
  explore(10, noise: 3000, margin: 1000, (_, _, trials) => trials)
}
