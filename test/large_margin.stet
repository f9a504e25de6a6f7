// Explores a grid of 10,000 settings with a margin, in the ways that make a search for targets
// slow.

import cautious { Cutoffs, Explorer, Interval, Metric, Problem, Proposal }

const side = 100

// Each of these takes a few seconds. Searching from every setting whenever the recommendation moved
// took minutes.
const time_allowed = 60s

// Half of the grid is safe. The function gives a setting's speed, after some number of trials.
fn explore(heat_slope: Int, noise: Int, margin: i128, speed: fn(Int, Int, Int) -> Int) -> Explorer {
  started = Clock.monotonic()
  problem = Problem {
    distances: :points(List.filled_by(side * side, setting => [setting / side, setting % side])),
    known_safe: [0],
    metrics: [
      Metric { name: "heat", noise: 4, slope: heat_slope, limit: :at_most(1000) },
      Metric { name: "speed", noise, slope: 20, limit: :unlimited },
    ],
    goal: :maximize("speed"),
  }

  var explorer = Explorer.with_cutoffs(problem, Cutoffs { margin }), trials = 0
  while explorer.next() is :trial(proposal) {
    (x, y) = (proposal.setting / side, proposal.setting % side)
    if 10 * (x + y) > 1000 { panic("an unsafe setting was proposed") }
    explorer.observe(proposal.setting, [10 * (x + y), speed(x, y, trials)])
    trials += 1
  }

  outlook = explorer.outlook() else panic("an honest system was stopped")
  if outlook.in_region.amount > max(margin, 2 * i128(noise)) { panic("it finished too soon") }

  taken = Clock.monotonic() - started
  Console.print("a margin of {margin} took {trials} trials and {taken}")
  if taken > time_allowed { panic("that's too slow") }
  explorer
}

// After the finish, two settings take turns as the recommendation.
fn compare_two_settings() {
  var explorer = explore(10, noise: 3000, margin: 2000, (_, _, _) => 0)
  if explorer.observations().size != 154 { panic("it proposed the wrong trials") }

  started = Clock.monotonic()
  for speed in 1..=1000 {
    (setting, heat) = if speed % 2 == 1 { (0, 0) } else { (4545, 900) }
    explorer.observe(setting, [heat, speed])
    if explorer.next() is :stopped(_) { panic("an honest system was stopped") }
    if Clock.monotonic() - started > 10s { panic("comparing two settings is too slow") }
  }

  Console.print("comparing two settings took {Clock.monotonic() - started}")
  :finished(best) = explorer.next() else panic("it isn't finished")
  if best.setting != 4545 or best.outcome != (Interval { low: -2000, high: 3002 }) {
    panic("the recommendation is wrong")
  }

  outlook = explorer.outlook() else panic("there's no outlook")
  if outlook.state is not :good_enough(Proposal { setting: 1424, purpose: :improve, .. }) {
    panic("the state is wrong")
  }
}

fn main() {
  // Speed has one peak, far from the limit.
  _ = explore(20, noise: 4, margin: 30, (x, y, _) => -10 * ((x - 25).abs() + (y - 33).abs()))

  // The most promising settings can only reach others that aren't worth it.
  _ = explore(10, noise: 4, margin: 30, (_, _, trials) => trials / 750)

  // Readings drift up within their noise, so the recommendation moves with every trial.
  _ = explore(10, noise: 3000, margin: 1000, (_, _, trials) => trials)

  compare_two_settings()
}
