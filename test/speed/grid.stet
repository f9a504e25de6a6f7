// A grid of 10,000 settings, of which half are safe. Setting 100 * x + y is the point (x, y).

import cautious { Cutoffs, Explorer, Metric, Problem }

const side = 100

// An exploration takes a few seconds. Searching from every setting whenever the recommendation
// moved took minutes.
const time_allowed = 60s

pub fn problem(heat_slope: Int, speed_noise: Int) -> Problem {
  Problem {
    distances: :points(List.filled_by(side * side, setting => [setting / side, setting % side])),
    known_safe: [0],
    metrics: [
      Metric { name: "heat", noise: 4, slope: heat_slope, limit: :at_most(1000) },
      Metric { name: "speed", noise: speed_noise, slope: 20, limit: :unlimited },
    ],
    goal: :maximize("speed"),
  }
}

pub const peak = 25 * side + 33

// A speed that falls away on every side of the peak, which is far from the limit.
pub fn peaked_speed(setting: Int) -> Int {
  -10 * ((setting / side - peak / side).abs() + (setting % side - peak % side).abs())
}

// Reports a setting's heat, with this speed.
pub fn run_trial(edit explorer: Explorer, setting: Int, speed: Int) {
  heat = 10 * (setting / side + setting % side)
  if heat > 1000 { panic("an unsafe setting was proposed") }
  explorer.observe(setting, [heat, speed])
}

// Makes every trial that's proposed. The function gives a setting's speed, after some number of
// trials.
pub fn explore(
  heat_slope: Int,
  speed_noise: Int,
  margin: i128,
  speed: fn(Int, Int) -> Int,
) -> Explorer {
  started = Clock.monotonic()
  var explorer = Explorer.with_cutoffs(problem(heat_slope, speed_noise), Cutoffs { margin })
  var trials = 0
  while explorer.next() is :trial(proposal) {
    run_trial(edit explorer, proposal.setting, speed(proposal.setting, trials))
    trials += 1
  }

  outlook = explorer.outlook() else panic("an honest system was stopped")
  if outlook.in_region.amount > max(margin, 2 * i128(speed_noise)) { panic("it finished too soon") }

  taken = Clock.monotonic() - started
  Console.print("a margin of {margin} took {trials} trials and {taken}")
  if taken > time_allowed { panic("that's too slow") }
  explorer
}
