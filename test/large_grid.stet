// Explores a grid of 10,000 settings to the end, without a stride and with one.

import cautious { Explorer, Metric, Problem }

const side = 100

fn coordinates(setting: Int) -> List<Int> { [setting / side, setting % side] }

// Half of the grid is safe, and speed peaks at (25, 33).
fn measure(setting: Int) -> List<Int> {
  (x, y) = (setting / side, setting % side)
  [10 * (x + y), -10 * ((x - 25).abs() + (y - 33).abs())]
}

fn start() -> Explorer {
  Explorer.new(Problem {
    distances: :points(List.filled_by(side * side, coordinates)),
    known_safe: [0],
    metrics: [
      Metric { name: "heat", noise: 4, slope: 20, limit: :at_most(1000) },
      Metric { name: "speed", noise: 4, slope: 20, limit: :unlimited },
    ],
    goal: :maximize("speed"),
  })
}

fn run_trial(edit explorer: Explorer, setting: Int) {
  readings = measure(setting)
  if readings[0] > 1000 { panic("an unsafe setting was proposed") }
  explorer.observe(setting, readings)
}

fn check_finish(explorer: Explorer) {
  :finished(best) = explorer.next() else panic("an honest system was stopped")
  if coordinates(best.setting) != [25, 33] { panic("the peak was missed") }

  // A trial at x + y = 97 reaches one step further, and one at 98 doesn't.
  if explorer.safe_settings().size != 99 * 100 / 2 { panic("the region is the wrong size") }
  Console.print("finished after {explorer.observations().size} trials")
}

fn main() {
  var direct = start()
  while direct.next() is :trial(proposal) { run_trial(edit direct, proposal.setting) }
  check_finish(direct)

  var gentle = start()
  loop {
    match gentle.next_within(5) {
      :trial(wanted) | :jump(wanted) => run_trial(edit gentle, wanted.setting)
      :stepping_stone(stone) => run_trial(edit gentle, stone.setting)
      :finished(_) | :stopped(_) => return check_finish(gentle)
    }
  }
}
