// Tunes README.md's heater, changing its power by at most 10 at a time.

import cautious { Explorer, Metric, Problem }

const powers = [0, 10, 20, 30, 40, 50]

fn main() {
  var explorer = Explorer.new(Problem {
    distances: :points(powers.map(power => [power])),
    known_safe: [0],
    metrics: [Metric { name: "heat", noise: 1, slope: 3, limit: :at_most(100) }],
    goal: :maximize("heat"),
  })

  // This prints "try 0", "try 10 on the way to 20", "try 20", "try 30" and "use 30".
  loop {
    (setting, remark) = match explorer.next_within(10) {
      :trial(wanted) => (wanted.setting, "")
      :stepping_stone(stone) =>
        (stone.setting, " on the way to {powers[stone.heading_for.setting]}")
      :jump(wanted) => (wanted.setting, " at a quiet moment")
      :finished(best) => return Console.print("use {powers[best.setting]}")
      :stopped(contradiction) => return Console.print("stopped: {contradiction}")
    }

    Console.print("try {powers[setting]}{remark}")
    explorer.observe(setting, [20 + 2 * powers[setting]])
  }
}
