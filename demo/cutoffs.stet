// Stops README.md's heater early, with a margin and a budget, and says what that gave up.

import cautious { Cutoffs, Explorer, Metric, Problem }

const powers = [0, 10, 20, 30, 40, 50]

fn main() {
  problem = Problem {
    distances: :points(powers.map(power => [power])),
    known_safe: [0],
    metrics: [Metric { name: "heat", noise: 1, slope: 3, limit: :at_most(100) }],
    goal: :maximize("heat"),
  }

  // A trial has to offer more than 41 units of heat, and there can be at most 5.
  var explorer = Explorer.with_cutoffs(problem, Cutoffs { margin: 41, budget: 5 })
  while explorer.next() is :trial(proposal) {
    explorer.observe(proposal.setting, [20 + 2 * powers[proposal.setting]])
  }

  outlook = explorer.outlook() else return Console.print("stopped by a contradiction")
  Console.print("at most {outlook.anywhere.amount} to gain")  // at most 41 to gain
  if outlook.state is :good_enough(skipped) {
    Console.print("you could still try {powers[skipped.setting]}")  // you could still try 30
  }
}
