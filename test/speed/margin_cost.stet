// Draws large problems and histories, and checks that a margin makes them only a few times slower.
// After each report it asks in every way, so that the waiting can't just move to another call.

import cautious { Cutoffs, Explorer, Metric, Observation, Problem }
import random { Rng }

fn time_to_replay(problem: Problem, cutoffs: Cutoffs, history: [Observation]) -> Duration {
  started = Clock.monotonic()
  var explorer = Explorer.with_cutoffs(problem, cutoffs)
  for seen in history {
    explorer.observe(seen.setting, seen.readings)
    outlook = explorer.outlook() else panic("an honest system was stopped")
    finishes = [explorer.next() is :finished(_), explorer.next_within(1) is :finished(_)]
    if finishes.has(outlook.state is :exploring(_)) { panic("the answers disagree") }
  }

  Clock.monotonic() - started
}

fn check_cost(name: Str, problem: Problem, margin: i128, history: [Observation]) {
  plain = time_to_replay(problem, Cutoffs {}, history)
  taken = time_to_replay(problem, Cutoffs { margin }, history)
  Console.print("{name} took {taken} with a margin of {margin}, and {plain} with none")

  // The extra half second is for a busy machine.
  if taken > plain * 8 + 500ms { panic("the margin made it too slow") }
}

// A long line, numbered in any order, of which all but the last few positions are safe.
fn check_few_outside(edit rng: Rng) {
  count = 50_000
  edge = count - rng.between(2, 20)
  var positions = List.filled_by(count, position => position)
  if rng.chance(0.5) { positions.reverse() }
  if rng.chance(0.3) { rng.shuffle(edit positions) }

  history = [0, rng.below(count), edge, rng.below(count)].map(position => {
    Observation {
      setting: positions.find(position) else panic("no such position"),
      readings: [position],
    }
  })

  noise = rng.between(1, 3)
  problem = Problem {
    distances: :points(positions.map(position => [position])),
    known_safe: [history[0].setting],
    metrics: [Metric { name: "load", noise, slope: 1, limit: :at_most(edge + noise) }],
    goal: if rng.chance(0.7) { :minimize("load") } else { :maximize("load") },
    trials_per_setting: rng.between(1, 2),
  }

  check_cost("a line", problem, rng.below(20), history)
}

// Two clusters of settings, about a margin apart, and all but a few of the first are declared safe.
// Some rivals are reported in turn, and each is better than the last. So the recommendation keeps
// moving, and much of the far cluster goes in and out of the margin.
fn check_rivals(edit rng: Rng) {
  (cluster_size, gap) = (2000, 300)
  points: List<List<Int>> = List.filled_by(2 * cluster_size, setting => {
    [setting / cluster_size * gap + rng.below(100), rng.below(100)]
  })

  // A heat of 0 vouches for no other point, but a luckier reading might.
  noise = rng.below(gap / 2)
  safe_count = cluster_size - rng.between(1, 20)
  problem = Problem {
    distances: :points(points),
    known_safe: List.filled_by(safe_count, setting => setting),
    metrics: [
      Metric { name: "heat", noise, slope: 1, limit: :at_most(noise) },
      Metric { name: "speed", noise: 100_000, slope: 1, limit: :unlimited },
    ],
    goal: :maximize("speed"),
  }

  rivals = List.filled_by([2, 2, 3, 100][rng.below(4)], _ => rng.below(safe_count))
  (step, also_falls) = (rng.between(1, 300), rng.chance(0.5))
  var history = List<Observation>()
  for report in 1..=200 {
    setting = rivals[report % rivals.size]
    history.push(Observation { setting, readings: [0, step * report] })
    if also_falls {
      history.push(Observation { setting, readings: [0, -step * report] })
    }
  }

  check_cost("{rivals.size} rivals", problem, gap + rng.below(100), history)
}

pub fn check_drawn_problems() {
  for seed in 0..12 {
    var rng = random.new(seed)
    check_few_outside(edit rng)
    check_rivals(edit rng)
  }
}
