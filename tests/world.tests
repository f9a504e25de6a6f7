// Random small systems that really do obey their problem's bounds.

import cautious { Distances, Limit, Metric, Problem }
import random { Rng }
import ./model { Model, allows, numbers }

// truth has each metric's true outcome at each setting.
pub data World { problem: Problem, truth: List<List<Int>> }

pub fn World.new(edit rng: Rng) -> World {
  count = rng.between(1, 12)
  metrics = List.filled_by(rng.between(1, 3), at => {
    Metric { name: "m{at}", noise: rng.below(3), slope: rng.below(4), limit: :unlimited }
  })

  name = metrics[rng.below(metrics.size)].name
  var problem = Problem {
    distances: random_distances(edit rng, count),
    known_safe: List.filled_by(rng.between(1, 2), _ => rng.below(count)),
    goal: if rng.chance(0.5) { :maximize(name) } else { :minimize(name) },
    metrics,
    trials_per_setting: rng.between(1, 2),
  }

  model = Model { problem }
  truth = model.metrics().map(metric => random_outcomes(edit rng, model, metric))
  for at, outcomes in truth {
    problem.metrics[at].limit =
      random_limit(edit rng, problem.known_safe.map(safe => outcomes[safe]))
  }

  World { problem, truth }
}

// Points on one or two axes, or a ring.
fn random_distances(edit rng: Rng, count: Int) -> Distances {
  axes = rng.below(3)
  all = numbers(0, count)
  if axes > 0 {
    return :points(all.map(_ => List.filled_by(axes, _ => rng.below(10 / axes))))
  }

  :matrix(all.map(a => all.map(b => min((a - b).abs(), count - (a - b).abs()))))
}

// Each outcome is within reach of those before it, and often as far away as the slope allows.
fn random_outcomes(edit rng: Rng, model: Model, metric: Int) -> List<Int> {
  var outcomes = List<Int>()
  for setting in model.settings() {
    var low = -50, high = 50
    for other, outcome in outcomes {
      low = max(low, outcome - model.change(metric, other, setting))
      high = min(high, outcome + model.change(metric, other, setting))
    }

    choices = [low, high, rng.between(low, high)]
    outcomes.push(choices[rng.below(3)])
  }

  outcomes
}

fn random_limit(edit rng: Rng, safe_outcomes: [Int]) -> Limit {
  sorted = safe_outcomes.sorted()
  low = sorted[0] - rng.below(12)
  high = sorted[sorted.size - 1] + rng.below(12)
  choices = [Limit.unlimited, Limit.at_most(high), Limit.at_least(low), Limit.between(low, high)]
  choices[rng.below(4)]
}

// Readings that may be off by their noise, and by `excess` more.
pub fn World.measure(self, edit rng: Rng, setting: Int, excess: Int = 0) -> List<Int> {
  List.filled_by(@truth.size, at => {
    error = @problem.metrics[at].noise + excess
    @truth[at][setting] + rng.between(-error, error)
  })
}

pub fn World.is_safe(self, setting: Int) -> Bool {
  numbers(0, @truth.size).all(at => allows(@problem.metrics[at].limit, @truth[at][setting]))
}
