// Finds observations that can't be true if the problem is.

import ./problem { Observation, Problem }

// A pair of facts that can't both be true within the bounds of the metric that's named.
pub type Contradiction =
  // Two observations differ by more than noise and the distance between them allow.
  | too_steep(metric: Text, earlier: Observation, later: Observation)
  // An observation puts a setting that was declared safe beyond a limit.
  | not_safe(metric: Text, declared: Int, observation: Observation)

pub Contradiction is Shown {
  fn text(self) -> Text {
    match self {
      :too_steep(metric, earlier, later) =>
        "{metric} differs by more than its bounds allow: {earlier}, and {later}"
      :not_safe(metric, declared, observation) =>
        "setting {declared} was declared safe, but its {metric} can't be: {observation}"
    }
  }
}

// What a new observation contradicts: the oldest observation that it can, or else a declaration.
pub fn find(problem: Problem, history: [Observation], later: Observation) -> Contradiction? {
  for earlier in history {
    if too_steep_metric(problem, earlier, later) is some(at) {
      return :too_steep(problem.metrics[at].name, earlier, later)
    }
  }

  for declared in problem.known_safe {
    if breached_metric(problem, later, declared) is some(at) {
      return :not_safe(problem.metrics[at].name, declared, later)
    }
  }

  none
}

fn too_steep_metric(problem: Problem, a: Observation, b: Observation) -> Size? {
  distance = problem.distances.between(a.setting, b.setting)
  for at, metric in problem.metrics {
    if metric.is_too_steep(a.readings[at], b.readings[at], distance) { return at }
  }

  none
}

// A metric that the observation shows to be beyond its limit at a setting, whatever the noise was.
fn breached_metric(problem: Problem, observation: Observation, setting: Int) -> Size? {
  distance = problem.distances.between(observation.setting, setting)
  for at, metric in problem.metrics {
    outcomes = metric.outcomes(observation.readings[at], distance)
    if not metric.limit.allows_some(outcomes) { return at }
  }

  none
}
