// Finds observations that can't be true if the problem is.

import ./knowledge { Knowledge }
import ./meaning {
  agree, disagree, fits, is_consistent, is_observation, is_setting, is_well_formed,
  one_observation_disagrees, shows_unsafe,
}
import ./problem { Observation, Problem }

// A pair of facts that can't both be true within the bounds of the metric that's named.
pub type Contradiction =
  // Two observations differ by more than noise and the distance between them allow.
  | too_steep(metric: Text, earlier: Observation, later: Observation)
  // An observation puts a setting that was declared safe beyond a limit.
  | not_safe(metric: Text, declared: Int, observation: Observation)

pub Contradiction is Shown {
  fn text(self) -> Text {
    match self {
      :too_steep(metric, earlier, later) =>
        "{metric} differs by more than its bounds allow: {earlier}, and {later}"
      :not_safe(metric, declared, observation) =>
        "setting {declared} was declared safe, but its {metric} can't be: {observation}"
    }
  }
}

// What a new observation contradicts: the oldest observation that it can, or else a declaration.
// `known` is what the history says about that observation's setting.
pub fn find(
  problem: Problem,
  history: [Observation],
  known: Knowledge,
  later: Observation,
) -> Contradiction? {
  proved require is_well_formed(problem.distances)
  proved require every seen in history { is_observation(problem, seen) }
  proved require is_observation(problem, later)
  proved require known.has_results_of(problem, later.setting, history)
  proved require every declared in problem.known_safe { is_setting(problem, declared) }

  claim (result is none) == fits(problem, history, later)
  claim if result is some(found) { found.is_real(problem, history + [later]) }
  claim if result is some(found) { found.is_oldest_for(problem, history, later) }

  // The history is only read to name a conflict, which happens once in an exploration.
  if not known.could_read(problem, later.readings) {
    for earlier in history {
      if too_steep_metric(problem, earlier, later) is some(at) {
        return :too_steep(problem.metrics[at].name, earlier, later)
      }
    }
  }

  prove every metric in 0..problem.metrics.size {
    every earlier in history { not disagree(problem, metric, earlier, later) }
  } by {
    one_observation_disagrees(problem, metric, history, later)
  }

  for declared in problem.known_safe {
    if breached_metric(problem, later, declared) is some(at) {
      return :not_safe(problem.metrics[at].name, declared, later)
    }
  }

  none
}

fn too_steep_metric(problem: Problem, a: Observation, b: Observation) -> Size? {
  proved require is_well_formed(problem.distances)
  proved require is_observation(problem, a) and is_observation(problem, b)

  claim match result {
    some(at) => at < problem.metrics.size and disagree(problem, at, a, b)
    none => agree(problem, a, b)
  }

  distance = problem.distances.between(a.setting, b.setting)
  for at, metric in problem.metrics {
    if metric.is_too_steep(a.readings[at], b.readings[at], distance) { return at }
  }

  none
}

// A metric that the observation shows to be beyond its limit at a setting, whatever the noise was.
fn breached_metric(problem: Problem, observation: Observation, setting: Int) -> Size? {
  proved require is_well_formed(problem.distances)
  proved require is_observation(problem, observation) and is_setting(problem, setting)

  claim match result {
    some(at) => at < problem.metrics.size and shows_unsafe(problem, at, observation, setting)
    none => every at in 0..problem.metrics.size {
      not shows_unsafe(problem, at, observation, setting)
    }
  }

  distance = problem.distances.between(observation.setting, setting)
  for at, metric in problem.metrics {
    outcomes = metric.outcomes(observation.readings[at], distance)
    if not metric.limit.allows_some(outcomes) { return at }
  }

  none
}

// Whether both halves of the pair were given, and they do conflict in the metric that's named.
pub spec fn Contradiction.is_real(self, problem: Problem, history: [Observation]) -> Bool {
  match self {
    :too_steep(name, earlier, later) => history.has(earlier)
      and history.has(later)
      and any at, metric in problem.metrics {
        metric.name == name and disagree(problem, at, earlier, later)
      }
    :not_safe(name, declared, seen) => problem.known_safe.has(declared)
      and history.has(seen)
      and any at, metric in problem.metrics {
        metric.name == name and shows_unsafe(problem, at, seen, declared)
      }
  }
}

// Whether this is the pair to report for the first observation that caused a contradiction.
pub spec fn Contradiction.is_first(self, problem: Problem, history: [Observation]) -> Bool {
  latest = history.last() else return false
  earlier = history[..history.size - 1]
  if is_consistent(problem, earlier) {
    @is_oldest_for(problem, earlier, latest)
  } else {
    @is_first(problem, earlier)
  }
}

// Whether one half is the latest observation, and that agrees with all that are older than the
// other half. A declaration comes after every observation.
pub spec fn Contradiction.is_oldest_for(
  self,
  problem: Problem,
  history: [Observation],
  latest: Observation,
) -> Bool {
  match self {
    :too_steep(_, earlier, later) => later == latest and any at, seen in history {
      seen == earlier and every before in 0..at { agree(problem, history[before], latest) }
    }
    :not_safe(_, _, later) => later == latest
      and every seen in history { agree(problem, seen, latest) }
  }
}
