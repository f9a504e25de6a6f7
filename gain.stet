// How much a setting could beat the recommendation by.

import ./distances { distance_fits }
import ./knowledge { Knowledge, summarizes }
import ./meaning { ceiling, change, floor, gain_of, is_observation, is_setting }
import ./problem { Observation, Problem }

// The most by which a setting could beat the best one, in the goal's units, if it's within the
// limits. Only the proof reads the history.
pub fn gain_over(
  problem: Problem,
  goal_metric: Size,
  history: [Observation],
  settings: [Knowledge],
  best: Int,
  setting: Int,
) -> i128 {
  proved require summarizes(problem, settings, history) and not history.is_empty()
  proved require problem.is_sensible() and goal_metric < problem.metrics.size
  proved require is_setting(problem, best) and is_setting(problem, setting)

  claim result == gain_of(problem, goal_metric, history, best, setting)

  (goal, measured) = (problem.goal, problem.metrics[goal_metric])
  hoped = goal.best_case(measured.limit.narrow(settings[setting].outcomes[goal_metric]))
  feared = goal.worst_case(measured.limit.narrow(settings[best].outcomes[goal_metric]))
  if not goal.is_better(hoped, feared) { return 0 }

  proof outcomes_are_bounded(problem, goal_metric, history, setting)
  proof outcomes_are_bounded(problem, goal_metric, history, best)
  min((hoped - feared).abs(), measured.max_change(problem.distances.between(best, setting)))
}

// Whether each setting is outside the region, with a gain that's more than the margin.
pub fn worth_reaching(
  problem: Problem,
  goal_metric: Size,
  history: [Observation],
  settings: [Knowledge],
  best: Int,
  margin: i128,
) -> List<Bool> {
  proved require summarizes(problem, settings, history) and not history.is_empty()
  proved require problem.is_sensible() and goal_metric < problem.metrics.size
  proved require is_setting(problem, best)

  claim result.size == settings.size
  claim every setting, known in settings {
    result[setting]
      == (not known.is_safe() and gain_of(problem, goal_metric, history, best, setting) > margin)
  }

  List.filled_by(settings.size, setting => {
    not settings[setting].is_safe()
      and gain_over(problem, goal_metric, history, settings, best, setting) > margin
  })
}

// Whether some safe setting with trials left has a gain that's more than the margin.
pub fn offers_improvement(
  problem: Problem,
  goal_metric: Size,
  history: [Observation],
  settings: [Knowledge],
  best: Int,
  margin: i128,
) -> Bool {
  proved require summarizes(problem, settings, history) and not history.is_empty()
  proved require problem.is_sensible() and goal_metric < problem.metrics.size
  proved require is_setting(problem, best)

  claim result == has_improvement(problem, goal_metric, history, settings, best, margin)

  for setting, known in settings {
    if known.is_available(problem)
        and gain_over(problem, goal_metric, history, settings, best, setting) > margin {
      return true
    }
  }

  false
}

pub spec fn has_improvement(
  problem: Problem,
  goal_metric: Int,
  history: [Observation],
  settings: [Knowledge],
  best: Int,
  margin: i128,
) -> Bool {
  any setting, known in settings {
    known.is_available(problem) and gain_of(problem, goal_metric, history, best, setting) > margin
  }
}

// One observation is enough to make the difference of two outcomes fit in an i128, though only
// just.
proof fn outcomes_are_bounded(problem: Problem, metric: Int, history: [Observation], setting: Int) {
  require problem.is_sensible() and 0 <= metric < problem.metrics.size
  require not history.is_empty() and is_observation(problem, history[history.size - 1])
  require is_setting(problem, setting)

  claim floor(problem, metric, history, setting) >= -(1 << 126)
  claim ceiling(problem, metric, history, setting) < 1 << 126

  from = history[history.size - 1].setting
  distance_fits(problem.distances, from, setting)

  // This leaves just enough room below 2^126 for a reading and its noise.
  prove change(problem, metric, from, setting) <= Int.max_value() * Int.max_value()
}
