// How much a setting could beat the recommendation by.

import ./distances { distance_fits }
import ./meaning { ceiling, change, floor, gain_of, is_observation, is_setting }
import ./problem { Observation, Problem }
import ./survey { Survey }

// The most by which a setting could beat the best one, in the goal's units, if it's within the
// limits.
pub fn gain_over(survey: Survey, best: Int, setting: Int) -> i128 {
  proved require is_setting(survey.problem, best) and is_setting(survey.problem, setting)

  claim result == gain_of(survey.problem, survey.goal_metric, survey.history, best, setting)

  (goal, measured) = (survey.problem.goal, survey.problem.metrics[survey.goal_metric])
  hoped =
    goal.best_case(measured.limit.narrow(survey.settings[setting].outcomes[survey.goal_metric]))
  feared =
    goal.worst_case(measured.limit.narrow(survey.settings[best].outcomes[survey.goal_metric]))
  if not goal.is_better(hoped, feared) { return 0 }

  proof outcomes_are_bounded(survey.problem, survey.goal_metric, survey.history, setting)
  proof outcomes_are_bounded(survey.problem, survey.goal_metric, survey.history, best)
  min((hoped - feared).abs(), measured.max_change(survey.problem.distances.between(best, setting)))
}

// Whether each setting is outside the region, with a gain that's more than the margin.
pub fn worth_reaching(survey: Survey, best: Int, margin: i128) -> List<Bool> {
  proved require is_setting(survey.problem, best)

  claim result.size == survey.settings.size
  claim every setting, known in survey.settings {
    result[setting]
      == (not known.is_safe()
        and gain_of(survey.problem, survey.goal_metric, survey.history, best, setting) > margin)
  }

  List.filled_by(survey.settings.size, setting => {
    not survey.settings[setting].is_safe() and gain_over(survey, best, setting) > margin
  })
}

// Whether some safe setting with trials left has a gain that's more than the margin.
pub fn offers_improvement(survey: Survey, best: Int, margin: i128) -> Bool {
  proved require is_setting(survey.problem, best)

  claim result == has_improvement(survey, best, margin)

  for setting, known in survey.settings {
    if known.is_available(survey.problem) and gain_over(survey, best, setting) > margin {
      return true
    }
  }

  false
}

pub spec fn has_improvement(survey: Survey, best: Int, margin: i128) -> Bool {
  any setting, known in survey.settings {
    known.is_available(survey.problem)
      and gain_of(survey.problem, survey.goal_metric, survey.history, best, setting) > margin
  }
}

// One observation is enough to make the difference of two outcomes fit in an i128, though only
// just.
proof fn outcomes_are_bounded(problem: Problem, metric: Int, history: [Observation], setting: Int) {
  require problem.is_sensible() and 0 <= metric < problem.metrics.size
  require not history.is_empty() and is_observation(problem, history[history.size - 1])
  require is_setting(problem, setting)

  claim floor(problem, metric, history, setting) >= -(1 << 126)
  claim ceiling(problem, metric, history, setting) < 1 << 126

  from = history[history.size - 1].setting
  distance_fits(problem.distances, from, setting)

  // This leaves just enough room below 2^126 for a reading and its noise.
  prove change(problem, metric, from, setting) <= Int.max_value() * Int.max_value()
}
