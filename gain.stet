// How much a setting could beat the recommendation by.

import ./meaning { gain_of, is_setting }
import ./survey { Survey }

// The most by which a setting could beat the best one, in the goal's units, if it's within the
// limits.
pub fn gain_over(survey: Survey, best: Int, setting: Int) -> i128 {
  proved require is_setting(survey.problem, best) and is_setting(survey.problem, setting)

  claim result == gain_of(survey.problem, survey.goal_metric, survey.history, best, setting)

  (problem, metric) = (survey.problem, survey.problem.metrics[survey.goal_metric])
  hoped = problem.goal.best_score(metric.limit.narrow(survey.outcomes(setting)))
  feared = problem.goal.worst_score(metric.limit.narrow(survey.outcomes(best)))
  if hoped <= feared { return 0 }
  min(hoped - feared, metric.max_change(problem.distances.between(best, setting)))
}

// Whether each setting is outside the region, with a gain that's more than the margin.
pub fn worth_reaching(survey: Survey, best: Int, margin: i128) -> List<Bool> {
  proved require is_setting(survey.problem, best)

  claim result.size == survey.settings.size
  claim every setting, known in survey.settings {
    result[setting]
      == (not known.is_safe()
        and gain_of(survey.problem, survey.goal_metric, survey.history, best, setting) > margin)
  }

  List.filled_by(survey.settings.size, setting => {
    not survey.settings[setting].is_safe() and gain_over(survey, best, setting) > margin
  })
}

// Whether a setting is available, with a gain that's more than the margin.
pub fn is_improvement(
  survey: Survey,
  best: Int,
  setting: Int,
  margin: i128,
  has_cap: Bool,
) -> Bool {
  proved require is_setting(survey.problem, best) and is_setting(survey.problem, setting)

  survey.settings[setting].is_available(survey.problem, has_cap)
    and gain_over(survey, best, setting) > margin
}

// This stops at the first improvement, so it's quicker than listing them.
pub fn offers_improvement(survey: Survey, best: Int, margin: i128) -> Bool {
  proved require is_setting(survey.problem, best)

  claim result == has_improvement(survey, best, margin)

  for setting in 0..survey.settings.size {
    if is_improvement(survey, best, setting, margin, has_cap: true) { return true }
  }

  false
}

pub spec fn has_improvement(survey: Survey, best: Int, margin: i128) -> Bool {
  any setting, known in survey.settings {
    known.is_available(survey.problem)
      and gain_of(survey.problem, survey.goal_metric, survey.history, best, setting) > margin
  }
}
