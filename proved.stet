// What's proved of a whole exploration, and of the real system. This file is only here for its
// proofs. `truth` has each metric's true outcome at each setting.

part proofs/ending, proofs/explanation, proofs/outlook, proofs/striding

import ./cautious { BadObservation, BadStride, Contradiction, Explorer, Move, Recommendation }
import ./meaning {
  ceiling, change, disagree, distance_of, floor, gain_of, highest, is_consistent, is_in_region,
  is_ruled_out, is_setting, is_too_high, is_too_low, item, limit_of, lowest, may_add, may_clear,
  noise_of, rows_of, shows_safe, shows_unsafe, trials_of,
}
import ./problem { Observation, Problem }

pub proof fn no_limit_is_breached(explorer: Explorer, truth: [List<Int>]) {
  require is_true(explorer.problem, explorer.observations(), truth)

  claim every setting in explorer.safe_settings() { is_safe(explorer.problem, truth, setting) }
  claim if explorer.next() returns step and step is :trial(proposal) {
    is_safe(explorer.problem, truth, proposal.setting)
  }

  claim if explorer.recommendation() is some(best) {
    is_safe(explorer.problem, truth, best.setting)
  }
}

pub proof fn there_is_no_false_alarm(explorer: Explorer, truth: [List<Int>]) {
  require is_true(explorer.problem, explorer.observations(), truth)

  claim if explorer.next() returns step { step is not :stopped(_) }

  if explorer.contradiction() is some(reason) {
    truth_has_no_contradiction(explorer.problem, explorer.observations(), truth, reason)
  }
}

// Comparing pairs is enough: while no pair conflicts, some system fits all that was stated and
// seen.
pub proof fn no_contradiction_is_missed(explorer: Explorer) {
  spec history = explorer.observations()

  claim if explorer.next() returns step and step is not :stopped(_) {
    is_true(explorer.problem, history, explanation(explorer.problem, history))
  }

  if explorer.contradiction() is none {
    explanation_is_true(explorer.problem, explorer.observations())
  }
}

pub proof fn the_true_outcome_is_in_the_range(explorer: Explorer, truth: [List<Int>]) {
  require is_true(explorer.problem, explorer.observations(), truth)

  claim if explorer.recommendation() is some(best) { is_accurate(explorer, truth, best) }
  claim if explorer.next() returns step and step is :finished(best) {
    is_accurate(explorer, truth, best)
  }

  chosen = explorer.recommendation() else return
  history = explorer.observations()
  truth_is_bracketed(explorer.problem, history, truth, explorer.goal_metric, chosen.setting)
}

pub proof fn no_safe_setting_is_much_better(explorer: Explorer, truth: [List<Int>], other: Int) {
  require is_true(explorer.problem, explorer.observations(), truth)
  require explorer.is_known_safe(other)

  spec margin = explorer.cutoffs.margin else 0

  claim if explorer.next() returns step and step is :finished(best) and has_budget_left(explorer) {
    score(explorer, truth, other) - score(explorer, truth, best.setting)
      <= max(2 * noise_of(explorer.problem, explorer.goal_metric), margin)
  }

  // One that could still have been tried is no better at all, or not by more than the margin.
  claim if explorer.next() returns step and step is :finished(best) and explorer.may_try(other) {
    score(explorer, truth, other) - score(explorer, truth, best.setting) <= margin
  }

  :finished(chosen) = explorer.next() else return
  history = explorer.observations()
  truth_is_bracketed(explorer.problem, history, truth, explorer.goal_metric, other)
  region_is_safe(explorer.problem, history, truth, other)
  gain_covers_the_lead(explorer, truth, chosen.setting, other)
}

pub proof fn no_trial_would_enlarge_the_region(
  explorer: Explorer,
  truth: [List<Int>],
  skipped: Observation,
  target: Int,
) {
  require is_true(explorer.problem, explorer.observations(), truth)
  require explorer.may_try(skipped.setting) and is_within_noise(explorer.problem, skipped, truth)
  require is_setting(explorer.problem, target) and shows_safe(explorer.problem, skipped, target)

  // A margin may leave out a setting that could have been added, but only if it's no great loss.
  claim if explorer.next() returns step and step is :finished(best) {
    explorer.is_known_safe(target)
      or (explorer.cutoffs.margin is some(margin)
        and score(explorer, truth, target) - score(explorer, truth, best.setting) <= margin)
  }

  true_readings_count_as_possible(explorer.problem, explorer.observations(), truth, skipped, target)

  chosen = explorer.recommendation() else return
  gain_covers_the_lead(explorer, truth, chosen.setting, target)
}

spec fn has_budget_left(explorer: Explorer) -> Bool {
  if explorer.cutoffs.budget is some(budget) { explorer.observations().size < budget }
}

spec fn outcome(truth: [List<Int>], metric: Int, setting: Int) -> Int {
  if truth.get(metric) is some(outcomes) { item(outcomes, setting) } else { 0 }
}

spec fn score(explorer: Explorer, truth: [List<Int>], setting: Int) -> Int {
  match explorer.problem.goal {
    :maximize(_) => outcome(truth, explorer.goal_metric, setting)
    :minimize(_) => -outcome(truth, explorer.goal_metric, setting)
  }
}

// Whether the range holds the true outcome, and is no wider than one reading's noise makes it.
spec fn is_accurate(explorer: Explorer, truth: [List<Int>], best: Recommendation) -> Bool {
  best.outcome.low <= outcome(truth, explorer.goal_metric, best.setting) <= best.outcome.high
    and best.outcome.high - best.outcome.low <= 2 * noise_of(explorer.problem, explorer.goal_metric)
}

spec fn is_safe(problem: Problem, truth: [List<Int>], setting: Int) -> Bool {
  every at, metric in problem.metrics {
    match metric.limit {
      :unlimited => true
      :at_most(high) => outcome(truth, at, setting) <= high
      :at_least(low) => outcome(truth, at, setting) >= low
      :between(low, high) => low <= outcome(truth, at, setting) <= high
    }
  }
}

// The three things that the user vouches for: the safe settings, the slopes and the noise.
spec fn is_true(problem: Problem, history: [Observation], truth: [List<Int>]) -> Bool {
  (every declared in problem.known_safe { is_safe(problem, truth, declared) })
    and obeys_slopes(problem, truth)
    and every seen in history { is_within_noise(problem, seen, truth) }
}

spec fn obeys_slopes(problem: Problem, truth: [List<Int>]) -> Bool {
  count = rows_of(problem.distances).size
  every metric in 0..problem.metrics.size {
    every a in 0..count {
      every b in 0..count {
        (outcome(truth, metric, a) - outcome(truth, metric, b)).abs()
          <= change(problem, metric, a, b)
      }
    }
  }
}

spec fn is_within_noise(problem: Problem, seen: Observation, truth: [List<Int>]) -> Bool {
  is_setting(problem, seen.setting) and every metric in 0..problem.metrics.size {
    (item(seen.readings, metric) - outcome(truth, metric, seen.setting)).abs()
      <= noise_of(problem, metric)
  }
}

spec fn is_bracketed(
  problem: Problem,
  history: [Observation],
  truth: [List<Int>],
  metric: Int,
  setting: Int,
) -> Bool {
  floor(problem, metric, history, setting)
    <= outcome(truth, metric, setting)
    <= ceiling(problem, metric, history, setting)
}

proof fn truth_is_bracketed(
  problem: Problem,
  history: [Observation],
  truth: [List<Int>],
  metric: Int,
  setting: Int,
) {
  require is_true(problem, history, truth)
  require 0 <= metric < problem.metrics.size and 0 <= setting < rows_of(problem.distances).size

  claim is_bracketed(problem, history, truth, metric, setting)
  claim if trials_of(history, setting) > 0 and change(problem, metric, setting, setting) == 0 {
    ceiling(problem, metric, history, setting) - floor(problem, metric, history, setting)
      <= 2 * noise_of(problem, metric)
  }

  latest = history.last() else return
  truth_is_bracketed(problem, history[..history.size - 1], truth, metric, setting)
  observation_is_right(problem, latest, truth, metric, setting)
}

proof fn gain_covers_the_lead(explorer: Explorer, truth: [List<Int>], best: Int, other: Int) {
  spec history = explorer.observations()

  require is_true(explorer.problem, history, truth) and explorer.is_known_safe(best)
  require is_setting(explorer.problem, other) and is_safe(explorer.problem, truth, other)

  claim score(explorer, truth, other) - score(explorer, truth, best)
    <= gain_of(explorer.problem, explorer.goal_metric, history, best, other)

  truth_is_bracketed(explorer.problem, history, truth, explorer.goal_metric, other)
  truth_is_bracketed(explorer.problem, history, truth, explorer.goal_metric, best)
  region_is_safe(explorer.problem, history, truth, best)
}

proof fn observation_is_right(
  problem: Problem,
  seen: Observation,
  truth: [List<Int>],
  metric: Int,
  setting: Int,
) {
  require obeys_slopes(problem, truth) and is_within_noise(problem, seen, truth)
  require 0 <= metric < problem.metrics.size and is_setting(problem, setting)

  claim lowest(problem, metric, seen, setting)
    <= outcome(truth, metric, setting)
    <= highest(problem, metric, seen, setting)
}

proof fn region_is_safe(
  problem: Problem,
  history: [Observation],
  truth: [List<Int>],
  setting: Int,
) {
  require is_true(problem, history, truth)
  require is_setting(problem, setting) and is_in_region(problem, history, setting)

  claim is_safe(problem, truth, setting)
}

proof fn truth_has_no_contradiction(
  problem: Problem,
  history: [Observation],
  truth: [List<Int>],
  reason: Contradiction,
) {
  require problem.is_sensible() and is_true(problem, history, truth)

  claim not reason.is_real(problem, history)
}

proof fn true_readings_count_as_possible(
  problem: Problem,
  history: [Observation],
  truth: [List<Int>],
  seen: Observation,
  target: Int,
) {
  require is_true(problem, history, truth) and is_within_noise(problem, seen, truth)
  require shows_safe(problem, seen, target)

  claim is_in_region(problem, history, target) or may_add(problem, history, seen.setting, target)

  // The readings are within the noise of the truth, which is between the floor and the ceiling.
  prove every at, metric in problem.metrics {
    may_clear(
      metric,
      floor(problem, at, history, seen.setting),
      ceiling(problem, at, history, seen.setting),
      distance_of(problem.distances, seen.setting, target),
    )
  } by {
    truth_is_bracketed(problem, history, truth, at, seen.setting)
  }
}
