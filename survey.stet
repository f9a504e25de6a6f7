// What's known of every setting, and the order of merit that the goal puts them in.

import ./distances { distance_fits }
import ./knowledge { Knowledge, is_best, summarizes }
import ./meaning { ceiling, change, floor, is_observation, is_setting }
import ./metric { Interval }
import ./problem { Observation, Problem }

// A view of an exploration that has had at least one observation. It only borrows what it holds, so
// it costs nothing to make. Its claims spare each function that's given one from requiring them.
pub type Survey {
  pub readonly problem: read Problem,
  pub readonly goal_metric: Size,
  pub readonly settings: [Knowledge],
  pub readonly history: ProofOnly<List<Observation>>,
}
  claim @problem.is_sensible() and @goal_metric < @problem.metrics.size
  claim not @history.is_empty() and summarizes(@problem, @settings, @history)
  claim every known in @settings { is_bounded(known.outcomes[@goal_metric]) }

pub fn Survey.new(
  problem: Problem,
  goal_metric: Size,
  settings: [Knowledge],
  history: [Observation],
) -> Survey {
  proved require problem.is_sensible() and goal_metric < problem.metrics.size
  proved require not history.is_empty() and summarizes(problem, settings, history)

  prove every setting, known in settings { is_bounded(known.outcomes[goal_metric]) } by {
    outcomes_are_bounded(problem, goal_metric, history, setting)
  }

  Survey { problem, goal_metric, settings, history: proof_only(history) }
}

// Where the true outcome of the goal's metric lies.
pub fn Survey.outcomes(self, setting: Int) -> Interval {
  proved require 0 <= setting < @settings.size

  @settings[setting].outcomes[@goal_metric]
}

// Of the safe settings that have been tried, the one whose worst case is best.
pub fn Survey.find_best(self) -> Size? {
  claim is_best(@problem, @goal_metric, @settings, result)

  var best: Size? = none, to_beat: i128 = 0
  for setting, known in @settings {
    // This is the best of the settings that have been looked at.
    invariant is_best(@problem, @goal_metric, @settings[..setting], best)
    invariant if best is some(leader) { to_beat == @problem.goal.worst_score(@outcomes(leader)) }

    if known.trials == 0 or not known.is_safe() { continue }
    score = @problem.goal.worst_score(@outcomes(setting))
    if best is none or score > to_beat { (best, to_beat) = (setting, score) }
  }

  best
}

// A place in the order of promise: the best best case goes first, and then the lowest setting.
pub type Rank = (i128, Int)

// Outcomes only narrow, so a setting's rank never gets earlier.
pub fn Survey.rank(self, setting: Int) -> Rank {
  proved require 0 <= setting < @settings.size

  claim result == @rank_of(setting)

  (-@problem.goal.best_score(@outcomes(setting)), setting)
}

pub spec fn Survey.rank_of(self, setting: Int) -> Rank {
  known = @settings.get(setting) else return (0, setting)
  outcomes = known.outcomes.get(@goal_metric) else return (0, setting)
  (if @problem.goal is :maximize(_) { -outcomes.high } else { outcomes.low }, setting)
}

// Whether the ends can be negated, and the difference of two fits in an i128, though only just.
spec fn is_bounded(outcomes: Interval) -> Bool {
  -(1 << 126) <= outcomes.low <= Int.max_value() and Int.min_value() <= outcomes.high < 1 << 126
}

// One observation is enough to bound every outcome.
proof fn outcomes_are_bounded(problem: Problem, metric: Int, history: [Observation], setting: Int) {
  require problem.is_sensible() and 0 <= metric < problem.metrics.size
  require not history.is_empty() and every seen in history { is_observation(problem, seen) }
  require is_setting(problem, setting)

  claim -(1 << 126) <= floor(problem, metric, history, setting) <= Int.max_value()
  claim Int.min_value() <= ceiling(problem, metric, history, setting) < 1 << 126

  from = history[history.size - 1].setting
  distance_fits(problem.distances, from, setting)

  // This leaves just enough room below 2^126 for a reading and its noise.
  prove 0 <= change(problem, metric, from, setting) <= Int.max_value() * Int.max_value()
  if history.size > 1 {
    outcomes_are_bounded(problem, metric, history[..history.size - 1], setting)
  }
}
