// What's known of every setting, and the order of merit that the goal puts them in.

import ./knowledge { Knowledge, summarizes }
import ./problem { Observation, Problem }

// A view of an exploration that has had at least one observation. It only borrows what it holds, so
// it costs nothing to make. Its claims spare each function that's given one from requiring them.
pub type Survey {
  pub readonly problem: read Problem,
  pub readonly goal_metric: Size,
  pub readonly settings: [Knowledge],
  pub readonly history: ProofOnly<List<Observation>>,
}
  claim @problem.is_sensible() and @goal_metric < @problem.metrics.size
  claim not @history.is_empty() and summarizes(@problem, @settings, @history)

pub fn Survey.new(
  problem: Problem,
  goal_metric: Size,
  settings: [Knowledge],
  history: [Observation],
) -> Survey {
  proved require problem.is_sensible() and goal_metric < problem.metrics.size
  proved require not history.is_empty() and summarizes(problem, settings, history)

  Survey { problem, goal_metric, settings, history: proof_only(history) }
}

// A place in the order of promise: the best best case goes first, and then the lowest setting.
pub type Rank = (i128, Int)

// Outcomes only narrow, so a setting's rank never gets earlier.
pub fn Survey.rank(self, setting: Int) -> Rank {
  proved require 0 <= setting < @settings.size

  claim result == @rank_of(setting)

  // Subtracting from -1 reverses the order, and unlike negating, can't overflow.
  hoped = @problem.goal.best_case(@settings[setting].outcomes[@goal_metric])
  (if @problem.goal is :maximize(_) { -1 - hoped } else { hoped }, setting)
}

pub spec fn Survey.rank_of(self, setting: Int) -> Rank {
  known = @settings.get(setting) else return (0, setting)
  outcomes = known.outcomes.get(@goal_metric) else return (0, setting)
  (if @problem.goal is :maximize(_) { -1 - outcomes.high } else { outcomes.low }, setting)
}
