// What the user states before exploring, and what that makes of an observation.

import ./distances { BadDistances, Distances }
import ./meaning { is_observation, is_setting, is_well_formed, obeys_distance_laws, shows_safe }
import ./metric { Interval, Metric }

// Everything that you state about a system. The explorer is only as safe as this is true.
pub data Problem {
  // These also say how many settings there are. Settings are numbered from 0.
  distances: Distances,
  // One or more settings that you know to be within every limit.
  known_safe: List<Int>,
  metrics: List<Metric>,
  goal: Goal,
  // A setting isn't proposed once it has this many observations. More can narrow down noise, but
  // one setting may be proposed again and again until they're used up. A budget limits that.
  trials_per_setting: Int = 1,
}

// The name of the metric to improve.
pub type Goal = maximize(Text) | minimize(Text)

// A score is an outcome that's signed so that more is better, whichever way the goal goes.
internal fn Goal.best_score(self, outcomes: Interval) -> i128 {
  proved require outcomes.low > i128.min_value()

  match self {
    :maximize(_) => outcomes.high
    :minimize(_) => -outcomes.low
  }
}

internal fn Goal.worst_score(self, outcomes: Interval) -> i128 {
  proved require outcomes.high > i128.min_value()

  match self {
    :maximize(_) => outcomes.low
    :minimize(_) => -outcomes.high
  }
}

// Why a problem was refused.
pub type BadProblem =
  | bad_distances(BadDistances)
  | no_safe_setting
  | unknown_safe_setting(setting: Int)
  | negative_bound(metric: Text)
  | empty_limit(metric: Text)
  | repeated_metric(metric: Text)
  | unknown_goal(metric: Text)
  | no_trials_allowed

pub BadProblem is Shown {
  fn text(self) -> Text {
    match self {
      :bad_distances(reason) => reason.text()
      :no_safe_setting => "at least one setting has to be known to be safe"
      :unknown_safe_setting(setting) => "setting {setting} is declared safe, but doesn't exist"
      :negative_bound(metric) => "the noise and slope of {metric} can't be negative"
      :empty_limit(metric) => "the lower limit of {metric} is above its upper limit"
      :repeated_metric(metric) => "two metrics are named {metric}"
      :unknown_goal(metric) => "the goal names {metric}, which isn't one of the metrics"
      :no_trials_allowed => "trials_per_setting has to be at least 1"
    }
  }
}

internal fn Problem.validate(self) fails BadProblem {
  claim succeeds == @is_sensible()

  if @trials_per_setting < 1 { fail :no_trials_allowed }
  if @known_safe.is_empty() { fail :no_safe_setting }
  if @known_safe.first_where(setting => not @has_setting(setting)) is some(setting) {
    fail :unknown_safe_setting(setting)
  }

  for at, metric in @metrics {
    if metric.noise < 0 or metric.slope < 0 { fail :negative_bound(metric.name) }
    if metric.limit is :between(low, high) and low > high { fail :empty_limit(metric.name) }
    if @metrics[..at].any(other => other.name == metric.name) { fail :repeated_metric(metric.name) }
  }

  @distances.validate() catch reason { fail :bad_distances(reason) }
}

// The position of the metric that the goal names.
internal fn Problem.goal_metric(self) -> Size fails BadProblem {
  name = match @goal {
    :maximize(named) | :minimize(named) => named
  }

  @metrics.find_where(metric => metric.name == name) else fail :unknown_goal(name)
}

internal fn Problem.has_setting(self, setting: Int) -> Bool {
  claim result == is_setting(self, setting)

  0 <= setting < @distances.setting_count()
}

// One trial of a setting, with a reading for each metric, in the order of the problem's metrics.
pub data Observation { setting: Int, readings: List<Int> }

pub Observation is Shown {
  fn text(self) -> Text { "setting {@setting} read {@readings}" }
}

// Whether this observation alone shows that a setting is within every limit.
internal fn Problem.vouches(self, observation: Observation, setting: Int) -> Bool {
  proved require is_well_formed(@distances)
  proved require is_observation(self, observation) and is_setting(self, setting)

  claim result == shows_safe(self, observation, setting)

  distance = @distances.between(observation.setting, setting)
  for at, metric in @metrics {
    outcomes = metric.outcomes(observation.readings[at], distance)
    if not metric.limit.allows_all(outcomes) { return false }
  }

  true
}

// All that's asked of a problem, apart from its goal.
pub spec fn Problem.is_sensible(self) -> Bool {
  @trials_per_setting >= 1
    and not @known_safe.is_empty()
    and (every declared in @known_safe { is_setting(self, declared) })
    and is_well_formed(@distances)
    and obeys_distance_laws(@distances)
    and every at, metric in @metrics {
      metric.noise >= 0
        and metric.slope >= 0
        and not (metric.limit is :between(low, high) and low > high)
        and every before in 0..at { @metrics[before].name != metric.name }
    }
}

pub spec fn Goal.names(self, metric: Metric) -> Bool {
  self == :maximize(metric.name) or self == :minimize(metric.name)
}
