// A running summary of what's known about one setting, so that no decision has to read the history.

import ./meaning {
  ceiling, floor, is_first_voucher, is_observation, is_setting, is_too_high, is_too_low,
  is_well_formed, may_clear, ranks_first, rows_of, shows_safe, trials_of,
}
import ./metric { Interval, unknown }
import ./problem { Observation, Problem }

pub data Knowledge {
  is_declared_safe: Bool = false,
  // The position in the history of the first observation that vouches for the setting.
  voucher: Size? = none,
  trials: Size = 0,
  // For each metric, the true outcomes that agree with every observation.
  outcomes: List<Interval>,
}

// What's known about each setting before anything is observed.
pub fn initial_knowledge(problem: Problem) -> List<Knowledge> {
  proved require every declared in problem.known_safe { is_setting(problem, declared) }

  claim result.size == rows_of(problem.distances).size
  claim every setting, known in result {
    known.has_evidence_of(problem, setting, []) and known.has_results_of(problem, setting, [])
  }

  nothing = Knowledge { outcomes: List.filled(problem.metrics.size, unknown) }
  var settings = List.filled(problem.distances.setting_count(), nothing)
  for declared in problem.known_safe { settings[declared].is_declared_safe = true }
  settings
}

// Has every setting take in the last observation of the history.
pub fn learn_everywhere(edit settings: [Knowledge], problem: Problem, history: [Observation]) {
  spec earlier = history[..history.size - 1]

  proved require not history.is_empty() and is_observation(problem, history[history.size - 1])
  proved require covers(problem, settings) and every setting, known in settings {
    known.has_evidence_of(problem, setting, earlier)
      and known.has_results_of(problem, setting, earlier)
  }

  claim every setting, known in settings {
    known.has_evidence_of(problem, setting, history)
      and known.has_results_of(problem, setting, history)
  }

  claim only_narrows(old settings, settings)

  for setting in 0..settings.size { settings[setting].learn(problem, setting, history) }
}

// Takes in the last observation of the history.
pub fn Knowledge.learn(edit self, problem: Problem, setting: Int, history: [Observation]) {
  require @trials < history.size
  spec earlier = history[..history.size - 1]
  proved require is_well_formed(problem.distances) and is_setting(problem, setting)
  proved require is_observation(problem, history[history.size - 1])
  proved require @has_evidence_of(problem, setting, earlier)
  proved require @has_results_of(problem, setting, earlier)

  claim @has_evidence_of(problem, setting, history)
  claim @has_results_of(problem, setting, history)

  latest = history.size - 1
  observation = history[latest]
  if @voucher is none and problem.vouches(observation, setting) { @voucher = latest }
  if observation.setting == setting { @trials += 1 }

  distance = problem.distances.between(observation.setting, setting)
  for at, metric in problem.metrics {
    @outcomes[at] = @outcomes[at].overlap(metric.outcomes(observation.readings[at], distance))
  }
}

pub fn Knowledge.is_safe(self) -> Bool { @is_declared_safe or @voucher is not none }

// Whether the setting is safe and has trials left, which it always does if there's no cap on them.
pub fn Knowledge.is_available(self, problem: Problem, has_cap: Bool = true) -> Bool {
  @is_safe() and (not has_cap or @trials < problem.trials_per_setting)
}

// Whether no observation puts a metric wholly beyond its limit. Each end of an interval comes from
// one observation, so this never rules a setting out by two of them together.
pub fn Knowledge.could_be_safe(self, problem: Problem) -> Bool {
  proved require @outcomes.size == problem.metrics.size

  claim result == every at, metric in problem.metrics {
    not is_too_high(@outcomes[at].low, metric.limit)
      and not is_too_low(@outcomes[at].high, metric.limit)
  }

  for at, metric in problem.metrics {
    if not metric.limit.allows_some(@outcomes[at]) { return false }
  }

  true
}

// Whether each reading is within its noise of an outcome that's still possible.
pub fn Knowledge.could_read(self, problem: Problem, readings: [Int]) -> Bool {
  proved require @outcomes.size == problem.metrics.size and readings.size == problem.metrics.size

  claim result == every at, metric in problem.metrics {
    @outcomes[at].low - metric.noise <= readings[at] <= @outcomes[at].high + metric.noise
  }

  for at, metric in problem.metrics {
    implied = metric.outcomes(readings[at], 0)
    if implied.high < @outcomes[at].low or implied.low > @outcomes[at].high { return false }
  }

  true
}

// Whether a trial of this setting could vouch for one at this distance.
pub fn Knowledge.could_vouch(self, problem: Problem, distance: Int) -> Bool {
  proved require @outcomes.size == problem.metrics.size

  claim result == @may_vouch(problem, distance)

  for at, metric in problem.metrics {
    if not metric.could_vouch(@outcomes[at], distance) { return false }
  }

  true
}

// Whether there's a distance for each pair of settings, and a summary of each setting and metric.
pub spec fn covers(problem: Problem, settings: [Knowledge]) -> Bool {
  is_well_formed(problem.distances)
    and settings.size == rows_of(problem.distances).size
    and every known in settings { known.outcomes.size == problem.metrics.size }
}

// Whether the summaries are those of this history.
pub spec fn summarizes(problem: Problem, settings: [Knowledge], history: [Observation]) -> Bool {
  covers(problem, settings)
    and (every seen in history { is_observation(problem, seen) })
    and every setting, known in settings { known.has_results_of(problem, setting, history) }
}

// Whether no setting has left the region, got a trial back or had its outcomes widen.
pub spec fn only_narrows(before: [Knowledge], after: [Knowledge]) -> Bool {
  before.size == after.size and every setting, known in after {
    earlier = before[setting]
    (if earlier.is_safe() { known.is_safe() })
      and earlier.trials <= known.trials
      and earlier.outcomes.size == known.outcomes.size
      and every metric, outcomes in known.outcomes {
        earlier.outcomes[metric].low <= outcomes.low
          and outcomes.high <= earlier.outcomes[metric].high
      }
  }
}

// Whether this rightly says why the setting is safe, or that nothing shows it to be.
pub spec fn Knowledge.has_evidence_of(
  self,
  problem: Problem,
  setting: Int,
  history: [Observation],
) -> Bool {
  @is_declared_safe == problem.known_safe.has(setting) and match @voucher {
    some(at) => is_first_voucher(problem, history, at, setting)
    none => every seen in history { not shows_safe(problem, seen, setting) }
  }
}

// Whether the count of trials and the outcomes are exactly what the history gives.
pub spec fn Knowledge.has_results_of(
  self,
  problem: Problem,
  setting: Int,
  history: [Observation],
) -> Bool {
  @trials == trials_of(history, setting)
    and @outcomes.size == problem.metrics.size
    and every metric, outcomes in @outcomes {
      outcomes.low == floor(problem, metric, history, setting)
        and outcomes.high == ceiling(problem, metric, history, setting)
    }
}

// Whether this setting leads those that are safe and have been tried, or there are none.
pub spec fn is_best(
  problem: Problem,
  goal_metric: Int,
  settings: [Knowledge],
  best: Size?,
) -> Bool {
  setting = best else return every known in settings { not known.is_contender() }
  leader = settings.get(setting) else return false
  score = leader.worst_score(problem, goal_metric)
  leader.is_contender() and every other, known in settings {
    if known.is_contender() {
      ranks_first(setting, score, other, known.worst_score(problem, goal_metric))
    }
  }
}

spec fn Knowledge.is_contender(self) -> Bool {
  @trials > 0 and (@is_declared_safe or @voucher is not none)
}

spec fn Knowledge.worst_score(self, problem: Problem, goal_metric: Int) -> Int {
  outcomes = @outcomes.get(goal_metric) else return 0
  if problem.goal is :maximize(_) { outcomes.low } else { -outcomes.high }
}

pub spec fn Knowledge.may_vouch(self, problem: Problem, distance: Int) -> Bool {
  every at, metric in problem.metrics {
    @outcomes.get(at) is some(outcomes) and may_clear(metric, outcomes.low, outcomes.high, distance)
  }
}
