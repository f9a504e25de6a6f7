// Improves the settings of a running system, trying only those that earlier results show to be
// safe, given stated bounds on noise and on how sharply outcomes can change.

pub module

// A call that panicked or hung would do so in the middle of a live trial.
must not panic
must terminate
must be proved

part explorer/answers, explorer/choice, explorer/outlook, explorer/terms

import ./contradiction
import ./cutoffs { Rules }
import ./distances
import ./gain { gain_over, is_improvement }
import ./knowledge { Knowledge, initial_knowledge, is_best, learn_everywhere }
import ./meaning {
  ceiling, distance_of, floor, gain_of, gets_nearest, is_consistent, is_first_voucher, is_in_region,
  is_observation, is_on_the_way, is_ruled_out, is_too_high, is_too_low, limit_of,
  one_observation_rules_out, shows_unsafe, may_add, ranks_first, trials_of,
}
import ./metric
import ./problem
import ./shortlist { Shortlist }
import ./strides { find_stepping_stone }
import ./survey { Survey }
import ./targets { advance_targets, are_first_targets, may_bring_in, reach_only_shrinks }

pub type Problem = problem.Problem
pub type Goal = problem.Goal
pub type BadProblem = problem.BadProblem
pub type Cutoffs = cutoffs.Cutoffs
pub type BadCutoffs = cutoffs.BadCutoffs
pub type BadStride = strides.BadStride
pub type Observation = problem.Observation
pub type Distances = distances.Distances
pub type BadDistances = distances.BadDistances
pub type Metric = metric.Metric
pub type Limit = metric.Limit
pub type Interval = metric.Interval
pub type Contradiction = contradiction.Contradiction

// One exploration. It only gives advice: you apply each setting, and report what you measured.
pub type Explorer {
  pub readonly problem: Problem,
  pub readonly cutoffs: Cutoffs = Cutoffs {},
  // The position of the metric that the goal names.
  pub readonly goal_metric: Size,
  history: List<Observation> = [],
  settings: List<Knowledge>,
  // The setting to recommend, unless the exploration has been stopped.
  best: Size? = none,
  // For each safe setting, the first one outside the region that a trial of it could vouch for, or
  // the number of settings if there's none.
  targets: List<Size>,
  // This is kept while there's a margin and a recommendation.
  shortlist: Shortlist? = none,
  // The first one that was found. After it, nothing is vouched for, proposed or recommended.
  stopped_by: Contradiction? = none,
}
  claim @problem.metrics.get(@goal_metric) is some(named) and @problem.goal.names(named)
  claim @problem.is_sensible() and @cutoffs.are_sensible()
  claim every seen in @history { is_observation(@problem, seen) }
  claim @settings.size == @problem.distances.setting_count()
  claim every setting, known in @settings { known.has_evidence_of(@problem, setting, @history) }
  claim every setting, known in @settings { known.has_results_of(@problem, setting, @history) }
  claim is_best(@problem, @goal_metric, @settings, @best)
  claim are_first_targets(@problem, @settings, @targets)
  claim (@shortlist is not none)
    == (@cutoffs.margin is not none and @best is not none and @stopped_by is none)
  claim if @shortlist is some(kept) and @cutoffs.margin is some(margin) and @best is some(best) {
    kept.is_up_to_date(Survey.new(@problem, @goal_metric, @settings, @history), best, margin)
  }
  claim (@stopped_by is none) == is_consistent(@problem, @history)
  claim if @stopped_by is some(reason) { reason.is_real(@problem, @history) }
  claim if @stopped_by is some(reason) { reason.is_first(@problem, @history) }

export fn Explorer.new(take problem: Problem) -> Explorer fails BadProblem {
  spec given = old problem

  claim succeeds == (given.is_sensible() and any named in given.metrics { given.goal.names(named) })
  claim if succeeds { result.problem == given and result.history.is_empty() }
  claim if succeeds { result.cutoffs == Cutoffs {} }

  problem.validate()
  goal_metric = problem.goal_metric()
  settings = initial_knowledge(problem)
  var targets = List.filled(settings.size, Size(0))
  advance_targets(edit targets, problem, settings)
  Explorer { problem, goal_metric, settings, targets }
}

// Starts an exploration that may finish early.
export fn Explorer.with_cutoffs(take problem: Problem, cutoffs: Cutoffs) -> Explorer
    fails BadProblem | BadCutoffs {
  spec given = old problem

  claim succeeds
    == (given.is_sensible()
      and cutoffs.are_sensible()
      and any named in given.metrics { given.goal.names(named) })
  claim if succeeds { result.problem == given and result.history.is_empty() }
  claim if succeeds { result.cutoffs == cutoffs }

  explorer = Explorer.new(problem)
  cutoffs.validate()
  Explorer { ..explorer, cutoffs }
}

// Records a trial, with a reading for each metric in the problem's order. The setting needn't have
// been proposed, so this also loads earlier results.
export fn Explorer.observe(edit self, setting: Int, readings: [Int]) fails BadObservation {
  claim succeeds == (0 <= setting < @settings.size and readings.size == @problem.metrics.size)
  claim if succeeds {
    @history == old @history + [Observation { setting, readings }]
  }

  claim if fails { identical(self, old self) }
  claim @problem == old @problem and @cutoffs == old @cutoffs
  claim if old @stopped_by is not none { @stopped_by == old @stopped_by }

  if not @problem.has_setting(setting) { fail :unknown_setting(setting) }
  if readings.size != @problem.metrics.size {
    fail :wrong_reading_count(@problem.metrics.size, readings.size)
  }

  observation = Observation { setting, readings }
  if @stopped_by is none {
    @stopped_by = contradiction.find(@problem, @history, @settings[setting], observation)
  }

  @history.push(observation)
  learn_everywhere(edit @settings, @problem, @history)

  proof reach_only_shrinks(@problem, old @settings, @settings)
  advance_targets(edit @targets, @problem, @settings)

  survey = Survey.new(@problem, @goal_metric, @settings, @history)
  @best = survey.find_best()

  proof if @shortlist is some(kept) { shortlist.stays_right(kept, (old self).survey(), survey) }
  @shortlist = if @stopped_by is none and @cutoffs.margin is some(margin) and @best is some(best) {
    shortlist.revise(@shortlist.take(), survey, best, margin, @targets)
  } else {
    none
  }
}

// What to do next. The answer stays the same until something is observed.
export fn Explorer.next(self) -> Step {
  claim (result is :stopped(_)) == not is_consistent(@problem, @history)
  claim match result {
    :trial(proposal) => @permits(proposal) and @is_useful(proposal, @recommendation())
    :finished(chosen) =>
      @recommendation() == chosen and @has_no_improvement(chosen.setting) and @has_no_expansion()
    :stopped(reason) => @contradiction() == reason and reason.is_real(@problem, @history)
  }

  claim if result is :trial(proposal) { @goes_first(proposal, @recommendation()) }

  if @stopped_by is some(reason) { return :stopped(reason) }
  best = @recommendation() else return :trial(@propose(@problem.known_safe[0], :improve))
  if @proposal(best, :as_stated) is some(proposal) { return :trial(proposal) }
  :finished(best)
}

// What to do next, going at most a stride from the running setting if there's a way to. That's the
// setting of the latest observation, and the wanted trial is the one that `next` proposes.
export fn Explorer.next_within(self, stride: Int) -> Move fails BadStride {
  claim succeeds == (stride >= 1)
  claim if succeeds {
    @next() == result.without_stride() and @suits_stride(result, stride)
  }

  if stride < 1 { fail :below_one(stride) }
  match @next() {
    :trial(wanted) => @move_toward(wanted, stride)
    :finished(best) => :finished(best)
    :stopped(reason) => :stopped(reason)
  }
}

// Of the safe settings that have been tried, the one whose worst case is best. It's none until one
// has been tried, and after a contradiction.
export fn Explorer.recommendation(self) -> Recommendation? {
  claim if result is some(chosen) { @justifies(chosen) and @best == chosen.setting }
  claim every other in 0..@settings.size {
    if @is_known_safe(other) and trials_of(@history, other) > 0 {
      result is some(chosen)
        and ranks_first(chosen.setting, @worst_score(chosen.setting), other, @worst_score(other))
    }
  }

  setting = try @best
  evidence = try @evidence(setting)
  Recommendation { setting, evidence, outcome: @settings[setting].outcomes[@goal_metric] }
}

// What you'd give up by stopping now. It's none while there's no recommendation.
export fn Explorer.outlook(self) -> Outlook? {
  claim (result is none) == (@recommendation() is none)
  claim if result is some(outlook) and @best is some(best) {
    @is_largest(outlook.in_region, best, :in_region)
      and @is_largest(outlook.anywhere, best, :anywhere)
  }

  claim if result is some(outlook) and @recommendation() is some(best) {
    @is_in_state(outlook.state, best)
  }

  claim if result is some(outlook) {
    outlook.observations == @history.size and match @cutoffs.budget {
      some(budget) => outlook.trials_left is some(left) and left == max(budget - @history.size, 0)
      none => outlook.trials_left is none
    }
  }

  best = try @recommendation()
  Outlook {
    in_region: @largest_gain(best, :in_region),
    anywhere: @largest_gain(best, :anywhere),
    observations: @history.size,
    trials_left: @trials_left(),
    state: @state(best),
  }
}

// Why a setting is safe, or none if it isn't known to be. After a contradiction, no setting is.
export fn Explorer.evidence(self, setting: Int) -> Evidence? {
  claim if result is some(evidence) { @supports(evidence, setting) }
  claim (result is not none) == @is_known_safe(setting)

  if @stopped_by is not none { return none }
  known = try @settings.get(setting)
  if known.is_declared_safe { :declared } else { :vouched_by(@history[try known.voucher]) }
}

// The settings that have evidence, in order.
export fn Explorer.safe_settings(self) -> List<Int> {
  claim every setting: Int { result.has(setting) == @is_known_safe(setting) }
  claim result.is_sorted()

  if @stopped_by is not none { return [] }
  var safe = List<Int>()
  for setting, known in @settings {
    invariant safe.is_sorted() and every other in safe { other < setting }

    if known.is_safe() { safe.push(setting) }
  }

  safe
}

// What stopped the exploration, if anything has.
export fn Explorer.contradiction(self) -> Contradiction? {
  claim (result is none) == is_consistent(@problem, @history)
  claim if result is some(reason) {
    reason.is_real(@problem, @history) and reason.is_first(@problem, @history)
  }

  @stopped_by
}

// Everything that was observed, oldest first. To resume after a restart, save these and give them
// to a new explorer.
export fn Explorer.observations(self) -> List<Observation> { @history }

fn Explorer.survey(self) -> Survey {
  proved require not @history.is_empty()

  Survey.new(@problem, @goal_metric, @settings, @history)
}
