// Improves the settings of a running system, trying only those that earlier results show to be
// safe, given stated bounds on noise and on how sharply outcomes can change.

pub module

// A call that panicked or hung would do so in the middle of a live trial.
must not panic
must terminate
must be proved

import ./contradiction
import ./cutoffs
import ./distances
import ./gain { gain_over, worth_reaching }
import ./knowledge { Knowledge, find_best, initial_knowledge, is_best }
import ./meaning {
  ceiling, floor, gain_of, is_consistent, is_first_voucher, is_in_region, is_observation,
  is_ruled_out, may_add, ranks_first, trials_of,
}
import ./metric
import ./problem
import ./targets { Targets, may_reach, outside_region }

pub type Problem = problem.Problem
pub type Goal = problem.Goal
pub type BadProblem = problem.BadProblem
pub type Cutoffs = cutoffs.Cutoffs
pub type BadCutoffs = cutoffs.BadCutoffs
pub type Observation = problem.Observation
pub type Distances = distances.Distances
pub type BadDistances = distances.BadDistances
pub type Metric = metric.Metric
pub type Limit = metric.Limit
pub type Interval = metric.Interval
pub type Contradiction = contradiction.Contradiction

// What to do next.
pub type Step =
  | trial(Proposal)
  // No trial is left that could improve on the recommendation or enlarge the safe region, or none
  // that the cutoffs allow.
  | finished(Recommendation)
  // The problem isn't true of this system, so nothing more can be vouched for.
  | stopped(Contradiction)

// A setting that's safe to try.
pub data Proposal { setting: Int, purpose: Purpose, evidence: Evidence }

pub type Purpose =
  // The setting may be better than the recommendation, or there's no recommendation yet.
  | improve
  // It can't be better, or not by more than the margin, but its readings may vouch for the target,
  // which isn't known to be safe.
  | expand(target: Int)

// Why a setting is safe.
pub type Evidence = declared | vouched_by(Observation)

// The setting to use, which has been tried.
pub data Recommendation {
  setting: Int,
  evidence: Evidence,
  // Where the true outcome of the goal's metric lies.
  outcome: Interval,
}

// What could still be gained, and what stands in the way.
pub data Outlook {
  // The largest gain of a setting in the safe region.
  in_region: Gain,
  // The largest gain of any setting, unless an observation puts it wholly beyond a limit.
  anywhere: Gain,
  observations: Int,
  // What's left of the budget, if there is one.
  trials_left: Int?,
}

// The most by which a setting could beat the recommendation, in the goal's units.
pub data Gain {
  amount: i128,
  // The lowest setting that has this gain, or none if the amount is 0.
  setting: Int?,
}

// Why an observation was refused.
pub type BadObservation =
  | unknown_setting(setting: Int)
  | wrong_reading_count(expected: Int, given: Int)

pub BadObservation is Shown {
  fn text(self) -> Text {
    match self {
      :unknown_setting(setting) => "there's no setting {setting}"
      :wrong_reading_count(expected, given) =>
        "expected a reading for each metric, which is {expected}, but was given {given}"
    }
  }
}

// One exploration. It only gives advice: you apply each setting, and report what you measured.
pub type Explorer {
  pub readonly problem: Problem,
  pub readonly cutoffs: Cutoffs = Cutoffs {},
  // The position of the metric that the goal names.
  pub readonly goal_metric: Size,
  history: List<Observation> = [],
  settings: List<Knowledge>,
  // The setting to recommend, unless the exploration has been stopped.
  best: Size? = none,
  // These want every setting that's outside the region.
  targets: Targets,
  // These want only those whose gain is more than the margin. They're kept once there's both a
  // margin and a best setting.
  margin_targets: Targets? = none,
  // The first one that was found. After it, nothing is vouched for, proposed or recommended.
  stopped_by: Contradiction? = none,
}
  claim @problem.metrics.get(@goal_metric) is some(named) and @problem.goal.names(named)
  claim @problem.is_sensible() and @cutoffs.are_sensible()
  claim every seen in @history { is_observation(@problem, seen) }
  claim @settings.size == @problem.distances.setting_count()
  claim every setting, known in @settings { known.has_evidence_of(@problem, setting, @history) }
  claim every setting, known in @settings { known.has_results_of(@problem, setting, @history) }
  claim is_best(@problem, @goal_metric, @settings, @best)
  claim @targets.are_right(@problem, @settings)
  claim every setting, known in @settings { @targets.wanted[setting] == not known.is_safe() }
  claim (@margin_targets is not none) == (@cutoffs.margin is not none and @best is not none)
  claim if @margin_targets is some(kept) { kept.are_right(@problem, @settings) }
  claim if @margin_targets is some(kept)
      and @cutoffs.margin is some(margin)
      and @best is some(best) {
        every setting, known in @settings {
          kept.wanted[setting]
            == (not known.is_safe()
              and gain_of(@problem, @goal_metric, @history, best, setting) > margin)
        }
      }
  claim (@stopped_by is none) == is_consistent(@problem, @history)
  claim if @stopped_by is some(reason) { reason.is_real(@problem, @history) }
  claim if @stopped_by is some(reason) { reason.is_first(@problem, @history) }

export fn Explorer.new(take problem: Problem) -> Explorer fails BadProblem {
  spec given = old problem

  claim succeeds == (given.is_sensible() and any named in given.metrics { given.goal.names(named) })
  claim if succeeds { result.problem == given and result.history.is_empty() }
  claim if succeeds { result.cutoffs == Cutoffs {} }

  problem.validate()
  goal_metric = problem.goal_metric()
  settings = initial_knowledge(problem)
  targets = Targets.new(problem, settings, outside_region(settings))
  Explorer { problem, goal_metric, settings, targets }
}

// Starts an exploration that may finish early.
export fn Explorer.with_cutoffs(take problem: Problem, cutoffs: Cutoffs) -> Explorer
    fails BadProblem | BadCutoffs {
  spec given = old problem

  claim succeeds
    == (given.is_sensible()
      and cutoffs.are_sensible()
      and any named in given.metrics { given.goal.names(named) })
  claim if succeeds { result.problem == given and result.history.is_empty() }
  claim if succeeds { result.cutoffs == cutoffs }

  explorer = Explorer.new(problem)
  cutoffs.validate()
  Explorer { ..explorer, cutoffs }
}

// Records a trial, with a reading for each metric in the problem's order. The setting needn't have
// been proposed, so this also loads earlier results.
export fn Explorer.observe(edit self, setting: Int, readings: [Int]) fails BadObservation {
  claim succeeds == (0 <= setting < @settings.size and readings.size == @problem.metrics.size)
  claim if succeeds {
    @history == old @history + [Observation { setting, readings }]
  }

  claim if fails { identical(self, old self) }
  claim @problem == old @problem and @cutoffs == old @cutoffs
  claim if old @stopped_by is not none { @stopped_by == old @stopped_by }

  if not @problem.has_setting(setting) { fail :unknown_setting(setting) }
  if readings.size != @problem.metrics.size {
    fail :wrong_reading_count(@problem.metrics.size, readings.size)
  }

  observation = Observation { setting, readings }
  if @stopped_by is none {
    @stopped_by = contradiction.find(@problem, @history, observation)
  }

  @history.push(observation)
  for other in 0..@settings.size { @settings[other].learn(@problem, other, @history) }
  @best = find_best(@problem, @goal_metric, @settings)

  // Learning makes no new targets, so those that were passed stay passed. An importer proves this
  // function again, without proofs/found, and its search can run out if it has to discover that.
  prove every from in 0..@settings.size {
    every to in 0..@settings.size {
      if may_reach(@problem, @settings, from, to) { may_reach(@problem, old @settings, from, to) }
    }
  }

  @targets.update(@problem, @settings, outside_region(@settings))
  if @cutoffs.margin is some(margin) and @best is some(best) {
    wanted = worth_reaching(@problem, @goal_metric, @history, @settings, best, margin)
    if edit @margin_targets is some(kept) {
      kept.update(@problem, @settings, wanted)
    } else {
      @margin_targets = Targets.new(@problem, @settings, wanted)
    }
  }
}

// What to do next. The answer stays the same until something is observed.
export fn Explorer.next(self) -> Step {
  claim (result is :stopped(_)) == not is_consistent(@problem, @history)
  claim match result {
    :trial(proposal) => @permits(proposal) and @is_useful(proposal, @recommendation())
    :finished(chosen) =>
      @recommendation() == chosen and @has_no_improvement(chosen.setting) and @has_no_expansion()
    :stopped(reason) => @contradiction() == reason and reason.is_real(@problem, @history)
  }

  claim if result is :trial(proposal) { @goes_first(proposal, @recommendation()) }

  if @stopped_by is some(reason) { return :stopped(reason) }
  best = @recommendation() else return :trial(@propose(@problem.known_safe[0], :improve))
  if @improvement(best) is some(proposal) { return :trial(proposal) }
  if @expansion() is some(proposal) { return :trial(proposal) }
  :finished(best)
}

// Of the safe settings that have been tried, the one whose worst case is best. It's none until one
// has been tried, and after a contradiction.
export fn Explorer.recommendation(self) -> Recommendation? {
  claim if result is some(chosen) { @justifies(chosen) and @best == chosen.setting }
  claim every other in 0..@settings.size {
    if @is_known_safe(other) and trials_of(@history, other) > 0 {
      result is some(chosen)
        and ranks_first(chosen.setting, @worst_score(chosen.setting), other, @worst_score(other))
    }
  }

  setting = try @best
  evidence = try @evidence(setting)
  Recommendation { setting, evidence, outcome: @settings[setting].outcomes[@goal_metric] }
}

// What you'd give up by stopping now. It's none while there's no recommendation.
export fn Explorer.outlook(self) -> Outlook? {
  claim (result is none) == (@recommendation() is none)
  claim if result is some(outlook) and @best is some(best) {
    @is_largest(outlook.in_region, best, :in_region)
      and @is_largest(outlook.anywhere, best, :anywhere)
  }

  claim if result is some(outlook) {
    outlook.observations == @history.size and match @cutoffs.budget {
      some(budget) => outlook.trials_left is some(left) and left == max(budget - @history.size, 0)
      none => outlook.trials_left is none
    }
  }

  best = try @recommendation()
  Outlook {
    in_region: @largest_gain(best, :in_region),
    anywhere: @largest_gain(best, :anywhere),
    observations: @history.size,
    trials_left: @trials_left(),
  }
}

// Why a setting is safe, or none if it isn't known to be. After a contradiction, no setting is.
export fn Explorer.evidence(self, setting: Int) -> Evidence? {
  claim if result is some(evidence) { @supports(evidence, setting) }
  claim (result is not none) == @is_known_safe(setting)

  if @stopped_by is not none { return none }
  known = try @settings.get(setting)
  if known.is_declared_safe { :declared } else { :vouched_by(@history[try known.voucher]) }
}

// The settings that have evidence, in order.
export fn Explorer.safe_settings(self) -> List<Int> {
  claim every setting: Int { result.has(setting) == @is_known_safe(setting) }
  claim result.is_sorted()

  if @stopped_by is not none { return [] }
  var safe = List<Int>()
  for setting, known in @settings {
    invariant safe.is_sorted() and every other in safe { other < setting }

    if known.is_safe() { safe.push(setting) }
  }

  safe
}

// What stopped the exploration, if anything has.
export fn Explorer.contradiction(self) -> Contradiction? {
  claim (result is none) == is_consistent(@problem, @history)
  claim if result is some(reason) {
    reason.is_real(@problem, @history) and reason.is_first(@problem, @history)
  }

  @stopped_by
}

// Everything that was observed, oldest first. To resume after a restart, save these and give them
// to a new explorer.
export fn Explorer.observations(self) -> List<Observation> { @history }

fn Explorer.improvement(self, best: Recommendation) -> Proposal? {
  proved require @justifies(best)

  claim match result {
    some(proposal) => @permits(proposal)
      and proposal.purpose is :improve
      and @may_beat(proposal.setting, best.setting)
      and @leads_improvements(proposal.setting, best.setting)
    none => @has_no_improvement(best.setting)
  }

  setting = try @most_promising(@improvements(best))
  @propose(setting, :improve)
}

fn Explorer.expansion(self) -> Proposal? {
  proved require @stopped_by is none and @best is not none

  claim match result {
    some(proposal) => @permits(proposal)
      and proposal.purpose is :expand(_)
      and @is_useful(proposal, none)
      and @leads_expansions(proposal.setting)
    none => @has_no_expansion()
  }

  prove every from in 0..@settings.size {
    every to in 0..@settings.size {
      (@targets.wanted[to] and may_reach(@problem, @settings, from, to))
        == may_add(@problem, @history, from, to)
    }
  }

  firsts = if @margin_targets is some(kept) { kept.firsts } else { @targets.firsts }
  setting = try @most_promising(@available().filter(other => firsts[other] < @settings.size))
  @propose(setting, :expand(firsts[setting]))
}

fn Explorer.propose(self, setting: Int, purpose: Purpose) -> Proposal {
  proved require @is_known_safe(setting)

  claim never panics

  evidence = @evidence(setting) else panic("only safe settings are proposed")
  Proposal { setting, purpose, evidence }
}

// The candidate whose best case is best, or the lowest of those that tie.
fn Explorer.most_promising(self, candidates: [Int]) -> Int? {
  proved require every setting in candidates { 0 <= setting < @settings.size }

  claim if result is some(chosen) { candidates.has(chosen) } else { candidates.is_empty() }
  claim if result is some(chosen) {
    every other in candidates { @outranks(chosen, other) }
  }

  var leader = try candidates.first()
  for setting in candidates {
    (hoped, leading) = (@best_case(setting), @best_case(leader))
    if @problem.goal.is_better(hoped, leading) or (hoped == leading and setting < leader) {
      leader = setting
    }
  }

  leader
}

// The safe settings that have trials left.
fn Explorer.available(self) -> List<Int> {
  proved require @best is not none

  claim every other: Int { result.has(other) == @may_try(other) }

  if @trials_left() == 0 { return [] }
  @safe_settings().filter(setting => @settings[setting].trials < @problem.trials_per_setting)
}

// What's left of the budget, if there is one.
fn Explorer.trials_left(self) -> Int? {
  @cutoffs.budget.map(budget => max(budget - @history.size, 0))
}

// Those of them that could be better than the recommendation, by more than any margin.
fn Explorer.improvements(self, best: Recommendation) -> List<Int> {
  proved require @justifies(best)

  claim every other: Int {
    result.has(other) == (@may_try(other) and @may_beat(other, best.setting))
  }

  available = @available()
  var found = List<Int>()
  for at, setting in available {
    invariant every other: Int {
      found.has(other) == (available[..at].has(other) and @may_beat(other, best.setting))
    }

    if @gain(setting, best) > (@cutoffs.margin else 0) { found.push(setting) }
  }

  found
}

fn Explorer.best_case(self, setting: Int) -> i128 {
  proved require 0 <= setting < @settings.size

  claim @best_score(setting) == if @problem.goal is :maximize(_) { result } else { -result }

  @problem.goal.best_case(@settings[setting].outcomes[@goal_metric])
}

fn Explorer.gain(self, setting: Int, best: Recommendation) -> i128 {
  proved require @justifies(best) and 0 <= setting < @settings.size

  claim result == gain_of(@problem, @goal_metric, @history, best.setting, setting)

  gain_over(@problem, @goal_metric, @history, @settings, best.setting, setting)
}

// Which settings a largest gain is taken from.
type Scope = in_region | anywhere

fn Explorer.largest_gain(self, best: Recommendation, scope: Scope) -> Gain {
  proved require @justifies(best)

  claim @is_largest(result, best.setting, scope)

  var largest = Gain { amount: 0, setting: none }
  for setting in 0..@settings.size {
    if not @includes(scope, setting) { continue }
    amount = @gain(setting, best)
    if amount > largest.amount { largest = Gain { amount, setting } }
  }

  largest
}

fn Explorer.includes(self, scope: Scope, setting: Int) -> Bool {
  proved require @stopped_by is none and 0 <= setting < @settings.size

  claim result == @is_in_scope(scope, setting)

  match scope {
    :in_region => @settings[setting].is_safe()
    :anywhere => @settings[setting].could_be_safe(@problem)
  }
}

// The claims above are written in these terms, and those of meaning.stet.

pub spec fn Explorer.is_known_safe(self, setting: Int) -> Bool {
  @stopped_by is none
    and 0 <= setting < @settings.size
    and is_in_region(@problem, @history, setting)
}

pub spec fn Explorer.supports(self, evidence: Evidence, setting: Int) -> Bool {
  @is_known_safe(setting) and match evidence {
    :declared => @problem.known_safe.has(setting)
    :vouched_by(seen) => not @problem.known_safe.has(setting) and any at, given in @history {
      given == seen and is_first_voucher(@problem, @history, at, setting)
    }
  }
}

// Whether the setting was tried and is safe, and its outcome is what the observations give.
pub spec fn Explorer.justifies(self, chosen: Recommendation) -> Bool {
  trials_of(@history, chosen.setting) > 0
    and @supports(chosen.evidence, chosen.setting)
    and chosen.outcome.low == floor(@problem, @goal_metric, @history, chosen.setting)
    and chosen.outcome.high == ceiling(@problem, @goal_metric, @history, chosen.setting)
}

// A score is an outcome of the goal's metric, signed so that more is better.
pub spec fn Explorer.worst_score(self, setting: Int) -> Int {
  match @problem.goal {
    :maximize(_) => floor(@problem, @goal_metric, @history, setting)
    :minimize(_) => -ceiling(@problem, @goal_metric, @history, setting)
  }
}

pub spec fn Explorer.best_score(self, setting: Int) -> Int {
  match @problem.goal {
    :maximize(_) => ceiling(@problem, @goal_metric, @history, setting)
    :minimize(_) => -floor(@problem, @goal_metric, @history, setting)
  }
}

pub spec fn Explorer.may_try(self, setting: Int) -> Bool {
  @is_known_safe(setting)
    and trials_of(@history, setting) < @problem.trials_per_setting
    and not @is_out_of_budget()
}

// A budget can't finish the exploration until there's something to recommend.
pub spec fn Explorer.is_out_of_budget(self) -> Bool {
  @best is not none and @cutoffs.budget is some(budget) and @history.size >= budget
}

pub spec fn Explorer.may_beat(self, setting: Int, rival: Int) -> Bool {
  gain_of(@problem, @goal_metric, @history, rival, setting) > (@cutoffs.margin else 0)
}

// Whether a trial of the setting could add the target, whose gain is more than any margin.
pub spec fn Explorer.may_aim_at(self, setting: Int, target: Int) -> Bool {
  may_add(@problem, @history, setting, target)
    and (@cutoffs.margin is none or (@best is some(best) and @may_beat(target, best)))
}

// Whether a trial may serve its purpose, and its target is the lowest that it may add.
pub spec fn Explorer.is_useful(self, proposal: Proposal, best: Recommendation?) -> Bool {
  match proposal.purpose {
    :improve => if best is some(rival) { @may_beat(proposal.setting, rival.setting) } else { true }
    :expand(target) => 0 <= target < @settings.size
      and @may_aim_at(proposal.setting, target)
      and every lower in 0..target { not @may_aim_at(proposal.setting, lower) }
  }
}

pub spec fn Explorer.permits(self, proposal: Proposal) -> Bool {
  @supports(proposal.evidence, proposal.setting) and @may_try(proposal.setting)
}

pub spec fn Explorer.has_no_improvement(self, best: Int) -> Bool {
  every setting in 0..@settings.size { not (@may_try(setting) and @may_beat(setting, best)) }
}

pub spec fn Explorer.has_no_expansion(self) -> Bool {
  every setting in 0..@settings.size {
    if @may_try(setting) {
      every target in 0..@settings.size { not @may_aim_at(setting, target) }
    }
  }
}

// Whether no other trial should be proposed before this one.
pub spec fn Explorer.goes_first(self, proposal: Proposal, best: Recommendation?) -> Bool {
  rival = best
    else return proposal.purpose is :improve and @problem.known_safe.first() == proposal.setting

  match proposal.purpose {
    :improve => @leads_improvements(proposal.setting, rival.setting)
    :expand(_) => @has_no_improvement(rival.setting) and @leads_expansions(proposal.setting)
  }
}

pub spec fn Explorer.leads_improvements(self, setting: Int, best: Int) -> Bool {
  every other in 0..@settings.size {
    if @may_try(other) and @may_beat(other, best) { @outranks(setting, other) }
  }
}

pub spec fn Explorer.leads_expansions(self, setting: Int) -> Bool {
  every other in 0..@settings.size {
    every target in 0..@settings.size {
      if @may_try(other) and @may_aim_at(other, target) { @outranks(setting, other) }
    }
  }
}

pub spec fn Explorer.outranks(self, setting: Int, other: Int) -> Bool {
  ranks_first(setting, @best_score(setting), other, @best_score(other))
}

spec fn Explorer.is_in_scope(self, scope: Scope, setting: Int) -> Bool {
  0 <= setting < @settings.size and match scope {
    :in_region => @is_known_safe(setting)
    :anywhere => not is_ruled_out(@problem, @history, setting)
  }
}

// Whether no setting in the scope has a larger gain, and the one named is the lowest that has it.
spec fn Explorer.is_largest(self, gain: Gain, best: Int, scope: Scope) -> Bool {
  names_its_setting = match gain.setting {
    some(named) => @is_in_scope(scope, named)
      and gain.amount > 0
      and gain.amount == gain_of(@problem, @goal_metric, @history, best, named)
    none => gain.amount == 0
  }

  names_its_setting and every other in 0..@settings.size {
    amount = gain_of(@problem, @goal_metric, @history, best, other)
    if @is_in_scope(scope, other) { ranks_first(gain.setting else 0, gain.amount, other, amount) }
  }
}
