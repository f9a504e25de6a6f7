// Improves the settings of a running system, trying only those that earlier results show to be
// safe, given stated bounds on noise and on how sharply outcomes can change.

pub module

// A call that panicked or hung would do so in the middle of a live trial.
must not panic
must terminate
must be proved

import ./contradiction
import ./cutoffs { Rules }
import ./distances
import ./gain { gain_over, has_improvement, offers_improvement, worth_reaching }
import ./knowledge { Knowledge, find_best, initial_knowledge, is_best, rank, rank_of }
import ./meaning {
  ceiling, distance_of, floor, gain_of, gets_nearest, is_consistent, is_first_voucher, is_in_region,
  is_observation, is_on_the_way, is_ruled_out, is_too_high, is_too_low, limit_of,
  one_observation_rules_out, shows_unsafe, may_add, ranks_first, trials_of,
}
import ./metric
import ./problem
import ./shortlist { Expansion, Shortlist }
import ./strides { find_stepping_stone }
import ./targets { advance_targets, is_next_target, is_target, may_reach }

pub type Problem = problem.Problem
pub type Goal = problem.Goal
pub type BadProblem = problem.BadProblem
pub type Cutoffs = cutoffs.Cutoffs
pub type BadCutoffs = cutoffs.BadCutoffs
pub type BadStride = strides.BadStride
pub type Observation = problem.Observation
pub type Distances = distances.Distances
pub type BadDistances = distances.BadDistances
pub type Metric = metric.Metric
pub type Limit = metric.Limit
pub type Interval = metric.Interval
pub type Contradiction = contradiction.Contradiction

// What to do next.
pub type Step =
  | trial(Proposal)
  // No trial is left that could improve on the recommendation or enlarge the safe region, or none
  // that the cutoffs allow.
  | finished(Recommendation)
  // The problem isn't true of this system, so nothing more can be vouched for.
  | stopped(Contradiction)

// What to do next, given a stride. Callers may match on all of Step's cases, so it gains none.
pub type Move =
  // The wanted trial, which is within the stride, unless nothing is running yet.
  | trial(Proposal)
  | stepping_stone(SteppingStone)
  // The wanted trial, which is beyond the stride, with no stepping stone on the way.
  | jump(Proposal)
  | finished(Recommendation)
  | stopped(Contradiction)

// A setting that's safe to try, on the way to a trial that's beyond the stride.
pub data SteppingStone { setting: Int, evidence: Evidence, heading_for: Proposal }

// A setting that's safe to try.
pub data Proposal { setting: Int, purpose: Purpose, evidence: Evidence }

pub type Purpose =
  // The setting may be better than the recommendation, or there's no recommendation yet.
  | improve
  // It can't be better, or not by more than the margin, but its readings may vouch for the target,
  // which isn't known to be safe.
  | expand(target: Int)

// Why a setting is safe.
pub type Evidence = declared | vouched_by(Observation)

// The setting to use, which has been tried.
pub data Recommendation {
  setting: Int,
  evidence: Evidence,
  // Where the true outcome of the goal's metric lies.
  outcome: Interval,
}

// What could still be gained, and what stands in the way.
pub data Outlook {
  // The largest gain of a setting in the safe region.
  in_region: Gain,
  // The largest gain of any setting, unless an observation puts it wholly beyond a limit.
  anywhere: Gain,
  observations: Int,
  // What's left of the budget, if there is one.
  trials_left: Int?,
  state: State,
}

// The first of these that applies. Each proposal is safe to try, even after the finish.
pub type State =
  // This trial is proposed.
  | exploring(Proposal)
  // It would be, with no budget.
  | out_of_budget(Proposal)
  // It would be, with no budget and no margin.
  | good_enough(Proposal)
  // It would be, with neither, and with no cap on trials per setting.
  | needs_retry(Proposal)
  | nothing_left

// The most by which a setting could beat the recommendation, in the goal's units.
pub data Gain {
  amount: i128,
  // The lowest setting that has this gain, or none if the amount is 0.
  setting: Int?,
}

// Why an observation was refused.
pub type BadObservation =
  | unknown_setting(setting: Int)
  | wrong_reading_count(expected: Int, given: Int)

pub BadObservation is Shown {
  fn text(self) -> Text {
    match self {
      :unknown_setting(setting) => "there's no setting {setting}"
      :wrong_reading_count(expected, given) =>
        "expected a reading for each metric, which is {expected}, but was given {given}"
    }
  }
}

// One exploration. It only gives advice: you apply each setting, and report what you measured.
pub type Explorer {
  pub readonly problem: Problem,
  pub readonly cutoffs: Cutoffs = Cutoffs {},
  // The position of the metric that the goal names.
  pub readonly goal_metric: Size,
  history: List<Observation> = [],
  settings: List<Knowledge>,
  // The setting to recommend, unless the exploration has been stopped.
  best: Size? = none,
  // For each safe setting, the first one outside the region that a trial of it could vouch for, or
  // the number of settings if there's none.
  targets: List<Size>,
  // This is kept once there's both a margin and a best setting.
  shortlist: Shortlist? = none,
  // What to propose under the margin. This is only up to date while there's no improvement.
  shortlisted: Expansion? = none,
  // The first one that was found. After it, nothing is vouched for, proposed or recommended.
  stopped_by: Contradiction? = none,
}
  claim @problem.metrics.get(@goal_metric) is some(named) and @problem.goal.names(named)
  claim @problem.is_sensible() and @cutoffs.are_sensible()
  claim every seen in @history { is_observation(@problem, seen) }
  claim @settings.size == @problem.distances.setting_count()
  claim every setting, known in @settings { known.has_evidence_of(@problem, setting, @history) }
  claim every setting, known in @settings { known.has_results_of(@problem, setting, @history) }
  claim is_best(@problem, @goal_metric, @settings, @best)
  claim @targets.size == @settings.size and every setting, known in @settings {
    if known.is_safe() {
      is_next_target(@problem, @settings, setting, 0, @targets[setting])
    } else {
      @targets[setting] == 0
    }
  }
  claim (@shortlist is not none) == (@cutoffs.margin is not none and @best is not none)
  claim if @shortlist is some(kept) { kept.is_right(@problem, @goal_metric, @settings) }
  claim if @shortlist is some(kept) and @cutoffs.margin is some(margin) and @best is some(best) {
    every setting, known in @settings {
      kept.wanted[setting]
        == (not known.is_safe()
          and gain_of(@problem, @goal_metric, @history, best, setting) > margin)
    }
  }
  claim if @shortlist is some(kept) and @cutoffs.margin is some(margin) and @best is some(best) {
    @stopped_by is not none
      or has_improvement(@problem, @goal_metric, @history, @settings, best, margin)
      or kept.is_first_expansion(@problem, @goal_metric, @settings, @shortlisted)
  }
  claim (@stopped_by is none) == is_consistent(@problem, @history)
  claim if @stopped_by is some(reason) { reason.is_real(@problem, @history) }
  claim if @stopped_by is some(reason) { reason.is_first(@problem, @history) }

export fn Explorer.new(take problem: Problem) -> Explorer fails BadProblem {
  spec given = old problem

  claim succeeds == (given.is_sensible() and any named in given.metrics { given.goal.names(named) })
  claim if succeeds { result.problem == given and result.history.is_empty() }
  claim if succeeds { result.cutoffs == Cutoffs {} }

  problem.validate()
  goal_metric = problem.goal_metric()
  settings = initial_knowledge(problem)
  var targets = List.filled(settings.size, Size(0))
  advance_targets(edit targets, problem, settings)
  Explorer { problem, goal_metric, settings, targets }
}

// Starts an exploration that may finish early.
export fn Explorer.with_cutoffs(take problem: Problem, cutoffs: Cutoffs) -> Explorer
    fails BadProblem | BadCutoffs {
  spec given = old problem

  claim succeeds
    == (given.is_sensible()
      and cutoffs.are_sensible()
      and any named in given.metrics { given.goal.names(named) })
  claim if succeeds { result.problem == given and result.history.is_empty() }
  claim if succeeds { result.cutoffs == cutoffs }

  explorer = Explorer.new(problem)
  cutoffs.validate()
  Explorer { ..explorer, cutoffs }
}

// Records a trial, with a reading for each metric in the problem's order. The setting needn't have
// been proposed, so this also loads earlier results.
export fn Explorer.observe(edit self, setting: Int, readings: [Int]) fails BadObservation {
  claim succeeds == (0 <= setting < @settings.size and readings.size == @problem.metrics.size)
  claim if succeeds {
    @history == old @history + [Observation { setting, readings }]
  }

  claim if fails { identical(self, old self) }
  claim @problem == old @problem and @cutoffs == old @cutoffs
  claim if old @stopped_by is not none { @stopped_by == old @stopped_by }

  if not @problem.has_setting(setting) { fail :unknown_setting(setting) }
  if readings.size != @problem.metrics.size {
    fail :wrong_reading_count(@problem.metrics.size, readings.size)
  }

  observation = Observation { setting, readings }
  if @stopped_by is none {
    @stopped_by = contradiction.find(@problem, @history, @settings[setting], observation)
  }

  @history.push(observation)
  for other in 0..@settings.size { @settings[other].learn(@problem, other, @history) }
  @best = find_best(@problem, @goal_metric, @settings)

  // Learning makes no new targets, so those that were passed stay passed. An importer proves this
  // function again, without proofs/found, and its search can run out if it has to discover that.
  prove every from in 0..@settings.size {
    every to in 0..@settings.size {
      if may_reach(@problem, @settings, from, to) { may_reach(@problem, old @settings, from, to) }
    }
  }

  // Nor does it make a rank earlier, give a trial back or shrink the region.
  prove every other, known in @settings {
    rank_of(@problem, @goal_metric, old @settings, other)
        <= rank_of(@problem, @goal_metric, @settings, other)
      and (old @settings)[other].trials <= known.trials
      and if (old @settings)[other].is_safe() { known.is_safe() }
  }

  advance_targets(edit @targets, @problem, @settings)
  if @cutoffs.margin is some(margin) and @best is some(best) {
    wanted = worth_reaching(@problem, @goal_metric, @history, @settings, best, margin)
    var kept = @shortlist.take() else Shortlist.new(@settings.size)
    kept.update(@problem, @goal_metric, @settings, wanted)

    // The search is made here because `next` couldn't keep the dead ends that it finds.
    if @stopped_by is none
        and not offers_improvement(@problem, @goal_metric, @history, @settings, best, margin) {
      @shortlisted = kept.search(@problem, @goal_metric, @settings, @targets)
    }

    @shortlist = kept
  }
}

// What to do next. The answer stays the same until something is observed.
export fn Explorer.next(self) -> Step {
  claim (result is :stopped(_)) == not is_consistent(@problem, @history)
  claim match result {
    :trial(proposal) => @permits(proposal) and @is_useful(proposal, @recommendation())
    :finished(chosen) =>
      @recommendation() == chosen and @has_no_improvement(chosen.setting) and @has_no_expansion()
    :stopped(reason) => @contradiction() == reason and reason.is_real(@problem, @history)
  }

  claim if result is :trial(proposal) { @goes_first(proposal, @recommendation()) }

  if @stopped_by is some(reason) { return :stopped(reason) }
  best = @recommendation() else return :trial(@propose(@problem.known_safe[0], :improve))
  if @proposal(best, :as_stated) is some(proposal) { return :trial(proposal) }
  :finished(best)
}

// What to do next, going at most a stride from the running setting if there's a way to. That's the
// setting of the latest observation, and the wanted trial is the one that `next` proposes.
export fn Explorer.next_within(self, stride: Int) -> Move fails BadStride {
  claim succeeds == (stride >= 1)
  claim if succeeds {
    @next() == result.without_stride() and @suits_stride(result, stride)
  }

  if stride < 1 { fail :below_one(stride) }
  match @next() {
    :trial(wanted) => @move_toward(wanted, stride)
    :finished(best) => :finished(best)
    :stopped(reason) => :stopped(reason)
  }
}

// Of the safe settings that have been tried, the one whose worst case is best. It's none until one
// has been tried, and after a contradiction.
export fn Explorer.recommendation(self) -> Recommendation? {
  claim if result is some(chosen) { @justifies(chosen) and @best == chosen.setting }
  claim every other in 0..@settings.size {
    if @is_known_safe(other) and trials_of(@history, other) > 0 {
      result is some(chosen)
        and ranks_first(chosen.setting, @worst_score(chosen.setting), other, @worst_score(other))
    }
  }

  setting = try @best
  evidence = try @evidence(setting)
  Recommendation { setting, evidence, outcome: @settings[setting].outcomes[@goal_metric] }
}

// What you'd give up by stopping now. It's none while there's no recommendation.
export fn Explorer.outlook(self) -> Outlook? {
  claim (result is none) == (@recommendation() is none)
  claim if result is some(outlook) and @best is some(best) {
    @is_largest(outlook.in_region, best, :in_region)
      and @is_largest(outlook.anywhere, best, :anywhere)
  }

  claim if result is some(outlook) and @recommendation() is some(best) {
    @is_in_state(outlook.state, best)
  }

  claim if result is some(outlook) {
    outlook.observations == @history.size and match @cutoffs.budget {
      some(budget) => outlook.trials_left is some(left) and left == max(budget - @history.size, 0)
      none => outlook.trials_left is none
    }
  }

  best = try @recommendation()
  Outlook {
    in_region: @largest_gain(best, :in_region),
    anywhere: @largest_gain(best, :anywhere),
    observations: @history.size,
    trials_left: @trials_left(),
    state: @state(best),
  }
}

// Why a setting is safe, or none if it isn't known to be. After a contradiction, no setting is.
export fn Explorer.evidence(self, setting: Int) -> Evidence? {
  claim if result is some(evidence) { @supports(evidence, setting) }
  claim (result is not none) == @is_known_safe(setting)

  if @stopped_by is not none { return none }
  known = try @settings.get(setting)
  if known.is_declared_safe { :declared } else { :vouched_by(@history[try known.voucher]) }
}

// The settings that have evidence, in order.
export fn Explorer.safe_settings(self) -> List<Int> {
  claim every setting: Int { result.has(setting) == @is_known_safe(setting) }
  claim result.is_sorted()

  if @stopped_by is not none { return [] }
  var safe = List<Int>()
  for setting, known in @settings {
    invariant safe.is_sorted() and every other in safe { other < setting }

    if known.is_safe() { safe.push(setting) }
  }

  safe
}

// What stopped the exploration, if anything has.
export fn Explorer.contradiction(self) -> Contradiction? {
  claim (result is none) == is_consistent(@problem, @history)
  claim if result is some(reason) {
    reason.is_real(@problem, @history) and reason.is_first(@problem, @history)
  }

  @stopped_by
}

// Everything that was observed, oldest first. To resume after a restart, save these and give them
// to a new explorer.
export fn Explorer.observations(self) -> List<Observation> { @history }

fn Explorer.move_toward(self, take wanted: Proposal, stride: Int) -> Move {
  proved require @permits(wanted)

  claim result.without_stride() == :trial(old wanted) and @suits_stride(result, stride)
  claim never panics

  running = @history.last()?.setting else return :trial(wanted)
  if @problem.distances.between(running, wanted.setting) <= stride { return :trial(wanted) }

  // Like any trial, a stepping stone has to be safe and have trials left.
  candidates = @available(:as_stated)
  setting = find_stepping_stone(@problem.distances, candidates, running, wanted.setting, stride)
    else return :jump(wanted)
  evidence = @evidence(setting) else panic("only safe settings are candidates")
  :stepping_stone(SteppingStone { setting, evidence, heading_for: wanted })
}

fn Explorer.state(self, best: Recommendation) -> State {
  proved require @recommends(best)

  claim @is_in_state(result, best)

  if @proposal(best, :as_stated) is some(proposal) { return :exploring(proposal) }
  if @proposal(best, :no_budget) is some(proposal) { return :out_of_budget(proposal) }
  if @proposal(best, :no_cutoffs) is some(proposal) { return :good_enough(proposal) }
  if @proposal(best, :no_cap_either) is some(proposal) { return :needs_retry(proposal) }
  :nothing_left
}

// The next trial under these rules.
fn Explorer.proposal(self, best: Recommendation, rules: Rules) -> Proposal? {
  proved require @recommends(best)

  claim match result {
    some(proposal) => @is_next(proposal, best, rules)
    none => @has_no_trial(best.setting, rules)
  }

  @improvement(best, rules) else @expansion(rules)
}

fn Explorer.improvement(self, best: Recommendation, rules: Rules) -> Proposal? {
  proved require @recommends(best)

  claim match result {
    some(proposal) => @permits_under(proposal, rules)
      and proposal.purpose is :improve
      and @may_beat_under(proposal.setting, best.setting, rules)
      and @leads_improvements_under(proposal.setting, best.setting, rules)
    none => @has_no_improvement_under(best.setting, rules)
  }

  setting = try @most_promising(@improvements(best, rules))
  @propose(setting, :improve)
}

fn Explorer.expansion(self, rules: Rules) -> Proposal? {
  proved require @stopped_by is none
  proved require @best is some(best) and @has_no_improvement_under(best, rules)

  claim @is_next_expansion(result, rules)

  if rules.has_margin and @cutoffs.margin is not none {
    // The search took no account of the budget.
    if @is_held_by_budget(rules) { return none }

    // The summaries say the same as the history about what may be tried, and in what order.
    prove every other, known in @settings {
      known.is_available(@problem) == @may_try_under(other, :no_budget)
        and rank_of(@problem, @goal_metric, @settings, other).0
          == -@best_score(other) - if @problem.goal is :maximize(_) { 1 } else { 0 }
    }

    // There's no improvement, so the search is up to date, and it looked for the right pairs.
    prove @best is some(best)
      and @cutoffs.margin is some(margin)
      and not has_improvement(@problem, @goal_metric, @history, @settings, best, margin)
    prove every from in 0..@settings.size {
      every to in 0..@settings.size {
        (@shortlist is some(kept) and kept.may_expand(@problem, @settings, from, to))
          == (@may_try_under(from, :no_budget) and @may_aim_at(from, to, rules))
      }
    }

    Expansion { setting, target } = try @shortlisted
    return @propose(setting, :expand(target))
  }

  prove every from in 0..@settings.size {
    every to in 0..@settings.size {
      is_target(@problem, @settings, from, to) == @may_aim_at(from, to, rules)
    }
  }

  setting = try @most_promising(@expanders(rules))
  @propose(setting, :expand(@targets[setting]))
}

fn Explorer.propose(self, setting: Int, purpose: Purpose) -> Proposal {
  proved require @is_known_safe(setting)

  claim never panics

  evidence = @evidence(setting) else panic("only safe settings are proposed")
  Proposal { setting, purpose, evidence }
}

// The candidate whose best case is best, or the lowest of those that tie.
fn Explorer.most_promising(self, candidates: [Int]) -> Int? {
  proved require every setting in candidates { 0 <= setting < @settings.size }

  claim if result is some(chosen) { candidates.has(chosen) } else { candidates.is_empty() }
  claim if result is some(chosen) {
    every other in candidates { @outranks(chosen, other) }
  }

  candidates.min_by(setting => rank(@problem, @goal_metric, @settings, setting))
}

// The safe settings that have trials left.
fn Explorer.available(self, rules: Rules) -> List<Int> {
  claim every other: Int { result.has(other) == @may_try_under(other, rules) }

  if @is_held_by_budget(rules) { return [] }
  if not rules.has_cap { return @safe_settings() }
  @safe_settings().filter(setting => @settings[setting].is_available(@problem))
}

// Those of them that could enlarge the region.
fn Explorer.expanders(self, rules: Rules) -> List<Int> {
  proved require @best is not none

  claim every other: Int {
    result.has(other) == (@may_try_under(other, rules) and @targets[other] < @settings.size)
  }

  @available(rules).filter(setting => @targets[setting] < @settings.size)
}

// A budget only counts once there's a recommendation, and a stepping stone may come before that.
fn Explorer.is_held_by_budget(self, rules: Rules) -> Bool {
  rules.has_budget and @best is not none and @trials_left() == 0
}

// What's left of the budget, if there is one.
fn Explorer.trials_left(self) -> Int? {
  @cutoffs.budget.map(budget => max(budget - @history.size, 0))
}

// The available settings that could be better than the recommendation, by more than any margin.
fn Explorer.improvements(self, best: Recommendation, rules: Rules) -> List<Int> {
  proved require @recommends(best)

  claim every other: Int {
    result.has(other)
      == (@may_try_under(other, rules) and @may_beat_under(other, best.setting, rules))
  }

  available = @available(rules)
  margin = if rules.has_margin { @cutoffs.margin else 0 } else { 0 }
  var found = List<Int>()
  for at, setting in available {
    invariant every other: Int {
      found.has(other)
        == (available[..at].has(other) and @may_beat_under(other, best.setting, rules))
    }

    if @gain(setting, best) > margin { found.push(setting) }
  }

  found
}

fn Explorer.gain(self, setting: Int, best: Recommendation) -> i128 {
  proved require @justifies(best) and 0 <= setting < @settings.size

  claim result == gain_of(@problem, @goal_metric, @history, best.setting, setting)

  gain_over(@problem, @goal_metric, @history, @settings, best.setting, setting)
}

// Which settings a largest gain is taken from.
type Scope = in_region | anywhere

fn Explorer.largest_gain(self, best: Recommendation, scope: Scope) -> Gain {
  proved require @justifies(best)

  claim @is_largest(result, best.setting, scope)

  var largest = Gain { amount: 0, setting: none }
  for setting in 0..@settings.size {
    if not @includes(scope, setting) { continue }
    amount = @gain(setting, best)
    if amount > largest.amount { largest = Gain { amount, setting } }
  }

  largest
}

fn Explorer.includes(self, scope: Scope, setting: Int) -> Bool {
  proved require @stopped_by is none and 0 <= setting < @settings.size

  claim result == @is_in_scope(scope, setting)

  prove every metric in 0..@problem.metrics.size {
    (any seen in @history { shows_unsafe(@problem, metric, seen, setting) })
      == (is_too_high(floor(@problem, metric, @history, setting), limit_of(@problem, metric))
        or is_too_low(ceiling(@problem, metric, @history, setting), limit_of(@problem, metric)))
  } by {
    one_observation_rules_out(@problem, metric, @history, setting)
  }

  match scope {
    :in_region => @settings[setting].is_safe()
    :anywhere => @settings[setting].could_be_safe(@problem)
  }
}

// The claims above are written in these terms, and those of meaning.stet.

pub spec fn Explorer.is_known_safe(self, setting: Int) -> Bool {
  @stopped_by is none
    and 0 <= setting < @settings.size
    and is_in_region(@problem, @history, setting)
}

pub spec fn Explorer.supports(self, evidence: Evidence, setting: Int) -> Bool {
  @is_known_safe(setting) and match evidence {
    :declared => @problem.known_safe.has(setting)
    :vouched_by(seen) => not @problem.known_safe.has(setting) and any at, given in @history {
      given == seen and is_first_voucher(@problem, @history, at, setting)
    }
  }
}

// Whether the setting was tried and is safe, and its outcome is what the observations give.
pub spec fn Explorer.justifies(self, chosen: Recommendation) -> Bool {
  trials_of(@history, chosen.setting) > 0
    and @supports(chosen.evidence, chosen.setting)
    and chosen.outcome.low == floor(@problem, @goal_metric, @history, chosen.setting)
    and chosen.outcome.high == ceiling(@problem, @goal_metric, @history, chosen.setting)
}

spec fn Explorer.recommends(self, chosen: Recommendation) -> Bool {
  @justifies(chosen) and @best == chosen.setting
}

// A score is an outcome of the goal's metric, signed so that more is better.
pub spec fn Explorer.worst_score(self, setting: Int) -> Int {
  match @problem.goal {
    :maximize(_) => floor(@problem, @goal_metric, @history, setting)
    :minimize(_) => -ceiling(@problem, @goal_metric, @history, setting)
  }
}

pub spec fn Explorer.best_score(self, setting: Int) -> Int {
  match @problem.goal {
    :maximize(_) => ceiling(@problem, @goal_metric, @history, setting)
    :minimize(_) => -floor(@problem, @goal_metric, @history, setting)
  }
}

spec fn Explorer.may_try_under(self, setting: Int, rules: Rules) -> Bool {
  @is_known_safe(setting)
    and (rules is :no_cap_either or trials_of(@history, setting) < @problem.trials_per_setting)
    and not (rules is :as_stated and @is_out_of_budget())
}

// A budget can't finish the exploration until there's something to recommend.
pub spec fn Explorer.is_out_of_budget(self) -> Bool {
  @best is not none and @cutoffs.budget is some(budget) and @history.size >= budget
}

spec fn Explorer.may_beat_under(self, setting: Int, rival: Int, rules: Rules) -> Bool {
  gain = gain_of(@problem, @goal_metric, @history, rival, setting)
  gain > (@margin_under(rules) else 0)
}

// These terms name the rules themselves, so that a slip in the columns of Rules can't go unnoticed.
spec fn Explorer.margin_under(self, rules: Rules) -> i128? {
  if rules is :as_stated | :no_budget { @cutoffs.margin } else { none }
}

// Whether a trial of the setting could add the target, whose gain is more than any margin.
spec fn Explorer.may_aim_at(self, setting: Int, target: Int, rules: Rules) -> Bool {
  may_add(@problem, @history, setting, target)
    and if @margin_under(rules) is not none {
      @best is some(best) and @may_beat_under(target, best, rules)
    }
}

// Whether a trial may serve its purpose, and its target is the lowest that it may add.
spec fn Explorer.is_useful_under(
  self,
  proposal: Proposal,
  best: Recommendation?,
  rules: Rules,
) -> Bool {
  match proposal.purpose {
    :improve => if best is some(rival) {
      @may_beat_under(proposal.setting, rival.setting, rules)
    } else {
      true
    }
    :expand(target) => 0 <= target < @settings.size
      and @may_aim_at(proposal.setting, target, rules)
      and every lower in 0..target { not @may_aim_at(proposal.setting, lower, rules) }
  }
}

spec fn Explorer.permits_under(self, proposal: Proposal, rules: Rules) -> Bool {
  @supports(proposal.evidence, proposal.setting) and @may_try_under(proposal.setting, rules)
}

spec fn Explorer.has_no_improvement_under(self, best: Int, rules: Rules) -> Bool {
  every setting in 0..@settings.size {
    not (@may_try_under(setting, rules) and @may_beat_under(setting, best, rules))
  }
}

spec fn Explorer.has_no_expansion_under(self, rules: Rules) -> Bool {
  every setting in 0..@settings.size {
    if @may_try_under(setting, rules) {
      every target in 0..@settings.size { not @may_aim_at(setting, target, rules) }
    }
  }
}

// Whether no other trial should be proposed before this one.
spec fn Explorer.goes_first_under(
  self,
  proposal: Proposal,
  best: Recommendation?,
  rules: Rules,
) -> Bool {
  rival = best
    else return proposal.purpose is :improve and @problem.known_safe.first() == proposal.setting

  match proposal.purpose {
    :improve => @leads_improvements_under(proposal.setting, rival.setting, rules)
    :expand(_) => @has_no_improvement_under(rival.setting, rules)
      and @leads_expansions_under(proposal.setting, rules)
  }
}

spec fn Explorer.leads_improvements_under(self, setting: Int, best: Int, rules: Rules) -> Bool {
  every other in 0..@settings.size {
    if @may_try_under(other, rules) and @may_beat_under(other, best, rules) {
      @outranks(setting, other)
    }
  }
}

spec fn Explorer.leads_expansions_under(self, setting: Int, rules: Rules) -> Bool {
  every other in 0..@settings.size {
    every target in 0..@settings.size {
      if @may_try_under(other, rules) and @may_aim_at(other, target, rules) {
        @outranks(setting, other)
      }
    }
  }
}

pub spec fn Explorer.outranks(self, setting: Int, other: Int) -> Bool {
  ranks_first(setting, @best_score(setting), other, @best_score(other))
}

// Whether this is the trial to propose under these rules.
spec fn Explorer.is_next(self, proposal: Proposal, best: Recommendation, rules: Rules) -> Bool {
  @permits_under(proposal, rules)
    and @is_useful_under(proposal, best, rules)
    and @goes_first_under(proposal, best, rules)
}

// Whether this is the expansion to propose, or there's none.
spec fn Explorer.is_next_expansion(self, found: Proposal?, rules: Rules) -> Bool {
  proposal = found else return @has_no_expansion_under(rules)
  @permits_under(proposal, rules)
    and proposal.purpose is :expand(_)
    and @is_useful_under(proposal, none, rules)
    and @leads_expansions_under(proposal.setting, rules)
}

spec fn Explorer.has_no_trial(self, best: Int, rules: Rules) -> Bool {
  @has_no_improvement_under(best, rules) and @has_no_expansion_under(rules)
}

// Whether this state applies, and none that comes before it does.
spec fn Explorer.is_in_state(self, state: State, best: Recommendation) -> Bool {
  is_finished = @has_no_trial(best.setting, :as_stated)
  match state {
    :exploring(proposal) => @is_next(proposal, best, :as_stated)
    :out_of_budget(proposal) => is_finished and @is_next(proposal, best, :no_budget)
    :good_enough(proposal) => is_finished
      and @has_no_trial(best.setting, :no_budget)
      and @is_next(proposal, best, :no_cutoffs)
    :needs_retry(proposal) => is_finished
      and @has_no_trial(best.setting, :no_budget)
      and @has_no_trial(best.setting, :no_cutoffs)
      and @is_next(proposal, best, :no_cap_either)
    :nothing_left => is_finished
      and @has_no_trial(best.setting, :no_budget)
      and @has_no_trial(best.setting, :no_cutoffs)
      and @has_no_trial(best.setting, :no_cap_either)
  }
}

spec fn Explorer.is_in_scope(self, scope: Scope, setting: Int) -> Bool {
  0 <= setting < @settings.size and match scope {
    :in_region => @is_known_safe(setting)
    :anywhere => not is_ruled_out(@problem, @history, setting)
  }
}

// Whether no setting in the scope has a larger gain, and the one named is the lowest that has it.
spec fn Explorer.is_largest(self, gain: Gain, best: Int, scope: Scope) -> Bool {
  names_its_setting = match gain.setting {
    some(named) => @is_in_scope(scope, named)
      and gain.amount > 0
      and gain.amount == gain_of(@problem, @goal_metric, @history, best, named)
    none => gain.amount == 0
  }

  names_its_setting and every other in 0..@settings.size {
    amount = gain_of(@problem, @goal_metric, @history, best, other)
    if @is_in_scope(scope, other) { ranks_first(gain.setting else 0, gain.amount, other, amount) }
  }
}

// The terms above, under the rules as they were stated. Importers write their own proofs in these.

pub spec fn Explorer.may_try(self, setting: Int) -> Bool { @may_try_under(setting, :as_stated) }

pub spec fn Explorer.may_beat(self, setting: Int, rival: Int) -> Bool {
  @may_beat_under(setting, rival, :as_stated)
}

pub spec fn Explorer.is_useful(self, proposal: Proposal, best: Recommendation?) -> Bool {
  @is_useful_under(proposal, best, :as_stated)
}

pub spec fn Explorer.permits(self, proposal: Proposal) -> Bool {
  @permits_under(proposal, :as_stated)
}

pub spec fn Explorer.has_no_improvement(self, best: Int) -> Bool {
  @has_no_improvement_under(best, :as_stated)
}

pub spec fn Explorer.has_no_expansion(self) -> Bool { @has_no_expansion_under(:as_stated) }

pub spec fn Explorer.goes_first(self, proposal: Proposal, best: Recommendation?) -> Bool {
  @goes_first_under(proposal, best, :as_stated)
}

pub spec fn Explorer.leads_improvements(self, setting: Int, best: Int) -> Bool {
  @leads_improvements_under(setting, best, :as_stated)
}

pub spec fn Explorer.leads_expansions(self, setting: Int) -> Bool {
  @leads_expansions_under(setting, :as_stated)
}

// The terms for asking with a stride.

// The answer that a move stands in for.
pub spec fn Move.without_stride(self) -> Step {
  match self {
    :trial(wanted) | :jump(wanted) => :trial(wanted)
    :stepping_stone(stone) => :trial(stone.heading_for)
    :finished(best) => :finished(best)
    :stopped(reason) => :stopped(reason)
  }
}

// Whether this is the way to go toward the move's wanted trial.
pub spec fn Explorer.suits_stride(self, move: Move, stride: Int) -> Bool {
  :trial(wanted) = move.without_stride() else return true
  running = @history.last()?.setting else return move is :trial(_)
  is_near = distance_of(@problem.distances, running, wanted.setting) <= stride
  if is_near { return move is :trial(_) }

  :stepping_stone(stone) = move
    else return move is :jump(_) and every other in 0..@settings.size {
      not @may_step_on(other, running, wanted.setting, stride)
    }

  @supports(stone.evidence, stone.setting)
    and @may_step_on(stone.setting, running, wanted.setting, stride)
    and every other in 0..@settings.size {
      if @may_step_on(other, running, wanted.setting, stride) {
        gets_nearest(@problem.distances, stone.setting, other, wanted.setting)
      }
    }
}

spec fn Explorer.may_step_on(self, setting: Int, running: Int, wanted: Int, stride: Int) -> Bool {
  @may_try(setting) and is_on_the_way(@problem.distances, setting, running, wanted, stride)
}
