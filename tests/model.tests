// The rules, written slowly and plainly. This shares the package's types and none of its code. It
// keeps no summaries, and finds what's possible by trying every number.

import cautious {
  Contradiction, Cutoffs, Evidence, Gain, Interval, Limit, Move, Observation, Outlook, Problem,
  Proposal, Purpose, Recommendation, State, Step, SteppingStone,
}

pub data Model { problem: Problem, cutoffs: Cutoffs = Cutoffs {}, history: List<Observation> = [] }

pub fn allows(limit: Limit, outcome: Int) -> Bool {
  match limit {
    :unlimited => true
    :at_most(high) => outcome <= high
    :at_least(low) => low <= outcome
    :between(low, high) => low <= outcome <= high
  }
}

pub fn numbers(from: Int, to: Int) -> List<Int> { List.filled_by(to - from, at => from + at) }

fn around(middle: Int, radius: Int) -> List<Int> { numbers(middle - radius, middle + radius + 1) }

pub fn Model.settings(self) -> List<Int> {
  numbers(0, match @problem.distances {
    :matrix(rows) | :points(rows) => rows.size
  })
}

pub fn Model.metrics(self) -> List<Int> { numbers(0, @problem.metrics.size) }

fn Model.metric_named(self, name: Str) -> Int {
  @problem.metrics.find_where(metric => metric.name == name) else panic("no such metric")
}

// The goal's metric, and the sign that makes more of it better.
pub fn Model.goal(self) -> (Int, Int) {
  match @problem.goal {
    :maximize(name) => (@metric_named(name), 1)
    :minimize(name) => (@metric_named(name), -1)
  }
}

pub fn Model.distance(self, a: Int, b: Int) -> Int {
  match @problem.distances {
    :matrix(rows) => rows[a][b]
    :points(at) => numbers(0, at[a].size).sum(axis => (at[a][axis] - at[b][axis]).abs())
  }
}

// How much a metric's true outcome can differ between two settings.
pub fn Model.change(self, metric: Int, a: Int, b: Int) -> Int {
  @problem.metrics[metric].slope * @distance(a, b)
}

fn Model.noise(self, metric: Int) -> Int { @problem.metrics[metric].noise }

// The true outcomes at a setting that one observation leaves possible.
fn Model.given(self, seen: Observation, setting: Int, metric: Int) -> List<Int> {
  around(seen.readings[metric], @noise(metric) + @change(metric, seen.setting, setting))
}

// The goal's outcomes that every observation leaves possible, lowest first.
fn Model.outcomes(self, setting: Int) -> List<Int> {
  lists = @history.map(seen => @given(seen, setting, @goal().0))
  lists[0].filter(outcome => lists.all(list => list.has(outcome)))
}

// The same, signed so that more is better.
fn Model.scores(self, setting: Int) -> List<Int> {
  @outcomes(setting).map(outcome => @goal().1 * outcome)
}

fn Model.best_case(self, setting: Int) -> Int { @scores(setting).max() else panic("no score") }
fn Model.worst_case(self, setting: Int) -> Int { @scores(setting).min() else panic("no score") }

fn Model.clears(self, seen: Observation, setting: Int, metric: Int) -> Bool {
  @given(seen, setting, metric).all(outcome => allows(@problem.metrics[metric].limit, outcome))
}

fn Model.condemns(self, seen: Observation, setting: Int, metric: Int) -> Bool {
  not @given(seen, setting, metric).any(outcome => allows(@problem.metrics[metric].limit, outcome))
}

fn Model.agree(self, a: Observation, b: Observation, metric: Int) -> Bool {
  @given(a, b.setting, metric)
    .any(outcome => (outcome - b.readings[metric]).abs() <= @noise(metric))
}

fn Model.vouches(self, seen: Observation, setting: Int) -> Bool {
  @metrics().all(metric => @clears(seen, setting, metric))
}

// The first observation that conflicts, with the oldest that it can be paired with, or else with
// the first declaration.
pub fn Model.contradiction(self) -> Contradiction? {
  for at, later in @history {
    for earlier in @history[..at] {
      if @metrics().first_where(metric => not @agree(earlier, later, metric)) is some(metric) {
        return :too_steep(@problem.metrics[metric].name, earlier, later)
      }
    }

    for declared in @problem.known_safe {
      if @metrics().first_where(metric => @condemns(later, declared, metric)) is some(metric) {
        return :not_safe(@problem.metrics[metric].name, declared, later)
      }
    }
  }

  none
}

// From here on, the model supposes that there's no contradiction.

pub fn Model.evidence(self, setting: Int) -> Evidence? {
  if @problem.known_safe.has(setting) { return :declared }
  :vouched_by(try @history.first_where(seen => @vouches(seen, setting)))
}

pub fn Model.safe(self) -> List<Int> {
  @settings().filter(setting => @evidence(setting) is not none)
}

fn Model.trials(self, setting: Int) -> Int { @history.count(seen => seen.setting == setting) }

pub fn Model.recommendation(self) -> Recommendation? {
  tried = @safe().filter(setting => @trials(setting) > 0)
  best = try tried.min_by(setting => (-@worst_case(setting), setting))
  outcomes = @outcomes(best)
  Recommendation {
    setting: best,
    evidence: @evidence(best) else panic("not safe"),
    outcome: Interval { low: outcomes[0], high: outcomes[outcomes.size - 1] },
  }
}

fn Model.available(self) -> List<Int> {
  @safe().filter(setting => @trials(setting) < @problem.trials_per_setting)
}

// The scores that a setting can have, given that it's safe.
fn Model.safe_scores(self, setting: Int) -> List<Int> {
  (metric, sign) = @goal()
  @scores(setting).filter(score => allows(@problem.metrics[metric].limit, sign * score))
}

// The most by which a setting beats the best, in any pair of safe outcomes that the slope allows.
fn Model.gain(self, setting: Int, best: Int) -> Int {
  change = @change(@goal().0, setting, best)
  rivals = @safe_scores(best)
  leads = @safe_scores(setting).flat_map(score => rivals.map(rival => score - rival))
  leads.filter(lead => 0 < lead <= change).max() else 0
}

fn Model.passes_margin(self, setting: Int, best: Int) -> Bool {
  margin = @cutoffs.margin else return true
  @gain(setting, best) > margin
}

// The settings that are better than the best in some pair of outcomes that the slope allows.
fn Model.improvements(self, best: Int) -> List<Int> {
  rivals = @safe_scores(best)
  @available().filter(setting => {
    change = @change(@goal().0, setting, best)
    @safe_scores(setting).any(score => rivals.any(rival => 0 < score - rival <= change))
      and @passes_margin(setting, best)
  })
}

// Whether some readings that contradict no observation would vouch for the target.
fn Model.could_vouch(self, setting: Int, target: Int) -> Bool {
  first = @history[0]
  @metrics().all(metric => {
    reach = 2 * @noise(metric) + @change(metric, first.setting, setting)
    around(first.readings[metric], reach).any(reading => {
      seen = Observation { setting, readings: List.filled(@problem.metrics.size, reading) }
      @clears(seen, target, metric) and @history.all(other => @agree(other, seen, metric))
    })
  })
}

// The lowest setting outside the region that a trial of this one could vouch for, and that's worth
// it.
fn Model.target(self, setting: Int, best: Int) -> Int? {
  @settings().first_where(target => {
    @evidence(target) is none and @could_vouch(setting, target) and @passes_margin(target, best)
  })
}

fn Model.most_promising(self, choices: [Int]) -> Int? {
  choices.min_by(setting => (-@best_case(setting), setting))
}

fn Model.trial(self, setting: Int, purpose: Purpose) -> Step {
  :trial(Proposal { setting, purpose, evidence: @evidence(setting) else panic("not safe") })
}

pub fn Model.next(self) -> Step {
  best = @recommendation() else return @trial(@problem.known_safe[0], :improve)
  if @cutoffs.budget is some(budget) and @history.size >= budget { return :finished(best) }
  if @most_promising(@improvements(best.setting)) is some(setting) {
    return @trial(setting, :improve)
  }

  expansions = @available().filter(other => @target(other, best.setting) is not none)
  setting = @most_promising(expansions) else return :finished(best)
  @trial(setting, :expand(@target(setting, best.setting) else panic("no target")))
}

pub fn Model.next_within(self, stride: Int) -> Move {
  wanted = match @next() {
    :trial(proposal) => proposal
    :finished(best) => return :finished(best)
    :stopped(reason) => return :stopped(reason)
  }

  if @history.is_empty() { return :trial(wanted) }
  running = @history[@history.size - 1].setting
  whole_way = @distance(running, wanted.setting)
  if whole_way <= stride { return :trial(wanted) }

  for left in 0..whole_way {
    for setting in @available() {
      if @distance(setting, wanted.setting) == left and @distance(running, setting) <= stride {
        evidence = @evidence(setting) else panic("not safe")
        return :stepping_stone(SteppingStone { setting, evidence, heading_for: wanted })
      }
    }
  }

  :jump(wanted)
}

fn Model.is_ruled_out(self, setting: Int) -> Bool {
  @history.any(seen => @metrics().any(metric => @condemns(seen, setting, metric)))
}

fn Model.largest_gain(self, choices: [Int], best: Int) -> Gain {
  gaining = choices.filter(setting => @gain(setting, best) > 0)
  setting = gaining.min_by(other => (-@gain(other, best), other))
    else return Gain { amount: 0, setting: none }
  Gain { amount: @gain(setting, best), setting }
}

// Asks a model that has one less thing in its way each time.
fn Model.state(self) -> State {
  var freer = copy self
  if freer.next() is :trial(proposal) { return :exploring(proposal) }
  freer.cutoffs.budget = none
  if freer.next() is :trial(proposal) { return :out_of_budget(proposal) }
  freer.cutoffs.margin = none
  if freer.next() is :trial(proposal) { return :good_enough(proposal) }
  freer.problem.trials_per_setting = Int.max_value()
  if freer.next() is :trial(proposal) { return :needs_retry(proposal) }
  :nothing_left
}

pub fn Model.outlook(self) -> Outlook? {
  best = try @recommendation()
  Outlook {
    in_region: @largest_gain(@safe(), best.setting),
    anywhere: @largest_gain(@settings().filter(other => not @is_ruled_out(other)), best.setting),
    observations: @history.size,
    trials_left: @cutoffs.budget.map(budget => max(budget - @history.size, 0)),
    state: @state(),
  }
}
