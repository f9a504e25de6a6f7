// Chooses the next trial, and the way to it.

part of cautious

// The next trial under these rules.
fn Explorer.proposal(self, best: Recommendation, rules: Rules) -> Proposal? {
  proved require @recommends(best)

  claim match result {
    some(proposal) => @is_next(proposal, best, rules)
    none => @has_no_trial(best.setting, rules)
  }

  if @improvement(best, rules) is some(proposal) { return proposal }
  if @margin(rules) is none { @expansion(rules) } else { @shortlisted_expansion(rules) }
}

fn Explorer.improvement(self, best: Recommendation, rules: Rules) -> Proposal? {
  proved require @recommends(best)

  claim match result {
    some(proposal) => @permits_under(proposal, rules)
      and proposal.purpose is :improve
      and @may_beat_under(proposal.setting, best.setting, rules)
      and @leads_improvements_under(proposal.setting, best.setting, rules)
    none => @has_no_improvement_under(best.setting, rules)
  }

  setting = try @most_promising(@improvements(best, rules))
  @propose(setting, :improve)
}

// With no margin, any target will do, so each setting aims at its first.
fn Explorer.expansion(self, rules: Rules) -> Proposal? {
  proved require @stopped_by is none and @best is not none and @margin_under(rules) is none

  claim @is_next_expansion(result, rules)

  proof targets_match_the_history(self, rules)
  setting = try @most_promising(@expanders(rules))
  @propose(setting, :expand(@targets[setting]))
}

// With a margin, the shortlist was searched at the latest report, as if there were no budget.
fn Explorer.shortlisted_expansion(self, rules: Rules) -> Proposal? {
  proved require @stopped_by is none and @margin_under(rules) is not none
  proved require @best is some(best) and @has_no_improvement_under(best, rules)

  claim @is_next_expansion(result, rules)

  if @is_held_by_budget(rules) { return none }
  proof shortlist_matches_the_history(self, rules)
  :expansion(setting, target) = (try @shortlist).finding else return none
  @propose(setting, :expand(target))
}

fn Explorer.propose(self, setting: Int, purpose: Purpose) -> Proposal {
  proved require @is_known_safe(setting)

  claim never panics

  evidence = @evidence(setting) else panic("only safe settings are proposed")
  Proposal { setting, purpose, evidence }
}

// The candidate whose best case is best, or the lowest of those that tie.
fn Explorer.most_promising(self, candidates: [Int]) -> Int? {
  proved require @best is not none
  proved require every setting in candidates { 0 <= setting < @settings.size }

  claim if result is some(chosen) { candidates.has(chosen) } else { candidates.is_empty() }
  claim if result is some(chosen) {
    every other in candidates { @outranks(chosen, other) }
  }

  candidates.min_by(setting => @survey().rank(setting))
}

// The safe settings that have trials left.
fn Explorer.available(self, rules: Rules) -> List<Int> {
  claim every other: Int { result.has(other) == @may_try_under(other, rules) }

  if @is_held_by_budget(rules) { return [] }
  @safe_settings().filter(setting => @settings[setting].is_available(@problem, rules.has_cap))
}

// Those of them that could enlarge the region.
fn Explorer.expanders(self, rules: Rules) -> List<Int> {
  proved require @best is not none

  claim every other: Int {
    result.has(other) == (@may_try_under(other, rules) and @targets[other] < @settings.size)
  }

  @available(rules).filter(setting => @targets[setting] < @settings.size)
}

fn Explorer.margin(self, rules: Rules) -> i128? {
  if rules.has_margin { @cutoffs.margin } else { none }
}

// A budget only counts once there's a recommendation, and a stepping stone may come before that.
fn Explorer.is_held_by_budget(self, rules: Rules) -> Bool {
  rules.has_budget and @best is not none and @trials_left() == 0
}

// What's left of the budget, if there is one.
fn Explorer.trials_left(self) -> Int? {
  @cutoffs.budget.map(budget => max(budget - @history.size, 0))
}

// The available settings that could be better than the recommendation, by more than any margin.
fn Explorer.improvements(self, best: Recommendation, rules: Rules) -> List<Int> {
  proved require @recommends(best)

  claim every other: Int {
    result.has(other)
      == (@may_try_under(other, rules) and @may_beat_under(other, best.setting, rules))
  }

  if @is_held_by_budget(rules) { return [] }
  survey = @survey()
  margin = @margin(rules) else 0
  var found = List<Int>()
  for setting in 0..@settings.size {
    invariant every other: Int {
      found.has(other)
        == (other < setting
          and @may_try_under(other, rules)
          and @may_beat_under(other, best.setting, rules))
    }

    if is_improvement(survey, best.setting, setting, margin, rules.has_cap) { found.push(setting) }
  }

  found
}

fn Explorer.move_toward(self, take wanted: Proposal, stride: Int) -> Move {
  proved require @permits(wanted)

  claim result.without_stride() == :trial(old wanted) and @suits_stride(result, stride)
  claim never panics

  running = @history.last()?.setting else return :trial(wanted)
  if @problem.distances.between(running, wanted.setting) <= stride { return :trial(wanted) }

  // Like any trial, a stepping stone has to be safe and have trials left.
  candidates = @available(:as_stated)
  setting = find_stepping_stone(@problem.distances, candidates, running, wanted.setting, stride)
    else return :jump(wanted)
  evidence = @evidence(setting) else panic("only safe settings are candidates")
  :stepping_stone(SteppingStone { setting, evidence, heading_for: wanted })
}

// The searches read summaries, and the claims are about the history. These say that the two agree.

proof fn targets_match_the_history(explorer: Explorer, rules: Rules) {
  require explorer.margin_under(rules) is none

  claim every from in 0..explorer.settings.size {
    every to in 0..explorer.settings.size {
      may_bring_in(explorer.problem, explorer.settings, from, to)
        == explorer.may_aim_at(from, to, rules)
    }
  }
}

proof fn shortlist_matches_the_history(explorer: Explorer, rules: Rules) {
  require explorer.stopped_by is none and explorer.best is not none
  require explorer.margin_under(rules) is not none

  spec survey = explorer.survey()

  // They agree about what may be tried, and in what order.
  claim every setting, known in explorer.settings {
    known.is_available(explorer.problem) == explorer.may_try_under(setting, :no_budget)
      and survey.rank_of(setting).0 == -explorer.best_score(setting)
  }

  // So the search looked for the right pairs.
  claim every from in 0..explorer.settings.size {
    every to in 0..explorer.settings.size {
      (explorer.shortlist is some(kept) and kept.may_expand(survey, from, to))
        == (explorer.may_try_under(from, :no_budget) and explorer.may_aim_at(from, to, rules))
    }
  }
}
