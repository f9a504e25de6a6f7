// Chooses the next trial, and the way to it.

part of cautious

// The next trial under these rules.
fn Explorer.proposal(self, best: Recommendation, rules: Rules) -> Proposal? {
  proved require @recommends(best)

  claim match result {
    some(proposal) => @is_next(proposal, best, rules)
    none => @has_no_trial(best.setting, rules)
  }

  @improvement(best, rules) else @expansion(rules)
}

fn Explorer.improvement(self, best: Recommendation, rules: Rules) -> Proposal? {
  proved require @recommends(best)

  claim match result {
    some(proposal) => @permits_under(proposal, rules)
      and proposal.purpose is :improve
      and @may_beat_under(proposal.setting, best.setting, rules)
      and @leads_improvements_under(proposal.setting, best.setting, rules)
    none => @has_no_improvement_under(best.setting, rules)
  }

  setting = try @most_promising(@improvements(best, rules))
  @propose(setting, :improve)
}

fn Explorer.expansion(self, rules: Rules) -> Proposal? {
  proved require @stopped_by is none
  proved require @best is some(best) and @has_no_improvement_under(best, rules)

  claim @is_next_expansion(result, rules)

  if rules.has_margin and @cutoffs.margin is not none {
    // The search took no account of the budget.
    if @is_held_by_budget(rules) { return none }

    // The summaries say the same as the history about what may be tried, and in what order.
    prove every other, known in @settings {
      known.is_available(@problem) == @may_try_under(other, :no_budget)
        and @survey().rank_of(other).0 == -@best_score(other)
    }

    // There's no improvement, so a search was made, and it looked for the right pairs.
    prove @best is some(best)
      and @cutoffs.margin is some(margin)
      and not has_improvement(@survey(), best, margin)
    prove every from in 0..@settings.size {
      every to in 0..@settings.size {
        (@shortlist is some(kept) and kept.may_expand(@survey(), from, to))
          == (@may_try_under(from, :no_budget) and @may_aim_at(from, to, rules))
      }
    }

    :expansion(setting, target) = (try @shortlist).finding else return none
    return @propose(setting, :expand(target))
  }

  prove every from in 0..@settings.size {
    every to in 0..@settings.size {
      may_bring_in(@problem, @settings, from, to) == @may_aim_at(from, to, rules)
    }
  }

  setting = try @most_promising(@expanders(rules))
  @propose(setting, :expand(@targets[setting]))
}

fn Explorer.propose(self, setting: Int, purpose: Purpose) -> Proposal {
  proved require @is_known_safe(setting)

  claim never panics

  evidence = @evidence(setting) else panic("only safe settings are proposed")
  Proposal { setting, purpose, evidence }
}

// The candidate whose best case is best, or the lowest of those that tie.
fn Explorer.most_promising(self, candidates: [Int]) -> Int? {
  proved require @best is not none
  proved require every setting in candidates { 0 <= setting < @settings.size }

  claim if result is some(chosen) { candidates.has(chosen) } else { candidates.is_empty() }
  claim if result is some(chosen) {
    every other in candidates { @outranks(chosen, other) }
  }

  candidates.min_by(setting => @survey().rank(setting))
}

// The safe settings that have trials left.
fn Explorer.available(self, rules: Rules) -> List<Int> {
  claim every other: Int { result.has(other) == @may_try_under(other, rules) }

  if @is_held_by_budget(rules) { return [] }
  @safe_settings().filter(setting => @settings[setting].is_available(@problem, rules.has_cap))
}

// Those of them that could enlarge the region.
fn Explorer.expanders(self, rules: Rules) -> List<Int> {
  proved require @best is not none

  claim every other: Int {
    result.has(other) == (@may_try_under(other, rules) and @targets[other] < @settings.size)
  }

  @available(rules).filter(setting => @targets[setting] < @settings.size)
}

// A budget only counts once there's a recommendation, and a stepping stone may come before that.
fn Explorer.is_held_by_budget(self, rules: Rules) -> Bool {
  rules.has_budget and @best is not none and @trials_left() == 0
}

// What's left of the budget, if there is one.
fn Explorer.trials_left(self) -> Int? {
  @cutoffs.budget.map(budget => max(budget - @history.size, 0))
}

// The available settings that could be better than the recommendation, by more than any margin.
fn Explorer.improvements(self, best: Recommendation, rules: Rules) -> List<Int> {
  proved require @recommends(best)

  claim every other: Int {
    result.has(other)
      == (@may_try_under(other, rules) and @may_beat_under(other, best.setting, rules))
  }

  if @is_held_by_budget(rules) { return [] }
  survey = @survey()
  margin = if rules.has_margin { @cutoffs.margin else 0 } else { 0 }
  var found = List<Int>()
  for setting in 0..@settings.size {
    invariant every other: Int {
      found.has(other)
        == (other < setting
          and @may_try_under(other, rules)
          and @may_beat_under(other, best.setting, rules))
    }

    if is_improvement(survey, best.setting, setting, margin, rules.has_cap) { found.push(setting) }
  }

  found
}

fn Explorer.move_toward(self, take wanted: Proposal, stride: Int) -> Move {
  proved require @permits(wanted)

  claim result.without_stride() == :trial(old wanted) and @suits_stride(result, stride)
  claim never panics

  running = @history.last()?.setting else return :trial(wanted)
  if @problem.distances.between(running, wanted.setting) <= stride { return :trial(wanted) }

  // Like any trial, a stepping stone has to be safe and have trials left.
  candidates = @available(:as_stated)
  setting = find_stepping_stone(@problem.distances, candidates, running, wanted.setting, stride)
    else return :jump(wanted)
  evidence = @evidence(setting) else panic("only safe settings are candidates")
  :stepping_stone(SteppingStone { setting, evidence, heading_for: wanted })
}
