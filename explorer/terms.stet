// The terms that the explorer's claims are written in, along with those of meaning.stet. Importers
// write their own proofs in the public ones.
//
// A term that ends in `_under` takes the rules to apply, since an outlook lifts them one at a time.
// Its public twin comes just before it, and applies the rules as they were stated.

part of cautious

pub spec fn Explorer.is_known_safe(self, setting: Int) -> Bool {
  @stopped_by is none
    and 0 <= setting < @settings.size
    and is_in_region(@problem, @history, setting)
}

pub spec fn Explorer.supports(self, evidence: Evidence, setting: Int) -> Bool {
  @is_known_safe(setting) and match evidence {
    :declared => @problem.known_safe.has(setting)
    :vouched_by(seen) => not @problem.known_safe.has(setting) and any at, given in @history {
      given == seen and is_first_voucher(@problem, @history, at, setting)
    }
  }
}

// Whether the setting was tried and is safe, and its outcome is what the observations give.
pub spec fn Explorer.justifies(self, chosen: Recommendation) -> Bool {
  trials_of(@history, chosen.setting) > 0
    and @supports(chosen.evidence, chosen.setting)
    and chosen.outcome.low == floor(@problem, @goal_metric, @history, chosen.setting)
    and chosen.outcome.high == ceiling(@problem, @goal_metric, @history, chosen.setting)
}

spec fn Explorer.recommends(self, chosen: Recommendation) -> Bool {
  @justifies(chosen) and @best == chosen.setting
}

// A score is an outcome of the goal's metric, signed so that more is better.
pub spec fn Explorer.worst_score(self, setting: Int) -> Int {
  match @problem.goal {
    :maximize(_) => floor(@problem, @goal_metric, @history, setting)
    :minimize(_) => -ceiling(@problem, @goal_metric, @history, setting)
  }
}

pub spec fn Explorer.best_score(self, setting: Int) -> Int {
  match @problem.goal {
    :maximize(_) => ceiling(@problem, @goal_metric, @history, setting)
    :minimize(_) => -floor(@problem, @goal_metric, @history, setting)
  }
}

pub spec fn Explorer.may_try(self, setting: Int) -> Bool { @may_try_under(setting, :as_stated) }

spec fn Explorer.may_try_under(self, setting: Int, rules: Rules) -> Bool {
  @is_known_safe(setting)
    and (rules is :no_cap_either or trials_of(@history, setting) < @problem.trials_per_setting)
    and not (rules is :as_stated and @is_out_of_budget())
}

// A budget can't finish the exploration until there's something to recommend.
pub spec fn Explorer.is_out_of_budget(self) -> Bool {
  @best is not none and @cutoffs.budget is some(budget) and @history.size >= budget
}

pub spec fn Explorer.may_beat(self, setting: Int, rival: Int) -> Bool {
  @may_beat_under(setting, rival, :as_stated)
}

spec fn Explorer.may_beat_under(self, setting: Int, rival: Int, rules: Rules) -> Bool {
  gain = gain_of(@problem, @goal_metric, @history, rival, setting)
  gain > (@margin_under(rules) else 0)
}

// These terms name the rules themselves, so that a slip in the columns of Rules can't go unnoticed.
spec fn Explorer.margin_under(self, rules: Rules) -> i128? {
  if rules is :as_stated | :no_budget { @cutoffs.margin } else { none }
}

// Whether a trial of the setting could add the target, whose gain is more than any margin.
spec fn Explorer.may_aim_at(self, setting: Int, target: Int, rules: Rules) -> Bool {
  may_add(@problem, @history, setting, target)
    and if @margin_under(rules) is not none {
      @best is some(best) and @may_beat_under(target, best, rules)
    }
}

// Whether a trial may serve its purpose, and its target is the lowest that it may add.
pub spec fn Explorer.is_useful(self, proposal: Proposal, best: Recommendation?) -> Bool {
  @is_useful_under(proposal, best, :as_stated)
}

spec fn Explorer.is_useful_under(
  self,
  proposal: Proposal,
  best: Recommendation?,
  rules: Rules,
) -> Bool {
  match proposal.purpose {
    :improve => if best is some(rival) {
      @may_beat_under(proposal.setting, rival.setting, rules)
    } else {
      true
    }
    :expand(target) => 0 <= target < @settings.size
      and @may_aim_at(proposal.setting, target, rules)
      and every lower in 0..target { not @may_aim_at(proposal.setting, lower, rules) }
  }
}

pub spec fn Explorer.permits(self, proposal: Proposal) -> Bool {
  @permits_under(proposal, :as_stated)
}

spec fn Explorer.permits_under(self, proposal: Proposal, rules: Rules) -> Bool {
  @supports(proposal.evidence, proposal.setting) and @may_try_under(proposal.setting, rules)
}

pub spec fn Explorer.has_no_improvement(self, best: Int) -> Bool {
  @has_no_improvement_under(best, :as_stated)
}

spec fn Explorer.has_no_improvement_under(self, best: Int, rules: Rules) -> Bool {
  every setting in 0..@settings.size {
    not (@may_try_under(setting, rules) and @may_beat_under(setting, best, rules))
  }
}

pub spec fn Explorer.has_no_expansion(self) -> Bool { @has_no_expansion_under(:as_stated) }

spec fn Explorer.has_no_expansion_under(self, rules: Rules) -> Bool {
  every setting in 0..@settings.size {
    if @may_try_under(setting, rules) {
      every target in 0..@settings.size { not @may_aim_at(setting, target, rules) }
    }
  }
}

// Whether no other trial should be proposed before this one.
pub spec fn Explorer.goes_first(self, proposal: Proposal, best: Recommendation?) -> Bool {
  @goes_first_under(proposal, best, :as_stated)
}

spec fn Explorer.goes_first_under(
  self,
  proposal: Proposal,
  best: Recommendation?,
  rules: Rules,
) -> Bool {
  rival = best
    else return proposal.purpose is :improve and @problem.known_safe.first() == proposal.setting

  match proposal.purpose {
    :improve => @leads_improvements_under(proposal.setting, rival.setting, rules)
    :expand(_) => @has_no_improvement_under(rival.setting, rules)
      and @leads_expansions_under(proposal.setting, rules)
  }
}

pub spec fn Explorer.leads_improvements(self, setting: Int, best: Int) -> Bool {
  @leads_improvements_under(setting, best, :as_stated)
}

spec fn Explorer.leads_improvements_under(self, setting: Int, best: Int, rules: Rules) -> Bool {
  every other in 0..@settings.size {
    if @may_try_under(other, rules) and @may_beat_under(other, best, rules) {
      @outranks(setting, other)
    }
  }
}

pub spec fn Explorer.leads_expansions(self, setting: Int) -> Bool {
  @leads_expansions_under(setting, :as_stated)
}

spec fn Explorer.leads_expansions_under(self, setting: Int, rules: Rules) -> Bool {
  every other in 0..@settings.size {
    every target in 0..@settings.size {
      if @may_try_under(other, rules) and @may_aim_at(other, target, rules) {
        @outranks(setting, other)
      }
    }
  }
}

pub spec fn Explorer.outranks(self, setting: Int, other: Int) -> Bool {
  ranks_first(setting, @best_score(setting), other, @best_score(other))
}

// Whether this is the trial to propose under these rules.
spec fn Explorer.is_next(self, proposal: Proposal, best: Recommendation, rules: Rules) -> Bool {
  @permits_under(proposal, rules)
    and @is_useful_under(proposal, best, rules)
    and @goes_first_under(proposal, best, rules)
}

// Whether this is the expansion to propose, or there's none.
spec fn Explorer.is_next_expansion(self, found: Proposal?, rules: Rules) -> Bool {
  proposal = found else return @has_no_expansion_under(rules)
  @permits_under(proposal, rules)
    and proposal.purpose is :expand(_)
    and @is_useful_under(proposal, none, rules)
    and @leads_expansions_under(proposal.setting, rules)
}

spec fn Explorer.has_no_trial(self, best: Int, rules: Rules) -> Bool {
  @has_no_improvement_under(best, rules) and @has_no_expansion_under(rules)
}

// Whether this state applies, and none that comes before it does.
spec fn Explorer.is_in_state(self, state: State, best: Recommendation) -> Bool {
  is_finished = @has_no_trial(best.setting, :as_stated)
  match state {
    :exploring(proposal) => @is_next(proposal, best, :as_stated)
    :out_of_budget(proposal) => is_finished and @is_next(proposal, best, :no_budget)
    :good_enough(proposal) => is_finished
      and @has_no_trial(best.setting, :no_budget)
      and @is_next(proposal, best, :no_cutoffs)
    :needs_retry(proposal) => is_finished
      and @has_no_trial(best.setting, :no_budget)
      and @has_no_trial(best.setting, :no_cutoffs)
      and @is_next(proposal, best, :no_cap_either)
    :nothing_left => is_finished
      and @has_no_trial(best.setting, :no_budget)
      and @has_no_trial(best.setting, :no_cutoffs)
      and @has_no_trial(best.setting, :no_cap_either)
  }
}

spec fn Explorer.is_in_scope(self, scope: Scope, setting: Int) -> Bool {
  0 <= setting < @settings.size and match scope {
    :in_region => @is_known_safe(setting)
    :anywhere => not is_ruled_out(@problem, @history, setting)
  }
}

// Whether no setting in the scope has a larger gain, and the one named is the lowest that has it.
spec fn Explorer.is_largest(self, gain: Gain, best: Int, scope: Scope) -> Bool {
  names_its_setting = match gain.setting {
    some(named) => @is_in_scope(scope, named)
      and gain.amount > 0
      and gain.amount == gain_of(@problem, @goal_metric, @history, best, named)
    none => gain.amount == 0
  }

  names_its_setting and every other in 0..@settings.size {
    amount = gain_of(@problem, @goal_metric, @history, best, other)
    if @is_in_scope(scope, other) { ranks_first(gain.setting else 0, gain.amount, other, amount) }
  }
}

// The terms for asking with a stride.

// The answer that a move stands in for.
pub spec fn Move.without_stride(self) -> Step {
  match self {
    :trial(wanted) | :jump(wanted) => :trial(wanted)
    :stepping_stone(stone) => :trial(stone.heading_for)
    :finished(best) => :finished(best)
    :stopped(reason) => :stopped(reason)
  }
}

// Whether this is the way to go toward the move's wanted trial.
pub spec fn Explorer.suits_stride(self, move: Move, stride: Int) -> Bool {
  :trial(wanted) = move.without_stride() else return true
  running = @history.last()?.setting else return move is :trial(_)
  is_near = distance_of(@problem.distances, running, wanted.setting) <= stride
  if is_near { return move is :trial(_) }

  :stepping_stone(stone) = move
    else return move is :jump(_) and every other in 0..@settings.size {
      not @may_step_on(other, running, wanted.setting, stride)
    }

  @supports(stone.evidence, stone.setting)
    and @may_step_on(stone.setting, running, wanted.setting, stride)
    and every other in 0..@settings.size {
      if @may_step_on(other, running, wanted.setting, stride) {
        gets_nearest(@problem.distances, stone.setting, other, wanted.setting)
      }
    }
}

spec fn Explorer.may_step_on(self, setting: Int, running: Int, wanted: Int, stride: Int) -> Bool {
  @may_try(setting) and is_on_the_way(@problem.distances, setting, running, wanted, stride)
}
