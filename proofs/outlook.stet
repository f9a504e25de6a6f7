// What an outlook promises, with any margin or budget.

part of proved

pub proof fn nothing_beats_the_gains(explorer: Explorer, truth: [List<Int>], other: Int) {
  require is_true(explorer.problem, explorer.observations(), truth)
  require is_setting(explorer.problem, other)

  claim if explorer.outlook() returns answer
      and answer is some(outlook)
      and explorer.recommendation() is some(best) {
    lead = score(explorer, truth, other) - score(explorer, truth, best.setting)
    (if explorer.safe_settings().has(other) { lead <= outlook.in_region.amount })
      and if is_safe(explorer.problem, truth, other) { lead <= outlook.anywhere.amount }
  }

  chosen = explorer.recommendation() else return
  history = explorer.observations()
  if explorer.is_known_safe(other) { region_is_safe(explorer.problem, history, truth, other) }
  if is_safe(explorer.problem, truth, other) {
    safe_settings_are_never_ruled_out(explorer.problem, history, truth, other)
    gain_covers_the_lead(explorer, truth, chosen.setting, other)
  }
}

pub proof fn the_state_agrees_with_the_next_step(explorer: Explorer) {
  claim if explorer.next() returns step and explorer.outlook() returns answer {
    match answer {
      some(outlook) => if outlook.state is :exploring(proposal) {
        step == :trial(proposal)
      } else {
        step is :finished(_)
      }
      none => step is not :finished(_)
    }
  }
}

pub proof fn no_offered_trial_breaches_a_limit(explorer: Explorer, truth: [List<Int>]) {
  require is_true(explorer.problem, explorer.observations(), truth)

  claim if explorer.outlook() returns answer and answer is some(outlook) {
    match outlook.state {
      :exploring(offer) | :out_of_budget(offer) | :good_enough(offer) | :needs_retry(offer) =>
        is_safe(explorer.problem, truth, offer.setting)
      :nothing_left => true
    }
  }

  found = explorer.outlook() else return
  match found.state {
    :exploring(trial) | :out_of_budget(trial) | :good_enough(trial) | :needs_retry(trial) => {
      region_is_safe(explorer.problem, explorer.observations(), truth, trial.setting)
    }
    :nothing_left => {}
  }
}

// Only the trial that gives a first recommendation can go over the budget.
pub proof fn the_budget_is_kept(explorer: Explorer) {
  claim if explorer.next() returns step and step is :trial(_) {
    has_budget_left(explorer) or explorer.recommendation() is none
  }
}

proof fn safe_settings_are_never_ruled_out(
  problem: Problem,
  history: [Observation],
  truth: [List<Int>],
  setting: Int,
) {
  require is_true(problem, history, truth)
  require is_setting(problem, setting) and is_safe(problem, truth, setting)

  claim not is_ruled_out(problem, history, setting)
}
