// Works out an outlook's state and its largest gains.

part of cautious

fn Explorer.state(self, best: Recommendation) -> State {
  proved require @recommends(best)

  claim @is_in_state(result, best)

  if @proposal(best, :as_stated) is some(proposal) { return :exploring(proposal) }
  if @proposal(best, :no_budget) is some(proposal) { return :out_of_budget(proposal) }
  if @proposal(best, :no_cutoffs) is some(proposal) { return :good_enough(proposal) }
  if @proposal(best, :no_cap_either) is some(proposal) { return :needs_retry(proposal) }
  :nothing_left
}

// Which settings a largest gain is taken from.
type Scope = in_region | anywhere

fn Explorer.largest_gain(self, best: Recommendation, scope: Scope) -> Gain {
  proved require @justifies(best)

  claim @is_largest(result, best.setting, scope)

  survey = @survey()
  var largest = Gain { amount: 0, setting: none }
  for setting in 0..@settings.size {
    if not @includes(scope, setting) { continue }
    amount = gain_over(survey, best.setting, setting)
    if amount > largest.amount { largest = Gain { amount, setting } }
  }

  largest
}

fn Explorer.includes(self, scope: Scope, setting: Int) -> Bool {
  proved require @stopped_by is none and 0 <= setting < @settings.size

  claim result == @is_in_scope(scope, setting)

  prove every metric in 0..@problem.metrics.size {
    (any seen in @history { shows_unsafe(@problem, metric, seen, setting) })
      == (is_too_high(floor(@problem, metric, @history, setting), limit_of(@problem, metric))
        or is_too_low(ceiling(@problem, metric, @history, setting), limit_of(@problem, metric)))
  } by {
    one_observation_rules_out(@problem, metric, @history, setting)
  }

  match scope {
    :in_region => @settings[setting].is_safe()
    :anywhere => @settings[setting].could_be_safe(@problem)
  }
}
