// Whole explorations of random systems.

import cautious { Contradiction, Evidence, Explorer, Observation, Proposal }
import random
import ./model { Model }
import ./world { World }

test "a system that obeys its bounds is never harmed, and ends near its best safe setting" {
  var rng = random.new(each(0..500))
  world = World.new(edit rng)
  model = Model { problem: world.problem }
  most_trials = model.settings().size * world.problem.trials_per_setting
  var explorer = Explorer.new(world.problem)
  while explorer.next() is :trial(proposal) {
    expect world.is_safe(proposal.setting)
    explorer.observe(proposal.setting, world.measure(edit rng, proposal.setting))
    expect explorer.observations().size <= most_trials
  }

  :finished(best) = explorer.next() else panic("an honest system was stopped")
  (goal, sign) = model.goal()
  outcomes = world.truth[goal]
  expect world.is_safe(best.setting)
  expect explorer.observations().any(seen => seen.setting == best.setting)
  expect best.outcome.low <= outcomes[best.setting] <= best.outcome.high
  for other in explorer.safe_settings() {
    expect sign * (outcomes[other] - outcomes[best.setting])
      <= 2 * world.problem.metrics[goal].noise
  }
}

test "every answer matches the model, with stray trials and readings that break the bounds" {
  var kinds = Set<Text>()
  for seed in 0..500 {
    var rng = random.new(seed)
    world = World.new(edit rng)
    var explorer = Explorer.new(world.problem), model = Model { problem: world.problem }
    for _ in 0..10 {
      var setting = rng.below(model.settings().size)
      if rng.chance(0.8) and explorer.next() is :trial(proposal) { setting = proposal.setting }
      excess = if rng.chance(0.08) { 12 } else { 0 }
      readings = world.measure(edit rng, setting, excess)
      explorer.observe(setting, readings)
      model.history.push(Observation { setting, readings })
      kinds.add(compare(explorer, model))
    }
  }

  expect kinds.keys().sorted()
    == ["expand", "finished", "improve", "not safe", "start", "too steep"]
}

// Expects the two to agree, and returns what kind of step is next.
fn compare(explorer: Explorer, model: Model) -> Text {
  step = explorer.next()
  expect (step is :stopped(_)) == model.is_contradicted()
  if step is :stopped(reason) { return check_contradiction(reason, model) }

  expect explorer.safe_settings() == model.safe()
  expect explorer.recommendation()?.setting == model.recommended()
  if step is :trial(proposal) { return check_proposal(proposal, model) }

  best = explorer.recommendation() else panic("finished without a recommendation")
  expect step == :finished(best)
  expect model.improvements(best.setting).is_empty() and model.expansions().is_empty()
  check_evidence(best.evidence, best.setting, model)
  "finished"
}

fn check_contradiction(reason: Contradiction, model: Model) -> Text {
  match reason {
    :too_steep(metric, earlier, later) => {
      expect model.history.has(earlier) and model.history.has(later)
      expect not model.agree(earlier, later, model.metric_named(metric))
      "too steep"
    }
    :not_safe(metric, declared, seen) => {
      expect model.history.has(seen) and model.problem.known_safe.has(declared)
      expect model.condemns(seen, declared, model.metric_named(metric))
      "not safe"
    }
  }
}

fn check_proposal(proposal: Proposal, model: Model) -> Text {
  check_evidence(proposal.evidence, proposal.setting, model)
  best = model.recommended() else return "start"
  improvements = model.improvements(best)
  choices = if improvements.is_empty() { model.expansions() } else { improvements }
  expect choices.min_by(setting => (-model.best_case(setting), setting)) == proposal.setting
  expect (proposal.purpose is :improve) == not improvements.is_empty()

  :expand(target) = proposal.purpose else return "improve"
  expect not model.safe().has(target) and model.could_vouch(proposal.setting, target)
  "expand"
}

fn check_evidence(evidence: Evidence, setting: Int, model: Model) {
  expect match evidence {
    :declared => model.problem.known_safe.has(setting)
    :vouched_by(seen) => model.history.has(seen) and model.vouches(seen, setting)
  }
}
