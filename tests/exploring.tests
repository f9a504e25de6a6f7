// Whole explorations of random systems.

import cautious { Cutoffs, Explorer, Observation }
import random { Rng }
import ./samples { setting_to_try }
import ./model { Model }
import ./world { World }

test "a system that obeys its bounds is never harmed, and ends near its best safe setting" {
  var rng = random.new(each(0..500))
  world = World.new(edit rng)
  model = Model { problem: world.problem }
  most_trials = model.settings().size * world.problem.trials_per_setting
  var explorer = Explorer.new(world.problem)
  while explorer.next() is :trial(proposal) {
    expect world.is_safe(proposal.setting)
    explorer.observe(proposal.setting, world.measure(edit rng, proposal.setting))
    expect explorer.observations().size <= most_trials
  }

  :finished(best) = explorer.next() else panic("an honest system was stopped")
  (goal, sign) = model.goal()
  outcomes = world.truth[goal]
  expect world.is_safe(best.setting)
  expect explorer.observations().any(seen => seen.setting == best.setting)
  expect best.outcome.low <= outcomes[best.setting] <= best.outcome.high
  for other in explorer.safe_settings() {
    expect sign * (outcomes[other] - outcomes[best.setting])
      <= 2 * world.problem.metrics[goal].noise
  }
}

test "whatever the cutoffs, a system is never harmed, and nothing beats the outlook's gains" {
  var rng = random.new(each(0..500))
  world = World.new(edit rng)
  model = Model { problem: world.problem }
  (goal, sign) = model.goal()
  outcomes = world.truth[goal]
  var explorer = Explorer.with_cutoffs(world.problem, random_cutoffs(edit rng))
  while explorer.next() is :trial(proposal) {
    expect world.is_safe(proposal.setting)
    explorer.observe(proposal.setting, world.measure(edit rng, proposal.setting))

    best = explorer.recommendation() else panic("nothing is recommended")
    outlook = explorer.outlook() else panic("there's no outlook")
    for other in model.settings() {
      lead = sign * (outcomes[other] - outcomes[best.setting])
      if explorer.evidence(other) is not none { expect lead <= outlook.in_region.amount }
      if world.is_safe(other) { expect lead <= outlook.anywhere.amount }
    }

    if outlook.state is :out_of_budget(offer) | :good_enough(offer) | :needs_retry(offer) {
      expect world.is_safe(offer.setting)
    }
  }

  expect explorer.next() is :finished(best) and world.is_safe(best.setting)
}

test "whatever the strides, a system is never harmed or jolted without warning, and the trials end" {
  var rng = random.new(each(0..500))
  world = World.new(edit rng)
  model = Model { problem: world.problem }
  var explorer = Explorer.with_cutoffs(world.problem, random_cutoffs(edit rng))

  // It may start out on any setting, even an unsafe one.
  var running = rng.below(model.settings().size)
  loop {
    explorer.observe(running, world.measure(edit rng, running))
    stride = rng.between(1, 4)
    move = explorer.next_within(stride)
    setting = setting_to_try(move) else break
    expect world.is_safe(setting)
    expect explorer.observations().count(seen => seen.setting == setting)
      < world.problem.trials_per_setting
    expect (move is :jump(_)) == (model.distance(running, setting) > stride)
    if move is :stepping_stone(stone) {
      wanted = stone.heading_for.setting
      expect model.distance(setting, wanted) < model.distance(running, wanted)
    }

    running = setting
  }

  expect explorer.next() is :finished(best) and world.is_safe(best.setting)
}

test "every answer matches the model, with stray trials and readings that break the bounds" {
  has_cutoffs = each(false, true)
  var kinds = Set<Text>()
  for seed in 0..500 {
    var rng = random.new(seed)
    world = World.new(edit rng)
    var explorer = Explorer.new(world.problem), model = Model { problem: world.problem }
    if has_cutoffs {
      model.cutoffs = random_cutoffs(edit rng)
      explorer = Explorer.with_cutoffs(world.problem, model.cutoffs)
    }

    for _ in 0..10 {
      var setting = rng.below(model.settings().size)
      if rng.chance(0.8) and explorer.next() is :trial(proposal) { setting = proposal.setting }
      excess = if rng.chance(0.08) { 12 } else { 0 }
      readings = world.measure(edit rng, setting, excess)
      explorer.observe(setting, readings)
      model.history.push(Observation { setting, readings })
      kinds.add(compare(explorer, model))
      for stride in [1, 2, 4] { kinds.add(compare_within(explorer, model, stride)) }
    }
  }

  var expected = Set<Text>()
  expected.extend([
    "expand", "improve", "needs a retry", "not safe", "nothing left", "start", "too steep",
  ])
  expected.extend(["jump", "stepping stone", "as without a stride"])
  if has_cutoffs { expected.extend(["good enough", "out of budget"]) }
  expect kinds == expected
}

fn random_cutoffs(edit rng: Rng) -> Cutoffs {
  var cutoffs = Cutoffs {}
  if rng.chance(0.8) { cutoffs.margin = i128(rng.below(8)) }
  if rng.chance(0.3) { cutoffs.budget = rng.between(1, 8) }
  cutoffs
}

// Expects the two to give the very same answers, and returns what kind of step is next.
fn compare(explorer: Explorer, model: Model) -> Text {
  expect explorer.observations() == model.history
  contradiction = model.contradiction()
  expect explorer.contradiction() == contradiction
  if contradiction is some(reason) {
    expect explorer.next() == :stopped(reason)
    expect explorer.safe_settings().is_empty() and explorer.recommendation() is none
    expect explorer.outlook() is none
    for setting in model.settings() { expect explorer.evidence(setting) is none }
    return if reason is :too_steep(_, _, _) { "too steep" } else { "not safe" }
  }

  expect explorer.safe_settings() == model.safe()
  for setting in model.settings() { expect explorer.evidence(setting) == model.evidence(setting) }
  expect explorer.recommendation() == model.recommendation()
  expect explorer.next() == model.next()
  expect explorer.outlook() == model.outlook()

  outlook = explorer.outlook() else return "start"
  expect (explorer.next() is :finished(_)) == (outlook.state is not :exploring(_))
  match outlook.state {
    :exploring(proposal) => if proposal.purpose is :improve { "improve" } else { "expand" }
    :out_of_budget(_) => "out of budget"
    :good_enough(_) => "good enough"
    :needs_retry(_) => "needs a retry"
    :nothing_left => "nothing left"
  }
}

// Does the same for asking with a stride.
fn compare_within(explorer: Explorer, model: Model, stride: Int) -> Text {
  move = explorer.next_within(stride)
  match model.contradiction() {
    some(reason) => expect move == :stopped(reason)
    none => expect move == model.next_within(stride)
  }

  match move {
    :jump(_) => "jump"
    :stepping_stone(_) => "stepping stone"
    :trial(_) | :finished(_) | :stopped(_) => "as without a stride"
  }
}
