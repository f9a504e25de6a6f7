import ./tests/samples { heat, row, seen, speed }

test "a sound problem is accepted, and its goal is found by name" {
  row(3).validate()
  expect row(3).goal_metric() == 1
  expect Problem { ..row(3), goal: :minimize("heat") }.goal_metric() == 0
  expect Problem { ..row(3), goal: :minimize("cost") }.goal_metric() fails :unknown_goal("cost")
}

test "a problem needs somewhere to start" {
  expect Problem { ..row(3), known_safe: [] }.validate() fails :no_safe_setting
  expect Problem { ..row(3), known_safe: [0, 3] }.validate() fails :unknown_safe_setting(3)
  expect Problem { ..row(3), known_safe: [-1] }.validate() fails :unknown_safe_setting(-1)
  expect row(0).validate() fails :unknown_safe_setting(0)
  expect Problem { ..row(3), trials_per_setting: 0 }.validate() fails :no_trials_allowed
}

test "bounds that nothing could meet are refused" {
  expect row(3, [Metric { ..heat, noise: -1 }]).validate() fails :negative_bound("heat")
  expect row(3, [Metric { ..heat, slope: -1 }]).validate() fails :negative_bound("heat")
  expect row(3, [Metric { ..heat, limit: :between(2, 1) }]).validate() fails :empty_limit("heat")
  expect row(3, [heat, speed, heat]).validate() fails :repeated_metric("heat")

  lopsided = Problem { ..row(2), distances: :matrix([[0, 1], [2, 0]]) }
  expect lopsided.validate() fails :bad_distances(:not_symmetric(0, 1))
}

test "an observation vouches as far as the worst case stays within the limit" {
  expect row(9).vouches(seen(4, [79, 0]), each(2..=6))
  expect not row(9).vouches(seen(4, [80, 0]), each(2, 6))
}

test "a reading within noise of the limit doesn't vouch for its own setting" {
  expect row(9).vouches(seen(4, [99, 0]), 4) and not row(9).vouches(seen(4, [100, 0]), 4)
}

test "the tightest limit decides" {
  problem = row(9, [heat, Metric { ..speed, limit: :at_least(0) }])
  expect problem.vouches(seen(0, [0, 5]), 1) and not problem.vouches(seen(0, [0, 5]), 2)
  expect problem.vouches(seen(0, [89, 50]), 1) and not problem.vouches(seen(0, [89, 50]), 2)
}

test "a refusal says what's wrong with the problem" {
  expect "{BadProblem.bad_distances(:negative(1, 2))}" == "{BadDistances.negative(1, 2)}"
  expect "{BadProblem.no_safe_setting}" == "at least one setting has to be known to be safe"
  expect "{BadProblem.unknown_safe_setting(3)}" == "setting 3 is declared safe, but doesn't exist"
  expect "{BadProblem.negative_bound("heat")}" == "the noise and slope of heat can't be negative"
  expect "{BadProblem.empty_limit("heat")}" == "the lower limit of heat is above its upper limit"
  expect "{BadProblem.repeated_metric("heat")}" == "two metrics are named heat"
  expect "{BadProblem.unknown_goal("cost")}"
    == "the goal names cost, which isn't one of the metrics"
  expect "{BadProblem.no_trials_allowed}" == "trials_per_setting has to be at least 1"
}
