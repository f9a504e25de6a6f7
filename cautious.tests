import ./tests/samples { heat, row, seen, speed }

test "the region starts as what was declared, and grows with each observation" {
  var explorer = Explorer.new(Problem { ..row(9), known_safe: [8, 0] })
  expect explorer.safe_settings() == [0, 8]
  expect explorer.evidence(0) == :declared and explorer.evidence(1) is none

  explorer.observe(0, [79, 0])
  expect explorer.safe_settings() == [0, 1, 2, 8]
  explorer.observe(2, [69, 0])
  expect explorer.safe_settings() == [0, 1, 2, 3, 4, 5, 8]

  expect explorer.evidence(0) == :declared
  expect explorer.evidence(2) == :vouched_by(seen(0, [79, 0]))
  expect explorer.evidence(3) == :vouched_by(seen(2, [69, 0]))
  expect explorer.evidence(each(-1, 6, 9)) is none
  expect explorer.observations() == [seen(0, [79, 0]), seen(2, [69, 0])]
}

test "a bad problem gives no explorer" {
  expect Explorer.new(Problem { ..row(3), known_safe: [] }) fails :no_safe_setting
  expect Explorer.new(Problem { ..row(3), metrics: [] }) fails :unknown_goal("speed")
}

test "an observation that's refused changes nothing" {
  var explorer = Explorer.new(row(3))
  expect explorer.observe(3, [0, 0]) fails :unknown_setting(3)
  expect explorer.observe(-1, [0, 0]) fails :unknown_setting(-1)
  expect explorer.observe(0, [0]) fails :wrong_reading_count(2, 1)
  expect explorer.observe(0, [0, 0, 0]) fails :wrong_reading_count(2, 3)
  expect explorer == Explorer.new(row(3))
}

test "a refusal says what's wrong with the observation" {
  expect "{BadObservation.unknown_setting(3)}" == "there's no setting 3"
  expect "{BadObservation.wrong_reading_count(expected: 2, given: 1)}"
    == "expected a reading for each metric, which is 2, but was given 1"
}

test "a contradiction withdraws all evidence, and later observations don't undo it" {
  var explorer = Explorer.new(row(9))
  explorer.observe(0, [50, 0])
  expect explorer.contradiction() is none

  explorer.observe(1, [90, 0])
  explorer.observe(8, [50, 0])
  explorer.observe(8, [0, 0])
  expect explorer.contradiction() == :too_steep("heat", seen(0, [50, 0]), seen(1, [90, 0]))
  expect explorer.safe_settings().is_empty() and explorer.evidence(each(0..9)) is none
  expect explorer.observations().size == 4
}

test "the recommendation is the best setting that was tried" {
  var explorer = Explorer.new(row(9))
  expect explorer.recommendation() is none

  explorer.observe(0, [50, 10])
  expect explorer.recommendation()?.setting == 0
  explorer.observe(2, [50, 18])
  explorer.observe(4, [50, 12])
  expect explorer.recommendation() == Recommendation {
    setting: 2,
    evidence: :vouched_by(seen(0, [50, 10])),
    outcome: Interval { low: 18, high: 18 },
  }
}

test "a setting that was tried isn't recommended unless it's known to be safe" {
  var explorer = Explorer.new(row(9))
  explorer.observe(8, [each(100, 120), 40])
  expect explorer.recommendation() is none
  explorer.observe(0, [50, 10])
  expect explorer.recommendation()?.setting == 0
}

test "settings are compared by their worst cases, which repeated trials narrow" {
  noisy = Metric { ..heat, noise: 5 }
  var explorer = Explorer.new(Problem { ..row(3, [noisy]), goal: :minimize("heat") })
  explorer.observe(0, [50])
  explorer.observe(1, [57])
  expect explorer.recommendation()?.outcome == Interval { low: 45, high: 55 }
  explorer.observe(1, [49])
  expect explorer.recommendation()?.outcome == Interval { low: 52, high: 54 }
}

test "a tie goes to the setting with the lower number" {
  var explorer = Explorer.new(row(9))
  for setting in [2, 1, 3] { explorer.observe(setting, [50, 10]) }
  expect explorer.recommendation()?.setting == 1
}

fn trial(setting: Int, purpose: Purpose, take evidence: Evidence) -> Step {
  :trial(Proposal { setting, purpose, evidence })
}

test "the first trial is of the first setting that was declared safe" {
  explorer = Explorer.new(Problem { ..row(9), known_safe: [5, 2] })
  expect explorer.next() == trial(5, :improve, :declared)
}

test "the safe setting with the best best case is proposed, with what vouches for it" {
  var explorer = Explorer.new(row(9))
  explorer.observe(0, [69, 10])
  expect explorer.next() == trial(3, :improve, :vouched_by(seen(0, [69, 10])))
}

test "a setting that can't be better is tried if it could enlarge the region" {
  var explorer = Explorer.new(row(9))
  explorer.observe(0, [79, 50])
  explorer.observe(2, [85, 40])
  expect explorer.next() == trial(3, :expand(4), :vouched_by(seen(2, [85, 40])))

  explorer.observe(3, [95, 40])
  expect explorer.next() is :finished(Recommendation { setting: 0, .. })
}

test "a setting that has to be as good as the recommendation is no improvement" {
  noisy = Metric { ..speed, noise: 3 }
  flat = row(2, [Metric { ..noisy, slope: 0 }])
  twins = Problem { ..row(2, [noisy]), distances: :points([[7], [7]]) }
  var explorer = Explorer.new(each(flat, twins))
  explorer.observe(0, [10])
  expect explorer.next() is :finished(_)
}

test "a recommendation that's at the goal's own limit can't be improved on" {
  (goal, limit, edge) = each(
    (Goal.maximize("heat"), Limit.at_most(100), 100),
    (Goal.minimize("heat"), Limit.at_least(98), 98),
    (Goal.maximize("heat"), Limit.between(98, 100), 100),
    (Goal.minimize("heat"), Limit.between(98, 100), 98),
  )

  exact = Metric { ..heat, noise: 0, limit }
  var explorer = Explorer.new(Problem { ..row(2, [exact]), known_safe: [0, 1], goal })
  reading = each(edge, 99)
  explorer.observe(0, [reading])
  if reading == edge {
    expect explorer.next() is :finished(_)
  } else {
    expect explorer.next() == trial(1, :improve, :declared)
  }
}

test "nothing is an improvement if only one outcome is safe" {
  pinned = Metric { ..heat, limit: :between(50, 50) }
  var explorer = Explorer.new(Problem { ..row(2, [pinned]), known_safe: [0, 1] })
  explorer.observe(0, [50])
  expect explorer.next() is :finished(_)
}

test "a setting is tried again only while it has trials left" {
  trials_per_setting = each(1, 3)
  var explorer = Explorer.new(Problem { ..row(2), trials_per_setting })
  explorer.observe(0, [90, 0])
  for _ in 1..trials_per_setting {
    expect explorer.next() == trial(0, :expand(1), :declared)
    explorer.observe(0, [90, 0])
  }

  expect explorer.next() is :finished(_)
}

test "nothing is proposed or recommended after a contradiction" {
  var explorer = Explorer.new(row(9))
  explorer.observe(0, [102, 0])
  expect explorer.next() == :stopped(:not_safe("heat", 0, seen(0, [102, 0])))
  expect explorer.recommendation() is none
}
