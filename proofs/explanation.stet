// A system that explains any history in which no pair conflicts. Each of its outcomes is the lowest
// that the observations and declarations allow. This is what needs the laws of distance.

part of proved

spec fn explanation(problem: Problem, history: [Observation]) -> [List<Int>] {
  range_list(0, problem.metrics.size).map(metric => {
    range_list(0, rows_of(problem.distances).size)
      .map(setting => least_outcome(problem, metric, history, setting))
  })
}

spec fn least_outcome(problem: Problem, metric: Int, history: [Observation], setting: Int) -> Int {
  max(
    floor(problem, metric, history, setting),
    declared_floor(problem, metric, problem.known_safe, setting),
  )
}

// The lowest that some declarations let a setting's true outcome be.
spec fn declared_floor(problem: Problem, metric: Int, declared: [Int], setting: Int) -> Int {
  latest = declared.last() else return i128.min_value()
  others = declared_floor(problem, metric, declared[..declared.size - 1], setting)
  match limit_of(problem, metric) {
    :at_least(low) | :between(low, _) => max(others, low - change(problem, metric, latest, setting))
    else => others
  }
}

proof fn explanation_is_true(problem: Problem, history: [Observation]) {
  require is_explainable(problem, history) and is_consistent(problem, history)

  claim is_true(problem, history, explanation(problem, history))

  truth = explanation(problem, history)
  count = rows_of(problem.distances).size
  prove every metric in 0..problem.metrics.size {
    every setting in 0..count {
      outcome(truth, metric, setting) == least_outcome(problem, metric, history, setting)
    }
  }

  prove every metric in 0..problem.metrics.size {
    every a in 0..count {
      every b in 0..count {
        (outcome(truth, metric, a) - outcome(truth, metric, b)).abs()
          <= change(problem, metric, a, b)
      }
    }
  } by {
    floor_obeys_the_slope(problem, metric, history, a, b)
    declared_floor_obeys_the_slope(problem, metric, problem.known_safe, a, b)
  }

  prove every seen in history {
    every metric in 0..problem.metrics.size {
      (item(seen.readings, metric) - outcome(truth, metric, seen.setting)).abs()
        <= noise_of(problem, metric)
    }
  } by {
    no_pair_conflicts(problem, metric, history)
    floor_fits_a_reading(problem, metric, history, seen)
    declared_floor_fits_a_reading(problem, metric, problem.known_safe, seen)
  }

  prove every declared in problem.known_safe {
    every metric in 0..problem.metrics.size {
      not is_too_low(outcome(truth, metric, declared), limit_of(problem, metric))
        and not is_too_high(outcome(truth, metric, declared), limit_of(problem, metric))
    }
  } by {
    no_pair_conflicts(problem, metric, history)
    floor_fits_a_declaration(problem, metric, history, declared)
    declared_floor_fits_a_declaration(problem, metric, problem.known_safe, declared)
  }
}

spec fn is_explainable(problem: Problem, history: [Observation]) -> Bool {
  problem.is_sensible() and every seen in history { is_setting(problem, seen.setting) }
}

proof fn change_obeys_the_laws(problem: Problem, metric: Int, from: Int, via: Int, to: Int) {
  require problem.is_sensible()
  require is_setting(problem, from) and is_setting(problem, via) and is_setting(problem, to)

  spec direct = change(problem, metric, from, to)

  claim change(problem, metric, to, to) == 0
  claim direct >= 0 and direct == change(problem, metric, to, from)
  claim (direct - change(problem, metric, from, via)).abs() <= change(problem, metric, via, to)
}

proof fn floor_obeys_the_slope(
  problem: Problem,
  metric: Int,
  history: [Observation],
  a: Int,
  b: Int,
) {
  require is_explainable(problem, history) and is_setting(problem, a) and is_setting(problem, b)

  claim (floor(problem, metric, history, a) - floor(problem, metric, history, b)).abs()
    <= change(problem, metric, a, b)

  latest = history.last() else return
  change_obeys_the_laws(problem, metric, latest.setting, a, b)
  floor_obeys_the_slope(problem, metric, history[..history.size - 1], a, b)
}

proof fn declared_floor_obeys_the_slope(
  problem: Problem,
  metric: Int,
  declared: [Int],
  a: Int,
  b: Int,
) {
  require problem.is_sensible() and is_setting(problem, a) and is_setting(problem, b)
  require every setting in declared { is_setting(problem, setting) }

  claim (
    declared_floor(problem, metric, declared, a) - declared_floor(problem, metric, declared, b)
  ).abs() <= change(problem, metric, a, b)

  latest = declared.last() else return
  change_obeys_the_laws(problem, metric, latest, a, b)
  declared_floor_obeys_the_slope(problem, metric, declared[..declared.size - 1], a, b)
}

// Consistency doesn't depend on which of two observations came first.
proof fn no_pair_conflicts(problem: Problem, metric: Int, history: [Observation]) {
  require is_explainable(problem, history) and is_consistent(problem, history)
  require 0 <= metric < problem.metrics.size

  claim every a in history {
    every b in history { not disagree(problem, metric, a, b) }
  }

  claim every seen in history {
    every declared in problem.known_safe { not shows_unsafe(problem, metric, seen, declared) }
  }

  latest = history.last() else return
  no_pair_conflicts(problem, metric, history[..history.size - 1])
  prove every seen in history {
    not disagree(problem, metric, seen, latest) and not disagree(problem, metric, latest, seen)
  } by {
    change_obeys_the_laws(problem, metric, seen.setting, seen.setting, latest.setting)
  }
}

proof fn floor_fits_a_reading(
  problem: Problem,
  metric: Int,
  history: [Observation],
  seen: Observation,
) {
  require every other in history { not disagree(problem, metric, other, seen) }

  spec least = floor(problem, metric, history, seen.setting)

  claim least <= max(item(seen.readings, metric) + noise_of(problem, metric), i128.min_value())
  claim if history.has(seen) { least >= lowest(problem, metric, seen, seen.setting) }

  if not history.is_empty() {
    floor_fits_a_reading(problem, metric, history[..history.size - 1], seen)
  }
}

proof fn declared_floor_fits_a_reading(
  problem: Problem,
  metric: Int,
  declared: [Int],
  seen: Observation,
) {
  require problem.is_sensible() and is_setting(problem, seen.setting)
  require every setting in declared {
    is_setting(problem, setting) and not shows_unsafe(problem, metric, seen, setting)
  }

  claim declared_floor(problem, metric, declared, seen.setting)
    <= max(item(seen.readings, metric) + noise_of(problem, metric), i128.min_value())

  latest = declared.last() else return
  change_obeys_the_laws(problem, metric, latest, latest, seen.setting)
  declared_floor_fits_a_reading(problem, metric, declared[..declared.size - 1], seen)
}

proof fn floor_fits_a_declaration(
  problem: Problem,
  metric: Int,
  history: [Observation],
  setting: Int,
) {
  require every seen in history { not shows_unsafe(problem, metric, seen, setting) }
  require not is_too_high(i128.min_value(), limit_of(problem, metric))

  claim not is_too_high(floor(problem, metric, history, setting), limit_of(problem, metric))

  if not history.is_empty() {
    floor_fits_a_declaration(problem, metric, history[..history.size - 1], setting)
  }
}

proof fn declared_floor_fits_a_declaration(
  problem: Problem,
  metric: Int,
  declared: [Int],
  setting: Int,
) {
  require problem.is_sensible() and is_setting(problem, setting)
  require every other in declared { is_setting(problem, other) }
  require not is_too_high(i128.min_value(), limit_of(problem, metric))

  spec least = declared_floor(problem, metric, declared, setting)

  claim not is_too_high(least, limit_of(problem, metric))
  claim if declared.has(setting) { not is_too_low(least, limit_of(problem, metric)) }

  latest = declared.last() else return
  change_obeys_the_laws(problem, metric, latest, latest, setting)
  declared_floor_fits_a_declaration(problem, metric, declared[..declared.size - 1], setting)
}
