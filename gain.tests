import ./knowledge { initial_knowledge, learn_everywhere }
import ./metric { Limit, Metric }
import ./problem { Problem }
import ./tests/samples { heat, row, seen }

// Each setting's gain over setting 0, which gave this reading of the only metric.
fn gains(problem: Problem, reading: Int) -> List<i128> {
  history = [seen(0, [reading])]
  var settings = initial_knowledge(problem)
  learn_everywhere(edit settings, problem, history)
  survey = Survey.new(problem, 0, settings, history)
  List.filled_by(settings.size, setting => gain_over(survey, 0, setting))
}

test "a gain is limited by the slope, and by the goal's own limit" {
  expect gains(row(4, [heat]), 75) == [0, 10, 20, 26]

  cold = Metric { ..heat, limit: each(Limit.at_least(50), Limit.between(50, 100)) }
  expect gains(Problem { ..row(4, [cold]), goal: :minimize("heat") }, 75) == [0, 10, 20, 26]
}

test "the recommendation's worst case isn't taken beyond the limit" {
  noisy = Metric { ..heat, noise: 5, limit: :between(97, 100) }
  expect gains(row(2, [noisy]), 98) == [0, 3]
}

test "a gain is never below 0" { expect gains(row(2, [heat]), each(101, 200)) == [0, 0] }

test "the largest gain is exact" {
  most = Int.max_value()
  wild = Problem {
    ..row(2, [Metric { ..heat, noise: most, slope: most, limit: :unlimited }]),
    distances: :points([[0], [most]]),
    goal: each(:maximize("heat"), :minimize("heat")),
  }

  expect gains(wild, each(Int.min_value(), most)) == [0, i128(most) * most]
}
