const latency = Metric { name: "latency", noise: 2, slope: 10, limit: :at_most(100) }

fn interval(low: i128, high: i128) -> Interval { Interval { low, high } }

test "a reading says less about settings that are further away" {
  expect latency.outcomes(50, 0) == interval(48, 52)
  expect latency.outcomes(50, 3) == interval(18, 82)
}

test "two readings may differ by the noise of both, and the slope between them" {
  expect not latency.is_too_steep(50, 64, 1) and not latency.is_too_steep(64, 50, 1)
  expect latency.is_too_steep(50, 65, 1) and latency.is_too_steep(65, 50, 1)
}

test "the largest numbers are exact" {
  most = Int.max_value()
  wild = Metric { ..latency, noise: most, slope: most }
  expect wild.outcomes(most, most).high == i128(most) * most + most + most
  expect wild.is_too_steep(Int.min_value(), most, 0)
  expect not wild.is_too_steep(-most, most, 0)
}

test "an outcome that's exactly at an upper limit is safe" {
  limit = each(Limit.at_most(9), Limit.between(1, 9))
  expect limit.allows_all(interval(5, 9)) and not limit.allows_all(interval(5, 10))
  expect limit.allows_some(interval(9, 12)) and not limit.allows_some(interval(10, 12))
}

test "an outcome that's exactly at a lower limit is safe" {
  limit = each(Limit.at_least(1), Limit.between(1, 9))
  expect limit.allows_all(interval(1, 5)) and not limit.allows_all(interval(0, 5))
  expect limit.allows_some(interval(-3, 1)) and not limit.allows_some(interval(-3, 0))
}

test "without a limit, everything is safe" (outcomes: Interval) {
  expect Limit.unlimited.allows_all(outcomes) and Limit.unlimited.allows_some(outcomes)
}

test "a trial could vouch exactly when one of its possible readings would" {
  limit = each(Limit.unlimited, Limit.at_most(3), Limit.at_least(-3), Limit.between(-3, 4))
  metric = Metric { ..latency, noise: each(0..=4), slope: each(0..=2), limit }
  distance = each(0..=3)
  for low in -8..=8 {
    for high in low..=8 {
      var would = false
      for reading in low - metric.noise..=high + metric.noise {
        if limit.allows_all(metric.outcomes(reading, distance)) { would = true }
      }

      expect metric.could_vouch(interval(low, high), distance) == would
    }
  }
}
