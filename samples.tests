// Problems that the tests share.

import ./metric { Metric }
import ./problem { Observation, Problem }

pub const heat = Metric { name: "heat", noise: 1, slope: 10, limit: :at_most(100) }
pub const speed = Metric { name: "speed", noise: 0, slope: 5, limit: :unlimited }

// Settings in a row, one unit apart, of which the first is safe. The goal is the last metric.
pub fn row(count: Size, take metrics: List<Metric> = [heat, speed]) -> Problem {
  Problem {
    distances: :points(List.filled_by(count, setting => [setting])),
    known_safe: [0],
    goal: :maximize(metrics[metrics.size - 1].name),
    metrics,
  }
}

pub fn seen(setting: Int, take readings: List<Int>) -> Observation {
  Observation { setting, readings }
}
