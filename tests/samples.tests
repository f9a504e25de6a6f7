// The problems and helpers that tests share, both here and beside the modules.

import cautious { Cutoffs, Explorer, Metric, Move, Observation, Outlook, Problem, Proposal, State }

pub const heat = Metric { name: "heat", noise: 1, slope: 10, limit: :at_most(100) }
pub const speed = Metric { name: "speed", noise: 0, slope: 5, limit: :unlimited }

// Settings in a row, one unit apart, of which the first is safe. The goal is the last metric.
pub fn row(count: Size, take metrics: List<Metric> = [heat, speed]) -> Problem {
  Problem {
    distances: :points(List.filled_by(count, setting => [setting])),
    known_safe: [0],
    goal: :maximize(metrics[metrics.size - 1].name),
    metrics,
  }
}

// The same, but 10 apart, and with heat as the only metric.
pub fn tens(count: Size, noise: Int, slope: Int) -> Problem {
  Problem {
    ..row(count, [Metric { ..heat, noise, slope }]),
    distances: :points(List.filled_by(count, setting => [10 * setting])),
  }
}

// README.md's example. Setting 2 has a power of 20, and so on.
pub fn heater(cutoffs: Cutoffs) -> Explorer {
  Explorer.with_cutoffs(tens(6, noise: 1, slope: 3), cutoffs)
}

pub fn heat_at(setting: Int) -> List<Int> { [20 + 20 * setting] }

pub fn seen(setting: Int, take readings: List<Int>) -> Observation {
  Observation { setting, readings }
}

pub fn finishes_with(explorer: Explorer, setting: Int) -> Bool {
  explorer.next() is :finished(best) and best.setting == setting
}

pub fn outlook_of(explorer: Explorer) -> Outlook {
  explorer.outlook() else panic("there's no outlook")
}

pub fn state(explorer: Explorer) -> State { outlook_of(explorer).state }

// A trial of the heater that could be an improvement.
pub fn improvement(setting: Int, voucher: Int) -> Proposal {
  Proposal { setting, purpose: :improve, evidence: :vouched_by(seen(voucher, heat_at(voucher))) }
}

pub fn setting_to_try(move: Move) -> Int? {
  match move {
    :trial(wanted) | :jump(wanted) => wanted.setting
    :stepping_stone(stone) => stone.setting
    :finished(_) | :stopped(_) => none
  }
}
