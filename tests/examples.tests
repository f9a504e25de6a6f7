// What the worked examples share.

import cautious { Cutoffs, Explorer, Metric, Move, Observation, Outlook, Problem, Proposal, State }

// Settings that are 10 apart, of which the first is declared safe. The goal is to maximize heat.
pub fn tens(count: Size, noise: Int, slope: Int) -> Problem {
  Problem {
    distances: :points(List.filled_by(count, setting => [10 * setting])),
    known_safe: [0],
    metrics: [Metric { name: "heat", noise, slope, limit: :at_most(100) }],
    goal: :maximize("heat"),
  }
}

// README.md's example. Setting 2 has a power of 20, and so on.
pub fn heater(cutoffs: Cutoffs) -> Explorer {
  Explorer.with_cutoffs(tens(6, noise: 1, slope: 3), cutoffs)
}

pub fn heat_at(setting: Int) -> List<Int> { [20 + 20 * setting] }

pub fn finishes_with(explorer: Explorer, setting: Int) -> Bool {
  explorer.next() is :finished(best) and best.setting == setting
}

pub fn outlook_of(explorer: Explorer) -> Outlook {
  explorer.outlook() else panic("there's no outlook")
}

pub fn state(explorer: Explorer) -> State { outlook_of(explorer).state }

// A trial of the heater that could be an improvement.
pub fn improvement(setting: Int, voucher: Int) -> Proposal {
  seen = Observation { setting: voucher, readings: heat_at(voucher) }
  Proposal { setting, purpose: :improve, evidence: :vouched_by(seen) }
}

pub fn setting_to_try(move: Move) -> Int? {
  match move {
    :trial(wanted) | :jump(wanted) => wanted.setting
    :stepping_stone(stone) => stone.setting
    :finished(_) | :stopped(_) => none
  }
}
