// Every exploration ends, whatever the readings are.

part of proved

// Nothing provides this, so the proof holds for any answers at all.
pub port LiveSystem {
  measure(setting: Int, metric: Int) -> Int
  stride() -> Stride
}

pub type Stride = Int where it >= 1

// The loop that a user writes, starting from any explorer.
pub fn explore_to_the_end(edit explorer: Explorer) fails BadObservation {
  spec stated = old explorer.problem
  spec start = (old explorer).observations()

  claim terminates
  claim succeeds and explorer.next() is not :trial(_)
  claim explorer.observations().size - start.size
    <= rows_of(stated.distances).size * stated.trials_per_setting

  while explorer.next() is :trial(proposal) {
    invariant explorer.observations().size + trials_left(stated, explorer.observations())
      == start.size + trials_left(stated, start)
    decreases trials_left(stated, explorer.observations())

    var readings = List<Int>()
    for metric in 0..explorer.problem.metrics.size {
      readings.push(LiveSystem.measure(proposal.setting, metric))
    }

    proof a_trial_is_used_up(stated, explorer.observations(), Observation {
      setting: proposal.setting,
      readings,
    })

    explorer.observe(proposal.setting, readings)
  }
}

// The same with a stride, which may differ each time.
pub fn stride_to_the_end(edit explorer: Explorer) fails BadObservation | BadStride {
  spec stated = old explorer.problem
  spec start = (old explorer).observations()

  claim terminates
  claim succeeds and explorer.next() is not :trial(_)
  claim explorer.observations().size - start.size
    <= rows_of(stated.distances).size * stated.trials_per_setting

  while setting_of(explorer.next_within(LiveSystem.stride())) is some(setting) {
    invariant explorer.observations().size + trials_left(stated, explorer.observations())
      == start.size + trials_left(stated, start)
    decreases trials_left(stated, explorer.observations())

    var readings = List<Int>()
    for metric in 0..explorer.problem.metrics.size {
      readings.push(LiveSystem.measure(setting, metric))
    }

    proof a_trial_is_used_up(stated, explorer.observations(), Observation { setting, readings })
    explorer.observe(setting, readings)
  }
}

// How many more trials all of the settings together are allowed.
spec fn trials_left(problem: Problem, history: [Observation]) -> Int {
  claim 0 <= result <= rows_of(problem.distances).size * max(problem.trials_per_setting, 0)

  range_list(0, rows_of(problem.distances).size)
    .sum(setting => trials_left_at(problem, history, setting))
}

spec fn trials_left_at(problem: Problem, history: [Observation], setting: Int) -> Int {
  max(problem.trials_per_setting - trials_of(history, setting), 0)
}

proof fn a_trial_is_used_up(problem: Problem, history: [Observation], seen: Observation) {
  require is_setting(problem, seen.setting) and trials_left_at(problem, history, seen.setting) > 0

  claim trials_left(problem, history + [seen]) == trials_left(problem, history) - 1

  sum_differs_at(
    range_list(0, rows_of(problem.distances).size),
    seen.setting,
    setting => trials_left_at(problem, history + [seen], setting),
    setting => trials_left_at(problem, history, setting),
  )
}
