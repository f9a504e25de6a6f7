// What asking with a stride promises.

part of proved

pub proof fn only_a_jump_exceeds_the_stride(explorer: Explorer, stride: Int) {
  claim if explorer.next_within(stride) returns move
      and setting_of(move) is some(setting)
      and explorer.observations().last() is some(running) {
    (move is :jump(_))
      == (distance_of(explorer.problem.distances, running.setting, setting) > stride)
  }
}

pub proof fn a_stepping_stone_gets_nearer(explorer: Explorer, stride: Int) {
  spec distances = explorer.problem.distances

  claim if explorer.next_within(stride) returns move and move is :stepping_stone(stone) {
    explorer.next() == :trial(stone.heading_for)
      and explorer.observations().last() is some(running)
      and distance_of(distances, stone.setting, stone.heading_for.setting)
        < distance_of(distances, running.setting, stone.heading_for.setting)
  }
}

pub proof fn no_move_breaches_a_limit(explorer: Explorer, truth: [List<Int>], stride: Int) {
  require is_true(explorer.problem, explorer.observations(), truth)

  claim if explorer.next_within(stride) returns move and setting_of(move) is some(setting) {
    is_safe(explorer.problem, truth, setting)
  }

  prove every setting in 0..rows_of(explorer.problem.distances).size {
    if explorer.is_known_safe(setting) { is_safe(explorer.problem, truth, setting) }
  }
}

// As with no stride, only the trial that gives a first recommendation can go over the budget.
pub proof fn a_stride_keeps_the_budget(explorer: Explorer, stride: Int) {
  claim if explorer.next_within(stride) returns move and setting_of(move) is not none {
    has_budget_left(explorer) or explorer.recommendation() is none
  }
}

// The setting that the user is asked to try.
fn setting_of(move: Move) -> Int? {
  match move {
    :trial(wanted) | :jump(wanted) => wanted.setting
    :stepping_stone(stone) => stone.setting
    :finished(_) | :stopped(_) => none
  }
}
