// Explores the grid to the end.

import cautious { Explorer }
import ./grid { explore, peak, peaked_speed, run_trial }

// Explores without a stride, and then with one.
pub fn check_without_a_margin() {
  problem = grid.problem(heat_slope: 20, speed_noise: 4)
  var direct = Explorer.new(problem)
  while direct.next() is :trial(proposal) {
    run_trial(edit direct, proposal.setting, peaked_speed(proposal.setting))
  }

  check_finish(direct)

  var gentle = Explorer.new(problem)
  loop {
    setting = match gentle.next_within(5) {
      :trial(wanted) | :jump(wanted) => wanted.setting
      :stepping_stone(stone) => stone.setting
      :finished(_) | :stopped(_) => return check_finish(gentle)
    }

    run_trial(edit gentle, setting, peaked_speed(setting))
  }
}

fn check_finish(explorer: Explorer) {
  :finished(best) = explorer.next() else panic("an honest system was stopped")
  if best.setting != peak { panic("the peak was missed") }

  // A trial at x + y = 97 reaches one step further, and one at 98 doesn't.
  if explorer.safe_settings().size != 99 * 100 / 2 { panic("the region is the wrong size") }
  Console.print("finished after {explorer.observations().size} trials")
}

// Explores in the ways that make a search for targets slow.
pub fn check_with_a_margin() {
  _ = explore(heat_slope: 20, speed_noise: 4, margin: 30, (setting, _) => peaked_speed(setting))

  // The most promising settings can only reach others that aren't worth it.
  _ = explore(heat_slope: 10, speed_noise: 4, margin: 30, (_, trials) => trials / 750)

  // Readings drift up within their noise, so the recommendation moves with every trial.
  _ = explore(heat_slope: 10, speed_noise: 3000, margin: 1000, (_, trials) => trials)
}
