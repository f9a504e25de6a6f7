// Reports trials that weren't proposed, once the grid has been explored under a margin.

import cautious { Interval, Proposal }
import ./grid { explore, run_trial }

// Two settings take turns as the recommendation, so the same targets keep coming back.
pub fn check_two_in_turn() {
  var explorer = explore(heat_slope: 10, speed_noise: 3000, margin: 2000, (_, _) => 0)
  if explorer.observations().size != 154 { panic("it proposed the wrong trials") }

  started = Clock.monotonic()
  for speed in 1..=1000 {
    run_trial(edit explorer, if speed % 2 == 1 { 0 } else { 4545 }, speed)
    if explorer.next() is :stopped(_) { panic("an honest system was stopped") }
    if Clock.monotonic() - started > 10s { panic("comparing two settings is too slow") }
  }

  Console.print("comparing two settings took {Clock.monotonic() - started}")
  :finished(best) = explorer.next() else panic("it isn't finished")
  if best.setting != 4545 or best.outcome != (Interval { low: -2000, high: 3002 }) {
    panic("the recommendation is wrong")
  }

  outlook = explorer.outlook() else panic("there's no outlook")
  if outlook.state is not :good_enough(Proposal { setting: 1424, purpose: :improve, .. }) {
    panic("the state is wrong")
  }
}
