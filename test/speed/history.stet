// Draws small problems and long histories, and checks that reporting and asking take no longer at
// the end of a history than at its start.

import cautious { Cutoffs, Explorer, Limit, Metric, Problem }
import random { Rng }

const batches = 300
const batch_size = 50

// No reading is further than this from 0, so none conflict.
const noise = batches * batch_size

type Trend = repeating | scattered | rising | falling | spreading | converging

fn Trend.reading(self, edit rng: Rng, report: Int) -> Int {
  sign = if report % 2 == 0 { 1 } else { -1 }
  match self {
    :repeating => report % 3
    :scattered => rng.between(-noise, noise)
    :rising => report
    :falling => -report
    :spreading => sign * report
    :converging => sign * (noise - report)
  }
}

fn random_explorer(edit rng: Rng, count: Int) -> Explorer {
  limit: Limit = if rng.chance(0.3) { :unlimited } else { :at_most(rng.between(noise, 3 * noise)) }
  problem = Problem {
    distances: :points(List.filled_by(count, _ => [rng.below(10), rng.below(10)])),
    known_safe: [0],
    metrics: [Metric { name: "heat", noise, slope: rng.below(noise / 2), limit }],
    goal: if rng.chance(0.5) { :maximize("heat") } else { :minimize("heat") },
    trials_per_setting: if rng.chance(0.5) { 1 } else { Int.max_value() },
  }

  var cutoffs = Cutoffs {}
  if rng.chance(0.5) { cutoffs.margin = i128(rng.below(noise)) }
  if rng.chance(0.3) { cutoffs.budget = rng.between(1, 8) }
  Explorer.with_cutoffs(problem, cutoffs)
}

fn check_history(edit rng: Rng, trend: Trend, is_stopped: Bool) {
  count = rng.between(2, 12)
  visited = rng.between(1, count)
  var explorer = random_explorer(edit rng, count), times = List<Duration>()
  if is_stopped {
    for heat in [0, -4 * noise] { explorer.observe(0, [heat]) }
  }

  for batch in 0..batches {
    started = Clock.monotonic()
    for report in batch * batch_size..(batch + 1) * batch_size {
      explorer.observe(rng.below(visited), [trend.reading(edit rng, report)])
      stops = [explorer.next() is :stopped(_), explorer.next_within(1) is :stopped(_)]
      if stops.has(not is_stopped) { panic("it's wrong about a contradiction") }
      if explorer.outlook() is some(outlook) and outlook.observations != report + 1 {
        panic("an observation was lost")
      }
    }

    times.push(Clock.monotonic() - started)
  }

  // A busy machine only makes a batch slower, so the end is judged by its quickest.
  (early, late) = (times.first_items(20).sorted()[10], times.last_items(20).sorted()[0])
  Console.print("a batch of {trend} readings took {early} at first, and {late} at the end")
  if late > early * 8 { panic("a long history got slower") }
}

pub fn check_drawn_histories() {
  for seed in 0..20 {
    var rng = random.new(seed)
    for trend in Trend.all { check_history(edit rng, trend, is_stopped: seed % 4 == 3) }
  }
}
