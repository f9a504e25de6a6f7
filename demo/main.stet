// Tunes a pretend server's batch size for throughput, while its latency has to stay within 200 ms.

import cautious { Explorer, Metric, Problem, Proposal }
import random { Rng }

const batch_sizes = [10, 20, 30, 40, 50, 60, 70, 80, 90, 100, 110, 120]

// This stands in for applying a setting to a live system, and reading its monitors. Latency jumps
// once a batch no longer fits in the cache.
fn measure(edit rng: Rng, batch: Int, cache_size: Int) -> List<Int> {
  latency = 80 + batch * 5 / 4 + if batch > cache_size { 60 } else { 0 }
  throughput = 900 - (batch - 60) * (batch - 60) / 10
  [latency + rng.between(-3, 3), throughput + rng.between(-4, 4)]
}

fn tune(cache_size: Int) {
  var rng = random.new(1)
  var explorer = Explorer.new(Problem {
    distances: :points(batch_sizes.map(batch => [batch])),
    known_safe: [0],
    metrics: [
      Metric { name: "latency", noise: 3, slope: 2, limit: :at_most(200) },
      Metric { name: "throughput", noise: 4, slope: 11, limit: :unlimited },
    ],
    goal: :maximize("throughput"),
  })

  loop {
    match explorer.next() {
      :trial(proposal) => {
        readings = measure(edit rng, batch_sizes[proposal.setting], cache_size)
        Console.print("  {describe(proposal)}: {readings[0]} ms, {readings[1]} a second")
        explorer.observe(proposal.setting, readings)
      }
      :finished(best) => {
        range = "{best.outcome.low} to {best.outcome.high}"
        Console.print("  Use batches of {batch_sizes[best.setting]}, for {range} a second.")
        return
      }
      :stopped(contradiction) => {
        Console.print("  Stopped, since {contradiction}.")
        return
      }
    }
  }
}

fn describe(proposal: Proposal) -> Text {
  purpose = match proposal.purpose {
    :improve => "to improve"
    :expand(target) => "to reach {batch_sizes[target]}"
  }

  evidence = match proposal.evidence {
    :declared => "declared safe"
    :vouched_by(seen) => "{batch_sizes[seen.setting]} took only {seen.readings[0]} ms"
  }

  "Try {batch_sizes[proposal.setting]} {purpose} ({evidence})"
}

fn main() {
  Console.print("A server that obeys the stated bounds:")
  tune(cache_size: 1000)
  Console.print("One with a cliff that they leave out:")
  tune(cache_size: 45)
}
