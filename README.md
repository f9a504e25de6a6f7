# cautious
Improves the settings of a running system, trying only those that earlier results show to be safe.

You give it the distances between your settings, one that you know is safe, and bounds on the noise
and slope of each thing that you measure. An observation *vouches* for a setting if every reading,
give or take `noise + slope * distance`, is within its limit. The explorer only gives advice: you
apply each setting and report the readings.

## Using it
Add it with `stet add PATH_TO_THIS_FOLDER local/cautious`.

```stet
import local/cautious { Explorer, Metric, Problem }

const powers = [0, 10, 20, 30, 40, 50]  // A setting is a position in a list of your own.

fn measure_heat(power: Int) -> Int { 20 + 2 * power }  // This stands in for the live system.

fn main() {
  var explorer = Explorer.new(Problem {
    distances: :points(powers.map(power => [power])),
    known_safe: [0],
    // A reading is off by at most 1, and a unit of power changes the heat by at most 3.
    metrics: [Metric { name: "heat", noise: 1, slope: 3, limit: :at_most(100) }],
    goal: :maximize("heat"),
  })

  loop {
    match explorer.next() {
      :trial(proposal) => explorer.observe(proposal.setting, [measure_heat(powers[proposal.setting])])
      :finished(best) => return Console.print("use {powers[best.setting]}")  // use 30
      :stopped(contradiction) => return Console.print("stopped: {contradiction}")
    }
  }
}
```

demo/main.stet improves one metric while it limits another. hosts/example.py is the example above in
Python, whose wheel is built by `stet build --lib python cautious.stet -o dist/python`.

| In a `Problem` | What it is |
|-|-|
| `distances` | `:points(coordinates)`, where a distance is the sum of the differences along each axis, or `:matrix(rows)`. A matrix has to be symmetric and obey the triangle inequality, so use the recipe below for distances in floating point. |
| `known_safe` | One or more settings that are within every limit. |
| `metrics` | Each has a `name`, `noise`, `slope` and `limit`: `:at_most(n)`, `:at_least(n)`, `:between(low, high)` or `:unlimited`. |
| `goal` | `:maximize(name)` or `:minimize(name)`. |
| `trials_per_setting` | A setting isn't proposed once it has this many observations. The default is 1, and more can narrow down noise. But a setting may be proposed again and again until its trials are used up, which a budget limits (below). |

| Call | What it gives |
|-|-|
| `next()` | A `:trial`, with its `setting`, `purpose` (`:improve` or `:expand(target)`) and `evidence` (`:declared` or `:vouched_by(observation)`). Or `:finished` with the recommendation, or `:stopped` with the pair that conflict. |
| `next_within(stride)` | The same, but it gets to a far trial by stepping stones (below). |
| `observe(setting, readings)` | Records a trial, with the readings in the order of `metrics`. It needn't have been proposed. |
| `recommendation()` | The best so far: the tried, safe setting whose worst case is best, and the range of its true outcome. |
| `outlook()` | What you'd give up by stopping now (below). |
| `safe_settings()`, `evidence(setting)` | The safe region, and why a setting is in it. |
| `contradiction()` | What stopped the exploration, if anything. After that, nothing is called safe or recommended. |
| `observations()` | The history. Replay it into a new explorer to resume, or to carry on with looser bounds. |

**It's only as safe as your bounds are true.** If a slope is too low, the trial that shows it may
already breach a limit. Noise is a hard bound, not a standard deviation.

**Numbers are 64-bit integers,** so that rounding never makes a setting look safe. Choose units fine
enough for your slope to be whole, such as microseconds, and count any rounding of yours as noise.

**If you work out distances in floating point, round each one up and then add 1,** but keep 0 from a
setting to itself. Rounding up alone can leave a shortcut, which is refused. Use the same number in both
directions. In Python, where `distance` already gives the units that you chose:

```python
import math

def whole_distances(count, distance):
    rows = [[0] * count for _ in range(count)]
    for a in range(count):
        for b in range(a):
            rows[a][b] = rows[b][a] = math.ceil(distance(a, b)) + 1
    return rows
```

That matrix is accepted and understates no distance, so long as the exact distances obey the triangle
inequality, which squared ones don't, and yours are within a third of a unit of them. **It stops working
when the error is larger,** and may then understate a distance without being refused. With 64-bit floats
and a short formula, keep both positions and distances below 10^14 units. It can overstate a distance by a
little over 2, so choose units in which that's small.

Each call takes time in proportion to the number of settings, and more with more metrics or axes. Each
safe setting is also compared once with each one outside the region. Asking never does that, but a single
`observe` may do most of it, or `Explorer.new` if you declare many. With half of them safe, exploring 10,000
settings took about a second for 850 trials, 100,000 took about a minute, and one `observe` of 200,000 took
40 s. With nearly all of a million safe, each call took under half a second. Checking a matrix takes cubic
time, about 2 s for 2,000 settings, so give a large set as points.

A long history doesn't slow a trial down: with six settings, 259,200 reports from Python took half a
second. The whole of it is read only by `observations()`, and by the one `observe` that stops exploration.

Stet refuses these calls in a file that says `must not panic`. Write `must only panic explicitly`
there, and `claim never panics` in the function that makes them, as test/importing.sh does.

## Stopping when it's good enough
To give a problem a margin, a budget or both, start it with `Explorer.with_cutoffs`. You can ask any
explorer for its `outlook()`.

```stet
import local/cautious { Cutoffs, Explorer, Metric, Problem }

const powers = [0, 10, 20, 30, 40, 50]

fn main() {
  problem = Problem {
    distances: :points(powers.map(power => [power])),
    known_safe: [0],
    metrics: [Metric { name: "heat", noise: 1, slope: 3, limit: :at_most(100) }],
    goal: :maximize("heat"),
  }

  // A trial has to offer more than 41 units of heat, and there can be at most 5.
  var explorer = Explorer.with_cutoffs(problem, Cutoffs { margin: 41, budget: 5 })
  while explorer.next() is :trial(proposal) {
    explorer.observe(proposal.setting, [20 + 2 * powers[proposal.setting]])
  }

  outlook = explorer.outlook() else return Console.print("stopped by a contradiction")
  Console.print("at most {outlook.anywhere.amount} to gain")  // at most 41 to gain
  if outlook.state is :good_enough(skipped) {
    Console.print("you could still try {powers[skipped.setting]}")  // you could still try 30
  }
}
```

A setting's *gain* is the most by which it could beat the recommendation, in the goal's units. It's
the smaller of the goal's slope times the distance between the two, and how far its best case beats
the recommendation's worst case, taking neither beyond the goal's own limit. It's never below 0.
Gains and margins are exact 128-bit integers.

| In `Cutoffs` | What it is |
|-|-|
| `margin` | 0 or more. An improvement is proposed only if its gain is more than this, and an expansion only if its target's is. So 0 differs from none: it drops expansions toward settings that can't be better. |
| `budget` | 1 or more trials. Every accepted observation uses one, proposed or not. Once it's used up, exploration is finished, though you can still report observations. Until a safe setting has been tried, the first of `known_safe` is still proposed. |

Any other value fails with a `BadCutoffs` that says why.

| In an `Outlook` | What it is |
|-|-|
| `in_region` | The largest gain in the safe region: its `amount`, and the lowest `setting` that has it, or none if it's 0. |
| `anywhere` | The same for all settings, apart from those where a single observation puts a metric wholly beyond its limit. |
| `observations`, `trials_left` | How many observations there are, and what's left of any budget. |
| `state` | The first that applies of `:exploring` (a trial is proposed), `:out_of_budget` (one would be, with no budget), `:good_enough` (with no margin either), `:needs_retry` (with no cap on trials per setting either) and `:nothing_left`. The first four hold that trial, which is safe to run. |

There's no outlook while there's no recommendation.

**Cutoffs never weaken safety, but they change what the finish promises.** If your bounds are true:

| At the finish | With no margin | With a margin | With the budget used up, either way |
|-|-|-|-|
| A safe setting with trials left beats the recommendation by at most | 0 | the margin | `in_region` |
| Any setting in the region beats it by at most | twice the noise | that or the margin, whichever is more | `in_region` |
| Trying a safe setting with trials left could add to the region | nothing | only settings that beat the recommendation by no more than the margin | any setting that's safe |

So a margin may miss a way that leads on, through settings that are no better to some that are. In
every case, `anywhere` bounds what you miss.

With a margin, calls take about as long as without, whether or not your trials were proposed. Among
10,000 settings, trying every one took 5 s, and 1,000 reports at two of them in turn took 1 s. But an
`observe` may also sort the settings, and a safe setting may be compared with one outside the region up
to four times in all, rather than once.

**One kind of history is slower.** A safe setting may be compared yet again if, since the last time, the
recommendation has moved *and* either that setting's best case has got worse or the region has grown. If
that happens in report after report, each `observe` may compare most pairs. Readings that kept spreading
both up and down took 0.1 s a report, among 10,000 settings that were laid out to show this. Even
then, `next()`, `next_within(stride)` and `outlook()` each took under a millisecond.

## Getting to a far trial gently
A big change can jolt a live system. Ask with `next_within(stride)` in place of `next()`, and a trial
is at most that distance from the *running* setting, unless it's called a jump. The running setting is
that of your latest accepted observation.

```stet
import local/cautious { Explorer, Metric, Problem }

const powers = [0, 10, 20, 30, 40, 50]

fn main() {
  var explorer = Explorer.new(Problem {
    distances: :points(powers.map(power => [power])),
    known_safe: [0],
    metrics: [Metric { name: "heat", noise: 1, slope: 3, limit: :at_most(100) }],
    goal: :maximize("heat"),
  })

  // This prints "try 0", "try 10 on the way to 20", "try 20", "try 30" and "use 30".
  loop {
    (setting, remark) = match explorer.next_within(10) {
      :trial(wanted) => (wanted.setting, "")
      :stepping_stone(stone) => (stone.setting, " on the way to {powers[stone.heading_for.setting]}")
      :jump(wanted) => (wanted.setting, " at a quiet moment")
      :finished(best) => return Console.print("use {powers[best.setting]}")
      :stopped(contradiction) => return Console.print("stopped: {contradiction}")
    }

    Console.print("try {powers[setting]}{remark}")
    explorer.observe(setting, [20 + 2 * powers[setting]])
  }
}
```

The *wanted* trial is the one that `next()` proposes, and the outlook still shows it.

| A `Move` | When you get it |
|-|-|
| `:trial(wanted)` | The wanted trial is within the stride, or nothing is running yet. |
| `:stepping_stone(stone)` | It's further, and some safe setting with trials left is within the stride, and nearer to it than the running setting is. You get the nearest such to the wanted trial, and then the lowest, with its `setting`, its `evidence` and the trial that it's `heading_for`. |
| `:jump(wanted)` | It's further, and there's no such setting. |
| `:finished`, `:stopped` | Whenever `next()` gives them. |

The stride can differ each time, and asking changes nothing. One below 1 always fails with a
`BadStride`. Asking costs a little more than `next()`: exploring 10,000 settings took 1 to 7 s.

A stepping stone needn't offer any gain, even under a margin. Otherwise it's a trial like any other,
and uses the budget. Once you report it, the wanted trial is worked out afresh, and may be another.

**A setting that has used up its trials is no stepping stone,** so crossing ground that you've covered
can take a jump. A longer stride or a larger `trials_per_setting` helps. One 30 by 30 grid took 180
trials with no stride. With a stride of 3 it took 372, of which 20 were jumps, or with three trials per
setting 701, of which one was. **But a setting may be proposed again and again until its trials are used
up. A budget limits this,** and a margin may not. With a noise of 11 and 1,000 trials per setting, the
first example asks for 3,000 live trials, and recommends the same setting as it does after 3 by default, or
after a budget of 10.

## What's proved
For any problem, any cutoffs, any strides and any readings:
- No call panics or runs forever, even on the largest numbers.
- A problem and its cutoffs are accepted exactly when all of these hold:
  - A matrix is square and symmetric, is 0 from a setting to itself, is never negative, and obeys the
    triangle inequality. Points all have the same axes, and the distance across the box that holds
    them fits in 64 bits.
  - There's at least one declared setting, and each one exists.
  - Each metric has a name of its own, a limit that allows some outcome, and a noise and slope of 0 or
    more. The goal names one of them.
  - `trials_per_setting` and any budget are 1 or more, and any margin is 0 or more.
- An observation is accepted exactly when its setting exists and it has one reading for each metric.
  One that's refused changes nothing.
- If you try what's proposed and report it, exploration ends within `trials_per_setting` times as
  many trials as there are settings. Once a budget is used up, a trial is proposed only if no safe
  setting has been tried yet.
- Each proposal or stepping stone was declared safe, or comes with the first of your observations that
  vouches for it.
- Exploration stops exactly when two observations conflict, or one puts a declared setting beyond a
  limit, and no later observation undoes the stop. The pair that's reported is the first observation
  to conflict, with the oldest one that it conflicts with, or else with a declaration.
- Until it stops, all that you stated and saw could be true together. That doesn't show that it is
  true: a wrong bound goes unnoticed until your readings contradict it.
- The recommendation was tried and is in the safe region, and no other such setting has a better
  worst case.
- Unless it's stopped, `next()` proposes the first of `known_safe` until a safe setting has been tried.
  After that, improvements come before expansions, and within each, the setting whose best case is
  best goes first. Ties go to the lowest setting, and an expansion's target is the lowest that it may
  add. With a margin, only improvements and targets whose gain is more than it count.
- There's an outlook exactly when there's a recommendation, and it holds what the `Outlook` table
  says. Exploration is finished exactly when there's an outlook whose state isn't `:exploring`.
- A stride is accepted exactly when it's 1 or more. A trial that you get with one is called a jump
  exactly when it's further than that from the running setting. This leaves out the first trial, when
  nothing is running yet, and the recommendation, which may be any distance from your last trial.
- A stepping stone is strictly nearer to the wanted trial than the running setting is, and is the one
  that the `Move` table describes. You get a jump only when no safe setting with trials left would do
  as a stone. That looks just one move ahead, so another route might have needed fewer jumps.

The rest (proved.stet) holds only if your slopes, noise and declared settings are true of the system,
and **each setting's true outcome stays the same throughout.** So count any drift over time as noise.
- No setting that's proposed, recommended or called safe has a true outcome beyond a limit. That
  includes stepping stones, jumps and the trial in an outlook's `state`. **The setting that an outlook
  names in `anywhere` may be unsafe.**
- Exploration is never stopped.
- A recommendation's range holds its true outcome, and is no wider than twice the noise.
- No setting in the safe region beats the recommendation by more than the outlook's `in_region`, and
  none that's truly within the limits beats it by more than `anywhere`.
- Each finish keeps the promises in the "At the finish" table. With no margin and no budget, those are:
  - No safe setting with trials left is better than the recommendation, and trying one wouldn't
    enlarge the region. Retrying one that has used up its trials might, with a luckier reading.
  - No setting in the safe region beats the recommendation by more than twice the noise. There may be
    a better one that the region never reached.

The proofs take true outcomes to be integers. They don't cover running out of memory, how long a call
takes, or the passing of values to and from Python. No rule rests on a check at run time.

## What's only tested
- That no wanted trial is wasted: an improvement really could be better, and some possible reading would
  vouch for an expansion's target. The proofs only show that each passes a rule in meaning.stet. The
  tests compare every answer with a model that tries every number.
- Which metric and which declaration a contradiction names, if several would do.
- The reason that's given for refusing a problem, cutoffs, a stride or an observation.
- Calls from Python, and the recipe for distances in floating point.
- That a program which imports the package can be released, and can only make the calls above.
- That a large problem is quick when few of its settings are outside the safe region, and that a margin
  makes it only a few times slower, as it does when the recommendation keeps moving.
- That 10,000 settings are explored quickly with a margin.
- That reporting and asking take no longer as the history grows.
