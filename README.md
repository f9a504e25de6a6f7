# cautious
This package tunes a running system when one bad setting could breach a safety limit. It tells you
which setting to try next, and proposes only those that your earlier results show to be safe. You
apply each one and report what you measured, until it recommends the best that it found. You can call
it from Stet or Python.

## Tuning a system
Make a program, and add the package to it:

```sh
stet new tuner tool empty
cd tuner
stet add PATH_TO_THIS_FOLDER local/cautious
```

Put this in src/main.stet. It turns a heater up as far as is safe, and `stet run` prints `use 30`.

```stet
import local/cautious { Explorer, Metric, Problem }

const powers = [0, 10, 20, 30, 40, 50]  // A setting is a position in a list of your own.

fn measure_heat(power: Int) -> Int { 20 + 2 * power }  // This stands in for the live system.

fn main() {
  var explorer = Explorer.new(Problem {
    distances: :points(powers.map(power => [power])),
    known_safe: [0],
    // A reading is off by at most 1, and a unit of power changes the heat by at most 3.
    metrics: [Metric { name: "heat", noise: 1, slope: 3, limit: :at_most(100) }],
    goal: :maximize("heat"),
  })

  loop {
    match explorer.next() {
      :trial(proposal) => explorer.observe(proposal.setting, [measure_heat(powers[proposal.setting])])
      :finished(best) => return Console.print("use {powers[best.setting]}")  // use 30
      :stopped(contradiction) => return Console.print("stopped: {contradiction}")
    }
  }
}
```

hosts/example.py does the same in Python, where the calls have the same names. To run it, install the
wheel that `stet build --lib python cautious.stet -o dist/python` writes. demo/main.stet improves one
metric while it limits another.

An observation *vouches* for a setting if every reading, give or take `noise + slope * distance`, is
within its limit. The *safe region* is the settings that you declared safe, and those that an
observation vouches for. Each trial is either an *improvement*, which could beat the recommendation, or
an *expansion*, which could add a *target* to the region. It's finished when neither is left.

| In a `Problem` | What you give |
|-|-|
| `distances` | `:points(coordinates)`, where a distance is the sum of the differences along each axis, or `:matrix(rows)`. |
| `known_safe` | One or more settings that are within every limit. |
| `metrics` | A `name`, `noise`, `slope` and `limit` for each thing that you measure. A limit is `:at_most(n)`, `:at_least(n)`, `:between(low, high)` or `:unlimited`. |
| `goal` | `:maximize(name)` or `:minimize(name)`. |
| `trials_per_setting` | How many observations a setting can have before it's no longer proposed. The default is 1. |

| Call | What it does |
|-|-|
| `next()` | It gives a `:trial` with its `setting`, `purpose` and `evidence`, or `:finished` with the recommendation, or `:stopped` with two facts that contradict your bounds. |
| `observe(setting, readings)` | It records a trial, proposed or not, with the readings in the order of `metrics`. |
| `recommendation()` | It gives the tried, safe setting whose worst case is best, and the range of its true outcome. |
| `safe_settings()`, `evidence(setting)` | They give the safe region, and why a setting is in it. |
| `contradiction()` | It gives what stopped the exploration. After a stop, nothing is called safe or recommended, though `observe` still records. |
| `observations()` | It gives the history. Replay that into a new explorer to resume, or to carry on with looser bounds. To save it as JSON in Stet, first map it to a type of your own. |

## Before you use it on a live system
- **It's only as safe as your bounds are true.** If a slope is too low, the trial that shows it may
  already breach a limit. Noise is a hard bound, not a standard deviation. Readings never grow old, so
  count any drift over time as noise.
- **Numbers are 64-bit integers,** so that rounding never makes a setting look safe. Choose units fine
  enough for your slope to be whole, and count any rounding of yours as noise.
- **A `:between` limit that's narrower than twice the noise never vouches for anything,** so only
  declared settings are tried.
- **A declared setting's range can reach past its limit,** since it comes from the readings alone. With
  a noise of 5 and a limit of 100, a reading of 105 is recommended with a range of 100 to 110.
- **A setting may be proposed again and again until its trials are used up.** More trials per setting
  can narrow down noise, but with a noise of 11 and 1,000 of them, the heater asks for 3,000 live trials,
  and recommends what it did after 3. A budget limits this, and a margin may not.
- **Stet refuses these calls in a file that says `must not panic`.** Write `must only panic explicitly`
  there, and `claim never panics` in the function that makes them.

### Distances in floating point
A matrix has to obey the triangle inequality, and rounding up alone can leave a shortcut, which is
refused. So **round each distance up and then add 1,** but keep 0 from a setting to itself, and use the
same number in both directions. In this Python, `distance` already gives the units that you chose:

```python
import math

def whole_distances(count, distance):
    rows = [[0] * count for _ in range(count)]
    for a in range(count):
        for b in range(a):
            rows[a][b] = rows[b][a] = math.ceil(distance(a, b)) + 1
    return rows
```

That matrix is accepted and understates no distance, so long as the exact distances obey the triangle
inequality, which squared ones don't, and yours are within a third of a unit of them. **It stops working
when the error is larger,** and may then understate a distance without being refused. With 64-bit floats
and a short formula, keep both positions and distances below 10^14 units. It can overstate a distance by a
little over 2, so choose units in which that's small.

## Stopping when it's good enough
To set a margin, a budget or both, start with
`Explorer.with_cutoffs(problem, Cutoffs { margin: 41, budget: 5 })`. Once there's a recommendation, any
explorer's `outlook()` says what you'd give up by stopping now. demo/cutoffs.stet uses all three.

A setting's *gain* is the most by which it could beat the recommendation, in the goal's units. With no
`margin`, an improvement needs a gain above 0, and any target will do, as the way may lead on. With one, an
improvement or a target needs a gain above the margin. **So even a margin of 0 may miss better settings
that lie beyond worse ones.**

Every accepted observation uses one trial of the `budget`. Once that's used up, exploration is finished,
unless no safe setting has been tried yet.

| In an `Outlook` | What it is |
|-|-|
| `in_region` | The largest gain in the safe region: its `amount`, and the lowest `setting` that has it, or none if it's 0. |
| `anywhere` | The same for all settings, apart from those where a single observation puts a metric wholly beyond its limit. **The setting that it names may be unsafe.** |
| `observations`, `trials_left` | How many observations there are, and what's left of any budget. |
| `state` | The first that applies of `:exploring` (a trial is proposed), `:out_of_budget` (one would be, with no budget), `:good_enough` (with no margin either), `:needs_retry` (with no cap on trials per setting either) and `:nothing_left`. The first four hold that trial, which is safe to run. |

**Cutoffs never weaken safety, but they change what the finish promises.** If your bounds are true,
`anywhere` always bounds what you miss, and these hold too:

| At the finish | With no margin | With a margin | With the budget used up |
|-|-|-|-|
| A safe setting with trials left beats the recommendation by at most | 0 | the margin | `in_region` |
| Any setting in the region beats it by at most | twice the noise | that or the margin, whichever is more | `in_region` |
| Trying a safe setting with trials left could add to the region | nothing | only settings that beat the recommendation by no more than the margin | any setting that's safe |

## Getting to a far trial gently
A big change can jolt a live system. Ask with `next_within(stride)` in place of `next()`, and a trial is
at most that far from the *running* setting, unless it's called a jump. The running setting is that of
your latest accepted observation, and the *wanted* trial is the one that `next()` and the outlook give.
demo/strides.stet tunes the heater this way.

| A `Move` | When you get it |
|-|-|
| `:trial(wanted)` | The wanted trial is within the stride, or nothing is running yet. |
| `:stepping_stone(stone)` | It's further, and some safe setting with trials left is within the stride, and nearer to it than the running setting is. You get the nearest such to the wanted trial, and then the lowest. |
| `:jump(wanted)` | It's further, and there's no such setting. |
| `:finished`, `:stopped` | You get these whenever `next()` gives them. |

The stride can differ each time, and asking changes nothing. A stepping stone needn't offer any gain,
even under a margin. Once you report it, the wanted trial is worked out afresh, and may be another.

- **Stepping stones can use up most of a budget,** since each is a trial like any other. One 30 by 30
  grid took 180 trials with no stride, and 372 with a stride of 3.
- **None lead to the recommendation at the finish,** so that last change can be the biggest.
- **A setting that has used up its trials is no stepping stone,** so crossing ground that you've covered
  can take a jump. A longer stride helps. So does a larger `trials_per_setting`, but a setting may then be
  proposed until its trials are used up, which a budget limits.

## How long it takes
Each call takes time in proportion to the number of settings, and more with more metrics or axes. Each
safe setting is also compared once with each one outside the region, so where a limit cuts through the
settings, the total grows as the square of their number. Asking never makes those comparisons, but a
single `observe` may make most of them, or `Explorer.new` if you declare many settings.

A long history doesn't slow a trial down. The whole of it is read only by `observations()`, and by the one
`observe` that stops exploration. Checking a matrix takes cubic time, so give a large set as points.

With a margin, calls take about as long as without, whether or not your trials were proposed. But an
`observe` may also sort the settings, and a pair may be compared up to four times in all.

**One kind of history is slower with a margin.** A safe setting may be compared yet again if, since the
last time, the recommendation has moved *and* either that setting's best case has got worse or the region
has grown. If that happens in report after report, each `observe` may compare most pairs.

| Job | Time on one machine |
|-|-|
| Exploring 10,000 settings, half of them safe, in 850 trials | about 1 s |
| The same with a stride | 1 to 7 s |
| Exploring 100,000 settings, half of them safe | about a minute |
| The slowest `observe` among 200,000, half of them safe | 40 s |
| Any call among a million, nearly all of them safe | under 0.5 s |
| Checking a matrix of 2,000 settings | about 2 s |
| 259,200 reports from Python, among six settings | 0.5 s |
| Trying every one of 10,000 settings, with a margin | 5 s |
| 1,000 reports at two of those in turn | 1 s |
| The slower kind of history, among 10,000 | 0.1 s to report, and under 1 ms to ask |

## What's proved
These hold for any problem, cutoffs, strides and readings:
- No call panics or runs forever, even on the largest numbers.
- Input is refused exactly when NOTES.md says so, and a refused observation changes nothing.
- If you try what's proposed and report it, exploration ends within `trials_per_setting` times as many
  trials as there are settings. It keeps to a budget as described above.
- Each proposal or stepping stone was declared safe, or comes with the first of your observations that
  vouches for it.
- Exploration stops for good exactly when two observations conflict, or one puts a declared setting beyond
  a limit, and you're shown the first such pair. Until then, all that you stated and saw could be true
  together, though a wrong bound goes unnoticed until your readings contradict it.
- The recommendation was tried and is in the safe region, and no other such setting has a better worst
  case.
- `next()` proposes trials in the order that NOTES.md gives, and keeps to any margin.
- There's an outlook exactly when there's a recommendation, and it holds what the `Outlook` table says.
  Exploration is finished exactly when there's an outlook whose state isn't `:exploring`.
- Each move is the one that the `Move` table describes. That looks just one move ahead, so another route
  might have needed fewer jumps.

The rest hold only if your slopes, noise and declared settings are true of the system, and **each
setting's true outcome stays the same throughout:**
- No setting that's proposed, recommended or called safe has a true outcome beyond a limit. That includes
  stepping stones, jumps and the trial in an outlook's `state`.
- Exploration is never stopped.
- A recommendation's range holds its true outcome, and is no wider than twice the noise.
- No setting in the safe region beats the recommendation by more than `in_region`, and none that's truly
  within the limits beats it by more than `anywhere`.
- Each finish keeps the promises in the "At the finish" table. There may still be a better setting that
  the region never reached, and retrying one that has used up its trials might enlarge the region.

The proofs take true outcomes to be integers. They don't cover running out of memory, how long a call
takes, or the passing of values to and from Python. No rule rests on a check at run time.

## What's only tested
- No wanted trial is wasted: an improvement really could be better, and some possible reading would vouch
  for an expansion's target. The tests compare every answer with a model that tries every number.
- A contradiction names the right metric and declaration, if several would do, and a refusal gives the
  right reason.
- The calls work from Python, and so does the recipe for distances.
- A program that imports the package can be released, and can only make the calls above.
- Large problems and long histories are quick, and a margin makes them only a few times slower. The times
  in the table were measured by hand.

NOTES.md has the finer rules. To change the package, start with CONTRIBUTING.md.
