# Reviews

## 2027-01-08, at 720f586
One bug, which is slowness. I found no wrong answer, unsafe proposal or panic.

### Bug: with a margin, one setting outside the region makes an `observe` take minutes
**Input.** Points `[0]` to `[199_999]`, with 0 declared safe. One metric, load, is to be minimized,
with noise 1, slope 1 and `:at_most(199_999)`. Start with `Cutoffs { margin: 5 }`, and run the two
trials that it proposes: `observe(0, [0])`, which vouches for all but the last setting, and then
`observe(199_998, [199_998])`.

**Right answer.** It finishes and recommends 0, in well under a second. README.md says that a trial
takes time in proportion to the number of settings, plus a comparison of each safe setting with each
one outside the region, and here just one is outside. It also said that a large problem is quick when
few are. So this isn't the square cost that NOTES.md accepts where a limit cuts through the settings.

**What it did.** The answer was right, but the second `observe` took **121 s**, in a Stet program made by
`stet build`. The same call takes 5 ms with no margin. With the margin and a limit of 200,000, which
leaves none outside, the second `observe` takes 10 ms. With 25,000, 50,000 and 100,000 settings, and a
limit of one less than their number, it took 1.3, 6.7 and 32 s.

### For the owner to decide
These all follow the written rules, but could hurt a user.
1. **The move to the recommendation can be the biggest jolt, and isn't called a jump.** Take positions
   0 to 10, with 0 declared, and maximize a metric with no limit, no noise and slope 2, which reads
   minus the position. A stride of 1 walks from 0 to 7, and then finishes with "use 0", 7 strides away.
2. **Stepping stones use up the way back** (NOTES.md's open question). On that line, declare 5, and read
   minus the distance from 5. A stride of 1 gives 5, a stone at 4, and then a jump to 10, since 5 has been
   tried. That jump is longer than going straight from 5. Two trials per setting still give two jumps.
3. **Readings never grow old, though a live system may drift.** In README.md's first example, read 20
   at power 0, and let the heat then rise by 45 everywhere. Power 20 is still proposed, and it stops only
   after reading 105 there. README.md didn't say that drift has to be counted as noise, and now does.
4. **Even a margin of 0 can finish at a dip.** Take positions 0 to 100, with 0 declared and no noise.
   Heat is always 0, with slope 10 and at most 100. Maximize speed, `|position - 30| - 30`, with slope 1.
   With no margin it recommends 100, and with a margin of 0 it recommends 0, which is 40 worse. The state
   is `:good_enough`, and only `anywhere` shows the loss.
5. **One unlucky reading can finish it.** With just powers 0 and 10 of README.md's example, a first reading
   of 69 leads on to 10, and one of 70 finishes at 0. Only the outlook says to retry. NOTES.md has this
   as settled.
6. **A recommendation's range can be almost wholly beyond the limit.** With noise 5 and at most 100, a
   reading of 105 at a declared setting recommends it, with a range of 100 to 110 and no warning.

### What I tried
- 30,000 random explorations from Python, comparing every call with a model of my own and with known
  true outcomes. They had ties, repeated points, matrices, several metrics, every kind of limit, numbers
  at the ends of 64 bits, margins, budgets, changing strides, stray trials, false readings and replays.
  All agreed.
- Odd values from Python: floats, NaN, numbers past 64 and 128 bits, the wrong containers, odd metric
  names, empty and ragged distances, a copied or closed explorer, and four threads on one explorer. Each
  worked or was refused.
- Timing some 870 explorations of 10,000 settings with a margin, on a busy machine. With one trial per
  setting the slowest took 18 s. With three, two were cut off at 45 s, after about 25,000 trials.
- A 500 by 500 grid with a margin, and 6% of it outside the region. Its 33 trials took over 100 s, and the
  same readings took 53 s with no margin, which is the square cost that NOTES.md accepts.

## 2027-01-08, a second review, at 33e3d1e
Two more bugs, and both are slowness. I found no wrong answer, unsafe proposal or panic. The code
hasn't changed since the review above, so its bug is still open too. Times are from a Stet program that
imports the package, made by `stet build`.

### Bug 1: a long history takes minutes to report or replay, even with six settings
**Input.** Run README.md's first example to its finish. Then report three days of readings, one a
second, at the recommended setting: `for i in 0..259_200 { explorer.observe(3, [79 + i % 3]) }`.

**Right answer.** It still recommends setting 3, within a second or two. README.md says that each trial
takes time in proportion to the number of settings, and names no cost for the length of the history. It
also lets you report trials that weren't proposed, and says to resume by replaying them all, so every
restart pays this again. The "slightly slower replay" in NOTES.md doesn't cover it.

**What it did.** The answer was right, but it took **430 s**. With 25,000, 50,000 and 100,000 readings it
took 4, 16 and 58 s. From Python's released wheel, each of the first 100 calls took 3 µs, and each call
near the 100,000th took 1,500 µs.

### Bug 2: with a margin, comparing two settings of 10,000 can take minutes
**Input.** A 100 by 100 grid, where setting `100 * x + y` is the point `[x, y]`, with 0 declared safe. Heat
has noise 4, slope 10 and `:at_most(1000)`, and always reads `10 * (x + y)`. Speed is to be maximized, with
noise 3000, slope 20 and no limit. That's the last problem in test/large_margin.stet. Start with
`Cutoffs { margin: 2000 }`, and run the 154 trials that it proposes, with a speed of 0 in each. Then report
1,000 more, at settings 0 and 4545 in turn, with speeds of 1, 2, 3 and so on, which are all within the noise.

**Right answer.** It's finished and recommends 4545, in about a second. NOTES.md says that exploring 10,000
settings takes seconds, with a margin too. README.md allows each trial time in proportion to the number
of settings, and one comparison in all of each safe setting with each one outside the region.

**What it did.** The answer was right, but those 1,000 calls took **143 s**. The whole history takes 0.7 s
with no margin. With the margin and a speed of 0 throughout, the 1,000 calls take 0.9 s, so it needs
readings that creep up. Unlike the first review's bug, this is at a size that's promised to be quick, and
the cost comes again with call after call. I didn't see it when I ran only what was proposed.

### For the owner to decide
These follow the written rules, but could hurt a user.
1. **A large `trials_per_setting` can all be spent on one setting, and README.md suggests raising it to
   avoid jumps.** Give its first example a noise of 11, and 1,000 trials per setting. After powers 0 and 20,
   it proposes 10 a thousand times running, then 20 and 0 999 times each. Those 3,000 live trials end with
   the same recommendation as 3 do with the default, and the outlook still says `:needs_retry`.
2. **A `:between` limit that's narrower than twice the noise can never vouch for anything, and nothing says
   so.** Take positions 0 to 5, with 0 declared, noise 11, slope 1 and `:between(40, 60)`. The problem is
   accepted, and after a reading of 50 at 0 it's finished, with `:nothing_left`.
3. **Rounding real distances up, as README.md says, can get a matrix refused.** In Python, take positions
   0, 0.1, 0.2, 0.3 and 0.4, and `math.ceil(10 * abs(a - b))`. The floats' own error makes a shortcut.
4. **The history can't be saved as JSON as it is.** In Stet, `json.encode(explorer.observations())` doesn't
   build, so a caller who wants to resume has to write it out another way. Python's `pickle` works.

### What I tried
- 20,000 random problems of 2 to 4 settings, judged by listing every system of whole numbers that fits
  the bounds and readings, so that the judge shares no formula for gains or contradictions with the package.
  It stopped exactly when none fitted. Both of the outlook's gains were exact, every improvement on a
  recommendation could really be better, and every expansion could really vouch for its target.
- The same problems with the history shuffled, and with a matrix in place of points and the outcomes
  negated, shifted and scaled by 10^16. The answers matched.
- 600 explorations of 6,561 to 10,000 settings with a margin, on 1 to 13 axes, some in a shuffled order.
  The slowest took 14 s.
- As an importer: releasing README.md's stride example, which the tests only run, and `stet prove deps`.
  Both pass. Editing an explorer's problem, or forging one by `..` or from JSON, doesn't build.
- From Python: releasing the wheel, pickling answers and failures, a fork, changing a list after passing
  or getting it, the wording of refusals and contradictions, and 150,000 explorers left unclosed, which
  leaked no memory.
