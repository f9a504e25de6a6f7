# Reviews

## 2027-01-08, at 720f586
One bug, which is slowness. I found no wrong answer, unsafe proposal or panic.

### Bug: with a margin, one setting outside the region makes an `observe` take minutes
**Input.** Points `[0]` to `[199_999]`, with 0 declared safe. One metric, load, is to be minimized,
with noise 1, slope 1 and `:at_most(199_999)`. Start with `Cutoffs { margin: 5 }`, and run the two
trials that it proposes: `observe(0, [0])`, which vouches for all but the last setting, and then
`observe(199_998, [199_998])`.

**Right answer.** It finishes and recommends 0, in well under a second. README.md says that a trial
takes time in proportion to the number of settings, plus a comparison of each safe setting with each
one outside the region, and here just one is outside. It also said that a large problem is quick when
few are. So this isn't the square cost that NOTES.md accepts where a limit cuts through the settings.

**What it did.** The answer was right, but the second `observe` took **121 s**, in a Stet program made by
`stet build`. The same call takes 5 ms with no margin. With the margin and a limit of 200,000, which
leaves none outside, the second `observe` takes 10 ms. With 25,000, 50,000 and 100,000 settings, and a
limit of one less than their number, it took 1.3, 6.7 and 32 s.

### For the owner to decide
These all follow the written rules, but could hurt a user.
1. **The move to the recommendation can be the biggest jolt, and isn't called a jump.** Take positions
   0 to 10, with 0 declared, and maximize a metric with no limit, no noise and slope 2, which reads
   minus the position. A stride of 1 walks from 0 to 7, and then finishes with "use 0", 7 strides away.
2. **Stepping stones use up the way back** (NOTES.md's open question). On that line, declare 5, and read
   minus the distance from 5. A stride of 1 gives 5, a stone at 4, and then a jump to 10, since 5 has been
   tried. That jump is longer than going straight from 5. Two trials per setting still give two jumps.
3. **Readings never grow old, though a live system may drift.** In README.md's first example, read 20
   at power 0, and let the heat then rise by 45 everywhere. Power 20 is still proposed, and it stops only
   after reading 105 there. README.md didn't say that drift has to be counted as noise, and now does.
4. **Even a margin of 0 can finish at a dip.** Take positions 0 to 100, with 0 declared and no noise.
   Heat is always 0, with slope 10 and at most 100. Maximize speed, `|position - 30| - 30`, with slope 1.
   With no margin it recommends 100, and with a margin of 0 it recommends 0, which is 40 worse. The state
   is `:good_enough`, and only `anywhere` shows the loss.
5. **One unlucky reading can finish it.** With just powers 0 and 10 of README.md's example, a first reading
   of 69 leads on to 10, and one of 70 finishes at 0. Only the outlook says to retry. NOTES.md has this
   as settled.
6. **A recommendation's range can be almost wholly beyond the limit.** With noise 5 and at most 100, a
   reading of 105 at a declared setting recommends it, with a range of 100 to 110 and no warning.

### What I tried
- 30,000 random explorations from Python, comparing every call with a model of my own and with known
  true outcomes. They had ties, repeated points, matrices, several metrics, every kind of limit, numbers
  at the ends of 64 bits, margins, budgets, changing strides, stray trials, false readings and replays.
  All agreed.
- Odd values from Python: floats, NaN, numbers past 64 and 128 bits, the wrong containers, odd metric
  names, empty and ragged distances, a copied or closed explorer, and four threads on one explorer. Each
  worked or was refused.
- Timing some 870 explorations of 10,000 settings with a margin, on a busy machine. With one trial per
  setting the slowest took 18 s. With three, two were cut off at 45 s, after about 25,000 trials.
- A 500 by 500 grid with a margin, and 6% of it outside the region. Its 33 trials took over 100 s, and the
  same readings took 53 s with no margin, which is the square cost that NOTES.md accepts.
