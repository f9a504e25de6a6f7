# Notes

## Open questions about the spec
There are none.

## Rules that always hold
These hold with any margin, budget or stride.

1. I'm only asked to try a setting that I declared safe, or one that comes with an observation of
   mine that vouches for it. If what I stated is true, no setting that's proposed or recommended
   breaches a limit.
2. If two of my observations contradict my bounds, or one disproves a declared setting, exploration
   stops for good. I'm shown that pair, and nothing is recommended. If what I stated is true, it
   never stops that way.
3. The recommended setting is one that I really tried. If what I stated is true, its true outcome is
   in the range that I'm given.
4. I'm told that it's finished exactly when the outlook's state is out of budget, good enough, needs
   a retry or nothing left. With no margin and no budget, that's exactly when no safe trial is left
   that could improve on the recommendation or enlarge the safe region.
5. If I try what's proposed, exploration ends, and no call panics on the way.
6. If what I stated is true, no setting in the safe region beats the recommendation by more than the
   outlook's first gain, and none that's truly within the limits beats it by more than the second.
7. A trial that I get with a stride is at most that far from any running setting, unless it's called
   a jump. A stepping stone is strictly nearer to the wanted trial than the running setting is.
8. The public types gain no field or case, since my programs may match on all of them.
9. What README.md says about how long a call takes is true, whether or not my trials were proposed.
   Where some kind of input takes longer, it gives that limit. For any one problem, the time to
   report or replay a history grows no faster than its length.

## Other rules
These are the ones that neither SPEC.md nor README.md gives.

- A problem and its cutoffs are accepted exactly when all of these hold. A fault in the problem is
  reported first, then one in the margin, and then one in the budget.
  - A matrix is square and symmetric, is 0 from a setting to itself, is never negative, and obeys the
    triangle inequality. Points all have the same axes, and the distance across the box that holds
    them fits in 64 bits.
  - There's at least one declared setting, and each one exists.
  - Each metric has a name of its own, a limit that allows some outcome, and a noise and slope of 0 or
    more. The goal names one of them.
  - `trials_per_setting` and any budget are 1 or more, and any margin is 0 or more.
- An observation is accepted exactly when its setting exists and it has one reading for each metric.
  A stride is accepted exactly when it's 1 or more, even after the finish or a stop.
- A limit is on the true outcome, and includes its ends. A reading may pass it by up to the noise.
- One observation has to vouch for every limit of a setting. Two can't do so together, even where
  that leaves out a setting that's surely safe.
- Until a safe setting has been tried, the first of `known_safe` is proposed, as an improvement. After
  that, improvements come before expansions, and within each, the best best case goes first. Ties go to
  the lowest setting, and a target is the lowest that the trial may add and any margin allows.
- The best and worst cases that put settings in order come from the readings alone, and may be past
  a limit.
- A tie for the recommendation goes to the lowest setting, and not to the better best case.
- A declared setting's evidence is its declaration, even once an observation vouches for it.
- A contradiction pairs the first observation that caused one with the oldest that it conflicts with,
  or else with a declaration. Where several declarations or metrics conflict, it names the first in the
  problem's order.
- A setting's gain is the smaller of the goal's slope times its distance from the recommendation, and
  how far its best case beats the recommendation's worst case, taking neither beyond the goal's own
  limit. It's never below 0. Gains and margins are exact 128-bit integers.
- A target that a margin passed over counts again if the recommendation moves away from it.
- An outlook's gains count settings that have no trials left.
