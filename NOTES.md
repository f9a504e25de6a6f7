# Notes

## Open questions about the spec
None. The earlier ones are settled, and are at the end.

## Rules that always hold
1. I'm only asked to try a setting that I declared safe, or one that comes with an observation of
   mine that vouches for it.
2. If what I stated is true, no setting that's proposed or recommended breaches a limit.
3. If two of my observations contradict my bounds, exploration stops for good, and I'm shown such a
   pair. If what I stated is true, it never stops that way.
4. The recommended setting is one that I really tried.
5. I'm told that it's finished exactly when the outlook's state is out of budget, good enough, needs
   a retry or nothing left. With no margin and no budget, that's exactly when no safe trial is left
   that could improve on the recommendation or enlarge the safe region.
6. If I try what's proposed, with any strides or none, exploration ends, and no call panics on the way.
7. If what I stated is true, the recommendation's true outcome is in the range that I'm given.
8. If what I stated is true, no setting in the safe region beats the recommendation by more than the
   outlook's first gain, and none that's truly within the limits beats it by more than the second.
9. A margin, budget or stride never weakens safety: rules 1 to 4 hold with any.
10. With no margin and no budget, my existing programs build unchanged, and get the same answers as
    quickly. So `Problem` and `Proposal` gain no field, and `BadProblem`, `Step` and `Purpose` no
    case, since I may match on all of them.
11. A trial that I get with a stride is at most that far from any running setting, unless it's called
    a jump.
12. A stepping stone is strictly nearer to the wanted trial than the running setting is.
13. For any one problem, the time to report or replay a history grows no faster than its length.
14. What README.md says about how long a call takes is true with a margin too, whether or not my
    trials were proposed. Where some kind of input takes longer, it gives that limit.

## Other rules
- A limit is on the true outcome, and includes its ends. A reading may pass it by up to the noise.
- Until a safe setting has been tried, the wanted trial is the first of `known_safe`, as an improvement.
- Improvements are proposed before expansions. Within each, the best best case goes first.
- Best cases, worst cases and a recommendation's range come from the readings alone, so those of a
  declared setting can reach past its limit.
- Ties go to the lowest-numbered setting, for a proposal, its target and the recommendation.
- With no margin, an expansion is proposed even if nothing that it could add looks better, as the
  way may lead on.
- A setting at distance 0 from the recommendation is no improvement, nor is any if the goal's slope
  is 0. Nor is one that could only be better if one of the two were beyond the goal's own limit.
- A setting's evidence is its declaration, or else the first observation that vouched for it.
- A contradiction pairs the first observation that caused one with the oldest that it conflicts
  with. A conflict with a declaration is reported only if there's no such pair. Where several
  declarations or metrics conflict, it names the first in the problem's order.
- `observe` doesn't fail on a contradiction, and keeps recording after one. It fails only for an
  unknown setting or the wrong number of readings, and then changes nothing.
- An unsafe reading at a setting outside the region isn't in itself a contradiction.
- Points are refused if the distance across the box that holds them doesn't fit in 64 bits.
- A setting's gain is the smaller of the goal's slope times its distance from the recommendation, and
  how far its best case beats the recommendation's worst case, taking neither beyond the goal's own
  limit. It's exact, and never below 0.
- With a margin, an improvement's gain has to be more than the margin, and so does that of an
  expansion's target, which is the lowest such. A target that was passed over counts again if the
  recommendation moves away from it. A margin can be as large as any gain.
- Every accepted observation uses one trial of a budget. Once that's used up, it's finished, unless
  it's stopped or no safe setting has been tried yet.
- A margin and a budget are given beside the problem, to `Explorer.with_cutoffs`. A negative margin
  or a budget below 1 is refused. A fault in the problem is reported first, then one in the margin.
- There's an outlook exactly when there's a recommendation. Its gains count settings that have no
  trials left, and the second leaves out only those that one observation puts wholly beyond a limit.
- The outlook's state is the first of these under which a trial would be proposed: as stated, with
  no budget, with no margin either, and with no cap on trials per setting either.
- The running setting is that of the latest accepted observation, even one that wasn't proposed or
  is outside the safe region. The wanted trial is the one that's proposed with no stride, and it's
  the one that the outlook shows.
- A stride is given each time I ask, and asking changes nothing. One below 1 is refused, even if
  nothing is running yet, or exploration is finished or stopped.
- If the wanted trial is more than a stride from the running setting, I get a stepping stone: a safe
  setting with trials left, within the stride, and nearer to the wanted trial. It's the nearest such to
  the wanted trial, and then the lowest. If there's none, I get the wanted trial, called a jump.
- A stepping stone needs no gain, even under a margin, and uses a trial of its setting and of the
  budget. The wanted trial is then worked out afresh, so it may be another, and may still be a jump.

### Readings of the spec that the owner has settled
- There can be several metrics, each with its own bounds and limit. The goal names one of them,
  which may have a limit or not.
- One observation has to vouch for every limit of a setting. Two can't do so together, even where
  that leaves out a setting that's surely safe.
- A setting is proposed only until it has `trials_per_setting` observations, which is 1 by default.
  So one unlucky reading can finish the exploration, and the outlook then says that it needs a retry.
- A setting that has used up its trials is no stepping stone, since that cap ends the exploration.
- A tie for the recommendation goes to the lowest setting, and not to the better best case.
- No number of settings is promised. Where a limit cuts through them, time grows as the square of
  their number, which shows beyond some 100,000. Exploring 10,000 takes seconds, with a margin too.
- If one observation disproves a setting that was declared safe, exploration stops, and the pair
  that's reported is that observation and that setting.
- Nothing is recommended after a contradiction.
- The languages to support are Stet and Python.
- Rule 10 allows for a slightly slower replay, and for an importer's own proof about the finish
  having to exclude cutoffs.
