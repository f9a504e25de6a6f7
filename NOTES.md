# Notes

## Open questions about the spec
- **Is the outcome to improve the one that has the limit?** Either is allowed. There can be several
  metrics, each with its own bounds and limit, and the goal names one of them.
- **May two observations vouch for a setting together, each for a different limit?** No. The spec
  says "the observation that vouches for it", so one has to cover every limit. That's the more
  cautious reading, and can leave the region smaller than it might be. With a limit of 0 to 90 and a
  slope of 10, exact readings of 10 and 80 that are 10 apart put the setting halfway between them at
  30 to 60, but it's never proposed.
- **When does nothing remain, if trying a setting again might always give a luckier reading?** A
  setting is proposed only until it has `trials_per_setting` observations, which is 1 by default. So
  one unlucky reading of the only declared setting can finish the exploration there.
- **Should a tie for the recommendation go to the better best case?** It goes to the lowest setting,
  so one that's exactly 50 can be recommended over one that's from 50 to 60. The loss is at most
  twice the noise.
- **How many settings does it have to handle?** The spec doesn't say. Where a limit cuts through the
  settings, time grows as the square of their number, which shows beyond some 100,000.
- **What if one observation disproves a setting that was declared safe?** There's no second
  observation, so the pair that's reported is that observation and that setting. Exploration stops.
- **What's recommended after a contradiction?** Nothing, since the bounds that would justify it are
  known to be wrong.

## Rules that always hold
1. I'm only asked to try a setting that I declared safe, or one that comes with an observation of
   mine that vouches for it.
2. If what I stated is true, no setting that's proposed or recommended breaches a limit.
3. If two of my observations contradict my bounds, exploration stops for good, and I'm shown such a
   pair. If what I stated is true, it never stops that way.
4. The recommended setting is one that I really tried.
5. I'm told that it's finished exactly when no safe trial is left that could improve on the
   recommendation or enlarge the safe region.
6. If I try what's proposed, exploration ends, and no call panics on the way.
7. If what I stated is true, the recommendation's true outcome is in the range that I'm given.

## Other rules
- A limit is on the true outcome, and includes its ends. A reading may pass it by up to the noise.
- Until a safe setting has been tried, the proposal is the first of `known_safe`, as an improvement.
- Improvements are proposed before expansions. Within each, the best best case goes first.
- Best cases, worst cases and a recommendation's range come from the readings alone, so those of a
  declared setting can reach past its limit.
- Ties go to the lowest-numbered setting, for a proposal, its target and the recommendation.
- An expansion is proposed even if nothing that it could add looks better, as the way may lead on.
- A setting at distance 0 from the recommendation is no improvement, nor is any if the goal's slope
  is 0. Nor is one that could only be better if one of the two were beyond the goal's own limit.
- A setting's evidence is its declaration, or else the first observation that vouched for it.
- A contradiction pairs the first observation that caused one with the oldest that it conflicts
  with. A conflict with a declaration is reported only if there's no such pair. Where several
  declarations or metrics conflict, it names the first in the problem's order.
- `observe` doesn't fail on a contradiction, and keeps recording after one. It fails only for an
  unknown setting or the wrong number of readings, and then changes nothing.
- An unsafe reading at a setting outside the region isn't in itself a contradiction.
- Points are refused if the distance across the box that holds them doesn't fit in 64 bits.
