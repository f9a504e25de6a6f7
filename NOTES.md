# Notes

## Open questions about the spec
- **Is the outcome to improve the one that has the limit?** Either is allowed. There can be several
  metrics, each with its own bounds and limit, and the goal names one of them.
- **May two observations vouch for a setting together, each for a different limit?** No. The spec
  says "the observation that vouches for it", so one has to cover every limit. That's the more
  cautious reading, and can leave the region smaller than it might be.
- **When does nothing remain, if trying a setting again might always give a luckier reading?** A
  setting is proposed only until it has `trials_per_setting` observations, which is 1 by default.
- **What if one observation disproves a setting that was declared safe?** There's no second
  observation, so the pair that's reported is that observation and that setting. Exploration stops.
- **What's recommended after a contradiction?** Nothing, since the bounds that would justify it are
  known to be wrong.

## Rules that always hold
1. I'm only asked to try a setting that I declared safe, or one that comes with an observation of
   mine that vouches for it.
2. If what I stated is true, no setting that's proposed or recommended breaches a limit.
3. If two of my observations contradict my bounds, exploration stops for good, and I'm shown such a
   pair. If what I stated is true, it never stops that way.
4. The recommended setting is one that I really tried.
5. I'm told that it's finished exactly when no safe trial is left that could improve on the
   recommendation or enlarge the safe region.
