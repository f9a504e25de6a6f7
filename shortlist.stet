// Finds the expansion to propose under a margin.

import ./knowledge { Knowledge, Rank, covers, rank, rank_of }
import ./problem { Problem }
import ./targets { could_reach, is_next_target, may_reach, next_wanted, unwanted_runs }

// The targets that a margin leaves. One that's dropped can come back when the recommendation moves
// away from it, so a search of these can't just carry on from where it was.
pub data Shortlist {
  // For each setting, whether it's worth reaching.
  wanted: List<Bool>,
  // For each setting, whether a search has found that a trial of it could vouch for none of those.
  dead_ends: List<Bool>,
}

pub fn Shortlist.new(take wanted: List<Bool>) -> Shortlist {
  Shortlist { dead_ends: List.filled(wanted.size, false), wanted }
}

// Outcomes only narrow, so a dead end stays one unless it can reach a setting that's newly wanted.
pub fn Shortlist.update(
  edit self,
  problem: Problem,
  settings: [Knowledge],
  take wanted: List<Bool>,
) {
  proved require covers(problem, settings) and wanted.size == settings.size
  proved require @is_right(problem, settings)

  claim @is_right(problem, settings) and @wanted == old wanted

  added = newly_wanted(@wanted, wanted)
  for setting in 0..settings.size {
    if @dead_ends[setting]
        and added.any(target => could_reach(problem, settings, setting, target)) {
      @dead_ends[setting] = false
    }
  }

  @wanted = wanted
}

// A setting to try, and the lowest wanted one that it could vouch for.
pub data Expansion { setting: Int, target: Int }

// Searches from each setting in order of promise, and marks the dead ends on the way.
pub fn Shortlist.search(
  edit self,
  problem: Problem,
  goal_metric: Size,
  settings: [Knowledge],
  targets: [Size],
) -> Expansion? {
  proved require covers(problem, settings) and goal_metric < problem.metrics.size
  proved require @is_right(problem, settings) and targets.size == settings.size
  proved require every setting, known in settings {
    if known.is_safe() {
      not @wanted[setting] and is_next_target(problem, settings, setting, 0, targets[setting])
    }
  }

  claim @is_right(problem, settings) and @wanted == old @wanted
  claim @is_first_expansion(problem, goal_metric, settings, result)

  candidates = @candidates(problem, goal_metric, settings, targets)
  runs = unwanted_runs(@wanted)
  for at, (_, setting) in candidates {
    invariant @is_right(problem, settings)
    invariant every passed in candidates[..at] { @dead_ends[passed.1] }

    target = next_wanted(problem, settings, @wanted, runs, setting, targets[setting])
    if target < settings.size { return Expansion { setting, target } }
    @dead_ends[setting] = true
  }

  none
}

// The settings to search from, in order of promise.
fn Shortlist.candidates(
  self,
  problem: Problem,
  goal_metric: Size,
  settings: [Knowledge],
  targets: [Size],
) -> List<Rank> {
  proved require covers(problem, settings) and goal_metric < problem.metrics.size
  proved require @dead_ends.size == settings.size and targets.size == settings.size

  claim result.is_sorted()
  claim every found in result {
    0 <= found.1 < settings.size
      and settings[found.1].is_available(problem)
      and found == rank_of(problem, goal_metric, settings, found.1)
  }

  claim every setting, known in settings {
    if known.is_available(problem) and targets[setting] < settings.size {
      @dead_ends[setting] or result.has(rank_of(problem, goal_metric, settings, setting))
    }
  }

  var ranks = List<Rank>()
  for setting, known in settings {
    may_lead_on = targets[setting] < settings.size and not @dead_ends[setting]
    if may_lead_on and known.is_available(problem) {
      ranks.push(rank(problem, goal_metric, settings, setting))
    }
  }

  ranks.sort()
  ranks
}

fn newly_wanted(before: [Bool], wanted: [Bool]) -> List<Int> {
  proved require before.size == wanted.size

  claim every setting in result { 0 <= setting < wanted.size }
  claim every setting in 0..wanted.size {
    if wanted[setting] and not before[setting] { result.has(setting) }
  }

  var added = List<Int>()
  for setting, is_wanted in wanted {
    if is_wanted and not before[setting] { added.push(setting) }
  }

  added
}

// Whether no dead end can reach a setting that's wanted.
pub spec fn Shortlist.is_right(self, problem: Problem, settings: [Knowledge]) -> Bool {
  @wanted.size == settings.size
    and @dead_ends.size == settings.size
    and every setting in 0..settings.size {
      every target in 0..settings.size {
        not (@dead_ends[setting]
          and @wanted[target]
          and may_reach(problem, settings, setting, target))
      }
    }
}

// Whether this is the most promising expansion toward a wanted setting, or there's none.
pub spec fn Shortlist.is_first_expansion(
  self,
  problem: Problem,
  goal_metric: Int,
  settings: [Knowledge],
  found: Expansion?,
) -> Bool {
  (if found is some(first) { @may_expand(problem, settings, first.setting, first.target) })
    and every setting in 0..settings.size {
      every target in 0..settings.size {
        if @may_expand(problem, settings, setting, target) {
          found is some(first)
            and rank_of(problem, goal_metric, settings, first.setting)
              <= rank_of(problem, goal_metric, settings, setting)
            and if setting == first.setting { first.target <= target }
        }
      }
    }
}

pub spec fn Shortlist.may_expand(
  self,
  problem: Problem,
  settings: [Knowledge],
  setting: Int,
  target: Int,
) -> Bool {
  settings.get(setting) is some(known)
    and known.is_available(problem)
    and @wanted.get(target) == true
    and may_reach(problem, settings, setting, target)
}
