// Remembers which dead ends could reach which targets, whatever the recommendation is. Keeping
// every pair would take too much memory, so a target only keeps the earliest rank that may reach
// it. shortlist.stet says what this is for.

import ./survey { Rank, Survey }
import ./targets { could_reach, may_reach }

// This comes after the rank of every setting.
pub const last_rank: Rank = (i128.max_value(), Int.max_value())

// How often a setting has been put on the shortlist.
pub type Listings = not_yet | once | again

pub data Chart {
  // For each setting, whether it has ever been a dead end.
  has_dead_end: List<Bool>,
  // For each setting, whether it's listed, or is outside the region and has come back before. Most
  // that are dropped never come back, so comparing new dead ends with those would be a waste.
  has_target: List<Bool>,
  listings: List<Listings>,
  // For each target, a rank before which no dead end has a trial left that could vouch for it.
  // Ranks only get later and outcomes only narrow, so no observation makes that untrue.
  earliest: List<Rank>,
}

pub fn Chart.new(count: Size) -> Chart {
  Chart {
    has_dead_end: List.filled(count, false),
    has_target: List.filled(count, false),
    listings: List.filled(count, Listings.not_yet),
    earliest: List.filled(count, last_rank),
  }
}

// Adds the listed targets that the chart doesn't have, and compares each dead end with them.
pub fn Chart.add_targets(edit self, survey: Survey, is_listed: [Bool]) {
  proved require @is_right(survey) and is_listed.size == survey.settings.size

  claim @is_right(survey) and @has_dead_end == old @has_dead_end
  claim every target in 0..is_listed.size {
    if is_listed[target] { @has_target[target] }
  }

  added = only_in(is_listed, @has_target)
  if not added.is_empty() {
    for dead_end in 0..survey.settings.size {
      invariant @is_right(survey)
      invariant every done in 0..dead_end {
        every target in added {
          if @has_dead_end[done] { @allows_for(survey, done, target) }
        }
      }

      if @has_dead_end[dead_end] { @compare(survey, dead_end, added) }
    }
  }

  for target in added {
    @listings[target] = if @listings[target] is :not_yet { :once } else { :again }
  }

  @has_target = List.filled_by(survey.settings.size, target => {
    may_return = @listings[target] is :again and not survey.settings[target].is_safe()
    is_listed[target] or (@has_target[target] and may_return)
  })
}

// Adds a dead end, which can't reach any of the chart's targets but these.
pub fn Chart.add_dead_end(edit self, survey: Survey, dead_end: Int, targets: [Int]) {
  proved require @is_right(survey)
  proved require 0 <= dead_end < survey.settings.size and survey.settings[dead_end].is_safe()
  proved require every target in targets { 0 <= target < survey.settings.size }
  proved require every target in 0..survey.settings.size {
    if @has_target[target] and may_reach(survey.problem, survey.settings, dead_end, target) {
      targets.has(target)
    }
  }

  claim @is_right(survey)

  @compare(survey, dead_end, targets)
  @has_dead_end[dead_end] = true
}

// Brings each target's earliest rank forward to that of the dead end, if it's in reach.
fn Chart.compare(edit self, survey: Survey, dead_end: Int, targets: [Int]) {
  proved require @earliest.size == survey.settings.size and 0 <= dead_end < survey.settings.size
  proved require every target in targets { 0 <= target < survey.settings.size }

  claim every target, earliest in @earliest { earliest <= (old @earliest)[target] }
  claim every target in targets { @allows_for(survey, dead_end, target) }

  rank = survey.rank(dead_end)
  for target in targets {
    if could_reach(survey.problem, survey.settings, dead_end, target) and rank < @earliest[target] {
      @earliest[target] = rank
    }
  }
}

// The listed targets that some dead end may reach, each after its earliest rank, and in that order.
pub fn Chart.by_earliest(self, is_listed: [Bool]) -> List<(Rank, Int)> {
  proved require is_listed.size == @earliest.size

  claim result.is_sorted()
  claim every entry in result { 0 <= entry.1 < is_listed.size and is_listed[entry.1] }

  claim every target, earliest in @earliest {
    if is_listed[target] and earliest != last_rank { result.has((earliest, target)) }
  }

  var entries = List<(Rank, Int)>()
  for target, earliest in @earliest {
    if is_listed[target] and earliest != last_rank { entries.push((earliest, target)) }
  }

  entries.sort()
  entries
}

// Records that no dead end before this rank could vouch for a listed target.
pub fn Chart.rule_out_before(edit self, is_listed: [Bool], rank: Rank) {
  proved require is_listed.size == @earliest.size

  claim every target, earliest in @earliest {
    earliest == (old @earliest)[target] or (is_listed[target] and earliest == rank)
  }

  for target in 0..is_listed.size {
    if is_listed[target] and @earliest[target] < rank { @earliest[target] = rank }
  }
}

// The settings that are marked in one list and not in the other.
pub fn only_in(these: [Bool], others: [Bool]) -> List<Int> {
  proved require these.size == others.size

  claim every setting in result { 0 <= setting < these.size }
  claim every setting in 0..these.size {
    if these[setting] and not others[setting] { result.has(setting) }
  }

  var found = List<Int>()
  for setting, is_marked in these {
    if is_marked and not others[setting] { found.push(setting) }
  }

  found
}

// Whether each dead end is safe, and every target's earliest rank allows for it.
pub spec fn Chart.is_right(self, survey: Survey) -> Bool {
  @has_dead_end.size == survey.settings.size
    and @has_target.size == survey.settings.size
    and @listings.size == survey.settings.size
    and @earliest.size == survey.settings.size
    and every dead_end, known in survey.settings {
      if @has_dead_end[dead_end] {
        known.is_safe() and every target in 0..survey.settings.size {
          if @has_target[target] { @allows_for(survey, dead_end, target) }
        }
      }
    }
}

spec fn Chart.allows_for(self, survey: Survey, dead_end: Int, target: Int) -> Bool {
  if may_lead_to(survey, dead_end, target) {
    @earliest.get(target) is some(earliest) and earliest <= survey.rank_of(dead_end)
  }
}

// Whether the setting is safe, and has a trial left that could vouch for the target.
pub spec fn may_lead_to(survey: Survey, setting: Int, target: Int) -> Bool {
  survey.settings.get(setting) is some(known)
    and known.is_available(survey.problem)
    and may_reach(survey.problem, survey.settings, setting, target)
}
