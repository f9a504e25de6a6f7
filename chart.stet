// Remembers which dead ends could vouch for which targets, whatever the recommendation is. Keeping
// every pair would take too much memory, so a target only keeps the earliest rank that reaches it.

import ./survey { Rank, Survey }
import ./targets { could_reach, may_reach }

// This comes after the rank of every setting.
pub const last_rank: Rank = (i128.max_value(), Int.max_value())

// How often a setting has come to be wanted.
pub type Demand = not_yet | once | again

pub data Chart {
  // For each setting, whether it has ever been a dead end.
  is_source: List<Bool>,
  // For each setting, whether it's wanted, or is outside the region and has come back before. Most
  // that are dropped never come back, so comparing new sources with those would be a waste.
  is_target: List<Bool>,
  demands: List<Demand>,
  // No source that ranks before a target's front has a trial left that could vouch for it. Ranks
  // only get later and outcomes only narrow, so no observation makes that untrue.
  fronts: List<Rank>,
}

pub fn Chart.new(count: Size) -> Chart {
  Chart {
    is_source: List.filled(count, false),
    is_target: List.filled(count, false),
    demands: List.filled(count, Demand.not_yet),
    fronts: List.filled(count, last_rank),
  }
}

// Compares each source with the wanted settings that weren't targets.
pub fn Chart.add_targets(edit self, survey: Survey, wanted: [Bool]) {
  proved require @is_right(survey) and wanted.size == survey.settings.size

  claim @is_right(survey) and @is_source == old @is_source
  claim every target, is_wanted in wanted {
    if is_wanted { @is_target[target] }
  }

  added = only_in(wanted, @is_target)
  for source in 0..survey.settings.size {
    invariant @is_right(survey)
    invariant every done in 0..source {
      every target in added {
        if @is_source[done] { @allows(survey, done, target) }
      }
    }

    if @is_source[source] { @compare(survey, source, added) }
  }

  for target in added {
    @demands[target] = if @demands[target] is :not_yet { :once } else { :again }
  }

  @is_target = List.filled_by(survey.settings.size, target => {
    may_return = @demands[target] is :again and not survey.settings[target].is_safe()
    wanted[target] or (@is_target[target] and may_return)
  })
}

// Adds a dead end, which can't vouch for any target but these.
pub fn Chart.add_source(edit self, survey: Survey, source: Int, targets: [Int]) {
  proved require @is_right(survey)
  proved require 0 <= source < survey.settings.size and survey.settings[source].is_safe()
  proved require every target in targets { 0 <= target < survey.settings.size }
  proved require every target in 0..survey.settings.size {
    if @is_target[target] and may_reach(survey.problem, survey.settings, source, target) {
      targets.has(target)
    }
  }

  claim @is_right(survey)

  @compare(survey, source, targets)
  @is_source[source] = true
}

fn Chart.compare(edit self, survey: Survey, source: Int, targets: [Int]) {
  proved require @fronts.size == survey.settings.size and 0 <= source < survey.settings.size
  proved require every target in targets { 0 <= target < survey.settings.size }

  claim every target, front in @fronts { front <= (old @fronts)[target] }
  claim every target in targets { @allows(survey, source, target) }

  place = survey.rank(source)
  for target in targets {
    if could_reach(survey.problem, survey.settings, source, target) and place < @fronts[target] {
      @fronts[target] = place
    }
  }
}

// The wanted targets that some source may reach, each after its front, and in that order.
pub fn Chart.by_front(self, wanted: [Bool]) -> List<(Rank, Int)> {
  proved require wanted.size == @fronts.size

  claim result.is_sorted()
  claim every entry in result { 0 <= entry.1 < wanted.size and wanted[entry.1] }

  claim every target, front in @fronts {
    if wanted[target] and front != last_rank { result.has((front, target)) }
  }

  var entries = List<(Rank, Int)>()
  for target, front in @fronts {
    if wanted[target] and front != last_rank { entries.push((front, target)) }
  }

  entries.sort()
  entries
}

// Records that no source which ranks before this place could vouch for a wanted target.
pub fn Chart.advance(edit self, wanted: [Bool], place: Rank) {
  proved require wanted.size == @fronts.size

  claim every target, front in @fronts {
    front == (old @fronts)[target] or (wanted[target] and front == place)
  }

  for target, is_wanted in wanted {
    if is_wanted and @fronts[target] < place { @fronts[target] = place }
  }
}

// The settings that are marked in one list and not in the other.
pub fn only_in(these: [Bool], others: [Bool]) -> List<Int> {
  proved require these.size == others.size

  claim every setting in result { 0 <= setting < these.size }
  claim every setting in 0..these.size {
    if these[setting] and not others[setting] { result.has(setting) }
  }

  var found = List<Int>()
  for setting, is_marked in these {
    if is_marked and not others[setting] { found.push(setting) }
  }

  found
}

// Whether each source is safe, and every front allows for it.
pub spec fn Chart.is_right(self, survey: Survey) -> Bool {
  @is_source.size == survey.settings.size
    and @is_target.size == survey.settings.size
    and @demands.size == survey.settings.size
    and @fronts.size == survey.settings.size
    and every source, known in survey.settings {
      if @is_source[source] {
        known.is_safe() and every target in 0..survey.settings.size {
          if @is_target[target] { @allows(survey, source, target) }
        }
      }
    }
}

spec fn Chart.allows(self, survey: Survey, source: Int, target: Int) -> Bool {
  if may_lead_to(survey, source, target) {
    @fronts.get(target) is some(front) and front <= survey.rank_of(source)
  }
}

// Whether the setting is safe, and has a trial left that could vouch for the target.
pub spec fn may_lead_to(survey: Survey, setting: Int, target: Int) -> Bool {
  survey.settings.get(setting) is some(known)
    and known.is_available(survey.problem)
    and may_reach(survey.problem, survey.settings, setting, target)
}
