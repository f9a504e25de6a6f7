// Keeps each safe setting's first target, so that no decision has to look at every pair of
// settings. A target is a setting outside the region, and it's in reach of a safe setting if a
// trial there could vouch for it. shortlist.stet says how a margin builds on this.

import ./knowledge { Knowledge, covers, only_narrows }
import ./meaning { distance_of }
import ./problem { Problem }

// Moves each safe setting's target on to the first one that's in its reach, or to the end. The
// region only grows and outcomes only narrow, so a target that's been passed never needs a second
// look, and a whole exploration passes each pair of settings just once.
pub fn advance_targets(edit targets: [Size], problem: Problem, settings: [Knowledge]) {
  require targets.size == settings.size
  proved require covers(problem, settings)

  claim every setting, known in settings {
    if known.is_safe() {
      is_next_target(problem, settings, setting, (old targets)[setting], targets[setting])
    } else {
      targets[setting] == (old targets)[setting]
    }
  }

  is_outside = settings.map(known => not known.is_safe())
  gaps = gaps_after(is_outside)
  for setting, known in settings {
    if known.is_safe() {
      start = targets[setting]
      targets[setting] = first_in_reach(problem, settings, is_outside, gaps, setting, start)
    }
  }
}

// For each setting, how many unmarked ones come straight after it. A search skips those in one
// step, so it takes no longer when the region is large.
pub fn gaps_after(is_marked: [Bool]) -> List<Size> {
  claim are_gaps(is_marked, result)

  var gaps = List.filled(is_marked.size, Size(0))
  for at in reverse 1..is_marked.size {
    if not is_marked[at] { gaps[at - 1] = gaps[at] + 1 }
  }

  gaps
}

// The first marked target from the start on that's in the setting's reach, or else the end.
pub fn first_in_reach(
  problem: Problem,
  settings: [Knowledge],
  is_marked: [Bool],
  gaps: [Size],
  setting: Int,
  start: Size,
) -> Size {
  proved require covers(problem, settings) and 0 <= setting < settings.size
  proved require is_marked.size == settings.size and are_gaps(is_marked, gaps)

  claim result <= settings.size
  claim if result < settings.size {
    is_marked[result] and may_reach(problem, settings, setting, result)
  }

  claim every passed in start..result {
    not (is_marked[passed] and may_reach(problem, settings, setting, passed))
  }

  var target = start
  while target < settings.size {
    if is_marked[target] and could_reach(problem, settings, setting, target) { return target }
    target += 1 + gaps[target]
  }

  settings.size
}

pub fn could_reach(problem: Problem, settings: [Knowledge], setting: Int, target: Int) -> Bool {
  proved require covers(problem, settings)
  proved require 0 <= setting < settings.size and 0 <= target < settings.size

  claim result == may_reach(problem, settings, setting, target)

  settings[setting].could_vouch(problem, problem.distances.between(setting, target))
}

// Whether each setting is followed by at least as many unmarked ones as its gap says.
pub spec fn are_gaps(is_marked: [Bool], gaps: [Size]) -> Bool {
  gaps.size == is_marked.size and every at, gap in gaps {
    at + gap < is_marked.size and every after in at + 1..at + 1 + gap { not is_marked[after] }
  }
}

pub spec fn may_reach(problem: Problem, settings: [Knowledge], setting: Int, target: Int) -> Bool {
  settings.get(setting) is some(here)
    and here.may_vouch(problem, distance_of(problem.distances, setting, target))
}

// Whether the target is outside the region, and in the setting's reach.
pub spec fn may_bring_in(
  problem: Problem,
  settings: [Knowledge],
  setting: Int,
  target: Int,
) -> Bool {
  settings.get(target) is some(there)
    and not there.is_declared_safe
    and there.voucher is none
    and may_reach(problem, settings, setting, target)
}

// Whether each safe setting has the first target that's in its reach, and the others have 0.
pub spec fn are_first_targets(problem: Problem, settings: [Knowledge], targets: [Size]) -> Bool {
  targets.size == settings.size and every setting, known in settings {
    if known.is_safe() {
      is_next_target(problem, settings, setting, 0, targets[setting])
    } else {
      targets[setting] == 0
    }
  }
}

// Whether a search from start should end at found.
pub spec fn is_next_target(
  problem: Problem,
  settings: [Knowledge],
  setting: Int,
  start: Int,
  found: Int,
) -> Bool {
  (found == settings.size or may_bring_in(problem, settings, setting, found))
    and every passed in start..found { not may_bring_in(problem, settings, setting, passed) }
}

// Learning brings no target into reach, so those that were passed stay passed. An importer proves
// `observe` again, without proofs/found, and its search can run out if it has to discover that.
pub proof fn reach_only_shrinks(problem: Problem, before: [Knowledge], after: [Knowledge]) {
  require only_narrows(before, after)

  claim every from in 0..after.size {
    every to in 0..after.size {
      if may_reach(problem, after, from, to) { may_reach(problem, before, from, to) }
    }
  }
}
