// Keeps track of what a trial of each safe setting could vouch for, so that no decision has to look
// at every pair of settings.

import ./knowledge { Knowledge, covers }
import ./meaning { distance_of }
import ./problem { Problem }

// Moves each safe setting's target on to the first setting that a trial of it could add to the safe
// region, or to the end. The region only grows and outcomes only narrow, so a target that's been
// passed never needs a second look, and a whole exploration passes each pair of settings just once.
pub fn advance_targets(edit targets: [Size], problem: Problem, settings: [Knowledge]) {
  require targets.size == settings.size
  proved require covers(problem, settings)

  claim every setting, known in settings {
    if known.is_safe() {
      is_next_target(problem, settings, setting, (old targets)[setting], targets[setting])
    } else {
      targets[setting] == (old targets)[setting]
    }
  }

  wanted = settings.map(known => not known.is_safe())
  runs = unwanted_runs(wanted)
  for setting, known in settings {
    if known.is_safe() {
      targets[setting] = next_wanted(problem, settings, wanted, runs, setting, targets[setting])
    }
  }
}

// For each setting, how many unwanted ones come straight after it. A search skips those in one
// step, so it takes no longer when the region is large.
pub fn unwanted_runs(wanted: [Bool]) -> List<Size> {
  claim are_unwanted_runs(wanted, result)

  var runs = List.filled(wanted.size, Size(0))
  for at in reverse 1..wanted.size {
    if not wanted[at] { runs[at - 1] = runs[at] + 1 }
  }

  runs
}

// The first wanted setting from the start on that a trial could vouch for, or else the end.
pub fn next_wanted(
  problem: Problem,
  settings: [Knowledge],
  wanted: [Bool],
  runs: [Size],
  setting: Int,
  start: Size,
) -> Size {
  proved require covers(problem, settings) and 0 <= setting < settings.size
  proved require wanted.size == settings.size and are_unwanted_runs(wanted, runs)

  claim result <= settings.size
  claim if result < settings.size {
    wanted[result] and may_reach(problem, settings, setting, result)
  }

  claim every passed in start..result {
    not (wanted[passed] and may_reach(problem, settings, setting, passed))
  }

  var target = start
  while target < settings.size {
    if wanted[target] and could_reach(problem, settings, setting, target) { return target }
    target += 1 + runs[target]
  }

  settings.size
}

pub fn could_reach(problem: Problem, settings: [Knowledge], setting: Int, target: Int) -> Bool {
  proved require covers(problem, settings)
  proved require 0 <= setting < settings.size and 0 <= target < settings.size

  claim result == may_reach(problem, settings, setting, target)

  settings[setting].could_vouch(problem, problem.distances.between(setting, target))
}

// Whether each setting is followed by at least as many unwanted ones as its run says.
pub spec fn are_unwanted_runs(wanted: [Bool], runs: [Size]) -> Bool {
  runs.size == wanted.size and every at, run in runs {
    at + run < wanted.size and every after in at + 1..at + 1 + run { not wanted[after] }
  }
}

pub spec fn may_reach(problem: Problem, settings: [Knowledge], setting: Int, target: Int) -> Bool {
  settings.get(setting) is some(here)
    and here.may_vouch(problem, distance_of(problem.distances, setting, target))
}

pub spec fn is_target(problem: Problem, settings: [Knowledge], setting: Int, target: Int) -> Bool {
  settings.get(target) is some(there)
    and not there.is_declared_safe
    and there.voucher is none
    and may_reach(problem, settings, setting, target)
}

// Whether a search from start should end at found.
pub spec fn is_next_target(
  problem: Problem,
  settings: [Knowledge],
  setting: Int,
  start: Int,
  found: Int,
) -> Bool {
  (found == settings.size or is_target(problem, settings, setting, found))
    and every passed in start..found { not is_target(problem, settings, setting, passed) }
}
