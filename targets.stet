// Keeps track of what a trial of each safe setting could vouch for, so that no decision has to look
// at every pair of settings.

import ./knowledge { Knowledge, covers }
import ./meaning { distance_of }
import ./problem { Problem }

pub data Targets {
  // For each setting, whether it's one to reach.
  wanted: List<Bool>,
  // For each safe setting, the first wanted one that a trial of it could vouch for, or the number
  // of settings if there's none.
  firsts: List<Size>,
}

// Whether each setting is outside the safe region.
pub fn outside_region(settings: [Knowledge]) -> List<Bool> {
  claim result.size == settings.size
  claim every setting, known in settings { result[setting] == not known.is_safe() }

  settings.map(known => not known.is_safe())
}

pub fn Targets.new(problem: Problem, settings: [Knowledge], take wanted: List<Bool>) -> Targets {
  proved require covers(problem, settings) and wanted.size == settings.size

  claim result.are_right(problem, settings) and result.wanted == old wanted

  var targets = Targets { wanted, firsts: List.filled(settings.size, Size(0)) }
  targets.update(problem, settings, wanted)
  targets
}

// Outcomes only narrow, so a wanted setting that a search has passed never needs a second look. If
// no setting comes to be wanted, a whole exploration passes each pair of settings just once.
pub fn Targets.update(edit self, problem: Problem, settings: [Knowledge], take wanted: List<Bool>) {
  proved require covers(problem, settings) and wanted.size == settings.size
  proved require @wanted.size == settings.size and @firsts.size == settings.size
  proved require every setting in 0..settings.size {
    if settings[setting].is_safe() {
      has_no_target_below(problem, settings, @wanted, setting, @firsts[setting])
    } else {
      @firsts[setting] == 0
    }
  }

  claim @are_right(problem, settings) and @wanted == old wanted

  added = newly_wanted(@wanted, wanted)
  runs = unwanted_runs(wanted)
  for setting, known in settings {
    if not known.is_safe() { continue }
    start = @firsts[setting]
    @firsts[setting] = first_among(problem, settings, added, setting, start)
      else next_target(problem, settings, wanted, runs, setting, start)
  }

  @wanted = wanted
}

fn newly_wanted(before: [Bool], wanted: [Bool]) -> List<Size> {
  proved require before.size == wanted.size

  claim result.is_sorted()
  claim every setting in result { setting < wanted.size and wanted[setting] }
  claim every setting in 0..wanted.size {
    if wanted[setting] and not before[setting] { result.has(setting) }
  }

  var added = List<Size>()
  for setting, is_wanted in wanted {
    invariant added.is_sorted() and every other in added { other < setting }

    if is_wanted and not before[setting] { added.push(setting) }
  }

  added
}

// The first of the choices that's below the end, and that a trial of the setting could vouch for.
fn first_among(
  problem: Problem,
  settings: [Knowledge],
  choices: [Size],
  setting: Int,
  end: Size,
) -> Size? {
  proved require covers(problem, settings) and 0 <= setting < settings.size
  proved require choices.is_sorted() and every choice in choices { choice < settings.size }

  claim if result is some(found) {
    found < end and choices.has(found) and may_reach(problem, settings, setting, found)
  }

  claim every choice in choices {
    if choice < (result else end) { not may_reach(problem, settings, setting, choice) }
  }

  for choice in choices {
    if choice >= end { return none }
    if could_reach(problem, settings, setting, choice) { return choice }
  }

  none
}

// For each setting, how many unwanted ones come straight after it. A search skips those in one
// step, so it takes no longer when the region is large.
fn unwanted_runs(wanted: [Bool]) -> List<Size> {
  claim are_unwanted_runs(wanted, result)

  var runs = List.filled(wanted.size, Size(0))
  for at in reverse 1..wanted.size {
    if not wanted[at] { runs[at - 1] = runs[at] + 1 }
  }

  runs
}

fn next_target(
  problem: Problem,
  settings: [Knowledge],
  wanted: [Bool],
  runs: [Size],
  setting: Int,
  start: Size,
) -> Size {
  proved require covers(problem, settings) and 0 <= setting < settings.size
  proved require wanted.size == settings.size and are_unwanted_runs(wanted, runs)

  claim result == settings.size or is_target(problem, settings, wanted, setting, result)
  claim every passed in start..result { not is_target(problem, settings, wanted, setting, passed) }

  var target = start
  while target < settings.size {
    if wanted[target] and could_reach(problem, settings, setting, target) { return target }
    target += 1 + runs[target]
  }

  settings.size
}

fn could_reach(problem: Problem, settings: [Knowledge], setting: Int, target: Int) -> Bool {
  proved require covers(problem, settings)
  proved require 0 <= setting < settings.size and 0 <= target < settings.size

  claim result == may_reach(problem, settings, setting, target)

  settings[setting].could_vouch(problem, problem.distances.between(setting, target))
}

// Whether each setting is followed by at least as many unwanted ones as its run says.
spec fn are_unwanted_runs(wanted: [Bool], runs: [Size]) -> Bool {
  runs.size == wanted.size and every at, run in runs {
    at + run < wanted.size and every after in at + 1..at + 1 + run { not wanted[after] }
  }
}

pub spec fn may_reach(problem: Problem, settings: [Knowledge], setting: Int, target: Int) -> Bool {
  settings.get(setting) is some(here)
    and here.may_vouch(problem, distance_of(problem.distances, setting, target))
}

pub spec fn is_target(
  problem: Problem,
  settings: [Knowledge],
  wanted: [Bool],
  setting: Int,
  target: Int,
) -> Bool {
  0 <= target < wanted.size and wanted[target] and may_reach(problem, settings, setting, target)
}

pub spec fn has_no_target_below(
  problem: Problem,
  settings: [Knowledge],
  wanted: [Bool],
  setting: Int,
  end: Int,
) -> Bool {
  every passed in 0..end { not is_target(problem, settings, wanted, setting, passed) }
}

// Whether each safe setting's search is at its first target, and no other's has begun.
pub spec fn Targets.are_right(self, problem: Problem, settings: [Knowledge]) -> Bool {
  @wanted.size == settings.size
    and @firsts.size == settings.size
    and every setting, first in @firsts {
      if settings[setting].is_safe() {
        (first == settings.size or is_target(problem, settings, @wanted, setting, first))
          and has_no_target_below(problem, settings, @wanted, setting, first)
      } else {
        first == 0
      }
    }
}
