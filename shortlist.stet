// Finds the expansion to propose under a margin.

import ./chart { Chart, last_rank, may_lead_to, only_in }
import ./survey { Rank, Survey }
import ./targets { could_reach, is_next_target, may_reach, next_wanted, unwanted_runs }

// The targets that a margin leaves. One that's dropped can come back when the recommendation moves
// away from it, so a search of these can't just carry on from where it was.
pub data Shortlist {
  // For each setting, whether it's worth reaching.
  wanted: List<Bool>,
  // For each setting, whether a search has found that a trial of it could vouch for none of those.
  dead_ends: List<Bool>,
  // What's still known about a dead end once other targets are wanted.
  chart: Chart,
}

pub fn Shortlist.new(count: Size) -> Shortlist {
  Shortlist {
    wanted: List.filled(count, false),
    dead_ends: List.filled(count, false),
    chart: Chart.new(count),
  }
}

// Outcomes only narrow, so the dead ends stay so, unless one may reach a setting that's newly
// wanted.
pub fn Shortlist.update(edit self, survey: Survey, take wanted: List<Bool>) {
  proved require @is_right(survey) and wanted.size == survey.settings.size

  claim @is_right(survey) and @wanted == old wanted

  @chart.add_targets(survey, wanted)
  if only_in(wanted, @wanted).any(target => @chart.fronts[target] != last_rank) {
    @dead_ends.fill(false)
  }

  @wanted = wanted
}

// A setting to try, and the lowest wanted one that it could vouch for.
pub data Expansion { setting: Int, target: Int }

// Searches from each setting in order of promise, and marks the dead ends on the way.
pub fn Shortlist.search(edit self, survey: Survey, targets: [Size]) -> Expansion? {
  proved require @is_right(survey) and targets.size == survey.settings.size
  proved require every setting, known in survey.settings {
    if known.is_safe() {
      not @wanted[setting]
        and is_next_target(survey.problem, survey.settings, setting, 0, targets[setting])
    }
  }

  claim @is_right(survey) and @wanted == old @wanted
  claim @is_first_expansion(survey, result)

  candidates = @candidates(survey, targets)
  runs = unwanted_runs(@wanted)
  charted = @chart.by_front(@wanted)
  dropped = only_in(@chart.is_target, @wanted)
  for at, place in candidates {
    invariant @is_right(survey)
    invariant every passed in candidates[..at] { @dead_ends[passed.1] }
    invariant every other in 0..survey.settings.size {
      if @chart.is_source[other] { (old @chart).is_source[other] or @dead_ends[other] }
    }

    (_, setting) = place
    is_charted = @chart.is_source[setting]
    if not is_charted or reaches_any(survey, place, charted) {
      target =
        next_wanted(survey.problem, survey.settings, @wanted, runs, setting, targets[setting])
      if target < survey.settings.size {
        @chart.advance(@wanted, place)
        return Expansion { setting, target }
      }
    }

    if not is_charted { @chart.add_source(survey, setting, dropped) }

    @dead_ends[setting] = true
  }

  @chart.advance(@wanted, last_rank)
  none
}

// Whether the setting with this rank could vouch for one of the targets whose front it has reached.
fn reaches_any(survey: Survey, place: Rank, charted: [(Rank, Int)]) -> Bool {
  proved require 0 <= place.1 < survey.settings.size
  proved require charted.is_sorted()
    and every entry in charted { 0 <= entry.1 < survey.settings.size }

  claim result == any entry in charted {
    entry.0 <= place and may_reach(survey.problem, survey.settings, place.1, entry.1)
  }

  (_, setting) = place
  for (front, target) in charted {
    if front > place { return false }
    if could_reach(survey.problem, survey.settings, setting, target) { return true }
  }

  false
}

// The settings to search from, in order of promise.
fn Shortlist.candidates(self, survey: Survey, targets: [Size]) -> List<Rank> {
  proved require @dead_ends.size == survey.settings.size and targets.size == survey.settings.size

  claim result.is_sorted()
  claim every found in result {
    0 <= found.1 < survey.settings.size
      and survey.settings[found.1].is_available(survey.problem)
      and found == survey.rank_of(found.1)
  }

  claim every setting, known in survey.settings {
    if known.is_available(survey.problem) and targets[setting] < survey.settings.size {
      @dead_ends[setting] or result.has(survey.rank_of(setting))
    }
  }

  var ranks = List<Rank>()
  for setting, known in survey.settings {
    may_lead_on = targets[setting] < survey.settings.size and not @dead_ends[setting]
    if may_lead_on and known.is_available(survey.problem) { ranks.push(survey.rank(setting)) }
  }

  ranks.sort()
  ranks
}

// Whether the chart has every dead end and wanted setting, and none of the first leads to the
// second.
pub spec fn Shortlist.is_right(self, survey: Survey) -> Bool {
  @wanted.size == survey.settings.size
    and @dead_ends.size == survey.settings.size
    and @chart.is_right(survey)
    and every setting in 0..survey.settings.size {
      (if @wanted[setting] { @chart.is_target[setting] })
        and if @dead_ends[setting] {
          @chart.is_source[setting]
            and every target in 0..survey.settings.size { not @may_expand(survey, setting, target) }
        }
    }
}

// Whether this is the most promising expansion toward a wanted setting, or there's none.
pub spec fn Shortlist.is_first_expansion(self, survey: Survey, found: Expansion?) -> Bool {
  (if found is some(first) { @may_expand(survey, first.setting, first.target) })
    and every setting in 0..survey.settings.size {
      every target in 0..survey.settings.size {
        if @may_expand(survey, setting, target) {
          found is some(first)
            and survey.rank_of(first.setting) <= survey.rank_of(setting)
            and if setting == first.setting { first.target <= target }
        }
      }
    }
}

pub spec fn Shortlist.may_expand(self, survey: Survey, setting: Int, target: Int) -> Bool {
  @wanted.get(target) == true and may_lead_to(survey, setting, target)
}
