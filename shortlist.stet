// Finds the expansion to propose under a margin.
//
// An expansion is a trial of a safe setting that could vouch for a target, which is a setting
// outside the region. Comparing every such pair after each report would be too slow, so three
// things remember what's been ruled out. Each is there for one kind of input, which test/speed/
// tries.
//
// 1. `targets` (targets.stet) has the first target in each safe setting's reach. With no margin
//    that's all that's needed, and with one it's where a search starts. It's for any problem with
//    many settings, as in many_settings.tests.
// 2. The shortlist has the targets whose gain is more than the margin, and the dead ends, which are
//    the safe settings that can reach none of those. It's for a problem whose most promising
//    settings are dead ends, which each report would otherwise search again, as in exploring.stet.
// 3. The chart (chart.stet) has what's known of dead ends and targets even when they've stopped
//    being so. A gain depends on the recommendation, so a target that was dropped from the
//    shortlist can come back. It's for a recommendation that keeps moving, where each return would
//    otherwise compare every dead end with that target again, as in rivals.stet and
//    margin_cost.stet.

import ./chart { Chart, last_rank, may_lead_to, only_in }
import ./gain { has_improvement, offers_improvement, worth_reaching }
import ./knowledge { only_narrows }
import ./meaning { gain_of, is_setting }
import ./survey { Rank, Survey }
import ./targets {
  are_first_targets, could_reach, first_in_reach, gaps_after, may_reach, reach_only_shrinks,
}

// The targets that a margin leaves. One that's dropped can come back when the recommendation moves
// away from it, so a search of these can't just carry on from where it was.
pub data Shortlist {
  // For each setting, whether it's outside the region, with a gain that's more than the margin.
  is_listed: List<Bool>,
  // For each setting, whether a search has found that it can reach none of those.
  is_dead_end: List<Bool>,
  // What's still known about a dead end once other targets are listed.
  chart: Chart,
  finding: Finding,
}

// What the margin leaves to propose, as of the latest report. This takes no account of a budget.
pub type Finding =
  // There's an improvement, which goes before any expansion, so no search was made.
  | improvement
  // The setting to try, and the lowest listed target that it could vouch for.
  | expansion(setting: Int, target: Int)
  | nothing

fn Shortlist.new(count: Size) -> Shortlist {
  Shortlist {
    is_listed: List.filled(count, false),
    is_dead_end: List.filled(count, false),
    chart: Chart.new(count),
    finding: :nothing,
  }
}

// The shortlist after a report, given any that was kept from the one before. The search is made
// now, because asking changes nothing, and so couldn't keep the dead ends that it found.
pub fn revise(
  take kept: Shortlist?,
  survey: Survey,
  best: Int,
  margin: i128,
  targets: [Size],
) -> Shortlist {
  proved require if kept is some(earlier) { earlier.is_right(survey) }
  proved require is_setting(survey.problem, best)
  proved require are_first_targets(survey.problem, survey.settings, targets)

  claim result.is_up_to_date(survey, best, margin)

  var shortlist = kept else Shortlist.new(survey.settings.size)
  shortlist.relist(survey, worth_reaching(survey, best, margin))
  shortlist.finding = if offers_improvement(survey, best, margin) {
    :improvement
  } else {
    shortlist.search(survey, targets)
  }

  shortlist
}

// Changes which targets are listed. Outcomes only narrow, so the dead ends stay so, unless one may
// reach a target that's newly listed.
fn Shortlist.relist(edit self, survey: Survey, take is_listed: List<Bool>) {
  proved require @is_right(survey) and is_listed.size == survey.settings.size

  claim @is_right(survey) and @is_listed == old is_listed

  @chart.add_targets(survey, is_listed)

  // The chart doesn't say which dead ends may reach a target, so they're all forgotten. That's
  // cheap, since the chart still has them. The next search compares each one only with the targets
  // whose earliest rank it has reached, so most are marked again after comparing just two ranks.
  if only_in(is_listed, @is_listed).any(target => @chart.earliest[target] != last_rank) {
    @is_dead_end.fill(false)
  }

  @is_listed = is_listed
}

// Searches from each setting in order of promise, and marks the dead ends on the way.
fn Shortlist.search(edit self, survey: Survey, targets: [Size]) -> Finding {
  proved require @is_right(survey) and are_first_targets(survey.problem, survey.settings, targets)
  proved require every setting, known in survey.settings {
    not (known.is_safe() and @is_listed[setting])
  }

  claim @is_right(survey) and @is_listed == old @is_listed
  claim @is_first_expansion(survey, result)

  candidates = @candidates(survey, targets)
  gaps = gaps_after(@is_listed)
  reachable = @chart.by_earliest(@is_listed)
  dropped = only_in(@chart.has_target, @is_listed)
  for at, rank in candidates {
    invariant every passed in candidates[..at] { @is_dead_end[passed.1] }
    invariant every other in 0..survey.settings.size {
      if @chart.has_dead_end[other] { (old @chart).has_dead_end[other] or @is_dead_end[other] }
    }

    (_, setting) = rank
    was_dead_end = @chart.has_dead_end[setting]
    if not was_dead_end or reaches_any(survey, rank, reachable) {
      target =
        first_in_reach(survey.problem, survey.settings, @is_listed, gaps, setting, targets[setting])
      if target < survey.settings.size {
        @chart.rule_out_before(@is_listed, rank)
        return :expansion(setting, target)
      }
    }

    if not was_dead_end { @chart.add_dead_end(survey, setting, dropped) }

    @is_dead_end[setting] = true
  }

  @chart.rule_out_before(@is_listed, last_rank)
  :nothing
}

// Whether the former dead end with this rank can reach one of the listed targets. It's only
// compared with those whose earliest rank is no later than its own.
fn reaches_any(survey: Survey, rank: Rank, reachable: [(Rank, Int)]) -> Bool {
  proved require 0 <= rank.1 < survey.settings.size
  proved require reachable.is_sorted()
    and every entry in reachable { 0 <= entry.1 < survey.settings.size }

  claim result == any entry in reachable {
    entry.0 <= rank and may_reach(survey.problem, survey.settings, rank.1, entry.1)
  }

  (_, setting) = rank
  for (earliest, target) in reachable {
    if earliest > rank { return false }
    if could_reach(survey.problem, survey.settings, setting, target) { return true }
  }

  false
}

// The settings to search from, in order of promise.
fn Shortlist.candidates(self, survey: Survey, targets: [Size]) -> List<Rank> {
  proved require @is_dead_end.size == survey.settings.size and targets.size == survey.settings.size

  claim result.is_sorted()
  claim every found in result {
    0 <= found.1 < survey.settings.size
      and survey.settings[found.1].is_available(survey.problem)
      and found == survey.rank_of(found.1)
  }

  claim every setting, known in survey.settings {
    if known.is_available(survey.problem) and targets[setting] < survey.settings.size {
      @is_dead_end[setting] or result.has(survey.rank_of(setting))
    }
  }

  var ranks = List<Rank>()
  for setting, known in survey.settings {
    may_lead_on = targets[setting] < survey.settings.size and not @is_dead_end[setting]
    if may_lead_on and known.is_available(survey.problem) { ranks.push(survey.rank(setting)) }
  }

  ranks.sort()
  ranks
}

// Whether the listed targets and the finding are those for this recommendation and margin.
pub spec fn Shortlist.is_up_to_date(self, survey: Survey, best: Int, margin: i128) -> Bool {
  @is_right(survey)
    and (@finding is :improvement) == has_improvement(survey, best, margin)
    and (@finding is :improvement or @is_first_expansion(survey, @finding))
    and every setting, known in survey.settings {
      gain = gain_of(survey.problem, survey.goal_metric, survey.history, best, setting)
      @is_listed[setting] == (not known.is_safe() and gain > margin)
    }
}

// Whether the chart has every dead end and listed target, and none of the first leads to the
// second.
pub spec fn Shortlist.is_right(self, survey: Survey) -> Bool {
  @is_listed.size == survey.settings.size
    and @is_dead_end.size == survey.settings.size
    and @chart.is_right(survey)
    and every setting in 0..survey.settings.size {
      (if @is_listed[setting] { @chart.has_target[setting] })
        and if @is_dead_end[setting] {
          @chart.has_dead_end[setting]
            and every target in 0..survey.settings.size { not @may_expand(survey, setting, target) }
        }
    }
}

// Whether this is the most promising expansion toward a listed target, or there's none.
pub spec fn Shortlist.is_first_expansion(self, survey: Survey, found: Finding) -> Bool {
  found is not :improvement
    and (if found is :expansion(chosen, aim) { @may_expand(survey, chosen, aim) })
    and every setting in 0..survey.settings.size {
      every target in 0..survey.settings.size {
        if @may_expand(survey, setting, target) {
          found is :expansion(chosen, aim)
            and survey.rank_of(chosen) <= survey.rank_of(setting)
            and if setting == chosen { aim <= target }
        }
      }
    }
}

pub spec fn Shortlist.may_expand(self, survey: Survey, setting: Int, target: Int) -> Bool {
  @is_listed.get(target) == true and may_lead_to(survey, setting, target)
}

// What a shortlist has ruled out stays ruled out, whatever is observed.
pub proof fn stays_right(shortlist: Shortlist, before: Survey, after: Survey) {
  require before.problem == after.problem and before.goal_metric == after.goal_metric
  require shortlist.is_right(before) and only_narrows(before.settings, after.settings)

  claim shortlist.is_right(after)

  reach_only_shrinks(after.problem, before.settings, after.settings)

  // No dead end moves ahead of a target's earliest rank.
  prove every setting in 0..after.settings.size {
    before.rank_of(setting) <= after.rank_of(setting)
  }
}
