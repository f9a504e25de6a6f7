// What the claims' words mean. These are never compiled, and call none of the code that they judge.
//
// A spec has to have a value for every input, so a position that's out of range gives 0 here. The
// explorer refuses such input.

import ./distances { Distances }
import ./metric { Limit, Metric }
import ./problem { Observation, Problem }

pub spec fn item(numbers: [Int], at: Int) -> Int { numbers.get(at) else 0 }

pub spec fn distance_of(distances: Distances, from: Int, to: Int) -> Int {
  match distances {
    :matrix(rows) => if rows.get(from) is some(row) { item(row, to) } else { 0 }
    :points(points) => if points.get(from) is some(a) and points.get(to) is some(b) {
      gap(a, b, a.size)
    } else {
      0
    }
  }
}

// The distance between two points along their first few axes.
pub spec fn gap(a: [Int], b: [Int], axes: Int) -> Int {
  claim if a == b { result == 0 }

  range_list(0, axes).sum(axis => (item(a, axis) - item(b, axis)).abs())
}

// These two are why points obey the laws of distance without being checked for them.
proof fn gap_is_symmetric(a: [Int], b: [Int], axes: Int) {
  about gap(a, b, axes)
  claim gap(a, b, axes) >= 0 and gap(a, b, axes) == gap(b, a, axes)
}

proof fn gap_has_no_shortcut(a: [Int], b: [Int], c: [Int], axes: Int) {
  about gap(a, b, axes), gap(b, c, axes)
  claim gap(a, c, axes) <= gap(a, b, axes) + gap(b, c, axes)
}

pub spec fn rows_of(distances: Distances) -> [List<Int>] {
  match distances {
    :matrix(rows) | :points(rows) => rows
  }
}

// Whether a matrix is square, or points have the same axes and fit in a box that an Int can span.
pub spec fn is_well_formed(distances: Distances) -> Bool {
  match distances {
    :matrix(rows) => is_square(rows)
    :points(points) => fit_in_a_box(points)
  }
}

pub spec fn is_square(rows: [List<Int>]) -> Bool {
  every row in rows { row.size == rows.size }
}

pub spec fn fit_in_a_box(points: [List<Int>]) -> Bool {
  first = points.first() else return true
  (every point in points { point.size == first.size })
    and box_span(points, first.size) <= Int.max_value()
}

// The distance across the box that holds the points, along their first few axes.
pub spec fn box_span(points: [List<Int>], axes: Int) -> Int {
  range_list(0, axes).sum(axis => box_width(points, axis))
}

pub spec fn box_width(points: [List<Int>], axis: Int) -> Int {
  high_edge(points, axis) - low_edge(points, axis)
}

// The lowest and the highest coordinate on an axis. A list's `min` and `max` are ordinary code,
// which an importer's proof can't call on a spec's list.
pub spec fn low_edge(points: [List<Int>], axis: Int) -> Int {
  claim every point in points { result <= item(point, axis) }
  claim points.is_empty() or any point in points { result == item(point, axis) }

  last = points.last() else return 0
  if points.size == 1 { return item(last, axis) }
  min(low_edge(points[..points.size - 1], axis), item(last, axis))
}

pub spec fn high_edge(points: [List<Int>], axis: Int) -> Int {
  claim every point in points { result >= item(point, axis) }
  claim points.is_empty() or any point in points { result == item(point, axis) }

  last = points.last() else return 0
  if points.size == 1 { return item(last, axis) }
  max(high_edge(points[..points.size - 1], axis), item(last, axis))
}

// Whether a distance is 0 to the same setting, never negative, the same back, and has no shortcut.
pub spec fn obeys_distance_laws(distances: Distances) -> Bool {
  count = rows_of(distances).size
  every from in 0..count {
    distance_of(distances, from, from) == 0 and every to in 0..count {
      direct = distance_of(distances, from, to)
      direct >= 0 and direct == distance_of(distances, to, from) and every via in 0..count {
        direct <= distance_of(distances, from, via) + distance_of(distances, via, to)
      }
    }
  }
}

pub spec fn is_setting(problem: Problem, setting: Int) -> Bool {
  0 <= setting < rows_of(problem.distances).size
}

pub spec fn is_observation(problem: Problem, seen: Observation) -> Bool {
  is_setting(problem, seen.setting) and seen.readings.size == problem.metrics.size
}

pub spec fn noise_of(problem: Problem, metric: Int) -> Int {
  problem.metrics.get(metric)?.noise else 0
}

pub spec fn limit_of(problem: Problem, metric: Int) -> Limit {
  problem.metrics.get(metric)?.limit else :unlimited
}

// The most that a metric's true outcome can differ between two settings.
pub spec fn change(problem: Problem, metric: Int, from: Int, to: Int) -> Int {
  (problem.metrics.get(metric)?.slope else 0) * distance_of(problem.distances, from, to)
}

// The lowest and the highest that one observation lets a setting's true outcome be.
pub spec fn lowest(problem: Problem, metric: Int, seen: Observation, setting: Int) -> Int {
  item(seen.readings, metric)
    - noise_of(problem, metric)
    - change(problem, metric, seen.setting, setting)
}

pub spec fn highest(problem: Problem, metric: Int, seen: Observation, setting: Int) -> Int {
  item(seen.readings, metric)
    + noise_of(problem, metric)
    + change(problem, metric, seen.setting, setting)
}

pub spec fn is_too_low(outcome: Int, limit: Limit) -> Bool {
  match limit {
    :at_least(low) | :between(low, _) => outcome < low
    else => false
  }
}

pub spec fn is_too_high(outcome: Int, limit: Limit) -> Bool {
  match limit {
    :at_most(high) | :between(_, high) => outcome > high
    else => false
  }
}

pub spec fn shows_safe(problem: Problem, seen: Observation, setting: Int) -> Bool {
  every at, metric in problem.metrics {
    not is_too_low(lowest(problem, at, seen, setting), metric.limit)
      and not is_too_high(highest(problem, at, seen, setting), metric.limit)
  }
}

// Whether the observation at this position is the first that shows the setting to be safe.
pub spec fn is_first_voucher(
  problem: Problem,
  history: [Observation],
  at: Int,
  setting: Int,
) -> Bool {
  0 <= at < history.size
    and shows_safe(problem, history[at], setting)
    and every before in 0..at { not shows_safe(problem, history[before], setting) }
}

pub spec fn is_in_region(problem: Problem, history: [Observation], setting: Int) -> Bool {
  problem.known_safe.has(setting) or any seen in history { shows_safe(problem, seen, setting) }
}

// Whether the later reading is further than its noise from all that the earlier one allows.
pub spec fn disagree(
  problem: Problem,
  metric: Int,
  earlier: Observation,
  later: Observation,
) -> Bool {
  reading = item(later.readings, metric)
  noise = noise_of(problem, metric)
  reading + noise < lowest(problem, metric, earlier, later.setting)
    or reading - noise > highest(problem, metric, earlier, later.setting)
}

pub spec fn agree(problem: Problem, earlier: Observation, later: Observation) -> Bool {
  every metric in 0..problem.metrics.size { not disagree(problem, metric, earlier, later) }
}

pub spec fn shows_unsafe(problem: Problem, metric: Int, seen: Observation, setting: Int) -> Bool {
  limit = limit_of(problem, metric)
  is_too_high(lowest(problem, metric, seen, setting), limit)
    or is_too_low(highest(problem, metric, seen, setting), limit)
}

// Whether a single observation puts some metric wholly beyond its limit at the setting.
pub spec fn is_ruled_out(problem: Problem, history: [Observation], setting: Int) -> Bool {
  any metric in 0..problem.metrics.size {
    any seen in history { shows_unsafe(problem, metric, seen, setting) }
  }
}

// Whether a new observation contradicts neither an earlier one nor a declaration.
pub spec fn fits(problem: Problem, history: [Observation], later: Observation) -> Bool {
  every metric in 0..problem.metrics.size {
    (every earlier in history { not disagree(problem, metric, earlier, later) })
      and every declared in problem.known_safe {
        not shows_unsafe(problem, metric, later, declared)
      }
  }
}

pub spec fn is_consistent(problem: Problem, history: [Observation]) -> Bool {
  latest = history.last() else return true
  earlier = history[..history.size - 1]
  is_consistent(problem, earlier) and fits(problem, earlier, latest)
}

pub spec fn trials_of(history: [Observation], setting: Int) -> Int {
  history.count(seen => seen.setting == setting)
}

// The lowest and the highest that all the observations together let a setting's true outcome be.
pub spec fn floor(problem: Problem, metric: Int, history: [Observation], setting: Int) -> Int {
  latest = history.last() else return i128.min_value()
  earlier = history[..history.size - 1]
  max(floor(problem, metric, earlier, setting), lowest(problem, metric, latest, setting))
}

pub spec fn ceiling(problem: Problem, metric: Int, history: [Observation], setting: Int) -> Int {
  latest = history.last() else return i128.max_value()
  earlier = history[..history.size - 1]
  min(ceiling(problem, metric, earlier, setting), highest(problem, metric, latest, setting))
}

// Each end of what the observations allow comes from just one of them.
pub proof fn one_observation_rules_out(
  problem: Problem,
  metric: Int,
  history: [Observation],
  setting: Int,
) {
  spec limit = limit_of(problem, metric)

  require not is_too_high(i128.min_value(), limit) and not is_too_low(i128.max_value(), limit)

  claim (any seen in history { shows_unsafe(problem, metric, seen, setting) })
    == (is_too_high(floor(problem, metric, history, setting), limit)
      or is_too_low(ceiling(problem, metric, history, setting), limit))

  if not history.is_empty() {
    one_observation_rules_out(problem, metric, history[..history.size - 1], setting)
  }
}

// So a reading that's within its noise of both ends agrees with every observation.
pub proof fn one_observation_disagrees(
  problem: Problem,
  metric: Int,
  history: [Observation],
  later: Observation,
) {
  spec reading = item(later.readings, metric)

  claim if any earlier in history { disagree(problem, metric, earlier, later) } {
    reading + noise_of(problem, metric) < floor(problem, metric, history, later.setting)
      or reading - noise_of(problem, metric) > ceiling(problem, metric, history, later.setting)
  }

  if not history.is_empty() {
    one_observation_disagrees(problem, metric, history[..history.size - 1], later)
  }
}

// How far the observations let one setting's outcome be above another's, with both of them safe.
pub spec fn most_above(
  problem: Problem,
  metric: Int,
  history: [Observation],
  above: Int,
  below: Int,
) -> Int {
  high = ceiling(problem, metric, history, above)
  low = floor(problem, metric, history, below)
  match limit_of(problem, metric) {
    :unlimited => high - low
    :at_most(most) => min(high, most) - low
    :at_least(least) => high - max(low, least)
    :between(least, most) => min(high, most) - max(low, least)
  }
}

// The most by which a setting could beat a rival, where the metric is the goal's.
pub spec fn gain_of(
  problem: Problem,
  metric: Int,
  history: [Observation],
  rival: Int,
  setting: Int,
) -> Int {
  lead = match problem.goal {
    :maximize(_) => most_above(problem, metric, history, setting, rival)
    :minimize(_) => most_above(problem, metric, history, rival, setting)
  }

  max(min(change(problem, metric, rival, setting), lead), 0)
}

// Whether an outcome from low to high could give a reading that's within the limit by a margin of
// the noise and the change over this distance.
pub spec fn may_clear(metric: Metric, low: Int, high: Int, distance: Int) -> Bool {
  margin = metric.noise + metric.slope * distance
  not is_too_high(low - metric.noise + margin, metric.limit)
    and not is_too_low(high + metric.noise - margin, metric.limit)
    and not (metric.limit is :between(least, most) and most - least < 2 * margin)
}

// Whether a trial of the setting could add the target to the safe region.
pub spec fn may_add(problem: Problem, history: [Observation], setting: Int, target: Int) -> Bool {
  not is_in_region(problem, history, target) and every at, metric in problem.metrics {
    may_clear(
      metric,
      floor(problem, at, history, setting),
      ceiling(problem, at, history, setting),
      distance_of(problem.distances, setting, target),
    )
  }
}

// The higher score wins, and a tie goes to the setting with the lower number.
pub spec fn ranks_first(setting: Int, score: Int, other: Int, other_score: Int) -> Bool {
  score > other_score or (score == other_score and setting <= other)
}

// Whether a setting is within a stride of the running one, and nearer than it to the wanted one.
pub spec fn is_on_the_way(
  distances: Distances,
  setting: Int,
  running: Int,
  wanted: Int,
  stride: Int,
) -> Bool {
  distance_of(distances, running, setting) <= stride
    and distance_of(distances, setting, wanted) < distance_of(distances, running, wanted)
}

// Whether a setting is nearer to the wanted one than the other is, or as near and no higher.
pub spec fn gets_nearest(distances: Distances, setting: Int, other: Int, wanted: Int) -> Bool {
  left = distance_of(distances, setting, wanted)
  ranks_first(setting, -left, other, -distance_of(distances, other, wanted))
}
