// One thing that's measured, and what a reading of it says about the settings nearby.
//
// The arithmetic is exact. It's done in i128, which holds every result for any Ints.

// Something that's measured in every trial, such as latency.
pub data Metric {
  name: Text,
  // The most that a reading can differ from the true outcome.
  noise: Int,
  // The most that the true outcome can change over one unit of distance.
  slope: Int,
  // This has no default, since a limit that was forgotten would make every setting look safe.
  limit: Limit,
}

// The true outcomes that are safe. One that's exactly at a limit is safe.
pub type Limit = unlimited | at_most(Int) | at_least(Int) | between(low: Int, high: Int)

// The numbers from low to high, including both.
pub data Interval { low: i128, high: i128 }

// This is wider than what any reading leaves possible.
pub const unknown = Interval { low: i128.min_value(), high: i128.max_value() }

internal fn Interval.overlap(self, other: Interval) -> Interval {
  Interval { low: max(@low, other.low), high: min(@high, other.high) }
}

// What the true outcome can be at some distance from where a reading was taken.
internal fn Metric.outcomes(self, reading: Int, distance: Int) -> Interval {
  doubt = @noise + @max_change(distance)
  Interval { low: reading - doubt, high: reading + doubt }
}

internal fn Metric.max_change(self, distance: Int) -> i128 { i128(@slope) * distance }

// Whether two readings differ by more than their noise and the distance between them can explain.
internal fn Metric.is_too_steep(self, a: Int, b: Int, distance: Int) -> Bool {
  (i128(a) - b).abs() > 2 * i128(@noise) + @max_change(distance)
}

// Whether a setting with these possible outcomes could give a reading that shows a setting at this
// distance to be within the limit. At best the noise leans to the safe side, and cancels the
// allowance that's made for it.
internal fn Metric.could_vouch(self, outcomes: Interval, distance: Int) -> Bool {
  change = @max_change(distance)
  match @limit {
    :unlimited => true
    :at_most(high) => outcomes.low <= high - change
    :at_least(low) => outcomes.high >= low + change
    :between(low, high) => {
      has_room = low + change + @noise <= high - change - @noise
      has_room and outcomes.low <= high - change and outcomes.high >= low + change
    }
  }
}

internal fn Limit.allows_all(self, outcomes: Interval) -> Bool {
  match self {
    :unlimited => true
    :at_most(high) => outcomes.high <= high
    :at_least(low) => outcomes.low >= low
    :between(low, high) => outcomes.low >= low and outcomes.high <= high
  }
}

internal fn Limit.allows_some(self, outcomes: Interval) -> Bool {
  match self {
    :unlimited => true
    :at_most(high) => outcomes.low <= high
    :at_least(low) => outcomes.high >= low
    :between(low, high) => outcomes.high >= low and outcomes.low <= high
  }
}

// Those of the outcomes that are safe.
internal fn Limit.narrow(self, outcomes: Interval) -> Interval {
  outcomes.overlap(match self {
    :unlimited => unknown
    :at_most(high) => Interval { ..unknown, high }
    :at_least(low) => Interval { ..unknown, low }
    :between(low, high) => Interval { low, high }
  })
}
