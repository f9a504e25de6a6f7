// The types of the explorer's answers. Callers may match on all of their fields and cases, so they
// gain none.

part of cautious

// What to do next.
pub type Step =
  | trial(Proposal)
  // No trial is left that could improve on the recommendation or enlarge the safe region, or none
  // that the cutoffs allow.
  | finished(Recommendation)
  // The problem isn't true of this system, so nothing more can be vouched for.
  | stopped(Contradiction)

// What to do next, given a stride.
pub type Move =
  // The wanted trial, which is within the stride, unless nothing is running yet.
  | trial(Proposal)
  | stepping_stone(SteppingStone)
  // The wanted trial, which is beyond the stride, with no stepping stone on the way.
  | jump(Proposal)
  | finished(Recommendation)
  | stopped(Contradiction)

// A setting that's safe to try, on the way to a trial that's beyond the stride.
pub data SteppingStone { setting: Int, evidence: Evidence, heading_for: Proposal }

// A setting that's safe to try.
pub data Proposal { setting: Int, purpose: Purpose, evidence: Evidence }

pub type Purpose =
  // The setting may be better than the recommendation, or there's no recommendation yet.
  | improve
  // It can't be better, or not by more than the margin, but its readings may vouch for the target,
  // which isn't known to be safe.
  | expand(target: Int)

// Why a setting is safe.
pub type Evidence = declared | vouched_by(Observation)

// The setting to use, which has been tried.
pub data Recommendation {
  setting: Int,
  evidence: Evidence,
  // Where the true outcome of the goal's metric lies.
  outcome: Interval,
}

// What could still be gained, and what stands in the way.
pub data Outlook {
  // The largest gain of a setting in the safe region.
  in_region: Gain,
  // The largest gain of any setting, unless an observation puts it wholly beyond a limit.
  anywhere: Gain,
  observations: Int,
  // What's left of the budget, if there is one.
  trials_left: Int?,
  state: State,
}

// The first of these that applies. Each proposal is safe to try, even after the finish.
pub type State =
  // This trial is proposed.
  | exploring(Proposal)
  // It would be, with no budget.
  | out_of_budget(Proposal)
  // It would be, with no budget and no margin.
  | good_enough(Proposal)
  // It would be, with neither, and with no cap on trials per setting.
  | needs_retry(Proposal)
  | nothing_left

// The most by which a setting could beat the recommendation, in the goal's units.
pub data Gain {
  amount: i128,
  // The lowest setting that has this gain, or none if the amount is 0.
  setting: Int?,
}

// Why an observation was refused.
pub type BadObservation =
  | unknown_setting(setting: Int)
  | wrong_reading_count(expected: Int, given: Int)

pub BadObservation is Shown {
  fn text(self) -> Text {
    match self {
      :unknown_setting(setting) => "there's no setting {setting}"
      :wrong_reading_count(expected, given) =>
        "expected a reading for each metric, which is {expected}, but was given {given}"
    }
  }
}
