// When to finish before every useful trial has been made.
//
// These are given beside a Problem, and have a failure of their own. Callers may match on all of
// Problem's fields or BadProblem's cases, so adding one there would stop their programs building.

// When to finish early. Either can be left out.
pub data Cutoffs {
  // A trial is proposed only if its setting, or an expansion's target, could beat the
  // recommendation by more than this, in the goal's units.
  margin: i128? = none,
  // It's finished once there are this many observations, whether or not they were proposed.
  budget: Int? = none,
}

// What holds a trial back. An outlook lifts one more of these at a time, to see which is in the
// way.
pub table Rules | has_budget: Bool | has_margin: Bool | has_cap: Bool {
  as_stated     | true             | true             | true
  no_budget     | false            | true             | true
  no_cutoffs    | false            | false            | true
  no_cap_either | false            | false            | false
}

// Why some cutoffs were refused.
pub type BadCutoffs = negative_margin(margin: i128) | budget_below_one(budget: Int)

pub BadCutoffs is Shown {
  fn text(self) -> Text {
    match self {
      :negative_margin(margin) => "the margin can't be negative, but is {margin}"
      :budget_below_one(budget) => "the budget has to be at least 1 trial, but is {budget}"
    }
  }
}

internal fn Cutoffs.validate(self) fails BadCutoffs {
  claim succeeds == @are_sensible()

  if @margin is some(margin) and margin < 0 { fail :negative_margin(margin) }
  if @budget is some(budget) and budget < 1 { fail :budget_below_one(budget) }
}

pub spec fn Cutoffs.are_sensible(self) -> Bool { (@margin else 0) >= 0 and (@budget else 1) >= 1 }
