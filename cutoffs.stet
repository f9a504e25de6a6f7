// When to finish before every useful trial has been made.
//
// These are given beside a Problem, and have a failure of their own. Callers may match on all of
// Problem's fields or BadProblem's cases, so adding one there would stop their programs building.

pub data Cutoffs {
  // It's finished once there are this many observations, whether or not they were proposed.
  budget: Int? = none,
}

// Why some cutoffs were refused.
pub type BadCutoffs = budget_below_one(budget: Int)

pub BadCutoffs is Shown {
  fn text(self) -> Text {
    match self {
      :budget_below_one(budget) => "the budget has to be at least 1 trial, but is {budget}"
    }
  }
}

internal fn Cutoffs.validate(self) fails BadCutoffs {
  claim succeeds == @are_sensible()

  if @budget is some(budget) and budget < 1 { fail :budget_below_one(budget) }
}

pub spec fn Cutoffs.are_sensible(self) -> Bool {
  if @budget is some(budget) { budget >= 1 } else { true }
}
