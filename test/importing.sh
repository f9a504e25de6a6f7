#!/bin/sh
# Adds the package to a new program, as README.md says to. That program's release proves again the
# claims that it relies on, and takes less for granted than the package's own proof does.
set -e

package=$PWD
scratch=$(mktemp -d)
trap 'rm -rf "$scratch"' EXIT
stet new "$scratch/program" tool empty
cd "$scratch/program"
stet add "$package" local/cautious

# README.md's example can be released, and prints what it says.
awk '/^```/ { inside = /stet/; next } inside' "$package/README.md" > src/main.stet
stet release
test "$(out/main)" = "use 30"

# So can the demos that it points to.
copy_demo() { sed 's#^import cautious#import local/cautious#' "$package/demo/$1.stet" > src/main.stet; }

copy_demo cutoffs
stet release
test "$(out/main)" = "at most 41 to gain
you could still try 30"

# To save time, this one is only run. The next program's release covers asking with a stride.
copy_demo strides
test "$(stet run)" = "try 0
try 10 on the way to 20
try 20
try 30
use 30"

# So can a program that makes every call, on any problem, and rests its own proofs on ours.
cat > src/main.stet <<'END'
must only panic explicitly
must terminate

import local/cautious {
  BadProblem, Cutoffs, Explorer, Metric, Problem, Proposal, Recommendation, Step,
}

pub proof fn proposals_are_called_safe(explorer: Explorer) {
  claim if explorer.next() returns step and step is :trial(proposal) {
    explorer.safe_settings().has(proposal.setting) and explorer.contradiction() is none
  }
}

// These use the explorer's public fields, and the terms that it offers for such proofs.
pub proof fn answers_fit_the_terms(explorer: Explorer) {
  claim explorer.problem.is_sensible() and explorer.cutoffs.are_sensible()
  claim explorer.problem.goal.names(explorer.problem.metrics[explorer.goal_metric])
  claim if explorer.next() returns step {
    match step {
      :trial(proposal) => is_chosen(explorer, proposal, explorer.recommendation())
      :finished(best) => explorer.justifies(best)
        and explorer.has_no_improvement(best.setting)
        and explorer.has_no_expansion()
      :stopped(reason) => reason.is_real(explorer.problem, explorer.observations())
        and reason.is_first(explorer.problem, explorer.observations())
    }
  }
}

spec fn is_chosen(explorer: Explorer, proposal: Proposal, best: Recommendation?) -> Bool {
  explorer.permits(proposal)
    and explorer.is_useful(proposal, best)
    and explorer.goes_first(proposal, best)
}

pub proof fn terms_can_be_unfolded(explorer: Explorer, trial: Proposal, best: Recommendation) {
  require is_chosen(explorer, trial, best)

  claim explorer.supports(trial.evidence, trial.setting) and explorer.is_known_safe(trial.setting)
  claim explorer.may_try(trial.setting) and not explorer.is_out_of_budget()
  claim match trial.purpose {
    :improve => explorer.may_beat(trial.setting, best.setting)
      and explorer.leads_improvements(trial.setting, best.setting)
    :expand(_) => explorer.leads_expansions(trial.setting)
  }

  claim explorer.outranks(trial.setting, best.setting)
    or explorer.best_score(trial.setting) <= explorer.best_score(best.setting)
  claim if explorer.justifies(best) and explorer.problem.goal is :maximize(_) {
    explorer.worst_score(best.setting) == best.outcome.low
  }
}

pub proof fn moves_fit_the_terms(explorer: Explorer, stride: Int) {
  claim if explorer.next_within(stride) returns move {
    explorer.suits_stride(move, stride) and explorer.next() == move.without_stride()
  }
}

pub fn report(take problem: Problem, setting: Int, readings: [Int]) -> Text {
  claim never panics

  var explorer = Explorer.new(problem) catch reason { return "{reason}" }
  explorer.observe(setting, readings) catch reason { return "{reason}" }
  if explorer.contradiction() is some(reason) { return "{reason}" }
  if explorer.recommendation() is none or explorer.evidence(0) is none { return "nothing" }
  if explorer.next() is :finished(_) { return "finished" }
  "{explorer.safe_settings()} after {explorer.observations()}"
}

pub fn look_ahead(take problem: Problem, cutoffs: Cutoffs, readings: [Int]) -> Text {
  claim never panics

  var explorer = Explorer.with_cutoffs(problem, cutoffs) catch reason { return "{reason}" }
  explorer.observe(0, readings) catch reason { return "{reason}" }
  outlook = explorer.outlook() else return "nothing"
  "{outlook.anywhere.amount} to gain"
}

pub fn is_jump(explorer: Explorer, stride: Int) -> Bool {
  claim never panics

  move = explorer.next_within(stride) catch :below_one(_) { return false }
  move is :jump(_)
}

// These three stop building if a type that they match on gains a case or a field.
pub fn is_expansion(step: Step) -> Bool {
  match step {
    :trial(Proposal { setting: _, purpose, evidence: _ }) => match purpose {
      :expand(_) => true
      :improve => false
    }
    :finished(_) | :stopped(_) => false
  }
}

pub fn is_about_a_metric(reason: BadProblem) -> Bool {
  match reason {
    :negative_bound(_) | :empty_limit(_) | :repeated_metric(_) | :unknown_goal(_) => true
    :bad_distances(_) | :no_safe_setting | :unknown_safe_setting(_) | :no_trials_allowed => false
  }
}

pub fn retries(problem: Problem) -> Bool {
  Problem { distances: _, known_safe: _, metrics: _, goal: _, trials_per_setting } = problem
  trials_per_setting > 1
}

fn main() {
  problem = Problem {
    distances: :matrix([[0, 1], [1, 0]]),
    known_safe: [0],
    metrics: [Metric { name: "heat", noise: 1, slope: 10, limit: :at_most(100) }],
    goal: :maximize("heat"),
  }

  ahead = look_ahead(copy problem, Cutoffs { margin: 5 }, [50])
  Console.print("{report(problem, 0, [50])}, {ahead}")
}
END
stet release
test "$(out/main)" = "[0, 1] after [setting 0 read [50]], 10 to gain"

# A helper that trusts its arguments can't be called.
cat > src/main.stet <<'END'
import local/cautious { Distances }

fn main() { Console.print("{Distances.matrix([[0]]).between(0, Env.args().size + 1)}") }
END
stet run 2>&1 | grep 'error: not-public'

# The only functions on offer are the explorer's, which check their own arguments.
offered=$(stet doc local/cautious | grep -E '^\| (pub|export) fn ')
echo "$offered"
test -z "$(echo "$offered" | sed '/^| export fn Explorer\./ { /require/!d; }')"
