#!/bin/sh
# Adds the package to a new program, as README.md says to. That program's release proves again the
# claims that it relies on, and takes less for granted than the package's own proof does.
set -e

package=$PWD
scratch=$(mktemp -d)
trap 'rm -rf "$scratch"' EXIT
stet new "$scratch/program" tool empty
cd "$scratch/program"
stet add "$package" local/cautious

# README.md's example can be released, and prints what it says.
sed -n '/^```stet$/,/^```$/ { /^```/d; p; }' "$package/README.md" > src/main.stet
stet release
test "$(out/main)" = "use 30"

# So can a program that makes every call, on any problem, and rests its own proofs on ours.
cat > src/main.stet <<'END'
must only panic explicitly
must terminate

import local/cautious { Explorer, Metric, Problem }

pub proof fn proposals_are_called_safe(explorer: Explorer) {
  claim if explorer.next() returns step and step is :trial(proposal) {
    explorer.safe_settings().has(proposal.setting) and explorer.contradiction() is none
  }
}

pub fn report(take problem: Problem, setting: Int, readings: [Int]) -> Text {
  claim never panics

  var explorer = Explorer.new(problem) catch reason { return "{reason}" }
  explorer.observe(setting, readings) catch reason { return "{reason}" }
  if explorer.contradiction() is some(reason) { return "{reason}" }
  if explorer.recommendation() is none or explorer.evidence(0) is none { return "nothing" }
  if explorer.next() is :finished(_) { return "finished" }
  "{explorer.safe_settings()} after {explorer.observations()}"
}

fn main() {
  problem = Problem {
    distances: :matrix([[0, 1], [1, 0]]),
    known_safe: [0],
    metrics: [Metric { name: "heat", noise: 1, slope: 10, limit: :at_most(100) }],
    goal: :maximize("heat"),
  }

  Console.print(report(problem, 0, [50]))
}
END
stet release
test "$(out/main)" = "[0, 1] after [setting 0 read [50]]"

# A helper that trusts its arguments can't be called.
cat > src/main.stet <<'END'
import local/cautious { Distances }

fn main() { Console.print("{Distances.matrix([[0]]).between(0, Env.args().size + 1)}") }
END
stet run 2>&1 | grep 'error: not-public'

# The only functions on offer are the explorer's, which check their own arguments.
offered=$(stet doc local/cautious | grep -E '^\| (pub|export) fn ')
echo "$offered"
test -z "$(echo "$offered" | sed '/^| export fn Explorer\./ { /require/!d; }')"
