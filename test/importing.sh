#!/bin/sh
# Adds the package to a new program, as README.md says to. That program's release proves again the
# claims that it relies on, and takes less for granted than the package's own proof does.
set -e

package=$PWD
scratch=$(mktemp -d)
trap 'rm -rf "$scratch"' EXIT
stet new "$scratch/program" tool empty
cd "$scratch/program"
stet add "$package" local/cautious

# README.md's example can be released, and prints what it says.
sed -n '/^```stet$/,/^```$/ { /^```/d; p; }' "$package/README.md" > src/main.stet
stet release
test "$(out/main)" = "use 30"
