#!/bin/sh
# Adds the package to a new program, to check what that program is told and what it can prove.
set -eu

package=$PWD
program=$(mktemp -d)
trap 'rm -rf "$program"' EXIT
cd "$program"
stet new . tool empty
rm -f src/main.tests

# The one loop is best_peak's walk. It takes claims to show that it ends, as the proof below does.
stet add "$package" local/usage > added.txt 2>&1 || { cat added.txt; exit 1; }
cat added.txt
grep -q 'has 1 loop that may not terminate' added.txt
if grep -q 'unproved guard' added.txt; then exit 1; fi

cat > src/main.stet <<'END'
import local/usage { Count, Profile }

fn best_peak(one: [Int], other: [Int], rounds: Count) -> Int {
  claim never panics except ["deep recursion"]
  claim terminates

  Profile.of(one).or(Profile.of(other)).repeated(rounds).best_peak()
}

fn main() { Console.print("{best_peak([2], [10, -9], 1000)}") }
END

stet prove --thorough
test "$(stet run src/main.stet)" = 1005
