#!/bin/sh
# Adds the package to a new program, to check what that program is told and what it can prove.
set -eu

package=$PWD
program=$(mktemp -d)
trap 'rm -rf "$program"' EXIT
cd "$program"
stet new . tool empty
rm -f src/main.tests

# The one loop is best_peak's walk. It takes claims to show that it ends, as the proof below does.
stet add "$package" local/usage > added.txt 2>&1 || { cat added.txt; exit 1; }
cat added.txt
grep -q 'has 1 loop that may not terminate' added.txt
if grep -q 'unproved guard' added.txt; then exit 1; fi

cat > src/main.stet <<'END'
import local/usage { Count, Profile }

fn best_peak(one: [Int], other: [Int], rounds: Count) -> Int {
  claim never panics except ["deep recursion"]
  claim terminates

  Profile.of(one).or(Profile.of(other)).repeated(rounds).best_peak()
}

fn main() { Console.print("{best_peak([2], [10, -9], 1000)}") }
END

stet prove --thorough
test "$(stet run src/main.stet)" = 1005

# It can prove the same of a pool. A negative count, or fewer than one worker, panics.
cat > src/main.stet <<'END'
import local/usage { Count, Entry, Profile, Queue, Workers }

fn is_safe(job: [Int], count: Count, workers: Workers) -> Bool {
  claim never panics
  claim terminates

  Queue.of([Entry { job: Profile.of(job), count }]).is_safe(workers, 10)
}

fn main() {
  [count, workers] = Env.args().filter_map(arg => arg.to_int()) else panic("give two numbers")
  Console.print("{is_safe([5, -5], count, workers)}")
}
END

stet prove --thorough
stet build --dev -o pool
test "$(./pool 3 2) $(./pool 3 3) $(./pool 0 1)" = "true false true"
for arguments in "-1 1" "1 0"; do
  if ./pool $arguments 2> panic.txt; then exit 1; fi
  cat panic.txt
  grep -q "doesn't meet its type's .where. clause" panic.txt
done

# It can prove the same with an urgent task. A position that isn't in the list panics, even if the
# work is too large.
cat > src/main.stet <<'END'
import local/usage { SideBySide, Task }

fn last_goes_first(tasks: [Task]) -> SideBySide {
  claim never panics
  claim terminates

  if tasks.is_empty() { return SideBySide.of(tasks) }
  SideBySide.with_urgent(tasks, urgent: tasks.size - 1)
}

fn main() {
  [amount, urgent] = Env.args().filter_map(arg => arg.to_int()) else panic("give two numbers")
  tasks = [Task.of([1, -1]), Task.of([]), Task.of([amount, -amount])]
  plan = SideBySide.with_urgent(tasks, urgent)
  Console.print("{plan.turns[0].task} {last_goes_first(tasks).turns[0].task}")
}
END

stet prove --thorough
stet build --dev -o urgent
test "$(./urgent 5 0), $(./urgent 5 1), $(./urgent 1 2)" = "0 2, 2 2, 2 2"
for arguments in "5 3" "5 -1" "9223372036854775807 3"; do
  if ./urgent $arguments 2> panic.txt; then exit 1; fi
  cat panic.txt
  grep -q "doesn't meet the function's .require. clause" panic.txt
done
