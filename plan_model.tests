// Compares plans with models that try every interleaving, and every place for an urgent task.

import random
import ./usage { SideBySide, Task }

fn random_scripts(seed: u64) -> List<List<Int>> {
  var rng = random.new(seed), scripts = List<List<Int>>()
  reach = 1 + rng.below(20)
  for _ in 0..2 + rng.below(3) {
    scripts.push(List.filled_by(rng.below(9), _ => rng.below(2 * reach + 1) - reach))
  }

  scripts
}

// Every task of three steps from -2 to 2.
fn small_scripts() -> List<List<Int>> {
  List.filled_by(125, n => [n % 5 - 2, n / 5 % 5 - 2, n / 25 - 2])
}

// Random tasks, at the largest scale that fits.
fn largest_scripts(seed: u64) -> List<List<Int>> {
  var rng = random.new(seed), scripts: List<List<Int>> = [[1, -1]]
  for _ in 0..2 {
    scripts.push(List.filled_by(rng.below(9), _ => rng.below(19) - 9))
  }

  factor = Int.max_value() / scripts.sum(script => model_span(script))
  scripts.map(script => script.map(change => change * factor))
}

fn model_span(script: [Int]) -> Int {
  levels = List.filled_by(script.size + 1, done => script[..done].sum()).sorted()
  levels[script.size] - levels[0]
}

test "the peaks are the extremes over every interleaving" (seed: u64) {
  expect_usual_plan(random_scripts(seed))
}

test "every pair of small tasks is interleaved exactly, ties included" {
  for a in small_scripts() {
    for b in small_scripts() { expect_usual_plan([a, b]) }
  }
}

test "tasks are interleaved exactly at the largest scale that fits" (seed: u64) {
  expect_usual_plan(largest_scripts(seed))
}

test "an urgent task takes the earliest place that keeps the best peak" (seed: u64) {
  expect_urgent_plans(random_scripts(seed))
}

test "either of any two small tasks takes its earliest place, ties included" {
  for a in small_scripts() {
    for b in small_scripts() { expect_urgent_plans([a, b]) }
  }
}

test "an urgent task takes its earliest place at the largest scale that fits" (seed: u64) {
  expect_urgent_plans(largest_scripts(seed))
}

// With no urgent task, the hills run in the order that the rule gives, and have the best peak.
fn expect_usual_plan(scripts: [List<Int>]) {
  tasks = scripts.map(script => Task.of(script))
  plan = SideBySide.of(tasks)
  expect owners_of(plan) == owners_by_rule(tasks).flat_map(hill => hill)

  var known = Map<List<Int>, Peaks>()
  expect_best(scripts, plan, search(scripts, List.filled(scripts.size, 0), 0, edit known))
}

// Whichever task is urgent, it takes the earliest place that has the best peak.
fn expect_urgent_plans(scripts: [List<Int>]) {
  tasks = scripts.map(script => Task.of(script))
  usual = owners_of(SideBySide.of(tasks))
  var known = Map<List<Int>, Peaks>()
  peaks = search(scripts, List.filled(scripts.size, 0), 0, edit known)
  for urgent, script in scripts {
    hurried = SideBySide.with_urgent(tasks, urgent)
    expect_best(scripts, hurried, peaks)

    // It has to go first if any way of running the others after it has the best peak.
    var done = List.filled(scripts.size, 0)
    done[urgent] = script.size
    fits_first = (every steps in 0..=script.size { script[..steps].sum() <= peaks.best })
      and search(scripts, done, script.sum(), edit known).best <= peaks.best
    placings = owners_at_each_place(tasks, urgent)
    if fits_first { expect owners_of(hurried) == placings[0] }

    earliest = placings.first_where(owners => peak_with(scripts, owners) == peaks.best)
    expect owners_of(hurried) == (earliest else usual)
    expect steps_waited(owners_of(hurried), urgent) <= steps_waited(usual, urgent)
  }
}

fn peak_with(scripts: [List<Int>], owners: [Size]) -> Int {
  var done = List.filled(scripts.size, 0), level = 0, peak = 0
  for owner in owners {
    level += scripts[owner][done[owner]]
    done[owner] += 1
    peak = max(peak, level)
  }

  peak
}

// How many of the others' steps run before a task ends.
fn steps_waited(owners: [Size], task: Size) -> Int {
  end = owners.find_last_where(owner => owner == task) else return 0
  owners[..end].count(owner => owner != task)
}

// The task that takes each step.
fn owners_of(plan: SideBySide) -> List<Size> {
  plan.turns.flat_map(turn => List.filled(turn.to - turn.from, turn.task))
}

fn expect_best(scripts: [List<Int>], plan: SideBySide, peaks: Peaks) {
  expect plan.profile.best_peak() == peaks.best and plan.profile.worst_peak() == peaks.worst

  var done = List.filled(scripts.size, 0), level = 0, peak = 0
  for at, turn in plan.turns {
    expect at == 0 or plan.turns[at - 1].task != turn.task
    for step in turn.from..turn.to {
      expect step == done[turn.task]
      done[turn.task] += 1
      level += scripts[turn.task][step]
      peak = max(peak, level)
    }
  }

  expect done == scripts.map(script => Int(script.size))
  expect peak == peaks.best and level == plan.profile.min_net() and level == plan.profile.max_net()
}

data Peaks { best: Int, worst: Int }

// The model, which tries every task's next step from every point that can be reached.
fn search(
  scripts: [List<Int>],
  done: [Int],
  level: Int,
  edit known: Map<List<Int>, Peaks>,
) -> Peaks {
  if known.get(done) is some(peaks) { return peaks }
  var ways = List<Peaks>()
  for at, script in scripts {
    change = script.get(done[at]) else continue
    var next = copy done
    next[at] += 1
    ways.push(search(scripts, next, level + change, edit known))
  }

  peaks = Peaks {
    best: max(level, ways.map(way => way.best).min() else level),
    worst: max(level, ways.map(way => way.worst).max() else level),
  }

  known[done] = peaks
  peaks
}

// The model of the order in NOTES.md, which gives the task that takes each step of each hill.
fn owners_by_rule(tasks: [Task]) -> List<List<Size>> {
  var waiting = tasks.map(task => task.hills), owners = List<List<Size>>()
  loop {
    var candidates = List<(Int, Int, Size)>()
    for at, hills in waiting {
      hill = hills.first() else continue
      candidates.push(if hill.net < 0 { (0, hill.peak, at) } else { (1, hill.net - hill.peak, at) })
    }

    (_, _, owner) = candidates.min() else return owners
    owners.push(List.filled(waiting[owner].remove(0).step_count, owner))
  }
}

// The model of an urgent task before, between and after the others' hills, from first to last. They
// run as if it weren't in the list.
fn owners_at_each_place(tasks: [Task], urgent: Size) -> List<List<Size>> {
  others = owners_by_rule(tasks[..urgent] + tasks[urgent + 1..])
    .map(hill => hill.map(owner => Size(if owner < urgent { owner } else { owner + 1 })))
  List.filled_by(others.size + 1, place => {
    others[..place].flat_map(hill => hill)
      + List.filled(tasks[urgent].step_count, urgent)
      + others[place..].flat_map(hill => hill)
  })
}
