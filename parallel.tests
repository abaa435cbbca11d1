import random

test "tasks pause at their valleys to let each other past" {
  plan = SideBySide.of([Task.of([10, -9, 6, -3]), Task.of([8, -6, 2])])
  expect plan.profile.best_peak() == 10 and plan.profile.worst_peak() == 18
  expect plan.turns == [
    Turn { task: 0, from: 0, to: 2 },
    Turn { task: 1, from: 0, to: 2 },
    Turn { task: 0, from: 2, to: 4 },
    Turn { task: 1, from: 2, to: 3 },
  ]

  // That one interleaving fits doesn't make the work safe.
  expect plan.profile.is_safe(18) and not plan.profile.is_safe(17)
}

test "tasks that tie run in the order that they're listed" {
  plan = SideBySide.of(List.filled(3, Task.of([4, -4])))
  expect plan.turns.map(turn => turn.task) == [0, 1, 2]
}

fn order_of(scripts: [List<Int>]) -> List<Size> {
  SideBySide.of(scripts.map(script => Task.of(script))).turns.map(turn => turn.task)
}

test "it isn't a tie just because either order has the same peak" {
  // The longer descent goes first.
  expect order_of([[1, -1], [5, -5]]) == [1, 0] and order_of([[5, -5], [1, -1]]) == [0, 1]

  // Of two that end below their start, the smaller climb does.
  expect order_of([[2, -9], [1, -2], [20]]) == [1, 0, 2]
  expect order_of([[1, -2], [2, -9], [20]]) == [0, 1, 2]

  // One that ends below its start goes before one that doesn't.
  expect order_of([[0], [-1]]) == [1, 0] and order_of([[-1], [0]]) == [0, 1]
}

test "hills tie on their climb or their descent, whatever they leave in use" {
  expect order_of([[3, -4], [3, -9]]) == [0, 1] and order_of([[3, -9], [3, -4]]) == [0, 1]
  expect order_of([[2, -2], [7, -2]]) == [0, 1] and order_of([[7, -2], [2, -2]]) == [0, 1]
}

test "a tie is settled for each hill, and not in favor of the task that's running" {
  expect order_of([[3, -2], [9, -8, 4, -2]]) == [1, 0, 1]
}

test "ties keep their order in a long list" {
  scripts: List<List<Int>> = List.filled_by(5000, at => [10 + at % 7, -(at % 3)])
  positions = List.filled_by(scripts.size, at => Size(at))
  expect order_of(scripts)
    == [2, 1, 0].flat_map(descent => positions.filter(at => at % 3 == descent))
}

test "tasks with no steps get no turns" {
  plan = SideBySide.of(List.filled(each(0, 2), Task.of([])))
  expect plan.turns.is_empty() and plan.profile.best_peak() == 0 and plan.profile.worst_peak() == 0
}

test "hugely repeated tasks are interleaved without being written out" {
  rounds = 1_000_000_000_000
  plan = SideBySide.of([Task.of([5, -4]).repeated(rounds), Task.of([2, -3]).repeated(rounds)])
  expect plan.profile.best_peak() == 4 and plan.profile.worst_peak() == rounds + 6
  expect plan.turns
    == [Turn { task: 1, from: 0, to: 2 * rounds }, Turn { task: 0, from: 0, to: 2 * rounds }]
}

test "tasks that run side by side combine like any other work" {
  pair = SideBySide.of([Task.of([5, -4]), Task.of([3, -3])]).profile
  work = Profile.of([10]).then(pair.repeated(100))
  expect work.best_peak() == 114 and work.worst_peak() == 117 and work.max_net() == 110
}

test "tasks side by side can be both the best and the worst alternative" {
  pair = SideBySide.of([Task.of([5, -5]), Task.of([4, -4])]).profile
  work = Profile.of([7, -7]).or(pair)
  expect work.best_peak() == 5 and work.worst_peak() == 9
}

test "tasks are refused if their worst peak doesn't fit, even though their best would" {
  huge = Task.of([Int.max_value(), -Int.max_value()])
  expect SideBySide.of([huge]).profile.best_peak() == Int.max_value()
  expect SideBySide.of([huge, Task.of([1, -1])]) fails :amount
}

test "tasks are refused if their valleys together are too deep" {
  deep = Task.of([1 - Int.max_value(), Int.max_value() - 1])
  expect SideBySide.of([deep, Task.of([-1, 1])]).profile.worst_peak() == 0
  expect SideBySide.of([deep, Task.of([-2, 2])]) fails :amount
}

test "a program can store the call, and give it just the tasks" {
  interleave = SideBySide.of
  expect interleave([Task.of([1, -1])]).turns == [Turn { task: 0, from: 0, to: 2 }]
}

fn plan_of(scripts: [List<Int>], urgent: Int) -> SideBySide {
  SideBySide.with_urgent(scripts.map(script => Task.of(script)), urgent)
}

fn SideBySide.turns_text(self) -> Text {
  @turns.map(turn => "{turn.task}: {turn.from}..{turn.to}").join(", ")
}

fn SideBySide.has_totals(self, best: Int, worst: Int, net: Int) -> Bool {
  (@profile.best_peak(), @profile.worst_peak(), @profile.min_net(), @profile.max_net())
    == (best, worst, net, net)
}

test "an urgent task goes first, where it would have gone last" {
  scripts: List<List<Int>> = [[500, -500], [300, -300], [20, -20]]
  plan = plan_of(scripts, urgent: 2)
  expect plan.turns_text() == "2: 0..2, 0: 0..2, 1: 0..2"
  expect plan.has_totals(best: 500, worst: 820, net: 0)
  expect order_of(scripts) == [0, 1, 2]
}

test "an urgent task runs all of its hills in one turn" {
  plan = plan_of([[6, -6], [9, -9, 4, -4]], urgent: 1)
  expect plan.turns_text() == "1: 0..4, 0: 0..2"
  expect plan.has_totals(best: 9, worst: 15, net: 0)
}

test "turns that only the urgent task kept apart are joined" {
  plan = plan_of([[8, -8], [10, -9, 6]], urgent: 0)
  expect plan.turns_text() == "0: 0..2, 1: 0..3"
  expect plan.has_totals(best: 10, worst: 18, net: 7)
}

test "the other tasks still interleave after an urgent one" {
  plan = plan_of([[8, -6], [10, -9, 6], [3, -3]], urgent: 2)
  expect plan.turns_text() == "2: 0..2, 1: 0..2, 0: 0..2, 1: 2..3"
  expect plan.has_totals(best: 10, worst: 21, net: 9)
}

test "an urgent task may leave something in use" {
  plan = plan_of([[2, -2], [4], [3]], urgent: 2)
  expect plan.turns_text() == "2: 0..1, 0: 0..2, 1: 0..1"
  expect plan.has_totals(best: 7, worst: 9, net: 7)
}

test "a hugely repeated urgent task isn't written out" {
  ticks = Task.of([1, -1]).repeated(1_000_000_000_000_000_000)
  plan = SideBySide.with_urgent([Task.of([7, -7]), ticks], urgent: 1)
  expect plan.turns_text() == "1: 0..2000000000000000000, 0: 0..2"
  expect plan.has_totals(best: 7, worst: 8, net: 0)
}

test "an urgent task with no steps gets no turn" {
  plan = plan_of([[1, -1], [], [5, -5]], urgent: 1)
  expect plan.turns_text() == "2: 0..2, 0: 0..2"
  expect plan.has_totals(best: 5, worst: 6, net: 0)
}

test "work with an urgent task combines like any other work" {
  pair = plan_of([[5, -4], [3, -3]], urgent: each(0, 1)).profile
  work = Profile.of([10]).then(pair.repeated(100)).or(Profile.of([115]))
  expect work.best_peak() == 114 and work.worst_peak() == 117 and work.min_net() == 110
}

test "work with an urgent task is still refused if it's too large" {
  huge = Task.of([1 << 62, -(1 << 62)])
  expect SideBySide.with_urgent([huge, huge], urgent: 0) fails :amount
}

test "an urgent task waits for a hill that wouldn't fit on what it leaves in use" {
  plan = plan_of([[10, -10], [5]], urgent: 1)
  expect plan.turns_text() == "0: 0..2, 1: 0..1"
  expect plan.has_totals(best: 10, worst: 15, net: 5)
}

test "an urgent task waits until another has released the room that it needs" {
  plan = plan_of([[-1], [5, -5]], urgent: 1)
  expect plan.turns_text() == "0: 0..1, 1: 0..2"
  expect plan.has_totals(best: 4, worst: 5, net: -1)
}

test "an urgent task still pauses if one turn would raise the peak" {
  plan = plan_of([[8, -6], [10, -9, 6]], urgent: 1)
  expect plan.turns_text() == "1: 0..2, 0: 0..2, 1: 2..3"
  expect plan.has_totals(best: 10, worst: 18, net: 9)
}

test "an urgent task that can't go first goes as early as it can" {
  scripts: List<List<Int>> = [[450, -450], [-100]]
  render: List<Int> = [500, -500]
  plan = plan_of(scripts + List.filled(200, render), urgent: 0)
  expect plan.turns[..2] == [Turn { task: 1, from: 0, to: 1 }, Turn { task: 0, from: 0, to: 2 }]
  expect plan.turns[2..] == List.filled_by(200, at => Turn { task: at + 2, from: 0, to: 2 })
  expect plan.has_totals(best: 400, worst: 100_450, net: -100)
}

test "an urgent task may divide another task's turn" {
  plan = plan_of([[20, -19], [500, -500, 300, -300]], urgent: 0)
  expect plan.turns_text() == "1: 0..2, 0: 0..2, 1: 2..4"
  expect plan.has_totals(best: 500, worst: 520, net: 1)
}

test "an urgent task that can't go first still runs in one turn" {
  plan = plan_of([[9, -9, 4, -3], [10, -10], [6, -6]], urgent: 0)
  expect plan.turns_text() == "1: 0..2, 0: 0..4, 2: 0..2"
  expect plan.has_totals(best: 10, worst: 25, net: 1)
}

test "an urgent task runs last if any earlier place would raise the peak" {
  plan = plan_of([[20, -19], [500, -500], [500, -500]], urgent: 0)
  expect plan.turns_text() == "1: 0..2, 2: 0..2, 0: 0..2"
  expect plan.has_totals(best: 500, worst: 1020, net: 1)
}

test "tasks side by side may have more steps in all than an Int holds" {
  most = Int.max_value()
  plan = SideBySide.of(List.filled(2, Task.of([0]).repeated(most)))
  expect plan.turns_text() == "0: 0..{most}, 1: 0..{most}"
  expect plan.has_totals(best: 0, worst: 0, net: 0)
}

test "an urgent task goes first among more steps than an Int holds" {
  most = Int.max_value()
  plan = SideBySide.with_urgent(List.filled(2, Task.of([0]).repeated(most)), urgent: 1)
  expect plan.turns_text() == "1: 0..{most}, 0: 0..{most}"
  expect plan.has_totals(best: 0, worst: 0, net: 0)
}

test "an urgent task is placed by the steps that were added to it, and not those refused" {
  var tasks = [Task.of([20]), Task.of([500, -500])]
  expect tasks[0].append(Task.of([Int.max_value()])) fails :amount
  tasks[0].append(Task.of([-19]))
  tasks[1].append(Task.of([300, -300]))

  plan = SideBySide.with_urgent(tasks, urgent: 0)
  expect plan.turns_text() == "1: 0..2, 0: 0..2, 1: 2..4"
  expect plan.has_totals(best: 500, worst: 520, net: 1)
}

test "the peaks are the extremes over every interleaving" (seed: u64) {
  var rng = random.new(seed), scripts = List<List<Int>>()
  reach = 1 + rng.below(20)
  for _ in 0..2 + rng.below(3) {
    scripts.push(List.filled_by(rng.below(9), _ => rng.below(2 * reach + 1) - reach))
  }

  expect_exact(scripts)
}

test "every pair of small tasks is interleaved exactly, ties included" {
  scripts: List<List<Int>> = List.filled_by(125, n => [n % 5 - 2, n / 5 % 5 - 2, n / 25 - 2])
  for a in scripts {
    for b in scripts { expect_exact([a, b]) }
  }
}

test "tasks are interleaved exactly at the largest scale that fits" (seed: u64) {
  var rng = random.new(seed), scripts: List<List<Int>> = [[1, -1]]
  for _ in 0..2 {
    scripts.push(List.filled_by(rng.below(9), _ => rng.below(19) - 9))
  }

  factor = Int.max_value() / scripts.sum(script => model_span(script))
  expect_exact(scripts.map(script => script.map(change => change * factor)))
}

fn model_span(script: [Int]) -> Int {
  levels = List.filled_by(script.size + 1, done => script[..done].sum()).sorted()
  levels[script.size] - levels[0]
}

fn expect_exact(scripts: [List<Int>]) {
  tasks = scripts.map(script => Task.of(script))
  plan = SideBySide.of(tasks)
  expect plan.owners() == owners_by_rule(tasks).flat_map(hill => hill)

  var known = Map<List<Int>, Peaks>()
  peaks = search(scripts, List.filled(scripts.size, 0), 0, edit known)
  expect_best(scripts, plan, peaks)

  for urgent, script in scripts {
    hurried = SideBySide.with_urgent(tasks, urgent)
    expect_best(scripts, hurried, peaks)

    // It has to go first if any way of running the others after it has the best peak.
    var done = List.filled(scripts.size, 0)
    done[urgent] = script.size
    fits_first = (every steps in 0..=script.size { script[..steps].sum() <= peaks.best })
      and search(scripts, done, script.sum(), edit known).best <= peaks.best
    placings = owners_at_each_place(tasks, urgent)
    if fits_first { expect hurried.owners() == placings[0] }

    earliest = placings.first_where(owners => peak_with(scripts, owners) == peaks.best)
    expect hurried.owners() == (earliest else plan.owners())
    expect steps_waited(hurried.owners(), urgent) <= steps_waited(plan.owners(), urgent)
  }
}

fn peak_with(scripts: [List<Int>], owners: [Size]) -> Int {
  var done = List.filled(scripts.size, 0), level = 0, peak = 0
  for owner in owners {
    level += scripts[owner][done[owner]]
    done[owner] += 1
    peak = max(peak, level)
  }

  peak
}

// How many of the others' steps run before a task ends.
fn steps_waited(owners: [Size], task: Size) -> Int {
  end = owners.find_last_where(owner => owner == task) else return 0
  owners[..end].count(owner => owner != task)
}

// The task that takes each step.
fn SideBySide.owners(self) -> List<Size> {
  @turns.flat_map(turn => List.filled(turn.to - turn.from, turn.task))
}

fn expect_best(scripts: [List<Int>], plan: SideBySide, peaks: Peaks) {
  expect plan.profile.best_peak() == peaks.best and plan.profile.worst_peak() == peaks.worst

  var done = List.filled(scripts.size, 0), level = 0, peak = 0
  for at, turn in plan.turns {
    expect at == 0 or plan.turns[at - 1].task != turn.task
    for step in turn.from..turn.to {
      expect step == done[turn.task]
      done[turn.task] += 1
      level += scripts[turn.task][step]
      peak = max(peak, level)
    }
  }

  expect done == scripts.map(script => Int(script.size))
  expect peak == peaks.best and level == plan.profile.min_net() and level == plan.profile.max_net()
}

data Peaks { best: Int, worst: Int }

// The model, which tries every task's next step from every point that can be reached.
fn search(
  scripts: [List<Int>],
  done: [Int],
  level: Int,
  edit known: Map<List<Int>, Peaks>,
) -> Peaks {
  if known.get(done) is some(peaks) { return peaks }
  var ways = List<Peaks>()
  for at, script in scripts {
    change = script.get(done[at]) else continue
    var next = copy done
    next[at] += 1
    ways.push(search(scripts, next, level + change, edit known))
  }

  peaks = Peaks {
    best: max(level, ways.map(way => way.best).min() else level),
    worst: max(level, ways.map(way => way.worst).max() else level),
  }

  known[done] = peaks
  peaks
}

// The model of the order in NOTES.md, which gives the task that takes each step of each hill.
fn owners_by_rule(tasks: [Task]) -> List<List<Size>> {
  var waiting = tasks.map(task => task.hills), owners = List<List<Size>>()
  loop {
    var candidates = List<(Int, Int, Size)>()
    for at, hills in waiting {
      hill = hills.first() else continue
      candidates.push(if hill.net < 0 { (0, hill.peak, at) } else { (1, hill.net - hill.peak, at) })
    }

    (_, _, owner) = candidates.min() else return owners
    owners.push(List.filled(waiting[owner].remove(0).step_count, owner))
  }
}

// The model of an urgent task before, between and after the others' hills, from first to last. They
// run as if it weren't in the list.
fn owners_at_each_place(tasks: [Task], urgent: Size) -> List<List<Size>> {
  others = owners_by_rule(tasks[..urgent] + tasks[urgent + 1..])
    .map(hill => hill.map(owner => Size(if owner < urgent { owner } else { owner + 1 })))
  List.filled_by(others.size + 1, place => {
    others[..place].flat_map(hill => hill)
      + List.filled(tasks[urgent].step_count, urgent)
      + others[place..].flat_map(hill => hill)
  })
}
