// Times each kind of call on large inputs, including those that reduce badly. It only measures, and
// the programs in checks/ are the ones that can fail.

import random
import usage { Profile, SideBySide, Task, TooLarge }
import ./samples { tradeoff }
import ./timing { timed }

fn measure(title: Str, work: fn() -> Int fails TooLarge) {
  peak = timed(title, limit: none, work)
  Console.print("  peak {peak}")
}

fn random_steps(edit rng: random.Rng, count: Size) -> List<Int> {
  List.filled_by(count, _ => rng.below(2_000_001) - 1_000_000)
}

// Swings that die away, so that every peak and valley is important.
fn swings(count: Size) -> List<Int> {
  List.filled_by(count, at => if at % 2 == 0 { count - at } else { at - count })
}

fn main() {
  var rng = random.new(1)
  steps = random_steps(edit rng, 10_000_000)
  measure("a task of 10,000,000 steps", () => Task.of(steps).peak())
  measure("1,000,000 tasks side by side", () => {
    SideBySide.of(steps.chunks(10).map(chunk => Task.of(chunk))).profile.best_peak()
  })

  // This task only releases, so it can always go first.
  measure("the same, and an urgent one", () => {
    var tasks = steps.chunks(10).map(chunk => Task.of(chunk))
    tasks.push(Task.of([-1]))
    SideBySide.with_urgent(tasks, urgent: tasks.size - 1).profile.best_peak()
  })

  measure("10 tasks of 500,000 hills", () => {
    SideBySide.of(List.filled(10, Task.of(swings(1_000_000)))).profile.best_peak()
  })

  measure("the same, with one that's urgent and can't go first", () => {
    var tasks = List.filled(10, Task.of(swings(1_000_000)))
    tasks.push(Task.of([250_000]))
    tasks.push(Task.of([6_000_000, -6_000_000]))
    SideBySide.with_urgent(tasks, urgent: 10).profile.best_peak()
  })

  measure("a task that's joined 1,000,000 times", () => {
    var task = Task.of([])
    for change in swings(1_000_000) { task = task.then(Task.of([change])) }
    task.peak()
  })

  measure("1,000,000 choices in sequence", () => {
    var work = Profile.of([])
    for chunk in steps.chunks(10) {
      work = work.then(Profile.of(chunk[..5]).or(Profile.of(chunk[5..])))
    }

    work.best_peak()
  })

  part = tradeoff(1_000_000_000)
  measure("1,000,000 tradeoffs in sequence", () => {
    var work = Profile.of([])
    for _ in 0..1_000_000 { work = work.then(part) }
    work.best_peak()
  })

  measure("a tradeoff inside 9 loops of 100 rounds", () => {
    var work = part
    for _ in 0..9 { work = work.repeated(100).then(Profile.of([7, -8])) }
    work.best_peak()
  })

  // The rest are best_peak's slow cases. Here each branch has its own copy of all that came before
  // it.
  measure("a tradeoff before 24 branches that each repeat it", () => {
    var work = part.repeated(1_000_000)
    for _ in 0..24 {
      work = work.then(Profile.of([5, -4])).or(work.then(Profile.of([2])))
    }

    work.best_peak()
  })

  measure("a tradeoff inside 34 loops of 2 rounds, with steps between", () => {
    var work = tradeoff(1 << 40)
    for _ in 0..34 { work = work.repeated(2).then(Profile.of([-1, 1])) }
    work.best_peak()
  })

  // Most outer rounds have a best mix of inner rounds that's all their own, so few can be skipped.
  measure("a loop of 1,000,000 rounds, each with 1,000,000 tradeoffs", () => {
    rounds = 1_000_000
    scratch = 2 * rounds * rounds
    inner = Profile.of([rounds + 1]).or(Profile.of([scratch, rounds - scratch])).repeated(rounds)
    outer = inner.then(Profile.of([-rounds * rounds])).repeated(rounds)
    outer.then(Profile.of([scratch])).best_peak()
  })
}
