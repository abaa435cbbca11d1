type Change = Int where -6 <= it <= 6

test "only the important peaks and valleys are kept" {
  // The levels are 0, 2, -1, 4, 3, 9, 1, 5, 2 and 3. The dip from 4 to 3 is no place to pause.
  task = Task.of([2, -3, 5, -1, 6, -8, 4, -3, 1])
  expect task.hills == [
    Hill { step_count: 2, peak: 2, net: -1 },
    Hill { step_count: 4, peak: 10, net: 2 },
    Hill { step_count: 2, peak: 4, net: 1 },
    Hill { step_count: 1, peak: 1, net: 1 },
  ]
  expect task.peak() == 9 and task.net() == 3 and task.step_count == 9
}

test "a hill takes in the ones before it that are no higher, even from an earlier round" {
  (high, low) = (Hill { step_count: 2, peak: 5, net: 0 }, Hill { step_count: 2, peak: 4, net: 0 })
  falling = Task.of([5, -5, 4, -4])
  expect falling.hills == [high, low]
  expect Task.of([4, -4, 5, -5]).hills == [Hill { step_count: 4, peak: 5, net: 0 }]
  expect falling.repeated(3).hills == [Hill { step_count: 10, peak: 5, net: 0 }, low]
}

test "either grouping of three tasks gives what their steps would together" (
  a: List<Change>,
  b: List<Change>,
  c: List<Change>,
) {
  whole = task_of(a + b + c)
  expect_same(task_of(a).then(task_of(b)).then(task_of(c)), whole)
  expect_same(task_of(a).then(task_of(b).then(task_of(c))), whole)
}

test "every short task has the same hills wherever it's joined, ties included" {
  for n in 0..5.pow(6) {
    changes = List.filled_by(6, at => n / 5.pow(at) % 5 - 2)
    whole = Task.of(changes)
    for cut in 1..changes.size {
      expect_same(Task.of(changes[..cut]).then(Task.of(changes[cut..])), whole)
    }
  }
}

test "repeating a task gives what writing it out would" (changes: List<Change>) {
  var written = List<Change>()
  for count in 0..12 {
    expect_same(task_of(changes).repeated(count), task_of(written))
    written.extend(changes)
  }
}

test "a task stays small when it's repeated a huge number of times" {
  rounds = 1_000_000_000_000_000_000
  leak = each(-1, 0, 1)
  task = Task.of([9, -7, 3, leak - 5]).repeated(rounds)
  expect task.hills.size == 1 and task.step_count == 4 * rounds and task.net() == leak * rounds
}

test "a task is refused if its amounts or its steps can't be counted" {
  expect Task.of([1]).repeated(Int.max_value()).peak() == Int.max_value()
  expect Task.of([2]).repeated(Int.max_value()) fails :amount
  expect Task.of([1, -1]).repeated(Int.max_value()) fails :step_count
}

test "joined tasks can have as many steps and as wide a span as an Int allows, and no more" {
  most = Int.max_value()
  idle = Task.of([0])
  expect idle.repeated(most - 1).then(idle).step_count == most
  expect idle.repeated(most).then(idle) fails :step_count
  expect Task.of([-1, 1]).then(Task.of([most - 1])).peak() == most - 1
  expect Task.of([-1, 1]).then(Task.of([most])) fails :amount
}

test "adding pieces gives what their steps would together" (pieces: List<List<Change>>) {
  var task = Task.of([])
  for piece in pieces { task.append(task_of(piece)) }
  expect_same(task, task_of(pieces.flat_map(piece => piece)))
}

test "a task can be added to itself, and a copy of it stays as it was" {
  before = Task.of([9, -9, 4])
  var task = copy before
  task.append(task)
  expect_same(task, Task.of([9, -9, 4, 9, -9, 4]))
  expect_same(before, Task.of([9, -9, 4]))
}

test "an addition is refused for the reason that a join is, and changes nothing" {
  most = Int.max_value()
  before = Task.of([3, -3, 2, -1])
  idle = Task.of([0]).repeated(most - 2)
  (piece, reason) = each(
    (Task.of([-most]), TooLarge.amount),
    (Task.of([most]), TooLarge.amount),
    (Task.of([9]).then(idle), TooLarge.step_count),
    (Task.of([most]).then(idle), TooLarge.amount),
  )

  var task = copy before, refusals = List<TooLarge>()
  _ = before.then(piece) catch e { refusals.push(e) }
  task.append(piece) catch e { refusals.push(e) }
  expect refusals == [reason, reason]
  expect_same(task, before)

  task.append(Task.of([5]))
  expect_same(task, Task.of([3, -3, 2, -1, 5]))
}

test "a refusal says what was too large" {
  expect "{TooLarge.amount}" == "the highest and lowest use are more than 9223372036854775807 apart"
  expect "{TooLarge.step_count}" == "a task has more than 9223372036854775807 steps"
  expect "{TooLarge.job_count}" == "a queue has more than 9223372036854775807 jobs"
}

test "a task's profile combines with others" {
  work = Task.of([5, -2]).profile().then(Profile.of([1]).or(Profile.of([4])))
  expect work.best_peak() == 5 and work.worst_peak() == 7
}

fn task_of(changes: [Change]) -> Task { Task.of(changes.map(change => Int(change))) }

fn expect_same(a: Task, b: Task) {
  expect a.hills == b.hills and a.step_count == b.step_count and a.bounds == b.bounds
}
