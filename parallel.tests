import ./plan_helpers { has_totals, order_of, turns_text }

test "tasks pause at their valleys to let each other past" {
  plan = SideBySide.of([Task.of([10, -9, 6, -3]), Task.of([8, -6, 2])])
  expect plan.profile.best_peak() == 10 and plan.profile.worst_peak() == 18
  expect plan.turns == [
    Turn { task: 0, from: 0, to: 2 },
    Turn { task: 1, from: 0, to: 2 },
    Turn { task: 0, from: 2, to: 4 },
    Turn { task: 1, from: 2, to: 3 },
  ]

  // That one interleaving fits doesn't make the work safe.
  expect plan.profile.is_safe(18) and not plan.profile.is_safe(17)
}

test "tasks that tie run in the order that they're listed" {
  plan = SideBySide.of(List.filled(3, Task.of([4, -4])))
  expect plan.turns.map(turn => turn.task) == [0, 1, 2]
}

test "it isn't a tie just because either order has the same peak" {
  // The longer descent goes first.
  expect order_of([[1, -1], [5, -5]]) == [1, 0] and order_of([[5, -5], [1, -1]]) == [0, 1]

  // Of two that end below their start, the smaller climb does.
  expect order_of([[2, -9], [1, -2], [20]]) == [1, 0, 2]
  expect order_of([[1, -2], [2, -9], [20]]) == [0, 1, 2]

  // One that ends below its start goes before one that doesn't.
  expect order_of([[0], [-1]]) == [1, 0] and order_of([[-1], [0]]) == [0, 1]
}

test "hills tie on their climb or their descent, whatever they leave in use" {
  expect order_of([[3, -4], [3, -9]]) == [0, 1] and order_of([[3, -9], [3, -4]]) == [0, 1]
  expect order_of([[2, -2], [7, -2]]) == [0, 1] and order_of([[7, -2], [2, -2]]) == [0, 1]
}

test "a tie is settled for each hill, and not in favor of the task that's running" {
  expect order_of([[3, -2], [9, -8, 4, -2]]) == [1, 0, 1]
}

test "ties keep their order in a long list" {
  scripts: List<List<Int>> = List.filled_by(5000, at => [10 + at % 7, -(at % 3)])
  positions = List.filled_by(scripts.size, at => Size(at))
  expect order_of(scripts)
    == [2, 1, 0].flat_map(descent => positions.filter(at => at % 3 == descent))
}

test "tasks with no steps get no turns" {
  plan = SideBySide.of(List.filled(each(0, 2), Task.of([])))
  expect plan.turns.is_empty() and plan.profile.best_peak() == 0 and plan.profile.worst_peak() == 0
}

test "hugely repeated tasks are interleaved without being written out" {
  rounds = 1_000_000_000_000
  plan = SideBySide.of([Task.of([5, -4]).repeated(rounds), Task.of([2, -3]).repeated(rounds)])
  expect plan.profile.best_peak() == 4 and plan.profile.worst_peak() == rounds + 6
  expect plan.turns
    == [Turn { task: 1, from: 0, to: 2 * rounds }, Turn { task: 0, from: 0, to: 2 * rounds }]
}

test "tasks that run side by side combine like any other work" {
  pair = SideBySide.of([Task.of([5, -4]), Task.of([3, -3])]).profile
  work = Profile.of([10]).then(pair.repeated(100))
  expect work.best_peak() == 114 and work.worst_peak() == 117 and work.max_net() == 110
}

test "tasks side by side can be both the best and the worst alternative" {
  pair = SideBySide.of([Task.of([5, -5]), Task.of([4, -4])]).profile
  work = Profile.of([7, -7]).or(pair)
  expect work.best_peak() == 5 and work.worst_peak() == 9
}

test "tasks are refused if their worst peak doesn't fit, even though their best would" {
  huge = Task.of([Int.max_value(), -Int.max_value()])
  expect SideBySide.of([huge]).profile.best_peak() == Int.max_value()
  expect SideBySide.of([huge, Task.of([1, -1])]) fails :amount
}

test "tasks are refused if their valleys together are too deep" {
  deep = Task.of([1 - Int.max_value(), Int.max_value() - 1])
  expect SideBySide.of([deep, Task.of([-1, 1])]).profile.worst_peak() == 0
  expect SideBySide.of([deep, Task.of([-2, 2])]) fails :amount
}

test "a program can store the call, and give it just the tasks" {
  interleave = SideBySide.of
  expect interleave([Task.of([1, -1])]).turns == [Turn { task: 0, from: 0, to: 2 }]
}

test "tasks side by side may have more steps in all than an Int holds" {
  most = Int.max_value()
  plan = SideBySide.of(List.filled(2, Task.of([0]).repeated(most)))
  expect turns_text(plan) == "0: 0..{most}, 1: 0..{most}"
  expect has_totals(plan, best: 0, worst: 0, net: 0)
}
