// Why only one interleaving runs the hills in order.

part of interleaving

// The hill that a step is in, among the first `count`.
spec fn hill_of_step(hills: [Hill], count: Int, step: Int) -> Int {
  require 0 <= count <= hills.size, 0 <= step < steps_in(hills, count)
  claim 0 <= result < count and steps_in(hills, result) <= step < steps_in(hills, result + 1)

  if steps_in(hills, count - 1) <= step { count - 1 } else { hill_of_step(hills, count - 1, step) }
}

// If each were ahead in a different task, one of them would have let a hill be overtaken.
proof fn only_one_is_ahead(tasks: [Task], one: [Turn], other: [Turn], a: Size, b: Size) {
  require keeps_order(tasks, one), runs_hills_in_order(tasks, one)
  require keeps_order(tasks, other), runs_hills_in_order(tasks, other)
  require a < tasks.size, b < tasks.size
  claim steps_done(one, a) <= steps_done(other, a) or steps_done(other, b) <= steps_done(one, b)

  if steps_done(one, a) > steps_done(other, a) and steps_done(other, b) > steps_done(one, b) {
    steps_are_in_range(tasks, one)
    steps_are_in_range(tasks, other)
    outline_prefix(tasks[a].hills, tasks[a].changes, 0)
    outline_prefix(tasks[b].hills, tasks[b].changes, 0)
    i = hill_of_step(tasks[a].hills, tasks[a].hills.size, steps_done(other, a))
    j = hill_of_step(tasks[b].hills, tasks[b].hills.size, steps_done(one, b))

    // Each hill has begun before the other has ended, so neither can be the one that goes first.
    prove not goes_no_later(tasks[a].hills[i], a, tasks[b].hills[j], b)
      and not goes_no_later(tasks[b].hills[j], b, tasks[a].hills[i], a)
  }
}

proof fn steps_are_in_range(tasks: [Task], turns: [Turn]) {
  require keeps_order(tasks, turns)
  claim every task in 0..tasks.size { 0 <= steps_done(turns, task) <= tasks[task].step_count }

  if turns.size > 0 { steps_are_in_range(tasks, turns[..turns.size - 1]) }
}

proof fn last_turn_is_no_shorter(tasks: [Task], one: [Turn], other: [Turn]) {
  require keeps_order(tasks, one), runs_hills_in_order(tasks, one), one.size > 0
  require keeps_order(tasks, other), runs_hills_in_order(tasks, other), takes_longest_turns(other)
  require every task in 0..tasks.size { steps_done(one, task) == steps_done(other, task) }

  spec last = one[one.size - 1]
  claim other.last() is some(turn) and turn.task == last.task and turn.from <= last.from

  only_one_is_ahead(
    tasks,
    one[..one.size - 1],
    other[..other.size - 1],
    other[other.size - 1].task,
    last.task,
  )
  if other.size > 1 {
    only_one_is_ahead(
      tasks,
      one[..one.size - 1],
      other[..other.size - 2],
      other[other.size - 2].task,
      last.task,
    )
  }
}

internal proof fn orders_are_the_same(tasks: [Task], one: [Turn], other: [Turn]) {
  require keeps_order(tasks, one), runs_hills_in_order(tasks, one), takes_longest_turns(one)
  require keeps_order(tasks, other), runs_hills_in_order(tasks, other), takes_longest_turns(other)
  require every task in 0..tasks.size { steps_done(one, task) == steps_done(other, task) }
  claim one == other

  if other.size > 0 { last_turn_is_no_shorter(tasks, other, one) }
  if one.size > 0 {
    last_turn_is_no_shorter(tasks, one, other)
    orders_are_the_same(tasks, one[..one.size - 1], other[..other.size - 1])
  }
}
