// Why tasks can all be at their peaks at once, or all in their deepest valleys: run each of them
// that far, and only then finish them.

part of interleaving

// A number of steps after which the run is at its highest, and one after which it's at its lowest.
internal spec fn steps_to_peak(run: [Int]) -> Int {
  claim 0 <= result <= run.size and run[..result].sum() == peak_of(run)

  if run.sum() == peak_of(run) { run.size } else { steps_to_peak(run[..run.size - 1]) }
}

spec fn steps_to_valley(run: [Int]) -> Int {
  claim 0 <= result <= run.size and run[..result].sum() == valley_of(run)

  if run.sum() == valley_of(run) { run.size } else { steps_to_valley(run[..run.size - 1]) }
}

// Adds the turns that take each of the first `count` tasks to its goal, which is a number of steps.
spec fn advanced(tasks: [Task], turns: [Turn], goals: [Int], count: Size) -> [Turn] {
  require keeps_order(tasks, turns), count <= tasks.size, goals.size == tasks.size
  require every task in 0..tasks.size {
    0 <= steps_done(turns, task) <= goals[task] <= tasks[task].step_count
  }

  claim keeps_order(tasks, result)
  claim every task in 0..tasks.size {
    steps_done(result, task) == if task < count { goals[task] } else { steps_done(turns, task) }
  }

  claim replay(tasks, turns).is_prefix_of(replay(tasks, result))

  if count == 0 { return turns }
  earlier = advanced(tasks, turns, goals, count - 1)
  turn = Turn { task: count - 1, from: steps_done(turns, count - 1), to: goals[count - 1] }
  if turn.from == turn.to { earlier } else { earlier + [turn] }
}

proof fn tasks_can_pause_together(tasks: [Task], pauses: [Int], levels: [Int]) {
  require tasks.size <= 1 << 48, pauses.size == tasks.size, levels.size == tasks.size
  require every at, task in tasks {
    0 <= pauses[at] <= task.step_count and level_at(task, pauses[at]) == levels[at]
  }

  claim any order: Schedule {
    is_interleaving(tasks, order.turns)
      and valley_of(replay(tasks, order.turns))
        <= levels.sum()
        <= peak_of(replay(tasks, order.turns))
  }

  paused = advanced(tasks, [], pauses, tasks.size)
  levels_add_up(tasks, paused)
  prove every count in 0..=tasks.size { in_use(tasks, paused, count) == levels[..count].sum() }

  finished = Schedule {
    turns: advanced(tasks, paused, tasks.map(task => task.changes.size), tasks.size),
  }

  start = replay(tasks, paused)
  rest = replay(tasks, finished.turns)[start.size..]
  peak_of_joined(start, rest)
  valley_of_joined(start, rest)
}

internal proof fn extremes_are_reached(tasks: [Task]) {
  require tasks.size <= 1 << 48
  claim any order: Schedule {
    is_interleaving(tasks, order.turns)
      and peak_of(replay(tasks, order.turns)) >= tasks.sum(task => peak_of(task.changes))
  }

  claim any order: Schedule {
    is_interleaving(tasks, order.turns)
      and valley_of(replay(tasks, order.turns)) <= tasks.sum(task => valley_of(task.changes))
  }

  tasks_can_pause_together(
    tasks,
    tasks.map(task => steps_to_peak(task.changes)),
    tasks.map(task => peak_of(task.changes)),
  )
  tasks_can_pause_together(
    tasks,
    tasks.map(task => steps_to_valley(task.changes)),
    tasks.map(task => valley_of(task.changes)),
  )
}
