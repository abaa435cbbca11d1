// Why an interleaving is still one after a task is moved to its front.

part of interleaving

internal proof fn prefix_keeps_order(tasks: [Task], turns: [Turn], count: Int) {
  require keeps_order(tasks, turns), 0 <= count <= turns.size
  claim keeps_order(tasks, turns[..count])

  if count < turns.size { prefix_keeps_order(tasks, turns[..turns.size - 1], count) }
}

internal proof fn adding_keeps_order(tasks: [Task], turns: [Turn], turn: Turn) {
  require keeps_order(tasks, turns), resumes(tasks, turns, turn)

  spec longer = with_turn(turns, turn)
  claim keeps_order(tasks, longer)
  claim replay(tasks, longer) == replay(tasks, turns) + tasks[turn.task].changes[turn.from..turn.to]
  claim every task in 0..tasks.size {
    steps_done(longer, task) == if task == turn.task { turn.to } else { steps_done(turns, task) }
  }

  claim if takes_longest_turns(turns) { takes_longest_turns(longer) }
}

internal proof fn removing_keeps_order(tasks: [Task], turns: [Turn], removed: Int?) {
  require keeps_order(tasks, turns)

  spec rest = without_task(turns, removed)
  claim keeps_order(tasks, rest) and takes_longest_turns(rest)
  claim every task in 0..tasks.size {
    steps_done(rest, task)
      == if removed is some(gone) and gone == task { 0 } else { steps_done(turns, task) }
  }

  if turns.last() is some(last) {
    earlier = turns[..turns.size - 1]
    removing_keeps_order(tasks, earlier, removed)
  }
}

internal proof fn others_can_follow(tasks: [Task], first: Size, rest: [Turn]) {
  require first < tasks.size, keeps_order(tasks, rest), every turn in rest { turn.task != first }

  spec turns = all_at_once(tasks, first) + rest
  claim keeps_order(tasks, turns)
  claim replay(tasks, turns) == tasks[first].changes + replay(tasks, rest)
  claim every task in 0..tasks.size {
    steps_done(turns, task)
      == if task == first { tasks[first].step_count } else { steps_done(rest, task) }
  }

  if rest.size > 0 { others_can_follow(tasks, first, rest[..rest.size - 1]) }
}

proof fn moving_keeps_order(tasks: [Task], turns: [Turn], first: Size) {
  require first < tasks.size, keeps_order(tasks, turns)

  spec rest = without_task(turns, first)
  spec moved = all_at_once(tasks, first) + rest
  claim keeps_order(tasks, rest) and keeps_order(tasks, moved) and takes_longest_turns(moved)
  claim replay(tasks, moved) == tasks[first].changes + replay(tasks, rest)
  claim every task in 0..tasks.size {
    steps_done(moved, task)
      == if task == first { tasks[first].step_count } else { steps_done(turns, task) }
  }

  removing_keeps_order(tasks, turns, first)
  others_can_follow(tasks, first, rest)
}
