// Why an interleaving is still one after a task is taken out, or is moved to its front.

part of urgent

proof fn removing_keeps_order(tasks: [Task], turns: [Turn], removed: Int) {
  require keeps_order(tasks, turns)

  spec rest = without_task(turns, removed)
  claim keeps_order(tasks, rest) and takes_longest_turns(rest)
  claim every task in 0..tasks.size {
    steps_done(rest, task) == if task == removed { 0 } else { steps_done(turns, task) }
  }

  if turns.last() is some(last) {
    earlier = turns[..turns.size - 1]
    removing_keeps_order(tasks, earlier, removed)
  }
}

proof fn others_can_follow(tasks: [Task], first: Size, rest: [Turn]) {
  require first < tasks.size, keeps_order(tasks, rest), every turn in rest { turn.task != first }

  spec turns = all_at_once(tasks, first) + rest
  claim keeps_order(tasks, turns)
  claim replay(tasks, turns) == tasks[first].changes + replay(tasks, rest)
  claim every task in 0..tasks.size {
    steps_done(turns, task)
      == if task == first { tasks[first].step_count } else { steps_done(rest, task) }
  }

  if rest.size > 0 { others_can_follow(tasks, first, rest[..rest.size - 1]) }
}

proof fn any_task_can_go_first(tasks: [Task], turns: [Turn], first: Size) {
  require first < tasks.size, keeps_order(tasks, turns)

  spec rest = without_task(turns, first)
  spec moved = all_at_once(tasks, first) + rest
  claim keeps_order(tasks, rest) and keeps_order(tasks, moved) and takes_longest_turns(moved)
  claim replay(tasks, moved) == tasks[first].changes + replay(tasks, rest)
  claim every task in 0..tasks.size {
    steps_done(moved, task)
      == if task == first { tasks[first].step_count } else { steps_done(turns, task) }
  }

  removing_keeps_order(tasks, turns, first)
  others_can_follow(tasks, first, rest)
}
