part of interleaving

// What a task has in use after some of its steps.
internal spec fn level_at(task: Task, done: Int) -> Int {
  if 0 <= done <= task.changes.size { task.changes[..done].sum() } else { 0 }
}

// What the first `count` tasks have in use after the turns.
internal spec fn in_use(tasks: [Task], turns: [Turn], count: Int) -> Int {
  require 0 <= count <= tasks.size

  if count == 0 { return 0 }
  in_use(tasks, turns, count - 1) + level_at(tasks[count - 1], steps_done(turns, count - 1))
}

proof fn turn_changes_use(tasks: [Task], turns: [Turn], count: Int) {
  require keeps_order(tasks, turns), turns.size > 0, 0 <= count <= tasks.size

  spec last = turns[turns.size - 1]
  claim in_use(tasks, turns, count)
    == in_use(tasks, turns[..turns.size - 1], count)
      + if last.task < count {
        level_at(tasks[last.task], last.to) - level_at(tasks[last.task], last.from)
      } else {
        0
      }

  if count > 0 { turn_changes_use(tasks, turns, count - 1) }
}

internal proof fn levels_add_up(tasks: [Task], turns: [Turn]) {
  require keeps_order(tasks, turns)
  claim replay(tasks, turns).sum() == in_use(tasks, turns, tasks.size)

  if turns.is_empty() {
    prove every count in 0..=tasks.size { in_use(tasks, turns, count) == 0 }
  } else {
    levels_add_up(tasks, turns[..turns.size - 1])
    turn_changes_use(tasks, turns, tasks.size)
  }
}

internal proof fn nets_add_up(tasks: [Task], turns: [Turn]) {
  require is_interleaving(tasks, turns)
  claim replay(tasks, turns).sum() == tasks.sum(task => task.changes.sum())

  levels_add_up(tasks, turns)
}

proof fn others_are_under_their_peaks(tasks: [Task], turns: [Turn], running: Int, count: Int) {
  require 0 <= count <= tasks.size, 0 <= running < tasks.size

  spec headroom =
    peak_of(tasks[running].changes) - level_at(tasks[running], steps_done(turns, running))
  claim in_use(tasks, turns, count) + (if running < count { headroom } else { 0 })
    <= tasks[..count].sum(task => peak_of(task.changes))

  if count > 0 {
    others_are_under_their_peaks(tasks, turns, running, count - 1)
    peak_is_highest_level(tasks[count - 1].changes)
  }
}

internal proof fn peaks_add_up(tasks: [Task], turns: [Turn]) {
  require keeps_order(tasks, turns)
  claim peak_of(replay(tasks, turns)) <= tasks.sum(task => peak_of(task.changes))

  if turns.last() is some(last) {
    earlier = turns[..turns.size - 1]
    changes = tasks[last.task].changes
    peaks_add_up(tasks, earlier)
    levels_add_up(tasks, earlier)
    others_are_under_their_peaks(tasks, earlier, last.task, tasks.size)
    peak_of_joined(replay(tasks, earlier), changes[last.from..last.to])
    peak_of_joined(changes[..last.from], changes[last.from..last.to])
    peak_of_joined(changes[..last.to], changes[last.to..])
  }
}

proof fn others_are_over_their_valleys(tasks: [Task], turns: [Turn], running: Int, count: Int) {
  require 0 <= count <= tasks.size, 0 <= running < tasks.size

  spec clearance =
    level_at(tasks[running], steps_done(turns, running)) - valley_of(tasks[running].changes)
  claim in_use(tasks, turns, count) - (if running < count { clearance } else { 0 })
    >= tasks[..count].sum(task => valley_of(task.changes))

  if count > 0 {
    others_are_over_their_valleys(tasks, turns, running, count - 1)
    valley_is_lowest_level(tasks[count - 1].changes)
  }
}

internal proof fn valleys_add_up(tasks: [Task], turns: [Turn]) {
  require keeps_order(tasks, turns)
  claim valley_of(replay(tasks, turns)) >= tasks.sum(task => valley_of(task.changes))

  if turns.last() is some(last) {
    earlier = turns[..turns.size - 1]
    changes = tasks[last.task].changes
    valleys_add_up(tasks, earlier)
    levels_add_up(tasks, earlier)
    others_are_over_their_valleys(tasks, earlier, last.task, tasks.size)
    valley_of_joined(replay(tasks, earlier), changes[last.from..last.to])
    valley_of_joined(changes[..last.from], changes[last.from..last.to])
    valley_of_joined(changes[..last.to], changes[last.to..])
  }
}

internal proof fn prefix_keeps_order(tasks: [Task], turns: [Turn], count: Int) {
  require keeps_order(tasks, turns), 0 <= count <= turns.size
  claim keeps_order(tasks, turns[..count])

  if count < turns.size { prefix_keeps_order(tasks, turns[..turns.size - 1], count) }
}

internal proof fn adding_keeps_order(tasks: [Task], turns: [Turn], turn: Turn) {
  require keeps_order(tasks, turns), resumes(tasks, turns, turn)

  spec longer = with_turn(turns, turn)
  claim keeps_order(tasks, longer)
  claim replay(tasks, longer) == replay(tasks, turns) + tasks[turn.task].changes[turn.from..turn.to]
  claim every task in 0..tasks.size {
    steps_done(longer, task) == if task == turn.task { turn.to } else { steps_done(turns, task) }
  }

  claim if takes_longest_turns(turns) { takes_longest_turns(longer) }
}

internal proof fn joining_changes_no_step(tasks: [Task], turns: [Turn]) {
  require keeps_order(tasks, turns)
  claim keeps_order(tasks, joined(turns)) and replay(tasks, joined(turns)) == replay(tasks, turns)
  claim takes_longest_turns(joined(turns))
  claim every task in 0..tasks.size { steps_done(joined(turns), task) == steps_done(turns, task) }

  if turns.last() is some(last) {
    earlier = turns[..turns.size - 1]
    joining_changes_no_step(tasks, earlier)
  }
}
