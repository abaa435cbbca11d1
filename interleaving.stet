// What an interleaving is, and what happens when one is run.

import ./run { peak_is_highest_level, peak_of, peak_of_joined }
import ./task { Task }

part proofs/interleaving

// Run the steps `from..to` of the task at this position in the list, while the others wait.
pub data Turn { task: Size, from: Int, to: Int }

// Adds a turn, or lengthens the last one if it's the same task's.
internal fn push_turn(edit turns: List<Turn>, turn: Turn, tasks: ProofOnly<List<Task>>) {
  proved require keeps_order(tasks, turns), resumes(tasks, turns, turn)
  claim keeps_order(tasks, turns)
  claim replay(tasks, turns)
    == replay(tasks, old turns) + tasks[turn.task].changes[turn.from..turn.to]
  claim every task in 0..tasks.size {
    steps_done(turns, task) == if task == turn.task { turn.to } else { steps_done(old turns, task) }
  }

  if edit turns.last() is some(last) and last.task == turn.task {
    last.to = turn.to
  } else {
    turns.push(turn)
  }
}

// Whether the turns run every step of every task once, in that task's own order.
pub spec fn is_interleaving(tasks: [Task], turns: [Turn]) -> Bool {
  keeps_order(tasks, turns)
    and every task in 0..tasks.size { steps_done(turns, task) == tasks[task].changes.size }
}

pub spec fn keeps_order(tasks: [Task], turns: [Turn]) -> Bool {
  last = turns.last() else return true
  earlier = turns[..turns.size - 1]
  keeps_order(tasks, earlier) and resumes(tasks, earlier, last)
}

// Whether a turn runs some of a task's steps, starting from where that task had got to.
pub spec fn resumes(tasks: [Task], earlier: [Turn], turn: Turn) -> Bool {
  turn.task < tasks.size
    and turn.from == steps_done(earlier, turn.task)
    and 0 <= turn.from < turn.to <= tasks[turn.task].changes.size
}

pub spec fn steps_done(turns: [Turn], task: Int) -> Int {
  last = turns.last() else return 0
  if last.task == task { last.to } else { steps_done(turns[..turns.size - 1], task) }
}

// The changes that the turns make, in the order that they make them.
pub spec fn replay(tasks: [Task], turns: [Turn]) -> [Int] {
  require keeps_order(tasks, turns)

  last = turns.last() else return []
  replay(tasks, turns[..turns.size - 1]) + tasks[last.task].changes[last.from..last.to]
}
