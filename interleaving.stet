// What an interleaving is, and what happens when one is run.

import ./hill { Hill, outline_prefix, steps_in }
import ./run {
  peak_is_highest_level, peak_of, peak_of_joined, valley_is_lowest_level, valley_of,
  valley_of_joined,
}
import ./task { Task }

part proofs/extreme_levels, proofs/interleaving, proofs/one_order

// Run the steps `from..to` of the task at this position in the list, while the others wait.
pub data Turn { task: Size, from: Int, to: Int }

// Adds a turn, or lengthens the last one if it's the same task's.
internal fn push_turn(edit turns: List<Turn>, turn: Turn, tasks: ProofOnly<List<Task>>) {
  proved require keeps_order(tasks, turns), resumes(tasks, turns, turn)
  claim turns == with_turn(old turns, turn)
  claim keeps_order(tasks, turns)
  claim replay(tasks, turns)
    == replay(tasks, old turns) + tasks[turn.task].changes[turn.from..turn.to]
  claim every task in 0..tasks.size {
    steps_done(turns, task) == if task == turn.task { turn.to } else { steps_done(old turns, task) }
  }

  claim if takes_longest_turns(old turns) { takes_longest_turns(turns) }
  claim if runs_hills_in_order(tasks, old turns) and none_is_overtaken(tasks, turns) {
    runs_hills_in_order(tasks, turns)
  }

  if edit turns.last() is some(last) and last.task == turn.task {
    last.to = turn.to
  } else {
    turns.push(turn)
  }
}

// Any number of turns, even more than a program could hold.
pub spec data Schedule { turns: List<Turn> }

// Whether the turns run every step of every task once, in that task's own order.
pub spec fn is_interleaving(tasks: [Task], turns: [Turn]) -> Bool {
  keeps_order(tasks, turns)
    and every task in 0..tasks.size { steps_done(turns, task) == tasks[task].changes.size }
}

pub spec fn keeps_order(tasks: [Task], turns: [Turn]) -> Bool {
  last = turns.last() else return true
  earlier = turns[..turns.size - 1]
  keeps_order(tasks, earlier) and resumes(tasks, earlier, last)
}

// Whether a turn runs some of a task's steps, starting from where that task had got to.
pub spec fn resumes(tasks: [Task], earlier: [Turn], turn: Turn) -> Bool {
  turn.task < tasks.size
    and turn.from == steps_done(earlier, turn.task)
    and 0 <= turn.from < turn.to <= tasks[turn.task].changes.size
}

pub spec fn steps_done(turns: [Turn], task: Int) -> Int {
  last = turns.last() else return 0
  if last.task == task { last.to } else { steps_done(turns[..turns.size - 1], task) }
}

// The changes that the turns make, in the order that they make them.
pub spec fn replay(tasks: [Task], turns: [Turn]) -> [Int] {
  require keeps_order(tasks, turns)

  last = turns.last() else return []
  replay(tasks, turns[..turns.size - 1]) + tasks[last.task].changes[last.from..last.to]
}

// Whether the turns are an interleaving with exactly this peak.
pub spec fn has_peak(tasks: [Task], turns: [Turn], peak: Int) -> Bool {
  is_interleaving(tasks, turns) and peak_of(replay(tasks, turns)) == peak
}

// The same steps, with each task's neighboring turns made into one.
pub spec fn joined(turns: [Turn]) -> [Turn] {
  last = turns.last() else return []
  with_turn(joined(turns[..turns.size - 1]), last)
}

pub spec fn with_turn(turns: [Turn], turn: Turn) -> [Turn] {
  if turns.last() is some(last) and last.task == turn.task {
    turns[..turns.size - 1] + [Turn { ..last, to: turn.to }]
  } else {
    turns + [turn]
  }
}

// Whether these are the turns that the tasks get when none of them is urgent.
pub spec fn is_usual_order(tasks: [Task], turns: [Turn]) -> Bool {
  is_interleaving(tasks, turns) and runs_hills_in_order(tasks, turns) and takes_longest_turns(turns)
}

// Whether no task has two turns in a row.
pub spec fn takes_longest_turns(turns: [Turn]) -> Bool {
  every at in 1..turns.size { turns[at - 1].task != turns[at].task }
}

// Whether, at the end of each turn, no hill has been overtaken.
pub spec fn runs_hills_in_order(tasks: [Task], turns: [Turn]) -> Bool {
  turns.is_empty()
    or (runs_hills_in_order(tasks, turns[..turns.size - 1]) and none_is_overtaken(tasks, turns))
}

// Whether each hill that has begun has ended, and so has every hill that goes before it.
pub spec fn none_is_overtaken(tasks: [Task], turns: [Turn]) -> Bool {
  opaque

  every a in 0..tasks.size, b in 0..tasks.size {
    every i in 0..tasks[a].hills.size, j in 0..tasks[b].hills.size {
      has_begun = steps_done(turns, b) > steps_in(tasks[b].hills, j)
      if has_begun and goes_no_later(tasks[a].hills[i], a, tasks[b].hills[j], b) {
        steps_done(turns, a) >= steps_in(tasks[a].hills, i + 1)
      }
    }
  }
}

// The hill that outranks the other goes first. If they tie, it's the one whose task is earlier in
// the list.
pub spec fn goes_no_later(hill: Hill, task: Int, other: Hill, other_task: Int) -> Bool {
  hill.outranks(other) or (not other.outranks(hill) and task <= other_task)
}
