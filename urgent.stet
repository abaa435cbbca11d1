// Moves an urgent task to the earliest place among the others' hills that keeps the best peak.

import ./hill { steps_in }
import ./interleaving {
  Schedule, Turn, adding_keeps_order, has_peak, is_interleaving, is_usual_order, joined,
  joining_changes_no_step, keeps_order, none_is_overtaken, orders_are_the_same, peaks_add_up,
  prefix_keeps_order, push_turn, replay, resumes, runs_hills_in_order, steps_done,
  takes_longest_turns, valleys_add_up, with_turn,
}
import ./run { peak_of, peak_of_joined, valley_of }
import ./task { Task }

part proofs/going_first, proofs/no_later, proofs/others, proofs/urgent

// One hill, as a turn of its own. A place is how many of these come before it in the usual order.
internal data Leg { turn: Turn, peak: Int, net: Int }

// The first place at which the whole of the urgent task can run, with no use above `best_peak`.
internal fn earliest_place(tasks: [Task], legs: [Leg], urgent: Size, best_peak: Int) -> Size? {
  proved require are_legs(tasks, legs), urgent < tasks.size, best_peak >= 0
  proved require tasks.sum(each => peak_of(each.changes))
      - tasks.sum(each => valley_of(each.changes))
    <= Int.max_value()
  claim is_first_fit(tasks[urgent], legs, urgent, best_peak, result)

  task = tasks[urgent]
  var place: Size? = if task.peak() <= best_peak { 0 } else { none }
  var level = 0, can_wait = true
  for at, leg in legs {
    invariant is_first_fit(task, legs[..at], urgent, best_peak, place)
    invariant level == others_level(legs[..at], urgent)
    invariant can_wait == (others_peak(legs[..at], urgent) <= best_peak)

    proof others_level_fits(tasks, legs, urgent, at + 1)
    if leg.turn.task == urgent { continue }

    // This hill has to fit on what the task leaves if that has run, and without it otherwise.
    top = i128(level) + leg.peak
    if top + task.net() > best_peak { place = none }
    if top > best_peak { can_wait = false }

    level += leg.net
    if place is none and can_wait and i128(level) + task.peak() <= best_peak { place = at + 1 }
  }

  place
}

// Runs all of the urgent task at this place, and leaves the other tasks' steps in their order.
internal fn move_to(tasks: [Task], legs: [Leg], urgent: Size, place: Size) -> List<Turn> {
  proved require are_legs(tasks, legs), urgent < tasks.size, place <= legs.size
  claim result == moved_to(tasks, turns_of(legs), urgent, place)

  spec hills = turns_of(legs)
  var turns = List<Turn>()
  for at in 0..place {
    invariant turns == without_task(hills[..at], urgent)

    proof next_turn_resumes(tasks, hills, urgent, place, at)
    turn = legs[at].turn
    if turn.task != urgent { push_turn(edit turns, turn, proof_only(tasks)) }
  }

  step_count = tasks[urgent].step_count
  if step_count > 0 { turns.push(Turn { task: urgent, from: 0, to: step_count }) }
  for at in place..legs.size {
    invariant turns == moved_to(tasks, hills[..at], urgent, place)

    proof next_turn_resumes(tasks, hills, urgent, place, at)
    turn = legs[at].turn
    if turn.task != urgent { push_turn(edit turns, turn, proof_only(tasks)) }
  }

  turns
}

// The claims about an urgent task are written in these terms.

// Whether `others` is the list with an empty task in place of this one, so that no number changes.
pub spec fn leaves_out(others: [Task], tasks: [Task], task: Size) -> Bool {
  task < others.size
    and others.size == tasks.size
    and others[task].step_count == 0
    and every at in 0..tasks.size { at == task or identical(others[at], tasks[at]) }
}

// The turn that runs all of a task, unless it has no steps.
pub spec fn all_at_once(tasks: [Task], task: Size) -> [Turn] {
  require task < tasks.size

  if tasks[task].step_count == 0 {
    []
  } else {
    [Turn { task, from: 0, to: tasks[task].step_count }]
  }
}

// The other tasks' turns, joined where only this task came between two of the same task's.
pub spec fn without_task(turns: [Turn], task: Int) -> [Turn] {
  claim every turn in result { task != turn.task }

  last = turns.last() else return []
  earlier = without_task(turns[..turns.size - 1], task)
  if task == last.task { earlier } else { with_turn(earlier, last) }
}

// Whether the turns are an interleaving in which each turn runs exactly one hill.
pub spec fn is_hill_by_hill(tasks: [Task], turns: [Turn]) -> Bool {
  is_interleaving(tasks, turns) and every turn in turns { is_one_hill(tasks, turn) }
}

pub spec fn is_one_hill(tasks: [Task], turn: Turn) -> Bool {
  turn.task < tasks.size and any at in 0..tasks[turn.task].hills.size {
    turn.from == steps_in(tasks[turn.task].hills, at)
      and turn.to == steps_in(tasks[turn.task].hills, at + 1)
  }
}

// The other tasks' turns, with the whole of this task after those that were among the first
// `place`.
pub spec fn moved_to(tasks: [Task], turns: [Turn], task: Size, place: Int) -> [Turn] {
  require task < tasks.size

  if turns.size <= max(place, 0) { return without_task(turns, task) + all_at_once(tasks, task) }
  earlier = moved_to(tasks, turns[..turns.size - 1], task, place)
  last = turns[turns.size - 1]
  if last.task == task { earlier } else { with_turn(earlier, last) }
}

// Whether `turns` has the task at the first place among the hills that keeps their peak, or leaves
// the hills as they are if there's none.
pub spec fn is_earliest(tasks: [Task], hills: [Turn], task: Size, turns: [Turn]) -> Bool {
  require task < tasks.size, keeps_order(tasks, hills)

  peak = peak_of(replay(tasks, hills))
  if every place in 0..=hills.size {
    not has_peak(tasks, moved_to(tasks, hills, task, place), peak)
  } {
    return turns == joined(hills)
  }

  has_peak(tasks, turns, peak) and any place in 0..=hills.size {
    turns == moved_to(tasks, hills, task, place) and every earlier in 0..place {
      not has_peak(tasks, moved_to(tasks, hills, task, earlier), peak)
    }
  }
}

// How many of the other tasks' steps run before this one ends.
pub spec fn wait_of(turns: [Turn], task: Int) -> Int {
  last = turns.last() else return 0
  if last.task == task { others_steps(turns, task) } else { wait_of(turns[..turns.size - 1], task) }
}

pub spec fn others_steps(turns: [Turn], task: Int) -> Int {
  turns.sum(turn => if turn.task == task { 0 } else { turn.to - turn.from })
}
