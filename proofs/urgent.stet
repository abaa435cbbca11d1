// Why the search finds the earliest place, and why moving a task there gives an interleaving.

part of urgent

internal spec fn turns_of(legs: [Leg]) -> [Turn] { legs.map(leg => leg.turn) }

// Whether the legs keep each task's order, and have their steps' peaks and nets.
internal spec fn are_legs(tasks: [Task], legs: [Leg]) -> Bool {
  claim if result { keeps_order(tasks, turns_of(legs)) }

  last = legs.last() else return true
  earlier = legs[..legs.size - 1]
  are_legs(tasks, earlier)
    and resumes(tasks, turns_of(earlier), last.turn)
    and last.peak == peak_of(tasks[last.turn.task].changes[last.turn.from..last.turn.to])
    and last.net == tasks[last.turn.task].changes[last.turn.from..last.turn.to].sum()
}

spec fn others_level(legs: [Leg], urgent: Int) -> Int {
  last = legs.last() else return 0
  others_level(legs[..legs.size - 1], urgent) + if last.turn.task == urgent { 0 } else { last.net }
}

spec fn others_peak(legs: [Leg], urgent: Int) -> Int {
  last = legs.last() else return 0
  earlier = legs[..legs.size - 1]
  if last.turn.task == urgent { return others_peak(earlier, urgent) }
  max(others_peak(earlier, urgent), others_level(earlier, urgent) + last.peak)
}

// The peak of the whole, if the task runs at this place.
internal spec fn peak_at(task: Task, legs: [Leg], urgent: Int, place: Int) -> Int {
  if legs.size <= max(place, 0) {
    return max(others_peak(legs, urgent), others_level(legs, urgent) + task.bounds.highest)
  }

  last = legs[legs.size - 1]
  earlier = legs[..legs.size - 1]
  if last.turn.task == urgent { return peak_at(task, earlier, urgent, place) }
  max(
    peak_at(task, earlier, urgent, place),
    others_level(earlier, urgent) + task.bounds.max_net + last.peak,
  )
}

internal spec fn is_first_fit(
  task: Task,
  legs: [Leg],
  urgent: Int,
  peak: Int,
  place: Size?,
) -> Bool {
  if place is some(first) {
    first <= legs.size
      and peak_at(task, legs, urgent, first) <= peak
      and every earlier in 0..first { peak_at(task, legs, urgent, earlier) > peak }
  } else {
    every earlier in 0..=legs.size { peak_at(task, legs, urgent, earlier) > peak }
  }
}

proof fn others_add_up(tasks: [Task], legs: [Leg], urgent: Int) {
  require are_legs(tasks, legs)

  spec rest = without_task(turns_of(legs), urgent)
  claim keeps_order(tasks, rest)
  claim replay(tasks, rest).sum() == others_level(legs, urgent)
  claim peak_of(replay(tasks, rest)) == others_peak(legs, urgent)

  if legs.last() is some(last) {
    earlier = legs[..legs.size - 1]
    before = without_task(turns_of(earlier), urgent)
    others_add_up(tasks, earlier, urgent)
    removing_keeps_order(tasks, turns_of(earlier), urgent)
    prove turns_of(legs)[..legs.size - 1] == turns_of(earlier)
    if last.turn.task != urgent {
      adding_keeps_order(tasks, before, last.turn)
      peak_of_joined(
        replay(tasks, before),
        tasks[last.turn.task].changes[last.turn.from..last.turn.to],
      )
    }
  }
}

proof fn others_level_fits(tasks: [Task], legs: [Leg], urgent: Int, count: Int) {
  require are_legs(tasks, legs), 0 <= count <= legs.size
  require tasks.sum(each => peak_of(each.changes)) - tasks.sum(each => valley_of(each.changes))
    <= Int.max_value()
  claim Int.min_value() <= others_level(legs[..count], urgent) <= Int.max_value()

  rest = without_task(turns_of(legs[..count]), urgent)
  others_add_up(tasks, legs[..count], urgent)
  peaks_add_up(tasks, rest)
  valleys_add_up(tasks, rest)
}

proof fn moved_keeps_order(tasks: [Task], turns: [Turn], urgent: Size, place: Int) {
  require keeps_order(tasks, turns), urgent < tasks.size

  spec moved = moved_to(tasks, turns, urgent, place)
  claim keeps_order(tasks, moved) and takes_longest_turns(moved)
  claim every task in 0..tasks.size {
    steps_done(moved, task)
      == if task == urgent { tasks[urgent].step_count } else { steps_done(turns, task) }
  }

  if turns.size <= max(place, 0) {
    removing_keeps_order(tasks, turns, urgent)
  } else {
    earlier = turns[..turns.size - 1]
    moved_keeps_order(tasks, earlier, urgent, place)
  }
}

proof fn next_turn_resumes(tasks: [Task], turns: [Turn], urgent: Size, place: Int, at: Int) {
  require keeps_order(tasks, turns), urgent < tasks.size, 0 <= at < turns.size

  spec rest = without_task(turns[..at], urgent)
  spec moved = moved_to(tasks, turns[..at], urgent, place)
  claim keeps_order(tasks, rest) and keeps_order(tasks, moved)
  claim turns[at].task == urgent
    or (resumes(tasks, rest, turns[at]) and resumes(tasks, moved, turns[at]))

  prefix_keeps_order(tasks, turns, at + 1)
  removing_keeps_order(tasks, turns[..at], urgent)
  moved_keeps_order(tasks, turns[..at], urgent, place)
}

proof fn moved_adds_up(tasks: [Task], legs: [Leg], urgent: Size, place: Int) {
  require are_legs(tasks, legs), urgent < tasks.size

  spec moved = moved_to(tasks, turns_of(legs), urgent, place)
  claim keeps_order(tasks, moved)
  claim replay(tasks, moved).sum() == others_level(legs, urgent) + tasks[urgent].changes.sum()
  claim peak_of(replay(tasks, moved)) == peak_at(tasks[urgent], legs, urgent, place)

  moved_keeps_order(tasks, turns_of(legs), urgent, place)
  if legs.size <= max(place, 0) {
    rest = without_task(turns_of(legs), urgent)
    others_add_up(tasks, legs, urgent)
    prove replay(tasks, moved) == replay(tasks, rest) + tasks[urgent].changes
    peak_of_joined(replay(tasks, rest), tasks[urgent].changes)
  } else {
    earlier = legs[..legs.size - 1]
    turn = legs[legs.size - 1].turn
    before = moved_to(tasks, turns_of(earlier), urgent, place)
    moved_adds_up(tasks, earlier, urgent, place)
    moved_keeps_order(tasks, turns_of(earlier), urgent, place)
    if turn.task != urgent {
      adding_keeps_order(tasks, before, turn)
      peak_of_joined(replay(tasks, before), tasks[turn.task].changes[turn.from..turn.to])
    }
  }
}

proof fn removing_skips_a_turn(turns: [Turn], turn: Turn, urgent: Int) {
  spec rest = without_task(turns, urgent)
  claim without_task(with_turn(turns, turn), urgent)
    == if turn.task == urgent { rest } else { with_turn(rest, turn) }
}

proof fn removing_twice(turns: [Turn], urgent: Int) {
  claim without_task(without_task(turns, urgent), urgent) == without_task(turns, urgent)

  if turns.size > 0 { removing_twice(turns[..turns.size - 1], urgent) }
}

proof fn joining_leaves_the_others(turns: [Turn], urgent: Int) {
  claim without_task(joined(turns), urgent) == without_task(turns, urgent)

  if turns.last() is some(last) {
    earlier = turns[..turns.size - 1]
    joining_leaves_the_others(earlier, urgent)
  }
}

proof fn moved_leaves_the_others(tasks: [Task], turns: [Turn], urgent: Size, place: Int) {
  require urgent < tasks.size

  spec moved = moved_to(tasks, turns, urgent, place)
  claim without_task(moved, urgent) == without_task(turns, urgent)
  claim if place == 0 {
    moved == all_at_once(tasks, urgent) + without_task(turns, urgent)
  }

  if turns.size <= max(place, 0) {
    removing_twice(turns, urgent)
  } else {
    earlier = turns[..turns.size - 1]
    moved_leaves_the_others(tasks, earlier, urgent, place)
    removing_skips_a_turn(moved_to(tasks, earlier, urgent, place), turns[turns.size - 1], urgent)
  }
}

internal spec fn turns_at(tasks: [Task], legs: [Leg], urgent: Size, place: Size?) -> [Turn] {
  require urgent < tasks.size

  if place is some(first) {
    moved_to(tasks, turns_of(legs), urgent, first)
  } else {
    joined(turns_of(legs))
  }
}

internal proof fn first_fit_is_an_interleaving(
  tasks: [Task],
  legs: [Leg],
  urgent: Size,
  peak: Int,
  place: Size?,
) {
  require are_legs(tasks, legs), urgent < tasks.size, is_interleaving(tasks, turns_of(legs))
  require peak == peak_of(replay(tasks, turns_of(legs))),
    is_first_fit(tasks[urgent], legs, urgent, peak, place)

  spec turns = turns_at(tasks, legs, urgent, place)
  claim is_interleaving(tasks, turns) and takes_longest_turns(turns)
  claim peak_of(replay(tasks, turns)) <= peak
  claim without_task(turns, urgent) == without_task(joined(turns_of(legs)), urgent)

  joining_leaves_the_others(turns_of(legs), urgent)
  if place is some(first) {
    moved_keeps_order(tasks, turns_of(legs), urgent, first)
    moved_adds_up(tasks, legs, urgent, first)
    moved_leaves_the_others(tasks, turns_of(legs), urgent, first)
  } else {
    joining_changes_no_step(tasks, turns_of(legs))
  }
}

internal proof fn first_fit_is_earliest(
  tasks: [Task],
  legs: [Leg],
  urgent: Size,
  peak: Int,
  place: Size?,
) {
  require are_legs(tasks, legs), urgent < tasks.size
  require peak == peak_of(replay(tasks, turns_of(legs))),
    is_first_fit(tasks[urgent], legs, urgent, peak, place)

  spec hills = turns_of(legs)
  spec turns = turns_at(tasks, legs, urgent, place)

  require has_peak(tasks, turns, peak)

  spec at_front = all_at_once(tasks, urgent) + without_task(joined(hills), urgent)
  claim is_earliest(tasks, hills, urgent, turns)
  claim if has_peak(tasks, at_front, peak) { turns == at_front }

  prove every other in 0..=legs.size {
    if has_peak(tasks, moved_to(tasks, hills, urgent, other), peak) {
      peak_at(tasks[urgent], legs, urgent, other) == peak
    }
  } by {
    moved_adds_up(tasks, legs, urgent, other)
  }

  joining_leaves_the_others(hills, urgent)
  moved_leaves_the_others(tasks, hills, urgent, 0)
}
