// Why an urgent task never ends later than it usually would. If it fits at a later place, it also
// fits where it usually ends. Either every hill before that releases, so that the use is at its
// lowest so far, or no hill after it does, so that waiting frees nothing.

part of urgent

internal spec fn releases_come_first(legs: [Leg]) -> Bool {
  every j in 0..legs.size {
    every i in 0..j { legs[i].net < 0 or legs[j].net >= 0 }
  }
}

// The place just after the task's last leg.
spec fn end_of(legs: [Leg], urgent: Int) -> Int {
  claim 0 <= result <= legs.size
  claim result == 0 or legs[result - 1].turn.task == urgent

  last = legs.last() else return 0
  if last.turn.task == urgent { legs.size } else { end_of(legs[..legs.size - 1], urgent) }
}

spec fn steps_run(tasks: [Task], legs: [Leg], urgent: Size) -> [Int] {
  require urgent < tasks.size

  done = steps_done(turns_of(legs), urgent)
  if 0 <= done <= tasks[urgent].changes.size { tasks[urgent].changes[..done] } else { [] }
}

proof fn usual_adds_up(tasks: [Task], legs: [Leg], urgent: Size) {
  require are_legs(tasks, legs), urgent < tasks.size

  spec run = replay(tasks, turns_of(legs))
  spec own = steps_run(tasks, legs, urgent)
  claim run.sum() == others_level(legs, urgent) + own.sum()
  claim if every leg in legs { leg.net < 0 } {
    others_level(legs, urgent) + peak_of(own) <= peak_of(run)
  }

  if legs.last() is some(last) {
    earlier = legs[..legs.size - 1]
    changes = tasks[last.turn.task].changes
    usual_adds_up(tasks, earlier, urgent)
    prove turns_of(legs)[..legs.size - 1] == turns_of(earlier)
    peak_of_joined(replay(tasks, turns_of(earlier)), changes[last.turn.from..last.turn.to])
    if last.turn.task == urgent {
      prove own == steps_run(tasks, earlier, urgent) + changes[last.turn.from..last.turn.to]
      peak_of_joined(steps_run(tasks, earlier, urgent), changes[last.turn.from..last.turn.to])
    }
  }
}

// From its usual end on, the others run on what the task leaves, as they usually do.
proof fn usual_end_is_no_worse(tasks: [Task], legs: [Leg], urgent: Size) {
  require are_legs(tasks, legs), urgent < tasks.size
  require steps_done(turns_of(legs), urgent) == tasks[urgent].step_count

  spec end = end_of(legs, urgent)
  spec peak = peak_of(replay(tasks, turns_of(legs)))
  claim peak_at(tasks[urgent], legs, urgent, end)
    <= max(peak, peak_at(tasks[urgent], legs[..end], urgent, end))
  claim if every leg in legs[..end] { leg.net < 0 } {
    others_level(legs[..end], urgent) + tasks[urgent].bounds.highest <= peak
  }

  if end < legs.size {
    earlier = legs[..legs.size - 1]
    turn = legs[legs.size - 1].turn
    usual_end_is_no_worse(tasks, earlier, urgent)
    usual_adds_up(tasks, earlier, urgent)
    peak_of_joined(replay(tasks, turns_of(earlier)), tasks[turn.task].changes[turn.from..turn.to])
  } else {
    usual_adds_up(tasks, legs, urgent)
  }
}

proof fn waiting_frees_nothing(task: Task, legs: [Leg], urgent: Int, end: Int, place: Int) {
  require 0 <= end <= min(place, legs.size)

  spec peak = peak_at(task, legs, urgent, place)
  claim others_peak(legs[..end], urgent) <= peak
  claim if every at in end..legs.size { legs[at].net >= 0 } {
    others_level(legs[..end], urgent) + task.bounds.highest <= peak
  }

  if end < legs.size {
    waiting_frees_nothing(task, legs[..legs.size - 1], urgent, end, place)
  }
}

proof fn turn_adds_its_steps(tasks: [Task], turns: [Turn], turn: Turn, urgent: Int) {
  require keeps_order(tasks, turns), resumes(tasks, turns, turn)
  claim others_steps(with_turn(turns, turn), urgent) == others_steps(turns + [turn], urgent)
  claim wait_of(with_turn(turns, turn), urgent) == wait_of(turns + [turn], urgent)
}

proof fn joining_keeps_the_wait(tasks: [Task], turns: [Turn], urgent: Int) {
  require keeps_order(tasks, turns)
  claim others_steps(joined(turns), urgent) == others_steps(turns, urgent)
  claim wait_of(joined(turns), urgent) == wait_of(turns, urgent)

  if turns.last() is some(last) {
    earlier = turns[..turns.size - 1]
    joining_keeps_the_wait(tasks, earlier, urgent)
    joining_changes_no_step(tasks, earlier)
    turn_adds_its_steps(tasks, joined(earlier), last, urgent)
  }
}

proof fn removing_keeps_the_others_steps(tasks: [Task], turns: [Turn], urgent: Int) {
  require keeps_order(tasks, turns)

  spec rest = without_task(turns, urgent)
  claim others_steps(rest, urgent) == others_steps(turns, urgent) and wait_of(rest, urgent) == 0

  if turns.last() is some(last) {
    earlier = turns[..turns.size - 1]
    removing_keeps_the_others_steps(tasks, earlier, urgent)
    removing_keeps_order(tasks, earlier, urgent)
  }
}

proof fn moved_waits_for_its_place(tasks: [Task], turns: [Turn], urgent: Size, place: Int) {
  require keeps_order(tasks, turns), urgent < tasks.size, 0 <= place <= turns.size
  claim wait_of(moved_to(tasks, turns, urgent, place), urgent)
    <= others_steps(turns[..place], urgent)

  if turns.size == place {
    removing_keeps_the_others_steps(tasks, turns, urgent)
    steps_only_add(tasks, turns, urgent, 0)
  } else {
    earlier = turns[..turns.size - 1]
    moved_waits_for_its_place(tasks, earlier, urgent, place)
  }
}

proof fn steps_only_add(tasks: [Task], turns: [Turn], urgent: Int, count: Int) {
  require keeps_order(tasks, turns), 0 <= count <= turns.size
  claim others_steps(turns[..count], urgent) <= others_steps(turns, urgent)

  if count < turns.size {
    steps_only_add(tasks, turns[..turns.size - 1], urgent, count)
  }
}

proof fn usual_waits_for_its_end(legs: [Leg], urgent: Int) {
  claim wait_of(turns_of(legs), urgent)
    == others_steps(turns_of(legs)[..end_of(legs, urgent)], urgent)

  if legs.size > 0 { usual_waits_for_its_end(legs[..legs.size - 1], urgent) }
}

proof fn first_fit_is_by_the_usual_end(
  tasks: [Task],
  legs: [Leg],
  urgent: Size,
  peak: Int,
  place: Size,
) {
  require are_legs(tasks, legs), urgent < tasks.size, releases_come_first(legs)
  require steps_done(turns_of(legs), urgent) == tasks[urgent].step_count
  require peak == peak_of(replay(tasks, turns_of(legs))),
    is_first_fit(tasks[urgent], legs, urgent, peak, place)
  claim place <= end_of(legs, urgent)

  end = end_of(legs, urgent)
  if place > end {
    usual_end_is_no_worse(tasks, legs, urgent)
    waiting_frees_nothing(tasks[urgent], legs, urgent, end, place)
  }
}

internal proof fn first_fit_is_no_later(
  tasks: [Task],
  legs: [Leg],
  urgent: Size,
  peak: Int,
  place: Size?,
) {
  require are_legs(tasks, legs), urgent < tasks.size, releases_come_first(legs)
  require is_interleaving(tasks, turns_of(legs))
  require peak == peak_of(replay(tasks, turns_of(legs))),
    is_first_fit(tasks[urgent], legs, urgent, peak, place)
  claim wait_of(turns_at(tasks, legs, urgent, place), urgent)
    <= wait_of(joined(turns_of(legs)), urgent)

  if place is some(first) {
    hills = turns_of(legs)
    end = end_of(legs, urgent)
    first_fit_is_by_the_usual_end(tasks, legs, urgent, peak, first)
    moved_waits_for_its_place(tasks, hills, urgent, first)
    prefix_keeps_order(tasks, hills, end)
    steps_only_add(tasks, hills[..end], urgent, first)
    usual_waits_for_its_end(legs, urgent)
    joining_keeps_the_wait(tasks, hills, urgent)
  }
}
