// Why the legs that are kept are the usual order's hills, and what follows for an urgent task.

part of parallel

// Whether the legs are this ranking's hills, and make up these turns.
spec fn records(tasks: [Task], ranking: [RankedHill], legs: [Leg], turns: [Turn]) -> Bool {
  opaque

  legs.size == ranking.size
    and are_legs(tasks, legs)
    and joined(turns_of(legs)) == turns
    and every at in 0..legs.size {
      is_one_hill(tasks, legs[at].turn) and (legs[at].net < 0) == (ranking[at].rank < 0)
    }
}

// Whether the leg is the hill at this position in the ranking.
spec fn is_leg_at(tasks: [Task], ranking: [RankedHill], at: Int, leg: Leg) -> Bool {
  require has_every_hill(ranking, tasks), 0 <= at < ranking.size

  owner = ranking[at].task
  hills = tasks[owner].hills
  done = hills_done(ranking[..at], owner)
  done < hills.size
    and leg.peak == hills[done].peak
    and leg.net == hills[done].net
    and leg.turn.task == owner
    and leg.turn.from == steps_in(hills, done)
    and leg.turn.to == steps_in(hills, done + 1)
}

proof fn leg_is_recorded(
  tasks: [Task],
  ranking: [RankedHill],
  at: Int,
  legs: [Leg],
  turns: [Turn],
  leg: Leg,
) {
  require has_every_hill(ranking, tasks), is_by_rank(ranking, tasks), 0 <= at < ranking.size
  require records(tasks, ranking[..at], legs, turns), resumes(tasks, turns, leg.turn)
  require is_leg_at(tasks, ranking, at, leg)
  claim records(tasks, ranking[..at + 1], legs + [leg], with_turn(turns, leg.turn))

  owner = ranking[at].task
  hills = tasks[owner].hills
  done = hills_done(ranking[..at], owner)
  prove hills[done].rank() == ranking[at].rank by {
    cut_splits_by_rank(tasks, ranking, at, at, owner)
    cut_splits_by_rank(tasks, ranking, at, at + 1, owner)
  }

  hill_in_outline(hills, tasks[owner].changes, done)
  joining_changes_no_step(tasks, turns_of(legs))
}

proof fn legs_are_the_hills(tasks: [Task], ranking: [RankedHill], legs: [Leg], turns: [Turn]) {
  require is_by_rank(ranking, tasks),
    records(tasks, ranking, legs, turns),
    is_interleaving(tasks, turns)
  claim are_legs(tasks, legs) and releases_come_first(legs)
  claim is_hill_by_hill(tasks, turns_of(legs)) and joined(turns_of(legs)) == turns

  joining_changes_no_step(tasks, turns_of(legs))
}

proof fn urgent_turns_are_right(
  tasks: [Task],
  legs: [Leg],
  urgent: Size,
  place: Size?,
  usual: Schedule,
) {
  require are_legs(tasks, legs), releases_come_first(legs), urgent < tasks.size
  require is_hill_by_hill(tasks, turns_of(legs)), joined(turns_of(legs)) == usual.turns
  require is_usual_order(tasks, usual.turns)

  spec peak = peak_of(replay(tasks, usual.turns))

  require is_unavoidable(tasks, peak), is_first_fit(tasks[urgent], legs, urgent, peak, place)

  spec turns = turns_at(tasks, legs, urgent, place)
  spec others = without_task(usual.turns, urgent)
  spec first = all_at_once(tasks, urgent) + others
  claim has_peak(tasks, turns, peak) and takes_longest_turns(turns)
  claim without_task(turns, urgent) == others
    and wait_of(turns, urgent) <= wait_of(usual.turns, urgent)
  claim if has_peak(tasks, first, peak) { turns == first }
  claim any hills: Schedule {
    is_hill_by_hill(tasks, hills.turns)
      and is_usual_order(tasks, joined(hills.turns))
      and is_earliest(tasks, hills.turns, urgent, turns)
  }

  joining_changes_no_step(tasks, turns_of(legs))
  first_fit_is_an_interleaving(tasks, legs, urgent, peak, place)
  first_fit_is_earliest(tasks, legs, urgent, peak, place)
  first_fit_is_no_later(tasks, legs, urgent, peak, place)
}
