// Why the turns that follow an urgent task are those of a list that doesn't have it.

part of urgent

proof fn others_run_alike(tasks: [Task], others: [Task], urgent: Size, turns: [Turn]) {
  require leaves_out(others, tasks, urgent), keeps_order(tasks, turns)
  require every turn in turns { turn.task != urgent }
  claim keeps_order(others, turns) and replay(others, turns) == replay(tasks, turns)
  claim steps_done(turns, urgent) == 0

  if turns.size > 0 {
    others_run_alike(tasks, others, urgent, turns[..turns.size - 1])
  }
}

proof fn others_are_not_overtaken(tasks: [Task], others: [Task], urgent: Size, turns: [Turn]) {
  require leaves_out(others, tasks, urgent),
    keeps_order(tasks, turns),
    none_is_overtaken(tasks, turns)
  claim none_is_overtaken(others, without_task(turns, urgent))

  removing_keeps_order(tasks, turns, urgent)
}

proof fn others_keep_their_order(tasks: [Task], others: [Task], urgent: Size, turns: [Turn]) {
  require leaves_out(others, tasks, urgent)
  require keeps_order(tasks, turns), runs_hills_in_order(tasks, turns)
  claim runs_hills_in_order(others, without_task(turns, urgent))

  if turns.size > 0 {
    others_keep_their_order(tasks, others, urgent, turns[..turns.size - 1])
    others_are_not_overtaken(tasks, others, urgent, turns)
  }
}

internal proof fn others_get_their_own_turns(
  tasks: [Task],
  others: [Task],
  urgent: Size,
  usual: Schedule,
  rest: [Turn],
) {
  require leaves_out(others, tasks, urgent)
  require is_usual_order(tasks, usual.turns), is_usual_order(others, rest)
  claim without_task(usual.turns, urgent) == rest
  claim has_peak(
    tasks,
    all_at_once(tasks, urgent) + rest,
    peak_of(tasks[urgent].changes + replay(others, rest)),
  )

  removing_keeps_order(tasks, usual.turns, urgent)
  any_task_can_go_first(tasks, usual.turns, urgent)
  others_run_alike(tasks, others, urgent, without_task(usual.turns, urgent))
  others_keep_their_order(tasks, others, urgent, usual.turns)
  orders_are_the_same(others, without_task(usual.turns, urgent), rest)
}

proof fn only_others_follow(tasks: [Task], urgent: Size, rest: [Turn]) {
  require urgent < tasks.size, keeps_order(tasks, all_at_once(tasks, urgent) + rest)
  claim keeps_order(tasks, rest) and every turn in rest { turn.task != urgent }

  if rest.size > 0 {
    only_others_follow(tasks, urgent, rest[..rest.size - 1])
    others_can_follow(tasks, urgent, rest[..rest.size - 1])
  }
}

internal proof fn rest_interleaves_the_others(
  tasks: [Task],
  others: [Task],
  urgent: Size,
  rest: Schedule,
) {
  require leaves_out(others, tasks, urgent)

  spec turns = all_at_once(tasks, urgent) + rest.turns

  require is_interleaving(tasks, turns)

  claim is_interleaving(others, rest.turns)
  claim replay(tasks, turns) == tasks[urgent].changes + replay(others, rest.turns)

  only_others_follow(tasks, urgent, rest.turns)
  others_can_follow(tasks, urgent, rest.turns)
  others_run_alike(tasks, others, urgent, rest.turns)
}
