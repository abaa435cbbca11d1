// Finds the usual order of some tasks, by running their hills in order of rank.

part of parallel

// The usual order, as far as the first `done` hills of the ranking. Its functions are inline, since
// a plan for a few short tasks is measurably slower otherwise.
type Planner {
  tasks: [Task],
  bounds: Bounds,
  ranking: List<RankedHill>,
  done: Size = 0,
  // How far each task has got.
  progress: List<Progress>,
  turns: List<Turn> = [],
  level: Int = 0,
  peak: Int = 0,
}
  claim is_total(@bounds, @tasks) and total_extent(@tasks).fits()
  claim has_every_hill(@ranking, @tasks) and is_by_rank(@ranking, @tasks)
  claim has_ties_by_task(@ranking)
  claim @done <= @ranking.size and follows(@tasks, @ranking[..@done], @turns)
  claim @progress.size == @tasks.size and every task in 0..@tasks.size {
    @progress[task].hills == hills_done(@ranking[..@done], task)
      and @progress[task].steps == steps_done(@turns, task)
  }
  claim runs_hills_in_order(@tasks, @turns) and takes_longest_turns(@turns)
  claim keeps_order(@tasks, @turns)
    and @level == replay(@tasks, @turns).sum()
    and @peak == peak_of(replay(@tasks, @turns))
  // Every interleaving goes at least this high. proofs/lowest_peak.stet says why.
  claim is_unavoidable(@tasks, @peak)

data Progress { hills: Size = 0, steps: Int = 0 }

inline fn Planner.of(tasks: [Task]) -> Planner fails TooLarge {
  claim if total_span(tasks) > Int.max_value() { fails :amount } else { succeeds }
  claim Work.side_by_side(tasks).fits() == succeeds
  claim if succeeds {
    identical(result.tasks, tasks) and result.done == 0 and result.turns.is_empty()
  }

  proof extent_of_tasks(tasks)
  Planner {
    tasks,
    bounds: bounds_together(tasks),
    ranking: hills_by_rank(tasks),
    progress: List.filled(tasks.size, Progress {}),
  }
}

inline fn Planner.run_all(edit self) {
  claim identical(@tasks, old @tasks) and @done == @ranking.size

  for at in @done..@ranking.size {
    invariant identical(@tasks, old @tasks) and @ranking == old @ranking and @done == at

    _ = @run_next()
  }
}

// Also lists the hills as they run, since looking up each one a second time would be slow.
inline fn Planner.run_all_as_legs(edit self) -> List<Leg> {
  proved require @done == 0, @turns.is_empty()
  claim identical(@tasks, old @tasks) and @done == @ranking.size
  claim records(@tasks, @ranking, result, @turns)

  var legs = List<Leg>()
  legs.reserve(@ranking.size)
  for at in 0..@ranking.size {
    // The legs so far are the hills that have run, and make up the turns so far.
    invariant records(@tasks, @ranking[..at], legs, @turns)

    spec before = @turns
    leg = @run_next()
    proof leg_is_recorded(@tasks, @ranking, at, legs, before, leg)
    legs.push(leg)
  }

  legs
}

// Runs the next hill of the ranking, and returns it.
inline fn Planner.run_next(edit self) -> Leg {
  proved require @done < @ranking.size
  claim identical(@tasks, old @tasks) and @ranking == old @ranking and @done == old @done + 1
  claim is_leg_at(@tasks, @ranking, old @done, result)
  claim resumes(@tasks, old @turns, result.turn) and @turns == with_turn(old @turns, result.turn)

  owner = @ranking[@done].task
  task = @tasks[owner]
  progress = @progress[owner]
  hill = task.hills[progress.hills]
  proof hill_in_outline(task.hills, task.changes, progress.hills)
  turn = Turn { task: owner, from: progress.steps, to: progress.steps + hill.step_count }
  proof peak_of_joined(replay(@tasks, @turns), task.changes[turn.from..turn.to])
  spec before = @turns
  push_turn(edit @turns, turn, proof_only(@tasks))
  proof next_hill_is_unavoidable(@tasks, @ranking, @done, before, @turns)
  proof ranking_lets_none_overtake(@tasks, @ranking, @done, @turns)
  proof peaks_add_up(@tasks, @turns)
  proof valleys_add_up(@tasks, @turns)

  @done += 1
  @progress[owner] = Progress { hills: progress.hills + 1, steps: turn.to }
  @peak = max(@peak, @level + hill.peak)
  @level += hill.net
  Leg { turn, peak: hill.peak, net: hill.net }
}

// The plan that the tasks get when none of them is urgent.
inline fn Planner.finish(take self) -> SideBySide {
  proved require @done == @ranking.size

  spec tasks = old @tasks
  claim result.profile.work == Work.side_by_side(tasks) and result.turns == old @turns
  claim is_usual_order(tasks, result.turns) and result.profile.best_peak() == old @peak
  claim is_total(result.profile.bounds, tasks)

  proof every_step_has_run(@tasks, @ranking, @turns)
  proof extent_of_tasks(@tasks)
  profile = Profile.with_fixed_net(@bounds, @peak, proof_only(Work.side_by_side(@tasks)))
  SideBySide { profile, turns: @turns }
}

fn bounds_together(tasks: [Task]) -> Bounds fails TooLarge {
  claim if succeeds { is_total(result, tasks) }
  claim if total_span(tasks) > Int.max_value() { fails :amount } else { succeeds }

  var bounds = Bounds.of([])
  for at, task in tasks {
    invariant is_total(bounds, tasks[..at])
    invariant bounds.highest - bounds.lowest == total_span(tasks[..at])

    prove total_span(tasks[at + 1..]) >= 0
    prove total_span(tasks[..at]) + span_of(task.changes) <= total_span(tasks)
    bounds = bounds.alongside(task.bounds)
  }

  bounds
}

// Stands for one hill in a ranking, which lists all the tasks' hills in the order that they run. A
// task's ranks rise, so the nth that names a task is that task's nth hill.
data RankedHill { task: Size, rank: Int }

fn hills_by_rank(tasks: [Task]) -> List<RankedHill> {
  claim has_every_hill(result, tasks) and is_by_rank(result, tasks) and has_ties_by_task(result)

  var ranking = List<RankedHill>()
  for at, task in tasks {
    invariant ranking == hills_by_task(tasks, at)

    ranking.append(task.hills.map(hill => RankedHill { task: at, rank: hill.rank() }))
  }

  proof no_hill_is_missed(tasks, tasks.size)
  ranking.sort_by_int(ranked => ranked.rank)
  proof sorting_keeps_ties_by_task(tasks, ranking)
  ranking
}
