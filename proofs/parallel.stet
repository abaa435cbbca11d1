part of parallel

spec fn is_total(bounds: Bounds, tasks: [Task]) -> Bool {
  bounds.highest == tasks.sum(task => peak_of(task.changes))
    and bounds.lowest == tasks.sum(task => valley_of(task.changes))
    and bounds.min_net == tasks.sum(task => task.changes.sum())
    and bounds.max_net == bounds.min_net
}

spec fn total_extent(tasks: [Task]) -> Extent {
  claim result.highest - result.lowest == total_span(tasks)

  net = tasks.sum(task => task.changes.sum())
  Extent {
    lowest: tasks.sum(task => valley_of(task.changes)),
    highest: tasks.sum(task => peak_of(task.changes)),
    min_net: net,
    max_net: net,
  }
}

proof fn extent_of_tasks(tasks: [Task]) {
  require tasks.size <= 1 << 48

  spec whole = Work.side_by_side(tasks)
  claim whole.has_extent(total_extent(tasks))

  prove every order: Schedule {
    if is_interleaving(tasks, order.turns) {
      run = replay(tasks, order.turns)
      stays_in(run, total_extent(tasks)) and whole.reaches(valley_of(run), peak_of(run), run.sum())
    }
  } by {
    valleys_add_up(tasks, order.turns)
    peaks_add_up(tasks, order.turns)
    nets_add_up(tasks, order.turns)
  }

  extremes_are_reached(tasks)
}

spec fn hills_by_task(tasks: [Task], count: Size) -> [RankedHill] {
  require count <= tasks.size

  if count == 0 { return [] }
  hills_by_task(tasks, count - 1)
    + tasks[count - 1].hills.map(hill => RankedHill { task: count - 1, rank: hill.rank() })
}

spec fn hills_done(ranking: [RankedHill], task: Int) -> Int {
  ranking.count(ranked => ranked.task == task)
}

spec fn has_every_hill(ranking: [RankedHill], tasks: [Task]) -> Bool {
  (every ranked in ranking { ranked.task < tasks.size })
    and every task in 0..tasks.size { hills_done(ranking, task) == tasks[task].hills.size }
}

proof fn no_hill_is_missed(tasks: [Task], count: Size) {
  require count <= tasks.size
  claim has_every_hill(hills_by_task(tasks, count), tasks[..count])

  if count > 0 { no_hill_is_missed(tasks, count - 1) }
}

spec fn is_by_rank(ranking: [RankedHill], tasks: [Task]) -> Bool {
  tasks.size <= 1 << 48
    and is_permutation(ranking, hills_by_task(tasks, tasks.size))
    and ranking.sorted((a, b) => a.rank < b.rank)
}

// Whether the turns have run exactly the hills in this ranking.
spec fn follows(tasks: [Task], ranking: [RankedHill], turns: [Turn]) -> Bool {
  every task in 0..tasks.size {
    hills_done(ranking, task) <= tasks[task].hills.size
      and steps_done(turns, task) == steps_in(tasks[task].hills, hills_done(ranking, task))
  }
}

proof fn every_step_has_run(tasks: [Task], ranking: [RankedHill], turns: [Turn]) {
  require has_every_hill(ranking, tasks), follows(tasks, ranking, turns), keeps_order(tasks, turns)
  claim is_interleaving(tasks, turns)

  prove every task in tasks { steps_in(task.hills, task.hills.size) == task.step_count } by {
    outline_prefix(task.hills, task.changes, 0)
  }
}

spec fn count_below(ranking: [RankedHill], task: Int, rank: Int) -> Int {
  ranking.count(ranked => ranked.task == task and ranked.rank < rank)
}

proof fn no_rank_is_missed(tasks: [Task], count: Size, task: Int, rank: Int) {
  require count <= tasks.size, 0 <= task < tasks.size
  claim count_below(hills_by_task(tasks, count), task, rank)
    == if task < count { tasks[task].hills.count(hill => hill.rank() < rank) } else { 0 }

  if count > 0 { no_rank_is_missed(tasks, count - 1, task, rank) }
}

proof fn low_ranks_come_first(hills: [Hill], rank: Int) {
  require ranks_rise(hills)
  claim every at in 0..hills.size {
    (hills[at].rank() < rank) == (at < hills.count(hill => hill.rank() < rank))
  }

  if hills.size > 0 { low_ranks_come_first(hills[..hills.size - 1], rank) }
}

// Cutting the ranking on either side of a hill cuts every task's hills at that hill's rank.
proof fn cut_splits_by_rank(tasks: [Task], ranking: [RankedHill], at: Int, cut: Int, task: Int) {
  require is_by_rank(ranking, tasks),
    0 <= at < ranking.size,
    at <= cut <= at + 1,
    0 <= task < tasks.size
  claim splits_at_rank(tasks[task].hills, hills_done(ranking[..cut], task), ranking[at].rank)

  rank = ranking[at].rank
  prove count_below(ranking[cut..], task, rank) == 0
  prove count_below(ranking, task, rank) <= hills_done(ranking[..cut], task)
  prove hills_done(ranking[..cut], task) == count_below(ranking[..cut], task, rank + 1)
  prove hills_done(ranking[..cut], task) <= count_below(ranking, task, rank + 1)
  no_rank_is_missed(tasks, tasks.size, task, rank)
  no_rank_is_missed(tasks, tasks.size, task, rank + 1)
  low_ranks_come_first(tasks[task].hills, rank)
  low_ranks_come_first(tasks[task].hills, rank + 1)
}

proof fn next_hill_is_unavoidable(
  tasks: [Task],
  ranking: [RankedHill],
  at: Int,
  before: [Turn],
  after: [Turn],
) {
  require has_every_hill(ranking, tasks), is_by_rank(ranking, tasks), 0 <= at < ranking.size
  require keeps_order(tasks, before), follows(tasks, ranking[..at], before)
  require keeps_order(tasks, after), follows(tasks, ranking[..at + 1], after)

  spec owner = ranking[at].task
  spec done = hills_done(ranking[..at], owner)

  require done < tasks[owner].hills.size

  spec hill = tasks[owner].hills[done]

  require replay(tasks, after).sum() == replay(tasks, before).sum() + hill.net

  claim is_unavoidable(tasks, replay(tasks, before).sum() + hill.peak)

  prove hill.rank() == ranking[at].rank by {
    cut_splits_by_rank(tasks, ranking, at, at, owner)
    cut_splits_by_rank(tasks, ranking, at, at + 1, owner)
  }

  task_climbs_its_hill(tasks[owner], done)
  if hill.net < 0 {
    prove every task in 0..tasks.size {
      must_climb(tasks[task], steps_done(before, task), hill.peak)
    } by {
      cut_splits_by_rank(tasks, ranking, at, at, task)
      climb_lies_ahead(tasks[task], hills_done(ranking[..at], task), hill)
    }

    climb_is_unavoidable(tasks, before, owner, hill.peak)
  } else {
    prove every task in 0..tasks.size {
      must_descend(tasks[task], steps_done(after, task), hill.peak - hill.net)
    } by {
      cut_splits_by_rank(tasks, ranking, at, at + 1, task)
      descent_lies_behind(tasks[task], hills_done(ranking[..at + 1], task), hill)
    }

    descent_is_unavoidable(tasks, after, owner, hill.peak - hill.net)
  }
}
