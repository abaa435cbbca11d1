// Why the hills run in order of rank, and those that tie run in the order of their tasks.

part of parallel

spec fn has_ties_by_task(ranking: [RankedHill]) -> Bool {
  opaque

  every j in 0..ranking.size {
    every i in 0..j {
      if ranking[i].rank == ranking[j].rank { ranking[i].task < ranking[j].task }
    }
  }
}

proof fn ties_start_in_task_order(tasks: [Task], count: Size) {
  require count <= tasks.size
  claim has_ties_by_task(hills_by_task(tasks, count))

  if count > 0 {
    ties_start_in_task_order(tasks, count - 1)
    no_hill_is_missed(tasks, count - 1)
  }
}

proof fn sorting_keeps_ties_by_task(tasks: [Task], ranking: [RankedHill]) {
  require tasks.size <= 1 << 48
  require keeps_ties(ranking, hills_by_task(tasks, tasks.size), (a, b) => a.rank < b.rank)
  claim has_ties_by_task(ranking)

  // The hills were listed by task, and the sort is stable.
  ties_start_in_task_order(tasks, tasks.size)
}

// Just after a hill has run, a task has run exactly its hills that rank below this.
spec fn rank_reached(ranked: RankedHill, task: Int) -> Int {
  if task <= ranked.task { ranked.rank + 1 } else { ranked.rank }
}

spec fn has_run_below(task: Task, done: Int, rank: Int) -> Bool {
  every at in 0..task.hills.size {
    if task.hills[at].rank() < rank {
      done >= steps_in(task.hills, at + 1)
    } else {
      done <= steps_in(task.hills, at)
    }
  }
}

proof fn task_keeps_up(tasks: [Task], ranking: [RankedHill], at: Int, turns: [Turn], task: Int) {
  require is_by_rank(ranking, tasks), has_ties_by_task(ranking), 0 <= at < ranking.size
  require follows(tasks, ranking[..at + 1], turns), 0 <= task < tasks.size
  claim has_run_below(tasks[task], steps_done(turns, task), rank_reached(ranking[at], task))

  rank = rank_reached(ranking[at], task)
  hills = tasks[task].hills
  cut = hills_done(ranking[..at + 1], task)
  prove count_below(ranking[at + 1..], task, rank) == 0
  prove cut == count_below(ranking, task, rank)
  no_rank_is_missed(tasks, tasks.size, task, rank)
  low_ranks_come_first(hills, rank)
}

proof fn ranking_lets_none_overtake(tasks: [Task], ranking: [RankedHill], at: Int, turns: [Turn]) {
  require is_by_rank(ranking, tasks), has_ties_by_task(ranking), 0 <= at < ranking.size
  require follows(tasks, ranking[..at + 1], turns)
  claim none_is_overtaken(tasks, turns)

  prove every task in 0..tasks.size {
    has_run_below(tasks[task], steps_done(turns, task), rank_reached(ranking[at], task))
  } by {
    task_keeps_up(tasks, ranking, at, turns, task)
  }
}
