// Why the hills run in order of urgency, and those that tie run in the order of their tasks.

part of parallel

spec fn has_ties_by_task(queue: [Entry]) -> Bool {
  opaque

  every j in 0..queue.size {
    every i in 0..j {
      if queue[i].rank == queue[j].rank { queue[i].task < queue[j].task }
    }
  }
}

proof fn entries_have_ties_by_task(tasks: [Task], count: Size) {
  require count <= tasks.size
  claim has_ties_by_task(entries_of(tasks, count))

  if count > 0 {
    entries_have_ties_by_task(tasks, count - 1)
    entries_have_every_hill(tasks, count - 1)
  }
}

proof fn sorting_keeps_ties_by_task(tasks: [Task], queue: [Entry]) {
  require tasks.size <= 1 << 48
  require keeps_ties(queue, entries_of(tasks, tasks.size), (a, b) => a.rank < b.rank)
  claim has_ties_by_task(queue)

  // The entries were listed by task, and the sort is stable.
  entries_have_ties_by_task(tasks, tasks.size)
}

// Just after an entry has run, a task has run exactly its hills that rank below this.
spec fn rank_reached(entry: Entry, task: Int) -> Int {
  if task <= entry.task { entry.rank + 1 } else { entry.rank }
}

spec fn has_run_below(task: Task, done: Int, rank: Int) -> Bool {
  every at in 0..task.hills.size {
    if task.hills[at].rank() < rank {
      done >= steps_in(task.hills, at + 1)
    } else {
      done <= steps_in(task.hills, at)
    }
  }
}

proof fn task_keeps_up(tasks: [Task], queue: [Entry], at: Int, turns: [Turn], task: Int) {
  require is_by_rank(queue, tasks), has_ties_by_task(queue), 0 <= at < queue.size
  require follows(tasks, queue[..at + 1], turns), 0 <= task < tasks.size
  claim has_run_below(tasks[task], steps_done(turns, task), rank_reached(queue[at], task))

  rank = rank_reached(queue[at], task)
  hills = tasks[task].hills
  cut = hills_done(queue[..at + 1], task)
  prove count_below(queue[at + 1..], task, rank) == 0
  prove cut == count_below(queue, task, rank)
  entries_have_every_rank(tasks, tasks.size, task, rank)
  low_ranks_come_first(hills, rank)
}

proof fn queue_lets_none_overtake(tasks: [Task], queue: [Entry], at: Int, turns: [Turn]) {
  require is_by_rank(queue, tasks), has_ties_by_task(queue), 0 <= at < queue.size
  require follows(tasks, queue[..at + 1], turns)
  claim none_is_overtaken(tasks, turns)

  prove every task in 0..tasks.size {
    has_run_below(tasks[task], steps_done(turns, task), rank_reached(queue[at], task))
  } by {
    task_keeps_up(tasks, queue, at, turns, task)
  }
}
