part of parallel

spec fn is_total(bounds: Bounds, tasks: [Task]) -> Bool {
  bounds.highest == tasks.sum(task => peak_of(task.changes))
    and bounds.lowest == tasks.sum(task => valley_of(task.changes))
    and bounds.min_net == tasks.sum(task => task.changes.sum())
    and bounds.max_net == bounds.min_net
}

spec fn total_extent(tasks: [Task]) -> Extent {
  claim result.highest - result.lowest == total_span(tasks)

  net = tasks.sum(task => task.changes.sum())
  Extent {
    lowest: tasks.sum(task => valley_of(task.changes)),
    highest: tasks.sum(task => peak_of(task.changes)),
    min_net: net,
    max_net: net,
  }
}

proof fn extent_of_tasks(tasks: [Task]) {
  require tasks.size <= 1 << 48

  spec whole = Work.side_by_side(tasks)
  claim whole.has_extent(total_extent(tasks))

  prove every order: Schedule {
    if is_interleaving(tasks, order.turns) {
      run = replay(tasks, order.turns)
      stays_in(run, total_extent(tasks)) and whole.reaches(valley_of(run), peak_of(run), run.sum())
    }
  } by {
    valleys_add_up(tasks, order.turns)
    peaks_add_up(tasks, order.turns)
    nets_add_up(tasks, order.turns)
  }

  extremes_are_reached(tasks)
}

proof fn need_of_tasks(tasks: [Task], best: Schedule) {
  require is_interleaving(tasks, best.turns)

  spec run = replay(tasks, best.turns)

  require is_unavoidable(tasks, peak_of(run))

  claim Work.side_by_side(tasks).needs(0, peak_of(run))
}

spec fn entries_of(tasks: [Task], count: Size) -> [Entry] {
  require count <= tasks.size

  if count == 0 { return [] }
  entries_of(tasks, count - 1)
    + tasks[count - 1].hills.map(hill => Entry { task: count - 1, rank: hill.rank() })
}

spec fn hills_done(queue: [Entry], task: Int) -> Int { queue.count(entry => entry.task == task) }

spec fn has_every_hill(queue: [Entry], tasks: [Task]) -> Bool {
  (every entry in queue { entry.task < tasks.size })
    and every task in 0..tasks.size { hills_done(queue, task) == tasks[task].hills.size }
}

proof fn entries_have_every_hill(tasks: [Task], count: Size) {
  require count <= tasks.size
  claim has_every_hill(entries_of(tasks, count), tasks[..count])

  if count > 0 { entries_have_every_hill(tasks, count - 1) }
}

spec fn is_by_rank(queue: [Entry], tasks: [Task]) -> Bool {
  tasks.size <= 1 << 48
    and is_permutation(queue, entries_of(tasks, tasks.size))
    and queue.sorted((a, b) => a.rank < b.rank)
}

// Whether the turns have run exactly these entries' hills.
spec fn follows(tasks: [Task], entries: [Entry], turns: [Turn]) -> Bool {
  every task in 0..tasks.size {
    hills_done(entries, task) <= tasks[task].hills.size
      and steps_done(turns, task) == steps_in(tasks[task].hills, hills_done(entries, task))
  }
}

spec fn count_below(entries: [Entry], task: Int, rank: Int) -> Int {
  entries.count(entry => entry.task == task and entry.rank < rank)
}

proof fn entries_have_every_rank(tasks: [Task], count: Size, task: Int, rank: Int) {
  require count <= tasks.size, 0 <= task < tasks.size
  claim count_below(entries_of(tasks, count), task, rank)
    == if task < count { tasks[task].hills.count(hill => hill.rank() < rank) } else { 0 }

  if count > 0 { entries_have_every_rank(tasks, count - 1, task, rank) }
}

proof fn low_ranks_come_first(hills: [Hill], rank: Int) {
  require ranks_rise(hills)
  claim every at in 0..hills.size {
    (hills[at].rank() < rank) == (at < hills.count(hill => hill.rank() < rank))
  }

  if hills.size > 0 { low_ranks_come_first(hills[..hills.size - 1], rank) }
}

// Cutting the queue on either side of an entry cuts every task's hills at that entry's rank.
proof fn queue_splits_by_rank(tasks: [Task], queue: [Entry], at: Int, cut: Int, task: Int) {
  require is_by_rank(queue, tasks),
    0 <= at < queue.size,
    at <= cut <= at + 1,
    0 <= task < tasks.size
  claim splits_at_rank(tasks[task].hills, hills_done(queue[..cut], task), queue[at].rank)

  rank = queue[at].rank
  prove count_below(queue[cut..], task, rank) == 0
  prove count_below(queue, task, rank) <= hills_done(queue[..cut], task)
  prove hills_done(queue[..cut], task) == count_below(queue[..cut], task, rank + 1)
  prove hills_done(queue[..cut], task) <= count_below(queue, task, rank + 1)
  entries_have_every_rank(tasks, tasks.size, task, rank)
  entries_have_every_rank(tasks, tasks.size, task, rank + 1)
  low_ranks_come_first(tasks[task].hills, rank)
  low_ranks_come_first(tasks[task].hills, rank + 1)
}

proof fn next_hill_is_unavoidable(
  tasks: [Task],
  queue: [Entry],
  at: Int,
  before: [Turn],
  after: [Turn],
) {
  require has_every_hill(queue, tasks), is_by_rank(queue, tasks), 0 <= at < queue.size
  require keeps_order(tasks, before), follows(tasks, queue[..at], before)
  require keeps_order(tasks, after), follows(tasks, queue[..at + 1], after)

  spec owner = queue[at].task
  spec done = hills_done(queue[..at], owner)

  require done < tasks[owner].hills.size

  spec hill = tasks[owner].hills[done]

  require replay(tasks, after).sum() == replay(tasks, before).sum() + hill.net

  claim is_unavoidable(tasks, replay(tasks, before).sum() + hill.peak)

  prove hill.rank() == queue[at].rank by {
    queue_splits_by_rank(tasks, queue, at, at, owner)
    queue_splits_by_rank(tasks, queue, at, at + 1, owner)
  }

  task_climbs_its_hill(tasks[owner], done)
  if hill.net < 0 {
    prove every task in 0..tasks.size {
      must_climb(tasks[task], steps_done(before, task), hill.peak)
    } by {
      queue_splits_by_rank(tasks, queue, at, at, task)
      climb_lies_ahead(tasks[task], hills_done(queue[..at], task), hill)
    }

    climb_is_unavoidable(tasks, before, owner, hill.peak)
  } else {
    prove every task in 0..tasks.size {
      must_descend(tasks[task], steps_done(after, task), hill.peak - hill.net)
    } by {
      queue_splits_by_rank(tasks, queue, at, at + 1, task)
      descent_lies_behind(tasks[task], hills_done(queue[..at + 1], task), hill)
    }

    descent_is_unavoidable(tasks, after, owner, hill.peak - hill.net)
  }
}
