part of parallel

spec fn is_total(bounds: Bounds, tasks: [Task]) -> Bool {
  bounds.highest == tasks.sum(task => peak_of(task.changes))
    and bounds.min_net == tasks.sum(task => task.changes.sum())
    and bounds.max_net == bounds.min_net
}

spec fn entries_of(tasks: [Task], count: Size) -> [Entry] {
  require count <= tasks.size

  if count == 0 { return [] }
  entries_of(tasks, count - 1)
    + tasks[count - 1].hills.map(hill => Entry { task: count - 1, rank: hill.rank() })
}

spec fn hills_done(queue: [Entry], task: Int) -> Int { queue.count(entry => entry.task == task) }

spec fn has_every_hill(queue: [Entry], tasks: [Task]) -> Bool {
  (every entry in queue { entry.task < tasks.size })
    and every task in 0..tasks.size { hills_done(queue, task) == tasks[task].hills.size }
}

proof fn entries_have_every_hill(tasks: [Task], count: Size) {
  require count <= tasks.size
  claim has_every_hill(entries_of(tasks, count), tasks[..count])

  if count > 0 { entries_have_every_hill(tasks, count - 1) }
}

proof fn has_a_next_hill(queue: [Entry], tasks: [Task], at: Int) {
  require has_every_hill(queue, tasks), 0 <= at < queue.size
  claim hills_done(queue[..at], queue[at].task) < tasks[queue[at].task].hills.size
}
