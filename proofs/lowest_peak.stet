// Why no interleaving has a lower peak than the one that runs hills in order of rank.
//
// Stop that interleaving just before a hill that ends lower than it starts, so that each task is in
// a valley. No task can be below its valley until it has climbed at least as far as that hill does.
// So in any interleaving, the first task to make such a climb finds the others at or above their
// valleys, and the total is at least what ours was on that hill. For the other hills, stop just
// after one, and look at the last task to come down into its valley.

part of parallel

spec fn is_unavoidable(tasks: [Task], peak: Int) -> Bool {
  every order: Schedule {
    if is_interleaving(tasks, order.turns) { peak <= peak_of(replay(tasks, order.turns)) }
  }
}

spec fn splits_at_rank(hills: [Hill], cut: Int, rank: Int) -> Bool {
  0 <= cut <= hills.size
    and (every at in 0..cut { hills[at].rank() <= rank })
    and every at in cut..hills.size { hills[at].rank() >= rank }
}

// The highest level up to a point in a run, and the highest from there on.
spec fn peak_until(run: [Int], done: Int) -> Int {
  if 0 <= done <= run.size { peak_of(run[..done]) } else { 0 }
}

spec fn peak_from(run: [Int], done: Int) -> Int {
  if 0 <= done <= run.size { run[..done].sum() + peak_of(run[done..]) } else { 0 }
}

proof fn peaks_around(run: [Int], from: Int, to: Int) {
  require 0 <= from <= to <= run.size

  spec between = run[..from].sum() + peak_of(run[from..to])
  claim peak_until(run, to) == max(peak_until(run, from), between)
  claim peak_from(run, from) == max(between, peak_from(run, to))
  claim between <= peak_of(run) and run[..to].sum() == run[..from].sum() + run[from..to].sum()

  peak_of_joined(run[..from], run[from..to])
  peak_of_joined(run[from..to], run[to..])
}

proof fn task_climbs_its_hill(task: Task, at: Int) {
  require 0 <= at < task.hills.size

  spec valley = level_at(task, steps_in(task.hills, at))
  claim valley + task.hills[at].peak <= peak_of(task.changes)
  claim valley + task.hills[at].net == level_at(task, steps_in(task.hills, at + 1))

  hill_in_outline(task.hills, task.changes, at)
  peaks_around(task.changes, steps_in(task.hills, at), steps_in(task.hills, at + 1))
}

// The task is below its level at the pause only once it has been `height` above that level.
spec fn must_climb(task: Task, pause: Int, height: Int) -> Bool {
  valley = level_at(task, pause)
  valley <= 0 and every done in 0..=task.changes.size {
    level_at(task, done) >= valley or peak_until(task.changes, done) >= valley + height
  }
}

// The task is below its level at the pause only while it has yet to be `height` above that level.
spec fn must_descend(task: Task, pause: Int, height: Int) -> Bool {
  valley = level_at(task, pause)
  valley <= task.changes.sum() and every done in 0..=task.changes.size {
    level_at(task, done) >= valley or peak_from(task.changes, done) >= valley + height
  }
}

proof fn climbs_before(hills: [Hill], run: [Int], cut: Int, height: Int, done: Int) {
  require outlines(hills, run), 0 <= cut <= hills.size, 0 <= done <= run.size
  require every at in 0..cut { hills[at].net < 0 }
  require every at in cut..hills.size { hills[at].net >= 0 or hills[at].peak >= height }

  spec valley = hills[..cut].sum(hill => hill.net)
  claim valley <= 0 and run.sum() == hills.sum(hill => hill.net)
  claim run[..done].sum() >= valley
    or (cut < hills.size and peak_until(run, done) >= valley + height)

  if hills.last() is some(last) {
    start = run.size - last.step_count
    earlier = hills[..hills.size - 1]
    climbs_before(earlier, run[..start], min(cut, earlier.size), height, min(done, start))
    if done > start { peaks_around(run, start, done) }
  }
}

proof fn descends_after(hills: [Hill], run: [Int], cut: Int, height: Int, done: Int) {
  require outlines(hills, run), 0 <= cut <= hills.size, 0 <= done <= run.size
  require every at in 0..cut {
    hills[at].net < 0 or hills[at].peak - hills[at].net >= height
  }

  require every at in cut..hills.size { hills[at].net >= 0 }

  spec valley = hills[..cut].sum(hill => hill.net)
  claim valley <= run.sum() and run.sum() == hills.sum(hill => hill.net)
  claim run[..done].sum() >= valley or peak_from(run, done) >= valley + height

  if hills.last() is some(last) {
    start = run.size - last.step_count
    earlier = hills[..hills.size - 1]
    descends_after(earlier, run[..start], min(cut, earlier.size), height, min(done, start))
    if done <= start { peaks_around(run, done, start) }
  }
}

proof fn climb_lies_ahead(task: Task, cut: Int, hill: Hill) {
  require hill.net < 0, splits_at_rank(task.hills, cut, hill.rank())
  claim must_climb(task, steps_in(task.hills, cut), hill.peak)

  outline_prefix(task.hills, task.changes, cut)
  climbs_before(task.hills[..cut], task.changes[..steps_in(task.hills, cut)], cut, 0, 0)
  valley = level_at(task, steps_in(task.hills, cut))
  prove every done in 0..=task.changes.size {
    level_at(task, done) >= valley or peak_until(task.changes, done) >= valley + hill.peak
  } by {
    climbs_before(task.hills, task.changes, cut, hill.peak, done)
  }
}

proof fn descent_lies_behind(task: Task, cut: Int, hill: Hill) {
  require hill.net >= 0, splits_at_rank(task.hills, cut, hill.rank())
  claim must_descend(task, steps_in(task.hills, cut), hill.peak - hill.net)

  height = hill.peak - hill.net
  outline_prefix(task.hills, task.changes, cut)
  descends_after(task.hills[..cut], task.changes[..steps_in(task.hills, cut)], cut, height, 0)
  valley = level_at(task, steps_in(task.hills, cut))
  prove every done in 0..=task.changes.size {
    level_at(task, done) >= valley or peak_from(task.changes, done) >= valley + height
  } by {
    descends_after(task.hills, task.changes, cut, height, done)
  }
}

// How much more a task has in use after `turns` than it has after `ours`.
spec fn excess(tasks: [Task], ours: [Turn], turns: [Turn], task: Int) -> Int {
  require 0 <= task < tasks.size

  level_at(tasks[task], steps_done(turns, task)) - level_at(tasks[task], steps_done(ours, task))
}

proof fn excesses_add_up(tasks: [Task], ours: [Turn], turns: [Turn], running: Int, count: Int) {
  require 0 <= count <= tasks.size, 0 <= running < tasks.size
  require every task in 0..tasks.size { task == running or excess(tasks, ours, turns, task) >= 0 }
  claim in_use(tasks, turns, count) - in_use(tasks, ours, count)
    >= if running < count { excess(tasks, ours, turns, running) } else { 0 }

  if count > 0 { excesses_add_up(tasks, ours, turns, running, count - 1) }
}

proof fn first_to_climb(tasks: [Task], ours: [Turn], height: Int, turns: [Turn], climber: Int) {
  require keeps_order(tasks, turns), 0 <= climber < tasks.size
  require every task in 0..tasks.size { must_climb(tasks[task], steps_done(ours, task), height) }
  claim 0 <= steps_done(turns, climber) <= tasks[climber].changes.size
  claim if has_climbed(tasks, ours, height, turns, climber) {
    peak_of(replay(tasks, turns)) >= in_use(tasks, ours, tasks.size) + height
  }

  if turns.last() is some(last) {
    earlier = turns[..turns.size - 1]
    first_to_climb(tasks, ours, height, earlier, climber)
    peak_of_joined(replay(tasks, earlier), tasks[last.task].changes[last.from..last.to])
    if peak_of(replay(tasks, earlier)) < in_use(tasks, ours, tasks.size) + height {
      prove every task in 0..tasks.size { excess(tasks, ours, earlier, task) >= 0 } by {
        first_to_climb(tasks, ours, height, earlier, task)
      }

      excesses_add_up(tasks, ours, earlier, last.task, tasks.size)
      levels_add_up(tasks, earlier)
      peaks_around(tasks[last.task].changes, last.from, last.to)
    }
  }
}

spec fn has_climbed(tasks: [Task], ours: [Turn], height: Int, turns: [Turn], task: Int) -> Bool {
  require 0 <= task < tasks.size

  peak_until(tasks[task].changes, steps_done(turns, task))
    >= level_at(tasks[task], steps_done(ours, task)) + height
}

spec fn will_descend(tasks: [Task], ours: [Turn], height: Int, turns: [Turn], task: Int) -> Bool {
  require 0 <= task < tasks.size

  peak_from(tasks[task].changes, steps_done(turns, task))
    >= level_at(tasks[task], steps_done(ours, task)) + height
}

proof fn last_to_descend(tasks: [Task], ours: [Turn], height: Int, turns: [Turn], owner: Int) {
  require keeps_order(tasks, turns),
    0 <= owner < tasks.size,
    will_descend(tasks, ours, height, [], owner)
  require every task in 0..tasks.size { must_descend(tasks[task], steps_done(ours, task), height) }
  claim every task in 0..tasks.size { 0 <= steps_done(turns, task) <= tasks[task].changes.size }
  claim peak_of(replay(tasks, turns)) >= in_use(tasks, ours, tasks.size) + height
    or any task in 0..tasks.size { will_descend(tasks, ours, height, turns, task) }

  if turns.last() is some(last) {
    earlier = turns[..turns.size - 1]
    last_to_descend(tasks, ours, height, earlier, owner)
    peak_of_joined(replay(tasks, earlier), tasks[last.task].changes[last.from..last.to])
    if every task in 0..tasks.size { not will_descend(tasks, ours, height, turns, task) } {
      excesses_add_up(tasks, ours, earlier, last.task, tasks.size)
      levels_add_up(tasks, earlier)
      peaks_around(tasks[last.task].changes, last.from, last.to)
    }
  }
}

proof fn climb_is_unavoidable(tasks: [Task], ours: [Turn], owner: Int, height: Int) {
  require keeps_order(tasks, ours), 0 <= owner < tasks.size
  require level_at(tasks[owner], steps_done(ours, owner)) + height <= peak_of(tasks[owner].changes)
  require every task in 0..tasks.size { must_climb(tasks[task], steps_done(ours, task), height) }
  claim is_unavoidable(tasks, replay(tasks, ours).sum() + height)

  levels_add_up(tasks, ours)
  prove every order: Schedule {
    if is_interleaving(tasks, order.turns) {
      replay(tasks, ours).sum() + height <= peak_of(replay(tasks, order.turns))
    }
  } by {
    first_to_climb(tasks, ours, height, order.turns, owner)
  }
}

proof fn descent_is_unavoidable(tasks: [Task], ours: [Turn], owner: Int, height: Int) {
  require keeps_order(tasks, ours), 0 <= owner < tasks.size
  require level_at(tasks[owner], steps_done(ours, owner)) + height <= peak_of(tasks[owner].changes)
  require every task in 0..tasks.size { must_descend(tasks[task], steps_done(ours, task), height) }
  claim is_unavoidable(tasks, replay(tasks, ours).sum() + height)

  levels_add_up(tasks, ours)
  prove every order: Schedule {
    if is_interleaving(tasks, order.turns) {
      replay(tasks, ours).sum() + height <= peak_of(replay(tasks, order.turns))
    }
  } by {
    last_to_descend(tasks, ours, height, order.turns, owner)
    prove every task in 0..tasks.size {
      replay(tasks, order.turns).sum() - replay(tasks, ours).sum()
        >= excess(tasks, ours, order.turns, task)
    } by {
      excesses_add_up(tasks, ours, order.turns, task, tasks.size)
    }
  }
}
