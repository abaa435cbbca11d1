// Why a pool can reach its limit: run each job as it's handed out, to its peak if it's one of those
// with the largest excess, and otherwise to its end.

part of pool

// Whether the job at this position is paused, if it and those before it have `most` workers.
spec fn is_picked(jobs: [Job], most: Int, at: Int) -> Bool {
  require 0 <= at < jobs.size

  not jobs[at].runs_alone and is_among_largest(excesses(jobs, at), most, jobs[at].excess())
}

spec fn workers_before(jobs: [Job], most: Int, at: Int) -> Int {
  require 0 <= at < jobs.size

  if jobs[at].runs_alone { 0 } else if is_picked(jobs, most, at) { most - 1 } else { most }
}

// Whether just the picked jobs are under way, and every job is at its worst.
spec fn is_staged(jobs: [Job], most: Int, started: [Started]) -> Bool {
  last = started.last() else return true
  at = started.size - 1
  at < jobs.size
    and last.job == jobs[at]
    and last.is_at_its_worst()
    and last.is_under_way == is_picked(jobs, most, at)
    and is_staged(jobs, workers_before(jobs, most, at), started[..at])
}

// The latest job has a worker of its own, so it's under way unless it has no excess.
internal spec fn is_worst_state(jobs: [Job], others: Int, started: [Started]) -> Bool {
  opaque

  latest = started.last() else return true
  at = started.size - 1
  at < jobs.size
    and latest.job == jobs[at]
    and latest.is_at_its_worst()
    and latest.is_under_way == (latest.job.excess() > 0)
    and is_staged(jobs, if latest.job.runs_alone { 0 } else { others }, started[..at])
}

proof fn staged_jobs_add_up(jobs: [Job], most: Int, started: [Started]) {
  require most >= 0, is_staged(jobs, most, started)
  claim are_first_of(started, jobs) and busy_workers(started) <= most
  claim every one in started {
    one.is_at_its_worst() and not (one.is_under_way and one.job.runs_alone)
  }

  claim in_use(started)
    == net_of(jobs, started.size) + largest_total(excesses(jobs, started.size), most)

  if started.last() is some(last) {
    at = started.size - 1
    staged_jobs_add_up(jobs, workers_before(jobs, most, at), started[..at])
    total_of_none(excesses(jobs, at), 0)
    take_or_leave(excesses(jobs, at), most, last.job.excess())
  }
}

internal proof fn worst_state_adds_up(jobs: [Job], others: Int, started: [Started]) {
  require others >= 0, is_worst_state(jobs, others, started)
  claim started.size <= jobs.size and in_use(started) == limit_at(jobs, others, started.size)
  claim every one in started { one.is_at_its_worst() }

  if started.last() is some(latest) {
    at = started.size - 1
    staged_jobs_add_up(jobs, if latest.job.runs_alone { 0 } else { others }, started[..at])
    total_of_none(excesses(jobs, at), 0)
  }
}

proof fn start_is_reached(jobs: [Job], workers: Int) {
  claim can_reach(jobs, workers, PoolState { started: [] })

  history = History { states: [PoolState { started: [] }] }
  prove is_history(jobs, workers, history.states)
}

proof fn move_is_reached(jobs: [Job], workers: Int, before: PoolState, after: PoolState) {
  require can_reach(jobs, workers, before)
  require hands_out(jobs, workers, before.started, after.started)
    or advances(before.started, after.started)
  claim can_reach(jobs, workers, after)

  prove every history: History {
    if is_history(jobs, workers, history.states) and history.states.last() == before {
      can_reach(jobs, workers, after)
    }
  } by {
    longer = History { states: history.states + [after] }
    prove longer.states[..history.states.size] == history.states
    prove is_history(jobs, workers, longer.states)
  }
}

spec fn has_room_for(started: [Started], workers: Int, job: Job) -> Bool {
  busy_workers(started) < workers and every other in started {
    if other.is_under_way { not other.job.runs_alone and not job.runs_alone }
  }
}

proof fn next_job_can_run(jobs: [Job], workers: Int, state: PoolState, next: Started) {
  require can_reach(jobs, workers, state), state.started.size < jobs.size
  require next.job == jobs[state.started.size], has_room_for(state.started, workers, next.job)
  claim can_reach(jobs, workers, PoolState { started: state.started + [next] })

  fresh = Started { ..next, done: 0, is_under_way: true }
  handed_out = PoolState { started: state.started + [fresh] }
  move_is_reached(jobs, workers, state, handed_out)

  // The job then takes its steps while the others pause.
  move_is_reached(jobs, workers, handed_out, PoolState { started: state.started + [next] })
}

spec fn can_be_at_its_worst(job: Job, is_under_way: Bool) -> Bool {
  any one: Started {
    one.job == job and one.is_under_way == is_under_way and one.is_at_its_worst()
  }
}

proof fn job_reaches_its_worst(job: Job, is_under_way: Bool) {
  claim can_be_at_its_worst(job, is_under_way)

  prove every run: Run {
    if job.work.has_run(run.changes) and run.changes.sum() == job.net {
      can_be_at_its_worst(job, false)
    }
  } by {
    ended = Started { job, run: run.changes, done: run.changes.size, is_under_way: false }
    prove ended.is_at_its_worst()
  }

  prove every run: Run {
    if job.work.has_run(run.changes) and peak_of(run.changes) == job.peak {
      can_be_at_its_worst(job, true)
    }
  } by {
    paused = Started { job, run: run.changes, done: steps_to_peak(run.changes), is_under_way: true }
    prove paused.is_at_its_worst()
  }
}

spec fn can_be_staged(jobs: [Job], workers: Int, most: Int, size: Int) -> Bool {
  any state: PoolState {
    can_reach(jobs, workers, state)
      and state.started.size == size
      and is_staged(jobs, most, state.started)
  }
}

proof fn staged_state_is_reached(jobs: [Job], workers: Int, most: Int, size: Int) {
  require 0 <= most < workers, 0 <= size <= jobs.size
  claim can_be_staged(jobs, workers, most, size)

  if size == 0 {
    start_is_reached(jobs, workers)
  } else {
    at = size - 1
    fewer = workers_before(jobs, most, at)
    staged_state_is_reached(jobs, workers, fewer, at)
    job_reaches_its_worst(jobs[at], is_picked(jobs, most, at))
    prove every state: PoolState, next: Started {
      if can_reach(jobs, workers, state)
          and state.started.size == at
          and is_staged(jobs, fewer, state.started)
          and next.job == jobs[at]
          and next.is_under_way == is_picked(jobs, most, at)
          and next.is_at_its_worst() {
        can_be_staged(jobs, workers, most, size)
      }
    } by {
      staged_jobs_add_up(jobs, fewer, state.started)
      next_job_can_run(jobs, workers, state, next)
    }
  }
}

internal spec fn has_worst_state(jobs: [Job], workers: Int, size: Int) -> Bool {
  any state: PoolState {
    can_reach(jobs, workers, state)
      and state.started.size == size
      and is_worst_state(jobs, workers - 1, state.started)
  }
}

internal proof fn worst_state_is_reached(jobs: [Job], workers: Int, size: Int) {
  require workers >= 1, 0 <= size <= jobs.size
  claim has_worst_state(jobs, workers, size)

  if size == 0 {
    start_is_reached(jobs, workers)
  } else {
    at = size - 1
    most = if jobs[at].runs_alone { 0 } else { workers - 1 }
    staged_state_is_reached(jobs, workers, most, at)
    job_reaches_its_worst(jobs[at], jobs[at].excess() > 0)
    prove every state: PoolState, next: Started {
      if can_reach(jobs, workers, state)
          and state.started.size == at
          and is_staged(jobs, most, state.started)
          and next.job == jobs[at]
          and next.is_under_way == (jobs[at].excess() > 0)
          and next.is_at_its_worst() {
        has_worst_state(jobs, workers, size)
      }
    } by {
      staged_jobs_add_up(jobs, most, state.started)
      next_job_can_run(jobs, workers, state, next)
    }
  }
}

internal proof fn highest_is_exact(jobs: [Job], workers: Int) {
  require workers >= 1

  spec peak = highest(jobs, workers - 1, jobs.size)
  claim every state: PoolState {
    if can_reach(jobs, workers, state) { in_use(state.started) <= peak }
  } by {
    state_stays_within(jobs, workers, state)
    highest_is_first_reached(jobs, workers - 1, jobs.size, state.started.size)
  }

  claim any state: PoolState {
    can_reach(jobs, workers, state) and in_use(state.started) == peak
  }

  size = first_highest(jobs, workers - 1, jobs.size)
  highest_is_first_reached(jobs, workers - 1, jobs.size, 0)
  worst_state_is_reached(jobs, workers, size)
  prove every state: PoolState {
    if state.started.size == size and is_worst_state(jobs, workers - 1, state.started) {
      in_use(state.started) == peak
    }
  } by {
    worst_state_adds_up(jobs, workers - 1, state.started)
  }
}
