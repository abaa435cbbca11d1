// Why a pool never uses more than `highest`. The latest job is at most at its peak, and the earlier
// ones at their nets, apart from the few that the other workers are paused in.

part of pool

internal spec fn Job.excess(self) -> Int { @peak - @net }

// What the first `size` jobs leave in use at most.
internal spec fn net_of(jobs: [Job], size: Int) -> Int {
  require size <= jobs.size

  if size <= 0 { 0 } else { net_of(jobs, size - 1) + jobs[size - 1].net }
}

// The excesses of those of the first `size` jobs that come after the last that runs alone.
internal spec fn excesses(jobs: [Job], size: Int) -> [Int] {
  require size <= jobs.size

  if size <= 0 or jobs[size - 1].runs_alone { return [] }
  excesses(jobs, size - 1) + [jobs[size - 1].excess()]
}

// The most that can be in use while this job is the latest, and there are `others` other workers.
internal spec fn level_with(jobs: [Job], others: Int, latest: Int) -> Int {
  require 0 <= latest < jobs.size

  paused = if jobs[latest].runs_alone { 0 } else { largest_total(excesses(jobs, latest), others) }
  net_of(jobs, latest) + paused + jobs[latest].peak
}

// The most that can be in use while at most `size` jobs have been handed out.
internal spec fn highest(jobs: [Job], others: Int, size: Int) -> Int {
  require size <= jobs.size
  claim result >= 0

  if size <= 0 { return 0 }
  max(highest(jobs, others, size - 1), level_with(jobs, others, size - 1))
}

// The fewest jobs that have to be handed out to reach that.
internal spec fn first_highest(jobs: [Job], others: Int, size: Int) -> Int {
  require size <= jobs.size
  claim 0 <= result <= max(size, 0)

  if size <= 0 { return 0 }
  is_higher = level_with(jobs, others, size - 1) > highest(jobs, others, size - 1)
  if is_higher { size } else { first_highest(jobs, others, size - 1) }
}

// The most that can be in use while exactly `size` jobs have been handed out.
internal spec fn limit_at(jobs: [Job], others: Int, size: Int) -> Int {
  require size <= jobs.size

  if size <= 0 { 0 } else { level_with(jobs, others, size - 1) }
}

internal proof fn highest_is_first_reached(jobs: [Job], others: Int, size: Int, other_size: Int) {
  require 0 <= other_size <= size <= jobs.size

  spec first = first_highest(jobs, others, size)
  claim limit_at(jobs, others, first) == highest(jobs, others, size)
  claim limit_at(jobs, others, other_size) <= highest(jobs, others, size)
  claim if other_size < first {
    limit_at(jobs, others, other_size) < highest(jobs, others, size)
  }

  if size > 0 {
    highest_is_first_reached(jobs, others, size - 1, min(other_size, size - 1))
  }
}

internal proof fn more_workers_use_no_less(jobs: [Job], fewer: Int, more: Int, size: Int) {
  require fewer <= more, size <= jobs.size
  claim highest(jobs, fewer, size) <= highest(jobs, more, size)

  if size > 0 { more_workers_use_no_less(jobs, fewer, more, size - 1) }
}

spec fn are_first_of(started: [Started], jobs: [Job]) -> Bool {
  started.size <= jobs.size and every at in 0..started.size { started[at].job == jobs[at] }
}

// Whether no job is under way that runs alone, or that comes before one that does.
spec fn can_be_paused(started: [Started]) -> Bool {
  every j in 0..started.size {
    every i in 0..=j {
      if started[i].is_under_way { not started[j].job.runs_alone }
    }
  }
}

// What's true of every state that can be reached.
spec fn is_orderly(jobs: [Job], workers: Int, started: [Started]) -> Bool {
  latest = started.last() else return true
  earlier = started[..started.size - 1]
  are_first_of(started, jobs)
    and can_be_paused(earlier)
    and busy_workers(earlier) <= if latest.job.runs_alone { 0 } else { workers - 1 }
}

proof fn history_is_orderly(jobs: [Job], workers: Int, states: [PoolState]) {
  require is_history(jobs, workers, states)
  claim states.size > 0 and is_orderly(jobs, workers, states[states.size - 1].started)

  if states.size > 1 { history_is_orderly(jobs, workers, states[..states.size - 1]) }
}

proof fn state_is_orderly(jobs: [Job], workers: Int, state: PoolState) {
  require can_reach(jobs, workers, state)
  claim is_orderly(jobs, workers, state.started)

  prove every history: History {
    if is_history(jobs, workers, history.states) and history.states.last() == state {
      is_orderly(jobs, workers, state.started)
    }
  } by {
    history_is_orderly(jobs, workers, history.states)
  }
}

proof fn job_stays_within(started: Started) {
  claim started.in_use() <= if started.is_under_way { started.job.peak } else { started.job.net }

  run = Run { changes: started.run }
  peak_is_highest_level(run.changes)
}

proof fn earlier_jobs_stay_within(jobs: [Job], most: Int, started: [Started]) {
  require are_first_of(started, jobs), can_be_paused(started), busy_workers(started) <= most
  claim in_use(started)
    <= net_of(jobs, started.size) + largest_total(excesses(jobs, started.size), most)

  if started.last() is some(last) {
    earlier = started[..started.size - 1]
    job_stays_within(last)
    if last.job.runs_alone {
      earlier_jobs_stay_within(jobs, 0, earlier)
      total_of_none(excesses(jobs, earlier.size), 0)
    } else {
      earlier_jobs_stay_within(jobs, if last.is_under_way { most - 1 } else { most }, earlier)
      take_or_leave(excesses(jobs, earlier.size), most, last.job.excess())
    }
  }
}

internal proof fn state_stays_within(jobs: [Job], workers: Int, state: PoolState) {
  require can_reach(jobs, workers, state)
  claim state.started.size <= jobs.size
  claim in_use(state.started) <= limit_at(jobs, workers - 1, state.started.size)

  state_is_orderly(jobs, workers, state)
  if state.started.last() is some(latest) {
    earlier = state.started[..state.started.size - 1]
    job_stays_within(latest)
    earlier_jobs_stay_within(jobs, if latest.job.runs_alone { 0 } else { workers - 1 }, earlier)
    total_of_none(excesses(jobs, earlier.size), 0)
  }
}
