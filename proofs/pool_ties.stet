// Why no other state with the worst peak comes before the staged one. Each job that it picks is
// strictly better picked, and a job that only ties is left for the earlier ones.

part of pool

// How many of the jobs `from..size` are picked.
spec fn picked_from(jobs: [Job], most: Int, from: Int, size: Int) -> Int {
  require 0 <= from, size <= jobs.size
  claim result >= 0

  if size <= from { return 0 }
  earlier = picked_from(jobs, workers_before(jobs, most, size - 1), from, size - 1)
  if is_picked(jobs, most, size - 1) { earlier + 1 } else { earlier }
}

proof fn picked_are_under_way(jobs: [Job], most: Int, started: [Started], from: Int) {
  require is_staged(jobs, most, started), 0 <= from <= started.size
  claim busy_workers(started[from..]) == picked_from(jobs, most, from, started.size)

  at = started.size - 1
  if from <= at {
    picked_are_under_way(jobs, workers_before(jobs, most, at), started[..at], from)
  }
}

proof fn one_more_worker_picks_one_more(jobs: [Job], most: Int, from: Int, size: Int) {
  require 0 <= from, size <= jobs.size
  claim picked_from(jobs, most, from, size) <= picked_from(jobs, most - 1, from, size) + 1

  if from < size {
    one_more_worker_picks_one_more(jobs, workers_before(jobs, most, size - 1), from, size - 1)
  }
}

proof fn no_rival_picks_fewer(jobs: [Job], most: Int, rival: [Started], from: Int) {
  require are_first_of(rival, jobs), can_be_paused(rival), busy_workers(rival) <= most
  require in_use(rival)
    == net_of(jobs, rival.size) + largest_total(excesses(jobs, rival.size), most)
  require 0 <= from <= rival.size
  claim picked_from(jobs, most, from, rival.size) <= busy_workers(rival[from..])

  at = rival.size - 1
  if from <= at {
    last = rival[at]
    fewer = if last.job.runs_alone { 0 } else if last.is_under_way { most - 1 } else { most }
    job_stays_within(last)
    earlier_jobs_stay_within(jobs, fewer, rival[..at])
    total_of_none(excesses(jobs, at), 0)
    total_of_none([], most)
    take_or_leave(excesses(jobs, at), most, last.job.excess())
    no_rival_picks_fewer(jobs, fewer, rival[..at], from)
    one_more_worker_picks_one_more(jobs, most, from, at)
  }
}

proof fn no_rival_ends_with_fewer(
  jobs: [Job],
  workers: Int,
  worst: [Started],
  rival: [Started],
  from: Int,
) {
  require workers >= 1, is_worst_state(jobs, workers - 1, worst), is_orderly(jobs, workers, rival)
  require rival.size == worst.size, in_use(rival) == limit_at(jobs, workers - 1, rival.size)
  require 0 <= from <= worst.size
  claim busy_workers(worst[from..]) <= busy_workers(rival[from..])

  at = worst.size - 1
  if from <= at {
    most = if jobs[at].runs_alone { 0 } else { workers - 1 }
    job_stays_within(rival[at])
    earlier_jobs_stay_within(jobs, most, rival[..at])
    total_of_none(excesses(jobs, at), 0)
    no_rival_picks_fewer(jobs, most, rival[..at], from)
    picked_are_under_way(jobs, most, worst[..at], from)
    prove rival[from..] == rival[..at][from..] + [rival[at]]
    prove worst[from..] == worst[..at][from..] + [worst[at]]
  }
}

internal proof fn worst_state_comes_first(
  jobs: [Job],
  workers: Int,
  worst: [Started],
  rival: PoolState,
) {
  require workers >= 1, is_worst_state(jobs, workers - 1, worst), can_reach(jobs, workers, rival)
  require worst.size == first_highest(jobs, workers - 1, jobs.size)
  require in_use(rival.started) == highest(jobs, workers - 1, jobs.size)
  claim comes_no_later(worst, rival.started)

  state_is_orderly(jobs, workers, rival)
  state_stays_within(jobs, workers, rival)
  highest_is_first_reached(jobs, workers - 1, jobs.size, rival.started.size)
  if rival.started.size == worst.size {
    no_rival_ends_with_fewer(jobs, workers, worst, rival.started, 0)
    prove every cut in 0..=worst.size {
      busy_workers(worst) - busy_workers(worst[..cut])
        <= busy_workers(rival.started) - busy_workers(rival.started[..cut])
    } by {
      no_rival_ends_with_fewer(jobs, workers, worst, rival.started, cut)
    }
  }
}
