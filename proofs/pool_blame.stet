// How many copies of each entry are under way in the worst state: as many as there are workers for,
// once the jobs that are ahead of them have theirs.

part of pool

// How many of the first `size` jobs, since the last that runs alone, are ahead of such a job.
internal spec fn jobs_ahead(jobs: [Job], size: Int, excess: Int, entry: Int) -> Int {
  require size <= jobs.size
  claim result >= 0

  if size <= 0 or jobs[size - 1].runs_alone { return 0 }
  earlier = jobs_ahead(jobs, size - 1, excess, entry)
  if jobs[size - 1].is_ahead_of(excess, entry) { earlier + 1 } else { earlier }
}

spec fn Job.is_ahead_of(self, excess: Int, entry: Int) -> Bool {
  is_ahead(@excess(), @entry, excess, entry)
}

spec fn paused_ahead(started: [Started], excess: Int, entry: Int) -> Int {
  started.count(one => one.is_under_way and one.job.is_ahead_of(excess, entry))
}

internal spec fn are_in_queue_order(jobs: [Job]) -> Bool {
  every j in 0..jobs.size {
    every i in 0..j { jobs[i].entry <= jobs[j].entry }
  }
}

internal proof fn copies_ahead(
  jobs: [Job],
  start: Int,
  count: Int,
  job: Job,
  excess: Int,
  entry: Int,
) {
  require are_copies(jobs, start, count, job)

  spec more = if is_ahead(job.excess(), job.entry, excess, entry) { count } else { 0 }
  claim jobs_ahead(jobs, start + count, excess, entry)
    == if job.runs_alone and count > 0 { 0 } else { jobs_ahead(jobs, start, excess, entry) + more }

  if count > 0 { copies_ahead(jobs, start, count - 1, job, excess, entry) }
}

proof fn larger_jobs_are_ahead(jobs: [Job], size: Int, later: Job, excess: Int, entry: Int) {
  require 0 <= size <= jobs.size, every at in 0..size { jobs[at].entry <= later.entry }

  spec larger = at_least(excesses(jobs, size), later.excess())
  spec ahead = jobs_ahead(jobs, size, excess, entry)
  claim if later.is_ahead_of(excess, entry) { larger <= ahead } else { ahead <= larger }

  if size > 0 { larger_jobs_are_ahead(jobs, size - 1, later, excess, entry) }
}

proof fn jobs_ahead_are_picked(
  jobs: [Job],
  most: Int,
  started: [Started],
  excess: Int,
  entry: Int,
) {
  require are_in_queue_order(jobs), is_staged(jobs, most, started), most >= 0, excess > 0
  claim paused_ahead(started, excess, entry)
    == min(most, jobs_ahead(jobs, started.size, excess, entry))

  at = started.size - 1
  if at >= 0 {
    jobs_ahead_are_picked(jobs, workers_before(jobs, most, at), started[..at], excess, entry)
    larger_jobs_are_ahead(jobs, at, jobs[at], excess, entry)
  }
}

proof fn entry_is_between(jobs: [Job], most: Int, started: [Started], excess: Int, entry: Int) {
  require is_staged(jobs, most, started)
  require every job in jobs {
    if job.entry == entry { job.excess() == excess }
  }

  claim copies_under_way(started, entry)
    == if excess == 0 {
      0
    } else {
      paused_ahead(started, excess, entry + 1) - paused_ahead(started, excess, entry)
    }

  at = started.size - 1
  if at >= 0 {
    entry_is_between(jobs, workers_before(jobs, most, at), started[..at], excess, entry)
  }
}

internal proof fn worst_state_blames(
  jobs: [Job],
  others: Int,
  started: [Started],
  excess: Int,
  entry: Int,
) {
  require are_in_queue_order(jobs), is_worst_state(jobs, others, started), others >= 0, excess >= 0
  require 0 < started.size <= jobs.size
  require every job in jobs {
    if job.entry == entry { job.excess() == excess }
  }

  spec at = started.size - 1
  spec most = if jobs[at].runs_alone { 0 } else { others }
  spec paused = min(most, jobs_ahead(jobs, at, excess, entry + 1))
    - min(most, jobs_ahead(jobs, at, excess, entry))
  spec latest = if jobs[at].entry == entry { 1 } else { 0 }
  claim copies_under_way(started, entry) == if excess == 0 { 0 } else { paused + latest }

  entry_is_between(jobs, most, started[..at], excess, entry)
  if excess > 0 {
    jobs_ahead_are_picked(jobs, most, started[..at], excess, entry)
    jobs_ahead_are_picked(jobs, most, started[..at], excess, entry + 1)
  }
}
