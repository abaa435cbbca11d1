// Why the counts that are worked out from the entries are those of the worst state.

part of queue

// How many copies of this entry are under way in the worst state that has `handed_out` jobs.
spec fn blamed(entries: [Entry], workers: Int, handed_out: Int, entry: Int) -> Int {
  require 0 <= entry < entries.size

  jobs = written_out(entries)
  excess = job_of(entries[entry], entry).excess()
  if not (0 < handed_out <= jobs.size) or excess == 0 { return 0 }
  at = handed_out - 1
  most = if jobs[at].runs_alone { 0 } else { workers - 1 }
  paused = min(most, jobs_ahead(jobs, at, excess, entry + 1))
    - min(most, jobs_ahead(jobs, at, excess, entry))
  if jobs[at].entry == entry { paused + 1 } else { paused }
}

proof fn jobs_keep_their_entries(entries: [Entry]) {
  claim every job in written_out(entries) {
    0 <= job.entry < entries.size and job == job_of(entries[job.entry], job.entry)
  }

  claim are_in_queue_order(written_out(entries))

  if entries.size > 0 { jobs_keep_their_entries(entries[..entries.size - 1]) }
}

// Whether the groups have the copies from entry `first` up to the latest job, and no others.
spec fn could_be_paused(groups: [Group], entries: [Entry], worst: Worst, first: Int) -> Bool {
  groups.size == entries.size
    and 0 <= first <= worst.entry + 1 <= entries.size
    and (first == 0 or (entries[first - 1].runs_alone and entries[first - 1].count > 0))
    and (every at in first..=worst.entry { not entries[at].runs_alone or entries[at].count == 0 })
    and every at in 0..groups.size {
      count = if at == worst.entry { worst.earlier } else { entries[at].count }
      groups[at].count == (if first <= at <= worst.entry { count } else { 0 })
        and groups[at].excess == job_of(entries[at], at).excess()
    }
}

proof fn groups_count_ahead(
  groups: [Group],
  entries: [Entry],
  worst: Worst,
  first: Int,
  size: Int,
  excess: Int,
  entry: Int,
) {
  require could_be_paused(groups, entries, worst, first), worst.handed_out > 0, worst.is_in(entries)
  require 0 <= size <= entries.size

  spec jobs = written_out(entries)
  spec end = if size > worst.entry { worst.handed_out - 1 } else { job_count(entries[..size]) }
  claim end <= jobs.size
  claim if size <= first { count_ahead(groups, size, excess, entry) == 0 }
  claim if first <= size and first <= worst.entry {
    count_ahead(groups, size, excess, entry) == jobs_ahead(jobs, end, excess, entry)
  }

  claim if first > worst.entry { count_ahead(groups, size, excess, entry) == 0 }

  if size > 0 {
    at = size - 1
    groups_count_ahead(groups, entries, worst, first, at, excess, entry)
    entry_is_written_out(entries, at)
    count = if at == worst.entry { worst.earlier } else { entries[at].count }
    copies_ahead(jobs, job_count(entries[..at]), count, job_of(entries[at], at), excess, entry)
  }
}

proof fn shares_are_blamed(
  entries: [Entry],
  workers: Workers,
  worst: Worst,
  first: Int,
  groups: [Group],
) {
  require could_be_paused(groups, entries, worst, first), worst.handed_out > 0, worst.is_in(entries)
  claim every at in 0..entries.size {
    latest = if at == worst.entry and groups[at].excess > 0 { 1 } else { 0 }
    share_of(groups, workers - 1, at) + latest == blamed(entries, workers, worst.handed_out, at)
  } by {
    entry_is_written_out(entries, worst.entry)
    prove written_out(entries)[worst.handed_out - 1] == job_of(entries[worst.entry], worst.entry)
    groups_count_ahead(groups, entries, worst, first, groups.size, groups[at].excess, at)
    groups_count_ahead(groups, entries, worst, first, groups.size, groups[at].excess, at + 1)
    own_copies_come_next(groups, groups.size, at)
  }
}

proof fn worst_state_is_described(
  queue: Queue,
  workers: Workers,
  moment: WorstMoment,
  state: PoolState,
) {
  spec jobs = written_out(queue.entries)

  require moment.handed_out == first_highest(jobs, workers - 1, jobs.size)
  require every at in 0..queue.entries.size {
    copies_listed(moment.under_way, at) == blamed(queue.entries, workers, moment.handed_out, at)
  }

  require can_reach(jobs, workers, state), state.started.size == moment.handed_out
  require is_worst_state(jobs, workers - 1, state.started)

  claim queue.is_first_worst(workers, state) and moment.describes(state.started, queue.entries.size)

  worst_state_adds_up(jobs, workers - 1, state.started)
  highest_is_first_reached(jobs, workers - 1, jobs.size, 0)
  prove every other: PoolState {
    if can_reach(jobs, workers, other) and in_use(other.started) == in_use(state.started) {
      comes_no_later(state.started, other.started)
    }
  } by {
    worst_state_comes_first(jobs, workers, state.started, other)
  }

  jobs_keep_their_entries(queue.entries)
  prove every at in 0..queue.entries.size {
    copies_under_way(state.started, at) == blamed(queue.entries, workers, moment.handed_out, at)
  } by {
    excess = job_of(queue.entries[at], at).excess()
    if moment.handed_out > 0 {
      worst_state_blames(jobs, workers - 1, state.started, excess, at)
    }
  }
}

proof fn moment_is_reached(queue: Queue, workers: Workers, moment: WorstMoment) {
  spec jobs = written_out(queue.entries)

  require moment.handed_out == first_highest(jobs, workers - 1, jobs.size)
  require every at in 0..queue.entries.size {
    copies_listed(moment.under_way, at) == blamed(queue.entries, workers, moment.handed_out, at)
  }

  claim any state: PoolState {
    queue.is_first_worst(workers, state) and moment.describes(state.started, queue.entries.size)
  }

  worst_state_is_reached(jobs, workers, moment.handed_out)
  prove every state: PoolState {
    if can_reach(jobs, workers, state)
        and state.started.size == moment.handed_out
        and is_worst_state(jobs, workers - 1, state.started) {
      queue.is_first_worst(workers, state) and moment.describes(state.started, queue.entries.size)
    }
  } by {
    worst_state_is_described(queue, workers, moment, state)
  }
}
