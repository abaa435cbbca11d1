part of queue

spec fn extent_in_sequence(entries: [Entry]) -> Extent {
  claim result.min_net == entries.sum(entry => entry.count * entry.job.bounds.min_net)
  claim result.max_net == entries.sum(entry => entry.count * entry.job.bounds.max_net)

  last = entries.last() else return Extent.of([])
  extent_in_sequence(entries[..entries.size - 1]).then(last.job.extent().repeated(last.count))
}

proof fn queue_extent_is_exact(entries: [Entry]) {
  claim in_sequence(entries).has_extent(extent_in_sequence(entries))
  claim in_sequence(entries).fits() == extent_in_sequence(entries).fits()

  if entries.last() is some(last) {
    earlier = entries[..entries.size - 1]
    queue_extent_is_exact(earlier)
    extent_of_repetition(last.job.work, last.job.extent(), last.count)
    extent_of_sequence(
      in_sequence(earlier),
      last.job.work.repeated(last.count),
      extent_in_sequence(earlier),
      last.job.extent().repeated(last.count),
    )
  }
}

proof fn start_is_no_larger(entries: [Entry], size: Int) {
  require 0 <= size <= entries.size
  claim if extent_in_sequence(entries).fits() { extent_in_sequence(entries[..size]).fits() }
  claim job_count(entries[..size]) <= job_count(entries)

  if size < entries.size { start_is_no_larger(entries[..entries.size - 1], size) }
}

proof fn entry_is_written_out(entries: [Entry], at: Int) {
  require 0 <= at < entries.size
  claim are_copies(
    written_out(entries),
    job_count(entries[..at]),
    entries[at].count,
    job_of(entries[at], at),
  )

  if at < entries.size - 1 { entry_is_written_out(entries[..entries.size - 1], at) }
}

// Whether the latest job, if there is one, is where this says.
spec fn Worst.is_in(self, entries: [Entry]) -> Bool {
  @handed_out == 0
    or (@entry < entries.size
      and @earlier < entries[@entry].count
      and @handed_out == job_count(entries[..@entry]) + @earlier + 1)
}

// All that find_worst needs to know about one entry's copies.
proof fn worst_copy_is_found(
  jobs: [Job],
  others: Int,
  start: Int,
  count: Int,
  job: Job,
  earlier: Int,
) {
  require others >= 0, count > 0, are_copies(jobs, start, count, job)
  require earlier == copies_before_worst(excesses(jobs, start), others, count, job)

  spec offered = if job.runs_alone {
    []
  } else {
    with_copies(excesses(jobs, start), job.excess(), earlier)
  }

  spec level = net_of(jobs, start) + earlier * job.net + job.peak + largest_total(offered, others)
  spec end = start + count
  claim 0 <= earlier < count and net_of(jobs, end) == net_of(jobs, start) + count * job.net
  claim excesses(jobs, end)
    == if job.runs_alone { [] } else { with_copies(offered, job.excess(), count - earlier) }
  claim highest(jobs, others, end) == max(highest(jobs, others, start), level)
  claim first_highest(jobs, others, end)
    == if level > highest(jobs, others, start) {
      start + earlier + 1
    } else {
      first_highest(jobs, others, start)
    }

  copies_add_up(jobs, start, earlier, job)
  copies_add_up(jobs, start, count, job)
  copies_join(excesses(jobs, start), job.excess(), earlier, count - earlier)
  total_of_none([], others)
  one_copy_is_worst(jobs, others, start, count, job)
}

internal proof fn peak_rises_with_workers(queue: Queue, capacity: Int) {
  spec jobs = written_out(queue.entries)
  claim every fewer: Workers, more: Workers {
    if fewer <= more { queue.exact_peak(fewer) <= queue.exact_peak(more) }
  } by {
    more_workers_use_no_less(jobs, fewer - 1, more - 1, jobs.size)
  }

  claim every workers: Workers {
    queue.can_exceed(workers, capacity) == (queue.exact_peak(workers) > capacity)
  } by {
    highest_is_exact(jobs, workers)
  }
}

proof fn one_worker_follows_the_extent(entries: [Entry], size: Int) {
  require 0 <= size <= entries.size

  spec jobs = written_out(entries)
  spec end = job_count(entries[..size])
  claim 0 <= end <= jobs.size
  claim highest(jobs, 0, end) == extent_in_sequence(entries[..size]).highest
  claim net_of(jobs, end) == extent_in_sequence(entries[..size]).max_net

  if size > 0 {
    at = size - 1
    start = job_count(entries[..at])
    job = job_of(entries[at], at)
    one_worker_follows_the_extent(entries, at)
    entry_is_written_out(entries, at)
    if entries[at].count > 0 {
      earlier = copies_before_worst(excesses(jobs, start), 0, entries[at].count, job)
      worst_copy_is_found(jobs, 0, start, entries[at].count, job, earlier)
      total_of_none(with_copies(excesses(jobs, start), job.excess(), earlier), 0)
      total_of_none([], 0)
    }
  }
}

internal proof fn one_worker_is_a_sequence(queue: Queue) {
  claim in_sequence(queue.entries).has_extent(queue.bounds.extent())
  claim queue.exact_peak(1) == queue.bounds.highest
  claim not queue.can_exceed(1, Int.max_value())

  queue_extent_is_exact(queue.entries)
  one_worker_follows_the_extent(queue.entries, queue.entries.size)
  highest_is_exact(written_out(queue.entries), 1)
}
