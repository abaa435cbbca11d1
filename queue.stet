// A queue of jobs, and what it needs when a pool of workers runs it.

import ./bounds { Bounds, Count, TooLarge }
import ./paused { Group, Paused }
import ./profile { Profile }

pub type Workers = Int where it >= 1

// How many workers are safe in some capacity.
pub type MostWorkers = not_even_one | at_most(Workers) | any_number

// Some copies of a job. If it runs alone, each copy has the whole pool to itself.
pub data Entry { job: Profile, count: Count = 1, runs_alone: Bool = false }

// Jobs that are handed out in order, each to a free worker.
pub type Queue {
  pub readonly entries: List<Entry>,
  // The extremes of running the jobs one after another.
  in_sequence: Bounds,
}

pub fn Queue.of(entries: [Entry]) -> Queue fails TooLarge {
  var in_sequence = Bounds.of([]), job_count = 0
  for entry in entries {
    if entry.count == 0 { continue }
    in_sequence = in_sequence.then(entry.job.bounds.repeated(entry.count))
    job_count = job_count.checked_add(entry.count) else fail :job_count
  }

  Queue { entries, in_sequence }
}

// The least that the jobs could leave in use when they've all ended.
pub fn Queue.min_net(self) -> Int { @in_sequence.min_net }

// The most that the jobs could leave in use when they've all ended.
pub fn Queue.max_net(self) -> Int { @in_sequence.max_net }

// The most that this many workers could have in use at once.
pub fn Queue.worst_peak(self, workers: Workers) -> Int fails TooLarge {
  peak = @find_worst(workers)
  if peak > Int.max_value() { fail :amount }
  Int(peak)
}

// Whether this many workers stay within the capacity that's free at the start, however they run.
pub fn Queue.is_safe(self, workers: Workers, capacity: Int) -> Bool {
  @find_worst(workers) <= capacity
}

// How many workers stay within the capacity. Another worker never lowers the peak, so this bisects.
pub fn Queue.most_workers(self, capacity: Int) -> MostWorkers {
  var safe: Workers = 1, too_many: Workers = Int.max_value()
  if not @is_safe(safe, capacity) { return :not_even_one }
  if @is_safe(too_many, capacity) { return :any_number }
  while too_many - safe > 1 {
    middle = safe + (too_many - safe) / 2
    if @is_safe(middle, capacity) { safe = middle } else { too_many = middle }
  }

  :at_most(safe)
}

// Tries each entry as the latest to be handed out. Its job needed a free worker, so only the other
// workers can be paused in earlier jobs.
fn Queue.find_worst(self, workers: Workers) -> i128 {
  var worst: i128 = 0, net: i128 = 0, paused = Paused.new(workers - 1)
  for entry in @entries {
    if entry.count == 0 { continue }
    job = entry.job.bounds
    excess = job.highest - job.max_net

    // Find how many of the entry's copies should come before the latest. Each one adds its net, or
    // else its peak in place of another job's excess. So if the net is positive, they all should.
    var earlier = if job.max_net > 0 { entry.count - 1 } else { 0 }
    if entry.runs_alone {
      paused = Paused.new(workers - 1)
    } else if job.max_net > 0 {
      _ = paused.add(Group { count: earlier, excess }, bar: excess)
    } else {
      earlier = paused.add(Group { count: entry.count - 1, excess }, bar: job.highest)
    }

    worst = max(worst, net + i128(earlier) * job.max_net + paused.total_excess + job.highest)
    net += i128(entry.count) * job.max_net
    if not entry.runs_alone {
      _ = paused.add(Group { count: entry.count - earlier, excess }, bar: excess)
    }
  }

  worst
}
