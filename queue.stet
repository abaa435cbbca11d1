// A queue of jobs, and what it needs when a pool of workers runs it.

import ./bounds { Bounds, Count, TooLarge }
import ./profile { Profile }

// Some copies of a job. If it runs alone, each copy has the whole pool to itself.
pub data Entry { job: Profile, count: Count = 1, runs_alone: Bool = false }

// Jobs that are handed out in order, each to a free worker.
pub type Queue {
  pub readonly entries: List<Entry>,
  // The extremes of running the jobs one after another.
  in_sequence: Bounds,
}

pub fn Queue.of(entries: [Entry]) -> Queue fails TooLarge {
  var in_sequence = Bounds.of([]), job_count = 0
  for entry in entries {
    if entry.count == 0 { continue }
    in_sequence = in_sequence.then(entry.job.bounds.repeated(entry.count))
    job_count = job_count.checked_add(entry.count) else fail :job_count
  }

  Queue { entries, in_sequence }
}

// The least that the jobs could leave in use when they've all ended.
pub fn Queue.min_net(self) -> Int { @in_sequence.min_net }

// The most that the jobs could leave in use when they've all ended.
pub fn Queue.max_net(self) -> Int { @in_sequence.max_net }
