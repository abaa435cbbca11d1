// Times each question on queues of 100,000 entries, and fails if one is slow or the answers
// disagree.

import random
import usage { Entry, Profile, Queue }
import ../samples { tradeoff }
import ../timing { timed }

const size = 100_000
const time_limit = 5s

fn ask(title: Str, entries: [Entry]) {
  Console.print(title)
  queue = timed("  making it", time_limit, () => Queue.of(entries))

  // With workers for half of the jobs, the heap is large and keeps changing.
  workers = entries.sum(entry => entry.count) / 2 + 1
  peak = timed("  worst_peak", time_limit, () => queue.worst_peak(workers))
  is_safe = timed("  is_safe", time_limit, () => queue.is_safe(workers, peak))
  moment = timed("  worst_moment", time_limit, () => queue.worst_moment(workers))
  most = timed("  most_workers", time_limit, () => queue.most_workers(peak - 1))

  var amount: i128 = 0, left = moment.handed_out
  for entry in entries {
    copies = min(left, entry.count)
    amount += i128(copies) * entry.job.max_net()
    left -= copies
  }

  for blamed in moment.under_way {
    job = entries[blamed.entry].job
    amount += i128(blamed.count) * (job.worst_peak() - job.max_net())
  }

  if not is_safe or amount != peak or most != :at_most(workers - 1) {
    panic("the answers disagree")
  }
}

fn entry(count: Int, peak: Int, net: Int) -> Entry {
  Entry { job: Profile.of([peak, net - peak]), count }
}

fn main() {
  var rng = random.new(1)
  ask("rising peaks", List.filled_by(size, at => entry(1, at + 1, 0)))
  ask("falling peaks", List.filled_by(size, at => entry(1, size - at, 0)))
  ask("equal peaks, with 10^18 jobs in all", List.filled(size, entry(10_000_000_000_000, 5, 0)))
  ask("random counts, peaks and nets", List.filled_by(size, _ => {
    entry(rng.below(100_000_000), 10 + rng.below(1_000_000), rng.below(7) - 3)
  }))

  // Each large entry could take the workers of all the small ones before it.
  ask("small entries between large ones that release", List.filled_by(size, at => {
    if at % 1000 == 999 { entry(1_000_000, at, -1) } else { entry(2, 1 + rng.below(size), 0) }
  }))

  // This job's best peak would take years to find.
  var job = tradeoff(1 << 20).repeated(10_000)
  for _ in 0..60 {
    job = job.then(Profile.of([5, -4])).or(job.then(Profile.of([2])))
  }

  ask("jobs with many tradeoffs", List.filled(size, Entry { job, count: 1000 }))
}
