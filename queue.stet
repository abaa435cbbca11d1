// A queue of jobs, and what it needs when a pool of workers runs it.

import ./bounds { Bounds, Count, TooLarge }
import ./extent { Extent }
import ./paused { Group, Paused, share_workers }
import ./profile { Profile }
import ./work { Work, extent_of_repetition, extent_of_sequence, extent_of_steps }

part proofs/queue

pub type Workers = Int where it >= 1

// How many workers are safe in some capacity.
pub type MostWorkers = not_even_one | at_most(Workers) | any_number

// Some copies of a job. If it runs alone, each copy has the whole pool to itself.
pub data Entry { job: Profile, count: Count = 1, runs_alone: Bool = false }

// The copies that are under way are at their worst peaks. The other jobs that have been handed out
// have ended at their most net.
pub data WorstMoment { handed_out: Count, under_way: List<UnderWay> }

// How many copies of the entry at this position in the queue are under way.
pub data UnderWay { entry: Size, count: Count }

// Jobs that are handed out in order, each to a free worker.
pub type Queue {
  pub readonly entries: List<Entry>,
  // The extremes of running the jobs one after another.
  bounds: Bounds,
}
  claim @bounds.extent() == extent_in_sequence(@entries) and job_count(@entries) <= Int.max_value()

pub fn Queue.of(entries: [Entry]) -> Queue fails TooLarge {
  claim if succeeds { identical(result.entries, entries) }
  claim fails == (is_too_large(entries, :amount) or is_too_large(entries, :job_count))
  claim if fails reason { is_too_large(entries, reason) }
  claim never panics

  proof queue_extent_is_exact(entries)
  var bounds = Bounds.of([]), jobs_so_far = 0
  for at, entry in entries {
    invariant bounds.extent() == extent_in_sequence(entries[..at])
    invariant jobs_so_far == job_count(entries[..at])

    if entry.count == 0 { continue }
    proof start_is_no_larger(entries, at + 1)
    bounds = bounds.then(entry.job.bounds.repeated(entry.count))
    jobs_so_far = jobs_so_far.checked_add(entry.count) else fail :job_count
  }

  Queue { entries, bounds }
}

// The least that the jobs could leave in use when they've all ended.
pub fn Queue.min_net(self) -> Int {
  claim result == @entries.sum(entry => entry.count * entry.job.min_net())

  @bounds.min_net
}

// The most that the jobs could leave in use when they've all ended.
pub fn Queue.max_net(self) -> Int {
  claim result == @entries.sum(entry => entry.count * entry.job.max_net())

  @bounds.max_net
}

// The most that this many workers could have in use at once.
pub fn Queue.worst_peak(self, workers: Workers) -> Int fails TooLarge {
  peak = @find_worst(workers).peak
  if peak > Int.max_value() { fail :amount }
  Int(peak)
}

// When the worst peak is reached. If there are several such moments, this has the fewest jobs
// handed out, then the fewest under way, and then those under way earliest in the queue.
pub fn Queue.worst_moment(self, workers: Workers) -> WorstMoment fails TooLarge {
  worst = @find_worst(workers)
  if worst.peak > Int.max_value() { fail :amount }
  if worst.handed_out == 0 { return WorstMoment { handed_out: 0, under_way: [] } }

  var counts = share_workers(@could_be_paused(worst.entry, worst.earlier), workers - 1)
  if @entries[worst.entry].excess() > 0 { counts[worst.entry] += 1 }
  var under_way = List<UnderWay>()
  for entry, count in counts {
    if count > 0 { under_way.push(UnderWay { entry, count }) }
  }

  WorstMoment { handed_out: worst.handed_out, under_way }
}

// Whether this many workers stay within the capacity that's free at the start, however they run.
pub fn Queue.is_safe(self, workers: Workers, capacity: Int) -> Bool {
  @find_worst(workers).peak <= capacity
}

// How many workers stay within the capacity. Another worker never lowers the peak, so this bisects.
pub fn Queue.most_workers(self, capacity: Int) -> MostWorkers {
  var safe: Workers = 1, too_many: Workers = Int.max_value()
  if not @is_safe(safe, capacity) { return :not_even_one }
  if @is_safe(too_many, capacity) { return :any_number }
  while too_many - safe > 1 {
    middle = safe + (too_many - safe) / 2
    if @is_safe(middle, capacity) { safe = middle } else { too_many = middle }
  }

  :at_most(safe)
}

// The latest job to be handed out is a copy of `entry`, and comes after `earlier` others.
data Worst { peak: i128 = 0, handed_out: Count = 0, entry: Size = 0, earlier: Count = 0 }

// Tries each entry as the latest to be handed out. Its job needed a free worker, so only the other
// workers can be paused in earlier jobs.
fn Queue.find_worst(self, workers: Workers) -> Worst {
  var worst = Worst {}, handed_out = 0, net: i128 = 0, paused = Paused.new(workers - 1)
  for at, entry in @entries {
    if entry.count == 0 { continue }
    job = entry.job.bounds
    excess = entry.excess()

    // Find how many of the entry's copies should come before the latest. Each one adds its net, or
    // else its peak in place of another job's excess. So if the net is positive, they all should.
    var earlier = if job.max_net > 0 { entry.count - 1 } else { 0 }
    if entry.runs_alone {
      paused = Paused.new(workers - 1)
    } else if job.max_net > 0 {
      paused.add(Group { count: earlier, excess })
    } else {
      earlier =
        paused.add_in_place_of_less(Group { count: entry.count - 1, excess }, bar: job.highest)
    }

    peak = net + i128(earlier) * job.max_net + paused.total_excess + job.highest
    if peak > worst.peak {
      worst = Worst { peak, handed_out: handed_out + earlier + 1, entry: at, earlier }
    }

    handed_out += entry.count
    net += i128(entry.count) * job.max_net
    if not entry.runs_alone { paused.add(Group { count: entry.count - earlier, excess }) }
  }

  worst
}

// For each entry up to the latest job's, the copies that could still be under way when that job is
// handed out.
fn Queue.could_be_paused(self, latest: Size, earlier: Count) -> List<Group> {
  last_alone = @entries[..latest + 1].find_last_where(entry => entry.runs_alone and entry.count > 0)
  List.filled_by(latest + 1, at => {
    has_ended = last_alone is some(alone) and at <= alone
    count = if has_ended { 0 } else if at == latest { earlier } else { @entries[at].count }
    Group { count, excess: @entries[at].excess() }
  })
}

// How much more a copy holds at its worst peak than when it has ended at its most net.
fn Entry.excess(self) -> Count { @job.bounds.highest - @job.bounds.max_net }

// The claims above are written in these terms.

pub spec fn job_count(entries: [Entry]) -> Int { entries.sum(entry => entry.count) }

// The work of running the jobs one after another.
pub spec fn in_sequence(entries: [Entry]) -> Work {
  last = entries.last() else return :steps([])
  :sequence(in_sequence(entries[..entries.size - 1]), last.job.work.repeated(last.count))
}

// Whether a queue with these entries would be too large for this reason.
pub spec fn is_too_large(entries: [Entry], reason: TooLarge) -> Bool {
  match reason {
    :amount => not in_sequence(entries).fits()
    :job_count => job_count(entries) > Int.max_value()
    :step_count => false
  }
}
