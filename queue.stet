// A queue of jobs, and what it needs when a pool of workers runs it.

import ./bounds { Bounds, Count, TooLarge }
import ./extent { Extent }
import ./largest { copies_join, largest_total, total_of_none, with_copies }
import ./paused { Group, Paused, count_ahead, own_copies_come_next, share_of, share_workers }
import ./pool {
  Job, PoolState, Started, are_copies, are_in_queue_order, can_reach, comes_no_later, copies_add_up,
  copies_ahead, copies_before_worst, copies_under_way, excesses, first_highest, highest,
  highest_is_exact, highest_is_first_reached, in_use, is_worst_state, jobs_ahead,
  more_workers_use_no_less, net_of, one_copy_is_worst, worst_state_adds_up, worst_state_blames,
  worst_state_comes_first, worst_state_is_reached,
}
import ./profile { Profile }
import ./work { Work, extent_of_repetition, extent_of_sequence }

part proofs/moment, proofs/queue

pub type Workers = Int where it >= 1

// How many workers are safe in some capacity.
pub type MostWorkers = not_even_one | at_most(Workers) | any_number

// Some copies of a job. If it runs alone, each copy has the whole pool to itself.
pub data Entry { job: Profile, count: Count = 1, runs_alone: Bool = false }

// The copies that are under way are at their worst peaks. The other jobs that have been handed out
// have ended at their most net.
pub data WorstMoment { handed_out: Count, under_way: List<UnderWay> }

// How many copies of the entry at this position in the queue are under way.
pub data UnderWay { entry: Size, count: Count }

// Jobs that are handed out in order, each to a free worker.
pub type Queue {
  pub readonly entries: List<Entry>,
  // The extremes of running the jobs one after another.
  bounds: Bounds,
}
  claim @bounds.extent() == extent_in_sequence(@entries) and job_count(@entries) <= Int.max_value()

pub fn Queue.of(entries: [Entry]) -> Queue fails TooLarge {
  claim if succeeds { identical(result.entries, entries) }
  claim fails == (is_too_large(entries, :amount) or is_too_large(entries, :job_count))
  claim if fails reason { is_too_large(entries, reason) }
  claim never panics

  proof queue_extent_is_exact(entries)
  var bounds = Bounds.of([]), jobs_so_far = 0
  for at, entry in entries {
    invariant bounds.extent() == extent_in_sequence(entries[..at])
    invariant jobs_so_far == job_count(entries[..at])

    if entry.count == 0 { continue }
    proof start_is_no_larger(entries, at + 1)
    bounds = bounds.then(entry.job.bounds.repeated(entry.count))
    jobs_so_far = jobs_so_far.checked_add(entry.count) else fail :job_count
  }

  Queue { entries, bounds }
}

// The least that the jobs could leave in use when they've all ended.
pub fn Queue.min_net(self) -> Int {
  claim result == @entries.sum(entry => entry.count * entry.job.min_net())

  @bounds.min_net
}

// The most that the jobs could leave in use when they've all ended.
pub fn Queue.max_net(self) -> Int {
  claim result == @entries.sum(entry => entry.count * entry.job.max_net())

  @bounds.max_net
}

// The most that this many workers could have in use at once.
pub fn Queue.worst_peak(self, workers: Workers) -> Int fails TooLarge {
  claim if @can_exceed(workers, Int.max_value()) { fails :amount } else { succeeds }
  claim if succeeds { not @can_exceed(workers, result) }
  claim if succeeds {
    any state: PoolState {
      @can_reach(workers, state) and in_use(state.started) == result
    }
  }

  claim if succeeds { result == @exact_peak(workers) }
  claim never panics

  proof highest_is_exact(written_out(@entries), workers)
  peak = @find_worst(workers).peak
  if peak > Int.max_value() { fail :amount }
  Int(peak)
}

// When the worst peak is reached. If there are several such moments, this has the fewest jobs
// handed out, then the fewest under way, and then those under way earliest in the queue.
pub fn Queue.worst_moment(self, workers: Workers) -> WorstMoment fails TooLarge {
  claim if @can_exceed(workers, Int.max_value()) { fails :amount } else { succeeds }
  claim if succeeds { is_in_queue_order(result.under_way, @entries.size) }
  claim if succeeds {
    any state: PoolState {
      @is_first_worst(workers, state) and result.describes(state.started, @entries.size)
    }
  }

  claim never panics

  proof highest_is_exact(written_out(@entries), workers)
  worst = @find_worst(workers)
  if worst.peak > Int.max_value() { fail :amount }
  moment = WorstMoment {
    handed_out: worst.handed_out,
    under_way: listed(@count_under_way(worst, workers)),
  }

  proof moment_is_reached(self, workers, moment)
  moment
}

// Whether this many workers stay within the capacity that's free at the start, however they run.
pub fn Queue.is_safe(self, workers: Workers, capacity: Int) -> Bool {
  claim result == not @can_exceed(workers, capacity)
  claim result == (@exact_peak(workers) <= capacity)
  claim never panics

  proof highest_is_exact(written_out(@entries), workers)
  @find_worst(workers).peak <= capacity
}

// How many workers stay within the capacity. Another worker never lowers the peak, so this bisects.
pub fn Queue.most_workers(self, capacity: Int) -> MostWorkers {
  claim every workers: Workers { result.allows(workers) == not @can_exceed(workers, capacity) }
  claim if result is :at_most(most) { most < Int.max_value() and @can_exceed(most + 1, capacity) }
  claim never panics

  proof peak_rises_with_workers(self, capacity)
  var safe: Workers = 1, too_many: Workers = Int.max_value()
  if not @is_safe(safe, capacity) { return :not_even_one }
  if @is_safe(too_many, capacity) { return :any_number }
  while too_many - safe > 1 {
    invariant safe < too_many and @exact_peak(safe) <= capacity < @exact_peak(too_many)

    middle = safe + (too_many - safe) / 2
    if @is_safe(middle, capacity) { safe = middle } else { too_many = middle }
  }

  :at_most(safe)
}

// The latest job to be handed out is a copy of `entry`, and comes after `earlier` others.
data Worst { peak: i128 = 0, handed_out: Count = 0, entry: Size = 0, earlier: Count = 0 }

// Tries each entry as the latest to be handed out. Its job needed a free worker, so only the other
// workers can be paused in earlier jobs.
fn Queue.find_worst(self, workers: Workers) -> Worst {
  spec jobs = written_out(@entries)
  claim result.peak == @exact_peak(workers)
  claim result.handed_out == first_highest(jobs, workers - 1, jobs.size)
  claim result.is_in(@entries)

  var worst = Worst {}, handed_out = 0, net = 0, paused = Paused.new(workers - 1)
  for at, entry in @entries {
    invariant handed_out == job_count(@entries[..at]) and 0 <= handed_out <= jobs.size
    invariant net == net_of(jobs, handed_out) and net == extent_in_sequence(@entries[..at]).max_net
    invariant paused.workers == workers - 1 and paused.offered == excesses(jobs, handed_out)
    invariant worst.peak == highest(jobs, workers - 1, handed_out) and worst.is_in(@entries)
    invariant worst.handed_out == first_highest(jobs, workers - 1, handed_out)

    proof entry_is_written_out(@entries, at)
    if entry.count == 0 { continue }
    proof start_is_no_larger(@entries, at + 1)
    earlier = pause_earlier_copies(edit paused, entry, workers - 1)
    proof worst_copy_is_found(
      jobs,
      workers - 1,
      handed_out,
      entry.count,
      job_of(entry, at),
      earlier,
    )
    job = entry.job.bounds
    peak = i128(earlier) * job.max_net + net + job.highest + paused.total_excess
    if peak > worst.peak {
      worst = Worst { peak, handed_out: handed_out + earlier + 1, entry: at, earlier }
    }

    handed_out += entry.count
    net += entry.count * job.max_net
    if not entry.runs_alone {
      paused.add(Group { count: entry.count - earlier, excess: entry.excess() })
    }
  }

  worst
}

// Finds how many of an entry's copies should come before the latest job, and offers those to the
// other workers. Each adds its net, or else its peak in place of another job's excess. So if the
// net is positive they all should, and otherwise just those that gain by being paused.
fn pause_earlier_copies(edit paused: Paused, entry: Entry, others: Count) -> Count {
  proved require entry.count > 0, paused.workers == others
  claim result == copies_before_worst(old paused.offered, others, entry.count, job_of(entry, 0))
  claim paused.workers == others
    and paused.offered
      == if entry.runs_alone { [] } else { with_copies(old paused.offered, entry.excess(), result) }

  job = entry.job.bounds
  earlier = Group { count: entry.count - 1, excess: entry.excess() }
  if entry.runs_alone {
    paused = Paused.new(others)
    if job.max_net > 0 { earlier.count } else { 0 }
  } else if job.max_net > 0 {
    paused.add(earlier)
    earlier.count
  } else {
    paused.add_in_place_of_less(earlier, bar: job.highest)
  }
}

// How many copies of each entry are under way at the worst moment.
fn Queue.count_under_way(self, worst: Worst, workers: Workers) -> List<Count> {
  proved require worst.is_in(@entries)
  claim result.size == @entries.size
  claim every at in 0..@entries.size {
    result[at] == blamed(@entries, workers, worst.handed_out, at)
  }

  if worst.handed_out == 0 { return List.filled(@entries.size, 0) }

  // These are the jobs before the latest, back to the last that runs alone.
  last_alone =
    @entries[..worst.entry + 1].find_last_where(entry => entry.runs_alone and entry.count > 0)
  first = last_alone.map(at => at + 1) else 0
  groups = List.filled_by(@entries.size, at => Group {
    count: if at < first or at > worst.entry {
      0
    } else if at == worst.entry {
      worst.earlier
    } else {
      @entries[at].count
    },
    excess: @entries[at].excess(),
  })

  var counts = share_workers(groups, workers - 1)
  proof shares_are_blamed(@entries, workers, worst, first, groups)
  if groups[worst.entry].excess > 0 { counts[worst.entry] += 1 }
  counts
}

fn listed(counts: [Count]) -> List<UnderWay> {
  claim is_in_queue_order(result, counts.size)
  claim every entry in 0..counts.size { copies_listed(result, entry) == counts[entry] }

  var under_way = List<UnderWay>()
  for entry, count in counts {
    if count > 0 { under_way.push(UnderWay { entry, count }) }
  }

  under_way
}

// How much more a copy holds at its worst peak than when it has ended at its most net.
fn Entry.excess(self) -> Count { @job.bounds.highest - @job.bounds.max_net }

// The claims above are written in these terms.

pub spec fn job_count(entries: [Entry]) -> Int { entries.sum(entry => entry.count) }

// The work of running the jobs one after another.
pub spec fn in_sequence(entries: [Entry]) -> Work {
  last = entries.last() else return :steps([])
  :sequence(in_sequence(entries[..entries.size - 1]), last.job.work.repeated(last.count))
}

// Whether a queue with these entries would be too large for this reason.
pub spec fn is_too_large(entries: [Entry], reason: TooLarge) -> Bool {
  match reason {
    :amount => not in_sequence(entries).fits()
    :job_count => job_count(entries) > Int.max_value()
    :step_count => false
  }
}

// Whether a pool with this many workers can get into this state. pool.stet has the rules.
pub spec fn Queue.can_reach(self, workers: Int, state: PoolState) -> Bool {
  can_reach(written_out(@entries), workers, state)
}

pub spec fn Queue.can_exceed(self, workers: Int, capacity: Int) -> Bool {
  any state: PoolState {
    @can_reach(workers, state) and in_use(state.started) > capacity
  }
}

// The worst peak, even if it doesn't fit in an Int.
pub spec fn Queue.exact_peak(self, workers: Int) -> Int {
  jobs = written_out(@entries)
  highest(jobs, workers - 1, jobs.size)
}

// Whether the pool can reach this state, which has the worst peak and comes first of those that do.
pub spec fn Queue.is_first_worst(self, workers: Int, state: PoolState) -> Bool {
  @can_reach(workers, state)
    and in_use(state.started) == @exact_peak(workers)
    and every other: PoolState {
      if @can_reach(workers, other) and in_use(other.started) == in_use(state.started) {
        comes_no_later(state.started, other.started)
      }
    }
}

pub spec fn WorstMoment.describes(self, started: [Started], entry_count: Int) -> Bool {
  @handed_out == started.size
    and (every one in started { one.is_at_its_worst() })
    and every entry in 0..entry_count {
      copies_listed(@under_way, entry) == copies_under_way(started, entry)
    }
}

pub spec fn copies_listed(under_way: [UnderWay], entry: Int) -> Int {
  under_way.sum(copies => if copies.entry == entry { copies.count } else { 0 })
}

// Whether each item has some copies of a real entry, which is later than those before it.
pub spec fn is_in_queue_order(under_way: [UnderWay], entry_count: Int) -> Bool {
  (every copies in under_way { copies.count > 0 and copies.entry < entry_count })
    and every at in 1..under_way.size { under_way[at - 1].entry < under_way[at].entry }
}

pub spec fn MostWorkers.allows(self, workers: Int) -> Bool {
  match self {
    :not_even_one => false
    :at_most(most) => workers <= most
    :any_number => true
  }
}

// Every copy of every entry's job, in queue order.
pub spec fn written_out(entries: [Entry]) -> [Job] {
  claim result.size == job_count(entries)

  last = entries.last() else return []
  at = entries.size - 1
  written_out(entries[..at]) + copies_of(job_of(last, at), last.count)
}

spec fn copies_of(job: Job, count: Int) -> [Job] {
  claim result.size == max(count, 0) and every one in result { one == job }

  if count <= 0 { [] } else { copies_of(job, count - 1) + [job] }
}

spec fn job_of(entry: Entry, at: Int) -> Job {
  Job {
    entry: at,
    work: entry.job.work,
    runs_alone: entry.runs_alone,
    peak: entry.job.bounds.highest,
    net: entry.job.bounds.max_net,
  }
}
