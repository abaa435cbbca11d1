// The ways that a pool of workers can run some jobs. Nothing here is compiled.

import ./interleaving { steps_to_peak }
import ./largest {
  at_least, gain_of_one_more, is_among_largest, largest_total, take_or_leave, total_of_none,
  with_copies,
}
import ./paused { is_ahead, room_above }
import ./run { peak_is_highest_level, peak_of }
import ./work { Run, Work }

part proofs/pool_blame, proofs/pool_copies, proofs/pool_limit, proofs/pool_ties, proofs/pool_worst

// One copy of an entry's job, with its worst peak and its most net.
pub spec data Job { entry: Int, work: Work, runs_alone: Bool, peak: Int, net: Int }
  where peak >= max(net, 0) and peak - net <= Int.max_value() and has_worst(work, peak, net)

pub spec fn has_worst(work: Work, peak: Int, net: Int) -> Bool {
  opaque

  (every run: Run {
    if work.has_run(run.changes) { peak_of(run.changes) <= peak and run.changes.sum() <= net }
  })
    and (any run: Run { work.has_run(run.changes) and peak_of(run.changes) == peak })
    and any run: Run { work.has_run(run.changes) and run.changes.sum() == net }
}

// A job that has been handed out, the way that it's running, and how many of those steps are done.
pub spec data Started { job: Job, run: List<Int>, done: Int, is_under_way: Bool }
  where job.work.has_run(run) and 0 <= done <= run.size and (is_under_way or done == run.size)

pub spec fn Started.in_use(self) -> Int { @run[..@done].sum() }

pub spec fn Started.is_at_its_worst(self) -> Bool {
  @in_use() == if @is_under_way { @job.peak } else { @job.net }
}

// The jobs that have been handed out at some moment, in order.
pub spec data PoolState { started: List<Started> }

pub spec fn in_use(started: [Started]) -> Int { started.sum(one => one.in_use()) }

pub spec fn busy_workers(started: [Started]) -> Int { started.count(one => one.is_under_way) }

pub spec fn copies_under_way(started: [Started], entry: Int) -> Int {
  started.count(one => one.is_under_way and one.job.entry == entry)
}

// Whether the next job was handed out to a free worker, and none that runs alone overlaps another.
pub spec fn hands_out(jobs: [Job], workers: Int, before: [Started], after: [Started]) -> Bool {
  next = after.last() else return false
  after == before + [next]
    and before.size < jobs.size
    and next.job == jobs[before.size]
    and next.done == 0
    and next.is_under_way
    and busy_workers(before) < workers
    and every other in before {
      if other.is_under_way { not other.job.runs_alone and not next.job.runs_alone }
    }
}

// Whether one job that was under way took some steps, or ended, while the others paused.
pub spec fn advances(before: [Started], after: [Started]) -> Bool {
  after.size == before.size and any at in 0..before.size {
    after == before.with_item_at(at, after[at])
      and before[at].is_under_way
      and after[at].job == before[at].job
      and after[at].run == before[at].run
      and after[at].done >= before[at].done
  }
}

pub spec data History { states: List<PoolState> }

pub spec fn is_history(jobs: [Job], workers: Int, states: [PoolState]) -> Bool {
  last = states.last() else return false
  earlier = states[..states.size - 1]
  before = earlier.last() else return last.started.is_empty()
  is_history(jobs, workers, earlier)
    and (hands_out(jobs, workers, before.started, last.started)
      or advances(before.started, last.started))
}

// Whether some timing and some choice of alternatives lead to this state.
pub spec fn can_reach(jobs: [Job], workers: Int, state: PoolState) -> Bool {
  opaque

  any history: History {
    is_history(jobs, workers, history.states) and history.states.last() == state
  }
}

// The order of moments that tie: the fewest jobs handed out, then the fewest under way, and then
// those under way earliest in the queue.
pub spec fn comes_no_later(started: [Started], other: [Started]) -> Bool {
  opaque

  if started.size != other.size { return started.size < other.size }
  if busy_workers(started) != busy_workers(other) {
    return busy_workers(started) < busy_workers(other)
  }

  every cut in 0..=started.size { busy_workers(started[..cut]) >= busy_workers(other[..cut]) }
}
