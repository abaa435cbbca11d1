// What a profile summarizes, and the ways that it can run. Nothing here is compiled.

import ./extent { Extent }
import ./interleaving { Schedule, is_interleaving, replay }
import ./run { peak_of, peak_of_joined, valley_of, valley_of_joined }
import ./task { Task }

part proofs/work

pub spec type Work =
  | steps(List<Int>)
  | side_by_side(List<Task>)
  | sequence(Work, Work)
  | choice(Work, Work)

// Any number of changes, even more than a program could hold.
pub spec data Run { changes: List<Int> }

// The work, written out `count` times.
pub spec fn Work.repeated(self, count: Int) -> Work {
  if count <= 0 { :steps([]) } else { :sequence(self, @repeated(count - 1)) }
}

// Whether these changes are one way of running the work.
pub spec fn Work.has_run(self, run: [Int]) -> Bool {
  match self {
    :steps(changes) => run == changes
    :side_by_side(tasks) => any order: Schedule {
      is_interleaving(tasks, order.turns) and run == replay(tasks, order.turns)
    }
    :sequence(first, second) => any cut in 0..=run.size {
      first.has_run(run[..cut]) and second.has_run(run[cut..])
    }
    :choice(one, other) => one.has_run(run) or other.has_run(run)
  }
}

// Whether an Int holds the distance from any run's lowest level to any run's highest.
pub spec fn Work.fits(self) -> Bool {
  opaque

  every high: Run, low: Run {
    if @has_run(high.changes) and @has_run(low.changes) {
      peak_of(high.changes) - valley_of(low.changes) <= Int.max_value()
    }
  }
}
