// Laws that relate several calls. This file is only here for its proofs.

import ./profile { Profile }
import ./run { peak_is_highest_level, peak_of_joined }

pub proof fn safe_work_never_runs_out(work: Profile, capacity: Int, changes: [Int]) {
  require work.covers(changes), work.is_safe(capacity)
  claim every done in 0..=changes.size { changes[..done].sum() <= capacity }

  peak_is_highest_level(changes)
}

pub proof fn sequence_covers_its_runs(a: Profile, b: Profile, run_a: [Int], run_b: [Int]) {
  require a.covers(run_a), b.covers(run_b)
  claim if a.then(b) returns both { both.covers(run_a + run_b) }

  peak_of_joined(run_a, run_b)
}

// Either both groupings are refused, or they report the same.
pub fn sequencing_is_associative(a: Profile, b: Profile, c: Profile) -> Bool {
  claim result

  left = (some(a.then(b).then(c))) catch _ { none }
  right = (some(a.then(b.then(c)))) catch _ { none }
  left?.worst_peak() == right?.worst_peak()
    and left?.min_net() == right?.min_net()
    and left?.max_net() == right?.max_net()
}
