// Plain sequences of steps, with no alternatives, which can run side by side.

import ./bounds { Bounds, Count, TooLarge }
import ./hill { Hill, hill_in_outline, outline_prefix, outlines, push_hill, ranks_rise, steps_in }
import ./profile { Profile }
import ./run {
  peak_of, peak_of_joined, repeated, repeats_joined, span_of, span_of_joined, span_of_stretch,
  valley_of, valley_of_joined,
}
import ./work { Work }

// A series of steps, of which only the important peaks and valleys are kept.
pub type Task {
  pub readonly step_count: Count,
  pub readonly hills: List<Hill>,
  internal readonly bounds: Bounds,
  // The steps that were summarized. They're only for claims, and take no memory.
  pub readonly changes: ProofOnly<List<Int>>,
}
  claim @step_count == @changes.size and outlines(@hills, @changes) and ranks_rise(@hills)
  claim @bounds.highest == peak_of(@changes) and @bounds.lowest == valley_of(@changes)
  claim @bounds.min_net == @changes.sum() and @bounds.max_net == @changes.sum()

// A positive change takes that amount, and a negative one releases it.
pub fn Task.of(changes: [Int]) -> Task fails TooLarge {
  claim if succeeds { result.changes == changes }
  claim if span_of(changes) > Int.max_value() { fails :amount } else { succeeds }
  claim never panics

  bounds = Bounds.of(changes)
  var hills = List<Hill>()
  for at, change in changes {
    proof span_of_stretch(changes, 0, at + 1)
    push_hill(edit hills, Hill.of_step(change), proof_only(changes[..at]), proof_only([change]))
  }

  Task { step_count: changes.size, hills, bounds, changes: proof_only(changes) }
}

// One task that has this one's steps, and then the next one's.
pub fn Task.then(take self, next: Task) -> Task fails TooLarge {
  spec all = old @changes + next.changes
  claim if succeeds { result.changes == all }
  claim fails == (is_too_large(all, :amount) or is_too_large(all, :step_count))
  claim if fails reason { is_too_large(all, reason) }
  claim never panics

  var joined = self
  joined.append(next)
  joined
}

// Adds the next task's steps to the end of this one, in place. If that's refused, nothing changes.
pub fn Task.append(edit self, next: Task) fails TooLarge {
  spec all = old @changes + next.changes
  claim if succeeds { @changes == all } else { identical(self, old self) }
  claim fails == (is_too_large(all, :amount) or is_too_large(all, :step_count))
  claim if fails reason { is_too_large(all, reason) }
  claim never panics

  spec earlier = @changes
  proof peak_of_joined(earlier, next.changes)
  proof valley_of_joined(earlier, next.changes)
  bounds = @bounds.then(next.bounds)
  @step_count = @step_count.checked_add(next.step_count) else fail :step_count
  @bounds = bounds
  proof outline_prefix(next.hills, next.changes, 0)
  for at, hill in next.hills {
    proof hill_in_outline(next.hills, next.changes, at)
    spec start = steps_in(next.hills, at)
    proof span_of_stretch(all, 0, earlier.size + start + hill.step_count)
    push_hill(
      edit @hills,
      hill,
      proof_only(earlier + next.changes[..start]),
      proof_only(next.changes[start..start + hill.step_count]),
    )
  }

  @changes = proof_only(earlier + next.changes)
}

// One task that has this one's steps `count` times over.
pub fn Task.repeated(self, count: Count) -> Task fails TooLarge {
  spec all = repeated(@changes, count)
  claim if succeeds { result.changes == all }
  claim fails == (is_too_large(all, :amount) or is_too_large(all, :step_count))
  claim if fails reason { is_too_large(all, reason) }
  claim never panics except ["deep recursion"]
  claim terminates
  decreases count.bit_width()

  if count == 0 { return Task.of([]) }

  // If some of the rounds are too large, then so is the whole.
  proof {
    repeats_joined(@changes, count / 2, count / 2)
    span_of_joined(repeated(@changes, count / 2), repeated(@changes, count / 2))
    span_of_joined(repeated(@changes, count / 2 * 2), @changes)
  }

  half = @repeated(count / 2)
  even = half.then(half)
  if count % 2 == 0 { even } else { even.then(self) }
}

// The most that the task has in use at once.
pub fn Task.peak(self) -> Int {
  claim result == peak_of(@changes)

  @bounds.highest
}

// What the task leaves in use when it ends.
pub fn Task.net(self) -> Int {
  claim result == @changes.sum()

  @bounds.max_net
}

// The task as a profile, to combine with work that has alternatives.
pub fn Task.profile(self) -> Profile {
  claim result.best_peak() == @peak() and result.worst_peak() == @peak()
  claim result.work == Work.steps(@changes)

  Profile.with_fixed_net(@bounds, @peak(), proof_only(Work.steps(@changes)))
}

// Whether a task with these steps would be too large for this reason.
pub spec fn is_too_large(changes: [Int], reason: TooLarge) -> Bool {
  match reason {
    :amount => span_of(changes) > Int.max_value()
    :step_count => changes.size > Int.max_value()
    :job_count => false
  }
}
