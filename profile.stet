// Summaries of work, and the ways to combine them.
//
// A profile is right if its answers are exact for its `work`. So each call that makes a profile
// claims which work that is, and each question claims that it's exact over that work's runs. The
// other claims only give the arithmetic, from which proved.stet gets its laws.

import ./bounds { Bounds, Count, TooLarge }
import ./choices { Choices }
import ./extent { Extent, repeats_stay_within }
import ./frontier { Outcome, Spare }
import ./run { peak_of }
import ./work {
  Run, Work, extent_of_repetition, extent_of_sequence, need_of_sequence, need_of_steps,
}

part proofs/profile

// A summary of all the ways that some work can run. Amounts are relative to its start.
pub type Profile {
  internal readonly bounds: Bounds,
  internal readonly choices: Choices,
  // The work that was summarized. It's only for claims, and is never built.
  pub readonly work: ProofOnly<Work>,
}
  claim @work.has_extent(@bounds.extent())
  claim every spare: Spare { @work.needs(spare.amount, @choices.need(spare.amount)) }
  claim @choices.extent().is_within(@bounds.extent()) and @choices.is_shallow()

// Summarizes a series of steps. A positive change takes that amount, and a negative one releases
// it.
pub fn Profile.of(changes: [Int]) -> Profile fails TooLarge {
  spec whole = Work.steps(changes)
  claim if whole.fits() { succeeds and result.work == whole } else { fails :amount }
  claim never panics
  claim if succeeds {
    result.best_peak() == peak_of(changes) and result.worst_peak() == peak_of(changes)
  }

  claim if succeeds {
    result.min_net() == changes.sum() and result.max_net() == changes.sum()
  }

  bounds = Bounds.of(changes)
  Profile.with_fixed_net(bounds, bounds.highest, proof_only(whole))
}

// If every run has the same net, the one with the lowest peak is the best whatever surrounds it.
internal fn Profile.with_fixed_net(
  bounds: Bounds,
  best_peak: Int,
  work: ProofOnly<Work>,
) -> Profile {
  proved require bounds.min_net == bounds.max_net, work.has_extent(bounds.extent())
  proved require work.needs(0, best_peak)
  claim result.work == work

  Profile { bounds, choices: Choices.of(Outcome { peak: best_peak, net: bounds.min_net }), work }
}

// This work, followed by the next.
pub fn Profile.then(self, next: Profile) -> Profile fails TooLarge {
  spec whole = Work.sequence(@work, next.work)
  claim if whole.fits() { succeeds and result.work == whole } else { fails :amount }
  claim never panics
  claim if succeeds {
    result.worst_peak() == max(@worst_peak(), @max_net() + next.worst_peak())
  }

  claim succeeds == @extent().then(next.extent()).fits()
  claim if succeeds { result.extent() == @extent().then(next.extent()) }
  claim if succeeds { result.min_net() == @min_net() + next.min_net() }
  claim if succeeds { result.max_net() == @max_net() + next.max_net() }
  claim if succeeds {
    every spare: Spare { result.need(spare.amount) == @need(next.need(spare.amount)) }
  }

  proof sequence_is_exact(self, next)
  Profile {
    bounds: @bounds.then(next.bounds),
    choices: @choices.then(next.choices),
    work: proof_only(whole),
  }
}

// Either this work or the other.
pub fn Profile.or(self, other: Profile) -> Profile fails TooLarge {
  spec whole = Work.choice(@work, other.work)
  claim if whole.fits() { succeeds and result.work == whole } else { fails :amount }
  claim never panics
  claim if succeeds {
    result.worst_peak() == max(@worst_peak(), other.worst_peak())
  }

  claim if succeeds { result.min_net() == min(@min_net(), other.min_net()) }
  claim if succeeds { result.max_net() == max(@max_net(), other.max_net()) }
  claim if succeeds {
    every spare: Spare {
      result.need(spare.amount) == min(@need(spare.amount), other.need(spare.amount))
    }
  }

  proof choice_is_exact(self, other)
  Profile {
    bounds: @bounds.or(other.bounds),
    choices: @choices.or(other.choices),
    work: proof_only(whole),
  }
}

// This work, `count` times in a row. Each round may take different alternatives.
pub fn Profile.repeated(self, count: Count) -> Profile fails TooLarge {
  spec whole = @work.repeated(count)
  claim if whole.fits() { succeeds and result.work == whole } else { fails :amount }
  claim never panics
  claim succeeds == @extent().repeated(count).fits()
  claim if succeeds { result.extent() == @extent().repeated(count) }
  claim if succeeds and count == 0 { result.need(0) == 0 }
  claim if succeeds { result.min_net() == count * @min_net() }
  claim if succeeds { result.max_net() == count * @max_net() }
  claim if succeeds and count > 0 {
    every spare: Spare {
      result.need(spare.amount) == @need_of_rounds(count, spare.amount)
    }
  }

  if count == 0 { return Profile.of([]) }
  proof repetition_is_exact(self, count)
  proof repeats_stay_within(@choices.extent(), @bounds.extent(), count)
  Profile {
    bounds: @bounds.repeated(count),
    choices: @choices.repeated(count),
    work: proof_only(whole),
  }
}

// The most that the work could have in use at once.
pub fn Profile.worst_peak(self) -> Int {
  claim every run: Run {
    if @work.has_run(run.changes) { peak_of(run.changes) <= result }
  }

  claim any run: Run {
    @work.has_run(run.changes) and peak_of(run.changes) == result
  }

  @bounds.highest
}

// The lowest peak that the work can have, if every choice is made with that aim. If it has
// over a thousand tradeoffs, this may be very slow. See Speed in README.md.
pub fn Profile.best_peak(self) -> Int {
  claim never panics except ["deep recursion"]
  claim terminates
  claim result == @need(0)
  claim every run: Run {
    if @work.has_run(run.changes) { peak_of(run.changes) >= result }
  }

  claim any run: Run {
    @work.has_run(run.changes) and peak_of(run.changes) == result
  }

  @choices.capacity_for(0)
}

// The least that the work could leave in use when it ends.
pub fn Profile.min_net(self) -> Int {
  claim every run: Run {
    if @work.has_run(run.changes) { run.changes.sum() >= result }
  }

  claim any run: Run { @work.has_run(run.changes) and run.changes.sum() == result }

  @bounds.min_net
}

// The most that the work could leave in use when it ends.
pub fn Profile.max_net(self) -> Int {
  claim every run: Run {
    if @work.has_run(run.changes) { run.changes.sum() <= result }
  }

  claim any run: Run { @work.has_run(run.changes) and run.changes.sum() == result }

  @bounds.max_net
}

// Whether the work stays within the capacity that's free at its start, however it runs.
pub fn Profile.is_safe(self, capacity: Int) -> Bool {
  claim result == every run: Run {
    if @work.has_run(run.changes) { peak_of(run.changes) <= capacity }
  }

  @worst_peak() <= capacity
}

internal spec fn Profile.extent(self) -> Extent { @bounds.extent() }

// The least capacity in which the work can run and still have `spare` free at the end.
pub spec fn Profile.need(self, spare: Int) -> Int { @choices.need(spare) }

pub spec fn Profile.need_of_rounds(self, count: Int, spare: Int) -> Int {
  @choices.need_of_rounds(count, spare)
}
