// Why the extremes of combined work are exact. Each is reached by joining runs that reach the
// extremes of its parts.

part of work

internal spec fn stays_in(run: [Int], extent: Extent) -> Bool {
  extent.lowest <= valley_of(run)
    and peak_of(run) <= extent.highest
    and extent.min_net <= run.sum() <= extent.max_net
}

// Whether no run passes any of the four extremes, and some run reaches each.
internal spec fn Work.has_extent(self, extent: Extent) -> Bool {
  opaque

  (every run: Run {
    if @has_run(run.changes) { stays_in(run.changes, extent) }
  })
    and (any run: Run {
      @has_run(run.changes) and valley_of(run.changes) == extent.lowest
    })
    and (any run: Run {
      @has_run(run.changes) and peak_of(run.changes) == extent.highest
    })
    and (any run: Run {
      @has_run(run.changes) and run.changes.sum() == extent.min_net
    })
    and any run: Run {
      @has_run(run.changes) and run.changes.sum() == extent.max_net
    }
}

// Whether some run has just this valley, peak and net.
internal spec fn Work.reaches(self, valley: Int, peak: Int, net: Int) -> Bool {
  any run: Run {
    @has_run(run.changes)
      and valley_of(run.changes) == valley
      and peak_of(run.changes) == peak
      and run.changes.sum() == net
  }
}

internal proof fn extent_of_steps(changes: [Int]) {
  claim Work.steps(changes).has_extent(Extent.of(changes))
}

proof fn runs_join(first: Work, second: Work, a: [Int], b: [Int]) {
  require first.has_run(a), second.has_run(b)
  claim Work.sequence(first, second).reaches(
    min(valley_of(a), a.sum() + valley_of(b)),
    max(peak_of(a), a.sum() + peak_of(b)),
    a.sum() + b.sum(),
  )

  prove (a + b)[..a.size] == a and (a + b)[a.size..] == b

  peak_of_joined(a, b)
  valley_of_joined(a, b)
}

proof fn all_runs_join(first: Work, second: Work) {
  claim every a: Run, b: Run {
    if first.has_run(a.changes) and second.has_run(b.changes) {
      Work.sequence(first, second).reaches(
        min(valley_of(a.changes), a.changes.sum() + valley_of(b.changes)),
        max(peak_of(a.changes), a.changes.sum() + peak_of(b.changes)),
        a.changes.sum() + b.changes.sum(),
      )
    }
  } by {
    runs_join(first, second, a.changes, b.changes)
  }
}

spec fn joins_runs_of(run: [Int], first: Work, second: Work) -> Bool {
  any a: Run, b: Run {
    first.has_run(a.changes)
      and second.has_run(b.changes)
      and valley_of(run) == min(valley_of(a.changes), a.changes.sum() + valley_of(b.changes))
      and peak_of(run) == max(peak_of(a.changes), a.changes.sum() + peak_of(b.changes))
      and run.sum() == a.changes.sum() + b.changes.sum()
  }
}

proof fn run_splits(first: Work, second: Work, run: [Int]) {
  require Work.sequence(first, second).has_run(run)
  claim joins_runs_of(run, first, second)

  prove every cut in 0..=run.size {
    if first.has_run(run[..cut]) and second.has_run(run[cut..]) {
      joins_runs_of(run, first, second)
    }
  } by {
    a = Run { changes: run[..cut] }
    b = Run { changes: run[cut..] }
    peak_of_joined(a.changes, b.changes)
    valley_of_joined(a.changes, b.changes)
  }
}

internal proof fn extent_of_sequence(first: Work, second: Work, x: Extent, y: Extent) {
  require first.has_extent(x), second.has_extent(y)

  spec both = Work.sequence(first, second)
  claim both.has_extent(x.then(y))

  prove every run: Run {
    if both.has_run(run.changes) { stays_in(run.changes, x.then(y)) }
  } by {
    run_splits(first, second, run.changes)
  }

  all_runs_join(first, second)
}

internal proof fn extent_of_repetition(body: Work, round: Extent, count: Int) {
  require body.has_extent(round)
  claim body.repeated(count).has_extent(round.repeated(count))

  if count <= 0 {
    extent_of_steps([])
  } else {
    extent_of_repetition(body, round, count - 1)
    extent_of_sequence(body, body.repeated(count - 1), round, round.repeated(count - 1))
  }
}

// Whether this is the least capacity in which some run fits and ends with `spare` free.
internal spec fn Work.needs(self, spare: Int, capacity: Int) -> Bool {
  opaque

  none_needs_less = every run: Run {
    if @has_run(run.changes) { need_of_run(run.changes, spare) >= capacity }
  }

  none_needs_less and any run: Run {
    @has_run(run.changes) and need_of_run(run.changes, spare) == capacity
  }
}

internal spec fn need_of_run(run: [Int], spare: Int) -> Int { max(peak_of(run), run.sum() + spare) }

internal proof fn need_of_steps(changes: [Int], spare: Int) {
  claim Work.steps(changes).needs(spare, need_of_run(changes, spare))
}

internal proof fn need_of_sequence(
  first: Work,
  second: Work,
  spare: Int,
  between: Int,
  capacity: Int,
) {
  require second.needs(spare, between), first.needs(between, capacity)

  spec both = Work.sequence(first, second)
  claim both.needs(spare, capacity)

  prove every run: Run {
    if both.has_run(run.changes) { need_of_run(run.changes, spare) >= capacity }
  } by {
    run_splits(first, second, run.changes)
  }

  all_runs_join(first, second)
}
