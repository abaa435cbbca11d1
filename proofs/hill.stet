part of hill

// Whether the joined hill's numbers fit in Ints.
spec fn Hill.can_join(self, next: Hill) -> Bool {
  @step_count + next.step_count <= Int.max_value()
    and @net + next.peak <= Int.max_value()
    and @net + next.net >= Int.min_value()
}

proof fn joined_hill_fits(hills: [Hill], next: Hill, run: [Int]) {
  require hills.size > 0, outlines(hills + [next], run)
  require span_of(run) <= Int.max_value(), run.size <= Int.max_value()
  claim hills[hills.size - 1].can_join(next)

  middle = run.size - next.step_count
  start = middle - hills[hills.size - 1].step_count
  peak_of_joined(run[..middle][start..], run[middle..])
  span_of_stretch(run, start, run.size)
}

proof fn joining_keeps_outline(hills: [Hill], next: Hill, run: [Int]) {
  require hills.size > 0, outlines(hills + [next], run)
  require next.rank() <= hills[hills.size - 1].rank(), hills[hills.size - 1].can_join(next)
  claim if hills[hills.size - 1].then(next) returns both {
    outlines(hills[..hills.size - 1] + [both], run)
  }

  middle = run.size - next.step_count
  start = middle - hills[hills.size - 1].step_count
  peak_of_joined(run[..middle][start..], run[middle..])
  joining_is_indivisible(run[..middle][start..], run[middle..])
  prove every done in 0..=run.size - start { is_on_a_slope(run[start..], done) } by {
    joining_keeps_slopes(hills[hills.size - 1], next, run[..middle][start..], run[middle..], done)
  }
}

proof fn joining_keeps_slopes(first: Hill, second: Hill, a: [Int], b: [Int], done: Int) {
  require first.summarizes(a), second.summarizes(b), second.rank() <= first.rank()
  require 0 <= done <= a.size + b.size
  claim is_on_a_slope(a + b, done)

  peak_of_joined(a, b)
  if done <= a.size {
    peak_of_joined(a[done..], b)
    peak_of_joined(a[..done], a[done..])
  } else {
    into = done - a.size
    peak_of_joined(a, b[..into])
    peak_of_joined(b[..into], b[into..])
  }
}

proof fn joining_is_indivisible(a: [Int], b: [Int]) {
  require is_indivisible(a), is_indivisible(b), not stretch_outranks(a, b)
  claim is_indivisible(a + b)

  prove every cut in 1..a.size + b.size {
    not stretch_outranks((a + b)[..cut], (a + b)[cut..])
  } by {
    joining_leaves_no_cut(a, b, cut)
  }
}

proof fn joining_leaves_no_cut(a: [Int], b: [Int], cut: Int) {
  require is_indivisible(a),
    is_indivisible(b),
    not stretch_outranks(a, b),
    0 < cut < a.size + b.size
  claim not stretch_outranks((a + b)[..cut], (a + b)[cut..])

  if cut < a.size {
    peak_of_joined(a[cut..], b)
    peak_of_joined(a[..cut], a[cut..])
  } else if cut > a.size {
    into = cut - a.size
    peak_of_joined(a, b[..into])
    peak_of_joined(b[..into], b[into..])
  }
}

// The number of steps in the first `count` hills.
internal spec fn steps_in(hills: [Hill], count: Int) -> Int {
  require 0 <= count <= hills.size
  claim result >= count

  if count == 0 { 0 } else { steps_in(hills, count - 1) + hills[count - 1].step_count }
}

internal proof fn outline_prefix(hills: [Hill], run: [Int], count: Int) {
  require outlines(hills, run), 0 <= count <= hills.size
  claim steps_in(hills, count) <= run.size and steps_in(hills, hills.size) == run.size
  claim outlines(hills[..count], run[..steps_in(hills, count)])

  if hills.last() is some(last) {
    earlier = hills[..hills.size - 1]
    outline_prefix(earlier, run[..run.size - last.step_count], min(count, earlier.size))
  }
}

internal proof fn hill_in_outline(hills: [Hill], run: [Int], at: Int) {
  require outlines(hills, run), 0 <= at < hills.size
  claim steps_in(hills, at + 1) <= run.size
  claim hills[at].summarizes(run[steps_in(hills, at)..steps_in(hills, at + 1)])

  outline_prefix(hills, run, at + 1)
}
