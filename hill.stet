// Reduces a series of steps to its important peaks and valleys.
//
// The valleys that are kept are enough places to pause for an interleaving to have the lowest peak,
// and the stretch between two of them is a hill. This is Abdel-Wahab and Kameda's decomposition for
// "scheduling to minimize maximum cumulative cost".

import ./run { peak_of, peak_of_joined, span_of, span_of_stretch }

part proofs/hill, proofs/one_outline

// Some consecutive steps of a task. The amounts are relative to the valley that they start from.
pub data Hill { step_count: Int, peak: Int, net: Int } where step_count > 0 and peak >= max(net, 0)

internal fn Hill.of_step(change: Int) -> Hill {
  claim result.summarizes([change])

  Hill { step_count: 1, peak: max(change, 0), net: change }
}

// Hills are best run in order of rank. Those that end lower than they start come first, beginning
// with the smallest climb. The others follow, beginning with the longest descent.
internal fn Hill.rank(self) -> Int {
  if @net < 0 { Int.min_value() + @peak } else { Int.max_value() - (@peak - @net) }
}

fn Hill.then(self, next: Hill) -> Hill {
  proved require @can_join(next)

  Hill {
    step_count: @step_count + next.step_count,
    peak: max(@peak, @net + next.peak),
    net: @net + next.net,
  }
}

// Adds a hill, and keeps the ranks rising. One that ranks no later than the hill before it should
// run as soon as that ends, so the two are joined.
internal fn push_hill(
  edit hills: List<Hill>,
  hill: Hill,
  earlier: ProofOnly<List<Int>>,
  added: ProofOnly<List<Int>>,
) {
  proved require outlines(hills, earlier), ranks_rise(hills), hill.summarizes(added)
  proved require span_of(earlier + added) <= Int.max_value(),
    (earlier + added).size <= Int.max_value()
  claim outlines(hills, earlier + added) and ranks_rise(hills)

  spec run = earlier + added
  var joined = hill
  while hills.last() is some(last) and joined.rank() <= last.rank() {
    invariant outlines(hills + [joined], run) and ranks_rise(hills)

    proof joined_hill_fits(hills, joined, run)
    proof joining_keeps_outline(hills, joined, run)
    joined = last.then(joined)
    _ = hills.pop()
  }

  hills.push(joined)
}

// The claims above are written in these terms.

// Whether this hill goes first, in the order that `rank` packs into one number. Two hills tie if
// neither outranks the other.
pub spec fn Hill.outranks(self, other: Hill) -> Bool {
  if @net < 0 {
    other.net >= 0 or @peak < other.peak
  } else {
    other.net >= 0 and @peak - @net > other.peak - other.net
  }
}

// The same order, for any two stretches of steps.
spec fn stretch_outranks(run: [Int], other: [Int]) -> Bool {
  if run.sum() < 0 {
    other.sum() >= 0 or peak_of(run) < peak_of(other)
  } else {
    other.sum() >= 0 and peak_of(run) - run.sum() > peak_of(other) - other.sum()
  }
}

internal spec fn Hill.summarizes(self, run: [Int]) -> Bool {
  @step_count == run.size
    and @peak == peak_of(run)
    and @net == run.sum()
    and is_indivisible(run)
    and every done in 0..=run.size { is_on_a_slope(run, done) }
}

// Wherever a hill is cut, the second piece would have to run as soon as the first had ended.
spec fn is_indivisible(run: [Int]) -> Bool {
  opaque

  every cut in 1..run.size { not stretch_outranks(run[..cut], run[cut..]) }
}

// A hill goes below its start only after its peak, and is below its end only before its peak.
internal spec fn is_on_a_slope(run: [Int], done: Int) -> Bool {
  require 0 <= done <= run.size

  level = run[..done].sum()
  level >= min(0, run.sum())
    and (level >= 0 or peak_of(run[..done]) == peak_of(run))
    and (level >= run.sum() or level + peak_of(run[done..]) == peak_of(run))
}

// Whether the hills summarize consecutive stretches that make up the whole run.
internal spec fn outlines(hills: [Hill], run: [Int]) -> Bool {
  last = hills.last() else return run.is_empty()
  start = run.size - last.step_count
  start >= 0 and last.summarizes(run[start..]) and outlines(hills[..hills.size - 1], run[..start])
}

internal spec fn ranks_rise(hills: [Hill]) -> Bool {
  every j in 0..hills.size {
    every i in 0..j { hills[i].rank() < hills[j].rank() }
  }
}
