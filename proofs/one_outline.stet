// Why some steps can be divided into hills in only one way.

part of hill

internal proof fn outlines_are_the_same(one: [Hill], other: [Hill], run: [Int]) {
  require outlines(one, run), ranks_rise(one), outlines(other, run), ranks_rise(other)
  claim one == other

  if one.last() is some(last) and other.last() is some(other_last) {
    last_hill_is_longest(one, run, run.size - other_last.step_count)
    last_hill_is_longest(other, run, run.size - last.step_count)
    outlines_are_the_same(
      one[..one.size - 1],
      other[..other.size - 1],
      run[..run.size - last.step_count],
    )
  }
}

// A longer stretch could be cut where the last hill starts, since all before that outranks it.
proof fn last_hill_is_longest(hills: [Hill], run: [Int], from: Int) {
  require outlines(hills, run), ranks_rise(hills), hills.size > 0
  require 0 <= from < run.size, is_indivisible(run[from..])
  claim run.size - from <= hills[hills.size - 1].step_count

  start = run.size - hills[hills.size - 1].step_count
  if from < start {
    earlier = hills[..hills.size - 1]
    every_ending_outranks(earlier, run[..start], from, hills[hills.size - 1], run[start..])
  }
}

proof fn every_ending_outranks(hills: [Hill], run: [Int], from: Int, next: Hill, steps: [Int]) {
  require outlines(hills, run), 0 <= from < run.size, next.summarizes(steps)
  require every hill in hills { hill.rank() < next.rank() }
  claim stretch_outranks(run[from..], steps)

  if hills.last() is some(last) {
    start = run.size - last.step_count
    if from < start {
      every_ending_outranks(hills[..hills.size - 1], run[..start], from, next, steps)
      peak_of_joined(run[..start][from..], run[start..])
    } else if from > start {
      cut = from - start
      peak_of_joined(run[start..][..cut], run[start..][cut..])
    }
  }
}
