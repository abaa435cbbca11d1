// Chooses which earlier jobs should still be under way, for a pool to use the most.
//
// A job that's paused at its worst peak holds more than it would if it had ended at its most net.
// The difference is its excess, and the jobs to pause are those with the largest.

import ./bounds { Count }

// Some copies of a job, and the excess of each.
internal data Group { count: Count, excess: Count }

// The jobs that some workers are paused in.
internal type Paused {
  groups: Heap<Group>,
  idle_workers: Count,
  internal readonly total_excess: i128,
}

internal fn Paused.new(workers: Count) -> Paused {
  Paused { groups: Heap(), idle_workers: workers, total_excess: 0 }
}

// Pauses as many of the copies as there are workers for, and returns how many. A copy can take an
// idle worker, or that of a job whose excess is less than `bar`.
internal fn Paused.add(edit self, group: Group, bar: Count) -> Count {
  if bar == 0 { return 0 }
  while @idle_workers < group.count and @groups.peek() is some(least) and least.excess < bar {
    @end_least(group.count - @idle_workers)
  }

  count = min(group.count, @idle_workers)
  if count > 0 { @groups.push(Group { ..group, count }, has_less_excess) }
  @idle_workers -= count
  @total_excess += i128(count) * group.excess
  count
}

// Ends up to `most` copies from the group with the least excess.
fn Paused.end_least(edit self, most: Count) {
  least = @groups.pop(has_less_excess) else return
  count = min(least.count, most)
  if count < least.count {
    @groups.push(Group { ..least, count: least.count - count }, has_less_excess)
  }

  @idle_workers += count
  @total_excess -= i128(count) * least.excess
}

fn has_less_excess(a: Group, b: Group) -> Bool { a.excess < b.excess }

// How many copies of each group to pause. The earlier group wins a tie, and a copy with no excess
// isn't paused.
internal fn share_workers(groups: [Group], workers: Count) -> List<Count> {
  var order: List<Size> = List.filled_by(groups.size, at => at)
  order.sort_with((a, b) => goes_before(groups[a].excess, a, groups[b].excess, b))

  var counts: List<Count> = List.filled(groups.size, 0), idle_workers = workers
  for at in order {
    if groups[at].excess > 0 { counts[at] = min(groups[at].count, idle_workers) }
    idle_workers -= counts[at]
  }

  counts
}

fn goes_before(excess: Int, at: Int, other_excess: Int, other_at: Int) -> Bool {
  excess > other_excess or (excess == other_excess and at < other_at)
}
