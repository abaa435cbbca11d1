// Chooses which earlier jobs should still be under way, for a pool to use the most.
//
// A job that's paused at its worst peak holds more than it would if it had ended at its most net.
// The difference is its excess, and the jobs to pause are those with the largest.

import ./bounds { Count }
import ./largest { at_least, largest_total, layers, with_copies }

part proofs/paused, proofs/shares

// Some copies of a job, and the excess of each.
internal data Group { count: Count, excess: Count }

// The jobs that some workers are paused in.
internal type Paused {
  groups: Heap<Group>,
  idle_workers: Count,
  internal readonly total_excess: i128,
  // These are only for claims. `offered` has the excess of each job that could have been chosen.
  internal readonly workers: ProofOnly<Count>,
  internal readonly offered: ProofOnly<List<Int>>,
}
  claim is_heap(@groups.items(), has_less_excess)
  claim @idle_workers + count_of(@groups.items()) == @workers
  claim are_largest(@groups.items(), @offered, @workers)
  claim @total_excess == excess_of(@groups.items())
  claim @total_excess == largest_total(@offered, @workers)
  claim 0 <= @total_excess <= @workers * Int.max_value()

internal fn Paused.new(workers: Count) -> Paused {
  claim result.workers == workers and result.offered.is_empty()

  Paused {
    groups: Heap(),
    idle_workers: workers,
    total_excess: 0,
    workers: proof_only(workers),
    offered: proof_only([]),
  }
}

// Pauses those of the copies that are among the largest so far.
internal fn Paused.add(edit self, group: Group) {
  claim @workers == old @workers
  claim @offered == with_copies(old @offered, group.excess, group.count)

  spec before = @offered
  count = @add_in_place_of_less(group, bar: group.excess)
  proof rest_are_left_out(@groups.items(), before, @workers, group, count)
  @offered = proof_only(with_copies(before, group.excess, group.count))
}

// Pauses as many of the copies as there are workers for, and returns how many. A copy can take an
// idle worker, or that of a job whose excess is less than `bar`.
internal fn Paused.add_in_place_of_less(edit self, group: Group, bar: Count) -> Count {
  proved require bar <= group.excess
  claim result == min(group.count, room_above(old @offered, @workers, bar))
  claim @workers == old @workers and @offered == with_copies(old @offered, group.excess, result)

  if bar == 0 { return 0 }
  while @idle_workers < group.count and @groups.peek() is some(least) and least.excess < bar {
    invariant @idle_workers + count_of(@groups.items()) == @workers
    invariant are_largest(@groups.items(), @offered, @workers - @idle_workers)
    invariant @total_excess == excess_of(@groups.items())
    invariant @idle_workers <= group.count or are_largest(@groups.items(), @offered, @workers)

    // No job at or above the bar loses its worker.
    invariant count_from(@groups.items(), bar) == min(@workers, at_least(@offered, bar))
    decreases @groups.size + max(group.count - @idle_workers, 0)

    spec before = @groups.items()
    proof excess_is_in_range(before)
    ended = remove_least(edit @groups, most: group.count - @idle_workers)
    proof least_make_way(before, @groups.items(), ended, @offered, @workers - @idle_workers)
    @idle_workers += ended.count
    @total_excess -= i128(ended.count) * ended.excess
  }

  spec kept = @groups.items()
  proof first_is_least(kept, bar)
  added = Group { ..group, count: min(group.count, @idle_workers) }
  if added.count > 0 {
    @groups.push(added, has_less_excess)
    proof one_group_joins(@groups.items(), kept, added)
  }

  proof added_are_largest(kept, @groups.items(), added, @offered, @workers, bar)
  @offered = proof_only(with_copies(@offered, added.excess, added.count))
  proof largest_add_up(@groups.items(), @offered, @workers)
  proof excess_is_in_range(@groups.items())
  @idle_workers -= added.count
  @total_excess += i128(added.count) * added.excess
  added.count
}

// Removes and returns up to `most` copies from the group with the least excess.
fn remove_least(edit groups: Heap<Group>, most: Count) -> Group {
  proved require groups.size > 0, is_heap(groups.items(), has_less_excess)
  claim is_heap(groups.items(), has_less_excess)
  claim result.count <= most and (result.count == most or groups.size < old groups.size)
  claim groups.size <= old groups.size and result.excess == (old groups).items()[0].excess
  claim every group in (old groups).items() { result.excess <= group.excess }
  claim are_joined((old groups).items(), groups.items(), result)

  spec all = groups.items()
  least = groups.pop(has_less_excess) else never
  spec others = groups.items()
  proof one_group_joins(all, others, least)
  if least.count <= most { return least }
  rest = Group { ..least, count: least.count - most }
  groups.push(rest, has_less_excess)
  proof one_group_joins(groups.items(), others, rest)
  Group { ..least, count: most }
}

fn has_less_excess(a: Group, b: Group) -> Bool { a.excess < b.excess }

// How many copies of each group to pause. The earlier group wins a tie, and a copy with no excess
// isn't paused.
internal fn share_workers(groups: [Group], workers: Count) -> List<Count> {
  claim result.size == groups.size
  claim every at in 0..groups.size { result[at] == share_of(groups, workers, at) }

  var order = List.filled_by(groups.size, at => Rank { excess: groups[at].excess, at })
  spec unsorted = order
  order.sort_with(goes_before)

  var counts: List<Count> = List.filled(groups.size, 0), idle_workers = workers
  for done, rank in order {
    invariant counts.size == groups.size
      and idle_workers == max(0, workers - wanted(groups, order[..done]))
    invariant every earlier in order[..done] {
      counts[earlier.at] == share_of(groups, workers, earlier.at)
    }

    proof earlier_ranks_are_ahead(groups, unsorted, order, done)
    count = if rank.excess > 0 { min(groups[rank.at].count, idle_workers) } else { 0 }
    counts[rank.at] = count
    idle_workers -= count
  }

  counts
}

data Rank { excess: Count, at: Size }

fn goes_before(a: Rank, b: Rank) -> Bool {
  a.excess > b.excess or (a.excess == b.excess and a.at < b.at)
}

// The claims above are written in these terms.

// How many workers are idle, or are paused in a job whose excess is less than `bar`.
internal spec fn room_above(offered: [Int], workers: Int, bar: Int) -> Int {
  if bar <= 0 { 0 } else { max(0, workers - at_least(offered, bar)) }
}

// A group gets the workers that are left by the copies ahead of it.
internal spec fn share_of(groups: [Group], workers: Int, at: Int) -> Int {
  require 0 <= at < groups.size

  left = max(0, workers - count_ahead(groups, groups.size, groups[at].excess, at))
  if groups[at].excess == 0 { 0 } else { min(groups[at].count, left) }
}

// How many copies in the first `size` groups are ahead of one with this excess and position.
internal spec fn count_ahead(groups: [Group], size: Int, excess: Int, at: Int) -> Int {
  require size <= groups.size
  claim result >= 0

  if size <= 0 { return 0 }
  last = groups[size - 1]
  count_ahead(groups, size - 1, excess, at)
    + if is_ahead(last.excess, size - 1, excess, at) { last.count } else { 0 }
}

internal spec fn is_ahead(excess: Int, at: Int, other_excess: Int, other_at: Int) -> Bool {
  excess > other_excess or (excess == other_excess and at < other_at)
}
