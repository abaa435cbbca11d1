// Why the heap always has the largest excesses: it has the right number of copies in every layer.

part of paused

spec fn count_of(groups: [Group]) -> Int { groups.sum(group => group.count) }

spec fn excess_of(groups: [Group]) -> Int { groups.sum(group => group.count * group.excess) }

spec fn count_from(groups: [Group], bar: Int) -> Int {
  groups.sum(group => if group.excess >= bar { group.count } else { 0 })
}

spec fn are_largest(groups: [Group], offered: [Int], most: Int) -> Bool {
  every bar: Int {
    if bar > 0 { count_from(groups, bar) == min(most, at_least(offered, bar)) }
  }
}

// Whether `all` has the copies of `rest`, and those of one more group.
spec fn are_joined(all: [Group], rest: [Group], group: Group) -> Bool {
  count_of(all) == count_of(rest) + group.count
    and excess_of(all) == excess_of(rest) + group.count * group.excess
    and every bar: Int {
      count_from(all, bar)
        == count_from(rest, bar) + if group.excess >= bar { group.count } else { 0 }
    }
}

proof fn one_group_joins(all: [Group], rest: [Group], group: Group) {
  require is_permutation(all, rest + [group])
  claim are_joined(all, rest, group)
}

proof fn excess_is_in_range(groups: [Group]) {
  claim 0 <= excess_of(groups) <= count_of(groups) * Int.max_value()
}

proof fn first_is_least(groups: [Group], bar: Int) {
  require is_heap(groups, has_less_excess)
  claim count_from(groups, bar) <= count_of(groups)
  claim if groups.is_empty() or groups[0].excess >= bar {
    count_from(groups, bar) == count_of(groups)
  }
}

proof fn least_make_way(all: [Group], rest: [Group], least: Group, offered: [Int], busy: Int) {
  require count_of(all) == busy, are_largest(all, offered, busy), are_joined(all, rest, least)
  require every group in all { least.excess <= group.excess }
  claim are_largest(rest, offered, busy - least.count)
}

proof fn added_are_largest(
  kept: [Group],
  all: [Group],
  added: Group,
  offered: [Int],
  workers: Int,
  bar: Int,
) {
  require are_joined(all, kept, added), count_of(all) <= workers, 0 < bar <= added.excess
  require are_largest(kept, offered, count_of(kept))
  require count_from(kept, bar) == min(workers, at_least(offered, bar))
  require count_of(all) == workers or are_largest(kept, offered, workers)
  claim are_largest(all, with_copies(offered, added.excess, added.count), workers)
}

proof fn rest_are_left_out(
  groups: [Group],
  offered: [Int],
  workers: Int,
  group: Group,
  count: Int,
) {
  require count == min(group.count, room_above(offered, workers, group.excess))
  require are_largest(groups, with_copies(offered, group.excess, count), workers)

  spec after = with_copies(offered, group.excess, group.count)
  claim are_largest(groups, after, workers) and excess_of(groups) == largest_total(after, workers)

  largest_add_up(groups, after, workers)
}

proof fn largest_add_up(groups: [Group], offered: [Int], most: Int) {
  require are_largest(groups, offered, most)
  claim excess_of(groups) == largest_total(offered, most)

  layers_add_up(groups, offered, most, Int.max_value())
}

spec fn excess_up_to(groups: [Group], height: Int) -> Int {
  groups.sum(group => group.count * min(group.excess, height))
}

proof fn layers_add_up(groups: [Group], offered: [Int], most: Int, height: Count) {
  require are_largest(groups, offered, most)
  claim excess_up_to(groups, height) == layers(offered, most, height)

  if height > 0 { layers_add_up(groups, offered, most, height - 1) }
}
