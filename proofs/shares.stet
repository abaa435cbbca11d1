// Why going through the groups in order of rank gives each its share.

part of paused

spec fn wanted_by(groups: [Group], rank: Rank) -> Int {
  if rank.excess > 0 and rank.at < groups.size { groups[rank.at].count } else { 0 }
}

spec fn wanted(groups: [Group], ranks: [Rank]) -> Int { ranks.sum(rank => wanted_by(groups, rank)) }

spec fn wanted_ahead(groups: [Group], ranks: [Rank], other: Rank) -> Int {
  ranks.sum(rank => if goes_before(rank, other) { wanted_by(groups, rank) } else { 0 })
}

spec fn are_ranks_of(ranks: [Rank], groups: [Group]) -> Bool {
  ranks.size <= groups.size
    and every at in 0..ranks.size { ranks[at].at == at and ranks[at].excess == groups[at].excess }
}

proof fn ranks_count_ahead(groups: [Group], ranks: [Rank], other: Rank) {
  require are_ranks_of(ranks, groups), other.excess > 0
  claim wanted_ahead(groups, ranks, other)
    == count_ahead(groups, ranks.size, other.excess, other.at)

  if ranks.size > 0 { ranks_count_ahead(groups, ranks[..ranks.size - 1], other) }
}

proof fn earlier_ranks_are_ahead(groups: [Group], ranks: [Rank], order: [Rank], done: Int) {
  require ranks.size == groups.size, are_ranks_of(ranks, groups)
  require is_permutation(order, ranks), order.sorted(goes_before), 0 <= done < order.size

  spec rank = order[done]
  claim rank.at < groups.size and rank.excess == groups[rank.at].excess
  claim if rank.excess > 0 {
    wanted(groups, order[..done]) == count_ahead(groups, groups.size, rank.excess, rank.at)
  }

  prove wanted_ahead(groups, order[..done], rank) == wanted(groups, order[..done])
  if rank.excess > 0 { ranks_count_ahead(groups, ranks, rank) }
}

internal proof fn own_copies_come_next(groups: [Group], size: Int, at: Int) {
  require 0 <= size <= groups.size, 0 <= at < groups.size

  spec excess = groups[at].excess
  claim count_ahead(groups, size, excess, at + 1)
    == count_ahead(groups, size, excess, at) + if at < size { groups[at].count } else { 0 }

  if size > 0 { own_copies_come_next(groups, size - 1, at) }
}
