// The ways of running some work that could be part of a best run. There can be several, since an
// alternative with a higher peak may leave less in use for what comes next.

import ./bounds { Count }
import ./extent { Extent, repeats_split }

part proofs/frontier

// One way of running some work.
internal data Outcome { peak: Int, net: Int }

// Outcomes of which none beats another on both counts. Their nets rise as their peaks fall.
internal type Frontier { outcomes: List<Outcome> }
  claim @outcomes.size > 0 and is_in_order(@outcomes)
  claim every outcome in @outcomes { outcome.is_possible() }

internal fn Frontier.of(outcome: Outcome) -> Frontier {
  proved require outcome.is_possible()

  Frontier { outcomes: [outcome] }
}

internal fn Frontier.size(self) -> Size { @outcomes.size }

// The outcome with the lowest net.
internal fn Frontier.leanest(self) -> Outcome { @outcomes[0] }

// The least capacity in which the work can run and still have `spare` free at the end.
internal fn Frontier.capacity_for(self, spare: Int) -> Int {
  proved require @extent().has_room_for(spare)
  claim result == @need(spare)

  // Before this point it's an outcome's peak that sets its need, and from here on it's the net.
  crossing = @outcomes.partition_point(outcome => outcome.peak > i128(outcome.net) + spare)
  if crossing == @outcomes.size { return @outcomes[crossing - 1].peak }
  by_net = @outcomes[crossing].net + spare
  if crossing == 0 { by_net } else { min(by_net, @outcomes[crossing - 1].peak) }
}

// Starts from the pair with the lowest net. The only way to lower a pair's peak is to move on in
// the part that sets it, so one pass over both lists finds every pair that matters.
internal fn Frontier.then(self, next: Frontier) -> Frontier {
  spec whole = @extent().then(next.extent())
  proved require whole.fits()
  claim result.extent().is_within(whole)
  claim every spare: Spare { result.need(spare.amount) == @need(next.need(spare.amount)) }

  var outcomes = List<Outcome>(), i: Size = 0, j: Size = 0
  while i < @outcomes.size and j < next.outcomes.size {
    invariant if i < @outcomes.size and j < next.outcomes.size {
      every kept in outcomes { kept.net < @outcomes[i].net + next.outcomes[j].net }
    }

    // Each pair that's been passed over is no better than one that was kept.
    invariant matches_pairs_before(outcomes, @outcomes, next.outcomes, i, j)
    decreases @outcomes.size - i + next.outcomes.size - j

    first = @outcomes[i]
    second = next.outcomes[j]
    both = Outcome { peak: max(first.peak, first.net + second.peak), net: first.net + second.net }
    push_unless_beaten(edit outcomes, both)
    if both.peak == first.peak { i += 1 } else { j += 1 }
  }

  prove every spare: Spare {
    least_need(outcomes, spare.amount) == @need(next.need(spare.amount))
  } by {
    need_of_pairs(outcomes, @outcomes, next.outcomes, i, j, spare.amount)
  }

  Frontier { outcomes }
}

internal fn Frontier.or(self, other: Frontier) -> Frontier {
  claim result.extent().is_within(@extent().or(other.extent()))
  claim every spare: Spare {
    result.need(spare.amount) == min(@need(spare.amount), other.need(spare.amount))
  }

  var candidates = copy @outcomes
  candidates.extend(other.outcomes)
  candidates.sort_with((a, b) => a.net < b.net or (a.net == b.net and a.peak < b.peak))

  unbeaten(candidates)
}

// Returns none if the frontier might have more than `limit` outcomes.
internal fn Frontier.repeated(self, count: Count, limit: Size) -> Frontier? {
  proved require count > 0, @extent().repeated(count).fits()
  claim if result is some(all) { all.extent().is_within(@extent().repeated(count)) }
  claim if result is some(all) {
    every spare: Spare {
      all.need(spare.amount) == @need_of_rounds(count, spare.amount)
    }
  }

  claim if @size() == 1 and limit >= 3 { result is some(all) and all.size() == 1 }

  // Each pass takes in one more of the count's bits, starting from the highest.
  var all = copy self
  for shift in reverse 0..count.bit_width() - 1 {
    invariant all.extent().is_within(@extent().repeated(count >> shift))
    invariant every spare: Spare {
      all.need(spare.amount) == @need_of_rounds(count >> shift, spare.amount)
    }

    invariant if @size() == 1 { all.size() == 1 }

    rounds = count >> shift
    proof repeats_split(@extent(), rounds, count - rounds)
    all = try @repeated_from_half(all, rounds, limit)
  }

  all
}

// Whether two halves and an odd round, with this many outcomes each, are sure to fit in one list.
// Work with one outcome therefore needs a limit of 3 to stay listed.
internal fn can_double(half: Size, round: Size, limit: Size) -> Bool { 2 * half + round <= limit }

fn Frontier.repeated_from_half(self, half: Frontier, count: Count, limit: Size) -> Frontier? {
  proved require count > 1, @extent().repeated(count).fits()
  proved require half.extent().is_within(@extent().repeated(count / 2))
  proved require every spare: Spare {
    half.need(spare.amount) == @need_of_rounds(count / 2, spare.amount)
  }

  claim if result is some(all) { all.extent().is_within(@extent().repeated(count)) }
  claim if result is some(all) {
    every spare: Spare {
      all.need(spare.amount) == @need_of_rounds(count, spare.amount)
    }
  }

  claim if @size() == 1 and half.size() == 1 and limit >= 3 {
    result is some(all) and all.size() == 1
  }

  proof repeats_split(@extent(), count / 2, count / 2)
  proof repeats_split(@extent(), count % 2, count / 2 * 2)
  if not can_double(half.size(), @size(), limit) { return none }
  even = half.then(half)
  prove every spare: Spare {
    even.need(spare.amount) == @need_of_rounds(count / 2 * 2, spare.amount)
  } by {
    spec middle = Spare { amount: half.need(spare.amount) }
    prove half.need(middle.amount) == @need_of_rounds(count / 2, middle.amount)
    rounds_split(self, count / 2, count / 2, spare.amount)
  }

  if count % 2 == 0 { even } else { @then(even) }
}

fn unbeaten(candidates: [Outcome]) -> Frontier {
  proved require candidates.size > 0, every candidate in candidates { candidate.is_possible() }
  proved require every j in 0..candidates.size {
    every i in 0..j {
      candidates[i].net < candidates[j].net
        or candidates[i].is_within(candidates[j].peak, candidates[j].net)
    }
  }

  claim every kept in result.outcomes { candidates.has(kept) }
  claim every spare: Spare {
    result.need(spare.amount) == least_need(candidates, spare.amount)
  }

  var outcomes = List<Outcome>()
  for at, candidate in candidates {
    invariant is_in_order(outcomes) and (at == 0 or outcomes.size > 0)
    invariant every kept in outcomes {
      any i in 0..at { candidates[i] == kept }
    }

    push_unless_beaten(edit outcomes, candidate)
  }

  Frontier { outcomes }
}

fn push_unless_beaten(edit outcomes: List<Outcome>, candidate: Outcome) {
  if outcomes.last() is some(last) and last.peak <= candidate.peak { return }
  outcomes.push(candidate)
}

// The claims above are written in these terms.

// A capacity to leave free, which needn't fit in an Int.
internal spec data Spare { amount: Int }

// The start and the end both count toward a peak.
internal spec fn Outcome.is_possible(self) -> Bool { @peak >= max(@net, 0) }

// The extremes of these outcomes alone. Those of the work itself may be further apart.
internal spec fn Frontier.extent(self) -> Extent {
  claim every outcome in @outcomes { outcome.lies_in(result) }

  first = @outcomes[0]
  last = @outcomes[@outcomes.size - 1]
  Extent { lowest: min(first.net, 0), highest: first.peak, min_net: first.net, max_net: last.net }
}

// The capacity that's needed to run this way and still have `spare` free at the end.
spec fn Outcome.need(self, spare: Int) -> Int { max(@peak, @net + spare) }

internal spec fn Frontier.need(self, spare: Int) -> Int { least_need(@outcomes, spare) }

internal spec fn Frontier.need_of_rounds(self, count: Int, spare: Int) -> Int {
  if count <= 0 { spare } else { @need(@need_of_rounds(count - 1, spare)) }
}

spec fn least_need(outcomes: [Outcome], spare: Int) -> Int {
  require outcomes.size > 0
  claim every outcome in outcomes { result <= outcome.need(spare) }
  claim any outcome in outcomes { result == outcome.need(spare) }

  last = outcomes[outcomes.size - 1].need(spare)
  if outcomes.size == 1 { return last }
  min(least_need(outcomes[..outcomes.size - 1], spare), last)
}

spec fn is_in_order(outcomes: [Outcome]) -> Bool {
  every j in 0..outcomes.size {
    every i in 0..j {
      outcomes[i].net < outcomes[j].net and outcomes[i].peak > outcomes[j].peak
    }
  }
}
