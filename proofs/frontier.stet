part of frontier

spec fn Outcome.is_within(self, peak: Int, net: Int) -> Bool { @peak <= peak and @net <= net }

spec fn Outcome.lies_in(self, extent: Extent) -> Bool {
  @peak <= extent.highest and extent.min_net <= @net <= extent.max_net
}

// Whether one of the outcomes is at least as good on both counts.
spec fn matches(outcomes: [Outcome], peak: Int, net: Int) -> Bool {
  any outcome in outcomes { outcome.is_within(peak, net) }
}

spec fn matches_pair(outcomes: [Outcome], first: Outcome, second: Outcome) -> Bool {
  matches(outcomes, first.need(second.peak), first.net + second.net)
}

spec fn is_pair(outcome: Outcome, firsts: [Outcome], seconds: [Outcome]) -> Bool {
  any first in firsts {
    any second in seconds {
      outcome.peak == first.need(second.peak) and outcome.net == first.net + second.net
    }
  }
}

spec fn matches_pairs_before(kept: [Outcome], a: [Outcome], b: [Outcome], i: Int, j: Int) -> Bool {
  every x in 0..a.size {
    every y in 0..b.size {
      if x < i or y < j { matches_pair(kept, a[x], b[y]) }
    }
  }
}

proof fn need_of_pairs(kept: [Outcome], a: [Outcome], b: [Outcome], i: Int, j: Int, spare: Int) {
  require kept.size > 0, a.size > 0, b.size > 0, i == a.size or j == b.size
  require matches_pairs_before(kept, a, b, i, j), every outcome in kept { is_pair(outcome, a, b) }
  claim least_need(kept, spare) == least_need(a, least_need(b, spare))
}

proof fn rounds_split(body: Frontier, earlier: Int, later: Int, spare: Int) {
  require earlier >= 0, later >= 0
  claim body.need_of_rounds(earlier + later, spare)
    == body.need_of_rounds(earlier, body.need_of_rounds(later, spare))
}

internal proof fn leanest_bounds_the_need(body: Frontier, count: Int) {
  require count >= 1

  spec one = body.leanest()
  claim every spare: Spare {
    body.need_of_rounds(count, spare.amount)
      <= max(one.peak + (count - 1) * max(one.net, 0), count * one.net + spare.amount)
  }
}
