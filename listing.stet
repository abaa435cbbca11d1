// Lists the outcomes of a part that's being joined, if it isn't already stored that way.

part of choices

// How many outcomes the work has, if they're listed or can be.
fn Choices.size(self) -> Size? {
  match self {
    :listed(frontier) => frontier.size()
    :short_loop(short) => short.size
    :sequence(_, _) | :either(_, _) | :long_loop(_, _) => none
  }
}

fn Choices.can_list_with(self, other: Choices, limit: Size) -> Bool {
  @size() is some(size) and other.size() is some(other_size) and size + other_size <= limit
}

fn Choices.list(self) -> Frozen<Frontier>? {
  proved require @extent().fits()
  claim if result is some(all) { all.extent().is_within(@extent()) }
  claim if result is some(all) {
    every spare: Spare { all.need(spare.amount) == @need(spare.amount) }
  }

  match self {
    :listed(frontier) => frontier
    :short_loop(short) => {
      proof loop_is_its_rounds(short)
      Frozen.of(try short.round.repeated(short.rounds, default_limit))
    }
    :sequence(_, _) | :either(_, _) | :long_loop(_, _) => none
  }
}

// Listing a loop can take a hundred times as long as joining it to a much higher peak. But then
// only its lowest net matters, so these two leave out its other outcomes.

fn Choices.list_before(self, next: Choices) -> Frozen<Frontier>? {
  proved require @extent().then(next.extent()).fits()
  claim if result is some(kept) { kept.extent().is_within(@extent()) }
  claim if result is some(kept) {
    every spare: Spare {
      kept.need(next.need(spare.amount)) == @need(next.need(spare.amount))
    }
  }

  if @leanest() is some(lean)
      and next is :listed(later)
      and lean.peak - lean.net <= later.capacity_for(0) {
    proof leanest_is_enough_before(self, lean, next)
    return Frozen.of(Frontier.of(lean))
  }

  @list()
}

fn Choices.list_after(self, earlier: Frontier) -> Frozen<Frontier>? {
  proved require earlier.extent().then(@extent()).fits()
  claim if result is some(kept) { kept.extent().is_within(@extent()) }
  claim if result is some(kept) {
    every spare: Spare {
      earlier.need(kept.need(spare.amount)) == earlier.need(@need(spare.amount))
    }
  }

  if @leanest() is some(lean) and earlier.capacity_for(lean.peak) == earlier.capacity_for(0) {
    proof leanest_is_enough_after(self, lean, earlier)
    return Frozen.of(Frontier.of(lean))
  }

  @list()
}

// A short loop's outcome if every round leaves the least in use.
fn Choices.leanest(self) -> Outcome? {
  proved require @extent().fits()
  claim if result is some(lean) { lean.is_possible() and is_leanest(lean, self) }

  :short_loop(short) = self else return none
  (round, rounds) = (short.round, short.rounds)
  proof loop_is_its_rounds(short)
  proof leanest_bounds_the_need(round.value, rounds)
  one = round.leanest()
  Outcome { peak: one.peak + (rounds - 1) * max(one.net, 0), net: rounds * one.net }
}

// The claims above are written in these terms.

spec fn is_leanest(outcome: Outcome, work: Choices) -> Bool {
  outcome.net == work.extent().min_net
    and outcome.peak <= work.extent().highest
    and every spare: Spare {
      work.need(spare.amount) <= max(outcome.peak, outcome.net + spare.amount)
    }
}
