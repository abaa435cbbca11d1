part of choices

spec fn Choices.depth(self) -> Int {
  claim result >= 0

  match self {
    :listed(_) => 0
    :sequence(a, b) | :either(a, b) => 1 + max(a.depth(), b.depth())
    :short_loop(_) => 1
    :long_loop(body, _) => 1 + body.depth()
  }
}

// The most loops that are inside one another.
spec fn Choices.nesting(self) -> Int {
  claim result >= 0

  match self {
    :listed(_) => 0
    :sequence(a, b) | :either(a, b) => max(a.nesting(), b.nesting())
    :short_loop(_) => 1
    :long_loop(body, _) => 1 + body.nesting()
  }
}

internal spec fn Choices.is_shallow(self) -> Bool {
  self is :listed(_) or 1 << @nesting() <= @extent().max_net - @extent().min_net
}

proof fn repeating_doubles_the_spread(round: Extent, count: Int) {
  require count >= 2

  spec all = round.repeated(count)
  claim all.max_net - all.min_net >= 2 * (round.max_net - round.min_net)
}

// The number of passes that the walk's loop spends on this.
spec fn Choices.passes(self) -> Int {
  claim result >= 1

  match self {
    :listed(_) | :short_loop(_) | :long_loop(_, _) => 1
    :sequence(first, second) => 1 + first.passes() + second.passes()
    :either(one, other) => 3 + one.passes() + other.passes()
  }
}

spec fn Pending.passes(self) -> Int {
  claim result >= 1

  match self {
    :run(choices) => choices.passes()
    :try_instead(other, _) => 2 + other.passes()
    :keep_if_lower(_) => 1
  }
}

spec fn Pending.nesting(self) -> Int {
  match self {
    :run(choices) | :try_instead(choices, _) => choices.nesting()
    :keep_if_lower(_) => 0
  }
}

// What the walk will return, from a point partway through it.
spec fn need_after(pending: [Pending], capacity: Int) -> Int {
  next = pending.last() else return capacity
  need_after(pending[..pending.size - 1], match next {
    :run(choices) => choices.need(capacity)
    :try_instead(other, spare) => min(capacity, other.need(spare))
    :keep_if_lower(rival) => min(capacity, rival)
  })
}

proof fn listed_rounds(body: Choices, count: Int, spare: Int) {
  claim if body is :listed(frontier) {
    frontier.need_of_rounds(count, spare) == body.need_of_rounds(count, spare)
  }
}

proof fn rounds_split(body: Choices, earlier: Int, later: Int, spare: Int) {
  require earlier >= 0, later >= 0
  claim body.need_of_rounds(earlier + later, spare)
    == body.need_of_rounds(earlier, body.need_of_rounds(later, spare))
}

// The body and the rounds of either kind of loop.
spec fn Choices.as_loop(self) -> (Choices, Rounds)? {
  match self {
    :short_loop(short) => (short.body(), short.rounds)
    :long_loop(body, rounds) => (body.value, rounds)
    :listed(_) | :sequence(_, _) | :either(_, _) => none
  }
}

proof fn rounds_multiply(work: Choices, count: Int, spare: Int) {
  require count >= 0
  claim if work.as_loop() is some((body, rounds)) {
    work.need_of_rounds(count, spare) == body.need_of_rounds(rounds * count, spare)
  }

  if count > 0 and work.as_loop() is some((body, rounds)) {
    rounds_multiply(work, count - 1, spare)
    rounds_split(body, rounds, rounds * (count - 1), spare)
  }
}

// Leaving more free never takes less capacity, and takes at most that much more.
proof fn need_rises_slowly(work: Choices, count: Int, low: Int, high: Int) {
  require low <= high
  claim 0 <= work.need_of_rounds(count, high) - work.need_of_rounds(count, low) <= high - low
  decreases (work.depth(), max(count, 0))

  if count > 1 {
    need_rises_slowly(work, count - 1, low, high)
    need_rises_slowly(
      work,
      1,
      work.need_of_rounds(count - 1, low),
      work.need_of_rounds(count - 1, high),
    )
  } else if count == 1 {
    match work {
      :listed(_) => {}
      :sequence(first, second) => {
        need_rises_slowly(second.value, 1, low, high)
        need_rises_slowly(first.value, 1, second.need(low), second.need(high))
      }
      :either(one, other) => {
        need_rises_slowly(one.value, 1, low, high)
        need_rises_slowly(other.value, 1, low, high)
      }
      :short_loop(short) => need_rises_slowly(short.body(), short.rounds, low, high)
      :long_loop(body, rounds) => need_rises_slowly(body.value, rounds, low, high)
    }
  }
}

// If the first and last of some rounds add the same amount, then so do all those between.
proof fn steady_rounds(body: Choices, count: Int, added: Int, spare: Int) {
  require count >= 1, body.adds(added, spare), body.adds(added, spare + (count - 1) * added)
  claim body.need_of_rounds(count, spare) == spare + count * added

  if count > 1 {
    last = spare + (count - 1) * added
    middle = last - added
    need_rises_slowly(body, 1, min(spare, middle), max(spare, middle))
    need_rises_slowly(body, 1, min(middle, last), max(middle, last))
    steady_rounds(body, count - 1, added, spare)
  }
}
