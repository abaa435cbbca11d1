// Why the walk never overflows. Each capacity that it finds is the need of some last stretch of the
// work, which is within the span of the whole. A guess is no further out than some run's net.

part of choices

// Whether each pending part will have room for the spare that it's given.
spec fn all_have_room(pending: [Pending], capacity: Int) -> Bool {
  next = pending.last() else return true
  rest = pending[..pending.size - 1]
  match next {
    :run(choices) =>
      choices.extent().has_room_for(capacity) and all_have_room(rest, choices.need(capacity))
    :try_instead(other, spare) =>
      other.extent().has_room_for(spare) and all_have_room(rest, min(capacity, other.need(spare)))
    :keep_if_lower(rival) => all_have_room(rest, min(capacity, rival))
  }
}

proof fn need_is_in_range(work: Choices, count: Int, spare: Int) {
  require count >= 1
  claim work.extent().repeated(count).could_need(spare, work.need_of_rounds(count, spare))
  decreases (work.depth(), count)

  if count > 1 {
    need_is_in_range(work, count - 1, spare)
    need_is_in_range(work, 1, work.need_of_rounds(count - 1, spare))
  } else {
    match work {
      :listed(_) => {}
      :sequence(first, second) => {
        need_is_in_range(second.value, 1, spare)
        need_is_in_range(first.value, 1, second.need(spare))
      }
      :either(one, other) => {
        need_is_in_range(one.value, 1, spare)
        need_is_in_range(other.value, 1, spare)
      }
      :short_loop(short) => need_is_in_range(short.body(), short.rounds, spare)
      :long_loop(body, rounds) => need_is_in_range(body.value, rounds, spare)
    }
  }
}

// If leaving more free takes more capacity, it's a net that sets the need, and not a peak.
proof fn need_rises_by_a_net(work: Choices, count: Int, low: Int, high: Int) {
  require count >= 1, low <= high
  claim work.need_of_rounds(count, high)
    <= max(work.need_of_rounds(count, low), work.extent().repeated(count).max_net + high)
  decreases (work.depth(), count)

  if count > 1 {
    need_rises_slowly(work, count - 1, low, high)
    need_rises_by_a_net(work, count - 1, low, high)
    need_rises_by_a_net(
      work,
      1,
      work.need_of_rounds(count - 1, low),
      work.need_of_rounds(count - 1, high),
    )
  } else {
    match work {
      :listed(_) => {}
      :sequence(first, second) => {
        need_rises_slowly(second.value, 1, low, high)
        need_rises_by_a_net(second.value, 1, low, high)
        need_rises_by_a_net(first.value, 1, second.need(low), second.need(high))
      }
      :either(one, other) => {
        need_rises_by_a_net(one.value, 1, low, high)
        need_rises_by_a_net(other.value, 1, low, high)
      }
      :short_loop(short) => need_rises_by_a_net(short.body(), short.rounds, low, high)
      :long_loop(body, rounds) => need_rises_by_a_net(body.value, rounds, low, high)
    }
  }
}

proof fn steady_amount_is_a_net(body: Choices, added: Int, spare: Int) {
  claim if body.adds(added, spare - added) and body.adds(added, spare) {
    added <= max(body.extent().max_net, 0)
  }

  if added > 0 { need_rises_by_a_net(body, 1, spare - added, spare) }
}

proof fn rounds_left_have_room(body: Choices, count: Int, done: Int, spare: Int) {
  require 0 <= done <= count, body.extent().repeated(count).has_room_for(spare)

  spec capacity = body.need_of_rounds(done, spare)
  claim body.extent().repeated(count - done).has_room_for(capacity)
  claim if done < count { body.extent().has_room_for(capacity) }
  claim if done > 0 { 0 <= capacity <= Int.max_value() }

  // The walk goes backward, so the rounds that it has done are the last ones.
  repeats_split(body.extent(), count - done, done)
  if done > 0 { need_is_in_range(body, done, spare) }
}

// Whether there's room to guess that as many as `most` rounds each add this amount.
spec fn can_skip(round: Extent, most: Int, added: Int, spare: Int) -> Bool {
  spare >= 0
    and round.repeated(most).has_room_for(spare)
    and round.min_net <= added <= max(round.max_net, 0)
}

proof fn guess_has_room(round: Extent, most: Int, added: Int, spare: Int, guess: Int) {
  require can_skip(round, most, added, spare), 1 <= guess <= most
  claim round.has_room_for(spare + (guess - 1) * added)
  claim -Int.max_value() <= guess * added <= Int.max_value() - spare
  claim -Int.max_value() <= (guess - 1) * added <= Int.max_value() - spare
}
