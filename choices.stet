// What a profile remembers in order to find its best peak. How it's stored changes the time and
// memory that it takes, and never the answer.
//
// A sequence or a choice is stored as a list of its outcomes if both its parts are lists or short
// loops, with no more than `limit` outcomes between them. Otherwise its parts are kept, and are
// walked when the best peak is asked for.
//
// A loop can have an outcome for each round, so a line of work could take tens of kilobytes as a
// list. It's stored in the first of these forms that applies, once a loop of a loop has been made
// into one:
// - `:long_loop`, if its round isn't a list, or listing it might pass the limit.
// - `:listed`, if it has no more than `few_outcomes`.
// - `:listed`, if it has more rounds than the limit, since listing those again would be slow.
// - `:short_loop`, which keeps only its round. It's listed again whenever it's joined to something
//   that it can share a list with.

import ./bounds { Count }
import ./extent { Extent, repeats_split, repeats_stay_within }
import ./frontier { Frontier, Outcome, Spare, can_double, leanest_bounds_the_need }

part listing, regrouping, proofs/choices, proofs/listing, proofs/regrouping, proofs/walk_fits

internal type Choices =
  | listed(Frozen<Frontier>)
  | sequence(Frozen<Choices>, Frozen<Choices>)
  | either(Frozen<Choices>, Frozen<Choices>)
  | short_loop(ShortLoop)
  | long_loop(Frozen<Choices>, Rounds)

// `size` is how many outcomes it has when it's listed.
internal data ShortLoop { round: Frozen<Frontier>, rounds: Rounds, size: Size }

internal type Rounds = Int where it >= 1

const default_limit = 4096

// A list of this many takes a kilobyte.
const few_outcomes = 64

// A loop is only kept as one if its rounds can differ in their nets, and it at least doubles that
// spread. The spread fits in an Int, so no more than this many are nested.
const max_nesting = 62

// How many more loops the walk may go inside, which limits the depth of its recursion.
internal type Levels = Int where 0 <= it <= max_nesting

internal fn Choices.of(outcome: Outcome) -> Choices {
  proved require outcome.is_possible()

  :listed(Frozen.of(Frontier.of(outcome)))
}

internal fn Choices.then(self, next: Choices, limit: Size = default_limit) -> Choices {
  proved require @extent().then(next.extent()).fits()
  claim result.extent().is_within(@extent().then(next.extent()))
  claim if limit >= 3 and @is_shallow() and next.is_shallow() { result.is_shallow() }
  claim every spare: Spare { result.need(spare.amount) == @need(next.need(spare.amount)) }

  if @can_list_with(next, limit)
      and @list_before(next) is some(a)
      and next.list_after(a.value) is some(b) {
    return :listed(Frozen.of(a.then(b.value)))
  }

  :sequence(Frozen.of(self), Frozen.of(next))
}

internal fn Choices.or(self, other: Choices, limit: Size = default_limit) -> Choices {
  proved require @extent().or(other.extent()).fits()
  claim result.extent().is_within(@extent().or(other.extent()))
  claim if limit >= 3 and @is_shallow() and other.is_shallow() { result.is_shallow() }
  claim every spare: Spare {
    result.need(spare.amount) == min(@need(spare.amount), other.need(spare.amount))
  }

  if @can_list_with(other, limit) and @list() is some(a) and other.list() is some(b) {
    return :listed(Frozen.of(a.or(b.value)))
  }

  :either(Frozen.of(self), Frozen.of(other))
}

internal fn Choices.repeated(self, count: Count, limit: Size = default_limit) -> Choices {
  proved require count > 0, @extent().repeated(count).fits()
  claim result.extent().is_within(@extent().repeated(count))
  claim if limit >= 3 and @is_shallow() { result.is_shallow() }
  claim every spare: Spare {
    result.need(spare.amount) == @need_of_rounds(count, spare.amount)
  }

  if count <= 1 { return self }

  (body, rounds) = @flattened(count)

  // If even doubling this work might pass the limit, listing would take a while only to give up.
  if @size() is some(size)
      and can_double(size, size, limit)
      and body is :listed(round)
      and round.repeated(rounds, limit) is some(all) {
    short = ShortLoop { round, rounds, size: all.size() }
    proof loop_is_its_rounds(short)
    if all.size() <= few_outcomes or rounds > limit { return :listed(Frozen.of(all)) }
    return :short_loop(short)
  }

  proof repeating_doubles_the_spread(@extent(), count)
  :long_loop(Frozen.of(body), rounds)
}

// The body and the rounds of a loop that repeats this work `count` times. Each level of nesting
// multiplies the walk's time, so rounds of rounds are kept as one level.
fn Choices.flattened(self, count: Rounds) -> (Choices, Rounds) {
  claim result.0.extent().repeated(result.1) == @extent().repeated(count)
  claim result.1 >= count and result.0.nesting() <= @nesting()
  claim every spare: Spare {
    result.0.need_of_rounds(result.1, spare.amount) == @need_of_rounds(count, spare.amount)
  } by {
    rounds_multiply(self, count, spare.amount)
  }

  match self {
    :short_loop(short) if short.rounds.checked_mul(count) is some(all) => (short.body(), all)
    :long_loop(body, rounds) if rounds.checked_mul(count) is some(all) => (body.value, all)
    else => (self, count)
  }
}

fn ShortLoop.body(self) -> Choices { :listed(@round) }

type Pending = run(Choices) | try_instead(Choices, Int) | keep_if_lower(Int)

// The least capacity in which the work can run and still have `spare` free at the end. It goes
// backward, since what a later part needs is what the part before it has to leave free. A long
// chain of parts would overflow the call stack, so the walk has a stack of its own.
internal fn Choices.capacity_for(self, spare: Int, levels: Levels = max_nesting) -> Int {
  proved require @nesting() <= levels, @extent().has_room_for(spare)
  claim result == @need(spare)
  claim never panics except ["deep recursion"]
  claim terminates
  decreases 3 * levels

  if self is :listed(frontier) { return frontier.capacity_for(spare) }
  var pending: List<Pending> = [:run(self)], capacity = spare
  while pending.pop() is some(next) {
    invariant need_after(pending, capacity) == @need(spare) and all_have_room(pending, capacity)
    invariant every waiting in pending { waiting.nesting() <= levels }
    decreases pending.sum(waiting => waiting.passes())

    match next {
      :run(:listed(frontier)) => capacity = frontier.capacity_for(capacity)
      :run(:short_loop(short)) =>
        capacity = short.body().capacity_for_rounds(short.rounds, capacity, levels - 1)
      :run(:long_loop(body, count)) =>
        capacity = body.capacity_for_rounds(count, capacity, levels - 1)
      :run(:sequence(first, second)) => {
        proof need_is_in_range(second.value, 1, capacity)
        pending.push(:run(first.value))
        pending.push(:run(second.value))
      }
      :run(:either(one, other)) => {
        pending.push(:try_instead(other.value, capacity))
        pending.push(:run(one.value))
      }
      :try_instead(other, their_spare) => {
        pending.push(:keep_if_lower(capacity))
        pending.push(:run(other))
        capacity = their_spare
      }
      :keep_if_lower(rival) => capacity = min(capacity, rival)
    }
  }

  capacity
}

// What one more round adds to the need moves in only one direction, so rounds that add the same
// amount come together, and can be skipped together.
//
// If that still takes many passes, the body is regrouped, into longer lists each time. That costs
// about as much as the passes so far did, so it never slows a quick walk by much.
fn Choices.capacity_for_rounds(self, count: Count, spare: Int, levels: Levels) -> Int {
  proved require @nesting() <= levels, @extent().repeated(count).has_room_for(spare)
  claim result == @need_of_rounds(count, spare)
  decreases 3 * levels + 2

  var capacity = spare, done = 0, last_added: Int? = none
  var body = self, passes = 0
  while done < count {
    invariant 0 <= done <= count and capacity == @need_of_rounds(done, spare)
    invariant if last_added is some(last) { done > 0 and @adds(last, capacity - last) }
    invariant body.can_replace(self) and 0 <= passes <= done

    proof rounds_left_have_room(self, count, done, spare)
    if regrouping_limit(passes) is some(limit) { body = body.regrouped(limit) }
    passes += 1

    proof need_is_in_range(body, 1, capacity)
    proof replacing_keeps_need(body, self, 1, capacity)

    // An amount that's added twice running is the net of a real run. Multiples of any other
    // amount, such as the first round's peak, could overflow.
    added = body.capacity_for(capacity, levels) - capacity
    proof replacing_keeps_need(body, self, 1, capacity - added)
    proof steady_amount_is_a_net(body, added, capacity)
    proof repeats_stay_within(body.extent(), @extent(), count - done)
    rounds = if added == last_added {
      body.rounds_that_add(added, capacity, count - done, levels)
    } else {
      1
    }

    proof steady_rounds(body, rounds, added, capacity)
    proof replacing_keeps_need(body, self, rounds, capacity)
    proof rounds_split(self, rounds, done, spare)
    proof rounds_left_have_room(self, count, done + rounds, spare)
    capacity += rounds * added
    done += rounds
    last_added = added
  }

  capacity
}

// Counts the rounds in a row, up to `most`, that each add the same amount as the first of them.
fn Choices.rounds_that_add(self, added: Int, spare: Int, most: Rounds, levels: Levels) -> Rounds {
  proved require @adds(added, spare), @nesting() <= levels
  proved require can_skip(@extent(), most, added, spare)
  claim 1 <= result <= most and @adds(added, spare + (result - 1) * added)
  decreases 3 * levels + 1

  // The first guess is all of them. After that it doubles from one, and then bisects.
  var known = 1, possible = most, guess = most
  while known < possible {
    invariant 1 <= known <= possible <= most and @adds(added, spare + (known - 1) * added)
    invariant if known < possible { known < guess <= possible }

    proof guess_has_room(@extent(), most, added, spare, guess)
    if @capacity_for(spare + (guess - 1) * added, levels) == spare + guess * added {
      known = guess
    } else {
      possible = guess - 1
    }

    guess = known + min(known, (possible - known).ceil_div(2))
  }

  known
}

// The claims above are written in these terms.

internal spec fn Choices.need(self, spare: Int) -> Int { @need_of_rounds(1, spare) }

internal spec fn Choices.need_of_rounds(self, count: Int, spare: Int) -> Int {
  decreases (@depth(), max(count, 0))

  if count <= 0 { return spare }
  if count > 1 { return @need_of_rounds(1, @need_of_rounds(count - 1, spare)) }
  match self {
    :listed(frontier) => frontier.need(spare)
    :sequence(first, second) => first.need_of_rounds(1, second.need_of_rounds(1, spare))
    :either(one, other) => min(one.need_of_rounds(1, spare), other.need_of_rounds(1, spare))
    :short_loop(short) => short.body().need_of_rounds(short.rounds, spare)
    :long_loop(body, rounds) => body.need_of_rounds(rounds, spare)
  }
}

spec fn Choices.adds(self, added: Int, spare: Int) -> Bool { @need(spare) == spare + added }

// The extremes of the outcomes that were kept.
internal spec fn Choices.extent(self) -> Extent {
  match self {
    :listed(frontier) => frontier.extent()
    :sequence(first, second) => first.extent().then(second.extent())
    :either(one, other) => one.extent().or(other.extent())
    :short_loop(short) => short.round.extent().repeated(short.rounds)
    :long_loop(body, rounds) => body.extent().repeated(rounds)
  }
}
