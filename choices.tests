// Checks that how work is stored changes no answer, and that loops take little memory.

import random
import ./bench/samples { tradeoff }
import ./bounds { TooLarge }
import ./model { Work, ends_of, peaks_of, profile_of, random_work, scaled, work_and_largest_factor }
import ./profile { Profile }

fn choices_of(work: Work, limit: Size) -> Choices {
  match work {
    :steps(_) | :task(_) | :side_by_side(_) => {
      profile = profile_of(work)
      Choices.of(Outcome { peak: profile.best_peak(), net: profile.min_net() })
    }
    :sequence(first, second) => choices_of(first, limit).then(choices_of(second, limit), limit)
    :choice(one, other) => choices_of(one, limit).or(choices_of(other, limit), limit)
    :repetition(_, 0) => choices_of(:steps([]), limit)
    :repetition(body, count) => choices_of(body, limit).repeated(count, limit)
  }
}

// Each of the ways that some random work is stored has the needs that the model gives the work.
fn expect_exact_needs(seed: u64, ways_to_store: fn(Work) -> List<Choices> fails TooLarge) {
  var rng = random.new(seed)
  work = random_work(edit rng, 4)
  ends = ends_of(work)
  for choices in ways_to_store(work) {
    for spare in 0..30 {
      expect choices.capacity_for(spare) == ends.map(end => max(end.peak, end.level + spare)).min()
    }
  }
}

test "the best peak is the same when the outcomes are too many to list" (seed: u64) {
  expect_exact_needs(seed, work => [0, 3, 6].map(limit => choices_of(work, limit)))
}

test "regrouping changes no need" (seed: u64) {
  expect_exact_needs(seed, work => {
    var choices = choices_of(work, 0)
    [2, 3, 6, 1000].map(limit => {
      choices = choices.regrouped(limit)
      choices
    })
  })
}

test "work with nothing listed is exact at the largest scale that fits" (seed: u64) {
  (work, factor) = work_and_largest_factor(seed)
  (best, _) = peaks_of(work)
  expect choices_of(scaled(work, factor), 0).capacity_for(0) == best * factor
}

test "a body that's regrouped partway gives what going through each round would" (seed: u64) {
  var rng = random.new(seed)

  // Nothing is listed, and the long loop can't be, so the other parts have to merge around it.
  var body = tradeoff(3000).choices.repeated(50, limit: 0)
  for _ in 0..60 {
    part = tradeoff(1 + rng.below(30_000)).choices
    body = match rng.below(5) {
      0 | 1 => body.then(part, limit: 0)
      2 | 3 => part.then(body, limit: 0)
      else => body.or(Choices.of(Outcome { peak: 30_000, net: 100 + rng.below(50) }), limit: 0)
    }
  }

  var capacity = 0
  for _ in 0..300 { capacity = body.capacity_for(capacity) }
  expect body.repeated(300, limit: 0).capacity_for(0) == capacity
  expect body.regrouped(limit: 8).repeated(300, limit: 0).capacity_for(0) == capacity
}

// A loop of a few random alternatives, both as it's usually kept and with nothing listed.
fn random_loop(edit rng: random.Rng) -> (Choices, Choices) {
  var round = Choices.of(Outcome { peak: 6, net: rng.below(9) - 2 })
  for _ in 0..rng.below(3) {
    peak = 3 + rng.below(1 << rng.below(16))
    round = round.or(Choices.of(Outcome { peak, net: rng.below(7) - 3 }))
  }

  (inner, outer) = (1 + rng.below(200), 1 + rng.below(3))
  (round.repeated(inner).repeated(outer), round.repeated(inner * outer, limit: 0))
}

test "loops that are listed when they're joined have the needs that walking finds" (seed: u64) {
  var rng = random.new(seed), (work, walked) = random_loop(edit rng)
  for _ in 0..8 {
    (part, walked_part) = random_loop(edit rng)
    (work, walked) = match rng.below(3) {
      0 => (work.then(part), walked.then(walked_part, limit: 0))
      1 => (part.then(work), walked_part.then(walked, limit: 0))
      else => (work.or(part), walked.or(walked_part, limit: 0))
    }

    for power in 0..12 {
      spare = rng.below(3.pow(power))
      expect work.capacity_for(spare) == walked.capacity_for(spare)
    }
  }

  // Regrouping lists them too.
  (last, walked_last) = random_loop(edit rng)
  expect work.then(last, limit: 0).regrouped(limit: 10_000).capacity_for(0)
    == walked.then(walked_last, limit: 0).capacity_for(0)
}

test "work that would be too large without its sharing isn't regrouped" {
  var work = tradeoff(1_000_000).repeated(1000).then(tradeoff(7)).choices
  for _ in 0..40 { work = work.then(work, limit: 0) }
  expect work.regrouped(limit: 256) is :sequence(_, _)
}

test "skipping rounds gives what going through each would" (seed: u64) {
  var rng = random.new(seed)
  outcomes = List.filled_by(4, _ => Outcome { peak: 5 + rng.below(500), net: rng.below(11) - 5 })
  var body = Choices.of(outcomes[0])
  for outcome in outcomes[1..] { body = body.or(Choices.of(outcome)) }

  spare = rng.below(600)
  var capacity = spare
  for count in 1..300 {
    capacity =
      outcomes.map(way => max(way.peak, way.net + capacity)).min() else panic("there are four")
    expect body.repeated(count, limit: 0).capacity_for(spare) == capacity
  }
}

test "a loop that isn't stored as a list can be reused in every branch too" {
  var work = tradeoff(1_000_000).repeated(each(64, 2000))
  best_peak = work.best_peak()
  for _ in 0..100 { work = work.or(work.then(Profile.of([5, -4]))) }
  expect work.best_peak() == best_peak
}

test "a loop is stored in the first form that applies" {
  round = tradeoff(1_000_000)
  expect round.repeated(4096).choices is :long_loop(_, _)
  expect round.repeated(63).choices is :listed(_)
  expect tradeoff(4000).repeated(20_000).choices is :listed(_)
  expect round.repeated(64).choices is :short_loop(_)
  expect round.repeated(64).repeated(100).choices is :long_loop(:listed(_), 6400)
}

// How many outcomes are in memory for this work, if none of its parts are shared.
fn stored_outcomes(work: Profile) -> Int {
  var pending: List<Choices> = [work.choices], total = 0
  while pending.pop() is some(part) {
    match part {
      :listed(frontier) => total += frontier.size()
      :sequence(a, b) | :either(a, b) => pending.extend([a.value, b.value])
      :short_loop(short) => total += short.round.size()
      :long_loop(body, _) => pending.push(body.value)
    }
  }

  total
}

test "a sequence of small loops doesn't store an outcome for each round" {
  var work = Profile.of([])
  for _ in 0..1000 { work = work.then(tradeoff(1_000_000).repeated(2000)) }
  expect work.worst_peak() == 4_999_998 and work.best_peak() == 2_500_000
  expect stored_outcomes(work) < 10_000
}

test "a loop stores little, whatever its rounds, alone or at either end of a sequence" (seed: u64) {
  var rng = random.new(seed), round = Profile.of([9]), work = Profile.of([])
  for net in 0..1 + rng.below(4) {
    scratch = (9 - net) * 1_000_000 + rng.below(1_000_000)
    round = round.or(Profile.of([scratch, net + 1 - scratch]))
  }

  for _ in 0..20 {
    part = round.repeated(rng.below(1 << rng.below(14))).repeated(1 + rng.below(1 << rng.below(8)))
    expect stored_outcomes(part) <= 64
    work = if rng.below(2) == 0 { work.then(part) } else { part.then(work) }
  }

  // The first few may have been joined into one list.
  expect stored_outcomes(work) <= 4096 + 20 * 64
}
