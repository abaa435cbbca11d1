import random
import ./bench/samples { tradeoff }

const most = Int.max_value()

test "a later part starts from what the earlier one left" {
  work = Profile.of([8, -5]).then(Profile.of([7, -9]))
  expect work.worst_peak() == 10
  expect work.min_net() == 1 and work.max_net() == 1
  expect work.is_safe(10) and not work.is_safe(9)
}

test "the start counts toward the peak" {
  expect Profile.of([]).worst_peak() == 0
  expect Profile.of([-4, 3]).worst_peak() == 0
  expect not Profile.of([-4]).is_safe(-1)
}

test "the highest and lowest use can be as far apart as an Int allows, and no further" {
  expect Profile.of([most, -most]).worst_peak() == most
  expect Profile.of([-most]).then(Profile.of([most])).max_net() == 0
  expect Profile.of([most, 1, -1]) fails :amount
  expect Profile.of([most, -most, -1]) fails :amount
  expect Profile.of([Int.min_value()]) fails :amount
  expect Profile.of([most]).then(Profile.of([1, -1])) fails :amount
}

test "alternatives are refused if one's highest use is too far from the other's lowest" {
  expect Profile.of([most - 1]).or(Profile.of([-1])).worst_peak() == most - 1
  expect Profile.of([most]).or(Profile.of([-1])) fails :amount
}

test "work with alternatives is safe only if each of them fits" {
  work = Profile.of([9, -9]).or(Profile.of([4])).then(Profile.of([7]))
  expect work.worst_peak() == 11
  expect work.min_net() == 7 and work.max_net() == 11
  expect work.is_safe(11) and not work.is_safe(10)
}

test "a small leak adds up over a huge number of rounds" {
  work = Profile.of([100, -99]).repeated(1_000_000_000_000_000_000)
  expect work.worst_peak() == 1_000_000_000_000_000_099
  expect work.max_net() == 1_000_000_000_000_000_000
}

test "any count is allowed as long as the amounts fit" {
  expect Profile.of([most, -most]).repeated(most).worst_peak() == most
  expect Profile.of([most]).repeated(0).worst_peak() == 0
  expect Profile.of([-1]).repeated(most).min_net() == -most
  expect Profile.of([2, -1]).repeated(most) fails :amount
  expect Profile.of([-most]).repeated(most) fails :amount
}

test "which alternative is best depends on what comes next" {
  keep_or_compress = Profile.of([6]).or(Profile.of([10, -9]))
  expect keep_or_compress.best_peak() == 6
  expect keep_or_compress.then(Profile.of([3])).best_peak() == 9
  expect keep_or_compress.then(Profile.of([7])).best_peak() == 10
  expect keep_or_compress.then(Profile.of([20])).best_peak() == 21
}

test "the best run of a repetition may change alternatives partway" {
  // All but the last four rounds take the alternative that leaks less.
  expect tradeoff(10).repeated(1_000_000_000_000).best_peak() == 1_000_000_000_005
}

// The best and worst peaks, and then the least and most net.
fn totals(work: Profile) -> (Int, Int, Int, Int) {
  (work.best_peak(), work.worst_peak(), work.min_net(), work.max_net())
}

test "choosing in each round has other peaks than choosing once, and the same nets" {
  expect totals(tradeoff(10).repeated(10)) == (15, 28, 10, 20)

  chosen_once = Profile.of([2]).repeated(10).or(Profile.of([10, -9]).repeated(10))
  expect totals(chosen_once) == (19, 20, 10, 20)
}

test "a round that may do nothing gives at most that many rounds" {
  up_to_four = Profile.of([5, -7]).or(Profile.of([])).repeated(4)
  expect totals(up_to_four.then(Profile.of([10]))) == (5, 10, 2, 10)
}

test "a repetition with billions of tradeoffs has an exact best peak" {
  rounds = 1_000_000_000_000
  scratch = 10_000_000_000
  work = tradeoff(scratch).repeated(rounds)

  // The last scratch / 2 rounds have no room for the scratch area.
  expect work.best_peak() == rounds + scratch / 2
  expect work.then(Profile.of([scratch])).best_peak() == rounds + scratch
  expect tradeoff(scratch).repeated(10_000).repeated(10_000).repeated(10_000).best_peak()
    == work.best_peak()
}

test "a best peak is found for amounts at the edge of what fits" {
  scratch = 1 << 61
  expect tradeoff(scratch).repeated(3 << 60).worst_peak() == most - 1
  expect tradeoff(scratch).repeated(3 << 60).best_peak() == 1 << 62
}

test "a best peak is found inside repetitions that are nested until the amounts barely fit" {
  scratch = 1 << 40
  var work = tradeoff(scratch)
  for _ in 0..12 { work = work.repeated(32) }
  expect work.repeated(2).best_peak() == (1 << 61) + scratch / 2
  expect work.repeated(4) fails :amount
}

test "a best peak is found at that edge when steps come between the repetitions" {
  scratch = 1 << 40
  var work = tradeoff(scratch)
  for _ in 0..12 { work = work.repeated(32).then(Profile.of([-1, 1])) }
  expect work.repeated(2).best_peak() == (1 << 61) + scratch / 2
}

test "work that's doubled 60 times has the best peak of all its rounds" {
  scratch = 1 << 40
  var work = tradeoff(scratch)
  for _ in 0..60 { work = work.repeated(2) }
  expect work.best_peak() == (1 << 60) + scratch / 2
}

test "a huge count gets the same best peak however it's split into repetitions" (seed: u64) {
  var rng = random.new(seed), round = Profile.of([9])
  for _ in 0..1 + rng.below(4) {
    scratch = rng.below(1 << rng.below(56))
    round = round.or(Profile.of([scratch, rng.below(10) - 1 - scratch]))
  }

  factor_limit = 2 << rng.below(8)
  var nested = round, count = 1
  while count < 1 << 50 {
    factor = 1 + rng.below(factor_limit)
    nested = nested.repeated(factor)
    count *= factor
  }

  // What comes next changes which rounds should take which alternative.
  next = Profile.of([rng.below(1 << rng.below(56))])
  expect nested.then(next).best_peak() == round.repeated(count).then(next).best_peak()
}

test "work with one outcome can be nested in any number of repetitions" {
  var work = Profile.of([9, -9]).or(Profile.of([4, -4]))
  for _ in 0..1000 { work = work.repeated(most) }
  expect work.best_peak() == 4 and work.worst_peak() == 9
}

test "work with a thousand tradeoffs can be reused in every branch without slowing down" {
  var work = tradeoff(1_000_000).repeated(1000)
  for _ in 0..100 {
    work = work.then(Profile.of([5, -4])).or(work.then(Profile.of([2])))
  }

  expect work.best_peak() == 2102
}

test "a long chain of parts doesn't overflow the stack" {
  var work = tradeoff(1_000_000).repeated(1_000_000)
  step = Profile.of([1])
  for _ in 0..300_000 { work = step.then(work).then(step) }
  expect work.best_peak() == 300_000 + 1_000_000 + 650_000
}
