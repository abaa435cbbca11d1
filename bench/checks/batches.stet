// Times the best peak of large batches, and fails if one is slow or wrong.

import random
import usage { Profile }
import ../samples { tradeoff }
import ../timing { timed }

const time_limit = 10s

type Join = then | either

fn Join.of(self, first: Profile, second: Profile) -> Profile {
  match self {
    :then => first.then(second)
    :either => first.or(second)
  }
}

fn Join.forward(self, parts: [Profile]) -> Profile {
  var work = parts[0]
  for part in parts[1..] { work = @of(work, part) }
  work
}

fn Join.backward(self, parts: [Profile]) -> Profile {
  var work = parts[parts.size - 1]
  for part in reverse parts[..parts.size - 1] { work = @of(part, work) }
  work
}

fn Join.in_groups(self, parts: [Profile], size: Size) -> Profile {
  @forward(parts.chunks(size).map(group => @forward(group)))
}

// Starts in the middle, and adds to either end at random.
fn Join.outward(self, parts: [Profile], edit rng: random.Rng) -> Profile {
  var from = parts.size / 2, to = from + 1, work = parts[from]
  while to - from < parts.size {
    if to == parts.size or (from > 0 and rng.below(2) == 0) {
      from -= 1
      work = @of(parts[from], work)
    } else {
      work = @of(work, parts[to])
      to += 1
    }

    // No best run takes this alternative, but it breaks up the chain.
    if rng.below(20) == 0 { work = work.or(Profile.of([1 << 40, -(1 << 40)])) }
  }

  work
}

// Joins groups of a random size, each from a random end, and then does the same with the groups.
fn Join.at_random(self, parts: [Profile], edit rng: random.Rng) -> Profile {
  var groups = copy parts
  while groups.size > 1 {
    groups = groups.chunks(2 + rng.below(1 << rng.below(20))).map(group => match rng.below(3) {
      0 => @forward(group)
      1 => @backward(group)
      else => @outward(group, edit rng)
    })
  }

  groups[0]
}

fn check(title: Str, join: Join, parts: [Profile], rounds: Int, best_peak: Int) {
  peaks = [
    timed("{title}, in groups", time_limit, () => {
      join.in_groups(parts, 1000).repeated(rounds).best_peak()
    }),
    timed("{title}, forward", time_limit, () => join.forward(parts).repeated(rounds).best_peak()),
    timed("{title}, backward", time_limit, () => join.backward(parts).repeated(rounds).best_peak()),
  ]

  if peaks.any(peak => peak != best_peak) { panic("the best peak should be {best_peak}") }
}

// However a batch is written, it's quick, and has the peak that it does in groups of 1,000.
fn check_random_batch(seed: u64) {
  var rng = random.new(seed)
  join: Join = if seed % 3 == 0 { :either } else { :then }
  var parts = List.filled_by(25_000, at => {
    scratch = (25_000 - at) * 1_000_000 + rng.below(1_000_000)
    if join is :either { return Profile.of([scratch, at + 1 - scratch]) }
    tradeoff(1 + rng.below(25_000_000_000))
  })

  // A few of the parts end with a loop, short or long.
  for _ in 0..rng.below(4) {
    at = rng.below(parts.size)
    parts[at] = parts[at].then(tradeoff(1_000_000).repeated(rng.below(1 << rng.below(16))))
  }

  best_peak = join.in_groups(parts, 1000).repeated(1_000_000).best_peak()
  peak = timed("random batch {seed}", time_limit, () => {
    batch = join.at_random(parts, edit rng)
    if seed % 4 != 0 { return batch.repeated(1_000_000).best_peak() }
    batch.repeated(20).then(Profile.of([])).repeated(50_000).best_peak()
  })

  if peak != best_peak { panic("the best peak should be {best_peak}") }
}

fn main() {
  for seed in 0..24 { check_random_batch(u64(seed)) }

  files = List.filled_by(30_000, at => tradeoff((at + 1) * 1_000_000))
  check("30,000 files", :then, files, rounds: 1_000_000, best_peak: 39_205_833_358)

  alternatives = List.filled_by(20_000, at => {
    peak = (20_000 - at) * 1_000_000
    Profile.of([peak, at + 1 - peak])
  })

  check("20,000 alternatives", :either, alternatives, 1_000_000_000, best_peak: 20_990_519_266)
}
