// Times the best peak of large batches, and fails if one is slow or wrong.

import random
import usage { Profile, TooLarge }

const time_limit = 10s

type Join = then | either

fn Join.of(self, first: Profile, second: Profile) -> Profile {
  match self {
    :then => first.then(second)
    :either => first.or(second)
  }
}

fn Join.forward(self, parts: [Profile]) -> Profile {
  var work = parts[0]
  for part in parts[1..] { work = @of(work, part) }
  work
}

fn Join.backward(self, parts: [Profile]) -> Profile {
  var work = parts[parts.size - 1]
  for part in reverse parts[..parts.size - 1] { work = @of(part, work) }
  work
}

fn Join.in_groups(self, parts: [Profile], size: Size) -> Profile {
  @forward(parts.chunks(size).map(group => @forward(group)))
}

// Starts in the middle, and adds to either end at random.
fn Join.outward(self, parts: [Profile], edit rng: random.Rng) -> Profile {
  var from = parts.size / 2, to = from + 1, work = parts[from]
  while to - from < parts.size {
    if to == parts.size or (from > 0 and rng.below(2) == 0) {
      from -= 1
      work = @of(parts[from], work)
    } else {
      work = @of(work, parts[to])
      to += 1
    }

    // No best run takes this alternative, but it breaks up the chain.
    if rng.below(20) == 0 { work = work.or(Profile.of([1 << 40, -(1 << 40)])) }
  }

  work
}

// Joins groups of a random size, each from a random end, and then does the same with the groups.
fn Join.at_random(self, parts: [Profile], edit rng: random.Rng) -> Profile {
  var groups = copy parts
  while groups.size > 1 {
    groups = groups.chunks(2 + rng.below(1 << rng.below(20))).map(group => match rng.below(3) {
      0 => @forward(group)
      1 => @backward(group)
      else => @outward(group, edit rng)
    })
  }

  groups[0]
}

fn timed_best_peak(title: Str, work: fn() -> Profile fails TooLarge) -> Int {
  start = Clock.monotonic()
  peak = work().best_peak()
  taken = Clock.monotonic() - start
  Console.print("{title}: peak {peak}, in {taken.ms()} ms")
  if taken > time_limit { panic("{title} took {taken}") }
  peak
}

fn check(title: Str, join: Join, parts: [Profile], rounds: Int, best_peak: Int) {
  peaks = [
    timed_best_peak("{title}, in groups", () => join.in_groups(parts, 1000).repeated(rounds)),
    timed_best_peak("{title}, forward", () => join.forward(parts).repeated(rounds)),
    timed_best_peak("{title}, backward", () => join.backward(parts).repeated(rounds)),
  ]

  if peaks.any(peak => peak != best_peak) { panic("the best peak should be {best_peak}") }
}

// It leaks 2, or needs a large scratch area and leaks 1.
fn file(scratch: Int) -> Profile { Profile.of([2]).or(Profile.of([scratch, 1 - scratch])) }

// However a batch is written, it's quick, and has the peak that it does in groups of 1,000.
fn check_random_batch(seed: u64) {
  var rng = random.new(seed)
  join: Join = if seed % 3 == 0 { :either } else { :then }
  var parts = List.filled_by(25_000, at => {
    scratch = (25_000 - at) * 1_000_000 + rng.below(1_000_000)
    if join is :either { return Profile.of([scratch, at + 1 - scratch]) }
    file(1 + rng.below(25_000_000_000))
  })

  // A few of the parts end with a loop, short or long.
  for _ in 0..rng.below(4) {
    at = rng.below(parts.size)
    parts[at] = parts[at].then(file(1_000_000).repeated(rng.below(1 << rng.below(16))))
  }

  best_peak = join.in_groups(parts, 1000).repeated(1_000_000).best_peak()
  peak = timed_best_peak("random batch {seed}", () => {
    batch = join.at_random(parts, edit rng)
    if seed % 4 != 0 { return batch.repeated(1_000_000) }
    batch.repeated(20).then(Profile.of([])).repeated(50_000)
  })

  if peak != best_peak { panic("the best peak should be {best_peak}") }
}

fn check_loops() {
  afresh = timed_best_peak("100,000 loops of 2,000 rounds", () => {
    var work = Profile.of([])
    for _ in 0..100_000 { work = work.then(file(1_000_000).repeated(2000)) }
    if work.worst_peak() != 400_999_998 { panic("the worst peak is wrong") }
    work
  })

  reused = timed_best_peak("one loop, 1,000,000 times on each side of a higher peak", () => {
    part = file(1_000_000).repeated(4000)
    var work = Profile.of([1 << 40, -(1 << 40)])
    for _ in 0..1_000_000 { work = part.then(work).then(part) }
    work
  })

  if afresh != 200_500_000 or reused != (1 << 40) + 4_000_000_000 { panic("a best peak is wrong") }
}

fn main() {
  check_loops()
  for seed in 0..24 { check_random_batch(u64(seed)) }

  files = List.filled_by(30_000, at => file((at + 1) * 1_000_000))
  check("30,000 files", :then, files, rounds: 1_000_000, best_peak: 39_205_833_358)

  alternatives = List.filled_by(20_000, at => {
    peak = (20_000 - at) * 1_000_000
    Profile.of([peak, at + 1 - peak])
  })

  check("20,000 alternatives", :either, alternatives, 1_000_000_000, best_peak: 20_990_519_266)
}
