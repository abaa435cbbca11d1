// Times the best peak of large batches that are repeated, and fails if one is slow or wrong.

import usage { Profile, TooLarge }

const time_limit = 10s

type Join = then | either

fn Join.of(self, first: Profile, second: Profile) -> Profile {
  match self {
    :then => first.then(second)
    :either => first.or(second)
  }
}

fn Join.forward(self, parts: [Profile]) -> Profile {
  var work = parts[0]
  for part in parts[1..] { work = @of(work, part) }
  work
}

fn Join.backward(self, parts: [Profile]) -> Profile {
  var work = parts[parts.size - 1]
  for part in reverse parts[..parts.size - 1] { work = @of(part, work) }
  work
}

fn Join.in_groups(self, parts: [Profile], size: Size) -> Profile {
  @forward(parts.chunks(size).map(group => @forward(group)))
}

fn timed_best_peak(title: Str, work: fn() -> Profile fails TooLarge) -> Int {
  start = Clock.monotonic()
  peak = work().best_peak()
  taken = Clock.monotonic() - start
  Console.print("{title}: peak {peak}, in {taken.ms()} ms")
  if taken > time_limit { panic("{title} took {taken}") }
  peak
}

fn check(title: Str, join: Join, parts: [Profile], rounds: Int, best_peak: Int) {
  peaks = [
    timed_best_peak("{title}, in groups", () => join.in_groups(parts, 1000).repeated(rounds)),
    timed_best_peak("{title}, forward", () => join.forward(parts).repeated(rounds)),
    timed_best_peak("{title}, backward", () => join.backward(parts).repeated(rounds)),
  ]

  if peaks.any(peak => peak != best_peak) { panic("the best peak should be {best_peak}") }
}

// It leaks 2, or needs a large scratch area and leaks 1.
fn file(scratch: Int) -> Profile { Profile.of([2]).or(Profile.of([scratch, 1 - scratch])) }

fn main() {
  files = List.filled_by(30_000, at => file((at + 1) * 1_000_000))
  check("30,000 files", :then, files, rounds: 1_000_000, best_peak: 39_205_833_358)

  alternatives = List.filled_by(20_000, at => {
    peak = (20_000 - at) * 1_000_000
    Profile.of([peak, at + 1 - peak])
  })

  check("20,000 alternatives", :either, alternatives, 1_000_000_000, best_peak: 20_990_519_266)
}
