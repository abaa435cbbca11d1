// Times long sequences of short loops, and fails if one is slow or wrong.

import usage { Profile }
import ../samples { tradeoff }
import ../timing { timed }

const time_limit = 10s

fn main() {
  afresh = timed("100,000 loops of 2,000 rounds", time_limit, () => {
    var work = Profile.of([])
    for _ in 0..100_000 { work = work.then(tradeoff(1_000_000).repeated(2000)) }
    if work.worst_peak() != 400_999_998 { panic("the worst peak is wrong") }
    work.best_peak()
  })

  reused = timed("one loop, 1,000,000 times on each side of a higher peak", time_limit, () => {
    part = tradeoff(1_000_000).repeated(4000)
    var work = Profile.of([1 << 40, -(1 << 40)])
    for _ in 0..1_000_000 { work = part.then(work).then(part) }
    work.best_peak()
  })

  if afresh != 200_500_000 or reused != (1 << 40) + 4_000_000_000 { panic("a best peak is wrong") }
}
