// Decides whether a night's jobs fit on one machine. Amounts are in megabytes.

import usage { Profile, SideBySide, Task }

const capacity = 1000

data Step { name: Text, change: Int }

const jobs: List<List<Step>> = [
  [
    Step { name: "load the orders", change: 600 },
    Step { name: "keep only their totals", change: -550 },
    Step { name: "draw the report", change: 300 },
    Step { name: "send it", change: -350 },
  ],
  [
    Step { name: "load the catalog", change: 500 },
    Step { name: "index it", change: 200 },
    Step { name: "drop the catalog", change: -500 },
  ],
  [
    Step { name: "unpack the photos", change: 800 },
    Step { name: "keep only thumbnails", change: -700 },
  ],
]

fn report(title: Str, work: Profile) {
  verdict = if work.is_safe(capacity) { "safe" } else { "not safe" }
  Console.print("{title}: {work.best_peak()} to {work.worst_peak()} MB, {verdict} in {capacity}")
}

fn main() {
  cached = Profile.of([2, -2])
  rendered = Profile.of([40, -40])
  leaky = Profile.of([40, -39])
  report("A billion requests", cached.or(rendered).repeated(1_000_000_000))
  report("The same with a leak", cached.or(leaky).repeated(1_000_000_000))

  plan = SideBySide.of(jobs.map(job => Task.of(job.map(step => step.change))))
  report("Three jobs at once", plan.profile)
  Console.print("This order has the lowest peak:")
  var in_use = 0
  for turn in plan.turns {
    for step in jobs[turn.task][turn.from..turn.to] {
      in_use += step.change
      Console.print("  {step.name.pad_end(24)}{in_use} MB")
    }
  }
}
