# usage

A Stet package that works out how much memory, floor space or other resource some work could need at once. Describe each task by the amounts that it takes (positive) and releases (negative), combine the descriptions, and ask for the best and worst peak.

Add it with `stet add PATH/TO/usage local/usage`. demo/main.stet is a longer example.

```stet
import local/usage { Profile, SideBySide, Task }

fn main() {
  // Each of a trillion requests is either cheap, or takes 40 and leaks 1.
  request = Profile.of([2, -2]).or(Profile.of([40, -39]))
  server = Profile.of([100]).then(request.repeated(1_000_000_000_000))
  Console.print("{server.best_peak()} to {server.worst_peak()}")  // 102 to 1000000000139
  Console.print("{server.is_safe(1000)}")  // false

  plan = SideBySide.of([Task.of([8, -6]), Task.of([10, -9, 6])])
  Console.print("{plan.profile.best_peak()} to {plan.profile.worst_peak()}")  // 10 to 18

  // Task 1's steps 0..2, then task 0's steps 0..2, and then task 1's steps 2..3.
  for turn in plan.turns { Console.print("task {turn.task}: {turn.from}..{turn.to}") }
}
```

## Calls
A `Profile` summarizes every way that some work can run. Amounts are counted from its start.

| Call | What it gives |
|-|-|
| `Profile.of(changes)` | A series of steps. |
| `a.then(b)`, `a.or(b)` | One after the other, or either one. |
| `a.repeated(count)` | That many rounds, each choosing afresh. To choose once, repeat each alternative and then combine them. For at most that many, repeat `a.or(Profile.of([]))`. |
| `worst_peak()`, `best_peak()` | The highest and lowest peak over all choices and interleavings. |
| `min_net()`, `max_net()` | The least and most that can be left in use at the end. |
| `is_safe(capacity)` | Whether even the worst peak fits in what's free at the start. |

A `Task` is a plain sequence, with no alternatives, so it can also run beside others.

| Call | What it gives |
|-|-|
| `Task.of(changes)`, `then`, `repeated` | A task. Its steps are numbered from 0, as if they were written out. |
| `append(next)` | Nothing. It changes the task into what `then` would give. |
| `peak()`, `net()`, `step_count` | Its totals. |
| `hills` | Its important peaks and valleys, as the stretches from one such valley to the next. |
| `profile()` | The task as a profile. |
| `SideBySide.of(tasks)` | The `profile` of the tasks running at once, and `turns`, an interleaving with the lowest peak. |
| `SideBySide.with_urgent(tasks, urgent)` | The same, with one task as early as the lowest peak allows. |

Numbers are 64-bit Ints. A call fails with `TooLarge` if the highest and lowest possible use are more than 2^63 - 1 apart, or if a task has more steps than that. A negative count panics.

## Building a long task
Add to its end with `append`, which changes the task in place. It refuses what `then` would, for the same reason, and then leaves the task exactly as it was.

```stet
import local/usage { Task }

fn main() {
  var task = Task.of([])
  for size in reverse 1..=300_000 {
    task.append(Task.of([size, -size])) catch _ { break }  // Keep what has fitted so far.
  }

  Console.print("{task.step_count} steps, peak {task.peak()}")  // 600000 steps, peak 300000

  var tasks = List.filled(2, Task.of([]))
  for size in 1..=10 { tasks[size % 2].append(Task.of([size, -size])) }
  Console.print("{tasks.map(each => each.peak())}")  // [10, 9]
}
```

## An urgent task
Name the task that you're waiting for by its position in the list, counted from 0. It runs in one turn, as early as it can, or gets no turn if it has no steps. The other tasks' hills keep the order that they'd get without it, and the tasks keep their numbers. The profile doesn't change. A position that isn't in the list panics.

```stet
import local/usage { SideBySide, Task }

fn main() {
  // Two renders, and the preview that I'm waiting for.
  tasks = [Task.of([500, -500]), Task.of([300, -300]), Task.of([20, -20])]
  plan = SideBySide.with_urgent(tasks, urgent: 2)
  Console.print("{plan.turns.map(turn => turn.task)}")  // [2, 0, 1]
  Console.print("{plan.profile.best_peak()} to {plan.profile.worst_peak()}")  // 500 to 820
}
```

**The turns never go above the best peak, even for an urgent task.** It takes the earliest place before, between or after the others' hills at which the whole interleaving still has the best peak, even if that divides another task's turn. So it may have to wait if it leaves something in use, or needs room that another task frees. For example, [20, -19] runs between the two hills of [500, -500, 300, -300], since going first would use 501 and the best peak is 500. If there's no such place, you get the same turns as from `SideBySide.of`, in which it may pause. Either way, no more of the others' steps run before it ends than if you hadn't named it.

## A pool of workers
A `Queue` says what its jobs need when a few workers run them. Jobs are handed out in order, each to a free worker, and a worker may pause for any time. What a job hasn't released stays in use after it ends.

```stet
import local/usage { Entry, Profile, Queue }

fn main() {
  // Set up, compile 200 files, and then link.
  build = Queue.of([
    Entry { job: Profile.of([100]), runs_alone: true },
    Entry { job: Profile.of([500, -500]), count: 200 },
    Entry { job: Profile.of([2000, -2100]), runs_alone: true },
  ])

  Console.print("{build.worst_peak(workers: 8)}")  // 4100
  Console.print("{build.is_safe(workers: 8, capacity: 4000)}")  // false

  // 9 jobs have been handed out, and 8 copies of entry 1 are under way.
  moment = build.worst_moment(workers: 8)
  Console.print("{moment.handed_out} handed out")
  for jobs in moment.under_way { Console.print("{jobs.count} of entry {jobs.entry}") }

  match build.most_workers(capacity: 4000) {
    :not_even_one => Console.print("It doesn't fit")
    :at_most(workers) => Console.print("Use up to {workers} workers")  // 7
    :any_number => Console.print("Use as many as you like")
  }
}
```

| Call | What it gives |
|-|-|
| `Queue.of(entries)` | A queue. Each `Entry` has a `job`, which is any profile, a `count` of its copies, and whether each copy `runs_alone`. Entries are numbered from 0. |
| `worst_peak(workers)` | The most that could be in use, over all timings and alternatives. |
| `is_safe(workers, capacity)` | Whether that fits in what's free at the start. |
| `worst_moment(workers)` | How many jobs have been `handed_out` at that peak, and which are `under_way`. Those are at their worst peaks, and the others have ended at their most net. NOTES.md says how ties are settled. |
| `most_workers(capacity)` | How many workers are safe: `:not_even_one`, `:at_most(n)` or `:any_number`. |
| `min_net()`, `max_net()` | The least and most that can be left in use at the end. |

`Queue.of` fails with `TooLarge` if running the jobs one after another would, or if there are more than 2^63 - 1 of them. `worst_peak` and `worst_moment` fail if the peak is above 2^63 - 1, but `is_safe` and `most_workers` always answer. A negative count, or fewer than one worker, panics. A queue has no best peak, and isn't a profile.

## Speed
A repetition is never written out, so a count of 10^18 is fine. A million tasks of ten steps are interleaved in about a second, with or without an urgent one (bench/main.stet). `worst_peak`, `is_safe` and the nets take constant time.

A queue's copies and workers aren't written out either, and its jobs' best peaks are never needed. With 100,000 entries, `most_workers` takes under a second, and each other question under 30 ms (bench/checks/queues.stet).

A task's `a.append(b)` goes through all of `b`'s hills, so build a long task by adding to its end. 300,000 pieces take about 20 ms (bench/checks/tasks.stet). `a = a.then(b)` may also copy all of `a`'s hills, as it does if you catch its refusal or `a` is in a list.

`best_peak` is usually a binary search. But once a part has more than about 1,300 ways to trade a higher peak for a lower net, it may walk the description instead. A repeated batch of 30,000 choices then takes under a second, however it was grouped (bench/checks/batches.stet), or up to a few seconds if it's inside a second repetition. But nothing limits how long that takes, so don't call it on work from an untrusted source. The benchmark ends with three slow cases:
- It visits a part once for each place that it's used. Its time doubles with each `a.then(b).or(a.then(c))` or `a.then(a)`, so write `a.then(b.or(c))` or `a.repeated(2)`.
- Its time multiplies, typically by two or three, with each repetition that's nested in another with other work between them. `a.repeated(m).repeated(n)` is walked as one repetition.
- It only skips rounds that each add the same amount to the capacity that's needed. If a round has millions of tradeoffs of its own, it may go through millions of rounds.

## Memory
A part usually takes a few hundred bytes. A loop of up to 4,096 rounds takes at most about a kilobyte more than its round does, and so does any loop with more than 4,096 tradeoffs. So 100,000 such loops in sequence take 25 to 125 MB, whichever peak you ask for.

A list of tradeoffs takes 16 bytes for each, up to 64 KB in all. These kinds of part can still hold one that long:
- A loop that's joined by `then` or `or` to other short work, if they have at most 4,096 tradeoffs together. A step followed by a loop of 2,000 rounds with a choice in each takes 32 KB, and two such loops take 64 KB, so 100,000 of those need 3 to 6 GB. Adding the steps and loops straight to one long sequence avoids that.
- A loop of more than 4,096 rounds that has fewer tradeoffs than that. ([2] or [4000, -3999]) repeated 20,000 times has 2,000, and takes 32 KB.
- Any other work with thousands of tradeoffs, such as a batch of 4,000 choices, and each part that's made by adding a little to it.

A part that's used many times is stored once. But while `best_peak` walks a repeated batch, it may make a copy that shares nothing. That's about 260 MB for a batch with 8 million tradeoffs, and a larger batch isn't copied.

## What's proved
work.stet defines the ways that some work can run, and the claims about profiles are in those terms.
- The best and worst peaks, and the least and most net, are exact: some way of running the work reaches each, and none goes outside them. That holds for any mix of steps, tasks side by side, sequence, choice and repetition.
- Work is called safe exactly when no way of running it exceeds the capacity.
- A call is refused exactly when its work is too large, as described above, and the reason that it gives is true.
- Every call ends, with an answer or that refusal. The only exceptions are the panics for a negative count, fewer than one worker, or an urgent position that isn't in the list. No sum overflows, no index is out of range, and no recursion goes more than 200 calls deep.
- Both groupings of three profiles, or three tasks, in sequence give the same peaks and nets, or both are refused.
- A repetition has the peaks and nets of its rounds written out.
- The net change of a sequence, a repetition or tasks side by side is exactly the sum of the parts.
- `append` gives a task the steps that `then` would, and is refused for the same work. A refused addition changes nothing.
- However a task was joined, added to or repeated, it has the same peak, net, hills and suggested turns as if its steps were written out.
- A suggested interleaving runs every step once, in its task's order, and reaches exactly the best peak. No interleaving has a lower one.
- No task gets two turns in a row. With no urgent task, the tasks' `hills` run in the order that NOTES.md gives, ties included.
- Naming an urgent task changes neither the profile's peaks and nets, nor whether the work is refused.
- An urgent task runs in one turn, at the earliest place among the others' hills that keeps the best peak. If there's no such place, the turns are the same as with no urgent task. It goes first if any order of the others would allow that.
- Wherever it runs, the others' steps are in the order that they'd have if it had no steps, and no more of them run before it ends than if it hadn't been named.

pool.stet defines the ways that a pool can run, and the claims about queues are in those terms.
- A pool's worst peak is exact: some timing and choice of alternatives reaches it, and none exceeds it.
- A pool is called safe exactly when no timing or choice of alternatives exceeds the capacity. `most_workers` allows exactly the numbers of workers that are safe, so at "at most N", N are safe and N + 1 aren't.
- The worst moment can happen on that many workers, and its amounts add up to exactly the worst peak. It lists its entries in queue order, and wins its ties as NOTES.md says.
- One worker gives the worst peak of the jobs in sequence, and another worker never lowers it.
- A queue's least and most net are the sums of its jobs'.

## Where the proofs stop
- They don't limit time or memory, so `best_peak` can still be far too slow on the work described under Speed, and the parts described under Memory can still be large.
- They assume that the caller leaves enough stack for those 200 calls. That's why `stet prove` lists `best_peak` under Assumed.
- A program that calls the package can prove its own `claim terminates` and `claim never panics except ["deep recursion"]`, as test/importer.sh does. But Stet refuses its `must not panic` for most calls, and its `must terminate` if it calls `best_peak`.
- `stet add` reports one loop that may not terminate. That loop is in `best_peak`, and is proved to end, by claims that the report doesn't use.

## What's only tested
- That huge counts, and work with few tradeoffs, are answered quickly.
- That a queue of 100,000 entries is answered quickly, and without finding a best peak.
- That a repeated batch is answered quickly however it's grouped, that a loop stores few outcomes, and that adding to a task is quick. The sizes under Memory were measured by hand.
- That `append` and `then` give the same reason for work that's too large in both ways.
- That the other tasks run as if an urgent one were taken out of the list. The proof leaves an empty task in its place.
- The wording of a refusal.

The tests also compare the package with separate models that try every choice and every interleaving, up to the largest amounts that fit, and with one that tries every timing of a small pool. That a count isn't negative, that a pool has a worker, and that an urgent position is in the list are checked at run time.
