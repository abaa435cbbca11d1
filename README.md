# usage

This Stet package works out how much memory, floor space or other resource some work could need at once, before you launch it. You describe each task by the amounts that it takes and releases, and combine the descriptions in sequence, as alternatives, in loops or side by side. The package gives you the best and worst peak, and says whether the work is safe in the room that you have. It can also suggest an order for tasks that run side by side, and say how many workers a queue of jobs can have.

## Getting started
You need `stet` on your PATH, and a copy of this folder. In an empty folder, create a program and add the package, with this folder's path in place of PATH/TO/usage. Adding it can take a minute the first time.

```sh
stet new . tool empty
stet add PATH/TO/usage local/usage
```

Replace src/main.stet with this program. A positive amount takes that much, and a negative one releases it.

```stet
import local/usage { Profile, SideBySide, Task }

fn main() {
  // A server takes 100. Each of its trillion requests is either cheap, or takes 40 and leaks 1.
  request = Profile.of([2, -2]).or(Profile.of([40, -39]))
  server = Profile.of([100]).then(request.repeated(1_000_000_000_000))
  Console.print("The server peaks at {server.best_peak()} to {server.worst_peak()}")
  Console.print("Safe in 1000: {server.is_safe(1000)}")

  // Two tasks run at the same time, and the turns are an order that has their best peak.
  plan = SideBySide.of([Task.of([8, -6]), Task.of([10, -9, 6])])
  Console.print("The tasks peak at {plan.profile.best_peak()} to {plan.profile.worst_peak()}")
  for turn in plan.turns { Console.print("Task {turn.task} runs steps {turn.from}..{turn.to}") }
}
```

Then run `stet run`, which prints this:

```text
The server peaks at 102 to 1000000000139
Safe in 1000: false
The tasks peak at 10 to 18
Task 1 runs steps 0..2
Task 0 runs steps 0..2
Task 1 runs steps 2..3
```

Tasks and steps are numbered from 0, and `0..2` means steps 0 and 1. The other examples below run in the same way, and demo/main.stet is a longer one.

## Words used here
- A **step** takes or releases one amount. All use is counted from the start of the work.
- The **peak** is the most that's in use at once, and the **net** is what's still in use at the end. The steps [10, -9, 6] have a peak of 10 and a net of 7.
- A **profile** summarizes every way that some work can run. Its **best peak** is the lowest peak of any of those ways, and its **worst peak** is the highest.
- A **hill** is a stretch of a task's steps from one important valley, or low point in its use, to the next. To reach the best peak, a task only ever has to pause between hills. [10, -9, 6] has two hills, which are [10, -9] and [6].
- An **interleaving** is an order for the steps of tasks that run side by side. It's given as **turns**, in each of which one task runs while the others wait.
- A **tradeoff** is a peak and net that some work can have, and that no other way of running it improves on without making the other worse. The work ([2] or [10, -9]) has two, since the second alternative has the higher peak but the lower net. Work with no alternatives has one, and each choice or round of a loop can add more. They only matter for speed and memory.

## Calls
A `Profile` can describe any work.

| Call | What it gives |
|-|-|
| `Profile.of(changes)` | A series of steps. |
| `a.then(b)`, `a.or(b)` | One after the other, or either one. |
| `a.repeated(count)` | A loop of that many rounds, each choosing afresh. To choose once, repeat each alternative and then combine them. For at most that many rounds, repeat `a.or(Profile.of([]))`. |
| `worst_peak()`, `best_peak()` | The highest and lowest peak over all choices and interleavings. |
| `min_net()`, `max_net()` | The least and most that can be left in use at the end. |
| `is_safe(capacity)` | Whether even the worst peak fits in what's free at the start. |

A `Task` is a plain sequence, with no alternatives. Only tasks can run side by side, but the result has a profile that combines like any other.

| Call | What it gives |
|-|-|
| `Task.of(changes)`, `then`, `repeated` | A task. Its steps are numbered from 0, as if they were written out. |
| `append(next)` | Nothing. It changes the task into what `then` would give. |
| `peak()`, `net()`, `step_count` | Its totals. |
| `hills` | Its hills, each with a `step_count`, and a `peak` and `net` that are counted from the hill's start. |
| `profile()` | The task as a profile. |
| `SideBySide.of(tasks)` | The `profile` of the tasks running at once, and `turns`, an interleaving with the best peak. |
| `SideBySide.with_urgent(tasks, urgent)` | The same, with one task as early as the best peak allows. |

Numbers are 64-bit Ints. A call fails with `TooLarge` if the highest and lowest possible use are more than 2^63 - 1 apart, or if a task has more steps than that. A negative count panics.

## Building a long task
Add to a task's end with `append`, which changes the task in place. It refuses what `then` would, for the same reason, and then leaves the task exactly as it was.

```stet
import local/usage { Task }

fn main() {
  var task = Task.of([])
  for size in reverse 1..=300_000 {
    task.append(Task.of([size, -size])) catch _ { break }  // Keep what has fitted so far.
  }

  Console.print("{task.step_count} steps, peak {task.peak()}")

  var tasks = List.filled(2, Task.of([]))
  for size in 1..=10 { tasks[size % 2].append(Task.of([size, -size])) }
  Console.print("{tasks.map(each => each.peak())}")
}
```

```text
600000 steps, peak 300000
[10, 9]
```

## An urgent task
Name the task that you're waiting for by its position in the list, counted from 0. It runs in one turn, as early as it can, or gets no turn if it has no steps. The other tasks' hills keep the order that they'd get without it, and the tasks keep their numbers. The profile doesn't change. A position that isn't in the list panics.

```stet
import local/usage { SideBySide, Task }

fn main() {
  // Two renders, and the preview that I'm waiting for.
  tasks = [Task.of([500, -500]), Task.of([300, -300]), Task.of([20, -20])]
  plan = SideBySide.with_urgent(tasks, urgent: 2)
  Console.print("{plan.turns.map(turn => turn.task)}")
  Console.print("{plan.profile.best_peak()} to {plan.profile.worst_peak()}")
}
```

```text
[2, 0, 1]
500 to 820
```

**The turns never go above the best peak, even for an urgent task.** It takes the earliest place before, between or after the others' hills at which the whole interleaving still has the best peak, even if that divides another task's turn. So it may have to wait if it leaves something in use, or needs room that another task frees. For example, [20, -19] runs between the two hills of [500, -500, 300, -300], since going first would use 501 and the best peak is 500. If there's no such place, you get the same turns as from `SideBySide.of`, in which it may pause. Either way, no more of the others' steps run before it ends than if you hadn't named it.

## A pool of workers
A `Queue` says what its jobs need when a few workers run them. Jobs are handed out in order, each to a free worker, and a worker may pause for any time. What a job hasn't released stays in use after it ends.

```stet
import local/usage { Entry, Profile, Queue }

fn main() {
  // Set up, compile 200 files, and then link.
  build = Queue.of([
    Entry { job: Profile.of([100]), runs_alone: true },
    Entry { job: Profile.of([500, -500]), count: 200 },
    Entry { job: Profile.of([2000, -2100]), runs_alone: true },
  ])

  Console.print("8 workers peak at {build.worst_peak(workers: 8)}")
  Console.print("Safe in 4000: {build.is_safe(workers: 8, capacity: 4000)}")

  // Find out which jobs are to blame for that peak.
  moment = build.worst_moment(workers: 8)
  Console.print("{moment.handed_out} jobs have been handed out")
  for jobs in moment.under_way { Console.print("{jobs.count} of entry {jobs.entry} are under way") }

  match build.most_workers(capacity: 4000) {
    :not_even_one => Console.print("It doesn't fit")
    :at_most(workers) => Console.print("Use up to {workers} workers")
    :any_number => Console.print("Use as many as you like")
  }
}
```

```text
8 workers peak at 4100
Safe in 4000: false
9 jobs have been handed out
8 of entry 1 are under way
Use up to 7 workers
```

| Call | What it gives |
|-|-|
| `Queue.of(entries)` | A queue. Each `Entry` has a `job`, which is any profile, a `count` of its copies, and whether each copy `runs_alone`, with the pool to itself. Entries are numbered from 0. |
| `worst_peak(workers)` | The most that could be in use, over all timings and alternatives. |
| `is_safe(workers, capacity)` | Whether that fits in what's free at the start. |
| `worst_moment(workers)` | How many jobs have been `handed_out` at that peak, and which are `under_way`. Those are at their worst peaks, and the others have ended at their most net. NOTES.md says how ties are settled. |
| `most_workers(capacity)` | How many workers are safe: `:not_even_one`, `:at_most(n)` or `:any_number`. |
| `min_net()`, `max_net()` | The least and most that can be left in use at the end. |

`Queue.of` fails with `TooLarge` if running the jobs one after another would, or if there are more than 2^63 - 1 of them. `worst_peak` and `worst_moment` fail if the peak is above 2^63 - 1, but `is_safe` and `most_workers` always answer. A negative count, or fewer than one worker, panics. A queue has no best peak, and isn't a profile.

## Speed
These times are for a program made by `stet build`, since `stet run` doesn't optimize. They come from the programs in bench/.

**What you can count on**
- Rounds, copies and workers are never written out, so a count of 10^18 is fine.
- A profile's `worst_peak`, `is_safe` and nets take constant time, whatever the work.
- A million tasks of ten steps are interleaved in about a second, with or without an urgent one.
- Appending 300,000 short pieces to a task takes about 20 ms.
- On a queue of 100,000 entries, `most_workers` takes under a second, and each other question under 30 ms. It doesn't matter how slow its jobs' best peaks would be.
- `best_peak` is quick while no part of the work has more than about 1,300 tradeoffs, and usually well beyond that. A loop over a batch of 30,000 choices takes under a second however the batch is grouped, or a few seconds if that loop is inside another.

**What can be slow**

Above about 1,300 tradeoffs, nothing limits how long `best_peak` takes, and it never gives up. So don't call it on work from an untrusted source. To decide whether work fits, you only need `is_safe`.

| This work | Is slow because | So write |
|-|-|-|
| `a.then(b).or(a.then(c))` or `a.then(a)`, done again and again to the result | The time of `best_peak` doubles each time, since it goes through a part once for each place that it's used. | `a.then(b.or(c))` or `a.repeated(2)`. |
| Loops that are nested deeply, with other work between them | The time of `best_peak` multiplies with each level, typically by two or three. | As few levels as you can. `a.repeated(m).repeated(n)` counts as one. |
| A loop whose round has millions of tradeoffs of its own | `best_peak` may go through millions of rounds one by one. | Fewer choices in a round, or ask only for the worst peak. |
| A long task that's built by `a = a.then(b)` | Each join may copy all of `a`'s hills, as it does if you catch its refusal or `a` is in a list. | `a.append(b)`. |
| A long task that's built from its end toward its start | Each join goes through all the hills of the later task. | The pieces in order, appending each to the end. |

## Memory
**What you can count on**
- A part of a profile usually takes a few hundred bytes, and its own tradeoffs never take more than 64 KB. A part that's used many times is stored once.
- A loop takes at most about a kilobyte more than its round does, if it has up to 4,096 rounds or more than 4,096 tradeoffs. So 100,000 such loops in sequence take at most about 125 MB, whichever peak you ask for.

**What can be large**

These parts take 16 bytes for each tradeoff, up to that 64 KB. That only matters if you hold many thousands of them. If they're alike, make one and reuse it.
- A loop that's joined by `then` or `or` to other short work is large if they have at most 4,096 tradeoffs together. A step followed by a loop of 2,000 rounds with a choice in each takes 32 KB, and two such loops take 64 KB, so 100,000 of those need 3 to 6 GB. Add each piece straight to the long sequence instead, by writing `work.then(step).then(rounds)` and not `work.then(step.then(rounds))`.
- A loop of more than 4,096 rounds is large if it has fewer tradeoffs than that. ([2] or [4000, -3999]) repeated 20,000 times has 2,000, and takes 32 KB.
- So is any other work with thousands of tradeoffs, such as a batch of 4,000 choices, and each part that's made by adding a little to it.

While `best_peak` works on a loop over a large batch, it may also make a copy of the batch in which no part is shared. That takes about 260 MB for a batch with 8 million tradeoffs. A larger batch isn't copied, but can be much slower.

## What's proved
Stet's prover checks each of these for every input. work.stet defines the ways that some work can run, and the claims about profiles and tasks are in those terms.
- The best and worst peaks, and the least and most net, are exact: some way of running the work reaches each, and none goes outside them. That holds for any mix of steps, tasks side by side, sequence, choice and repetition.
- Work is called safe exactly when no way of running it exceeds the capacity.
- A call is refused exactly when its work is too large, as described above, and the reason that it gives is true.
- Every call ends, with an answer or that refusal. The only exceptions are the panics for a negative count, fewer than one worker, or an urgent position that isn't in the list. No sum overflows, no index is out of range, and no recursion goes more than 200 calls deep.
- Both groupings of three profiles, or three tasks, in sequence give the same peaks and nets, or both are refused.
- A repetition has the peaks and nets of its rounds written out.
- The net change of a sequence, a repetition or tasks side by side is exactly the sum of the parts.
- `append` gives a task the steps that `then` would, and is refused for the same work. A refused addition changes nothing.
- However a task was joined, added to or repeated, it has the same peak, net, hills and suggested turns as if its steps were written out.
- A suggested interleaving runs every step once, in its task's order, and reaches exactly the best peak. No interleaving has a lower one.
- No task gets two turns in a row. With no urgent task, the tasks' `hills` run in the order that NOTES.md gives, ties included.
- Naming an urgent task changes neither the profile's peaks and nets, nor whether the work is refused.
- An urgent task runs in one turn, at the earliest place among the others' hills that keeps the best peak. If there's no such place, the turns are the same as with no urgent task. It goes first if any order of the others would allow that.
- Wherever it runs, the others' steps are in the order that they'd have if it had no steps, and no more of them run before it ends than if it hadn't been named.

pool.stet defines the ways that a pool can run, and the claims about queues are in those terms.
- A pool's worst peak is exact: some timing and choice of alternatives reaches it, and none exceeds it.
- A pool is called safe exactly when no timing or choice of alternatives exceeds the capacity. `most_workers` allows exactly the numbers of workers that are safe, so at "at most N", N are safe and N + 1 aren't.
- The worst moment can happen on that many workers, and its amounts add up to exactly the worst peak. It lists its entries in queue order, and wins its ties as NOTES.md says.
- One worker gives the worst peak of the jobs in sequence, and another worker never lowers it.
- A queue's least and most net are the sums of its jobs'.

## Where the proofs stop
- They don't limit time or memory, so `best_peak` can still be far too slow on the work described under Speed, and the parts described under Memory can still be large.
- They assume that the caller leaves enough stack for those 200 calls. That's why `stet prove` lists `best_peak` under Assumed.
- A program that calls the package can prove its own `claim terminates` and `claim never panics except ["deep recursion"]`, as test/importer.sh does. But Stet refuses its `must not panic` for most calls, and its `must terminate` if it calls `best_peak`.
- `stet add` reports one loop that may not terminate. That loop is in `best_peak`, and is proved to end, by claims that the report doesn't use.

## What's only tested
- Huge counts, work with few tradeoffs, a loop over a batch however it's grouped, and adding to a task are all quick.
- A queue of 100,000 entries is answered quickly, and without finding a best peak.
- A loop keeps few of its tradeoffs in memory. The sizes under Memory were measured by hand.
- `append` and `then` give the same reason for work that's too large in both ways.
- The other tasks run as if an urgent one were taken out of the list. The proof leaves an empty task in its place.
- A refusal's message says what was too large.
- The examples on this page print what's shown.

The tests also compare the package with separate models that try every choice and every interleaving, up to the largest amounts that fit, and with one that tries every timing of a small pool. That a count isn't negative, that a pool has a worker, and that an urgent position is in the list are checked at run time.

## Working on the package
Run `stet prove --thorough` to check the proofs, and `stet test --thorough --scripts` to run the tests. The scripts in test/ run this page's examples, a program that imports the package, and the speed checks in bench/checks/. bench/main.stet only measures, and ends with three kinds of work on which `best_peak` is slow. NOTES.md has the rules that must always hold, and the finer ones that this page leaves out.
