# Reviews

## 2027-01-08, after "Let an urgent task go first"
No bug found.

### Tried
All through programs that import the package, with models written apart from its tests.
- 6,000 nested profiles, with up to 9,000 rounds and amounts past the limit. Peaks, nets and refusals all agreed.
- 20,000 lists of joined and repeated tasks, with many ties, against every interleaving, both with and without an urgent task. Where it went first, the others ran as they do when it's taken out of the list.
- 8,000 small queues, against every set of jobs that could be under way: the peak, safety, the worst moment and its ties, and the most workers.
- Size and time: chains of 5 million profiles built from either end, 3 million tasks with tied or skewed peaks, and 3,000 random nests of loops with up to 10^9 rounds each. None crashed, or took 2 seconds.
- The README's examples and bench/pool.stet. An importer can't change a task's step count or a queue's entries.

### For the owner to decide
Each of these could hurt a user. The first two are gaps that README.md already names.

1. **An urgent task can still run last of all, and the plan doesn't flag it.** This is the open question in NOTES.md.
   - List [20, -19] ahead of 200 renders of [500, -500], and name it urgent. It gets the last of the 201 turns, because going first would use 501 and the best peak is 500. The ticket says that it runs first, and SPEC.md that the turns reach the peak reported. Which should give way?
   - It may also wait longer than the peak requires. With [450, -450]; [-100]; and the same renders, task 0 gets the last of 202 turns. It could go second, within the best peak of 400. Should it go as early as it can?
2. **`best_peak` can take minutes on a few lines of work.** The answers come in the end, but a caller can't tell beforehand that one will be slow.
   - Start with `w` as ([2] or [10^9, 1 - 10^9]) repeated 10,000 times, and add optional steps by `w = w.or(w.then(Profile.of([5, -4])))`. 26 of them took 7 s, and 30 took 73 s.
   - The last case in bench/main.stet took 1.3 s with its 10^6 rounds, and 157 s with 10^8. The case before it took 1 s with its 34 loops, and 13 s with 38.
3. **Adding to a task's end, as the README advises, can take quadratic time.** It happens if the caller catches `TooLarge` at each join, or keeps the task in a list. I joined [n - i, i - n] for each i below n = 300,000, as for files sorted largest first.
   - `t = t.then(next)` took 12 ms, but `t = t.then(next) catch _ { break }` took 156 s. Sharing the joins between two tasks, by `ts[i % 2] = ts[i % 2].then(next)`, took 54 s.
   - I don't count it as a bug, since it's the caller that copies the task, and `stet check` warns on that line (`repeated-copy`). But the warning says to edit the task in place, and no call does that. Should there be one, or a line under Speed?

## 2027-01-08, a second look
One bug, of speed. No wrong answer or panic was found.

### Bug: `best_peak` takes minutes on a repeated batch, and under a second if it's grouped differently
**Input.** A batch has 30,000 files, and runs a million times. As with the README's requests, each file either leaks 2, or takes scratch space and leaks 1.

```stet
import local/usage { Profile }

fn in_sequence(parts: [Profile]) -> Profile {
  var work = Profile.of([])
  for part in parts { work = work.then(part) }
  work
}

fn main() {
  files = List.filled_by(30_000, at => {
    size = (at + 1) * 1_000_000
    Profile.of([2]).or(Profile.of([size, 1 - size]))
  })

  batch = in_sequence(files)
  Console.print("{batch.repeated(1_000_000).best_peak()}")
}
```

**The right answer** is 39205833358, within seconds. A separate program that ran every round confirms the number. The package itself finds it in 0.5 s with `batch = in_sequence(files.chunks(1000).map(chunk => in_sequence(chunk)))`, which is the same work in the same order.

**What it did.** Built by `stet build`, it gave that answer after 160 s.
- With 4,000 files it took 0.02 s, with 5,000 it took 1.2 s, and with 10,000 it took 14 s.
- The sizes needn't be in order. 30,000 random ones up to 10^10 took 116 s, against 0.3 s in chunks.
- `or` does the same. I combined [p, i - p], where p = (20,001 - i) × 10^6, for each i from 1 to 20,000, and repeated that 10^9 times. It took 91 s, against 0.3 s in chunks.

README.md warns that nothing limits the time above about 1,300 tradeoffs. I count this as a bug even so, since it's the plainest way to build the work, an exact answer doesn't need the wait, and it's none of the three slow cases listed there. No part is used twice, no repetition is nested, and a round has thousands of tradeoffs, not millions.

### Tried
All through programs that import the package. Every answer in the first three agreed with separate models that use unlimited integers.
- 12,000 queues with counts, workers and amounts up to 2^63 - 1: refusals, the worst peak and moment, safety at the peak and just below it, and the most workers. About 1,500 of the peaks were too large for an Int.
- 620 lists of up to 200,000 tasks, whose highest and lowest use are exactly 2^63 - 1 apart: every turn, with and without an urgent task. Taking 1 more was refused.
- 10,000 best peaks of loops in sequence, with up to 2^60 rounds and five alternatives each.
- A search for slow nests of 3 to 9 loops, with a choice at every level. The slowest that it found took 58 ms.
- A profile and a queue shared between threads, and chains of 2 million profiles built and dropped inside tasks.
- A task of 500,000 hills repeated 10^12 times, and a choice among a million alternatives. Each took under a second.

### For the owner to decide
1. **Loops with choices can take gigabytes, even if no best peak is asked for.** README.md says only that the proofs don't limit memory. I made ([2] or [10^6, 1 - 10^6]) repeated 2,000 times afresh for each of 100,000 parts, put those in sequence, and asked for `worst_peak`. That used 3.1 GB. With 20,000 rounds in each part, it used 24 MB. Is that acceptable, or worth a line under Speed?
