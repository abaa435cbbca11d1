# Reviews

## 2027-01-08, after "Let an urgent task go first"
No bug found.

### Tried
All through programs that import the package, with models written apart from its tests.
- 6,000 nested profiles, with up to 9,000 rounds and amounts past the limit. Peaks, nets and refusals all agreed.
- 20,000 lists of joined and repeated tasks, with many ties, against every interleaving, both with and without an urgent task. Where it went first, the others ran as they do when it's taken out of the list.
- 8,000 small queues, against every set of jobs that could be under way: the peak, safety, the worst moment and its ties, and the most workers.
- Size and time: chains of 5 million profiles built from either end, 3 million tasks with tied or skewed peaks, and 3,000 random nests of loops with up to 10^9 rounds each. None crashed, or took 2 seconds.
- The README's examples and bench/pool.stet. An importer can't change a task's step count or a queue's entries.

### For the owner to decide
Each of these could hurt a user. The first two are gaps that README.md already names.

1. **An urgent task can still run last of all, and the plan doesn't flag it.** This is the open question in NOTES.md.
   - List [20, -19] ahead of 200 renders of [500, -500], and name it urgent. It gets the last of the 201 turns, because going first would use 501 and the best peak is 500. The ticket says that it runs first, and SPEC.md that the turns reach the peak reported. Which should give way?
   - It may also wait longer than the peak requires. With [450, -450]; [-100]; and the same renders, task 0 gets the last of 202 turns. It could go second, within the best peak of 400. Should it go as early as it can?
2. **`best_peak` can take minutes on a few lines of work.** The answers come in the end, but a caller can't tell beforehand that one will be slow.
   - Start with `w` as ([2] or [10^9, 1 - 10^9]) repeated 10,000 times, and add optional steps by `w = w.or(w.then(Profile.of([5, -4])))`. 26 of them took 7 s, and 30 took 73 s.
   - The last case in bench/main.stet took 1.3 s with its 10^6 rounds, and 157 s with 10^8. The case before it took 1 s with its 34 loops, and 13 s with 38.
3. **Adding to a task's end, as the README advises, can take quadratic time.** It happens if the caller catches `TooLarge` at each join, or keeps the task in a list. I joined [n - i, i - n] for each i below n = 300,000, as for files sorted largest first.
   - `t = t.then(next)` took 12 ms, but `t = t.then(next) catch _ { break }` took 156 s. Sharing the joins between two tasks, by `ts[i % 2] = ts[i % 2].then(next)`, took 54 s.
   - I don't count it as a bug, since it's the caller that copies the task, and `stet check` warns on that line (`repeated-copy`). But the warning says to edit the task in place, and no call does that. Should there be one, or a line under Speed?
