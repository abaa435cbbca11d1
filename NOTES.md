# Notes

## Open questions
None.

## Rules that must always hold
1. Work is called safe only when even its worst peak fits, whichever alternatives are taken and however its tasks interleave.
2. How I group parts that run one after another makes no difference.
3. The net change is exactly the sum of the parts.
4. A suggested interleaving runs every step once, in its task's own order, and reaches exactly the peak reported.
5. The best and worst peaks are exact, however the parts are grouped: some way of running the work reaches each, and none goes outside them.
6. Repeating work gives what writing it out would, even if the count is too large to write out.
7. A number that's too large is refused, and never wrapped or rounded. Work that fits always gets an answer.
8. A pool is called safe only when no timing and no choice of alternatives exceeds the capacity. At "at most N", N workers are safe and N + 1 aren't.
9. A pool's worst moment can really happen on that many workers, and its amounts add up to exactly the worst peak.
10. One worker gives the worst peak of a queue's jobs in sequence, and another worker never lowers it.
11. Naming an urgent task never changes the profile's peaks or nets.
12. An urgent task never raises the peak, and never has more of the others' steps run before it ends than if it hadn't been named.
13. A refused addition to a task changes nothing.

## Other rules
- A task may release more than it has taken, since a later part has to be able to release what an earlier part took. Use is counted from the start of the work, and may go below zero.
- A choice is made again in each round of a repetition. To choose once, repeat each alternative and then combine them.
- Only plain sequences run side by side. The result can then be sequenced, chosen and repeated like any other profile.
- The start counts as a moment of the work, so a peak is never negative, and nothing is safe in a negative capacity.
- Work that's repeated zero times does nothing.
- Each part has to fit in an Int when it's made, even if it's later repeated zero times.
- A suggested interleaving never gives a task two turns in a row, or an empty turn.
- An urgent position that isn't in the list panics, even if the work is also too large.
- Apart from an urgent task that runs in one turn, a suggested interleaving runs a whole hill at a time. Hills that end below their start go first, the smallest climb (`peak`) first. The others follow, the longest descent (`peak - net`) first. So [5, -5] runs before [1, -1] wherever it's listed, though either order has the same peak.
- Two hills tie if both end below their start and have the same climb, or neither does and they have the same descent. Only then does the list's order count, and the earlier task's hill goes first.
- A task's hills are already in that order, with no ties, and none of them could be cut into two that are. That leaves one way to divide its steps.
- Some valleys are kept though a pause there never helps: [5, -5, 4, -4] is two hills, and [4, -4, 5, -5] is one.
- `best_peak` never gives up or guesses, however long it takes.

## Other rules of a pool
- A job needs a free worker when it's handed out. So the latest job, even if it has ended, leaves room for only `workers - 1` earlier ones to be under way.
- A job is under way from when it's handed out until it ends, even while its worker pauses before the first step.
- Each copy of a job chooses its alternatives afresh. An entry with no copies has no effect, even if it runs alone.
- A job that runs alone is handed out only when every earlier job has ended, and nothing more is handed out until it ends. That applies to each of its copies.
- Of the moments that reach the worst peak, the worst moment has the fewest jobs handed out, then the fewest under way, and then those under way earliest in the queue. So a job whose worst peak is its most net, such as [5], is never listed as under way.
- A queue that's too large both in its amounts and in its number of jobs may be refused for either reason.
- Once a queue is made, only a worst peak above 2^63 - 1 is refused, however low the use can go. Its reason is `:amount`, and it isn't safe in any capacity.
- With 100,000 entries, whatever their counts and order, each question takes a few seconds at most.
