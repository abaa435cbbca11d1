# Notes

## Rules that must always hold
1. Work is called safe only when even its worst peak fits, whichever alternatives are taken, however its tasks interleave and however a pool's jobs are timed. At "at most N", N workers are safe and N + 1 aren't.
2. The best and worst peaks are exact: some way of running the work reaches each, and none goes outside them.
3. How work is written makes no difference. Parts that run one after another can be grouped in any way, and repeating work gives what writing it out would, even if the count is too large to write out.
4. The net change is exactly the sum of the parts.
5. A suggested interleaving runs every step once, in its task's own order, and reaches exactly the peak reported.
6. Naming an urgent task never changes the profile's peaks or nets, never raises the peak of the turns, and never has more of the others' steps run before that task ends.
7. A number that's too large is refused, and never wrapped or rounded. A refused addition to a task changes nothing. Work that fits always gets an answer, and never a guess, however long that takes.
8. A pool's worst moment can really happen on that many workers, and its amounts add up to exactly the worst peak.
9. One worker gives the worst peak of a queue's jobs in sequence, and another worker never lowers it.

## Other rules
- A task may release more than it has taken, since a later part has to be able to release what an earlier part took. So the use may go below zero.
- The start counts as a moment of the work, so a peak is never negative, and nothing is safe in a negative capacity.
- Work that's repeated zero times does nothing, but it still has to fit in an Int when it's made.
- A suggested interleaving never has an empty turn.
- If an urgent position isn't in the list and the work is also too large, the call panics, and isn't refused.
- Apart from an urgent task that runs in one turn, a suggested interleaving runs a whole hill at a time. Hills that end below their start go first, the smallest climb (`peak`) first. The others follow, the longest descent (`peak - net`) first. So [5, -5] runs before [1, -1] wherever it's listed, though either order has the same peak.
- Two hills tie if both end below their start and have the same climb, or neither does and they have the same descent. Only then does the list's order count, and the earlier task's hill goes first.
- A task's hills are already in that order, with no ties, and none of them could be cut into two that are. That leaves one way to divide its steps, which may keep a valley where a pause never helps: [5, -5, 4, -4] is two hills, and [4, -4, 5, -5] is one.

## Other rules of a pool
- A job needs a free worker when it's handed out. So the latest job, even if it has ended, leaves room for only `workers - 1` earlier ones to be under way.
- A job is under way from when it's handed out until it ends, even while its worker pauses before the first step.
- Each copy of a job chooses its alternatives afresh. An entry with no copies has no effect, even if it runs alone.
- A job that runs alone is handed out only when every earlier job has ended, and nothing more is handed out until it ends. That applies to each of its copies.
- Of the moments that reach the worst peak, the worst moment has the fewest jobs handed out, then the fewest under way, and then those under way earliest in the queue. So a job whose worst peak is its most net, such as [5], is never listed as under way.
- A queue that's too large both in its amounts and in its number of jobs may be refused for either reason.
- Once a queue is made, no question is refused for how low the use can go. A worst peak that's too large is refused with the reason `:amount`.
