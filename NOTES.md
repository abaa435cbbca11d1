# Notes

## Open questions
- May `best_peak` give up? Today it's always exact and never refuses (rules 5 and 7), so on the work under Speed in README.md it can run for years. No exact method is likely to be fast on all work, since a profile that reuses its parts can encode the partition problem, which is NP-hard. The alternative is a limit on its effort, past which it would fail or give a range.
- Which valleys are "important"? Today `hills` keeps some at which a pause never helps: [5, -5, 4, -4] is two hills, though [4, -4, 5, -5] is one. No peak is affected, but two such tasks get four turns where two would do. The alternative is to join such hills, which would change `hills` and the suggested turns.

## Rules that must always hold
1. Work is called safe only when even its worst peak fits, whichever alternatives are taken and however its tasks interleave.
2. How I group parts that run one after another makes no difference.
3. The net change is exactly the sum of the parts.
4. A suggested interleaving runs every step once, in its task's own order, and reaches exactly the peak reported.
5. The best and worst peaks are exact: some way of running the work reaches each, and none goes outside them.
6. Repeating work gives what writing it out would, even if the count is too large to write out.
7. A number that's too large is refused, and never wrapped or rounded. Work that fits always gets an answer.

## Other rules
- A task may release more than it has taken, since a later part has to be able to release what an earlier part took. Use is counted from the start of the work, and may go below zero.
- A choice is made again in each round of a repetition. To choose once, repeat each alternative and then combine them.
- Only plain sequences run side by side. The result can then be sequenced, chosen and repeated like any other profile.
- The start counts as a moment of the work, so a peak is never negative, and nothing is safe in a negative capacity.
- Work that's repeated zero times does nothing.
- Each part has to fit in an Int when it's made, even if it's later repeated zero times.
- A suggested interleaving never gives a task two turns in a row, or an empty turn.
- A suggested interleaving runs a whole hill at a time. Hills that end below their start go first, the smallest climb (`peak`) first. The others follow, the longest descent (`peak - net`) first. So [5, -5] runs before [1, -1] wherever it's listed, though either order has the same peak.
- Two hills tie if both end below their start and have the same climb, or neither does and they have the same descent. Only then does the list's order count, and the earlier task's hill goes first.
- A task's hills are already in that order, with no ties, and none of them could be cut into two that are. That leaves one way to divide its steps.
