# Notes

## Open questions about the spec
- **Should totals survive a restart?** SPEC.md doesn't mention saving. Everything is in memory, so a restart forgets totals, request ids and pins, and the rules below hold within one run.
- **What if an id comes back with another name or amount?** SPEC.md has a repeated id acknowledged, and also has every acknowledged increment in the total. Both can't hold there, so that request is refused, and isn't counted.
- **Is the 64-bit limit signed?** It's taken as unsigned, 18,446,744,073,709,551,615, and no amount is negative.

## Rules that must always hold
1. A total is the sum of every increment acknowledged before it was read, even in the middle of a split or a merge. It may also hold increments whose acknowledgments are still on their way, or were lost.
2. An increment that's sent again within its window is acknowledged, and is counted only once, whichever core it reaches.
3. A counter never has fewer than one shard, or more than the ceiling.
4. A split or a merge never changes a total.
5. A total never wraps. An increment is refused for overflow only if the whole total would pass the limit, and a refused increment changes no total.
6. A pinned counter keeps its number of shards until an operator says otherwise, and only an operator can pin one.
