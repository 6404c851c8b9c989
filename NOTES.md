# Notes

## Open questions about the spec
- Does rule 14 cover a log that loses lines which it has taken? A line counts as logged once standard error has accepted it, and the server doesn't sync that. So a power failure can cost a plain file its last lines, as a reader's own crash can a pipe, and the restart doesn't supply those. README.md tells operators so.

## Rules that must always hold
1. A total is the sum of every increment acknowledged before it was read, even in the middle of a split or a merge. It may also hold increments whose acknowledgments are still on their way, or were lost. A removal ends the sum: each increment is in the total that the removal gives, or in the name's next counter, and never in both.
2. An increment that's sent again within its window is acknowledged, and is counted only once, whichever core it reaches, and even if its counter has been removed.
3. A counter never has fewer than one shard, or more than the ceiling.
4. A split or a merge never changes a total.
5. A total never wraps. An increment is refused for overflow only if the whole total would pass the limit, and a refused increment changes no total.
6. A pinned counter keeps its number of shards until an operator says otherwise, and only an operator can pin one.
7. Counters, splits, pins and saving always leave memory for increments and for operators' commands, however many counters there are, and however many are in use. An increment to an accepted counter is `full` only when the ids within their window fill the room.
8. The report never overstates a name's traffic, and never passes off an estimate as exact.
9. With `--data`, a crash at any moment never takes back an increment, a pin or an unpin that was acknowledged, and no total that was read goes down, unless an operator removed its counter.
10. With `--data`, an increment that's sent again within its window is counted once, however many crashes come between.
11. A start that's refused answers no request and no command, and loses nothing from the folder. The same settings always restart.
12. Only an operator who has signed in can remove a counter, and a removal changes no other counter.
13. With `--data`, no crash brings back a counter whose removal was acknowledged or logged.
14. With `--data`, no crash leaves a counter gone without its last total in the log, once the server has restarted.
15. Ids that have expired never keep a new name out.

## Other rules that a user would notice
- Without `--data`, a restart forgets totals, request ids and pins, so the rules above hold within one run. With it, they hold across restarts.
- With `--data`, every reply waits until the changes before it are saved, even a refusal or a report. A request that's still waiting at SIGTERM may get no reply.
- An id keeps the window that it was counted with, whatever `--id-window` a restart has. Only the time that the server runs counts toward it, and each stop can add about a second.
- After a restart, a pinned counter has the same number of shards, any other is whole, and the report starts afresh.
- A restart keeps every counter, even above `--max-counters` or with a total of 0. A pin above `--max-shards` makes it exit with 2.
- With `--data`, 4 MB for saving counts as in use when a name, a split or a pin asks for room.
- Data fits a lower memory limit if the counters, the pins and those 4 MB take at most 60% of it, and the counters, pins and ids at most 75%.
- Removed counters stay in the folder until the log is rewritten, and a restart under a lower limit needs room for them meanwhile. A rewrite begins within a second, once they took 1 MB and an eighth of the memory in use.
- A start uses fewer cores, and logs that, if at 200 KB each they would take over a third of an empty server's room for names, or if beside its saved data they would take the room for increments.
- With `--data`, the server exits with 1 at the first write that fails, or once a save has taken 30 seconds.
- Damage to the last write before a crash, or a log that has lost its end since one, can't be told from the crash, so the restart goes on without it.
- The limit on a total is unsigned, 18,446,744,073,709,551,615, and no amount is negative.
- All clients and counters share one space of request ids. A `get`'s id is only echoed.
- An id that comes back within its window with another name or amount is refused, and isn't counted.
- An id's window starts when it's counted, and a resend doesn't extend it. After the window, the same datagram counts again.
- A refused id isn't remembered. So after `full`, another copy of that datagram may be counted, and is then acknowledged.
- A name that has never been used reads as 0. An `add` or a `pin` makes its counter, which stays until an operator removes it.
- A removal takes the counter's pin, traffic and cool-down with it, and frees its place under `--max-counters` at once. Its splits and merges stay in the report, and a removal counts as neither.
- A removed counter's ids stay until their windows end. Until then a resend is a `duplicate`, and makes no counter.
- The log counts as stalled from when it holds back or drops a `remove` line until it takes that line. One that was dropped is tried again each second. A start doesn't wait for a stalled log.
- A datagram gets no reply if it's over 2,048 bytes, or doesn't start with `add` or `get` and a valid id.
- Rates are measured each second, in increments that were counted, whatever their amounts.
- The report's busiest names are exact, as of the last time that rates were measured, so no line says `approximate`. They go by their figures, and then by name.
- A split goes straight to the fewest shards that keep each within the split rate, up to the ceiling. A merge needs fewer shards to have been enough, at half of that rate, for the whole cool-down.
- New names are refused once half of the memory limit is in use, and new increments at 70%. Resends, reads, merges, unpins and removals still work.
- Past that half, new names may still take the room of removed ones: as many names, with as many bytes in all. Not counting the ids, that stops at 60% of the memory, or at 55% for a name whose table might double, so some names may be refused while others fit. Counting them, it stops at 65%. A restart keeps that room.
- A split is refused if it might take memory past 60%, allowing for tables that double. So is a pin that adds shards, or that pins a whole counter which wasn't pinned.
- The room of ids that have expired is free for any use within about two seconds. While other ids remain, their tables only shrink once a quarter of the entries are gone.
- The room that a flood of splits or pins took, or that removed counters had, is given back for any use once three quarters of them are gone.
- Each core logs up to 100 overflows at once, and then 10 a second. Its next such line says how many it left out.
- A wrong token, a malformed command or a minute's silence closes an operator's connection.
