# Notes

## Rules that must always hold
Without `--data`, they hold within one run. With it, they hold across restarts and crashes.

1. A total is the sum of every increment acknowledged before it was read, and no split or merge changes it, even while one is under way. It may also hold increments whose acknowledgments are still on their way, or were lost. A removal ends the sum: each increment is in the total that the removal gives, or in the name's next counter, and never in both.
2. An increment that's sent again within its window is acknowledged, and is counted only once, whichever core it reaches, however many crashes come between, and even if its counter has been removed.
3. A counter never has fewer than one shard, or more than the ceiling.
4. A pinned counter keeps its number of shards until an operator says otherwise.
5. A total never wraps. An increment is refused for overflow only if the whole total would pass the limit, and a refused increment changes no total.
6. Only an operator who has signed in can pin, unpin or remove a counter, and a removal changes no other counter.
7. Counters, splits, pins and saving always leave memory for increments and for operators' commands, however many counters there are, and however many are in use. An increment to an accepted counter is `full` only when the ids within their window fill the room, and ids that have expired never keep a new name out.
   - Known exception: at 24 MB or less, with 100 or more pins of the longest names and the memory full of ids, `report` may reset the connection.
8. The report never overstates a name's traffic, and never passes off an estimate as exact.
9. With `--data`, no crash takes back an increment, a pin, an unpin or a removal that was acknowledged, or a removal that was logged. No total that was read goes down, unless an operator removed its counter.
10. With `--data`, no crash leaves a counter gone without its last total logged, once the server has restarted. A line is logged once standard error has accepted it.
11. A start that's refused answers no request and no command, and loses nothing from the folder. The same settings always restart.

## Other rules that a user would notice

### Requests
- A datagram gets no reply if it's over 2,048 bytes, or doesn't start with `add` or `get` and a valid id.
- A `get`'s id is only echoed, and a refused increment's id isn't remembered.
- An id's window starts when it's counted, and a resend doesn't extend it.
- A name that has never been used reads as 0. An `add` or a `pin` makes its counter, which stays until an operator removes it, even with a total of 0.
- Each core logs up to 100 overflows at once, and then 10 a second. Its next such line says how many it left out.

### Splits and merges
- Rates are measured each second, in increments that were counted, whatever their amounts.
- A split goes straight to the fewest shards that keep each within the split rate, up to the ceiling. A merge needs fewer shards to have been enough, at half of that rate, for the whole cool-down.

### Operators
- A wrong token, a malformed command or a minute's silence closes an operator's connection.
- The report's busiest names are exact, as of the last time that rates were measured. They go by their figures, and then by name.
- A removal takes the counter's traffic and cool-down with it, and counts as neither a split nor a merge. A resend of one of its increments makes no new counter.
- The log counts as stalled from when it holds back or drops a `remove` line until it takes that line. One that was dropped is tried again each second. A start doesn't wait for a stalled log.

### Memory
- New names are refused once half of the memory limit is in use, and new increments at 70%. Resends, reads, merges, unpins and removals still work.
- Past that half, new names may still take the room of removed ones: as many names, with as many bytes in all. Not counting the ids, that stops at 60% of the memory, or at 55% for a name whose table might double, so some names may be refused while others fit. Counting them, it stops at 65%.
- A split is refused if it might take memory past 60%, allowing for tables that double. So is a pin that adds shards, or that pins a whole counter which wasn't pinned.
- With `--data`, 4 MB for saving counts as in use when a name, a split or a pin asks for room.
- The room of ids that have expired is free for any use within about two seconds. While other ids remain, their tables only shrink once a quarter of the entries are gone.
- The tables that held splits, pins or removed counters shrink once three quarters of their entries are gone.
- A start uses fewer cores if at 200 KB each they would take over a third of an empty server's room for names, or if beside its saved data they would take the room for increments.
- Saved data fits a lower memory limit if the counters, the pins and those 4 MB take at most 60% of it, and the counters, pins and ids at most 75%.

### With `--data`
- A reply waits until the changes before it are saved, even if it's a refusal or a report. A request that's still waiting at SIGTERM may get no reply.
- Each stop can add about a second to an id's window.
- Removed counters stay in the folder until its data file is rewritten, and a restart under a lower limit needs room for them meanwhile. A rewrite begins within a second, once they took 1 MB and an eighth of the memory in use.
- Damage to the last write before a crash, or a data file that has lost its end since one, can't be told from the crash, so the restart goes on without it.
