# Reviews

## 2027-01-07, at 05f891c

Four bugs were seen, all in the built program. No total was ever wrong, and no acknowledged increment was lost from a folder that was left alone.

### Bugs, worst first

**1. A counter can be removed for good, with its total in neither a reply nor the log.**
- Input: `--data`, with standard error going to a file. Make 1,600 counters. Have 16 operators each send 100 `remove` lines at once, while a client sends increments to another name. SIGKILL the server 5 to 40 ms later, restart it, and read every name.
- Right: every counter that has gone has a `remove` line in the log. README.md says of a lost reply that "the log has it", and that the line "is written before the removal is saved". NOTES.md says so too. That total is what's billed, and it can't be asked for again.
- Seen: in 20 of 4,785 kills, one counter read 0, with no reply and no log line. It was likelier on a busy machine: 19 of 2,940, with five servers on four cores.
- It happens every time if standard error is a pipe whose reader has stalled. Of 3,000 removals that were saved before a SIGKILL, the log had 1,226. With no kill, and a reader that came back after 30,000 removals, it had 17,047 and a line that counted the rest. Those removals did get their replies. Holding and dropping lines is the server library's way, but README.md offers the log for billing with no such warning.

**2. After a restart, new names can't have the room of removed counters.**
- Input: `STET_MEMORY=40MB`, `--data` and `--id-window 10s`. Make names of 20 bytes until no more are accepted, even after their ids have expired, which is about 72,000. From then on, send 1,000 increments a second to one counter. Remove the first twentieth of the names. Send that counter 150,000 more increments at 3,000 a second, so that the log is rewritten, and wait 12 s. Stop the server, and start it with the same settings. Offer as many new names of 20 bytes as were removed, at 2,000 a second, and offer the refused ones twice more, 2.5 s apart.
- Right: about as many are accepted as without the restart. README.md says that a removed counter's memory "can go to a new name of the same length or shorter", and NOTES.md that new names may take that room past half of the memory. Neither says that a restart ends that. It's the ticket's own case: an operator clears old days to make room for new ones.
- Seen: every one was `full`, in three runs of three (0 of 3,553, 3,586 and 3,616). Without the restart, 3,351 of 3,570 and 3,271 of 3,566 were accepted. A server with no steady traffic, 100 pins and a tenth of its names removed took 3,892 of 7,132 after a restart, and all 7,122 without one.

**3. A start that's refused acknowledges increments first.**
- Input: another program listens on the `--control` port. Start the server while a client is sending `add` requests to its `--listen` port.
- Right: no reply. Rule 11 in NOTES.md says "A start that's refused answers no request".
- Seen: it answers `ok ID counted` for a moment, and then exits with 1 and "the address is already in use". Without `--data`, all of 40 starts did, for 856 increments, which the clients won't resend and no server has. With `--data`, 1 of 40 did.

**4. With four fifths of the counters gone, much of their memory is still not free for other uses.**
- Input: `STET_MEMORY=40MB`, `--data` and `--id-window 1s`. Fill the server with names of 200 bytes, which is about 36,500. Remove all but every fifth, and wait five seconds. Fill it again with names of 300 bytes.
- Right: about 25,800 are accepted, as they are if the server is restarted before the second fill. README.md says "Once three quarters of the counters have gone, their memory is free for any use", and NOTES.md agrees.
- Seen: 17,866 and 18,352, in two runs.

### Known gaps that could hurt, for the owner to decide
README.md or NOTES.md names each of these, and each was tried.
- **The log can show a removal that didn't last.** It did after 2,093 of 2,940 kills during removals. Billing from such a line, and again at the next removal, bills twice. README.md says to check that the counter has gone, but a name that has had an increment since has a counter either way.
- **A log that loses its end after a crash is accepted.** With it cut in half after a SIGKILL, a total of 60 came back as 32, with one line in the log about incomplete bytes. After a clean stop, the same cut is refused.
- **Clients share one space of ids.** A second client's `add 1 v 1` is acknowledged as a `duplicate`, and isn't counted.
- **Clients don't sign in.** Anyone who can reach the port can make names until every new one is `full`. With `--data` they stay, and no command lists them for an operator to remove.
- **Pins can take all the room for splits.** After 1,569 pins in 40 MB, a counter at three times the split rate stayed whole, and nothing was logged about it.

### What else was tried, and held
- Amounts at and past the limit, odd text, and datagrams of 0, 2,048, 2,049 and 60,000 bytes. The longest names in the removal's log line, with quotes and backslashes. Pins out of range, and a `remove` line that's cut short. Id windows from 1 µs to 114 years.
- Twelve clients that resend, with pins, unpins and removals, through 25 kills: what was billed and what was left added up to what was sent. In 4,785 more kills, no acknowledged removal came back.
- A million counters, the quota, a restart with them, and a split and a merge by rate among them.
- A server full of the longest pins, with 60 operators who ask for reports and never read them.
- Each file of the folder removed, emptied, cut or with a bit flipped, after a stop and after a kill. Apart from the gap above, each start was refused or had the right total.
- A second server on the same ports, or on the same folder through a link, is refused. A folder that's removed or replaced while in use makes the server exit with 1. When it was moved aside and a copy put in its place, one more increment was acknowledged first, which the copy lacks.

## 2027-01-07, second review, at 0b736fb

Four more bugs were seen, all in the built program. None gave a wrong total or lost an acknowledged increment. The code is the same as in the review above, whose bugs and gaps weren't tried again.

### Bugs, worst first

**1. After a few floods of ids, a server with hardly any counters refuses every new name until it's restarted.**
- Input: `STET_MEMORY=40MB` and `--id-window 10s`, with one client and ids of 36 bytes. Flood it with increments until they're `full`: 49 of every 50 go to one name, and the other makes a new name of the same length. Wait 13 s, so that every id expires. Do that with names of 1,000, 700, 500, 400, 200 and 100 bytes in turn. Leave it idle for a minute, and then offer new names of 300 bytes. Nothing is removed, split or pinned.
- Right: about 35,000 are accepted, as a new server takes 36,844, and the floods' counters should take about 1 MB by README.md's figures. NOTES.md says that the room a flood of ids took "is given back for any use", and README.md that ids "give their memory back".
- Seen: none was accepted in three runs of four, and 2,789 in the other. Those three had 1,205 to 1,285 counters, and `add q short 1` was `full` too in the two that tried it. Increments to the counters that it had still worked. With `--data`, two runs accepted 0 and 51, and a run that was restarted after the floods accepted 29,370.
- It doesn't need long names or a small limit. With floods of 100, 80, 60, 45, 30 and 20 bytes, 30,227 names of 40 bytes then fitted, against 82,413. At 200 MB, the first input left room for 35,346 names, against 223,617. A single flood, with one new name of 200 bytes in every 20 increments, cost a quarter of the room. Floods that made no new names as they went cost nothing.

**2. On a machine with many cores, a new server with a small memory limit never counts anything.**
- Input: an empty folder, `--data`, `STET_MEMORY=16MB` and `STET_CORES=32`, which stands for a small container on a large machine. Send `add 1 a 1`.
- Right: `ok 1 counted`. README.md says that 16 MB is enough, and NOTES.md that a start with `--data` "uses fewer cores, and logs that, if all of them would take the room for increments".
- Seen: it logs "there's only memory for 29 of 32 cores" and starts. Then every increment and pin is `full`, with no counters and no ids, and still is a minute later. The same happens at 16 MB with 24 or 64 cores, and at 24 MB with 64. With 24 cores, the log says nothing about cores. 16 MB with 16 cores works.

**3. With long pins and a small memory limit, `report` gets no answer while ids fill the memory.**
- Input: `STET_MEMORY=16MB` and `--id-window 1h`. Add to a name of 20 bytes. Pin names of 1,024 bytes at 4 shards until one is refused, which makes 92. Add to the first name with new ids until that's `full`, and then send `report`.
- Right: the report. Rule 7 in NOTES.md says that pins "always leave memory for increments and for operators' commands".
- Seen: the connection is reset with no reply, on each of five tries in three runs of three. The log has "task stopped: Memory". It happened at 20 MB too, and once in five tries at 24 MB. With `--data` at 16 MB and ids for a name of 200 bytes, 30 pins were enough, in one run. It wasn't seen at 32 MB or more, or with pins of 200 bytes or less. `remove` and `unpin` still worked.

**4. If the log's spare file is replaced while the server runs, the folder grows without limit.**
- Input: `--data` on a new folder, and `--id-window 1s`. While it runs, copy `counters.1`, which is 64 bytes, and rename the copy over it, as a tool that syncs files does. Send increments to one name for 40 s.
- Right: a folder of about 23 MB, as without the replacement, or an exit with 1, as when the other file is replaced. README.md says to allow "about four times the size of the counters and the ids within their window".
- Seen: 527 MB after 7.8 million increments, and still growing. No rewrite of the log worked, and it did log failures. In a shorter run, a restart had the right total.

### Known gaps that could hurt, for the owner to decide
README.md or NOTES.md names each of these, and each was tried.
- **A pause of over 30 s stops a busy server.** With `--data`, SIGSTOP for 35 s under load and then SIGCONT made it exit with 1 and "the disk isn't answering", in two runs of two, though the disk was fine. Freezing it for a long snapshot could do that. An idle server, and a pause of 20 s, went on.
- **A missing spare file is only noticed at the next start.** With the 64-byte `counters.1` deleted, the server acknowledged 700 more increments over 70 s, logged nothing, and stopped with 0. The restart said that "the saved data is missing", which could send an operator back to an older backup. All of it was there: with an empty file of that name, it started with the right total.

### What else was tried, and held
- Floods of the longest and shortest ids and names, from 16 to 200 MB and on 4 to 64 cores, each through three kills. The same settings always restarted, and the totals were what was acknowledged. So did a full folder's old limit after a start with a higher one, even a start that was refused.
- Servers full of names and pins, whose cores, up to 64, only became busy afterwards, and 3,000 strangers at the control port. Increments at a modest rate were all counted.
- Sixteen clients that raced to the 64-bit limit, with pins and unpins of 1 to 64 shards, 20 times. No read went down, and each total ended exactly at the limit.
- Forty copies of a paused, busy server's folder, half of them opened after a start that SIGTERM cut short. Each had at least the total that was read before the pause.
- After a kill, a block of the log zeroed or dropped, and its files swapped or doubled. Each start was refused or had the right total. When the file in use was deleted, replaced or cut, the server exited with 1, though after a cut it acknowledged one more increment first.
- 5,000 removals sent at once, with a half-close, a bad line or a blank line among them: the replies, the log and the counters agreed. Removals all worked during a flood at 16 MB. Long runs of removals or reports, among a million counters, didn't hold up a split.
- Names of 1,024 bytes of invisible, combining and other odd characters in the removal's log line. Options at their extremes. `--data` as `.`, `../up`, or with a space or a final slash. A second server on the same UDP port, with its own control port, is refused.
- The ticket's case 6 at 24 MB, after test/removal.stet failed it once in the gate. At 4,000 names a second, as many were accepted as were removed, in eight runs of eight. A client that stalled for 3 s and then caught up at over 8,000 a second was refused at 84 to 86%, and had nearly all the rest accepted once its ids had expired. The test did that too, and now keeps to its rate.
