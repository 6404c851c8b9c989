# Reviews

## 2027-01-07, at 05f891c

Four bugs were seen, all in the built program. No total was ever wrong, and no acknowledged increment was lost from a folder that was left alone.

### Bugs, worst first

**1. A counter can be removed for good, with its total in neither a reply nor the log.**
- Input: `--data`, with standard error going to a file. Make 1,600 counters. Have 16 operators each send 100 `remove` lines at once, while a client sends increments to another name. SIGKILL the server 5 to 40 ms later, restart it, and read every name.
- Right: every counter that has gone has a `remove` line in the log. README.md says of a lost reply that "the log has it", and that the line "is written before the removal is saved". NOTES.md says so too. That total is what's billed, and it can't be asked for again.
- Seen: in 20 of 4,785 kills, one counter read 0, with no reply and no log line. It was likelier on a busy machine: 19 of 2,940, with five servers on four cores.
- It happens every time if standard error is a pipe whose reader has stalled. Of 3,000 removals that were saved before a SIGKILL, the log had 1,226. With no kill, and a reader that came back after 30,000 removals, it had 17,047 and a line that counted the rest. Those removals did get their replies. Holding and dropping lines is the server library's way, but README.md offers the log for billing with no such warning.

**2. After a restart, new names can't have the room of removed counters.**
- Input: `STET_MEMORY=40MB`, `--data` and `--id-window 10s`. Make names of 20 bytes until no more are accepted, even after their ids have expired, which is about 72,000. From then on, send 1,000 increments a second to one counter. Remove the first twentieth of the names. Send that counter 150,000 more increments at 3,000 a second, so that the log is rewritten, and wait 12 s. Stop the server, and start it with the same settings. Offer as many new names of 20 bytes as were removed, at 2,000 a second, and offer the refused ones twice more, 2.5 s apart.
- Right: about as many are accepted as without the restart. README.md says that a removed counter's memory "can go to a new name of the same length or shorter", and NOTES.md that new names may take that room past half of the memory. Neither says that a restart ends that. It's the ticket's own case: an operator clears old days to make room for new ones.
- Seen: every one was `full`, in three runs of three (0 of 3,553, 3,586 and 3,616). Without the restart, 3,351 of 3,570 and 3,271 of 3,566 were accepted. A server with no steady traffic, 100 pins and a tenth of its names removed took 3,892 of 7,132 after a restart, and all 7,122 without one.

**3. A start that's refused acknowledges increments first.**
- Input: another program listens on the `--control` port. Start the server while a client is sending `add` requests to its `--listen` port.
- Right: no reply. Rule 11 in NOTES.md says "A start that's refused answers no request".
- Seen: it answers `ok ID counted` for a moment, and then exits with 1 and "the address is already in use". Without `--data`, all of 40 starts did, for 856 increments, which the clients won't resend and no server has. With `--data`, 1 of 40 did.

**4. With four fifths of the counters gone, much of their memory is still not free for other uses.**
- Input: `STET_MEMORY=40MB`, `--data` and `--id-window 1s`. Fill the server with names of 200 bytes, which is about 36,500. Remove all but every fifth, and wait five seconds. Fill it again with names of 300 bytes.
- Right: about 25,800 are accepted, as they are if the server is restarted before the second fill. README.md says "Once three quarters of the counters have gone, their memory is free for any use", and NOTES.md agrees.
- Seen: 17,866 and 18,352, in two runs.

### Known gaps that could hurt, for the owner to decide
README.md or NOTES.md names each of these, and each was tried.
- **The log can show a removal that didn't last.** It did after 2,093 of 2,940 kills during removals. Billing from such a line, and again at the next removal, bills twice. README.md says to check that the counter has gone, but a name that has had an increment since has a counter either way.
- **A log that loses its end after a crash is accepted.** With it cut in half after a SIGKILL, a total of 60 came back as 32, with one line in the log about incomplete bytes. After a clean stop, the same cut is refused.
- **Clients share one space of ids.** A second client's `add 1 v 1` is acknowledged as a `duplicate`, and isn't counted.
- **Clients don't sign in.** Anyone who can reach the port can make names until every new one is `full`. With `--data` they stay, and no command lists them for an operator to remove.
- **Pins can take all the room for splits.** After 1,569 pins in 40 MB, a counter at three times the split rate stayed whole, and nothing was logged about it.

### What else was tried, and held
- Amounts at and past the limit, odd text, and datagrams of 0, 2,048, 2,049 and 60,000 bytes. The longest names in the removal's log line, with quotes and backslashes. Pins out of range, and a `remove` line that's cut short. Id windows from 1 µs to 114 years.
- Twelve clients that resend, with pins, unpins and removals, through 25 kills: what was billed and what was left added up to what was sent. In 4,785 more kills, no acknowledged removal came back.
- A million counters, the quota, a restart with them, and a split and a merge by rate among them.
- A server full of the longest pins, with 60 operators who ask for reports and never read them.
- Each file of the folder removed, emptied, cut or with a bit flipped, after a stop and after a kill. Apart from the gap above, each start was refused or had the right total.
- A second server on the same ports, or on the same folder through a link, is refused. A folder that's removed or replaced while in use makes the server exit with 1. When it was moved aside and a copy put in its place, one more increment was acknowledged first, which the copy lacks.
