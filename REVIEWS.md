# Reviews

## 2027-01-07, at dc55dc3
Two bugs were found. Neither is in the verdicts, the signatures or the highest numbers.

### Bugs
**1. Removing or replacing the outbox's folder can lose acknowledged readings, with no warning.**
- Input: start on a new data folder, and create an empty `data/outbox/000000000001.txt`. Send sender
  7's number 1, wait 1.5 s, and send its number 2. Both get `ACK1`, and the log says that the file
  is in the way. Clear it with `rm -r data/outbox; sleep 2; mkdir data/outbox`.
- Right answer: both readings are passed on. NOTES.md says that readings wait while a file is in the
  way, that they wait until the folder is back if it's removed, and that every accepted reading is
  passed on (rule 6). README.md says to leave hidden files alone, but NOTES.md allows removing the
  folder, and `ls` shows no reading in it.
- What it did: it logged "readings are being passed on again", and wrote just `000000000002.txt`,
  with number 2. Number 1 was never passed on, and a resend of it gets `DUP1`. A whole batch is lost.
- `mv data/outbox old; mkdir data/outbox` does the same, and leaves the batch hidden in `old`. That's
  a natural step after a start that has lost its log, when the old names are in the way.
- It needs no file in the way. Kill the server just before a batch appears (strace held up the
  rename), remove the outbox, which looks empty, and restart. The batch is lost, and nothing is logged.

**2. README.md's way to go on from a log that was cut short doesn't always work.**
- Input: send one reading from each of 2,000 senders, and then 80 of 60,000 bytes from one of them,
  so that a checkpoint is made. Stop the server, cut the larger log file to 50,000 bytes, remove
  `log.end`, and start.
- Right answer: it starts, and forgets all that came after the cut. The table under "If the data is
  damaged" offers that with no exception.
- What it did: it exited with 4 again, and pointed back to README.md. So did a million senders' log
  that was cut in half, though the same log started when only its last thousandth was cut. Refusing
  may be the safer choice, but the operator isn't told that this way can be closed.

### For the owner to decide
Each of these was seen. README.md or NOTES.md names the first six.
- With `--tell-highest`, a payload under 8 bytes, such as `21.5C`, gets no highest, though the ticket
  has no such exception. A rebooted sensor that doesn't pad it goes on losing readings.
- A rebooted sensor can get a reading passed on twice. After its 600, its new 0 got `ACK1`, as no 0
  had arrived before. If that reply is lost, the resend gets `DUP1` with 600, and 601 is accepted too.
- One forged unsigned number, 18446744073709551615, ends a sender that has no key, and made-up ids
  use up `--max-senders` for good.
- A log that's cut short after a kill is believed: 18 of 20 acknowledged numbers were accepted again.
  With both log files removed it starts afresh, even when `log.end` shows that there was a log.
- One sender's 516 readings of 65,000 bytes fill the backlog, and other senders then go unanswered.
- That backlog took a server that was given 16 MB to 137 MB.
- A signed reply doesn't depend on the payload. So a recorded `ACK2` for number 0 looks genuine to a
  sensor that has since lost its counter, which then drops its new reading 0.
- A key file whose lines end in CR alone, and which begins with a comment, loads with no keys and no
  warning. Senders in it that have never signed stay open to unsigned readings.
- An outbox that's a link to somewhere outside the data folder stops the start with 1.

### What was tried, and held
- The window's edges, numbers and ids of 0 and 2^64 - 1, payloads of 0, 7 and 8 bytes, the largest
  datagrams over IPv4 and IPv6, a reading as a payload, 61 datagrams in one send, and source port 0.
- 16 odd key files, keys through a link and a pipe, odd names and links for the data folder, and a
  second server on the same port or data.
- About 240 starts under load, each ended by a kill or a shutdown, with a reader taking the files.
  Some had failing or slow disk calls, or a limit on file size. Of 3.5 million readings that were
  acknowledged, signed and not, none was accepted twice, lost or passed on twice. No highest went back.
- The data folder moved, copied and replaced while in use, and each log file cut or removed.
- A million senders through a kill, ids chosen to collide, a full backlog through a kill, restarts
  in short memory, and a shutdown during a flood of junk or forged readings.

## 2027-01-07, at b57c2e3
This looked where the review above didn't, and found one small bug, which loses no data. The code
hasn't changed since that review, so its two bugs are still open.

### Bugs
**3. In short memory, a backlog that's long gone still keeps new senders out.**
- Input: start on a new data folder with `STET_MEMORY=32M`, and send sender 7's number 0. Once it's
  passed on, move `data/outbox` away, send 7's numbers 1 to 505,000 with the payload `21`, and move
  it back. All get `ACK1`, and all are passed on. Then send sender 8's number 1.
- Right answer: `ACK1`. The server has one sender and nothing waiting, and without that backlog it
  had room for about 105,000. README.md says that a full backlog takes more memory only "briefly".
- What it did: it gave no reply, and logged "there's no memory for another sender". It held 23 MB,
  against 3.5 MB when new, and still did so three minutes and a checkpoint later. Two restarts
  straight after the backlog didn't help. A restart after the checkpoint did.
- With more memory, some of the room is lost. After a backlog of 400,000 readings of 11 bytes, 64 MB
  took about 133,000 senders in place of 266,000, and 256 MB took 945,000 in place of a million.
  All of these limits are below the 345 MB that README.md asks for in all.

### For the owner to decide
Each of these was seen. README.md names only the last.
- **A rebooted sensor that follows README.md can still lose a reading,** if one from before the
  reboot turns up late. Told 600, it resends as 601. But its old 601 has just arrived, so it gets a
  genuine `DUP2`, which README.md says means that the reading did arrive. Only the old one is passed on.
- **`--keys a --keys b` ignores `a`, with no warning.** A sender in `a` that had never signed had a
  forged, unsigned 18446744073709551615 accepted, and then got `OLD2` once its key was loaded.
- **A full backlog needs about 100 MB of disk to drain,** and README.md gives no figure for the disk.
  With 64 or 90 MB in all, one sender's burst of 60,000-byte readings stopped the service, even with
  the outbox empty and after a restart. The log said why, and with more room nothing was lost.
- The server creates the data folder with mode 0700, so the outbox's reader has to be the same user.
  The outbox has 0755 and its files 0644, so opening up the data folder shows them to every user.
- When each sync took 20 s, a shutdown took 80 s, though NOTES.md's "up to 5 s for the disk" reads
  like a bound on it. It exited with 0, and lost nothing.
- After a kill, one changed bit in the last sync's record gets its acknowledged number accepted
  again. That's logged.

### What was tried, and held
- 1,063 power failures, made by rebuilding the data folder from the built server's traced calls,
  with unsynced sectors and renames lost, across checkpoints, kills and shutdowns. Each one started,
  and no acknowledged reading was accepted again, lost or passed on twice. With the log's syncs
  ignored, the same check failed, as it should.
- 10,820 starts on a log with a byte changed, or with a part cut off or zeroed. Only the damage that
  README.md names went unnoticed, and each start that exited with 4 left the files as they were.
- A disk that filled while the reader was away, with and without a kill (its limit was emulated).
  Kills while a draft was being saved, which left no stray file.
- Payloads of newlines, zeros, every byte and the log's own contents, through kills.
- 64,000 datagrams from three peers, merged by the system across the edges of bursts, with empty
  ones between. Batches kept coming during five kinds of flood.
- Nine errors each on sending and receiving, closed or full standard streams, and SIGHUP.
- 1,500 altered key files against README.md's rules, 24 odd command lines, and a folder, pipe, link
  or junk in place of each of the server's files.
- Senders added up to 14 limits on memory, from 16 to 350 MB, each followed by a kill and a restart.
- Seven minutes with 600,000 files in the outbox, through timed checkpoints and then a kill.
