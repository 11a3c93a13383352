# Notes

## Open questions
None.

## Rules that must always hold
1. A sender's number is accepted at most once, signed or not and under whichever key, even across
   crashes and restarts.
2. A number that's 1024 or more below its sender's highest is rejected.
3. A new number is never taken for a replay, however late it is within the window, and whatever
   other senders do.
4. Jumping ahead by n leaves the same window as n steps of one.
5. A sender is told that a number arrived only once its acceptance is on disk.
6. Every accepted reading is passed on exactly once and in order, to the outbox folder, and nothing
   else is. That holds whenever the folder is removed or replaced, even across crashes.
7. Batch n appears as n in twelve digits, padded with zeros, and `.txt`, up to 999,999,999,999. So
   no name is used twice, and the order of names is the order of acceptance.
8. A start that's stopped by damage leaves the log as it is.
9. While a sender has a key, and for good once it has had a signed reading accepted, only a genuine
   reading can spend its numbers or be passed on as its own, through any crash or restart.
10. A refused reading gets no reply, even as a replay, and changes nothing.
11. A reply is never longer than its reading, and isn't a reading itself.
12. No key ever appears in a message or in the data folder.
13. The highest that a reply gives is exactly the highest number that its own sender had had
    accepted when that copy was judged, even across crashes and restarts.
14. `--tell-highest` changes no verdict, and nothing in the outbox.
15. A server that starts has every key that it was given in force.
16. Losing both log files never makes a folder new once the server has listened with it, unless
    `started` and `log.end` are lost too.
17. No crash or power failure, even in the first start, makes a sound folder count as damaged.

Rules 1, 6, 9 and 13, and the names that follow from them, needn't outlast a disk that damages or
loses what it has synced. README.md's limits say which damage goes unnoticed.

## Other rules
- A sender's first number may be any, including 0, and the 1023 below it may still arrive.
- A replay is known by its sender's id and number alone. Its payload and address don't matter.
- An unsigned reading that was accepted before its sender got a key is still passed on.
- A reading that's turned away spends nothing, so its number can be accepted later.
- A waiting reading counts toward the 32 MiB as its payload and 64 bytes more.
- Once a backlog has been passed on, there's about as much room for senders as without it.
- Every start that damage stops gives the same message. It names the folder, asks that it be kept
  unchanged, warns against an older copy or an empty folder, and points to README.md. It never
  advises restoring a backup.
- A record that has a sound checksum but can't be replayed counts as damage, and so does a folder in
  place of `log.0` or `log.1`.
- If a folder has no file `started` yet and its disk is full or failing, the start exits with 1.
- Lowering `--max-senders` forgets nobody. It only keeps out new senders that have no key.
- A batch never replaces a file in the outbox. Readings wait until that file is removed, and the
  log says so.
- A batch's file is made in the data folder, so it doesn't inherit the outbox's group or ACL.
- A shutdown waits up to 5 s for the disk, so as to answer the readings that it has taken in.
- If readings can't be passed on at a shutdown, it still exits with 0, and the next start does it.
- While readings are being turned away, the log says why at most once a minute.
- Refusals have their own line a minute, which never holds that warning back. If several reasons
  apply, it gives the first in README.md's list of them. A datagram that's ignored isn't a refusal.
- In the key file, an id may have leading zeros but no sign, a comment may be indented but can't
  follow a key, and a byte-order mark at the start is skipped. A file with no keys is allowed.
