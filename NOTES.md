# Notes

## Open questions
None.

## Rules that must always hold
Each holds through any crash or restart.

1. **At most once.** A sender's number is accepted at most once, signed or not and under whichever
   key. One that's 1024 or more below its sender's highest is rejected.
2. **No false replays.** A new number is never taken for a replay, however late it is within the
   window, and whatever other senders do. Jumping ahead by n leaves the same window as n steps of
   one.
3. **On disk first.** A sender is told that a number arrived only once its acceptance is on disk.
4. **Passed on once.** Every accepted reading reaches the outbox exactly once and in order, and
   nothing else does, even if that folder is removed or replaced. Batch n appears as n in twelve
   digits, padded with zeros, and `.txt`, up to 999,999,999,999. So no name is used twice, and the
   order of names is the order of acceptance.
5. **Only its own sender.** While a sender has a key, and for good once it has had a signed reading
   accepted, only a genuine reading can spend its numbers or be passed on as its own. A refused
   reading gets no reply, even as a replay, and changes nothing.
6. **Keys.** A server that starts has every key that it was given in force. No key ever appears in a
   message or in the data folder.
7. **Harmless replies.** A reply is never longer than its reading, and isn't a reading itself.
8. **The true highest.** The highest that a reply gives is exactly the highest number that its own
   sender had had accepted when that copy was judged. Telling it changes no verdict, and nothing in
   the outbox.
9. **Damage.** A start that's stopped by damage leaves the log as it is. Losing both log files never
   makes a folder new once the server has listened with it, unless `started` and `log.end` are lost
   too. No crash or power failure, even in the first start, makes a sound folder count as damaged.

Rules 1, 4, 5 and 8 needn't outlast a disk that damages or loses what it has synced. README.md says
which damage goes unnoticed.

## Other rules
- A sender's first number may be any, including 0, and the 1023 below it may still arrive.
- A reading that's turned away spends nothing, so its number can be accepted later.
- A waiting reading counts toward the 32 MiB as its payload and 64 bytes more. Once a backlog has
  been passed on, there's about as much room for senders as without it.
- Lowering `--max-senders` forgets nobody. It only keeps out new senders that have no key.
- While readings are being turned away, the log says why at most once a minute, and the lines about
  refusals never hold that back. If a reading is refused for several reasons, its line gives the
  first in README.md's list. A datagram that's ignored isn't a refusal.
- A batch never replaces a file in the outbox. Readings wait until that file is removed, and the
  log says so.
- A batch's file is made in the data folder, so it doesn't inherit the outbox's group or ACL.
- If readings can't be passed on at a shutdown, it still exits with 0, and the next start does it.
- Every start that damage stops gives the same message. It names the folder, asks that it be kept
  unchanged, warns against an older copy or an empty folder, and points to README.md. It never
  advises restoring a backup.
- A record that has a sound checksum but can't be replayed counts as damage, and so does a folder in
  place of `log.0` or `log.1`.
- If a folder has no file `started` yet and its disk is full or failing, the start exits with 1.
- In the key file, an id may have leading zeros but no sign, a comment may be indented but can't
  follow a key, and a byte-order mark at the start is skipped. A file with no keys is allowed.
- A switch such as `--tell-highest` may be repeated.
