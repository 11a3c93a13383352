# Notes

## Open questions
- **Who may speak for a sender?** The spec has no keys, so any datagram is believed. One forged or
  corrupted number far ahead makes a sender's real numbers too old for good. Until that's settled,
  run the service only on a network that you trust.
- **What if a sensor starts counting again?** A number is accepted at most once, so a sender is
  never forgotten and numbers don't wrap. A sensor that loses its counter needs a new id.
- **Where is a reading passed on to?** The spec doesn't say. It goes into a folder of files, since
  that can be done exactly once through a crash, whatever reads them.
- **Must rule 1 outlast a disk that damages what it has synced?** Damaged data normally stops the
  start. But after a crash, damage in the last sync's records, or a log that has lost its end, looks
  like a write that the crash tore. Those records are dropped and the log says so, and their numbers
  can be accepted again. Telling the two apart would take a second sync before each reply.

## Rules that must always hold
1. A sender's number is accepted at most once, even across crashes and restarts.
2. A number that's 1024 or more below its sender's highest is rejected.
3. A new number is never taken for a replay, however late it is within the window, and whatever
   other senders do.
4. Jumping ahead by n leaves the same window as n steps of one.
5. A sender is told that a number arrived only once its acceptance is on disk.
6. Every accepted reading is passed on exactly once, and nothing else is.

## Other rules
- A sender's first number may be any, including 0, and the 1023 below it may still arrive.
- A replay is known by its sender's id and number alone. Its payload and address don't matter.
- A reading that's turned away spends nothing, so its number can be accepted later.
- Short memory only keeps new senders out. Known senders' readings may still fill the 32 MiB.
- A start that's stopped by damage leaves the log as it is.
- Lowering `--max-senders` forgets nobody. It only keeps new senders out.
- A batch never replaces a file in the outbox. Readings wait until that file is removed, and the
  log says so.
- A shutdown waits up to 5 s for the disk, so as to answer the readings that it has taken in.
- If readings can't be passed on at a shutdown, it still exits with 0, and the next start does it.
- While readings are being turned away, the log says why at most once a minute.
