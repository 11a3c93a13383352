# Notes

## Open questions
- **Who may speak for a sender?** The spec has no keys, so any datagram is believed. One forged or
  corrupted number far ahead makes a sender's real numbers too old for good, and a few seconds of
  made-up ids use up the room for senders for good. Until that's settled, run the service only on a
  network that you trust.
- **What if a sensor starts counting again?** A number is accepted at most once, so a sender is
  never forgotten and numbers don't wrap. A sensor that loses its counter needs a new id.
- **Where is a reading passed on to?** The spec doesn't say. It goes into a folder of files, since
  that can be done exactly once through a crash, whatever reads them.
- **Must rules 1 and 6 outlast a disk that damages what it has synced?** Damaged data normally stops
  the start. But after a crash, damage in the last sync's records, or a log that has lost its end,
  looks like a write that the crash tore, and those records are dropped. Their numbers can then be
  accepted again, and their readings may be lost or passed on twice. That's logged, unless the log
  ends just between two records. Catching it would take a second record of the log's length, synced
  before each reply.
- **Will the data ever be on NFS?** It's taken to be on a local disk. Where a rename that replaces
  nothing takes two steps, a kill between them passes that batch on twice. A plain rename would be
  one step, but could replace a file that hasn't been read.
- **Must it run in less memory than README.md asks for?** Short memory only keeps new senders out,
  so known ones can still take it to about 145 MB, and a restart with those readings waiting needs
  as much. A smaller container would kill it at each start. The alternative is a smaller backlog
  and smaller batches, which would turn readings away sooner.
- **Should each sender have a share of the backlog?** All of them share the 32 MiB, which is emptied
  once a second. So one that sends more than that gets the others turned away too. A share would
  stop that, but would also limit a sensor that's catching up.

## Rules that must always hold
1. A sender's number is accepted at most once, even across crashes and restarts.
2. A number that's 1024 or more below its sender's highest is rejected.
3. A new number is never taken for a replay, however late it is within the window, and whatever
   other senders do.
4. Jumping ahead by n leaves the same window as n steps of one.
5. A sender is told that a number arrived only once its acceptance is on disk.
6. Every accepted reading is passed on exactly once, and nothing else is.

## Other rules
- A sender's first number may be any, including 0, and the 1023 below it may still arrive.
- A replay is known by its sender's id and number alone. Its payload and address don't matter.
- A reading that's turned away spends nothing, so its number can be accepted later.
- A waiting reading counts toward the 32 MiB as its payload and 64 bytes more.
- A start that's stopped by damage leaves the log as it is.
- Lowering `--max-senders` forgets nobody. It only keeps new senders out.
- A batch never replaces a file in the outbox. Readings wait until that file is removed, and the
  log says so.
- The outbox's folder is only created at a start. If it's removed, readings wait until it's back.
- A shutdown waits up to 5 s for the disk, so as to answer the readings that it has taken in.
- If readings can't be passed on at a shutdown, it still exits with 0, and the next start does it.
- While readings are being turned away, the log says why at most once a minute.
