# Telemetry Replay Guard
Takes in sensors' readings over UDP, acknowledges each new one once it's on disk, passes it on, and
drops replays. It keeps a sliding window of 1024 numbers for each sender, which outlasts any crash.

## Running it
    stet build
    tmp/main --listen 127.0.0.1:9000 --data data

In another terminal, send sender 7's reading number 1 twice, and look at what was passed on:

    python3 -c '
    import socket, struct
    s = socket.socket(type=socket.SOCK_DGRAM)
    for _ in range(2):
        s.sendto(struct.pack(">4sQQ", b"TLM1", 7, 1) + b"21.5C", ("127.0.0.1", 9000))
        print(s.recv(20)[:4].decode())'     # ACK1, and then DUP1
    sleep 2; cat data/outbox/*.txt          # 7 1 32312e3543

The data folder is created if it's missing. It's the only record of which numbers were accepted, so
don't remove it or go back to an older copy. SIGTERM or Ctrl-C stops the server cleanly. It exits
with 2 for a bad option, 3 if the data is in use, 4 if it's damaged, and 1 for any other failure.

## If the data is damaged
The server exits with 4 and leaves its log as it is. Keep that folder unchanged, and try these on a
copy of it. The `.txt` files in its outbox can still be read.

| You can | What it costs |
|-|-|
| Put back the very bytes that the server last wrote, as by redoing a copy that was cut short. Or if a later release wrote them, start that release. | Nothing. Sensors go unanswered meanwhile, and resend. |
| Go on with what's left of a log that was cut short, by removing `log.end`. | All that came after the cut is forgotten. |
| Start from an older copy. | All that came after the copy is forgotten, and readings that were waiting in it, or in its outbox, may be passed on again. |
| Start from an empty folder. | Everything is forgotten. |

A forgotten number is accepted again if it's resent, so its reading can be passed on twice. A
forgotten reading that hadn't reached the outbox is lost, since its sensor was told that it arrived.
**The outbox's names go back too,** as far as `000000000001.txt` for an empty folder, so a name that
was already read comes again with other readings in it. Before you start, have the outbox's reader
expect that, and drop repeats by their sender and number.

## Limits
- **There's no authentication, so listen only on a network that you trust.** Any well-formed
  datagram is believed: one forged number far ahead makes a sender's real numbers too old for good,
  and a few seconds of made-up ids use up the room for senders for good.
- A sensor that loses its counter needs a new id, since a sender is never forgotten and numbers
  don't wrap.
- The data has to be on a local disk, and never on NFS, where a kill during a rename can pass a
  batch on twice.
- The disk has to keep what it has synced. Damage normally stops the start, but some goes unnoticed,
  and then numbers can be accepted again, and readings lost or passed on twice:
  - After a crash, damage in the last sync's records, or a log that has lost its end, looks like a
    write that the crash tore. Those records are dropped, which is logged unless the log ends just
    between two records.
  - If both `log.0` and `log.1` are missing or empty, the server logs that and starts afresh.
- It needs all the memory that's given below. Short memory only keeps new senders out, so known ones
  can still take it to about 145 MB, and a restart with their readings waiting needs as much.
- All senders share one backlog of 32 MiB, which is emptied once a second. So one that sends more
  than that gets the others turned away too.

## The protocol
A reading is one datagram: the letters `TLM1`, the sender's id, the sequence number, and a payload
of any size that fits. The id and the number are unsigned, big-endian and 8 bytes each. Any other
datagram is ignored. A reply is the reading's first 20 bytes, with another tag:

| Tag | What it means |
|-|-|
| `ACK1` | The reading was accepted, and is on disk. |
| `DUP1` | That number was accepted earlier, and is on disk. This copy was dropped. |
| `OLD1` | The number is 1024 or more below the sender's highest. This copy was dropped, and the server no longer knows whether an earlier one arrived. |

A sender should resend until it gets one of those. A new reading gets no reply while the disk is
failing, while 32 MiB of readings are waiting to be passed on, or if it's from a new sender and
there's no room for one. There's room for a million, at about 200 bytes each, unless memory is short
or `--max-senders` says otherwise. Passing on a full 32 MiB briefly takes about 145 MB more. While
the disk is failing, a replay may get no reply either.

## The outbox
Each second, new readings are passed on as a file, which is named by its batch's number in twelve
digits, starting with `data/outbox/000000000001.txt`. It has a line for each, in the order that they
were accepted: the sender, the number, and the payload in hex. A file appears whole, and only once.
Read the `.txt` files in order of name and remove them, since the server never does, and leave
hidden files alone. Sync the folder after a removal, if that has to outlast a power failure.

## What's proved
**Windows**
- Shifting a window by n gives the same bits as n shifts of one, for every n.
- A number is too old exactly when it's 1024 or more below one that its sender has had accepted.
  Otherwise it's a duplicate exactly when it was accepted before, and new if it wasn't.
- Accepting a number rules out only itself and those 1024 or more below it, for that sender alone.
  Nothing makes it new again, and a replay changes nothing.

**Crashes**
- Each change writes the one record that it applies, and a start applies each record that it reads
  back. A checkpoint gives the same verdicts and waiting readings as the records that it replaces.
- So a restart never accepts a number whose acceptance was synced, and has the same readings waiting
  as its records left. None of those records is refused, wherever the crash cut the log short.

**Replies**
- No reply is sent until the log says that all of it is synced. Then each verdict is sent once, with
  its own tag, sender and number, to the address that came with the reading.
- Datagrams are parsed and replies are laid out as described above.
- A new reading is turned away exactly when the log refuses it, or one of the limits above is
  reached. Those never keep a replay from its verdict, though its reply waits for the sync too.
- The datagrams that are answered together have under 2 MiB of payloads, apart from the last.

**The outbox**
- Each accepted reading joins the queue for the outbox once, with its payload.
- Readings leave the queue only once a draft is saved with just their lines, in the order that they
  were accepted. It's renamed into view only after the log has synced a note of it, and before the
  next draft is begun. It isn't saved again once that note is written.
- Each batch's number is one more than the last in the log, and its draft is only ever renamed to
  that number, padded with zeros to twelve digits, and `.txt`. Up to 999,999,999,999, those names
  all differ, and sort in the order of their numbers.

## Where the proofs stop
The proofs about crashes (src/recovery.stet) take it as given that a start reads back the last
checkpoint, and then the records that followed it, in order and at least up to the last sync. That's
the job of the log's library and the disk, and the limits above have the cases known to break it.
The claims about a window and a change hold for calls that return. If one panics, the server stops.

## What's only tested
- That the log does give back what it was given, that main puts these parts together, and so that
  the running server keeps "at most once". The real server is simulated with a kill, a power failure
  or a failing disk at each of its steps, while windows slide. It's also compared with a plain list
  through restarts and checkpoints, and is killed under load.
- That the steps of a batch add up to each reading being passed on exactly once and in order,
  through crashes, in those same tests.
- That batches keep coming, and that the running server's names go on through a restart.
- That each datagram is taken from the socket whole, once, and along with its own address.
- That checkpoints are made, that saved records keep their meaning, and that a million senders fit.
- That a shutdown acknowledges the readings that it has accepted.
- That a shortage of memory is noticed. The built server is run in 16 MB until it turns new
  senders away. The figures for memory above were only measured by hand.
- That damage stops a start with 4 and the warning, and leaves the log as it is. The log's files are
  changed, cut, replaced and removed at random, after generated histories.
- A restart with a lower `--max-senders`, the exit codes 2 and 3, and what's logged.

## What's checked at run time
Each record's checksum is checked at a start, along with whether it can follow those before it. A
batch is checked to be no larger than the queue before its note is written.
