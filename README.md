# Telemetry Replay Guard
This server takes in readings that field sensors send over UDP. Their radio link is flaky, so some
readings arrive twice and others arrive late. The server acknowledges each new reading once it's on
disk, passes it on in a folder called the outbox, and drops the replays. It tells them apart by a
sliding window of 1024 sequence numbers for each sender, which outlasts any crash.

## Running it
    stet build
    tmp/main --listen 127.0.0.1:9000 --data data

In another terminal, send sender 7's reading number 1 twice, and look at what was passed on:

    python3 -c '
    import socket, struct
    s = socket.socket(type=socket.SOCK_DGRAM)
    for _ in range(2):
        s.sendto(struct.pack(">4sQQ", b"TLM1", 7, 1) + b"21.5C", ("127.0.0.1", 9000))
        print(s.recv(20)[:4].decode())'     # ACK1, and then DUP1
    sleep 2; cat data/outbox/*.txt          # 7 1 32312e3543

| Option | What it does |
|-|-|
| `--listen HOST:PORT` | Sensors send their readings to this address. |
| `--data FOLDER` | This folder holds the log and the outbox, and is made if it's missing. It's the only record of which numbers were accepted, so don't remove it or go back to an older copy. |
| `--max-senders N` | With this many senders, a new one needs a key. The default is a million. |
| `--keys FILE` | The senders in this file have to sign their readings. |
| `--signed-only` | Every sender has to sign. This needs `--keys`. |
| `--tell-highest` | A reply to a dropped reading gives its sender's highest number. Older sensors can't read those replies, so only give this once all of yours can. |

Options hold for one start, and none may be given a value twice. The server exits with 2 for a bad
option or key file, 3 if the data is in use, 4 if it's damaged, and 1 for any other failure. SIGTERM
or Ctrl-C stops it cleanly. It gives the readings that it has taken in 5 s to reach the disk, but
then has more to sync, so on a slow disk it can take much longer. With syncs of 20 s, it took 80 s.

**Without `--signed-only`, listen only on a network that you trust.** For a sender that doesn't
sign, one forged number far ahead makes its real numbers too old for good, and a forged `ACK1` makes
it drop a reading. A few seconds of made-up ids use up the room for such senders for good.

## The protocol
A reading is one datagram. It has the letters `TLM1`, the sender's id, the sequence number, and a
payload of any size that fits. Ids and numbers are unsigned, big-endian and 8 bytes each. A signed
reading begins with `TLM2` instead, and ends with the 32-byte HMAC-SHA-256 of all that precedes it.
It's genuine if either of its sender's keys gives that signature. Any other datagram is ignored,
including a `TLM2` under 52 bytes. A sender has one window, signed or not and under any key.

A reply is the reading's first 20 bytes with another tag, which ends in 2 if the reading was signed.

| Tag | What it means |
|-|-|
| `ACK1`, `ACK2` | The reading was accepted, and is on disk. |
| `DUP1`, `DUP2` | That number was accepted earlier, and is on disk. This copy was dropped, whatever its payload or address. |
| `OLD1`, `OLD2` | The number is 1024 or more below the sender's highest. This copy was dropped, and the server no longer knows whether an earlier one arrived. |

Two things may follow, in this order. So a reply has 20, 28, 52 or 60 bytes, and its length tells
you which it has.
1. With `--tell-highest`, a `DUP` or `OLD` gives the highest number that its sender had had accepted
   when this copy was judged. A reply is never longer than its reading, so this is left out if the
   copy's payload is under 8 bytes.
2. A reply to a signed reading ends with the HMAC of all that precedes it, under that copy's key.

These readings are **refused**. They get no reply, even as replays, and change nothing. The first is
logged at once, with its sender's id and the reason, and after that at most one a minute is.
- A `TLM2` that isn't genuine, which includes any from a sender with no key.
- A `TLM1` from a sender that has a key.
- A `TLM1` from a sender that has ever had a signed reading accepted.
- Every `TLM1`, under `--signed-only`.

A new reading is **turned away** for now, also with no reply, while the disk is failing, while
32 MiB of readings are waiting to be passed on, or if its sender is new and there's no room for one.
A sender with a key gets in past `--max-senders` and then counts toward it, but short memory keeps
out any new sender. While the disk is failing, a replay may get no reply either.

## Writing a sensor
- Resend each reading under the same number until it gets a reply.
- **Send the oldest readings first.** A live reading that's sent before a long backfill makes most
  of the backfill too old. After number 3600, numbers 0 to 2576 are all lost.
- If it signs, ignore any reply that isn't signed with its key, or isn't for its own id and a number
  that it sent.

**A sensor that loses its counter** starts again from 0, and its new readings are dropped as
replays, since a sender is never forgotten. It needs a new id, or else `--tell-highest`. With that,
it goes on from the highest plus one, and resends the dropped reading under a new number. If its
payload was too short for the highest, it first sends the same number padded to 8 bytes. That copy
is dropped too, so the padding isn't passed on. Some risks remain:
- A sensor that still has its counter mustn't renumber a reading. Its `DUP` means that the reading
  did arrive, so a new number would get it passed on twice. That can also happen just after a
  reboot, if a number that had never arrived is accepted, and the acknowledgment is lost.
- A new reading is lost if one from before the reboot arrives late with the same number. Told 600,
  the sensor sends 601, but its old 601 gets there first. The new one's `DUP` looks like success.
- An unsigned reply can be forged, and a false highest can make a sensor use up all its numbers or
  send a reading twice. Even a signed reply may be a copy, so never move the counter back for one.
- A signed reply doesn't cover the payload. So a recorded `ACK2` looks genuine to a sensor that has
  lost its counter and uses that number again, and it then drops a reading that never arrived.
- Numbers don't wrap, so a sensor whose highest is 18446744073709551615 needs a new id anyway.

## Reading the outbox
Each second, new readings are passed on as a file, which is named by its batch's number in twelve
digits, starting with `data/outbox/000000000001.txt`. It has a line for each reading, in the order
that they were accepted, with the sender, the number, and the payload in hex. A file appears whole,
and only once. Read the `.txt` files in order of name and remove them, since the server never does.
Sync the folder after a removal, if that has to outlast a power failure. The data folder is made
with mode 0700, so **the reader has to run as the same user as the server.**

You may remove or replace the outbox's folder at any time. Readings that haven't appeared yet wait
until it's back, or until a start makes it again, and those that have don't come again. But an
outbox that's a link to somewhere outside the data folder stops the start with 1. Leave the rest of
the data folder alone, including any file such as `1.draft`, which is a batch on its way.

## Signing
Stop the server, make a key for sender 7, and start it with that key:

    (umask 077; python3 -c 'import secrets; print(7, secrets.token_hex(32))' >> keys.txt)
    tmp/main --listen 127.0.0.1:9000 --data data --keys keys.txt

Then send a signed reading, and check the reply's signature:

    python3 -c '
    import hmac, socket, struct
    key = bytes.fromhex(open("keys.txt").read().split()[1])
    def signed(data): return data + hmac.digest(key, data, "sha256")
    s = socket.socket(type=socket.SOCK_DGRAM)
    s.sendto(signed(struct.pack(">4sQQ", b"TLM2", 7, 2) + b"21.5C"), ("127.0.0.1", 9000))
    reply = s.recv(52)
    print(reply[:4].decode(), hmac.compare_digest(reply, signed(reply[:20])))'   # ACK2 True

A line of the key file has a sender's id in decimal, and then one or two keys of 64 hex digits in
either case, separated by spaces or tabs. Space around a line, CRLF, blank lines and lines that
begin with `#` are allowed. Any other line, a CR inside a line (even a comment), a sender that's
listed twice or a file that can't be read stops the start, before the data folder is touched. Give
each sensor its own key, and keep the file private and outside the data folder. It's only read at a
start, so restart after each of these edits:
- **To move a sensor to signing,** add its line. Then have it sign, starting with the readings that
  went unanswered, and keep its counter. Until it has a signed reading accepted, you can undo this
  by removing the line.
- **To change its key,** add the new key beside the old one, have the sensor use it with the same
  counter, and then remove the old one. If the old one has leaked, remove it at once.
- **To shut it out,** remove its line. But that opens its id to unsigned readings if it has never
  had a signed one accepted, so if you aren't sure, replace its keys with one that nobody has.

Signing has limits:
- Anyone on the network can still read, drop, delay or copy a reading. A copy isn't accepted twice,
  but it gets a reply, and another server with the same key would accept it.
- A flood can still fill the network or the CPU. Without `--signed-only`, unsigned readings can also
  fill the backlog or the memory, and then signed ones are turned away too.
- A number that was forged before its sender had a key stays spent, so the sensor may have to
  recover as if it had lost its counter. Unsigned readings that were accepted are still passed on,
  and the outbox doesn't say which were signed.
- Until it's removed, a stolen key can forge readings and replies, and send a number so far ahead
  that the sensor needs a new id. The key file holds the same keys as the sensors do.

## Memory and disk
- A sender takes about 200 bytes of memory for good, and 20 more once it has signed. Its keys take
  about 100 more, whether it has one or two.
- All senders share the backlog of 32 MiB, which is emptied once a second. So one that sends more
  than that gets the others turned away too.
- A full backlog briefly takes about 145 MB more memory, even if memory is short, and so does a
  restart with it waiting. It also needs about 100 MB of disk to drain.
- The data has to be on a local disk that keeps what it has synced. On NFS, a kill during a rename
  can pass a batch on twice.
- The outbox has to be on the data's file system, and not a mount of its own, or readings wait and
  the log says why. That file system has to keep a move between folders whole, as ext4 and XFS do,
  or a power failure just as a batch appears can lose it or pass it on twice.

## If the data is damaged
The server exits with 4 and leaves its log as it is. Keep that folder unchanged, and try these on a
copy of it. The `.txt` files in its outbox can still be read. `log.0` and `log.1` aren't text logs,
but the data itself, so it's damage too if both are missing or empty in a folder that has been used.

| You can | What it costs |
|-|-|
| Put back the very bytes that the server last wrote, as by redoing a copy that was cut short. Or if a later release wrote them, start that release. | It costs nothing. Sensors go unanswered meanwhile, and resend. |
| Go on with what's left of a log that was cut short, by removing `log.end`. This doesn't work if the cut is inside the checkpoint, which is the summary that replaces a log's older records. Then the start still exits with 4. | All that came after the cut is forgotten. |
| Start from an older copy. | All that came after the copy is forgotten, and readings that were waiting in it, or in its outbox, may be passed on again. |
| Start from an empty folder. | Everything is forgotten. |

A forgotten number is accepted again if it's resent, so its reading can be passed on twice, and a
sender's highest can go back. A forgotten reading that hadn't reached the outbox is lost. If all of
a sender's signed readings are forgotten, only its line in the key file keeps unsigned ones out.
**The outbox's names go back too,** so a name that was already read comes again with other readings
in it. Before you start, have its reader expect that, and drop repeats by their sender and number.

Two kinds of damage go unnoticed, and have the same costs:
- After a crash, damage in the last sync's records, or a log that has lost its end, looks like a
  write that the crash tore. Those records are dropped, which is logged unless the log ends just
  between two records.
- A data folder that's missing, empty or has only an `outbox` is taken for a new one, which is
  logged. A used one is known by `log.end`, or by the file `started`, which every start leaves.

## Changing releases
Earlier releases kept a waiting batch as a hidden file in the outbox, so leave that folder in place
until this one has started once. To go back to one, first stop the server with nothing waiting, and
remove `started`, or a batch can be lost then or at the next upgrade. Once a signed reading has been
accepted, a release from before signing takes the data for damaged.

## What's proved
`stet prove` checks these for every input.

**Windows**
- Shifting a window by n gives the same bits as n shifts of one.
- A number is too old exactly when it's 1024 or more below one that its sender has had accepted.
  Otherwise it's a duplicate exactly when it was accepted before, and new if it wasn't.
- Accepting a number rules out only itself and those 1024 or more below it, for that sender alone.
  Nothing makes it new again, and a replay changes nothing.

**Replies and signing**
- Datagrams are parsed, signatures are checked and replies are laid out as "The protocol" says. A
  reply is never longer than its reading, and isn't a reading itself.
- A reading is refused exactly in the four cases that are listed there. So if a sender has a key, or
  has ever had a signed reading accepted, only a genuine reading can use up its numbers or join the
  queue for the outbox under its id.
- Any other reading is turned away exactly when it's new, and the log can't take it or there's no
  room for it or its sender.
- No reply is sent until the log says that everything accepted so far is on disk. Then each reply is
  sent once, to the address that came with its reading.
- A highest is given just when "The protocol" says. It's that sender's highest in the log when the
  copy was judged, and every number above it is then new.
- The datagrams that are answered together have under 2 MiB of payloads, apart from the last.

**Crashes**
- Each change is written to the log as one record, and replaying that record makes the same change.
  A checkpoint gives the same verdicts, highest numbers and waiting readings as the records that it
  replaces.
- After a restart, a number whose acceptance was synced is never accepted again, a sender whose
  signing was synced is still known to sign, and no highest is lower than it was at any sync.
- A restart has just the highest numbers and waiting readings that its records give. Wherever a
  crash cut the log short, the records that are left can all be replayed.
- The server listens only after the step that leaves the file `started`, which isn't made until the
  log has a record on disk.

**The outbox**
- Each accepted reading joins the queue once, with its payload. It leaves only once it's saved in a
  draft in the data folder, which has just the waiting readings' lines, in order.
- The log then notes the draft, and it's never saved again. It's moved into the outbox only once
  that note is on disk. The next draft isn't begun until it has appeared or is gone from the data
  folder, and one that's gone is taken as passed on.
- Each batch's number is one more than the last in the log, and its draft is only ever renamed to
  that number's name. Up to 999,999,999,999, those names all differ, and sort in order.

**The proofs assume** that a restart gets back the last checkpoint and every later record, in order
and at least up to the last sync. They also assume that nobody can make an HMAC without its key. The
HMAC comes from Stet's `sha256`, which is marked as experimental, since no cryptographer has read
it. They don't rule out a panic, which stops the server if a reading is being judged or recorded.

**Some rules are checked as it runs.** A start checks each record's checksum, and that it can follow
those before it. A batch is checked to be no larger than the queue before its note is written.

## What's only tested
`stet test --scripts` runs the real server in simulations, with a kill, a power failure or a failing
disk at each of its steps. It also compares the server with a plain list as keys and options change,
and runs the built program under load. These rest on those tests alone:
- The log gives back what it was given, checkpoints are made, saved records keep their meaning, and
  main puts the proved parts together. So "at most once" is only tested for the server as a whole.
- The steps of a batch add up to each reading being passed on exactly once and in order, even if the
  outbox is removed, moved or blocked. Batches keep coming, their names go on through a restart, and
  an earlier release's draft is taken over.
- The key file is read as described, a start's keys and options are the ones in force, and no key
  reaches a message or the disk. `--tell-highest` changes no verdict, and nothing in the outbox.
- Each datagram is taken from the socket whole, once, and along with its own address.
- A shutdown acknowledges the readings that it has accepted, unless the disk is too slow.
- Damage, including a lost log, stops a start and leaves the log as it is. A failure in a first
  start leaves the folder sound. The exit codes and the logged messages are as described.
- A million senders fit, with two keys each, and a lower `--max-senders` forgets nobody. Short
  memory is noticed, and a backlog gives its memory back.

The figures for memory, disk and a slow shutdown were only measured by hand.
