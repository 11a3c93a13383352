# Telemetry Replay Guard
Takes in sensors' readings over UDP, acknowledges each new one once it's on disk, passes it on, and
drops replays. It keeps a sliding window of 1024 numbers for each sender, which outlasts any crash.
Sensors that have a key sign their readings, and the rest go on unsigned.

## Running it
    stet build
    tmp/main --listen 127.0.0.1:9000 --data data

In another terminal, send sender 7's reading number 1 twice, and look at what was passed on:

    python3 -c '
    import socket, struct
    s = socket.socket(type=socket.SOCK_DGRAM)
    for _ in range(2):
        s.sendto(struct.pack(">4sQQ", b"TLM1", 7, 1) + b"21.5C", ("127.0.0.1", 9000))
        print(s.recv(20)[:4].decode())'     # ACK1, and then DUP1
    sleep 2; cat data/outbox/*.txt          # 7 1 32312e3543

The data folder is created if it's missing. It's the only record of which numbers were accepted, so
don't remove it or go back to an older copy. SIGTERM or Ctrl-C stops the server cleanly. It exits
with 2 for a bad option or key file, 3 if the data is in use, 4 if it's damaged, and 1 for any other
failure. Giving an option a value twice is a bad option, so put all the keys in one file.

## Signing
Make a key for sender 7, and start the server with it:

    (umask 077; python3 -c 'import secrets; print(7, secrets.token_hex(32))' >> keys.txt)
    tmp/main --listen 127.0.0.1:9000 --data data --keys keys.txt

Then send a signed reading, and check the reply's signature, as a sensor has to:

    python3 -c '
    import hmac, socket, struct
    key = bytes.fromhex(open("keys.txt").read().split()[1])
    def signed(data): return data + hmac.digest(key, data, "sha256")
    s = socket.socket(type=socket.SOCK_DGRAM)
    s.sendto(signed(struct.pack(">4sQQ", b"TLM2", 7, 2) + b"21.5C"), ("127.0.0.1", 9000))
    reply = s.recv(52)
    print(reply[:4].decode(), hmac.compare_digest(reply, signed(reply[:20])))'   # ACK2 True

The key file is read at each start, so an edit needs a restart. A line has a sender's id in decimal,
and then one or two keys of 64 hex digits in either case, separated by spaces or tabs. Space around
a line, CRLF, blank lines and lines that begin with `#` are allowed. Any other line, a CR inside any
line (even a comment), a sender that's listed twice or a file that can't be read stops the start,
before the data folder is touched. Give each sensor its own key, and keep the file private and
outside the data folder.

Keys take about 100 bytes of memory for each sender that's listed, whether it has one or two, so
100 MB for a million. A sender that has had a signed reading accepted takes about 20 bytes more for
good. Both are on top of its window.

**To move a sensor to signing:**
1. Make its key, add its line, and restart the server. Its unsigned readings now go unanswered.
2. Have the sensor sign, starting with those readings, and go on with the same counter. It has to
   ignore any reply that isn't signed with its key, or isn't for its own id and a number it sent.
3. Its first `ACK2` closes the id to unsigned readings for good. Until one of its signed readings is
   accepted, removing the line undoes the move.

Once every sensor signs, add `--signed-only`, which needs `--keys`.

**To change its key:**
1. Add the new key to its line, beside the old one, and restart.
2. Have the sensor sign with the new key, and go on with the same counter.
3. Remove the old key, and restart. If that key has leaked, do this in step 1.

**To shut it out,** remove its line and restart. But if it has never had a signed reading accepted,
that opens its id to unsigned ones. So if you aren't sure, keep the line, and replace its keys with
a new one that you give to nobody.

**What signing doesn't protect:**
- Secrecy. Anyone on the network can read the ids, numbers and payloads.
- Delivery. Anyone who's in the way can drop or delay a reading, or send a copy from another
  address. A copy isn't accepted twice, but it gets a reply. Another server with the same key would
  accept it.
- Service. A flood can still fill the network or the CPU. Without `--signed-only`, unsigned readings
  can also fill the backlog or the memory, and then signed ones are turned away too.
- The past. A number that was forged before its sender had a key stays spent, so a sensor that gets
  `OLD1` for good still has to go on from its highest, as below, or get a new id. Unsigned readings
  that were accepted are still passed on, and the outbox doesn't say which were signed.
- A stolen key. Until it's removed, it can forge readings and replies, and send a number so far
  ahead that the sensor needs a new id. The server holds the same key as the sensor, so that goes
  for the key file too.
- Senders that have no key. See the first of the limits below.

## If a sensor loses its counter
It starts again from 0, and its new readings are dropped as replays. With `--tell-highest`, those
replies say how far it had counted. The option holds for that start alone. Older sensors can't read
the longer replies, so only give it once all of yours can.

    tmp/main --listen 127.0.0.1:9000 --data data --tell-highest

Here sender 8 counts to 5000, reboots, and finds its place:

    python3 -c '
    import socket, struct
    s = socket.socket(type=socket.SOCK_DGRAM)
    def send(number, payload):
        s.sendto(struct.pack(">4sQQ", b"TLM1", 8, number) + payload, ("127.0.0.1", 9000))
        return s.recv(60)
    send(5000, b"21.5C 40%RH")
    tag, _, _, highest = struct.unpack(">4sQQQ", send(0, b"22.0C 41%RH"))
    print(tag.decode(), highest, send(highest + 1, b"22.0C 41%RH")[:4].decode())'  # OLD1 5000 ACK1

**A sensor that has lost its counter goes on from the highest plus one, and resends the dropped
reading under a new number.**
- One that still has its counter mustn't. Its `DUP1` or `DUP2` means that the reading did arrive, so
  a new number would get it passed on twice. That can also happen just after a reboot, if a number
  that had never arrived is accepted, and the acknowledgment is lost.
- **A payload under 8 bytes gets no highest,** since a reply is never longer than its reading. After
  such a reply, send the same number again with the payload padded to 8 bytes. That copy is dropped
  too, so the padding isn't passed on.
- **An unsigned reply can be forged.** A false highest can make a sensor use up all its numbers, or
  send a reading twice. A sensor that signs has to check the reply's signature first. Even a signed
  reply may be a copy of an earlier one, so a sensor should never move its counter back for one.

## If the data is damaged
The server exits with 4 and leaves its log as it is. Keep that folder unchanged, and try these on a
copy of it. The `.txt` files in its outbox can still be read. `log.0` and `log.1` aren't text logs,
but the data itself, so it's damage too if both are missing or empty in a folder that has been used.

| You can | What it costs |
|-|-|
| Put back the very bytes that the server last wrote, as by redoing a copy that was cut short. Or if a later release wrote them, start that release. | Nothing. Sensors go unanswered meanwhile, and resend. |
| Go on with what's left of a log that was cut short, by removing `log.end`. | All that came after the cut is forgotten. |
| Start from an older copy. | All that came after the copy is forgotten, and readings that were waiting in it, or in its outbox, may be passed on again. |
| Start from an empty folder. | Everything is forgotten. |

A forgotten number is accepted again if it's resent, so its reading can be passed on twice. A
forgotten reading that hadn't reached the outbox is lost, since its sensor was told that it arrived.
If all of a sender's signed readings are forgotten, only its line in the key file keeps unsigned
ones out.
**The outbox's names go back too,** as far as `000000000001.txt` for an empty folder, so a name that
was already read comes again with other readings in it. Before you start, have the outbox's reader
expect that, and drop repeats by their sender and number.

## Limits
- **Without `--signed-only`, listen only on a network that you trust.** An unsigned reading is
  believed unless its sender has a key or has signed before. One forged number far ahead makes that
  sender's real numbers too old for good, a forged `ACK1` makes it drop a reading, and a few seconds
  of made-up ids use up the room for senders with no key for good.
- Earlier releases kept a waiting batch as a hidden file in the outbox, so leave that folder in
  place until this one has started once. To go back to one, first stop the server with nothing
  waiting, and remove `started`. Otherwise a batch can be lost, then or at the next upgrade.
- Once a signed reading has been accepted, a release from before signing takes the data for damaged.
- The HMAC comes from Stet's `sha256`, which is marked as experimental, since no cryptographer has
  read it.
- A sensor that loses its counter needs `--tell-highest` or a new id, since a sender is never
  forgotten. Numbers don't wrap, so one whose highest is 18446744073709551615 needs a new id anyway.
- The data has to be on a local disk, and never on NFS, where a kill during a rename can pass a
  batch on twice.
- **The outbox has to be on the same file system as the rest of the data,** and not a mount of its
  own. Otherwise readings wait, and the log says why. That file system has to keep a move between
  folders whole through a power failure, as journaling ones such as ext4 and XFS do. On any other, a
  power failure just as a batch appears can lose it or pass it on twice.
- The disk has to keep what it has synced. Damage normally stops the start, but some goes unnoticed,
  and then numbers can be accepted again, readings lost or passed on twice, and a sender's signing
  or its highest forgotten:
  - After a crash, damage in the last sync's records, or a log that has lost its end, looks like a
    write that the crash tore. Those records are dropped, which is logged unless the log ends just
    between two records.
  - A data folder that's missing, empty or has only an `outbox` in it is taken for a new one, so the
    server logs that and starts afresh. It knows a used one by the file `started`, or by `log.end`.
    An earlier release's folder gets `started` at its next start.
- It needs all the memory that's given below, and that for keys on top. Short memory only keeps new
  senders out, so known ones can still take it to about 145 MB, and a restart with their readings
  waiting needs as much.
- All senders share one backlog of 32 MiB, which is emptied once a second. So one that sends more
  than that gets the others turned away too.

## The protocol
A reading is one datagram: the letters `TLM1`, the sender's id, the sequence number, and a payload
of any size that fits. The id and the number are unsigned, big-endian and 8 bytes each. A signed
reading begins with `TLM2` instead, and ends with the 32-byte HMAC-SHA-256 of all that precedes it.
It's genuine if either of its sender's keys gives that signature. Any other datagram is ignored,
including a `TLM2` under 52 bytes. A sender has one window, whether it signs or not, and under any
key. A reply is the reading's first 20 bytes, with another tag:

| Tag | What it means |
|-|-|
| `ACK1` | The reading was accepted, and is on disk. |
| `DUP1` | That number was accepted earlier, and is on disk. This copy was dropped. |
| `OLD1` | The number is 1024 or more below the sender's highest. This copy was dropped, and the server no longer knows whether an earlier one arrived. |

The reply to a signed reading has `ACK2`, `DUP2` or `OLD2`, and then the HMAC-SHA-256 of those 20
bytes, under the key that signed that copy.

With `--tell-highest`, a `DUP1`, `OLD1`, `DUP2` or `OLD2` also gives the highest number that its
sender had had accepted when this copy was judged, if this copy's payload has 8 bytes or more. It's
unsigned and big-endian, and the HMAC then covers all 28 bytes. The tags are the same, so tell the
forms apart by their length. `ACK1` and `ACK2` never give it.

| Bytes | The reply |
|-|-|
| 20 | tag, sender, number |
| 28 | tag, sender, number, highest |
| 52 | tag, sender, number, HMAC |
| 60 | tag, sender, number, highest, HMAC |

These are refused. They get no reply, even as replays, and change nothing. The first is logged at
once, with its sender's id and the reason, and after that at most one a minute.
- A `TLM2` that isn't genuine, which includes any from a sender with no key.
- A `TLM1` from a sender that has a key.
- A `TLM1` from a sender that has ever had a signed reading accepted.
- Every `TLM1`, under `--signed-only`.

A sender should resend until it gets a reply. A new reading gets none while the disk is failing,
while 32 MiB of readings are waiting to be passed on, or if it's from a new sender and there's no
room for one. There's room for a million, at about 200 bytes each, unless memory is short or
`--max-senders` says otherwise. That number never keeps out a sender that has a key, though it
counts toward the total once it has had a reading accepted. Passing on a full 32 MiB briefly takes
about 145 MB more. While the disk is failing, a replay may get no reply either.

## The outbox
Each second, new readings are passed on as a file, which is named by its batch's number in twelve
digits, starting with `data/outbox/000000000001.txt`. It has a line for each, in the order that they
were accepted: the sender, the number, and the payload in hex. A file appears whole, and only once.
Read the `.txt` files in order of name and remove them, since the server never does. Sync the folder
after a removal, if that has to outlast a power failure.

You may remove or replace the outbox's folder at any time. Readings that haven't appeared yet wait
until it's back, or until a start makes it again, and those that have don't come again. Leave the
rest of the data folder alone, including any file such as `1.draft`, which is a batch on its way.

## What's proved
**Windows**
- Shifting a window by n gives the same bits as n shifts of one, for every n.
- A number is too old exactly when it's 1024 or more below one that its sender has had accepted.
  Otherwise it's a duplicate exactly when it was accepted before, and new if it wasn't.
- Accepting a number rules out only itself and those 1024 or more below it, for that sender alone.
  Nothing makes it new again, and a replay changes nothing.

**Signing**
- A reading is refused exactly in the four cases under "The protocol", and then it changes nothing
  and gets no reply. Reading the key file is only tested.
- So if a sender has a key, or has ever had a signed reading accepted, only a genuine reading can
  use up its numbers or join the queue for the outbox under its id.
- A signature is checked against every byte that precedes it, and the reply is signed with the same
  key as the reading.
- Nothing makes the server forget that a sender has signed: no later record, no checkpoint, and no
  restart once that was synced.

**Crashes,** given that a start gets the log's records back (see "Where the proofs stop")
- Each change is written to the log as one record, and replaying that record makes the same change.
- A checkpoint, which is a summary that replaces earlier records, gives the same verdicts, highest
  numbers and waiting readings as they did.
- After a restart, a number whose acceptance was synced to disk is never accepted again, and no
  sender's highest is lower than it was at any sync.
- A restart has just the highest numbers and waiting readings that its records give. Wherever a
  crash cut the log short, the records that are left can all be replayed.
- The server listens only after the step that leaves the file `started`, which isn't made until the
  log has a record on disk. That a start then notices a lost log is only tested.

**Replies**
- No reply is sent until the log says that everything accepted so far is on disk. Then each reply is
  sent once, with its own tag, sender and number, to the address that came with the reading.
- Datagrams are parsed and replies are laid out as described above. A reply is never longer than its
  reading, and isn't a reading itself.
- A reply gives a highest exactly when that's turned on, the reading was dropped, and its payload
  has 8 bytes or more. It's that sender's highest in the log when the copy was judged, and every
  number above it is then new.
- A new reading that isn't refused is turned away exactly when the log can't take it, 32 MiB are
  waiting, or its sender is new and there's no room for one. A replay is never turned away for those
  reasons, though its reply waits for the disk too.
- The datagrams that are answered together have under 2 MiB of payloads, apart from the last.

**The outbox**
- Each accepted reading joins the queue for the outbox once, with its payload.
- Readings leave the queue only once they're saved as a draft, which is a file in the data folder,
  outside the outbox. It has just their lines, in the order that they were accepted.
- The log then notes the draft, and it's never saved again. It's moved into the outbox only once
  that note is on disk.
- The next draft isn't begun until the last has appeared or is gone from the data folder. One that's
  gone is taken as passed on. That each reading is passed on exactly once is only tested.
- Each batch's number is one more than the last in the log, and its draft is only ever renamed to
  that number, padded with zeros to twelve digits, and `.txt`. Up to 999,999,999,999, those names
  all differ, and sort in the order of their numbers.

## Where the proofs stop
- All that's proved about a restart (src/recovery.stet) assumes that it replays the last checkpoint
  and then every later record, in order and at least up to the last sync. That depends on the disk,
  the log's library, and the server's own code that opens the log, and is only tested. "Limits" has
  the cases known to break it.
- The proofs don't rule out a panic. If one comes while a reading is judged or recorded, the server
  stops.
- The proofs about signing say which HMAC is checked. That nobody can make one without the key is
  assumed.

## What's only tested
- That the log does give back what it was given, that main puts these parts together, and so that
  the running server keeps "at most once". The real server is simulated with a kill, a power failure
  or a failing disk at each of its steps, while windows slide. It's also compared with a plain list
  through restarts and checkpoints, and is killed under load.
- That the key file is read as described, that its keys and `--signed-only` are the ones in force,
  and that no key reaches a message or the disk. Signed readings are in the simulations too, and in
  the comparison with a list, where keys and options change at each start.
- That `--tell-highest` turns the highest on for just that start, and changes no verdict and nothing
  in the outbox. It's one of the options in that comparison. The simulations check that a highest
  that was told stays accepted, and the built server tells a million senders theirs after a kill.
- That the steps of a batch add up to each reading being passed on exactly once and in order,
  through crashes, in those same tests. Others remove, move and block the outbox at random among
  readings and restarts, and remove it after a failure at each step of a batch.
- That a first start takes over a draft that an earlier release left in the outbox.
- That batches keep coming, and that the running server's names go on through a restart.
- That each datagram is taken from the socket whole, once, and along with its own address.
- That checkpoints are made, that saved records keep their meaning, and that a million senders fit,
  with two keys each.
- That a shutdown acknowledges the readings that it has accepted.
- That a shortage of memory is noticed. The built server is run in 16 MB until it turns new
  senders away, and has to have that room again once a backlog has been passed on. The figures for
  memory above were only measured by hand.
- That damage stops a start with 4 and the warning, and leaves the log as it is. The log's files are
  changed, cut, replaced and removed at random, after generated histories, and a folder is put in
  the place of each. Both are lost together too, and a failure at any step of a first start has to
  leave the folder sound.
- A restart with a lower `--max-senders`, the exit codes 2 and 3, and what's logged.

## What's checked at run time
Each record's checksum is checked at a start, along with whether it can follow those before it. A
batch is checked to be no larger than the queue before its note is written.
