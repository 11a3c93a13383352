# Telemetry Replay Guard
Takes in sensors' readings over UDP, acknowledges each new one once it's on disk, passes it on, and
drops replays. It keeps a sliding window of 1024 numbers for each sender, which outlasts any crash.

## Running it
    stet build
    tmp/main --listen 127.0.0.1:9000 --data data

In another terminal, send sender 7's reading number 1 twice, and look at what was passed on:

    python3 -c '
    import socket, struct
    s = socket.socket(type=socket.SOCK_DGRAM)
    for _ in range(2):
        s.sendto(struct.pack(">4sQQ", b"TLM1", 7, 1) + b"21.5C", ("127.0.0.1", 9000))
        print(s.recv(20)[:4].decode())'     # ACK1, and then DUP1
    sleep 2; cat data/outbox/*.txt          # 7 1 32312e3543

The data folder is created if it's missing. It's the only record of which numbers were accepted, so
don't remove it or go back to an older copy. SIGTERM or Ctrl-C stops the server cleanly. It exits
with 2 for a bad option, 3 if the data is in use, 4 if it's damaged, and 1 for any other failure.

There's no authentication, so listen only on a network that you trust (see NOTES.md).

## The protocol
A reading is one datagram: the letters `TLM1`, the sender's id, the sequence number, and a payload
of any size that fits. The id and the number are unsigned, big-endian and 8 bytes each. Any other
datagram is ignored. A reply is the reading's first 20 bytes, with another tag:

| Tag | What it means |
|-|-|
| `ACK1` | The reading was accepted, and is on disk. |
| `DUP1` | That number was accepted earlier, and is on disk. This copy was dropped. |
| `OLD1` | The number is 1024 or more below the sender's highest. This copy was dropped, and the server no longer knows whether an earlier one arrived. |

A sender should resend until it gets one of those. A new reading gets no reply while the disk is
failing, while 32 MiB of readings are waiting to be passed on, or if it's from a new sender and
there's no room for one. There's room for a million, at about 200 bytes each, unless memory is short
or `--max-senders` says otherwise. Passing on a full 32 MiB briefly takes about 130 MB more.

## The outbox
Each second, new readings are passed on as a file, starting with `data/outbox/000000000001.txt`. It
has a line for each, in the order that they were accepted: the sender, the number, and the payload
in hex. A file appears whole, and only once. Read the `.txt` files in order of name and remove them,
since the server never does, and leave hidden files alone. Sync the folder after a removal, if that
has to outlast a power failure.

## What's proved
- Shifting a window by n gives the same bits as n shifts of one, for every n.
- A number is judged new exactly when it's neither remembered nor 1024 or more below its sender's
  highest. Once it's accepted, no later change to the state makes it new again.
- Accepting a number rules out only itself and those 1024 or more below it, for that sender alone.
- Every acceptance makes a write to the log, and no reply is sent until the log says that all of it
  is synced. A replay changes nothing.
- Each accepted reading joins the queue for the outbox once.

## What's only tested
- That what's in the log rebuilds the windows, and so that "at most once" holds across crashes. The
  real server is simulated with kills, power failures and a failing disk, and is killed under load.
- That each queued reading reaches the outbox exactly once, in those same tests.
- The formats of datagrams, files and the log, that each reply goes to the right sender with the
  right tag, and the limits on senders and waiting readings. Running short of memory was only tried
  by hand.
