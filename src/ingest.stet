// Receives readings and answers their senders. It takes the datagrams that are waiting as one
// burst, so that they share a sync.
import error
import net
import system
import server/wal
import ./admission { Refusal }
import ./journal { Journal }
import ./protocol

const max_burst_size = 1024
const max_burst_bytes = 2 << 20
const warning_interval = 1m

data Arrival { peer: net.Peer, message: protocol.Message }
data Reply { peer: net.Peer, datagram: List<u8> }

// Keeps one kind of warning from filling the log.
type Throttle { next_warning: MonotonicTime }

fn Throttle.new() -> Throttle { Throttle { next_warning: Clock.monotonic() } }

fn Throttle.warn(edit self, warning: LogLine) {
  if Clock.monotonic() < @next_warning { return }
  Log.line(warning)
  @next_warning = Clock.monotonic() + warning_interval
}

// Serves until it's canceled. With `tells_highest`, the reply to a reading that's dropped may give
// its sender's highest number.
pub fn serve(socket: net.Socket, tells_highest: Bool) {
  // Anyone can cause a refusal, so those mustn't use up the other warning's turn.
  var problems = Throttle.new(), refusals = Throttle.new()
  while receive_burst(socket) is some(arrivals) {
    // A shutdown lets the burst finish, so that what was accepted is acknowledged.
    outcome = as_cleanup(() => answer(socket, arrivals, tells_highest, edit refusals))
    if outcome is some(problem) { problems.warn("turning readings away: {problem}") }
  }
}

// Waits for a datagram, and takes those behind it too. Returns none if it's canceled.
fn receive_burst(socket: net.Socket) -> List<Arrival>? {
  // However fast they come, a burst holds under 2 MiB of payloads, apart from its last.
  claim if succeeds and result is some(burst) and not burst.is_empty() {
    burst.size <= 1024
      and burst[..burst.size - 1].sum(arrival => arrival.message.reading.payload.size)
        < 2 * 1024 * 1024
  }

  var datagram = List<u8>(), arrivals = List<Arrival>()
  match Udp.receive(socket, edit datagram, protocol.max_datagram_size) {
    :ok(_, peer) => add_if_reading(edit arrivals, peer, datagram)
    :refused | :timed_out => {}
    :canceled => return none
    :closed | :malformed => fail error.other("the socket failed")
  }

  var burst_bytes = datagram.size
  for _ in 1..max_burst_size {
    if burst_bytes >= max_burst_bytes { break }
    datagram.clear()
    :ok(_, peer) = Udp.receive_now(socket, edit datagram, protocol.max_datagram_size) else break
    burst_bytes += datagram.size
    add_if_reading(edit arrivals, peer, datagram)
  }

  arrivals
}

fn add_if_reading(edit arrivals: List<Arrival>, peer: net.Peer, datagram: [u8]) {
  if protocol.parse(datagram) is some(message) { arrivals.push(Arrival { peer, message }) }
}

// A sender that gets no reply sends again, so silence is the answer when there's no room or the
// disk fails. Returns the reason if any reading was turned away. A refusal is logged here, so that
// it doesn't wait for the disk.
fn answer(
  socket: net.Socket,
  arrivals: [Arrival],
  tells_highest: Bool,
  edit refusals: Throttle,
) -> LogLine? {
  // **On disk first.** Every verdict is reached, then all that's in the log is synced, and only
  // then is anyone told. That includes a duplicate, whose first copy may not have been synced yet.
  claim before Journal.offer { not wal.last_seq called }
  claim before wal.wait_synced(position) { last wal.last_seq returned position }
  claim before Udp.reply { wal.wait_synced returned true }
  claim never uses Udp except [Udp.reply]

  // Each arrival is offered once, in order and as it came.
  claim Journal.offer.calls.map(call => call.args.message) == arrivals.map(each => each.message)

  // Each verdict goes once to the address that its reading came from, and nothing else is sent.
  claim before Udp.reply(_, peer, datagram) {
    replies_owed(arrivals, Journal.offer.calls, tells_highest).get(Udp.reply.calls.size)
      == (peer, datagram)
  }

  // Only a failed sync leaves a verdict unsent.
  claim wal.wait_synced called
  claim if wal.wait_synced returned true {
    Udp.reply.calls.size == replies_owed(arrivals, Journal.offer.calls, tells_highest).size
  }

  var replies = List<Reply>(), problem: LogLine? = none
  for at, arrival in arrivals {
    invariant Journal.offer.calls.size == at
    invariant replies.map(reply => (reply.peer, reply.datagram[..]))
      == replies_owed(arrivals, Journal.offer.calls, tells_highest)

    reading = arrival.message.reading
    told = Journal.offer(arrival.message) catch e {
      match e {
        Refusal(why) =>
          refusals.warn("refused a reading from sender {reading.sender}: {why.explanation}")
        journal.NoRoom(why) => problem = "{why}"
        system.FsError(why) => problem = "{why}"
      }

      continue
    }

    highest = if tells_highest { told.highest } else { none }
    datagram = protocol.reply(reading, told.verdict, told.key, highest)
    replies.push(Reply { peer: arrival.peer, datagram })
  }

  if not wal.wait_synced(wal.last_seq()) { return "the log wasn't synced" }
  for reply in replies { _ = Udp.reply(socket, reply.peer, reply.datagram) }
  problem
}

// The addresses and datagrams for those of the offers that got a verdict.
spec fn replies_owed(
  arrivals: [Arrival],
  offers: [CallOf<Journal.offer>],
  tells_highest: Bool,
) -> [(net.Peer, [u8])] {
  offer = offers.last() else return []
  earlier = replies_owed(arrivals, offers[..offers.size - 1], tells_highest)
  arrival = arrivals.get(offers.size - 1) else return earlier
  told = offer.result else return earlier
  highest = if tells_highest { told.highest } else { none }
  datagram = protocol.reply_bytes(arrival.message.reading, told.verdict, told.key, highest)
  earlier + [(arrival.peer, datagram)]
}
