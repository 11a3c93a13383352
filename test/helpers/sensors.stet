// Plays the built server's sensors, on real sockets.
import net
import sha256
import tasks

pub const burst_size = 100  // Small enough for a socket's buffer.

pub data Reply { tag: Text, sender: Int, datagram: List<u8> }

pub fn connect(port: net.Port) -> net.Socket {
  :ok(socket) = Udp.connect("127.0.0.1", port) else panic("couldn't open a socket")
  socket
}

pub fn send(socket: net.Socket, sender: Int, payload: [u8] = "x", number: u64 = 1) {
  _ = Udp.write(socket, concat(["TLM1", u64(sender).be_bytes(), number.be_bytes(), payload]))
}

pub fn send_signed(socket: net.Socket, key: [u8], sender: Int, payload: [u8] = "x") {
  signed = concat(["TLM2", u64(sender).be_bytes(), u64(1).be_bytes(), payload])
  _ = Udp.write(socket, concat([signed, sha256.hmac_bytes(key, signed)]))
}

pub fn receive(socket: net.Socket) -> Reply {
  var reply = List<u8>()
  if tasks.limit_waits(30s, () => Udp.receive(socket, edit reply, 60)) is not :ok(_, _) {
    panic("there was no reply")
  }

  sender = Int(reply.be64(4) else panic("a reply was short"))
  Reply { tag: reply[..4].utf8_lossy(), sender, datagram: reply }
}

// The next reply has to be for this sender, with this tag, and signed with the key if there's one.
pub fn expect_reply(socket: net.Socket, sender: Int, tag: Str, key: [u8]? = none) {
  reply = receive(socket)
  if reply.sender != sender or reply.tag != tag { panic("sender {sender} wasn't told {tag}") }
  if key is some(signer) and not sha256.verify(signer, reply.datagram[..20], reply.datagram[20..]) {
    panic("the reply to sender {sender} wasn't signed with its key")
  }
}

// Sends a reading from each sender in a range, and checks the replies.
pub fn send_all(socket: net.Socket, from: Int, to: Int, allowed_tags: [Str]) {
  require (to - from) % burst_size == 0

  for first in from..to by burst_size {
    for sender in first..first + burst_size { send(socket, sender) }
    for _ in 0..burst_size {
      tag = receive(socket).tag
      if not allowed_tags.has(tag) { panic("{tag} was a reply to the burst from {first}") }
    }
  }
}

// Sends a reading from each of a burst of new senders, and returns those that got no reply. Replies
// come in order, so the reply to a replay of the known sender's number 1 marks the burst's end.
pub fn send_burst(socket: net.Socket, first: Int, known_sender: Int) -> List<Int> {
  var unanswered = List.filled_by(burst_size, i => first + i)
  for sender in unanswered { send(socket, sender) }
  send(socket, known_sender)
  loop {
    reply = receive(socket)
    if reply.sender == known_sender and reply.tag == "DUP1" { return unanswered }
    if reply.tag != "ACK1" { panic("a new sender was told {reply.tag}") }
    unanswered.retain(sender => sender != reply.sender)
  }
}
