// Starts the built server and plays its sensors, for the scripts beside this file.
import exec
import io
import net
import sha256
import tasks

pub const burst_size = 100  // Small enough for a socket's buffer.

pub data Reply { tag: Text, sender: Int, datagram: List<u8> }

pub fn launch(
  port: net.Port,
  options: exec.Start = exec.Start { error: :inherit },
  has_keys: Bool = false,
  tells_highest: Bool = false,
) -> exec.Child {
  program = Env.get("PROGRAM") else panic("PROGRAM isn't set")
  var arguments: List<Text> = ["--listen", "127.0.0.1:{port}", "--data", "data"]
  if has_keys { arguments.push("--keys=keys.txt") }
  if tells_highest { arguments.push("--tell-highest") }
  command = exec.any_program(program, arguments)
  :started(server) = exec.start(command, exec.Start { ..options, output: :pipe })
    else panic("the server didn't start")
  server
}

pub fn start_server(
  port: net.Port,
  options: exec.Start = exec.Start { error: :inherit },
  has_keys: Bool = false,
  tells_highest: Bool = false,
) -> exec.Child {
  server = launch(port, options, has_keys, tells_highest)
  if Exec.stream(server, :output)?.next() is none { panic("the server didn't start") }
  server
}

pub fn connect(port: net.Port) -> net.Socket {
  :ok(socket) = Udp.connect("127.0.0.1", port) else panic("couldn't open a socket")
  socket
}

pub fn send(socket: net.Socket, sender: Int, payload: [u8] = "x", number: u64 = 1) {
  _ = Udp.write(socket, concat(["TLM1", u64(sender).be_bytes(), number.be_bytes(), payload]))
}

pub fn send_signed(socket: net.Socket, key: [u8], sender: Int, payload: [u8] = "x") {
  signed = concat(["TLM2", u64(sender).be_bytes(), u64(1).be_bytes(), payload])
  _ = Udp.write(socket, concat([signed, sha256.hmac_bytes(key, signed)]))
}

pub fn receive(socket: net.Socket) -> Reply {
  var reply = List<u8>()
  if tasks.limit_waits(30s, () => Udp.receive(socket, edit reply, 60)) is not :ok(_, _) {
    panic("there was no reply")
  }

  sender = Int(reply.be64(4) else panic("a reply was short"))
  Reply { tag: reply[..4].utf8_lossy(), sender, datagram: reply }
}

// Sends a reading from each sender in a range, and checks the replies.
pub fn send_all(socket: net.Socket, from: Int, to: Int, allowed_tags: [Str]) {
  require (to - from) % burst_size == 0

  for first in from..to by burst_size {
    for sender in first..first + burst_size { send(socket, sender) }
    for _ in 0..burst_size {
      tag = receive(socket).tag
      if not allowed_tags.has(tag) { panic("{tag} was a reply to the burst from {first}") }
    }
  }
}

// Sends a reading from each of a burst of new senders, and returns those that got no reply. Replies
// come in order, so the reply to a replay of the known sender's number 1 marks the burst's end.
pub fn send_burst(socket: net.Socket, first: Int, known_sender: Int) -> List<Int> {
  var unanswered = List.filled_by(burst_size, i => first + i)
  for sender in unanswered { send(socket, sender) }
  send(socket, known_sender)
  loop {
    reply = receive(socket)
    if reply.sender == known_sender and reply.tag == "DUP1" { return unanswered }
    if reply.tag != "ACK1" { panic("a new sender was told {reply.tag}") }
    unanswered.retain(sender => sender != reply.sender)
  }
}

pub fn outbox_lines() -> List<Text> {
  var lines = List<Text>()
  for name in io.list_names("data/outbox") {
    if not name.ends_with(".txt") { continue }
    for line in io.read_text("data/outbox/{name}").lines() { lines.push(line) }
  }

  lines
}
