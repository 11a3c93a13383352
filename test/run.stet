// Runs the built server on real sockets. Its path is in PROGRAM, and a free port is in PORT.
import exec
import net
import settings
import tasks

fn start_server(port: net.Port) -> exec.Child {
  program = Env.get("PROGRAM") else panic("PROGRAM isn't set")
  command = exec.any_program(program, ["--listen", "127.0.0.1:{port}", "--data", "data"])
  :started(server) = exec.start(command, exec.Start { output: :pipe, error: :inherit })
    else panic("the server didn't start")
  if Exec.stream(server, :output)?.next() is none { panic("the server didn't start") }
  server
}

// Returns the tag of the reply.
fn send(socket: net.Socket, sender: u64, number: u64, payload: [u8]) -> Text {
  _ = Udp.write(socket, concat(["TLM1", sender.be_bytes(), number.be_bytes(), payload]))
  var reply = List<u8>()
  if tasks.limit_waits(30s, () => Udp.receive(socket, edit reply, 20)) is not :ok(_, _) {
    panic("there was no reply")
  }

  reply[..4].utf8_lossy()
}

fn main() {
  port = settings.port("PORT") else panic("PORT isn't set")
  server = start_server(port)
  :ok(socket) = Udp.connect("127.0.0.1", port) else panic("couldn't open a socket")

  largest_payload = List.filled(65_487, u8(0xab))
  if send(socket, 1, 1, largest_payload) != "ACK1" { panic("the largest reading was refused") }
  _ = exec.stop(server, :kill, 10s)
  restarted = start_server(port)
  if send(socket, 1, 1, []) != "DUP1" { panic("a kill lost a number") }
  if exec.stop(restarted, :term, 10s) is not :exited(0) { panic("the server didn't stop cleanly") }
}
