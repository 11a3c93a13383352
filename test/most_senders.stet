// Fills the built server to its default limit on senders, which takes it through real checkpoints,
// and then kills it.
import exec
import settings
import ./driver { connect, outbox_lines, receive, send, send_all, start_server }

const max_senders = 1_000_000

fn main() {
  port = settings.port("PORT") else panic("PORT isn't set")
  server = start_server(port)
  send_all(connect(port), 0, max_senders, ["ACK1"])
  _ = exec.stop(server, :kill, 10s)

  // Replies come in order, so the first of these got none.
  restarted = start_server(port)
  socket = connect(port)
  send(socket, max_senders)
  send(socket, 0)
  if receive(socket).sender != 0 { panic("a sender over the limit was answered") }

  send_all(socket, 0, max_senders, ["DUP1"])
  if exec.stop(restarted, :term, 30s) is not :exited(0) { panic("the server didn't stop cleanly") }
  if outbox_lines() != List.filled_by(max_senders, sender => "{sender} 1 78") {
    panic("a reading wasn't passed on just once, in order")
  }
}
