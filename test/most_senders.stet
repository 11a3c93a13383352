// Fills the built server to its default limit on senders, which takes it through real checkpoints,
// and then kills it.
import settings
import ./helpers/outbox { outbox_lines }
import ./helpers/sensors { connect, expect_reply, send, send_all }
import ./helpers/server { expect_clean_stop, kill, start_server }

const max_senders = 1_000_000

fn main() {
  port = settings.port("PORT") else panic("PORT isn't set")
  server = start_server(port)
  send_all(connect(port), 0, max_senders, ["ACK1"])
  kill(server)

  // Replies come in order, so the first of these got none.
  restarted = start_server(port)
  socket = connect(port)
  send(socket, max_senders)
  send(socket, 0)
  expect_reply(socket, 0, "DUP1")

  send_all(socket, 0, max_senders, ["DUP1"])
  expect_clean_stop(restarted)
  if outbox_lines() != List.filled_by(max_senders, sender => "{sender} 1 78") {
    panic("a reading wasn't passed on just once, in order")
  }
}
