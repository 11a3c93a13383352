// Once the largest backlog has been passed on, new senders get in, and do after a kill too.
import exec
import settings
import ./backlog { expect_ack, pass_backlog_on, start_in_short_memory }
import ./driver { connect, send }

fn main() {
  port = settings.port("PORT") else panic("PORT isn't set")
  server = start_in_short_memory(port, "32M")
  socket = connect(port)
  pass_backlog_on(socket, 505_000, "21")
  send(socket, 8)
  expect_ack(socket)
  _ = exec.stop(server, :kill, 10s)

  restarted = start_in_short_memory(port, "32M")
  send(socket, 9)
  expect_ack(socket)
  _ = exec.stop(restarted, :kill, 10s)
}
