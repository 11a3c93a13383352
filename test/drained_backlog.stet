// Once the largest backlog has been passed on, new senders get in, and do after a kill too.
import settings
import ./helpers/outbox { pass_backlog_on }
import ./helpers/sensors { connect, expect_reply, send }
import ./helpers/server { Setup, kill, start_server }

fn main() {
  port = settings.port("PORT") else panic("PORT isn't set")
  short_memory = Setup { memory: "32M" }
  server = start_server(port, short_memory)
  socket = connect(port)
  pass_backlog_on(socket, 505_000, "21")
  send(socket, 8)
  expect_reply(socket, 8, "ACK1")
  kill(server)

  restarted = start_server(port, short_memory)
  send(socket, 9)
  expect_reply(socket, 9, "ACK1")
  kill(restarted)
}
