// Once a backlog has been passed on, there's about as much room for senders as if it had never
// built up, whatever was holding the memory.
import io
import net
import settings
import tasks
import ./helpers/outbox { pass_backlog_on }
import ./helpers/sensors { burst_size, connect, expect_reply, send, send_burst }
import ./helpers/server { Setup, kill, start_server }

// With no backlog, 52,000 senders fit in this at once. A few thousand more get in slowly.
const memory_limit: Literal = "16M"
const sender_count = 50_000

const known_sender = 8

// The new senders' own readings take memory until they're passed on, so a refusal may not last.
fn has_room_for_senders(socket: net.Socket) -> Bool {
  var accepted = 0, first = 100, pauses = 0
  while accepted < sender_count {
    refused = send_burst(socket, first, known_sender).size
    accepted += burst_size - refused
    first += burst_size
    if refused > 0 {
      if pauses == 20 { return false }
      pauses += 1
      _ = tasks.sleep(1s)
    }
  }

  true
}

fn check_room_after(port: net.Port, count: Int, payload_size: Size, restarts: Bool) {
  io.remove_tree("data")
  short_memory = Setup { memory: memory_limit }
  var server = start_server(port, short_memory)
  socket = connect(port)
  pass_backlog_on(socket, count, List.filled(payload_size, u8(0)))
  send(socket, known_sender)
  expect_reply(socket, known_sender, "ACK1")
  if restarts {
    kill(server)
    server = start_server(port, short_memory)
  }

  if not has_room_for_senders(socket) { panic("a backlog that's gone took senders' room") }
  kill(server)
}

fn main() {
  port = settings.port("PORT") else panic("PORT isn't set")
  check_room_after(port, 0, 0, restarts: false)

  // One backlog is large by its count, and the other by its payloads.
  for restarts in [false, true] {
    check_room_after(port, 100_000, 2, restarts)
    check_room_after(port, 16_000, 500, restarts)
  }
}
