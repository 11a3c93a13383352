// Runs the built server on real sockets and a real disk, with the largest datagram and many
// senders, and kills it under load. Its path is in PROGRAM, and a free port is in PORT.
import exec
import settings
import ./helpers/outbox { outbox_lines }
import ./helpers/sensors { burst_size, connect, expect_reply, send, send_all }
import ./helpers/server { expect_clean_stop, kill, launch, start_server }

const sender_count = 50_000
const largest_payload_size = 65_487

fn main() {
  port = settings.port("PORT") else panic("PORT isn't set")
  server = start_server(port)
  if exec.wait_for_end(launch(port)) is not :exited(3) { panic("two servers shared the data") }

  socket = connect(port)
  send(socket, sender_count, List.filled(largest_payload_size, u8(0xab)))
  expect_reply(socket, sender_count, "ACK1")

  // The kill comes while a burst is on its way, so each of those may or may not be accepted.
  half = sender_count / 2
  send_all(socket, 0, half, ["ACK1"])
  for sender in half..half + burst_size { send(socket, sender) }
  kill(server)

  restarted = start_server(port)
  new_socket = connect(port)
  send_all(new_socket, 0, half, ["DUP1"])
  send_all(new_socket, half, half + burst_size, ["ACK1", "DUP1"])
  send_all(new_socket, half + burst_size, sender_count, ["ACK1"])
  expect_clean_stop(restarted)

  var expected = List.filled_by(sender_count, sender => "{sender} 1 78")
  expected.push("{sender_count} 1 {"ab".repeat(largest_payload_size)}")
  if outbox_lines().sorted() != expected.sorted() { panic("a reading wasn't passed on just once") }
}
