// Gives the built server little memory, which a scene can't do, and adds senders until some are
// turned away.
import codec
import io
import settings
import ./helpers/outbox { outbox_lines }
import ./helpers/sensors { burst_size, connect, expect_reply, send, send_burst, send_signed }
import ./helpers/server { Setup, expect_clean_stop, start_server }

const known_sender = 0
const sender_with_key = 1_000_000
const key = "k".repeat(32)

// At about 200 bytes each, the first number of senders fits easily in 16 MB, and the second can't.
const min_senders = 10_000
const max_senders = 100_000

fn main() {
  port = settings.port("PORT") else panic("PORT isn't set")
  io.save("keys.txt", "{sender_with_key} {codec.hex(key)}\n")
  setup = Setup { options: ["--keys=keys.txt"], memory: "16M", log_file: "server.log" }
  server = start_server(port, setup)
  socket = connect(port)
  send(socket, known_sender)
  expect_reply(socket, known_sender, "ACK1")
  var sender_count = 1, refused = List<Int>()
  while refused.is_empty() {
    if sender_count > max_senders { panic("no sender was turned away") }
    refused = send_burst(socket, sender_count, known_sender)
    sender_count += burst_size
  }

  if sender_count < min_senders { panic("only {sender_count} senders had room") }

  // A key doesn't make up for short memory, so the next reply isn't to this reading.
  send_signed(socket, key, sender_with_key)
  send(socket, known_sender, number: 2)
  expect_reply(socket, known_sender, "ACK1")
  expect_clean_stop(server)
  if not io.read_text("server.log").contains("no memory for another sender") {
    panic("the log didn't say why")
  }

  // A refusal spends nothing, so with more memory the same readings are accepted.
  restarted = start_server(port)
  for sender in sender_count - burst_size..sender_count {
    send(socket, sender)
    expect_reply(socket, sender, if refused.has(sender) { "ACK1" } else { "DUP1" })
  }

  expect_clean_stop(restarted)
  var expected = List.filled_by(sender_count, sender => "{sender} 1 78")
  expected.push("{known_sender} 2 78")
  if outbox_lines().sorted() != expected.sorted() { panic("a reading wasn't passed on just once") }
}
