// Gives the built server a million senders with two keys each, and has them all sign. That takes it
// through real checkpoints, and then it's killed.
import codec
import io
import settings
import sha256
import ./helpers/outbox { outbox_lines }
import ./helpers/sensors { burst_size, connect, expect_reply, send, send_signed }
import ./helpers/server { Setup, expect_clean_stop, kill, start_server }

const sender_count = 1_000_000
const largest_payload_size = 65_455

fn key_of(sender: Int, which: Int) -> [u8; 32] { sha256.sha256("{sender} {which}") }

// The last line is for one sender more than --max-senders allows.
fn write_keys() {
  var lines = ""
  for sender in 0..=sender_count {
    lines.add("{sender} {codec.hex(key_of(sender, 0))} {codec.hex(key_of(sender, 1))}\n")
  }

  io.save("keys.txt", lines, durable: false)
}

fn main() {
  port = settings.port("PORT") else panic("PORT isn't set")
  write_keys()
  server = start_server(port, Setup { options: ["--keys=keys.txt"] })
  socket = connect(port)
  for first in 0..sender_count by burst_size {
    keys = List.filled_by(burst_size, at => key_of(first + at, at % 2))
    for at, key in keys { send_signed(socket, key, first + at) }
    for at, key in keys { expect_reply(socket, first + at, "ACK2", key) }
  }

  last_key = key_of(sender_count, 1)
  send_signed(socket, last_key, sender_count, List.filled(largest_payload_size, u8(0xab)))
  expect_reply(socket, sender_count, "ACK2", last_key)
  kill(server)

  // Every line but the last is removed. Replies come in order, so the unsigned readings got none.
  io.save("keys.txt", "{sender_count} {codec.hex(last_key)}\n")
  restarted = start_server(port, Setup { options: ["--keys=keys.txt"] })
  new_socket = connect(port)
  for first in 0..sender_count by burst_size {
    for sender in first..first + burst_size { send(new_socket, sender, number: 2) }
    send_signed(new_socket, last_key, sender_count)
    expect_reply(new_socket, sender_count, "DUP2", last_key)
  }

  expect_clean_stop(restarted)
  var expected = List.filled_by(sender_count, sender => "{sender} 1 78")
  expected.push("{sender_count} 1 {"ab".repeat(largest_payload_size)}")
  if outbox_lines() != expected { panic("a reading wasn't passed on just once, in order") }
}
