// Gives a million senders each a highest of its own, which takes the built server through real
// checkpoints. Then it's killed, and has to tell each one its own under --tell-highest.
import codec
import io
import settings
import sha256
import ./helpers/sensors { burst_size, connect, expect_reply, receive, send, send_signed }
import ./helpers/server { Setup, expect_clean_stop, kill, start_server }

const sender_count = 1_000_000
const signer = sender_count
const key = [u8(0x11); 32]

fn highest_of(sender: Int) -> u64 { u64(2000 + sender) }

fn told(tag: Str, sender: Int, highest: u64) -> List<u8> {
  concat([tag, u64(sender).be_bytes(), u64(1).be_bytes(), highest.be_bytes()])
}

fn main() {
  port = settings.port("PORT") else panic("PORT isn't set")
  io.save("keys.txt", "{signer} {codec.hex(key)}\n")
  server = start_server(port, Setup { options: ["--keys=keys.txt"] })
  socket = connect(port)
  for first in 0..sender_count by burst_size {
    for sender in first..first + burst_size { send(socket, sender, number: highest_of(sender)) }
    for sender in first..first + burst_size { expect_reply(socket, sender, "ACK1") }
  }

  send_signed(socket, key, signer)
  expect_reply(socket, signer, "ACK2", key)
  kill(server)

  restarted = start_server(port, Setup { options: ["--keys=keys.txt", "--tell-highest"] })
  new_socket = connect(port)
  for first in 0..sender_count by burst_size {
    for sender in first..first + burst_size { send(new_socket, sender, "21.5C 40") }
    for sender in first..first + burst_size {
      if receive(new_socket).datagram != told("OLD1", sender, highest_of(sender)) {
        panic("sender {sender} wasn't told its highest")
      }
    }
  }

  send(new_socket, 0, List.filled(65_487, u8(0xab)))
  if receive(new_socket).datagram != told("OLD1", 0, highest_of(0)) {
    panic("the largest reading wasn't told its highest")
  }

  send_signed(new_socket, key, signer, List.filled(65_455, u8(0xab)))
  signed = told("DUP2", signer, 1)
  if receive(new_socket).datagram != concat([signed, sha256.hmac_bytes(key, signed)]) {
    panic("the largest signed reading wasn't told its highest")
  }

  expect_clean_stop(restarted)
}
