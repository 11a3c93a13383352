// Gives a million senders each a highest of its own, which takes the built server through real
// checkpoints. Then it's killed, and has to tell each one its own under --tell-highest.
import codec
import exec
import io
import settings
import sha256
import ./driver { burst_size, connect, receive, send, send_signed, start_server }

const sender_count = 1_000_000
const signer = sender_count
const key = [u8(0x11); 32]

fn highest_of(sender: Int) -> u64 { u64(2000 + sender) }

fn told(tag: Str, sender: Int, highest: u64) -> List<u8> {
  concat([tag, u64(sender).be_bytes(), u64(1).be_bytes(), highest.be_bytes()])
}

fn main() {
  port = settings.port("PORT") else panic("PORT isn't set")
  io.save("keys.txt", "{signer} {codec.hex(key)}\n")
  server = start_server(port, has_keys: true)
  socket = connect(port)
  for first in 0..sender_count by burst_size {
    for sender in first..first + burst_size { send(socket, sender, number: highest_of(sender)) }
    for _ in 0..burst_size {
      if receive(socket).tag != "ACK1" { panic("the burst from {first} wasn't accepted") }
    }
  }

  send_signed(socket, key, signer)
  if receive(socket).tag != "ACK2" { panic("the signed reading wasn't accepted") }
  _ = exec.stop(server, :kill, 10s)

  restarted = start_server(port, has_keys: true, tells_highest: true)
  new_socket = connect(port)
  for first in 0..sender_count by burst_size {
    for sender in first..first + burst_size { send(new_socket, sender, "21.5C 40") }
    for sender in first..first + burst_size {
      if receive(new_socket).datagram != told("OLD1", sender, highest_of(sender)) {
        panic("sender {sender} wasn't told its highest")
      }
    }
  }

  send(new_socket, 0, List.filled(65_487, u8(0xab)))
  if receive(new_socket).datagram != told("OLD1", 0, highest_of(0)) {
    panic("the largest reading wasn't told its highest")
  }

  send_signed(new_socket, key, signer, List.filled(65_455, u8(0xab)))
  signed = told("DUP2", signer, 1)
  if receive(new_socket).datagram != concat([signed, sha256.hmac_bytes(key, signed)]) {
    panic("the largest signed reading wasn't told its highest")
  }

  if exec.stop(restarted, :term, 30s) is not :exited(0) { panic("the server didn't stop cleanly") }
}
