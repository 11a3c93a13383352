// Receives readings and answers their senders.
import error
import net
import ./protocol
import ./state { Shared }

// Serves until it's canceled.
pub fn serve(socket: net.Socket) {
  loop {
    var datagram = List<u8>()
    match Udp.receive(socket, edit datagram, protocol.max_datagram_size) {
      :ok(_, peer) => if protocol.parse(datagram) is some(reading) {
        // A sender that gets no reply sends again.
        _ = Udp.reply(socket, peer, protocol.reply(reading, Shared.offer(reading)))
      }
      :refused | :timed_out => {}
      :canceled => return
      :closed | :malformed => fail error.other("the socket failed")
    }
  }
}
