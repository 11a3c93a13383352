// These tests run the real main on a simulated network, disk and clock.
import server/scenarios { checkpoint, send_sigterm }
import ./helpers { exchange, listen_flags, send }

with scenarios

fn with_server(scene: fn()) { scenarios.run(main, settings: listen_flags, scene) }

test "a reading is acknowledged" {
  with_server(() => { expect send(7, 1, "21.5C") == "ACK1" })
}

test "a datagram that isn't a reading gets no reply" {
  with_server(() => {
    expect exchange("radio", "TLM1 too short").is_empty()
    expect exchange("radio", "ACK1 is a reply, and not a reading").is_empty()
    expect send(7, 1) == "ACK1"
  })
}

test "the server stops at once when it's told to" {
  with_server(() => {
    since = checkpoint()
    send_sigterm()
    expect since.exit_codes() == [0] and checkpoint().at - since.at < 1000
  })
}
