// These tests run the real main on a simulated network, disk and clock.
import tasks
import server/scenarios { checkpoint, send_sigterm }
import ./helpers { exchange, listen_flags, send }

with scenarios

fn with_server(scene: fn()) { scenarios.run(main, settings: listen_flags, scene) }

test "a reading is acknowledged, and its replays are dropped" {
  with_server(() => {
    expect send(7, 1, "21.5C") == "ACK1"
    expect send(7, 1, "21.5C") == "DUP1"
    expect send(7, 1, "another payload", link: "another address") == "DUP1"
  })
}

test "a late reading is accepted until it's 1024 behind" {
  with_server(() => {
    expect send(7, 2000) == "ACK1"
    expect send(7, 977) == "ACK1"
    expect send(7, 976) == "OLD1"
  })
}

test "each sender has its own window" {
  with_server(() => {
    expect send(7, 5000) == "ACK1"
    expect send(8, 1) == "ACK1"
    expect send(8, 5000) == "ACK1"
  })
}

test "of several copies that arrive together, one is accepted" {
  with_server(() => {
    tags = simulate(only: [], () => tasks.map_index(3, i => send(7, 1, link: "radio {i}")))
    expect tags.sorted() == ["ACK1", "DUP1", "DUP1"]
  })
}

test "a datagram that isn't a reading gets no reply" {
  with_server(() => {
    expect exchange("radio", "TLM1 too short").is_empty()
    expect exchange("radio", "ACK1 is a reply, and not a reading").is_empty()
    expect send(7, 1) == "ACK1"
  })
}

test "the server stops at once when it's told to" {
  with_server(() => {
    since = checkpoint()
    send_sigterm()
    expect since.exit_codes() == [0] and checkpoint().at - since.at < 1000
  })
}
