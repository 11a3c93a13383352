// Signed readings, through the real main.
import codec
import tasks
import server/scenarios {
  Checkpoint, checkpoint, count_writes_containing, kill, send_sigterm, set_disk_fault, wait,
}
import ./helpers {
  exchange, is_in_log, key_a, key_b, make_checkpoint, send, send_signed, signed_reading, start_with,
  take_outbox, with_server, with_stopped_server, write_log,
}

with scenarios

fn from_hex(hex: Str) -> List<u8> { codec.from_hex(hex) else panic("it's hex") }

fn refusals_logged(since: Checkpoint) -> List<Text> {
  since.log_lines().filter(line => line.contains("refused"))
}

test "a sender that begins to sign keeps its window, and what it had waiting" {
  with_stopped_server(() => {
    // This is 7's unsigned 1, as the release before signing writes it.
    write_log([from_hex("c1802a83aa44766b3a7441610107")])
    start_with("7 {key_a}")
    expect send_signed(key_a, 7, 1) == "DUP2"

    id_and_number = from_hex("00000000000000070000000000000002")
    signature = from_hex("45fa73b05dd7abf029789bf2c9c343ced325604f5524c40616a9c92705e85697")
    reply_signature = from_hex("ca313933b2a8e5d6a84734121cf3cb7a7778a5261b44e8588203e8e3aff4de54")
    expect exchange("radio", concat(["TLM2", id_and_number, "21.5C", signature]))
      == concat(["ACK2", id_and_number, reply_signature])

    wait(2s)
    expect take_outbox() == ["7 1 61", "7 2 32312e3543"]
  })
}

test "a forgery gets no reply, even as a replay, and spends nothing" {
  with_server(() => {
    expect send(7, 1) == "ACK1"
    start_with("7 {key_a}")
    expect send_signed(key_a, 7, 2) == "ACK2"

    since = checkpoint()
    var flipped = signed_reading(key_a, 7, 3)
    flipped[12] ^= 0x80
    expect exchange("radio", flipped).is_empty()
    expect send_signed(key_b, 7, 3) == ""
    expect send(7, 1) == "" and send(7, 1_000_000) == ""
    expect send_signed(key_a, 8, 1) == ""
    wait(2s)
    expect take_outbox() == ["7 1 ", "7 2 "]
    expect refusals_logged(since) is [line] and line.contains("sender 7:")
    expect send_signed(key_a, 7, 3) == "ACK2"
  })
}

test "a sender keeps one window as its key is changed" {
  with_server("7 {key_a}", () => {
    expect send_signed(key_a, 7, 3) == "ACK2"

    start_with("7 {key_a} {key_b}")
    expect send_signed(key_b, 7, 3) == "DUP2"
    expect send_signed(key_a, 7, 1027) == "ACK2"
    expect send_signed(key_b, 7, 3) == "OLD2"

    start_with("7 {key_b}")
    expect send_signed(key_a, 7, 4) == "" and send_signed(key_b, 7, 4) == "ACK2"
  })
}

test "a sender that has signed is shut out while it has no key, even after a checkpoint" {
  with_server("7 {key_b}", () => {
    expect send_signed(key_b, 7, 4, "21.5C") == "ACK2"
    kill()
    start_with(none)
    expect send(7, 5) == "" and send_signed(key_b, 7, 5) == ""

    make_checkpoint()
    expect not is_in_log("21.5C")
    kill()
    start_with(none)
    expect send(7, 5) == "" and send_signed(key_b, 7, 5) == ""
    expect send(8, 1) == "ACK1"

    start_with("7 {key_b}")
    expect send_signed(key_b, 7, 5) == "ACK2"
  })
}

test "a sender can give up its key until it has had a signed reading accepted" {
  with_server(() => {
    expect send(8, 1) == "ACK1"
    start_with("8 {key_a}")
    expect send_signed(key_a, 8, 1) == "DUP2" and send(8, 2) == ""
    start_with(none)
    expect send(8, 2) == "ACK1"
  })
}

test "a sender with a key gets in past --max-senders, and then counts toward it" {
  with_server("9 {key_a}", ["--max-senders", "2"], () => {
    expect send(7, 1) == "ACK1" and send(8, 1) == "ACK1"
    expect send(10, 1) == "" and send_signed(key_a, 9, 1) == "ACK2"
    start_with("9 {key_a}", ["--max-senders", "3"])
    expect send(10, 1) == ""
  })
}

test "--signed-only refuses every unsigned reading, even from a known sender" {
  with_server("9 {key_a}", () => {
    expect send(8, 2) == "ACK1" and send_signed(key_a, 9, 1) == "ACK2"
    start_with("9 {key_a}", ["--signed-only"])
    since = checkpoint()
    expect send(8, 2) == "" and send(8, 3) == "" and send_signed(key_a, 9, 2) == "ACK2"
    expect refusals_logged(since) is [line] and line.contains("8: it's unsigned, and --signed-only")
  })
}

test "a signed reading with any bit flipped gets no reply, and spends nothing" {
  with_server("6 {key_a}\n7 {key_a}", () => {
    genuine = signed_reading(key_a, 7, 1, "a")
    for bit in 0..8 * genuine.size {
      var changed = copy genuine
      changed[bit / 8] ^= u8(1) << (bit % 8)
      expect exchange("radio", changed).is_empty()
    }

    expect send_signed(key_a, 7, 1, "a") == "ACK2"
    wait(2s)
    expect take_outbox() == ["7 1 61"]
  })
}

test "a signed reply isn't a reading, even with a reading's tag" {
  with_server("7 {key_a}", () => {
    reply = exchange("radio", signed_reading(key_a, 7, 1))
    expect reply.size == 52 and exchange("radio", reply).is_empty()
    expect exchange("radio", concat([each("TLM1", "TLM2"), reply[4..]])).is_empty()
  })
}

test "of copies that arrive together, one genuine one is accepted" {
  with_server("7 {key_a} {key_b}", () => {
    (unsigned, tags) = simulate(
      only: [],
      () => tasks.all(
        () => send(7, 1, "forged"),
        () => tasks.map([key_a[..], key_b], key => send_signed(key, 7, 1, "a", link: key)),
      ),
    )

    expect unsigned == "" and tags.sorted() == ["ACK2", "DUP2"]
    wait(2s)
    expect take_outbox() == ["7 1 61"]
  })
}

test "no key is ever written to the disk" {
  // These keys' bytes are text, so that they can be looked for.
  keys: List<Text> = ["k".repeat(32), "q".repeat(32)]
  with_server("7 {codec.hex(keys[0])} {codec.hex(keys[1])}", () => {
    before = keys.map(key => count_writes_containing(codec.hex(key)))
    for number, key in keys { expect send_signed(codec.hex(key), 7, u64(number)) == "ACK2" }
    make_checkpoint()
    send_sigterm()
    expect keys.all(key => count_writes_containing(key) == 0)
    expect keys.map(key => count_writes_containing(codec.hex(key))) == before
  })
}

test "a refusal is logged with its sender and its reason" {
  with_server("7 {key_a}\n8 {key_a}", () => {
    expect send_signed(key_a, 7, 1) == "ACK2" and send_signed(key_a, 8, 1) == "ACK2"
    start_with("7 {key_a}")
    since = checkpoint()
    (tag, words) = match each(0..4) {
      0 => (send_signed(key_b, 7, 2), "sender 7: its signature isn't genuine")
      1 => (send_signed(key_a, 8, 2), "sender 8: its signature isn't genuine")
      2 => (send(7, 2), "sender 7: it's unsigned, and its sender has a key")
      else => (send(8, 2), "sender 8: it's unsigned, and its sender has had a signed reading")
    }

    expect tag == "" and since.log_lines() is [line] and line.contains(words)
  })
}

test "under --signed-only, a refusal gives the first reason that applies" {
  with_server("007 {key_a}", ["--signed-only"], () => {
    with_key = checkpoint()
    expect send_signed(key_a, 7, 1) == "ACK2" and send(7, 2) == ""
    expect refusals_logged(with_key) is [line] and line.contains("its sender has a key")

    start_with("", ["--signed-only"])
    without_key = checkpoint()
    expect send(7, 2) == ""
    expect refusals_logged(without_key) is [line]
      and line.contains("its sender has had a signed reading accepted")
  })
}

test "a refusal is logged at once, even if it shares a slow sync, and a short TLM2 isn't one" {
  with_server("7 {key_a}", () => {
    since = checkpoint()
    expect exchange("radio", signed_reading(key_a, 7, 1)[..51]).is_empty()
    expect refusals_logged(since).is_empty()

    // The first sync ends after 5 s. The other two readings wait for it, and then come as one
    // burst.
    set_disk_fault(:slow(5s))
    expect send(8, 1) == "" and send(8, 2) == "" and send(7, 1) == ""
    wait(4s)
    expect refusals_logged(since).size == 1
    set_disk_fault(:ok)
  })
}

test "refusals are logged once a minute, and don't hold back the other warning" {
  with_server("7 {key_a}", ["--max-senders", "0"], () => {
    since = checkpoint()
    for round in 0..15 {
      expect send(7, 1) == "" and send(8, 1) == ""
      if round == 0 {
        expect since.was_logged("turning readings away: there are as many senders")
      }

      wait(9500ms)
    }

    expect refusals_logged(since).size == 3
    expect since.log_lines().count(line => line.contains("turning readings away")) == 3
  })
}

test "a key takes no room until its sender has had a reading accepted" {
  with_server("7 {key_a}\n8 {key_a}", ["--max-senders", "1"], () => {
    expect send(7, 1) == "" and send_signed(key_b, 8, 1) == ""
    expect send(1, 1) == "ACK1" and send(2, 1) == ""
  })
}
