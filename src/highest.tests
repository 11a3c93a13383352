// --tell-highest, through the real main.
import codec
import tasks
import server/scenarios { kill, power_loss, set_disk_fault, wait }
import ./helpers {
  Told, ask, exchange, key_a, key_b, signed_reading, start_with, take_outbox, with_server,
}

with scenarios

const payload = "21.5C 40%RH"
const telling: [Str] = ["--tell-highest"]
const top = u64.max_value()

fn unsigned(sender: u64, number: u64) -> Told { ask(none, sender, number, payload) }

fn signed(key: Str, sender: u64, number: u64) -> Told { ask(key, sender, number, payload) }

// The outbox's lines for sender 7's readings.
fn lines_of(numbers: [Int]) -> List<Text> {
  numbers.map(number => "7 {number} {codec.hex(payload)}")
}

test "a duplicate is told its sender's highest, after its own number" {
  with_server(options: telling, () => {
    for number in [u64(0), 1, 600] { expect unsigned(7, number) == ("ACK1", none) }
    reply = exchange("radio", concat(["TLM1", u64(7).be_bytes(), u64(1).be_bytes(), payload]))
    expect codec.hex(reply)
      == "44555031" + "0000000000000007" + "0000000000000001" + "0000000000000258"
    expect unsigned(7, 600) == ("DUP1", 600)
    wait(2s)
    expect take_outbox() == lines_of([0, 1, 600])
  })
}

test "the highest follows the window as it slides, and a late reading doesn't lower it" {
  with_server(options: telling, () => {
    expect unsigned(7, 600) == ("ACK1", none)
    expect unsigned(7, 2000) == ("ACK1", none)
    expect unsigned(7, 976) == ("OLD1", 2000)
    expect unsigned(7, 977) == ("ACK1", none)
    expect unsigned(7, 977) == ("DUP1", 2000)
    expect unsigned(7, 2001) == ("ACK1", none)
    wait(2s)
    expect take_outbox() == lines_of([600, 2000, 977, 2001])
  })
}

test "a signed reply's signature covers the highest, and a refused reading isn't told it" {
  with_server("9 {key_a}", telling, () => {
    expect signed(key_a, 9, 5000) == ("ACK2", none)
    expect signed(key_a, 9, 0) == ("OLD2", 5000)
    expect codec.hex(exchange("radio", signed_reading(key_a, 9, 0, payload))[28..])
      == "fd52c4c62d1f3e26b0091e4b775d1eebf7a9bd5446c57fbc8069c100eef16746"
    expect signed(key_a, 9, 5000) == ("DUP2", 5000)
    expect unsigned(9, 0) == ("", none) and signed(key_b, 9, 0) == ("", none)
  })
}

test "the highest may be the largest number, or 0" {
  with_server(options: telling, () => {
    expect unsigned(8, top) == ("ACK1", none)
    expect unsigned(8, 0) == ("OLD1", top)
    expect unsigned(10, 0) == ("ACK1", none)
    expect unsigned(10, 0) == ("DUP1", 0)
  })
}

test "each sender's highest outlasts a kill and a new key" {
  with_server("9 {key_a}", telling, () => {
    expect unsigned(7, 2001) == ("ACK1", none) and signed(key_a, 9, 5000) == ("ACK2", none)
    kill()
    start_with("9 {key_a} {key_b}", telling)
    expect unsigned(7, 0) == ("OLD1", 2001)
    expect signed(key_b, 9, 0) == ("OLD2", 5000)
    expect signed(key_b, 9, 5001) == ("ACK2", none)
  })
}

test "a later start without the option tells nobody" {
  with_server("9 {key_a} {key_b}", telling, () => {
    expect unsigned(7, 2001) == ("ACK1", none) and signed(key_b, 9, 5001) == ("ACK2", none)
    start_with("9 {key_a}")
    expect unsigned(7, 0) == ("OLD1", none)
    expect signed(key_a, 9, 5001) == ("DUP2", none)
  })
}

test "a reading that's too short for the highest is answered without it" {
  (key, sender, digit): (Str?, u64, Str) = each((none, 7, "1"), (key_a, 9, "2"))
  with_server("9 {key_a}", telling, () => {
    expect ask(key, sender, 2000, payload) == ("ACK{digit}", none)
    for size in 0..=9 {
      highest: u64? = if size < 8 { none } else { 2000 }
      expect ask(key, sender, 2000, payload[..size]) == ("DUP{digit}", highest)
      expect ask(key, sender, 0, payload[..size]) == ("OLD{digit}", highest)
    }
  })
}

test "a sensor with short readings finds its place by padding the one that was dropped" {
  with_server(options: telling, () => {
    expect ask(none, 7, 0, "a") == ("ACK1", none) and ask(none, 7, 600, "b") == ("ACK1", none)
    expect ask(none, 7, 0, "c") == ("DUP1", none)
    expect ask(none, 7, 0, "c       ") == ("DUP1", 600)
    expect ask(none, 7, 601, "c") == ("ACK1", none)
    wait(2s)
    expect take_outbox() == ["7 0 61", "7 600 62", "7 601 63"]
  })
}

test "a rebooted sensor's new reading is dropped if an old one with its number arrives late" {
  with_server(options: telling + telling, () => {  // A switch may be repeated.
    expect ask(none, 7, 0, "old 0000") == ("ACK1", none)
    expect ask(none, 7, 600, "old 0600") == ("ACK1", none)
    expect ask(none, 7, 0, "new read") == ("DUP1", 600)
    expect ask(none, 7, 601, "old 0601") == ("ACK1", none)
    expect ask(none, 7, 601, "new read") == ("DUP1", 601)
    wait(2s)
    expect take_outbox()
      == [0, 600, 601].map(number => "7 {number} {codec.hex("old {number.zero_pad(4)}")}")
  })
}

test "a highest isn't told before it's synced" {
  with_server(options: telling, () => {
    expect unsigned(7, 1) == ("ACK1", none)
    set_disk_fault(:slow(5s))
    expect unsigned(7, 600) == ("", none) and unsigned(7, 1) == ("", none)
    power_loss()
    set_disk_fault(:ok)
    start_with(none, telling)
    expect unsigned(7, 1) == ("DUP1", 1)
  })
}

test "copies that share a sync are each told the highest as it was when they were judged" {
  with_server(options: telling, () => {
    expect unsigned(7, 1) == ("ACK1", none)

    // The rest arrive during the first one's sync, and are then taken as one burst.
    set_disk_fault(:slow(150ms))
    ids: List<(u64, u64)> = [(8, 9000), (7, 1), (7, 600), (7, 1), (8, 0), (7, 2000), (7, 1)]
    told = tasks.map_index(ids.size, at => {
      wait(10ms * at)
      ask(none, ids[at].0, ids[at].1, payload, link: "radio {at}")
    })

    expect told.map(each => each.0) == ["ACK1", "DUP1", "ACK1", "DUP1", "OLD1", "ACK1", "OLD1"]
    expect told.map(each => each.1) == [none, 1, none, 600, 9000, none, 2000]
  })
}
