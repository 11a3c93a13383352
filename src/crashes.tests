// Sensors resend and a reader empties the outbox, while the server is killed, loses power or has
// its disk fail at each of its steps.
import tasks
import server/scenarios { kill, power_loss, remove_file, send_sigterm, start, wait, write_file }
import ./helpers {
  Id, ask, batch_path, expected_highest, expected_tag, key_a, key_b, make_checkpoint, send,
  send_signed, start_with, take_outbox, with_server,
}

// What the sensors and the reader have seen, which no crash of the server takes back.
shared port Witness = Seen {
  note_send,
  note_reply,
  note_lines,
  acknowledged,
  confirmed,
  firsts,
  passed_on,
}

// `earlier` is what the sensors knew had arrived when a reading was first sent.
data FirstSend { id: Id, earlier: List<Id> }

type Seen {
  first_sends: List<FirstSend> = [],
  replies: List<(Id, Text)> = [],
  taken: List<Id> = [],
}

fn Seen.note_send(edit self, id: Id) {
  if @first_sends.any(first => first.id == id) { return }
  @first_sends.push(FirstSend { id, earlier: @confirmed() })
}

fn Seen.note_reply(edit self, id: Id, tag: Text) { @replies.push((id, tag)) }

fn Seen.note_lines(edit self, lines: List<Text>) {
  for line in lines {
    first =
      @first_sends.first_where(each => line_of(each.id) == line) else panic("no sensor sent {line}")
    @taken.push(first.id)
  }
}

fn Seen.acknowledged(self) -> List<Id> {
  @replies.filter(((_, tag)) => tag == "ACK1").map(((id, _)) => id)
}

fn Seen.confirmed(self) -> List<Id> {
  @replies.filter(((_, tag)) => tag is "ACK1" | "DUP1").map(((id, _)) => id)
}

fn Seen.firsts(self) -> List<FirstSend> { @first_sends }

fn Seen.passed_on(self) -> List<Id> { @taken }

with scenarios, Witness = Seen {}

fn nothing_is_accepted_twice() -> Bool {
  acknowledged = Witness.acknowledged()
  passed_on = Witness.passed_on()
  Set.of(acknowledged).size == acknowledged.size and Set.of(passed_on).size == passed_on.size
}

// Each line was new, and not too old, after those above it. And it's below every reading that was
// known to have arrived before it was sent.
fn outbox_is_in_order() -> Bool {
  passed_on = Witness.passed_on()
  Witness.firsts().all(first => {
    at = passed_on.find(first.id) else return true
    above = passed_on[..at]
    expected_tag(above, first.id) == "ACK1" and first.earlier.all(id => above.has(id))
  })
}

fn with_watched_server(scene: fn()) {
  with_server(() => {
    always(nothing_is_accepted_twice, () => always(outbox_is_in_order, scene))
  })
}

fn payload_of(id: Id) -> u8 { u8.wrap(id.0 +% id.1) }

fn line_of(id: Id) -> Text { "{id.0} {id.1} {Int(payload_of(id)).hex(2)}" }

// This sender signs, with either of its keys.
const signer: u64 = 9
const signer_line = "{signer} {key_a} {key_b}"

// Each try has a socket of its own, so that a late reply isn't taken for a later try's.
fn try_sending(id: Id) -> Text {
  earlier = Witness.confirmed()
  Witness.note_send(id)
  link = "radio {Random.below(1 << 60)}"
  tag = if id.0 == signer {
    key = if Random.below(2) == 0 { key_a } else { key_b }
    as_unsigned(send_signed(key, id.0, id.1, [payload_of(id)], link))
  } else {
    send(id.0, id.1, [payload_of(id)], link)
  }

  Witness.note_reply(id, tag)

  // No crash moves a window back.
  expect expected_tag(earlier, id) != "OLD1" or tag is "OLD1" | ""
  tag
}

// The witness counts a signed reply as it does an unsigned one.
fn as_unsigned(tag: Str) -> Text {
  expect tag is "ACK2" | "DUP2" | "OLD2" | ""
  tag.replace("2", "1")
}

fn empty_outbox() {
  wait(1500ms)
  Witness.note_lines(take_outbox())
}

// Sends every reading again, and expects each to have been passed on once in all, unless it was too
// old before it arrived.
fn expect_exactly_once(ids: [Id]) {
  // Whatever a sensor was told had arrived is passed on with no help from it.
  confirmed = Witness.confirmed()
  power_loss()
  start([])
  empty_outbox()
  var accepted = Witness.passed_on()
  expect confirmed.all(id => accepted.has(id))

  // The outbox has now had all that was accepted, so it says just what each reply has to be.
  for id in ids {
    expected = expected_tag(accepted, id)
    expect try_sending(id) == expected
    if expected == "ACK1" { accepted.push(id) }
  }

  empty_outbox()
  expect Witness.passed_on() == accepted
}

// In the first three, no number leaves its window. In the others, the second pushes the first out,
// and the last is the lowest that's still inside.
fn each_three_readings() -> List<Id> {
  if each(false, true) { [(7, 1), (7, 1025), (7, 2)] } else { [(7, 1), (7, 900), (8, 1)] }
}

test "whatever fails, no number is accepted twice and no reading is lost" {
  ids = each_three_readings()
  with_watched_server(() => {
    simulate(() => {
      _ = tasks.map([ids[0], ids[0], ids[1]], try_sending)
      empty_outbox()
      _ = tasks.map(ids, try_sending)
      empty_outbox()
    })

    expect_exactly_once(ids)
  })
}

test "the same holds if it fails as it recovers or shuts down" {
  ids = each_three_readings()
  with_watched_server(() => {
    _ = try_sending(ids[0])
    simulate(() => {
      kill()
      start([])
      _ = tasks.map(ids, try_sending)
      send_sigterm()
      Witness.note_lines(take_outbox())
      start([])
    })

    expect_exactly_once(ids)
  })
}

test "the same holds if it fails as it makes a checkpoint" {
  ids = each_three_readings()
  with_watched_server(() => {
    // With a file in the outbox's way, the checkpoint finds one reading drafted and one waiting.
    write_file(batch_path(1), "")
    _ = try_sending(ids[0])
    wait(2s)
    _ = try_sending(ids[1])

    simulate(() => {
      make_checkpoint()
      _ = try_sending(ids[2])
    })

    remove_file(batch_path(1))
    expect_exactly_once(ids)
  })
}

test "the same holds as a window jumps ahead, with readings that come out of order" {
  // The jump to 5000 clears the window. After it, 3977 is just inside and 3976 is just outside.
  ids: List<Id> = [(8, 70), (7, 900), (7, 3), (7, 5000), (7, 3977), (7, 3976), (7, 900), (8, 5)]
  with_watched_server(() => {
    simulate(() => {
      for id in ids { _ = try_sending(id) }
      empty_outbox()
    })

    expect_exactly_once(ids)
  })
}

// If this were accepted, the signer's real numbers would be too old for good.
fn try_forging() -> Text {
  send(signer, 1_000_000, link: "forger {Random.below(1 << 60)}")
}

test "the same holds for signed readings, with a forger about" {
  ids: List<Id> = [(signer, 1), (signer, 1025), (7, 1)]
  with_watched_server(() => {
    start_with(signer_line)
    simulate(() => {
      (_, forged) = tasks.all(() => tasks.map([ids[0], ids[0], ids[2]], try_sending), try_forging)
      empty_outbox()
      _ = tasks.map(ids, try_sending)
      expect forged == "" and try_forging() == ""
    })

    expect_exactly_once(ids)
  })
}

test "whatever fails, a sender is shut out just if a signed reading of its was accepted" {
  has_checkpoint = each(false, true)
  with_watched_server(() => {
    start_with(signer_line)
    simulate(() => {
      _ = try_sending((signer, 1))
      if has_checkpoint { make_checkpoint() }
    })

    power_loss()
    start_with(none)
    empty_outbox()
    was_accepted = Witness.passed_on() == [(signer, 1)]
    expect was_accepted or Witness.confirmed().is_empty()
    expect try_forging() == if was_accepted { "" } else { "ACK1" }
  })
}

// Replays a number that has been accepted, and returns the highest that its reply gave.
fn try_asking(id: Id) -> u64? {
  known = expected_highest(Witness.confirmed(), id.0) else panic("the number was confirmed")
  key: Str? = if id.0 == signer { key_b } else { none }
  (tag, highest) = ask(key, id.0, id.1, "21.5C 40%RH", "radio {Random.below(1 << 60)}")
  expect tag == "" or (highest is some(number) and number >= known)
  highest
}

test "whatever fails, a highest that was told stays accepted, and a restart's is exact" {
  (sender, has_checkpoint) = each((u64(7), false), (signer, true))
  first: Id = (sender, 1)
  with_watched_server(() => {
    start_with(signer_line, ["--tell-highest"])
    _ = try_sending(first)
    told = simulate(() => {
      (_, during) = tasks.all(
        () => tasks.map([(sender, u64(2000)), (8, 5000), (sender, 1999)], try_sending),
        () => try_asking(first),
      )

      if has_checkpoint { make_checkpoint() }
      [during, try_asking(first)]
    })

    power_loss()
    start([])
    empty_outbox()
    accepted = Witness.passed_on()
    expect told.filter_map(highest => highest).all(number => accepted.has((sender, number)))
    expect try_asking(first) == expected_highest(accepted, sender)
  })
}
