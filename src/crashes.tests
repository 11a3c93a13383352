// Sensors resend and a reader empties the outbox, while the server is killed, loses power or has
// its disk fail at each of its steps.
import tasks
import server/scenarios { kill, power_loss, remove_file, send_sigterm, start, wait, write_file }
import ./helpers { batch_path, flags, send, take_outbox }
import ./main

type Id = (u64, u64)

// What the sensors and the reader have seen, which no crash of the server takes back.
shared port Witness = Seen { note_reply, note_lines, acknowledged, confirmed, lines }

type Seen { replies: List<(Id, Text)> = [], taken: List<Text> = [] }

fn Seen.note_reply(edit self, id: Id, tag: Text) { @replies.push((id, tag)) }

fn Seen.note_lines(edit self, lines: List<Text>) { @taken.extend(lines) }

fn Seen.acknowledged(self) -> List<Id> {
  @replies.filter(((_, tag)) => tag == "ACK1").map(((id, _)) => id)
}

fn Seen.confirmed(self) -> List<Id> {
  @replies.filter(((_, tag)) => tag is "ACK1" | "DUP1").map(((id, _)) => id)
}

fn Seen.lines(self) -> List<Text> { @taken }

with scenarios, Witness = Seen {}

fn nothing_is_accepted_twice() -> Bool {
  acknowledged = Witness.acknowledged()
  lines = Witness.lines()
  Set.of(acknowledged).size == acknowledged.size and Set.of(lines).size == lines.size
}

// Each try has a socket of its own, so that a late reply isn't taken for a later try's.
fn try_sending(id: Id) {
  Witness.note_reply(id, send(id.0, id.1, "x", link: "radio {Random.below(1 << 60)}"))
}

fn empty_outbox() {
  wait(1500ms)
  Witness.note_lines(take_outbox())
}

fn line_of(id: Id) -> Text { "{id.0} {id.1} 78" }

// Sends every reading again, and expects each to have been passed on once in all.
fn expect_exactly_once(ids: [Id]) {
  // Whatever a sensor was told had arrived is passed on with no help from it.
  confirmed = Witness.confirmed()
  power_loss()
  start([])
  empty_outbox()
  expect confirmed.all(id => Witness.lines().has(line_of(id)))

  for id in ids { try_sending(id) }
  empty_outbox()
  expect Witness.lines().sorted() == ids.map(line_of).sorted()
}

test "whatever fails, no number is accepted twice and no reading is lost" {
  ids: List<Id> = [(7, 1), (7, 900), (8, 1)]
  scenarios.run(main.main, settings: flags, () => always(nothing_is_accepted_twice, () => {
    simulate(() => {
      _ = tasks.map([ids[0], ids[0], ids[1]], try_sending)
      empty_outbox()
      _ = tasks.map(ids, try_sending)
      empty_outbox()
    })

    expect_exactly_once(ids)
  }))
}

test "the same holds if it fails as it recovers or shuts down" {
  ids: List<Id> = [(7, 1), (7, 900), (8, 1)]
  scenarios.run(main.main, settings: flags, () => always(nothing_is_accepted_twice, () => {
    try_sending(ids[0])
    simulate(() => {
      kill()
      start([])
      _ = tasks.map(ids, try_sending)
      send_sigterm()
      Witness.note_lines(take_outbox())
      start([])
    })

    expect_exactly_once(ids)
  }))
}

test "the same holds if it fails as it makes a checkpoint" {
  ids: List<Id> = [(7, 1), (7, 900), (8, 1)]
  scenarios.run(main.main, settings: flags, () => always(nothing_is_accepted_twice, () => {
    // With a file in the outbox's way, the checkpoint finds one reading drafted and one waiting.
    write_file(batch_path(1), "")
    try_sending(ids[0])
    wait(2s)
    try_sending(ids[1])

    simulate(() => {
      wait(61m, jumps: 3)  // The log makes a checkpoint after an hour.
      try_sending(ids[2])
    })

    remove_file(batch_path(1))
    expect_exactly_once(ids)
  }))
}
