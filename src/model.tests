// Runs generated steps on the real server, and on a plain list of all that was accepted.
import codec
import server/scenarios { start, wait }
import ./helpers {
  Id, Stop, Told, ask, expected_highest, expected_tag, key_a, key_b, make_checkpoint, send,
  start_with, stop, take_outbox, with_server,
}

with scenarios

type Sender = u64 where it < 2

// Each number is at or beside a multiple of half a window, so that many fall on a window's edge.
type HalfWindows = u64 where it < 6
type Offset = u64 where it < 2
type Arrival = (Sender, HalfWindows, Offset, u8)

type Pause = nothing | batch | checkpoint
type Event = pause(Pause) | stop(Stop)

// Some readings arrive, and then something happens to the server.
type Arrivals = List<Arrival> where it.size <= 6
type Rounds = List<(Arrivals, Event)> where it.size <= 8

fn cause(event: Event) {
  match event {
    :pause(:nothing) => {}
    :pause(:batch) => wait(1500ms)
    :pause(:checkpoint) => make_checkpoint()
    :stop(how) => stop(how)
  }
}

test "the replies and the outbox agree with a plain list" (rounds: Rounds, is_near_top: Bool) {
  lowest = if is_near_top { u64.max_value() - (5 * 512 + 1) } else { 0 }
  with_server(() => {
    var accepted = List<Id>(), expected_lines = List<Text>(), lines = List<Text>()
    for (arrivals, event) in rounds {
      for (sender, half_windows, offset, payload) in arrivals {
        number = lowest + half_windows * 512 + offset
        expected = expected_tag(accepted, (sender, number))
        expect send(sender, number, [payload]) == expected
        if expected == "ACK1" {
          accepted.push((sender, number))
          expected_lines.push("{sender} {number} {Int(payload).hex(2)}")
        }
      }

      cause(event)
      if event is :stop(_) { start([]) }
      lines.extend(take_outbox())
    }

    wait(1500ms)
    expect lines + take_outbox() == expected_lines
  })
}

// ## With keys and options, which change at each start

type KeyName = a | b
type KeyNames = List<KeyName> where it.size <= 2
type MaxSenders = Size where it <= 2

// `keys` has each sender's, and is none for a start without --keys.
data Options {
  keys: [KeyNames; 2]?,
  is_signed_only: Bool,
  max_senders: MaxSenders,
  tells_highest: Bool,
}

// The Bool says whether the payload has 8 bytes, or just 7.
type SignedArrivals = List<(Sender, HalfWindows, Offset, KeyName?, Bool)> where it.size <= 8
type Runs = List<(Options, SignedArrivals, Bool, Event)> where it.size <= 5

fn hex_of(name: KeyName) -> Text {
  if name is :a { key_a } else { key_b }
}

fn start_with_options(options: Options) {
  limit = "--max-senders={options.max_senders}"
  var arguments: List<Str> = [limit]
  if options.tells_highest { arguments.push("--tell-highest") }
  keys = options.keys else return start_with(none, arguments)
  var lines = ""
  for sender, names in keys {
    if not names.is_empty() { lines.add("{sender} {names.map(hex_of).join(" ")}\n") }
  }

  if options.is_signed_only { arguments.push("--signed-only") }
  start_with(lines, arguments)
}

type Model { accepted: List<Id> = [], signers: Set<u64> = Set(), lines: List<Text> = [] }

fn Model.receive(edit self, options: Options, id: Id, signed_with: KeyName?, payload: Str) -> Told {
  keys: List<KeyName> = if options.keys is some(all) { all[Int(id.0)] } else { [] }
  is_refused = if signed_with is some(key) {
    not keys.has(key)
  } else {
    not keys.is_empty()
      or @signers.has(id.0)
      or (options.keys is not none and options.is_signed_only)
  }

  senders = Set.of(@accepted.map(((sender, _)) => sender))
  has_room = senders.has(id.0) or not keys.is_empty() or senders.size < options.max_senders
  if is_refused or not has_room { return ("", none) }

  tag = expected_tag(@accepted, id)
  if tag == "ACK1" {
    @accepted.push(id)
    @lines.push("{id.0} {id.1} {codec.hex(payload)}")
    if signed_with is not none { @signers.add(id.0) }
  }

  is_told = options.tells_highest and tag != "ACK1" and payload.size >= 8
  highest = if is_told { expected_highest(@accepted, id.0) } else { none }
  (if signed_with is none { tag } else { tag.replace("1", "2") }, highest)
}

test "they agree too as senders gain, change and lose keys, and are told their highest" (
  runs: Runs,
) {
  with_server(() => {
    var model = Model {}, lines = List<Text>()
    for (options, arrivals, has_checkpoint, event) in runs {
      start_with_options(options)
      for (sender, half_windows, offset, signed_with, is_long) in arrivals {
        number = half_windows * 512 + offset
        payload = if is_long { "21.5C 40" } else { "21.5C 4" }
        expect ask(signed_with.map(hex_of), sender, number, payload)
          == model.receive(options, (sender, number), signed_with, payload)
      }

      if has_checkpoint { make_checkpoint() }
      cause(event)
      lines.extend(take_outbox())
    }

    start_with(none)
    wait(1500ms)
    expect lines + take_outbox() == model.lines
  })
}
