// Runs generated steps on the real server, and on a plain list of all that was accepted.
import server/scenarios { kill, power_loss, send_sigterm, start, wait }
import ./helpers { Id, expected_tag, flags, send, take_outbox }
import ./main

with scenarios

type Sender = u64 where it < 2

// Each number is at or beside a multiple of half a window, so that many fall on a window's edge.
type HalfWindows = u64 where it < 6
type Offset = u64 where it < 2
type Arrival = (Sender, HalfWindows, Offset, u8)

type Event = nothing | batch | checkpoint | kill | power_loss | shutdown

// Some readings arrive, and then something happens to the server.
type Arrivals = List<Arrival> where it.size <= 6
type Rounds = List<(Arrivals, Event)> where it.size <= 8

fn cause(event: Event) {
  match event {
    :nothing => {}
    :batch => wait(1500ms)
    :checkpoint => wait(61m, jumps: 3)
    :kill => kill()
    :power_loss => power_loss()
    :shutdown => send_sigterm()
  }

  if event is :kill | :power_loss | :shutdown { start([]) }
}

test "the replies and the outbox agree with a plain list" (rounds: Rounds, is_near_top: Bool) {
  lowest = if is_near_top { u64.max_value() - (5 * 512 + 1) } else { 0 }
  scenarios.run(main.main, settings: flags, () => {
    var accepted = List<Id>(), expected_lines = List<Text>(), lines = List<Text>()
    for (arrivals, event) in rounds {
      for (sender, half_windows, offset, payload) in arrivals {
        number = lowest + half_windows * 512 + offset
        expected = expected_tag(accepted, (sender, number))
        expect send(sender, number, [payload]) == expected
        if expected == "ACK1" {
          accepted.push((sender, number))
          expected_lines.push("{sender} {number} {Int(payload).hex(2)}")
        }
      }

      cause(event)
      lines.extend(take_outbox())
    }

    wait(1500ms)
    expect lines + take_outbox() == expected_lines
  })
}
