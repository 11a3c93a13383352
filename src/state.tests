// With few senders and numbers, generated readings often repeat.
type Sender = u64 where it < 3
type Step = u64 where it < 8

// The Bool says whether the reading was signed.
type Arrival = (Sender, Step, Bool)

fn state_after(arrivals: [Arrival]) -> State {
  var state = State.new()
  for (sender, step, is_signed) in arrivals {
    reading = Reading { sender, number: step * 300, payload: [1, 2] }
    _ = state.apply(if is_signed { :accepted_signed(reading) } else { :accepted(reading) })
  }

  state
}

test "a snapshot's bytes rebuild the state" (arrivals: List<Arrival>, drafted: Step) {
  var state = state_after(arrivals)
  _ = state.apply(:drafted(Int(drafted)))
  var rebuilt = State.new()
  state.snapshot(record => {
    expect bytes.try_decode<Record>(bytes.encode(record)) is some(decoded)
      and rebuilt.apply(decoded)
  })

  // This names every field, so that a new one can't be left out.
  State { windows, signers, backlog, backlog_bytes, batch_count, log: _ } = rebuilt
  expect windows == state.windows and signers == state.signers and batch_count == state.batch_count
  expect backlog == state.backlog and backlog_bytes == state.backlog_bytes
}

test "each sender's highest is its own, and a late reading doesn't lower it" {
  state = state_after([(0, 0, false), (1, 3, false), (1, 2, true), (2, 1, true), (2, 7, true)])
  expect state.highest(0) == 0 and state.highest(1) == 900 and state.highest(2) == 2100
  expect state.highest(3) is none
}

test "a log can't accept a number twice, replace a window or draft what it lacks" {
  var state = state_after([(1, 0, false)])
  expect not state.apply(:accepted(Reading { sender: 1, number: 0, payload: [] }))
  expect not state.apply(:accepted_signed(Reading { sender: 1, number: 0, payload: [] }))
  expect not state.apply(:window(1, Window.new()))
  expect not state.apply(:signed_window(1, Window.new()))
  expect not state.apply(:drafted(2))
}

test "a log can't accept an unsigned reading from a sender that has signed" {
  var state = state_after([(1, 0, false), (1, 1, true), (2, 0, false)])
  expect not state.apply(:accepted(Reading { sender: 1, number: 5000, payload: [] }))
  expect state.apply(:accepted(Reading { sender: 2, number: 5000, payload: [] }))
}
