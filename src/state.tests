// With few senders and numbers, generated readings often repeat.
type Sender = u64 where it < 3
type Step = u64 where it < 8

fn state_after(arrivals: [(Sender, Step)]) -> State {
  var state = State.new()
  for (sender, step) in arrivals {
    _ = state.apply(:accepted(Reading { sender, number: step * 300, payload: [1, 2] }))
  }

  state
}

test "a snapshot's bytes rebuild the state" (arrivals: List<(Sender, Step)>, drafted: Step) {
  var state = state_after(arrivals)
  _ = state.apply(:drafted(Int(drafted)))
  var rebuilt = State.new()
  state.snapshot(record => {
    expect bytes.try_decode<Record>(bytes.encode(record)) is some(decoded)
      and rebuilt.apply(decoded)
  })

  // This names every field, so that a new one can't be left out.
  State { windows, backlog, backlog_bytes, batch_count, log: _ } = rebuilt
  expect windows == state.windows and batch_count == state.batch_count
  expect backlog == state.backlog and backlog_bytes == state.backlog_bytes
}

test "a log can't accept a number twice, replace a window or draft what it lacks" {
  var state = state_after([(1, 0)])
  expect not state.apply(:accepted(Reading { sender: 1, number: 0, payload: [] }))
  expect not state.apply(:window(1, Window.new()))
  expect not state.apply(:drafted(2))
}
