// What a restart gets back, given that the log keeps what it has synced. These are only proofs.
import ./history
import ./state { Record, State }

// **A snapshot loses nothing.** A restart takes it, and gets what the whole log would have given.
pub proof fn snapshot_stands_for_log(state: State) {
  claim history.is_valid(state.snapshot_records())
  claim history.are_equivalent(state.snapshot_records(), state.log)

  records = state.snapshot_records()
  window_count = records.size - 1 - state.backlog.size
  prove every size in 0..records.size {
    history.backlog(records[..size]) == state.backlog[..max(size - window_count, 0)]
  }

  prove every sender: u64 { history.highest(records, sender) == state.highest(sender) } by {
    prove every record in records {
      if history.highest_in(record, sender) is some(number) { state.highest(sender) == number }
    }

    prove if state.knows(sender) {
      any record in records { history.highest_in(record, sender) is not none }
    }
  }
}

// **At most once across a crash.** `synced` is the state at some sync, and `unsynced` is whatever
// part of the later records reached the disk. `saved` is the state at the last checkpoint, if there
// was one. The restart has spent every number that `synced` had, so this holds through any number
// of crashes. It also has just the readings waiting that the records left, in their order, and just
// the highest numbers that they give.
pub proof fn nothing_synced_is_forgotten(
  synced: State,
  unsynced: [Record],
  saved: State?,
  restarted: State,
) {
  spec written = synced.log + unsynced

  require if saved is some(state) { state.log.is_prefix_of(written) }
  require restarted.log == on_disk(written, saved)

  claim every sender: u64, number: u64 {
    if synced.is_spent(sender, number) { restarted.is_spent(sender, number) }
  }

  // **Signed for good.** Nor does it forget that a sender has had a signed reading accepted.
  claim every sender: u64 {
    if synced.has_signed(sender) { restarted.has_signed(sender) }
  }

  // **No going back.** Nor is a sender's highest ever lower than one that it may have been told.
  claim every sender: u64 {
    if synced.highest(sender) is some(told) {
      restarted.highest(sender) is some(highest) and highest >= told
    }
  }

  claim history.are_equivalent(restarted.log, written)

  if saved is some(state) {
    snapshot_stands_for_log(state)
    stay_equivalent(state.snapshot_records(), state.log, written[state.log.size..])
  }
}

// **A restart isn't refused.** Wherever a crash cuts the log short, each record that's left can
// follow those before it.
pub proof fn what_is_left_is_valid(running: State, size: Size, saved: State?) {
  require size <= running.log.size
  require if saved is some(state) { state.log.is_prefix_of(running.log[..size]) }
  claim history.is_valid(on_disk(running.log[..size], saved))

  if saved is some(state) {
    snapshot_stands_for_log(state)
    stay_valid(state.snapshot_records(), state.log, running.log[state.log.size..size])
  }
}

// What server/wal is taken to hold: a checkpoint in place of the records that were written before
// it.
spec fn on_disk(written: [Record], saved: State?) -> [Record] {
  state = saved else return written
  state.snapshot_records() + written[min(state.log.size, written.size)..]
}

proof fn stay_equivalent(a: [Record], b: [Record], later: [Record]) {
  require history.are_equivalent(a, b)
  claim history.are_equivalent(a + later, b + later)

  if later.size > 0 { stay_equivalent(a, b, later[..later.size - 1]) }
}

proof fn stay_valid(a: [Record], b: [Record], later: [Record]) {
  require history.are_equivalent(a, b), history.is_valid(a), history.is_valid(b + later)
  claim history.is_valid(a + later)

  if later.size > 0 {
    stay_valid(a, b, later[..later.size - 1])
    stay_equivalent(a, b, later[..later.size - 1])
  }
}
