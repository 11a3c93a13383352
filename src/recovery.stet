// What a restart gets back, given that the log keeps what it has synced. These are only proofs.
import ./history
import ./state { Record, State }

// **A snapshot loses nothing.** A restart takes it, and gets what the whole log would have given.
pub proof fn snapshot_stands_for_log(state: State) {
  claim history.is_valid(state.snapshot_records())
  claim history.are_equivalent(state.snapshot_records(), state.log)

  records = state.snapshot_records()
  window_count = records.size - 1 - state.backlog.size
  prove every size in 0..records.size {
    history.backlog(records[..size]) == state.backlog[..max(size - window_count, 0)]
  }
}
