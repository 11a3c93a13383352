// All that the server knows. It only changes by applying a record, whether that's new or is being
// read back from the log, so a restart arrives at the same state.
must only panic explicitly

import bytes { Bytes }
import ./protocol { Reading, Verdict }
import ./window { Window }

// A sender is never forgotten, since its old numbers could then be accepted again.
pub type State { windows: Map<u64, Window> = Map() }

pub type Record =
  | accepted(Reading)
  | window(sender: u64, window: Window)  // Only a snapshot has this.

pub Record is Bytes

pub fn State.new() -> State { State {} }

pub spec fn State.is_spent(self, sender: u64, number: u64) -> Bool {
  @windows.get(sender) is some(found) and found.is_spent(number)
}

pub fn State.judge(self, reading: Reading) -> Verdict {
  claim (result is :accepted) == not @is_spent(reading.sender, reading.number)

  @windows.get(reading.sender)?.judge(reading.number) else :accepted
}

// Returns false for a record that can't follow the earlier ones, which means that a log is damaged.
pub fn State.apply(edit self, record: Record) -> Bool {
  // **At most once.** No record makes a spent number new again.
  claim every sender: u64, number: u64 {
    if (old self).is_spent(sender, number) { @is_spent(sender, number) }
  }

  // A number is accepted exactly when it isn't spent. That spends it, and affects no other sender.
  claim if record is :accepted(reading) {
    result == not (old self).is_spent(reading.sender, reading.number)
      and @is_spent(reading.sender, reading.number)
      and every other: u64 {
        other == reading.sender or @windows.get(other) == (old @windows).get(other)
      }
  }

  match record {
    :accepted(reading) => {
      if @judge(reading) is not :accepted { return false }
      @windows.get_or_insert(reading.sender, Window.new()).mark(reading.number)
    }
    :window(sender, saved) => {
      if @windows.has(sender) { return false }
      @windows[sender] = saved
    }
  }

  true
}

// Calls `put` with records that rebuild this state from a new one.
pub fn State.snapshot(self, put: fn(Record)) {
  for sender, each_window in @windows { put(:window(sender, each_window)) }
}
