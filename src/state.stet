// All that the server knows, and the rules for changing it.
must only panic explicitly

import ./protocol { Reading, Verdict }
import ./window { Window }

pub shared port Shared = State { offer }

// A sender is never forgotten, since its old numbers could then be accepted again.
pub type State { windows: Map<u64, Window> = Map() }

pub fn State.new() -> State { State {} }

spec fn State.is_spent(self, sender: u64, number: u64) -> Bool {
  @windows.get(sender) is some(found) and found.is_spent(number)
}

fn State.judge(self, reading: Reading) -> Verdict {
  claim (result is :accepted) == not @is_spent(reading.sender, reading.number)

  @windows.get(reading.sender)?.judge(reading.number) else :accepted
}

fn State.accept(edit self, reading: Reading) {
  require @judge(reading) is :accepted

  @windows.get_or_insert(reading.sender, Window.new()).mark(reading.number)
}

pub fn State.offer(edit self, reading: Reading) -> Verdict {
  // A number is accepted exactly when it isn't spent. It's spent from then on.
  claim (result is :accepted) == not (old self).is_spent(reading.sender, reading.number)
  claim @is_spent(reading.sender, reading.number)
  claim every sender: u64, number: u64 {
    if (old self).is_spent(sender, number) { @is_spent(sender, number) }
  }

  // No sender affects another.
  claim every other: u64 {
    other == reading.sender or @windows.get(other) == (old @windows).get(other)
  }

  verdict = @judge(reading)
  if verdict is :accepted { @accept(reading) }
  verdict
}
