// All that the server knows. It only changes by applying a record, whether that's new or is being
// read back from the log, so a restart arrives at the same state.
must only panic explicitly

import bytes { Bytes }
import ./history
import ./protocol { Reading, Verdict }
import ./window { Window }

pub type State {
  // A sender is never forgotten, since its old numbers could then be accepted again.
  windows: Map<u64, Window> = Map(),

  // The senders that have ever had a signed reading accepted.
  signers: Set<u64> = Set(),

  // The accepted readings that aren't in a batch yet, oldest first.
  pub readonly backlog: List<Reading> = [],
  pub readonly backlog_bytes: Size = 0,

  // How many batches have been drafted, which is also the number of the last.
  pub readonly batch_count: Size = 0,

  // Every record that has been applied. Only proofs have this, so it takes no memory.
  pub readonly log: ProofOnly<List<Record>> = proof_only([]),
}
  claim @backlog_bytes == @backlog.sum(reading => footprint(reading))
  // **The log decides.** A state is just what its records say, so a restart that replays them gives
  // the same verdicts and has the same readings waiting.
  claim every sender: u64, number: u64 {
    @verdict(sender, number) == history.verdict(@log, sender, number)
  }
  claim every sender: u64 { @highest(sender) == history.highest(@log, sender) }
  claim every sender: u64 { @windows.has(sender) == history.knows(@log, sender) }
  claim every sender: u64 { @has_signed(sender) == history.has_signed(@log, sender) }
  claim @windows.size == history.sender_count(@log)
  claim @backlog == history.backlog(@log) and @batch_count == history.batch_count(@log)
  claim history.is_valid(@log)

// About how much memory a reading takes while it waits.
fn footprint(reading: Reading) -> Size { 64 + reading.payload.size }

pub type Record =
  | accepted(Reading)
  | accepted_signed(Reading)  // It's one record, so no crash can keep the number but lose the fact.
  | drafted(count: Size)  // The next batch has this many readings, from the front of the backlog.

  // Only a snapshot has these, except that a first start repeats the count of batches.
  | window(sender: u64, window: Window)
  | signed_window(sender: u64, window: Window)  // Its sender has had a signed reading accepted.
  | waiting(Reading)
  | batch_count(Size)

pub Record is Bytes

pub fn State.new() -> State {
  claim every sender: u64, number: u64 { not result.is_spent(sender, number) }
  claim result.log.is_empty()

  State {}
}

pub fn State.sender_count(self) -> Size { @windows.size }

pub fn State.knows(self, sender: u64) -> Bool { @windows.has(sender) }

pub fn State.has_signed(self, sender: u64) -> Bool { @signers.has(sender) }

// The highest number that the sender has had accepted, or none if it has had none.
pub fn State.highest(self, sender: u64) -> u64? { @windows.get(sender)?.highest }

pub spec fn State.is_spent(self, sender: u64, number: u64) -> Bool {
  @windows.get(sender) is some(found) and found.is_spent(number)
}

pub spec fn State.verdict(self, sender: u64, number: u64) -> Verdict {
  found = @windows.get(sender) else return :accepted
  if found.is_too_old(number) { return :too_old }
  if found.remembers(number) { :duplicate } else { :accepted }
}

pub fn State.judge(self, reading: Reading) -> Verdict {
  claim result == history.verdict(@log, reading.sender, reading.number)
  claim (result is :accepted) == not @is_spent(reading.sender, reading.number)

  // A sender stops resending a duplicate, so that's only said of a number that really arrived.
  claim (result is :duplicate)
    == (@windows.get(reading.sender) is some(found) and found.remembers(reading.number))

  @windows.get(reading.sender)?.judge(reading.number) else :accepted
}

// Returns false for a record that can't follow the earlier ones, which means that a log is damaged.
pub fn State.apply(edit self, record: Record) -> Bool {
  claim result == history.can_follow(old @log, record)
  claim @log == if result { old @log + [record] } else { old @log }

  // **At most once.** No record makes a spent number new again.
  claim every sender: u64, number: u64 {
    if (old self).is_spent(sender, number) { @is_spent(sender, number) }
  }

  // **Signed for good.** No record lets a sender go back to unsigned readings, and no unsigned one
  // is accepted from a sender that has signed.
  claim every sender: u64 {
    if (old self).has_signed(sender) { @has_signed(sender) }
  }

  spec is_downgrade = record is :accepted(unsigned) and (old self).has_signed(unsigned.sender)
  claim if is_downgrade { not result }

  // Otherwise a number is accepted exactly when it isn't spent. That spends it, and affects no
  // other sender.
  claim if not is_downgrade and record is :accepted(reading) | :accepted_signed(reading) {
    result == not (old self).is_spent(reading.sender, reading.number)
      and @is_spent(reading.sender, reading.number)
      and every other: u64 {
        other == reading.sender or @windows.get(other) == (old @windows).get(other)
      }
  }

  // **No false replays.** The only other numbers that it spends are those 1024 or more below it.
  claim if result and record is :accepted(reading) | :accepted_signed(reading) {
    every number: u64 {
      @is_spent(reading.sender, number)
        == ((old self).is_spent(reading.sender, number)
          or number == reading.number
          or reading.number - number >= 1024)
    }
  }

  // A refused record spends nothing, and nor does a batch.
  claim if not result or record is :drafted(_) { identical(@windows, old @windows) }

  // An accepted reading joins the backlog once, and a replay doesn't. A batch removes just its own.
  claim if not result { @backlog == old @backlog }
  claim if result and record is :accepted(reading) | :accepted_signed(reading) {
    @backlog == old @backlog + [reading]
  }

  claim if result and record is :drafted(count) {
    @backlog == (old @backlog)[count..] and @batch_count == old @batch_count + 1
  }

  match record {
    :accepted(reading) | :accepted_signed(reading) => {
      if record is :accepted(_) and @has_signed(reading.sender) { return false }
      if @judge(reading) is not :accepted { return false }
      @windows.get_or_insert(reading.sender, Window.new()).mark(reading.number)
      if record is :accepted_signed(_) { @signers.add(reading.sender) }
      enqueue(edit @backlog, edit @backlog_bytes, reading)
    }
    :drafted(count) => {
      if count > @backlog.size { return false }
      @batch_count = Size.of(@batch_count + 1) else return false
      dequeue(edit @backlog, edit @backlog_bytes, count)
    }
    :window(sender, saved) | :signed_window(sender, saved) => {
      if @windows.has(sender) { return false }
      @windows[sender] = saved
      if record is :signed_window(_, _) { @signers.add(sender) }
    }
    :waiting(reading) => enqueue(edit @backlog, edit @backlog_bytes, reading)
    :batch_count(count) => @batch_count = count
  }

  @log = proof_only(@log + [record])
  true
}

fn enqueue(edit backlog: List<Reading>, edit total_bytes: Size, reading: Reading) {
  backlog.push(reading)
  total_bytes = Size.of(total_bytes + footprint(reading)) else panic("it fits in memory")
}

fn dequeue(edit backlog: List<Reading>, edit total_bytes: Size, count: Size) {
  require count <= backlog.size

  freed = backlog[..count].sum(reading => i128(footprint(reading)))
  total_bytes = Size.of(total_bytes - freed) else panic("it's part of the total")
  backlog.remove_range(0, count)
  backlog.shrink_to_fit()  // Spare capacity would take the room of new senders.
}

// Records that rebuild this state from a new one.
pub spec fn State.snapshot_records(self) -> [Record] {
  @windows.entry_list().map(entry => @window_record(entry.key, entry.value))
    + @backlog.map(reading => Record.waiting(reading))
    + [Record.batch_count(@batch_count)]
}

// Calls `put` with each of `snapshot_records`, as `LoggedState.dump` claims.
pub fn State.snapshot(self, put: fn(Record)) {
  for sender, each_window in @windows { put(@window_record(sender, each_window)) }
  for reading in @backlog { put(:waiting(reading)) }
  put(:batch_count(@batch_count))
}

fn State.window_record(self, sender: u64, saved: Window) -> Record {
  if @has_signed(sender) { :signed_window(sender, saved) } else { :window(sender, saved) }
}
