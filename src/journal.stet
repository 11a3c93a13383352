// Keeps the state and its write-ahead log in step. A change made here isn't on disk until
// `wal.wait_synced` says so.
must only panic explicitly

import bytes
import error
import system
import server/config
import server/wal
import ./admission { Policy, Refusal }
import ./history
import ./log_files
import ./protocol { Message, Reading, Verdict }
import ./signing_key { Key }
import ./state { Record, State }

pub shared port Journal = LoggedState {
  offer,
  batch_count,
  next_batch,
  note_draft,
  note_start,
  dump,
}

const max_backlog_bytes = 32 << 20

pub type LoggedState { state: State, max_senders: Size, policy: Policy }
  // **In step.** A change writes the one record that it applies. With no write, nothing changes.
  claim every method {
    wal.write.calls.size <= 1
      and if wal.write returned _ {
        @state.log.last() is some(record)
          and @state.log == old @state.log + [record]
          and every wal.write(encoded) returned _ { bytes.spells(encoded, record) }
      } else {
        identical(@state, old @state)
      }
  }
  claim every method { identical(@policy, old @policy) }

// Why a new reading can't be taken in for now.
pub table NoRoom   | explanation: Literal {
  too_many_senders | "there are as many senders as --max-senders allows"
  low_memory       | "there's no memory for another sender"
  backlog_full     | "too many readings are waiting to be passed on"
}

pub NoRoom is Shown {
  fn text(self) -> LogLine { "{@explanation}" }
}

pub data Answer {
  verdict: Verdict,
  key: Key?,      // the one that signed the reading, if it was signed
  highest: u64?,  // the sender's highest number, if the reading was dropped
}

pub data Batch { number: Size, readings: List<Reading> }

// Rebuilds the state from the log in the data folder.
pub fn open(
  data_folder: Path,
  max_senders: Size,
  take policy: Policy,
) -> (wal.Writer, LoggedState) {
  // The state has each record that was replayed, and nothing else.
  claim if succeeds {
    result.1.state.log.size == replay.calls.count(call => call.result == true)
      and every replay(state, _) returned _ { state.log.is_prefix_of(result.1.state.log) }
  }

  claim if succeeds {
    result.1.max_senders == max_senders and identical(result.1.policy, old policy)
  }

  var recovered = State.new()
  log = log_files.open(data_folder, encoded => {
    claim replay(_, encoded) returned result

    replay(edit recovered, encoded)
  })

  (log, LoggedState { state: recovered, max_senders, policy })
}

// Returns false if the log is damaged.
fn replay(edit state: State, encoded: [u8]) -> Bool {
  // What `commit` or `dump` wrote is applied as the record that it was.
  claim every record: Record {
    if bytes.spells(encoded, record) {
      result == history.can_follow(old state.log, record)
        and if result { state.log == old state.log + [record] }
    }
  }

  state.apply(bytes.try_decode<Record>(encoded) else return false)
}

// Returns once every change so far is on disk.
pub fn wait_until_synced() {
  if not wal.wait_synced(wal.last_seq()) { fail error.other("the log can't be synced") }
}

// Syncs the log and keeps it short, until it's canceled.
pub fn run_writer() {
  wal.run_writer(
    checkpoint => {
      claim Journal.dump.calls.size == 1

      Journal.dump(checkpoint)
    },
    encoded => bytes.try_decode<Record>(encoded) is not none,
  )
}

// Judges a reading, and logs it if it's accepted. If this fails, it wasn't, and may be offered
// again. The claims are grouped by rule, and all but the last have their names in NOTES.md.
pub fn LoggedState.offer(edit self, message: Message) -> Answer
    fails Refusal | NoRoom | system.FsError {
  spec reading = message.reading
  spec is_allowed =
    (old @policy).allows(message, history.has_signed(old @state.log, reading.sender))
  spec is_new = not (old @state).is_spent(reading.sender, reading.number)
  spec is_known = (old @state).knows(reading.sender)
  spec has_room = (old self).has_room_for(reading.sender)

  // **Only its own sender.** A reading is refused just when the policy says so, even as a replay.
  claim (fails Refusal) == not is_allowed
  claim if succeeds { @policy.is_reply_key(message, result.key) }

  // Nothing but a genuine reading changes anything for a sender that has a key, or has ever signed.
  claim if @policy.keyring.has(reading.sender) or (old @state).has_signed(reading.sender) {
    @policy.is_genuine(message) or (fails and identical(@state, old @state))
  }

  // **At most once.** The verdict is the one that the log calls for. Just a new number is accepted,
  // and it's then spent.
  claim if succeeds {
    result.verdict == history.verdict(old @state.log, reading.sender, reading.number)
      and (result.verdict is :accepted) == is_new
      and @state.is_spent(reading.sender, reading.number)
  }

  // **No false replays.** No verdict changes, apart from those that accepting it has to change.
  claim if succeeds and result.verdict is :accepted {
    every sender: u64, number: u64 {
      @state.verdict(sender, number) == verdict_after(old @state, reading, sender, number)
    }
  }

  // **Passed on once.** An accepted reading goes whole into the log and the backlog. A replay or a
  // failure changes nothing.
  claim if succeeds and result.verdict is :accepted {
    @state.log == old @state.log + [record_of(message)]
      and @state.backlog == old @state.backlog + [reading]
      and @state.batch_count == old @state.batch_count
  } else {
    identical(@state, old @state)
  }

  // **The true highest.** Just a reading that's dropped is given one, which is its own sender's in
  // the log. A sensor that goes on from there has none of its new numbers taken for a replay.
  claim if succeeds {
    if result.highest is some(highest) {
      result.verdict is not :accepted
        and history.highest(old @state.log, reading.sender) == highest
        and every number: u64 {
          if number > highest { not @state.is_spent(reading.sender, number) }
        }
    } else {
      result.verdict is :accepted
    }
  }

  // **Room.** Unless it's refused, a replay always gets its verdict. A new reading does just if
  // there's room and the log takes it.
  claim if fails and is_allowed {
    is_new
      and (wal.write failed _
        or not has_room
        or (not is_known and config.has_memory_for_growth returned false))
  } else if succeeds and result.verdict is :accepted {
    has_room and (is_known or config.has_memory_for_growth returned true)
  }

  sender = message.reading.sender
  key = @policy.admit(message, @state.has_signed(sender))
  verdict = @state.judge(message.reading)
  if verdict is not :accepted {
    return Answer { verdict, key, highest: @state.highest(sender) }
  }

  @check_room_for(sender)
  @commit(if key is none { :accepted(message.reading) } else { :accepted_signed(message.reading) })
  Answer { verdict, key, highest: none }
}

// Accepting a reading spends only its own number and those 1024 or more below it, and only for its
// own sender.
spec fn verdict_after(earlier: State, accepted: Reading, sender: u64, number: u64) -> Verdict {
  if sender == accepted.sender and number == accepted.number { return :duplicate }
  if sender == accepted.sender and accepted.number - number >= 1024 { return :too_old }
  earlier.verdict(sender, number)
}

spec fn record_of(message: Message) -> Record {
  if message.signature is none {
    :accepted(message.reading)
  } else {
    :accepted_signed(message.reading)
  }
}

// The limits that README.md and NOTES.md give.
spec fn LoggedState.has_room_for(self, sender: u64) -> Bool {
  @state.backlog.sum(reading => 64 + reading.payload.size) < 32 * 1024 * 1024
    and (history.knows(@state.log, sender)
      or @policy.keyring.has(sender)
      or history.sender_count(@state.log) < @max_senders)
}

fn LoggedState.check_room_for(self, sender: u64) fails NoRoom {
  if @state.backlog_bytes >= max_backlog_bytes { fail :backlog_full }
  if @state.knows(sender) { return }

  // Made-up ids can't take the place of a sender that has a key.
  has_key = @policy.keyring.has(sender)
  if not has_key and @state.sender_count() >= @max_senders { fail :too_many_senders }
  if not config.has_memory_for_growth() { fail :low_memory }
}

pub fn LoggedState.batch_count(self) -> Size {
  claim result == history.batch_count(@state.log)

  @state.batch_count
}

// Returns none if no reading is waiting.
pub fn LoggedState.next_batch(self) -> Batch? {
  claim (result is none) == @state.backlog.is_empty()
  claim if result is some(batch) {
    batch.readings == @state.backlog and batch.number == @state.batch_count + 1
  }

  if @state.backlog.is_empty() { return none }
  number = Size.of(@state.batch_count + 1) else panic("there's at most a batch a second")
  Batch { number, readings: @state.backlog }
}

// Notes that the next batch, of `count` readings, has been saved as a draft.
pub fn LoggedState.note_draft(edit self, count: Size) fails system.FsError {
  claim if succeeds {
    @state.log == old @state.log + [:drafted(count)]
      and @state.backlog == (old @state.backlog)[count..]
      and @state.batch_count == old @state.batch_count + 1
  }

  claim fails == wal.write failed _
  claim if fails { identical(@state, old @state) }
  claim every sender: u64, number: u64 {
    @state.verdict(sender, number) == (old @state).verdict(sender, number)
  }

  if count > @state.backlog.size or Size.of(@state.batch_count + 1) is none {
    panic("the batch came from next_batch")
  }

  @commit(:drafted(count))
}

// Writes a record that changes nothing.
pub fn LoggedState.note_start(edit self) fails system.FsError {
  claim history.are_equivalent(@state.log, old @state.log)

  @commit(:batch_count(@state.batch_count))
}

fn LoggedState.commit(edit self, record: Record) {
  // A write can't be taken back, and a record that a restart refuses would stop every later start.
  proved require history.can_follow(@state.log, record)
  claim if succeeds { @state.log == old @state.log + [record] }

  _ = wal.write(bytes.encode(record))
  if not @state.apply(record) { panic("a record is checked before it's written") }
}

pub fn LoggedState.dump(self, checkpoint: wal.Checkpoint) -> Bool {
  // The checkpoint gets all of the snapshot's records, in order, and nothing else.
  spec records = @state.snapshot_records()
  claim before wal.Checkpoint.put(_, encoded) {
    records.get(wal.Checkpoint.put.calls.size) is some(record) and bytes.spells(encoded, record)
  }

  claim result and wal.Checkpoint.put.calls.size == records.size

  @state.snapshot(record => checkpoint.put(bytes.encode(record)))
  true
}
