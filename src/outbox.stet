// Passes accepted readings on, as numbered files in a folder. Another program reads and removes
// them.
//
// Each reading gets there exactly once, because a batch goes in three steps. It's saved as a hidden
// draft, the log notes that, and the draft is renamed. After a crash, a draft that the log doesn't
// know of is written over, and one that it knows of is renamed if it's still there.
import codec
import error
import io
import tasks
import server/wal
import ./journal { Journal }
import ./protocol { Reading }

const batch_interval = 1s

// Passes on a batch each second, until it's canceled. Readings wait in the log while that fails.
pub fn run(folder: Path) {
  var was_failing = false
  while tasks.sleep(batch_interval) is :woke {
    pass_on(folder) catch e {
      if not was_failing and not tasks.is_canceled() { Log.line("can't pass readings on: {e}") }
      was_failing = true
      continue
    }

    if was_failing { Log.line("readings are being passed on again") }
    was_failing = false
  }
}

// Passes on all the readings that are waiting. Only one task may call this at a time.
pub fn pass_on(folder: Path) {
  // Readings leave the backlog only once their draft is on disk.
  claim before Journal.note_draft { io.save returned _ }

  publish(folder, Journal.batch_count())  // A crash or a failure may have left the last as a draft.
  batch = Journal.next_batch() else return
  io.save(draft_path(folder, batch.number), lines(batch.readings))
  Journal.note_draft(batch.readings.size)
  publish(folder, batch.number)
}

fn publish(folder: Path, number: Size) {
  // A batch is only seen once a crash can't undo its readings, or the note of its draft.
  claim before wal.wait_synced(position) { last wal.last_seq returned position }
  claim before io.rename_new { wal.wait_synced returned true }

  draft = draft_path(folder, number)
  if not io.exists(draft) { return }
  if not wal.wait_synced(wal.last_seq()) { fail error.other("the log can't be synced") }
  io.rename_new(draft, "{folder}/{number.zero_pad(12)}.txt")
}

fn draft_path(folder: Path, number: Size) -> Path { "{folder}/.{number}.draft" }

fn lines(readings: [Reading]) -> Text {
  var text = ""
  for reading in readings {
    text.add("{reading.sender} {reading.number} {codec.hex(reading.payload)}\n")
  }

  text
}
