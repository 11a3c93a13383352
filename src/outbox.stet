// Passes accepted readings on, as numbered files in a folder. Another program reads and removes
// them.
//
// Each reading gets there exactly once, because a batch goes in three steps. It's saved as a hidden
// draft, the log notes that, and the draft is renamed. After a crash, a draft that the log doesn't
// know of is written over, and one that it knows of is renamed if it's still there.
import codec
import error
import io
import system
import tasks
import server/wal
import ./journal { Journal }
import ./protocol { Reading }

const batch_interval = 1s

// Passes on a batch each second, until it's canceled. Readings wait in the log while that fails.
pub fn run(folder: Path) {
  var was_failing = false
  while tasks.sleep(batch_interval) is :woke {
    pass_on(folder) catch e {
      if not was_failing and not tasks.is_canceled() { Log.line("can't pass readings on: {e}") }
      was_failing = true
      continue
    }

    if was_failing { Log.line("readings are being passed on again") }
    was_failing = false
  }
}

// Passes on all the readings that are waiting. Only one task may call this at a time.
pub fn pass_on(folder: Path) {
  claim never uses files except [files.read, wal.Wal, io.save, publish]

  // Only the last draft is ever looked for, so it has to be out before another is begun.
  claim before Journal.next_batch {
    last Journal.batch_count returned number and publish(folder, number) returned _
  }

  // A draft is the whole of the next batch, under that batch's number.
  claim before io.save(path, text, durable) {
    last Journal.next_batch returned some(batch)
      and path == draft_path(folder, batch.number)
      and text == batch.readings.flat_map(reading => line_of(reading))
      and durable
  }

  // A draft that the log knows of is never saved again, since it would then be passed on twice.
  claim before io.save { not Journal.note_draft called }

  // Readings leave the backlog only once their draft is on disk, and only those that are in it.
  claim before Journal.note_draft { io.save returned _ }
  claim before Journal.note_draft(count) {
    not Journal.note_draft called
      and last Journal.next_batch returned some(batch)
      and count == batch.readings.size
  }

  // A draft that the log doesn't know of is never seen, since its readings are still waiting.
  claim before publish(_, number) {
    Journal.batch_count returned number
      or (Journal.note_draft returned _
        and last Journal.next_batch returned some(batch)
        and number == batch.number)
  }

  claim if succeeds {
    Journal.next_batch called
      and after Journal.next_batch returned some(batch) { publish(folder, batch.number) returned _ }
  }

  publish(folder, Journal.batch_count())  // A crash or a failure may have left the last as a draft.
  batch = Journal.next_batch() else return
  io.save(draft_path(folder, batch.number), lines(batch.readings))
  Journal.note_draft(batch.readings.size)
  publish(folder, batch.number)
}

fn publish(folder: Path, number: Size) {
  claim never uses files except [files.read, wal.Wal, io.rename_new]

  // A batch is only seen once a crash can't undo its readings, or the note of its draft.
  claim before wal.wait_synced(position) { last wal.last_seq returned position }
  claim before io.rename_new { wal.wait_synced returned true }

  // It succeeds only if the draft was gone already, or has been renamed for good.
  claim before io.rename_new(from, _, durable) { from == draft_path(folder, number) and durable }
  claim if succeeds {
    io.exists(draft_path(folder, number)) returned false or io.rename_new returned _
  }

  // A batch appears in the folder under its own name, and no other.
  claim before io.rename_new(_, to, _) { is_file_in(to, folder, name_of(number)) }

  draft = draft_path(folder, number)
  if not io.exists(draft) { return }
  if not wal.wait_synced(wal.last_seq()) { fail error.other("the log can't be synced") }
  io.rename_new(draft, file_in(folder, "{number.zero_pad(12)}.txt"))
}

fn draft_path(folder: Path, number: Size) -> Path {
  // A draft is hidden, under a name that has its whole number.
  claim is_file_in(result, folder, ".{number}.draft")

  file_in(folder, ".{number}.draft")
}

// This is "{folder}/{name}", in a form that the prover can follow.
fn file_in(folder: Path, name: Str) -> Path {
  folder.inside(name) else panic("the outbox's files have plain names")
}

spec fn is_file_in(path: Path, folder: Path, name: [u8]) -> Bool {
  path.bytes == system.joined_inside(folder.bytes, name)
}

fn lines(readings: [Reading]) -> Text {
  claim result.bytes == readings.flat_map(reading => line_of(reading))

  var text = ""
  for reading in readings {
    text.add("{reading.sender} {reading.number} {codec.hex(reading.payload)}\n")
  }

  text
}

// A line of a batch, as README.md describes it.
spec fn line_of(reading: Reading) -> [u8] {
  "{reading.sender} {reading.number} ".bytes + codec.hex_of(reading.payload) + "\n".bytes
}

// A batch's name, as README.md describes it.
spec fn name_of(number: Int) -> [u8] { zero_padded(number, 12) + ".txt".bytes }

// **Names keep their order.** No name is used twice, and a later batch never sorts first.
pub proof fn names_are_in_order(earlier: Int, later: Int) {
  require 0 <= earlier < later <= 999_999_999_999
  claim name_of(earlier).size == 16 and name_of(later).size == 16
  claim name_of(earlier).less(name_of(later))
}
