// Passes accepted readings on, as numbered files in a folder. Another program reads and removes
// them.
//
// Each reading gets there exactly once, because a batch goes in three steps. It's saved as a draft
// in the data folder, the log notes that, and the draft is moved into the outbox. After a crash, a
// draft that the log doesn't know of is written over, and one that it knows of is moved if it's
// still there.
//
// The outbox may be removed or replaced at any time, so it holds nothing that's still needed. The
// one rename that makes a batch appear also takes its draft away.
import codec
import error
import io
import system
import tasks
import server/wal
import ./journal { Journal }
import ./protocol { Reading }

const batch_interval = 1s

// Passes on a batch each second, until it's canceled. Readings wait in the log while that fails.
pub fn run(data: Path, folder: Path) {
  var was_failing = false
  while tasks.sleep(batch_interval) is :woke {
    pass_on(data, folder) catch e {
      if not was_failing and not tasks.is_canceled() { Log.line("can't pass readings on: {e}") }
      was_failing = true
      continue
    }

    if was_failing { Log.line("readings are being passed on again") }
    was_failing = false
  }
}

// Passes on all the readings that are waiting. Only one task may call this at a time.
pub fn pass_on(data: Path, folder: Path) {
  claim never uses files except [files.read, wal.Wal, io.save, io.sync, publish]

  // Only the last draft is ever looked for, so it has to be out before another is begun.
  claim before Journal.next_batch {
    last Journal.batch_count returned number and publish(data, folder, number) returned _
  }

  // A draft is the whole of the next batch, under that batch's number.
  claim before io.save(path, text, durable) {
    last Journal.next_batch returned some(batch)
      and path == draft_path(data, batch.number)
      and text == batch.readings.flat_map(reading => line_of(reading))
      and durable
  }

  // A draft that the log knows of is never saved again, since it would then be passed on twice.
  claim before io.save { not Journal.note_draft called }

  // Readings leave the backlog only once their draft is on disk, and only those that are in it.
  claim before Journal.note_draft { io.save returned _ }
  claim before Journal.note_draft(count) {
    not Journal.note_draft called
      and last Journal.next_batch returned some(batch)
      and count == batch.readings.size
  }

  // The last batch's move is on disk by then, even if a kill or a failure cut its own syncs short.
  claim before Journal.note_draft { io.sync(folder) returned _ }

  // A draft that the log doesn't know of is never seen, since its readings are still waiting.
  claim before publish(_, _, number) {
    Journal.batch_count returned number
      or (Journal.note_draft returned _
        and last Journal.next_batch returned some(batch)
        and number == batch.number)
  }

  claim if succeeds {
    Journal.next_batch called
      and after Journal.next_batch returned some(batch) {
        publish(data, folder, batch.number) returned _
      }
  }

  // A crash or a failure may have left the last batch as a draft.
  publish(data, folder, Journal.batch_count())

  batch = Journal.next_batch() else return
  check_exists(folder)
  io.save(draft_path(data, batch.number), lines(batch.readings))
  io.sync(folder)
  Journal.note_draft(batch.readings.size)
  publish(data, folder, batch.number)
}

// Earlier releases kept their drafts in the outbox, as hidden files. This moves out the one that
// the log knows of, and removes any that it doesn't. Only call it before there's a start mark.
pub fn take_over_drafts(data: Path, folder: Path) {
  number = Journal.batch_count()
  noted = file_in(folder, ".{number}.draft")
  if io.exists(noted) { io.rename(noted, draft_path(data, number)) }

  // This syncs the outbox too, in case that release was killed just after a batch had appeared.
  io.remove(file_in(folder, ".{number + 1}.draft"))
}

fn publish(data: Path, folder: Path, number: Size) {
  claim never uses files except [files.read, wal.Wal, io.rename_new, io.sync, io.remove]

  // A batch is only seen once a crash can't undo its readings, or the note of its draft.
  claim before wal.wait_synced(position) { last wal.last_seq returned position }
  claim before io.rename_new { wal.wait_synced returned true }

  // It succeeds only if the draft was gone already or has appeared, and nothing else removes it.
  claim before io.rename_new(from, _, _) { from == draft_path(data, number) }
  claim before io.remove(path, _) {
    path == draft_path(data, number)
      and last io.is_same_file(path, other) returned true
      and is_file_in(other, folder, name_of(number))
  }

  claim if succeeds {
    io.exists(draft_path(data, number)) returned false
      or io.remove returned _
      or io.rename_new returned _
  }

  // A move is synced in both folders.
  claim if succeeds {
    after io.rename_new returned _ { io.sync(data) returned _ and io.sync(folder) returned _ }
  }

  // A batch appears in the folder under its own name, and no other.
  claim before io.rename_new(_, to, _) { is_file_in(to, folder, name_of(number)) }

  draft = draft_path(data, number)
  if not io.exists(draft) { return }
  if not wal.wait_synced(wal.last_seq()) { fail error.other("the log can't be synced") }
  check_exists(folder)

  // On some disks, a power failure during the move can leave the file under both names.
  batch_file = file_in(folder, "{number.zero_pad(12)}.txt")
  if io.is_same_file(draft, batch_file) { return io.remove(draft) }

  // `durable` would sync the outbox first. A power failure could then bring back the draft of a
  // batch that has appeared for good, and once that's been read, nothing would show it.
  io.rename_new(draft, batch_file, durable: false)
  as_cleanup(() => {
    io.sync(data)
    io.sync(folder)
  })
}

fn check_exists(folder: Path) {
  if not io.exists(folder) { fail io.error(folder, :missing) }
}

fn draft_path(data: Path, number: Size) -> Path {
  // A draft is in the data folder itself, under a name that has its whole number.
  claim is_file_in(result, data, "{number}.draft")

  file_in(data, "{number}.draft")
}

// This is "{folder}/{name}", in a form that the prover can follow.
fn file_in(folder: Path, name: Str) -> Path {
  folder.inside(name) else panic("the outbox's files have plain names")
}

spec fn is_file_in(path: Path, folder: Path, name: [u8]) -> Bool {
  path.bytes == system.joined_inside(folder.bytes, name)
}

fn lines(readings: [Reading]) -> Text {
  claim result.bytes == readings.flat_map(reading => line_of(reading))

  var text = ""
  for reading in readings {
    text.add("{reading.sender} {reading.number} {codec.hex(reading.payload)}\n")
  }

  text
}

// A line of a batch, as README.md describes it.
spec fn line_of(reading: Reading) -> [u8] {
  "{reading.sender} {reading.number} ".bytes + codec.hex_of(reading.payload) + "\n".bytes
}

// A batch's name, as README.md describes it.
spec fn name_of(number: Int) -> [u8] { zero_padded(number, 12) + ".txt".bytes }

// **Names keep their order.** No name is used twice, and a later batch never sorts first.
pub proof fn names_are_in_order(earlier: Int, later: Int) {
  require 0 <= earlier < later <= 999_999_999_999
  claim name_of(earlier).size == 16 and name_of(later).size == 16
  claim name_of(earlier).less(name_of(later))
}
