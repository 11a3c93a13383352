// Passes accepted readings on, as numbered files in a folder. Another program reads and removes
// them.
//
// Each reading gets there exactly once, because a batch goes in three steps. It's saved as a draft
// in the data folder, the log notes that, and the draft is moved into the outbox. After a crash, a
// draft that the log doesn't know of is written over, and one that it knows of is moved if it's
// still there.
//
// The outbox may be removed or replaced at any time, so it holds nothing that's still needed. The
// one rename that makes a batch appear also takes its draft away.
import codec
import io
import system
import tasks
import server/wal
import ./journal { Journal }
import ./protocol { Reading }

const batch_interval = 1s

// Batches appear in `path`, and their drafts wait in `data_folder`.
pub type Outbox { path: Path, data_folder: Path }

// Makes the outbox's folder if it's missing.
pub fn Outbox.open(data_folder: Path) -> Outbox {
  path: Path = "{data_folder}/outbox"
  io.make_folders(path)
  Outbox { path, data_folder }
}

// Passes on a batch each second, until it's canceled. Readings wait in the log while that fails.
pub fn Outbox.run(self) {
  var was_failing = false
  while tasks.sleep(batch_interval) is :woke {
    @pass_on() catch e {
      if not was_failing and not tasks.is_canceled() { Log.line("can't pass readings on: {e}") }
      was_failing = true
      continue
    }

    if was_failing { Log.line("readings are being passed on again") }
    was_failing = false
  }
}

// Passes on all the readings that are waiting. Only one task may call this at a time.
pub fn Outbox.pass_on(self) {
  claim never uses files except [files.read, wal.Wal, io.save, io.sync, Outbox.publish]

  // Only the last draft is ever looked for, so it has to be out before another is begun.
  claim before Journal.next_batch {
    last Journal.batch_count returned number and Outbox.publish(self, number) returned _
  }

  // A draft is the whole of the next batch, under that batch's number.
  claim before io.save(file, text, durable) {
    last Journal.next_batch returned some(batch)
      and file == @draft_path(batch.number)
      and text == batch.readings.flat_map(reading => line_of(reading))
      and durable
  }

  // A draft that the log knows of is never saved again, since it would then be passed on twice.
  claim before io.save { not Journal.note_draft called }

  // Readings leave the backlog only once their draft is on disk, and only those that are in it.
  claim before Journal.note_draft { io.save returned _ }
  claim before Journal.note_draft(count) {
    not Journal.note_draft called
      and last Journal.next_batch returned some(batch)
      and count == batch.readings.size
  }

  // The last batch's move is on disk by then, even if a kill or a failure cut its own syncs short.
  claim before Journal.note_draft { io.sync(@path) returned _ }

  // A draft that the log doesn't know of is never seen, since its readings are still waiting.
  claim before Outbox.publish(_, number) {
    Journal.batch_count returned number
      or (Journal.note_draft returned _
        and last Journal.next_batch returned some(batch)
        and number == batch.number)
  }

  claim if succeeds {
    Journal.next_batch called
      and after Journal.next_batch returned some(batch) {
        Outbox.publish(self, batch.number) returned _
      }
  }

  // A crash or a failure may have left the last batch as a draft.
  @publish(Journal.batch_count())

  batch = Journal.next_batch() else return
  @check_exists()
  io.save(@draft_path(batch.number), lines(batch.readings))
  io.sync(@path)
  Journal.note_draft(batch.readings.size)
  @publish(batch.number)
}

// Moves the batch's draft into the outbox, unless it's gone already.
fn Outbox.publish(self, number: Size) {
  claim never uses files except [files.read, wal.Wal, io.rename_new, io.sync, io.remove]

  // A batch is only seen once a crash can't undo its readings, or the note of its draft.
  claim before wal.wait_synced(position) { last wal.last_seq returned position }
  claim before io.rename_new { wal.wait_synced returned true }

  // It succeeds only if the draft was gone already or has appeared, and nothing else removes it.
  claim before io.rename_new(from, _, _) { from == @draft_path(number) }
  claim before io.remove(file, _) {
    file == @draft_path(number)
      and last io.is_same_file(file, other) returned true
      and is_file_in(other, @path, name_of(number))
  }

  claim if succeeds {
    io.exists(@draft_path(number)) returned false
      or io.remove returned _
      or io.rename_new returned _
  }

  // A move is synced in both folders.
  claim if succeeds {
    after io.rename_new returned _ {
      io.sync(@data_folder) returned _ and io.sync(@path) returned _
    }
  }

  // A batch appears in the outbox under its own name, and no other.
  claim before io.rename_new(_, to, _) { is_file_in(to, @path, name_of(number)) }

  draft = @draft_path(number)
  if not io.exists(draft) { return }
  journal.wait_until_synced()
  @check_exists()

  // On some disks, a power failure during the move can leave the file under both names.
  batch_file = file_in(@path, "{number.zero_pad(12)}.txt")
  if io.is_same_file(draft, batch_file) { return io.remove(draft) }

  // `durable` would sync the outbox first. A power failure could then bring back the draft of a
  // batch that has appeared for good, and once that's been read, nothing would show it.
  io.rename_new(draft, batch_file, durable: false)
  as_cleanup(() => {
    io.sync(@data_folder)
    io.sync(@path)
  })
}

fn Outbox.check_exists(self) {
  if not io.exists(@path) { fail io.error(@path, :missing) }
}

fn Outbox.draft_path(self, number: Size) -> Path {
  // A draft is in the data folder itself, under a name that has its whole number.
  claim is_file_in(result, @data_folder, "{number}.draft")

  file_in(@data_folder, "{number}.draft")
}

// This is "{folder}/{name}", in a form that the prover can follow.
fn file_in(folder: Path, name: Str) -> Path {
  folder.inside(name) else panic("the outbox's files have plain names")
}

spec fn is_file_in(path: Path, folder: Path, name: [u8]) -> Bool {
  path.bytes == system.joined_inside(folder.bytes, name)
}

fn lines(readings: [Reading]) -> Text {
  claim result.bytes == readings.flat_map(reading => line_of(reading))

  var text = ""
  for reading in readings {
    text.add("{reading.sender} {reading.number} {codec.hex(reading.payload)}\n")
  }

  text
}

// A line of a batch, as README.md describes it.
spec fn line_of(reading: Reading) -> [u8] {
  "{reading.sender} {reading.number} ".bytes + codec.hex_of(reading.payload) + "\n".bytes
}

// A batch's name, as README.md describes it.
spec fn name_of(number: Int) -> [u8] { zero_padded(number, 12) + ".txt".bytes }

// **Names keep their order.** No name is used twice, and a later batch never sorts first.
pub proof fn names_are_in_order(earlier: Int, later: Int) {
  require 0 <= earlier < later <= 999_999_999_999
  claim name_of(earlier).size == 16 and name_of(later).size == 16
  claim name_of(earlier).less(name_of(later))
}

// ## Upgrading

// Earlier releases kept their drafts in the outbox, as hidden files. This moves out the one that
// the log knows of, and removes any that it doesn't. Only call it before there's a start mark.
pub fn Outbox.take_over_drafts(self) {
  number = Journal.batch_count()
  noted = file_in(@path, ".{number}.draft")
  if io.exists(noted) { io.rename(noted, @draft_path(number)) }

  // This syncs the outbox too, in case that release was killed just after a batch had appeared.
  io.remove(file_in(@path, ".{number + 1}.draft"))
}
