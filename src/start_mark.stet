// The empty file `started`, which is left in the data folder before the server first listens. It
// tells every later start two things:
// - The folder has had a log. So if there's none now, it was lost, and the folder isn't new.
// - Any drafts that an earlier release kept in the outbox have been taken over.
must only panic explicitly

import io
import server/wal
import ./journal { Journal }

pub fn exists(data_folder: Path) -> Bool { io.exists(path_in(data_folder)) }

// When this returns the mark is on disk, whether or not it was there before.
pub fn leave(data_folder: Path) {
  // While a log has no records, `wal.open` may empty both its files to begin it again. A crash just
  // then would look like their loss, so there's a record on disk before there's a mark.
  claim before wal.last_seq { Journal.note_start returned _ }
  claim before wal.wait_synced(position) { last wal.last_seq returned position }
  claim before io.save { wal.wait_synced returned true }

  if exists(data_folder) { return io.sync_parent(path_in(data_folder)) }
  Journal.note_start() catch e { fail io.error(data_folder, e) }
  journal.wait_until_synced()
  io.save(path_in(data_folder), "")
}

fn path_in(data_folder: Path) -> Path { "{data_folder}/started" }
