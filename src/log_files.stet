// Opens the log's files in the data folder, and stops the start if they're damaged.
must only panic explicitly

import error
import io
import server/config
import server/wal
import ./start_mark

// Calls `on_record` with each of the log's records, in order. It returns false for one that can't
// be replayed, which counts as damage.
pub fn open(data_folder: Path, on_record: fn([u8]) -> Bool) -> wal.Writer {
  // Damage always stops the start, and never in the library's words. Other failures keep theirs.
  claim after wal.open failed problem {
    fails error.Error(reported)
      and if problem.cause is :damaged {
        config.exit_error(code: 4) returned reported
      } else {
        reported == problem
      }
  }

  // The library wouldn't call either of these damage.
  paths: List<Path> = ["{data_folder}/log.0", "{data_folder}/log.1"]
  if has_lost_log(data_folder, paths) or has_folder_in_place(paths) {
    fail damage_report(data_folder)
  }

  missing = paths.filter(path => not (io.exists(path) catch _ { true }))
  wal.open(data_folder, "log", on_record) catch e {
    if e.cause is not :damaged { fail e }

    // The library creates any file that's missing before it finds the damage.
    for path in missing {
      remove_if_empty(path) catch why { Log.line("an empty file was left behind: {why}") }
    }

    fail damage_report(data_folder)
  }
}

// `wal.open` would take such a folder for a new one. An earlier release left no mark, but left
// log.end if it was shut down.
fn has_lost_log(data_folder: Path, paths: [Path]) -> Bool {
  had_log = start_mark.exists(data_folder) or io.exists("{data_folder}/log.end")
  had_log and paths.all(path => is_missing_or_empty(path))
}

// A file that can't be looked at is left for `wal.open` to report.
fn has_folder_in_place(paths: [Path]) -> Bool {
  paths.any(path => is_folder(path) catch _ { false })
}

fn is_missing_or_empty(path: Path) -> Bool {
  found = io.stat(path) else return true
  found.size == 0
}

fn is_folder(path: Path) -> Bool { io.stat(path)?.kind == :folder }

fn remove_if_empty(path: Path) {
  if io.stat(path)?.size == 0 { io.remove(path) }
}

// The library's own message advises restoring a backup, which would get numbers accepted twice.
fn damage_report(data_folder: Path) -> error.Error {
  var message: LogLine = "the data in {data_folder} is damaged. Keep that folder unchanged. "
  message.add("Starting from an older copy or an empty folder can accept numbers again and pass ")
  message.add("readings on twice. README.md says what you can do next.")
  config.exit_error(4, message)
}
