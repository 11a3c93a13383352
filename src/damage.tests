// A server that started on part of its data would accept old numbers again, so it has to refuse.
import server/scenarios {
  CommandResult, kill, read_file_bytes, remove_file, run_command, send_sigterm, start, wait,
  write_file,
}
import ./helpers { flags, log_paths, send }
import ./main

with scenarios

// Returns the path of the file that has these bytes, its contents, and where they are in it.
fn find_in_log(wanted: [u8]) -> (Str, List<u8>, Int) {
  for path in log_paths {
    contents = read_file_bytes(path) else continue
    if contents.find_bytes(wanted) is some(at) { return (path, contents, at) }
  }

  panic("the reading isn't in the log")
}

// An operator acts on this message, so it mustn't send them back to an older copy.
fn expect_damage_report(run: CommandResult, folder: Str) {
  expect run.exit_code == 4
  expect not run.stderr.contains("backup") and not run.stderr.contains("stet doc")
  for words in [
    "the data in {folder} is damaged",
    "Keep that folder unchanged",
    "an older copy or an empty folder can accept numbers again and pass readings on twice",
    "README.md",
  ] {
    expect run.stderr.contains(words)
  }
}

fn expect_refusal_to_start() {
  expect_damage_report(run_command(flags.join(" ")), "data")
  expect send(7, 1) == ""
}

test "a changed byte stops the start with 4, and the log is kept for repair" {
  scenarios.run(main.main, settings: flags, () => {
    expect send(7, 1, "first") == "ACK1" and send(7, 2, "second") == "ACK1"
    if each(false, true) { kill() } else { send_sigterm() }

    (path, whole, at) = find_in_log("first")
    var changed = copy whole
    changed[at] ^= 1
    write_file(path, changed)
    expect_refusal_to_start()
    expect read_file_bytes(path) == changed

    write_file(path, whole)
    start([])
    expect send(7, 1) == "DUP1" and send(7, 2) == "DUP1"
  })
}

test "a log that's cut short, emptied or removed after a shutdown stops the start with 4" {
  scenarios.run(main.main, settings: flags, () => {
    expect send(7, 1, "first") == "ACK1"
    send_sigterm()

    (path, whole, at) = find_in_log("first")
    match each("cut", "emptied", "removed") {
      "cut" => write_file(path, whole[..at])
      "emptied" => write_file(path, "")
      else => remove_file(path)
    }

    expect_refusal_to_start()
  })
}

test "a bad option stops the start with 2, and data that's in use with 3" {
  scenarios.run(main.main, settings: flags, () => {
    expect run_command("--data other").exit_code == 2
    expect run_command("--listen 127.0.0.1:8091 --data other --max-senders=-1").exit_code == 2

    second = run_command("--listen 127.0.0.1:8091 --data data")
    expect second.exit_code == 3
    expect second.stderr == "error: another process is using the journal: busy\n"
    expect send(7, 1) == "ACK1"
  })
}
