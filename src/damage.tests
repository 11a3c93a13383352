// A server that started on part of its data would accept old numbers again, so it has to refuse.
import bytes
import server/scenarios {
  CommandResult, read_file_bytes, remove_file, send_sigterm, start, start_command, wait, write_file,
}
import ./helpers {
  Stop, expect_damage_report, expect_refusal_to_start, log_paths, make_checkpoint, send, stop,
  take_outbox, with_server, with_stopped_server, write_log,
}
import ./main
import ./protocol { Reading }
import ./state { Record }

with scenarios

const log_names: [Str] = ["log.0", "log.1", "log.end"]

// Returns the path of the file that has these bytes, its contents, and where they are in it.
fn find_in_log(wanted: [u8]) -> (Str, List<u8>, Int) {
  for path in log_paths {
    contents = read_file_bytes(path) else continue
    if contents.find_bytes(wanted) is some(at) { return (path, contents, at) }
  }

  panic("the reading isn't in the log")
}

// The files that the log may have, with none for each that isn't there.
fn read_log(folder: Str) -> List<List<u8>?> {
  (log_names + ["log.torn"]).map(name => read_file_bytes("{folder}/{name}"))
}

test "a changed byte stops the start with 4, and the log is kept for repair" {
  with_server(() => {
    expect send(7, 1, "first") == "ACK1" and send(7, 2, "second") == "ACK1"
    stop(each(:kill, :shutdown))

    (path, whole, at) = find_in_log("first")
    var changed = copy whole
    changed[at] ^= 1
    write_file(path, changed)
    expect_refusal_to_start()
    expect read_file_bytes(path) == changed

    write_file(path, whole)
    start([])
    expect send(7, 1) == "DUP1" and send(7, 2) == "DUP1"
  })
}

test "a log that's cut short, emptied or removed after a shutdown stops the start with 4" {
  with_server(() => {
    expect send(7, 1, "first") == "ACK1"
    send_sigterm()

    (path, whole, at) = find_in_log("first")
    match each("cut", "emptied", "removed") {
      "cut" => write_file(path, whole[..at])
      "emptied" => write_file(path, "")
      else => remove_file(path)
    }

    expect_refusal_to_start()
  })
}

test "without log.end, a log that was cut short starts, and forgets what came after the cut" {
  with_server(() => {
    expect send(7, 1, "first") == "ACK1" and send(7, 2, "second") == "ACK1"
    send_sigterm()
    expect take_outbox().size == 2

    (path, whole, at) = find_in_log("second")
    write_file(path, whole[..at])
    expect_refusal_to_start()

    remove_file("data/log.end")
    start([])
    expect send(7, 1) == "DUP1" and send(7, 2) == "ACK1"
  })
}

test "removing log.end doesn't rescue a log that was cut inside its checkpoint" {
  with_server(() => {
    for sender in u64(0)..2000 { expect send(sender, 1) == "ACK1" }

    // These make the log long enough for a checkpoint.
    payload = List.filled(60_000, u8(0))
    for number in u64(2)..82 { expect send(0, number, payload) == "ACK1" }
    wait(3s)
    send_sigterm()

    logs = log_paths.map(path => read_file_bytes(path) else panic("the server made it"))
    larger = if logs[0].size > logs[1].size { 0 } else { 1 }
    write_file(log_paths[larger], logs[larger][..50_000])
    remove_file("data/log.end")
    expect_refusal_to_start()
  })
}

test "a folder in place of either of the log's files stops the start with 4" {
  with_server(() => {
    expect send(7, 1) == "ACK1"
    stop(each(:kill, :shutdown))

    // If the other file is missing, it has to stay so.
    at = each(0, 1)
    if each(false, true) { remove_file(log_paths[1 - at]) }
    remove_file(log_paths[at])
    write_file("{log_paths[at]}/inside", "kept")
    expect_refusal_to_start()
    expect read_file_bytes("{log_paths[at]}/inside") == "kept".bytes
  })
}

type LogFile = first | second | end_note

// Most of a small log's file is padding, and its records are in about this many bytes.
type Place = Size where it < 400
type Damage = flip(Place) | cut(Place) | replace(List<u8>) | remove

// Each run takes in two readings, may make a checkpoint between them, and stops.
type Runs = List<(Bool, Stop)> where 1 <= it.size <= 3

fn make_history(runs: Runs) {
  for at, (has_checkpoint, how) in runs {
    if at > 0 { start([]) }
    expect send(u64(at), 1) == "ACK1"
    if has_checkpoint { make_checkpoint() }
    expect send(u64(at), 2) == "ACK1"
    stop(how)
  }
}

fn inflict(damage: Damage, path: Str) {
  var contents = read_file_bytes(path) else return
  match damage {
    :flip(at) => if at < contents.size { contents[at] ^= 1 }
    :cut(at) => contents.truncate(at)
    :replace(other) => contents = other
    :remove => return remove_file(path)
  }

  write_file(path, contents)
}

// Not all damage stops a start, since some loses nothing, and README.md lists what goes unnoticed.
test "any damage that stops a start is reported, and left as it is" (
  runs: Runs,
  file: LogFile,
  damage: Damage,
) {
  folder = each("data", "var/telemetry")
  arguments = ["--listen", "127.0.0.1:8090", "--data", folder]
  scenarios.run(main.main, settings: arguments, () => {
    make_history(runs)
    inflict(damage, "{folder}/{log_names[Int(file)]}")
    damaged = read_log(folder)

    server = start_command(arguments.join(" "))
    wait(1s)
    exit_code = server.exit_code() else {
      expect server.stdout().contains("listening")
      return
    }

    expect_damage_report(CommandResult { exit_code, stderr: server.stderr() }, folder)
    expect read_log(folder) == damaged
  })
}

test "a record that can't be read, or can't follow the others, is reported as damage" {
  accepted = bytes.encode(Record.accepted(Reading { sender: 7, number: 1, payload: [] }))
  wrong = each(copy "junk".bytes, accepted, bytes.encode(Record.drafted(2)))
  with_stopped_server(() => {
    write_log([accepted, wrong])
    expect_refusal_to_start()
  })
}
