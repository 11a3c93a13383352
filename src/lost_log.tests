// A folder that has lost its whole log mustn't be taken for a new one, nor a new one for damaged.
import bytes
import server/scenarios {
  Checkpoint, becomes_true, checkpoint, kill, power_loss, program_is_running, read_file_bytes,
  remove_file, send_sigterm, start, wait, write_file,
}
import ./helpers {
  Stop, expect_refusal_to_start, log_paths, make_checkpoint, send, stop, take_outbox, with_server,
  with_stopped_server, write_log,
}
import ./state { Record }

with scenarios

test "without its log files a used folder stops the start with 4, until they're back" {
  with_server(() => {
    expect send(7, 1) == "ACK1"
    wait(2s)
    expect take_outbox() == ["7 1 "]
    stop(each(:kill, :shutdown))

    logs = log_paths.map(path => read_file_bytes(path) else panic("the server made it"))
    is_emptied = each(false, true)
    for path in log_paths {
      if is_emptied { write_file(path, "") } else { remove_file(path) }
    }

    if each(false, true) { remove_file("data/log.end") }
    expect_refusal_to_start()
    expect_refusal_to_start()

    for at, path in log_paths { write_file(path, logs[at]) }
    start([])
    expect send(7, 1) == "DUP1"
  })
}

test "a folder that's empty, or has only an outbox, is new" {
  with_stopped_server(() => {
    placeholder = each("data/placeholder", "data/outbox/placeholder")
    write_file(placeholder, "")
    remove_file(placeholder)
    start([])
    expect send(7, 1) == "ACK1"
  })
}

test "an earlier release's folder that has lost its log is known by log.end" {
  with_server(() => {
    expect send(7, 1) == "ACK1"
    send_sigterm()
    for path in log_paths + ["data/started"] { remove_file(path) }
    expect_refusal_to_start()
  })
}

type Loss = removed | emptied

// Each run may take in a reading, may make a checkpoint, and stops.
type Runs = List<(Bool, Bool, Stop)> where 1 <= it.size <= 3

fn lose(path: Str, loss: Loss) {
  if loss is :emptied { write_file(path, "") } else { remove_file(path) }
}

test "whatever a server did with a folder, losing both log files never makes it new" (
  is_from_earlier_release: Bool,
  runs: Runs,
  losses: [Loss; 2],
  end_loss: Loss?,
) {
  with_stopped_server(() => {
    if is_from_earlier_release { write_log([bytes.encode(Record.batch_count(3))]) }
    for at, (has_reading, has_checkpoint, how) in runs {
      start([])
      if has_reading { expect send(7, u64(at)) == "ACK1" }
      if has_checkpoint { make_checkpoint() }
      stop(how)
    }

    for at, path in log_paths { lose(path, losses[at]) }
    if end_loss is some(loss) { lose("data/log.end", loss) }
    expect_refusal_to_start()
  })
}

// It waits, since a simulation can delay each of a start's steps.
fn has_listened(since: Checkpoint) -> Bool {
  becomes_true(1m, () => since.output().contains("listening"))
}

test "whatever fails in the first starts, the folder is sound, and is then known to be used" {
  is_lost = each(false, true)
  with_stopped_server(() => {
    since = checkpoint()
    simulate(() => {
      start([])
      wait(1s)
      if program_is_running() { kill() }
      start([])
    })

    if not has_listened(since) {
      expect since.exit_codes().last() == 1  // A failed call stopped it, so it gets another try.
      start([])
      expect has_listened(since)
    }

    power_loss()
    expect not since.exit_codes().has(4)
    if is_lost {
      for path in log_paths { remove_file(path) }
      expect_refusal_to_start()
    } else {
      start([])
      expect send(7, 1) == "ACK1"
    }
  })
}
