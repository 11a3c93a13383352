// A folder that has lost its whole log mustn't be taken for a new one, nor a new one for damaged.
import server/scenarios {
  kill, main_host, read_file_bytes, remove_file, run_command, send_sigterm, start, wait, write_file,
}
import ./helpers { expect_damage_report, flags, log_paths, send, take_outbox }
import ./main

with scenarios

fn all_files() -> Map<Text, List<u8>> { main_host().edit_disk(disk => copy disk.files) }

fn expect_refusal_to_start() {
  before = all_files()
  expect_damage_report(run_command(flags.join(" ")), "data")
  expect all_files() == before
}

test "without its log files a used folder stops the start with 4, until they're back" {
  scenarios.run(main.main, settings: flags, () => {
    expect send(7, 1) == "ACK1"
    wait(2s)
    expect take_outbox() == ["7 1 "]
    if each(false, true) { kill() } else { send_sigterm() }

    logs = log_paths.map(path => read_file_bytes(path) else panic("the server made it"))
    is_emptied = each(false, true)
    for path in log_paths {
      if is_emptied { write_file(path, "") } else { remove_file(path) }
    }

    if each(false, true) { remove_file("data/log.end") }
    expect_refusal_to_start()
    expect_refusal_to_start()

    for at, path in log_paths { write_file(path, logs[at]) }
    start([])
    expect send(7, 1) == "DUP1"
  })
}

test "a folder that's empty, or has only an outbox, is new" {
  scenarios.run(main.main, autostart: false, settings: flags, () => {
    placeholder = each("data/placeholder", "data/outbox/placeholder")
    write_file(placeholder, "")
    remove_file(placeholder)
    start([])
    expect send(7, 1) == "ACK1"
  })
}
