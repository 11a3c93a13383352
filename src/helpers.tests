// Runs the real main in a scene, and plays its sensors, its operator and the outbox's reader. Those
// follow README.md, and use none of the server's code.
import codec
import sha256
import server/scenarios {
  CommandResult, kill, main_host, power_loss, read_file, read_file_bytes, remove_file, run_command,
  send_sigterm, start, udp_connect_to, wait, write_bytes, write_file,
}
import server/wal
import ./main

pub const flags: [Str] = ["--listen", "127.0.0.1:8090", "--data", "data"]

pub const log_paths: [Str] = ["data/log.0", "data/log.1"]

pub const key_a = "11".repeat(32)
pub const key_b = "22".repeat(32)

// ## Starting and stopping

// Runs a scene on a new data folder, with the server started as `start_with` would.
pub fn with_server(keys: Str? = none, options: [Str] = [], scene: fn()) {
  files: List<(Str, [u8])> = if keys is some(lines) { [("keys.txt", lines)] } else { [] }
  scenarios.run(main.main, settings: arguments_for(keys, options), files: files, scene)
}

// The scene starts the server itself. Then a simulation may pause it for longer than a sensor
// waits.
pub fn with_stopped_server(scene: fn()) {
  scenarios.run(main.main, autostart: false, settings: flags, scene)
}

// Starts or restarts the server with just these options, and a key file unless `keys` is none.
pub fn start_with(keys: Str?, options: [Str] = []) {
  if keys is some(lines) { write_file("keys.txt", lines) }
  start(arguments_for(keys, options).map(argument => "{argument}"))
}

fn arguments_for(keys: Str?, options: [Str]) -> List<Str> {
  var arguments = flags + options
  if keys is not none { arguments.extend(["--keys", "keys.txt"]) }
  arguments
}

// A start has to exit with 2 before it makes its data folder. Returns what the operator is told.
pub fn expect_bad_start(options: Str) -> Text {
  run = run_command("--listen 127.0.0.1:8090 --data fresh {options}")
  expect run.exit_code == 2 and run.stdout.is_empty()
  expect not main_host().edit_disk(disk => disk.is_folder("fresh"))
  run.stderr
}

pub type Stop = kill | power_loss | shutdown

pub fn stop(how: Stop) {
  match how {
    :kill => kill()
    :power_loss => power_loss()
    :shutdown => send_sigterm()
  }
}

// The log makes a checkpoint after an hour. A test in main.tests checks that this is enough.
pub fn make_checkpoint() { wait(61m, jumps: 3) }

// ## Sensors

// A sender and a number.
pub type Id = (u64, u64)

// The spec's rules, over a list of all that was ever accepted.
pub fn expected_tag(accepted: [Id], id: Id) -> Text {
  if accepted.any(((sender, number)) => sender == id.0 and i128(number) - id.1 >= 1024) {
    return "OLD1"
  }

  if accepted.has(id) { "DUP1" } else { "ACK1" }
}

// The highest of a sender's numbers in such a list.
pub fn expected_highest(accepted: [Id], sender: u64) -> u64? {
  accepted.filter(id => id.0 == sender).map(id => id.1).max()
}

fn header(tag: Str, sender: u64, number: u64) -> List<u8> {
  concat([tag, sender.be_bytes(), number.be_bytes()])
}

// Sends a datagram from the named socket, and returns the next one that arrives, if any does.
pub fn exchange(link: Str, datagram: [u8]) -> List<u8> {
  udp_connect_to(link, 8090)
  write_bytes(link, datagram, 500ms).bytes()
}

// Adds a signature, under a key that's given in hex.
fn sign(key: Str, bytes: [u8]) -> List<u8> {
  concat([bytes, sha256.hmac_bytes(codec.from_hex(key) else panic("it's hex"), bytes)])
}

pub fn signed_reading(key: Str, sender: u64, number: u64, payload: [u8] = []) -> List<u8> {
  sign(key, concat([header("TLM2", sender, number), payload]))
}

// A reply's tag, or "" if there was none, and the highest number if it gave one.
pub type Told = (Text, u64?)

// Sends a reading, which is signed if there's a key. Any reply has to be for that reading, no
// longer than it, and signed with the same key.
pub fn ask(key: Str?, sender: u64, number: u64, payload: [u8], link: Str = "radio") -> Told {
  reading = if key is some(hex) {
    signed_reading(hex, sender, number, payload)
  } else {
    concat([header("TLM1", sender, number), payload])
  }

  reply = exchange(link, reading)
  if reply.is_empty() { return ("", none) }
  expect reply.size <= reading.size

  tag = reply.first_items(4).utf8_lossy()
  highest = if reply.size is 28 | 60 { reply.be64(20) } else { none }
  var expected = header(tag, sender, number)
  if highest is some(told) { expected.put_be64(told) }
  expect reply == if key is some(hex) { sign(hex, expected) } else { expected }
  (tag, highest)
}

// Like `ask`, where the reply mustn't give a highest. These return just its tag.
pub fn send(sender: u64, number: u64, payload: [u8] = [], link: Str = "radio") -> Text {
  tag_alone(ask(none, sender, number, payload, link))
}

pub fn send_signed(
  key: Str,
  sender: u64,
  number: u64,
  payload: [u8] = [],
  link: Str = "radio",
) -> Text {
  tag_alone(ask(key, sender, number, payload, link))
}

fn tag_alone(told: Told) -> Text {
  expect told.1 is none
  told.0
}

// ## The outbox

pub fn batch_path(number: Int) -> Text { "data/outbox/{number.zero_pad(12)}.txt" }

// Reads and removes the outbox's files, and returns their lines. It's for under 20 batches.
pub fn take_outbox() -> List<Text> {
  var lines = List<Text>()
  for number in 1..20 {
    text = read_file(batch_path(number)) else continue
    for line in text.lines() { lines.push(line) }
    remove_file(batch_path(number))
  }

  lines
}

// The name and the text of each file in the outbox, even a hidden one, in order of name.
pub fn read_outbox() -> List<(Text, Text)> {
  var files = List<(Text, Text)>()
  for path in main_host().edit_disk(disk => disk.files.keys()).sorted() {
    name = path.strip_prefix("data/outbox/") else continue
    files.push((name, read_file(path) else panic("it was just listed")))
  }

  files
}

// ## The log, and damage to it

pub fn is_in_log(payload: [u8]) -> Bool {
  log_paths.any(path => read_file_bytes(path) is some(contents) and contents.contains(payload))
}

// Makes a log with these records and sound checksums, for the server to start on.
pub fn write_log(records: [List<u8>]) {
  var log = wal.open_blocking("data", "log", _ => true)
  for record in records { log.append(record) }
  wal.ended(log)
}

// An operator acts on this message, so it mustn't send them back to an older copy.
pub fn expect_damage_report(run: CommandResult, folder: Str) {
  expect run.exit_code == 4
  expect not run.stderr.contains("backup") and not run.stderr.contains("stet doc")
  for words in [
    "the data in {folder} is damaged",
    "Keep that folder unchanged",
    "an older copy or an empty folder can accept numbers again and pass readings on twice",
    "README.md",
  ] {
    expect run.stderr.contains(words)
  }
}

fn read_data_folder() -> Map<Text, List<u8>> {
  var files = main_host().edit_disk(disk => copy disk.files)
  files.retain((path, _) => path.starts_with("data/"))
  files
}

// A start has to report damage, change no file in the data folder, and answer no sensor.
pub fn expect_refusal_to_start() {
  damaged = read_data_folder()
  expect_damage_report(run_command(flags.join(" ")), "data")
  expect read_data_folder() == damaged
  expect send(7, 1) == ""
}
