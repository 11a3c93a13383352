// The outbox's folder is its reader's, who may remove or replace it at any time.
import bytes
import file_details
import io
import sim
import server/scenarios {
  checkpoint, kill, main_host, power_loss, program_is_running, remove_file, send_sigterm, start,
  wait, write_file,
}
import ./helpers {
  Stop, batch_path, make_checkpoint, read_outbox, send, stop, take_outbox, with_server,
  with_stopped_server, write_log,
}
import ./protocol { Reading }
import ./state { Record }

with scenarios

// Like `rm` and `mv`, these don't sync.
fn remove_outbox() {
  main_host().run_function(() => io.remove_tree("data/outbox", durable: false))
}

fn move_outbox() {
  main_host().run_function(() => {
    io.remove_tree("old", durable: false)
    if io.exists("data/outbox") { io.rename("data/outbox", "old", durable: false) }
  })
}

fn make_outbox() {
  main_host().run_function(() => io.make_folders("data/outbox"))
}

test "a batch that was held up appears once the outbox has been replaced" {
  with_server(() => {
    write_file(batch_path(1), "")
    expect send(7, 1, "a") == "ACK1"
    wait(1500ms)
    expect send(7, 2, "b") == "ACK1"
    wait(1500ms)

    way = each("removed", "moved", "removed after a kill")
    if way == "removed after a kill" { kill() }
    if way == "moved" { move_outbox() } else { remove_outbox() }
    wait(2s)
    if way == "removed after a kill" { start([]) } else { make_outbox() }

    wait(3s)
    expect read_outbox() == [("000000000001.txt", "7 1 61\n"), ("000000000002.txt", "7 2 62\n")]
    expect send(7, 1, "a") == "DUP1"
  })
}

test "a batch that has appeared doesn't come again in a new outbox" {
  with_server(() => {
    expect send(7, 1, "a") == "ACK1"
    wait(1500ms)
    expect read_outbox() == [("000000000001.txt", "7 1 61\n")]

    kill()
    remove_outbox()
    start([])
    expect send(7, 2, "b") == "ACK1"
    wait(3s)
    expect read_outbox() == [("000000000002.txt", "7 2 62\n")]
  })
}

test "while the outbox is missing, the log names it" {
  with_server(() => {
    since = checkpoint()
    remove_outbox()
    expect send(7, 1) == "ACK1"
    wait(3s)
    expect since.was_logged(`can't pass readings on: "data/outbox": no such file or folder`)
  })
}

test "a shutdown is clean without the outbox, and the next start makes it and catches up" {
  with_server(() => {
    since = checkpoint()
    remove_outbox()
    expect send(7, 1, "a") == "ACK1"
    send_sigterm()
    expect since.exit_codes() == [0] and since.was_logged("readings will wait for the next start")
    expect not main_host().edit_disk(disk => disk.is_folder("data/outbox"))

    start([])
    wait(3s)
    expect read_outbox() == [("000000000001.txt", "7 1 61\n")]
  })
}

test "a batch that a power failure left under both names doesn't come again" {
  with_server(() => {
    write_file(batch_path(1), "")
    expect send(7, 1, "a") == "ACK1"
    send_sigterm()
    remove_file(batch_path(1))
    main_host().run_function(
      () => file_details.make_hard_link("data/1.draft", "data/outbox/000000000001.txt")
    )

    start([])
    wait(2s)
    expect take_outbox() == ["7 1 61"]
    wait(2s)
    expect take_outbox().is_empty()
  })
}

// What the reader has been given, in all the folders that it has had.
type Reader { batch_count: Int = 0, lines: List<Text> = [] }

// Takes the batches, which have to go on from the last, and any empty file that was in their way.
fn Reader.take_files(edit self) {
  for (name, text) in read_outbox() {
    if not name.ends_with(".txt") { continue }
    remove_file("data/outbox/{name}")
    if text.is_empty() { continue }
    @batch_count += 1
    expect "data/outbox/{name}" == batch_path(@batch_count)
    for line in text.lines() { @lines.push(line) }
  }
}

// What the reader does once it has taken the files that are there.
type Meddling = nothing | block | remove | move_away

fn Reader.meddle(edit self, meddling: Meddling) {
  @take_files()
  match meddling {
    :nothing => {}
    :block => write_file(batch_path(@batch_count + 1), "")
    :remove => remove_outbox()
    :move_away => move_outbox()
  }
}

// Each kind of step has three to five cases, so that all of them are drawn about as often.
type Work = send | send_and_wait | checkpoint | make_outbox | start
type Step = work(Work) | meddle(Meddling) | stop(Stop)
type Steps = List<Step> where it.size <= 24

test "whatever is done to the outbox, each reading appears once and in order" (steps: Steps) {
  // With no delays, a batch can't appear between the reader's last look and its removing the
  // folder.
  sim.set_max_delay(0ms)
  with_server(() => {
    var reader = Reader {}, acknowledged = List<Text>()
    for at, step in steps {
      match step {
        :work(:send) | :work(:send_and_wait) => {
          if not program_is_running() { start([]) }
          expect send(7, u64(at)) == "ACK1"
          acknowledged.push("7 {at} ")
          if step is :work(:send_and_wait) { wait(1500ms) }
        }
        :work(:checkpoint) => make_checkpoint()
        :work(:make_outbox) => make_outbox()
        :work(:start) => start([])
        :meddle(meddling) => reader.meddle(meddling)
        :stop(how) => if program_is_running() { stop(how) }
      }
    }

    reader.take_files()
    if program_is_running() { make_outbox() } else { start([]) }
    wait(3s)
    reader.take_files()
    expect reader.lines == acknowledged
  })
}

test "wherever passing a batch on fails, it appears once though the outbox is then removed" {
  with_server(() => {
    var reader = Reader {}
    expect send(7, 1) == "ACK1"
    simulate(() => {
      send_sigterm()
      if program_is_running() { kill() }
      reader.take_files()
      remove_outbox()
    })

    start([])
    expect send(7, 2) == "ACK1"
    wait(3s)
    power_loss()
    reader.take_files()
    expect reader.lines == ["7 1 ", "7 2 "]
  })
}

// ## Data from an earlier release, which kept its drafts in the outbox

const both_batches: List<(Text, Text)> = [
  ("000000000001.txt", "7 1 61\n"),
  ("000000000002.txt", "7 2 62\n"),
]

// Number 1 is in a draft that the log knows of, and number 2 is waiting.
fn with_earlier_data(scene: fn()) {
  with_stopped_server(() => {
    write_log([
      bytes.encode(Record.accepted(Reading { sender: 7, number: 1, payload: "a" })),
      bytes.encode(Record.drafted(1)),
      bytes.encode(Record.accepted(Reading { sender: 7, number: 2, payload: "b" })),
    ])

    write_file("data/outbox/.1.draft", "7 1 61\n")
    scene()
  })
}

test "its draft is passed on, even if the outbox is replaced after the first start" {
  with_earlier_data(() => {
    is_replaced = each(false, true)
    if is_replaced { write_file(batch_path(1), "") }
    start([])
    if is_replaced {
      remove_outbox()
      make_outbox()
    }

    wait(3s)
    expect read_outbox() == both_batches
  })
}

test "its draft is passed on once, whatever fails in the first start" {
  with_earlier_data(() => {
    simulate(() => {
      start([])
      wait(3s)
    })

    power_loss()
    start([])
    wait(3s)
    var reader = Reader {}
    reader.take_files()
    expect reader.lines == ["7 1 61", "7 2 62"]
  })
}

test "a draft that its log doesn't know of is never passed on, even if it's put back later" {
  with_earlier_data(() => {
    remove_file("data/outbox/.1.draft")
    write_file("data/outbox/.2.draft", "7 2 62\n")
    start([])
    wait(3s)
    expect read_outbox() == both_batches[1..] and take_outbox() == ["7 2 62"]

    write_file("data/outbox/.2.draft", "7 2 62\n")
    start([])
    wait(3s)
    expect take_outbox().is_empty()
  })
}
