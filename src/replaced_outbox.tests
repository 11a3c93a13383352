// The outbox's folder is its reader's, who may remove or replace it at any time.
import io
import server/scenarios { kill, main_host, start, wait, write_file }
import ./helpers { batch_path, flags, read_outbox, send }
import ./main

with scenarios

fn with_server(scene: fn()) { scenarios.run(main.main, settings: flags, scene) }

fn remove_outbox() {
  main_host().run_function(() => io.remove_tree("data/outbox"))
}

fn move_outbox() {
  main_host().run_function(() => io.rename("data/outbox", "old"))
}

fn make_outbox() {
  main_host().run_function(() => io.make_folders("data/outbox"))
}

test "a batch that was held up appears once the outbox has been replaced" {
  with_server(() => {
    write_file(batch_path(1), "")
    expect send(7, 1, "a") == "ACK1"
    wait(1500ms)
    expect send(7, 2, "b") == "ACK1"
    wait(1500ms)

    way = each("removed", "moved", "removed after a kill")
    if way == "removed after a kill" { kill() }
    if way == "moved" { move_outbox() } else { remove_outbox() }
    wait(2s)
    if way == "removed after a kill" { start([]) } else { make_outbox() }

    wait(3s)
    expect read_outbox() == [("000000000001.txt", "7 1 61\n"), ("000000000002.txt", "7 2 62\n")]
    expect send(7, 1, "a") == "DUP1"
  })
}

test "a batch that has appeared doesn't come again in a new outbox" {
  with_server(() => {
    expect send(7, 1, "a") == "ACK1"
    wait(1500ms)
    expect read_outbox() == [("000000000001.txt", "7 1 61\n")]

    kill()
    remove_outbox()
    start([])
    expect send(7, 2, "b") == "ACK1"
    wait(3s)
    expect read_outbox() == [("000000000002.txt", "7 2 62\n")]
  })
}
