// The outbox's names at batch numbers that the other scenes never reach.
import bytes
import server/scenarios { start, wait }
import ./helpers {
  Stop, make_checkpoint, read_outbox, send, stop, with_server, with_stopped_server, write_log,
}
import ./state { Record }

with scenarios

fn send_as_batch(number: u64) {
  expect send(7, number) == "ACK1"
  wait(1500ms)
}

fn with_last_batch(number: Size, scene: fn()) {
  with_stopped_server(() => {
    write_log([bytes.encode(Record.batch_count(number))])
    start([])
    scene()
  })
}

test "over a thousand batches are all passed on, and their names keep them in order" {
  with_server(() => {
    for number in u64(1)..=1003 { send_as_batch(number) }

    expect read_outbox() == List.filled_by(1003, at => {
      number = "{at + 1}"
      ("{number.pad_start(12, '0')}.txt", "7 {number} \n")
    })
  })
}

test "names go on past 32 bits, through a restart" {
  with_last_batch(4_294_967_295, () => {
    send_as_batch(1)
    if each(false, true) { make_checkpoint() }  // The count then comes back from a checkpoint.
    stop(each(Stop.all))
    start([])
    send_as_batch(2)
    expect read_outbox() == [("004294967296.txt", "7 1 \n"), ("004294967297.txt", "7 2 \n")]
  })
}

test "the last name of twelve digits is used" {
  with_last_batch(999_999_999_998, () => {
    send_as_batch(1)
    expect read_outbox() == [("999999999999.txt", "7 1 \n")]
  })
}
