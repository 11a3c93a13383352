// Reads the built server's outbox, and takes it away to let a backlog build up.
import io
import net
import tasks
import ./sensors { burst_size, expect_reply, send }

const sender = 7

pub fn outbox_lines() -> List<Text> {
  var lines = List<Text>()
  for name in io.list_names("data/outbox") {
    if not name.ends_with(".txt") { continue }
    for line in io.read_text("data/outbox/{name}").lines() { lines.push(line) }
  }

  lines
}

fn wait_for_lines(count: Int) {
  for _ in 0..120 {
    if outbox_lines().size == count { return }
    _ = tasks.sleep(500ms)
  }

  panic("the readings weren't passed on")
}

// The readings wait while the outbox is away, and have all been passed on when this returns.
pub fn pass_backlog_on(socket: net.Socket, count: Int, payload: [u8]) {
  send(socket, sender, number: 0)
  expect_reply(socket, sender, "ACK1")
  wait_for_lines(1)

  io.rename("data/outbox", "away")
  for first in 1..=count by burst_size {
    for number in first..first + burst_size { send(socket, sender, payload, u64(number)) }
    for _ in 0..burst_size { expect_reply(socket, sender, "ACK1") }
  }

  io.rename("away", "data/outbox")
  wait_for_lines(1 + count)
}
