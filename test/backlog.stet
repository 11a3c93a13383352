// Lets a backlog build up and drain in short memory, which a scene can't do, for the scripts beside
// this file.
import exec
import io
import net
import tasks
import ./driver { burst_size, outbox_lines, receive, send, start_server }

const sender = 7

pub fn start_in_short_memory(port: net.Port, limit: Literal) -> exec.Child {
  start_server(port, exec.Start {
    settings: [exec.EnvVar { name: "STET_MEMORY", value: "{limit}" }],
  })
}

pub fn expect_ack(socket: net.Socket) {
  if receive(socket).tag != "ACK1" { panic("a new reading wasn't acknowledged") }
}

pub fn wait_for_lines(count: Int) {
  for _ in 0..120 {
    if outbox_lines().size == count { return }
    _ = tasks.sleep(500ms)
  }

  panic("the readings weren't passed on")
}

// The readings wait while the outbox is away, and have all been passed on when this returns.
pub fn pass_backlog_on(socket: net.Socket, count: Int, payload: [u8]) {
  send(socket, sender, number: 0)
  expect_ack(socket)
  wait_for_lines(1)

  io.rename("data/outbox", "away")
  for first in 1..=count by burst_size {
    for number in first..first + burst_size { send(socket, sender, payload, u64(number)) }
    for _ in 0..burst_size { expect_ack(socket) }
  }

  io.rename("away", "data/outbox")
  wait_for_lines(1 + count)
}
