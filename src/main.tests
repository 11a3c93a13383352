// These tests run the real main on a simulated network, disk and clock.
import tasks
import server/scenarios {
  checkpoint, kill, power_loss, read_file, remove_file, send_sigterm, set_disk_fault, start, wait,
  write_file,
}
import ./helpers {
  Stop, batch_path, exchange, is_in_log, key_a, make_checkpoint, send, send_signed, start_with,
  stop, take_outbox, with_server,
}

with scenarios

test "a reading is acknowledged, and its replays are dropped" {
  with_server(() => {
    expect send(7, 1, "21.5C") == "ACK1"
    expect send(7, 1, "21.5C") == "DUP1"
    expect send(7, 1, "another payload", link: "another address") == "DUP1"
  })
}

test "a late reading is accepted until it's 1024 behind" {
  with_server(() => {
    expect send(7, 2000) == "ACK1"
    expect send(7, 977) == "ACK1"
    expect send(7, 976) == "OLD1"
  })
}

test "a live reading that's sent before a long backfill makes most of it too old" {
  with_server(() => {
    expect send(7, 3600) == "ACK1"
    for number in u64(0)..=2576 { expect send(7, number) == "OLD1" }
    for number in u64(2577)..=3599 { expect send(7, number) == "ACK1" }
    wait(2s)
    expect take_outbox() == ["7 3600 "] + List.filled_by(1023, at => "7 {2577 + at} ")
  })
}

test "each sender has its own window" {
  with_server(() => {
    expect send(7, 5000) == "ACK1"
    expect send(8, 1) == "ACK1"
    expect send(8, 5000) == "ACK1"
  })
}

test "of several copies that arrive together, one is accepted" {
  with_server(() => {
    tags = simulate(only: [], () => tasks.map_index(3, i => send(7, 1, link: "radio {i}")))
    expect tags.sorted() == ["ACK1", "DUP1", "DUP1"]
  })
}

test "a datagram that isn't a reading gets no reply" {
  with_server(() => {
    expect exchange("radio", "TLM1 too short").is_empty()
    expect exchange("radio", "ACK1 is a reply, and not a reading").is_empty()
    expect send(7, 1) == "ACK1"
  })
}

test "the server stops at once when it's told to" {
  with_server(() => {
    since = checkpoint()
    send_sigterm()
    expect since.exit_codes() == [0] and checkpoint().at - since.at < 1000
  })
}

test "a reading that's being synced at a shutdown is acknowledged" {
  with_server(() => {
    since = checkpoint()
    set_disk_fault(:slow(200ms))
    tasks.all(
      () => { expect send(7, 1) == "ACK1" },
      () => {
        wait(50ms)
        send_sigterm()
      },
    )

    expect since.exit_codes() == [0] and not since.was_logged("turning readings away")
  })
}

test "a shutdown gives up on a reply if the disk takes too long" {
  with_server(() => {
    since = checkpoint()
    set_disk_fault(:slow(6s))
    expect send(7, 1) == ""

    // Only that sync is slow. The last batch takes several more, and a scene allows 30 s in all.
    set_disk_fault(:ok)
    send_sigterm()
    expect since.exit_codes() == [0] and since.was_logged("the log wasn't synced")

    start([])
    expect send(7, 1) == "DUP1"
  })
}

test "wherever a shutdown comes, just the readings that were acknowledged are passed on" {
  // The readings come during each other's syncs, and as the first batch is being passed on.
  stop_after = 100ms * each(0..20)
  with_server(() => {
    since = checkpoint()
    set_disk_fault(:slow(100ms))
    (tags, _) = tasks.all(
      () => tasks.map_index(20, i => {
        wait(70ms * i)
        send(7, u64(i), link: "radio {i}")
      }),
      () => {
        wait(stop_after)
        send_sigterm()
      },
    )

    var acknowledged = List<Text>()
    for number, tag in tags {
      if tag == "ACK1" { acknowledged.push("7 {number} ") }
    }

    expect take_outbox() == acknowledged
    expect since.exit_codes() == [0] and not since.was_logged("turning readings away")
  })
}

test "every window outlasts a kill, a power failure and a shutdown" {
  with_server(() => {
    expect send(7, 2000) == "ACK1" and send(7, 977) == "ACK1" and send(8, 0) == "ACK1"
    how = each(Stop.all)
    for _ in 0..2 {
      stop(how)
      start([])
      expect send(7, 2000) == "DUP1" and send(7, 977) == "DUP1" and send(8, 0) == "DUP1"
      expect send(7, 976) == "OLD1"
    }

    expect send(7, 978) == "ACK1"
  })
}

test "a checkpoint keeps a window, and frees the log of what was passed on" {
  with_server(() => {
    expect send(7, 2000, "21.5C") == "ACK1" and send(7, 977) == "ACK1"
    expect is_in_log("21.5C")
    make_checkpoint()
    expect not is_in_log("21.5C")

    power_loss()
    start([])
    expect send(7, 977) == "DUP1" and send(7, 976) == "OLD1" and send(7, 978) == "ACK1"
  })
}

test "neither a reading nor its replay is answered before the sync" {
  with_server(() => {
    set_disk_fault(:slow(5s))
    expect send(7, 1) == ""
    expect send(7, 1) == ""
    power_loss()
    set_disk_fault(:ok)
    start([])
    expect send(7, 1) == "ACK1"
  })
}

test "a failing disk gets no acknowledgment, and the server recovers with it" {
  with_server(() => {
    set_disk_fault(each(:full, :error))
    expect send(7, 1) == ""
    wait(5s)
    expect send(7, 1) == ""

    set_disk_fault(:ok)
    wait(5s)
    expect send(7, 1) is "ACK1" | "DUP1"  // After a failed sync, the log still has the record.
    power_loss()
    start([])
    expect send(7, 1) == "DUP1"
  })
}

test "accepted readings are passed on in order, and replays aren't" {
  with_server(() => {
    expect send(7, 2000, "hi\n") == "ACK1" and send(u64.max_value(), 0) == "ACK1"
    expect send(7, 2000, "again") == "DUP1" and send(7, 5, "old") == "OLD1"
    expect send(7, 1999, [0, 255]) == "ACK1"
    wait(2s)
    expect take_outbox() == ["7 2000 68690a", "18446744073709551615 0 ", "7 1999 00ff"]
  })
}

test "a restart passes on what was waiting, and nothing that was already taken" {
  with_server(() => {
    expect send(7, 1, "a") == "ACK1"
    wait(2s)
    expect take_outbox() == ["7 1 61"]

    expect send(7, 2, "b") == "ACK1"
    kill()
    expect take_outbox().is_empty()
    start([])
    wait(2s)
    expect read_file(batch_path(2)) == "7 2 62\n"
    expect take_outbox() == ["7 2 62"]
  })
}

test "a shutdown passes on what was waiting" {
  with_server(() => {
    expect send(7, 1, "a") == "ACK1"
    send_sigterm()
    expect take_outbox() == ["7 1 61"]
  })
}

test "wherever a shutdown comes, a batch that has appeared outlasts a power failure" {
  stop_after = 50ms * each(0..40)
  with_server(() => {
    expect send(7, 1, "a") == "ACK1"
    set_disk_fault(:slow(100ms))
    wait(stop_after)
    send_sigterm()
    power_loss()
    expect read_file(batch_path(1)) == "7 1 61\n"
  })
}

test "a file that's in a batch's way is kept, and the readings wait through a checkpoint" {
  with_server(() => {
    since = checkpoint()
    write_file(batch_path(1), "someone else's\n")
    expect send(7, 1, "a") == "ACK1"
    wait(2s)
    expect send(7, 2, "b") == "ACK1"
    make_checkpoint()
    wait(1h)  // However long it goes on failing, that's logged once.
    expect since.log_lines().count(line => line.contains("can't pass readings on")) == 1

    power_loss()
    expect take_outbox() == ["someone else's"]
    start([])
    wait(2s)
    expect take_outbox() == ["7 1 61", "7 2 62"]
  })
}

test "a shutdown is clean even if the outbox is blocked, and the next start catches up" {
  with_server(() => {
    since = checkpoint()
    write_file(batch_path(1), "")
    expect send(7, 1, "a") == "ACK1"
    send_sigterm()
    expect since.exit_codes() == [0] and since.was_logged("wait for the next start")

    remove_file(batch_path(1))
    start([])
    wait(2s)
    expect take_outbox() == ["7 1 61"]
  })
}

test "at the limit on senders, a new one is turned away and the known ones carry on" {
  with_server(options: ["--max-senders", "2"], () => {
    since = checkpoint()
    expect send(1, 1) == "ACK1" and send(2, 1) == "ACK1"
    expect send(3, 1) == "" and send(4, 1) == ""
    expect send(1, 2) == "ACK1" and send(2, 1) == "DUP1"
    expect since.log_lines().count(line => line.contains("as many senders")) == 1
  })
}

test "a lower limit on senders forgets nobody, and only keeps new ones out" {
  with_server(() => {
    for sender in 1..=3 { expect send(u64(sender), 1) == "ACK1" }
    if each(false, true) { make_checkpoint() }  // The windows come back from it, or from records.
    kill()

    // The second start shows what a checkpoint kept under the lower limit.
    for number in 2..=3 {
      start_with(none, ["--max-senders", "1"])
      for sender in 1..=3 {
        expect send(u64(sender), 1) == "DUP1" and send(u64(sender), u64(number), "21.5C") == "ACK1"
      }

      expect send(4, 1) == ""
      make_checkpoint()
      expect not is_in_log("21.5C")
      kill()
    }

    start_with(none, ["--max-senders", "4"])
    expect send(4, 1) == "ACK1" and send(5, 1) == ""
  })
}

test "while readings are turned away, the log says why once a minute" {
  with_server(options: ["--max-senders", "0"], () => {
    since = checkpoint()
    for _ in 0..15 {
      expect send(7, 1) == ""
      wait(10s)
    }

    expect since.log_lines().count(line => line.contains("turning readings away")) == 3
  })
}

test "a full backlog turns readings away until the outbox works again" {
  set_time_limit(120s)
  with_server(() => {
    start_with("8 {key_a}")
    write_file(batch_path(1), "")
    expect send(7, 0) == "ACK1"
    wait(2s)

    largest = List.filled(65_487, u8(0))
    for number in 1..=512 { expect send(7, u64(number), largest) == "ACK1" }
    expect send(7, 513) == "" and send_signed(key_a, 8, 1) == ""
    expect send(7, 512) == "DUP1"

    remove_file(batch_path(1))
    wait(2s)
    expect send(7, 513) == "ACK1" and send_signed(key_a, 8, 1) == "ACK2"
  })
}
