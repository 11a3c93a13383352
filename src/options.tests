// What a start does with its options.
import server/scenarios {
  main_host, run_command, start_command, udp_connect_to, wait, write_bytes, write_file,
}
import ./helpers { expect_bad_start, key_a, key_b, send, with_server, with_stopped_server }

with scenarios

test "a missing option or a bad value stops the start with 2" {
  with_stopped_server(() => {
    expect run_command("--data other").exit_code == 2
    expect expect_bad_start("--max-senders=-1").contains("--max-senders")
  })
}

test "--signed-only without --keys stops the start with 2" {
  with_stopped_server(() => {
    expect expect_bad_start("--signed-only").contains("--signed-only needs --keys")
  })
}

test "an option that's given twice stops the start with 2, and is named" {
  (options, name) = each(
    ("--keys a --keys b", "--keys"),
    ("--keys=a --keys=b", "--keys"),
    ("--keys a --keys a", "--keys"),
    ("--data other", "--data"),
    ("--listen 127.0.0.1:8091", "--listen"),
    ("--max-senders 1 --keys a --max-senders=2", "--max-senders"),
  )

  with_stopped_server(() => {
    write_file("a", "7 {key_a}\n")
    write_file("b", "9 {key_b}\n")
    expect expect_bad_start(options).contains("{name} was given twice")
    expect not main_host().edit_disk(disk => disk.is_folder("other"))
  })
}

test "data that's in use stops the start with 3" {
  with_server(() => {
    second = run_command("--listen 127.0.0.1:8091 --data data")
    expect second.exit_code == 3
    expect second.stderr == "error: another process is using the journal: busy\n"
    expect send(7, 1) == "ACK1"
  })
}

test "an address that's in use stops the start with 1, and leaves its folder fit for another" {
  with_server(() => {
    second = run_command("--listen 127.0.0.1:8090 --data other")
    expect second.exit_code == 1 and second.stdout.is_empty()
    expect send(7, 1) == "ACK1"

    _moved = start_command("--listen 127.0.0.1:8091 --data other")
    wait(1s)
    udp_connect_to("other radio", 8091)
    id_and_number = concat([u64(7).be_bytes(), u64(1).be_bytes()])
    expect write_bytes("other radio", concat(["TLM1", id_and_number]), 500ms).bytes()
      == concat(["ACK1", id_and_number])
  })
}
