// What a start does with its key file.
import server/scenarios { main_host, write_file }
import ./helpers {
  expect_bad_start, key_a, key_b, send, send_signed, start_with, with_stopped_server,
}

with scenarios

test "a bad line stops the start with 2, and is named but not shown" {
  third_line = each(
    "8 {key_a[1..]}",
    "7 {key_b}",
    "8",
    "8 {key_a} {key_b} {key_a}",
    "18446744073709551616 {key_a}",
    "{key_a}",
  )

  with_stopped_server(() => {
    write_file("keys.txt", "# Sensors\n7 {key_a}\n{third_line}\n{each("", "also bad\n")}")
    message = expect_bad_start("--keys keys.txt")
    expect message.contains("line 3 of the key file keys.txt")
    expect not message.contains("11") and not message.contains("22")
  })
}

test "blank lines count toward a bad line's number, and the last line needs no ending" {
  with_stopped_server(() => {
    write_file("keys.txt", "\r\n\n7 {key_a}\r\n \r\n8")
    expect expect_bad_start("--keys keys.txt").contains("line 5 of")
  })
}

test "a CR inside a line makes it a bad line, even if it's a comment" {
  (contents, line_number) = each(("# keys\r7 {key_a}\r", 1), ("9 {key_b}\n# keys\r7 {key_a}\n", 2))
  with_stopped_server(() => {
    write_file("keys.txt", contents)
    message = expect_bad_start("--keys keys.txt")
    expect message.contains("line {line_number} of the key file keys.txt")
    expect not message.contains("11") and not message.contains("22")
  })
}

test "a CR at the end of a line is just space" {
  with_stopped_server(() => {
    start_with(each("# keys\r\n7 {key_a}\r\n", "7 {key_a}\r"))
    expect send_signed(key_a, 7, 1) == "ACK2" and send(7, 2) == ""
  })
}

test "a key file that can't be read stops the start with 2" {
  with_stopped_server(() => {
    match each("missing", "folder", "denied") {
      "missing" => {}
      "folder" => write_file("keys.txt/inside", "")
      else => {
        write_file("keys.txt", "7 {key_a}\n")
        main_host().edit_disk(disk => disk.denied.push("keys.txt"))
      }
    }

    expect expect_bad_start("--keys keys.txt").contains("keys.txt")
  })
}

test "a good key file lets the server start, even if it's empty" {
  contents = each(
    "# Sensors\n7 {key_a}\n18446744073709551615 {key_a}\n",
    "\u{feff}# Sensors\r\n\r\n 7\t{key_a}  {key_b} \r\n",
    "",
  )

  with_stopped_server(() => {
    start_with(contents)
    expect send(8, 1) == "ACK1"
  })
}
