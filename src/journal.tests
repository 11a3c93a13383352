import codec

// A checkpoint and two later records, as the first release writes them. Sender 7 had sent 2000, 977
// and 1935, and the first two were passed on. Then sender 8 sent 1, and 1935 was passed on.
const saved_records: List<Text> = [
  "c2af160782a68520fd19d007eb10010000000000000002{"00".repeat(118)}80",
  "c172e883aa44766b3a74426869198f0707",
  "c1e7d501",
  "c1802a83aa44766b3a7442796f0108",
  "c142a501",
]

test "records that are already on disk still mean what they did" {
  var recovered = State.new()
  for hex in saved_records {
    expect replay(edit recovered, codec.from_hex(hex) else panic("it's hex"))
  }

  for number in u64(970)..2010 {
    expected: Verdict = match number {
      0..=976 => :too_old
      977 | 1935 | 2000 => :duplicate
      else => :accepted
    }

    expect recovered.judge(Reading { sender: 7, number, payload: [] }) == expected
  }

  expect recovered.backlog == [Reading { sender: 8, number: 1, payload: "yo" }]
  expect recovered.batch_count == 2
  expect recovered.highest(7) == 2000 and recovered.highest(8) == 1 and recovered.highest(9) is none
  expect not recovered.has_signed(7) and not recovered.has_signed(8)
}

// Sender 7's window after a signed 2000, and then sender 9's signed 1.
const saved_signed_records: List<Text> = [
  "c211e10782a68520fd19d0075001{"00".repeat(15)}",
  "c1b77a83aa44766b3a7442796f0109",
]

test "so do the records of senders that have signed" {
  var recovered = State.new()
  for hex in saved_signed_records {
    expect replay(edit recovered, codec.from_hex(hex) else panic("it's hex"))
  }

  expect recovered.has_signed(7) and recovered.has_signed(9)
  expect recovered.highest(7) == 2000 and recovered.highest(9) == 1
  expect recovered.judge(Reading { sender: 7, number: 2000, payload: [] }) == :duplicate
  expect recovered.backlog == [Reading { sender: 9, number: 1, payload: "yo" }]
}
