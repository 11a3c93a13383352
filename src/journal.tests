import codec

// A checkpoint and two later records, as the first release writes them. Sender 7 had sent 2000, 977
// and 1935, and the first two were passed on. Then sender 8 sent 1, and 1935 was passed on.
const saved_records: List<Text> = [
  "c2af160782a68520fd19d007eb10010000000000000002{"00".repeat(118)}80",
  "c172e883aa44766b3a74426869198f0707",
  "c1e7d501",
  "c1802a83aa44766b3a7442796f0108",
  "c142a501",
]

test "records that are already on disk still mean what they did" {
  var recovered = State.new()
  for hex in saved_records {
    expect replay(edit recovered, codec.from_hex(hex) else panic("it's hex"))
  }

  for number in u64(970)..2010 {
    expected: Verdict = match number {
      0..=976 => :too_old
      977 | 1935 | 2000 => :duplicate
      else => :accepted
    }

    expect recovered.judge(Reading { sender: 7, number, payload: [] }) == expected
  }

  expect recovered.backlog == [Reading { sender: 8, number: 1, payload: "yo" }]
  expect recovered.batch_count == 2
}
