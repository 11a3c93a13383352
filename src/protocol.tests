const header = "TLM1\0\0\0\0\0\0\0A\0\0\0\0\0\0BC"

test "a reading is a header and any payload" (payload: List<u8>) {
  expect parse(concat([header, payload])) == Reading { sender: 0x41, number: 0x4243, payload }
}

test "a short datagram, or one with another tag, isn't a reading" {
  expect parse(header.bytes[..each(0..20)]) is none
  expect parse(header.replace("TLM1", "TLM2")) is none
}

test "a reply has its reading's sender and number" {
  reading = Reading { sender: 0x41, number: 0x4243, payload: [1, 2, 3] }
  expect reply(reading, :accepted) == "ACK1\0\0\0\0\0\0\0A\0\0\0\0\0\0BC"
}

test "a reply is never a reading" (reading: Reading, verdict: Verdict) {
  expect parse(reply(reading, verdict)) is none
}
