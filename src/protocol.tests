const header = "TLM1\0\0\0\0\0\0\0A\0\0\0\0\0\0BC"

test "a reading is a header and any payload" (payload: List<u8>) {
  reading = Reading { sender: 0x41, number: 0x4243, payload }
  expect parse(concat([header, payload])) == Message { reading, signature: none }
}

test "a signed reading ends with its signature" (payload: List<u8>, signature: [u8; 32]) {
  reading = Reading { sender: 0x41, number: 0x4243, payload }
  signed = concat([header.replace("TLM1", "TLM2"), payload])
  expect parse(concat([signed, signature])) == Message { reading, signature }
  expect signed_part(reading) == signed
}

test "a short datagram, or one with another tag, isn't a reading" {
  expect parse(header.bytes[..each(0..20)]) is none
  expect parse(header.replace("TLM1", "TLM2")) is none
  expect parse(header.replace("TLM1", "TLM3") + "x".repeat(32)) is none
}

test "a signed reading under 52 bytes isn't one" {
  expect parse(concat(["TLM2", List.filled(each(0..48), u8(0))])) is none
}

test "a reply has its reading's sender and number" {
  reading = Reading { sender: 0x41, number: 0x4243, payload: [1, 2, 3] }
  expect reply(reading, :accepted, none, none) == "ACK1\0\0\0\0\0\0\0A\0\0\0\0\0\0BC"
}

test "a reply is never a reading" (reading: Reading, verdict: Verdict, highest: u64?) {
  expect parse(reply(reading, verdict, none, highest)) is none
}
