// The datagrams that senders and the server exchange. Each begins with the same header: a tag of
// four letters, and then the sender's id and the sequence number, as big-endian 64-bit numbers.

const reading_tag = "TLM1"
const header_size = 20

// No UDP datagram is larger.
pub const max_datagram_size = 65_536

pub data Reading { sender: u64, number: u64, payload: List<u8> }

// What a sender is told about a reading.
pub table Verdict | tag: Str {
  accepted        | "ACK1"
  duplicate       | "DUP1"
  too_old         | "OLD1"
}

// Returns none for anything but a reading.
pub fn parse(datagram: [u8]) -> Reading? {
  claim (result is not none) == (datagram.size >= 20 and datagram[..4] == "TLM1".bytes)
  claim if result is some(reading) {
    reading.sender == big_endian(datagram[4..12])
      and reading.number == big_endian(datagram[12..20])
      and reading.payload == datagram[20..]
  }

  if datagram.size < header_size or not datagram.starts_with(reading_tag) { return none }
  Reading {
    sender: try datagram.be64(4),
    number: try datagram.be64(12),
    payload: datagram[header_size..],
  }
}

// A reply is never longer than its reading, and isn't a reading itself. So a forged address can't
// amplify a flood, or set two servers answering each other.
pub fn reply(reading: Reading, verdict: Verdict) -> List<u8> {
  claim result == reply_bytes(reading, verdict)

  var datagram = copy verdict.tag.bytes
  datagram.put_be64(reading.sender)
  datagram.put_be64(reading.number)
  datagram
}

// A reply, as README.md describes it.
pub spec fn reply_bytes(reading: Reading, verdict: Verdict) -> [u8] {
  tag = match verdict {
    :accepted => "ACK1"
    :duplicate => "DUP1"
    :too_old => "OLD1"
  }

  tag.bytes + big_endian_bytes(reading.sender, 8) + big_endian_bytes(reading.number, 8)
}
