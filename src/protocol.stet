// The datagrams that senders and the server exchange. Each begins with the same header: a tag of
// four letters, and then the sender's id and the sequence number, as big-endian 64-bit numbers. One
// whose tag ends in 2 ends with a signature of all that precedes it.
import ./signing_key { Key }

const unsigned_tag = "TLM1"
const signed_tag = "TLM2"
const header_size = 20
const highest_size = 8
const signature_size = 32

// No UDP datagram is larger.
pub const max_datagram_size = 65_536

pub data Reading { sender: u64, number: u64, payload: List<u8> }

// A reading as it came. Its signature hasn't been checked.
pub data Message { reading: Reading, signature: [u8; signature_size]? }

// What a sender is told about a reading.
pub table Verdict | unsigned_tag: Str | signed_tag: Str {
  accepted        | "ACK1"            | "ACK2"
  duplicate       | "DUP1"            | "DUP2"
  too_old         | "OLD1"            | "OLD2"
}

// Returns none for anything but a reading.
pub fn parse(datagram: [u8]) -> Message? {
  claim (result is not none) == is_reading(datagram)
  claim if result is some(message) {
    message.reading.sender == big_endian(datagram[4..12])
      and message.reading.number == big_endian(datagram[12..20])
      and if message.signature is some(signature) {
        datagram[..4] == "TLM2".bytes and datagram[20..] == message.reading.payload + signature
      } else {
        datagram[..4] == "TLM1".bytes and datagram[20..] == message.reading.payload
      }
  }

  if datagram.starts_with(unsigned_tag) {
    return Message { reading: try parse_reading(datagram), signature: none }
  }

  if datagram.size < signature_size or not datagram.starts_with(signed_tag) { return none }
  end = datagram.size - signature_size
  var trailer = [u8(0); signature_size]
  trailer.copy_from(datagram[end..])
  Message { reading: try parse_reading(datagram[..end]), signature: trailer }
}

fn parse_reading(bytes: [u8]) -> Reading? {
  if bytes.size < header_size { return none }
  Reading { sender: try bytes.be64(4), number: try bytes.be64(12), payload: bytes[header_size..] }
}

// What came before a signed reading's signature.
pub fn signed_part(reading: Reading) -> List<u8> {
  claim result == header_bytes("TLM2", reading) + reading.payload

  header_for(signed_tag, reading) + reading.payload
}

// `key` is the one that signed the reading, if it was signed. `highest` is its sender's, if that's
// to be told. It's left out if it would make the reply longer than the reading.
pub fn reply(reading: Reading, verdict: Verdict, key: Key?, highest: u64?) -> List<u8> {
  claim result == reply_bytes(reading, verdict, key, highest)

  tag = if key is none { verdict.unsigned_tag } else { verdict.signed_tag }
  var datagram = header_for(tag, reading)
  if highest is some(number) and reading.payload.size >= highest_size { datagram.put_be64(number) }
  if key is some(signer) { datagram.extend(signer.sign(datagram)) }
  datagram
}

fn header_for(tag: Str, reading: Reading) -> List<u8> {
  var bytes = copy tag.bytes
  bytes.put_be64(reading.sender)
  bytes.put_be64(reading.number)
  bytes
}

// ## The datagrams, as README.md describes them

spec fn is_reading(datagram: [u8]) -> Bool {
  (datagram.size >= 20 and datagram[..4] == "TLM1".bytes)
    or (datagram.size >= 52 and datagram[..4] == "TLM2".bytes)
}

spec fn header_bytes(tag: [u8], reading: Reading) -> [u8] {
  tag + big_endian_bytes(reading.sender, 8) + big_endian_bytes(reading.number, 8)
}

pub spec fn Message.is_signed_with(self, key: Key) -> Bool {
  @signature is some(signature)
    and signature == key.signature_of(header_bytes("TLM2", @reading) + @reading.payload)
}

pub spec fn reply_bytes(reading: Reading, verdict: Verdict, key: Key?, highest: u64?) -> [u8] {
  word = match verdict {
    :accepted => "ACK"
    :duplicate => "DUP"
    :too_old => "OLD"
  }

  told: [u8] = if highest is some(number) and reading.payload.size >= 8 {
    big_endian_bytes(number, 8)
  } else {
    []
  }

  signer = key else return header_bytes(word.bytes + ['1'], reading) + told
  signed = header_bytes(word.bytes + ['2'], reading) + told
  signed + signer.signature_of(signed)
}

// A signature is checked against every byte of the datagram that precedes it.
pub proof fn signature_covers_datagram(datagram: List<u8>, key: Key) {
  claim if parse(datagram) is some(message) and message.signature is not none {
    message.is_signed_with(key)
      == (datagram[datagram.size - 32..] == key.signature_of(datagram[..datagram.size - 32]))
  }

  if parse(datagram) is some(message) and message.signature is not none {
    big_endian_order(big_endian_bytes(message.reading.sender, 8), datagram[4..12])
    big_endian_order(big_endian_bytes(message.reading.number, 8), datagram[12..20])
  }
}

// A reply is never longer than its reading, and isn't a reading itself. So a forged address can't
// amplify a flood, or set two servers answering each other.
pub proof fn reply_is_harmless(datagram: List<u8>, verdict: Verdict, key: Key?, highest: u64?) {
  claim if parse(datagram) is some(message) and (key is none) == (message.signature is none) {
    reply_bytes(message.reading, verdict, key, highest).size <= datagram.size
      and not is_reading(reply_bytes(message.reading, verdict, key, highest))
  }
}
