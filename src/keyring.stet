// The senders' keys. Only this module can read a key's bytes, so no other can log or save them.
must only panic explicitly

import arrays
import codec
import io
import sha256
import server/config

const key_size = 32
const separators = ascii_set(" \t")

pub type Key { bytes: [u8; key_size] }

// A second key lets the first be changed without a gap.
data SenderKeys { first: Key, second: Key? }

pub type Keyring { by_sender: Map<u64, SenderKeys> = Map() }

// These never quote the line, since any part of it may be a key.
table BadLine | explanation: Literal {
  malformed   | "isn't a sender's id and then one or two keys of 64 hex digits"
  repeated    | "has a sender that's already listed"
}

pub fn Keyring.new() -> Keyring { Keyring {} }

// Reads a key file, which README.md describes. Any failure has the exit code 2.
pub fn load(path: Path) -> Keyring {
  var keyring = Keyring.new(), line_number = u64(0)
  io.reader(path).each_line(line => {
    line_number = line_number.checked_add(1) else panic("no file is that long")
    keyring.add_line(line)
  }) catch e {
    fail config.exit_error(2, match e {
      BadLine(why) => "line {line_number} of the key file {path} {why.explanation}"
      io.Error(why) => "the key file can't be read: {why}"
    })
  }

  keyring
}

fn Keyring.add_line(edit self, line: [u8]) fails BadLine {
  text = line.trim()
  if text.is_empty() or text.starts_with("#") { return }
  (sender, keys) = parse_entry(text) else fail :malformed
  if @has(sender) { fail :repeated }
  @by_sender[sender] = keys
}

fn parse_entry(text: [u8]) -> (u64, SenderKeys)? {
  match text.split_in(separators).filter(word => not word.is_empty()) {
    [id, first] => (try id.to_u64(), SenderKeys { first: try parse_key(first), second: none })
    [id, first, second] => {
      (try id.to_u64(), SenderKeys { first: try parse_key(first), second: try parse_key(second) })
    }
    else => none
  }
}

fn parse_key(hex: [u8]) -> Key? {
  Key { bytes: try arrays.from_list<key_size, u8>(try codec.from_hex(hex)) }
}

pub fn Keyring.has(self, sender: u64) -> Bool { @by_sender.has(sender) }

pub spec fn Keyring.keys_of(self, sender: u64) -> [Key] {
  keys = @by_sender.get(sender) else return []
  if keys.second is some(second) { [keys.first, second] } else { [keys.first] }
}

// Returns none unless one of the sender's keys gives that signature.
pub fn Keyring.key_that_signed(self, sender: u64, signed: [u8], signature: [u8]) -> Key? {
  claim if result is some(key) {
    @keys_of(sender).has(key) and key.signature_of(signed) == signature
  } else {
    every key in @keys_of(sender) { key.signature_of(signed) != signature }
  }

  keys = try @by_sender.get(sender)
  if sha256.verify(keys.first.bytes, signed, signature) { return keys.first }
  second = try keys.second
  if sha256.verify(second.bytes, signed, signature) { second } else { none }
}

pub spec fn Key.signature_of(self, signed: [u8]) -> [u8] { sha256.hmac_of(@bytes, signed) }

pub fn Key.sign(self, signed: [u8]) -> [u8; 32] {
  claim result == @signature_of(signed)

  sha256.hmac(@bytes, signed).to_send()
}
