// Each sender's keys, and the file that they're read from.
must only panic explicitly

import io
import server/config
import ./signing_key { Key }

const separators = ascii_set(" \t")

// A second key lets the first be changed without a gap.
data SenderKeys { first: Key, second: Key? }

pub type Keyring { by_sender: Map<u64, SenderKeys> = Map() }

// These never quote the line, since any part of it may be a key.
table BadLine | explanation: Literal {
  malformed   | "isn't a sender's id and then one or two keys of 64 hex digits"
  repeated    | "has a sender that's already listed"
  inner_cr    | "has a CR inside it, but lines have to end in LF or CR LF"
}

pub fn Keyring.new() -> Keyring { Keyring {} }

// Reads a key file, which README.md describes. Any failure has the exit code 2.
pub fn load(path: Path) -> Keyring {
  var keyring = Keyring.new(), line_number = 0
  io.reader(path).each_line(line => {
    line_number += 1
    keyring.add_line(line)
  }) catch e {
    fail config.exit_error(2, match e {
      BadLine(why) => "line {line_number} of the key file {path} {why.explanation}"
      io.Error(why) => "the key file can't be read: {why}"
    })
  }

  keyring
}

fn Keyring.add_line(edit self, line: [u8]) fails BadLine {
  text = line.trim()

  // An editor may show a CR as the end of a line, so a comment with one could be hiding keys.
  if text.has('\r') { fail :inner_cr }
  if text.is_empty() or text.starts_with("#") { return }
  (sender, keys) = parse_entry(text) else fail :malformed
  if @has(sender) { fail :repeated }
  @by_sender[sender] = keys
}

fn parse_entry(text: [u8]) -> (u64, SenderKeys)? {
  match text.split_in(separators).filter(word => not word.is_empty()) {
    [id, first] => (try id.to_u64(), SenderKeys { first: try Key.from_hex(first), second: none })
    [id, first, second] => {
      (
        try id.to_u64(),
        SenderKeys { first: try Key.from_hex(first), second: try Key.from_hex(second) },
      )
    }
    else => none
  }
}

pub fn Keyring.has(self, sender: u64) -> Bool {
  claim result == not @keys_of(sender).is_empty()

  @by_sender.has(sender)
}

pub spec fn Keyring.keys_of(self, sender: u64) -> [Key] {
  keys = @by_sender.get(sender) else return []
  if keys.second is some(second) { [keys.first, second] } else { [keys.first] }
}

// Returns none unless one of the sender's keys gives that signature.
pub fn Keyring.key_that_signed(self, sender: u64, signed: [u8], signature: [u8]) -> Key? {
  claim if result is some(key) {
    @keys_of(sender).has(key) and key.signature_of(signed) == signature
  } else {
    every key in @keys_of(sender) { key.signature_of(signed) != signature }
  }

  keys = try @by_sender.get(sender)
  if keys.first.verify(signed, signature) { return keys.first }
  second = try keys.second
  if second.verify(signed, signature) { second } else { none }
}
