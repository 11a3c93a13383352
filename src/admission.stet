// Decides whether a reading may be taken as its sender's own.
must only panic explicitly

import ./keyring { Keyring }
import ./protocol { Message }
import ./signing_key { Key }

pub data Policy { keyring: Keyring, is_signed_only: Bool }

pub table Refusal | explanation: Literal {
  not_genuine     | "its signature isn't genuine"
  has_key         | "it's unsigned, and its sender has a key"
  has_signed      | "it's unsigned, and its sender has had a signed reading accepted"
  signed_only     | "it's unsigned, and --signed-only is on"
}

// Returns the key that signed the reading, or none for one that may go unsigned. `has_signed` says
// whether its sender has ever had a signed reading accepted.
pub fn Policy.admit(self, message: Message, has_signed: Bool) -> Key? fails Refusal {
  claim succeeds == @allows(message, has_signed)
  claim if succeeds { @is_reply_key(message, result) }

  sender = message.reading.sender
  if message.signature is some(signature) {
    signed = protocol.signed_part(message.reading)
    return @keyring.key_that_signed(sender, signed, signature) else fail :not_genuine
  }

  if @keyring.has(sender) { fail :has_key }
  if has_signed { fail :has_signed }
  if @is_signed_only { fail :signed_only }
  none
}

// ## The rules, as README.md gives them

pub spec fn Policy.allows(self, message: Message, has_signed: Bool) -> Bool {
  if message.signature is not none { return @is_genuine(message) }
  not @keyring.has(message.reading.sender) and not has_signed and not @is_signed_only
}

pub spec fn Policy.is_genuine(self, message: Message) -> Bool {
  any key in @keyring.keys_of(message.reading.sender) { message.is_signed_with(key) }
}

// A reply is signed if its reading was, and with the same key.
pub spec fn Policy.is_reply_key(self, message: Message, reply_key: Key?) -> Bool {
  key = reply_key else return message.signature is none
  @keyring.keys_of(message.reading.sender).has(key) and message.is_signed_with(key)
}
