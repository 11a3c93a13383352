// A key for HMAC-SHA-256. Only this module can read its bytes, so no other can log or save them.
import codec
import sha256

const key_size = 32

pub type Key { bytes: [u8; key_size] }

// Returns none unless it's 64 hex digits, in either case.
pub fn Key.from_hex(hex: [u8]) -> Key? {
  claim (result is not none) == (hex.size == 64 and codec.is_hex(hex))

  decoded = try codec.from_hex(hex)
  if decoded.size != key_size { return none }
  var bytes = [u8(0); key_size]
  bytes.copy_from(decoded)
  Key { bytes }
}

pub spec fn Key.signature_of(self, signed: [u8]) -> [u8] { sha256.hmac_of(@bytes, signed) }

pub fn Key.sign(self, signed: [u8]) -> [u8; 32] {
  claim result == @signature_of(signed)

  sha256.hmac(@bytes, signed).to_send()
}

// This takes as long wherever the signature is wrong, so its timing doesn't help a forger.
pub fn Key.verify(self, signed: [u8], signature: [u8]) -> Bool {
  claim result == (@signature_of(signed) == signature)

  sha256.verify(@bytes, signed, signature)
}
