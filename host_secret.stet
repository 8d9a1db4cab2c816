// The key that sections are tagged under. No other module can see inside the seal, so this file is
// all that has to be read to know where the key goes.

must not panic

import siphash

const key_size = 16

sealed Hidden

// The secret that a host tags its snapshots with. It can't be printed, encoded or read back.
pub type HostSecret { key: Hidden<[u8; key_size]> }

// A secret of the wrong size was offered. This holds nothing, so it's safe to log.
pub data WrongSecretSize {}

WrongSecretSize is Shown {
  fn text(self) -> Text { "a host secret has to be exactly {key_size} bytes" }
}

// Seals 16 bytes, which should be random. Other sizes are refused, since padding would hide a weak
// key, and cutting would make different keys equal.
pub fn HostSecret.new(bytes: [u8]) -> HostSecret fails WrongSecretSize {
  claim fails == (bytes.size != 16)
  claim if succeeds {
    every message: [u8] {
      result.correct_tag(message) == siphash.siphash_spec(bytes, message, 2, 4)
    }
  }

  if bytes.size != key_size { fail WrongSecretSize {} }
  var key = [u8(0); key_size]
  key[..].copy_from(bytes)
  HostSecret { key: Hidden(key) }
}

// Returns the SipHash-2-4 of the message. It's internal so that a caller can't tag arbitrary bytes.
internal fn HostSecret.tag(self, message: [u8]) -> u64 {
  claim result == @correct_tag(message)

  siphash.siphash(@revealed_key(), message)
}

// SipHash-2-4 as std specifies it.
internal spec fn HostSecret.correct_tag(self, message: [u8]) -> u64 {
  opaque
  siphash.siphash_spec(@revealed_key()[..], message, 2, 4)
}

fn HostSecret.revealed_key(self) -> [u8; key_size] { reveal @key }
