// Everything that's derived from a key. SipHash-2-4 is the only primitive. Each use has its own
// purpose byte or its own key, so that a value made for one use is worthless for another.
import siphash { siphash }

import ./mask { Lanes, siphash_lanes }

pub type Key = [u8; 16]

table Purpose | code: u8 {
  key_low     | 0
  key_high    | 1
  mask        | 2
  token       | 3
  label       | 4
  server_name | 5
}

// Returns a number that nobody can predict without the key.
fn derive(key: Key, purpose: Purpose, input: u64) -> u64 {
  var block = [u8(0); 9]
  block.store_le64(0, input)
  block[8] = purpose.code
  siphash(key, block)
}

// Returns one of a series of keys, none of which reveals the parent or another of the series.
pub fn child_key(parent: Key, index: u64) -> Key {
  var key = [u8(0); 16]
  key.store_le64(0, derive(parent, :key_low, index))
  key.store_le64(8, derive(parent, :key_high, index))
  key
}

// Returns the token for the address that this packet came from. The phone mustn't know the secret,
// or it could answer for an address that isn't its own.
pub fn challenge_token(secret: Key, packet_number: Size) -> u64 {
  derive(secret, :token, u64(packet_number))
}

// Returns a number that tells a server from those with other secrets, and is safe to show.
pub fn server_name(secret: Key) -> u64 { derive(secret, :server_name, 0) }

// The keys that the two ends of one session share.
pub type SessionKeys { derivation: Key, header: Key, body: Key }

pub fn SessionKeys.new(key: Key) -> SessionKeys {
  SessionKeys { derivation: child_key(key, 0), header: child_key(key, 1), body: child_key(key, 2) }
}

// Returns one of the session's labels. Without the key, no two of them look related.
pub fn SessionKeys.label(self, number: Size) -> u64 {
  claim never panics
  claim terminates

  derive(@derivation, :label, u64(number))
}

// Returns the words that hide the header of the packet with this tag.
pub fn SessionKeys.masks(self, tag: u64) -> Lanes {
  siphash_lanes(@derivation, tag, Purpose.mask.code)
}

pub fn SessionKeys.hash_body(self, body: [u8]) -> u64 { siphash(@body, body) }

pub fn SessionKeys.hash_header(self, header: [u8]) -> u64 { siphash(@header, header) }
