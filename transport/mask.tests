import siphash { siphash }

test "each lane agrees with the library's SipHash" (key: [u8; 16], input: u64, purpose: u8) {
  for lane, hash in siphash_lanes(key, input, purpose) {
    expect hash == siphash(key, concat([input.le_bytes(), [purpose, u8(lane)]]))
  }
}
