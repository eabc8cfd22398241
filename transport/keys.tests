// The expected values come from a separate SipHash-2-4, which was checked against its paper's
// example. Both ends would agree on a hash that ignored its key or part of its input, so no test
// that only runs one against the other would notice.
import codec

import ./helpers { sample_bytes }

const sample_key: Key = [0, 1, 2, 3, 4, 5, 6, 7, 8, 9, 10, 11, 12, 13, 14, 15]

test "keys, tokens, labels and names have their known values" {
  expect codec.hex(child_key(sample_key, 0xfedc_ba98_7654_3210))
    == "f6b513de664f399227bb8a3e4fdb0520"
  expect challenge_token(sample_key, 0xfedc_ba98_7654) == 0x7124_f8e7_9c9c_7b6a
  expect SessionKeys(sample_key).label(0xfedc_ba98_7654) == 0x0bfc_6035_a426_438a
  expect server_name(sample_key) == 0x0552_b245_a463_fc5a
}

test "the hashes of the largest header and body, and a mask, have their known values" {
  keys = SessionKeys(sample_key)
  expect keys.hash_header(sample_bytes(80)) == 0x206a_0252_718d_3be4
  expect keys.hash_body(sample_bytes(1088)) == 0xe326_eab2_5c9a_3423
  expect keys.masks(0xfedc_ba98_7654_3210)[7] == 0xe615_1a6a_574b_2f0c
}
