// Works out all of a header's masks at once. Each is SipHash-2-4 of the same ten bytes but for the
// last, so they share their first block, and the rest runs with one in each vector lane.

pub const lanes = 8

pub type Lanes = [u64; lanes]

// Lane i is the hash of input's eight bytes, then purpose, and then i.
pub simd fn siphash_lanes(key: [u8; 16], input: u64, purpose: u8) -> Lanes {
  (k0, k1) = (key.load_le64(0), key.load_le64(8))
  var shared = State {
    v0: k0 ^ 0x736f_6d65_7073_6575,
    v1: k1 ^ 0x646f_7261_6e64_6f6d,
    v2: k0 ^ 0x6c79_6765_6e65_7261,
    v3: k1 ^ 0x7465_6462_7974_6573,
  }

  shared.absorb(input)

  var hashes = [u64(0); lanes]
  for lane in 0..lanes {
    var state = copy shared
    state.absorb(u64(purpose) | (u64(lane) << 8) | (u64(10) << 56))
    hashes[lane] = state.finish()
  }

  hashes
}

type State { v0: u64, v1: u64, v2: u64, v3: u64 }

inline fn State.absorb(edit self, block: u64) {
  @v3 ^= block
  @round()
  @round()
  @v0 ^= block
}

inline fn State.finish(edit self) -> u64 {
  @v2 ^= 0xff
  @round()
  @round()
  @round()
  @round()
  @v0 ^ @v1 ^ @v2 ^ @v3
}

inline fn State.round(edit self) {
  @v0 = @v0 +% @v1
  @v2 = @v2 +% @v3
  @v1 = @v1.rotate_left(13) ^ @v0
  @v3 = @v3.rotate_left(16) ^ @v2
  @v0 = @v0.rotate_left(32) +% @v3
  @v2 = @v2 +% @v1
  @v1 = @v1.rotate_left(17) ^ @v2
  @v3 = @v3.rotate_left(21) ^ @v0
  @v2 = @v2.rotate_left(32)
}
