import addr { Endpoint }

pub const store = Endpoint { address: :v4(0xcb00_7101), port: 40_001 }
pub const cellular = Endpoint { address: :v6(0x2001_0db8_0000_0000, 7), port: 40_002 }
pub const depot = Endpoint { address: :v4(0xcb00_7102), port: 40_003 }
pub const unspecified = Endpoint { address: :v4(0), port: 4000 }
pub const stranger = Endpoint { address: :v4(0xc633_6409), port: 53 }

// Returns the time this long after a test began.
pub fn at(elapsed: Duration) -> MonotonicTime { MonotonicTime.distant_past() + 1000h + elapsed }

pub fn network(is_store: Bool) -> Endpoint {
  if is_store { store } else { cellular }
}

pub fn sample_bytes(size: Size) -> List<u8> { List.filled_by(size, i => u8.wrap(i * 7)) }
