import ./helpers { at, cellular, store }

fn reply_to(path_id: u16, sent: MonotonicTime) -> Header {
  Header { number: 0, echoed_path_id: path_id, echoed_stamp: stamp_at(sent) }
}

fn measured_path(round_trip: Duration) -> Path {
  var path = Path(store, 1)
  path.measure(store, reply_to(1, at(0s)), at(round_trip))
  path
}

test "the estimate follows RFC 6298" {
  var path = measured_path(80ms)
  expect path.timing == Timing { round_trip: 80ms, variation: 40ms } and path.timeout(0) == 240ms
  path.measure(store, reply_to(1, at(1s)), at(1160ms))
  expect path.timing == Timing { round_trip: 90ms, variation: 50ms }
}

test "a trip that used another path in either direction isn't measured" {
  var path = Path(store, 1)
  path.measure(cellular, reply_to(1, at(0s)), at(80ms))
  path.measure(store, reply_to(2, at(0s)), at(80ms))
  expect path.timing is none
}

test "a trip is measured across the stamp's wrap, but not if it comes out negative" {
  wrap = MonotonicTime.distant_past() + (1 << 32) * 1us
  var path = Path(store, 1)
  path.measure(store, reply_to(1, wrap + 1us), wrap)
  expect path.timing is none
  path.measure(store, reply_to(1, wrap - 10ms), wrap + 20ms)
  expect path.timing?.round_trip == 30ms
}

test "the timeout doubles up to its limit" {
  path = Path(store, 1)
  expect [0, 1, 2, 4, 5, 1 << 40].map(n => path.timeout(n)) == [500ms, 1s, 2s, 8s, 8s, 8s]
  expect measured_path(10m).timeout(0) == 8s
}

test "a path starts from the estimate of an earlier one only if it has the same address" {
  earlier = measured_path(80ms)
  expect Path(store, 2, earlier).timing == earlier.timing
  expect Path(cellular, 2, earlier).timing is none
}
