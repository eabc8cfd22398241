import ./helpers { at, cellular, store, stranger }

const ping_size = 80

fn Paths.ping(edit self, source: Endpoint, number: Int, token: u64? = none) -> Route {
  @hear(source, ping_size, Header { number, token }, at(0s))
}

fn Paths.token(self) -> u64 { @candidate?.token else panic("there's no candidate") }

// Uses this packet number and the next.
fn Paths.move_to(edit self, address: Endpoint, number: Int) {
  expect @ping(address, number) == :unvalidated
  expect @ping(address, number + 1, @token()) == :validated
}

fn paths_in_store() -> Paths {
  var paths = Paths([9; 16])
  paths.move_to(store, 0)
  paths
}

test "a session moves only when the new address echoes its own token" {
  var paths = paths_in_store()
  expect paths.ping(cellular, 2) == :unvalidated
  token = paths.token()
  expect paths.ping(cellular, 3, token ^ 1) == :unvalidated and paths.active_address() == store
  expect paths.ping(cellular, 4, token) == :validated and paths.active_address() == cellular
  expect paths.previous?.address == store and paths.candidate is none
}

test "a token is worthless from another address" {
  var paths = paths_in_store()
  _ = paths.ping(cellular, 2)
  token = paths.token()
  expect paths.ping(stranger, 3, token) == :unvalidated
  expect paths.ping(stranger, 4, token) == :unvalidated and paths.active_address() == store
}

test "going back to an address takes a new token" {
  var paths = Paths([9; 16])
  _ = paths.ping(store, 0)
  token = paths.token()
  expect paths.ping(store, 1, token) == :validated
  paths.move_to(cellular, 2)
  expect paths.ping(store, 4, token) == :unvalidated and paths.ping(store, 5, token) == :unvalidated
}

test "a straggler neither undoes a move nor interrupts one" {
  var paths = paths_in_store()
  _ = paths.ping(cellular, 10)
  expect paths.ping(store, 8) == :straggler
  expect paths.ping(cellular, 11, paths.token()) == :validated
  expect paths.ping(store, 9) == :straggler and paths.ping(cellular, 10) == :late
  expect paths.ping(stranger, 11) == :straggler
  expect paths.active_address() == cellular and paths.candidate is none
}

test "an echo that's delayed until the phone has come back doesn't move the session" {
  var paths = paths_in_store()
  _ = paths.ping(cellular, 2)
  token = paths.token()
  expect paths.ping(store, 4) == :current
  expect paths.ping(cellular, 3, token) == :straggler and paths.active_address() == store
}

test "challenges back off, and stop when the credit runs out" {
  var paths = paths_in_store()
  _ = paths.ping(stranger, 2)
  times = List.filled_by(200, i => i * 100ms)
  expect times.filter(time => paths.issue_challenge(at(time)) is not none) == [0s, 500ms, 1500ms]

  // A replay earns nothing, but a new packet does.
  _ = paths.ping(stranger, 2)
  expect paths.challenge_time() is none
  _ = paths.ping(stranger, 3)
  expect paths.issue_challenge(at(20s)) is not none
}
