import ./client { Client }
import ./helpers { at, cellular, store, stranger }

data Datagram { address: Endpoint, bytes: List<u8> }

// A phone and its session. A test carries each datagram across by hand, or leaves it to settle.
unique type Pair { phone: Client, session: Session, local: Endpoint, elapsed: Duration = 0s }

fn Pair.new() -> Pair {
  Pair { phone: Client([1; 16], [3; 8], store), session: Session([1; 16], [2; 16]), local: store }
}

fn connected_pair(round_trip: Duration = 20ms) -> Pair {
  var pair = Pair()
  pair.settle(round_trip)
  pair
}

fn Pair.move_to(edit self, local: Endpoint) {
  @local = local
  @phone.move_to(local)
}

fn Pair.from_phone(edit self) -> List<Datagram> {
  var out = [u8(0); max_datagram_size], sent = List<Datagram>()
  while @phone.poll(at(@elapsed), edit out) is some(outgoing) {
    sent.push(Datagram { address: outgoing.address, bytes: copy out[..outgoing.size] })
  }

  sent
}

fn Pair.from_server(edit self) -> List<Datagram> {
  var out = [u8(0); max_datagram_size], sent = List<Datagram>()
  while @session.poll(at(@elapsed), edit out) is some(outgoing) {
    sent.push(Datagram { address: outgoing.address, bytes: copy out[..outgoing.size] })
  }

  sent
}

fn Pair.to_server(edit self, datagrams: [Datagram]) -> List<Route> {
  datagrams.filter_map(each => @session.receive(each.address, each.bytes, at(@elapsed)))
}

fn Pair.to_phone(edit self, datagrams: [Datagram]) -> List<Route> {
  datagrams.map(each => @phone.receive(each.address, each.bytes, at(@elapsed)))
}

// Exchanges datagrams until neither end has any. Those for other addresses are lost.
fn Pair.settle(edit self, round_trip: Duration = 20ms) {
  loop {
    up = @from_phone()
    @elapsed += round_trip / 2
    _ = @to_server(up)
    down = @from_server().filter(each => each.address == @local)
    @elapsed += round_trip / 2
    _ = @to_phone(down)
    if up.is_empty() and down.is_empty() { return }
  }
}

fn Pair.phone_reads(edit self) -> List<Text> {
  var out = [u8(0); max_message_size], texts = List<Text>()
  while @phone.read(edit out) is some(size) { texts.push(out[..size].utf8_lossy()) }
  texts
}

fn Pair.server_reads(edit self) -> List<Text> {
  var out = [u8(0); max_message_size], texts = List<Text>()
  while @session.read(edit out) is some(size) { texts.push(out[..size].utf8_lossy()) }
  texts
}

fn Datagram.shows(self, text: Str) -> Bool { @bytes.contains(text) }

test "neither end sends a message until the first path is validated" {
  var pair = Pair()
  pair.phone.send("on shift")
  pair.session.send("order 7")
  expect pair.from_server().is_empty()

  ping = pair.from_phone()
  expect pair.to_server(ping) == [:unvalidated] and not ping[0].shows("on shift")
  challenge = pair.from_server()
  expect pair.to_phone(challenge) == [:validated] and not challenge[0].shows("order 7")
  expect pair.to_server(pair.from_phone()) == [:validated]
  expect pair.to_phone(pair.from_server()) == [:current]
  expect pair.server_reads() == ["on shift"] and pair.phone_reads() == ["order 7"]
}

test "what was lost on the old path is sent on the new one, without waiting for a timeout" {
  var pair = connected_pair(200ms)
  pair.phone.send("picked up")
  pair.session.send("order 7")
  expect pair.from_phone().size == 1 and pair.from_server().size == 1

  pair.move_to(cellular)
  pair.phone.send("on the road")
  pair.session.send("order 8")
  pair.settle(0s)
  expect pair.server_reads() == ["picked up", "on the road"]
  expect pair.phone_reads() == ["order 7", "order 8"]
}

test "a straggler's message counts, but its path and its delay don't" {
  var pair = connected_pair()
  pair.phone.send("picked up")
  pair.session.send("order 7")
  up = pair.from_phone()
  down = pair.from_server()
  pair.move_to(cellular)
  _ = pair.to_server(pair.from_phone())
  pair.elapsed += 3s

  before = (pair.session.paths, pair.phone.status().previous)
  expect pair.to_server(up) == [:straggler] and pair.to_phone(down) == [:straggler]
  expect pair.server_reads() == ["picked up"] and pair.phone_reads() == ["order 7"]
  expect pair.session.paths.candidate == before.0.candidate
  expect pair.session.paths.active == before.0.active and pair.phone.status().previous == before.1

  pair.settle()
  expect pair.to_server(up) == [:straggler] and pair.session.paths.active_address() == cellular
  expect pair.server_reads().is_empty() and pair.phone_reads().is_empty()
}

test "each end keeps one estimate for the store and another for cellular" {
  var pair = connected_pair(20ms)
  for (local, round_trip, other) in [(cellular, 300ms, 20ms), (store, 20ms, 300ms)] {
    pair.move_to(local)
    pair.settle(round_trip)
    for status in [pair.session.status(), pair.phone.status()] {
      expect status.active?.address == local
      expect (try status.active?.timing).round_trip == round_trip
      expect (try status.previous?.timing).round_trip == other
    }
  }
}

test "a move succeeds though any one of its packets is lost" {
  var pair = connected_pair()
  pair.move_to(cellular)
  pair.session.send("order 7")
  lost = each(0..4)
  for step in 0..=lost {
    if step % 2 == 0 {
      up = pair.from_phone()
      if step < lost { _ = pair.to_server(up) }
    } else {
      down = pair.from_server().filter(each => each.address == cellular)
      if step < lost { _ = pair.to_phone(down) }
    }
  }

  pair.elapsed += 500ms
  pair.settle()
  expect pair.phone_reads() == ["order 7"]
}

test "someone who races the phone's packets from elsewhere gets only challenges" {
  var pair = connected_pair(), received = 0, sent = 0
  for n in 0..20 {
    pair.phone.send("fix {n}")
    pair.session.send("order {n}")
    up = pair.from_phone()
    _ = pair.to_server(up.map(each => Datagram { ..each, address: stranger }))
    _ = pair.to_server(up)
    received += up.sum(each => each.bytes.size)

    for datagram in pair.from_server() {
      if datagram.address == store {
        _ = pair.to_phone([datagram])
      } else {
        expect not datagram.shows("order")
        sent += datagram.bytes.size
      }
    }

    expect pair.server_reads() == ["fix {n}"] and pair.phone_reads() == ["order {n}"]
    pair.elapsed += 10s
  }

  expect 0 < sent <= 3 * received
}

test "a packet that skips beyond the label window is rejected" {
  var pair = connected_pair(), out = [u8(0); max_datagram_size]
  label_number = each(lookahead, lookahead + 1)
  header = Header { number: 99, nonce: try pair.session.owner, label_number }
  size = wire.seal(SessionKeys([1; 16]), :phone(0), header, [], edit out)
  expect (pair.session.receive(store, out[..size], at(1s)) is none) == (label_number > lookahead)
}

test "a quiet phone's keepalive reveals its new address" {
  var pair = connected_pair(0s)
  pair.session.send("order 7")
  expect pair.from_server().size == 1 and pair.phone.deadline() == at(15s)

  pair.elapsed = 15s
  ping = pair.from_phone().map(each => Datagram { ..each, address: cellular })
  expect pair.to_server(ping) == [:unvalidated]
}

test "the server stops sending to a silent address, and validates it again later" {
  var pair = connected_pair(0s)
  pair.session.send("order 7")
  while pair.session.deadline() is some(time) {
    pair.elapsed = max(time - at(0s), pair.elapsed)
    expect pair.from_server().is_empty() == (pair.elapsed >= 60s)
  }

  expect pair.elapsed == 60s and pair.session.status().active is none
  pair.elapsed = 5h
  expect pair.to_server(pair.from_phone()) == [:unvalidated]
  pair.settle()
  expect pair.phone_reads() == ["order 7"] and pair.session.status().previous is none
}

test "an address that the phone has left is given up, though the phone is heard elsewhere" {
  var pair = connected_pair(0s), order_times = List<Int>(), last_sent = 0s
  pair.session.send("order 7")

  // The phone's pings get through from its new network, but nothing gets back.
  pair.move_to(cellular)
  while pair.elapsed < 10m {
    _ = pair.to_server(pair.from_phone())
    for datagram in pair.from_server().filter(each => each.address == store) {
      if datagram.shows("order 7") { order_times.push(pair.elapsed.ms()) }
      last_sent = pair.elapsed
    }

    pair.elapsed = (try earliest(pair.session.deadline(), pair.phone.deadline())) - at(0s)
  }

  expect last_sent < 60s and pair.session.status().active is none
  doubling: List<Int> = [0, 25, 75, 175, 375, 775, 1575, 3175, 6375, 12_775]
  expect order_times == doubling + [20_775, 28_775, 36_775, 44_775, 52_775]

  pair.elapsed += 8s
  pair.settle()
  expect pair.phone_reads() == ["order 7"]
}

// After this long, the phone sends a ping that reaches the server from somewhere but the store.
data Detour { after_ms: u16, is_from_cellular: Bool }

// Returns the times at which the server sends an order to the store, where nobody answers.
fn order_times_in_store(detours: [Detour]) -> List<Duration> {
  var pair = connected_pair(0s), times = List<Duration>()
  pair.session.send("order 7")
  for detour in detours {
    times.append(pair.resend_until(pair.elapsed + Int(detour.after_ms) * 1ms))
    pair.move_to(if detour.is_from_cellular { cellular } else { stranger })
    expect pair.to_server(pair.from_phone()) == [:unvalidated]
  }

  times + pair.resend_until(pair.elapsed + 5m)
}

// Polls the server at each deadline, and returns the times at which it sent an order.
fn Pair.resend_until(edit self, end: Duration) -> List<Duration> {
  var times = List<Duration>()
  while @session.deadline() is some(deadline) and deadline <= at(end) {
    @elapsed = max(deadline - at(0s), @elapsed)
    for datagram in @from_server() {
      if datagram.shows("order") { times.push(@elapsed) }
    }
  }

  @elapsed = end
  times
}

test "what's heard from other addresses doesn't add to a path's resends" (detours: List<Detour>) {
  expect order_times_in_store(detours) == order_times_in_store([])
}

test "either end resends at once when the other is heard again on the same path" {
  var pair = connected_pair(0s)
  pair.phone.send("fix")
  pair.session.send("order 7")
  while pair.elapsed < 30s {
    _ = (pair.from_phone(), pair.from_server())
    pair.elapsed += 100ms
  }

  // Both have backed off to 8 s, so neither would send anything for a while yet.
  expect pair.from_phone().is_empty() and pair.from_server().is_empty()
  if each(true, false) { pair.phone.send("again") } else { pair.session.send("again") }
  pair.settle(0s)
  expect pair.server_reads().first() == "fix" and pair.phone_reads().first() == "order 7"
}

test "a move that's under way outlasts the address that it leaves" {
  var pair = connected_pair(0s)
  pair.session.send("order 7")
  pair.elapsed = 59s
  pair.move_to(cellular)
  _ = pair.to_server(pair.from_phone())
  _ = pair.to_phone(pair.from_server().filter(each => each.address == cellular))
  pair.elapsed = 61s
  expect pair.to_server(pair.from_phone()) == [:validated]
  _ = pair.to_phone(pair.from_server())
  expect pair.phone_reads() == ["order 7"] and pair.session.status().previous?.address == store
}

test "replays don't keep a silent address in use" {
  var pair = connected_pair(0s)
  pair.phone.send("fix")
  up = pair.from_phone()
  for elapsed in [0s, 30s, 60s] {
    pair.elapsed = elapsed
    _ = pair.to_server(up)
  }

  expect pair.session.status().active is none and pair.from_server().is_empty()
}

test "replays don't keep an address in use while the phone is heard elsewhere" {
  var pair = connected_pair(0s)
  pair.phone.send("fix")
  up = pair.from_phone()
  _ = pair.to_server(up)
  pair.move_to(cellular)
  pair.elapsed = 50s
  expect pair.to_server(pair.from_phone() + up) == [:unvalidated, :straggler]

  _ = pair.resend_until(59s)
  expect pair.session.status().active?.address == store and pair.session.deadline() == at(60s)
  _ = pair.resend_until(60s)
  expect pair.session.status().active is none
}

test "a trip that took an attacker's shortcut isn't part of the phone's estimate" {
  var pair = connected_pair(300ms)
  pair.phone.send("fix")
  _ = pair.to_server(pair.from_phone().map(each => Datagram { ..each, address: stranger }))
  reply = pair.from_server().filter(each => each.address == store)
  pair.elapsed += 150ms
  expect pair.to_phone(reply) == [:current]
  expect pair.phone.status().active?.timing?.round_trip == 300ms
}

test "an answer from an earlier visit neither validates the phone's path nor is timed" {
  var pair = connected_pair(20ms)
  pair.phone.send("fix")
  _ = pair.to_server(pair.from_phone())
  answer = pair.from_server()
  pair.move_to(cellular)
  pair.move_to(store)
  pair.elapsed += 3s
  expect pair.to_phone(answer) == [:unvalidated]
  expect (try pair.phone.status().candidate).timing is none
}

test "the server doesn't time an answer to an earlier challenge of the same address" {
  var pair = connected_pair()
  pair.move_to(cellular)
  _ = pair.to_server(pair.from_phone())
  challenge = pair.from_server()

  // A copy from elsewhere takes the candidate's place, so the next packet starts a new visit.
  for address in [stranger, cellular] {
    pair.elapsed += 8s
    _ = pair.to_server(pair.from_phone().map(each => Datagram { ..each, address }))
  }

  _ = pair.to_phone(challenge)
  expect pair.to_server(pair.from_phone()) == [:unvalidated]
  expect (try pair.session.status().candidate).timing is none
}

test "a replay doesn't change the phone's estimate, or put off its keepalive" {
  var pair = connected_pair(20ms)
  pair.phone.send("fix")
  _ = pair.to_server(pair.from_phone())
  answer = pair.from_server()
  pair.elapsed += 20ms
  expect pair.to_phone(answer) == [:current]

  before = pair.phone.status()
  pair.elapsed += 3s
  expect pair.to_phone(answer) == [:late] and pair.phone.status() == before
}

test "a network that never answered doesn't make the phone forget the store's estimate" {
  var pair = connected_pair(20ms)
  for local in [cellular, stranger, store] { pair.move_to(local) }
  expect pair.phone.status().previous?.timing?.round_trip == 20ms
  expect (try pair.phone.status().candidate).timing is none
}

test "a message that was overtaken is acknowledged when it arrives" {
  var pair = connected_pair()
  pair.phone.send("picked up")
  overtaken = pair.from_phone()
  pair.phone.send("on the road")
  pair.settle()
  expect pair.to_server(overtaken) == [:late] and pair.from_server().size == 1
}

test "a closed session validates no address, even one that has guessed its token" {
  var pair = connected_pair(), out = [u8(0); max_datagram_size]
  pair.session.close(Reason([u8(7); 600]))
  _ = pair.from_server()
  for number in [98, 99] {
    token = pair.session.paths.candidate?.token
    header = Header { number, nonce: try pair.session.owner, token }
    size = wire.seal(SessionKeys([1; 16]), :phone(0), header, [], edit out)
    expect pair.session.receive(stranger, out[..size], at(1s)) == :unvalidated
  }

  expect pair.from_server().map(each => each.bytes.size) == [72]
}
