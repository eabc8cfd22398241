// The apps here read only when a test says so, since reading makes an end write.
import ../test/rig { Datagram, Rig, addresses, copies_from, sent_to, sizes }
import ./helpers { at, cellular, store, stranger }
import ./outcomes { SessionClosed }
import ./server { peek }

fn busy_rig() -> Rig { Rig(are_apps_busy: true) }

fn Rig.session(self) -> read Session { peek(@server, @ticket.session) }

// Returns an empty packet from the session's Client. It always has the session's first label.
fn Rig.forge(self, header: Header) -> List<u8> {
  var out = [u8(0); max_datagram_size]
  keys = SessionKeys(@ticket.key)
  nonce = @session().owner else panic("the session has a Client")
  size = wire.seal(keys, :phone(keys.label(0)), Header { ..header, nonce }, [], edit out)
  copy out[..size]
}

fn Datagram.shows(self, text: Str) -> Bool { @bytes.contains(text) }

test "neither end sends a message until the first path is validated" {
  var rig = busy_rig()
  var phone = rig.start_app(store)
  phone.client.send("on shift")
  rig.send("order 7")
  expect rig.from_server().is_empty()

  ping = rig.from_phone(edit phone)
  expect rig.to_server(ping) == [:unvalidated] and not ping[0].shows("on shift")
  challenge = rig.from_server()
  expect rig.to_phone(edit phone, challenge) == [:validated] and not challenge[0].shows("order 7")
  expect rig.carry_up(edit phone) == [:validated]
  expect rig.carry_down(edit phone) == [:current]
  expect rig.read_all() == ["on shift"] and phone.read_all() == ["order 7"]
}

test "what was lost on the old path is sent on the new one, without waiting for a timeout" {
  var rig = busy_rig()
  var phone = rig.connect(store, 200ms)
  phone.client.send("picked up")
  rig.send("order 7")
  expect rig.from_phone(edit phone).size == 1 and rig.from_server().size == 1

  phone.move_to(cellular)
  phone.client.send("on the road")
  rig.send("order 8")
  rig.settle(edit phone, 0s)
  expect rig.read_all() == ["picked up", "on the road"]
  expect phone.read_all() == ["order 7", "order 8"]
}

test "a straggler's message counts, but its path and its delay don't" {
  var rig = busy_rig()
  var phone = rig.connect(store, 20ms)
  phone.client.send("picked up")
  rig.send("order 7")
  up = rig.from_phone(edit phone)
  down = rig.from_server()
  phone.move_to(cellular)
  _ = rig.carry_up(edit phone)
  rig.elapsed += 3s

  before = (rig.session().paths, phone.client.status().previous)
  expect rig.to_server(up) == [:straggler] and addresses(down) == [store]
  expect phone.client.receive(store, down[0].bytes, at(rig.elapsed)) == :straggler
  expect rig.read_all() == ["picked up"] and phone.read_all() == ["order 7"]
  expect rig.session().paths.candidate == before.0.candidate
  expect rig.session().paths.active == before.0.active
    and phone.client.status().previous == before.1

  rig.settle(edit phone, 20ms)
  expect rig.to_server(up) == [:straggler] and rig.session().paths.active_address() == cellular
  expect rig.read_all().is_empty() and phone.read_all().is_empty()
}

test "each end keeps one estimate for the store and another for cellular" {
  var rig = busy_rig()
  var phone = rig.connect(store, 20ms)
  for (local, round_trip, other) in [(cellular, 300ms, 20ms), (store, 20ms, 300ms)] {
    phone.move_to(local)
    rig.settle(edit phone, round_trip)
    for status in [rig.status(), phone.client.status()] {
      expect status.active?.address == local
      expect (try status.active?.timing).round_trip == round_trip
      expect (try status.previous?.timing).round_trip == other
    }
  }
}

test "a move succeeds though any one of its packets is lost" {
  var rig = busy_rig()
  var phone = rig.connect(store, 20ms)
  phone.move_to(cellular)
  rig.send("order 7")
  lost = each(0..4)
  for step in 0..=lost {
    if step % 2 == 0 {
      if step < lost { _ = rig.carry_up(edit phone) } else { _ = rig.from_phone(edit phone) }
    } else {
      if step < lost { _ = rig.carry_down(edit phone) } else { _ = rig.from_server() }
    }
  }

  rig.elapsed += 500ms
  rig.settle(edit phone, 20ms)
  expect phone.read_all() == ["order 7"]
}

test "someone who races the phone's packets from elsewhere gets only challenges" {
  var rig = busy_rig(), received = 0, sent = 0
  var phone = rig.connect(store, 20ms)
  for n in 0..20 {
    phone.client.send("fix {n}")
    rig.send("order {n}")
    up = rig.from_phone(edit phone)
    _ = rig.to_server(copies_from(stranger, up))
    _ = rig.to_server(up)
    received += sizes(up).sum()

    for datagram in rig.from_server() {
      if datagram.address == store {
        expect rig.to_phone(edit phone, [datagram]).size == 1
      } else {
        expect not datagram.shows("order")
        sent += datagram.bytes.size
      }
    }

    expect rig.read_all() == ["fix {n}"] and phone.read_all() == ["order {n}"]
    rig.elapsed += 10s
  }

  expect 0 < sent <= 3 * received
}

test "a packet that skips beyond the label window is rejected" {
  var rig = busy_rig()
  _ = rig.connect(store, 20ms)
  label_number = each(lookahead, lookahead + 1)
  forged = Datagram { address: store, bytes: rig.forge(Header { number: 99, label_number }) }
  expect rig.to_server([forged]).is_empty() == (label_number > lookahead)
}

test "a quiet phone's keepalive reveals its new address" {
  var rig = busy_rig()
  var phone = rig.connect(store, 0s)
  rig.send("order 7")
  expect rig.from_server().size == 1 and phone.client.deadline() == at(15s)

  rig.elapsed = 15s
  ping = copies_from(cellular, rig.from_phone(edit phone))
  expect rig.to_server(ping) == [:unvalidated]
}

test "the server stops sending to a silent address, and validates it again later" {
  var rig = busy_rig()
  var phone = rig.connect(store, 0s)
  rig.send("order 7")
  while rig.session().deadline() is some(time) {
    rig.elapsed = max(time - at(0s), rig.elapsed)
    expect rig.from_server().is_empty() == (rig.elapsed >= 60s)
  }

  expect rig.elapsed == 60s and rig.status().active is none
  rig.elapsed = 5h
  expect rig.carry_up(edit phone) == [:unvalidated]
  rig.settle(edit phone, 20ms)
  expect phone.read_all() == ["order 7"] and rig.status().previous is none
}

test "an address that the phone has left is given up, though the phone is heard elsewhere" {
  var rig = busy_rig(), order_times = List<Int>(), last_sent = 0s
  var phone = rig.connect(store, 0s)
  rig.send("order 7")

  // The phone's pings get through from its new network, but nothing gets back.
  phone.move_to(cellular)
  while rig.elapsed < 10m {
    _ = rig.carry_up(edit phone)
    for datagram in sent_to(store, rig.from_server()) {
      if datagram.shows("order 7") { order_times.push(rig.elapsed.ms()) }
      last_sent = rig.elapsed
    }

    rig.elapsed = (try earliest(rig.session().deadline(), phone.client.deadline())) - at(0s)
  }

  expect last_sent < 60s and rig.status().active is none
  doubling: List<Int> = [0, 25, 75, 175, 375, 775, 1575, 3175, 6375, 12_775]
  expect order_times == doubling + [20_775, 28_775, 36_775, 44_775, 52_775]

  rig.elapsed += 8s
  rig.settle(edit phone, 20ms)
  expect phone.read_all() == ["order 7"]
}

// After this long, the phone sends a ping that reaches the server from somewhere but the store.
data Detour { after_ms: u16, is_from_cellular: Bool }

// Returns the times at which the server sends an order to the store, where nobody answers.
fn order_times_in_store(detours: [Detour]) -> List<Duration> {
  var rig = busy_rig(), times = List<Duration>()
  var phone = rig.connect(store, 0s)
  rig.send("order 7")
  for detour in detours {
    times.append(rig.resend_until(rig.elapsed + Int(detour.after_ms) * 1ms))
    phone.move_to(if detour.is_from_cellular { cellular } else { stranger })
    expect rig.carry_up(edit phone) == [:unvalidated]
  }

  times + rig.resend_until(rig.elapsed + 5m)
}

// Polls the server at each deadline, and returns the times at which it sent an order.
fn Rig.resend_until(edit self, end: Duration) -> List<Duration> {
  var times = List<Duration>()
  while @session().deadline() is some(deadline) and deadline <= at(end) {
    @elapsed = max(deadline - at(0s), @elapsed)
    for datagram in @from_server() {
      if datagram.shows("order") { times.push(@elapsed) }
    }
  }

  @elapsed = end
  times
}

test "what's heard from other addresses doesn't add to a path's resends" (detours: List<Detour>) {
  expect order_times_in_store(detours) == order_times_in_store([])
}

test "either end resends at once when the other is heard again on the same path" {
  var rig = busy_rig()
  var phone = rig.connect(store, 0s)
  phone.client.send("fix")
  rig.send("order 7")
  while rig.elapsed < 30s {
    _ = (rig.from_phone(edit phone), rig.from_server())
    rig.elapsed += 100ms
  }

  // Both have backed off to 8 s, so neither would send anything for a while yet.
  expect rig.from_phone(edit phone).is_empty() and rig.from_server().is_empty()
  if each(true, false) { phone.client.send("again") } else { rig.send("again") }
  rig.settle(edit phone, 0s)
  expect rig.read_all().first() == "fix" and phone.read_all().first() == "order 7"
}

test "a move that's under way outlasts the address that it leaves" {
  var rig = busy_rig()
  var phone = rig.connect(store, 0s)
  rig.send("order 7")
  rig.elapsed = 59s
  phone.move_to(cellular)
  _ = rig.carry_up(edit phone)
  _ = rig.carry_down(edit phone)
  rig.elapsed = 61s
  expect rig.carry_up(edit phone) == [:validated]
  _ = rig.carry_down(edit phone)
  expect phone.read_all() == ["order 7"] and rig.status().previous?.address == store
}

test "replays don't keep a silent address in use" {
  var rig = busy_rig()
  var phone = rig.connect(store, 0s)
  phone.client.send("fix")
  up = rig.from_phone(edit phone)
  for elapsed in [0s, 30s, 60s] {
    rig.elapsed = elapsed
    _ = rig.to_server(up)
  }

  expect rig.status().active is none and rig.from_server().is_empty()
}

test "replays don't keep an address in use while the phone is heard elsewhere" {
  var rig = busy_rig()
  var phone = rig.connect(store, 0s)
  phone.client.send("fix")
  up = rig.from_phone(edit phone)
  _ = rig.to_server(up)
  phone.move_to(cellular)
  rig.elapsed = 50s
  expect rig.to_server(rig.from_phone(edit phone) + up) == [:unvalidated, :straggler]

  _ = rig.resend_until(59s)
  expect rig.status().active?.address == store and rig.session().deadline() == at(60s)
  _ = rig.resend_until(60s)
  expect rig.status().active is none
}

test "a trip that took an attacker's shortcut isn't part of the phone's estimate" {
  var rig = busy_rig()
  var phone = rig.connect(store, 300ms)
  phone.client.send("fix")
  _ = rig.to_server(copies_from(stranger, rig.from_phone(edit phone)))
  reply = sent_to(store, rig.from_server())
  rig.elapsed += 150ms
  expect rig.to_phone(edit phone, reply) == [:current]
  expect phone.client.status().active?.timing?.round_trip == 300ms
}

test "an answer from an earlier visit neither validates the phone's path nor is timed" {
  var rig = busy_rig()
  var phone = rig.connect(store, 20ms)
  phone.client.send("fix")
  _ = rig.carry_up(edit phone)
  answer = rig.from_server()
  phone.move_to(cellular)
  phone.move_to(store)
  rig.elapsed += 3s
  expect rig.to_phone(edit phone, answer) == [:unvalidated]
  expect (try phone.client.status().candidate).timing is none
}

test "the server doesn't time an answer to an earlier challenge of the same address" {
  var rig = busy_rig()
  var phone = rig.connect(store, 20ms)
  phone.move_to(cellular)
  _ = rig.carry_up(edit phone)
  challenge = rig.from_server()

  // A copy from elsewhere takes the candidate's place, so the next packet starts a new visit.
  for address in [stranger, cellular] {
    rig.elapsed += 8s
    _ = rig.to_server(copies_from(address, rig.from_phone(edit phone)))
  }

  expect rig.to_phone(edit phone, challenge).size == challenge.size
  expect rig.carry_up(edit phone) == [:unvalidated]
  expect (try rig.status().candidate).timing is none
}

test "a replay doesn't change the phone's estimate, or put off its keepalive" {
  var rig = busy_rig()
  var phone = rig.connect(store, 20ms)
  phone.client.send("fix")
  _ = rig.carry_up(edit phone)
  answer = rig.from_server()
  rig.elapsed += 20ms
  expect rig.to_phone(edit phone, answer) == [:current]

  before = phone.client.status()
  rig.elapsed += 3s
  expect rig.to_phone(edit phone, answer) == [:late] and phone.client.status() == before
}

test "a network that never answered doesn't make the phone forget the store's estimate" {
  var rig = busy_rig()
  var phone = rig.connect(store, 20ms)
  for local in [cellular, stranger, store] { phone.move_to(local) }
  expect phone.client.status().previous?.timing?.round_trip == 20ms
  expect (try phone.client.status().candidate).timing is none
}

test "a message that was overtaken is acknowledged when it arrives" {
  var rig = busy_rig()
  var phone = rig.connect(store, 20ms)
  phone.client.send("picked up")
  overtaken = rig.from_phone(edit phone)
  phone.client.send("on the road")
  rig.settle(edit phone, 20ms)
  expect rig.to_server(overtaken) == [:late] and rig.from_server().size == 1
}

test "a closed session validates no address, even one that has guessed its token" {
  // The twin has the same secret and stays open, so it shows what the token would be.
  var rig = busy_rig(), twin = busy_rig()
  _ = (rig.connect(store, 20ms), twin.connect(store, 20ms))
  rig.server.close_with_reason(rig.ticket.session, [u8(7); 600])
  _ = rig.from_server()
  for number in [98, 99] {
    bytes = rig.forge(Header { number, token: twin.session().paths.candidate?.token })
    expect rig.server.receive(stranger, bytes, at(1s)) fails SessionClosed {}
    _ = twin.server.receive(stranger, bytes, at(1s))
  }

  expect twin.status().active?.address == stranger and rig.session().paths.active is none
  expect sizes(rig.from_server()) == [72]
}
