import ./test/rig { Phone, Rig, addresses, copies_from, sizes }
import ./transport/helpers { at, cellular, depot, sample_bytes, store, stranger }
import ./transport/keys { SessionKeys, challenge_token, child_key }
import ./transport/wire { Header }

// Returns the one datagram that's due at the phone, without delivering it.
fn Rig.intercept(self, edit phone: Phone) -> List<u8> {
  [datagram] = @from_phone(edit phone) else panic("the phone has one datagram to write")
  datagram.bytes
}

fn Rig.expect_working(edit self, edit phone: Phone) {
  @read.clear()
  phone.read.clear()
  phone.client.send("fix")
  @send("order")
  @settle(edit phone, 0s)
  expect @read == ["fix"] and phone.read == ["order"]
  expect @status().active?.address == phone.local
  expect @status().is_all_read and phone.client.status().is_all_read
}

test "a session follows a change of address that the phone can't see" {
  var rig = Rig()
  var phone = rig.connect(store, 0s)
  phone.client.send("fix")
  arrival = rig.server.receive(cellular, rig.intercept(edit phone), at(0s))
  expect arrival == Arrival { session: rig.ticket.session, route: :unvalidated }

  challenge = rig.from_server()[0]
  expect challenge.address == cellular and rig.to_phone(edit phone, [challenge]) == [:current]
  expect rig.to_server(copies_from(cellular, rig.from_phone(edit phone))) == [:validated]
}

test "the server resends at its deadline" {
  var rig = Rig(), out = [u8(0); max_datagram_size]
  _ = rig.connect(store, 0s)
  rig.send("order")
  expect (try rig.server.deadline()) <= at(0s)
  lost = rig.server.poll(at(0s), edit out)
  expect lost is not none and rig.server.poll(at(0s), edit out) is none
  expect rig.server.deadline() == at(25ms) and rig.server.poll(at(25ms), edit out) == lost
}

test "sessions take turns in the order that they were woken, and each writes all that it has" {
  var rig = Rig(capacity: 3), ids = List<SessionId>()
  for number, address in [store, cellular, depot] {
    if number > 0 { rig.ticket = rig.server.open(at(rig.elapsed)) }
    _ = rig.connect(address)
    ids.push(rig.ticket.session)
  }

  rig.server.send(ids[2], sample_bytes(4094))
  rig.server.send(ids[0], sample_bytes(40))
  rig.server.close_with_reason(ids[1], "Shift over")
  rig.server.send(ids[0], sample_bytes(40))
  written = rig.from_server()
  expect addresses(written) == [depot, depot, depot, depot, store, cellular]
  expect sizes(written) == [1160, 1160, 1160, 904, 200, 82]
}

test "a closed session's id and packets don't reach the session that takes its slot" {
  var rig = Rig(), out = [u8(0); max_message_size]
  var phone = rig.connect(store, 0s)
  id = rig.ticket.session
  phone.client.send("fix")
  datagram = rig.intercept(edit phone)
  rig.server.close(id)
  expect rig.server.receive(store, datagram, at(0s)) fails SessionClosed {}

  // The first takes the slot that has never been used.
  _ = rig.server.open(at(0s))
  next = rig.server.open(at(0s)).session
  expect rig.server.receive(store, datagram, at(0s)) fails Rejected {}
  expect rig.server.send(id, "order") fails SessionClosed {}
  expect rig.server.read(id, edit out) fails SessionClosed {}
  expect rig.server.finish(id) fails SessionClosed {}
  expect rig.server.unconfirmed(id) fails SessionClosed {}
  expect rig.server.close(id) fails SessionClosed {}
  expect rig.server.status(id) is none and rig.server.read(next, edit out) is none
}

test "a full server opens a session again once one is closed, with a new key" {
  var server = Server(2, [7; 16])
  first = server.open(at(0s))
  second = server.open(at(0s))
  expect server.open(at(0s)) fails ServerFull { capacity: 2 }
  server.close(first.session)
  third = server.open(at(0s))
  expect Set.of([first.key, second.key, third.key]).size == 3 and server.size == 2
  expect server.status(second.session) is not none
}

test "noise is rejected, even under a real label" (noise: List<u8>) {
  var rig = Rig()
  var phone = rig.connect(store, 0s)
  phone.client.send("")
  label = copy rig.intercept(edit phone)[..8]
  before = rig.status()
  for datagram in [noise, label + noise, label + List.filled(72, u8(noise.size % 256))] {
    expect rig.server.receive(stranger, datagram, at(1s)) fails Rejected {}
    expect phone.client.receive(store, datagram, at(1s)) fails Rejected {}
  }

  expect rig.status() == before
}

test "messages flow both ways after each move" {
  var rig = Rig()
  var phone = rig.connect(store, 0s)
  for local in [cellular, store, store, cellular] {
    phone.move_to(local)
    rig.expect_working(edit phone)
  }
}

test "each move takes a new label, and old ones are retired" {
  var rig = Rig(), sent = List<List<u8>>()
  var phone = rig.connect(store, 0s)
  for _ in 0..20 {
    phone.move_to(store)
    ping = rig.intercept(edit phone)
    _ = rig.server.receive(store, ping, at(0s))
    sent.push(ping)
    rig.expect_working(edit phone)
  }

  expect Set.of(sent.map(datagram => datagram.le64(0))).size == 20
  for datagram in sent[..16] {
    expect rig.server.receive(cellular, datagram, at(0s)) fails Rejected {}
  }

  for datagram in sent[16..] {
    expect rig.server.receive(cellular, datagram, at(0s)).route == :straggler
  }
}

test "a phone that stays put changes its label too" {
  var rig = Rig(), labels = Set<u64>()
  var phone = rig.connect(store, 0s)
  for _ in 0..200 {
    phone.client.send("fix")
    datagram = rig.intercept(edit phone)
    labels.add(datagram.load_le64(0))
    _ = rig.server.receive(store, datagram, at(0s))
    _ = rig.read_all()
    rig.settle(edit phone, 0s)
  }

  expect labels.size == 4
}

test "a phone that moves many times unheard is still recognized" {
  var rig = Rig()
  var phone = rig.connect(store, 0s)
  moves = each(1, 3, 4, 5, 100)
  for _ in 0..5 {
    for _ in 0..moves {
      phone.move_to(store)
      _ = rig.intercept(edit phone)
    }

    phone.move_to(cellular)
    rig.expect_working(edit phone)
  }
}

test "forgetting a closed session frees all of its labels" {
  var rig = Rig()
  var phone = rig.connect(store, 0s)
  for _ in 0..10 {
    for _ in 0..7 {
      phone.move_to(store)
      rig.settle(edit phone, 0s)
    }

    rig.server.close(rig.ticket.session)
    rig.settle(edit phone, 0s)
    expect phone.client.status().stage == :closed
    rig.ticket = rig.server.open(at(0s))
    phone = rig.start_app(store)
    rig.expect_working(edit phone)
  }
}

test "the app can find the sessions that have gone silent" {
  var rig = Rig()
  _ = rig.connect(store, 0s)
  never_heard = rig.server.open(at(-1s)).session
  expect rig.server.silent_since(at(0s)) == [never_heard]
  expect rig.server.silent_since(at(1s)) == [rig.ticket.session, never_heard]
}

test "a session that has never been heard from is silent from when it was opened" {
  var server = Server(1, [7; 16])
  id = server.open(at(100s)).session
  expect server.silent_since(at(100s)).is_empty() and server.silent_since(at(101s)) == [id]
  expect (try server.status(id)).last_heard is none

  server.close(id)
  expect server.silent_since(at(each(0s, 100s, 101s, 1000h))).is_empty()
}

// The numbers pick one of the servers, and one of the couriers that any of them has had.
type Errand = open(server: u8) | use_id(server: u8, courier: u8, call: IdCall)
type IdCall = send | read_message | close

data Courier { id: SessionId, server: Int, is_open: Bool = true, has_order: Bool = false }

// Returns false if the server says that the session is closed.
fn try_call(edit server: Server, id: SessionId, call: IdCall) -> Bool {
  var out = [u8(0); max_message_size]
  match call {
    :send => server.send(id, "order") catch e { return e is not SessionClosed(_) }
    :read_message => _ = server.read(id, edit out) catch _ { return false }
    :close => server.close(id) catch _ { return false }
  }

  true
}

test "an id names a courier only on its own server" (secret: Key, bit: u8, errands: List<Errand>) {
  // Two of the secrets differ in just one bit.
  var near = secret, opposite = secret, couriers = List<Courier>()
  near[bit / 8 % 16] ^= u8(1) << (bit % 8)
  for edit byte in opposite { byte = ~byte }
  var servers = [Server(2, secret), Server(2, near), Server(3, opposite)]
  for errand in [Errand.open(0)] + errands {
    match errand {
      :open(server) => {
        ticket = servers[server % 3].open(at(-1s)) catch _ { continue }
        expect couriers.all(earlier => earlier.id != ticket.session)
        couriers.push(Courier { id: ticket.session, server: server % 3 })
      }
      :use_id(server, pick, call) => {
        edit courier = couriers[pick % couriers.size]
        is_here = courier.server == server % 3 and courier.is_open
        expect try_call(edit servers[server % 3], courier.id, call) == is_here
        if is_here and call == :send { courier.has_order = true }
        if is_here and call == :close { courier.is_open = false }
      }
    }

    for index, server in servers {
      own = couriers.filter(courier => courier.server == index and courier.is_open)
      expect Set.of(server.silent_since(at(0s))) == Set.of(own.map(courier => courier.id))
      for courier in couriers {
        is_all_read = server.status(courier.id)?.is_all_read
        expect is_all_read == if own.has(courier) { not courier.has_order } else { none }
      }
    }
  }
}

// Opens a session, and returns its key and the token that answers its phone's first packet.
fn first_token(edit server: Server) -> (Key, u64) {
  var out = [u8(0); max_datagram_size]
  key = server.open(at(0s)).key
  var phone = Client(key, [1; 8], store)
  ping = phone.poll(at(0s), edit out) else panic("a new phone pings")
  _ = server.receive(store, out[..ping.size], at(0s))
  challenge = server.poll(at(0s), edit out) else panic("a new address is challenged")
  packet = wire.open(SessionKeys(key), :server, out[..challenge.size])
  (key, packet?.header.token else panic("a challenge has a token"))
}

// A phone that knew the token for a stranger's address could have its orders sent there.
test "a phone can't work out a token from any key, or learn it in another session" {
  var tokens = Set<u64>(), guesses = Set<u64>()
  for secret in [u8(7), 8] {
    var server = Server(3, [secret; 16])
    for _ in 0..3 {
      (key, token) = first_token(edit server)
      tokens.add(token)
      guesses.add(challenge_token(key, 0))
      for index in 0..u64(4) { guesses.add(challenge_token(child_key(key, index), 0)) }
    }
  }

  expect tokens.size == 6 and not tokens.has_any(guesses)
}

// A phone that has a real key can put anything in a packet.
data Forgery { header: Header, skipped_labels: u8, cell_count: u8, fill: u8, delay_ms: u16 }

// It's such a phone, and keeps within the labels that the server listens for.
type Forger { keys: SessionKeys, label_number: Int = 0 }

fn Forger.skip_labels(edit self, forgery: Forgery) { @label_number += forgery.skipped_labels % 5 }

fn Forger.seal(self, forgery: Forgery, nonce: u64) -> List<u8> {
  var out = [u8(0); max_datagram_size]
  header = Header { ..forgery.header, nonce, label_number: @label_number }
  cells = List.filled(Int(forgery.cell_count % 18) * wire.cell_size, forgery.fill)
  size = wire.seal(@keys, :phone(@keys.label(@label_number)), header, cells, edit out)
  copy out[..size]
}

test "a broken phone can't flood a stranger or disturb another session" (forgeries: List<Forgery>) {
  var rig = Rig(), received = 0, sent = 0
  var phone = rig.connect(store, 0s)
  honest = replace(edit rig.ticket, rig.server.open(at(0s)))
  var forger = Forger { keys: SessionKeys(rig.ticket.key) }
  rig.send("order")
  for forgery in forgeries {
    forger.skip_labels(forgery)
    (nonce, now) = (forgeries[0].header.nonce, at(rig.elapsed))
    datagram = forger.seal(forgery, nonce)
    expect rig.server.receive(stranger, datagram, now).session == rig.ticket.session
    received += datagram.size
    if forgery.header.nonce != nonce {
      as_another = forger.seal(forgery, forgery.header.nonce)
      expect rig.server.receive(stranger, as_another, now) fails Rejected {}
    }

    _ = rig.read_all()
    rig.elapsed += Int(forgery.delay_ms) * 1ms
    sent += sizes(rig.from_server()).sum()
    expect sent <= 3 * received
  }

  rig.server.close(rig.ticket.session)
  rig.ticket = honest
  rig.expect_working(edit phone)
}

test "a broken phone's closed session sends a stranger one datagram for each newest packet" (
  forgeries: List<Forgery>,
) {
  var rig = Rig(capacity: 1), out = [u8(0); max_datagram_size], now = at(0s), newest = -1
  var forger = Forger { keys: SessionKeys(rig.ticket.key) }
  rig.send("order")
  reason = List.filled(each(0, 169, 600), u8(7))
  rig.server.close_with_reason(rig.ticket.session, reason)
  for forgery in forgeries {
    forger.skip_labels(forgery)
    datagram = forger.seal(forgery, nonce: 1)
    expect rig.server.receive(stranger, datagram, now) fails SessionClosed {}

    if forgery.header.number > newest {
      newest = forgery.header.number
      earned = if 72 + reason.size <= 3 * datagram.size { 72 + reason.size } else { 72 }
      expect rig.server.poll(now, edit out) == Outgoing { address: stranger, size: earned }
    }

    now = now + Int(forgery.delay_ms) * 1ms
    expect rig.server.poll(now, edit out) is none and rig.server.deadline() is none
  }
}
