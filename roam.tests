import addr { Endpoint }

import ./transport/helpers { at, cellular, store, stranger }
import ./transport/keys { SessionKeys, challenge_token, child_key }
import ./transport/wire { Header }

// A server and one of its phones, joined by a network that takes no time.
unique type Shift {
  server: Server,
  id: SessionId,
  phone: Client,
  local: Endpoint,
  now: MonotonicTime,
}

fn Shift.new() -> Shift {
  var server = Server(2, [7; 16])
  ticket = server.open(at(0s))
  phone = Client(ticket.key, [1; 8], store)
  var shift = Shift { server, id: ticket.session, phone, local: store, now: at(0s) }
  shift.settle()
  shift
}

// Returns the phone's next datagram, without delivering it.
fn Shift.intercept(edit self) -> List<u8>? {
  var out = [u8(0); max_datagram_size]
  outgoing = try @phone.poll(@now, edit out)
  copy out[..outgoing.size]
}

fn Shift.settle(edit self) {
  var out = [u8(0); max_datagram_size], is_busy = true
  while replace(edit is_busy, false) {
    while @intercept() is some(datagram) { _ = @server.receive(@local, datagram, @now) }
    while @server.poll(@now, edit out) is some(outgoing) {
      if outgoing.address == @local { _ = @phone.receive(@local, out[..outgoing.size], @now) }
      is_busy = true
    }
  }
}

fn Shift.expect_working(edit self) {
  var out = [u8(0); max_message_size]
  @phone.send("fix")
  @server.send(@id, "order")
  @settle()
  expect @server.read(@id, edit out) == 3 and out[..3] == "fix".bytes
  expect @phone.read(edit out) == 5 and out[..5] == "order".bytes
  @settle()
  status = @server.status(@id) else panic("the session is open")
  expect status.active?.address == @local and status.is_all_read and @phone.status().is_all_read
}

test "a session follows a change of address that the phone can't see" {
  var shift = Shift(), out = [u8(0); max_datagram_size]
  shift.phone.send("fix")
  arrival = shift.server.receive(cellular, try shift.intercept(), shift.now)
  expect arrival == Arrival { session: shift.id, route: :unvalidated }

  challenge = try shift.server.poll(shift.now, edit out)
  expect challenge.address == cellular
  expect shift.phone.receive(store, out[..challenge.size], shift.now) == :current
  expect shift.server.receive(cellular, try shift.intercept(), shift.now).route == :validated
}

test "the server resends at its deadline" {
  var shift = Shift(), out = [u8(0); max_datagram_size]
  shift.server.send(shift.id, "order")
  expect (try shift.server.deadline()) <= shift.now
  lost = shift.server.poll(shift.now, edit out)
  expect lost is not none and shift.server.poll(shift.now, edit out) is none
  expect shift.server.deadline() == at(25ms) and shift.server.poll(at(25ms), edit out) == lost
}

test "a closed session's id and packets don't reach the session that takes its slot" {
  var shift = Shift(), out = [u8(0); max_message_size]
  shift.phone.send("fix")
  datagram = try shift.intercept()
  shift.server.close(shift.id)
  expect shift.server.receive(store, datagram, shift.now) fails SessionClosed {}

  // The first takes the slot that has never been used.
  _ = shift.server.open(at(0s))
  next = shift.server.open(at(0s)).session
  expect shift.server.receive(store, datagram, shift.now) fails Rejected {}
  expect shift.server.send(shift.id, "order") fails SessionClosed {}
  expect shift.server.read(shift.id, edit out) fails SessionClosed {}
  expect shift.server.finish(shift.id) fails SessionClosed {}
  expect shift.server.unconfirmed(shift.id) fails SessionClosed {}
  expect shift.server.close(shift.id) fails SessionClosed {}
  expect shift.server.status(shift.id) is none and shift.server.read(next, edit out) is none
}

test "a full server opens a session again once one is closed, with a new key" {
  var server = Server(2, [7; 16])
  first = server.open(at(0s))
  second = server.open(at(0s))
  expect server.open(at(0s)) fails ServerFull { capacity: 2 }
  server.close(first.session)
  third = server.open(at(0s))
  expect Set.of([first.key, second.key, third.key]).size == 3 and server.size == 2
  expect server.status(second.session) is not none
}

test "noise is rejected, even under a real label" (noise: List<u8>) {
  var shift = Shift()
  shift.phone.send("")
  label = copy (try shift.intercept())[..8]
  before = shift.server.status(shift.id)
  for datagram in [noise, label + noise, label + List.filled(72, u8(noise.size % 256))] {
    expect shift.server.receive(stranger, datagram, at(1s)) fails Rejected {}
    expect shift.phone.receive(store, datagram, at(1s)) fails Rejected {}
  }

  expect shift.server.status(shift.id) == before
}

test "messages flow both ways after each move" {
  var shift = Shift()
  for local in [cellular, store, store, cellular] {
    shift.local = local
    shift.phone.move_to(local)
    shift.expect_working()
  }
}

test "each move takes a new label, and old ones are retired" {
  var shift = Shift(), sent = List<List<u8>>()
  for _ in 0..20 {
    shift.phone.move_to(store)
    ping = try shift.intercept()
    _ = shift.server.receive(store, ping, shift.now)
    sent.push(ping)
    shift.expect_working()
  }

  expect Set.of(sent.map(datagram => datagram.le64(0))).size == 20
  for datagram in sent[..16] {
    expect shift.server.receive(cellular, datagram, shift.now) fails Rejected {}
  }

  for datagram in sent[16..] {
    expect shift.server.receive(cellular, datagram, shift.now).route == :straggler
  }
}

test "a phone that stays put changes its label too" {
  var shift = Shift(), labels = Set<u64>()
  for _ in 0..200 {
    shift.phone.send("fix")
    datagram = try shift.intercept()
    labels.add(datagram.load_le64(0))
    _ = shift.server.receive(store, datagram, shift.now)
    var out = [u8(0); max_message_size]
    _ = shift.server.read(shift.id, edit out)
    shift.settle()
  }

  expect labels.size == 4
}

test "a phone that moves many times unheard is still recognized" {
  var shift = Shift()
  moves = each(1, 3, 4, 5, 100)
  for _ in 0..5 {
    for _ in 0..moves {
      shift.phone.move_to(store)
      _ = shift.intercept()
    }

    shift.local = cellular
    shift.phone.move_to(cellular)
    shift.expect_working()
  }
}

test "forgetting a closed session frees all of its labels" {
  var shift = Shift()
  for _ in 0..10 {
    for _ in 0..7 {
      shift.phone.move_to(store)
      shift.settle()
    }

    shift.server.close(shift.id)
    shift.settle()
    expect shift.phone.status().stage == :closed
    ticket = shift.server.open(at(0s))
    shift.id = ticket.session
    shift.phone = Client(ticket.key, [1; 8], store)
    shift.expect_working()
  }
}

test "the app can find the sessions that have gone silent" {
  var shift = Shift()
  never_heard = shift.server.open(at(-1s)).session
  expect shift.server.silent_since(at(0s)) == [never_heard]
  expect shift.server.silent_since(at(1s)) == [shift.id, never_heard]
}

test "a session that has never been heard from is silent from when it was opened" {
  var server = Server(1, [7; 16])
  id = server.open(at(100s)).session
  expect server.silent_since(at(100s)).is_empty() and server.silent_since(at(101s)) == [id]
  expect (try server.status(id)).last_heard is none

  server.close(id)
  expect server.silent_since(at(each(0s, 100s, 101s, 1000h))).is_empty()
}

// The numbers pick one of the servers, and one of the couriers that any of them has had.
type Errand = open(server: u8) | use_id(server: u8, courier: u8, call: IdCall)
type IdCall = send | read_message | close

data Courier { id: SessionId, server: Int, is_open: Bool = true, has_order: Bool = false }

// Returns false if the server says that the session is closed.
fn try_call(edit server: Server, id: SessionId, call: IdCall) -> Bool {
  var out = [u8(0); max_message_size]
  match call {
    :send => server.send(id, "order") catch e { return e is not SessionClosed(_) }
    :read_message => _ = server.read(id, edit out) catch _ { return false }
    :close => server.close(id) catch _ { return false }
  }

  true
}

test "an id names a courier only on its own server" (secret: Key, bit: u8, errands: List<Errand>) {
  // Two of the secrets differ in just one bit.
  var near = secret, opposite = secret, couriers = List<Courier>()
  near[bit / 8 % 16] ^= u8(1) << (bit % 8)
  for edit byte in opposite { byte = ~byte }
  var servers = [Server(2, secret), Server(2, near), Server(3, opposite)]
  for errand in [Errand.open(0)] + errands {
    match errand {
      :open(server) => {
        ticket = servers[server % 3].open(at(-1s)) catch _ { continue }
        expect couriers.all(earlier => earlier.id != ticket.session)
        couriers.push(Courier { id: ticket.session, server: server % 3 })
      }
      :use_id(server, pick, call) => {
        edit courier = couriers[pick % couriers.size]
        is_here = courier.server == server % 3 and courier.is_open
        expect try_call(edit servers[server % 3], courier.id, call) == is_here
        if is_here and call == :send { courier.has_order = true }
        if is_here and call == :close { courier.is_open = false }
      }
    }

    for index, server in servers {
      own = couriers.filter(courier => courier.server == index and courier.is_open)
      expect Set.of(server.silent_since(at(0s))) == Set.of(own.map(courier => courier.id))
      for courier in couriers {
        is_all_read = server.status(courier.id)?.is_all_read
        expect is_all_read == if own.has(courier) { not courier.has_order } else { none }
      }
    }
  }
}

// Opens a session, and returns its key and the token that answers its phone's first packet.
fn first_token(edit server: Server) -> (Key, u64) {
  var out = [u8(0); max_datagram_size]
  key = server.open(at(0s)).key
  var phone = Client(key, [1; 8], store)
  ping = phone.poll(at(0s), edit out) else panic("a new phone pings")
  _ = server.receive(store, out[..ping.size], at(0s))
  challenge = server.poll(at(0s), edit out) else panic("a new address is challenged")
  packet = wire.open(SessionKeys(key), :server, out[..challenge.size])
  (key, packet?.header.token else panic("a challenge has a token"))
}

// A phone that knew the token for a stranger's address could have its orders sent there.
test "a phone can't work out a token from any key, or learn it in another session" {
  var tokens = Set<u64>(), guesses = Set<u64>()
  for secret in [u8(7), 8] {
    var server = Server(3, [secret; 16])
    for _ in 0..3 {
      (key, token) = first_token(edit server)
      tokens.add(token)
      guesses.add(challenge_token(key, 0))
      for index in 0..u64(4) { guesses.add(challenge_token(child_key(key, index), 0)) }
    }
  }

  expect tokens.size == 6 and not tokens.has_any(guesses)
}

// A phone that has a real key can put anything in a packet.
data Forgery { header: Header, skipped_labels: u8, cell_count: u8, fill: u8, delay_ms: u16 }

test "a broken phone can't flood a stranger or disturb another session" (forgeries: List<Forgery>) {
  var shift = Shift(), out = [u8(0); max_datagram_size], message = [u8(0); max_message_size]
  var label_number = 0, received = 0, sent = 0
  ticket = shift.server.open(at(0s))
  shift.server.send(ticket.session, "order")
  session_keys = SessionKeys(ticket.key)
  for forgery in forgeries {
    label_number += forgery.skipped_labels % 5
    header = Header { ..forgery.header, nonce: forgeries[0].header.nonce, label_number }
    cells = List.filled(Int(forgery.cell_count % 18) * wire.cell_size, forgery.fill)
    size =
      wire.seal(session_keys, :phone(session_keys.label(label_number)), header, cells, edit out)
    expect shift.server.receive(stranger, out[..size], shift.now).session == ticket.session
    received += size
    if forgery.header.nonce != header.nonce {
      size_as_another = wire.seal(
        session_keys,
        :phone(session_keys.label(label_number)),
        Header { ..header, nonce: forgery.header.nonce },
        cells,
        edit out,
      )
      expect shift.server.receive(stranger, out[..size_as_another], shift.now) fails Rejected {}
    }

    while shift.server.read(ticket.session, edit message) is not none {}

    shift.now = shift.now + Int(forgery.delay_ms) * 1ms
    while shift.server.poll(shift.now, edit out) is some(outgoing) { sent += outgoing.size }
    expect sent <= 3 * received
  }

  shift.server.close(ticket.session)
  shift.expect_working()
}

test "a broken phone's closed session sends a stranger one datagram for each newest packet" (
  forgeries: List<Forgery>,
) {
  var server = Server(1, [7; 16]), out = [u8(0); max_datagram_size], now = at(0s)
  var label_number = 0, newest = -1
  ticket = server.open(now)
  server.send(ticket.session, "order")
  reason = List.filled(each(0, 169, 600), u8(7))
  server.close_with_reason(ticket.session, reason)
  session_keys = SessionKeys(ticket.key)
  for forgery in forgeries {
    label_number += forgery.skipped_labels % 5
    header = Header { ..forgery.header, nonce: 1, label_number }
    cells = List.filled(Int(forgery.cell_count % 18) * wire.cell_size, forgery.fill)
    size =
      wire.seal(session_keys, :phone(session_keys.label(label_number)), header, cells, edit out)
    expect server.receive(stranger, out[..size], now) fails SessionClosed {}

    if header.number > newest {
      newest = header.number
      earned = if 72 + reason.size <= 3 * size { 72 + reason.size } else { 72 }
      expect server.poll(now, edit out) == Outgoing { address: stranger, size: earned }
    }

    now = now + Int(forgery.delay_ms) * 1ms
    expect server.poll(now, edit out) is none and server.deadline() is none
  }
}
