// A dispatch app tells its couriers apart by their ids. as_a_user.sh runs this in a user's project.
import addr { Endpoint }

import roam { Arrival, Client, Server, SessionClosed, SessionId, Ticket }

const store = Endpoint { address: :v4(0xcb00_7101), port: 40_001 }
const cellular = Endpoint { address: :v4(0x6440_0009), port: 40_002 }

// The server sees a phone at its public address, which a NAT can change without telling it.
unique type Phone { client: Client, local: Endpoint = store, public: Endpoint = store }

// Every phone starts at one address, so that only a datagram's contents say whose it is.
fn Phone.new(ticket: Ticket) -> Phone { Phone { client: Client(ticket.key, [1; 8], store) } }

fn Phone.move_to(edit self, local: Endpoint) {
  @client.move_to(local)
  @local = local
  @public = local
}

// Returns the phone's next datagram, without delivering it.
fn Phone.intercept(edit self, now: MonotonicTime = at(0s)) -> List<u8>? {
  var out = [u8(0); roam.max_datagram_size]
  outgoing = try @client.poll(now, edit out)
  copy out[..outgoing.size]
}

// Carries datagrams both ways until there are none, and returns what the server said of each.
fn Phone.exchange(edit self, edit server: Server, now: MonotonicTime = at(0s)) -> List<Arrival> {
  var out = [u8(0); roam.max_datagram_size], arrivals = List<Arrival>()
  loop {
    while server.poll(now, edit out) is some(down) {
      if down.address != @public { continue }
      _ = @client.receive(@local, out[..down.size], now) catch _ { continue }  // It's for another.
    }

    datagram = @intercept(now) else return arrivals
    arrivals.push(server.receive(@public, datagram, now))
  }
}

fn at(elapsed: Duration) -> MonotonicTime { MonotonicTime.distant_past() + 1000h + elapsed }

fn read_text(edit server: Server, id: SessionId) -> Text? {
  var out = [u8(0); roam.max_message_size]
  size = try server.read(id, edit out)
  out[..size].utf8_lossy()
}

test "an id equals its copy and no other, and can be in a set" {
  var server = Server(2, [7; 16])
  asha = server.open(at(0s)).session
  ravi = server.open(at(0s)).session
  same = copy asha
  expect asha == same and asha != ravi
  expect Set.of([asha, ravi, asha]).size == 2
}

test "a table of ids says who sent each message" {
  var server = Server(2, [7; 16])
  asha = server.open(at(0s))
  ravi = server.open(at(0s))
  names = Map.of_pairs([(asha.session, "Asha"), (ravi.session, "Ravi")])
  var phones = [Phone(asha), Phone(ravi)], heard = List<Text>()
  for edit phone in phones {
    expect phone.exchange(edit server).any(it => it.route == :validated)
  }

  for (sender, message) in [(1, "delivered 7"), (0, "picked up 8")] {
    phones[sender].client.send(message)
    for arrival in phones[sender].exchange(edit server) {
      heard.push("{try names.get(arrival.session)}: {try read_text(edit server, arrival.session)}")
    }
  }

  expect heard == ["Ravi: delivered 7", "Asha: picked up 8"]
}

test "a session keeps its id through a move, a straggler, a new port and new labels" {
  var server = Server(2, [7; 16])
  _ = server.open(at(0s))
  asha = server.open(at(0s))
  var phone = Phone(asha), labels = Set<u64>()
  var arrivals = phone.exchange(edit server)
  phone.client.send("leaving the store")
  held = try phone.intercept()

  phone.move_to(cellular)
  arrivals += phone.exchange(edit server)
  expect server.status(asha.session)?.active?.address == cellular
  arrivals.push(server.receive(store, held, at(0s)))
  expect arrivals.last()?.route == :straggler
  expect read_text(edit server, asha.session) == "leaving the store"

  phone.public.port += 1
  for number in 0..200 {
    phone.client.send("position {number}")
    datagram = try phone.intercept()
    labels.add(datagram.load_le64(0))
    arrivals.push(server.receive(phone.public, datagram, at(0s)))
    expect read_text(edit server, asha.session) == "position {number}"
    arrivals += phone.exchange(edit server)
  }

  expect labels.size > 1 and server.status(asha.session)?.active?.address == phone.public
  expect arrivals.all(arrival => arrival.session == asha.session)
}

test "a session that takes a closed one's place has another id" {
  var server = Server(1, [7; 16])
  asha = server.open(at(0s))
  names = Map.of_pairs([(asha.session, "Asha")])
  server.close(asha.session)
  meena = server.open(at(0s))
  expect meena.session != asha.session

  var phone = Phone(meena)
  first = server.receive(store, try phone.intercept(), at(0s))
  expect first.session == meena.session and names.get(first.session) is none
  expect names.get(asha.session) == "Asha"
  expect server.send(asha.session, "order 9") fails SessionClosed {}
}

test "a table of ids says who has gone silent" {
  var server = Server(2, [7; 16]), names = Map<SessionId, Text>()
  for (name, last_heard) in [("Asha", 10s), ("Ravi", 100s)] {
    ticket = server.open(at(0s))
    names[ticket.session] = name
    var phone = Phone(ticket)
    _ = phone.exchange(edit server, at(last_heard))
  }

  silent = server.silent_since(at(50s))
  expect silent.size == 1 and names.get(silent[0]) == "Asha"
}

test "each of 50,000 phones is found by the id of its first datagram" {
  set_time_limit(120s)
  var server = Server(50_000, [7; 16])
  tickets = List.filled_by(50_000, _ => server.open(at(0s)))
  var couriers = Map<SessionId, Int>()
  for number, ticket in tickets { couriers[ticket.session] = number }
  expect couriers.size == 50_000

  for number, ticket in tickets {
    var phone = Phone(ticket)
    expect couriers.get(server.receive(store, try phone.intercept(), at(0s)).session) == number
  }
}

test "a server treats another's id as a closed session's" {
  var first = Server(2, [7; 16]), second = Server(2, [8; 16])
  var out = [u8(0); roam.max_message_size]
  asha = first.open(at(0s)).session
  ravi = second.open(at(0s))
  var phone = Phone(ravi)
  phone.client.send("picked up 8")
  _ = phone.exchange(edit second)

  before = (second.status(ravi.session), second.deadline(), second.size)
  expect second.send(asha, "order 7") fails SessionClosed {}
  expect second.read(asha, edit out) fails SessionClosed {}
  expect second.finish(asha) fails SessionClosed {}
  expect second.unconfirmed(asha) fails SessionClosed {}
  expect second.close(asha) fails SessionClosed {}
  expect second.status(asha) is none
  expect (second.status(ravi.session), second.deadline(), second.size) == before

  expect phone.exchange(edit second).is_empty() and phone.client.read(edit out) is none
  expect read_text(edit second, ravi.session) == "picked up 8"
  expect asha != ravi.session and Map.of_pairs([(asha, "Asha"), (ravi.session, "Ravi")]).size == 2
}

test "two servers with 1,000 sessions each give 2,000 ids" {
  var ids = Set<SessionId>()
  for secret in [u8(7), 8] {
    var server = Server(1000, [secret; 16])
    for _ in 0..1000 { ids.add(server.open(at(0s)).session) }
  }

  expect ids.size == 2000
}

// A number picks one of the couriers so far, whether or not their session is still open.
type Step =
  | sign_in
  | sign_out(u8)
  | change_network(u8)
  | change_port(u8)
  | hold_datagram(u8)
  | release_datagram(u8)
  | exchange(u8)

unique type Courier { id: SessionId, phone: Phone, is_open: Bool = true, is_heard: Bool = false }

test "every id that the server gives names the right courier" (steps: List<Step>) {
  // The server is small, so that sessions often take each other's places.
  var server = Server(3, [7; 16]), couriers = List<Courier>(), numbers = Map<SessionId, Int>()
  var held = List<(Int, Endpoint, List<u8>)>()
  for step in [Step.sign_in, Step.sign_in] + steps {
    match step {
      :sign_in => {
        ticket = server.open(at(-1s)) catch roam.ServerFull { .. } { continue }
        expect couriers.all(earlier => earlier.id != ticket.session)
        numbers[ticket.session] = couriers.size
        couriers.push(Courier { id: ticket.session, phone: Phone(ticket) })
      }
      :sign_out(pick) => {
        edit courier = couriers[pick % couriers.size]
        if replace(edit courier.is_open, false) {
          server.close(courier.id)
        } else {
          expect server.close(courier.id) fails SessionClosed {}
        }
      }
      :change_network(pick) => {
        edit phone = couriers[pick % couriers.size].phone
        phone.move_to(if phone.local == store { cellular } else { store })
      }
      :change_port(pick) => couriers[pick % couriers.size].phone.public.port += 1
      :hold_datagram(pick) => {
        sender = pick % couriers.size
        edit phone = couriers[sender].phone
        if phone.intercept() is some(datagram) { held.push((sender, phone.public, datagram)) }
      }
      :release_datagram(pick) => if not held.is_empty() {
        (sender, source, datagram) = held.remove(pick % held.size)

        // Its session may have been closed by now, or its label retired.
        arrival = server.receive(source, datagram, at(0s)) catch _ { continue }
        expect numbers.get(arrival.session) == sender and couriers[sender].is_open
        couriers[sender].is_heard = true
      }
      :exchange(pick) => {
        sender = pick % couriers.size
        edit courier = couriers[sender]
        if not courier.is_open { continue }
        for arrival in courier.phone.exchange(edit server) {
          expect numbers.get(arrival.session) == sender
          courier.is_heard = true
        }
      }
    }

    open = couriers.filter_map(it => if it.is_open { it.id } else { none })
    unheard = couriers.filter_map(it => if it.is_open and not it.is_heard { it.id } else { none })
    expect Set.of(server.silent_since(at(1s))) == Set.of(open)
    expect Set.of(server.silent_since(at(0s))) == Set.of(unheard)
  }
}
