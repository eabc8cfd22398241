// A dispatch app tells its couriers apart by their ids. as_a_user.sh runs this in a user's project.
import addr { Endpoint }

import roam { Arrival, Client, Server, SessionClosed, SessionId, Ticket }

const store = Endpoint { address: :v4(0xcb00_7101), port: 40_001 }
const cellular = Endpoint { address: :v4(0x6440_0009), port: 40_002 }

// The server sees a phone at its public address, which a NAT can change without telling it.
unique type Phone { client: Client, local: Endpoint = store, public: Endpoint = store }

// Every phone starts at one address, so that only a datagram's contents say whose it is.
fn Phone.new(ticket: Ticket) -> Phone { Phone { client: Client(ticket.key, store) } }

fn Phone.move_to(edit self, local: Endpoint) {
  @client.move_to(local)
  @local = local
  @public = local
}

// Returns the phone's next datagram, without delivering it.
fn Phone.intercept(edit self, now: MonotonicTime = at(0s)) -> List<u8>? {
  var out = [u8(0); roam.max_datagram_size]
  outgoing = try @client.poll(now, edit out)
  copy out[..outgoing.size]
}

// Carries datagrams both ways until there are none, and returns what the server said of each.
fn Phone.exchange(edit self, edit server: Server, now: MonotonicTime = at(0s)) -> List<Arrival> {
  var out = [u8(0); roam.max_datagram_size], arrivals = List<Arrival>()
  loop {
    while server.poll(now, edit out) is some(down) {
      if down.address != @public { continue }
      _ = @client.receive(@local, out[..down.size], now) catch _ { continue }  // It's for another.
    }

    datagram = @intercept(now) else return arrivals
    arrivals.push(server.receive(@public, datagram, now))
  }
}

fn at(elapsed: Duration) -> MonotonicTime { MonotonicTime.distant_past() + 1000h + elapsed }

fn read_text(edit server: Server, id: SessionId) -> Text? {
  var out = [u8(0); roam.max_message_size]
  size = try server.read(id, edit out)
  out[..size].utf8_lossy()
}

test "an id equals its copy and no other, and can be in a set" {
  var server = Server(2, [7; 16])
  asha = server.open().session
  ravi = server.open().session
  same = copy asha
  expect asha == same and asha != ravi
  expect Set.of([asha, ravi, asha]).size == 2
}

test "a table of ids says who sent each message" {
  var server = Server(2, [7; 16])
  asha = server.open()
  ravi = server.open()
  names = Map.of_pairs([(asha.session, "Asha"), (ravi.session, "Ravi")])
  var phones = [Phone(asha), Phone(ravi)], heard = List<Text>()
  for edit phone in phones {
    expect phone.exchange(edit server).any(it => it.route == :validated)
  }

  for (sender, message) in [(1, "delivered 7"), (0, "picked up 8")] {
    phones[sender].client.send(message)
    for arrival in phones[sender].exchange(edit server) {
      heard.push("{try names.get(arrival.session)}: {try read_text(edit server, arrival.session)}")
    }
  }

  expect heard == ["Ravi: delivered 7", "Asha: picked up 8"]
}

test "a session keeps its id through a move, a straggler, a new port and new labels" {
  var server = Server(2, [7; 16])
  _ = server.open()
  asha = server.open()
  var phone = Phone(asha), labels = Set<u64>()
  var arrivals = phone.exchange(edit server)
  phone.client.send("leaving the store")
  held = try phone.intercept()

  phone.move_to(cellular)
  arrivals += phone.exchange(edit server)
  expect server.status(asha.session)?.active?.address == cellular
  arrivals.push(server.receive(store, held, at(0s)))
  expect arrivals.last()?.route == :straggler
  expect read_text(edit server, asha.session) == "leaving the store"

  phone.public.port += 1
  for number in 0..200 {
    phone.client.send("position {number}")
    datagram = try phone.intercept()
    labels.add(datagram.load_le64(0))
    arrivals.push(server.receive(phone.public, datagram, at(0s)))
    expect read_text(edit server, asha.session) == "position {number}"
    arrivals += phone.exchange(edit server)
  }

  expect labels.size > 1 and server.status(asha.session)?.active?.address == phone.public
  expect arrivals.all(arrival => arrival.session == asha.session)
}

test "a session that takes a closed one's place has another id" {
  var server = Server(1, [7; 16])
  asha = server.open()
  names = Map.of_pairs([(asha.session, "Asha")])
  server.close(asha.session)
  meena = server.open()
  expect meena.session != asha.session

  var phone = Phone(meena)
  first = server.receive(store, try phone.intercept(), at(0s))
  expect first.session == meena.session and names.get(first.session) is none
  expect names.get(asha.session) == "Asha"
  expect server.send(asha.session, "order 9") fails SessionClosed {}
}

test "a table of ids says who has gone silent" {
  var server = Server(2, [7; 16]), names = Map<SessionId, Text>()
  for (name, last_heard) in [("Asha", 10s), ("Ravi", 100s)] {
    ticket = server.open()
    names[ticket.session] = name
    var phone = Phone(ticket)
    _ = phone.exchange(edit server, at(last_heard))
  }

  silent = server.silent_since(at(50s))
  expect silent.size == 1 and names.get(silent[0]) == "Asha"
}

test "each of 50,000 phones is found by the id of its first datagram" {
  set_time_limit(120s)
  var server = Server(50_000, [7; 16])
  tickets = List.filled_by(50_000, _ => server.open())
  var couriers = Map<SessionId, Int>()
  for number, ticket in tickets { couriers[ticket.session] = number }
  expect couriers.size == 50_000

  for number, ticket in tickets {
    var phone = Phone(ticket)
    expect couriers.get(server.receive(store, try phone.intercept(), at(0s)).session) == number
  }
}
