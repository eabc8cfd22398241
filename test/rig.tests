// A server with one open session, and phones that have its key. A test carries each datagram across
// by hand, or leaves that to `trip` and `settle`. For a network that runs by itself, use a Ride.
import addr { Endpoint }

import roam { Client, Route, Server, Status, Ticket, max_datagram_size, max_message_size }

import ../transport/helpers { at }

// The address is the phone's, as the server sees it.
pub data Datagram { address: Endpoint, bytes: List<u8> }

pub unique data Phone { client: Client, local: Endpoint, public: Endpoint, read: List<Text> = [] }

pub unique data Rig {
  server: Server,
  ticket: Ticket,
  // Each app reads its messages as they arrive, unless they're busy. Reading makes an end write.
  are_apps_busy: Bool = false,
  elapsed: Duration = 0s,
  apps_started: u64 = 0,
  read: List<Text> = [],
  written: List<Datagram> = [],  // Everything that the server has sent.
}

pub fn Rig.new(capacity: roam.Capacity = 2, are_apps_busy: Bool = false) -> Rig {
  var server = Server(capacity, [7; 16])
  ticket = server.open(at(0s))
  Rig { server, ticket, are_apps_busy }
}

// Makes a Client with the session's key, as the app does each time that it starts.
pub fn Rig.start_app(edit self, local: Endpoint) -> Phone {
  nonce = @apps_started.le_bytes()
  @apps_started += 1
  Phone { client: Client(@ticket.key, nonce, local), local, public: local }
}

// Starts an app, and has both ends validate its address.
pub fn Rig.connect(edit self, local: Endpoint, round_trip: Duration = 90ms) -> Phone {
  var phone = @start_app(local)
  @settle(edit phone, round_trip)
  phone
}

// Unless it's given a public address, there's no NAT.
pub fn Phone.move_to(edit self, local: Endpoint, public: Endpoint? = none) {
  @client.move_to(local)
  @local = local
  @public = public else local
}

pub fn Rig.status(self) -> Status {
  @server.status(@ticket.session) else panic("the session is open")
}

pub fn Rig.send(edit self, message: [u8]) { @server.send(@ticket.session, message) }

// Returns the messages that the server's app hadn't read before.
pub fn Rig.read_all(edit self) -> List<Text> {
  var out = [u8(0); max_message_size], texts = List<Text>()
  while (@server.read(@ticket.session, edit out) catch _ { none }) is some(size) {
    texts.push(out[..size].utf8_lossy())
  }

  @read += texts
  texts
}

pub fn Phone.read_all(edit self) -> List<Text> {
  var out = [u8(0); max_message_size], texts = List<Text>()
  while @client.read(edit out) is some(size) { texts.push(out[..size].utf8_lossy()) }
  @read += texts
  texts
}

pub fn Rig.from_phone(self, edit phone: Phone) -> List<Datagram> {
  var out = [u8(0); max_datagram_size], sent = List<Datagram>()
  while phone.client.poll(at(@elapsed), edit out) is some(outgoing) {
    sent.push(Datagram { address: phone.public, bytes: copy out[..outgoing.size] })
  }

  sent
}

pub fn Rig.from_server(edit self) -> List<Datagram> {
  var out = [u8(0); max_datagram_size], sent = List<Datagram>()
  while @server.poll(at(@elapsed), edit out) is some(outgoing) {
    sent.push(Datagram { address: outgoing.address, bytes: copy out[..outgoing.size] })
  }

  @written += sent
  sent
}

// Returns the routes of the datagrams that weren't refused.
pub fn Rig.to_server(edit self, datagrams: [Datagram]) -> List<Route> {
  var routes = List<Route>()
  for datagram in datagrams {
    arrival = @server.receive(datagram.address, datagram.bytes, at(@elapsed)) catch _ { continue }
    routes.push(arrival.route)
  }

  if not @are_apps_busy { _ = @read_all() }
  routes
}

// The same, for datagrams that arrive at the phone's address, wherever they were sent.
pub fn Rig.to_phone(self, edit phone: Phone, datagrams: [Datagram]) -> List<Route> {
  var routes = List<Route>()
  for datagram in datagrams {
    route = phone.client.receive(phone.local, datagram.bytes, at(@elapsed)) catch _ { continue }
    routes.push(route)
  }

  if not @are_apps_busy { _ = phone.read_all() }
  routes
}

// Carries what's due at the phone to the server, which has to accept it all.
pub fn Rig.carry_up(edit self, edit phone: Phone, delay: Duration = 0s) -> List<Route> {
  datagrams = @from_phone(edit phone)
  @elapsed += delay
  routes = @to_server(datagrams)
  expect routes.size == datagrams.size
  routes
}

// The same, the other way. Datagrams for other addresses are lost.
pub fn Rig.carry_down(edit self, edit phone: Phone, delay: Duration = 0s) -> List<Route> {
  datagrams = sent_to(phone.public, @from_server())
  @elapsed += delay
  routes = @to_phone(edit phone, datagrams)
  expect routes.size == datagrams.size
  routes
}

// Returns false if there was nothing to carry.
pub fn Rig.trip(edit self, edit phone: Phone, round_trip: Duration = 90ms) -> Bool {
  up = @carry_up(edit phone, round_trip / 2)
  down = @carry_down(edit phone, round_trip / 2)
  not (up.is_empty() and down.is_empty())
}

pub fn Rig.settle(edit self, edit phone: Phone, round_trip: Duration = 90ms) {
  while @trip(edit phone, round_trip) {}
}

pub fn sent_to(address: Endpoint, datagrams: [Datagram]) -> List<Datagram> {
  datagrams.filter(each => each.address == address)
}

pub fn copies_from(address: Endpoint, datagrams: [Datagram]) -> List<Datagram> {
  datagrams.map(each => Datagram { ..each, address })
}

pub fn addresses(datagrams: [Datagram]) -> List<Endpoint> { datagrams.map(each => each.address) }

pub fn sizes(datagrams: [Datagram]) -> List<Int> { datagrams.map(each => each.bytes.size) }

pub fn damaged_copies(datagram: [u8]) -> List<List<u8>> {
  List.filled_by(datagram.size * 8, bit => {
    var damaged = copy datagram
    damaged[bit / 8] ^= u8(1) << (bit % 8)
    damaged
  })
}
