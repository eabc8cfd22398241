// A server with one open session, and phones that have its key. A test carries each datagram across
// by hand, or leaves that to `trip` and `settle`. Each app reads its messages as they arrive.
import addr { Endpoint }

import roam { Client, Route, Server, Status, Ticket, max_datagram_size, max_message_size }

import ../transport/helpers { at }

// The address is the phone's, as the server sees it.
pub data Datagram { address: Endpoint, bytes: List<u8> }

pub unique data Phone { client: Client, local: Endpoint, public: Endpoint, read: List<Text> = [] }

pub unique data Rig {
  server: Server,
  ticket: Ticket,
  elapsed: Duration = 0s,
  apps_started: u64 = 0,
  read: List<Text> = [],
  written: List<Datagram> = [],  // Everything that the server has sent.
}

pub fn Rig.new() -> Rig {
  var server = Server(2, [7; 16])
  ticket = server.open(at(0s))
  Rig { server, ticket }
}

// Makes a Client with the session's key, as the app does each time that it starts.
pub fn Rig.start_app(edit self, local: Endpoint) -> Phone {
  nonce = @apps_started.le_bytes()
  @apps_started += 1
  Phone { client: Client(@ticket.key, nonce, local), local, public: local }
}

pub fn Phone.move_to(edit self, local: Endpoint, public: Endpoint) {
  @client.move_to(local)
  @local = local
  @public = public
}

pub fn Rig.status(self) -> Status {
  @server.status(@ticket.session) else panic("the session is open")
}

pub fn Rig.from_phone(self, edit phone: Phone) -> List<Datagram> {
  var out = [u8(0); max_datagram_size], sent = List<Datagram>()
  while phone.client.poll(at(@elapsed), edit out) is some(outgoing) {
    sent.push(Datagram { address: phone.public, bytes: copy out[..outgoing.size] })
  }

  sent
}

pub fn Rig.from_server(edit self) -> List<Datagram> {
  var out = [u8(0); max_datagram_size], sent = List<Datagram>()
  while @server.poll(at(@elapsed), edit out) is some(outgoing) {
    sent.push(Datagram { address: outgoing.address, bytes: copy out[..outgoing.size] })
  }

  @written += sent
  sent
}

// Returns the routes of the datagrams that weren't rejected.
pub fn Rig.to_server(edit self, datagrams: [Datagram]) -> List<Route> {
  var out = [u8(0); max_message_size], routes = List<Route>()
  for datagram in datagrams {
    arrival = @server.receive(datagram.address, datagram.bytes, at(@elapsed)) catch _ { continue }
    routes.push(arrival.route)
  }

  while @server.read(@ticket.session, edit out) is some(size) {
    @read.push(out[..size].utf8_lossy())
  }

  routes
}

// The same, for datagrams that arrive at the phone's address, wherever they were sent.
pub fn Rig.to_phone(self, edit phone: Phone, datagrams: [Datagram]) -> List<Route> {
  var out = [u8(0); max_message_size], routes = List<Route>()
  for datagram in datagrams {
    route = phone.client.receive(phone.local, datagram.bytes, at(@elapsed)) catch _ { continue }
    routes.push(route)
  }

  while phone.client.read(edit out) is some(size) { phone.read.push(out[..size].utf8_lossy()) }
  routes
}

// Unlike to_server, it reads nothing, so the session may be closed.
pub fn Rig.deliver(edit self, datagrams: [Datagram]) {
  for each in datagrams {
    _ = @server.receive(each.address, each.bytes, at(@elapsed)) catch _ {}
  }
}

// Carries what's due to the server, and then back. Datagrams for other addresses are lost. Returns
// false if there was nothing to carry.
pub fn Rig.trip(edit self, edit phone: Phone, round_trip: Duration = 90ms) -> Bool {
  up = @from_phone(edit phone)
  @elapsed += round_trip / 2
  _ = @to_server(up)
  down = @from_server().filter(each => each.address == phone.public)
  @elapsed += round_trip / 2
  _ = @to_phone(edit phone, down)
  not (up.is_empty() and down.is_empty())
}

pub fn Rig.settle(edit self, edit phone: Phone, round_trip: Duration = 90ms) {
  while @trip(edit phone, round_trip) {}
}

pub fn damaged_copies(datagram: [u8]) -> List<List<u8>> {
  List.filled_by(datagram.size * 8, bit => {
    var damaged = copy datagram
    damaged[bit / 8] ^= u8(1) << (bit % 8)
    damaged
  })
}
