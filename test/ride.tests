// A server and one of its phones, on networks that take 45 ms each way unless a test says
// otherwise. Each end is polled only when its deadline says so, and each app reads its messages at
// once unless it's busy.
import addr { Endpoint }

import roam {
  Capacity, Client, Server, SessionClosed, Stage, Status, Ticket, max_datagram_size,
  max_message_size,
}

import ../transport/helpers { at, store, stranger }
import ./rig { Datagram }

// How many copies of a datagram arrive. Datagrams are numbered as either end writes them.
pub data Fault { number: Int, copies: Int }

// A network that the phone has joined, and its address there as each end sees it.
pub data Link {
  local: Endpoint,
  public: Endpoint,
  round_trip: Duration = 90ms,
  ports: Int = 1,  // Its NAT takes the next of this many for each datagram, from the public one up.
}

fn Link.has(self, address: Endpoint) -> Bool {
  address.address == @public.address and 0 <= Int(address.port) - @public.port < @ports
}

type Flight { arrival: Duration, is_to_server: Bool, datagram: Datagram }

pub data App { is_busy: Bool = false, read: List<Text> = [], written: List<Datagram> = [] }

pub unique data Ride {
  server: Server,
  ticket: Ticket,
  phone: Client,
  link: Link,
  lingering: List<Link> = [],  // The phone has left these, but they still deliver to it.
  has_coverage: Bool = true,   // Without it, all that's sent is lost, except by a lingering link.
  // A copy of each of the phone's datagrams comes first from the stranger.
  has_racer: Bool = false,
  fault: Fault? = none,
  elapsed: Duration = 0s,
  dispatcher: App = App {},
  courier: App = App {},
  refused_as_closed: Int = 0,
  validated_at: Duration? = none,  // When the server last validated an address.
  flights: List<Flight> = [],
}

// The phone has written nothing yet.
pub fn Ride.new(link: Link = Link { local: store, public: store }, capacity: Capacity = 2) -> Ride {
  var server = Server(capacity, [7; 16])
  ticket = server.open(at(0s))
  Ride { server, ticket, phone: Client(ticket.key, [1; 8], link.local), link }
}

pub fn validated_ride(link: Link = Link { local: store, public: store }) -> Ride {
  var ride = Ride(link)
  ride.run(1s)
  expect ride.status().active is not none and ride.phone.status().active is not none
  ride
}

pub fn Ride.move_to(edit self, address: Endpoint) {
  @link = Link { local: address, public: address }
  @phone.move_to(address)
}

// Unlike move_to, it leaves the old network in range.
pub fn Ride.join(edit self, link: Link) {
  @change_unseen(link)
  @phone.move_to(link.local)
}

// The same, but the phone isn't told, as when the change is at a NAT.
pub fn Ride.change_unseen(edit self, link: Link) { @lingering.push(replace(edit @link, link)) }

fn Ride.link_to(self, address: Endpoint) -> Link? {
  if @link.has(address) { @link } else { @lingering.last_where(link => link.has(address)) }
}

pub fn Ride.status(self) -> Status {
  @server.status(@ticket.session) else panic("the session is open")
}

// Returns the server's and then the phone's.
pub fn Ride.stages(self) -> (Stage, Stage) { (@status().stage, @phone.status().stage) }

pub fn Ride.close_with(edit self, reason: [u8]) {
  @server.close_with_reason(@ticket.session, reason)
}

// An app from before there were reasons may list just this failure, and still has to compile.
pub fn Ride.close(edit self) fails SessionClosed { @server.close(@ticket.session) }

pub fn Ride.is_closed(self) -> Bool { @phone.status().stage == :closed }

pub fn Ride.is_closed_with(self, reason: [u8]) -> Bool {
  @is_closed() and @phone.close_reason() == reason
}

pub fn Ride.unconfirmed_orders(self) -> List<Text> { texts(@server.unconfirmed(@ticket.session)) }

pub fn Ride.unconfirmed_reports(self) -> List<Text> { texts(@phone.unconfirmed()) }

fn texts(messages: [List<u8>]) -> List<Text> { messages.map(message => message.utf8_lossy()) }

pub fn Ride.datagrams(self) -> Int { @dispatcher.written.size + @courier.written.size }

pub fn Ride.server_reads(edit self) -> Bool {
  var out = [u8(0); max_message_size]
  size = (@server.read(@ticket.session, edit out) catch _ { none }) else return false
  @dispatcher.read.push(out[..size].utf8_lossy())
  true
}

pub fn Ride.phone_reads(edit self) -> Bool {
  var out = [u8(0); max_message_size]
  size = @phone.read(edit out) else return false
  @courier.read.push(out[..size].utf8_lossy())
  true
}

pub fn Ride.run(edit self, time: Duration) {
  end = @elapsed + time
  loop {
    while not @dispatcher.is_busy and @server_reads() {}
    while not @courier.is_busy and @phone_reads() {}
    @write_what_is_due()

    times = [@server.deadline(), @phone.deadline(), @flights.first().map(it => at(it.arrival))]
    next = times.filter_map(it => it).min() else break
    if next > at(end) { break }
    @elapsed = next - at(0s)
    if @flights.first()?.arrival == @elapsed { @land(@flights.remove(0)) }
  }

  @elapsed = end
}

pub fn Ride.run_out_of_coverage(edit self, time: Duration) {
  @has_coverage = false
  @run(time)
  @has_coverage = true
}

pub fn Ride.run_to_phones_deadline(edit self) {
  deadline = @phone.deadline() else panic("a phone never gives up")
  @run(max(deadline - at(@elapsed), 0s))
}

fn Ride.write_what_is_due(edit self) {
  var out = [u8(0); max_datagram_size]
  now = at(@elapsed)
  while @phone.deadline() is some(time) and time <= now and @phone.poll(now, edit out) is some(up) {
    port = @link.public.port + u16(@courier.written.size % @link.ports)
    @launch(
      Datagram { address: Endpoint { ..@link.public, port }, bytes: copy out[..up.size] },
      is_to_server: true,
    )
  }

  while @server.deadline() is some(time)
      and time <= now
      and @server.poll(now, edit out) is some(down) {
    @launch(Datagram { address: down.address, bytes: copy out[..down.size] }, is_to_server: false)
  }
}

fn Ride.launch(edit self, datagram: Datagram, is_to_server: Bool) {
  copies = if @fault is some(fault) and fault.number == @datagrams() { fault.copies } else { 1 }
  edit app = if is_to_server { @courier } else { @dispatcher }
  app.written.push(datagram)
  link = @link_to(datagram.address) else @link
  if link == @link and not @has_coverage { return }
  arrival = @elapsed + link.round_trip / 2
  for _ in 0..copies { @add_flight(Flight { arrival, is_to_server, datagram }) }
  if is_to_server and @has_racer {
    raced = Datagram { ..datagram, address: stranger }
    @add_flight(Flight { arrival: @elapsed + link.round_trip / 4, is_to_server, datagram: raced })
  }
}

fn Ride.add_flight(edit self, take flight: Flight) {
  @flights.insert(@flights.partition_point(other => other.arrival <= flight.arrival), flight)
}

fn Ride.land(edit self, flight: Flight) {
  Datagram { address, bytes } = flight.datagram
  if flight.is_to_server {
    arrival = @server.receive(address, bytes, at(@elapsed)) catch e {
      @refused_as_closed += Int(e is SessionClosed(_))
      return
    }

    if arrival.route == :validated { @validated_at = @elapsed }
  } else if @link_to(address) is some(link) {
    _ = @phone.receive(link.local, bytes, at(@elapsed)) catch _ {}
  }
}
