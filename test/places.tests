// A closed session is remembered until an open finds no other place.
import roam { Client, Rejected, Server, ServerFull, SessionClosed, SessionId, max_datagram_size }

import ../transport/helpers { at, cellular, store }
import ./ride { Ride }
import ./rig { Rig, addresses, sizes }

unique type Courier { id: SessionId, phone: Client }

type Answer = accepted(SessionId) | closed | rejected

fn sign_in(edit server: Server) -> Courier {
  ticket = server.open(at(0s))
  Courier { id: ticket.session, phone: Client(ticket.key, [1; 8], store) }
}

// Has the phone send a new datagram, and returns what the server made of it.
fn Courier.ping(edit self, edit server: Server) -> Answer {
  var out = [u8(0); max_datagram_size]
  @phone.move_to(store)
  ping = @phone.poll(at(0s), edit out) else panic("a phone that has moved pings")
  arrival = server.receive(store, out[..ping.size], at(0s)) catch e {
    return match e {
      Rejected(_) => :rejected
      SessionClosed(_) => :closed
    }
  }

  :accepted(arrival.session)
}

type Step = open | close(pick: u8)

test "the session that has been closed for longest is the one that's forgotten" (
  steps: List<Step>,
) {
  capacity = each(1, 3)
  var server = Server(capacity, [7; 16]), couriers = List<Courier>()
  var open = List<SessionId>(), closed = List<SessionId>()
  for step in steps {
    match step {
      :open if open.size == capacity => expect server.open(at(0s)) fails ServerFull { .. }
      :open => {
        if open.size + closed.size == capacity { _ = closed.remove(0) }
        courier = sign_in(edit server)
        open.push(courier.id)
        couriers.push(courier)
      }
      :close(pick) => if not open.is_empty() {
        id = open.remove(pick % open.size)
        server.close(id)
        closed.push(id)
      }
    }

    expect server.size == open.size and Set.of(server.silent_since(at(1s))) == Set.of(open)
    for edit courier in couriers {
      expected: Answer = if open.has(courier.id) {
        :accepted(courier.id)
      } else if closed.has(courier.id) {
        :closed
      } else {
        :rejected
      }

      expect courier.ping(edit server) == expected
      expect (server.status(courier.id) is not none) == open.has(courier.id)
    }
  }
}

test "a phone whose session has been forgotten is rejected, and never told" {
  var rig = Rig(capacity: 3)
  var a = rig.connect(store)
  first = replace(edit rig.ticket, rig.server.open(at(0s)))
  var b = rig.connect(cellular)
  closed = [first.session, rig.ticket.session]
  for id in closed { rig.server.close(id) }
  _ = rig.from_server()
  opened = [rig.server.open(at(1s)).session, rig.server.open(at(1s)).session]

  rig.elapsed += 1m
  now = at(rig.elapsed)
  expect rig.server.receive(store, rig.from_phone(edit a)[0].bytes, now) fails Rejected {}
  expect rig.server.receive(cellular, rig.from_phone(edit b)[0].bytes, now) fails SessionClosed {}
  notices = rig.from_server()
  expect addresses(notices) == [cellular] and rig.to_phone(edit b, notices) == [:closed]
  expect rig.to_phone(edit a, notices).is_empty() and a.client.status().stage == :open

  for id in opened { expect (try rig.server.status(id)).last_heard is none }
  for id in closed { expect rig.server.send(id, "order") fails SessionClosed {} }
  expect rig.server.open(now) succeeds
  expect rig.server.open(now) fails ServerFull { capacity: 3 }
}

test "each phone gets its own session's reason, and a forgotten one's gets none" {
  var rig = Rig()
  var a = rig.connect(store)
  first = replace(edit rig.ticket, rig.server.open(at(rig.elapsed)))
  var b = rig.connect(cellular)
  rig.server.close_with_reason(first.session, "Account suspended")
  rig.server.close_with_reason(rig.ticket.session, "Shift over")
  expect rig.from_server().size == 2  // Both are lost.
  rig.written.clear()

  rig.ticket = rig.server.open(at(rig.elapsed))
  var c = rig.connect(store)
  rig.server.close_with_reason(rig.ticket.session, "Bye")
  expect rig.to_phone(edit c, rig.from_server()) == [:closed]

  rig.elapsed += 15s
  ping = rig.from_phone(edit a)[0]
  expect rig.server.receive(ping.address, ping.bytes, at(rig.elapsed)) fails Rejected {}
  _ = rig.to_server(rig.from_phone(edit b))
  expect rig.to_phone(edit b, rig.from_server()) == [:closed]
  expect rig.to_phone(edit a, rig.written).is_empty()
  expect a.client.status().stage == :open and a.client.close_reason() is none
  expect b.client.close_reason() == "Shift over".bytes and c.client.close_reason() == "Bye".bytes
}

test "a full server writes a close's notice only if it's polled before the next open" {
  var ride = Ride(capacity: 1)
  ride.run(1s)
  ride.dispatcher.written.clear()
  ride.close_with("Shift over")
  is_polled_first = each(true, false)
  if is_polled_first { ride.run(0s) }
  _ = ride.server.open(at(ride.elapsed))
  if is_polled_first {
    ride.run(44ms)
    expect sizes(ride.dispatcher.written) == [82] and not ride.is_closed()
    ride.run(1ms)
    expect ride.is_closed_with("Shift over")
  } else {
    ride.run(1m)
    expect ride.dispatcher.written.is_empty() and ride.phone.status().stage == :open
  }
}
