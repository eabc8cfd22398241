// A closed session is remembered until an open finds no other place.
import roam { Client, Rejected, Server, ServerFull, SessionClosed, SessionId, max_datagram_size }

import ../transport/helpers { at, store }

unique type Courier { id: SessionId, phone: Client }

type Answer = accepted(SessionId) | closed | rejected

fn sign_in(edit server: Server) -> Courier {
  ticket = server.open(at(0s))
  Courier { id: ticket.session, phone: Client(ticket.key, [1; 8], store) }
}

// Has the phone send a new datagram, and returns what the server made of it.
fn Courier.ping(edit self, edit server: Server) -> Answer {
  var out = [u8(0); max_datagram_size]
  @phone.move_to(store)
  ping = @phone.poll(at(0s), edit out) else panic("a phone that has moved pings")
  arrival = server.receive(store, out[..ping.size], at(0s)) catch e {
    return match e {
      Rejected(_) => :rejected
      SessionClosed(_) => :closed
    }
  }

  :accepted(arrival.session)
}

type Step = open | close(pick: u8)

test "the session that has been closed for longest is the one that's forgotten" (
  steps: List<Step>,
) {
  capacity = each(1, 3)
  var server = Server(capacity, [7; 16]), couriers = List<Courier>()
  var open = List<SessionId>(), closed = List<SessionId>()
  for step in steps {
    match step {
      :open if open.size == capacity => expect server.open(at(0s)) fails ServerFull { .. }
      :open => {
        if open.size + closed.size == capacity { _ = closed.remove(0) }
        courier = sign_in(edit server)
        open.push(courier.id)
        couriers.push(courier)
      }
      :close(pick) => if not open.is_empty() {
        id = open.remove(pick % open.size)
        server.close(id)
        closed.push(id)
      }
    }

    expect server.size == open.size and Set.of(server.silent_since(at(1s))) == Set.of(open)
    for edit courier in couriers {
      expected: Answer = if open.has(courier.id) {
        :accepted(courier.id)
      } else if closed.has(courier.id) {
        :closed
      } else {
        :rejected
      }

      expect courier.ping(edit server) == expected
      expect (server.status(courier.id) is not none) == open.has(courier.id)
    }
  }
}
