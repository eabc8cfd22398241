// A stranger who outruns a phone with copies can't keep its last validated address from an answer.
import addr { Endpoint }

import roam { SessionClosed }

import ../transport/helpers { at, store, stranger }
import ./ride { validated_ride }
import ./rig { Datagram }

fn bytes_at(address: Endpoint, datagrams: [Datagram]) -> Int {
  datagrams.filter(each => each.address == address).sum(each => each.bytes.size)
}

test "a phone that missed its notice is closed within 30 s, though a stranger outruns each ping" {
  var ride = validated_ride()
  reason = each(copy "Account suspended".bytes, List.filled(600, u8(7)))
  ride.has_racer = true
  ride.has_coverage = false
  ride.server.close_with_reason(ride.ticket.session, reason)
  ride.run(each(0s, 2m))
  earlier = replace(edit ride.courier.written, [])
  ride.dispatcher.written.clear()
  ride.has_coverage = true
  ride.run(30s)
  expect ride.phone.close_reason() == reason[..]

  answers = ride.dispatcher.written
  for datagram in earlier + ride.courier.written {
    for source in [stranger, store] {
      expect ride.server.receive(source, datagram.bytes, at(ride.elapsed)) fails SessionClosed {}
      ride.run(1s)
    }
  }

  expect ride.dispatcher.written == answers
  for address in [stranger, store] {
    expect bytes_at(address, answers) <= 3 * bytes_at(store, ride.courier.written)
  }
}

test "a stranger who outruns every datagram after a move can't make the phone write much" {
  var ride = validated_ride()
  ride.link.public.port += 1
  ride.phone.send("position")
  ride.run(134ms)

  // The answer that would end the pings is lost.
  ride.has_coverage = false
  ride.run(1ms)
  ride.has_coverage = true
  ride.has_racer = true
  for limit in [100, 20, 20] {
    ride.courier.written.clear()
    ride.run(1m)
    expect ride.courier.written.size <= limit
  }

  ride.server.send(ride.ticket.session, "order 7")
  ride.run(45ms)
  expect ride.courier.read == ["order 7"]
}
