// An end can't tell a frozen app from a slow network, so one late reply counts for little.
import roam { Path }

import ../transport/helpers { at, cellular, store }
import ./ride { Fault, Link, validated_ride }
import ./rig { Rig }

fn estimate(path: Path?) -> Duration { path?.timing?.round_trip else panic("it has been measured") }

test "a reply that waits for a frozen app counts as 280 ms on a 90 ms path" {
  var ride = validated_ride()
  expect estimate(ride.phone.status().active) == 90ms and estimate(ride.status().active) == 90ms
  ride.phone.send("delivered 7")
  ride.run(44ms)
  ride.has_coverage = false
  ride.run(1ms)
  reply = try ride.dispatcher.written.last()

  ride.elapsed += each(5s, 10m)
  _ = ride.phone.receive(reply.address, reply.bytes, at(ride.elapsed))
  expect estimate(ride.phone.status().active) == 113.75ms

  ride.has_coverage = true
  ride.run(1m)
  ride.fault = Fault { number: ride.datagrams(), copies: 0 }
  ride.phone.send("delivered 8")
  ride.run(45ms)
  expect ride.dispatcher.read == ["delivered 7"]
  ride.run(955ms)
  expect ride.dispatcher.read == ["delivered 7", "delivered 8"]
}

test "a reply counts for all of its time up to 280 ms on a 90 ms path" {
  var rig = Rig()
  var phone = rig.connect(store, 90ms)
  (time, expected) = each((279ms, 113.625ms), (280ms, 113.75ms), (281ms, 113.75ms))
  phone.client.send("delivered 7")
  _ = rig.trip(edit phone, time)
  expect estimate(phone.client.status().active) == expected
}

test "the server counts a late reply in the same way" {
  var ride = validated_ride()
  ride.server.send(ride.ticket.session, "order 7")
  ride.run(44ms)
  ride.has_coverage = false
  ride.run(1ms)
  reply = try ride.courier.written.last()

  ride.elapsed += 30s
  _ = ride.server.receive(reply.address, reply.bytes, at(ride.elapsed))
  expect estimate(ride.status().active) == 113.75ms
}

test "an estimate catches up with a path that really slows down, and a new path's starts right" {
  var ride = validated_ride()
  ride.link.round_trip = 600ms
  for _ in 0..30 {
    ride.phone.send("position")
    ride.server.send(ride.ticket.session, "order")
    ride.run(2s)
  }

  for status in [ride.status(), ride.phone.status()] {
    expect 540ms <= estimate(status.active) <= 600ms
  }

  ride.join(Link { local: cellular, public: cellular, round_trip: 600ms })
  ride.run(600ms)
  expect estimate(ride.phone.status().active) == 600ms
}
