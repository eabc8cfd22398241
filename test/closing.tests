// A closed phone's app learns what went unread, and why the session was closed.
import roam { ReasonTooLarge, Rejected, SessionClosed, max_datagram_size }

import ../transport/helpers { at, cellular, sample_bytes, store }
import ./ride { validated_ride }

test "a phone that's told an hour late learns just what went unread, and is closed for good" {
  var ride = validated_ride(), out = [u8(0); max_datagram_size]
  ride.dispatcher.is_busy = true
  ride.courier.is_busy = true
  ride.phone.send("picked up 1")
  ride.phone.send("delivered 1")
  ride.server.send(ride.ticket.session, "order 2")
  ride.run(1s)
  expect ride.server_reads()
  ride.has_coverage = false
  ride.run(1s)
  expect ride.unconfirmed_reports() == ["picked up 1", "delivered 1"]
  expect ride.unconfirmed_orders() == ["order 2"]

  ride.close()
  ride.run(1h)
  ride.has_coverage = true
  ride.move_to(cellular)
  ride.run(90ms)
  closed = ride.phone.status()
  expect closed.stage == :closed and closed.active is none and closed.candidate is none
  expect ride.unconfirmed_reports() == ["delivered 1"] and not ride.phone_reads()
  expect ride.phone.send("delivered 2") fails SessionClosed {}

  before = ride.datagrams()
  ride.move_to(store)
  ride.phone.finish()
  for datagram in ride.dispatcher.written {
    expect ride.phone.receive(store, datagram.bytes, at(ride.elapsed)) fails Rejected {}
  }

  ride.run(1h)
  expect ride.datagrams() == before and ride.phone.poll(at(ride.elapsed), edit out) is none
  expect ride.phone.status() == closed and ride.phone.deadline() is none
  expect ride.unconfirmed_reports() == ["delivered 1"] and not ride.phone_reads()
}

test "a phone has no reason until it's closed, and then gives it each time" {
  var ride = validated_ride()
  expect ride.phone.close_reason() is none
  ride.phone.finish()
  expect ride.phone.status().stage == :finishing and ride.phone.close_reason() is none
  ride.run(1s)
  expect ride.stages() == (:finished, :finished) and ride.phone.close_reason() is none

  ride.close_with("Your shift has ended")
  ride.run(1s)
  for _ in 0..3 { expect ride.is_closed_with("Your shift has ended") }
  expect ride.courier.read.is_empty() and not ride.phone_reads()
  expect ride.unconfirmed_reports().is_empty()
}

test "a reason may have 600 bytes but no more, and needs no room in the queue" {
  var ride = validated_ride()
  ride.courier.is_busy = true
  for _ in 0..64 { ride.server.send(ride.ticket.session, sample_bytes(62)) }
  ride.run(each(0s, 1s))
  before = (ride.status(), ride.server.deadline())
  expect ride.close_with(sample_bytes(601)) fails ReasonTooLarge {}
  expect (ride.status(), ride.server.deadline()) == before and ride.status().stage == :open
  expect ride.unconfirmed_orders().size == 64 and ride.server.size == 1

  ride.close_with(sample_bytes(600))
  ride.run(1s)
  expect ride.is_closed_with(sample_bytes(600))
}

test "a close with no reason gives an empty one" {
  var ride = validated_ride()
  if each(false, true) { ride.close_with("") } else { ride.close() }
  ride.run(45ms)
  expect ride.is_closed_with("")
}

test "zeros are part of a reason" {
  var ride = validated_ride()
  ride.close_with([0, 0, 0])
  ride.run(45ms)
  expect ride.is_closed_with([0, 0, 0])
}

test "a second close is refused as closed, and the first reason stands" {
  var ride = validated_ride()
  ride.close_with("Signed in elsewhere")
  expect ride.close_with(sample_bytes(each(0, 9, 601))) fails SessionClosed {}
  expect ride.close() fails SessionClosed {}
  ride.run(45ms)
  expect ride.is_closed_with("Signed in elsewhere")
}

test "a phone that's told an hour late, at a new address, gets the first reason" {
  var ride = validated_ride()
  ride.has_coverage = false
  ride.phone.send("delivered 7")
  ride.close_with("Signed in elsewhere")
  expect ride.close_with("Suspended") fails SessionClosed {}
  expect ride.close_with(sample_bytes(601)) fails SessionClosed {}
  ride.run(1h)
  ride.has_coverage = true
  ride.move_to(cellular)
  ride.run(90ms)
  expect ride.is_closed_with("Signed in elsewhere")
  expect ride.unconfirmed_reports() == ["delivered 7"]
}
