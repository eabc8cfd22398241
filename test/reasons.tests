// A closed phone knows why its session was closed.
import roam { ReasonTooLarge, Rejected, SessionClosed }

import ../transport/helpers { at, store }
import ./ride { Ride, validated_ride }
import ./rig { damaged_copies }

fn Ride.close_with(edit self, reason: [u8]) { @server.close_with_reason(@ticket.session, reason) }

fn Ride.is_closed_with(self, reason: [u8]) -> Bool {
  @is_closed() and @phone.close_reason() == reason
}

fn counting_bytes(size: Size) -> List<u8> { List.filled_by(size, i => u8.wrap(i)) }

test "a phone has no reason until it's closed, and then gives it each time" {
  var ride = validated_ride()
  expect ride.phone.close_reason() is none
  ride.phone.finish()
  expect ride.phone.status().stage == :finishing and ride.phone.close_reason() is none
  ride.run(1s)
  expect ride.stages() == (:finished, :finished) and ride.phone.close_reason() is none

  ride.close_with("Your shift has ended")
  ride.run(1s)
  for _ in 0..3 { expect ride.is_closed_with("Your shift has ended") }
  expect ride.courier.read.is_empty() and not ride.phone_reads()
  expect ride.unconfirmed_reports().is_empty()
}

test "a reason may have 600 bytes but no more, and needs no room in the queue" {
  var ride = validated_ride()
  ride.courier.is_busy = true
  for _ in 0..64 { ride.server.send(ride.ticket.session, counting_bytes(62)) }
  ride.run(each(0s, 1s))
  before = (ride.status(), ride.server.deadline())
  expect ride.close_with(counting_bytes(601)) fails ReasonTooLarge {}
  expect (ride.status(), ride.server.deadline()) == before and ride.status().stage == :open
  expect ride.unconfirmed_orders().size == 64 and ride.server.size == 1

  ride.close_with(counting_bytes(600))
  ride.run(1s)
  expect ride.is_closed_with(counting_bytes(600))
}

test "a close with no reason gives an empty one" {
  var ride = validated_ride()
  if each(false, true) { ride.close_with("") } else { ride.server.close(ride.ticket.session) }
  ride.run(45ms)
  expect ride.is_closed_with("")
}

test "zeros are part of a reason" {
  var ride = validated_ride()
  ride.close_with([0, 0, 0])
  ride.run(45ms)
  expect ride.is_closed_with([0, 0, 0])
}

test "a second close is refused as closed, and the first reason stands" {
  var ride = validated_ride()
  ride.close_with("Signed in elsewhere")
  expect ride.close_with(counting_bytes(each(0, 9, 601))) fails SessionClosed {}
  expect ride.server.close(ride.ticket.session) fails SessionClosed {}
  ride.run(45ms)
  expect ride.is_closed_with("Signed in elsewhere")
}

test "a notice with any bit changed gives no reason" {
  var ride = validated_ride()
  ride.close_with("Shift over")
  ride.has_coverage = false
  ride.run(0s)
  notice = (try ride.dispatcher.written.last()).bytes
  for bad in damaged_copies(notice) {
    expect ride.phone.receive(store, bad, at(ride.elapsed)) fails Rejected {}
  }

  expect ride.phone.status().stage == :open and ride.phone.close_reason() is none
  expect ride.phone.receive(store, notice, at(ride.elapsed)) == :closed
  expect ride.is_closed_with("Shift over")
}
