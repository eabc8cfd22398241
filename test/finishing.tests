// Either app can finish a session, and what was already sent is still delivered, or given back.
import random

import roam { SendError, max_message_size }

import ../transport/helpers { at, cellular }
import ./ride { Fault, Ride, validated_ride }

fn Ride.finish_one_end(edit self, is_server: Bool) {
  if is_server { @server.finish(@ticket.session) } else { @phone.finish() }
}

// Returns how many datagrams were written once the phone was back in coverage.
fn finish_out_of_coverage(has_messages: Bool, do_both_finish: Bool, fault: Fault?) -> Int {
  var ride = validated_ride()
  id = ride.ticket.session
  ride.has_coverage = false
  if has_messages { ride.phone.send("delivered 7") }
  ride.phone.finish()
  expect ride.phone.send("delivered 8") fails SendError.finishing
  expect ride.stages() == (:open, :finishing)
  if has_messages { ride.server.send(id, "order 8") }
  if do_both_finish { ride.server.finish(id) }
  ride.run(1m)

  before = ride.datagrams()
  ride.fault = fault.map(it => Fault { ..it, number: before + it.number })
  ride.has_coverage = true
  ride.move_to(cellular)
  ride.run(10s)
  expect ride.dispatcher.read == if has_messages { ["delivered 7"] } else { [] }
  expect ride.courier.read == if has_messages { ["order 8"] } else { [] }
  expect ride.stages() == (:finished, :finished)
  expect ride.unconfirmed_orders().is_empty() and ride.unconfirmed_reports().is_empty()
  expect ride.server.send(id, "order 9") fails SendError.finishing
  ride.datagrams() - before
}

test "a finish out of coverage completes after a move, whichever datagram is lost or repeated" {
  (has_messages, do_both_finish) = (each(true, false), each(false, true))
  for number in 0..finish_out_of_coverage(has_messages, do_both_finish, none) {
    for copies in [0, 2] {
      _ = finish_out_of_coverage(has_messages, do_both_finish, Fault { number, copies })
    }
  }
}

test "a full queue can be finished, and the phone is told though its app reads nothing" {
  var ride = validated_ride()
  id = ride.ticket.session
  ride.courier.is_busy = true
  orders = List.filled_by(64, number => "order {number}".pad_end(62, '.'))
  for order in orders { ride.server.send(id, order) }
  expect ride.server.send(id, orders[0]) fails SendError.full
  ride.server.finish(id)
  ride.server.finish(id)
  expect ride.server.send(id, orders[0]) fails SendError.finishing

  ride.run(5m)
  expect ride.stages() == (:finishing, :finishing) and ride.unconfirmed_orders() == orders
  expect ride.phone.send("delivered 7") fails SendError.finishing

  for _ in 0..63 { expect ride.phone_reads() }
  ride.run(1s)
  expect ride.stages() == (:finishing, :finishing) and ride.unconfirmed_orders() == orders[63..]

  expect ride.phone_reads() and ride.phone.status().stage == :finished
  ride.run(1s)
  expect ride.stages() == (:finished, :finished) and ride.courier.read == orders
}

test "a finish on a quiet path takes one round trip, or one timeout more if a datagram is lost" {
  var ride = validated_ride()
  lost: Int? = each(none, 0, 1)
  ride.fault = lost.map(number => Fault { number: ride.datagrams() + number, copies: 0 })
  ride.finish_one_end(is_server: each(true, false))
  ride.run(if lost is none { 90ms } else { 500ms })
  expect ride.stages() == (:finished, :finished)
}

test "a finish before there's any path completes once there is one" {
  var ride = Ride()
  ride.finish_one_end(is_server: each(true, false))
  ride.run(1s)
  expect ride.stages() == (:finished, :finished)
}

test "finishing again changes nothing, at the end that finished or at the one that was told" {
  var ride = validated_ride()
  ride.courier.is_busy = each(true, false)
  ride.server.send(ride.ticket.session, "order 7")
  ride.finish_one_end(is_server: each(true, false))
  ride.run(5s)

  before = (ride.status(), ride.server.deadline(), ride.phone.status(), ride.phone.deadline())
  ride.finish_one_end(is_server: each(true, false))
  expect (ride.status(), ride.server.deadline(), ride.phone.status(), ride.phone.deadline())
    == before
}

test "a finished session keeps answering and moving, with only its keepalives" {
  var ride = validated_ride()
  ride.phone.finish()
  ride.run(1s)
  before = ride.datagrams()
  ride.run(1m)
  expect ride.datagrams() - before == 8

  ride.move_to(cellular)
  ride.run(1h)
  expect ride.stages() == (:finished, :finished) and ride.status().active?.address == cellular
  expect ride.server.silent_since(at(ride.elapsed - 16s)).is_empty()
}

test "a message is unconfirmed until its receipt arrives, and asking changes nothing" {
  var ride = validated_ride()
  id = ride.ticket.session
  ride.courier.is_busy = true
  for order in ["order 1", "order 2", "", "order 3"] { ride.server.send(id, order) }
  ride.run(1s)
  expect ride.phone_reads()
  ride.run(1s)
  expect ride.phone_reads()
  ride.has_coverage = false
  for _ in 0..3 {
    ride.run(10s)
    before = (ride.status(), ride.server.deadline())
    expect ride.unconfirmed_orders() == ["order 2", "", "order 3"]
    expect (ride.status(), ride.server.deadline()) == before
  }

  ride.has_coverage = true
  ride.courier.is_busy = false
  ride.run(1s)
  expect ride.courier.read == ["order 1", "order 2", "", "order 3"]
  expect ride.unconfirmed_orders().is_empty()

  ride.has_coverage = false
  largest = random.new(1).bytes(max_message_size)
  ride.server.send(id, largest)
  ride.run(1s)
  expect ride.server.unconfirmed(id) == [largest]
}
