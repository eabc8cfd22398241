// A closed phone knows why its session was closed.
import roam { ReasonTooLarge, Rejected, SessionClosed }

import ../transport/helpers { at, cellular, sample_bytes, store, stranger }
import ./ride { Fault, Ride, validated_ride }
import ./rig { Datagram, Rig, copies_from, damaged_copies, sizes }

fn Ride.close_with(edit self, reason: [u8]) { @server.close_with_reason(@ticket.session, reason) }

// An app from before there were reasons may list just this failure, and still has to compile.
fn Ride.close(edit self) fails SessionClosed { @server.close(@ticket.session) }

fn Ride.is_closed_with(self, reason: [u8]) -> Bool {
  @is_closed() and @phone.close_reason() == reason
}

test "a phone has no reason until it's closed, and then gives it each time" {
  var ride = validated_ride()
  expect ride.phone.close_reason() is none
  ride.phone.finish()
  expect ride.phone.status().stage == :finishing and ride.phone.close_reason() is none
  ride.run(1s)
  expect ride.stages() == (:finished, :finished) and ride.phone.close_reason() is none

  ride.close_with("Your shift has ended")
  ride.run(1s)
  for _ in 0..3 { expect ride.is_closed_with("Your shift has ended") }
  expect ride.courier.read.is_empty() and not ride.phone_reads()
  expect ride.unconfirmed_reports().is_empty()
}

test "a reason may have 600 bytes but no more, and needs no room in the queue" {
  var ride = validated_ride()
  ride.courier.is_busy = true
  for _ in 0..64 { ride.server.send(ride.ticket.session, sample_bytes(62)) }
  ride.run(each(0s, 1s))
  before = (ride.status(), ride.server.deadline())
  expect ride.close_with(sample_bytes(601)) fails ReasonTooLarge {}
  expect (ride.status(), ride.server.deadline()) == before and ride.status().stage == :open
  expect ride.unconfirmed_orders().size == 64 and ride.server.size == 1

  ride.close_with(sample_bytes(600))
  ride.run(1s)
  expect ride.is_closed_with(sample_bytes(600))
}

test "a close with no reason gives an empty one" {
  var ride = validated_ride()
  if each(false, true) { ride.close_with("") } else { ride.close() }
  ride.run(45ms)
  expect ride.is_closed_with("")
}

test "zeros are part of a reason" {
  var ride = validated_ride()
  ride.close_with([0, 0, 0])
  ride.run(45ms)
  expect ride.is_closed_with([0, 0, 0])
}

test "a second close is refused as closed, and the first reason stands" {
  var ride = validated_ride()
  ride.close_with("Signed in elsewhere")
  expect ride.close_with(sample_bytes(each(0, 9, 601))) fails SessionClosed {}
  expect ride.close() fails SessionClosed {}
  ride.run(45ms)
  expect ride.is_closed_with("Signed in elsewhere")
}

test "a notice with any bit changed gives no reason" {
  var ride = validated_ride()
  ride.close_with("Shift over")
  ride.has_coverage = false
  ride.run(0s)
  notice = (try ride.dispatcher.written.last()).bytes
  for bad in damaged_copies(notice) {
    expect ride.phone.receive(store, bad, at(ride.elapsed)) fails Rejected {}
  }

  expect ride.phone.status().stage == :open and ride.phone.close_reason() is none
  expect ride.phone.receive(store, notice, at(ride.elapsed)) == :closed
  expect ride.is_closed_with("Shift over")
}

test "a phone that's told an hour late, at a new address, gets the first reason" {
  var ride = validated_ride()
  ride.has_coverage = false
  ride.phone.send("delivered 7")
  ride.close_with("Signed in elsewhere")
  expect ride.close_with("Suspended") fails SessionClosed {}
  expect ride.close_with(sample_bytes(601)) fails SessionClosed {}
  ride.run(1h)
  ride.has_coverage = true
  ride.move_to(cellular)
  ride.run(90ms)
  expect ride.is_closed_with("Signed in elsewhere")
  expect ride.unconfirmed_reports() == ["delivered 7"]
}

test "each phone gets its own session's reason, and a forgotten one's gets none" {
  var rig = Rig()
  var a = rig.connect(store)
  first = replace(edit rig.ticket, rig.server.open(at(rig.elapsed)))
  var b = rig.connect(cellular)
  rig.server.close_with_reason(first.session, "Account suspended")
  rig.server.close_with_reason(rig.ticket.session, "Shift over")
  expect rig.from_server().size == 2  // Both are lost.
  rig.written.clear()

  rig.ticket = rig.server.open(at(rig.elapsed))
  var c = rig.connect(store)
  rig.server.close_with_reason(rig.ticket.session, "Bye")
  expect rig.to_phone(edit c, rig.from_server()) == [:closed]

  rig.elapsed += 15s
  ping = rig.from_phone(edit a)[0]
  expect rig.server.receive(ping.address, ping.bytes, at(rig.elapsed)) fails Rejected {}
  _ = rig.to_server(rig.from_phone(edit b))
  expect rig.to_phone(edit b, rig.from_server()) == [:closed]
  expect rig.to_phone(edit a, rig.written).is_empty()
  expect a.client.status().stage == :open and a.client.close_reason() is none
  expect b.client.close_reason() == "Shift over".bytes and c.client.close_reason() == "Bye".bytes
}

// The close's own notice has been lost, and the phone is about to ping from a new address.
fn moved_after_close(reason: [u8]) -> Ride {
  var ride = validated_ride()
  ride.has_coverage = false
  ride.close_with(reason)
  ride.run(1s)
  ride.has_coverage = true
  ride.move_to(cellular)
  ride.courier.written.clear()
  ride.dispatcher.written.clear()
  ride
}

test "a reason that a ping doesn't pay for takes one more round trip" {
  reason = sample_bytes(each(0..=600))
  var ride = moved_after_close(reason)
  ride.run(90ms)
  expect ride.is_closed() == (reason.size <= 168)
  expect ride.is_closed() or ride.phone.close_reason() is none
  ride.run(90ms)
  expect ride.is_closed_with(reason)

  ride.run(1h)
  traffic = (sizes(ride.courier.written), sizes(ride.dispatcher.written))
  if reason.size <= 168 {
    expect traffic == ([80], [72 + reason.size])
  } else {
    expect traffic == ([80, 224], [72, 72 + reason.size])
  }
}

test "a long reason arrives though any one datagram is lost or repeated" {
  var ride = moved_after_close(sample_bytes(600))
  reports: List<Text> = if each(false, true) { ["delivered 7"] } else { [] }
  for report in reports { ride.phone.send(report) }
  ride.fault = Fault { number: each(0..4), copies: each(0, 2) }
  ride.run(1s)
  expect ride.is_closed_with(sample_bytes(600)) and ride.unconfirmed_reports() == reports
}

test "a long reason arrives within 30 s of coverage, however long the phone was out" {
  var ride = validated_ride()
  ride.has_coverage = false
  if each(false, true) { ride.phone.send("delivered 7") }
  ride.close_with(sample_bytes(600))
  ride.run(each(0s, 14s, 16s, 61s, 1h))
  for _ in 0..each(0, 1, 9) {
    ride.move_to(cellular)
    ride.run(1s)
  }

  ride.has_coverage = true
  ride.run(30s)
  expect ride.is_closed_with(sample_bytes(600))
}

test "a Client that comes after the close gets a long reason" {
  var ride = Ride()
  ride.close_with(sample_bytes(600))
  ride.run(180ms)
  expect ride.is_closed_with(sample_bytes(600))
}

test "a long reason arrives though no two datagrams come from the same address" {
  var rig = Rig()
  var phone = rig.connect(store)
  rig.server.close_with_reason(rig.ticket.session, sample_bytes(600))
  _ = rig.from_server()
  rig.elapsed += 15s
  phone.public.port += 1
  _ = rig.to_server(rig.from_phone(edit phone))

  // The request counts even on a path that the phone has left.
  if each(false, true) { phone.client.move_to(cellular) }
  expect rig.to_phone(edit phone, rig.from_server()).size == 1
  phone.public.port += 1
  _ = rig.to_server(rig.from_phone(edit phone))
  expect rig.to_phone(edit phone, rig.from_server()) == [:closed]
  expect phone.client.close_reason() == sample_bytes(600)
}

test "copies earn a stranger no more than they paid for, and a phone pads only once for them" {
  var rig = Rig()
  var phone = rig.connect(store)
  rig.server.close_with_reason(rig.ticket.session, sample_bytes(600))
  _ = rig.from_server()
  rig.elapsed += 15s
  for (paid, earned) in [(80, 72), (224, 672)] {
    pings = rig.from_phone(edit phone)
    var answers = List<Datagram>()
    for _ in 0..1000 {
      _ = rig.to_server(copies_from(stranger, pings))
      answers += rig.from_server()
    }

    expect sizes(pings) == [paid] and sizes(answers) == [earned]
    if paid == 80 { _ = rig.to_phone(edit phone, answers) }
  }

  request = rig.written[rig.written.size - 2]
  expect rig.to_phone(edit phone, [request]) == [:late] and rig.from_phone(edit phone).is_empty()
}
