// Closing a session tells its phone, and nobody else.
import addr { Endpoint }

import roam { Client, Rejected, ServerFull, SessionClosed, max_datagram_size }

import ../transport/helpers { at, cellular, store, stranger }
import ./ride { Fault, Ride, validated_ride }
import ./rig { Datagram, Rig, addresses, copies_from, damaged_copies }

fn Ride.close(edit self) { @server.close(@ticket.session) }

test "a phone that's told an hour late learns just what went unread, and is closed for good" {
  var ride = validated_ride(), out = [u8(0); max_datagram_size]
  ride.dispatcher.is_busy = true
  ride.courier.is_busy = true
  ride.phone.send("picked up 1")
  ride.phone.send("delivered 1")
  ride.server.send(ride.ticket.session, "order 2")
  ride.run(1s)
  expect ride.server_reads()
  ride.has_coverage = false
  ride.run(1s)
  expect ride.unconfirmed_reports() == ["picked up 1", "delivered 1"]
  expect ride.unconfirmed_orders() == ["order 2"]

  ride.close()
  ride.run(1h)
  ride.has_coverage = true
  ride.move_to(cellular)
  ride.run(90ms)
  closed = ride.phone.status()
  expect closed.stage == :closed and closed.active is none and closed.candidate is none
  expect ride.unconfirmed_reports() == ["delivered 1"] and not ride.phone_reads()
  expect ride.phone.send("delivered 2") fails SessionClosed {}

  before = ride.datagrams()
  ride.move_to(store)
  ride.phone.finish()
  for datagram in ride.dispatcher.written {
    expect ride.phone.receive(store, datagram.bytes, at(ride.elapsed)) fails Rejected {}
  }

  ride.run(1h)
  expect ride.datagrams() == before and ride.phone.poll(at(ride.elapsed), edit out) is none
  expect ride.phone.status() == closed and ride.phone.deadline() is none
  expect ride.unconfirmed_reports() == ["delivered 1"] and not ride.phone_reads()
}

test "a close's one notice reaches the phone in half a round trip" {
  var ride = validated_ride()
  if each(false, true) {
    ride.phone.finish()
    ride.run(1s)
  }

  before = ride.datagrams()
  ride.close()
  ride.run(45ms)
  expect ride.is_closed()
  ride.run(1h)
  expect ride.datagrams() == before + 1 and ride.server.deadline() is none
}

test "a notice counts even at the address that the phone has left" {
  var rig = Rig()
  var phone = rig.connect(store)
  rig.server.close(rig.ticket.session)
  phone.move_to(cellular)
  notices = rig.from_server()
  expect addresses(notices) == [store]
  expect phone.client.receive(store, notices[0].bytes, at(rig.elapsed)) == :closed
  expect phone.client.status().stage == :closed
}

test "if the notice is lost, the next keepalive is refused as closed and answered" {
  var ride = validated_ride()
  ride.fault = Fault { number: ride.datagrams(), copies: 0 }
  ride.close()
  ride.run(14s)
  expect not ride.is_closed()
  ride.run(2s)
  expect ride.is_closed() and ride.refused_as_closed == 1
}

test "a Client that comes after the close is told, and only the first" {
  var ride = Ride()
  ride.close()
  ride.phone.send("on shift")
  ride.run(90ms)
  expect ride.is_closed() and ride.unconfirmed_reports() == ["on shift"]

  ride.phone = Client(ride.ticket.key, [2; 8], store)
  ride.run(1m)
  expect ride.dispatcher.written.size == 1 and ride.refused_as_closed == 1
  expect ride.phone.receive(
    store,
    ride.dispatcher.written[0].bytes,
    at(ride.elapsed),
  ) fails Rejected {}
}

test "an address that has been silent for 60 s is sent no notice" {
  var rig = Rig()
  var phone = rig.connect(store, 0s)
  rig.server.close(rig.ticket.session)
  if each(false, true) {
    _ = rig.from_server()
    phone.move_to(cellular)
    _ = rig.to_server(rig.from_phone(edit phone))
  }

  rig.elapsed += each(59_999ms, 60s)
  expect rig.from_server().size == Int(rig.elapsed < 60s) and rig.server.deadline() is none
}

test "a copy from elsewhere doesn't take the notice from the validated address" {
  var rig = Rig()
  var phone = rig.connect(store)
  phone.client.send("fix")
  source = each(store, stranger)
  copies = copies_from(source, rig.from_phone(edit phone))
  is_before_close = each(true, false)
  if is_before_close { _ = rig.to_server(copies) }
  rig.server.close(rig.ticket.session)
  _ = rig.to_server(copies)

  expected: List<Endpoint> = if is_before_close { [store] } else { [store, source] }
  expect addresses(rig.from_server()) == Set.of(expected).keys()
}

test "a thousand copies of a datagram earn a stranger one notice, and a bad one earns nothing" {
  var rig = Rig()
  var phone = rig.start_app(store), second = rig.start_app(store)
  rig.settle(edit phone)
  rig.send("order 7")
  rig.server.close(rig.ticket.session)
  expect addresses(rig.from_server()) == [store]

  rig.elapsed += 15s
  now = at(rig.elapsed)
  ping = rig.from_phone(edit phone)[0].bytes
  for bad in damaged_copies(ping) + [rig.from_phone(edit second)[0].bytes] {
    expect rig.server.receive(stranger, bad, now) fails Rejected {}
    expect rig.from_server().is_empty()
  }

  var notices = List<Datagram>()
  for _ in 0..1000 {
    expect rig.server.receive(stranger, ping, now) fails SessionClosed {}
    notices += rig.from_server()
  }

  expect addresses(notices) == [stranger] and notices[0].bytes.size <= 3 * ping.size
  expect not notices[0].bytes.contains("order")
}

test "a phone rejects a damaged notice, and another session's" {
  var rig = Rig(), notices = List<Datagram>()
  var phone = rig.connect(store)
  own = replace(edit rig.ticket, rig.server.open(at(0s)))

  // It has the same nonce and address, so only its key differs.
  rig.apps_started = 0
  var other = rig.connect(store)
  for id in [own.session, rig.ticket.session] {
    rig.server.close(id)
    notices += rig.from_server()
  }

  before = phone.client.status()
  for bad in damaged_copies(notices[0].bytes) + [notices[1].bytes] {
    expect phone.client.receive(store, bad, at(rig.elapsed)) fails Rejected {}
  }

  expect phone.client.status() == before and before.stage == :open
  expect rig.to_phone(edit phone, notices) == [:closed]
}

test "a phone whose session has been forgotten is rejected, and never told" {
  var rig = Rig(capacity: 3)
  var a = rig.connect(store)
  first = replace(edit rig.ticket, rig.server.open(at(0s)))
  var b = rig.connect(cellular)
  closed = [first.session, rig.ticket.session]
  for id in closed { rig.server.close(id) }
  _ = rig.from_server()
  opened = [rig.server.open(at(1s)).session, rig.server.open(at(1s)).session]

  rig.elapsed += 1m
  now = at(rig.elapsed)
  expect rig.server.receive(store, rig.from_phone(edit a)[0].bytes, now) fails Rejected {}
  expect rig.server.receive(cellular, rig.from_phone(edit b)[0].bytes, now) fails SessionClosed {}
  notices = rig.from_server()
  expect addresses(notices) == [cellular] and rig.to_phone(edit b, notices) == [:closed]
  expect rig.to_phone(edit a, notices).is_empty() and a.client.status().stage == :open

  for id in opened { expect (try rig.server.status(id)).last_heard is none }
  for id in closed { expect rig.server.send(id, "order") fails SessionClosed {} }
  expect rig.server.open(now) succeeds
  expect rig.server.open(now) fails ServerFull { capacity: 3 }
}
