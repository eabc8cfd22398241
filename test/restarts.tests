// An app that restarts may make a second Client with the key that it saved.
import ../transport/helpers { at, cellular, store }
import ./rig { Datagram, Phone, Rig }

// Ravi's first Client has sent a message, which the server has read, and has then stopped.
fn rig_after_a_pickup() -> Rig {
  var rig = Rig()
  var first = rig.start_app(store)
  first.client.send("picked up 7")
  rig.settle(edit first)
  expect rig.read == ["picked up 7"] and first.client.status().is_all_read
  rig
}

// Runs a Client that isn't the session's own for one round trip, and returns how many datagrams it
// sent. It's given everything that the server has ever written.
fn run_outsider(edit rig: Rig, edit outsider: Phone) -> Int {
  before = (rig.status(), rig.server.deadline())
  up = rig.from_phone(edit outsider)
  rig.elapsed += 45ms
  expect rig.to_server(up).is_empty() and (rig.status(), rig.server.deadline()) == before

  rig.elapsed += 45ms
  expect rig.to_phone(edit outsider, rig.written).is_empty() and outsider.read.is_empty()
  status = outsider.client.status()
  expect status.active is none and status.last_heard is none and not status.is_all_read
  up.size
}

test "a restarted app is refused, and isn't told that its message was read" {
  var rig = rig_after_a_pickup(), sent = 0
  restart = rig.elapsed
  var second = rig.start_app(each(store, cellular))

  // The longer one's second cell looks like a whole message.
  second.client.send(each(copy "delivered 7".bytes, concat([
    "a".repeat(62),
    [u8(11), 0],
    "delivered 9",
  ])))
  while rig.elapsed < restart + 10m {
    sent += run_outsider(edit rig, edit second)
    expect rig.from_server().is_empty()
  }

  expect sent > 70 and rig.read == ["picked up 7"]
  expect rig.server.silent_since(at(restart)) == [rig.ticket.session]

  rig.ticket = rig.server.open()
  var third = rig.start_app(second.local)
  third.client.send("delivered 7")
  rig.settle(edit third)
  expect rig.read == ["picked up 7", "delivered 7"] and third.client.status().is_all_read
}

test "the first Client carries on while a second one keeps trying" {
  var rig = Rig(), sent = 0
  var first = rig.start_app(store), second = rig.start_app(store)
  rig.settle(edit first)
  second.client.send("delivered 7")
  rig.server.send(rig.ticket.session, "order 8")
  for trip in 0..40 {
    if trip == 5 {
      expect first.read == ["order 8"]
      first.move_to(cellular, cellular)
      first.client.send("delivered 8")
    }

    // A move makes it ping at once, so it has a datagram between each two of the first's.
    second.move_to(store, store)
    sent += run_outsider(edit rig, edit second)
    _ = rig.trip(edit first)
  }

  expect sent == 40 and first.read == ["order 8"] and rig.read == ["delivered 8"]
  expect first.client.status().active?.address == cellular
  expect rig.status().active?.address == cellular
}

test "a session belongs to the Client that's accepted first, whichever wrote first" {
  var rig = Rig()
  var a = rig.start_app(store), b = rig.start_app(store)
  held = rig.from_phone(edit a)
  if each(false, true) {
    for bit in 0..held[0].bytes.size * 8 {
      var damaged: Datagram = copy held[0]
      damaged.bytes[bit / 8] ^= u8(1) << (bit % 8)
      expect rig.to_server([damaged]).is_empty()
    }
  }

  b.client.send("picked up 7")
  expect rig.to_server(rig.from_phone(edit b)) == [:unvalidated]
  expect rig.to_server(held).is_empty()
  rig.settle(edit b)
  expect b.client.status().active?.address == store and rig.status().active?.address == store
  expect rig.read == ["picked up 7"]
}
