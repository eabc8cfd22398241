// Behind a NAT that changes the port for every datagram, no address is ever validated.
import ../transport/helpers { cellular, depot, sample_bytes, store }
import ./ride { Link, Ride, validated_ride }

const endless_ports = 20_000

// Runs for this long, and returns how many datagrams the phone wrote.
fn Ride.written_in(edit self, time: Duration) -> Int {
  before = @courier.written.size
  @run(time)
  @courier.written.size - before
}

// The phone has just moved there, and has nothing to say.
fn behind_a_bad_router() -> Ride {
  var ride = validated_ride()
  ride.move_to(cellular)
  ride.link.ports = endless_ports
  ride.courier.written.clear()
  ride
}

test "behind a bad router a phone writes 17 datagrams 90 ms apart, and then one every 5 s" {
  var ride = behind_a_bad_router()
  expect ride.written_in(0s) == 1
  for gap in List.filled(16, 90ms) + List.filled(40, 5s) {
    expect ride.written_in(gap - 1us) == 0 and ride.written_in(1us) == 1
  }

  ride = behind_a_bad_router()
  for count in [28, 12, 12] { expect ride.written_in(1m) == count }
}

test "a port that holds from the 17th datagram on has to wait for a slow ping" {
  var ride = behind_a_bad_router()
  moved = ride.elapsed
  (first_steady, time) = each((16, 1485ms), (17, 6485ms))
  while ride.courier.written.size < first_steady - 1 { ride.run(1ms) }
  ride.change_unseen(Link { local: cellular, public: depot })
  ride.run(1m)
  expect ride.validated_at == moved + time
}

test "a finish doesn't wait for a slow ping" {
  var ride = behind_a_bad_router()
  ride.run(1m)
  ride.phone.finish()
  ride.run(44ms)
  expect ride.stages() == (:open, :finishing)
  ride.run(1ms)
  expect ride.stages() == (:finished, :finishing)
  ride.run(44ms)
  expect ride.stages() == (:finished, :finishing)
  ride.run(1ms)
  expect ride.stages() == (:finished, :finished)
}

test "a padded ping doesn't wait for a slow one" {
  var ride = behind_a_bad_router()
  ride.run(2m)
  ride.close_with(sample_bytes(600))
  ride.run_to_phones_deadline()
  ride.run(179ms)
  expect not ride.is_closed()
  ride.run(1ms)
  expect ride.is_closed_with(sample_bytes(600))
}

test "behind a bad router a phone writes little, and is validated once the port holds" {
  var ride = validated_ride()
  ride.move_to(cellular)
  ride.link.ports = each(2, endless_ports)
  ride.link.round_trip = each(90ms, 10ms)
  expect ride.written_in(1m) <= 100
  for _ in 0..2 { expect 0 < ride.written_in(1m) <= 20 }

  ride.phone.send("delivered 7")
  ride.run(ride.link.round_trip / 2)
  expect ride.dispatcher.read == ["delivered 7"]

  ride.link.ports = 1
  ride.server.send(ride.ticket.session, "order 8")
  ride.run(20s)
  expect ride.courier.read == ["order 8"]

  ride.move_to(depot)
  ride.run(135ms)
  expect ride.validated_at == ride.elapsed
}

test "a move away from a bad router is as fast as any" {
  var ride = validated_ride()
  ride.join(Link { local: store, public: cellular, round_trip: 2s, ports: endless_ports })
  ride.run(each(3s, 1m))

  // Their challenges are still on the way when the phone moves.
  for _ in 0..60 {
    ride.phone.send("position")
    ride.run(1ms)
  }

  ride.run(1900ms)
  ride.join(Link { local: store, public: depot })
  moved = ride.elapsed
  ride.run(1s)
  expect ride.validated_at == moved + 135ms
}

test "a router that comes round to the validated port is slowed too, even with a message unread" {
  var ride = validated_ride(Link { local: store, public: store, round_trip: 8ms })
  ride.link.ports = each(2..20)
  ride.dispatcher.is_busy = true
  if each(false, true) { ride.phone.send("position") }
  for limit in [100, 20, 20] { expect ride.written_in(1m) <= limit }
}

test "ordinary moves stay fast, however many there are" {
  var ride = validated_ride()
  is_seen_by_phone = each(true, false)
  for number in 0..300 {
    if is_seen_by_phone {
      ride.move_to(if number % 2 == 0 { cellular } else { depot })
    } else {
      ride.link.public.port += 1
      ride.phone.send("position")
    }

    ride.run(135ms)
    expect ride.validated_at == ride.elapsed
    if not is_seen_by_phone { ride.run(45ms) }
  }

  // Nor does a lost echo wait any longer.
  ride.link.public.port += 1
  ride.phone.send("position")
  moved = ride.elapsed
  ride.run(89ms)
  ride.run_out_of_coverage(2ms)
  ride.run(400ms)
  expect (try ride.validated_at) > moved
}

// The phone may not see that it has come behind the router, and its old address may still work.
data Router {
  delay: u8,  // The round trip is up to about 2 s.
  ports: u8?,
  has_validated_port: Bool,  // It comes round to the address that the session already has.
  is_seen_by_phone: Bool,
  is_old_in_range: Bool,
  has_unread_report: Bool,
  blackouts: List<Blackout>,
  holds_after_ms: u16,
}

data Blackout { after_ms: u16, length_ms: u16 }

test "no bad router makes a phone write much, or keeps it waiting once the port holds" (
  router: Router,
) {
  var ride = validated_ride()
  ports = if router.ports is some(count) { Int(count) + 2 } else { endless_ports }
  public = if router.has_validated_port { store } else { cellular }
  link = Link { local: store, public, round_trip: Int(router.delay) * 8ms, ports }
  if router.is_seen_by_phone { ride.join(link) } else { ride.change_unseen(link) }

  if not router.is_old_in_range { ride.lingering.clear() }
  ride.dispatcher.is_busy = router.has_unread_report
  ride.phone.send("position")

  began = ride.elapsed
  for minute in 0..3 {
    (before, end) = (ride.courier.written.size, ride.elapsed + 1m)
    for blackout in router.blackouts.first_items(12) {
      ride.run(min(Int(blackout.after_ms) * 1ms, end - ride.elapsed))
      ride.run_out_of_coverage(min(Int(blackout.length_ms % 1000) * 1ms, end - ride.elapsed))
    }

    ride.run(end - ride.elapsed)

    // After a loss, two datagrams in a row may arrive from one port. If that's a validated one, it
    // looks as if the port has held, and any minute may be a first one.
    has_valid_port = router.has_validated_port or (try ride.validated_at) > began
    is_first = minute == 0 or (has_valid_port and not router.blackouts.is_empty())
    expect 0 < ride.courier.written.size - before <= if is_first { 100 } else { 20 }
  }

  ride.run(Int(router.holds_after_ms) * 1ms)
  ride.link.ports = 1
  ride.server.send(ride.ticket.session, "order 8")
  ride.run(20s)
  expect ride.courier.read == ["order 8"]
}

test "behind a bad router, a message is sent once, or again within a second if it's lost" {
  var ride = behind_a_bad_router()
  ride.run(1m)
  interval = each(50ms, 150ms, 500ms)
  for _ in 0..20 {
    ride.phone.send("position")
    expect ride.written_in(interval) == 1
  }

  ride.run(100ms)
  ride.has_coverage = false
  ride.phone.send("delivered 7")
  ride.run(1ms)
  ride.has_coverage = true
  ride.run(999ms)
  expect ride.dispatcher.read.last() == "delivered 7"
}

test "a burst of receipts by the old address isn't taken for a bad router" {
  var ride = validated_ride()
  ride.change_unseen(Link { local: store, public: cellular })
  moved = ride.elapsed
  for _ in 0..30 {
    ride.phone.send("position")
    ride.run(1ms)
  }

  // The echo is lost.
  ride.run(59ms)
  ride.run_out_of_coverage(40ms)
  ride.run(371ms)
  expect (try ride.validated_at) > moved
}

test "a stranger who outruns every datagram after a move can't make the phone write much" {
  var ride = validated_ride()
  ride.link.public.port += 1
  ride.phone.send("position")
  ride.run(134ms)

  // The answer that would end the pings is lost.
  ride.run_out_of_coverage(1ms)
  ride.has_racer = true
  for limit in [100, 20, 20] {
    ride.courier.written.clear()
    ride.run(1m)
    expect ride.courier.written.size <= limit
  }

  ride.server.send(ride.ticket.session, "order 7")
  ride.run(45ms)
  expect ride.courier.read == ["order 7"]
}
