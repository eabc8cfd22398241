// Behind a NAT that changes the port for every datagram, no address is ever validated.
import ../transport/helpers { cellular, depot, store }
import ./ride { Link, Ride, validated_ride }

const endless_ports = 20_000

// Runs for this long, and returns how many datagrams the phone wrote.
fn Ride.written_in(edit self, time: Duration) -> Int {
  before = @courier.written.size
  @run(time)
  @courier.written.size - before
}

test "behind a bad router a phone writes little, and is validated once the port holds" {
  var ride = validated_ride()
  ride.move_to(cellular)
  ride.link.ports = each(2, endless_ports)
  ride.link.round_trip = each(90ms, 10ms)
  expect ride.written_in(1m) <= 100
  for _ in 0..2 { expect 0 < ride.written_in(1m) <= 20 }

  ride.phone.send("delivered 7")
  ride.run(ride.link.round_trip / 2)
  expect ride.dispatcher.read == ["delivered 7"]

  ride.link.ports = 1
  ride.server.send(ride.ticket.session, "order 8")
  ride.run(20s)
  expect ride.courier.read == ["order 8"]

  ride.move_to(depot)
  ride.run(135ms)
  expect ride.validated_at == ride.elapsed
}

test "a move away from a bad router is as fast as any" {
  var ride = validated_ride()
  ride.join(Link { local: store, public: cellular, round_trip: 2s, ports: endless_ports })
  ride.run(each(3s, 1m))

  // Their challenges are still on the way when the phone moves.
  for _ in 0..60 {
    ride.phone.send("position")
    ride.run(1ms)
  }

  ride.run(1900ms)
  ride.join(Link { local: store, public: depot })
  moved = ride.elapsed
  ride.run(1s)
  expect ride.validated_at == moved + 135ms
}

test "ordinary moves stay fast, however many there are" {
  var ride = validated_ride()
  is_seen_by_phone = each(true, false)
  for number in 0..300 {
    if is_seen_by_phone {
      ride.move_to(if number % 2 == 0 { cellular } else { depot })
    } else {
      ride.link.public.port += 1
      ride.phone.send("position")
    }

    ride.run(135ms)
    expect ride.validated_at == ride.elapsed
    if not is_seen_by_phone { ride.run(45ms) }
  }
}

// The phone may not see that it has come behind the router, and its old address may still work.
data Router {
  delay: u8,  // The round trip is from 8 ms to about 2 s.
  ports: u8?,
  is_seen_by_phone: Bool,
  is_old_in_range: Bool,
  has_unread_report: Bool,
  blackouts: List<Blackout>,
  holds_after_ms: u16,
}

data Blackout { after_ms: u16, length_ms: u16 }

test "no bad router makes a phone write much, or keeps it waiting once the port holds" (
  router: Router,
) {
  var ride = validated_ride()
  ports = if router.ports is some(count) { Int(count) + 2 } else { endless_ports }
  link = Link { local: store, public: cellular, round_trip: (Int(router.delay) + 1) * 8ms, ports }
  if router.is_seen_by_phone {
    ride.join(link)
  } else {
    ride.lingering.push(replace(edit ride.link, link))
  }

  if not router.is_old_in_range { ride.lingering.clear() }
  ride.dispatcher.is_busy = router.has_unread_report
  ride.phone.send("position")

  for limit in [100, 20, 20] {
    (before, end) = (ride.courier.written.size, ride.elapsed + 1m)
    for blackout in router.blackouts.first_items(12) {
      ride.run(min(Int(blackout.after_ms) * 1ms, end - ride.elapsed))
      ride.link.is_down = true
      ride.run(min(Int(blackout.length_ms % 1000) * 1ms, end - ride.elapsed))
      ride.link.is_down = false
    }

    ride.run(end - ride.elapsed)
    expect 0 < ride.courier.written.size - before <= limit
  }

  ride.run(Int(router.holds_after_ms) * 1ms)
  ride.link.ports = 1
  ride.server.send(ride.ticket.session, "order 8")
  ride.run(20s)
  expect ride.courier.read == ["order 8"]
}
