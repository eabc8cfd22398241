// Behind a NAT that changes the port for every datagram, no address is ever validated.
import ../transport/helpers { cellular, depot, store }
import ./ride { Link, Ride, validated_ride }

const endless_ports = 20_000

// Runs for this long, and returns how many datagrams the phone wrote.
fn Ride.written_in(edit self, time: Duration) -> Int {
  before = @courier.written.size
  @run(time)
  @courier.written.size - before
}

test "behind a bad router a phone writes little, and is validated once the port holds" {
  var ride = validated_ride()
  ride.move_to(cellular)
  ride.link.ports = each(2, endless_ports)
  ride.link.round_trip = each(90ms, 10ms)
  expect ride.written_in(1m) <= 100
  for _ in 0..2 { expect 0 < ride.written_in(1m) <= 20 }

  ride.phone.send("delivered 7")
  ride.run(ride.link.round_trip / 2)
  expect ride.dispatcher.read == ["delivered 7"]

  ride.link.ports = 1
  ride.server.send(ride.ticket.session, "order 8")
  ride.run(20s)
  expect ride.courier.read == ["order 8"]

  ride.move_to(depot)
  ride.run(135ms)
  expect ride.validated_at == ride.elapsed
}

test "a move away from a bad router is as fast as any" {
  var ride = validated_ride()
  ride.join(Link { local: store, public: cellular, round_trip: 2s, ports: endless_ports })
  ride.run(each(3s, 1m))

  // Their challenges are still on the way when the phone moves.
  for _ in 0..60 {
    ride.phone.send("position")
    ride.run(1ms)
  }

  ride.run(1900ms)
  ride.join(Link { local: store, public: depot })
  moved = ride.elapsed
  ride.run(1s)
  expect ride.validated_at == moved + 135ms
}

test "ordinary moves stay fast, however many there are" {
  var ride = validated_ride()
  is_seen_by_phone = each(true, false)
  for number in 0..300 {
    if is_seen_by_phone {
      ride.move_to(if number % 2 == 0 { cellular } else { depot })
    } else {
      ride.link.public.port += 1
      ride.phone.send("position")
    }

    ride.run(135ms)
    expect ride.validated_at == ride.elapsed
    if not is_seen_by_phone { ride.run(45ms) }
  }
}
