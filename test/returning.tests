// A phone that hears the server again goes back to its shortest timeout.
import ../transport/helpers { cellular }
import ./ride { Fault, Ride, validated_ride }

// Coverage returns, and the ride runs until the phone has just written its next ping.
fn Ride.return_to_coverage(edit self) {
  @has_coverage = true
  @run_to_phones_deadline()
}

test "a phone that's asked for padding is closed within a second, though that ping is lost" {
  var ride = validated_ride()
  reason = List.filled(600, u8(7))
  ride.has_coverage = false
  ride.server.close_with_reason(ride.ticket.session, reason)
  ride.run(2m)
  ride.return_to_coverage()
  ride.fault = Fault { number: ride.datagrams() + 1, copies: 0 }
  ride.run(90ms)
  expect ride.courier.written.last()?.bytes.size == 224
  ride.run(910ms)
  expect ride.phone.close_reason() == reason[..]
}

test "a phone that has heard a challenge reads its order within 3 s, though a second is lost" {
  var ride = validated_ride()
  ride.has_coverage = false
  ride.server.send(ride.ticket.session, "order 8")
  ride.run(2m)
  ride.return_to_coverage()
  ride.run(45ms)
  ride.run_out_of_coverage(1s)
  ride.run(1955ms)
  expect ride.courier.read == ["order 8"]
}

test "a phone whose message is just waiting to be read keeps backing off" {
  var ride = validated_ride()
  ride.dispatcher.is_busy = true
  ride.phone.send("delivered 7")
  ride.run(1m)
  ride.has_coverage = false
  ride.run(each(0s, 30s))
  ride.return_to_coverage()
  before = ride.courier.written.size
  ride.run(64s)
  expect ride.courier.written.size == before + 8
}

// What may happen while the phone is out of coverage.
type Event = report | order | finish | move | new_port | close(reason_size: u8) | wait(seconds: u8)

test "once the phone has heard the server, no one loss holds up anything for long" (
  events: List<Event>,
) {
  var ride = validated_ride(), reports = 0, orders = 0, is_finishing = false
  id = ride.ticket.session
  ride.has_coverage = false
  for event in events.first_items(12) + [Event.wait(each(16, 40, 120))] {
    is_open = ride.server.status(id) is not none
    match event {
      :report => if not is_finishing {
        ride.phone.send("position")
        reports += 1
      }
      :order => if is_open {
        ride.server.send(id, "order")
        orders += 1
      }
      :finish => {
        ride.phone.finish()
        is_finishing = true
      }
      :move => ride.move_to(cellular)
      :new_port => ride.link.public.port += 1
      :close(size) => if is_open {
        ride.server.close_with_reason(id, List.filled(Int(size) * 2, 7))
      }
      :wait(seconds) => ride.run(Int(seconds) * 1s)
    }
  }

  ride.return_to_coverage()
  ride.run(45ms)  // The server's answer is on its way.
  ride.fault = Fault { number: ride.datagrams() + each(0..4), copies: 0 }
  ride.run(2s)
  if ride.server.status(id) is some(status) {
    expect status.active?.address == ride.link.public
    expect ride.dispatcher.read.size == reports and ride.courier.read.size == orders
    expect status.is_all_read and ride.phone.status().is_all_read
    expect not is_finishing or ride.stages() == (:finished, :finished)
  } else {
    expect ride.is_closed()
  }
}
