// What the old network still delivers never holds up a move.
import ../transport/helpers { at, cellular, depot, store, unspecified }
import ./ride { Link, Ride, validated_ride }

fn position(number: Int) -> Text { "position {number}".pad_end(40, '.') }

// Sends a position at once and then at each interval, and returns them all.
fn Ride.report_for(edit self, time: Duration, interval: Duration) -> List<Text> {
  positions = List.filled_by(time / interval, number => position(number))
  for text in positions {
    @phone.send(text)
    @run(interval)
  }

  positions
}

// The phone has just left the store's wireless, which is still in range, and kept its local
// address.
fn leaving_the_store(round_trip: Duration) -> Ride {
  var ride = validated_ride(Link { local: unspecified, public: store, round_trip: 10ms })
  ride.join(Link { local: unspecified, public: cellular, round_trip })
  ride
}

test "a phone with one local address moves in a round trip and a half" {
  var ride = leaving_the_store(90ms), positions = List<Text>()
  moved = ride.elapsed
  if each(none, 500ms, 100ms) is some(interval) {
    positions = ride.report_for(16s, interval)
  } else {
    ride.run(16s)
  }

  expect ride.validated_at == moved + 135ms and ride.status().active?.address == cellular

  ride.lingering.clear()
  ride.server.send(ride.ticket.session, "order 7")
  ride.run(45ms)
  expect ride.courier.read == ["order 7"] and ride.dispatcher.read == positions
}

test "after two moves with one local address, no replay drags the session back" {
  var ride = leaving_the_store(450ms)
  moved = ride.elapsed
  positions = ride.report_for(2s, 100ms)
  expect ride.validated_at == moved + 675ms

  ride.join(Link { local: unspecified, public: depot })
  ride.run(135ms)
  expect ride.validated_at == ride.elapsed
  validated = ride.elapsed
  (up, down) = (ride.courier.written, ride.dispatcher.written)
  ride.run(each(0s, 1s))
  for each in up {
    _ = ride.server.receive(each.address, each.bytes, at(ride.elapsed))
  }

  for each in down {
    _ = ride.phone.receive(unspecified, each.bytes, at(ride.elapsed))
  }

  expect ride.status().active?.address == depot and ride.status().candidate is none

  ride.run(1m)
  expect ride.status().active?.address == depot and ride.validated_at == validated
  expect ride.dispatcher.read == positions
}

type Change = new_local_address | same_local_address | unseen_by_phone
type Errand = report | order | wait(ms: u8)
type Errands = List<Errand> where it.size <= 12

// The new network loses all that's sent on it during the blackout. There's only one, since a second
// could hit a step that the old network had brought forward, and miss it in the run without.
data Move {
  old_delay_ms: u8,
  new_delay_ms: u8,
  before: Errands = [],
  after: Errands = [],
  blackout: Errands = [],
  later: Errands = [],
}

fn Ride.run_errands(edit self, errands: [Errand]) {
  for errand in errands {
    match errand {
      :report => @phone.send("position")
      :order => @server.send(@ticket.session, "order")
      :wait(ms) => @run(Int(ms) * 1ms)
    }
  }
}

// Returns how long the server takes to validate the new address.
fn Move.time(self, change: Change, is_old_in_range: Bool) -> Duration {
  var ride =
    validated_ride(Link { local: store, public: store, round_trip: Int(@old_delay_ms) * 2ms })
  ride.run_errands(@before)
  moved = ride.elapsed
  local = if change == :new_local_address { cellular } else { store }
  link = Link { local, public: cellular, round_trip: Int(@new_delay_ms) * 2ms }
  if change == :unseen_by_phone {
    ride.change_unseen(link)
    ride.phone.send("position")
  } else {
    ride.join(link)
  }

  if not is_old_in_range { ride.lingering.clear() }
  ride.run_errands(@after)
  ride.has_coverage = false
  ride.run_errands(@blackout)
  ride.has_coverage = true
  ride.run_errands(@later)
  ride.run(2m)
  expect ride.status().active?.address == cellular
  (ride.validated_at else never) - moved
}

test "a move is no slower for anything that the old network delivers" (move: Move) {
  change = each(Change.new_local_address, :same_local_address)
  expect move.time(change, is_old_in_range: true) <= move.time(change, is_old_in_range: false)
}

test "an order by the old network doesn't shift the pings on a new one that's down" {
  blackout: Errands = [:wait(113), :order, :wait(250), :wait(250), :wait(250), :wait(150)]
  move = Move { old_delay_ms: 0, new_delay_ms: 0, before: [:report], blackout }
  expect move.time(:same_local_address, is_old_in_range: true) == 1500ms
}

test "with nothing lost, any move takes a round trip and a half" (move: Move) {
  time = Move { ..move, blackout: [] }.time(each(Change.all), is_old_in_range: true)
  expect time == Int(move.new_delay_ms) * 3ms
}

test "after a change at a NAT, a receipt by the old address doesn't stop a lost echo's resend" {
  move = Move {
    old_delay_ms: each(5, 45, 60),
    new_delay_ms: 45,
    after: [:wait(89)],
    blackout: [:wait(2)],
  }

  expect 135ms < move.time(:unseen_by_phone, is_old_in_range: true) < 500ms
}
