// Whatever the apps and the network do, an ending loses no message and floods nobody. This knows
// only what the apps can see.
import roam { ReasonTooLarge, SendError, SessionClosed }

import ../transport/helpers { at, network, stranger }
import ./ride { Ride }
import ./rig { sent_to }

// A number picks one of the datagrams so far, counting back from the latest.
type Step =
  | report(size: u8)
  | order(size: u8)
  | phone_reads
  | server_reads
  | phone_finishes
  | server_finishes
  | close
  | close_with_reason(size: u8)
  | move(is_to_store: Bool)
  | set_coverage(Bool)
  | replay_to_server(which: u8, is_from_stranger: Bool)
  | replay_to_phone(which: u8, is_at_store: Bool)
  | wait_ms(u8)
  | wait_seconds(u8)

unique type Story {
  ride: Ride,
  reports: List<Text> = [],
  orders: List<Text> = [],
  has_finished: Bool = false,
  returned_orders: List<Text>? = none,  // What the server's app was given just before it closed.
  reason: List<u8> = [],
  stranger_sent: Int = 0,
  stages: (Int, Int) = (0, 0),
}

fn Story.take_step(edit self, step: Step) {
  edit ride = @ride
  id = ride.ticket.session
  is_open = @returned_orders is none
  match step {
    :report(size) => {
      report = "{@reports.size}".pad_end(Int(size) * 4, '.')
      stage = ride.phone.status().stage
      ride.phone.send(report) catch e {
        match stage {
          :open => expect e is SendError(:full)
          :finishing | :finished => expect e is SendError(:finishing)
          :closed => expect e is SessionClosed(_)
        }

        return
      }

      expect stage == :open
      @reports.push(report)
    }
    :order(size) => if is_open {
      order = "{@orders.size}".pad_end(Int(size) * 4, '.')
      stage = ride.status().stage
      ride.server.send(id, order) catch SendError(e) {
        expect e == if stage == :open { :full } else { :finishing }
        return
      }

      expect stage == :open
      @orders.push(order)
    }
    :phone_reads => _ = ride.phone_reads()
    :server_reads => _ = ride.server_reads()
    :phone_finishes => {
      ride.phone.finish()
      @has_finished = true
    }
    :server_finishes => if is_open {
      ride.server.finish(id)
      @has_finished = true
    }
    :close => if is_open {
      @returned_orders = ride.unconfirmed_orders()
      ride.server.close(id)
    }
    :close_with_reason(size) => {
      reason = List.filled_by(Int(size) * 3, i => u8.wrap(i + size))
      orders: List<Text> = if is_open { ride.unconfirmed_orders() } else { [] }
      ride.server.close_with_reason(id, reason) catch e {
        match e {
          ReasonTooLarge(_) => expect is_open and reason.size > 600
          SessionClosed(_) => expect not is_open
        }

        return
      }

      expect is_open and reason.size <= 600
      @returned_orders = orders
      @reason = reason
    }
    :move(is_to_store) => ride.move_to(network(is_to_store))
    :set_coverage(has_coverage) => ride.has_coverage = has_coverage
    :replay_to_server(which, is_from_stranger) => {
      datagram = ride.courier.written.last_items(Int(which) + 1).first() else return
      source = if is_from_stranger { stranger } else { datagram.address }
      if is_from_stranger { @stranger_sent += datagram.bytes.size }
      _ = ride.server.receive(source, datagram.bytes, at(ride.elapsed)) catch _ {}
    }
    :replay_to_phone(which, is_at_store) => {
      datagram = ride.dispatcher.written.last_items(Int(which) + 1).first() else return
      if datagram.address == stranger { return }  // Passing on its challenge would validate it.
      _ = ride.phone.receive(network(is_at_store), datagram.bytes, at(ride.elapsed)) catch _ {}
    }
    :wait_ms(ms) => ride.run(Int(ms) * 1ms)
    :wait_seconds(seconds) => ride.run(Int(seconds % 80) * 1s)
  }
}

fn expect_none_lost(sent: [Text], read: [Text], unconfirmed: [Text]) {
  expect read == sent.first_items(read.size) and unconfirmed == sent.last_items(unconfirmed.size)
  expect read.size + unconfirmed.size >= sent.size
}

fn Story.expect_truth(edit self) {
  ride = @ride
  expect_none_lost(@reports, ride.dispatcher.read, ride.unconfirmed_reports())
  expect_none_lost(@orders, ride.courier.read, @returned_orders else ride.unconfirmed_orders())

  server = ride.server.status(ride.ticket.session)?.stage else :closed
  phone = ride.phone.status().stage
  expect Int(server) >= @stages.0 and Int(phone) >= @stages.1
  for stage in [server, phone] {
    expect @has_finished or stage is :open | :closed
    expect stage != :finished or (ride.dispatcher.read == @reports and ride.courier.read == @orders)
  }

  expect phone != :closed
    or (server == :closed and ride.dispatcher.read + ride.unconfirmed_reports() == @reports)

  expect (server == :closed) == (@returned_orders is not none)
  expect ride.phone.close_reason() == if phone == :closed { @reason[..] } else { none }

  to_stranger = sent_to(stranger, ride.dispatcher.written)
  expect to_stranger.sum(datagram => datagram.bytes.size) <= 3 * @stranger_sent
  @stages = (Int(server), Int(phone))
}

test "a phone that missed its notice gets the reason within 30 s of coverage" (
  before: List<Step>,
  after: List<Step>,
) {
  var story = Story { ride: Ride() }
  story.ride.dispatcher.is_busy = true
  missed: List<Step> = [:set_coverage(false), :close_with_reason(each(57, 200)), :wait_ms(1)]
  for step in [Step.wait_seconds(1)] + before + missed + after {
    story.take_step(step)
    story.expect_truth()
  }

  story.ride.has_coverage = true
  story.ride.run(30s)
  story.expect_truth()
  expect story.ride.is_closed()
}

test "an ending loses no message, tells no lie, and completes" (steps: List<Step>) {
  var story = Story { ride: Ride() }
  story.ride.courier.is_busy = true
  story.ride.dispatcher.is_busy = true
  for step in each(List<Step>(), [:wait_seconds(1), :report(40), :order(40)]) + steps {
    story.take_step(step)
    story.expect_truth()
  }

  // The network clears, and both apps catch up.
  story.ride.has_coverage = true
  story.ride.courier.is_busy = false
  story.ride.dispatcher.is_busy = false
  story.take_step(each(Step.phone_finishes, :server_finishes))
  story.ride.run(30s)
  story.expect_truth()
  expect story.returned_orders is not none or story.ride.stages() == (:finished, :finished)

  story.take_step(:close)
  story.ride.run(45ms)
  story.expect_truth()
  expect story.ride.phone.status().stage == :closed
}
