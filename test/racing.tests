// A stranger who outruns a phone with copies can't keep its last validated address from an answer.
import addr { Endpoint }

import roam { SessionClosed }

import ../transport/helpers { at, cellular, store, stranger }
import ./ride { validated_ride }
import ./rig { Datagram, Rig, sent_to }

fn bytes_at(address: Endpoint, datagrams: [Datagram]) -> Int {
  sent_to(address, datagrams).sum(each => each.bytes.size)
}

test "a phone that missed its notice is closed within 30 s, though a stranger outruns each ping" {
  var ride = validated_ride()
  reason = each(copy "Account suspended".bytes, List.filled(600, u8(7)))
  ride.has_racer = true
  ride.has_coverage = false
  ride.server.close_with_reason(ride.ticket.session, reason)
  ride.run(each(0s, 2m))
  earlier = replace(edit ride.courier.written, [])
  ride.dispatcher.written.clear()
  ride.has_coverage = true
  ride.run(30s)
  expect ride.phone.close_reason() == reason[..]

  answers = ride.dispatcher.written
  for datagram in earlier + ride.courier.written {
    for source in [stranger, store] {
      expect ride.server.receive(source, datagram.bytes, at(ride.elapsed)) fails SessionClosed {}
      ride.run(1s)
    }
  }

  expect ride.dispatcher.written == answers
  for address in [stranger, store] {
    expect bytes_at(address, answers) <= 3 * bytes_at(store, ride.courier.written)
  }
}

test "a stranger who outruns every datagram after a move can't make the phone write much" {
  var ride = validated_ride()
  ride.link.public.port += 1
  ride.phone.send("position")
  ride.run(134ms)

  // The answer that would end the pings is lost.
  ride.run_out_of_coverage(1ms)
  ride.has_racer = true
  for limit in [100, 20, 20] {
    ride.courier.written.clear()
    ride.run(1m)
    expect ride.courier.written.size <= limit
  }

  ride.server.send(ride.ticket.session, "order 7")
  ride.run(45ms)
  expect ride.courier.read == ["order 7"]
}

table Source | address: Endpoint {
  validated  | store
  racer      | stranger
  elsewhere  | cellular
}

// A number picks one of the phone's datagrams, and a higher one is newer.
type Step = arrive(which: u8, source: Source) | poll | wait(seconds: u8)

data Debt { address: Endpoint, paid: Int, heard: Duration }

// What a closed session owes, as NOTES.md has it.
type Debts {
  newest: Int = -1,
  newest_from_store: Int = -1,
  to_store: Debt? = none,
  to_other: Debt? = none,
}

fn Debts.arrive(edit self, number: Int, address: Endpoint, size: Int, now: Duration) {
  @expire(now)
  if address == store {
    if number > @newest { @to_other = none }
    if number > @newest_from_store {
      @newest_from_store = number
      @to_store = Debt { address, paid: (@to_store?.paid else 0) + size, heard: now }
    }
  } else if number > @newest {
    earlier = if @to_other is some(debt) and debt.address == address { debt.paid } else { 0 }
    @to_other = Debt { address, paid: earlier + size, heard: now }
  }

  @newest = max(@newest, number)
}

fn Debts.expire(edit self, now: Duration) {
  if @to_store is some(debt) and now >= debt.heard + 60s { @to_store = none }
  if @to_other is some(debt) and now >= debt.heard + 60s { @to_other = none }
}

// Returns the address and size of each answer.
fn Debts.pay(edit self, notice_size: Int, now: Duration) -> Set<(Endpoint, Int)> {
  @expire(now)
  debts = [@to_store.take(), @to_other.take()].filter_map(it => it)
  Set.of(
    debts.map(debt => (debt.address, if notice_size <= 3 * debt.paid { notice_size } else { 72 }))
  )
}

// Returns the address and size of each datagram that's written.
fn Rig.take_step(
  edit self,
  step: Step,
  sent: [Datagram],
  edit debts: Debts,
) -> List<(Endpoint, Int)> {
  match step {
    :arrive(which, source) => {
      number = Int(which) % sent.size
      _ = @to_server([Datagram { ..sent[number], address: source.address }])
      debts.arrive(number, source.address, sent[number].bytes.size, @elapsed)
    }
    :poll => return @from_server().map(each => (each.address, each.bytes.size))
    :wait(seconds) => @elapsed += Int(seconds % 70) * 1s
  }

  []
}

test "a closed session answers just what it owes, in whatever order copies arrive" (
  before_close: List<Step>,
  after_close: List<Step>,
) {
  var rig = Rig(), debts = Debts {}, sent = List<Datagram>()
  var phone = rig.connect(store)
  for number in 0..8 {
    rig.elapsed += 15s
    if number == 5 { phone.client.send("fix") }
    sent += rig.from_phone(edit phone)
  }

  // With the clock put back, the address is still validated unless the steps let it lapse.
  rig.elapsed = 1s
  for step in before_close.first_items(3) { _ = rig.take_step(step, sent, edit debts) }
  reason = List.filled(each(17, 300, 600), u8(7))
  rig.server.close_with_reason(rig.ticket.session, reason)
  _ = (rig.from_server(), debts.pay(0, rig.elapsed))

  for step in after_close + [Step.poll] {
    written = rig.take_step(step, sent, edit debts)
    if step is :poll {
      owed = debts.pay(72 + reason.size, rig.elapsed)
      expect Set.of(written) == owed and written.size == owed.size
    }
  }
}
