// A closed session tells its phone by a notice, and no address gets more than it has paid for.
import addr { Endpoint }

import roam { Client, Rejected, SessionClosed, Stage }

import ../transport/helpers { at, cellular, sample_bytes, store, stranger }
import ./ride { Fault, Ride, validated_ride }
import ./rig { Datagram, Rig, addresses, copies_from, damaged_copies, sent_to, sizes }

test "a close's one notice reaches the phone in half a round trip" {
  var ride = validated_ride()
  if each(false, true) {
    ride.phone.finish()
    ride.run(1s)
  }

  before = ride.datagrams()
  ride.close()
  ride.run(45ms)
  expect ride.is_closed()
  ride.run(1h)
  expect ride.datagrams() == before + 1 and ride.server.deadline() is none
}

test "a notice counts even at the address that the phone has left" {
  var rig = Rig()
  var phone = rig.connect(store)
  rig.server.close(rig.ticket.session)
  phone.move_to(cellular)
  notices = rig.from_server()
  expect addresses(notices) == [store]
  expect phone.client.receive(store, notices[0].bytes, at(rig.elapsed)) == :closed
  expect phone.client.status().stage == :closed
}

test "if the notice is lost, the next keepalive is refused as closed and answered" {
  var ride = validated_ride()
  ride.fault = Fault { number: ride.datagrams(), copies: 0 }
  ride.close()
  ride.run(14s)
  expect not ride.is_closed()
  ride.run(2s)
  expect ride.is_closed() and ride.refused_as_closed == 1
}

test "a Client that comes after the close is told, and only the first" {
  var ride = Ride()
  ride.close()
  ride.phone.send("on shift")
  ride.run(90ms)
  expect ride.is_closed() and ride.unconfirmed_reports() == ["on shift"]

  ride.phone = Client(ride.ticket.key, [2; 8], store)
  ride.run(1m)
  expect ride.dispatcher.written.size == 1 and ride.refused_as_closed == 1
  expect ride.phone.receive(
    store,
    ride.dispatcher.written[0].bytes,
    at(ride.elapsed),
  ) fails Rejected {}
}

test "an address that has been silent for 60 s is sent no notice" {
  var rig = Rig()
  var phone = rig.connect(store, 0s)
  rig.server.close(rig.ticket.session)
  if each(false, true) {
    _ = rig.from_server()
    phone.move_to(cellular)
    _ = rig.to_server(rig.from_phone(edit phone))
  }

  rig.elapsed += each(59_999ms, 60s)
  expect rig.from_server().size == Int(rig.elapsed < 60s) and rig.server.deadline() is none
}

test "a phone rejects a damaged notice, and another session's" {
  var rig = Rig(), notices = List<Datagram>()
  var phone = rig.connect(store)
  own = replace(edit rig.ticket, rig.server.open(at(0s)))

  // It has the same nonce and address, so only its key differs.
  rig.apps_started = 0
  var other = rig.connect(store)
  for id in [own.session, rig.ticket.session] {
    rig.server.close(id)
    notices += rig.from_server()
  }

  before = phone.client.status()
  for bad in damaged_copies(notices[0].bytes) + [notices[1].bytes] {
    expect phone.client.receive(store, bad, at(rig.elapsed)) fails Rejected {}
  }

  expect phone.client.status() == before and before.stage == :open
  expect rig.to_phone(edit phone, notices) == [:closed]
}

test "a notice with any bit changed gives no reason" {
  var ride = validated_ride()
  ride.close_with("Shift over")
  ride.has_coverage = false
  ride.run(0s)
  notice = (try ride.dispatcher.written.last()).bytes
  for bad in damaged_copies(notice) {
    expect ride.phone.receive(store, bad, at(ride.elapsed)) fails Rejected {}
  }

  expect ride.phone.status().stage == :open and ride.phone.close_reason() is none
  expect ride.phone.receive(store, notice, at(ride.elapsed)) == :closed
  expect ride.is_closed_with("Shift over")
}

// The close's own notice has been lost, and the phone is about to ping from a new address.
fn moved_after_close(reason: [u8]) -> Ride {
  var ride = validated_ride()
  ride.has_coverage = false
  ride.close_with(reason)
  ride.run(1s)
  ride.has_coverage = true
  ride.move_to(cellular)
  ride.courier.written.clear()
  ride.dispatcher.written.clear()
  ride
}

test "a reason that a ping doesn't pay for takes one more round trip" {
  reason = sample_bytes(each(0..=600))
  var ride = moved_after_close(reason)
  ride.run(90ms)
  expect ride.is_closed() == (reason.size <= 168)
  expect ride.is_closed() or ride.phone.close_reason() is none
  ride.run(90ms)
  expect ride.is_closed_with(reason)

  ride.run(1h)
  traffic = (sizes(ride.courier.written), sizes(ride.dispatcher.written))
  if reason.size <= 168 {
    expect traffic == ([80], [72 + reason.size])
  } else {
    expect traffic == ([80, 224], [72, 72 + reason.size])
  }
}

test "a long reason arrives though any one datagram is lost or repeated" {
  var ride = moved_after_close(sample_bytes(600))
  reports: List<Text> = if each(false, true) { ["delivered 7"] } else { [] }
  for report in reports { ride.phone.send(report) }
  ride.fault = Fault { number: each(0..4), copies: each(0, 2) }
  ride.run(1s)
  expect ride.is_closed_with(sample_bytes(600)) and ride.unconfirmed_reports() == reports
}

test "a long reason arrives within 30 s of coverage, however long the phone was out" {
  var ride = validated_ride()
  ride.has_coverage = false
  if each(false, true) { ride.phone.send("delivered 7") }
  ride.close_with(sample_bytes(600))
  ride.run(each(0s, 14s, 16s, 61s, 1h))
  for _ in 0..each(0, 1, 9) {
    ride.move_to(cellular)
    ride.run(1s)
  }

  ride.has_coverage = true
  ride.run(30s)
  expect ride.is_closed_with(sample_bytes(600))
}

test "a Client that comes after the close gets a long reason" {
  var ride = Ride()
  ride.close_with(sample_bytes(600))
  ride.run(180ms)
  expect ride.is_closed_with(sample_bytes(600))
}

test "a long reason arrives though no two datagrams come from the same address" {
  var rig = Rig()
  var phone = rig.connect(store)
  rig.server.close_with_reason(rig.ticket.session, sample_bytes(600))
  _ = rig.from_server()
  rig.elapsed += 15s
  phone.public.port += 1
  _ = rig.to_server(rig.from_phone(edit phone))

  // The request counts even on a path that the phone has left.
  if each(false, true) { phone.client.move_to(cellular) }
  expect rig.to_phone(edit phone, rig.from_server()).size == 1
  phone.public.port += 1
  _ = rig.to_server(rig.from_phone(edit phone))
  expect rig.to_phone(edit phone, rig.from_server()) == [:closed]
  expect phone.client.close_reason() == sample_bytes(600)
}

test "a phone that finishes after a lost notice is finished by the request for padding" {
  var ride = validated_ride()
  ride.close_with(sample_bytes(600))
  ride.run_out_of_coverage(1s)
  ride.phone.finish()
  for stage in [Stage.finishing, :finished] {
    expect ride.phone.status().stage == stage
    ride.run(89ms)
    expect ride.phone.status().stage == stage
    ride.run(1ms)
  }

  expect ride.is_closed_with(sample_bytes(600))
}

test "pings that arrive before one poll pay for one answer together, and nothing is left over" {
  var rig = Rig(), pings = List<Datagram>()
  var phone = rig.connect(store)
  rig.server.close_with_reason(rig.ticket.session, sample_bytes(600))
  _ = rig.from_server()
  (held, earned) = each((3, 672), (2, 72))
  for _ in 0..=held {
    rig.elapsed += 15s
    pings += rig.from_phone(edit phone)
  }

  expect sizes(pings) == List.filled(held + 1, 80)
  _ = rig.to_server(pings[..held])
  expect sizes(rig.from_server()) == [earned]
  _ = rig.to_server(pings[held..])
  expect sizes(rig.from_server()) == [72]
}

test "a copy from elsewhere doesn't take the notice from the validated address" {
  var rig = Rig()
  var phone = rig.connect(store)
  phone.client.send("fix")
  source = each(store, stranger)
  copies = copies_from(source, rig.from_phone(edit phone))
  is_before_close = each(true, false)
  if is_before_close { _ = rig.to_server(copies) }
  rig.server.close(rig.ticket.session)
  _ = rig.to_server(copies)

  expected: List<Endpoint> = if is_before_close { [store] } else { [store, source] }
  expect addresses(rig.from_server()) == Set.of(expected).keys()
}

test "a thousand copies of a datagram earn a stranger one notice, and a bad one earns nothing" {
  var rig = Rig()
  var phone = rig.start_app(store), second = rig.start_app(store)
  rig.settle(edit phone)
  rig.send("order 7")
  rig.server.close(rig.ticket.session)
  expect addresses(rig.from_server()) == [store]

  rig.elapsed += 15s
  now = at(rig.elapsed)
  ping = rig.from_phone(edit phone)[0].bytes
  for bad in damaged_copies(ping) + [rig.from_phone(edit second)[0].bytes] {
    expect rig.server.receive(stranger, bad, now) fails Rejected {}
    expect rig.from_server().is_empty()
  }

  var notices = List<Datagram>()
  for _ in 0..1000 {
    expect rig.server.receive(stranger, ping, now) fails SessionClosed {}
    notices += rig.from_server()
  }

  expect addresses(notices) == [stranger] and notices[0].bytes.size <= 3 * ping.size
  expect not notices[0].bytes.contains("order")
}

test "copies earn a stranger no more than they paid for, and a phone pads only once for them" {
  var rig = Rig()
  var phone = rig.connect(store)
  rig.server.close_with_reason(rig.ticket.session, sample_bytes(600))
  _ = rig.from_server()
  rig.elapsed += 15s
  for (paid, earned) in [(80, 72), (224, 672)] {
    pings = rig.from_phone(edit phone)
    var answers = List<Datagram>()
    for _ in 0..1000 {
      _ = rig.to_server(copies_from(stranger, pings))
      answers += rig.from_server()
    }

    expect sizes(pings) == [paid] and sizes(answers) == [earned]
    if paid == 80 { _ = rig.to_phone(edit phone, answers) }
  }

  request = rig.written[rig.written.size - 2]
  expect rig.to_phone(edit phone, [request]) == [:late] and rig.from_phone(edit phone).is_empty()
}

fn bytes_at(address: Endpoint, datagrams: [Datagram]) -> Int {
  sizes(sent_to(address, datagrams)).sum()
}

test "a phone that missed its notice is closed within 30 s, though a stranger outruns each ping" {
  var ride = validated_ride()
  reason = each(copy "Account suspended".bytes, List.filled(600, u8(7)))
  ride.has_racer = true
  ride.has_coverage = false
  ride.server.close_with_reason(ride.ticket.session, reason)
  ride.run(each(0s, 2m))
  earlier = replace(edit ride.courier.written, [])
  ride.dispatcher.written.clear()
  ride.has_coverage = true
  ride.run(30s)
  expect ride.phone.close_reason() == reason[..]

  answers = ride.dispatcher.written
  for datagram in earlier + ride.courier.written {
    for source in [stranger, store] {
      expect ride.server.receive(source, datagram.bytes, at(ride.elapsed)) fails SessionClosed {}
      ride.run(1s)
    }
  }

  expect ride.dispatcher.written == answers
  for address in [stranger, store] {
    expect bytes_at(address, answers) <= 3 * bytes_at(store, ride.courier.written)
  }
}

table Source | address: Endpoint {
  validated  | store
  racer      | stranger
  elsewhere  | cellular
}

// A number picks one of the phone's datagrams, and a higher one is newer.
type Step = arrive(which: u8, source: Source) | poll | wait(seconds: u8)

data Debt { address: Endpoint, paid: Int, heard: Duration }

// What a closed session owes, as NOTES.md has it.
type Debts {
  newest: Int = -1,
  newest_from_store: Int = -1,
  to_store: Debt? = none,
  to_other: Debt? = none,
}

fn Debts.arrive(edit self, number: Int, address: Endpoint, size: Int, now: Duration) {
  @expire(now)
  if address == store {
    if number > @newest { @to_other = none }
    if number > @newest_from_store {
      @newest_from_store = number
      @to_store = Debt { address, paid: (@to_store?.paid else 0) + size, heard: now }
    }
  } else if number > @newest {
    earlier = if @to_other is some(debt) and debt.address == address { debt.paid } else { 0 }
    @to_other = Debt { address, paid: earlier + size, heard: now }
  }

  @newest = max(@newest, number)
}

fn Debts.expire(edit self, now: Duration) {
  if @to_store is some(debt) and now >= debt.heard + 60s { @to_store = none }
  if @to_other is some(debt) and now >= debt.heard + 60s { @to_other = none }
}

// Returns the address and size of each answer.
fn Debts.pay(edit self, notice_size: Int, now: Duration) -> Set<(Endpoint, Int)> {
  @expire(now)
  debts = [@to_store.take(), @to_other.take()].filter_map(it => it)
  Set.of(
    debts.map(debt => (debt.address, if notice_size <= 3 * debt.paid { notice_size } else { 72 }))
  )
}

// Returns the address and size of each datagram that's written.
fn Rig.take_step(
  edit self,
  step: Step,
  sent: [Datagram],
  edit debts: Debts,
) -> List<(Endpoint, Int)> {
  match step {
    :arrive(which, source) => {
      number = Int(which) % sent.size
      _ = @to_server([Datagram { ..sent[number], address: source.address }])
      debts.arrive(number, source.address, sent[number].bytes.size, @elapsed)
    }
    :poll => return @from_server().map(each => (each.address, each.bytes.size))
    :wait(seconds) => @elapsed += Int(seconds % 70) * 1s
  }

  []
}

test "a closed session answers just what it owes, in whatever order copies arrive" (
  before_close: List<Step>,
  after_close: List<Step>,
) {
  var rig = Rig(), debts = Debts {}, sent = List<Datagram>()
  var phone = rig.connect(store)
  for number in 0..8 {
    rig.elapsed += 15s
    if number == 5 { phone.client.send("fix") }
    sent += rig.from_phone(edit phone)
  }

  // With the clock put back, the address is still validated unless the steps let it lapse.
  rig.elapsed = 1s
  for step in before_close.first_items(3) { _ = rig.take_step(step, sent, edit debts) }
  reason = List.filled(each(17, 300, 600), u8(7))
  rig.server.close_with_reason(rig.ticket.session, reason)
  _ = (rig.from_server(), debts.pay(0, rig.elapsed))

  for step in after_close + [Step.poll] {
    written = rig.take_step(step, sent, edit debts)
    if step is :poll {
      owed = debts.pay(72 + reason.size, rig.elapsed)
      expect Set.of(written) == owed and written.size == owed.size
    }
  }
}
