// Runs a fleet of couriers against one server, in simulated time, over a hostile network.
import addr { Endpoint }
import random

import roam { max_datagram_size, max_message_size }

import ./audit { Ledgers, Violation, reason_for }
import ./courier { Courier, Network, Visit, local_address, network_of }

// Everything has to be delivered, and every phone closed, within this time of the shift's end, with
// the network no better.
const grace = 10m

pub data Report {
  messages: Int = 0,
  datagrams: Int = 0,
  address_changes: Int = 0,
  validations: Int = 0,
  stragglers: Int = 0,
  spoofed: Int = 0,
  rejected: Int = 0,
  closed: Int = 0,
}

type Origin = phone | spoofer | noise

type Action =
  | ride
  | wake_phone
  | reach_server(bytes: List<u8>, visit: Visit, origin: Origin)
  | reach_phone(bytes: List<u8>, address: Endpoint)

type Event { time: MonotonicTime, courier: Int, action: Action }

unique type City {
  rng: random.Rng,
  now: MonotonicTime,
  shift_end: MonotonicTime,
  server: roam.Server,
  couriers: List<Courier> = [],
  events: Heap<Event> = Heap(),
  ledgers: Ledgers = Ledgers(),
  unread: Int = 0,
  report: Report = Report {},
}

// Fails with the first Violation of a rule.
pub fn run_shift(couriers: roam.Capacity, shift: Duration, seed: Int) -> Report {
  start = MonotonicTime.distant_past() + 1h
  var secret = [u8(0); 16]
  secret.store_le64(0, u64.wrap(seed))
  server = roam.Server(couriers, secret)
  var city = City { rng: random.new(seed), now: start, shift_end: start + shift, server }
  for index in 0..couriers {
    city.couriers.push(Courier(index, city.server.open(start), u64(index).le_bytes()))
    city.plan(city.up_to(2s), index, :ride)
  }

  while city.now < city.shift_end or city.unread > 0 or city.report.closed < couriers {
    if city.now > city.shift_end + grace {
      if city.unread > 0 { fail Violation.undelivered(city.unread) }
      fail Violation.never_closed(couriers - city.report.closed)
    }

    city.step()
  }

  city.report
}

// Each end is polled only when the package's docs say to, so a missed deadline stalls the run.
fn City.step(edit self) {
  next = @events.peek()?.time else panic("every phone has an alarm until it's closed")
  if @server.deadline() is some(deadline) and deadline <= next {
    @now = max(@now, deadline)
    return @poll_server()
  }

  Event { time, courier, action } = take (@events.pop(is_earlier) else never)
  @now = time
  match take action {
    :ride => @ride(courier)
    :wake_phone => if @couriers[courier].alarm == time {
      @couriers[courier].alarm = none
      @poll_phone(courier)
    }
    :reach_server(bytes, visit, origin) => @reach_server(courier, bytes, visit, origin)
    :reach_phone(bytes, address) => @reach_phone(courier, bytes, address)
  }
}

// A second or two of a courier's shift.
fn City.ride(edit self, index: Int) {
  if @now >= @shift_end { return @end_shift(index) }
  edit courier = @couriers[index]
  visit_before = courier.visit.number
  match @rng.below(100) {
    0..=11 => courier.change_network(keeps_old_link: @rng.chance(0.5))
    12..=15 => courier.change_nat_port(u16(@rng.between(2, 65_535)))
    16 => courier.dark_until = @now + @rng.below(90) * 1s
    else => {}
  }

  @report.address_changes += courier.visit.number - visit_before
  if @rng.chance(0.3) { @unread += Int(send_order(edit @server, edit courier)) }
  @unread += Int(send_position(edit courier))
  @poll_phone(index)
  @plan(@up_to(3s), index, :ride)
}

// Either app finishes the session. The dispatcher closes it once it's finished.
fn City.end_shift(edit self, index: Int) {
  if @rng.chance(0.5) { return @server.finish(@couriers[index].session) }
  @couriers[index].phone.finish()
  @poll_phone(index)
}

fn send_position(edit courier: Courier) -> Bool {
  courier.phone.send(courier.up.message(courier.up.sent)) catch roam.SendError.full { return false }
  courier.up.sent += 1
  true
}

fn send_order(edit server: roam.Server, edit courier: Courier) -> Bool {
  server.send(courier.session, courier.down.message(courier.down.sent)) catch roam.SendError.full {
    return false
  }

  courier.down.sent += 1
  true
}

fn City.poll_phone(edit self, index: Int) {
  var out = [u8(0); max_datagram_size]
  while @couriers[index].phone.poll(@now, edit out) is some(outgoing) {
    visit = @couriers[index].visit
    bytes = copy out[..outgoing.size]
    if @rng.chance(0.02) {
      // The attacker's copy wins the race with the real one.
      @plan(1ms, index, :reach_server(bytes, visit, :spoofer))
    } else if @rng.chance(0.01) {
      var damaged = copy bytes
      damaged[@rng.below(bytes.size)] ^= u8(1) << @rng.below(8)
      @plan(1ms, index, :reach_server(damaged, visit, :noise))
    }

    @transmit(index, visit.network, :reach_server(bytes, visit, :phone))
  }

  edit courier = @couriers[index]
  deadline = courier.phone.deadline() else return
  if courier.alarm is some(alarm) and alarm <= deadline { return }
  courier.alarm = deadline
  @plan(deadline - @now, index, :wake_phone)
}

fn City.poll_server(edit self) {
  var out = [u8(0); max_datagram_size]
  while @server.poll(@now, edit out) is some(roam.Outgoing { address, size }) {
    index = @ledgers.note_sent(address, out[..size])
    @transmit(index, network_of(address), :reach_phone(copy out[..size], address))
  }
}

// The network loses some datagrams, repeats some, and holds some up for seconds.
fn City.transmit(edit self, index: Int, network: Network, action: Action) {
  @report.datagrams += 1
  if @now < @couriers[index].dark_until or @rng.chance(0.05) { return }
  for _ in 0..if @rng.chance(0.02) { 2 } else { 1 } {
    delay = network.min_delay + @up_to(if @rng.chance(0.04) { 6s } else { network.jitter })
    @plan(delay, index, action)
  }
}

fn City.reach_server(edit self, index: Int, bytes: [u8], visit: Visit, origin: Origin) {
  edit courier = @couriers[index]
  source = if origin == :spoofer { courier.victim_address() } else { courier.public_address(visit) }
  @report.spoofed += Int(origin == :spoofer)
  @ledgers.note_received(source, index, bytes.size, origin == :phone and visit.has_heard)

  before = @server.status(courier.session)?.active?.address
  arrival = @server.receive(source, bytes, @now) catch e {
    @report.rejected += Int(e is roam.Rejected(_))
    if origin == :noise and e is not roam.Rejected(_) { fail Violation.accepted_damage(index) }
    return
  }

  if origin == :noise { fail Violation.accepted_damage(index) }
  @report.stragglers += Int(arrival.route == :straggler)
  @report.validations += Int(arrival.route == :validated)
  if @server.status(courier.session)?.active is some(path) {
    is_stale = visit.number < courier.latest_visit_heard or path.address != source
    if path.address != before and is_stale { fail Violation.dragged_back(index) }
    check_timing(index, path, network_of(path.address))
  }

  courier.latest_visit_heard = max(courier.latest_visit_heard, visit.number)
  var out = [u8(0); max_message_size]
  while @server.read(arrival.session, edit out) is some(size) {
    courier.up.note_read(index, out[..size])
    @unread -= 1
    @report.messages += 1
  }

  if @server.status(courier.session)?.stage == :finished {
    if not courier.is_all_read() { fail Violation.ended_early(index) }
    @server.close_with_reason(courier.session, reason_for(index))
    @ledgers.note_closed(index)
  }
}

fn City.reach_phone(edit self, index: Int, bytes: [u8], address: Endpoint) {
  edit courier = @couriers[index]
  if address == courier.public_address(courier.visit) {
    courier.visit.has_heard = true
  } else if not (courier.lingering is some(visit) and address == courier.public_address(visit)) {
    return
  }

  if courier.phone.status().stage == :closed { return }
  if courier.phone.receive(local_address(index, network_of(address)), bytes, @now) == :closed {
    is_early = @server.status(courier.session) is not none or not courier.phone.status().is_all_read
    if is_early { fail Violation.ended_early(index) }
    if courier.phone.close_reason() != reason_for(index) { fail Violation.wrong_reason(index) }
    @report.closed += 1
  }

  if courier.phone.status().active is some(path) {
    check_timing(index, path, courier.visit.network)
  }

  var out = [u8(0); max_message_size]
  while courier.phone.read(edit out) is some(size) {
    courier.down.note_read(index, out[..size])
    @unread -= 1
    @report.messages += 1
  }

  @poll_phone(index)
}

// An estimate that's below what its network can do has a sample from a faster one.
fn check_timing(index: Int, path: roam.Path, network: Network) {
  if path.timing is some(timing) and timing.round_trip < network.min_delay * 2 {
    fail Violation.mixed_timing(index)
  }
}

fn City.plan(edit self, delay: Duration, courier: Int, take action: Action) {
  @events.push(Event { time: @now + delay, courier, action }, is_earlier)
}

fn City.up_to(edit self, limit: Duration) -> Duration { @rng.below(limit.micros()) * 1us }

fn is_earlier(a: Event, b: Event) -> Bool { a.time < b.time }
