// The server's record of one session. It has a fixed size, and owns no other memory.
import addr { Endpoint }

import ./channel { Channel, earliest }
import ./counter { counter_is_full }
import ./debts { Debts }
import ./keys { Key, SessionKeys }
import ./mail { Mail }
import ./migration { Paths }
import ./outcomes { Outgoing, Route, Status }
import ./path { have_own_estimates }
import ./reason { Reason }
import ./rotation { lookahead, window_size, window_start }
import ./stream { SendError, max_message_size }
import ./wire { Counter, Header, Packet, empty_packet_size, max_datagram_size }

// The phone has probably lost an address that's been silent this long. Someone else may have it.
const max_silence = 60s

// The newest packet that has come from the address that was validated last.
type Sighting {
  number: Int = -1,
  path_id: u16 = 0,
  time: MonotonicTime = MonotonicTime.distant_past(),
}

pub type Session {
  debts: Debts = Debts(),  // It's first, so that the busy fields take fewer cache lines.
  keys: SessionKeys,
  pub readonly owner: u64? = none,  // The nonce of the first Client that was accepted.
  pub readonly is_closed: Bool = false,
  pub readonly highest_label: Counter = 0,
  pub readonly paths: Paths,
  sighting: Sighting = Sighting {},
  channel: Channel,
  reason: Reason = Reason([]),
}
  // An open session sends by its paths, and a closed one by its debts.
  claim if @is_closed {
    @paths.active is none and @paths.candidate is none
  } else {
    @debts.is_empty()
  }
  claim -1 <= @sighting.number <= @paths.newest and @debts.fit(@paths, @sighting.number)
  claim (@owner is not none and @channel.last_heard() is not none)
    or (@paths.newest == -1
      and @paths.active is none
      and @paths.candidate is none
      and @debts.is_empty())
  claim every pub method except [send, finish, read, receive] { @mail() == (old self).mail() }
  claim every pub method { @mail().is_no_earlier_than((old self).mail()) }
  claim every pub method { @keys == old @keys }
  claim every pub method except [close] { @is_closed == old @is_closed and @reason == old @reason }
  claim every pub method except [receive] { @highest_label == old @highest_label }
  claim every pub method except [receive] { @paths.has_gained_nothing(old @paths) }
  claim every pub method except [receive, close] {
    every address: Endpoint { @credit_of(address) <= (old self).credit_of(address) }
  }
  claim every pub method except [receive] { @has_heard_nothing(old self) }
  claim every pub method except [receive] {
    @sighting == old @sighting and @paths.last_validated() == (old @paths).last_validated()
  }

// The phone shares the key, but not the secret.
pub fn Session.new(key: Key, secret: Key) -> Session {
  claim result.mail().is_new()
  claim every address: Endpoint { result.credit_of(address) == 0 }

  Session { keys: SessionKeys(key), paths: Paths(secret), channel: Channel() }
}

pub spec fn Session.mail(self) -> Mail { @channel.mail() }

pub spec fn Session.keys(self) -> SessionKeys { @keys }

pub spec fn Session.close_reason(self) -> [u8]? {
  if @is_closed { @reason.bytes() } else { none }
}

// How many more bytes may be sent to an address, unless the session is open and has validated it.
pub spec fn Session.credit_of(self, address: Endpoint) -> Int {
  claim result >= 0

  if @is_closed { @debts.credit_of(address) } else { @paths.credit_of(address) }
}

// Returns when an address that the session may send to was last heard from.
pub spec fn Session.heard_from(self, address: Endpoint) -> MonotonicTime? {
  validated = if @is_closed { @debts.to_validated?.path } else { @paths.active }
  other = if @is_closed { @debts.to_other?.path } else { @paths.candidate?.path }
  if address == validated?.address { return @sighting.time }
  if address == other?.address { @channel.last_heard() } else { none }
}

pub spec fn Session.has_heard_nothing(self, before: Session) -> Bool {
  @owner == before.owner and every address: Endpoint {
    @heard_from(address) is none or @heard_from(address) == before.heard_from(address)
  }
}

// Whether a datagram is authentic, and has one of the labels that the server listens for.
pub spec fn Session.expects(self, datagram: [u8]) -> Bool {
  first = window_start(@highest_label)
  @authenticate(datagram) is not none
    and any number in first..first + window_size { wire.label_of(datagram) == @keys.label(number) }
}

// The rules for what a datagram may hold and where it may go, judged by what the phone would find
// in it.
pub spec fn Session.may_send(self, address: Endpoint, datagram: [u8]) -> Bool {
  opaque
  packet = wire.open(@keys, :server, datagram) else return false
  if packet.header.nonce != @owner or not @mail().could_send(packet) { return false }

  // Only a closed session writes notices and requests for padding, and it writes nothing else. They
  // have no part of a message and no token, and their receipt is for all that has been read.
  if (packet.header.is_notice or packet.header.wants_padding) != @is_closed { return false }
  if @is_closed {
    return packet.header.token is none
      and packet.cells.is_empty()
      and packet.reason == (if packet.header.is_notice { @reason.bytes() } else { [] })
      and datagram.size == 72 + packet.reason.size
      and packet.header.receipt == @mail().inbox.receipt()
  }

  // A packet with no token goes only to the validated address.
  token = packet.header.token else return address == @paths.active_address()

  // A token goes only to the address that it challenges, and never with any part of a message.
  candidate = @paths.candidate else return false
  address == candidate.path.address
    and token == candidate.token
    and packet.cells.is_empty()
    and datagram.size == 72
}

pub fn Session.label(self, number: Size) -> u64 { @keys.label(number) }

// Returns none if the datagram isn't from this session's phone.
pub fn Session.authenticate(self, datagram: [u8]) -> Packet? {
  from datagram
  claim result is none or empty_packet_size <= datagram.size <= max_datagram_size

  packet = try wire.open_from_phone(@keys, datagram)

  // Another Client with this key would give the same cell numbers to different messages.
  if @owner is some(owner) and packet.header.nonce != owner { return none }

  // Only a broken phone skips further ahead, and following it could take any amount of work.
  if packet.header.label_number > @highest_label + lookahead { none } else { packet }
}

// Returns none if the datagram is rejected. A closed session says :closed of any other.
pub fn Session.receive(edit self, source: Endpoint, datagram: [u8], now: MonotonicTime) -> Route? {
  claim never panics
  claim terminates
  claim (result is none) == ((old self).authenticate(datagram) is none)
  claim if result is none { identical(self, old self) }

  claim if (old self).authenticate(datagram) is some(packet) {
    @mail().has_accepted((old self).mail(), packet)
  }

  // The session belongs to the first Client that it accepts, and it accepts no other.
  claim if result is not none {
    @owner is some(owner)
      and wire.open_from_phone(@keys, datagram)?.header.nonce == owner
      and (old @owner is none or old @owner == owner)
  }

  // A move sends whatever is unacknowledged again, on the new path.
  claim if result is some(:validated) { @channel.is_resending() }

  // Only the newest packet so far can affect the paths.
  claim if (old self).authenticate(datagram) is some(packet) {
    @paths.newest == max((old @paths).newest, packet.header.number)
      and (packet.header.number > (old @paths).newest or @paths.has_gained_nothing(old @paths))
  }

  // Only the sender earns credit, and only three times what it sent.
  claim every address: Endpoint {
    @credit_of(address)
      <= (old self).credit_of(address) + if address == source { 3 * datagram.size } else { 0 }
  }

  // It keeps the address that was validated last, and the highest number that has come from there.
  claim @paths.last_validated()
    == if result is some(:validated) { source } else { (old @paths).last_validated() }
  claim if (old self).authenticate(datagram) is some(packet) and source == @paths.last_validated() {
    @sighting.number == max((old @sighting).number, packet.header.number)
  } else {
    @sighting == old @sighting
  }

  // At the address that was validated last, the newest packet from there earns a closed session's
  // answer, whatever came from elsewhere. No other repeated or overtaken packet earns anything.
  claim if @is_closed and (old self).authenticate(datagram) is some(Packet { header, .. }) {
    if source == (old @paths).last_validated() and header.number > (old @sighting).number {
      @credit_of(source) >= 3 * datagram.size
    } else {
      header.number > (old @paths).newest or @credit_of(source) <= (old self).credit_of(source)
    }
  }

  // Only the sender counts as having been heard from.
  claim every address: Endpoint {
    if @heard_from(address) is some(time) {
      time == (old self).heard_from(address) or (address == source and time == now)
    }
  }

  // An address becomes active only by echoing the token that it was challenged with.
  claim if @paths.active_address() is some(address) and address != (old @paths).active_address() {
    address == source
      and old @paths.candidate is some(candidate)
      and candidate.path.address == source
      and (old self).authenticate(datagram)?.header.token == candidate.token
  }

  claim if (old self).authenticate(datagram) is some(packet) {
    have_own_estimates(@paths.all(), (old @paths).all(), source, packet.header, now)
  }

  packet = try @authenticate(datagram)
  header = packet.header
  @owner = header.nonce
  @highest_label = max(@highest_label, header.label_number)
  @lapse_if_silent(now)
  is_newest = header.number > @paths.newest
  route: Route = if @is_closed {
    @debts.hear(source, datagram.size, header.number, @sighting.number, edit @paths)
    :closed
  } else {
    @paths.hear(source, datagram.size, header, now)
  }

  prove have_own_estimates(@paths.all(), (old @paths).all(), source, header, now)
  @channel.accept(packet, now)
  if is_newest { @channel.hear(source, header, now) }
  if route is :validated { @channel.restart() }

  // A packet counts even if a copy from elsewhere beat it, or a racer could cut the phone off.
  if source == @paths.last_validated() and header.number > @sighting.number {
    @sighting = Sighting { number: header.number, path_id: header.path_id, time: now }
    @channel.end_backoff()
  }

  route
}

// Returns what receive would make of this session, and what it would return.
pub spec fn Session.receiving(
  self,
  source: Endpoint,
  datagram: [u8],
  now: MonotonicTime,
) -> (Session, Route?) {
  var session = self
  route = session.receive(source, datagram, now)
  (session, route)
}

// Writes the next datagram that's due, if there is one.
pub fn Session.poll(edit self, now: MonotonicTime, edit out: [u8; max_datagram_size]) -> Outgoing? {
  claim never panics except [counter_is_full]
  claim terminates

  // A caller that polls at each deadline misses nothing, and never spins.
  claim if result is not none { (old self).deadline() is some(time) and time <= now }
  claim if result is none and @deadline() is some(time) { time > now }

  claim if result is some(outgoing) { @may_send(outgoing.address, out[..outgoing.size]) }

  // Nothing goes to an address that has been silent for a minute.
  claim if result is some(outgoing) {
    (old self).heard_from(outgoing.address) is some(time) and now < time + 60s
  }

  // Any address but an open session's validated one has paid for what it's sent.
  claim if result is some(Outgoing { address, size })
      and (@is_closed or address != @paths.active_address()) {
    @credit_of(address) + size <= (old self).credit_of(address)
  }

  // A closed session's datagram uses up all of its address's credit, so there's no second one.
  claim if result is some(outgoing) and @is_closed { @credit_of(outgoing.address) == 0 }

  nonce = try @owner
  @lapse_if_silent(now)
  if @is_closed { return @pay_debt(nonce, now, edit out) }
  @challenge_candidate(nonce, now, edit out) else @write_to_active(nonce, now, edit out)
}

// Writes a notice, or if the address hasn't paid for one, a request for padding.
inline fn Session.pay_debt(
  edit self,
  nonce: u64,
  now: MonotonicTime,
  edit out: [u8; max_datagram_size],
) -> Outgoing? {
  proved require @owner == nonce and @is_closed
  claim if result is some(outgoing) { @may_send(outgoing.address, out[..outgoing.size]) }

  debt = try @debts.take_next()
  reason = @reason.bytes()
  is_notice = debt.covers(empty_packet_size + reason.size)
  header = Header {
    ..@channel.next_header(debt.path, now),
    nonce,
    is_notice,
    wants_padding: not is_notice,
  }

  size = wire.seal(@keys, :server, header, if is_notice { reason } else { [] }, edit out)
  Outgoing { address: debt.path.address, size }
}

inline fn Session.challenge_candidate(
  edit self,
  nonce: u64,
  now: MonotonicTime,
  edit out: [u8; max_datagram_size],
) -> Outgoing? {
  proved require @owner == nonce and not @is_closed
  claim if result is some(outgoing) { @may_send(outgoing.address, out[..outgoing.size]) }

  candidate = try @paths.issue_challenge(now)
  header = Header {
    ..@channel.next_header(candidate.path, now),
    nonce,
    label_number: @highest_label,
    wants_reply: true,
    token: candidate.token,
  }

  size = wire.seal(@keys, :server, header, [], edit out)
  Outgoing { address: candidate.path.address, size }
}

inline fn Session.write_to_active(
  edit self,
  nonce: u64,
  now: MonotonicTime,
  edit out: [u8; max_datagram_size],
) -> Outgoing? {
  proved require @owner == nonce and not @is_closed
  claim if result is some(outgoing) { @may_send(outgoing.address, out[..outgoing.size]) }

  path = try @paths.active

  // It answers the newest packet from this address. If the phone has been heard from another since,
  // this mustn't pass for an answer on that new path.
  draft = try @channel.next_packet(path, true, now, echoed_path_id: @sighting.path_id)
  header = Header {
    ..draft.header,
    nonce,
    label_number: @highest_label,
    is_moving: @paths.candidate is not none,
  }

  size = wire.seal(@keys, :server, header, @channel.cells(draft.run), edit out)
  Outgoing { address: path.address, size }
}

// Returns when poll will next have something to do, if nothing arrives before then.
pub fn Session.deadline(self) -> MonotonicTime? {
  claim never panics
  claim terminates

  if @is_closed {
    return if @debts.is_empty() { none } else { MonotonicTime.distant_past() }
  }

  challenge = @paths.challenge_time()
  path = @paths.active else return challenge
  silence = earliest(@lapse_time(), @sighting.time + max_silence)
  earliest(earliest(challenge, silence), @channel.deadline(path, true))
}

fn Session.lapse_time(self) -> MonotonicTime? { (try @channel.last_heard()) + max_silence }

fn Session.lapse_if_silent(edit self, now: MonotonicTime) {
  claim @paths.has_gained_nothing(old @paths) and @has_heard_nothing(old self)
  claim @paths.last_validated() == (old @paths).last_validated()
  claim every address: Endpoint { @credit_of(address) <= (old self).credit_of(address) }

  if @lapse_time() is some(time) and time <= now {
    @paths.lapse()
    @debts.lapse()
  }

  if @sighting.time + max_silence <= now {
    @paths.give_up_active()
    @debts.give_up_validated()
  }
}

// From now on it takes in datagrams as before, but validates no address. It answers with a notice,
// or if that's more than the address has paid for, with a request for padding.
pub fn Session.close(edit self, reason: Reason) {
  // Only the validated address gains, and only one notice.
  claim every address: Endpoint {
    is_validated = address == (old @paths).active_address()
    @credit_of(address)
      <= (old self).credit_of(address) + if is_validated { 72 + reason.bytes().size } else { 0 }
  }

  @is_closed = true
  @reason = reason
  if @paths.active is some(path) { @debts.grant(path, empty_packet_size + reason.bytes().size) }
  @paths.lapse()
}

pub fn Session.send(edit self, message: [u8]) fails SendError {
  claim if fails { identical(self, old self) }
  claim if succeeds { @mail() == (old self).mail().with_message(message) }
  claim (fails :finishing) == @mail().is_finishing

  @channel.send(message)
}

// Returns false if it was already finishing.
pub fn Session.finish(edit self) -> Bool {
  claim @mail() == (old self).mail().finishing()

  @channel.finish()
}

pub fn Session.read(edit self, edit out: [u8; max_message_size]) -> Size? {
  claim if result is none { identical(self, old self) }
  claim @mail().has_read((old self).mail(), result, out)

  @channel.read(edit out)
}

pub fn Session.unconfirmed(self) -> List<List<u8>> {
  claim result == @mail().unconfirmed()

  @channel.unconfirmed()
}

pub fn Session.status(self) -> Status {
  claim [result.active, result.candidate, result.previous] == @paths.all()
  claim result.stage == @mail().stage() and result.is_all_read == @mail().is_all_confirmed()

  Status {
    stage: @channel.stage(),
    active: @paths.active,
    candidate: @paths.candidate?.path,
    previous: @paths.previous,
    last_heard: @channel.last_heard(),
    is_all_read: @channel.is_all_read(),
  }
}
