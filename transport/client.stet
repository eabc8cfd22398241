// The phone's end of a session.
import addr { Endpoint }

import ./channel { Channel, earliest }
import ./counter { counter_is_full }
import ./keys { Key, SessionKeys }
import ./mail { Mail }
import ./migration { amplification_limit }
import ./outcomes { Outgoing, Rejected, Route, SessionClosed, Status }
import ./path { Path }
import ./pinger { Pinger }
import ./reason { Reason }
import ./rotation { Rotation }
import ./stream { SendError, max_message_size }
import ./wire { Header, Packet, empty_packet_size, label_size, max_datagram_size, max_reason_size }

// A ping of this size pays for the largest notice, even from an address that isn't validated.
const padded_ping_size = (empty_packet_size + max_reason_size - 1) / amplification_limit + 1
const padding = [u8(0); padded_ping_size - label_size - empty_packet_size]

// Random bytes that tell a Client from any other that has its key.
pub type Nonce = [u8; 8]

// It's unique because a copy would give the same cell numbers to different messages.
pub unique type Client {
  keys: SessionKeys,
  nonce: u64,
  path: Path,
  is_validated: Bool = false,  // The server has answered on this path.
  previous: Path? = none,
  newest: Int = -1,  // The highest packet number that has arrived on the path in use at the time.
  pinger: Pinger,
  rotation: Rotation = Rotation(),
  channel: Channel,
  is_padding: Bool = false,     // A notice is waiting, so it sends only padded pings.
  is_closed: Bool = false,      // A notice has arrived, and nothing changes after that.
  reason: Reason = Reason([]),  // What that notice said.
}
  claim every pub method { @keys == old @keys and @nonce == old @nonce }
  claim every pub method except [receive] { old @is_validated or not @is_validated }
  claim every pub method except [send, finish, read, receive] { @mail() == (old self).mail() }
  claim every pub method { Int(@status().stage) >= Int((old self).status().stage) }
  claim every pub method { @channel.next_number >= (old @channel).next_number }
  // An estimate stays with the visit that measured it, since two networks may give one address.
  claim every pub method except [receive] {
    every path in @paths() { path?.timing is none or (old self).paths().has(path) }
  }
  claim @is_validated or @path.timing is none
  // While it's pinging another ping is always due, now or at a timeout. Otherwise a keepalive is.
  claim if @pinger.pings() is :off {
    @channel.last_heard() is not none
  } else {
    @channel.timer.is_running()
  }
  // Only a datagram can close a phone, and then it's closed for good.
  claim every pub method except [receive] { @is_closed == old @is_closed }
  claim every pub method {
    if old @is_closed { identical(self, old self) }
  }

// These are for the laws in proved.stet. As methods, they would be exported to apps.
pub spec fn mail_of(client: Client) -> Mail { client.mail() }

pub spec fn keys_of(client: Client) -> SessionKeys { client.keys }

pub spec fn nonce_of(client: Client) -> u64 { client.nonce }

spec fn Client.mail(self) -> Mail { @channel.mail() }

spec fn Client.paths(self) -> [Path?; 3] {
  status = @status()
  [status.active, status.candidate, status.previous]
}

spec fn Client.has_same_path(self, before: Client) -> Bool {
  @path == before.path and @is_validated == before.is_validated and @newest == before.newest
}

// Starts a session with the key from Server.open, on the network where the phone has this address.
// The server only ever accepts one Client for a key, so open a new session after a restart. The
// nonce has to be random, and new for each Client, or a second one would pass for the first.
pub fn Client.new(key: Key, nonce: Nonce, local: Endpoint) -> Client {
  claim result.mail().is_new() and result.keys == SessionKeys(key) and not result.is_validated
  claim result.nonce == nonce.load_le64(0) and result.status().stage == :open

  var pinger = Pinger(), channel = Channel()
  pinger.start_over(edit channel)
  Client {
    keys: SessionKeys(key),
    nonce: nonce.load_le64(0),
    path: Path(local, 0),
    pinger,
    channel,
  }
}

// Says that the phone has joined another network. Messages wait until the server answers there. The
// new path has no estimate, since the same address may be on another network. A change that the
// phone can't see, as when a NAT gives it a new port, needs no call.
pub fn Client.move_to(edit self, local: Endpoint) {
  claim never allocates
  claim never panics
  claim terminates

  // The new path starts unvalidated, and doesn't echo the old one's token.
  claim @is_closed or (@path.address == local and not @is_validated and @pinger.token() is none)
  claim @is_closed or @path.id == (old @path).id +% 1
  claim @previous == ((old self).status().active else old @previous)

  if @is_closed { return }
  if @is_validated { @previous = @path }
  @path = Path(local, @path.id +% 1)
  @is_validated = false
  @rotation.note_move()
  @pinger.start_over(edit @channel)
}

// Takes in a datagram that arrived at one of the phone's addresses.
pub fn Client.receive(edit self, local: Endpoint, datagram: [u8], now: MonotonicTime) -> Route
    fails Rejected {
  claim never allocates
  claim never panics
  claim terminates
  claim fails
    == (old @is_closed or wire.open(old @keys, :server, datagram)?.header.nonce != old @nonce)
  claim if fails { identical(self, old self) }
  claim @path.address == old @path.address and @previous == old @previous
  claim if local != @path.address {
    @path == old @path
      and @is_validated == old @is_validated
      and @pinger.token() == (old @pinger).token()
  }

  claim if succeeds and wire.open(@keys, :server, datagram) is some(packet) {
    @mail().has_accepted((old self).mail(), packet)
  }

  // A notice closes the phone, by any path and however late it is, and nothing else does.
  claim if succeeds {
    @is_closed == wire.open(@keys, :server, datagram)?.header.is_notice
      and @is_closed == (result is :closed)
  }

  claim if succeeds and @is_closed {
    @close_reason() == wire.open(@keys, :server, datagram)?.reason
  }

  // The estimate changes only by timing an answer to a packet that was sent during this visit.
  claim if @path != old @path {
    wire.open(@keys, :server, datagram) is some(packet)
      and packet.header.echoed_path_id == (old @path).id
      and @path == (old @path).measured(local, packet.header, now)
  }

  // A move sends whatever is unacknowledged again, on the new path.
  claim if succeeds and result is :validated { @channel.is_resending() }

  // A repeated or overtaken packet isn't timed, and can't validate a path. It replaces the token
  // only if it's the newest challenge.
  claim if succeeds and wire.open(@keys, :server, datagram) is some(Packet { header, .. }) {
    if (old self).is_straggler(local, header) or @is_closed {
      @has_same_path(old self) and @pinger.token() == (old @pinger).token()
    } else if header.token is not none and header.number > (old @pinger).newest_challenge {
      @pinger.token() == header.token
        and @pinger.newest_challenge == header.number
        and if header.number > old @newest {
          @newest == header.number
        } else {
          @has_same_path(old self)
        }
    } else if header.number > old @newest {
      @newest == header.number
        and (@pinger.token() is none or @pinger.token() == (old @pinger).token())
    } else {
      @has_same_path(old self) and @pinger.token() == (old @pinger).token()
    }
  }

  // A path is validated only by an authentic answer to a packet that was sent on it.
  claim if @is_validated and not old @is_validated {
    wire.open(@keys, :server, datagram)?.header.echoed_path_id == @path.id
  }

  packet = wire.open(@keys, :server, datagram) else fail Rejected {}
  header = packet.header
  if header.nonce != @nonce or @is_closed { fail Rejected {} }

  // Each step below needs a fresher packet than the last. Cells, receipts, a close and the label
  // that the server has seen count by any path, however late they are.
  is_answer = @path.is_answered_by(local, header)
  @channel.accept(packet, now, @pinger.pings(), is_by_old_path: not is_answer)
  if header.is_notice {
    @is_closed = true
    @reason = Reason(packet.reason)
    return :closed
  }

  if header.wants_padding { @start_padding() }
  @rotation.confirm(header.label_number)

  // A challenge has to be for this path. It may have been overtaken, since after a change at a NAT,
  // what's sent to the old address may overtake every one.
  if @is_straggler(local, header) { return :straggler }
  @pinger.hear_challenge(header, is_answer, edit @channel)

  // The rest is only for the newest packet, since another may be a replay. It comes after the
  // challenge, which may just have slowed the pings, and so held back the reply.
  if header.number <= @newest { return :late }
  @hear_newest(header, is_answer, now)
}

// Only the first request brings a ping forward, so a replay of one earns nothing.
fn Client.start_padding(edit self) {
  if @is_padding { return }
  @is_padding = true
  @pinger.ping_promptly(edit @channel)
}

// Takes in the newest packet so far. Only an answer to one that was sent on this path shows that
// the path works.
inline fn Client.hear_newest(
  edit self,
  header: Header,
  is_answer: Bool,
  now: MonotonicTime,
) -> Route {
  @newest = header.number
  @channel.hear(@path.address, header, now, may_reply: @pinger.may_reply_to(header))

  // It was sent before the server knew of the move, and may have come by either network. So it's
  // worth a ping, but changing the timer could put off a later one.
  if not is_answer {
    @pinger.ping_promptly(edit @channel)
    return if @is_validated { :current } else { :unvalidated }
  }

  // Padded pings go on until the notice comes. The pinger counts timeouts, so it goes first.
  if header.token is none and not @is_padding { @pinger.hear_answer(header, edit @channel) }
  @channel.end_backoff()
  @path.measure(@path.address, header, now)
  if @is_validated { return :current }
  @is_validated = true
  @channel.restart(@pinger.pings())
  :validated
}

// Whether a packet is known to have come by a path that the phone has left. Two networks may give
// it the same local address, and then only the server can say so.
fn Client.is_straggler(self, local: Endpoint, header: Header) -> Bool {
  local != @path.address or (header.is_moving and header.echoed_path_id != @path.id)
}

// Writes the next datagram that's due, if there is one. Call it until it returns none, after any
// other call that changes the client, and at the deadline.
pub fn Client.poll(edit self, now: MonotonicTime, edit out: [u8; max_datagram_size]) -> Outgoing? {
  claim never allocates
  claim never panics except [counter_is_full]
  claim terminates

  claim if @is_closed { result is none }

  // Until the server has answered on a path, the phone sends no part of a message there.
  claim if result is some(outgoing) {
    outgoing.address == @path.address
      and wire.open_from_phone(@keys, out[..outgoing.size]) is some(packet)
      and packet.header.nonce == @nonce
      and packet.header.token == @pinger.token()
      and @mail().could_send(packet)
      and (@may_send_cells()
        or (packet.cells.is_empty() and outgoing.size == if @is_padding { 224 } else { 80 }))
  }

  // A packet that's sent later has a higher number, which is how the server knows a delayed one.
  claim if result is some(outgoing) {
    wire.open_from_phone(@keys, out[..outgoing.size]) is some(packet)
      and (old @channel).next_number <= packet.header.number < @channel.next_number
  }

  if @is_closed { return none }
  if @pinger.keepalive_time(@channel) is some(time) and time <= now {
    @pinger.ping_promptly(edit @channel)
  }

  draft = try @channel.next_packet(@path, @may_send_cells(), now, @pinger.pings())
  header = Header {
    ..draft.header,
    nonce: @nonce,
    token: @pinger.token(),
    label_number: @rotation.next(),
    is_padded: @is_padding,
  }

  label = @keys.label(header.label_number)
  body = if @is_padding { padding[..] } else { @channel.cells(draft.run) }
  size = wire.seal(@keys, :phone(label), header, body, edit out)
  Outgoing { address: @path.address, size }
}

// Returns when to call poll next, which may be in the past.
pub fn Client.deadline(self) -> MonotonicTime? {
  // Until it's closed, a phone never gives up.
  claim (result is none) == @is_closed

  if @is_closed { return none }
  earliest(
    @pinger.keepalive_time(@channel),
    @channel.deadline(@path, @may_send_cells(), @pinger.pings()),
  )
}

fn Client.may_send_cells(self) -> Bool { @is_validated and not @is_padding }

// Queues a message for the server.
pub fn Client.send(edit self, message: [u8]) fails SendError | SessionClosed {
  claim never allocates
  claim never panics except [counter_is_full]
  claim terminates
  claim (fails SessionClosed) == @is_closed
  claim (fails SendError(:finishing)) == (@status().stage is :finishing | :finished)
  claim if fails { identical(self, old self) }
  claim if succeeds { @mail() == (old self).mail().with_message(message) }

  if @is_closed { fail SessionClosed {} }
  @channel.send(message, @pinger.pings())
}

// Says that neither end will send any more messages. Those already queued are still delivered.
pub fn Client.finish(edit self) {
  claim never allocates
  claim never panics
  claim terminates
  claim if (old self).status().stage == :open {
    @mail() == (old self).mail().finishing()
  } else {
    identical(self, old self)
  }

  if not @is_closed { _ = @channel.finish(@pinger.pings()) }
}

// Moves the server's next message to the start of out, and returns its size.
pub fn Client.read(edit self, edit out: [u8; max_message_size]) -> Size? {
  claim never allocates
  claim never panics except [counter_is_full]
  claim terminates
  claim if @is_closed { result is none } else { @mail().has_read((old self).mail(), result, out) }

  if @is_closed { none } else { @channel.read(edit out) }
}

// Returns the messages that the server's app isn't known to have read, oldest first. It may have
// read some of them, but once the phone is closed they're exactly those that it never read.
pub fn Client.unconfirmed(self) -> List<List<u8>> {
  claim never panics
  claim terminates
  claim result == @mail().unconfirmed()

  @channel.unconfirmed()
}

// Returns the reason that the server's app gave, which may be empty, or none if the phone isn't
// closed.
pub fn Client.close_reason(self) -> [u8]? {
  claim never allocates
  claim never panics
  claim terminates
  claim (result is not none) == (@status().stage == :closed)

  if @is_closed { @reason.bytes() } else { none }
}

pub fn Client.status(self) -> Status {
  claim result.stage == if @is_closed { :closed } else { @mail().stage() }
  claim result.is_all_read == @mail().is_all_confirmed()

  Status {
    stage: if @is_closed { :closed } else { @channel.stage() },
    active: if @is_validated and not @is_closed { @path } else { none },
    candidate: if @is_validated or @is_closed { none } else { @path },
    previous: @previous,
    last_heard: @channel.last_heard(),
    is_all_read: @channel.is_all_read(),
  }
}
