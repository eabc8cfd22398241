// The server's end of many sessions. It takes all of its memory when it's made.
import addr { Endpoint }

import ./counter { counter_is_full }
import ./keys { Key, SessionKeys, child_key, server_name }
import ./label_table { LabelTable, Match, Slot }
import ./outcomes { Outgoing, Rejected, Route, SessionClosed, Status }
import ./reason { Reason, ReasonTooLarge }
import ./rotation { window_size, window_start }
import ./schedule { Schedule }
import ./session { Session }
import ./slot_queue { SlotQueue }
import ./stream { SendError, max_message_size }
import ./wire { Counter, max_datagram_size, max_reason_size }

part proofs/server

// The label table has 32 bits to place each session's labels by.
pub type Capacity = Int where 1 <= it <= 1 << 28

// Names a session on the server that opened it. It never names another, even after this one closes,
// or on a server with another secret. The fields are private so that an app can't make one up.
pub type SessionId { server: u64, slot: Slot, serial: u64 }

SessionId is Equal

// The key has to reach the phone by a channel that's already secure, such as its sign-in.
pub data Ticket { session: SessionId, key: Key }

pub data Arrival { session: SessionId, route: Route }

pub data ServerFull { capacity: Capacity }

ServerFull is Shown {
  fn text(self) -> Text {
    "the server already has its capacity of {@capacity} sessions"
  }
}

// The label table has a window of the session's labels, beginning with number first_label. A closed
// session keeps its record and its labels until an open needs the slot.
type Record { serial: u64, opened: MonotonicTime, first_label: Counter = 0, session: Session }

// It's unique because a copy would hand out the same keys again.
pub unique type Server {
  name: u64,
  key_secret: Key,
  token_secret: Key,
  next_serial: u64 = 0,
  records: List<Record?>,
  // An open takes the first of these: a slot that has never been used, or else the one whose
  // session has been closed for longest.
  vacant: SlotQueue,
  pub readonly size: Size = 0,  // How many sessions are open.
  labels: LabelTable,
  schedule: Schedule,
}
  claim 1 <= @records.size <= 1 << 28 and @schedule.slots() == @records.size
  claim @vacant.capacity() == @records.size and @size + @vacant.slots.size == @records.size
  claim @size == @records.count(record => is_open_in(record))
  claim lists_free_slots(@vacant.slots, @records)
  claim every each in @records {
    if each is some(record) { record.serial < @next_serial }
  }
  claim @labels.count == @records.count(record => record is not none) * window_size
  claim @labels.room() >= @records.size * window_size
  // The label table has each record's window of labels, and nothing else.
  claim every slot: Slot { has_window(@labels, slot, @records.get(slot) else none) }
  claim every each in @records {
    if each is some(record) {
      record.first_label == window_start(record.session.highest_label)
    }
  }
  // The schedule wakes each session by its deadline.
  claim every slot, each in @records {
    if each is some(record) and record.session.deadline() is some(time) {
      @schedule.is_due(slot, time)
    }
  }
  // An id that has been given out names a session with the same keys until it's forgotten, and
  // never names one after that. A closed session is never open again.
  claim every pub method {
    every id: SessionId {
      if (old self).is_spent(id) {
        @is_spent(id)
          and (@keys_of(id) is none or @keys_of(id) == (old self).keys_of(id))
          and (@opened(id) is none or @opened(id) == (old self).opened(id))
          and ((old self).is_open(id) or not @is_open(id))
      }
    }
  }
  claim every pub method { @name == old @name }
  // The server closes no session by itself.
  claim every pub method except [close, close_with_reason] {
    every id: SessionId { @is_open(id) or not (old self).is_open(id) }
  }
  // A closed session keeps the reason that it was closed with.
  claim every pub method {
    every id: SessionId {
      if (old self).session(id)?.close_reason() is some(reason) and @session(id) is some(session) {
        session.close_reason() == reason
      }
    }
  }
  // Only an open forgets one, and no other call changes the order that they're forgotten in.
  claim every pub method except [open] {
    every id: SessionId { (old self).session(id) is none or @session(id) is not none }
  }
  claim every pub method except [open, close, close_with_reason] {
    @vacant.slots == (old @vacant).slots
  }
  // Only a datagram can give a session an owner, an address, a token, credit, an estimate or a sign
  // of life.
  claim every pub method except [receive] {
    every id: SessionId {
      if @session(id) is some(session) {
        if (old self).session(id) is some(before) {
          session.paths.has_gained_nothing(before.paths) and session.has_heard_nothing(before)
        } else {
          session.owner is none and session.paths.all() == [none, none, none]
        }
      }
    }
  }
  // Only these four calls can affect a session's messages.
  claim every pub method except [send, finish, read, receive] {
    every id: SessionId {
      if @session(id) is some(session) {
        if (old self).session(id) is some(before) {
          session.mail() == before.mail()
        } else {
          session.mail().is_new()
        }
      }
    }
  }
  // A session's stage never goes back.
  claim every pub method {
    every id: SessionId {
      if @session(id) is some(session) and (old self).session(id) is some(before) {
        session.mail().is_no_earlier_than(before.mail())
      }
    }
  }
  claim every pub method except [receive, close, close_with_reason] {
    every address: Endpoint { @credit_of(address) <= (old self).credit_of(address) }
  }

// How many more bytes all the sessions may send to an address, unless one is open and has validated
// it.
spec fn Server.credit_of(self, address: Endpoint) -> Int {
  claim result >= 0

  @records.sum(record => credit_in(record, address))
}

spec fn credit_in(record: Record?, address: Endpoint) -> Int {
  if record is some(Record { session, .. }) { session.credit_of(address) } else { 0 }
}

// Whether open is past this id, as it is for every one that it has returned.
spec fn Server.is_spent(self, id: SessionId) -> Bool {
  id.server == @name and id.serial < @next_serial
}

// Returns the session that an id names, which may be closed, unless it has been forgotten.
spec fn Server.session(self, id: SessionId) -> Session? {
  // Another server's id never names one here.
  claim result is none or id.server == @name

  @record(id)?.session
}

spec fn Server.is_open(self, id: SessionId) -> Bool { @session(id)?.is_closed == false }

spec fn Server.keeps_others(self, before: Server, id: SessionId) -> Bool {
  every other: SessionId { other == id or @session(other) == before.session(other) }
}

// Returns the keys of the session that an id names.
spec fn Server.keys_of(self, id: SessionId) -> SessionKeys? { @record(id)?.session.keys() }

spec fn Server.opened(self, id: SessionId) -> MonotonicTime? { @record(id)?.opened }

// These are for the laws in proved.stet. As methods, they would be exported to apps.
pub spec fn session_in(server: Server, id: SessionId) -> Session? { server.session(id) }

pub spec fn was_opened(server: Server, id: SessionId) -> Bool { server.is_spent(id) }

pub spec fn total_credit(server: Server, address: Endpoint) -> Int { server.credit_of(address) }

// Every key, token and id comes from the secret, so it has to be random, and new for each Server.
pub fn Server.new(capacity: Capacity, secret: Key) -> Server {
  claim result.name == server_name(secret)
  claim every id: SessionId { result.session(id) is none }
  claim every address: Endpoint { result.credit_of(address) == 0 }

  Server {
    name: server_name(secret),
    key_secret: child_key(secret, 0),
    token_secret: child_key(secret, 1),
    records: List.filled(capacity, none),
    vacant: SlotQueue.full(capacity),
    labels: LabelTable(capacity * window_size),
    schedule: Schedule(capacity),
  }
}

// Opens a session. Messages can be queued at once, and go out when its phone has been validated.
// If there's no other place for it, the session that has been closed for longest is forgotten.
pub fn Server.open(edit self, now: MonotonicTime) -> Ticket fails ServerFull {
  claim never allocates
  claim never panics except [counter_is_full]
  claim terminates
  claim fails == (old @size == @records.size)

  // The id is new, and names the session that has the ticket's key.
  claim if succeeds {
    not (old self).is_spent(result.session) and @is_spent(result.session)
  }

  claim if succeeds { @keys_of(result.session) == SessionKeys(result.key) }
  claim if succeeds { @is_open(result.session) and @opened(result.session) == now }
  claim if succeeds {
    @session(result.session) is some(fresh) and fresh.owner is none and fresh.mail().is_new()
  }

  // It takes the first vacancy, and forgets the session there only if every slot has been used.
  claim if succeeds { (old @vacant).slots == [result.session.slot] + @vacant.slots }
  claim every id: SessionId {
    if (old self).session(id) is not none and @session(id) is none {
      succeeds
        and id.slot == result.session.slot
        and every record in old @records { record is not none }
    }
  }

  slot = @vacant.take_first() else fail ServerFull { capacity: @records.size }
  if @records[slot] is some(closed) { closed.remove_labels(edit @labels, slot) }
  @records[slot] = none
  serial = @next_serial
  @next_serial = serial.checked_add(1) else counter_is_full()
  key = child_key(@key_secret, serial)
  session = Session(key, child_key(@token_secret, serial))
  record = Record { serial, opened: now, session }
  record.insert_labels(edit @labels, slot)
  @records[slot] = record
  @size += 1
  Ticket { session: SessionId { server: @name, slot, serial }, key }
}

// Ends a session at once, and drops any messages that it still holds, so ask for the unconfirmed
// ones first. The next poll writes a notice for the phone, with an empty reason.
pub fn Server.close(edit self, id: SessionId) fails SessionClosed {
  claim never allocates
  claim never panics
  claim terminates
  claim fails == not (old self).is_open(id)
  claim if fails { identical(self, old self) } else { @has_closed(old self, id, []) }

  @close_with_reason(id, []) catch ReasonTooLarge(_) { never }
}

// Closes a session, and tells the phone's app why. This is apart from close so that an app that
// gives no reason has no more failures to handle.
pub fn Server.close_with_reason(edit self, id: SessionId, reason: [u8])
    fails SessionClosed | ReasonTooLarge {
  claim never allocates
  claim never panics
  claim terminates
  claim (fails SessionClosed) == not (old self).is_open(id)
  claim (fails ReasonTooLarge) == ((old self).is_open(id) and reason.size > 600)
  claim if fails { identical(self, old self) } else { @has_closed(old self, id, reason) }

  edit record = @open_record(id) else fail SessionClosed {}
  if reason.size > max_reason_size { fail ReasonTooLarge {} }
  record.session.close(Reason(reason))
  @size -= 1
  @vacant.add(id.slot)
  @schedule.wake(id.slot)
}

spec fn Server.has_closed(self, before: Server, id: SessionId, reason: [u8]) -> Bool {
  @session(id)?.close_reason() == reason
    and @keeps_others(before, id)
    and @vacant.slots == before.vacant.slots + [id.slot]
    // The validated address may be sent one notice that it hasn't paid for.
    and every address: Endpoint {
      is_validated = before.session(id)?.paths.active_address() == address
      @credit_of(address)
        <= before.credit_of(address) + if is_validated { 72 + reason.size } else { 0 }
    }
}

// Takes in a datagram from any address. Read the session's messages next, and then poll. One from
// the Client of a closed session that's still remembered fails with SessionClosed, and the next
// poll may answer it.
pub fn Server.receive(edit self, source: Endpoint, datagram: [u8], now: MonotonicTime) -> Arrival
    fails Rejected | SessionClosed {
  claim never allocates
  claim never panics
  claim terminates
  claim if fails Rejected(_) { identical(self, old self) }

  // If it's refused as closed, a closed session has taken it in, and no other has changed.
  claim if fails SessionClosed(_) {
    any id: SessionId {
      (old self).session(id) is some(before)
        and before.is_closed
        and before.authenticate(datagram) is not none
        and @session(id) == before.receiving(source, datagram, now).0
        and @keeps_others(old self, id)
    }
  }

  // The session that's named takes in the datagram, and no other changes.
  claim if succeeds {
    (old self).session(result.session) is some(before)
      and not before.is_closed
      and @session(result.session) is some(after)
      and before.receiving(source, datagram, now) == (after, result.route)
      and @keeps_others(old self, result.session)
  }

  claim every address: Endpoint {
    @credit_of(address)
      <= (old self).credit_of(address) + if address == source { 3 * datagram.size } else { 0 }
  }

  // An authentic datagram isn't rejected, if it has one of the labels that its session listens for.
  claim every id: SessionId {
    if (old self).session(id) is some(session) and session.expects(datagram) {
      never (fails Rejected)
    }
  }

  // The id names an open session, and the datagram was sealed with that session's keys.
  claim if succeeds {
    @keys_of(result.session) is some(session_keys)
      and wire.label_of(datagram) is some(sealed_label)
      and wire.open(session_keys, :phone(sealed_label), datagram) is not none
  }

  label = wire.label_of(datagram) else fail Rejected {}
  prove every each: Slot {
    if @records.get(each) is some(some(record)) and record.session.expects(datagram) {
      @labels.is_ahead(u32.wrap(label), each, 0)
    }
  } by {
    if @records.get(each) is some(some(record)) {
      finds_expected(@labels, each, record, datagram, label)
    }
  }

  var skipped: Size = 0
  loop {
    decreases 2 * @labels.room() - skipped
    invariant identical(self, old self) and skipped <= 2 * @labels.room()
    invariant every each: Slot {
      if @records.get(each) is some(some(record)) and record.session.expects(datagram) {
        @labels.is_ahead(u32.wrap(label), each, skipped)
      }
    }

    Match { slot, passed } = @labels.find(label, skipped) else fail Rejected {}
    skipped = passed
    edit record = @records[slot] else never
    route = record.session.receive(source, datagram, now) else continue
    session = SessionId { server: @name, slot, serial: record.serial }
    record.slide_window(edit @labels, slot)
    @schedule.wake(slot)
    if record.session.is_closed { fail SessionClosed {} }
    return Arrival { session, route }
  }
}

// Writes the next datagram that's due in any session, if there is one. Call it until it returns
// none, after any other call that changes the server, and at the deadline.
pub fn Server.poll(edit self, now: MonotonicTime, edit out: [u8; max_datagram_size]) -> Outgoing? {
  claim never allocates
  claim never panics except [counter_is_full]
  claim terminates

  // The datagram is one that some session may send there, and has been paid for if it has to be.
  claim if result is some(Outgoing { address, size }) {
    any id: SessionId {
      @session(id) is some(session)
        and session.may_send(address, out[..size])
        and ((old self).session(id)?.heard_from(address) is some(time) and now < time + 60s)
        and ((session.paths.active_address() == address and not session.is_closed)
          or @credit_of(address) + size <= (old self).credit_of(address))
    }
  }

  // It returns none only when no session has anything to do, and then the caller can wait.
  claim every id: SessionId {
    if result is none and @session(id)?.deadline() is some(time) { time > now }
  }

  claim if result is none and @deadline() is some(time) { time > now }

  loop {
    decreases (Int(@schedule.is_ringing(now)), @schedule.waiting().size)
    invariant @records.size == (old @records).size
    invariant every at, each in @records { was_only_polled(each, (old @records)[at]) }
    invariant every address: Endpoint { @credit_of(address) <= (old self).credit_of(address) }

    slot = @schedule.first_due(now) else return none
    if edit @records[slot] is some(record) {
      if record.session.poll(now, edit out) is some(outgoing) {
        // Without these two steps the proof needs the long search, which `stet add` doesn't run.
        prove every at, each in @records { was_only_polled(each, (old @records)[at]) }
        prove every address: Endpoint { @credit_of(address) <= (old self).credit_of(address) }
        spec id = SessionId { server: @name, slot, serial: record.serial }
        prove outgoing.size <= max_datagram_size
        prove @session(id) is some(session)
          and session.may_send(outgoing.address, out[..outgoing.size])
        prove (old self).session(id)?.heard_from(outgoing.address) is some(time)
          and now < time + 60s
        prove (record.session.paths.active_address() == outgoing.address
            and not record.session.is_closed)
          or @credit_of(outgoing.address) + outgoing.size <= (old self).credit_of(outgoing.address)
        return outgoing
      }

      if record.session.deadline() is some(time) { @schedule.wake_by(slot, time) }
    }

    @schedule.dismiss_first()
  }
}

// Returns when to call poll next, which may be in the past. That call may find nothing to send.
pub fn Server.deadline(self) -> MonotonicTime? {
  claim never panics
  claim terminates

  // It's no later than any session's.
  claim every id: SessionId {
    if @session(id)?.deadline() is some(time) { result is some(deadline) and deadline <= time }
  }

  @schedule.deadline()
}

// Queues a message for a session's phone.
pub fn Server.send(edit self, id: SessionId, message: [u8]) fails SendError | SessionClosed {
  claim never allocates
  claim never panics except [counter_is_full]
  claim terminates
  claim (fails SessionClosed) == not (old self).is_open(id)
  claim (fails SendError(:finishing))
    == ((old self).status(id)?.stage is some(:finishing | :finished))
  claim if fails { identical(self, old self) }
  claim if succeeds {
    @keeps_others(old self, id)
      and @session(id) is some(session)
      and (old self).session(id) is some(before)
      and session.mail() == before.mail().with_message(message)
  }

  edit record = @open_record(id) else fail SessionClosed {}
  record.session.send(message)
  @schedule.wake(id.slot)
}

// Says that neither end will send any more messages. Those already queued are still delivered, and
// the session stays until it's closed.
pub fn Server.finish(edit self, id: SessionId) fails SessionClosed {
  claim never allocates
  claim never panics
  claim terminates
  claim fails == not (old self).is_open(id)
  claim if fails or (old self).status(id)?.stage != :open { identical(self, old self) }
  claim @keeps_others(old self, id)
  claim if succeeds {
    @session(id)?.mail() == (old self).session(id)?.mail().finishing()
  }

  edit record = @open_record(id) else fail SessionClosed {}
  if record.session.finish() { @schedule.wake(id.slot) }
}

// Moves the phone's next message to the start of out, and returns its size.
pub fn Server.read(edit self, id: SessionId, edit out: [u8; max_message_size]) -> Size?
    fails SessionClosed {
  claim never allocates
  claim never panics except [counter_is_full]
  claim terminates
  claim fails == not (old self).is_open(id)
  claim if fails { identical(self, old self) }
  claim if succeeds {
    @keeps_others(old self, id)
      and @session(id) is some(session)
      and (old self).session(id) is some(before)
      and session.mail().has_read(before.mail(), result, out)
  }

  edit record = @open_record(id) else fail SessionClosed {}
  size = try record.session.read(edit out)
  @schedule.wake(id.slot)
  size
}

// Returns the messages that the phone's app isn't known to have read, oldest first. It may have
// read some of them.
pub fn Server.unconfirmed(self, id: SessionId) -> List<List<u8>> fails SessionClosed {
  claim never panics
  claim terminates
  claim fails == not @is_open(id)
  claim if succeeds {
    @session(id) is some(session) and result == session.mail().unconfirmed()
  }

  record = @open_record(id) else fail SessionClosed {}
  record.session.unconfirmed()
}

// Returns none if the session has been closed, or is another server's.
pub fn Server.status(self, id: SessionId) -> Status? {
  claim result == if @is_open(id) { @session(id)?.status() } else { none }

  (try @open_record(id)).session.status()
}

// Returns the open sessions that have been silent since before this time. One that has never been
// heard from is silent from when it was opened. The server closes none by itself. This looks at
// every record, so call it now and then.
pub fn Server.silent_since(self, time: MonotonicTime) -> List<SessionId> {
  claim every id: SessionId { result.has(id) == @is_silent(id, time) }

  var silent = List<SessionId>()
  for slot, each in @records {
    invariant every id: SessionId { silent.has(id) == (id.slot < slot and @is_silent(id, time)) }

    record = each else continue
    if record.session.is_closed { continue }
    if (record.session.status().last_heard else record.opened) >= time { continue }
    silent.push(SessionId { server: @name, slot: u32(slot), serial: record.serial })
  }

  silent
}

spec fn Server.is_silent(self, id: SessionId, since: MonotonicTime) -> Bool {
  @status(id) is some(status)
    and (status.last_heard else @opened(id)) is some(time)
    and time < since
}

// Returns none if the session has been forgotten, or is another server's.
fn Server.record(self, id: SessionId) -> edit Record? {
  edit record = try (try @records.get(id.slot))
  if id.server == @name and record.serial == id.serial { record } else { none }
}

fn Server.open_record(self, id: SessionId) -> edit Record? {
  edit record = try @record(id)
  if record.session.is_closed { none } else { record }
}

fn Record.insert_labels(self, edit labels: LabelTable, slot: Slot) {
  proved require has_window(labels, slot, none) and labels.count + window_size <= labels.room()
  claim has_window(labels, slot, self) and keeps_other_slots(labels, old labels, slot)
  claim labels.count == (old labels).count + window_size

  for number in @first_label..@first_label + window_size {
    invariant has_labels(labels, slot, @session.keys(), @first_label, number)
    invariant keeps_other_slots(labels, old labels, slot)

    labels.insert(@session.label(number), slot)
  }
}

fn Record.remove_labels(self, edit labels: LabelTable, slot: Slot) {
  proved require has_window(labels, slot, self)
  claim has_window(labels, slot, none) and keeps_other_slots(labels, old labels, slot)
  claim labels.count == (old labels).count - window_size

  for number in @first_label..@first_label + window_size {
    invariant has_labels(labels, slot, @session.keys(), number, @first_label + window_size)

    proof counts_first_label(@session.keys(), number, @first_label + window_size)
    prove labels.copies(half_of(@session.keys(), number), slot) > 0
    labels.remove(@session.label(number), slot)
  }
}

fn Record.slide_window(edit self, edit labels: LabelTable, slot: Slot) {
  proved require has_window(labels, slot, self)
    and @first_label <= window_start(@session.highest_label)
  claim has_window(labels, slot, self) and keeps_other_slots(labels, old labels, slot)
  claim labels.count == (old labels).count and @first_label == window_start(@session.highest_label)

  while @first_label < window_start(@session.highest_label) {
    invariant has_window(labels, slot, self) and keeps_other_slots(labels, old labels, slot)
    invariant labels.count == (old labels).count
      and @first_label <= window_start(@session.highest_label)

    proof counts_first_label(@session.keys(), @first_label, @first_label + window_size)
    prove labels.copies(half_of(@session.keys(), @first_label), slot) > 0
    labels.remove(@session.label(@first_label), slot)
    labels.insert(@session.label(@first_label + window_size), slot)
    @first_label += 1
  }
}
