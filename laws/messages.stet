// The rule about messages, for a real Client and a real Server that has other sessions too.
part of proved

// Anything that either app or the network can do. The network may hand either end any bytes, from
// any address and at any time, so it can lose, repeat, delay and redirect what they write.
pub type Step = at_server(Call) | at_phone(PhoneCall)

pub type PhoneCall =
  | move_to(Endpoint)
  | receive(local: Endpoint, datagram: List<u8>, now: MonotonicTime)
  | poll(now: MonotonicTime)
  | send(message: List<u8>)
  | read_message
  | finish

// In each direction, the messages that have been read are the first ones that were sent: whole,
// once and in order. Neither app is told that all is read, or that the session is finished, unless
// it is, and each message that hasn't been read is among its sender's unconfirmed ones. Any number
// of other Clients may have the key. If one of them gets the session, this one is never validated
// and reads nothing.
//
// The phone says closed only when the server has closed the session, and then its unconfirmed
// messages are exactly those that the server's app never read. Then, and only then, it has a
// reason, which is that of the first close to name this session with one that isn't too large.
//
// That's so until a datagram with this Client's nonce passes the check of the session's key
// although the other end never wrote it, which takes a stolen key, a reused nonce or a guessed tag.
pub fn delivers_in_order(
  edit server: Server,
  opened: MonotonicTime,
  nonce: Nonce,
  local: Endpoint,
  steps: [Step],
) -> ProofOnly<Bool> {
  claim result

  Ticket { session: id, key } = server.open(opened) catch _ { return proof_only(true) }
  var phone = Client(key, nonce, local)
  spec keys = keys_of(phone)
  spec own = nonce_of(phone)
  spec var owner: u64? = none
  spec var near = End { mail: mail_of(phone) }
  spec var reports: List<List<u8>> = []

  // These are the server's side of this Client's session, so they stay empty if another gets it.
  spec var far = End { mail: mail_in(server, id) else mail_of(phone) }
  spec var orders: List<List<u8>> = []
  spec var is_forged = false
  spec var reason: [u8]? = none
  proof new_ends_are_in_step(near.mail, far.mail)
  for step in steps {
    invariant keys_of(phone) == keys and nonce_of(phone) == own and was_opened(server, id)
    invariant near.mail == mail_of(phone) and (reason is not none) == is_closed(server, id)
    invariant if session_in(server, id) is some(session) {
      session.keys() == keys
        and session.owner == owner
        and session.close_reason() == reason
        and (is_anothers(owner, own) or session.mail() == far.mail)
    }

    invariant reports == near.mail.sent and orders == far.mail.sent
    invariant is_forged or are_in_step(near, far)
    invariant owner == own or far.packets.is_empty()
    invariant is_forged or owner == own or phone.status().active is none

    // Every notice so far has the close's reason, so it doesn't matter which one the phone gets.
    invariant has_true_notices(far, reason)
    invariant if phone.status().stage == :closed and not is_forged {
      phone.close_reason() == reason and near.mail.confirmed.read == far.mail.inbox.receipt().read
    }

    spec reason_before = reason
    spec was_told = phone.status().stage == :closed
    match step {
      :at_phone(call) => {
        outcome = make_phone_call(edit phone, call)
        spec turn = phone_turn(keys, own, call, outcome)
        spec is_forged = is_forged or not far.has_written(turn.received)
        proof if not is_forged { step_keeps_step(near, far, turn, mail_of(phone)) }
        proof if not is_forged
            and not was_told
            and phone.status().stage == :closed
            and turn.received is some(notice) {
          notice_confirms_all_read(near, far, reason, notice, mail_of(phone))
        }

        proof notes_what_is_queued(mail_of(phone), near.mail, turn)
        spec reports = reports + queued_in(turn)
        spec near = near.after(turn, mail_of(phone))
      }
      :at_server(call) => {
        outcome = make_call(edit server, call)
        spec session = session_in(server, id)
        spec owner = session?.owner else owner
        spec reason = reason else call.reason_for(id)
        spec is_own = session is not none and not is_anothers(owner, own)
        spec turn = if is_own { server_turn(server, id, call, outcome) } else { Turn {} }
        spec mail = if is_own { session?.mail() else far.mail } else { far.mail }
        prove is_next(mail, far.mail, turn)

        // Only a packet with this Client's nonce can be a forgery of one of its own.
        prove if turn.received is some(packet) { packet.header.nonce == own }
        spec is_forged = is_forged or not near.has_written(turn.received)

        // The rest is the same argument as for the phone, with the ends swapped.
        proof order_is_ignored(near, far)
        proof if not is_forged { step_keeps_step(far, near, turn, mail) }  // They stay in step.
        proof step_keeps_notices(far, reason_before, turn, mail, reason)
        proof notes_what_is_queued(mail, far.mail, turn)  // Only a send adds an order.
        spec orders = orders + queued_in(turn)
        spec far = far.after(turn, mail)
      }
    }
  }

  at_phone = ask_phone(phone)
  at_server = ask_server(server, id)
  proof if not is_forged { keeps_promises(near, far, at_phone, at_server, owner, own) }
  proof_only(
    reports == near.mail.sent
      and orders == far.mail.sent
      and (is_forged or are_promises_kept(near, far, at_phone, at_server, owner, own))
      and (phone.close_reason() is not none) == (phone.status().stage == :closed)
      and (is_forged or phone.close_reason() is none or phone.close_reason() == reason)
  )
}

spec fn are_promises_kept(
  near: End,
  far: End,
  at_phone: Answers,
  at_server: Answers?,
  owner: u64?,
  own: u64,
) -> Bool {
  opaque
  far.read.is_prefix_of(near.mail.sent)
    and near.read.is_prefix_of(far.mail.sent)
    and are_in_step(near, far)
    and are_true(at_phone, near, far)
    and (if at_server is some(answers) and not is_anothers(owner, own) {
      are_true(answers, far, near)
    })
    and (at_phone.status.stage != :closed or at_server is none)
    and (owner == own
      or (near.read.is_empty()
        and at_phone.status.active is none
        and (near.mail.sent.is_empty() or not at_phone.status.is_all_read)))
}

// What an end tells its app.
data Answers { status: Status, unconfirmed: List<List<u8>> }

// Whether they're true of what each app has really sent and read.
spec fn are_true(answers: Answers, end: End, other: End) -> Bool {
  opaque
  Answers { status, unconfirmed } = answers
  sent = end.mail.sent
  (not status.is_all_read or other.read == sent)
    and (status.stage != :finished or (other.read == sent and end.read == other.mail.sent))
    and (status.stage != :closed or other.read + unconfirmed == sent)
    // They're the last messages that were sent, and include all that haven't been read.
    and sent.size - other.read.size <= unconfirmed.size <= sent.size
    and unconfirmed == sent[sent.size - unconfirmed.size..]
}

fn ask_phone(phone: Client) -> Answers {
  claim result.status == phone.status() and come_from(result, mail_of(phone))

  Answers { status: phone.status(), unconfirmed: phone.unconfirmed() }
}

fn ask_server(server: Server, id: SessionId) -> Answers? {
  claim (result is none) == is_closed(server, id)
  claim if result is some(answers) {
    mail_in(server, id) is some(mail)
      and come_from(answers, mail)
      and answers.status.stage != :closed
  }

  unconfirmed = server.unconfirmed(id) catch _ { return none }
  Answers { status: try server.status(id), unconfirmed }
}

// Nothing is lost. Whenever one direction is in step, as delivers_in_order shows that both always
// are, one resend that gets through lets the app read every message that it hasn't yet.
pub fn delivers_the_rest(
  edit outbox: Outbox,
  edit inbox: Inbox,
  read_before: ProofOnly<List<List<u8>>>,
) -> ProofOnly<Bool> {
  proved require is_reading(inbox, outbox.sent, read_before) and is_true_of(outbox.receipt(), inbox)
  claim result
  claim terminates

  spec sent = outbox.sent
  outbox.resend_missing()
  loop {
    decreases outbox.backlog()
    invariant outbox.sent == sent and is_reading(inbox, sent, read_before)
    invariant every cell in 0..stream_of(sent).size / 64 {
      inbox.has(cell) or outbox.is_unsent(cell)
    }

    run = outbox.take_run()
    if run.count == 0 { break }
    _ = inbox.store(run.first, outbox.cells(run))
  }

  var out = [u8(0); max_message_size]
  spec var read: List<List<u8>> = read_before
  loop {
    decreases sent.size - read.size

    // The inbox is just past what has been read so far.
    invariant is_reading(inbox, sent, read)

    // Every cell has arrived, so each message is ready in its turn.
    invariant every cell in 0..stream_of(sent).size / 64 { inbox.has(cell) }

    spec before = inbox
    proof if read.size < sent.size { whole_message_is_ready(inbox, sent, read) }
    size = inbox.pop(edit out) else break
    proof pops_the_next_message(before, inbox, sent, read, out[..size])
    spec read = read + [out[..size]]
  }

  proof_only(read == sent)
}

spec fn phone_turn(keys: SessionKeys, nonce: u64, call: PhoneCall, outcome: Outcome) -> Turn {
  Turn {
    outcome,
    written: if outcome is :wrote(sent) { wire.open_from_phone(keys, sent.datagram) } else { none },
    received: if call is :receive(_, datagram, _) {
      with_nonce(wire.open(keys, :server, datagram), nonce)
    } else {
      none
    },
  }
}

// What a call, which has just been made, did in one of the server's sessions.
spec fn server_turn(server: Server, id: SessionId, call: Call, outcome: Outcome) -> Turn {
  if call.is_for_another(id) { return Turn {} }
  session = session_in(server, id) else return Turn { outcome }
  Turn {
    outcome,
    written: if outcome is :wrote(sent) {
      packet_only_for(server, id, sent.datagram)
    } else {
      none
    },
    received: if call is :receive(_, datagram, _) {
      with_nonce(wire.open_from_phone(session.keys(), datagram), session.owner)
    } else {
      none
    },
  }
}

spec fn Call.is_for_another(self, id: SessionId) -> Bool {
  (self is :send(other, _) | :read_message(other)) and other != id
}

spec fn is_anothers(owner: u64?, nonce: u64) -> Bool { owner is not none and owner != nonce }

// A packet with another nonce may hold anything, since any other Client could have written it.
spec fn with_nonce(opened: Packet?, nonce: u64?) -> Packet? {
  if opened?.header.nonce == nonce { opened } else { none }
}

// A server doesn't say which session a datagram is for, so that's told by whose key opens it.
spec fn packet_only_for(server: Server, id: SessionId, datagram: [u8]) -> Packet? {
  is_shared = any other: SessionId {
    other != id and packet_for(server, other, datagram) is not none
  }

  if is_shared { none } else { packet_for(server, id, datagram) }
}

spec fn packet_for(server: Server, id: SessionId, datagram: [u8]) -> Packet? {
  session = session_in(server, id) else return none
  wire.open(session.keys(), :server, datagram)
}

spec fn mail_in(server: Server, id: SessionId) -> Mail? { session_in(server, id)?.mail() }

fn make_phone_call(edit phone: Client, call: PhoneCall) -> Outcome {
  claim keys_of(phone) == keys_of(old phone) and nonce_of(phone) == nonce_of(old phone)
  claim is_next(
    mail_of(phone),
    mail_of(old phone),
    phone_turn(keys_of(phone), nonce_of(phone), call, result),
  )

  // Only a notice for this Client can close it, and then it's closed for good.
  claim if (old phone).status().stage == :closed {
    identical(phone, old phone)
  } else if phone.status().stage == :closed {
    phone_turn(keys_of(phone), nonce_of(phone), call, result).received is some(notice)
      and notice.header.is_notice
      and phone.close_reason() == notice.reason
      and mail_of(phone).has_accepted(mail_of(old phone), notice)
  }

  // Only a packet for this Client can validate its path.
  claim phone.status().active is none
    or (old phone).status().active is not none
    or phone_turn(keys_of(phone), nonce_of(phone), call, result).received is not none

  var datagram_out = [u8(0); max_datagram_size], message_out = [u8(0); max_message_size]
  match call {
    :move_to(local) => phone.move_to(local)
    :finish => phone.finish()
    :receive(local, datagram, now) => _ = phone.receive(local, datagram, now) catch _ {}
    :poll(now) => if phone.poll(now, edit datagram_out) is some(Outgoing { address, size }) {
      return :wrote(Sent { address, datagram: copy datagram_out[..size] })
    }
    :send(message) => {
      phone.send(message) catch _ { return :nothing }
      return :queued(message)
    }
    :read_message => if phone.read(edit message_out) is some(size) {
      return :got(copy message_out[..size])
    }
  }

  :nothing
}
