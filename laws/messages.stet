// The rule about messages, for a real Client and a real Server that has other sessions too.
part of proved

// Anything that either app or the network can do. The network may hand either end any bytes, from
// any address and at any time, so it can lose, repeat, delay and redirect what they write.
pub type Step = at_server(Call) | at_phone(PhoneCall)

pub type PhoneCall =
  | move_to(Endpoint)
  | receive(local: Endpoint, datagram: List<u8>, now: MonotonicTime)
  | poll(now: MonotonicTime)
  | send(message: List<u8>)
  | read_message
  | finish

// What one app has sent and read, and the packets that its end has written.
spec data Diary { sent: List<List<u8>> = [], read: List<List<u8>> = [], packets: List<Packet> = [] }

// In each direction, the messages that have been read are the first ones that were sent: whole,
// once and in order. Neither app is told that all is read unless it is. Any number of other Clients
// may have the key. If one of them gets the session, this one is never validated and reads nothing.
//
// That's so until a datagram with this Client's nonce passes the check of the session's key
// although the other end never wrote it, which takes a stolen key, a reused nonce or a guessed tag.
pub fn delivers_in_order(
  edit server: Server,
  opened: MonotonicTime,
  nonce: Nonce,
  local: Endpoint,
  steps: [Step],
) -> ProofOnly<Bool> {
  claim result

  Ticket { session: id, key } = server.open(opened) catch _ { return proof_only(true) }
  var phone = Client(key, nonce, local)
  spec keys = keys_of(phone)
  spec own = nonce_of(phone)
  spec var owner: u64? = none
  spec var near = Diary {}

  // These are the server's side of this Client's session, so they stay empty if another gets it.
  spec var far = Diary {}
  spec var far_mail = mail_in(server, id) else mail_of(phone)
  spec var is_forged = false
  proof new_ends_are_in_step(mail_of(phone), far_mail)
  for step in steps {
    invariant keys_of(phone) == keys and nonce_of(phone) == own and was_opened(server, id)
    invariant if session_in(server, id) is some(session) {
      session.keys() == keys
        and session.owner == owner
        and (is_anothers(owner, own) or session.mail() == far_mail)
    }

    invariant near.sent == mail_of(phone).sent and far.sent == far_mail.sent
    invariant is_forged or are_in_step(end_of(mail_of(phone), near), end_of(far_mail, far))
    invariant owner == own or far.packets.is_empty()
    invariant is_forged or owner == own or phone.status().active is none

    spec phone_end = end_of(mail_of(phone), near)
    spec server_end = end_of(far_mail, far)
    match step {
      :at_phone(call) => {
        spec is_forged = is_forged
          or (call is :receive(_, datagram, _)
            and not is_among(wire.open(keys, :server, datagram), own, far.packets))
        outcome = make_phone_call(edit phone, call)
        spec near = near.noting(
          outcome,
          if outcome is :wrote(sent) { wire.open_from_phone(keys, sent.datagram) } else { none },
        )
        proof if not is_forged {
          step_keeps_step(phone_end, server_end, end_of(mail_of(phone), near))
        }
      }
      :at_server(call) => {
        spec is_forged = is_forged
          or (call is :receive(_, datagram, _)
            and not is_among(wire.open_from_phone(keys, datagram), own, near.packets))
        outcome = make_call(edit server, call)
        spec owner = session_in(server, id)?.owner else owner
        spec far = if call.is_for_another(id) or is_anothers(owner, own) {
          far
        } else {
          far.noting(
            outcome,
            if outcome is :wrote(sent) { packet_only_for(server, id, sent.datagram) } else { none },
          )
        }

        spec far_mail = if is_anothers(owner, own) {
          far_mail
        } else {
          mail_in(server, id) else far_mail
        }

        // Only this Client's packets reach its side of the session.
        prove if call is :receive(_, datagram, _) and far_mail != server_end.mail {
          wire.open_from_phone(keys, datagram) is some(packet)
            and packet.header.nonce == own
            and far_mail.has_accepted(server_end.mail, packet)
        }

        prove if not is_forged { is_next(end_of(far_mail, far), server_end, phone_end) }

        // So the server has taken one of the steps that keep the two ends together.
        proof if not is_forged {
          step_keeps_step(server_end, phone_end, end_of(far_mail, far))
        }
      }
    }
  }

  proof if not is_forged {
    all_confirmed_is_all_read(end_of(mail_of(phone), near), end_of(far_mail, far))
    silence_carries_nothing(end_of(mail_of(phone), near), end_of(far_mail, far))
    all_confirmed_is_all_read(end_of(far_mail, far), end_of(mail_of(phone), near))
  }

  proof_only(
    if not is_forged {
      far.read.is_prefix_of(near.sent)
        and near.read.is_prefix_of(far.sent)
        and are_in_step(end_of(mail_of(phone), near), end_of(far_mail, far))
        and (far.read == near.sent or not phone.status().is_all_read)
        and (near.read == far.sent
          or is_anothers(owner, own)
          or server.status(id)?.is_all_read != true)
        and (owner == own
          or (near.read.is_empty()
            and phone.status().active is none
            and (near.sent.is_empty() or not phone.status().is_all_read)))
    }
  )
}

// Nothing is lost. Whenever one direction is in step, as delivers_in_order shows that both always
// are, one resend that gets through lets the app read every message that it hasn't yet.
pub fn delivers_the_rest(
  edit outbox: Outbox,
  edit inbox: Inbox,
  read_before: ProofOnly<List<List<u8>>>,
) -> ProofOnly<Bool> {
  proved require is_reading(inbox, outbox.sent, read_before) and is_true_of(outbox.receipt(), inbox)
  claim result
  claim terminates

  spec sent = outbox.sent
  outbox.resend_missing()
  loop {
    decreases outbox.backlog()
    invariant outbox.sent == sent and is_reading(inbox, sent, read_before)
    invariant every cell in 0..stream_of(sent).size / 64 {
      inbox.has(cell) or outbox.is_unsent(cell)
    }

    run = outbox.take_run()
    if run.count == 0 { break }
    _ = inbox.store(run.first, outbox.cells(run))
  }

  var out = [u8(0); max_message_size]
  spec var read: List<List<u8>> = read_before
  loop {
    decreases sent.size - read.size

    // The inbox is just past what has been read so far.
    invariant is_reading(inbox, sent, read)

    // Every cell has arrived, so each message is ready in its turn.
    invariant every cell in 0..stream_of(sent).size / 64 { inbox.has(cell) }

    spec before = inbox
    proof if read.size < sent.size { whole_message_is_ready(inbox, sent, read) }
    size = inbox.pop(edit out) else break
    proof pops_the_next_message(before, inbox, sent, read, out[..size])
    spec read = read + [out[..size]]
  }

  proof_only(read == sent)
}

spec fn Diary.noting(self, outcome: Outcome, written: Packet?) -> Diary {
  if outcome is :queued(message) { return Diary { ..self, sent: @sent + [message] } }
  if outcome is :got(message) { return Diary { ..self, read: @read + [message] } }
  if written is some(packet) { Diary { ..self, packets: @packets + [packet] } } else { self }
}

spec fn Call.is_for_another(self, id: SessionId) -> Bool {
  (self is :send(other, _) | :read_message(other)) and other != id
}

spec fn is_anothers(owner: u64?, nonce: u64) -> Bool { owner is not none and owner != nonce }

// A packet with another nonce may hold anything, since any other Client could have written it.
spec fn is_among(opened: Packet?, nonce: u64, packets: [Packet]) -> Bool {
  if opened is some(packet) and packet.header.nonce == nonce { packets.has(packet) }
}

// A server doesn't say which session a datagram is for, so that's told by whose key opens it.
spec fn packet_only_for(server: Server, id: SessionId, datagram: [u8]) -> Packet? {
  is_shared = any other: SessionId {
    other != id and packet_for(server, other, datagram) is not none
  }

  if is_shared { none } else { packet_for(server, id, datagram) }
}

spec fn packet_for(server: Server, id: SessionId, datagram: [u8]) -> Packet? {
  session = session_in(server, id) else return none
  wire.open(session.keys(), :server, datagram)
}

spec fn mail_in(server: Server, id: SessionId) -> Mail? { session_in(server, id)?.mail() }

spec fn end_of(mail: Mail, diary: Diary) -> End {
  End { mail, read: diary.read, packets: diary.packets }
}

fn make_phone_call(edit phone: Client, call: PhoneCall) -> Outcome {
  var datagram_out = [u8(0); max_datagram_size], message_out = [u8(0); max_message_size]
  match call {
    :move_to(local) => phone.move_to(local)
    :finish => phone.finish()
    :receive(local, datagram, now) => _ = phone.receive(local, datagram, now) catch _ {}
    :poll(now) => if phone.poll(now, edit datagram_out) is some(Outgoing { address, size }) {
      return :wrote(Sent { address, datagram: copy datagram_out[..size] })
    }
    :send(message) => {
      phone.send(message) catch _ { return :nothing }
      return :queued(message)
    }
    :read_message => if phone.read(edit message_out) is some(size) {
      return :got(copy message_out[..size])
    }
  }

  :nothing
}
