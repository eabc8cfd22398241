// The rules about addresses, for a whole Server with any number of sessions.
part of proved

// Anything that an app or the network can do to a server.
pub type Call =
  | open(now: MonotonicTime)
  | close(SessionId)
  | close_with_reason(id: SessionId, reason: List<u8>)
  | receive(source: Endpoint, datagram: List<u8>, now: MonotonicTime)
  | poll(now: MonotonicTime)
  | send(id: SessionId, message: List<u8>)
  | read_message(SessionId)
  | finish(SessionId)

data Sent { address: Endpoint, datagram: List<u8> }

type Outcome = nothing | wrote(Sent) | queued(List<u8>) | got(List<u8>)

// Nobody can use the server to flood a stranger, however many sessions they have. Every byte that's
// sent to an address counts, unless some open session has it as its validated one at that moment.
// Closing such a session allows it one notice more, which is 72 bytes and the reason.
pub fn floods_nobody(
  stranger: Endpoint,
  capacity: Capacity,
  secret: Key,
  calls: [Call],
) -> ProofOnly<Bool> {
  claim result

  var server = Server(capacity, secret)
  spec var received = 0
  spec var sent = 0
  spec var unpaid = 0
  for call in calls {
    invariant sent + total_credit(server, stranger) <= 3 * received + unpaid

    spec unpaid += if call.closing() is some((id, reason))
        and is_validated_by(server, id, stranger) {
      72 + reason.size
    } else {
      0
    }

    spec received += call.bytes_from(stranger)
    :wrote(output) = make_call(edit server, call) else continue
    spec sent += if output.address == stranger and not is_validated(server, stranger) {
      output.datagram.size
    } else {
      0
    }
  }

  proof_only(sent <= 3 * received + unpaid)
}

// Until an address has echoed a token that was meant for it, it's sent no part of a message. Each
// datagram is a bare 72 bytes, or else a closed session's notice with just its reason added.
pub fn trusts_only_echoes(
  stranger: Endpoint,
  capacity: Capacity,
  secret: Key,
  calls: [Call],
) -> ProofOnly<Bool> {
  claim result

  var server = Server(capacity, secret)
  spec var has_echoed = false
  spec var is_kept = true
  for call in calls {
    invariant is_kept and every id: SessionId {
      has_echoed or session_in(server, id)?.paths.active_address() != stranger
    }

    spec has_echoed = has_echoed
      or (call is :receive(source, datagram, _)
        and source == stranger
        and is_echo(server, stranger, datagram))
    :wrote(output) = make_call(edit server, call) else continue
    spec is_kept =
      is_kept and (has_echoed or output.address != stranger or is_bare(server, output.datagram))
  }

  proof_only(is_kept)
}

// An address that has been silent for a minute is sent nothing at all, even if it was validated,
// and whatever arrives from other addresses.
pub fn leaves_silence_alone(
  address: Endpoint,
  capacity: Capacity,
  secret: Key,
  calls: [Call],
) -> ProofOnly<Bool> {
  claim result

  var server = Server(capacity, secret)
  spec var welcome_until = MonotonicTime.distant_past()
  spec var is_kept = true
  for call in calls {
    invariant is_kept and every id: SessionId {
      if session_in(server, id)?.heard_from(address) is some(time) { time + 60s <= welcome_until }
    }

    spec welcome_until = if call is :receive(source, _, now) and source == address {
      max(welcome_until, now + 60s)
    } else {
      welcome_until
    }

    :wrote(output) = make_call(edit server, call) else continue
    spec is_kept =
      is_kept and (output.address != address or (call is :poll(now) and now < welcome_until))
  }

  proof_only(is_kept)
}

// Once the server has accepted a packet, neither a repeat of it nor one with a lower number can
// move that session or start a challenge, from any address and after any calls.
pub fn is_never_dragged_back(
  edit server: Server,
  newer: Call,
  between: [Call],
  delayed: Call,
) -> ProofOnly<Bool> {
  claim result

  :receive(source, datagram, now) = newer else return proof_only(true)
  :receive(delayed_source, delayed_datagram, later) = delayed else return proof_only(true)
  arrival = server.receive(source, datagram, now) catch _ { return proof_only(true) }
  id = arrival.session
  spec newer_number = number_of(server, id, datagram)
  prove newer_number is not none
  for call in between {
    invariant has_heard(server, id, newer_number)

    _ = make_call(edit server, call)
  }

  spec is_overtaken =
    number_of(server, id, delayed_datagram) is some(number) and number <= (newer_number else -1)
  before = server.status(id)
  spec earlier = session_in(server, id)
  _ = server.receive(delayed_source, delayed_datagram, later) catch _ {}
  prove if is_overtaken {
    session_in(server, id) is some(session)
      and earlier is some(was)
      and session.paths.has_gained_nothing(was.paths)
  }

  after = server.status(id)
  proof_only(
    if is_overtaken {
      (after?.active is none or after?.active == before?.active)
        and (after?.candidate is none or after?.candidate == before?.candidate)
    }
  )
}

spec fn Call.bytes_from(self, address: Endpoint) -> Int {
  if self is :receive(source, datagram, _) and source == address { datagram.size } else { 0 }
}

// Returns the id that a call asks to close and its reason, unless that's too large.
spec fn Call.closing(self) -> (SessionId, [u8])? {
  match self {
    :close(id) => (id, [])
    :close_with_reason(id, reason) if reason.size <= 600 => (id, reason)
    else => none
  }
}

spec fn Call.reason_for(self, id: SessionId) -> [u8]? {
  if @closing() is some((closed, reason)) and closed == id { reason } else { none }
}

spec fn is_bare(server: Server, datagram: [u8]) -> Bool {
  datagram.size == 72 or any id: SessionId {
    session_in(server, id)?.close_reason() is some(reason)
      and packet_for(server, id, datagram)?.reason == reason
      and datagram.size == 72 + reason.size
  }
}

spec fn is_validated(server: Server, address: Endpoint) -> Bool {
  any id: SessionId { is_validated_by(server, id, address) }
}

spec fn is_validated_by(server: Server, id: SessionId, address: Endpoint) -> Bool {
  session_in(server, id) is some(session) and has_validated(session, address)
}

spec fn has_validated(session: Session, address: Endpoint) -> Bool {
  not session.is_closed and session.paths.active_address() == address
}

spec fn is_closed(server: Server, id: SessionId) -> Bool {
  session_in(server, id)?.is_closed != false
}

// Whether a datagram is authentic, and has the token that its session holds for this address.
spec fn is_echo(server: Server, address: Endpoint, datagram: [u8]) -> Bool {
  any id: SessionId {
    session_in(server, id) is some(session)
      and session.paths.candidate is some(candidate)
      and candidate.path.address == address
      and session.authenticate(datagram)?.header.token == candidate.token
  }
}

spec fn number_of(server: Server, id: SessionId, datagram: [u8]) -> Int? {
  session = session_in(server, id) else return none
  packet = wire.open_from_phone(session.keys(), datagram) else return none
  packet.header.number
}

spec fn has_heard(server: Server, id: SessionId, number: Int?) -> Bool {
  was_opened(server, id)
    and if session_in(server, id) is some(session) { session.paths.newest >= (number else -1) }
}

fn make_call(edit server: Server, call: Call) -> Outcome {
  claim every id: SessionId {
    if was_opened(old server, id) {
      was_opened(server, id)
        and if session_in(server, id) is some(session) {
          session_in(old server, id) is some(before)
            and session.keys() == before.keys()
            and (before.owner is none or session.owner == before.owner)
            and session.paths.newest >= before.paths.newest
        }
    }
  }

  // Each session takes at most one step with its messages, and one that's forgotten takes none.
  claim every id: SessionId {
    turn = server_turn(server, id, call, result)
    if session_in(server, id) is some(session) {
      if session_in(old server, id) is some(before) { is_next(session.mail(), before.mail(), turn) }
    } else {
      turn.outcome is :nothing | :wrote(_)
    }
  }

  // A closed session stays closed, and its app reads nothing more.
  claim every id: SessionId {
    if was_opened(old server, id) and is_closed(old server, id) {
      is_closed(server, id) and server_turn(server, id, call, result).outcome is not :got(_)
    }
  }

  // Only a close that names a session closes it, and the first one's reason stands.
  claim every id: SessionId {
    if session_in(old server, id) is some(before) {
      reason = before.close_reason() else call.reason_for(id)
      if session_in(server, id) is some(session) {
        session.close_reason() == reason
      } else {
        before.is_closed
      }
    }
  }

  claim every id: SessionId {
    if server_turn(server, id, call, result).written is some(packet) {
      session_in(server, id) is some(session)
        and is_true_notice(packet, session.mail(), session.close_reason())
    }
  }

  // A session writes nothing until it has an owner.
  claim every id: SessionId {
    server_turn(server, id, call, result).written is none
      or session_in(server, id)?.owner is not none
  }

  var datagram_out = [u8(0); max_datagram_size], message_out = [u8(0); max_message_size]
  match call {
    :open(now) => _ = server.open(now) catch _ {}
    :close(id) => server.close(id) catch _ {}
    :close_with_reason(id, reason) => server.close_with_reason(id, reason) catch _ {}
    :finish(id) => server.finish(id) catch _ {}
    :receive(source, datagram, now) => _ = server.receive(source, datagram, now) catch _ {}
    :poll(now) => if server.poll(now, edit datagram_out) is some(Outgoing { address, size }) {
      return :wrote(Sent { address, datagram: copy datagram_out[..size] })
    }
    :send(id, message) => {
      server.send(id, message) catch _ { return :nothing }
      return :queued(message)
    }
    :read_message(id) => {
      read = server.read(id, edit message_out) catch _ { none }
      if read is some(size) { return :got(copy message_out[..size]) }
    }
  }

  :nothing
}
