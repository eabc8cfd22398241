// What the laws about a whole Server leave open about one session. Here every call goes to that
// session, whichever id it has.
part of proved

// floods_nobody adds up all the sessions, and lets off what's sent to an address while any of them
// has it validated. This adds that each session keeps to the limit by itself, so it can't spend
// what another was paid, and that it sends at most one notice unpaid in all its life.
pub fn one_session_floods_nobody(
  stranger: Endpoint,
  key: Key,
  secret: Key,
  calls: [Call],
) -> ProofOnly<Bool> {
  claim result

  var session = Session(key, secret)
  spec var received = 0
  spec var sent = 0
  spec var unpaid = 0
  for call in calls {
    invariant sent + session.credit_of(stranger) <= 3 * received + unpaid
    invariant unpaid <= 672 and (session.is_closed or unpaid == 0)

    spec unpaid += if call.closing() is some((_, reason)) and has_validated(session, stranger) {
      72 + reason.size
    } else {
      0
    }

    spec received += call.bytes_from(stranger)
    outgoing = make_session_call(edit session, call) else continue
    spec sent += if outgoing.address == stranger and not has_validated(session, stranger) {
      outgoing.size
    } else {
      0
    }
  }

  proof_only(sent <= 3 * received + unpaid and unpaid <= 672)
}

// is_never_dragged_back goes by a session's status, which shows no credit, and which a closed
// session doesn't have. This adds that a repeated or overtaken packet earns no challenge and no
// notice, except at the address that a closed session validated last, and gives a closed one no
// path.
pub fn replays_earn_nothing(
  edit session: Session,
  newer: Call,
  between: [Call],
  delayed: Call,
) -> ProofOnly<Bool> {
  claim result

  :receive(source, datagram, now) = newer else return proof_only(true)
  :receive(delayed_source, delayed_datagram, later) = delayed else return proof_only(true)
  newer_number = session.authenticate(datagram)?.header.number else return proof_only(true)
  _ = session.receive(source, datagram, now)
  for call in between {
    invariant session.paths.newest >= newer_number

    _ = make_session_call(edit session, call)
  }

  spec is_overtaken =
    session.authenticate(delayed_datagram)?.header.number is some(number) and number <= newer_number
  spec before = session
  _ = session.receive(delayed_source, delayed_datagram, later)
  proof_only(
    if is_overtaken {
      (session.paths.active is none or session.paths.active == before.paths.active)
        and (session.paths.candidate is none or session.paths.candidate == before.paths.candidate)
        and every address: Endpoint {
          session.credit_of(address) <= before.credit_of(address)
            or (before.is_closed and address == before.paths.last_validated())
        }
    }
  )
}

fn make_session_call(edit session: Session, call: Call) -> Outgoing? {
  var datagram_out = [u8(0); max_datagram_size], message_out = [u8(0); max_message_size]
  match call {
    :open(_) => {}
    :close(_) => if not session.is_closed { session.close(Reason([])) }
    :close_with_reason(_, reason) => if not session.is_closed and reason.size <= 600 {
      session.close(Reason(reason))
    }
    :finish(_) => _ = session.finish()
    :receive(source, datagram, now) => _ = session.receive(source, datagram, now)
    :poll(now) => return session.poll(now, edit datagram_out)
    :send(_, message) => session.send(message) catch _ {}
    :read_message(_) => _ = session.read(edit message_out)
  }

  none
}
