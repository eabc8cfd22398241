// Laws about a whole session's life, which are here only for their proofs. Each is a function that
// drives the real code through any list of events, with any bytes in its datagrams. Those in this
// file are about one session's record, and those in laws/ are about a whole Server and a Client.
import addr { Endpoint }

import ./transport/client { Client, Nonce, keys_of, mail_of, nonce_of }
import ./transport/keys { Key, SessionKeys }
import ./transport/mail { Mail, is_true_of }
import ./transport/outcomes { Outgoing, Status }
import ./transport/reason { Reason }
import ./transport/server {
  Capacity, Server, SessionId, Ticket, session_in, total_credit, was_opened,
}
import ./transport/session { Session }
import ./transport/stream {
  Inbox, Outbox, appears_in_stream, count_before, counts_those_that_end, framed, max_message_size,
  stream_of,
}
import ./transport/wire { Counter, Packet, Receipt, max_datagram_size }

part laws/link, laws/messages, laws/server

pub type Event =
  | receive(source: Endpoint, datagram: List<u8>, now: MonotonicTime)
  | poll(now: MonotonicTime)
  | send(message: List<u8>)
  | read_message
  | finish
  | close(Reason)

pub data Traffic { received: Int, sent_unvalidated: Int, unpaid_notice: Int }

// Nobody can use a session to flood a stranger. Once it's closed every byte counts, and only the
// address that was validated then gets one notice that it hasn't paid for.
pub fn traffic_with(stranger: Endpoint, key: Key, secret: Key, events: [Event]) -> Traffic {
  claim result.sent_unvalidated <= 3 * result.received + result.unpaid_notice
  claim result.unpaid_notice <= 672

  var session = Session(key, secret), received = 0, sent_unvalidated = 0
  var unpaid_notice = 0
  for event in events {
    invariant sent_unvalidated + session.credit_of(stranger) <= 3 * received + unpaid_notice
    invariant unpaid_notice <= 672 and (session.is_closed or unpaid_notice == 0)

    if event is :close(reason)
        and not session.is_closed
        and session.paths.active_address() == stranger {
      unpaid_notice = 72 + reason.bytes().size
    }

    if event is :receive(source, datagram, _) and source == stranger { received += datagram.size }
    outgoing = apply(edit session, event) else continue
    if outgoing.address == stranger
        and (session.is_closed or session.paths.active_address() != stranger) {
      sent_unvalidated += outgoing.size
    }
  }

  Traffic { received, sent_unvalidated, unpaid_notice }
}

// Returns true if a packet that was overtaken, and turns up after any events, gives the session a
// path or starts a challenge. A replay is the case where the two packets are the same.
pub fn is_dragged_back(
  edit session: Session,
  newer: Event,
  between: [Event],
  delayed: Event,
) -> Bool {
  claim not result

  :receive(source, datagram, now) = newer else return false
  :receive(_, delayed_datagram, _) = delayed else return false
  newer_number = session.authenticate(datagram)?.header.number else return false
  _ = session.receive(source, datagram, now)
  for event in between {
    invariant session.paths.newest >= newer_number

    _ = apply(edit session, event)
  }

  delayed_number = session.authenticate(delayed_datagram)?.header.number else return false
  if delayed_number > newer_number { return false }
  before = session.paths
  _ = apply(edit session, delayed)
  (session.paths.active is not none and session.paths.active != before.active)
    or (session.paths.candidate is not none and session.paths.candidate != before.candidate)
}

fn apply(edit session: Session, event: Event) -> Outgoing? {
  var datagram_out = [u8(0); max_datagram_size], message_out = [u8(0); max_message_size]
  match event {
    :receive(source, datagram, now) => _ = session.receive(source, datagram, now)
    :poll(now) => return session.poll(now, edit datagram_out)
    :send(message) => session.send(message) catch _ {}
    :read_message => _ = session.read(edit message_out)
    :finish => _ = session.finish()
    :close(reason) => if not session.is_closed { session.close(reason) }
  }

  none
}
