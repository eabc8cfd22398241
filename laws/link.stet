// What stays true between the two ends of a session, whichever step either of them takes.
part of proved

// One end, with every message that its app has read and every packet that it has written.
spec data End { mail: Mail, read: List<List<u8>> = [], packets: List<Packet> = [] }

spec fn are_in_step(a: End, b: End) -> Bool {
  opaque
  feeds(a, b) and feeds(b, a)
}

spec fn feeds(sender: End, receiver: End) -> Bool {
  is_reading(receiver.mail.inbox, sender.mail.sent, receiver.read)
    and is_true_of(sender.mail.confirmed, receiver.mail.inbox)
    and (if receiver.mail.their_total is some(total) { sender.mail.has_total(total) })
    and (every packet in sender.packets { sender.mail.could_send(packet) })
    and if sender.packets.is_empty() {
      receiver.mail.inbox.receipt() == Receipt {} and receiver.mail.confirmed.read == 0
    }
}

// The inbox is just past the messages that have been read, and what it holds is what was sent.
spec fn is_reading(inbox: Inbox, sent: [List<u8>], read: [List<u8>]) -> Bool {
  start = inbox.receipt().read
  read.is_prefix_of(sent)
    and (every message in sent { message.size <= max_message_size })
    and start * 64 == stream_of(read).size
    and every at in start * 64..(start + 64) * 64 {
      if inbox.byte(at) is some(byte) { stream_of(sent).get(at) == byte }
    }
}

proof fn new_ends_are_in_step(a: Mail, b: Mail) {
  require a.is_new() and b.is_new()
  claim are_in_step(End { mail: a }, End { mail: b })
}

proof fn order_is_ignored(a: End, b: End) {
  about are_in_step(a, b)
  claim are_in_step(a, b) == are_in_step(b, a)
}

proof fn accepting_keeps_step(end: End, other: End, packet: Packet, mail: Mail) {
  require are_in_step(end, other)
    and other.packets.has(packet)
    and mail.has_accepted(end.mail, packet)
  claim are_in_step(End { ..end, mail }, other)

  prove other.mail.could_send(packet)
}

proof fn reading_keeps_step(end: End, other: End, message: [u8], mail: Mail) {
  require are_in_step(end, other) and mail == Mail { ..end.mail, inbox: mail.inbox }
  require mail.inbox.has_popped(end.mail.inbox, message)
  claim are_in_step(End { ..end, mail, read: end.read + [message] }, other)

  pops_the_next_message(end.mail.inbox, mail.inbox, other.mail.sent, end.read, message)
}

proof fn pops_the_next_message(
  before: Inbox,
  after: Inbox,
  sent: [List<u8>],
  read: [List<u8>],
  message: [u8],
) {
  require is_reading(before, sent, read) and after.has_popped(before, message)
  claim is_reading(after, sent, read + [message])

  at = stream_of(read).size
  next = sent[read.size]
  appears_in_stream(sent, read.size)
  prove before.byte(at) == framed(next)[0] and before.byte(at + 1) == framed(next)[1]
}

proof fn whole_message_is_ready(inbox: Inbox, sent: [List<u8>], read: [List<u8>]) {
  require is_reading(inbox, sent, read) and read.size < sent.size
  require every cell in 0..stream_of(sent).size / 64 { inbox.has(cell) }
  claim inbox.has_next_message()

  appears_in_stream(sent, read.size)
}

proof fn keeps_promises(
  near: End,
  far: End,
  at_phone: Answers,
  at_server: Answers?,
  owner: u64?,
  own: u64,
) {
  require are_in_step(near, far) and come_from(at_phone, near.mail)
  require if at_server is some(answers) and not is_anothers(owner, own) {
    come_from(answers, far.mail) and answers.status.stage != :closed
  }

  require if at_phone.status.stage == :closed {
    at_server is none and near.mail.confirmed.read == far.mail.inbox.receipt().read
  }

  require owner == own or (far.packets.is_empty() and at_phone.status.active is none)
  claim are_promises_kept(near, far, at_phone, at_server, owner, own)

  tells_the_truth(at_phone, near, far)

  // The same argument holds from the server's side, if the session is this Client's.
  if at_server is some(answers) and not is_anothers(owner, own) {
    tells_the_truth(answers, far, near)
  }

  // If it isn't, the server has written nothing for this Client.
  silence_carries_nothing(near, far)
}

spec fn come_from(answers: Answers, mail: Mail) -> Bool {
  opaque
  (answers.status.stage == :closed or answers.status.stage == mail.stage())
    and answers.status.is_all_read == mail.is_all_confirmed()
    and answers.unconfirmed == mail.unconfirmed()
}

proof fn tells_the_truth(answers: Answers, end: End, other: End) {
  require are_in_step(end, other) and come_from(answers, end.mail)
  require answers.status.stage != :closed
    or end.mail.confirmed.read == other.mail.inbox.receipt().read
  claim are_true(answers, end, other)

  finished_is_all_read(end, other)
  unread_is_unconfirmed(end, other)
}

proof fn finished_is_all_read(end: End, other: End) {
  require are_in_step(end, other)
  claim other.read == end.mail.sent or not end.mail.is_all_confirmed()
  claim end.read == other.mail.sent or end.mail.stage() != :finished
}

proof fn unread_is_unconfirmed(end: End, other: End) {
  require are_in_step(end, other)

  spec confirmed = count_before(end.mail.sent, end.mail.confirmed.read)
  claim other.read.is_prefix_of(end.mail.sent) and confirmed <= other.read.size
  claim confirmed == other.read.size or end.mail.confirmed.read != other.mail.inbox.receipt().read

  counts_those_that_end(end.mail.sent, other.read.size, other.mail.inbox.receipt().read)
  if other.read.size < end.mail.sent.size {
    counts_those_that_end(end.mail.sent, other.read.size + 1, end.mail.confirmed.read)
  }
}

// An end that has been written nothing has read nothing, and hasn't been told that anything was.
proof fn silence_carries_nothing(end: End, other: End) {
  require are_in_step(end, other)
  claim if other.packets.is_empty() {
    end.read.is_empty() and (end.mail.sent.is_empty() or not end.mail.is_all_confirmed())
  }
}

// What one call did at one end, as its app and the network saw it.
spec data Turn { outcome: Outcome = :nothing, written: Packet? = none, received: Packet? = none }

// Whether an end has taken one of the five steps, or none.
spec fn is_next(next: Mail, mail: Mail, turn: Turn) -> Bool {
  opaque
  if turn.outcome is :queued(message) {
    return message.size <= max_message_size
      and not mail.is_finishing
      and next == mail.with_message(message)
  }

  if turn.outcome is :got(message) {
    return next == Mail { ..mail, inbox: next.inbox } and next.inbox.has_popped(mail.inbox, message)
  }

  if turn.written is some(packet) { return next == mail and mail.could_send(packet) }
  next == mail
    or next == mail.finishing()
    or (turn.received is some(packet) and next.has_accepted(mail, packet))
}

spec fn End.after(self, turn: Turn, mail: Mail) -> End {
  if turn.outcome is :got(message) { return End { ..self, mail, read: @read + [message] } }
  if turn.outcome is not :queued(_) and turn.written is some(packet) {
    return End { ..self, mail, packets: @packets + [packet] }
  }

  End { ..self, mail }
}

spec fn queued_in(turn: Turn) -> [List<u8>] {
  if turn.outcome is :queued(message) { [message] } else { [] }
}

proof fn notes_what_is_queued(next: Mail, mail: Mail, turn: Turn) {
  require is_next(next, mail, turn)
  claim next.sent == mail.sent + queued_in(turn)
}

spec fn End.has_written(self, received: Packet?) -> Bool {
  if received is some(packet) { @packets.has(packet) }
}

proof fn step_keeps_step(end: End, other: End, turn: Turn, mail: Mail) {
  require are_in_step(end, other)
    and is_next(mail, end.mail, turn)
    and other.has_written(turn.received)
  claim are_in_step(end.after(turn, mail), other) and are_in_step(other, end.after(turn, mail))

  if turn.received is some(packet) and mail.has_accepted(end.mail, packet) {
    accepting_keeps_step(end, other, packet, mail)
  }

  if turn.outcome is :got(message) { reading_keeps_step(end, other, message, mail) }
  order_is_ignored(end.after(turn, mail), other)
}

// Whether a packet is a notice only if the server has closed, and then has its reason and its last
// receipt. The reason is none while the session is open.
spec fn is_true_notice(packet: Packet, server: Mail, reason: [u8]?) -> Bool {
  if packet.header.is_notice {
    reason == packet.reason and packet.header.receipt.read == server.inbox.receipt().read
  }
}

spec fn has_true_notices(server: End, reason: [u8]?) -> Bool {
  opaque
  every packet in server.packets { is_true_notice(packet, server.mail, reason) }
}

// Once the server has closed, its reason stands and its app reads nothing more, so its notices stay
// true.
proof fn step_keeps_notices(
  server: End,
  reason_before: [u8]?,
  turn: Turn,
  mail: Mail,
  reason: [u8]?,
) {
  require has_true_notices(server, reason_before) and is_next(mail, server.mail, turn)
  require if reason_before is not none { reason == reason_before and turn.outcome is not :got(_) }
  require if turn.written is some(packet) { is_true_notice(packet, mail, reason) }
  claim has_true_notices(server.after(turn, mail), reason)
  claim if reason_before is not none {
    mail.inbox.receipt().read == server.mail.inbox.receipt().read
  }
}

proof fn notice_confirms_all_read(
  phone: End,
  server: End,
  reason: [u8]?,
  notice: Packet,
  mail: Mail,
) {
  require are_in_step(phone, server) and has_true_notices(server, reason)
  require server.packets.has(notice)
    and notice.header.is_notice
    and mail.has_accepted(phone.mail, notice)
  claim reason == notice.reason and mail.confirmed.read == server.mail.inbox.receipt().read

  counts_those_that_end(phone.mail.sent, server.read.size, server.mail.inbox.receipt().read)
}
