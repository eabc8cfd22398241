// What stays true between the two ends of a session, whichever step either of them takes.
part of proved

// One end, with every message that its app has read and every packet that it has written.
spec data End { mail: Mail, read: List<List<u8>> = [], packets: List<Packet> = [] }

spec fn are_in_step(a: End, b: End) -> Bool {
  opaque
  feeds(a, b) and feeds(b, a)
}

spec fn feeds(sender: End, receiver: End) -> Bool {
  is_reading(receiver.mail.inbox, sender.mail.sent, receiver.read)
    and is_true_of(sender.mail.confirmed, receiver.mail.inbox)
    and (if receiver.mail.their_total is some(total) { sender.mail.has_total(total) })
    and (every packet in sender.packets { sender.mail.could_send(packet) })
    and if sender.packets.is_empty() {
      receiver.mail.inbox.receipt() == Receipt {} and receiver.mail.confirmed.read == 0
    }
}

// The inbox is just past the messages that have been read, and what it holds is what was sent.
spec fn is_reading(inbox: Inbox, sent: [List<u8>], read: [List<u8>]) -> Bool {
  start = inbox.receipt().read
  read.is_prefix_of(sent)
    and (every message in sent { message.size <= max_message_size })
    and start * 64 == stream_of(read).size
    and every at in start * 64..(start + 64) * 64 {
      if inbox.byte(at) is some(byte) { stream_of(sent).get(at) == byte }
    }
}

proof fn new_ends_are_in_step(a: Mail, b: Mail) {
  require a.is_new() and b.is_new()
  claim are_in_step(End { mail: a }, End { mail: b })
}

proof fn order_is_ignored(a: End, b: End) {
  about are_in_step(a, b)
  claim are_in_step(a, b) == are_in_step(b, a)
}

proof fn accepting_keeps_step(end: End, other: End, packet: Packet, mail: Mail) {
  require are_in_step(end, other)
    and other.packets.has(packet)
    and mail.has_accepted(end.mail, packet)
  claim are_in_step(End { ..end, mail }, other)

  prove other.mail.could_send(packet)
}

proof fn reading_keeps_step(end: End, other: End, message: [u8], mail: Mail) {
  require are_in_step(end, other) and mail == Mail { ..end.mail, inbox: mail.inbox }
  require mail.inbox.has_popped(end.mail.inbox, message)
  claim are_in_step(End { ..end, mail, read: end.read + [message] }, other)

  pops_the_next_message(end.mail.inbox, mail.inbox, other.mail.sent, end.read, message)
}

proof fn pops_the_next_message(
  before: Inbox,
  after: Inbox,
  sent: [List<u8>],
  read: [List<u8>],
  message: [u8],
) {
  require is_reading(before, sent, read) and after.has_popped(before, message)
  claim is_reading(after, sent, read + [message])

  at = stream_of(read).size
  next = sent[read.size]
  appears_in_stream(sent, read.size)
  prove before.byte(at) == framed(next)[0] and before.byte(at + 1) == framed(next)[1]
}

proof fn whole_message_is_ready(inbox: Inbox, sent: [List<u8>], read: [List<u8>]) {
  require is_reading(inbox, sent, read) and read.size < sent.size
  require every cell in 0..stream_of(sent).size / 64 { inbox.has(cell) }
  claim inbox.has_next_message()

  appears_in_stream(sent, read.size)
}

proof fn tells_the_truth(end: End, other: End) {
  require are_in_step(end, other)
  claim other.read.is_prefix_of(end.mail.sent)
  claim other.read == end.mail.sent or not end.mail.is_all_confirmed()
  claim if end.mail.stage() == :finished {
    end.read == other.mail.sent and other.read == end.mail.sent
  }
}

// Whether these are the last messages that were sent, and include all that haven't been read.
spec fn has_every_unread(given: [List<u8>], sent: [List<u8>], read: [List<u8>]) -> Bool {
  sent.size - read.size <= given.size <= sent.size and given == sent[sent.size - given.size..]
}

proof fn unread_is_unconfirmed(end: End, other: End) {
  require are_in_step(end, other)
  claim has_every_unread(end.mail.unconfirmed(), end.mail.sent, other.read)

  counts_those_that_end(end.mail.sent, other.read.size, other.mail.inbox.receipt().read)
  if other.read.size < end.mail.sent.size {
    counts_those_that_end(end.mail.sent, other.read.size + 1, end.mail.confirmed.read)
  }
}

// An end that has been written nothing has read nothing, and hasn't been told that anything was.
proof fn silence_carries_nothing(end: End, other: End) {
  require are_in_step(end, other)
  claim if other.packets.is_empty() {
    end.read.is_empty() and (end.mail.sent.is_empty() or not end.mail.is_all_confirmed())
  }
}

// What one call did at one end, as its app and the network saw it.
spec data Turn { outcome: Outcome = :nothing, written: Packet? = none, received: Packet? = none }

// Whether an end has taken one of the five steps, or none.
spec fn is_next(next: Mail, mail: Mail, turn: Turn) -> Bool {
  opaque
  if turn.outcome is :queued(message) {
    return message.size <= max_message_size
      and not mail.is_finishing
      and next == mail.with_message(message)
  }

  if turn.outcome is :got(message) {
    return next == Mail { ..mail, inbox: next.inbox } and next.inbox.has_popped(mail.inbox, message)
  }

  if turn.written is some(packet) { return next == mail and mail.could_send(packet) }
  next == mail
    or next == mail.finishing()
    or (turn.received is some(packet) and next.has_accepted(mail, packet))
}

spec fn End.after(self, turn: Turn, mail: Mail) -> End {
  if turn.outcome is :got(message) { return End { ..self, mail, read: @read + [message] } }
  if turn.outcome is not :queued(_) and turn.written is some(packet) {
    return End { ..self, mail, packets: @packets + [packet] }
  }

  End { ..self, mail }
}

spec fn queued_in(turn: Turn) -> [List<u8>] {
  if turn.outcome is :queued(message) { [message] } else { [] }
}

proof fn notes_what_is_queued(next: Mail, mail: Mail, turn: Turn) {
  require is_next(next, mail, turn)
  claim next.sent == mail.sent + queued_in(turn)
}

spec fn End.has_written(self, received: Packet?) -> Bool {
  if received is some(packet) { @packets.has(packet) }
}

proof fn step_keeps_step(end: End, other: End, turn: Turn, mail: Mail) {
  require are_in_step(end, other)
    and is_next(mail, end.mail, turn)
    and other.has_written(turn.received)
  claim are_in_step(end.after(turn, mail), other) and are_in_step(other, end.after(turn, mail))

  if turn.received is some(packet) and mail.has_accepted(end.mail, packet) {
    accepting_keeps_step(end, other, packet, mail)
  }

  if turn.outcome is :got(message) { reading_keeps_step(end, other, message, mail) }
  order_is_ignored(end.after(turn, mail), other)
}
