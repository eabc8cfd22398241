// Checks the rules from outside, by watching the traffic. It knows nothing of tokens or packet
// numbers, so that it can't share a mistake with the package.
import addr { Endpoint }
import random

import roam

// A datagram from the server that's larger than this has part of a message in it, or a reason.
const bare_size = 72

pub type Violation =
  | amplified(Endpoint)
  | message_to_unproven(Endpoint)
  | dragged_back(courier: Int)
  | mixed_timing(courier: Int)
  | wrong_message(courier: Int)
  | wrong_reason(courier: Int)
  | accepted_damage(courier: Int)
  | ended_early(courier: Int)
  | undelivered(messages: Int)
  | never_closed(phones: Int)

// The server's traffic with one address.
type Ledger { courier: Int, received: Int = 0, sent: Int = 0, is_proven: Bool = false }

pub type Ledgers { by_address: Map<Endpoint, Ledger> = Map(), closed: Set<Int> = Set() }

pub fn Ledgers.new() -> Ledgers { Ledgers {} }

// is_reply says that the phone had heard from the server at this address when it sent the datagram.
pub fn Ledgers.note_received(edit self, source: Endpoint, courier: Int, size: Int, is_reply: Bool) {
  edit ledger = @by_address.get_or_insert(source, Ledger { courier })
  ledger.received += size
  if is_reply { ledger.is_proven = true }
}

pub fn Ledgers.note_closed(edit self, courier: Int) { @closed.add(courier) }

// Returns the courier whose datagrams came from this address.
pub fn Ledgers.note_sent(edit self, to: Endpoint, datagram: [u8]) -> Int {
  edit ledger = @by_address.get(to) else fail Violation.amplified(to)
  ledger.sent += datagram.size
  if not ledger.is_proven {
    if ledger.sent > 3 * ledger.received { fail Violation.amplified(to) }
    is_bare = datagram.size <= bare_size
      or (@closed.has(ledger.courier) and datagram[bare_size..] == reason_for(ledger.courier))
    if not is_bare { fail Violation.message_to_unproven(to) }
  }

  ledger.courier
}

// One direction of one courier's messages. Their contents can be worked out again from the seed.
pub data Conversation { seed: Int, is_bulky: Bool, sent: Int = 0, read: Int = 0 }

// A phone sends positions, and the server sends orders, a few of which are as large as can be.
pub fn Conversation.message(self, index: Int) -> List<u8> {
  var rng = random.stream(@seed, index)
  limit = if not @is_bulky { 60 } else if rng.chance(0.9) { 600 } else { roam.max_message_size }
  rng.bytes(rng.between(0, limit))
}

pub fn Conversation.note_read(edit self, courier: Int, message: [u8]) {
  if @read == @sent or message != @message(@read) { fail Violation.wrong_message(courier) }
  @read += 1
}

// Returns what a courier's session is closed with, which may be of any size.
pub fn reason_for(courier: Int) -> List<u8> {
  var rng = random.new(courier)
  rng.bytes(rng.between(0, roam.max_reason_size))
}
