// What one end of a session holds of its messages, leaving out paths and timers. This is only for
// claims. Each call of a Server or a Client says which of these steps it takes, and laws/ shows
// that no series of them can lose, repeat or alter a message.
import ./stream { Inbox, are_cells_of, covers, stream_of }
import ./wire { Counter, Packet, Receipt }

pub spec data Mail {
  sent: List<List<u8>>,  // Every message that the app has queued.
  confirmed: Receipt,    // What the other end is believed to have.
  inbox: Inbox,
}

pub spec fn Mail.is_new(self) -> Bool {
  @sent.is_empty() and @confirmed == Receipt {} and @inbox.receipt() == Receipt {}
}

// Whether the other end's app is believed to have read every message.
pub spec fn Mail.is_all_confirmed(self) -> Bool { @confirmed.read * 64 == stream_of(@sent).size }

pub spec fn Mail.with_message(self, message: [u8]) -> Mail {
  Mail { ..self, sent: @sent + [message] }
}

// Whether a packet's cells and receipt are true, as they then are for good.
pub spec fn Mail.could_send(self, packet: Packet) -> Bool {
  opaque
  are_cells_of(@sent, packet.header.first_cell, packet.cells)
    and is_true_of(packet.header.receipt, @inbox)
}

pub spec fn Mail.has_accepted(self, before: Mail, packet: Packet) -> Bool {
  opaque
  receipt = packet.header.receipt
  @sent == before.sent
    and @inbox.has_stored(before.inbox, packet.header.first_cell, packet.cells)
    and (@confirmed.read == before.confirmed.read or @confirmed.read == receipt.read)
    and every cell: Counter {
      if covers(@confirmed, cell) { covers(before.confirmed, cell) or covers(receipt, cell) }
    }
}

// The app has read a message of this size into out, or there was no whole one to read.
pub spec fn Mail.has_read(self, before: Mail, read: Size?, out: [u8]) -> Bool {
  size = read else return self == before and not @inbox.has_next_message()
  size <= out.size
    and self == Mail { ..before, inbox: @inbox }
    and @inbox.has_popped(before.inbox, out[..size])
}

pub spec fn is_true_of(receipt: Receipt, inbox: Inbox) -> Bool {
  receipt.read <= inbox.receipt().read and every cell: Counter {
    if covers(receipt, cell) { inbox.has(cell) }
  }
}
