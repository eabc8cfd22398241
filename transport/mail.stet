// What one end of a session holds of its messages, leaving out paths and timers. This is only for
// claims. Each call of a Server or a Client says which of these steps it takes, and laws/ shows
// that no series of them can lose, repeat or alter a message.
import ./outcomes { Stage }
import ./stream { Inbox, are_cells_of, count_before, covers, is_boundary, stream_of }
import ./wire { Counter, Packet, Receipt }

pub spec data Mail {
  sent: List<List<u8>>,  // Every message that the app has queued.
  confirmed: Receipt,    // What the other end is believed to have.
  inbox: Inbox,
  is_finishing: Bool,
  their_total: Int?,  // How many cells the other end is believed to have in all.
}

pub spec fn Mail.is_new(self) -> Bool {
  @sent.is_empty()
    and @confirmed == Receipt {}
    and @inbox.receipt() == Receipt {}
    and not @is_finishing
    and @their_total is none
}

// Whether the other end's app is believed to have read every message.
pub spec fn Mail.is_all_confirmed(self) -> Bool { @confirmed.read * 64 == stream_of(@sent).size }

// The messages that the other end's app isn't known to have read.
pub spec fn Mail.unconfirmed(self) -> [List<u8>] { @sent[count_before(@sent, @confirmed.read)..] }

pub spec fn Mail.stage(self) -> Stage {
  if not @is_finishing { return :open }
  has_read_all = @their_total is some(total) and @inbox.receipt().read >= total
  if has_read_all and @is_all_confirmed() { :finished } else { :finishing }
}

pub spec fn Mail.is_no_earlier_than(self, before: Mail) -> Bool {
  self == before or Int(@stage()) >= Int(before.stage())
}

// Whether this end will never send more or fewer cells than that.
pub spec fn Mail.has_total(self, cells: Int) -> Bool {
  @is_finishing and cells * 64 == stream_of(@sent).size
}

pub spec fn Mail.finishing(self) -> Mail { Mail { ..self, is_finishing: true } }

pub spec fn Mail.with_message(self, message: [u8]) -> Mail {
  Mail { ..self, sent: @sent + [message] }
}

// Whether a packet's cells, total and receipt are true, as they then are for good.
pub spec fn Mail.could_send(self, packet: Packet) -> Bool {
  opaque
  are_cells_of(@sent, packet.header.first_cell, packet.cells)
    and is_true_of(packet.header.receipt, @inbox)
    and if packet.header.total_cells() is some(total) { @has_total(total) }
}

pub spec fn Mail.has_accepted(self, before: Mail, packet: Packet) -> Bool {
  opaque
  receipt = packet.header.receipt
  @sent == before.sent
    and @their_total == (before.their_total else packet.header.total_cells())
    and @is_finishing == (before.is_finishing or @their_total is not none)
    and @inbox.has_stored(before.inbox, packet.header.first_cell, packet.cells)
    and (@confirmed.read >= receipt.read or not is_boundary(@sent, receipt.read))
    and (@confirmed.read == before.confirmed.read or @confirmed.read == receipt.read)
    and every cell: Counter {
      if covers(@confirmed, cell) { covers(before.confirmed, cell) or covers(receipt, cell) }
    }
}

// The app has read a message of this size into out, or there was no whole one to read.
pub spec fn Mail.has_read(self, before: Mail, read: Size?, out: [u8]) -> Bool {
  size = read else return self == before and not @inbox.has_next_message()
  size <= out.size
    and self == Mail { ..before, inbox: @inbox }
    and @inbox.has_popped(before.inbox, out[..size])
}

pub spec fn is_true_of(receipt: Receipt, inbox: Inbox) -> Bool {
  receipt.read <= inbox.receipt().read and every cell: Counter {
    if covers(receipt, cell) { inbox.has(cell) }
  }
}
