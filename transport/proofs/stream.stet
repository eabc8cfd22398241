// The words that the claims about an Outbox and an Inbox use.
part of stream

// A message as it's sent: its size, its contents and its padding.
pub spec fn framed(message: [u8]) -> [u8] {
  opaque

  claim result.size == (message.size + 65) / 64 * 64
  claim result[0] == message.size % 256 and result[1] == message.size / 256 % 256
  claim every at in 2..result.size { result[at] == (message.get(at - 2) else 0) }

  prefix = [u8(message.size % 256), u8(message.size / 256 % 256)]
  prefix + message + repeated_byte(0, 63 - (message.size + 65) % 64)
}

// All of one direction's cells, from the start of the session.
pub spec fn stream_of(messages: [List<u8>]) -> [u8] {
  last = messages.last() else return []
  stream_of(messages[..messages.size - 1]) + framed(last)
}

// Whether these bytes are whole cells of the messages' stream, starting with this one.
pub spec fn are_cells_of(messages: [List<u8>], first: Int, cells: [u8]) -> Bool {
  cells.size % cell_size == 0
    and (cells.is_empty() or appears_at(stream_of(messages), cells, first * cell_size))
}

// Whether a receipt says that this cell has arrived.
pub spec fn covers(receipt: Receipt, cell: Int) -> Bool {
  cell < receipt.read or has_bit(receipt.held, cell - receipt.read)
}

// What the outbox believes that the other end has.
pub spec fn Outbox.receipt(self) -> Receipt { Receipt { read: @start, held: @held } }

pub spec fn Outbox.is_unsent(self, cell: Int) -> Bool { has_bit(@unsent, cell - @start) }

pub spec fn Outbox.has_run(self, run: Run) -> Bool {
  run.count == 0 or (@start <= run.first and run.first + run.count <= @start + @count)
}

// Whether every cell that no receipt has covered is waiting to be sent.
pub spec fn Outbox.is_resending(self) -> Bool {
  every cell in 0..@start + @count { covers(@receipt(), cell) or @is_unsent(cell) }
}
