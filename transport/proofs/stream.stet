// The words that the claims about an Outbox and an Inbox use.
part of stream

// A message as it's sent: its size, its contents and its padding.
pub spec fn framed(message: [u8]) -> [u8] {
  opaque

  claim result.size == (message.size + 65) / 64 * 64
  claim result[0] == message.size % 256 and result[1] == message.size / 256 % 256
  claim every at in 2..result.size { result[at] == (message.get(at - 2) else 0) }

  prefix = [u8(message.size % 256), u8(message.size / 256 % 256)]
  prefix + message + repeated_byte(0, 63 - (message.size + 65) % 64)
}

// All of one direction's cells, from the start of the session.
pub spec fn stream_of(messages: [List<u8>]) -> [u8] {
  last = messages.last() else return []
  stream_of(messages[..messages.size - 1]) + framed(last)
}

// How many of the messages lie wholly before this cell.
pub spec fn count_before(messages: [List<u8>], cell: Int) -> Int {
  claim 0 <= result <= messages.size

  if messages.is_empty() or stream_of(messages).size <= cell * cell_size { return messages.size }
  count_before(messages[..messages.size - 1], cell)
}

// Whether this cell is the first of a message, or just past the last.
pub spec fn is_boundary(messages: [List<u8>], cell: Int) -> Bool {
  stream_of(messages[..count_before(messages, cell)]).size == cell * cell_size
}

// Whether these bytes are whole cells of the messages' stream, starting with this one.
pub spec fn are_cells_of(messages: [List<u8>], first: Int, cells: [u8]) -> Bool {
  cells.size % cell_size == 0
    and (cells.is_empty() or appears_at(stream_of(messages), cells, first * cell_size))
}

// Whether a receipt says that this cell has arrived.
pub spec fn covers(receipt: Receipt, cell: Int) -> Bool {
  cell < receipt.read or has_bit(receipt.held, cell - receipt.read)
}

// What the outbox believes that the other end has.
pub spec fn Outbox.receipt(self) -> Receipt { Receipt { read: @start, held: @held } }

pub spec fn Outbox.is_unsent(self, cell: Int) -> Bool { has_bit(@unsent, cell - @start) }

// This gets smaller with each run that's taken.
pub spec fn Outbox.backlog(self) -> Int { @unsent }

pub spec fn Outbox.has_run(self, run: Run) -> Bool {
  run.count == 0 or (@start <= run.first and run.first + run.count <= @start + @count)
}

// Whether every cell that no receipt has covered is waiting to be sent.
pub spec fn Outbox.is_resending(self) -> Bool {
  every cell in 0..@start + @count { covers(@receipt(), cell) or @is_unsent(cell) }
}

// Whether a cell has arrived. It may have been read too.
pub spec fn Inbox.has(self, cell: Int) -> Bool { covers(@receipt(), cell) }

// Returns the byte at this offset in the stream, if its cell has arrived and hasn't been read.
pub spec fn Inbox.byte(self, at: Int) -> u8? {
  if at >= @start * cell_size and @has(at / cell_size) { @ring[at % ring_size] } else { none }
}

// It has gained those of the cells that it had room for, and none that it had has changed.
pub spec fn Inbox.has_stored(self, before: Inbox, first: Int, cells: [u8]) -> Bool {
  @start == before.start
    and (every cell in @start..@start + ring_cells {
      @has(cell) == (before.has(cell) or first <= cell < first + cells.size / cell_size)
    })
    and every at in @start * cell_size..(@start + ring_cells) * cell_size {
      if @has(at / cell_size) {
        @byte(at) == (before.byte(at) else cells.get(at - first * cell_size))
      }
    }
}

// The size that the next message's first cell gives, if that has arrived.
spec fn Inbox.next_size(self) -> Int? {
  low = @byte(@start * cell_size) else return none
  high = @byte(@start * cell_size + 1) else return none
  low + 256 * high
}

pub spec fn Inbox.has_next_message(self) -> Bool {
  opaque
  size = @next_size() else return false
  every cell in @start..@start + (size + 65) / 64 { @has(cell) }
}

// This message was next, and only its cells have been given up.
pub spec fn Inbox.has_popped(self, before: Inbox, message: [u8]) -> Bool {
  opaque
  before.next_size() == message.size
    and @start == before.start + (message.size + 65) / 64
    and (every i, byte in message { before.byte(before.start * cell_size + 2 + i) == byte })
    and @ring == before.ring
    and every cell in before.start..@start + ring_cells { @has(cell) == before.has(cell) }
}

pub proof fn appears_in_stream(sent: [List<u8>], index: Int) {
  require 0 <= index < sent.size
  decreases sent.size
  claim appears_at(stream_of(sent), framed(sent[index]), stream_of(sent[..index]).size)

  if index < sent.size - 1 { appears_in_stream(sent[..sent.size - 1], index) }
}

// A message lies wholly before a cell exactly if it ends by then.
pub proof fn counts_those_that_end(sent: [List<u8>], count: Int, cell: Int) {
  require 0 <= count <= sent.size and cell >= 0
  decreases sent.size
  claim (count <= count_before(sent, cell)) == (stream_of(sent[..count]).size <= cell * cell_size)
  claim if stream_of(sent[..count]).size == cell * cell_size { count == count_before(sent, cell) }

  if count < sent.size { counts_those_that_end(sent[..sent.size - 1], count, cell) }
}

// The next message begins where this one's cells end, and there's no boundary in between.
proof fn steps_to_next_message(sent: [List<u8>], cell: Int, later: Int) {
  require is_boundary(sent, cell) and 0 <= cell * cell_size < stream_of(sent).size

  spec index = count_before(sent, cell)
  claim index < sent.size and appears_at(stream_of(sent), framed(sent[index]), cell * cell_size)
  spec next = cell + (sent[index].size + 65) / 64
  claim is_boundary(sent, next) and count_before(sent, next) == index + 1
  claim if cell < later < next { not is_boundary(sent, later) }
}
