// One direction of a session: an Outbox at one end, and an Inbox at the other.
//
// A message is its size, in two bytes, and then its contents, padded to a whole number of cells.
// Cells are numbered from the start of the session, whatever path they take, and each end keeps a
// ring of 64, so that one word describes them all. The Outbox frees a cell only when the app at the
// other end has read it. So the Inbox always has room for what's sent, and that's all the flow
// control there is.
import ./counter { advance }
import ./wire { Counter, Receipt, cell_size, max_cells }

part proofs/stream

const ring_cells = 64
const ring_size = ring_cells * cell_size
const prefix_size = 2

pub const max_message_size = ring_size - prefix_size

type Ring = [u8; ring_size]
type CellCount = Int where 0 <= it <= ring_cells

pub type SendError = too_large | full | finishing

SendError is Shown {
  fn text(self) -> Text {
    match self {
      :too_large => "a message can't be larger than {max_message_size} bytes"
      :full => "there's no room until the other end has read earlier messages"
      :finishing => "the session is finishing, and takes no more messages"
    }
  }
}

// Consecutive cells that fit in one packet, and don't wrap around the ring.
pub data Run { first: Counter, count: RunSize } where first % ring_cells + count <= ring_cells
type RunSize = Int where 0 <= it <= max_cells

pub const no_cells = Run { first: 0, count: 0 }

// In each mask, bit i is about cell start + i.
pub type Outbox {
  start: Counter = 0,
  count: CellCount = 0,
  held: u64 = 0,    // The other end has these, but its app hasn't read them.
  unsent: u64 = 0,  // These are waiting to be sent, or to be sent again.
  ring: Ring = [0; ring_size],
  pub readonly sent: ProofOnly<List<List<u8>>> = proof_only([]),  // Every message that was pushed.
}
  claim @start + @count < 1 << 48
  claim every i in @count..64 { not has_bit(@unsent, i) and not has_bit(@held, i) }
  claim every i in 0..64 { not (has_bit(@unsent, i) and has_bit(@held, i)) }
  // The ring has the end of the stream, from the first cell that hasn't been freed.
  claim stream_of(@sent).size == (@start + @count) * cell_size
  claim every at in @start * cell_size..stream_of(@sent).size {
    @ring[at % ring_size] == stream_of(@sent)[at]
  }
  claim every message in @sent { message.size <= max_message_size }
  claim is_boundary(@sent, @start)

pub fn Outbox.new() -> Outbox { Outbox {} }

pub fn Outbox.push(edit self, message: [u8]) fails SendError {
  claim if fails { identical(self, old self) }
  claim if succeeds {
    @sent == old @sent + [message] and @receipt() == (old self).receipt()
  }

  // A message is refused only if it's too large, or would make more than 4 KiB unread.
  claim fails == (old @count * 64 + 2 + message.size > 4096)

  if message.size > max_message_size { fail :too_large }
  needed = cells_for(message.size)
  if needed > ring_cells - @count { fail :full }

  first = @start + @count
  write_message(edit @ring, first, advance(first, needed), message)
  @sent = proof_only(@sent + [message])
  @unsent |= low_bits(@count + needed) & ~low_bits(@count)
  @count += needed
}

// Writes a message to the cells from first up to end.
fn write_message(edit ring: Ring, first: Counter, end: Counter, message: [u8]) {
  proved require message.size <= max_message_size and end == first + cells_for(message.size)
  claim every at in (end - ring_cells) * cell_size..end * cell_size {
    if at >= 0 {
      ring[at % ring_size]
        == if at < first * cell_size {
          (old ring)[at % ring_size]
        } else {
          framed(message)[at - first * cell_size]
        }
    }
  }

  // The padding is cleared so that it doesn't repeat part of an earlier message.
  last_at = offset_of(end - 1)
  ring[last_at..last_at + cell_size].fill(0)

  ring.store_le16(offset_of(first), u16(message.size))
  at = offset_of(first) + prefix_size
  before_wrap = min(message.size, ring_size - at)
  ring[at..at + before_wrap].copy_from(message[..before_wrap])
  ring[..message.size - before_wrap].copy_from(message[before_wrap..])
}

// Returns the earliest cells that are waiting, and counts them as sent. The run may be empty.
pub fn Outbox.take_run(edit self) -> Run {
  claim (result.count > 0) == (old @unsent != 0)
  claim identical(self, Outbox { ..old self, unsent: @unsent })
  claim @has_run(result)
  claim every cell: Counter {
    @is_unsent(cell)
      == ((old self).is_unsent(cell) and not result.first <= cell < result.first + result.count)
  }

  claim result.count == 0 or @backlog() < (old self).backlog()

  if @unsent == 0 { return no_cells }
  skipped = @unsent.trailing_zeros()
  first = @start + skipped
  before_wrap = ring_cells - first % ring_cells
  count = min(trailing_ones(@unsent >> skipped), min(before_wrap, max_cells))
  prove count > 0 and has_bit(@unsent, skipped + count - 1)
  @unsent = without_bits(@unsent, skipped, count)
  Run { first, count }
}

pub fn Outbox.cells(self, run: Run) -> [u8] {
  claim result.size == run.count * cell_size
  claim if @has_run(run) { are_cells_of(@sent, run.first, result) }

  at = offset_of(run.first)
  @ring[at..at + run.count * cell_size]
}

// Takes in a receipt, which may be late or repeated. Returns true if it covers the oldest cell that
// was missing. A receipt for cells that don't exist, or for part of a message, can only be from a
// broken peer, and is ignored.
pub fn Outbox.acknowledge(edit self, receipt: Receipt) -> Bool {
  claim @sent == old @sent and (@start == old @start or @start == receipt.read)

  // A receipt for whole messages is never ignored, unless a later one has arrived.
  claim @start >= old @start and (@start >= receipt.read or not is_boundary(@sent, receipt.read))

  // A cell only counts as having arrived if a receipt has said so.
  claim every cell: Counter {
    if covers(@receipt(), cell) { covers((old self).receipt(), cell) or covers(receipt, cell) }
  }

  freed = receipt.read - @start
  if not 0 <= freed <= @count or not @is_between_messages(receipt.read) { return false }

  missing_before = @first_missing()
  @start = receipt.read
  @count -= freed
  @held = (shift_out(@held, freed) | receipt.held) & low_bits(@count)
  @unsent = shift_out(@unsent, freed) & ~@held
  @first_missing() > missing_before
}

fn Outbox.is_between_messages(self, cell: Counter) -> Bool {
  proved require @start <= cell <= @total_cells()
  claim result == is_boundary(@sent, cell)
  claim terminates

  // This is the usual case, and doesn't have to bring the ring into the cache.
  if cell == @total_cells() { return true }

  var next = @start
  while next < cell {
    decreases cell - next

    // It steps from one message to the next, so it passes a cell only if that's inside one.
    invariant next <= cell or not is_boundary(@sent, cell)

    proof steps_to_next_message(@sent, next, cell)
    next += cells_for(@size_at(next))
  }

  next == cell
}

// Returns the messages that aren't known to have been read, oldest first.
pub fn Outbox.unconfirmed(self) -> List<List<u8>> {
  claim result == @sent[count_before(@sent, @start)..]
  claim terminates

  var messages = List<List<u8>>(), next = @start
  while next < @total_cells() {
    decreases @total_cells() - next
    invariant messages == @sent[count_before(@sent, @start)..count_before(@sent, next)]

    proof steps_to_next_message(@sent, next, next)
    size = @size_at(next)
    messages.push(List.filled_by(size, i => @ring[(offset_of(next) + prefix_size + i) % ring_size]))
    next += cells_for(size)
  }

  messages
}

// Returns the size of the message that begins at this cell.
fn Outbox.size_at(self, cell: Counter) -> Size {
  proved require @start <= cell < @total_cells() and is_boundary(@sent, cell)
  claim result == @sent.get(count_before(@sent, cell))?.size

  proof steps_to_next_message(@sent, cell, cell)
  Int(@ring.load_le16(offset_of(cell)))
}

// Marks every cell that isn't known to have arrived, so that it's sent again.
pub fn Outbox.resend_missing(edit self) {
  claim identical(self, Outbox { ..old self, unsent: @unsent }) and @is_resending()
  claim if (old self).has_unsent() { @has_unsent() }

  @unsent = low_bits(@count) & ~@held
}

// Returns how many cells have ever been pushed.
pub fn Outbox.total_cells(self) -> Counter { @start + @count }

pub fn Outbox.has_unsent(self) -> Bool { @unsent != 0 }

// Whether the app at the other end has read every message.
pub fn Outbox.is_empty(self) -> Bool { @count == 0 }

// Whether every message has arrived, though some may not have been read.
pub fn Outbox.has_all_arrived(self) -> Bool { @held == low_bits(@count) }

fn Outbox.first_missing(self) -> Int { @start + trailing_ones(@held) }

pub type Inbox { start: Counter = 0, held: u64 = 0, ring: Ring = [0; ring_size] }

pub fn Inbox.new() -> Inbox { Inbox {} }

// Keeps the cells that haven't arrived before, and returns true if there were any.
pub fn Inbox.store(edit self, first: Counter, cells: [u8]) -> Bool {
  claim @has_stored(old self, first, cells)

  held_before = @held
  for i in 0..cells.size / cell_size {
    // The first i cells have been stored.
    invariant @has_stored(old self, first, cells[..i * cell_size])

    bit = first + i - @start
    if 0 <= bit < ring_cells and ((@held >> bit) & 1) == 0 {
      at = offset_of(first + i)
      @ring[at..at + cell_size].copy_from(cells[i * cell_size..(i + 1) * cell_size])
      @held |= u64(1) << bit
    }
  }

  @held != held_before
}

// Moves the next message to the start of out and returns its size, if all of it has arrived. If a
// broken peer gives a size that's too large, its message is never complete.
pub fn Inbox.pop(edit self, edit out: [u8; max_message_size]) -> Size? {
  claim (result is not none) == (old self).has_next_message()
  claim if result is some(size) {
    size <= max_message_size and @has_popped(old self, out[..size])
  } else {
    identical(self, old self)
  }

  if (@held & 1) == 0 { return none }
  size = Int(@ring.load_le16(offset_of(@start)))
  needed = cells_for(size)
  if needed > trailing_ones(@held) { return none }

  at = offset_of(@start) + prefix_size
  before_wrap = min(size, ring_size - at)
  out[..before_wrap].copy_from(@ring[at..at + before_wrap])
  out[before_wrap..size].copy_from(@ring[..size - before_wrap])

  @start = advance(@start, needed)
  @held = shift_out(@held, needed)
  size
}

pub fn Inbox.receipt(self) -> Receipt { Receipt { read: @start, held: @held } }

fn cells_for(message_size: Size) -> Int { (prefix_size + message_size + cell_size - 1) / cell_size }

fn offset_of(cell: Size) -> Size { cell % ring_cells * cell_size }

fn trailing_ones(mask: u64) -> CellCount {
  claim not has_bit(mask, result) and every i in 0..64 { i >= result or has_bit(mask, i) }

  (~mask).trailing_zeros()
}

fn low_bits(count: CellCount) -> u64 {
  claim every i in 0..64 { has_bit(result, i) == (i < count) }

  if count == 64 { ~u64(0) } else { (u64(1) << count) - 1 }
}

fn shift_out(mask: u64, count: CellCount) -> u64 {
  claim every i in 0..64 { has_bit(result, i) == has_bit(mask, i + count) }

  if count == 64 { 0 } else { mask >> count }
}

fn without_bits(mask: u64, first: Int, count: CellCount) -> u64 {
  require 0 <= first < 64
  claim every i in 0..64 {
    has_bit(result, i) == (has_bit(mask, i) and not first <= i < first + count)
  }

  mask & ~(low_bits(count) <<% first)
}
