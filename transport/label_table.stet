// Finds a session's slot by its label: a hash table of fixed size, with linear probing.
//
// An entry is one word, which holds half of a label and a slot. So a lookup only proposes slots,
// and the packet's tag decides among them. Labels come from the server's own keys, so they need no
// hashing, and a phone can't choose ones that collide.

pub type Slot = u32 where it < 0xffff_ffff
pub type Room = Int where 1 <= it <= 1 << 31

const empty: u64 = 0

pub type LabelTable { entries: List<u64>, count: Size } where entries.size >= 2

// The table is never more than half full, so a search is short, and always ends.
pub fn LabelTable.new(room: Room) -> LabelTable {
  var size = 2
  while size < 2 * room { size *= 2 }
  LabelTable { entries: List.filled(size, empty), count: 0 }
}

pub fn LabelTable.insert(edit self, label: u64, slot: Slot) {
  require @count < @entries.size / 2

  var at = @home(label)
  while @entries[at] != empty { at = @after(at) }
  @entries[at] = entry_for(label, slot)
  @count += 1
}

// Removes a label that was inserted with this slot.
pub fn LabelTable.remove(edit self, label: u64, slot: Slot) {
  var gap = @home(label)
  while @entries[gap] != entry_for(label, slot) {
    if @entries[gap] == empty { panic("a label is only removed after it was inserted") }
    gap = @after(gap)
  }

  // Later entries move back to close the gap. With tombstones, rotation would fill the table.
  var at = @after(gap)
  while @entries[at] != empty {
    if @distance(@home(@entries[at]), at) >= @distance(gap, at) {
      @entries[gap] = @entries[at]
      gap = at
    }

    at = @after(at)
  }

  @entries[gap] = empty
  @count -= 1
}

// Tries each slot that may have this label, and returns the first result that isn't none.
pub inline fn LabelTable.find<T>(self, label: u64, attempt: fn(Slot) -> T?) -> T? {
  var at = @home(label)
  while @entries[at] != empty {
    entry = @entries[at]
    if u32.wrap(entry) == u32.wrap(label) and attempt(slot_in(entry)) is some(found) {
      return found
    }

    at = @after(at)
  }

  none
}

fn entry_for(label: u64, slot: Slot) -> u64 { u64(u32.wrap(label)) | ((u64(slot) + 1) << 32) }

fn slot_in(entry: u64) -> Slot { u32((entry >> 32) - 1) }

// A label and its entry have the same low half, and so the same home.
fn LabelTable.home(self, label: u64) -> Size { Int(u32.wrap(label)) & (@entries.size - 1) }

fn LabelTable.after(self, at: Size) -> Size { (at + 1) & (@entries.size - 1) }

fn LabelTable.distance(self, start: Size, end: Size) -> Size {
  (end + @entries.size - start) & (@entries.size - 1)
}
