// Finds a session's slot by its label: a hash table of fixed size, with linear probing.
//
// An entry is one word, which holds half of a label and a slot. So a lookup only proposes slots,
// and the packet's tag decides among them. Labels come from the server's own keys, so they need no
// hashing, and a phone can't choose ones that collide.

part proofs/label_table

pub type Slot = u32 where it < 0xffff_ffff
pub type Room = Int where 1 <= it <= 1 << 31

// A slot that may have a label, and how many entries to skip when looking for another.
pub data Match { slot: Slot, passed: Size }

const empty: u64 = 0

// The table is never more than half full, so a search is short, and always ends.
pub type LabelTable { entries: List<u64>, pub readonly count: Size } where entries.size >= 2
  claim is_table_size(@entries.size)
  claim @count == @entries.size - @entries.count_of(empty) and @count <= @room()
  claim every entry in @entries { entry == empty or entry >= 1 << 32 }
  claim has_no_gaps(@entries)

pub spec fn LabelTable.room(self) -> Int { @entries.size / 2 }

// How many times a label with this low half has been inserted with this slot, and not removed.
pub spec fn LabelTable.copies(self, half: u32, slot: Slot) -> Int {
  @entries.count_of(entry_for(half, slot))
}

// Whether a search for this half has yet to pass an entry with this slot.
pub spec fn LabelTable.is_ahead(self, half: u32, slot: Slot, passed: Int) -> Bool {
  any at, entry in @entries {
    entry == entry_for(half, slot)
      and steps(home(entry, @entries.size), at, @entries.size) >= passed
  }
}

pub fn LabelTable.new(room: Room) -> LabelTable {
  claim result.room() >= room and result.count == 0
  claim every half: u32 {
    every slot: Slot { result.copies(half, slot) == 0 }
  }

  var size = 2
  while size < 2 * room { size *= 2 }

  LabelTable { entries: List.filled(size, empty), count: 0 }
}

pub fn LabelTable.insert(edit self, label: u64, slot: Slot) {
  require @count < @entries.size / 2
  claim terminates
  claim @room() == (old self).room() and @count == old @count + 1
  claim every half: u32 {
    every each: Slot {
      @copies(half, each)
        == (old self).copies(half, each) + Int(half == u32.wrap(label) and each == slot)
    }
  }

  size = @entries.size
  entry = entry_for(u32.wrap(label), slot)
  spec free = first_empty(@entries)
  var at = home(entry, size)
  while @entries[at] != empty {
    decreases steps(at, free, size)
    invariant at < size and is_filled(@entries, home(entry, size), at)

    at = after(at, size)
  }

  @entries[at] = entry
  @count += 1
}

// Removes a label that was inserted with this slot.
pub fn LabelTable.remove(edit self, label: u64, slot: Slot) {
  proved require @copies(u32.wrap(label), slot) > 0
  claim never panics
  claim terminates
  claim @room() == (old self).room() and @count == old @count - 1
  claim every half: u32 {
    every each: Slot {
      @copies(half, each)
        == (old self).copies(half, each) - Int(half == u32.wrap(label) and each == slot)
    }
  }

  size = @entries.size
  entry = entry_for(u32.wrap(label), slot)
  spec target = @entries.find_where(each => each == entry) else 0
  var at = home(entry, size)
  while @entries[at] != entry {
    decreases steps(at, target, size)

    at = after(at, size)
  }

  close_gap(edit @entries, at)
  @count -= 1
}

// Empties an entry, and moves later ones back. With tombstones, rotation would fill the table.
fn close_gap(edit entries: [u64], start: Size) {
  proved require is_table_size(entries.size) and has_no_gaps(entries)
  proved require start < entries.size and entries[start] != empty and entries.count_of(empty) > 0
  claim terminates
  claim has_no_gaps(entries)
  claim every entry: u64 {
    entries.count_of(entry)
      == (old entries).count_of(entry) + Int(entry == empty) - Int(entry == (old entries)[start])
  }

  claim every entry in entries { entry == empty or (old entries).has(entry) }

  size = entries.size
  spec free = first_empty(entries)
  var gap = start, at = after(gap, size)
  while entries[at] != empty {
    decreases steps(at, free, size)
    invariant gap < size and at < size and entries[free] == empty and entries[gap] != empty
    invariant 0 < steps(gap, at, size) <= steps(gap, free, size)
    invariant has_no_gaps(entries)

    // The gap still holds a stale entry. Apart from that, only the first one has been removed.
    invariant every entry: u64 {
      entries.count_of(entry) - Int(entry == entries[gap])
        == (old entries).count_of(entry) - Int(entry == (old entries)[start])
    }

    invariant every i in 0..size {
      if 0 < steps(gap, i, size) < steps(gap, at, size) {
        steps(home(entries[i], size), i, size) < steps(gap, i, size)
      }
    }

    if distance(home(entries[at], size), at, size) >= distance(gap, at, size) {
      entries[gap] = entries[at]
      gap = at
    }

    at = after(at, size)
  }

  entries[gap] = empty
}

// Returns the next slot that may have this label, in a search that has passed this many entries.
pub fn LabelTable.find(self, label: u64, passed: Size) -> Match? {
  claim terminates
  claim if result is some(found) {
    @copies(u32.wrap(label), found.slot) > 0 and passed < found.passed <= 2 * @room()
  }

  // No slot is skipped.
  claim every slot: Slot {
    if @is_ahead(u32.wrap(label), slot, passed) {
      result is some(found)
        and (found.slot == slot or @is_ahead(u32.wrap(label), slot, found.passed))
    }
  }

  size = @entries.size
  start = home(label, size)
  for step in passed..size {
    invariant every slot: Slot {
      if @is_ahead(u32.wrap(label), slot, passed) { @is_ahead(u32.wrap(label), slot, step) }
    }

    entry = @entries[wrap(start + step, size)]
    if entry == empty { break }
    if u32.wrap(entry) == u32.wrap(label) {
      return Match { slot: slot_in(entry), passed: step + 1 }
    }
  }

  none
}

fn entry_for(half: u32, slot: Slot) -> u64 {
  claim result == half + ((slot + 1) << 32) and u32.wrap(result) == half

  u64(half) | ((u64(slot) + 1) << 32)
}

fn slot_in(entry: u64) -> Slot {
  proved require entry >= 1 << 32
  claim entry_for(u32.wrap(entry), result) == entry

  u32((entry >> 32) - 1)
}

// A label and its entry have the same low half, and so the same home.
fn home(label: u64, size: Size) -> Size {
  require size > 0
  claim result < size

  Int(u32.wrap(label)) & (size - 1)
}

fn after(at: Size, size: Size) -> Size {
  proved require is_table_size(size) and at < size
  claim result == if at + 1 < size { at + 1 } else { 0 }

  wrap(at + 1, size)
}

fn distance(start: Size, end: Size, size: Size) -> Size {
  proved require is_table_size(size) and start < size and end < size
  claim result == steps(start, end, size)

  wrap(end + size - start, size)
}

fn wrap(index: Size, size: Size) -> Size {
  proved require is_table_size(size) and index < 2 * size
  claim result == if index < size { index } else { index - size }

  index & (size - 1)
}
