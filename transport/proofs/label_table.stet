// What the label table's proofs say about its entries.
part of label_table

spec fn is_table_size(size: Int) -> Bool { 2 <= size <= 1 << 32 and size & (size - 1) == 0 }

// How far it is from one index to another, going forward and around the end.
spec fn steps(start: Int, end: Int, size: Int) -> Int {
  if start <= end { end - start } else { end + size - start }
}

spec fn is_filled(entries: [u64], start: Int, end: Int) -> Bool {
  every at in 0..entries.size {
    if steps(start, at, entries.size) < steps(start, end, entries.size) { entries[at] != empty }
  }
}

// Nothing is empty between an entry's home and its place, so a search gets that far.
spec fn has_no_gaps(entries: [u64]) -> Bool {
  entries.size <= 1 << 32 and every at, entry in entries {
    entry == empty or is_filled(entries, home(entry, entries.size), at)
  }
}

spec fn first_empty(entries: [u64]) -> Int {
  require entries.count_of(empty) > 0
  claim 0 <= result < entries.size and entries[result] == empty

  entries.find_where(entry => entry == empty) else 0
}
