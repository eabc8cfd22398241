// What the server's proofs say about its label table and its free slots.
part of server

spec fn is_open_in(record: Record?) -> Bool { record?.session.is_closed == false }

// Whether a slot has the session that it had before, with nothing gained and no change to its mail.
spec fn was_only_polled(record: Record?, before: Record?) -> Bool {
  Record { serial, opened, session, .. } = record else return before is none
  earlier = before else return false
  serial == earlier.serial
    and opened == earlier.opened
    and session.keys() == earlier.session.keys()
    and session.close_reason() == earlier.session.close_reason()
    and session.mail() == earlier.session.mail()
    and session.paths.has_gained_nothing(earlier.session.paths)
    and session.has_heard_nothing(earlier.session)
}

// The list has each slot that isn't open, once. Those that have never been used come first.
spec fn lists_free_slots(vacant: [Slot], records: [Record?]) -> Bool {
  (every slot in vacant { slot < records.size and not is_open_in(records[slot]) })
    and (every slot: Slot {
      if records.get(slot) is some(none) { vacant.has(slot) }
    })
    and every j in 0..vacant.size {
      every i in 0..j {
        vacant[i] != vacant[j] and (records[vacant[i]] is none or records[vacant[j]] is not none)
      }
    }
}

spec fn has_window(labels: LabelTable, slot: Slot, record: Record?) -> Bool {
  Record { first_label, session, .. } = record
    else return every half: u32 { labels.copies(half, slot) == 0 }

  has_labels(labels, slot, session.keys(), first_label, first_label + window_size)
}

// The table has this slot under just the labels with these numbers. Two may share their low half.
spec fn has_labels(
  labels: LabelTable,
  slot: Slot,
  keys: SessionKeys,
  start: Int,
  end: Int,
) -> Bool {
  every half: u32 {
    labels.copies(half, slot) == count_labels(keys, half, start, end)
  }
}

spec fn count_labels(keys: SessionKeys, half: u32, start: Int, end: Int) -> Int {
  claim result >= 0

  range_list(start, end).count(number => half_of(keys, number) == half)
}

spec fn half_of(keys: SessionKeys, number: Int) -> u32 {
  if 0 <= number < 1 << 56 { u32.wrap(keys.label(number)) } else { 0 }
}

spec fn keeps_other_slots(labels: LabelTable, before: LabelTable, slot: Slot) -> Bool {
  labels.room() == before.room() and every half: u32 {
    every other: Slot {
      other == slot or labels.copies(half, other) == before.copies(half, other)
    }
  }
}

proof fn counts_first_label(keys: SessionKeys, start: Int, end: Int) {
  require start < end
  claim every half: u32 {
    count_labels(keys, half, start, end)
      == count_labels(keys, half, start + 1, end) + Int(half_of(keys, start) == half)
  }
}

proof fn finds_expected(
  labels: LabelTable,
  slot: Slot,
  record: Record,
  datagram: [u8],
  label: u64,
) {
  require has_window(labels, slot, record) and record.session.expects(datagram)
  require record.first_label == window_start(record.session.highest_label)
    and wire.label_of(datagram) == label
  claim labels.copies(u32.wrap(label), slot) > 0

  (keys, start) = (record.session.keys(), record.first_label)
  prove every number in start..start + window_size {
    count_labels(keys, half_of(keys, number), start, start + window_size) > 0
  }
}
