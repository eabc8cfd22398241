import random

fn Inbox.next_message(edit self) -> List<u8>? {
  var out = [u8(0); max_message_size]
  size = try @pop(edit out)
  copy out[..size]
}

// Carries every waiting cell across, and returns how many there were.
fn flush(edit outbox: Outbox, edit inbox: Inbox) -> Int {
  var total = 0
  loop {
    run = outbox.take_run()
    if run.count == 0 { return total }
    _ = inbox.store(run.first, outbox.cells(run))
    total += run.count
  }
}

test "a message of an awkward size survives at every position in the ring" {
  size = each(0, 1, 62, 63, 126, 1086, 1087, max_message_size - 1, max_message_size)
  message = random.new(size).bytes(size)
  for start in 0..ring_cells {
    var outbox = Outbox { start }, inbox = Inbox { start }
    outbox.push(message)
    expect outbox.unconfirmed() == [message]
    _ = flush(edit outbox, edit inbox)
    expect inbox.next_message() == message and inbox.next_message() is none
  }
}

test "room comes back when a message is read, and not when it arrives" {
  var outbox = Outbox {}, inbox = Inbox {}
  expect outbox.push([u8(0); max_message_size + 1]) fails :too_large
  outbox.push([u8(0); max_message_size])
  _ = flush(edit outbox, edit inbox)
  expect outbox.acknowledge(inbox.receipt()) and outbox.has_all_arrived()
  expect outbox.push("") fails :full

  _ = inbox.next_message()
  _ = outbox.acknowledge(inbox.receipt())
  expect outbox.is_empty()
  expect outbox.push("") succeeds
}

test "only the cells that are missing are sent again" {
  var outbox = Outbox {}, inbox = Inbox {}
  outbox.push("lost")
  _ = outbox.take_run()
  outbox.push("arrives")
  _ = flush(edit outbox, edit inbox)
  expect inbox.next_message() is none
  expect not outbox.acknowledge(inbox.receipt())

  outbox.resend_missing()
  expect flush(edit outbox, edit inbox) == 1
  expect inbox.next_message() == "lost".bytes and inbox.next_message() == "arrives".bytes
}

test "a broken peer's receipts and sizes do no harm" (receipt: Receipt, first: Counter) {
  var outbox = Outbox {}, inbox = Inbox {}
  outbox.push("one cell")
  _ = outbox.acknowledge(receipt)
  expect outbox.count == if receipt.read == 1 { 0 } else { 1 }

  _ = inbox.store(first, [u8(0xff); ring_size])
  expect inbox.next_message() is none
}

test "a receipt for part of a message is ignored" {
  var outbox = Outbox {}
  messages = [List.filled(100, u8(0xff)), List.filled(190, u8(0xfe)), List<u8>()].list()
  for message in messages { outbox.push(message) }
  read = each(0..=7)
  _ = outbox.acknowledge(Receipt { read })
  confirmed = match read {
    2 => 1
    5 => 2
    6 => 3
    else => 0
  }

  expect outbox.unconfirmed() == messages[confirmed..]
}

data Sent { first: Counter, cells: List<u8> }

// The model is a list of messages. Anything that was ever sent may arrive at any later time.
test "messages come out as they went in, despite loss, repeats and reordering" (seed: u32) {
  var rng = random.new(seed), outbox = Outbox {}, inbox = Inbox {}
  var expected = Deque<List<u8>>(), packets = List<Sent>(), receipts = [Receipt {}].list()
  for _ in 0..400 {
    match rng.below(7) {
      0 => {
        message = rng.bytes(rng.below(if rng.chance(0.2) { max_message_size + 1 } else { 200 }))
        outbox.push(message) catch :full { continue }
        expected.push_back(message)
      }
      1 => {
        run = outbox.take_run()
        packets.push(Sent { first: run.first, cells: copy outbox.cells(run) })
      }
      2 => if rng.choice(packets.last_items(if rng.chance(0.8) { 2 } else { 99 })) is some(sent) {
        _ = inbox.store(sent.first, sent.cells)
      }
      3 => receipts.push(inbox.receipt())
      4 => _ = outbox.acknowledge(try rng.choice(receipts.last_items(3)))
      5 => if inbox.next_message() is some(message) { expect expected.pop_front() == message }
      else => if rng.chance(0.3) { outbox.resend_missing() }
    }

    expect outbox.unconfirmed().last_items(expected.size) == expected.map(message => message)
  }

  outbox.resend_missing()
  _ = flush(edit outbox, edit inbox)
  for message in expected { expect inbox.next_message() == message }
  _ = outbox.acknowledge(inbox.receipt())
  expect inbox.next_message() is none and outbox.is_empty()
}
