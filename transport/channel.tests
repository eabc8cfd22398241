import ./helpers { at, store }

fn any_path() -> Path { Path(store, 0) }

// Carries the packet that's due to the other end, and returns its header.
fn Channel.deliver(edit self, edit receiver: Channel, now: MonotonicTime) -> Header? {
  Draft { header, run } = try @next_packet(any_path(), true, now)
  receiver.hear(store, header, now)
  receiver.end_backoff()
  receiver.accept(Packet { header, cells: @cells(run), reason: [] }, now)
  header
}

fn Channel.lose(edit self, now: MonotonicTime) -> Bool {
  @next_packet(any_path(), true, now) is not none
}

fn Channel.read_text(edit self) -> Text? {
  var out = [u8(0); max_message_size]
  size = try @read(edit out)
  out[..size].utf8_lossy()
}

fn Channel.next_time(self) -> MonotonicTime? { @deadline(any_path(), true) }

test "a lost message is resent with backoff, and then both ends go quiet" {
  var sender = Channel(), receiver = Channel()
  sender.send("order 7")
  expect sender.lose(at(0s)) and sender.next_time() == at(500ms) and not sender.lose(at(499ms))
  expect sender.lose(at(500ms)) and sender.next_time() == at(1500ms)

  _ = sender.deliver(edit receiver, at(1500ms))
  expect receiver.read_text() == "order 7"
  _ = receiver.deliver(edit sender, at(1500ms))
  expect sender.next_time() is none and receiver.next_time() is none
}

test "a full sender recovers when the receipt that makes room is lost" {
  var sender = Channel(), receiver = Channel()
  sender.send([u8('x'); max_message_size])
  while sender.deliver(edit receiver, at(0s)) is not none {}
  _ = receiver.deliver(edit sender, at(0s))
  expect receiver.read_text() is not none and receiver.lose(at(0s))
  expect sender.send("next") fails :full

  _ = sender.deliver(edit receiver, at(500ms))
  _ = receiver.deliver(edit sender, at(500ms))
  expect sender.send("next") succeeds
}

test "a sender backs off from a receiver that answers but doesn't read" {
  var sender = Channel(), receiver = Channel()
  sender.send("unread")
  for time in [0s, 500ms, 1500ms, 3500ms] {
    expect (try sender.next_time()) <= at(time)
      and sender.deliver(edit receiver, at(time)) is not none
    _ = receiver.deliver(edit sender, at(time))
  }

  expect sender.next_time() == at(7500ms)
  sender.send("a new message gets a fresh timer")
  expect sender.lose(at(4s)) and sender.next_time() == at(4500ms)
}

test "a path that isn't validated carries pings but no cells" {
  var sender = Channel()
  sender.send("order 7")
  expect sender.next_packet(any_path(), false, at(0s)) is none
  sender.ask()
  ping = try sender.next_packet(any_path(), false, at(0s), :prompt)
  expect ping.header.wants_reply and ping.run.count == 0
  expect sender.deadline(any_path(), false, :prompt) == at(500ms)
}

test "the time that a reply was held isn't part of the round trip" {
  var sender = Channel(), receiver = Channel(), path = any_path()
  sender.send("order 7")
  _ = sender.deliver(edit receiver, at(0s))
  path.measure(store, try receiver.deliver(edit sender, at(300ms)), at(340ms))
  expect path.timing?.round_trip == 40ms

  _ = receiver.read_text()
  expect (try receiver.deliver(edit sender, at(1s))).echoed_stamp is none
}
