// What the two ends of a session have in common: messages in each direction, replies, and the timer
// that resends. Its owner chooses the path, and says whether the timer is needed for pings too.
//
// There's no congestion window, since all of a ring is smaller than TCP's first window. A timeout
// resends whatever is missing, and the next timeout is twice as long.
//
// Once an end is finishing, each of its packets says how many cells it will ever send, and an end
// that's told so is finishing too. Each asks for the other's total until it has it, so a total
// needs no receipt.
import addr { Endpoint }

import ./counter { advance }
import ./mail { Mail }
import ./outcomes { Stage }
import ./path { Path, stamp_at }
import ./stream { Inbox, Outbox, Run, SendError, max_message_size, no_cells }
import ./timer { Pings, Timer }
import ./wire { Counter, Header, Packet, cell_size }

// What a reply needs from the newest packet.
type Heard { via: Endpoint, path_id: u16, stamp: u32, time: MonotonicTime, wants_reply: Bool }

// A packet that's ready to seal, with its cells still in the ring.
pub data Draft { header: Header, run: Run }

pub type Channel {
  pub readonly next_number: Counter = 0,
  pub readonly timer: Timer = Timer(),
  heard: Heard? = none,
  owes_reply: Bool = false,
  outbox: Outbox = Outbox(),
  inbox: Inbox = Inbox(),
  is_finishing: Bool = false,
  their_total: Int? = none,  // How many cells the other end will ever send.
}
  claim @is_finishing or @their_total is none
  claim every pub method except [send, finish, read, accept] { @mail() == (old self).mail() }
  claim every pub method { @mail().is_no_earlier_than((old self).mail()) }

pub spec fn Channel.mail(self) -> Mail {
  Mail {
    sent: @outbox.sent,
    confirmed: @outbox.receipt(),
    inbox: @inbox,
    is_finishing: @is_finishing,
    their_total: @their_total,
  }
}

spec fn Channel.own_total(self) -> Int? {
  if @is_finishing { @outbox.total_cells() } else { none }
}

// Whether everything that isn't known to have arrived is waiting to be sent.
pub spec fn Channel.is_resending(self) -> Bool { @outbox.is_resending() }

pub fn Channel.new() -> Channel { Channel {} }

pub fn Channel.send(edit self, message: [u8], pings: Pings = :off) fails SendError {
  claim if fails {
    identical(self, old self)
  } else {
    @mail() == (old self).mail().with_message(message)
  }

  claim (fails :finishing) == @is_finishing

  if @is_finishing { fail :finishing }
  was_settled = @outbox.has_all_arrived()
  @outbox.push(message)
  if was_settled { @timer.prepare_for_message(pings) }
}

// Accepts no more messages, and tells the other end. Returns false if it was already finishing.
pub fn Channel.finish(edit self, pings: Pings = :off) -> Bool {
  claim @mail() == (old self).mail().finishing() and result == not old @is_finishing
  claim result or identical(self, old self)

  if @is_finishing { return false }
  @is_finishing = true

  // If the timer was only waiting for room, it may have backed off a long way.
  if @outbox.has_all_arrived() and pings is :off { @timer.restart() } else { @timer.ask() }
  true
}

pub fn Channel.stage(self) -> Stage {
  claim result == @mail().stage()

  if not @is_finishing { return :open }
  has_read_all = @their_total is some(total) and @inbox.receipt().read >= total
  if has_read_all and @outbox.is_empty() { :finished } else { :finishing }
}

pub fn Channel.read(edit self, edit out: [u8; max_message_size]) -> Size? {
  claim if result is some(size) { size <= max_message_size }
  claim @mail().has_read((old self).mail(), result, out)

  size = try @inbox.pop(edit out)
  @owes_reply = true  // The other end may be waiting for the room.
  size
}

// Takes the cells, the total and the receipt from any authentic packet, however late it is. A
// receipt for more cells puts off the timeout, unless it came by a path that has been left.
pub fn Channel.accept(
  edit self,
  packet: Packet,
  now: MonotonicTime,
  pings: Pings = :off,
  is_by_old_path: Bool = false,
) {
  claim @mail().has_accepted((old self).mail(), packet)

  if @inbox.store(packet.header.first_cell, packet.cells) { @owes_reply = true }
  if @their_total is none and packet.header.total_cells() is some(total) {
    @their_total = total
    @is_finishing = true
    @owes_reply = true
  }

  if @outbox.acknowledge(packet.header.receipt) and not is_by_old_path { @timer.put_off(now) }
  @stop_timer_if_done(pings)
}

// Takes note of the newest packet so far. Others don't get here, since they may be replays. If it
// may not have a reply, no later packet is timed as one either.
pub fn Channel.hear(
  edit self,
  via: Endpoint,
  header: Header,
  now: MonotonicTime,
  may_reply: Bool = true,
) {
  claim @last_heard() == now

  wants_reply = header.wants_reply and may_reply
  @heard = Heard { via, path_id: header.path_id, stamp: header.stamp, time: now, wants_reply }
  if wants_reply { @owes_reply = true }
}

// Says that the other end has been heard on the path in use, so it may be in reach there again.
pub fn Channel.end_backoff(edit self) { @timer.end_backoff(@has_news()) }

pub fn Channel.last_heard(self) -> MonotonicTime? { @heard?.time }

pub fn Channel.is_all_read(self) -> Bool {
  claim result == @mail().is_all_confirmed()

  @outbox.is_empty()
}

pub fn Channel.unconfirmed(self) -> List<List<u8>> {
  claim result == @mail().unconfirmed()

  @outbox.unconfirmed()
}

// Sends everything that's missing at once, as when the path that it went out on has been left.
pub fn Channel.restart(edit self, pings: Pings = :off) {
  claim @is_resending()

  @outbox.resend_missing()
  @timer.restart()
  @stop_timer_if_done(pings)
}

// Asks for a reply at once, even if there's nothing to send.
pub fn Channel.ask(edit self) { @timer.ask() }

// The same, and waits for the reply from now, unless that would put off a resend.
pub fn Channel.ask_afresh(edit self) {
  if @has_news() { @timer.ask() } else { @timer.ask_afresh() }
}

// The timer runs until every message has been read, in case the receipt that says so is lost.
pub fn Channel.stop_timer_if_done(edit self, pings: Pings) {
  if pings is :off and @outbox.is_empty() and not @awaits_total() { @timer.stop() }
}

// Returns the next packet that's due on a path. It has cells only if the path is validated.
pub fn Channel.next_packet(
  edit self,
  path: Path,
  is_validated: Bool,
  now: MonotonicTime,
  pings: Pings = :off,
  echoed_path_id: u16? = none,
) -> Draft? {
  claim if result is some(draft) and not is_validated { draft.run.count == 0 }
  claim if is_validated and (old @outbox).has_unsent() {
    result is some(draft) and draft.run.count > 0
  }

  claim if result is some(Draft { header, run }) {
    (run.count == 0 or header.first_cell == run.first)
      and header.receipt == @inbox.receipt()
      and @outbox.has_run(run)
      and header.total_cells() == @own_total()
      and not (header.is_notice or header.wants_padding or header.is_padded)
  }

  if @timer.expiry(path, pings, @has_news()) is some(time) and time <= now {
    @outbox.resend_missing()
    @timer.time_out()
  }

  run = if is_validated { @outbox.take_run() } else { no_cells }
  wants_reply = @timer.is_due() or run.count > 0
  if not wants_reply and not @owes_reply { return none }
  if wants_reply { @timer.note_asked(now) }

  header = Header { ..@next_header(path, now, run, echoed_path_id), wants_reply }
  @owes_reply = false
  if edit @heard is some(heard) { heard.wants_reply = false }
  Draft { header, run }
}

pub fn Channel.cells(self, run: Run) -> [u8] {
  claim result.size == run.count * cell_size

  @outbox.cells(run)
}

// Uses up a packet number, and returns the parts of a header that every packet has. It answers the
// newest packet, unless it's given the id of another's path.
pub fn Channel.next_header(
  edit self,
  path: Path,
  now: MonotonicTime,
  run: Run = no_cells,
  echoed_path_id: u16? = none,
) -> Header {
  proved require @outbox.has_run(run)
  claim result.number == old @next_number and @next_number == result.number + 1
  claim result.total_cells() == @own_total()

  // A packet is only timed by a reply that goes back the way that it came.
  claim if result.echoed_stamp is not none {
    @heard is some(heard) and heard.via == path.address and heard.path_id == result.echoed_path_id
  }

  total = @outbox.total_cells()
  first_cell = if run.count > 0 { run.first } else { total }
  var header = Header {
    number: @next_number,
    first_cell,
    cells_left: if @is_finishing { u16(total - first_cell) } else { none },
    receipt: @inbox.receipt(),
    path_id: path.id,
    stamp: stamp_at(now),
    echoed_path_id: echoed_path_id else @heard?.path_id else 0,
  }

  @next_number = advance(@next_number, 1)

  // Only a direct reply is timed, since a phone's clock may stop while it sleeps. It has to go back
  // the way that the packet came, or the other end would be timing two paths at once.
  if @heard is some(heard)
      and heard.wants_reply
      and heard.via == path.address
      and heard.path_id == header.echoed_path_id {
    header.echoed_stamp = heard.stamp +% u32.wrap((now - heard.time).micros())
  }

  header
}

// Returns when next_packet will next return something, if nothing arrives before then.
pub fn Channel.deadline(
  self,
  path: Path,
  is_validated: Bool,
  pings: Pings = :off,
) -> MonotonicTime? {
  if @timer.is_due() or @owes_reply or (is_validated and @outbox.has_unsent()) {
    return MonotonicTime.distant_past()
  }

  @timer.expiry(path, pings, @has_news())
}

// Whether there's a message or a finish that may not have reached the other end.
fn Channel.has_news(self) -> Bool { not @outbox.has_all_arrived() or @awaits_total() }

fn Channel.awaits_total(self) -> Bool { @is_finishing and @their_total is none }

// Returns the earlier of two deadlines, where none means never.
pub fn earliest(a: MonotonicTime?, b: MonotonicTime?) -> MonotonicTime? {
  if a is some(first) and b is some(second) { min(first, second) } else { a else b }
}
