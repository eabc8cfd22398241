// Says when an end next asks the other for a reply, and resends whatever is missing.
//
// An end has news while a message or a finish of its own may not have reached the other.
import ./counter { advance }
import ./path { Path }
import ./wire { Counter }

// Whether an end keeps asking for replies even with nothing to resend. For a server that's always
// off, and pinger.stet decides it for a phone.
pub type Pings =
  | off
  | prompt            // There's one at each timeout.
  | spaced(Duration)  // They're at least this far apart, unless there's something to resend.

type Phase =
  | stopped
  | due  // A packet has to ask at once, and the wait begins with it.
  | waiting(since: MonotonicTime)
  | due_again(since: MonotonicTime)  // A packet has to ask at once, and the same wait goes on.

// Each timeout doubles the next. Pings go by their own count, since hearing the other end always
// ends their backoff, and doesn't end it for messages that are only waiting to be read.
pub type Timer {
  phase: Phase = :stopped,
  timeouts: Counter = 0,
  unanswered: Counter = 0,  // How many of those came after the other end was last heard.
}
  claim @unanswered <= @timeouts
  claim @phase is not :stopped or @timeouts == 0

pub fn Timer.new() -> Timer { Timer {} }

pub spec fn Timer.is_running(self) -> Bool { @phase is not :stopped }

pub fn Timer.is_due(self) -> Bool { @phase is :due | :due_again(_) }

// Whether there has been a timeout since the other end was last heard.
pub fn Timer.has_timed_out(self) -> Bool { @unanswered > 0 }

// Asks for a reply at once. The next timeout comes when it would have.
pub fn Timer.ask(edit self) {
  if @since() is some(since) { @phase = :due_again(since) } else { @phase = :due }
}

// Asks at once, and begins a new wait that's as long as the last.
pub fn Timer.ask_afresh(edit self) { @phase = :due }

// Asks at once, and begins a new wait that's as short as it can be.
pub fn Timer.restart(edit self) { self = Timer { phase: :due } }

pub fn Timer.stop(edit self) { self = Timer {} }

// Gets ready to time a new message, when all the earlier ones have arrived.
pub fn Timer.prepare_for_message(edit self, pings: Pings) {
  match pings {
    // It was only waiting for room, and may have backed off a long way.
    :off => if @is_due() { @restart() } else { @stop() }
    // The message shares the pings' timeout.
    :prompt => {}
    // That timeout has probably passed, so it would go off before the receipt could come.
    :spaced(_) => @restart()
  }
}

// Says that a packet has asked for a reply.
pub fn Timer.note_asked(edit self, now: MonotonicTime) { @phase = :waiting(@since() else now) }

// Counts the wait that's under way from now.
pub fn Timer.put_off(edit self, now: MonotonicTime) {
  match @phase {
    :waiting(_) => @phase = :waiting(now)
    :due_again(_) => @phase = :due_again(now)
    :stopped | :due => {}
  }
}

pub fn Timer.time_out(edit self) {
  self = Timer { phase: :due, timeouts: advance(@timeouts, 1), unanswered: advance(@unanswered, 1) }
}

// Says that the other end has been heard. If it's only slow to read, messages keep backing off.
pub fn Timer.end_backoff(edit self, has_news: Bool) {
  if has_news { @timeouts = 0 }
  @unanswered = 0
}

// Returns when the wait that's under way runs out.
pub inline fn Timer.expiry(self, path: Path, pings: Pings, has_news: Bool) -> MonotonicTime? {
  since = try @since()
  timeout = path.timeout(if pings is :off { @timeouts } else { @unanswered })
  since + if pings is :spaced(interval) and not has_news { max(timeout, interval) } else { timeout }
}

fn Timer.since(self) -> MonotonicTime? {
  match @phase {
    :waiting(since) | :due_again(since) => since
    :stopped | :due => none
  }
}
