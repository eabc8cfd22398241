// When a phone pings, and which token it echoes.
//
// A ping is a packet that asks for a reply, with or without a message. The phone pings when it
// starts, moves, is challenged, or has heard nothing for a while. It goes on at each timeout until
// the server answers and wants no echo.
//
// Behind a bad router, which changes the port for every datagram, each echo only earns another
// challenge. So after too many setbacks the phone stops replying to challenges, and echoes the
// latest one in a slow ping.
import ./channel { Channel }
import ./timer { Pings }
import ./wire { Header }

// A phone that has heard nothing for this long pings. That keeps its NAT's mapping open, or else
// tells the server about the new one.
const keepalive = 15s

// A setback is a new challenge, or an answer to a ping that says that the server still wants an
// echo. After this many in a row, the phone is probably behind a bad router.
const max_setbacks = 16

// It takes two pings to validate an address, so one can be lost and that's still done in 20 s.
const slow_ping_interval = 5s

type Setbacks = Int where 0 <= it <= max_setbacks

// The path id is the server's name for the path that it challenged.
data Challenge { token: u64, path_id: u16 }

// While it's echoing, every packet has the challenge's token.
type Activity = idle | pinging | echoing(Challenge) | echoing_slowly(Challenge)

pub type Pinger {
  activity: Activity = :idle,
  pub readonly newest_challenge: Int = -1,  // The highest packet number that a challenge has had.
  setbacks: Setbacks = 0,
}
  claim @activity is not :echoing_slowly(_) or @setbacks == max_setbacks

pub fn Pinger.new() -> Pinger { Pinger {} }

pub fn Pinger.pings(self) -> Pings {
  match @activity {
    :idle => :off
    :pinging | :echoing(_) => :prompt
    :echoing_slowly(_) => :spaced(slow_ping_interval)
  }
}

pub fn Pinger.token(self) -> u64? { @challenge()?.token }

// Once the pings are slow, an echo waits for the next of them.
pub fn Pinger.may_reply_to(self, header: Header) -> Bool {
  header.token is none or @activity is not :echoing_slowly(_)
}

pub fn Pinger.keepalive_time(self, channel: Channel) -> MonotonicTime? {
  if @activity is :idle { (try channel.last_heard()) + keepalive } else { none }
}

// Pings at once, and then at each timeout. Slow pings become prompt until the next setback.
pub fn Pinger.ping_promptly(edit self, edit channel: Channel) {
  claim @pings() is :prompt and channel.timer.is_due() and @token() == (old self).token()

  @activity = if @challenge() is some(challenge) { :echoing(challenge) } else { :pinging }
  channel.ask()
}

// Starts over on a new network, where the old one's token and setbacks mean nothing.
pub fn Pinger.start_over(edit self, edit channel: Channel) {
  @activity = :pinging
  @setbacks = 0
  channel.restart(@pings())
}

// Starts to echo a packet's token, if it's the newest challenge. It's an answer if the server wrote
// it after hearing from the phone's current path.
pub fn Pinger.hear_challenge(edit self, header: Header, is_answer: Bool, edit channel: Channel) {
  claim if header.token is not none and header.number > old @newest_challenge {
    @token() == header.token and @newest_challenge == header.number
  } else {
    identical(self, old self) and identical(channel, old channel)
  }

  token = header.token else return
  if header.number <= @newest_challenge { return }
  @newest_challenge = header.number
  challenge = Challenge { token, path_id: header.path_id }
  if @activity is :echoing_slowly(_) {
    @activity = :echoing_slowly(challenge)
    return
  }

  // A timeout that ran on from an earlier ping would send another, and earn another challenge.
  is_setback = is_answer and token != @token()
  if is_setback and @setbacks > 0 { channel.ask_afresh() } else { channel.ask() }
  @activity = :echoing(challenge)
  if is_setback { @note_setback(challenge) }
}

// Takes in an answer that isn't a challenge. That ends the pings, unless an echo is still wanted.
pub fn Pinger.hear_answer(edit self, header: Header, edit channel: Channel) {
  claim @token() is none or @token() == (old self).token()

  if header.is_moving and @challenge() is some(challenge) {
    // It's one setback for each ping, however much else the old address delivers.
    if channel.timer.has_timed_out() { @note_setback(challenge) }
    return
  }

  if @is_steady(header) { @setbacks = 0 }
  @activity = :idle
  channel.stop_timer_if_done(@pings())
}

// Whether an answer shows that the phone's address has held. A challenge that the server has just
// dropped doesn't, since a NAT may have come round to the old port.
fn Pinger.is_steady(self, answer: Header) -> Bool {
  challenge = @challenge() else return not answer.is_moving
  answer.path_id == challenge.path_id
}

fn Pinger.note_setback(edit self, challenge: Challenge) {
  if @setbacks < max_setbacks { @setbacks += 1 }
  if @setbacks == max_setbacks { @activity = :echoing_slowly(challenge) }
}

fn Pinger.challenge(self) -> Challenge? {
  match @activity {
    :echoing(challenge) | :echoing_slowly(challenge) => challenge
    :idle | :pinging => none
  }
}
