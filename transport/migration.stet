// The server's rules for which address a session uses.
//
// Only the newest packet so far can change anything. If it comes from an address other than the
// active one, that address becomes the candidate, and is sent nothing but challenges until it
// echoes their token. The active path stays in use until then, so someone who races copies of the
// phone's packets from another address doesn't cut the phone off.
//
// A closed session has no active path and no candidate. debts.stet says whom it answers.
import addr { Endpoint }

import ./counter { advance }
import ./keys { Key, challenge_token }
import ./outcomes { Route }
import ./path { Path, are_unmeasured, have_own_estimates }
import ./wire { Counter, DatagramSize, Header, empty_packet_size, max_datagram_size }

// An address that isn't validated is sent at most this many bytes for each one that came from it.
pub const amplification_limit = 3

pub data Candidate {
  path: Path,
  token: u64,
  credit: Int = 0,  // The bytes that may still be sent to it.
  challenges: Counter = 0,
  next_challenge: MonotonicTime = MonotonicTime.distant_past(),
}

pub type Paths {
  secret: Key,
  next_id: u16 = 0,
  pub readonly newest: Int = -1,  // The highest packet number so far.
  pub readonly active: Path? = none,
  pub readonly previous: Path? = none,
  pub readonly candidate: Candidate? = none,
}
  claim if @candidate is some(candidate) { candidate.path.address != @active?.address }
  // Each packet number earns credit only once, so the credit can't overflow.
  claim @newest < 1 << 48
  claim if @candidate is some(candidate) {
    0 <= candidate.credit <= amplification_limit * max_datagram_size * (@newest + 1)
  }

pub fn Paths.new(secret: Key) -> Paths { Paths { secret } }

// Takes note of an authentic packet of this many bytes.
pub inline fn Paths.hear(
  edit self,
  source: Endpoint,
  size: DatagramSize,
  header: Header,
  now: MonotonicTime,
) -> Route {
  claim @newest == max(old @newest, header.number)
  claim (result is :late | :straggler) == (header.number <= old @newest)
  claim if header.number <= old @newest { identical(self, old self) }

  // The session moves exactly when a newest packet from the candidate has its token.
  claim (result is :validated)
    == (header.number > old @newest
      and (old self).active_address() != source
      and old @candidate is some(candidate)
      and candidate.path.address == source
      and header.token == candidate.token)
  claim @active_address() == if result is :validated { source } else { (old self).active_address() }
  claim @last_validated() == if result is :validated { source } else { (old self).last_validated() }

  // Only the sender earns credit.
  claim every address: Endpoint {
    @credit_of(address)
      <= (old self).credit_of(address) + if address == source { 3 * size } else { 0 }
  }

  // A token stays with its address. A new candidate's comes from a packet number that's new too.
  claim if @candidate is some(candidate) {
    if candidate.path.address == (old @candidate)?.path.address {
      candidate.token == (old @candidate)?.token
    } else {
      candidate.path.address == source
        and header.number > old @newest
        and candidate.token == challenge_token(@secret, header.number)
    }
  }

  // Each visit to an address gets the next id, so a reply from an earlier one isn't timed.
  claim if @candidate is some(candidate)
      and candidate.path.address != (old @candidate)?.path.address {
    candidate.path.id == old @next_id and @next_id == candidate.path.id +% 1
  }

  claim have_own_estimates(@all(), (old self).all(), source, header, now)

  // A packet from elsewhere leaves the active path's estimate alone.
  claim if old @active is some(path) and path.address != source {
    path == if result is :validated { @previous } else { @active }
  }

  if header.number <= @newest {
    return if @latest_address() == source { :late } else { :straggler }
  }

  @newest = header.number

  if edit @active is some(active) and active.address == source {
    active.measure(source, header, now)
    @candidate = none
    return :current
  }

  if edit @candidate is some(candidate) and candidate.path.address == source {
    candidate.path.measure(source, header, now)
    if header.token != candidate.token {
      candidate.credit += amplification_limit * size
      return :unvalidated
    }

    if @active is not none or @previous?.address == source { @previous = @active }
    @active = candidate.path
    @candidate = none
    return :validated
  }

  // An address that was validated before is challenged again, since it may be someone else's now.
  @candidate = Candidate {
    path: @begin_visit(source),
    token: challenge_token(@secret, header.number),
    credit: amplification_limit * size,
  }

  :unvalidated
}

// Returns a path with the next id, for an address that isn't in use.
pub fn Paths.begin_visit(edit self, address: Endpoint) -> Path {
  path = Path(address, @next_id, @previous)
  @next_id = @next_id +% 1
  path
}

// Takes note of a closed session's packet, which can't start a move.
pub fn Paths.note_number(edit self, number: Counter) { @newest = max(@newest, number) }

// Returns when the next challenge is due, which is never if the candidate hasn't paid for one.
pub fn Paths.challenge_time(self) -> MonotonicTime? {
  candidate = try @candidate
  if candidate.credit >= empty_packet_size { candidate.next_challenge } else { none }
}

// If a challenge is due, takes its size from the candidate's credit and returns the candidate.
pub fn Paths.issue_challenge(edit self, now: MonotonicTime) -> Candidate? {
  claim @candidate?.token == (old @candidate)?.token and @candidate?.path == (old @candidate)?.path

  if now < try @challenge_time() { return none }
  edit candidate = try @candidate
  candidate.credit -= empty_packet_size
  candidate.next_challenge = now + candidate.path.timeout(candidate.challenges)
  candidate.challenges = advance(candidate.challenges, 1)
  candidate
}

// Stops using every address, until the phone is heard from and validates one again.
pub fn Paths.lapse(edit self) {
  claim @active is none and @candidate is none and @newest == old @newest

  @give_up_active()
  @candidate = none
}

// Stops using the active address. A validation that's under way carries on.
pub fn Paths.give_up_active(edit self) {
  claim @active is none and @candidate == old @candidate and @newest == old @newest

  if @active is not none { @previous = @active.take() }
}

pub fn Paths.active_address(self) -> Endpoint? { @active?.address }

// Returns the address that was validated last, even if it has been given up.
pub fn Paths.last_validated(self) -> Endpoint? { @active_address() else @previous?.address }

pub spec fn Paths.all(self) -> [Path?; 3] { [@active, @candidate?.path, @previous] }

// Whether there's no address, token, credit or estimate here that there wasn't before.
pub spec fn Paths.has_gained_nothing(self, before: Paths) -> Bool {
  @newest == before.newest
    and (@active is none or @active == before.active)
    and are_unmeasured(@all(), before.all())
    and if @candidate is some(candidate) {
      before.candidate is some(earlier)
        and candidate.path == earlier.path
        and candidate.token == earlier.token
        and candidate.credit <= earlier.credit
    }
}

// How many more bytes may be sent to an address that isn't the active one.
pub spec fn Paths.credit_of(self, address: Endpoint) -> Int {
  if @candidate is some(candidate) and candidate.path.address == address {
    candidate.credit
  } else {
    0
  }
}

// Returns where the newest packet came from.
fn Paths.latest_address(self) -> Endpoint? { @candidate?.path.address else @active_address() }
