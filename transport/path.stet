// A path, and its own estimate of the round-trip time. Both ends name a path by the phone's
// address, as they see it.
import addr { Endpoint }

import ./wire { Header }

// This is used until a path has been measured.
const first_timeout = 500ms

// Without a margin, a very steady path would time out at the slightest delay.
const min_margin = 25ms

// A phone that regains coverage tries again within this time, however long it was out.
pub const max_timeout = 8s

// The averages of RFC 6298.
pub data Timing { round_trip: Duration, variation: Duration }

pub type Path {
  pub readonly address: Endpoint,
  internal readonly id: u16,  // This differs on each visit to an address.
  pub readonly timing: Timing?,
}
  claim if @timing is some(timing) {
    0s <= timing.round_trip <= 1h and 0s <= timing.variation <= 1h
  }
  // One late reply can't ruin an estimate, or the timeout that's worked out from it.
  claim every method {
    if old @timing is some(before) {
      @timing is some(after)
        and after.round_trip <= before.round_trip + (before.round_trip + 100ms) / 8
        and @timeout(0) <= (old self).timeout(0) * 3 + 100ms
    }
  }

Path is Equal

// Whether each of these paths has no estimate, or one that its own address had before.
pub spec fn are_unmeasured(paths: [Path?; 3], before: [Path?; 3]) -> Bool {
  is_unmeasured(paths[0], before)
    and is_unmeasured(paths[1], before)
    and is_unmeasured(paths[2], before)
}

// The same, except that a path may have been measured by a packet that came back on it.
pub spec fn have_own_estimates(
  paths: [Path?; 3],
  before: [Path?; 3],
  via: Endpoint,
  header: Header,
  now: MonotonicTime,
) -> Bool {
  every i in 0..3 {
    is_unmeasured(paths[i], before)
      or (paths[i] is some(path)
        and path.address == via
        and path.id == header.echoed_path_id
        and any each in before {
          each is some(earlier) and path == earlier.measured(via, header, now)
        })
  }
}

spec fn is_unmeasured(path: Path?, before: [Path?; 3]) -> Bool {
  path?.timing is none or any each in before {
    each?.address == path?.address and each?.timing == path?.timing
  }
}

internal spec fn Path.measured(self, via: Endpoint, header: Header, now: MonotonicTime) -> Path {
  var path = self
  path.measure(via, header, now)
  path
}

// If an earlier path is given, and had this address, the new one starts from its estimate.
internal fn Path.new(address: Endpoint, id: u16, earlier: Path? = none) -> Path {
  claim result.address == address and result.id == id
  claim result.timing is none or (earlier?.address == address and earlier?.timing == result.timing)

  Path { address, id, timing: if earlier?.address == address { earlier?.timing } else { none } }
}

// Whether a packet came back on this path, in reply to one that went out on it.
internal fn Path.is_answered_by(self, via: Endpoint, header: Header) -> Bool {
  via == @address and header.echoed_path_id == @id
}

// Updates the estimate from a packet that has just arrived, if it completes a round trip here.
internal fn Path.measure(edit self, via: Endpoint, header: Header, now: MonotonicTime) {
  claim @address == old @address and @id == old @id
  claim if via != @address or header.echoed_path_id != @id { @timing == old @timing }

  // The first sample becomes the estimate.
  claim if @is_answered_by(via, header)
      and old @timing is none
      and header.echoed_stamp is some(sent) {
    micros = Int(stamp_at(now) -% sent)
    micros >= 1 << 31 or @timing?.round_trip == micros * 1us
  }

  if not @is_answered_by(via, header) { return }
  sent = header.echoed_stamp else return

  // Clocks that run at different rates can make a very short trip come out negative.
  micros = i32.wrap(stamp_at(now) -% sent)
  if micros < 0 { return }
  @timing = with_sample(@timing, Int(micros) * 1us)
}

fn with_sample(timing: Timing?, elapsed: Duration) -> Timing {
  before = timing else return Timing { round_trip: elapsed, variation: elapsed / 2 }

  // A reply that waited for a frozen app looks just like one from a slow network.
  sample = min(elapsed, before.round_trip * 2 + 100ms)
  Timing {
    round_trip: (before.round_trip * 7 + sample) / 8,
    variation: (before.variation * 3 + (before.round_trip - sample).abs()) / 4,
  }
}

// Returns how long to wait for a reply. It doubles with each timeout in a row.
internal fn Path.timeout(self, timeouts: Size) -> Duration {
  claim result <= 8s

  var wait = first_timeout
  if @timing is some(timing) {
    wait = timing.round_trip + max(timing.variation * 4, min_margin)
  }

  for _ in 0..timeouts {
    if wait >= max_timeout { break }
    wait = wait * 2
  }

  min(wait, max_timeout)
}

// Returns the time as a header carries it. It wraps every 71 minutes.
pub fn stamp_at(now: MonotonicTime) -> u32 {
  u32.wrap((now - MonotonicTime.distant_past()).micros())
}
