// When a session changes its label.
//
// Both ends work out the same numbered series of labels from their key. The server listens for a
// window of them around the highest that it has seen, and reports that number in every packet. The
// phone never goes beyond the window, however often it moves while nobody can hear it.
import ./counter { advance }
import ./wire { Counter }

pub const lookahead = 4

// A straggler under a label that's older than this is rejected, and its messages are sent again.
const lookbehind = 3

pub const window_size = lookbehind + 1 + lookahead

// A phone that stays put changes its label after this many packets.
const packets_per_label = 64

// Returns the first label that a server listens for, once it has seen this one.
pub fn window_start(highest_seen: Counter) -> Counter {
  // Whatever the phone may use next is in the window.
  claim result <= highest_seen and highest_seen + lookahead < result + window_size

  // So are the labels that stragglers may have.
  claim result == 0 or result <= highest_seen - lookbehind

  max(highest_seen - lookbehind, 0)
}

// The phone's place in the series.
pub type Rotation {
  pub readonly number: Counter = 0,
  pub readonly confirmed: Counter = 0,  // The highest number that the server has reported.
  packets: Counter = 0,                 // How many have been sent under this label.
  has_moved: Bool = false,              // This label has been used on an earlier path.
}
  claim @confirmed <= @number <= @confirmed + lookahead

pub fn Rotation.new() -> Rotation { Rotation {} }

pub fn Rotation.note_move(edit self) { @has_moved = @packets > 0 }

pub fn Rotation.confirm(edit self, seen: Counter) {
  if @confirmed < seen <= @number { @confirmed = seen }
}

// Returns the number of the label for a packet that's about to be sent. If the window is used up,
// the last label is reused, since being linked to an old address is better than being cut off.
pub fn Rotation.next(edit self) -> Counter {
  // The lookahead is saved for moves.
  is_worn = @packets >= packets_per_label and @number == @confirmed
  if is_worn or (@has_moved and @number < @confirmed + lookahead) {
    self = Rotation { number: advance(@number, 1), confirmed: @confirmed }
  }

  @packets = advance(@packets, 1)
  @number
}
