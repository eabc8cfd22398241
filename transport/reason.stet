// Why a session was closed. Each end keeps it in place, so that closing never allocates.
import ./wire { max_reason_size }

pub data ReasonTooLarge {}

ReasonTooLarge is Shown {
  fn text(self) -> Text { "a reason can't be larger than {max_reason_size} bytes" }
}

type ReasonSize = Int where 0 <= it <= max_reason_size

pub type Reason { size: ReasonSize, buffer: [u8; max_reason_size] }

pub fn Reason.new(bytes: [u8]) -> Reason {
  require bytes.size <= max_reason_size
  claim result.bytes() == bytes

  var buffer = [u8(0); max_reason_size]
  buffer[..bytes.size].copy_from(bytes)
  Reason { size: bytes.size, buffer }
}

pub fn Reason.bytes(self) -> [u8] { @buffer[..@size] }
