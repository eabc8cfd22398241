// What a Server and a Client tell the app.
import addr { Endpoint }

import ./path { Path }

// How a packet relates to its session's path. Its messages are accepted in every case.
pub type Route =
  | current      // It's the newest so far, and came by the active path.
  | unvalidated  // It's the newest so far, and came by a path that's still being validated.
  | validated    // It completed a validation, so the session has moved to its path.
  | late         // It's a repeat or was overtaken, and came by the path that the phone is still on.
  | straggler    // It came by a path that the phone has since left.
  | closed       // It's a notice, by any path, that the session is closed. Only a phone gets one.

// A datagram that belongs to no session that's known, was forged or damaged, is from or for another
// Client with the same key, or has reached a closed phone. It has changed nothing, and shouldn't be
// answered.
pub data Rejected {}

Rejected is Shown {
  fn text(self) -> Text { "the datagram isn't an authentic packet of an open session" }
}

// A server says this of another server's id too.
pub data SessionClosed {}

SessionClosed is Shown {
  fn text(self) -> Text { "the session has been closed" }
}

// A datagram to send, which is at the start of the caller's buffer. The address is the phone's, so
// a server sends to it, and a phone sends from it.
pub data Outgoing { address: Endpoint, size: Size }

// How far a session has come toward its end. It never goes back.
pub type Stage =
  | open
  | finishing  // Either app has finished it, so this end accepts no more messages.
  | finished  // Every message in both directions has been read, and there will be no more.
  | closed  // The server has closed it. Only a phone says this, since a server has no status then.

pub data Status {
  stage: Stage,
  active: Path?,     // The validated path that messages are sent on.
  candidate: Path?,  // The path that's being validated.
  previous: Path?,
  last_heard: MonotonicTime?,
  is_all_read: Bool,  // The app at the other end is known to have read every message.
}
