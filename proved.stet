// Laws about a whole session's life, which are here only for their proofs. Each is a function that
// drives the real code through any list of calls, with any bytes in its datagrams. They're in
// laws/: server.stet has the rules about addresses, session.stet adds to them for a single session,
// and messages.stet has the rules about messages and endings, with its lemmas in link.stet.
import addr { Endpoint }

import ./transport/client { Client, Nonce, keys_of, mail_of, nonce_of }
import ./transport/keys { Key, SessionKeys }
import ./transport/mail { Mail, is_true_of }
import ./transport/outcomes { Outgoing, Status }
import ./transport/reason { Reason }
import ./transport/server {
  Capacity, Server, SessionId, Ticket, session_in, total_credit, was_opened,
}
import ./transport/session { Session }
import ./transport/stream {
  Inbox, Outbox, appears_in_stream, count_before, counts_those_that_end, framed, max_message_size,
  stream_of,
}
import ./transport/wire { Counter, Packet, Receipt, max_datagram_size }

part laws/link, laws/messages, laws/server, laws/session
