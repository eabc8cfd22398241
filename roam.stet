// A transport layer that keeps a session alive as a phone's address changes.
//
// It does no input or output. Give a Server or a Client each datagram that arrives, along with the
// time, and send the datagrams that its poll writes. README.md has an example.

pub module

import ./transport/client
import ./transport/keys
import ./transport/migration
import ./transport/outcomes
import ./transport/path
import ./transport/reason
import ./transport/server
import ./transport/stream
import ./transport/wire

must only panic explicitly

pub type Server = server.Server
pub type Client = client.Client

pub type Key = keys.Key
pub type Nonce = client.Nonce
pub type Capacity = server.Capacity
pub type SessionId = server.SessionId
pub type Ticket = server.Ticket
pub type Arrival = server.Arrival
pub type Route = outcomes.Route
pub type Outgoing = outcomes.Outgoing
pub type Stage = outcomes.Stage
pub type Status = outcomes.Status
pub type Path = path.Path
pub type Timing = path.Timing

pub type ReasonTooLarge = reason.ReasonTooLarge
pub type Rejected = outcomes.Rejected
pub type SendError = stream.SendError
pub type ServerFull = server.ServerFull
pub type SessionClosed = outcomes.SessionClosed

// The sizes of the buffers that poll and read write to.
pub const max_datagram_size = wire.max_datagram_size
pub const max_message_size = stream.max_message_size

pub const max_reason_size = wire.max_reason_size

// An address that isn't validated is sent at most this many bytes for each one that came from it.
pub const amplification_limit = migration.amplification_limit
