# roam

roam keeps a session between a courier's phone and a server alive while the phone's address changes, as it does between a store's wireless and cellular coverage. The two ends send each other messages, which arrive whole, once and in order through every move.

The package does no input or output. Your app gives a `Server` or a `Client` each UDP datagram that arrives, along with the time, and sends the datagrams that its `poll` writes. Each datagram holds one packet.

The server finds a packet's session by a label that the phone keeps changing, and not by its address. When a packet comes from a new address, the server sends a *challenge* there, which holds a token. The address is *validated* once the phone has echoed that token from it. Only then does the server send messages there, starting with those that hadn't arrived.

## Running a session
Add the package with `stet add PATH/TO/roam you/roam`. In this program, two couriers sign in. One of them changes network, gets an order and reports back, and then both sessions end.

```stet
import addr { Endpoint }

import you/roam { Client, Server, SessionId, max_datagram_size, max_message_size }

// This stands in for the network. It carries datagrams both ways until there are none.
fn exchange(edit server: Server, edit phone: Client, couriers: Map<SessionId, Text>) {
  var out = [u8(0); max_datagram_size], message = [u8(0); max_message_size]
  now = Clock.monotonic()
  loop {
    while server.poll(now, edit out) is some(down) {
      _ = phone.receive(down.address, out[..down.size], now) catch _ { continue }
    }

    up = phone.poll(now, edit out) else return

    // Anyone can send a datagram, so a rejected one mustn't stop your loop.
    arrival = server.receive(up.address, out[..up.size], now) catch _ { continue }
    courier = couriers.get(arrival.session) else panic("every open session is in the table")
    while server.read(arrival.session, edit message) is some(size) {
      Console.print("{courier}: {message[..size].utf8_lossy()}")
    }
  }
}

// Closing drops a session's messages, so first take back those that may not have been read.
fn sign_out(edit server: Server, edit couriers: Map<SessionId, Text>, id: SessionId, why: Str) {
  for order in server.unconfirmed(id) { Console.print("Reassign: {order.utf8_lossy()}") }
  server.close_with_reason(id, why)
  _ = couriers.swap_remove(id)
}

fn main() {
  var secret = [u8(0); 16], nonce = [u8(0); 8], message = [u8(0); max_message_size]
  secret.copy_from(Random.bytes(16))  // It has to be new for each Server.
  var server = Server(capacity: 50_000, secret), couriers = Map<SessionId, Text>()

  // When a courier signs in, note whose session it is, and send its key to the phone securely.
  asha = server.open(Clock.monotonic())
  couriers[asha.session] = "Asha"
  ravi = server.open(Clock.monotonic())
  couriers[ravi.session] = "Ravi"
  nonce.copy_from(Random.bytes(8))  // It has to be new for each Client.
  var phone = Client(ravi.key, nonce, Endpoint { address: :v4(0xc0a8_0105), port: 4000 })
  exchange(edit server, edit phone, couriers)

  server.send(ravi.session, "order 7 is ready")
  phone.move_to(Endpoint { address: :v4(0x6440_0009), port: 4000 })
  exchange(edit server, edit phone, couriers)
  while phone.read(edit message) is some(size) { Console.print(message[..size].utf8_lossy()) }

  phone.send("delivered 7")
  exchange(edit server, edit phone, couriers)

  // Ravi's shift ends. Once the session is finished, everything has been read in both directions.
  phone.finish()
  exchange(edit server, edit phone, couriers)
  if server.status(ravi.session)?.stage == :finished {
    sign_out(edit server, edit couriers, ravi.session, "Your shift has ended")
  }

  exchange(edit server, edit phone, couriers)
  if phone.close_reason() is some(reason) {
    Console.print("Closed: {reason.utf8_lossy()}")
    Console.print("{phone.unconfirmed().size} to send another way")
  }

  // Asha's phone never turned up, so her session is closed without being finished.
  server.send(asha.session, "order 8 is ready")
  sign_out(edit server, edit couriers, asha.session, "Your sign-in has expired")
}
```

The program prints these lines.

```text
order 7 is ready
Ravi: delivered 7
Closed: Your shift has ended
0 to send another way
Reassign: order 8 is ready
```

A real network loses datagrams, so a real app also has to poll at each deadline. demo/main.stet has the same loop on UDP sockets, with those timers, and is the place to start from.

## The calls
The rest of this page uses five more words.
- A *path* is one visit by the phone to one address. Each path has its own *estimate* of the time that a round trip takes.
- A *straggler* is a packet that arrives by a path that the phone has left.
- A *receipt* is the part of a packet that tells the other end which of its messages have arrived and been read.
- A *ping* is a packet that asks for a reply even though there's nothing to deliver. A phone pings when it starts or moves, and when it has heard nothing for 15 s.
- A *notice* is the packet that tells a phone that the server has closed its session.

| Server | Client | What it does |
|-|-|-|
| `Server(capacity, secret)` | | This makes a server, and takes the memory for all of its sessions. |
| `open(now)` | `Client(key, nonce, local)` | This starts a session. `open` returns a ticket with the session's id and the key for its phone, or fails with `ServerFull`. |
| | `move_to(local)` | This says that the phone has joined another network, and gives its address there. The new path starts with no estimate, even at an address that the phone has had before. A change at a NAT needs no call. |
| `send(id, message)` | `send(message)` | This queues a message. It fails with `:too_large` if that's over 4,094 bytes, and with `:full` while 4 KiB are unread, so try again after a datagram arrives. It fails with `:finishing` once this end is finishing or finished, and with `SessionClosed` once it's closed. |
| `read(id, edit out)` | `read(edit out)` | This takes the next message, if all of it has arrived. |
| `receive(source, datagram, now)` | `receive(local, datagram, now)` | This takes in a datagram, and returns its route. The server also gives its session's id, or fails with `SessionClosed` if it's from a closed session's Client. Anything else fails with `Rejected`. |
| `poll(now, edit out)` | `poll(now, edit out)` | This writes the next datagram. Call it until it returns none, after any call that changes something, after a datagram is refused as closed, and at the deadline. |
| `deadline()` | `deadline()` | This says when to poll next. |
| `status(id)` | `status()` | This gives the session's stage, and when the other end was last heard. It also gives the active path, the candidate that's being validated and the previous path, each with its own estimate. |
| `finish(id)` | `finish()` | This stops both ends from sending more, and delivers what they've sent. |
| `unconfirmed(id)` | `unconfirmed()` | This returns the messages that aren't known to have been read, whole and in order. |
| `close(id)` | | This ends a session at once, drops its messages, and tells the phone. |
| `close_with_reason(id, reason)` | | This does the same, and tells the phone why, in any bytes up to `max_reason_size`, which is 600. With more it fails with `ReasonTooLarge`, and the session stays open. Either close fails with `SessionClosed` if the session is already closed, whatever the size, and the first reason stands. |
| | `close_reason()` | This returns the whole reason, as often as you like, or none if the phone isn't closed. After a plain `close` it's empty. |
| `silent_since(time)` | | This lists open sessions that you may want to close. One that has never been heard from is silent from when it was opened. |

A route says how a datagram relates to its session's path.

| Route | What it means |
|-|-|
| `:current` | It's the newest so far, and came by the active path. |
| `:unvalidated` | It's the newest so far, and came by a path that's still being validated. |
| `:validated` | It completed a validation, so the session has moved to its path. |
| `:late` | It's a repeat or was overtaken, and came by the path that the phone is still on. |
| `:straggler` | It came by a path that the phone has since left. |
| `:closed` | It's a notice. Only a phone says this. |

A stage says how far a session has come toward its end, and never goes back.

| Stage | What it means |
|-|-|
| `:open` | This end accepts messages. |
| `:finishing` | Its app has called `finish`, or it has been told that the other has. It refuses sends, and messages that were already accepted are still delivered. |
| `:finished` | It has read all that the other end will ever send, and knows that all its own were read. The session keeps answering and moving until the server's app closes it. |
| `:closed` | The phone has had a notice. It reads and writes nothing more. The server has no status for a closed session. |

An app can compare any two values of a type that the package gives it, apart from a Server or a Client.

## The limits
### Keys and ids
A key is good for one Client, so if the phone's app restarts, open a new session. A session belongs to the first Client whose datagram the server accepts. Any other with that key is rejected without a reply, so it's never validated, reads nothing, and never reports a message as read. To its app, that looks like a server that's out of reach.

Clients are told apart by the nonce, which is eight fresh random bytes from your app. Never save or reuse one. Clients with the same key and the same nonce can't be told apart, and their messages can be lost or garbled with no error.

A `SessionId` says whose session it is. You get one from a ticket, an accepted datagram or `silent_since`, and can't make one up or alter it. Ids can be keys of a Map or members of a Set, and two from one server are equal exactly when they name the same session. A session keeps its id through every move and change of label, and no later session on that server gets an equal one. An id doesn't give away the secret or any key.

Give each server its own secret, and a new one after a restart, because servers with the same secret may give equal ids and equal keys. Ids from servers with different secrets differ, so one table can hold them all, and a server treats another's id as it does a closed session's.

### Security
Messages and reasons aren't encrypted, and no cryptographer has reviewed the design. Packets are authenticated with a 64-bit SipHash tag, and their headers are masked.

An address that isn't validated is sent at most three times the bytes that came from it. An address that has been silent for 60 s is sent nothing.

Someone who can see a phone's packets, and outrun some of them with copies, can hold up a move. If they also pass a challenge on to the phone, they're sent its messages until it validates its own address again. They can be sent a close's reason too, since that goes to addresses that aren't validated. They can hold up a notice as well, except at the address that was validated last.

### Networks
Two networks may give the phone the same address, as they all do if you pass 0.0.0.0 and one port. A move is then as fast as with two addresses. The phone may not call a straggler a straggler, if the server wrote it before hearing of the move, but it never times one or takes it for an answer. The server goes by the phone's public address, so it keeps its estimate through a move that doesn't change that.

An end can't tell a frozen app from a slow network, so no reply counts as having taken more than twice the path's estimate plus 100 ms. A path with no estimate takes its first measurement whole, and one that really slows down takes longer to catch up. An end waits at most 8 s before it resends.

Behind a NAT that changes the port for every datagram, no new address is validated, so the server's messages wait. The phone never gives up, and its own messages still go out at once. Once the port holds, it's validated within 20 s. Until then, a phone with nothing to say writes at most 100 datagrams in the first minute, and 20 in each later one. But if one of the ports is validated and datagrams are lost, any minute may be like the first, with up to 100.

### Endings
The server's app can close a session at any stage. The next poll writes one notice to the validated address, unless that has been silent for 60 s. After that, each datagram from the session's Client that's the newest so far earns another answer, wherever it comes from. At the address that was validated last, it only has to be newer than any before from there.

A notice is 72 bytes and then the whole reason, so a phone is never closed without it. A reason isn't a message: it's never read or unconfirmed, and needs no room in the queue. The notice that the close itself brings is free. Any other counts toward the limit of three times what came from its address, so a ping pays for a reason of up to 168 bytes. For a longer one, the server first sends a 72-byte request for a padded ping, which takes one more round trip.

An unconfirmed message may have been read, with its receipt lost, so whoever gets it next has to cope with a repeat. Only on a closed phone are the unconfirmed messages exactly those that were never read. The server's app has to ask for its own before it closes.

A phone that can't be told of a close never gives up by itself. It stays as it was, and keeps trying, so its app should decide how long to wait, by `status().last_heard`. That happens while it's out of reach, after a server restarts, and once its session is forgotten.

The server forgets a closed session only when an open finds no other place, and then forgets the one that has been closed for longest. So leave some capacity spare. On a full server, poll between a close and the next open, or not even the first notice is written.

### Size and speed
A datagram is at most 1,200 bytes. In the 4 KiB queue, a message takes its size plus two bytes, rounded up to a multiple of 64, so at most 64 messages can be unread in each direction. A session's counters don't wrap. After 2^48 packets or 64-byte cells in one direction, the call that needs another panics.

Sessions are only in memory, and don't survive a restart of either end. A session's record takes about 9.5 KB, so a server for 50,000 takes about 475 MB when it's made. Holding that many, on one core of a shared machine, it takes about 1.5 µs to read and acknowledge a message, and 4 µs to validate a move. These commands run the demo, a simulated fleet and the benchmark.

    stet build demo/main.stet -o tmp/demo && tmp/demo      # a courier changes socket three times
    stet build fleet/main.stet -o tmp/fleet && tmp/fleet   # 50,000 simulated couriers, in about a minute
    stet build bench/main.stet -o tmp/bench && tmp/bench   # the times above

## What's proved
The laws in laws/ drive a real `Server`, with any number of sessions, through any list of calls, with any bytes in its datagrams. The rest is claimed beside the code. The proofs mostly rule out wrong answers. That messages and notices get through, and on time, is only tested.

### Addresses
- An address is never sent more than three times the bytes that came from it, by the whole server or by any one session. Two things don't count: what it's sent while it's an open session's validated address, and one notice when that session is closed. A notice is 72 bytes and the reason.
- An address that nothing has come from for 60 s is sent nothing at all, even if it was validated.
- An address becomes a session's validated one only by echoing the token that the session holds for it. Until then that session sends it no part of a message: only notices, and 72-byte challenges and requests for padding.
- A token goes only to the address that it challenges. Each time that a session starts to challenge an address, it makes the token from a packet number that it hasn't used for one before.
- Once a packet has been accepted, neither a repeat of it nor one with a lower number can move the session, start a challenge or pay for one. The phone numbers its packets in the order that it sends them. But if nothing later has arrived, a delayed echo still completes its move, even to an address that the phone has just left.
- The phone counts a path as validated only once the server has answered a packet that was sent on it. That it sends no part of a message there until then is only tested.

These go by the source that a datagram claims, and an address isn't challenged again while it stays the validated one. So a phone that forges an address that it once validated can keep it in use, with no limit on what it's sent.

### Messages
These rules, and those under Endings, hold through any moves, loss, repeats, delays and noise, and whatever other Clients with the same key do. They can fail only if an end accepts a datagram that the other never wrote. That takes a stolen key, a guessed tag, or two Clients with the same key and nonce.
- In each direction between a `Client` and its `Server`, the messages that have been read are the first ones that were sent: whole, once and in order. Neither end's status says that all is read unless it is.
- A session accepts only datagrams with the nonce of the first one that it accepted, and a Client accepts only those with its own. So if the session belongs to another Client, this one is never validated, reads nothing, and never reports a message as read.
- No message is lost while its session is open. The sender keeps enough that, if one resend gets through, every remaining message can be read. Validating a path queues that resend, at either end. That `poll` writes it, and again at each timeout, is only tested.

### Endings
- Each message that a send accepted has been read, or is among its sender's unconfirmed messages, which are the last ones that it sent, whole and in order. The server gives them until the session is closed.
- An end says finished only when every message in both directions has been read.
- A phone says closed only when the server has closed its session. Its unconfirmed messages are then exactly those that the server's app never read.
- A phone has a reason exactly when it's closed, and it's the one that its own session was closed with, which is empty after a plain `close`.
- A close is refused as closed exactly when the session isn't open, and otherwise as too large exactly when its reason is over 600 bytes. One that's refused changes nothing, so the first reason stands.
- A stage never goes back. A send is refused as finishing exactly when its end is finishing or finished, and finishing again changes nothing.
- An authentic notice for this Client closes it, by any path. Nothing about it changes after that: it refuses sends as closed, reads and writes nothing, and has no deadline.
- A closed session writes only notices and requests for padding, which have no part of a message and no token. They keep to the limits on addresses above.
- At the address that was validated last, a datagram that's newer than any before from there counts toward a closed session's answer, whatever came from elsewhere. No other repeated or overtaken datagram does.

### Timing
- After every move, the phone's new path has no estimate, and its previous path keeps its own. An estimate changes only by a packet that arrives at that path's address, and says that it answers one sent during that same visit.
- At the server, the estimate of an active, candidate or previous path is one that the same address had before, or is updated by a packet that arrives on that path and says that it answers one sent there.
- Only the newest packet so far is timed. At the phone, stragglers don't count as newer.
- Once a path has an estimate, no reply raises it by more than one that took twice the estimate plus 100 ms would. Nor can one raise the shortest timeout to more than three times what it was, plus 100 ms.
- A phone that isn't closed always has a deadline, so it never gives up.
- The timeout that's worked out for a path is at most 8 s. That a resend waits no longer than that is only tested.

### Finding and waking sessions
- The server always finds a datagram's session, if the datagram has one of the eight labels that the session is listening for, and passes the session's checks. That everything its own Client writes passes them is only tested.
- A datagram that's accepted changes only the open session whose id is returned, and one that's refused as closed changes only one closed session. Either way, its tag is the right one for that session's key.
- The server's `deadline` is no later than any session's, and a session has nothing to send before its own. When `poll` returns none, no session has anything due, and the next deadline is in the future.
- Each ticket's id differs from every earlier ticket's from that server. It names the session that has the ticket's key, and never comes to name another, even once that one is closed.
- Each id has its server's name, which is a 64-bit hash of the secret. A server gives no status for an id with another name, refuses every other call with it, and changes nothing.
- `open` fails only when the server is full, and only a close ends a session.
- `silent_since` lists exactly the open sessions whose `last_heard` is before that time, or that have none and were opened before it. That `last_heard` keeps up with the phone's packets is only tested.
- Only `open` forgets a closed session, and only when no place is unused. It takes places in the order that they were given up.

### Bad input
- `receive` never panics, at either end, and a datagram that's rejected changes nothing.
- Every index and sum in the package is in range. Unless memory runs out, the only panic that can be reached is a counter running out, which is checked at run time. That takes 2^48 packets or cells in one session, or 2^64 sessions.
- Opening, finishing, closing, moving, sending, reading, receiving and polling always end, and never allocate.

## What's only tested
Tests check these, and no proof covers them.
- Messages do get through in the end. The phone's `deadline` comes soon enough, and timeouts fire, back off, and go back to their shortest when the other end is heard. A move completes, receipts make room, and `send` accepts a message when there's room.
- A move is no slower for anything that the old network delivers, with one local address or two.
- A phone behind a NAT that keeps changing its port writes little, and is validated once the port holds.
- A finish reaches the other end and completes. Notices are written when they're owed, a padded ping earns one, and a phone is told within 30 s of coming back in reach. A closed phone shows no active path or candidate.
- Labels rotate, and the phone's label is always one that the server is listening for.
- Forged and damaged datagrams are rejected. Each session gets its own key, servers with different secrets get different names, an id has no part of a key in it, and a phone can't work out a token from a key. The hashes are compared with values from a separate SipHash.
- Estimates have the right values. A reply from an earlier visit to an address, or by another network with the same address, isn't timed.
- A quiet phone pings after 15 s. An address isn't given up before its 60 s, and replays don't keep one in use.
- An app can compare ids and use them as keys, but can't make one up or alter it. test/as_a_user.sh adds the package to an empty project, and checks that and the example above from there.
- The whole of it works together. fleet/ runs couriers through moves, dead zones, spoofing and long delays, half of them with one address on both networks. It finishes each session, closes it with a reason, and checks the traffic from outside. test/fifty_thousand.stet does that with 50,000.

It's assumed of SipHash that tokens, tags, labels and servers' names can't be guessed, don't collide and don't reveal their keys.
