# roam

A transport layer that keeps a courier's session alive as the phone's address changes. It finds a session by a rotating label, challenges each new address to echo a token, and then moves whatever is unacknowledged onto the new path. Messages arrive whole, once and in order.

The package does no input or output. You give a `Server` or a `Client` each datagram that arrives, along with the time, and send the datagrams that its `poll` writes.

## Using it
Add it with `stet add PATH/TO/roam you/roam`.

```stet
import addr { Endpoint }

import you/roam { Client, Server, SessionId, max_datagram_size, max_message_size }

// This stands in for the network. It carries datagrams both ways until there are none.
fn exchange(edit server: Server, edit phone: Client, couriers: Map<SessionId, Text>) {
  var out = [u8(0); max_datagram_size], message = [u8(0); max_message_size]
  now = Clock.monotonic()
  loop {
    while server.poll(now, edit out) is some(down) {
      _ = phone.receive(down.address, out[..down.size], now) catch _ { continue }
    }

    up = phone.poll(now, edit out) else return

    // Anyone can send a datagram, so a rejected one mustn't stop your loop.
    arrival = server.receive(up.address, out[..up.size], now) catch _ { continue }
    courier = couriers.get(arrival.session) else panic("every open session is in the table")
    while server.read(arrival.session, edit message) is some(size) {
      Console.print("{courier}: {message[..size].utf8_lossy()}")
    }
  }
}

// Closing drops a session's messages, so first take back those that may not have been read.
fn sign_out(edit server: Server, edit couriers: Map<SessionId, Text>, id: SessionId, why: Str) {
  for order in server.unconfirmed(id) { Console.print("Reassign: {order.utf8_lossy()}") }
  server.close_with_reason(id, why)
  _ = couriers.swap_remove(id)
}

fn main() {
  var secret = [u8(0); 16], nonce = [u8(0); 8], message = [u8(0); max_message_size]
  secret.copy_from(Random.bytes(16))  // It has to be new for each Server.
  var server = Server(capacity: 50_000, secret), couriers = Map<SessionId, Text>()

  // When a courier signs in, note whose session it is, and send its key to the phone securely.
  asha = server.open(Clock.monotonic())
  couriers[asha.session] = "Asha"
  ravi = server.open(Clock.monotonic())
  couriers[ravi.session] = "Ravi"
  nonce.copy_from(Random.bytes(8))  // It has to be new for each Client.
  var phone = Client(ravi.key, nonce, Endpoint { address: :v4(0xc0a8_0105), port: 4000 })
  exchange(edit server, edit phone, couriers)

  server.send(ravi.session, "order 7 is ready")
  phone.move_to(Endpoint { address: :v4(0x6440_0009), port: 4000 })
  exchange(edit server, edit phone, couriers)
  while phone.read(edit message) is some(size) { Console.print(message[..size].utf8_lossy()) }

  phone.send("delivered 7")
  exchange(edit server, edit phone, couriers)  // This prints "Ravi: delivered 7".

  // Ravi's shift ends. Once the session is finished, everything has been read in both directions.
  phone.finish()
  exchange(edit server, edit phone, couriers)
  if server.status(ravi.session)?.stage == :finished {
    sign_out(edit server, edit couriers, ravi.session, "Your shift has ended")
  }

  exchange(edit server, edit phone, couriers)
  if phone.close_reason() is some(reason) {
    Console.print("Closed: {reason.utf8_lossy()}")  // This prints "Closed: Your shift has ended".
    Console.print("{phone.unconfirmed().size} to send another way")
  }

  // Asha's phone never turned up, so her session is closed without being finished.
  server.send(asha.session, "order 8 is ready")

  // This prints "Reassign: order 8 is ready".
  sign_out(edit server, edit couriers, asha.session, "Your sign-in has expired")
}
```

demo/main.stet has the same loop on real UDP sockets, with timers. Start from that.

| Server | Client | What it does |
|-|-|-|
| `open(now)` | `Client(key, nonce, local)` | Starts a session. |
| | `move_to(local)` | Says that the phone has joined another network, and gives its address there. The new path starts with no estimate, even at an address that the phone has had before. A change at a NAT needs no call. |
| `send(id, message)` | `send(message)` | Queues up to 4,094 bytes. It fails with `:full` while 4 KiB are unread, so try again after a datagram arrives. It fails with `:finishing` once this end is finishing or finished, and with `SessionClosed` once it's closed. |
| `read(id, edit out)` | `read(edit out)` | Takes the next message, if all of it has arrived. |
| `receive(source, datagram, now)` | `receive(local, datagram, now)` | Takes in a datagram, and says whether it was `:current`, `:unvalidated`, `:validated`, `:late` or a `:straggler`. The server also gives its session's id, or fails with `SessionClosed` if it's from a closed session's Client. A phone says `:closed` of a notice. Anything else fails with `Rejected`. |
| `poll(now, edit out)` | `poll(now, edit out)` | Writes the next datagram. Call it until it returns none, after any call above and at the deadline. |
| `deadline()` | `deadline()` | Says when to poll next. |
| `status(id)` | `status()` | Gives the stage, and the active, candidate and previous paths, each with its own round-trip time. |
| `finish(id)` | `finish()` | Stops both ends from sending more, and delivers what they've sent. |
| `unconfirmed(id)` | `unconfirmed()` | Returns the messages that aren't known to have been read, whole and in order. |
| `close(id)` | | Ends a session at once, drops its messages, and tells the phone. |
| `close_with_reason(id, reason)` | | Does the same, and tells the phone why, in any bytes up to `max_reason_size`, which is 600. With more it fails with `ReasonTooLarge`, and the session stays open. Either close fails with `SessionClosed` if the session is already closed, whatever the size, and the first reason stands. |
| | `close_reason()` | Returns the whole reason, as often as you like, or none if the phone isn't closed. After a plain `close` it's empty. |
| `silent_since(time)` | | Lists open sessions that you may want to close. One that has never been heard from is silent from when it was opened. |

**A key is good for one Client.** If the app restarts, open a new session. A session belongs to the first Client whose datagram the server accepts. Any other with that key is rejected without a reply, so it's never validated, reads nothing, and never reports a message as read. Clients are told apart by the nonce, which is eight fresh random bytes from your app. Never save or reuse one: **Clients made with the same key and the same nonce can't be told apart,** and their messages can be lost or garbled with no error.

A `SessionId` says whose session it is. You get one from a ticket, an accepted datagram or `silent_since`, and can't make one up or alter it. Ids can be compared, and be keys of a Map or members of a Set. Two from one server are equal exactly when they name the same session. A session keeps its id through every move and change of label, and no later session on that server gets an equal one. Ids from servers with different secrets differ, so one table can hold them all, and a server treats another's id as it does a closed session's. An id doesn't give away the secret or any key. **Servers with the same secret may give equal ids,** and equal keys, so give each its own, and a new one after a restart.

**When two networks give the phone one address,** as they all do if you pass 0.0.0.0 and one port, a move is as fast as with two. The phone may not call a straggler a straggler, if the server wrote it before hearing of the move, but it never times one or takes it for an answer. The server goes by the phone's public address, so it keeps its estimate through a move that doesn't change that.

**An end can't tell a frozen app from a slow network,** so at either end no reply counts as having taken more than twice the path's estimate plus 100 ms. A path with no estimate takes its first measurement whole, and one that really slows down takes longer to catch up.

**Behind a NAT that changes the port for every datagram,** no address is ever validated, so the server's messages wait. A phone with nothing to say writes at most 100 datagrams in the first minute, and 20 in each later one. It never gives up, and its own messages still go out at once. Once the port holds, it's validated within 20 s.

Packets are authenticated with a 64-bit SipHash tag, and their headers are masked. **Messages and reasons aren't encrypted,** and no cryptographer has reviewed the design. Someone who can see a phone's packets and outrun some of them can hold up a move. If they also pass a challenge on to the phone, they're sent its messages until it validates its own address again.

## Ending a session
A status has a `stage`, which never goes back.

| Stage | What it means |
|-|-|
| `:open` | This end accepts messages. |
| `:finishing` | Its app has called `finish`, or it has been told that the other has. It refuses sends, and messages that were already accepted are still delivered. |
| `:finished` | It has read all that the other end will ever send, and knows that all its own were read. The session keeps answering and moving until the server's app closes it. |
| `:closed` | The phone has had a notice that the server closed the session. It reads and writes nothing more. The server has no status for a closed session. |

The server's app can close a session at any stage. The next poll writes one notice to the validated address, unless that has been silent for 60 s. After that, each datagram from the session's Client that's the newest so far earns another, wherever it comes from. At the address that was validated last, it only has to be newer than any before from there, so a stranger's copy can't take its answer. At other addresses, someone who outruns the phone with copies can hold up a notice, as they can a move. Poll after a refused datagram too.

**A notice has the whole reason,** so a phone is never closed without it. A reason isn't a message: it's never read or unconfirmed, and needs no room in the queue. If the phone misses the first notice, and the reason is over 168 bytes, a ping doesn't pay for another. The server then asks for a larger ping, which takes one more round trip. Unlike a message, a reason goes to addresses that aren't validated, so someone who outruns the phone with copies of its datagrams can be sent it.

**An unconfirmed message may have been read,** with its receipt lost, so whoever gets it next has to cope with a repeat. Only on a closed phone are they exactly those that were never read. The server's app has to ask before it closes.

**A phone that can't be told never gives up by itself.** It stays as it was, and keeps trying, so its app should decide how long to wait, by `status().last_heard`. That happens while it's out of reach, after a server restarts, and once its session is forgotten. The server forgets a closed session only when an open finds no other place, the longest closed first. So leave some capacity spare, and on a full server poll between a close and the next open, or not even the first notice is written.

## Size and speed
A session's record takes about 9.4 KB, so a server for 50,000 takes about 470 MB when it's made. Holding that many, on one core of a shared machine, it takes about 1.5 µs to read and acknowledge a message, and 4 µs to validate a move.

    stet build demo/main.stet -o tmp/demo && tmp/demo      # a courier changes socket three times
    stet build fleet/main.stet -o tmp/fleet && tmp/fleet   # 50,000 simulated couriers, in about a minute
    stet build bench/main.stet -o tmp/bench && tmp/bench   # the times above

## What's proved
The laws in proved.stet and laws/ drive a real `Server`, with any number of sessions, through any list of calls, with any bytes in its datagrams. They mostly rule out wrong answers. That messages and notices get through, and on time, is only tested.

**Addresses**
- An address is never sent more than three times the bytes that came from it, by the whole server or by any one session. Two things don't count: what it's sent while it's an open session's validated address, and one notice when that session is closed. A notice is 72 bytes and the reason.
- An address that nothing has come from for 60 s is sent nothing at all, even if it was validated.
- An address becomes a session's validated one only by echoing the token that the session holds for it. Until then that session sends it no part of a message: only notices, and 72-byte challenges and requests for padding.
- A token goes only to the address that it challenges. Each time that a session starts to challenge an address, it makes the token from a packet number that it hasn't used for one before.
- Once a packet has been accepted, neither a repeat of it nor one with a lower number can move the session or start a challenge. The phone numbers its packets in the order that it sends them. But if nothing later has arrived, a delayed echo still completes its move, even to an address that the phone has just left.
- The phone counts a path as validated only once the server has answered a packet that was sent on it. That it sends no part of a message there until then is only tested.

These go by the source that a datagram claims, and an address isn't challenged again while it stays the validated one. So a phone that forges an address that it once validated can keep it in use, with no limit on what it's sent.

**Messages**

These rules, and those under Endings, hold through any moves, loss, repeats, delays and noise, and whatever other Clients with the same key do. They can fail only if an end accepts a datagram that the other never wrote. That takes a stolen key, a guessed tag, or two Clients with the same key and nonce.
- In each direction between a `Client` and its `Server`, the messages that have been read are the first ones that were sent: whole, once and in order. Neither end's status says that all is read unless it is.
- A session accepts only datagrams with the nonce of the first one that it accepted, and a Client accepts only those with its own. So if the session belongs to another Client, this one is never validated, reads nothing, and never reports a message as read.
- No message is lost while its session is open. The sender keeps enough that, if one resend gets through, every remaining message can be read. Validating a path queues that resend, at either end. That `poll` writes it, and again at each timeout, is only tested.

**Endings**
- Each message that a send accepted has been read, or is among its sender's unconfirmed messages, which are the last ones that it sent, whole and in order. The server gives them until the session is closed.
- An end says finished only when every message in both directions has been read.
- A phone says closed only when the server has closed its session. Its unconfirmed messages are then exactly those that the server's app never read.
- A phone has a reason exactly when it's closed, and it's the one that its own session was closed with, which is empty after a plain `close`.
- A close is refused as closed exactly when the session isn't open, and otherwise as too large exactly when its reason is over 600 bytes. One that's refused changes nothing, so the first reason stands.
- A stage never goes back. A send is refused as finishing exactly when its end is finishing or finished, and finishing again changes nothing.
- An authentic notice for this Client closes it, by any path. Nothing about it changes after that: it refuses sends as closed, reads and writes nothing, and has no deadline.
- A closed session writes only notices and requests for padding, which have no part of a message and no token. They keep to the limits on addresses above.
- At the address that was validated last, a datagram that's newer than any before from there counts toward a closed session's answer, whatever came from elsewhere. No other repeated or overtaken datagram does.

**Timing**
- After every move, the phone's new path has no estimate, and its previous path keeps its own. An estimate changes only by a packet that arrives at that path's address, and says that it answers one sent during that same visit.
- At the server, the estimate of an active, candidate or previous path is one that the same address had before, or is updated by a packet that arrives on that path and says that it answers one sent there.
- Only the newest packet so far is timed. At the phone, stragglers don't count as newer.
- Once a path has an estimate, no reply raises it by more than one that took twice the estimate plus 100 ms would. Nor can one raise the shortest timeout to more than three times what it was, plus 100 ms.
- A phone that isn't closed always has a deadline, so it never gives up.
- The timeout that's worked out for a path is at most 8 s. That a resend waits no longer than that is only tested.

**Finding and waking sessions**
- The server always finds a datagram's session, if the datagram has one of the eight labels that the session is listening for, and passes the session's checks. That everything its own Client writes passes them is only tested.
- A datagram that's accepted changes only the open session whose id is returned, and one that's refused as closed changes only one closed session. Either way, its tag is the right one for that session's key.
- The server's `deadline` is no later than any session's, and a session has nothing to send before its own. When `poll` returns none, no session has anything due, and the next deadline is in the future.
- Each ticket's id differs from every earlier ticket's from that server. It names the session that has the ticket's key, and never comes to name another, even once that one is closed.
- Each id has its server's name, which is a 64-bit hash of the secret. A server gives no status for an id with another name, refuses every other call with it, and changes nothing.
- `open` fails only when the server is full, and only a close ends a session.
- `silent_since` lists exactly the open sessions whose `last_heard` is before that time, or that have none and were opened before it. That `last_heard` keeps up with the phone's packets is only tested.
- Only `open` forgets a closed session, and only when no place is unused. It takes places in the order that they were given up.

**Bad input**
- `receive` never panics, at either end, and a datagram that's rejected changes nothing.
- Every index and sum in the package is in range. Unless memory runs out, the only panic that can be reached is a counter running out, which is checked at run time. That takes 2^48 packets or cells in one session, or 2^64 sessions.
- Opening, finishing, closing, moving, sending, reading, receiving and polling always end, and never allocate.

## What's only tested
- That messages do get through in the end: that the phone's `deadline` comes soon enough, that timeouts fire, back off, and go back to their shortest when the other end is heard, that a move completes, that receipts make room, and that `send` accepts a message when there's room.
- That a move is no slower for anything that the old network delivers, with one local address or two.
- That a phone behind a NAT that keeps changing its port writes little, and is validated once the port holds.
- That a finish reaches the other end and completes, that notices are written when they're owed, that a padded ping earns one, that a phone is told within 30 s of coming back in reach, and that a closed phone shows no active path or candidate.
- That the phone's label is always one that the server is listening for, and that labels rotate.
- That forged and damaged datagrams are rejected, that each session gets its own key, that servers with different secrets get different names, that an id has no part of a key in it, and that a phone can't work out a token from a key. The hashes are compared with values from a separate SipHash.
- That timing estimates have the right values, that a reply from an earlier visit to an address, or by another network with the same address, isn't timed, the time of the keepalive, that an address isn't given up before its 60 s, and that replays don't keep one in use.
- That an app can compare ids and use them as keys, but can't make one up or alter it. test/as_a_user.sh adds the package to an empty project, and checks that and the example above from there.
- The whole of it together. fleet/ runs couriers through moves, dead zones, spoofing and long delays, half of them with one address on both networks, finishes each session and closes it with a reason, and checks the traffic from outside. test/fifty_thousand.stet does that with 50,000.

That tokens, tags, labels and servers' names can't be guessed, don't collide and don't reveal their keys is assumed of SipHash.
