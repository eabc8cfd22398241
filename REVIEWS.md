# Reviews

## 2027-01-07, at 1b7ee86
One small bug, which is a delay. No message was lost, repeated or altered, no phone got a wrong reason, and nothing panicked.

### What was tried
- 200,000 random rides through the public API, from the real clock's time, with each end polled at its deadline. They mixed three networks, one local address or several, NAT changes, loss of up to half, repeats, delays of up to 90 s, outages in one direction and of 72 minutes, apps that stop reading, messages of 0 to 4,094 bytes, and a finish or a close at any point, with reasons of 0, 168, 169, 360, 361 and 600 bytes.
- Each ride was checked against what was really sent and read. Where the delays were fixed, every estimate was exactly its own network's. Once the network recovered, a closed session's phone was told within 17 s, an open session caught up within 25 s, and both then went quiet but for keepalives.
- The demo, the benchmark, and the fleet with other seeds, with 50,000 couriers, and with a shift of three hours. A full server of 50,000 took 486 MB, and a million closes and opens on it took 5 s.
- The gaps that README.md and NOTES.md name, which are below.

### Bugs
**1. A phone with no messages to resend keeps its 8 s timeout after it hears from the server.**
- Input: the round trip is 90 ms, both ends are validated, and the phone has sent no message. It loses coverage, and the server closes the session with a reason of 600 bytes. Two minutes later coverage returns, at the same address. The phone's next ping is answered with a request for padding, which arrives. Lose only the next datagram, the padded ping.
- Right answer: the phone tries again after its shortest timeout, and is closed within a second of that first ping. NOTES.md says that a timeout "goes back to its shortest when the other end is heard on that same path, unless the messages are only waiting to be read", and here there are none.
- What it did: it was closed 8.09 s after that ping.
- An open session does the same. After two minutes out of coverage, with "order 8" queued, the phone pings and hears the challenge, and then its `deadline()` is still 7.9 s away. If coverage drops for about a second just after the challenge leaves, the order is read 8.09 s after the ping.
- The server's challenges don't keep to that sentence either. With every ping from a new address arriving, and every challenge lost, the gaps between challenges still grew from 500 ms to 8 s. A test expects challenges to back off, so that part may only be missing from NOTES.md.

### Gaps for the owner to decide
Each was seen, and none is counted as a bug, since README.md or NOTES.md allows it.
1. **Should someone who outruns a phone be able to keep it from hearing of a close?** The close's own notice was lost, and for an hour a copy of each ping reached the server first, from a stranger's address. The stranger was sent "Account suspended" 453 times, and the phone nothing, though all its pings arrived. It stayed open and accepted a send. This follows from "only the newest earns a notice", but it's an exception to the ticket's 30 s. README.md says that the stranger can be sent the reason, and not that the phone goes untold.
2. **Should a full server still tell the phone?** A close with "Signed in elsewhere", and then an open before the next poll, wrote no notice. The old phone pinged 453 times in the next hour, stayed open and accepted a send. A close and then an open is just what a sign-in on another phone does.
3. **Should messages and reasons be encrypted?** A stranger who outran two of a phone's datagrams, and passed on the challenge between them, was sent the next order, with its street address in the clear.
4. **Should a validated address be challenged again now and then?** With 4,094 bytes queued, ten minutes of pings that claimed the validated address and acknowledged nothing came to 6,240 bytes. The server sent 1,346,032 there, which is 215 times as much. A phone that forges its source could aim that at whoever has the address next.
5. **Is it acceptable that a reused nonce loses a message silently?** A second Client with the same key and nonce sent "delivered 2", and was told that all was read. The server had only read the first Client's "delivered 1".
6. **Does a delayed echo count as dragging a session back?** The phone went to cellular and back to the store, and its first ping there was lost. Its echo from cellular then moved the session to the address that it had left. The next ping mended that, half a second later, and nothing was lost.

### What's called proved
Five slips were made together in a scratch copy, and `stet prove` still proved all 392 claims. Taken one at a time, the first four fail tests, and with the fifth the tests were stopped, unfinished, after 100 s. README.md now says which part of each rule is proved.
1. The phone sends messages on a path before the server has answered there.
2. The server rejects every padded ping, though it's authentic.
3. Packets on the validated path don't update `last_heard`, so `silent_since` lists couriers who are talking.
4. Every resend waits an hour longer than its timeout.
5. The phone leaves the messages out of all its datagrams.

## 2027-01-07, a second review, at ada2454
One more bug, which is also a delay. No message was lost, repeated or altered, and nothing panicked. The code hasn't changed since the review above, so its bug and its gaps are still open.

### What was tried
This looked where that review didn't, through the public API, with each end polled at its deadline.
- A move while the old network still delivers, as when a courier leaves the store but is in range of its wireless. There were 18,000 rides, with jitter and messages at random times, half of them with one local address on both networks.
- Slow links, from 4.8 to 200 kbit/s, with a queue of 3 KB or 1 MB. Messages kept flowing on all of them, though a 4,094-byte order after a quiet spell cost two to three times its size in resends.
- Round trips from 0 to 140 s. A move, the largest message each way, a finish and a close with 600 bytes completed at each.
- A phone with its own clock, whose app is frozen for 5 s to 8 hours, with that clock running or stopped.
- 200,000 moves in one session, over a simulated week, so that visit numbers and time stamps wrap. After each move, both ends' estimates were exactly that network's.
- A NAT that changes the port for every datagram.
- The demo's loops on real sockets, while a stranger sent 60,000 datagrams of 0 to 65,507 bytes. The courier got every order, and the stranger got no reply.
- `stet release` of README.md's example, in a new project that added the package. It passed, and the program printed what the example says.

### Bugs
**1. With one local address, a move stalls for up to a minute while the old network still delivers and is faster.** Nothing has to be lost, and there's no attacker.
- Input: the phone gives the same local address on both networks, as it does with 0.0.0.0 and one port. The round trip is 10 ms on the store's wireless and 90 ms on cellular. Both ends are validated on wireless. The phone calls `move_to`, and from that moment sends a 40-byte position over cellular every 500 ms. What the server sends to either address reaches the phone. Wireless goes out of range 16 s after the move, and the server's app then sends an order.
- Right answer: the server validates cellular 135 ms after the move, and the order is read 45 ms after it's sent. That's what happens when the two local addresses differ. SPEC.md says that the session moves to an address that echoes its challenge, and every challenge reached the phone. README.md allows one address, and warns only that a straggler may be misnamed or taken for the phone's answer, and not that the move may stall.
- What it did: the phone showed an active path, but the server stayed on wireless until 23.6 s after the move, and **the order was read 7.68 s after it was sent.** The phone's `receive` said `:late` of the challenges that arrived while wireless was in range. If wireless stays in range, the move takes **63.6 s**. With a position every 100 ms, the phone's queue also filled, and 12 sends were refused.
- It doesn't need evenly spaced messages. With a cellular round trip of 300 to 450 ms, and wireless lasting 2 to 20 s after the move, this many of 1,000 moves took over 3 s: 924 at an average of ten messages a second, 98 at two, and 12 at one. With two local addresses, none took over 0.7 s. Even with no messages, the move above takes 635 ms in place of 135.

### Gaps for the owner to decide
Each was seen, and neither is counted as a bug, since nothing in README.md or NOTES.md rules it out.
1. **Should a phone slow down when its address never validates?** Behind a NAT that changes the port for every datagram, even between just two ports, the server never validates one. The phone then answers challenges without end. With a round trip of 90 ms and nothing to say, it sent 7,300 datagrams a minute, where a settled phone sends 4. That's 35 MB an hour of a courier's data, before the server's replies, although NOTES.md says that timeouts back off to 8 s.
2. **Should time that the app spends frozen count as the network's delay?** A reply waited in the phone's socket while its app was frozen for ten minutes, and was then given to `receive` with the current time, as the demo would. The estimate for a 90 ms path became 65.7 s, and took about 13 minutes to fall below 180 ms. A message that was lost a minute after waking was read 8.05 s after it was sent, in place of 0.16 s. Even a freeze of 5 s made that 3.4 s. README.md doesn't say whether `now` should be when a datagram arrived or when it's read.
