# Reviews

## 2027-01-07, at 1b7ee86
One small bug, which is a delay. No message was lost, repeated or altered, no phone got a wrong reason, and nothing panicked.

### What was tried
- 200,000 random rides through the public API, from the real clock's time, with each end polled at its deadline. They mixed three networks, one local address or several, NAT changes, loss of up to half, repeats, delays of up to 90 s, outages in one direction and of 72 minutes, apps that stop reading, messages of 0 to 4,094 bytes, and a finish or a close at any point, with reasons of 0, 168, 169, 360, 361 and 600 bytes.
- Each ride was checked against what was really sent and read. Where the delays were fixed, every estimate was exactly its own network's. Once the network recovered, a closed session's phone was told within 17 s, an open session caught up within 25 s, and both then went quiet but for keepalives.
- The demo, the benchmark, and the fleet with other seeds, with 50,000 couriers, and with a shift of three hours. A full server of 50,000 took 486 MB, and a million closes and opens on it took 5 s.
- The gaps that README.md and NOTES.md name, which are below.

### Bugs
**1. A phone with no messages to resend keeps its 8 s timeout after it hears from the server.**
- Input: the round trip is 90 ms, both ends are validated, and the phone has sent no message. It loses coverage, and the server closes the session with a reason of 600 bytes. Two minutes later coverage returns, at the same address. The phone's next ping is answered with a request for padding, which arrives. Lose only the next datagram, the padded ping.
- Right answer: the phone tries again after its shortest timeout, and is closed within a second of that first ping. NOTES.md says that a timeout "goes back to its shortest when the other end is heard on that same path, unless the messages are only waiting to be read", and here there are none.
- What it did: it was closed 8.09 s after that ping.
- An open session does the same. After two minutes out of coverage, with "order 8" queued, the phone pings and hears the challenge, and then its `deadline()` is still 7.9 s away. If coverage drops for about a second just after the challenge leaves, the order is read 8.09 s after the ping.
- The server's challenges don't keep to that sentence either. With every ping from a new address arriving, and every challenge lost, the gaps between challenges still grew from 500 ms to 8 s. A test expects challenges to back off, so that part may only be missing from NOTES.md.

### Gaps for the owner to decide
Each was seen, and none is counted as a bug, since README.md or NOTES.md allows it.
1. **Should someone who outruns a phone be able to keep it from hearing of a close?** The close's own notice was lost, and for an hour a copy of each ping reached the server first, from a stranger's address. The stranger was sent "Account suspended" 453 times, and the phone nothing, though all its pings arrived. It stayed open and accepted a send. This follows from "only the newest earns a notice", but it's an exception to the ticket's 30 s. README.md says that the stranger can be sent the reason, and not that the phone goes untold.
2. **Should a full server still tell the phone?** A close with "Signed in elsewhere", and then an open before the next poll, wrote no notice. The old phone pinged 453 times in the next hour, stayed open and accepted a send. A close and then an open is just what a sign-in on another phone does.
3. **Should messages and reasons be encrypted?** A stranger who outran two of a phone's datagrams, and passed on the challenge between them, was sent the next order, with its street address in the clear.
4. **Should a validated address be challenged again now and then?** With 4,094 bytes queued, ten minutes of pings that claimed the validated address and acknowledged nothing came to 6,240 bytes. The server sent 1,346,032 there, which is 215 times as much. A phone that forges its source could aim that at whoever has the address next.
5. **Is it acceptable that a reused nonce loses a message silently?** A second Client with the same key and nonce sent "delivered 2", and was told that all was read. The server had only read the first Client's "delivered 1".
6. **Does a delayed echo count as dragging a session back?** The phone went to cellular and back to the store, and its first ping there was lost. Its echo from cellular then moved the session to the address that it had left. The next ping mended that, half a second later, and nothing was lost.

### What's called proved
Five slips were made together in a scratch copy, and `stet prove` still proved all 392 claims. Taken one at a time, the first four fail tests, and with the fifth the tests were stopped, unfinished, after 100 s. README.md now says which part of each rule is proved.
1. The phone sends messages on a path before the server has answered there.
2. The server rejects every padded ping, though it's authentic.
3. Packets on the validated path don't update `last_heard`, so `silent_since` lists couriers who are talking.
4. Every resend waits an hour longer than its timeout.
5. The phone leaves the messages out of all its datagrams.
