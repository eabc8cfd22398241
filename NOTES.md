# Notes

## Rules that must always hold
1. No session, open or closed, can be used to flood a stranger. An address that isn't validated is never sent more than three times the bytes that came from it, however long a close's reason is. One that has been silent for 60 s is sent nothing.
2. A courier's messages go only to an address that has echoed its token, and a closed session writes no part of one. A token goes only to the address that it challenges, and a phone can't work one out from its key.
3. What the old network still delivers never holds up a move, and a delayed or replayed packet never drags a session back to an old path.
4. Every message arrives whole, once and in order, however often the phone moves, and even when a key is used twice. None is reported as read unless it was, and none vanishes at an ending: each one that a send accepted has been read, or is among its sender's unconfirmed messages. On a closed phone, those are exactly the ones that the server's app never read.
5. A stage tells the truth, and never goes back. An end says finished only when every message in both directions has been read. A phone says closed only when the server has closed its session, and then it has exactly the reason that the session was closed with.
6. A path's timing estimate can't be spoiled. One late reply can't ruin it, and one network's delays never count toward another's, even when both give the phone the same address. The one exception is that the server keeps its estimate through a move that keeps the public address.
7. A forged or damaged packet changes nothing, and nor does a close that's refused.
8. Whatever the network or a phone with a real key does, a session's memory is fixed, and `receive` neither panics nor hangs.
9. The app can always tell whose session a datagram belongs to, and never takes one courier for another. Two ids are equal exactly when they name the same session, and an id never names another courier on any server, so long as each has its own secret. The app can't make up an id or alter one, and an id doesn't give away the secret or any key.
10. A session belongs to the first Client whose datagram the server accepts, even after a close. Another Client's datagrams change nothing and earn no reply, and it rejects all that the server writes.

## Other rules
These are the ones that SPEC.md and README.md don't give.

### Addresses and moves
- An authentic message is accepted from any address. Validation only limits where messages are sent.
- The limit in rule 1 counts UDP payloads, and only those of authentic packets that are the newest so far. A replay earns nothing. A closed session's exception for the address that was validated last holds even if that address had been silent for 60 s.
- A new address is challenged even if the session has used it before. At the server, it starts from its old timing estimate if it's the one that was last left.
- The server keeps using the old path until the new one is validated, or the old one has been silent for 60 s, even if the phone is heard from elsewhere. It then keeps the messages until an address is validated again. A second copy of a packet from the same address doesn't end a silence.
- The phone can't see a change at a NAT, so it keeps its label and its estimate through one. The server treats it as a move. The phone echoes the newest challenge even if other packets overtook it, and goes on until the server says that it's validating no address.
- A path from a later visit to an address differs from the earlier one, even with the same estimate. Visits are numbered in 16 bits, so a reply that's held up for 65,536 moves, with nothing else heard, would be taken for the current visit's.
- A straggler's messages are accepted, but it isn't timed. One that's more than three labels old is rejected, even after a close, and its messages are sent again.
- The label changes at each `move_to`, and after 64 packets if the server has acknowledged it. After four changes of either kind that the server hasn't acknowledged, the phone reuses its label, so an observer could link those addresses.

### Timeouts and pings
- A timeout starts at 500 ms on a path that hasn't been measured, and doubles each time. It goes back to its shortest when the other end is heard on that same path, unless the messages are only waiting to be read. The server's challenges back off whatever it hears.
- A packet that the server wrote before it heard of a move may have come by either network, if the local address is the same. It brings one extra ping, and doesn't shorten the timeout.
- After a change at a NAT, the phone resends a lost datagram one timeout after the last receipt, by whichever address that came.
- Once 16 new challenges or pings in a row have left its address unvalidated, the phone stops replying to challenges, and echoes in a ping every 5 s. A lost message is resent at its own timeout. The count starts again at a `move_to`, or when its address is validated or seen to hold.

### Finishing and closing
- An end that's finishing or finished refuses every send as finishing, even one that's too large or wouldn't fit.
- Every packet from an end that's finishing says so, even a ping, a challenge or a straggler. That end asks again at each timeout, until it hears that the other is finishing too.
- A receipt for only part of a message is ignored, so a broken peer can't make an unconfirmed message anything but whole.
- For a close's own notice, the 60 s of silence are counted up to the poll that would write it. An address that was still being validated gets no notice until it's heard from again.
- A closed session owes at most two datagrams at a time: one to the address that was validated last, and an answer to the newest datagram if that came from elsewhere. If the validated address is heard from before the close's own notice is written, one notice does for both.
- A phone that has been asked for padding sends only 224-byte pings from then on, wherever it moves, and one pays for any notice. Until the notice arrives it isn't closed: its sends are accepted and stay unconfirmed, and the request counts as an answer from the server.
- A closed session's packets from one address that arrive before one poll pay for one answer together, and what's left of their credit is lost.
- A closed phone rejects every datagram, even another notice, and ignores `move_to` and `finish`.
