# Notes

## Open questions
None.

## Rules that must always hold
1. Nobody can use the server to flood a stranger. An address that isn't validated is never sent more than three times the bytes that came from it, and one that has been silent for 60 s is sent nothing.
2. A courier's messages never go to an address that hasn't echoed its token.
3. What the old network still delivers never holds up a move, and a delayed or replayed packet never drags a session back to an old path.
4. Every message arrives whole, once and in order, and none is reported as read unless it was, however often the phone moves, and even when a key is used twice.
5. One network's delays never count toward another's timing estimate, even when both give the phone the same address. The one exception is that the server keeps its estimate through a move that keeps the public address.
6. A forged or damaged packet changes nothing.
7. A session's memory is fixed, whatever the network or the phone does.
8. The app can always tell whose session a datagram belongs to, and never takes one courier for another. Two ids are equal exactly when they name the same session, and an id never names another courier on any server, so long as each has its own secret.
9. The app can't make up an id, or alter one. It only has those that a server gave it, and they don't give away the secret or any key.
10. A token goes only to the address that it challenges, and a phone can't work one out from its key.
11. No datagram can make `receive` panic or hang, even one from a phone that has a real key.
12. A session belongs to the first Client whose datagram the server accepts. Another Client's datagrams change nothing and earn no reply, and it rejects all that the server writes. That's so after a close too.
13. No message vanishes at an ending. Each one that a send accepted has been read, or is among its sender's unconfirmed messages. On a closed phone, those are exactly the ones that the server's app never read.
14. An end says finished only when every message in both directions has been read, and a phone says closed only when the server has closed its session. A session's stage never goes back.
15. No session, open or closed, can be used to flood a stranger. What a closed one writes has no part of a message, and keeps to rule 1 however long its reason is.
16. A closed phone's reason is exactly the one that its own session was closed with, and a phone is never closed without it.
17. A close that's refused changes nothing.
18. One late reply can't ruin an estimate that a path already has.

## Other rules
- An authentic message is accepted from any address. Validation only limits where messages are sent.
- A second Client with a session's key isn't told that it's rejected. To its app, that looks like a server that's out of reach.
- An app can compare any two values of a type that the package gives it, apart from a Server or a Client. A path from a later visit to an address differs from the earlier one, even with the same estimate.
- The amplification limit counts UDP payloads, and only those of authentic packets that are the newest so far. After a close, the newest from the address that was validated last counts too. A replay earns nothing.
- A new address is challenged even if the session has used it before. At the server, it starts from its old timing estimate if it's the one that was last left.
- The server keeps using the old path until the new one is validated, or the old one has been silent for 60 s.
- Visits are numbered in 16 bits. A reply that's held up for 65,536 moves, with nothing else heard, would be taken for the current visit's.
- A straggler's messages are accepted, but it isn't timed. One that's more than three labels old is rejected, and its messages are sent again.
- The label changes at each `move_to`, and after 64 packets if the server has acknowledged it. After four changes of either kind that the server hasn't acknowledged, the phone reuses its label, so an observer could link those addresses.
- The phone can't see a change at a NAT, so it keeps its label and its estimate through one. The server treats it as a move. The phone echoes the newest challenge even if other packets overtook it, and goes on until the server says that it's validating no address. It resends a lost datagram as it would with no move, one timeout after the last receipt, by whichever address that came.
- A timeout starts at 500 ms on a path that hasn't been measured, doubles each time, and is at most 8 s. It goes back to its shortest when the other end is heard on that same path, unless the messages are only waiting to be read. The server's challenges back off whatever it hears. The phone never gives up.
- A packet that the server wrote before it heard of a move may have come by either network, if the local address is the same. It brings one extra ping, and leaves the timeout as it is.
- Once 16 new challenges or pings in a row have left its address unvalidated, the phone stops replying to challenges, and echoes in a ping every 5 s. A lost message is resent as soon as ever. The count starts again at a `move_to`, or when its address is validated or seen to hold.
- A phone that has heard nothing for 15 s pings. The server stops sending to an address that has been silent for 60 s, even if the phone is heard from another. It keeps the messages until an address is validated again. A second copy of a packet from the same address doesn't end a silence.
- An end that's finishing or finished refuses every send as finishing, even one that's too large or wouldn't fit. A closed phone refuses every send as closed.
- Every packet from an end that's finishing says so, even a ping, a challenge or a straggler. That end asks again at each timeout, until it hears that the other is finishing too.
- A receipt for only part of a message is ignored, so a broken peer can't make an unconfirmed message anything but whole.
- A close's notice is written by the next poll, and the 60 s of silence are counted up to then. If an open takes the session's place before that poll, the notice is never written. An address that was still being validated gets none until it's heard from again.
- A closed session owes at most two datagrams at a time: one to the address that was validated last, and an answer to the newest datagram if that came from elsewhere. If the validated address is heard from before the close's notice is written, one notice does for both.
- A notice is 72 bytes and then the whole reason. The close's own needn't be paid for. Any other has to be, and a ping pays for a reason of up to 168 bytes. An address that hasn't paid is sent a 72-byte request for padding instead.
- A phone that has been asked for padding sends only 224-byte pings from then on, wherever it moves, and one pays for any notice. Until the notice arrives it isn't closed: its sends are accepted and stay unconfirmed, and the request counts as an answer from the server.
- A closed session's repeated or overtaken datagram is refused as closed. It earns nothing, unless it's the newest from the address that was validated last, even one that has since been silent for 60 s. One that's more than three labels old is rejected.
- A closed phone rejects every datagram, even another notice, and ignores `move_to` and `finish`.
- Sessions are only in memory, and don't survive a restart of either end.
- A datagram is at most 1,200 bytes. A message takes its size plus two bytes, rounded up to a multiple of 64, so at most 64 messages can be unread in each direction.
- A session's counters don't wrap. After 2^48 packets or cells in one direction, the call that needs another panics.
