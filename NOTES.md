# Notes

## Open questions
- **Is a message of 4,094 bytes enough?** Fixed-size records need some limit, and the spec gives none. Each session has 4 KiB for each direction. An app has to split anything larger, such as a photo.
- **Who agrees on keys, and who encrypts?** The spec mentions neither. Here the server makes a key for each session, and the app carries it to the phone, as in its HTTPS sign-in. Packets are authenticated, but messages aren't encrypted.
- **Does "trusting a path with data" cover what arrives on it?** Here it covers only what's sent. Neither end sends a message on a path before validating it, but an authentic message is accepted from any address.

## Rules that must always hold
1. Nobody can use the server to flood a stranger. An address that isn't validated is never sent more than three times the bytes that came from it.
2. A courier's messages never go to an address that hasn't echoed its token.
3. A delayed or replayed packet never drags a session back to an old path.
4. Every message arrives whole, once and in order, however often the phone moves.
5. One path's delays never count toward another path's timing estimate.
6. A forged or damaged packet changes nothing.
7. A session's memory is fixed, whatever the network or the phone does.
