import ./helpers { at }

test "an id has no part of the secret, or of any key that comes from it" (secret: Key) {
  var server = Server(1, secret)
  ticket = server.open(at(0s))
  var hidden: List<Key> = [secret, server.key_secret, server.token_secret, ticket.key]
  hidden.push(child_key(server.token_secret, ticket.session.serial))
  for index in 0..u64(3) { hidden.push(child_key(ticket.key, index)) }

  expect ticket.session == SessionId { server: server_name(secret), slot: 0, serial: 0 }
  expect not hidden.any(key => key.contains(ticket.session.server.le_bytes()))
}
