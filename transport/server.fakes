// Lets session.tests look inside a session that it drives through a Server.
pub fn peek(server: Server, id: SessionId) -> read Session {
  (server.record(id) else panic("the session hasn't been forgotten")).session
}
