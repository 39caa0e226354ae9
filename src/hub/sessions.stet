// A session lasts from a client's signing in until its connection ends or is replaced.
part of hub

// One connection of a client. The number tells it from the client's earlier and later ones.
pub type Session { pub readonly client: Text, number: Int }

// Replaces the client's earlier session, if any. A device that lost its network can't close its old
// connection, and mustn't be locked out by it.
pub fn Hub.join(edit self, edit tx: Tx, client: Str) -> Session {
  claim result.client == client and @spares_others(old self, client)

  @broker.subscriptions.remove_client(client)
  number = (@sign_ins.get(client) else 0) + 1
  @sign_ins.put(client, number)
  @outboxes.put(client, Outbox(number))
  @tell(edit tx, client, "OK {client}\n")
  tx.wake_all(session_signal(client))
  Session { client, number }
}

pub fn Hub.leave(edit self, session: Session) {
  claim @spares_others(old self, session.client)

  if not @is_current(session) { return }
  @broker.subscriptions.remove_client(session.client)
  @outboxes.remove(session.client)
}

// Nothing more is run or counted for the session. If it has an ending already, it keeps that one.
pub fn Hub.finish(edit self, edit tx: Tx, session: Session, ending: Ending) {
  claim @spares_others(old self, session.client) and not @is_heeded(session)
  claim @waiting(session.client) == (old self).waiting(session.client)
  claim @is_current(session) == (old self).is_current(session)

  if not @is_heeded(session) { return }

  @broker.subscriptions.remove_client(session.client)
  @outboxes.at_to_edit(session.client).close(ending)
  tx.wake_all(output_signal(session.client))
}

// The session hasn't left or been replaced.
pub fn Hub.is_current(self, session: Session) -> Bool {
  @outboxes.get(session.client)?.session_number == session.number
}

pub fn Hub.is_replaced_twice(self, session: Session) -> Bool {
  @sign_ins.at(session.client) - session.number >= 2
}

// Returns none while the session is heeded. One that has lost its outbox counts as replaced.
pub fn Hub.ending(self, session: Session) -> Ending? {
  claim (result is none) == @is_heeded(session)

  if @is_current(session) { @outboxes.at(session.client).ending } else { :replaced }
}

// The session's commands are still run.
pub fn Hub.is_heeded(self, session: Session) -> Bool {
  @is_current(session) and @has_open_outbox(session.client)
}

// The client is signed in, and isn't being disconnected.
fn Hub.has_open_outbox(self, client: Str) -> Bool {
  @outboxes.get(client) is some(outbox) and outbox.is_open()
}
