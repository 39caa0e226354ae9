// Puts lines in a client's outbox, and hands them to its connection.
part of hub

// A reply goes through the outbox too, which keeps it in order with everything else.
pub fn Hub.reply(edit self, edit tx: Tx, session: Session, text: Text) {
  claim @spares_others(old self, session.client)
  claim if (old self).is_current(session) { @is_uncrowded(session.client) }

  if @is_current(session) { @tell(edit tx, session.client, text) }
}

fn Hub.tell(edit self, edit tx: Tx, client: Str, text: Text) {
  claim @only_adds_to(old self) and @has_same_record(old self) and @is_uncrowded(client)
  claim if (old self).has_open_outbox(client) { @waiting(client).has(Lines { text }) }

  // Anyone but the owner only gets its own text, and what it's dropped from if that's too much.
  claim before Hub.enqueue(_, _, receiver, sent, _) {
    receiver == owner or (receiver == client and (sent == text or sent.starts_with("DROPPED ")))
  }

  if not @has_open_outbox(client) { return }

  @enqueue(edit tx, client, text)
  @check_backlog(edit tx, client)
}

// This adds to an outbox however full it is, so that a message's copies can go in together.
fn Hub.enqueue(edit self, edit tx: Tx, client: Str, text: Text, is_counted: Bool = true) {
  proved require @outboxes.has(client)
  claim @extends(old self) and identical(@broker, old @broker)
  claim @waiting(client) == (old self).waiting(client) + [Lines { text, is_counted }]
  claim @has_open_outbox(client) == (old self).has_open_outbox(client)
  claim is_counted or @backlog(client) == (old self).backlog(client)
  claim every other: Text {
    other == client or identical(@outboxes.get(other), (old @outboxes).get(other))
  }

  @outboxes.at_to_edit(client).add(text, is_counted)
  tx.wake_all(output_signal(client))
}

// The session is ending, or has this many bytes waiting.
pub fn Hub.has_output(self, session: Session, min_size: Size = 1) -> Bool {
  not @is_heeded(session) or @outboxes.at(session.client).size() >= min_size
}

// Some replies to the owner's commands don't count toward its limit, so nothing else would keep
// them from piling up. Returns false if the next such command has to wait until they've been taken.
pub fn Hub.has_room(self, session: Session) -> Bool {
  if session.client != owner or not @is_heeded(session) { return true }

  @outboxes.at(owner).uncounted_size() <= @max_outbox_size
}

pub fn Hub.take_output(edit self, edit tx: Tx, session: Session) -> Output {
  claim @spares_others(old self, session.client)

  // The client's own session gets all that's waiting, once and in order.
  claim if (old self).is_current(session) {
    result.text == (old self).waiting(session.client).map(it => it.text).join("")
      and @waiting(session.client).is_empty()
  } else {
    result.text.is_empty() and identical(self, old self)
  }

  claim every other: Text {
    other == session.client or @waiting(other) == (old self).waiting(other)
  }

  if not @is_current(session) { return Output { ending: :replaced } }

  if not @has_room(session) { tx.wake_all(session_signal(session.client)) }
  @outboxes.at_to_edit(session.client).drain()
}
