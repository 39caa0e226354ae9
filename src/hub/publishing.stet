// Puts a message's copies in their outboxes, and announces the loops that it ran into.
part of hub

spec fn Hub.has_sent(self, earlier: Hub, topic: Topic, payload: Str) -> Bool {
  before = earlier.broker.subscriptions
  @holds(@delivered_since(earlier), payload) and every link: Link {
    if before.is_listening(link, topic)
        and (before.importance(link) == :essential or not @broker.subscriptions.is_cut(link)) {
      any delivery in @delivered_since(earlier) {
        delivery.link == link and delivery.message.topic == topic
      }
    }
  }
}

spec fn Hub.delivered_since(self, earlier: Hub) -> [Frozen<Delivery>] {
  delivered = @broker.history.delivered
  delivered[min(earlier.broker.history.delivered.size, delivered.size)..]
}

// Each delivery's line is in its client's outbox.
spec fn Hub.holds(self, deliveries: [Frozen<Delivery>], payload: Str) -> Bool {
  every delivery in deliveries {
    line = Lines { text: protocol.message_line(delivery.value, payload) }
    @waiting(delivery.link.client).has(line)
  }
}

// Returns true if the message names a cause that isn't known.
fn Hub.publish(edit self, edit tx: Tx, message: Message) -> Bool {
  proved require @outboxes.has(message.sender)
  claim @has_sent(old self, message.topic, message.payload) and @only_adds_to(old self)

  // An owner who's signed in, and isn't being disconnected, is told of each loop.
  claim any Broker.publish(_, _) returned outcome {
    every runaway in outcome.loops { @has_told_owner(runaway.value) }
  }

  outcome = @broker.publish(message)
  spec published = self
  @enqueue(edit tx, message.sender, protocol.published_line(outcome))

  // These have been counted, so they all go in before any outbox is checked.
  for at, delivery in outcome.deliveries {
    invariant @extends(published) and identical(@broker, published.broker)
    invariant @holds(outcome.deliveries[..at], message.payload)
    invariant every client: Text {
      @backlog(client) == published.backlog(client)
        or client == message.sender
        or outcome.deliveries.any(it => it.link.client == client)
    }

    @enqueue(edit tx, delivery.link.client, protocol.message_line(delivery.value, message.payload))
  }

  behind = @over_limit_among(message.sender, outcome.deliveries)
  for at, client in behind {
    invariant @only_adds_to(published) and @has_same_record(published)
    invariant @holds(outcome.deliveries, message.payload)
    invariant every link: Link {
      published.is_crowding(link) or not @is_crowding(link) or behind[at..].has(link.client)
    }

    @check_backlog(edit tx, client)
  }

  for at, runaway in outcome.loops {
    invariant every earlier in outcome.loops[..at] { @has_told_owner(earlier.value) }
    invariant @only_adds_to(published) and @has_same_record(published)
    invariant @holds(outcome.deliveries, message.payload) and @crowds_no_more_than(published)

    @announce(edit tx, runaway.value)
  }

  prove @delivered_since(old self) == outcome.deliveries
  outcome.is_untraced
}

spec fn Hub.has_told_owner(self, runaway: Loop) -> Bool {
  not @has_open_outbox(owner) or @waiting(owner).has(Lines { text: protocol.announcement(runaway) })
}

fn Hub.announce(edit self, edit tx: Tx, runaway: Loop) {
  // Anyone but the owner is only told that its own subscription is suspended, and what it's dropped
  // from if that line is one too many.
  claim before Hub.enqueue(_, _, client, text, _) {
    client == owner
      or (runaway.cut is some(link)
        and client == link.client
        and (text == "SUSPENDED {link.filter}\n" or text.starts_with("DROPPED ")))
  }

  claim @only_adds_to(old self) and @has_same_record(old self)

  claim @has_told_owner(runaway)

  if runaway.cut is some(link) { @tell(edit tx, link.client, "SUSPENDED {link.filter}\n") }
  @tell(edit tx, owner, protocol.announcement(runaway))

  // The owner may not be connected. Payloads can be private, so they stay out of the log.
  tx.log_after_commit("found a runaway loop: {protocol.loop_line(runaway).trim_end()}")
}
