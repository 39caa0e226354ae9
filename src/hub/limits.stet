// Trims or disconnects the clients that fall behind, in reading or in answering.
part of hub

fn Hub.is_over_limit(self, client: Str) -> Bool {
  @outboxes.get(client) is some(outbox) and outbox.counted_size > @max_outbox_size
}

// Each is listed once, since checking one looks at every subscription.
fn Hub.over_limit_among(self, sender: Str, deliveries: [Frozen<Delivery>]) -> List<Text> {
  claim if @is_over_limit(sender) { result.has(sender) }
  claim every delivery in deliveries {
    if @is_over_limit(delivery.link.client) { result.has(delivery.link.client) }
  }

  var clients = List<Text>()
  if @is_over_limit(sender) { clients.push(sender) }
  for delivery in deliveries {
    if @is_over_limit(delivery.link.client) { clients.push_unique(delivery.link.client) }
  }

  clients
}

fn Hub.check_backlog(edit self, edit tx: Tx, client: Str) {
  claim @only_adds_to(old self) and @has_same_record(old self) and @is_uncrowded(client)

  if @apply_limits(edit tx, client) is some(setback) { @report(edit tx, client, setback) }
}

// A client that's over the limit keeps its essential subscriptions, if it has any, and as much room
// again for their messages.
fn Hub.apply_limits(edit self, edit tx: Tx, client: Str) -> Setback? {
  claim @only_adds_to(old self) and @has_same_record(old self) and @is_uncrowded(client)

  // It only overflows when more than its limit is really waiting.
  claim @has_open_outbox(client)
    == ((old self).has_open_outbox(client)
      and (old self).waiting(client).sum(lines => lines.counted_size())
        <= @max_outbox_size
          * if (old self).broker.subscriptions.has_essential(client) { 2 } else { 1 })

  if not @is_over_limit(client) or not @has_open_outbox(client) { return none }

  if @broker.subscriptions.has_essential(client)
      and @outboxes.at(client).counted_size <= 2 * @max_outbox_size {
    return @trim(edit tx, client)
  }

  // Nothing more is delivered to it, and its connection ends after what's waiting.
  @broker.subscriptions.remove_client(client)
  @outboxes.at_to_edit(client).close(:slow)
  tx.wake_all(session_signal(client))
  :disconnected
}

// Ends the session of a client that has stopped reading. If its outbox has overflowed, the owner
// has been told already.
pub fn Hub.time_out(edit self, edit tx: Tx, session: Session) {
  claim @spares_others(old self, session.client)
  claim if (old self).is_current(session) { not @outboxes.has(session.client) }

  is_news = @is_current(session) and @outboxes.at(session.client).ending != :slow
  @leave(session)
  if is_news { @report(edit tx, session.client, :disconnected) }
}

// A script that stays far behind in answering is trimmed, which ends a storm that can't be traced.
fn Hub.check_lateness(edit self, edit tx: Tx, client: Str, untraced_cause: Int) {
  proved require @outboxes.has(client)
  claim @extends(old self) and @has_same_record(old self)
  claim every link: Link {
    @spares(old self, link)
      or (link.client == client and (old self).broker.subscriptions.importance(link) != :essential)
  }

  if @broker.history.is_from_this_run(untraced_cause)
      and @lateness.add(client, untraced_cause, @broker.history.next_id)
      and @trim(edit tx, client) is some(setback) {
    @report(edit tx, client, setback)
  }
}

// Returns none if the client had nothing to lose.
fn Hub.trim(edit self, edit tx: Tx, client: Str) -> Setback? {
  proved require @outboxes.has(client)
  claim @extends(old self) and @has_same_record(old self)
  claim @has_open_outbox(client) == (old self).has_open_outbox(client)
  claim @broker.subscriptions.is_trim_of((old self).broker.subscriptions, client)

  lost = @broker.subscriptions.trim(client)
  spec trimmed = self
  for filter in lost {
    invariant @extends(trimmed) and identical(@broker, trimmed.broker)
    invariant @has_open_outbox(client) == trimmed.has_open_outbox(client)
      and @crowds_no_more_than(trimmed)

    @enqueue(edit tx, client, "DROPPED {filter}\n")
  }

  if lost.is_empty() { none } else { :trimmed }
}

fn Hub.report(edit self, edit tx: Tx, client: Str, setback: Setback) {
  claim @only_adds_to(old self) and @has_same_record(old self)

  if client == owner or not @has_open_outbox(owner) { return }

  @enqueue(edit tx, owner, setback.line(client))
  _ = @apply_limits(edit tx, owner)
}
