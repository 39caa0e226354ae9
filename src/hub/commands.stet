// Runs a client's commands. The claims on `run` are what holds for all of them.
part of hub

// If this fails, discard its edits.
pub fn Hub.run(edit self, edit tx: Tx, session: Session, command: Command) -> ignorable Order?
    fails Refusal {
  claim @spares_others(old self, session.client)

  // The broker is given what the client sent, under the client's own name.
  claim before Broker.publish(_, message) {
    message.sender == session.client
      and command == :publish(message.topic, message.payload, message.cause)
  }

  // Nor does a client lose an essential subscription of its own by publishing, however late.
  claim every link: Link {
    if command is :publish(..) and (old self).broker.subscriptions.importance(link) == :essential {
      @spares(old self, link)
    }
  }

  // Only the owner's RESUME ends a cut, and only the owner's SUSPEND makes one by hand.
  claim (session.client == owner and command is :manage(:suspend(_) | :resume(_) | :resume_loop(_)))
    or @broker.subscriptions.only_adds_loop_cuts_to((old self).broker.subscriptions)

  // Each of those acts on the link that it names, and on no other.
  claim if command is :manage(given) { @spares_other_links(old self, given) }
  claim if command is :manage(given) and session.client == owner and (old self).is_heeded(session) {
    @has_obeyed(old self, given, succeeds)
  }

  // Anyone else who tries an owner's command gets the same refusal, whatever loops, clients and
  // rules there are.
  claim if command is :manage(_) and session.client != owner {
    identical(self, old self)
      and (succeeds or fails :owner_only)
      and fails == (old self).is_heeded(session)
  }

  claim if session.client == owner { never fails :owner_only }

  // Only the owner is given an order, and it's just what this session sent.
  claim if succeeds and result is not none { session.client == owner }
  claim if succeeds and result is some(order) {
    order.session == session and command == :manage(:change_rule(order.change))
  }

  // A message is never refused. It's put in the outbox for each matching subscription that's
  // essential, or that isn't suspended before it or by it.
  claim if command is :publish(topic, payload, _) and (old self).is_heeded(session) {
    succeeds and @has_sent(old self, topic, payload)
  }

  if not @is_heeded(session) { return none }

  client = session.client
  match command {
    :ping => @reply(edit tx, session, "OK\n")
    :subscribe(filter, importance) => @subscribe(edit tx, Link { client, filter }, importance)
    :unsubscribe(filter) => @unsubscribe(edit tx, Link { client, filter })
    :publish(topic, payload, cause) => {
      is_untraced = @publish(edit tx, Message { sender: client, topic, payload, cause })
      if is_untraced and cause is some(id) { @check_lateness(edit tx, client, id) }
    }
    :manage(_) if client != owner => fail Refusal.owner_only
    :manage(given) => return @manage(edit tx, session, given)
  }

  none
}

fn Hub.subscribe(edit self, edit tx: Tx, link: Link, importance: Importance) fails Refusal {
  proved require @has_open_outbox(link.client)
  claim @spares_others(old self, link.client) and (succeeds or fails :too_many)

  was_overridden = @broker.subscriptions.is_overridden(link)
  if not @broker.subscriptions.add(link, importance) { fail Refusal.too_many }

  // These are read first, since the reply could take the client over its limit.
  is_suspended = @broker.subscriptions.is_suspended(link)
  overridden = @broker.subscriptions.overridden_reason(link)
  @tell(edit tx, link.client, if is_suspended { "OK suspended\n" } else { "OK\n" })
  if overridden is some(reason) and not was_overridden {
    @tell(edit tx, owner, protocol.overridden_line(reason, link))
  }
}

fn Hub.unsubscribe(edit self, edit tx: Tx, link: Link) {
  claim @spares_others(old self, link.client)

  @broker.subscriptions.remove(link)
  @tell(edit tx, link.client, "OK\n")
}
