// The commands that only the owner may give.
part of hub

fn Hub.manage(edit self, edit tx: Tx, session: Session, command: OwnerCommand) -> Order?
    fails Refusal {
  proved require session.client == owner and @outboxes.has(owner)

  // Anyone but the owner is only told that its own subscription is suspended or resumed.
  claim never uses Hub.enqueue except [Hub.tell, Hub.suspend, Hub.send_list]
  claim before Hub.suspend(_, _, link) { command == :suspend(link) }
  claim before Hub.tell(_, _, client, text) {
    client == owner
      or (last Subscriptions.resume(_, link) returned _
        and client == link.client
        and text == "RESUMED {link.filter}\n")
  }

  lines = match command {
    :list_loops =>
      @broker.open_loops().map(it => protocol.loop_line(it.value, @is_overridden(it.value)))
    :show(number) => {
      runaway = @open_loop(number)
      protocol.loop_report(runaway.value, @is_overridden(runaway.value))
    }
    :list_rules => {
      @send_list(edit tx, @rules().entries().map(it => protocol.rule_line(it)))
      return none
    }
    :list_subscriptions => {
      statuses = @broker.subscriptions.statuses()
      listed = statuses.map(it => protocol.subscription_line(it, @broker.allowance_for(it.link)))
      @send_list(edit tx, listed)
      return none
    }
    :resume_loop(number) => {
      link = @open_loop(number).cut else fail Refusal.not_cut
      @resume(edit tx, link)
      return none
    }
    :suspend(link) => {
      @suspend(edit tx, link)
      return none
    }
    :resume(link) => {
      if not @broker.subscriptions.is_cut(link) { fail Refusal.not_suspended }
      @resume(edit tx, link)
      return none
    }
    :change_rule(change) => {
      // A saved rule can outlast its client's token, and can then still be cleared.
      if change.action is not :clear and not @clients.has(change.client) {
        fail Refusal.no_such_client
      }

      return Order { session, change }
    }
  }

  @tell(edit tx, owner, protocol.listing(lines))
  none
}

// A list doesn't count toward the owner's falling behind, since it may be over the limit by itself.
fn Hub.send_list(edit self, edit tx: Tx, lines: [Text]) {
  proved require @outboxes.has(owner)
  claim before Hub.enqueue(_, _, client, _, _) { client == owner }

  @enqueue(edit tx, owner, protocol.listing(lines), is_counted: false)
}

// Every other subscription gets the same messages as before, and no client is any nearer its limit.
// If the link was cut already, that cut is as it was too.
spec fn Hub.loses_only(self, earlier: Hub, link: Link) -> Bool {
  (before, after) = (earlier.broker.subscriptions, @broker.subscriptions)
  @extends(earlier)
    and (every client: Text { @backlog(client) == earlier.backlog(client) })
    and (every other: Link { after.importance(other) == before.importance(other) })
    and (every other: Link {
      other == link or after.is_suspended(other) == before.is_suspended(other)
    })
    and after.has_same_cuts_but(before, link)
    and (not before.is_cut(link) or after.keeps_cuts_of(before))
}

fn Hub.suspend(edit self, edit tx: Tx, link: Link) fails Refusal {
  proved require @outboxes.has(owner)
  claim @loses_only(old self, link)

  // Anyone but the owner is only told that its own subscription is suspended.
  claim before Hub.enqueue(_, _, client, text, _) {
    client == owner or (client == link.client and text == "SUSPENDED {link.filter}\n")
  }

  importance = @broker.subscriptions.importance(link) else fail Refusal.no_such_subscription
  if importance is :essential { fail Refusal.essential }

  // If these lines counted, they could cost a client that's behind its other subscriptions. They
  // can't pile up, since the owner's commands wait for `has_room`, and a second
  // SUSPENDED follows a RESUMED, which counts.
  @enqueue(edit tx, owner, "OK\n", is_counted: false)
  if @broker.subscriptions.is_cut(link) { return }

  @broker.subscriptions.suspend(link, :by_hand)
  @enqueue(edit tx, link.client, "SUSPENDED {link.filter}\n", is_counted: false)
}

fn Hub.resume(edit self, edit tx: Tx, link: Link) {
  @broker.subscriptions.resume(link)
  @tell(edit tx, owner, "OK\n")
  @tell(edit tx, link.client, "RESUMED {link.filter}\n")
}

fn Hub.is_overridden(self, runaway: Loop) -> Bool {
  runaway.cut is some(link) and @broker.subscriptions.is_overridden(link)
}

fn Hub.open_loop(self, number: Int) -> Frozen<Loop> fails Refusal {
  @broker.open_loops().first_where(it => it.number == number) else fail Refusal.no_such_loop
}
