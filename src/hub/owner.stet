// The commands that only the owner may give.
part of hub

fn Hub.manage(edit self, edit tx: Tx, session: Session, command: OwnerCommand) -> Order?
    fails Refusal {
  proved require session.client == owner and @outboxes.has(owner)

  // Anyone but the owner is only told that its own subscription is suspended or resumed.
  claim never uses Hub.enqueue except [Hub.tell, Hub.suspend, Hub.send_list]
  claim before Hub.suspend(_, _, link) { command == :suspend(link) }
  claim before Hub.tell(_, _, client, text) {
    client == owner
      or (last Subscriptions.end_cut(_, link) returned _
        and client == link.client
        and text == "RESUMED {link.filter}\n")
  }

  match command {
    :list_loops => @tell(edit tx, owner, protocol.listing(@loop_lines()))
    :show(number) => @tell(edit tx, owner, protocol.listing(@report_lines(number)))
    :list_rules => @send_list(edit tx, @rule_lines())
    :list_subscriptions => @send_list(edit tx, @subscription_lines())
    :suspend(link) => @suspend(edit tx, link)
    :resume(link) => @resume(edit tx, link)
    :resume_loop(number) => @resume(edit tx, @open_loop(number).cut else fail Refusal.not_cut)
    :change_rule(change) => return @order(session, change)
  }

  none
}

// ## Lists

fn Hub.loop_lines(self) -> List<Text> {
  @broker.open_loops().map(it => protocol.loop_line(it.value, @is_overridden(it.value)))
}

fn Hub.report_lines(self, number: Int) -> List<Text> fails Refusal {
  runaway = @open_loop(number)
  protocol.loop_report(runaway.value, @is_overridden(runaway.value))
}

fn Hub.is_overridden(self, runaway: Loop) -> Bool {
  runaway.cut is some(link) and @broker.subscriptions.is_overridden(link)
}

fn Hub.open_loop(self, number: Int) -> Frozen<Loop> fails Refusal {
  @broker.open_loops().first_where(it => it.number == number) else fail Refusal.no_such_loop
}

fn Hub.rule_lines(self) -> List<Text> { @rules().entries().map(it => protocol.rule_line(it)) }

fn Hub.subscription_lines(self) -> List<Text> {
  statuses = @broker.subscriptions.statuses()
  statuses.map(it => protocol.subscription_line(it, @broker.allowance_for(it.link)))
}

// A list doesn't count toward the owner's falling behind, since it may be over the limit by itself.
fn Hub.send_list(edit self, edit tx: Tx, lines: [Text]) {
  proved require @outboxes.has(owner)
  claim before Hub.enqueue(_, _, client, _, _) { client == owner }

  @enqueue(edit tx, owner, protocol.listing(lines), is_counted: false)
}

// ## Suspending and resuming

// SUSPEND works on any present subscription that isn't essential, and RESUME on any cut. Otherwise
// they're refused.
spec fn Hub.has_obeyed(self, earlier: Hub, command: OwnerCommand, has_succeeded: Bool) -> Bool {
  (before, after) = (earlier.broker.subscriptions, @broker.subscriptions)
  match command {
    :suspend(link) => has_succeeded == (before.importance(link) is some(:low | :normal | :high))
      and (not has_succeeded or after.is_suspended(link))
    :resume(link) => has_succeeded == before.is_cut(link) and not after.is_cut(link)
    else => true
  }
}

spec fn Hub.spares_other_links(self, earlier: Hub, command: OwnerCommand) -> Bool {
  match command {
    :suspend(link) => @loses_only(earlier, link)
    :resume(link) => @broker.subscriptions.has_same_cuts_but(earlier.broker.subscriptions, link)
    else => true
  }
}

// Every other subscription gets the same messages as before, and no client is any nearer its limit.
// If the link was cut already, that cut is as it was too.
spec fn Hub.loses_only(self, earlier: Hub, link: Link) -> Bool {
  (before, after) = (earlier.broker.subscriptions, @broker.subscriptions)
  @extends(earlier)
    and (every client: Text { @backlog(client) == earlier.backlog(client) })
    and (every other: Link { after.importance(other) == before.importance(other) })
    and (every other: Link {
      other == link or after.is_suspended(other) == before.is_suspended(other)
    })
    and after.has_same_cuts_but(before, link)
    and (not before.is_cut(link) or after.only_adds_loop_cuts_to(before))
}

fn Hub.suspend(edit self, edit tx: Tx, link: Link) fails Refusal {
  proved require @outboxes.has(owner)
  claim @loses_only(old self, link)

  // Anyone but the owner is only told that its own subscription is suspended.
  claim before Hub.enqueue(_, _, client, text, _) {
    client == owner or (client == link.client and text == "SUSPENDED {link.filter}\n")
  }

  importance = @broker.subscriptions.importance(link) else fail Refusal.no_such_subscription
  if importance is :essential { fail Refusal.essential }

  // If these lines counted, they could cost a client that's behind its other subscriptions. They
  // can't pile up, since the owner's commands wait for `has_room`, and a second SUSPENDED follows a
  // RESUMED, which counts.
  @enqueue(edit tx, owner, "OK\n", is_counted: false)
  if @broker.subscriptions.is_cut(link) { return }

  @broker.subscriptions.add_cut(link, :by_hand)
  @enqueue(edit tx, link.client, "SUSPENDED {link.filter}\n", is_counted: false)
}

fn Hub.resume(edit self, edit tx: Tx, link: Link) fails Refusal {
  if not @broker.subscriptions.is_cut(link) { fail Refusal.not_suspended }

  @broker.subscriptions.end_cut(link)
  @tell(edit tx, owner, "OK\n")
  @tell(edit tx, link.client, "RESUMED {link.filter}\n")
}
