// Changes the owner's rules, in two steps, so that a change can be saved in between.
part of hub

// A change of rules that has been asked for. It may have to be saved before `carry_out`.
pub type Order { session: Session, change: Change }
  // Only the owner can give one.
  claim @session.client == owner

fn Hub.order(self, session: Session, change: Change) -> Order fails Refusal {
  proved require session.client == owner

  // A saved rule can outlast its client's token, and can then still be cleared.
  if change.action is not :clear and not @clients.has(change.client) { fail Refusal.no_such_client }

  Order { session, change }
}

fn Hub.rules(self) -> Rules { @broker.subscriptions.rules }

fn Hub.rules_after(self, change: Change) -> Rules fails Refusal {
  @rules().after(change)
    else fail if change.action is :clear { Refusal.no_such_rule } else { Refusal.too_many }
}

// Returns the rules before and after an order. Returns none if the owner has signed in again since
// giving it, so that it can't undo a later one.
pub fn Hub.preview(self, order: Order) -> (Rules, Rules)? fails Refusal {
  claim if succeeds and result is some((before, after)) {
    identical(before, @rules()) and identical(some(after), before.after(order.change))
  }

  if @is_current(order.session) { (@rules(), @rules_after(order.change)) } else { none }
}

spec fn Hub.spares_under_new_rules(self, earlier: Hub, link: Link) -> Bool {
  asked = earlier.broker.subscriptions.asked(link)
  limit = @max_outbox_size
    * if @rules().counted(link, asked else :low) is :essential { 2 } else { 1 }
  @broker.subscriptions.asked(link) == asked
    or (@broker.subscriptions.asked(link) is none and @backlog(link.client) > limit)
}

// This makes the change even if its session has ended, since it may have been saved by now.
pub fn Hub.carry_out(edit self, edit tx: Tx, order: Order) fails Refusal {
  claim if fails {
    identical(self, old self)
  } else {
    identical(some(@rules()), (old self).rules().after(order.change))
  }

  // Nobody loses a waiting line, or a subscription that's within its limit under the new rules.
  claim @extends(old self) and @has_same_record(old self)
  claim every link: Link { @spares_under_new_rules(old self, link) }

  // Anyone but the owner is only told of its own subscriptions.
  claim before Hub.enqueue(_, _, receiver, text, _) {
    receiver == owner
      or (receiver == order.change.client
        and (text.starts_with("RESUMED ")
          or text.starts_with("SUSPENDED ")
          or text.starts_with("DROPPED ")))
  }

  client = order.change.client
  earlier = @broker.subscriptions
  @broker.subscriptions.rules = @rules_after(order.change)

  // These all go in before any outbox is checked, since the client may be the owner.
  if @is_heeded(order.session) { @enqueue(edit tx, owner, "OK\n") }
  for link in @broker.subscriptions.flipped_since(earlier, client) {
    verb = if @broker.subscriptions.is_overridden(link) { "RESUMED" } else { "SUSPENDED" }
    @enqueue(edit tx, client, "{verb} {link.filter}\n")
  }

  // A client that's behind may have just lost the rank that kept it a subscription.
  @check_backlog(edit tx, client)
  @check_backlog(edit tx, owner)
}
