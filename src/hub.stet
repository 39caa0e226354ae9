// The state that all connections share. Each client that's signed in has an outbox here, and only
// its own connection writes to its socket, so a slow client delays nobody else.
part hub/sessions, hub/output, hub/limits

import shared_state { SharedState, Table, Tx, Visitor }
import tasks
import ./broker { Broker }
import ./chains { Delivery, Message }
import ./history { FirstId }
import ./lateness { Lateness }
import ./links { Link }
import ./loops { Allowance, Loop }
import ./outbox { Lines, Outbox, Output }
import ./protocol { Command, Farewell, OwnerCommand, Refusal, Setback }
import ./rules { Change, Rules }
import ./subscriptions { Subscriptions }
import ./topics { Topic }

pub const owner = "owner"  // The client that has this name is shown the loops, and sets the rules.

const default_max_outbox_size = 4 << 20
const output_added = tasks.Notify.new()
const session_changed = tasks.Notify.new()

pub shared port Shared = SharedState<Hub>

// A change of rules that has been asked for. It may have to be saved before `carry_out`.
pub type Order { session: Session, change: Change }
  // Only the owner can give one.
  claim @session.client == owner

pub type Hub {
  broker: Broker,
  clients: Frozen<Set<Text>>,  // the names in TOKENS
  max_outbox_size: Size,       // for what a client has yet to read; see `apply_limits`
  outboxes: Table<Text, Outbox> = Table(),
  lateness: Lateness,
  sign_ins: Table<Text, Int> = Table(),  // how many sessions each client has had
}
  // Whoever has a subscription has an outbox that will take its messages.
  claim every link: Link {
    if @broker.subscriptions.asked(link) is not none {
      @outboxes.get(link.client) is some(outbox) and outbox.is_open()
    }
  }

  // Nothing but a command ends a cut or makes one by hand, and `run` says which.
  claim every method except [run, manage, suspend, resume] {
    @broker.subscriptions.keeps_cuts_of((old self).broker.subscriptions)
  }

  // Nothing but the owner's Order changes a rule.
  claim every method except [carry_out] { identical(@rules(), (old self).rules()) }

  // A flood can't use the room that's kept for essential messages. Only `enqueue` takes a client
  // over the limit without trimming it, and its callers put that right.
  claim every method except [enqueue] { @crowds_no_more_than(old self) }

// The lines in a client's outbox, oldest first.
spec fn Hub.waiting(self, client: Str) -> [Lines] {
  if @outboxes.get(client) is some(outbox) { outbox.lines } else { [] }
}

spec fn Hub.backlog(self, client: Str) -> Int { @outboxes.get(client)?.counted_size else 0 }

// How much may be waiting for a link's client before it loses that subscription.
spec fn Hub.limit_for(self, link: Link) -> Int {
  @max_outbox_size * if @broker.subscriptions.importance(link) == :essential { 2 } else { 1 }
}

// The subscription is as it was, unless it has ended because its client went over its limit.
spec fn Hub.spares(self, earlier: Hub, link: Link) -> Bool {
  asked = @broker.subscriptions.asked(link)
  asked == earlier.broker.subscriptions.asked(link)
    or (asked is none and @backlog(link.client) > earlier.limit_for(link))
}

// Outboxes have only been added to, and none has overflowed within the limit.
spec fn Hub.extends(self, earlier: Hub) -> Bool {
  @max_outbox_size == earlier.max_outbox_size and every client: Text {
    @outboxes.has(client) == earlier.outboxes.has(client)
      and earlier.waiting(client).is_prefix_of(@waiting(client))
      and (earlier.has_open_outbox(client) or not @has_open_outbox(client))
      and @backlog(client) >= earlier.backlog(client)
      and (@has_open_outbox(client) == earlier.has_open_outbox(client)
        or @backlog(client) > @max_outbox_size)
  }
}

spec fn Hub.only_adds_to(self, earlier: Hub) -> Bool {
  @extends(earlier) and every link: Link { @spares(earlier, link) }
}

// The link isn't essential, and its messages would take up the room that's kept for those that are.
spec fn Hub.is_crowding(self, link: Link) -> Bool {
  @broker.subscriptions.importance(link) is some(importance)
    and importance is not :essential
    and @backlog(link.client) > @max_outbox_size
}

spec fn Hub.crowds_no_more_than(self, earlier: Hub) -> Bool {
  every link: Link { earlier.is_crowding(link) or not @is_crowding(link) }
}

spec fn Hub.is_uncrowded(self, client: Str) -> Bool {
  every link: Link { link.client != client or not @is_crowding(link) }
}

// The deliveries and the cuts are as they were.
spec fn Hub.has_same_record(self, earlier: Hub) -> Bool {
  identical(@broker.history, earlier.broker.history) and every link: Link {
    @broker.subscriptions.is_cut(link) == earlier.broker.subscriptions.is_cut(link)
  }
}

// Other clients have lost no line that was waiting, and no subscription within its limit.
spec fn Hub.spares_others(self, earlier: Hub, client: Str) -> Bool {
  (every other: Text {
    other == client or earlier.waiting(other).is_prefix_of(@waiting(other))
  }) and every link: Link { link.client == client or @spares(earlier, link) }
}

pub fn Hub.new(
  allowance: Allowance,
  max_outbox_size: Size = default_max_outbox_size,
  memory: Size = broker.default_memory,
  first_id: FirstId = 1,
  clients: [Text] = [],
  rules: Rules = Rules(),
) -> Hub {
  Hub {
    broker: Broker(allowance, memory, first_id, rules),
    clients: Frozen.of(Set.of(clients)),
    max_outbox_size,
    lateness: Lateness(memory),
  }
}

fn Hub.visit_tables(edit self, edit visitor: Visitor) {
  @broker.visit_tables(edit visitor)
  @lateness.visit_tables(edit visitor)
  @sign_ins.visit(edit visitor)
  @outboxes.visit_with_rows(edit visitor, Outbox.visit_tables)
}

pub fn new(
  allowance: Allowance,
  first_id: FirstId,
  clients: [Text],
  rules: Rules,
) -> SharedState<Hub> {
  shared_state.new(
    Hub(allowance, first_id: first_id, clients: clients, rules: rules),
    Hub.visit_tables,
  )
}

// Wakes a client's sessions when `has_output` may have become true.
pub fn output_signal(client: Str) -> tasks.Notify { output_added.derive_from_text(client) }

// Wakes a client's sessions when one is replaced or overflows, or `has_room` may have become true.
pub fn session_signal(client: Str) -> tasks.Notify { session_changed.derive_from_text(client) }

// ## Commands

// If this fails, discard its edits.
pub fn Hub.run(edit self, edit tx: Tx, session: Session, command: Command) -> ignorable Order?
    fails Refusal {
  claim @spares_others(old self, session.client)

  // The broker is given what the client sent, under the client's own name.
  claim before Broker.publish(_, message) {
    message.sender == session.client
      and command == :publish(message.topic, message.payload, message.cause)
  }

  // Nor does a client lose an essential subscription of its own by publishing, however late.
  claim every link: Link {
    if command is :publish(..) and (old self).broker.subscriptions.importance(link) == :essential {
      @spares(old self, link)
    }
  }

  // Only the owner's RESUME ends a cut, and only the owner's SUSPEND makes one by hand.
  claim (session.client == owner and command is :manage(:suspend(_) | :resume(_) | :resume_loop(_)))
    or @broker.subscriptions.keeps_cuts_of((old self).broker.subscriptions)

  claim if command is :manage(:suspend(link)) { @loses_only(old self, link) }
  claim if command is :manage(:resume(link)) {
    @broker.subscriptions.has_same_cuts_but((old self).broker.subscriptions, link)
  }

  // The owner can suspend any present subscription that isn't essential, and resume any cut.
  spec is_heeded = session.client == owner and (old self).is_heeded(session)
  claim if is_heeded and command is :manage(:suspend(link)) {
    succeeds == ((old self).broker.subscriptions.importance(link) is some(:low | :normal | :high))
      and (fails or @broker.subscriptions.is_suspended(link))
  }

  claim if is_heeded and command is :manage(:resume(link)) {
    succeeds == (old self).broker.subscriptions.is_cut(link)
      and not @broker.subscriptions.is_cut(link)
  }

  // Anyone else who tries an owner's command gets the same refusal, whatever loops, clients and
  // rules there are.
  claim if command is :manage(_) and session.client != owner {
    identical(self, old self)
      and (succeeds or fails :owner_only)
      and fails == (old self).is_heeded(session)
  }

  claim if session.client == owner { never fails :owner_only }

  // Only the owner is given an order, and it's just what this session sent.
  claim if succeeds and result is not none { session.client == owner }
  claim if succeeds and result is some(order) {
    order.session == session and command == :manage(:change_rule(order.change))
  }

  // A message is never refused. It's put in the outbox for each matching subscription that's
  // essential, or that isn't suspended before it or by it.
  claim if command is :publish(topic, payload, _) and (old self).is_heeded(session) {
    succeeds and @has_sent(old self, topic, payload)
  }

  client = session.client
  if not @is_heeded(session) { return none }

  match command {
    :ping => @reply(edit tx, session, "OK\n")
    :subscribe(filter, importance) => {
      link = Link { client, filter }
      was_overridden = @broker.subscriptions.is_overridden(link)
      if not @broker.subscriptions.add(link, importance) { fail Refusal.too_many }
      is_suspended = @broker.subscriptions.is_suspended(link)
      overridden = @broker.subscriptions.overridden_reason(link)
      @reply(edit tx, session, if is_suspended { "OK suspended\n" } else { "OK\n" })
      if overridden is some(reason) and not was_overridden {
        @tell(edit tx, owner, protocol.overridden_line(reason, link))
      }
    }
    :unsubscribe(filter) => {
      @broker.subscriptions.remove(Link { client, filter })
      @reply(edit tx, session, "OK\n")
    }
    :publish(topic, payload, cause) => {
      is_untraced = @publish(edit tx, Message { sender: client, topic, payload, cause })
      if is_untraced and cause is some(id) { @check_lateness(edit tx, client, id) }
    }
    :manage(owner_command) => {
      if client != owner { fail Refusal.owner_only }
      return @manage(edit tx, session, owner_command)
    }
  }

  none
}

spec fn Hub.has_sent(self, earlier: Hub, topic: Topic, payload: Str) -> Bool {
  before = earlier.broker.subscriptions
  @holds(@delivered_since(earlier), payload) and every link: Link {
    if before.is_listening(link, topic)
        and (before.importance(link) == :essential or not @broker.subscriptions.is_cut(link)) {
      any delivery in @delivered_since(earlier) {
        delivery.link == link and delivery.message.topic == topic
      }
    }
  }
}

spec fn Hub.delivered_since(self, earlier: Hub) -> [Frozen<Delivery>] {
  delivered = @broker.history.delivered
  delivered[min(earlier.broker.history.delivered.size, delivered.size)..]
}

// Each delivery's line is in its client's outbox.
spec fn Hub.holds(self, deliveries: [Frozen<Delivery>], payload: Str) -> Bool {
  every delivery in deliveries {
    line = Lines { text: protocol.message_line(delivery.value, payload) }
    @waiting(delivery.link.client).has(line)
  }
}

// Returns true if the message names a cause that isn't known.
fn Hub.publish(edit self, edit tx: Tx, message: Message) -> Bool {
  proved require @outboxes.has(message.sender)
  claim @has_sent(old self, message.topic, message.payload) and @only_adds_to(old self)

  // An owner who's signed in, and isn't being disconnected, is told of each loop.
  claim any Broker.publish(_, _) returned outcome {
    every runaway in outcome.loops { @has_told_owner(runaway.value) }
  }

  outcome = @broker.publish(message)
  spec published = self
  @enqueue(edit tx, message.sender, protocol.published_line(outcome))

  // These have been counted, so they all go in before any outbox is checked.
  for at, delivery in outcome.deliveries {
    invariant @extends(published) and identical(@broker, published.broker)
    invariant @holds(outcome.deliveries[..at], message.payload)
    invariant every client: Text {
      @backlog(client) == published.backlog(client)
        or client == message.sender
        or outcome.deliveries.any(it => it.link.client == client)
    }

    @enqueue(edit tx, delivery.link.client, protocol.message_line(delivery.value, message.payload))
  }

  behind = @over_limit_among(message.sender, outcome.deliveries)
  for at, client in behind {
    invariant @only_adds_to(published) and @has_same_record(published)
    invariant @holds(outcome.deliveries, message.payload)
    invariant every link: Link {
      published.is_crowding(link) or not @is_crowding(link) or behind[at..].has(link.client)
    }

    @check_backlog(edit tx, client)
  }

  for at, runaway in outcome.loops {
    invariant every earlier in outcome.loops[..at] { @has_told_owner(earlier.value) }
    invariant @only_adds_to(published) and @has_same_record(published)
    invariant @holds(outcome.deliveries, message.payload) and @crowds_no_more_than(published)

    @announce(edit tx, runaway.value)
  }

  prove @delivered_since(old self) == outcome.deliveries
  outcome.is_untraced
}

// ## Loops

spec fn Hub.has_told_owner(self, runaway: Loop) -> Bool {
  not @has_open_outbox(owner) or @waiting(owner).has(Lines { text: protocol.announcement(runaway) })
}

fn Hub.announce(edit self, edit tx: Tx, runaway: Loop) {
  // Anyone but the owner is only told that its own subscription is suspended, and what it's dropped
  // from if that line is one too many.
  claim before Hub.enqueue(_, _, client, text, _) {
    client == owner
      or (runaway.cut is some(link)
        and client == link.client
        and (text == "SUSPENDED {link.filter}\n" or text.starts_with("DROPPED ")))
  }

  claim @only_adds_to(old self) and @has_same_record(old self)

  claim @has_told_owner(runaway)

  if runaway.cut is some(link) { @tell(edit tx, link.client, "SUSPENDED {link.filter}\n") }
  @tell(edit tx, owner, protocol.announcement(runaway))

  // The owner may not be connected. Payloads can be private, so they stay out of the log.
  tx.log_after_commit("found a runaway loop: {protocol.loop_line(runaway).trim_end()}")
}

fn Hub.manage(edit self, edit tx: Tx, session: Session, command: OwnerCommand) -> Order?
    fails Refusal {
  proved require session.client == owner and @outboxes.has(owner)

  // Anyone but the owner is only told that its own subscription is suspended or resumed.
  claim never uses Hub.enqueue except [Hub.tell, Hub.suspend, Hub.send_list]
  claim before Hub.suspend(_, _, link) { command == :suspend(link) }
  claim before Hub.tell(_, _, client, text) {
    client == owner
      or (last Subscriptions.resume(_, link) returned _
        and client == link.client
        and text == "RESUMED {link.filter}\n")
  }

  lines = match command {
    :list_loops =>
      @broker.open_loops().map(it => protocol.loop_line(it.value, @is_overridden(it.value)))
    :show(number) => {
      runaway = @open_loop(number)
      protocol.loop_report(runaway.value, @is_overridden(runaway.value))
    }
    :list_rules => {
      @send_list(edit tx, @rules().entries().map(it => protocol.rule_line(it)))
      return none
    }
    :list_subscriptions => {
      statuses = @broker.subscriptions.statuses()
      listed = statuses.map(it => protocol.subscription_line(it, @broker.allowance_for(it.link)))
      @send_list(edit tx, listed)
      return none
    }
    :resume_loop(number) => {
      link = @open_loop(number).cut else fail Refusal.not_cut
      @resume(edit tx, link)
      return none
    }
    :suspend(link) => {
      @suspend(edit tx, link)
      return none
    }
    :resume(link) => {
      if not @broker.subscriptions.is_cut(link) { fail Refusal.not_suspended }
      @resume(edit tx, link)
      return none
    }
    :change_rule(change) => {
      // A saved rule can outlast its client's token, and can then still be cleared.
      if change.action is not :clear and not @clients.has(change.client) {
        fail Refusal.no_such_client
      }

      return Order { session, change }
    }
  }

  @tell(edit tx, owner, protocol.listing(lines))
  none
}

// A list doesn't count toward the owner's falling behind, since it may be over the limit by itself.
fn Hub.send_list(edit self, edit tx: Tx, lines: [Text]) {
  proved require @outboxes.has(owner)
  claim before Hub.enqueue(_, _, client, _, _) { client == owner }

  @enqueue(edit tx, owner, protocol.listing(lines), is_counted: false)
}

// Every other subscription gets the same messages as before, and no client is any nearer its limit.
// If the link was cut already, that cut is as it was too.
spec fn Hub.loses_only(self, earlier: Hub, link: Link) -> Bool {
  (before, after) = (earlier.broker.subscriptions, @broker.subscriptions)
  @extends(earlier)
    and (every client: Text { @backlog(client) == earlier.backlog(client) })
    and (every other: Link { after.importance(other) == before.importance(other) })
    and (every other: Link {
      other == link or after.is_suspended(other) == before.is_suspended(other)
    })
    and after.has_same_cuts_but(before, link)
    and (not before.is_cut(link) or after.keeps_cuts_of(before))
}

fn Hub.suspend(edit self, edit tx: Tx, link: Link) fails Refusal {
  proved require @outboxes.has(owner)
  claim @loses_only(old self, link)

  // Anyone but the owner is only told that its own subscription is suspended.
  claim before Hub.enqueue(_, _, client, text, _) {
    client == owner or (client == link.client and text == "SUSPENDED {link.filter}\n")
  }

  importance = @broker.subscriptions.importance(link) else fail Refusal.no_such_subscription
  if importance is :essential { fail Refusal.essential }

  // If these lines counted, they could cost a client that's behind its other subscriptions. They
  // can't pile up, since the owner's commands wait for `has_room`, and a second
  // SUSPENDED follows a RESUMED, which counts.
  @enqueue(edit tx, owner, "OK\n", is_counted: false)
  if @broker.subscriptions.is_cut(link) { return }

  @broker.subscriptions.suspend(link, :by_hand)
  @enqueue(edit tx, link.client, "SUSPENDED {link.filter}\n", is_counted: false)
}

fn Hub.resume(edit self, edit tx: Tx, link: Link) {
  @broker.subscriptions.resume(link)
  @tell(edit tx, owner, "OK\n")
  @tell(edit tx, link.client, "RESUMED {link.filter}\n")
}

fn Hub.is_overridden(self, runaway: Loop) -> Bool {
  runaway.cut is some(link) and @broker.subscriptions.is_overridden(link)
}

fn Hub.open_loop(self, number: Int) -> Frozen<Loop> fails Refusal {
  @broker.open_loops().first_where(it => it.number == number) else fail Refusal.no_such_loop
}

// ## House rules

fn Hub.rules(self) -> Rules { @broker.subscriptions.rules }

fn Hub.rules_after(self, change: Change) -> Rules fails Refusal {
  @rules().after(change)
    else fail if change.action is :clear { Refusal.no_such_rule } else { Refusal.too_many }
}

// Returns the rules before and after an order. Returns none if the owner has signed in again since
// giving it, so that it can't undo a later one.
pub fn Hub.preview(self, order: Order) -> (Rules, Rules)? fails Refusal {
  claim if succeeds and result is some((before, after)) {
    identical(before, @rules()) and identical(some(after), before.after(order.change))
  }

  if @is_current(order.session) { (@rules(), @rules_after(order.change)) } else { none }
}

spec fn Hub.spares_under_new_rules(self, earlier: Hub, link: Link) -> Bool {
  asked = earlier.broker.subscriptions.asked(link)
  limit = @max_outbox_size
    * if @rules().counted(link, asked else :low) is :essential { 2 } else { 1 }
  @broker.subscriptions.asked(link) == asked
    or (@broker.subscriptions.asked(link) is none and @backlog(link.client) > limit)
}

// This makes the change even if its session has ended, since it may have been saved by now.
pub fn Hub.carry_out(edit self, edit tx: Tx, order: Order) fails Refusal {
  claim if fails {
    identical(self, old self)
  } else {
    identical(some(@rules()), (old self).rules().after(order.change))
  }

  // Nobody loses a waiting line, or a subscription that's within its limit under the new rules.
  claim @extends(old self) and @has_same_record(old self)
  claim every link: Link { @spares_under_new_rules(old self, link) }

  // Anyone but the owner is only told of its own subscriptions.
  claim before Hub.enqueue(_, _, receiver, text, _) {
    receiver == owner
      or (receiver == order.change.client
        and (text.starts_with("RESUMED ")
          or text.starts_with("SUSPENDED ")
          or text.starts_with("DROPPED ")))
  }

  client = order.change.client
  earlier = @broker.subscriptions
  @broker.subscriptions.rules = @rules_after(order.change)

  // These all go in before any outbox is checked, since the client may be the owner.
  if @is_heeded(order.session) { @enqueue(edit tx, owner, "OK\n") }
  for link in @broker.subscriptions.flipped_since(earlier, client) {
    verb = if @broker.subscriptions.is_overridden(link) { "RESUMED" } else { "SUSPENDED" }
    @enqueue(edit tx, client, "{verb} {link.filter}\n")
  }

  // A client that's behind may have just lost the rank that kept it a subscription.
  @check_backlog(edit tx, client)
  @check_backlog(edit tx, owner)
}
