// The state that all connections share. Each client that's signed in has an outbox here, and only
// its own connection writes to its socket, so a slow client delays nobody else.
part hub/sessions, hub/output, hub/limits
part hub/commands, hub/publishing, hub/owner, hub/house_rules

import shared_state { SharedState, Table, Tx, Visitor }
import tasks
import ./broker { Broker }
import ./chains { Delivery, Message }
import ./endings { Ending }
import ./history { FirstId }
import ./lateness { Lateness }
import ./links { Importance, Link }
import ./loops { Allowance, Loop }
import ./outbox { Lines, Outbox, Output }
import ./protocol { Command, OwnerCommand, Refusal, Setback }
import ./rules { Change, Rules }
import ./subscriptions { Subscriptions }
import ./topics { Topic }

pub const owner = "owner"  // The client that has this name is shown the loops, and sets the rules.
pub const default_max_outbox_size = 4 << 20

const output_added = tasks.Notify.new()
const session_changed = tasks.Notify.new()

pub shared port Shared = SharedState<Hub>

pub type Hub {
  broker: Broker,
  clients: Frozen<Set<Text>>,  // the names in TOKENS
  max_outbox_size: Size,       // for what a client has yet to read; see `apply_limits`
  outboxes: Table<Text, Outbox> = Table(),
  lateness: Lateness,
  sign_ins: Table<Text, Int> = Table(),  // how many sessions each client has had
}
  // Whoever has a subscription has an outbox that will take its messages.
  claim every link: Link {
    if @broker.subscriptions.asked(link) is not none {
      @outboxes.get(link.client) is some(outbox) and outbox.is_open()
    }
  }

  // Nothing but a command ends a cut or makes one by hand, and `run` says which.
  claim every method except [run, manage, suspend, resume] {
    @broker.subscriptions.only_adds_loop_cuts_to((old self).broker.subscriptions)
  }

  // Nothing but the owner's Order changes a rule.
  claim every method except [carry_out] { identical(@rules(), (old self).rules()) }

  // A flood can't use the room that's kept for essential messages. Only `enqueue` takes a client
  // over the limit without trimming it, and its callers put that right.
  claim every method except [enqueue] { @crowds_no_more_than(old self) }

pub fn Hub.new(
  allowance: Allowance,
  max_outbox_size: Size = default_max_outbox_size,
  memory: Size = broker.default_memory,
  first_id: FirstId = 1,
  clients: [Text] = [],
  rules: Rules = Rules(),
) -> Hub {
  Hub {
    broker: Broker(allowance, memory, first_id, rules),
    clients: Frozen.of(Set.of(clients)),
    max_outbox_size,
    lateness: Lateness(memory),
  }
}

fn Hub.visit_tables(edit self, edit visitor: Visitor) {
  @broker.visit_tables(edit visitor)
  @lateness.visit_tables(edit visitor)
  @sign_ins.visit(edit visitor)
  @outboxes.visit_with_rows(edit visitor, Outbox.visit_tables)
}

pub fn new(
  allowance: Allowance,
  first_id: FirstId,
  clients: [Text],
  rules: Rules,
) -> SharedState<Hub> {
  shared_state.new(
    Hub(allowance, first_id: first_id, clients: clients, rules: rules),
    Hub.visit_tables,
  )
}

// Wakes a client's sessions when `has_output` may have become true.
pub fn output_signal(client: Str) -> tasks.Notify { output_added.derive_from_text(client) }

// Wakes a client's sessions when one is replaced or overflows, or `has_room` may have become true.
pub fn session_signal(client: Str) -> tasks.Notify { session_changed.derive_from_text(client) }

// ## Terms that the parts' claims share

// The lines in a client's outbox, oldest first.
spec fn Hub.waiting(self, client: Str) -> [Lines] {
  if @outboxes.get(client) is some(outbox) { outbox.lines } else { [] }
}

spec fn Hub.backlog(self, client: Str) -> Int { @outboxes.get(client)?.counted_size else 0 }

// How much may be waiting for a link's client before it loses that subscription.
spec fn Hub.limit_for(self, link: Link) -> Int {
  @max_outbox_size * if @broker.subscriptions.importance(link) == :essential { 2 } else { 1 }
}

// The subscription is as it was, unless it has ended because its client went over its limit.
spec fn Hub.spares(self, earlier: Hub, link: Link) -> Bool {
  asked = @broker.subscriptions.asked(link)
  asked == earlier.broker.subscriptions.asked(link)
    or (asked is none and @backlog(link.client) > earlier.limit_for(link))
}

// Outboxes have only been added to, and none has overflowed within the limit.
spec fn Hub.extends(self, earlier: Hub) -> Bool {
  @max_outbox_size == earlier.max_outbox_size and every client: Text {
    @outboxes.has(client) == earlier.outboxes.has(client)
      and earlier.waiting(client).is_prefix_of(@waiting(client))
      and (earlier.has_open_outbox(client) or not @has_open_outbox(client))
      and @backlog(client) >= earlier.backlog(client)
      and (@has_open_outbox(client) == earlier.has_open_outbox(client)
        or @backlog(client) > @max_outbox_size)
  }
}

spec fn Hub.only_adds_to(self, earlier: Hub) -> Bool {
  @extends(earlier) and every link: Link { @spares(earlier, link) }
}

// The link isn't essential, and its messages would take up the room that's kept for those that are.
spec fn Hub.is_crowding(self, link: Link) -> Bool {
  @broker.subscriptions.importance(link) is some(importance)
    and importance is not :essential
    and @backlog(link.client) > @max_outbox_size
}

spec fn Hub.crowds_no_more_than(self, earlier: Hub) -> Bool {
  every link: Link { earlier.is_crowding(link) or not @is_crowding(link) }
}

spec fn Hub.is_uncrowded(self, client: Str) -> Bool {
  every link: Link { link.client != client or not @is_crowding(link) }
}

// The deliveries and the cuts are as they were.
spec fn Hub.has_same_record(self, earlier: Hub) -> Bool {
  identical(@broker.history, earlier.broker.history) and every link: Link {
    @broker.subscriptions.is_cut(link) == earlier.broker.subscriptions.is_cut(link)
  }
}

// Other clients have lost no line that was waiting, and no subscription within its limit.
spec fn Hub.spares_others(self, earlier: Hub, client: Str) -> Bool {
  (every other: Text {
    other == client or earlier.waiting(other).is_prefix_of(@waiting(other))
  }) and every link: Link { link.client == client or @spares(earlier, link) }
}
