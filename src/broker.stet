// Decides who gets each message, remembers what led to it, and cuts the loops that run away.
// Nothing here knows about connections.
import shared_state { Queue, Visitor }
import ./chains { Chain, Delivery, Message, Receipt }
import ./links { Importance, Link }
import ./loops { Allowance, Loop }
import ./recent { Recent }
import ./subscriptions { Subscriptions }

// How many of a client's latest messages it can name as a cause.
const default_memory = 10_000
const max_uncut_loops = 100

// In a flood, scripts can fall so far behind that every cause they name has been forgotten, which
// would hide their loop. So one chain in this many is remembered apart, and so for that much
// longer. It's a prime, so that a regular pattern of ids is unlikely to miss it.
const sample_interval = 61

// What publishing a message did.
pub data Outcome {
  deliveries: List<Frozen<Delivery>>,
  loops: List<Frozen<Loop>>,
  is_untraced: Bool,  // It named a cause that isn't known, and so began a new chain.
}

pub type Broker {
  allowance: Allowance,
  pub subscriptions: Subscriptions = Subscriptions(),
  receipts: Recent<Int, Receipt>,
  sampled_receipts: Recent<Int, Receipt>,
  spreads: Recent<Int, Int>,    // by the id of the first pass that they grew from
  reported: Recent<Int, Bool>,  // the first passes whose uncut loops the owner has been shown
  uncut_loops: Queue<Frozen<Loop>> = Queue(),
  last_delivery_id: Int = 0,
  last_loop_number: Int = 0,
}

pub fn Broker.new(allowance: Allowance, memory: Size = default_memory) -> Broker {
  Broker {
    allowance,
    receipts: Recent(memory),
    sampled_receipts: Recent(memory),
    spreads: Recent(memory),
    reported: Recent(memory),
  }
}

pub fn Broker.visit_tables(edit self, edit visitor: Visitor) {
  @receipts.visit_tables(edit visitor)
  @sampled_receipts.visit_tables(edit visitor)
  @spreads.visit_tables(edit visitor)
  @reported.visit_tables(edit visitor)
  @uncut_loops.visit(edit visitor)
}

// Returns the loops that the owner can still look at, oldest first.
pub fn Broker.open_loops(self) -> List<Frozen<Loop>> {
  var open = @subscriptions.cut_loops()
  @uncut_loops.each(runaway => open.push(runaway))
  open.sort_by(runaway => runaway.number)
  open
}

// A message with an unknown cause is still delivered, since it may be the one that closes a valve.
pub fn Broker.publish(edit self, message: Message) -> Outcome {
  traced = Frozen.of(chains.trace_back(message, @cause_of(message)))
  receivers = @subscriptions.receivers(message.topic)

  // Loops are cut first, since a cut may suspend any of the receivers.
  var found = List<Frozen<Loop>>()
  for link in receivers {
    if @check_for_loop(traced.chain, link) is some(runaway) { found.push(runaway) }
  }

  var deliveries = List<Frozen<Delivery>>()
  for link in receivers {
    if @subscriptions.is_suspended(link) { continue }
    importance = @subscriptions.importance(link) else panic("a receiver is subscribed")
    @last_delivery_id += 1
    receipt = chains.deliver(traced, link, importance, @last_delivery_id)
    deliveries.push(receipt.delivery)
    @remember(receipt)
  }

  is_untraced = message.cause is not none and traced.chain.deliveries.is_empty()
  Outcome { deliveries, loops: found, is_untraced }
}

fn Broker.remember(edit self, receipt: Receipt) {
  (client, id) = (receipt.delivery.link.client, receipt.delivery.id)
  @receipts.put(client, id, receipt)
  if receipt.origin() % sample_interval == 0 { @sampled_receipts.put(client, id, receipt) }
}

fn Broker.cause_of(self, message: Message) -> read Receipt? {
  id = try message.cause
  @receipts.get(id) else @sampled_receipts.get(id)
}

// Called when a chain is about to reach a link. If that makes it a runaway, this cuts the loop.
fn Broker.check_for_loop(edit self, chain: Chain, link: Link) -> Frozen<Loop>? {
  lap = chain.lap(link)
  previous = try lap.first()
  repeats = previous.repeats + 1
  var spread = @spreads.get(previous.first_pass) else 0
  if loops.adds_to_spread(repeats) {
    spread += 1
    @spreads.put(link.client, previous.first_pass, spread)
  }

  kind = try @allowance.judge(repeats, spread)

  // Messages may still be on their way round a loop that has been cut, and one cut is enough.
  if lap.any(delivery => @subscriptions.is_suspended(delivery.link)) { return none }

  cut = loops.weakest(lap.map(delivery => @importance_of(delivery.value))).map(at => lap[at].link)
  if cut is none and @was_reported(lap) { return none }

  @last_loop_number += 1
  runaway = Frozen.of(Loop { number: @last_loop_number, kind, lap, cut })
  if cut is some(weakest) { @subscriptions.suspend(weakest, runaway) } else { @keep_uncut(runaway) }
  runaway
}

// A loop of essential links keeps going, and the owner is only told the first time round.
fn Broker.was_reported(self, lap: [Frozen<Delivery>]) -> Bool {
  lap.all(delivery => @reported.get(delivery.first_pass) is not none)
}

fn Broker.keep_uncut(edit self, runaway: Frozen<Loop>) {
  for delivery in runaway.lap {
    @reported.put(delivery.link.client, delivery.first_pass, true)
  }

  @uncut_loops.push_back(runaway)
  if @uncut_loops.size() > max_uncut_loops { @uncut_loops.pop_front() }
}

// A link that's gone still counts, since some scripts unsubscribe for as long as they're reacting.
fn Broker.importance_of(self, delivery: Delivery) -> Importance {
  @subscriptions.importance(delivery.link) else delivery.importance
}
