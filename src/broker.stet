// Decides who gets each message, and remembers what led to it. Nothing here knows about
// connections.
import shared_state { Visitor }
import ./chains { Delivery, Message, Receipt }
import ./recent { Recent }
import ./subscriptions { Subscriptions }

pub data Limits {
  remembered: Size = 10_000,  // how many of a client's latest messages it can name as a cause
}

// What publishing a message did.
pub data Outcome {
  deliveries: List<Frozen<Delivery>>,
  is_untraced: Bool,  // It named a cause that isn't known, and so began a new chain.
}

pub type Broker {
  pub subscriptions: Subscriptions = Subscriptions(),
  receipts: Recent<Int, Receipt>,
  last_delivery_id: Int = 0,
}

pub fn Broker.new(limits: Limits) -> Broker { Broker { receipts: Recent(limits.remembered) } }

pub fn Broker.visit_tables(edit self, edit visitor: Visitor) {
  @receipts.visit_tables(edit visitor)
}

// A message with an unknown cause is still delivered, since it may be the one that closes a valve.
pub fn Broker.publish(edit self, message: Message) -> Outcome {
  traced = Frozen.of(chains.trace_back(message, @cause_of(message)))
  var deliveries = List<Frozen<Delivery>>()
  for link in @subscriptions.receivers(message.topic) {
    @last_delivery_id += 1
    receipt = chains.deliver(traced, link, @last_delivery_id)
    deliveries.push(receipt.delivery)
    @receipts.put(link.client, @last_delivery_id, receipt)
  }

  is_untraced = message.cause is not none and traced.chain.deliveries.is_empty()
  Outcome { deliveries, is_untraced }
}

fn Broker.cause_of(self, message: Message) -> read Receipt? { @receipts.get(try message.cause) }
