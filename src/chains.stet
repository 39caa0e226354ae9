// Chains of cause and effect, in which each delivered message prompted the next.
import ./links { Importance, Link }
import ./topics { Topic }

// A chain keeps only this many deliveries, since an essential loop may go on forever. So this is
// also the longest loop that can be found.
const max_chain_size = 256
const max_excerpt_size = 80

pub data Message {
  sender: Text,
  topic: Topic,
  payload: Text,
  cause: Int? = none,  // the id of the delivery that the sender says prompted it
}

// One subscription's copy of a message.
pub data Delivery {
  id: Int,
  link: Link,
  importance: Importance,    // the link's, at the time
  message: Frozen<Message>,  // with only the start of its payload
  repeats: Int,              // how many times its chain had already passed through this link
}

// The message came from the client that got this delivery, and names it as its cause.
pub spec fn is_reaction(message: Message, delivery: Delivery) -> Bool {
  message.sender == delivery.link.client and message.cause == delivery.id
}

pub spec fn is_unbroken(deliveries: [Frozen<Delivery>]) -> Bool {
  every at in 1..deliveries.size {
    is_reaction(deliveries[at].message.value, deliveries[at - 1].value)
  }
}

// The deliveries that led to a message, oldest first. It's empty if nothing prompted the message.
pub type Chain {
  pub readonly id: Int,  // All the branches that grow from one unprompted message share this.
  pub readonly deliveries: List<Frozen<Delivery>> = [],
}
  claim is_unbroken(@deliveries)

pub spec fn Chain.leads_to(self, message: Message) -> Bool {
  if @deliveries.last() is some(last) { is_reaction(message, last.value) } else { true }
}

pub spec fn Chain.is_among(self, delivered: [Frozen<Delivery>]) -> Bool {
  every delivery in @deliveries { delivered.has(delivery) }
}

pub spec fn visits(deliveries: [Frozen<Delivery>], link: Link) -> Bool {
  any delivery in deliveries { delivery.link == link }
}

// The chain has just gone the same way round twice, in `size` steps that pass through the link.
pub spec fn Chain.has_round(self, size: Int, link: Link) -> Bool {
  end = @deliveries.size
  0 < size <= end / 2
    and visits(@deliveries[end - size..], link)
    and every at in end - size..end { @deliveries[at].link == @deliveries[at - size].link }
}

// The cycle leaves out nothing that's in a round through the link.
pub spec fn Chain.is_covered_by(self, cycle: [Frozen<Delivery>], link: Link) -> Bool {
  end = @deliveries.size
  every size in 1..=end {
    if @has_round(size, link) {
      every at in end - size..end { visits(cycle, @deliveries[at].link) }
    }
  }
}

// A message and the chain that led to it, which all of its deliveries share.
pub type Traced { pub readonly chain: Chain, pub readonly message: Frozen<Message> }
  claim @chain.leads_to(@message.value)

// A delivery and what led to it, kept in case its client reacts.
pub type Receipt { pub readonly traced: Frozen<Traced>, pub readonly delivery: Frozen<Delivery> }
  claim @traced.chain.leads_to(@delivery.message.value)

pub spec fn Receipt.is_among(self, delivered: [Frozen<Delivery>]) -> Bool {
  delivered.has(@delivery) and @traced.chain.is_among(delivered)
}

pub fn Receipt.chain_id(self) -> Int { @traced.chain.id }

// Joins a message to the chain of its cause, whose receipt this is. It starts a new chain if
// there's no such receipt, or if that was for another client, since nobody can react to what they
// didn't get.
pub fn trace_back(message: Message, receipt: read Receipt?, new_id: Int) -> Traced {
  claim result.chain.leads_to(message)
  claim every delivery in result.chain.deliveries {
    receipt is some(cause)
      and (delivery == cause.delivery or cause.traced.chain.deliveries.has(delivery))
  }

  excerpt = Frozen.of(Message { ..message, payload: message.payload.first_bytes(max_excerpt_size) })
  if receipt is some(cause) and prompted(cause.delivery.value, message) {
    earlier = cause.traced.chain.deliveries.last_items(max_chain_size - 1)
    chain = Chain { id: cause.chain_id(), deliveries: earlier + [cause.delivery] }
    return Traced { chain, message: excerpt }
  }

  Traced { chain: Chain { id: new_id }, message: excerpt }
}

fn prompted(delivery: Delivery, message: Message) -> Bool {
  message.cause == delivery.id and message.sender == delivery.link.client
}

// Returns the deliveries from the chain's last pass through a link to its end. There are none if
// it hasn't passed through.
pub fn Chain.lap(self, link: Link) -> [Frozen<Delivery>] {
  start = @deliveries.find_last_where(delivery => delivery.link == link) else @deliveries.size
  @deliveries[start..]
}

// Returns how many times the chain has passed through a link.
pub fn Chain.passes_through(self, link: Link) -> Int {
  latest = @lap(link).first() else return 0
  latest.repeats + 1
}

pub fn deliver(traced: Frozen<Traced>, link: Link, importance: Importance, id: Int) -> Receipt {
  repeats = traced.chain.passes_through(link)
  delivery = Delivery { id, link, importance, message: traced.message, repeats }
  Receipt { traced, delivery: Frozen.of(delivery) }
}
