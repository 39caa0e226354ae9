// Numbers each delivery, and remembers what led to it, so that a reaction can join its chain.
import shared_state { Visitor }
import ./chains { Chain, Delivery, Message, Receipt, Traced }
import ./links { Importance, Link }
import ./recent { Recent }

// A prime, so that a regular pattern of messages is unlikely to miss every sample.
const sample_interval = 61

// The id of a run's first delivery. Later ones then have room to stay exact in a script's floats.
pub type FirstId = Int where 1 <= it <= max_first_id
pub const max_first_id = (1 << 52) - 1

pub type History {
  pub readonly first_id: FirstId,
  receipts: Recent<Int, Receipt>,
  lasting_receipts: Recent<Int, Receipt>,
  pub readonly message_count: Int = 0,  // A chain's id is the number of its first message.
  pub readonly next_id: Int,
  pub readonly delivered: ProofOnly<List<Frozen<Delivery>>> = proof_only([]),
  pub readonly origins: ProofOnly<List<Chain>> = proof_only([]),  // the chain behind each of those
}
  // No two deliveries have the same id.
  claim @next_id == @first_id + @delivered.size and @origins.size == @delivered.size
  claim every at, delivery in @delivered { delivery.id == @first_id + at }
  claim every chain in @origins { chain.id <= @message_count and chain.is_among(@delivered) }

  // What's remembered is what happened.
  claim are_true(@receipts, @first_id, @delivered, @origins)
  claim are_true(@lasting_receipts, @first_id, @delivered, @origins)

  // Each client's latest deliveries are remembered.
  claim every id: Int {
    if id >= @next_id { @receipts.client_of(id) is none }
  }
  claim every at, delivery in @delivered {
    id = delivery.id
    @receipts.client_of(id) == delivery.link.client
      and @receipts.age(id) == count_for(delivery.link.client, @delivered[at + 1..])
      and (@receipts.get(id) is not none or @receipts.age(id) >= @receipts.max_per_client)
  }

spec fn count_for(client: Text, deliveries: [Frozen<Delivery>]) -> Int {
  deliveries.count(delivery => delivery.link.client == client)
}

spec fn are_true(
  receipts: Recent<Int, Receipt>,
  first_id: Int,
  delivered: [Frozen<Delivery>],
  origins: [Chain],
) -> Bool {
  every id: Int {
    if receipts.get(id) is some(receipt) {
      at = id - first_id
      0 <= at < min(delivered.size, origins.size)
        and receipt.delivery == delivered[at]
        and identical(receipt.traced.chain, origins[at])
    }
  }
}

// How many of a client's latest messages it can name as a cause.
pub spec fn History.memory(self) -> Int { @receipts.max_per_client }

// The message names one of its sender's latest deliveries.
pub spec fn History.has_recent_cause(self, message: Message) -> Bool {
  any at, delivery in @delivered {
    chains.is_reaction(message, delivery.value)
      and count_for(message.sender, @delivered[at + 1..]) < @memory()
  }
}

// The chain is that of the message's cause, with the cause added to it. Only a message that has no
// recent cause may begin a new chain, which then has an id of its own.
pub spec fn History.is_chain_of(self, message: Message, chain: Chain) -> Bool {
  if chain.path.last() is some(cause) {
    at = cause.id - @first_id
    chains.is_reaction(message, cause.value)
      and 0 <= at < @delivered.size
      and cause == @delivered[at]
      and chain.id == @origins[at].id
      and chain.path == @origins[at].path + [cause]
  } else {
    not @has_recent_cause(message) and every other in @origins { other.id != chain.id }
  }
}

// This is the earlier history, with these deliveries added for this chain.
pub spec fn History.follows(
  self,
  earlier: History,
  deliveries: [Frozen<Delivery>],
  chain: Chain,
) -> Bool {
  @delivered == earlier.delivered + deliveries
    and @memory() == earlier.memory()
    and @first_id == earlier.first_id
    and every at, origin in @origins { identical(origin, earlier.origins.get(at) else chain) }
}

// The path is made of real deliveries, each of which prompted the next.
pub spec fn History.has_path(self, path: [Frozen<Delivery>]) -> Bool {
  chains.is_unbroken(path) and every delivery in path { @delivered.has(delivery) }
}

pub proof fn paths_agree(history: History, one: [Frozen<Delivery>], other: [Frozen<Delivery>]) {
  require history.has_path(one) and history.has_path(other)
  claim chains.agree(one, other)
  decreases one.size

  if one.size > 0 { paths_agree(history, one[..one.size - 1], other) }
}

pub fn History.new(memory: Size, first_id: FirstId) -> History {
  claim result.memory() == memory and result.delivered.is_empty() and result.first_id == first_id

  History {
    first_id,
    next_id: first_id,
    receipts: Recent(memory),
    lasting_receipts: Recent(memory),
  }
}

pub fn History.visit_tables(edit self, edit visitor: Visitor) {
  claim @delivered == old @delivered and identical(@origins, old @origins)
  claim @memory() == (old self).memory()

  @receipts.visit_tables(edit visitor)
  @lasting_receipts.visit_tables(edit visitor)
}

pub fn History.is_from_this_run(self, id: Int) -> Bool { @first_id <= id < @next_id }

// Counts a new message, and finds its chain.
pub fn History.trace(edit self, message: Message) -> Traced {
  claim (old self).is_chain_of(message, result.chain)
  claim result.chain.is_among(@delivered) and result.chain.id <= @message_count
  claim result.chain.leads_to(message) and result.message.is_excerpt_of(message)
  claim identical(self, History { ..old self, message_count: @message_count })

  @message_count += 1
  chains.trace_back(message, @cause_of(message), new_id: @message_count)
}

fn History.cause_of(self, message: Message) -> read Receipt? {
  id = try message.cause
  @receipts.get(id) else @lasting_receipts.get(id)
}

// Makes a subscription's copy of a message.
pub fn History.deliver(
  edit self,
  traced: Frozen<Traced>,
  link: Link,
  asked: Importance,
  importance: Importance,
) -> Frozen<Delivery> {
  proved require traced.chain.is_among(@delivered) and traced.chain.id <= @message_count
  claim result.link == link and result.message == traced.message
  claim result.asked == asked and result.importance == importance
  claim @follows(old self, [result], traced.chain) and @message_count == old @message_count

  id = @next_id
  @next_id += 1
  receipt = chains.deliver(traced, link, asked, importance, id)
  @delivered = proof_only(@delivered + [receipt.delivery])
  @origins = proof_only(@origins + [traced.chain])
  @receipts.put(link.client, id, receipt)
  if is_lasting(receipt) { @lasting_receipts.put(link.client, id, receipt) }
  receipt.delivery
}

// In a flood, scripts can fall so far behind that every cause they name has been forgotten, which
// would hide their loop. So the repeats and a sample of all chains are remembered apart, where they
// last much longer.
fn is_lasting(receipt: Receipt) -> Bool {
  receipt.delivery.repeats > 0 or receipt.chain_id() % sample_interval == 0
}
