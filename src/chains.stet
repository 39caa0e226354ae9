// Chains of cause and effect, in which each delivered message prompted the next.
import ./links { Importance, Link }
import ./topics { Topic }

// A chain keeps only this many deliveries, since an essential loop may go on forever. So this is
// also the longest loop that can be found, and a round of over half as many is always a guess.
const max_chain_size = 256
const max_excerpt_size = 80

pub data Message {
  sender: Text,
  topic: Topic,
  payload: Text,
  cause: Int? = none,  // the id of the delivery that the sender says prompted it
}

pub spec fn Message.is_excerpt_of(self, whole: Message) -> Bool {
  self == Message { ..whole, payload: @payload } and whole.payload.starts_with(@payload)
}

// One subscription's copy of a message.
pub data Delivery {
  id: Int,
  link: Link,
  asked: Importance,         // what the link's client had asked for, at the time
  importance: Importance,    // what counted, at the time
  message: Frozen<Message>,  // with only the start of its payload
  repeats: Int,              // how many times its chain had already passed through this link
}

// The message came from the client that got this delivery, and names it as its cause.
pub spec fn is_reaction(message: Message, delivery: Delivery) -> Bool {
  message.sender == delivery.link.client and message.cause == delivery.id
}

pub spec fn is_unbroken(deliveries: [Frozen<Delivery>]) -> Bool {
  every at in 1..deliveries.size {
    is_reaction(deliveries[at].message.value, deliveries[at - 1].value)
  }
}

// How many times a path has passed through a link. A pass is forgotten, with those before it, if
// the path takes more steps than a chain keeps to come back.
pub spec fn passes(path: [Frozen<Delivery>], link: Link) -> Int {
  claim 0 <= result <= path.count(delivery => delivery.link == link)

  at = path.find_last_where(delivery => delivery.link == link) else return 0
  if path.size - at > max_chain_size { 0 } else { passes(path[..at], link) + 1 }
}

// Every pass counts, for as long as a path keeps coming back to the link within 256 steps.
pub proof fn no_pass_is_missed(path: [Frozen<Delivery>], link: Link) {
  require every at, delivery in path {
    if delivery.link == link and at + 256 < path.size { visits(path[at + 1..at + 257], link) }
  }

  claim passes(path, link) == path.count(delivery => delivery.link == link)
  decreases path.size

  if path.find_last_where(delivery => delivery.link == link) is some(at) {
    no_pass_is_missed(path[..at], link)
  }
}

// The deliveries that led to a message, oldest first. It's empty if nothing prompted the message.
pub type Chain {
  pub readonly id: Int,  // All the branches that grow from one unprompted message share this.
  pub readonly length: Int = 0,  // of the whole path
  pub readonly deliveries: List<Frozen<Delivery>> = [],  // the end of the path
  pub readonly path: ProofOnly<List<Frozen<Delivery>>> = proof_only([]),
}
  claim is_unbroken(@deliveries) and is_unbroken(@path)
  claim @length == @path.size
  claim @deliveries == @path[max(@path.size - max_chain_size, 0)..]

  // Each stored count of repeats is the path's real one.
  claim every at, delivery in @path { delivery.repeats == passes(@path[..at], delivery.link) }

pub spec fn Chain.leads_to(self, message: Message) -> Bool {
  if @deliveries.last() is some(last) { is_reaction(message, last.value) } else { true }
}

pub spec fn Chain.is_among(self, delivered: [Frozen<Delivery>]) -> Bool {
  claim if result {
    every delivery in @deliveries { delivered.has(delivery) }
  }

  every delivery in @path { delivered.has(delivery) }
}

pub spec fn Chain.starts_with(self, start: [Frozen<Delivery>]) -> Bool { start.is_prefix_of(@path) }

// A path of this length ends within the steps that the chain keeps, or beyond them.
pub spec fn Chain.reaches_back_to(self, length: Int) -> Bool { @length - length < max_chain_size }

// Where two paths have the same delivery, they got there the same way.
pub spec fn agree(one: [Frozen<Delivery>], other: [Frozen<Delivery>]) -> Bool {
  every at in 0..min(one.size, other.size) {
    if one[at].id == other[at].id { one[..at + 1] == other[..at + 1] }
  }
}

pub spec fn visits(deliveries: [Frozen<Delivery>], link: Link) -> Bool {
  any delivery in deliveries { delivery.link == link }
}

// The chain has just gone the same way round twice, in `size` steps that pass through the link.
pub spec fn Chain.has_round(self, size: Int, link: Link) -> Bool {
  end = @deliveries.size
  0 < size <= end / 2
    and visits(@deliveries[end - size..], link)
    and every at in end - size..end { @deliveries[at].link == @deliveries[at - size].link }
}

pub spec fn Chain.has_any_round(self, link: Link) -> Bool {
  any size in 1..=@deliveries.size { @has_round(size, link) }
}

// The cycle leaves out nothing that's in a round through the link.
pub spec fn Chain.is_covered_by(self, cycle: [Frozen<Delivery>], link: Link) -> Bool {
  end = @deliveries.size
  every size in 1..=end {
    if @has_round(size, link) {
      every at in end - size..end { visits(cycle, @deliveries[at].link) }
    }
  }
}

// The cycle is a stretch of the chain that begins at the link. It runs to the chain's end, or else
// to a later pass through the link.
pub spec fn Chain.has_cycle(self, cycle: [Frozen<Delivery>], link: Link) -> Bool {
  cycle.size > 0 and cycle[0].link == link and any end in cycle.size..=@deliveries.size {
    cycle == @deliveries[end - cycle.size..end]
      and (end == @deliveries.size or @deliveries[end].link == link)
  }
}

// A message and the chain that led to it, which all of its deliveries share.
pub type Traced { pub readonly chain: Chain, pub readonly message: Frozen<Message> }
  claim @chain.leads_to(@message.value)

// A delivery and what led to it, kept in case its client reacts.
pub type Receipt { pub readonly traced: Frozen<Traced>, pub readonly delivery: Frozen<Delivery> }
  claim @traced.chain.leads_to(@delivery.message.value)
  claim @delivery.repeats == passes(@traced.chain.path, @delivery.link)

pub spec fn Receipt.is_among(self, delivered: [Frozen<Delivery>]) -> Bool {
  delivered.has(@delivery) and @traced.chain.is_among(delivered)
}

pub fn Receipt.chain_id(self) -> Int { @traced.chain.id }

// Joins a message to the chain of its cause, whose receipt this is. It starts a new chain if
// there's no such receipt, or if that was for another client, since nobody can react to what they
// didn't get.
pub fn trace_back(message: Message, receipt: read Receipt?, new_id: Int) -> Traced {
  claim result.chain.leads_to(message) and result.message.is_excerpt_of(message)
  claim if receipt is some(cause) and is_reaction(message, cause.delivery.value) {
    result.chain.id == cause.chain_id()
      and result.chain.path == cause.traced.chain.path + [cause.delivery]
  } else {
    result.chain.id == new_id and result.chain.path.is_empty()
  }

  excerpt = Frozen.of(Message { ..message, payload: message.payload.first_bytes(max_excerpt_size) })
  if receipt is some(cause) and prompted(cause.delivery.value, message) {
    earlier = cause.traced.chain.deliveries.last_items(max_chain_size - 1)
    chain = Chain {
      id: cause.chain_id(),
      length: cause.traced.chain.length + 1,
      deliveries: earlier + [cause.delivery],
      path: proof_only(cause.traced.chain.path + [cause.delivery]),
    }

    return Traced { chain, message: excerpt }
  }

  Traced { chain: Chain { id: new_id }, message: excerpt }
}

fn prompted(delivery: Delivery, message: Message) -> Bool {
  message.cause == delivery.id and message.sender == delivery.link.client
}

// Returns the deliveries from the chain's last pass through a link to its end. There are none if
// it hasn't passed through. A round may take several laps, so this isn't a loop's cycle.
fn Chain.lap(self, link: Link) -> [Frozen<Delivery>] {
  start = @deliveries.find_last_where(delivery => delivery.link == link) else @deliveries.size
  @deliveries[start..]
}

// Returns how many times the chain has passed through a link.
pub fn Chain.passes_through(self, link: Link) -> Int {
  claim result == passes(@path, link)
  claim (result > 0) == visits(@deliveries, link)

  latest = @lap(link).first() else return 0
  latest.repeats + 1
}

// Returns true if the other chain's last delivery didn't lead to this one's end. If it's further
// back than a chain keeps, it's given the benefit of the doubt.
pub fn Chain.strays_from(self, other: Chain) -> Bool {
  proved require agree(@path, other.path)
  claim result == (@reaches_back_to(other.length) and not @starts_with(other.path))

  if other.length > @length { return true }

  own = @deliveries.get(@deliveries.size - 1 - (@length - other.length)) else return false
  own.id != other.deliveries.last()?.id
}

pub fn deliver(
  traced: Frozen<Traced>,
  link: Link,
  asked: Importance,
  importance: Importance,
  id: Int,
) -> Receipt {
  repeats = traced.chain.passes_through(link)
  delivery = Delivery { id, link, asked, importance, message: traced.message, repeats }
  Receipt { traced, delivery: Frozen.of(delivery) }
}

// ## Finding a loop's cycle

// Returns the latest whole round that begins at a link, for a chain that's coming back to it.
pub fn Chain.cycle(self, link: Link) -> [Frozen<Delivery>] {
  proved require visits(@deliveries, link)
  claim @has_cycle(result, link) and @is_covered_by(result, link)

  longest = @longest_round(link) else {
    // This is a guess. It's the widest one, so that no link is cut for half of a fight.
    first_pass = @deliveries.find_where(it => it.link == link) else panic("it has passed through")
    return @deliveries[first_pass..]
  }

  // The longest may be several rounds in one.
  start = @deliveries.size - 2 * longest
  lap_size = @lap(link).size
  size = @shortest_round(start, lap_size, longest)

  // A script may overhear a message when it isn't its turn. Then its latest whole round is the one
  // that ended at its last turn.
  is_its_turn = @deliveries[@deliveries.size - size].link == link
  end = if is_its_turn { @deliveries.size } else { @deliveries.size - lap_size }
  prove every at in start..@deliveries.size {
    visits(@deliveries[end - size..end], @deliveries[at].link)
  } by {
    any_round_visits(self, start, size, end, at)
  }

  @deliveries[end - size..end]
}

// Returns false if the cycle that begins at the link is a guess.
pub fn Chain.knows_round(self, link: Link) -> Bool {
  proved require visits(@deliveries, link)
  claim result == @has_any_round(link)

  @longest_round(link) is not none
}

// Returns the size of the longest round through the link that the chain has just made twice. A
// shorter one may be only part of a fight, in which a script answers twice in a row.
fn Chain.longest_round(self, link: Link) -> Size? {
  proved require visits(@deliveries, link)
  claim if result is some(longest) { @has_round(longest, link) and longest >= @lap(link).size }
  claim every size in 1..=@deliveries.size {
    if @has_round(size, link) { result is some(longest) and size <= longest }
  }

  for size in reverse @lap(link).size..@deliveries.size / 2 + 1 {
    if @has_period(size, from: @deliveries.size - 2 * size) { return size }
  }

  none
}

fn Chain.shortest_round(self, start: Size, low: Size, high: Size) -> Size {
  proved require low <= high and @has_period(high, start)
  claim low <= result <= high and @has_period(result, start)

  for size in low..high {
    if @has_period(size, start) { return size }
  }

  high
}

// From a position on, the same links come round every `size` steps. Payloads aren't compared, since
// they may hold a time or a reading that's new on each round.
fn Chain.has_period(self, size: Size, from: Size) -> Bool {
  every at in from + size..@deliveries.size { @deliveries[at].link == @deliveries[at - size].link }
}

// Where a chain keeps going the same way round, any one round passes through all of its links.
proof fn any_round_visits(chain: Chain, start: Size, size: Size, end: Size, at: Size) {
  require size > 0
    and start + size <= end <= chain.deliveries.size
    and start <= at < chain.deliveries.size
  require chain.has_period(size, start)
  claim visits(chain.deliveries[end - size..end], chain.deliveries[at].link)
  decreases if at >= end { at - end + 1 } else { max(end - size - at, 0) }

  if at >= end {
    any_round_visits(chain, start, size, end, at - size)
  } else if at < end - size {
    any_round_visits(chain, start, size, end, at + size)
  }
}
