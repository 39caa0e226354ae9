// Decides who gets each message, remembers what led to it, and cuts the loops that run away.
// Nothing here knows about connections.
import shared_state { Visitor }
import ./branches { Branches }
import ./chains { Chain, Delivery, Message, Traced }
import ./cuts { is_weakest }
import ./history { FirstId, History }
import ./links { Link }
import ./loops { Allowance, Loop }
import ./rules { Rules }
import ./spreads { ChainLink, Spreads }
import ./subscriptions { Subscriptions }
import ./topics
import ./uncut_loops { Hop, UncutLoops, is_in_uncut }

// How many of a client's latest messages it can name as a cause.
pub const default_memory = 10_000

// What publishing a message did.
pub data Outcome {
  deliveries: List<Frozen<Delivery>>,
  loops: List<Frozen<Loop>>,
  is_untraced: Bool,        // It named a cause that isn't known, and so began a new chain.
  chain: ProofOnly<Chain>,  // what led to it
}

spec fn Outcome.reaches(self, link: Link) -> Bool { @deliveries.any(it => it.link == link) }

pub type Broker {
  allowance: Allowance,  // for a subscription that no rule gives one
  pub subscriptions: Subscriptions,
  pub readonly history: History,
  spreads: Spreads,
  branches: Branches,
  uncut: UncutLoops,
  last_loop_number: Int = 0,
}
  claim every answer in @branches.answered { @history.has_path(answer.path) }

pub fn Broker.new(
  allowance: Allowance,
  memory: Size = default_memory,
  first_id: FirstId = 1,
  rules: Rules = Rules(),
) -> Broker {
  claim result.allowance == allowance
  claim result.history.memory() == memory and result.spreads.memory() == memory
  claim result.spreads.returns.is_empty() and result.uncut.all_hops.is_empty()
  claim result.branches.memory() == memory and result.branches.answered.is_empty()

  Broker {
    allowance,
    subscriptions: Subscriptions(rules),
    history: History(memory, first_id),
    spreads: Spreads(memory),
    branches: Branches(memory),
    uncut: UncutLoops(memory),
  }
}

pub fn Broker.visit_tables(edit self, edit visitor: Visitor) {
  claim identical(@subscriptions, old @subscriptions)
  claim @history.delivered == old @history.delivered and @spreads.returns == old @spreads.returns
  claim @branches.answered == old @branches.answered

  @history.visit_tables(edit visitor)
  @spreads.visit_tables(edit visitor)
  @branches.visit_tables(edit visitor)
  @uncut.visit_tables(edit visitor)
}

// What a chain's returns to this link are judged by.
pub fn Broker.allowance_for(self, link: Link) -> Allowance {
  @subscriptions.rules.allowance(link) else @allowance
}

// Returns the loops that the owner can still look at, oldest first.
pub fn Broker.open_loops(self) -> List<Frozen<Loop>> {
  var open = @subscriptions.loops_behind_cuts() + @uncut.list()
  open.sort_by(runaway => runaway.number)
  open
}

// A message with an unknown cause is still delivered, since it may be the one that closes a valve.
pub fn Broker.publish(edit self, message: Message) -> Outcome {
  // The message goes to just the matching subscriptions that aren't suspended.
  claim every link: Link {
    result.reaches(link) == @subscriptions.is_listening(link, message.topic)
  }

  // However many loops it's in, an essential subscription gets it.
  claim every link: Link {
    if (old self).subscriptions.importance(link) == :essential
        and topics.matches(link.filter, message.topic) {
      result.reaches(link)
    }
  }

  // No subscription changes, except that each loop that's reported suspends the link it names.
  claim differs_by_cuts(old @subscriptions, @subscriptions, result.loops)

  // A reaction to a recent message joins that message's chain, and each copy is recorded with it.
  claim (old @history).is_chain_of(message, result.chain)
  claim @history.follows(old @history, result.deliveries, result.chain)
  claim result.is_untraced == (message.cause is not none and result.chain.path.is_empty())
  claim every delivery in result.deliveries { delivery.message.is_excerpt_of(message) }

  // Each copy is recorded with the importance that was asked for, and the one that counted.
  claim every delivery in result.deliveries {
    has_present_terms(delivery.value, old @subscriptions)
  }

  // Every loop that's reported is a real chain of delivered messages.
  claim every runaway in result.loops { runaway.is_real(message, old @history.delivered) }

  // Each time that the chain comes back to a subscription counts once toward its spread there.
  claim every key: ChainLink {
    is_return =
      is_return_to(key, result.chain) and (old @subscriptions).is_listening(key.link, message.topic)
    @spreads.returns.count_of(key) == (old @spreads.returns).count_of(key) + Int(is_return)
  }

  // Each answer to a return is noted, with the path that led to it.
  claim @branches.follows(old @branches, result.chain)

  // A chain that ends within each link's repeats, and that no receiver has answered on another
  // branch, is never cut.
  claim if every link: Link {
    result.chain.path.count(it => it.link == link) <= @allowance_for(link).repeats
      and not @branches.has_aside(result.chain, link)
  } {
    result.loops.is_empty()
  }

  // A chain that's within the allowance of each link that it comes back to is delivered untouched.
  claim if every link: Link {
    if (old @subscriptions).is_listening(link, message.topic) {
      @allowance_for(link).has_room(result.chain, link, @spreads.returns, @branches)
    }
  } {
    result.loops.is_empty() and every link: Link {
      result.reaches(link) == (old @subscriptions).is_listening(link, message.topic)
    }
  }

  // Every receiver is checked, and a chain that's over its allowance there is cut or reported.
  claim every link: Link {
    if (old @subscriptions).is_listening(link, message.topic) { @is_dealt_with(result.chain, link) }
  }

  claim every hop: Hop {
    @uncut.all_hops.has(hop)
      == ((old @uncut.all_hops).has(hop)
        or any runaway in result.loops { is_in_uncut(hop, result.chain.id, runaway.value) })
  }

  claim @allowance == old @allowance and @spreads.memory() == (old @spreads).memory()

  // A reported loop has run past the allowance that it names, and is cut at its least important
  // link. Only a guess may pass one over, and only if it's temporary.
  claim every runaway in result.loops {
    @is_beyond_allowance(runaway.value, result.chain)
      and is_weakest(runaway.cut, runaway.cycle, result.chain, old @subscriptions)
  }

  // Wherever every subscription in the cycle still exists, none there is less important than the
  // cut.
  claim every runaway in result.loops {
    if runaway.cut is some(link) and cuts.all_exist(runaway.cycle, old @subscriptions) {
      cuts.is_least_important(link, runaway.cycle, old @subscriptions)
    }
  } by {
    cuts.weakest_is_least(runaway.value, result.chain, old @subscriptions)
  }

  // It has all who take part in a fight that goes the same way round, and none of them had been
  // suspended. So such a fight gets one cut, at the least important link in all of it.
  claim every runaway in result.loops {
    is_whole_fight(runaway.value, result.chain, old @subscriptions)
  }

  traced = Frozen.of(@history.trace(message))
  proof answers_agree(self, traced.chain)
  @branches.add(traced)
  proof answers_agree(self, traced.chain)
  receivers = @subscriptions.receivers(message.topic)

  // Loops are cut first, since a cut may suspend any of the receivers.
  found = @cut_loops(traced.chain, receivers)
  deliveries = @deliver(traced, receivers.filter(link => not @subscriptions.is_suspended(link)))
  prove if found.first() is some(runaway) {
    link = runaway.cycle[0].link
    receivers.has(link)
      and not @allowance_for(link).has_room(traced.chain, link, @spreads.returns, @branches)
  }

  is_untraced = message.cause is not none and traced.chain.deliveries.is_empty()
  Outcome { deliveries, loops: found, is_untraced, chain: proof_only(traced.chain) }
}

proof fn answers_agree(broker: Broker, chain: Chain) {
  require broker.history.has_path(chain.path)
  claim every answer in broker.branches.answered { chains.agree(answer.path, chain.path) } by {
    history.paths_agree(broker.history, answer.path, chain.path)
  }
}

// ## Delivering

spec fn has_present_terms(delivery: Delivery, subscribed: Subscriptions) -> Bool {
  subscribed.asked(delivery.link) == delivery.asked
    and subscribed.importance(delivery.link) == delivery.importance
}

fn Broker.deliver(edit self, traced: Frozen<Traced>, receivers: [Link]) -> List<Frozen<Delivery>> {
  proved require traced.chain.is_among(@history.delivered)
  proved require traced.chain.id <= @history.message_count
  claim @history.follows(old @history, result, traced.chain)
  claim result.size == receivers.size
  claim every at, link in receivers {
    result[at].link == link and result[at].message == traced.message
  }

  claim every delivery in result { has_present_terms(delivery.value, @subscriptions) }
  claim identical(self, Broker { ..old self, history: @history })

  var deliveries = List<Frozen<Delivery>>()
  for link in receivers {
    asked = @subscriptions.asked(link) else panic("a receiver is subscribed")
    deliveries.push(
      @history.deliver(traced, link, asked, @subscriptions.rules.counted(link, asked))
    )
  }

  deliveries
}

// ## Cutting loops

spec fn differs_by_cuts(
  before: Subscriptions,
  after: Subscriptions,
  found: [Frozen<Loop>],
) -> Bool {
  after.only_adds_loop_cuts_to(before)
    and identical(after.rules, before.rules)
    and every link: Link {
      after.asked(link) == before.asked(link)
        and after.is_suspended(link)
          == (before.is_suspended(link) or found.any(it => it.cut == link))
    }
}

spec fn is_return_to(key: ChainLink, chain: Chain) -> Bool {
  key.chain_id == chain.id and chains.passes(chain.path, key.link) > 0
}

spec fn is_whole_fight(runaway: Loop, chain: Chain, subscribed: Subscriptions) -> Bool {
  first = runaway.cycle.first() else return false
  chain.is_covered_by(runaway.cycle, first.link)
    and every delivery in runaway.cycle { not subscribed.is_suspended(delivery.link) }
}

// A loop is judged by the allowance of the link that it begins with.
spec fn Broker.is_beyond_allowance(self, runaway: Loop, chain: Chain) -> Bool {
  first = runaway.cycle.first() else return false
  runaway.is_beyond(@allowance_for(first.link), chain, @spreads.returns, @branches)
}

// Coming to the link takes the chain over an allowance, by counts that haven't been forgotten.
spec fn is_runaway(
  chain: Chain,
  link: Link,
  allowance: Allowance,
  spreads: Spreads,
  branches: Branches,
) -> Bool {
  repeats = chains.passes(chain.path, link)
  key = ChainLink { chain_id: chain.id, link }
  repeats > allowance.repeats
    or (repeats >= 2
      and spreads.is_exact(key)
      and spreads.returns.count_of(key) > allowance.spread
      and branches.has_recent_aside(chain, link))
}

// If the chain is a runaway at this link, then a link in its cycle is suspended, or else they're
// all essential, and each of its hops has been in a loop that was reported for this chain.
spec fn Broker.is_dealt_with(self, chain: Chain, link: Link) -> Bool {
  if not is_runaway(chain, link, @allowance_for(link), @spreads, @branches) { return true }

  cycle = chain.cycle(link)
  (any delivery in cycle { @subscriptions.is_suspended(delivery.link) })
    or (cuts.are_essential(cycle, @subscriptions) and @uncut.covers(chain.id, cycle))
}

fn Broker.cut_loops(edit self, chain: Chain, receivers: [Link]) -> List<Frozen<Loop>> {
  proved require every link: Link { receivers.count_of(link) <= 1 }
  proved require @branches.agrees_with(chain)
  claim differs_by_cuts(old @subscriptions, @subscriptions, result)
  claim identical(@history, old @history) and identical(@branches, old @branches)
  claim @allowance == old @allowance and @spreads.memory() == (old @spreads).memory()
  claim every link in receivers { @is_dealt_with(chain, link) }
  claim every hop: Hop {
    @uncut.all_hops.has(hop)
      == ((old @uncut.all_hops).has(hop)
        or any runaway in result { is_in_uncut(hop, chain.id, runaway.value) })
  }

  claim every key: ChainLink {
    @spreads.returns.count_of(key)
      == (old @spreads.returns).count_of(key)
        + if is_return_to(key, chain) { receivers.count_of(key.link) } else { 0 }
  }

  claim every runaway in result {
    @is_beyond_allowance(runaway.value, chain)
      and is_weakest(runaway.cut, runaway.cycle, chain, old @subscriptions)
  }

  claim every runaway in result { is_whole_fight(runaway.value, chain, old @subscriptions) }
  claim every runaway in result {
    any link in receivers { chain.has_cycle(runaway.cycle, link) }
  }

  var found = List<Frozen<Loop>>()
  for link in receivers {
    invariant identical(@branches, old @branches) and @allowance == old @allowance
    invariant differs_by_cuts(old @subscriptions, @subscriptions, found)
    invariant every runaway in found { @is_beyond_allowance(runaway.value, chain) }
    invariant every runaway in found {
      is_weakest(runaway.cut, runaway.cycle, chain, old @subscriptions)
    }

    spec so_far = @subscriptions
    if @check_for_loop(chain, link) is some(runaway) {
      // It was the weakest before this message's earlier cuts too.
      proof cuts.weakest_ignores_cuts(runaway.value, chain, old @subscriptions, so_far)
      found.push(runaway)
    }
  }

  found
}

// Called when a chain is about to reach a link. If that makes it a runaway, this cuts the loop.
fn Broker.check_for_loop(edit self, chain: Chain, link: Link) -> Frozen<Loop>? {
  proved require @branches.agrees_with(chain)
  claim @subscriptions.only_adds_loop_cuts_to(old @subscriptions)
  claim identical(@subscriptions.rules, old @subscriptions.rules)
  claim every other: Link {
    @subscriptions.asked(other) == (old @subscriptions).asked(other)
      and @subscriptions.is_suspended(other)
        == ((old @subscriptions).is_suspended(other) or result?.cut == other)
  }

  claim identical(@history, old @history) and identical(@branches, old @branches)
  claim @allowance == old @allowance and @spreads.memory() == (old @spreads).memory()
  claim @is_dealt_with(chain, link)
  claim every hop: Hop {
    @uncut.all_hops.has(hop)
      == ((old @uncut.all_hops).has(hop)
        or (result is some(runaway) and is_in_uncut(hop, chain.id, runaway.value)))
  }

  claim @spreads.returns
    == old @spreads.returns
      + if chains.passes(chain.path, link) > 0 {
        [ChainLink { chain_id: chain.id, link }]
      } else {
        []
      }

  claim if result is some(runaway) {
    chain.has_cycle(runaway.cycle, link)
      and @is_beyond_allowance(runaway.value, chain)
      and is_weakest(runaway.cut, runaway.cycle, chain, old @subscriptions)
      and is_whole_fight(runaway.value, chain, old @subscriptions)
  }

  repeats = chain.passes_through(link)
  if repeats == 0 { return none }

  spread = @spreads.add(ChainLink { chain_id: chain.id, link })
  kind = try @allowance_for(link).judge(repeats, spread, @branches.has_other(chain, link))

  // Messages may still be on their way round a loop that has been cut, and one cut is enough.
  cycle = chain.cycle(link)
  if cycle.any(delivery => @subscriptions.is_suspended(delivery.link)) { return none }

  cut = cuts.choose(chain, cycle, @subscriptions)
  if cut is none and not @uncut.has_new_hop(chain.id, cycle) { return none }

  @last_loop_number += 1
  runaway = Frozen.of(Loop { number: @last_loop_number, kind, cycle, cut })
  if cut is some(weakest) {
    @subscriptions.add_cut(weakest, :runaway(runaway))
  } else {
    @uncut.add(chain.id, runaway)
  }

  runaway
}
