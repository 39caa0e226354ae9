// Chooses where to cut a runaway loop.
import ./chains { Chain, Delivery }
import ./links { Importance, Link }
import ./loops { Loop }
import ./subscriptions { Subscriptions }

// Returns the cycle's least important link, unless all are essential. A guess passes over those
// that are temporary if it can, since cutting one wouldn't stop the loop.
pub fn choose(chain: Chain, cycle: [Frozen<Delivery>], subscribed: Subscriptions) -> Link? {
  proved require cycle.size > 0 and chains.visits(chain.deliveries, cycle[0].link)
  claim is_weakest(result, cycle, chain, subscribed)
  claim if result is some(link) { subscribed.importance(link) != :essential }

  weakest = try weakest_link(cycle, subscribed)
  if chain.knows_round(cycle[0].link) { return weakest }

  lasting = cycle.filter(it => not is_temporary(it.link, cycle, subscribed))
  weakest_link(lasting, subscribed) else weakest
}

fn weakest_link(deliveries: [Frozen<Delivery>], subscribed: Subscriptions) -> Link? {
  claim (result is none) == are_essential(deliveries, subscribed)
  claim if result is some(link) {
    subscribed.importance(link) != :essential and any weakest in deliveries {
      weakest.link == link and every other in deliveries {
        weight(weakest.value, subscribed) <= weight(other.value, subscribed)
      }
    }
  }

  importances = deliveries.map(it => importance_of(it.value, subscribed))
  find_weakest(importances).map(at => deliveries[at].link)
}

// A link that's gone still counts, since some scripts unsubscribe for as long as they're reacting.
fn importance_of(delivery: Delivery, subscribed: Subscriptions) -> Importance {
  subscribed.importance(delivery.link) else subscribed.rules.counted(delivery.link, delivery.asked)
}

// Returns the position of the least important link that may be cut. Of equals it's the first, which
// is the nearest ahead of the message that's going round, so the loop stops soonest.
fn find_weakest(importances: [Importance]) -> Size? {
  claim (result is none) == importances.all(importance => importance is :essential)
  claim if result is some(at) {
    at < importances.size
      and importances[at] is not :essential
      and every other in importances { Int(importances[at]) <= Int(other) }
  }

  at = try importances.find_min_by(importance => Int(importance))
  if importances[at] is :essential { none } else { at }
}

expect find_weakest([:high, :essential, :normal, :normal]) == 2
expect find_weakest([:essential, :high]) == 1
expect find_weakest([:essential, :essential]) is none

// Some scripts make a subscription for each reply. The newest may not have ended yet, so it's
// enough that the script has ended another, and that this one covers less than half of its answers.
fn is_temporary(link: Link, cycle: [Frozen<Delivery>], subscribed: Subscriptions) -> Bool {
  cycle.any(it => it.link.client == link.client and subscribed.importance(it.link) is none)
    and is_brief(link, cycle)
}

// From its first step in the cycle to its last, the link covers under half of its client's steps.
fn is_brief(link: Link, cycle: [Frozen<Delivery>]) -> Bool {
  steps = cycle.filter(it => it.link.client == link.client)
  steps.find_where(it => it.link == link) is some(first)
    and steps.find_last_where(it => it.link == link) is some(last)
    and 2 * (last - first + 1) < steps.size
}

// ## What the choice is checked against

spec fn weight(delivery: Delivery, subscribed: Subscriptions) -> Int {
  Int(subscribed.rules.counted(delivery.link, subscribed.asked(delivery.link) else delivery.asked))
}

pub spec fn are_essential(cycle: [Frozen<Delivery>], subscribed: Subscriptions) -> Bool {
  every delivery in cycle {
    weight(delivery.value, subscribed) == Int(Importance.essential)
  }
}

pub spec fn is_weakest(
  cut: Link?,
  cycle: [Frozen<Delivery>],
  chain: Chain,
  subscribed: Subscriptions,
) -> Bool {
  link = cut else return are_essential(cycle, subscribed)
  any weakest in cycle {
    weakest.link == link and every other in cycle {
      weight(weakest.value, subscribed) <= weight(other.value, subscribed)
        or (not chain.has_any_round(cycle[0].link)
          and may_be_passed_over(other.link, cycle, subscribed))
    }
  }
}

// The link's own client has ended a subscription in the cycle, and only used this one briefly.
spec fn may_be_passed_over(
  link: Link,
  cycle: [Frozen<Delivery>],
  subscribed: Subscriptions,
) -> Bool {
  is_brief(link, cycle) and any ended in cycle {
    ended.link.client == link.client and subscribed.importance(ended.link) is none
  }
}

pub spec fn all_exist(cycle: [Frozen<Delivery>], subscribed: Subscriptions) -> Bool {
  every delivery in cycle { subscribed.importance(delivery.link) is not none }
}

pub spec fn is_least_important(
  link: Link,
  cycle: [Frozen<Delivery>],
  subscribed: Subscriptions,
) -> Bool {
  importance = subscribed.importance(link) else return false
  every other in cycle { Int(importance) <= weight(other.value, subscribed) }
}

pub proof fn weakest_is_least(runaway: Loop, chain: Chain, subscribed: Subscriptions) {
  require is_weakest(runaway.cut, runaway.cycle, chain, subscribed)
  claim if runaway.cut is some(link) and all_exist(runaway.cycle, subscribed) {
    is_least_important(link, runaway.cycle, subscribed)
  }
}

// Which link is the weakest doesn't depend on which links have been cut.
pub proof fn weakest_ignores_cuts(
  runaway: Loop,
  chain: Chain,
  earlier: Subscriptions,
  later: Subscriptions,
) {
  require identical(later.rules, earlier.rules)
  require every link: Link { later.asked(link) == earlier.asked(link) }
  require is_weakest(runaway.cut, runaway.cycle, chain, later)
  claim is_weakest(runaway.cut, runaway.cycle, chain, earlier)
}
