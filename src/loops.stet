// What a runaway loop is.
import ./branches { Branches }
import ./chains { Chain, Delivery, Message }
import ./links { Link }
import ./spreads { ChainLink }
import ./topics

// How often a chain may come back to one subscription.
pub data Allowance {
  repeats: Size,  // in a row, along one branch
  spread: Size,   // in all, over every branch
}

pub type Kind = repeating | multiplying

pub data Loop {
  number: Int,
  kind: Kind,
  // Each prompted the next, and the last led back to the first's link.
  cycle: List<Frozen<Delivery>>,
  cut: Link?,  // the link that was cut, unless all were essential
}

// Each message in the cycle was delivered and prompted the next. The last prompted one that was
// delivered to the first's subscription, or else `latest`, which matches that subscription.
pub spec fn Loop.is_real(self, latest: Message, delivered: [Frozen<Delivery>]) -> Bool {
  first = @cycle.first() else return false
  last = @cycle[@cycle.size - 1].value
  (every delivery in @cycle { delivered.has(delivery) })
    and chains.is_unbroken(@cycle)
    and ((chains.is_reaction(latest, last) and topics.matches(first.link.filter, latest.topic))
      or any next in delivered {
        chains.is_reaction(next.message.value, last) and next.link == first.link
      })
}

// The chain has come back too often to the link that the cycle begins with.
pub spec fn Loop.is_beyond(
  self,
  allowance: Allowance,
  chain: Chain,
  returns: [ChainLink],
  branches: Branches,
) -> Bool {
  first = @cycle.first() else return false
  match @kind {
    :repeating => chains.passes(chain.path, first.link) > allowance.repeats
    :multiplying => chains.passes(chain.path, first.link) >= 2
      and returns.count_of(ChainLink { chain_id: chain.id, link: first.link }) > allowance.spread
      and branches.has_aside(chain, first.link)
  }
}

// Coming to the link leaves the chain within both allowances, by its whole path and all its
// returns and answers.
pub spec fn Allowance.has_room(
  self,
  chain: Chain,
  link: Link,
  returns: [ChainLink],
  branches: Branches,
) -> Bool {
  repeats = chain.path.count(delivery => delivery.link == link)
  spread = returns.count_of(ChainLink { chain_id: chain.id, link })
  repeats <= @repeats and (repeats <= 1 or spread <= @spread or not branches.has_aside(chain, link))
}

// Judges a chain that has come back to a link `repeats` times on this branch and `spread` times in
// all, where the link's client may have answered on another branch. Returns none while it may still
// settle.
pub fn Allowance.judge(self, repeats: Int, spread: Int, has_other_branch: Bool) -> Kind? {
  claim if repeats <= @repeats and (spread <= @spread or not has_other_branch) { result is none }

  if repeats > @repeats { return :repeating }

  // Coming back once isn't multiplying, so a scene can get an answer from any number of lamps.
  if repeats >= 2 and spread > @spread and has_other_branch { return :multiplying }
  none
}
