// Remembers which of a chain's returns have been answered. That tells a chain that's growing from
// one that's only long, or only overheard.
import shared_state { Visitor }
import ./chains { Chain, Traced }
import ./links { Link }
import ./recent { Recent }
import ./spreads { ChainLink }

// The answers to one chain's returns to one link. Until they fork, the furthest one stands for all
// of them, since the others led to it.
data Answers { furthest: Frozen<Traced>, have_forked: Bool = false }

pub type Branches { rows: Recent<ChainLink, Answers> }

pub fn Branches.new(memory: Size) -> Branches { Branches { rows: Recent(memory) } }

pub fn Branches.visit_tables(edit self, edit visitor: Visitor) { @rows.visit_tables(edit visitor) }

// Returns the chain and the link, if the chain ends with a return to that link.
fn last_return(chain: Chain) -> ChainLink? {
  cause = try chain.deliveries.last()
  if cause.repeats > 0 { ChainLink { chain_id: chain.id, link: cause.link } } else { none }
}

// Notes a message, if it answers a return.
pub fn Branches.add(edit self, traced: Frozen<Traced>) {
  key = last_return(traced.chain) else return
  answers = @rows.get(key).map(it => it.including(traced)) else Answers { furthest: traced }
  @rows.put(key.link.client, key, answers)
}

fn Answers.including(self, traced: Frozen<Traced>) -> Answers {
  is_further = traced.chain.length > @furthest.chain.length
  (nearer, furthest) = if is_further { (@furthest, traced) } else { (traced, @furthest) }
  Answers { furthest, have_forked: @have_forked or furthest.chain.strays_from(nearer.chain) }
}

// The link's client has answered one of the chain's returns to it that isn't on this branch.
pub fn Branches.has_other(self, chain: Chain, link: Link) -> Bool {
  answers = @rows.get(ChainLink { chain_id: chain.id, link }) else return false
  answers.have_forked or chain.strays_from(answers.furthest.chain)
}
