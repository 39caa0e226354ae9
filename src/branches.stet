// Remembers which of a chain's returns have been answered. That tells a chain that's growing from
// one that's only long, or only overheard.
import shared_state { Visitor }
import ./chains { Chain, Delivery, Traced }
import ./links { Link }
import ./recent { Recent }
import ./spreads { ChainLink }

// A return that its client has answered, at the end of the path that led to it.
pub spec data Answer { key: ChainLink, path: List<Frozen<Delivery>> }

// The answers to one chain's returns to one link. Until they fork, the furthest one stands for all
// of them, since the others led to it.
data Answers { furthest: Frozen<Traced>, have_forked: Bool = false }

pub type Branches {
  rows: Recent<ChainLink, Answers>,
  pub readonly answered: ProofOnly<List<Answer>> = proof_only([]),  // every one, oldest first
}
  // What's remembered is what happened.
  claim every key: ChainLink {
    if @rows.get(key) is some(row) {
      @answered.has(Answer { key, path: row.furthest.chain.path })
        and (not row.have_forked or has_fork(@answered, key))
    }
  }

  // Nothing is left out until the same client's other answers could have pushed its row out.
  claim every answer in @answered {
    @rows.client_of(answer.key) is not none
      and (not @remembers(answer.key)
        or (@rows.get(answer.key) is some(row) and row.stands_for(answer.path)))
  }

spec fn has_fork(answered: [Answer], key: ChainLink) -> Bool {
  any one in answered {
    one.key == key and any other in answered {
      other.key == key
        and one.path.size <= other.path.size
        and not one.path.is_prefix_of(other.path)
    }
  }
}

spec fn Answers.stands_for(self, path: [Frozen<Delivery>]) -> Bool {
  @have_forked
    or @furthest.chain.starts_with(path)
    or not @furthest.chain.reaches_back_to(path.size)
}

pub spec fn Branches.memory(self) -> Int { @rows.max_per_client }

// Its client hasn't since answered returns for as many other chains and links as there's room for.
pub spec fn Branches.remembers(self, key: ChainLink) -> Bool { @rows.age(key) < @memory() }

pub spec fn Branches.agrees_with(self, chain: Chain) -> Bool {
  every answer in @answered { chains.agree(answer.path, chain.path) }
}

// This is an answer to one of the chain's returns to the link, and that didn't lead to its end.
pub spec fn Answer.is_aside(self, chain: Chain, link: Link) -> Bool {
  @key == ChainLink { chain_id: chain.id, link } and not chain.starts_with(@path)
}

pub spec fn Branches.has_aside(self, chain: Chain, link: Link) -> Bool {
  any answer in @answered { answer.is_aside(chain, link) }
}

// There's one that's neither been forgotten, nor is further back than a chain keeps.
pub spec fn Branches.has_recent_aside(self, chain: Chain, link: Link) -> Bool {
  any answer in @answered {
    answer.is_aside(chain, link)
      and @remembers(answer.key)
      and chain.reaches_back_to(answer.path.size)
  }
}

// This is the earlier record, with an answer to the chain's last delivery if that was a return.
pub spec fn Branches.follows(self, earlier: Branches, chain: Chain) -> Bool {
  @memory() == earlier.memory()
    and @answered
      == earlier.answered
        + if chain.path.last() is some(cause) and cause.repeats > 0 {
          [Answer { key: ChainLink { chain_id: chain.id, link: cause.link }, path: chain.path }]
        } else {
          []
        }
}

pub fn Branches.new(memory: Size) -> Branches {
  claim result.memory() == memory and result.answered.is_empty()

  Branches { rows: Recent(memory) }
}

pub fn Branches.visit_tables(edit self, edit visitor: Visitor) {
  claim @answered == old @answered and @memory() == (old self).memory()

  @rows.visit_tables(edit visitor)
}

// Notes a message, if it answers a return.
pub fn Branches.add(edit self, traced: Frozen<Traced>) {
  proved require @agrees_with(traced.chain)
  claim @follows(old self, traced.chain)

  cause = traced.chain.deliveries.last() else return
  if cause.repeats <= 0 { return }

  key = ChainLink { chain_id: traced.chain.id, link: cause.link }
  answers = @rows.get(key).map(it => it.including(traced)) else Answers { furthest: traced }
  @rows.put(key.link.client, key, answers)
  @answered = proof_only(@answered + [Answer { key, path: traced.chain.path }])
}

fn Answers.including(self, traced: Frozen<Traced>) -> Answers {
  proved require chains.agree(@furthest.chain.path, traced.chain.path)

  is_further = traced.chain.length > @furthest.chain.length
  (nearer, furthest) = if is_further { (@furthest, traced) } else { (traced, @furthest) }
  Answers { furthest, have_forked: @have_forked or furthest.chain.strays_from(nearer.chain) }
}

// The link's client has answered one of the chain's returns to it that isn't on this branch.
pub fn Branches.has_other(self, chain: Chain, link: Link) -> Bool {
  proved require @agrees_with(chain)
  claim if result { @has_aside(chain, link) }
  claim if @has_recent_aside(chain, link) { result }

  answers = @rows.get(ChainLink { chain_id: chain.id, link }) else return false
  answers.have_forked or chain.strays_from(answers.furthest.chain)
}
