// Counts how many times each chain has come back to each link, over all of its branches.
import shared_state { Visitor }
import ./links { Link }
import ./recent { Recent }

// One link of one chain.
pub data ChainLink { chain_id: Int, link: Link }

pub type Spreads {
  counts: Recent<ChainLink, Int>,
  pub readonly returns: ProofOnly<List<ChainLink>> = proof_only([]),  // every one, oldest first
}
  // A count is never too high.
  claim every key: ChainLink { (@counts.get(key) else 0) <= @returns.count_of(key) }

  // It's exact until other returns to the same client could have pushed it out.
  claim every key: ChainLink {
    @counts.client_of(key) == if @returns.has(key) { some(key.link.client) } else { none }
  }

  claim every key: ChainLink {
    if others_since(@returns, key) < @counts.max_per_client {
      (@counts.get(key) else 0) == @returns.count_of(key)
        and @counts.age(key) <= others_since(@returns, key)
    }
  }

// How many other returns there have been to the key's client, since its own first one.
pub spec fn others_since(returns: [ChainLink], key: ChainLink) -> Int {
  claim result >= 0
  claim if not returns.has(key) { result == 0 }

  latest = returns.last() else return 0
  earlier = returns[..returns.size - 1]
  is_other = latest != key and latest.link.client == key.link.client
  others_since(earlier, key) + Int(is_other and earlier.has(key))
}

pub spec fn Spreads.memory(self) -> Int { @counts.max_per_client }

pub spec fn Spreads.is_exact(self, key: ChainLink) -> Bool {
  others_since(@returns, key) < @memory()
}

pub fn Spreads.new(memory: Size) -> Spreads {
  claim result.memory() == memory and result.returns.is_empty()

  Spreads { counts: Recent(memory) }
}

pub fn Spreads.visit_tables(edit self, edit visitor: Visitor) {
  claim @returns == old @returns and @memory() == (old self).memory()

  @counts.visit_tables(edit visitor)
}

// Counts a return, and gives the total so far.
pub fn Spreads.add(edit self, key: ChainLink) -> Int {
  claim @returns == old @returns + [key] and @memory() == (old self).memory()
  claim result <= @returns.count_of(key)
  claim if @is_exact(key) { result == @returns.count_of(key) }

  total = (@counts.get(key) else 0) + 1
  @counts.put(key.link.client, key, total)
  @returns = proof_only(@returns + [key])
  total
}
