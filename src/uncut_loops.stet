// The record of loops that keep going, because all of their links are essential. A tangle of those
// has any number of cycles, so the owner is only told of one that has a new hop.
import shared_state { Queue, Visitor }
import ./chains { Delivery }
import ./links { Link }
import ./loops { Loop }
import ./recent { Recent }

const max_listed = 100

// In one chain, a message to one subscription prompted a message to the next.
pub data Hop { chain_id: Int, from: Link, to: Link }

pub type UncutLoops {
  listed: Queue<Frozen<Loop>> = Queue(),  // the latest, which the owner can still look at
  remembered_hops: Recent<Hop, Bool>,  // the latest of `all_hops` from each client
  pub readonly all_hops: ProofOnly<List<Hop>> = proof_only([]),  // of every loop that was reported
}
  claim every hop: Hop {
    if @remembered_hops.get(hop) is not none { @all_hops.has(hop) }
  }

pub fn UncutLoops.new(memory: Size) -> UncutLoops {
  claim result.all_hops.is_empty()

  UncutLoops { remembered_hops: Recent(memory) }
}

pub fn UncutLoops.visit_tables(edit self, edit visitor: Visitor) {
  claim @all_hops == old @all_hops

  @remembered_hops.visit_tables(edit visitor)
  @listed.visit(edit visitor)
}

// Returns the loops that are still listed, oldest first.
pub fn UncutLoops.list(self) -> List<Frozen<Loop>> {
  var found = List<Frozen<Loop>>()
  @listed.each(runaway => found.push(runaway))
  found
}

pub fn UncutLoops.has_new_hop(self, chain_id: Int, cycle: [Frozen<Delivery>]) -> Bool {
  claim result or @covers(chain_id, cycle)

  hops(chain_id, cycle).any(hop => @remembered_hops.get(hop) is none)
}

// Records a loop that's being reported.
pub fn UncutLoops.add(edit self, chain_id: Int, runaway: Frozen<Loop>) {
  claim every hop: Hop {
    @all_hops.has(hop) == ((old @all_hops).has(hop) or has_hop(chain_id, runaway.cycle, hop))
  }

  for hop in hops(chain_id, runaway.cycle) {
    @all_hops = proof_only(@all_hops + [hop])
    @remembered_hops.put(hop.from.client, hop, true)
  }

  @listed.push_back(runaway)
  if @listed.size() > max_listed { @listed.pop_front() }
}

fn hops(chain_id: Int, cycle: [Frozen<Delivery>]) -> List<Hop> {
  claim every hop: Hop { result.has(hop) == has_hop(chain_id, cycle, hop) }

  List.filled_by(cycle.size, at => {
    Hop { chain_id, from: cycle[at].link, to: cycle[(at + 1) % cycle.size].link }
  })
}

// ## What the record is checked against

// Each of the cycle's hops has been in a loop that was reported for this chain.
pub spec fn UncutLoops.covers(self, chain_id: Int, cycle: [Frozen<Delivery>]) -> Bool {
  every hop: Hop {
    if has_hop(chain_id, cycle, hop) { @all_hops.has(hop) }
  }
}

// The last step leads back to the first.
spec fn has_hop(chain_id: Int, cycle: [Frozen<Delivery>], hop: Hop) -> Bool {
  hop.chain_id == chain_id and any at, step in cycle {
    step.link == hop.from and (cycle.get(at + 1) else cycle[0]).link == hop.to
  }
}

pub spec fn is_in_uncut(hop: Hop, chain_id: Int, runaway: Loop) -> Bool {
  runaway.cut is none and has_hop(chain_id, runaway.cycle, hop)
}
