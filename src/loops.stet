// What a runaway loop is, and where to cut it.
import ./chains { Delivery }
import ./links { Importance, Link }

pub type Kind = | repeating

pub data Loop {
  number: Int,
  kind: Kind,
  // Each prompted the next, and the last led back to the first's link.
  lap: List<Frozen<Delivery>>,
  cut: Link?,  // the subscription that was suspended
}

// Returns the position of the least important link that may be cut. Of equals it's the first, which
// is the nearest ahead of the message that's going round, so the loop stops soonest.
pub fn weakest(importances: [Importance]) -> Size? {
  at = try importances.find_min_by(importance => Int(importance))
  if importances[at] is :essential { none } else { at }
}

expect weakest([:high, :essential, :normal, :normal]) == 2
expect weakest([:essential, :high]) == 1
expect weakest([:essential, :essential]) is none
