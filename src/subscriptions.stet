// Who is subscribed to what, and which links are cut.
//
// A *cut* is a mark on a link, which a loop or the owner's SUSPEND makes and only the owner's
// RESUME ends. A link that's cut is *suspended*, and so gets no messages, unless it counts as
// essential. While it's subscribed and does count as essential, its cut is *overridden*.
import ./links { Importance, Link }
import ./loops { Loop }
import ./rules { Rules }
import ./topics { Filter, Topic }

const max_per_client = 100

// Every message reads these and few commands change them, so they're Frozen.
pub type Subscriptions {
  // with what each one's client asked for
  present: Frozen<Map<Link, Importance>> = Frozen.of(Map()),

  // Only the owner ends one of these. It outlasts its subscription, and a spell as essential, or a
  // script could restart its loop by subscribing again.
  cuts: Frozen<Map<Link, Reason>> = Frozen.of(Map()),

  pub rules: Rules,
}

// Why a link was cut.
pub type Reason = runaway(Frozen<Loop>) | by_hand

pub type State = active | suspended | overridden

// One subscription, as the owner is shown it.
pub data Status { link: Link, asked: Importance, counted: Importance, state: State }

pub fn Subscriptions.new(rules: Rules) -> Subscriptions { Subscriptions { rules } }

pub fn Subscriptions.asked(self, link: Link) -> Importance? { @present.get(link) }

// The importance that counts, under the owner's rules.
pub fn Subscriptions.importance(self, link: Link) -> Importance? {
  claim (result is none) == (@asked(link) is none)
  claim if @asked(link) is some(asked)
      and (asked is :essential or @rules.rank(link) == :essential) {
    result == :essential
  }

  @rules.counted(link, try @asked(link))
}

pub fn Subscriptions.is_cut(self, link: Link) -> Bool { @cuts.has(link) }

// Each cut that there was earlier is still on record, with its reason, and any new one is a loop's.
pub spec fn Subscriptions.only_adds_loop_cuts_to(self, earlier: Subscriptions) -> Bool {
  every link: Link {
    if earlier.is_cut(link) {
      @cuts.get(link) == earlier.cuts.get(link)
    } else {
      @cuts.get(link) is not some(:by_hand)
    }
  }
}

// No cut has been made, ended or given another reason, unless it's at this link.
pub spec fn Subscriptions.has_same_cuts_but(self, earlier: Subscriptions, link: Link) -> Bool {
  every other: Link { other == link or @cuts.get(other) == earlier.cuts.get(other) }
}

pub fn Subscriptions.is_suspended(self, link: Link) -> Bool {
  // A subscription that either its client or the owner has made essential is never suspended.
  claim if @importance(link) == :essential { not result }
  claim if @asked(link) == :essential or @rules.rank(link) == :essential { not result }

  @is_cut(link) and @asked(link) != :essential and @rules.rank(link) != :essential
}

pub fn Subscriptions.is_overridden(self, link: Link) -> Bool {
  @is_cut(link) and @importance(link) == :essential
}

// Returns the reason for the cut that's overridden at this link, if one is.
pub fn Subscriptions.overridden_reason(self, link: Link) -> Reason? {
  if @is_overridden(link) { @cuts.get(link) } else { none }
}

// Returns a client's cuts that have become overridden or have stopped being so, oldest first.
pub fn Subscriptions.flipped_since(self, earlier: Subscriptions, client: Str) -> List<Link> {
  @cuts.filter_map((link, _) => {
    if link.client == client and @is_overridden(link) != earlier.is_overridden(link) {
      some(link)
    } else {
      none
    }
  })
}

// Adds a subscription, or changes its importance. Returns false if the client has too many.
pub fn Subscriptions.add(edit self, link: Link, importance: Importance) -> Bool {
  claim every other: Link {
    @asked(other)
      == if result and other == link { some(importance) } else { (old self).asked(other) }
  }

  is_new = not @present.has(link) and not @is_cut(link)
  if is_new and @count_for(link.client) >= max_per_client { return false }

  @present.edit_value(present => { present[link] = importance })
  true
}

fn Subscriptions.count_for(self, client: Str) -> Int {
  @present.count((link, _) => link.client == client)
    + @cuts.count((link, _) => link.client == client and not @present.has(link))
}

pub fn Subscriptions.remove(edit self, link: Link) {
  claim every other: Link {
    @asked(other) == if other == link { none } else { (old self).asked(other) }
  }

  @present.edit_value(present => present.retain((other, _) => other != link))
}

pub fn Subscriptions.remove_client(edit self, client: Str) {
  claim every link: Link {
    @asked(link) == if link.client == client { none } else { (old self).asked(link) }
  }

  @present.edit_value(present => present.retain((link, _) => link.client != client))
}

pub fn Subscriptions.has_essential(self, client: Str) -> Bool {
  claim result == any link: Link { link.client == client and @importance(link) == :essential }

  @present.any((link, asked) => link.client == client and @rules.counted(link, asked) is :essential)
}

pub spec fn Subscriptions.is_trim_of(self, earlier: Subscriptions, client: Str) -> Bool {
  identical(@rules, earlier.rules) and every link: Link {
    is_lost = link.client == client and earlier.importance(link) != :essential
    @asked(link) == if is_lost { none } else { earlier.asked(link) }
  }
}

// Removes a client's subscriptions that aren't essential, and returns their filters, oldest first.
pub fn Subscriptions.trim(edit self, client: Str) -> List<Filter> {
  claim @is_trim_of(old self, client)

  lost = @present.filter_map((link, asked) => {
    if link.client == client and @rules.counted(link, asked) is not :essential {
      some(link.filter)
    } else {
      none
    }
  })

  // An edit copies the whole table, and a client that's behind is trimmed at every message.
  if lost.is_empty() { return lost }

  @present.edit_value(present => {
    present.retain(
      (link, asked) => link.client != client or @rules.counted(link, asked) is :essential
    )
  })

  lost
}

pub spec fn Subscriptions.is_listening(self, link: Link, topic: Topic) -> Bool {
  @importance(link) is not none and topics.matches(link.filter, topic) and not @is_suspended(link)
}

// Returns the subscriptions that a message to this topic goes to, oldest first.
pub fn Subscriptions.receivers(self, topic: Topic) -> List<Link> {
  claim every link: Link { result.has(link) == @is_listening(link, topic) }
  claim every link: Link { result.count_of(link) <= 1 }

  var found = List<Link>()
  for link, _ in @present.value {
    if topics.matches(link.filter, topic) and not @is_suspended(link) { found.push(link) }
  }

  found
}

// Returns every subscription, by client and then by filter.
pub fn Subscriptions.statuses(self) -> List<Status> {
  var statuses = @present.map((link, asked) => {
    Status { link, asked, counted: @rules.counted(link, asked), state: @state(link) }
  })

  statuses.sort_by(it => (it.link.client[..], it.link.filter[..]))
  statuses
}

fn Subscriptions.state(self, link: Link) -> State {
  if @is_overridden(link) {
    :overridden
  } else if @is_suspended(link) {
    :suspended
  } else {
    :active
  }
}

// Returns the loop behind each cut that has one, oldest first.
pub fn Subscriptions.loops_behind_cuts(self) -> List<Frozen<Loop>> {
  @cuts.filter_map((_, reason) => if reason is :runaway(found) { some(found) } else { none })
}

pub fn Subscriptions.add_cut(edit self, link: Link, take reason: Reason) {
  proved require @asked(link) != :essential
    and @rules.rank(link) != :essential
    and not @is_cut(link)
  claim @has_same_cuts_but(old self, link)
    and (reason is :by_hand or @only_adds_loop_cuts_to(old self))
  claim every other: Link { @asked(other) == (old self).asked(other) }
  claim every other: Link {
    @is_suspended(other) == (other == link or (old self).is_suspended(other))
  }

  @cuts.edit_value(cuts => { cuts[link] = reason })
}

pub fn Subscriptions.end_cut(edit self, link: Link) {
  claim @has_same_cuts_but(old self, link) and not @is_cut(link)

  @cuts.edit_value(cuts => cuts.retain((other, _) => other != link))
}
