// The owner's house rules, which rank a client's subscriptions and give them their own allowances.
import ./links { Importance, Link }
import ./loops { Allowance }
import ./topics

const max_per_client = 100

// The repeats or the spread that a rule may allow.
pub type Count = Int where 0 <= it <= 100_000

// Which of its client's subscriptions a rule is for: the one with exactly this filter, or all.
pub type Scope = Text where it == all_filters or topics.is_filter(it)
const all_filters = "*"

pub data Rule { rank: Importance? = none, allowance: Allowance? = none }

pub type Action = rank(Importance) | allow(Allowance) | clear
pub data Change { client: Text, scope: Scope, action: Action }

// A rule, with what it's for.
pub data Entry { client: Text, scope: Scope, rule: Rule }

// These are Frozen, so that a change only copies the rules of one client.
pub type Rules { by_client: Frozen<Map<Text, Frozen<Map<Scope, Rule>>>> = Frozen.of(Map()) }

pub fn Rules.new() -> Rules { Rules {} }

// Returns none unless the owner's commands could have made these rules.
pub fn Rules.of(entries: [Entry]) -> Rules? {
  var by_client = Map<Text, Map<Scope, Rule>>()
  for entry in entries {
    edit own = by_client.get_or_insert(entry.client, Map())
    if own.has(entry.scope) or own.size >= max_per_client or not entry.is_possible() { return none }
    own[entry.scope] = entry.rule
  }

  Rules {
    by_client: Frozen.of(Map.of_pairs(by_client.map((client, own) => (client, Frozen.of(own))))),
  }
}

fn Entry.is_possible(self) -> Bool {
  topics.is_name(@client) and match @rule.allowance {
    some(allowance) => Count.of(max(allowance.repeats, allowance.spread)) is not none
    none => @rule.rank is not none
  }
}

pub fn Rules.get(self, client: Str, scope: Str) -> Rule? { (try @by_client.get(client)).get(scope) }

pub fn Rules.rank(self, link: Link) -> Importance? {
  @get(link.client, link.filter)?.rank else @get(link.client, all_filters)?.rank
}

// The importance that counts for a subscription, given the one that its client asked for.
pub fn Rules.counted(self, link: Link, asked: Importance) -> Importance {
  // It's essential just if its client or the owner has made it so.
  claim (result is :essential) == (asked is :essential or @rank(link) == :essential)

  if asked is :essential { asked } else { @rank(link) else asked }
}

// Returns none if no rule gives the subscription an allowance.
pub fn Rules.allowance(self, link: Link) -> Allowance? {
  @get(link.client, link.filter)?.allowance else @get(link.client, all_filters)?.allowance
}

// Returns none if there's no such rule to clear, or if the client has no room for another.
pub fn Rules.after(self, change: Change) -> Rules? {
  // RANK and ALLOW each replace their own part of one rule, and CLEAR removes that rule.
  claim if result is some(changed) {
    rule = @get(change.client, change.scope) else Rule {}
    changed.get(change.client, change.scope) == match change.action {
      :rank(rank) => some(Rule { ..rule, rank })
      :allow(allowance) => some(Rule { ..rule, allowance })
      :clear => none
    }
  }

  claim if result is some(changed) {
    every client: Text {
      every scope: Scope {
        (client == change.client and scope == change.scope)
          or changed.get(client, scope) == @get(client, scope)
      }
    }
  }

  Change { client, scope, action } = change
  var own = @by_client.get(client)?.value else Map()
  match action {
    :rank(rank) => own.get_or_insert(scope, Rule {}).rank = rank
    :allow(allowance) => own.get_or_insert(scope, Rule {}).allowance = allowance
    :clear => _ = try own.swap_remove(scope)
  }

  if own.size > max_per_client { return none }

  var by_client = @by_client.value
  by_client[client] = Frozen.of(own)
  Rules { by_client: Frozen.of(by_client) }
}

// Returns every rule, by client and then by filter.
pub fn Rules.entries(self) -> List<Entry> {
  var entries = List<Entry>()
  for client, own in @by_client.value {
    for scope, rule in own.value { entries.push(Entry { client, scope, rule }) }
  }

  entries.sort_by(it => (it.client[..], it.scope[..]))
  entries
}
