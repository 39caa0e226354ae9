// Who is subscribed to what.
import ./topics { Filter, Topic }

const max_per_client = 100

// In order, from the least important.
pub type Importance = low | normal | high | essential

// Names a subscription. It's the same link when its client reconnects and subscribes again.
pub data Link { client: Text, filter: Filter }

// Every message reads all of the subscriptions and few commands change them, so they're Frozen.
pub type Subscriptions { importances: Frozen<Map<Link, Importance>> = Frozen.of(Map()) }

pub fn Subscriptions.new() -> Subscriptions { Subscriptions {} }

// Adds a subscription, or changes its importance. Returns false if the client has too many.
pub fn Subscriptions.add(edit self, link: Link, importance: Importance) -> Bool {
  if not @importances.has(link) and @count_for(link.client) >= max_per_client { return false }
  @importances.edit_value(importances => { importances[link] = importance })
  true
}

fn Subscriptions.count_for(self, client: Str) -> Int {
  @importances.count((link, _) => link.client == client)
}

pub fn Subscriptions.remove(edit self, link: Link) {
  @importances.edit_value(importances => importances.retain((other, _) => other != link))
}

pub fn Subscriptions.remove_client(edit self, client: Str) {
  @importances.edit_value(importances => importances.retain((link, _) => link.client != client))
}

// Returns the subscriptions that a message to this topic goes to, oldest first.
pub fn Subscriptions.receivers(self, topic: Topic) -> List<Link> {
  var found = List<Link>()
  for link, _ in @importances.value {
    if topics.matches(link.filter, topic) { found.push(link) }
  }

  found
}
