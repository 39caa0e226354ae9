// Compares the broker with a slow model that keeps every delivery, and walks back through them to
// answer each question. It's written from the README, and shares no logic with the broker.
import ./broker { Broker }
import ./chains { Message }
import ./links { Importance, Link }
import ./loops { Allowance, Kind }
import ./topics { Filter, Topic }

// With so few of each, random steps often form loops.
type Client = ann | bob | cat
type Room = hall | yard
type Target = room(Room) | everything
type Age = Int where 0 <= it <= 4

type Step =
  | subscribe(Client, Target, Importance)
  | unsubscribe(Client, Target)
  | disconnect(Client)
  | resume(Client, Target)
  | publish(Client, Room)
  | forge(Client, Age, Room)  // Names a recent delivery, whoever it was for.
  | react(Age, Room)          // Answers a recent delivery, as the client that got it.
  | rally(Age, Room)          // Does that several times over.

fn link_of(client: Client, target: Target) -> Link {
  Link { client: client.name, filter: Filter(if target is :room(room) { room.name } else { "#" }) }
}

// A delivery's id is its position in the log, counting from 1.
data Entry { link: Link, importance: Importance, cause: Int?, chain: Int }
data Report { kind: Kind, ids: List<Int>, cut: Link? }
data Effect { receivers: List<Link> = [], reports: List<Report> = [] }

type Model {
  allowance: Allowance,
  subscribed: Map<Link, Importance> = Map(),
  cuts: Set<Link> = Set(),  // those that the owner hasn't resumed
  log: List<Entry> = [],
  returns: List<(Int, Link)> = [],  // each time that a chain came back to a link
  shown: Set<(Int, Link)> = Set(),
}

fn Model.is_suspended(self, link: Link) -> Bool {
  @cuts.has(link) and @subscribed.get(link) != :essential
}

fn Model.entry(self, id: Int) -> Entry { @log[id - 1] }

fn Model.ancestors(self, cause: Int?) -> List<Int> {
  id = cause else return []
  @ancestors(@entry(id).cause) + [id]
}

table rank(importance: Importance) -> Int {
  :low       => 1
  :normal    => 2
  :high      => 3
  :essential => 4
}

fn Model.rank_of(self, id: Int) -> Int {
  rank(@subscribed.get(@entry(id).link) else @entry(id).importance)
}

const max_cycle_size = 256

// A pass is forgotten, with those before it, if the chain takes too long to come back to the link.
fn Model.passes(self, path: [Int], link: Link) -> Int {
  at = path.find_last_where(id => @entry(id).link == link) else return 0
  if path.size - at > max_cycle_size { 0 } else { 1 + @passes(path[..at], link) }
}

// Returns the ids of the latest whole round from a link back to it.
fn Model.round(self, path: [Int], link: Link) -> List<Int> {
  ids = path.last_items(max_cycle_size)
  way = ids.map(id => @entry(id).link)

  // Of the rounds through the link that were made twice, take the one that has gone on longest.
  var round_size = 0, longest = 0
  for size in 1..=way.size / 2 {
    var steps = size
    while steps < way.size and way[way.size - 1 - steps] == way[way.size - 1 - steps + size] {
      steps += 1
    }

    if way.last_items(size).has(link) and steps >= 2 * size and steps > longest {
      (round_size, longest) = (size, steps)
    }
  }

  starts = ids.filter(id => @entry(id).link == link)
  if round_size == 0 { return ids.filter(id => id >= starts[0]) }

  // A whole round is followed by the link again, if only as the message that's on its way now.
  onward = way + [link]
  for end in reverse round_size..onward.size {
    if onward[end] == link and onward[end - round_size] == link {
      return ids[end - round_size..end]
    }
  }

  panic("a round that was made twice has come back to the link")
}

fn Model.inspect(edit self, chain: Int, path: [Int], link: Link) -> Report? {
  passes = @passes(path, link)
  if passes == 0 { return none }

  @returns.push((chain, link))
  is_repeating = passes > @allowance.repeats
  is_multiplying = passes > 1 and @returns.count(it => it == (chain, link)) > @allowance.spread
  if not is_repeating and not is_multiplying { return none }

  kind: Kind = if is_repeating { :repeating } else { :multiplying }
  ids = @round(path, link)
  cycle = ids.map(id => @entry(id).link)
  if cycle.any(it => @is_suspended(it)) { return none }

  weakest = ids.sorted_by(id => (@rank_of(id), id))[0]
  if @rank_of(weakest) < rank(:essential) {
    cut = @entry(weakest).link
    @cuts.add(cut)
    return Report { kind, ids, cut }
  }

  if cycle.all(it => @shown.has((chain, it))) { return none }
  for it in cycle { @shown.add((chain, it)) }

  Report { kind, ids, cut: none }
}

fn Model.publish(edit self, sender: Str, room: Room, named: Int?) -> Effect {
  cause = if named is some(id) and @entry(id).link.client == sender { named } else { none }
  chain = if cause is some(id) { @entry(id).chain } else { @log.size }
  path = @ancestors(cause)
  listening = @subscribed.keys().filter(link => {
    (link.filter == "#" or link.filter == room.name) and not @is_suspended(link)
  })

  var effect = Effect {}
  for link in listening {
    if @inspect(chain, path, link) is some(report) { effect.reports.push(report) }
  }

  effect.receivers = listening.filter(link => not @is_suspended(link))
  for link in effect.receivers {
    @log.push(Entry { link, importance: @subscribed[link], cause, chain })
  }

  effect
}

type Pair { real: Broker, model: Model }

fn Pair.publish(edit self, sender: Str, room: Room, cause: Int?) {
  outcome = @real.publish(Message { sender, topic: Topic(room.name), payload: "", cause })
  effect = Effect {
    receivers: outcome.deliveries.map(delivery => delivery.link),
    reports: outcome.loops.map(it => Report {
      kind: it.kind,
      ids: it.cycle.map(delivery => delivery.id),
      cut: it.cut,
    }),
  }

  expect effect == @model.publish(sender, room, cause)
}

fn Pair.recent_id(self, age: Age) -> Int? {
  if @model.log.is_empty() { none } else { @model.log.size - age % @model.log.size }
}

fn Pair.react(edit self, age: Age, room: Room) {
  id = @recent_id(age) else return
  @publish(@model.entry(id).link.client, room, id)
}

fn Pair.step(edit self, step: Step) {
  match step {
    :subscribe(client, target, importance) => {
      link = link_of(client, target)
      expect @real.subscriptions.add(link, importance)
      @model.subscribed[link] = importance
    }
    :unsubscribe(client, target) => {
      @real.subscriptions.remove(link_of(client, target))
      @model.subscribed.retain((link, _) => link != link_of(client, target))
    }
    :disconnect(client) => {
      @real.subscriptions.remove_client(client.name)
      @model.subscribed.retain((link, _) => link.client != client.name)
    }
    :resume(client, target) => {
      @real.subscriptions.resume(link_of(client, target))
      @model.cuts.swap_remove(link_of(client, target))
    }
    :publish(client, room) => @publish(client.name, room, none)
    :forge(client, age, room) => @publish(client.name, room, @recent_id(age))
    :react(age, room) => @react(age, room)
    :rally(age, room) => for _ in 0..6 { @react(age, room) }
  }
}

type Few = Int where 0 <= it <= 4

test "the broker agrees with the model" (
  repeats: Few,
  spread: Few,
  importances: [Importance; 3],
  steps: List<Step>,
) {
  allowance = Allowance { repeats, spread }
  var pair = Pair { real: Broker(allowance), model: Model { allowance } }
  pair.step(:subscribe(:ann, :room(:hall), importances[0]))
  pair.step(:subscribe(:bob, :room(:yard), importances[1]))
  pair.step(:subscribe(:cat, :everything, importances[2]))
  pair.step(:publish(:ann, :hall))
  for step in steps {
    pair.step(step)
    expect Set.of(pair.real.open_loops().filter_map(it => it.cut)) == pair.model.cuts
  }
}

test "they agree on a chain that comes back after about 256 steps" {
  allowance = Allowance { repeats: 0, spread: 0 }
  var pair = Pair { real: Broker(allowance), model: Model { allowance } }
  pair.step(:subscribe(:ann, :room(:hall), :low))
  pair.step(:subscribe(:bob, :room(:yard), :essential))
  pair.step(:publish(:ann, :hall))
  steps = each(256, 257)
  for _ in 1..steps { pair.step(:react(0, :yard)) }

  pair.step(:react(0, :hall))
  expect pair.model.cuts.size == if steps == 256 { 1 } else { 0 }
}
