// Compares the hub with a slow model that keeps every delivery, and walks back through them to
// answer each question. Both are given the clients' commands, and have to agree on every line that
// each client is sent. The model is written from the README, and shares no logic with the broker.
import shared_state { Tx }
import ./hub { Hub, Session }
import ./links { Importance, Link }
import ./loops { Allowance }
import ./outbox { Output }
import ./protocol
import ./topics { Filter }

// With so few of each, random steps often form loops.
type Client = ann | bob | cat | owner
type Room = hall | yard
type Target = room(Room) | everything
type Age = Int where 0 <= it <= 4
type Verb = list | show | resume
type Few = Int where 0 <= it <= 4
type Scope = exactly(Target) | star
type Decree = rank(Importance) | allow(Few, Few) | clear

type Step =
  | subscribe(Client, Target, Importance)
  | unsubscribe(Client, Target)
  | disconnect(Client)
  | time_out(Client)
  | garble(Client)  // Sends a line that isn't a command.
  | sign_in_again(Client)
  | stall(Client)                          // Stops reading, or starts again.
  | manage(Verb, Age)                      // Asks about a recent loop, as the owner.
  | pry(Client, Verb, Age)                 // Does that as any client.
  | suspend(Client, Target)                // Suspends a client's filter, as the owner.
  | resume(Client, Target)                 // Resumes one, as the owner.
  | usurp(Client, Client, Target)          // Tries both, as any client.
  | rule(Client, Scope, Decree)            // Changes a client's rule, as the owner.
  | meddle(Client, Client, Scope, Decree)  // Does that as any client.
  | survey(Client)                         // Asks for the rules and the subscriptions.
  | publish(Client, Room)
  | forge(Client, Age, Room)  // Names a recent delivery, whoever it was for.
  | react(Age, Room)          // Answers a recent delivery, as the client that got it.
  | rally(Age, Room)          // Does that several times over.

fn link_of(client: Client, target: Target) -> Link {
  Link { client: client.name, filter: Filter(if target is :room(room) { room.name } else { "#" }) }
}

// A delivery's id is its position in the log, counting from 1, and so is a loop's number.
data Entry {
  link: Link,
  asked: Importance,
  importance: Importance,
  cause: Int?,
  chain: Int,
  passes: Int,
  message: Text,
}

data Report { number: Int, kind: Text, ids: List<Int>, cut: Link? }

type Model {
  allowance: Allowance,
  max_unread: Size,
  memory: Size,
  unread: Map<Text, Output> = Map(),  // for each client that's connected
  exempt: Map<Text, Int> = Map(),     // how many of those bytes a SUSPEND or a list sent
  subscribed: Map<Link, Importance> = Map(),
  // each that the owner hasn't resumed, oldest first, with its loop's number unless it's by hand
  cuts: Map<Link, Int?> = Map(),
  ranks: Map<(Text, Text), Importance> = Map(),  // by client and filter
  allowances: Map<(Text, Text), Allowance> = Map(),
  log: List<Entry> = [],
  reports: List<Report> = [],
  message_count: Int = 0,
  // each time that a chain came back to a link, since counting began
  returns: List<(Int, Link)> = [],
  counted: List<(Int, Link)> = [],  // each that wasn't being counted when it came back
  answers: List<Int> = [],          // the ids of returns that were answered, since noting began
  noted: List<(Int, Link)> = [],    // each that wasn't being noted when a return to it was answered
  // each chain and hop that was in an uncut loop, and not remembered from one
  shown: List<(Int, Link, Link)> = [],
}

// ## The model's memory

fn Model.knows(self, client: Str, id: Int) -> Bool {
  own = List.filled_by(@log.size, at => at + 1).filter(it => @entry(it).link.client == client)
  lasting = own.filter(it => @entry(it).passes > 0 or @entry(it).chain % 61 == 0)
  own.last_items(@memory).has(id) or lasting.last_items(@memory).has(id)
}

fn Model.remembers(self, visits: [(Int, Link)], chain: Int, link: Link) -> Bool {
  visits.filter(it => it.1.client == link.client).last_items(@memory).has((chain, link))
}

fn Model.remembers_hop(self, hop: (Int, Link, Link)) -> Bool {
  @shown.filter(it => it.1.client == hop.1.client).last_items(@memory).has(hop)
}

fn Model.note_answer(edit self, id: Int) {
  Entry { chain, link, passes, .. } = @entry(id)
  if passes == 0 { return }

  if not @remembers(@noted, chain, link) {
    @noted.push((chain, link))
    @answers = @answers.filter(it => not @is_at(it, chain, link))
  }

  @answers.push(id)
}

fn Model.is_at(self, id: Int, chain: Int, link: Link) -> Bool {
  @entry(id).chain == chain and @entry(id).link == link
}

// ## The model's rules

fn Model.counts_as(self, link: Link, asked: Importance) -> Importance {
  if asked is :essential { return :essential }
  @ranks.get((link.client, link.filter)) else @ranks.get((link.client, "*")) else asked
}

fn Model.is_vital(self, link: Link) -> Bool {
  @subscribed.has(link) and @counts_as(link, @subscribed[link]) is :essential
}

fn Model.allowed(self, link: Link) -> Allowance {
  @allowances.get((link.client, link.filter))
    else @allowances.get((link.client, "*"))
    else @allowance
}

fn Model.decree(edit self, sender: Str, client: Str, filter: Str, decree: Decree) {
  if sender != "owner" { return @tell(sender, "ERR owner_only\n") }

  were_overridden = @cuts.keys().filter(it => @is_vital(it))
  key: (Text, Text) = (client, filter)
  match decree {
    :rank(importance) => @ranks[key] = importance
    :allow(repeats, spread) => @allowances[key] = Allowance { repeats, spread }
    :clear => {
      if not @ranks.has(key) and not @allowances.has(key) {
        return @tell(sender, "ERR no_such_rule\n")
      }

      @ranks.swap_remove(key)
      @allowances.swap_remove(key)
    }
  }

  @write(sender, "OK\n")
  for link in @cuts.keys() {
    if @is_vital(link) and not were_overridden.has(link) {
      @write(link.client, "RESUMED {link.filter}\n")
    }

    if were_overridden.has(link) and not @is_vital(link) {
      @write(link.client, "SUSPENDED {link.filter}\n")
    }
  }

  @weigh(client)
  @weigh(sender)
}

fn Model.rule_lines(self) -> List<Text> {
  Set.of(@ranks.keys() + @allowances.keys()).keys().map(key => {
    counts = @allowances.get(key).map(it => Text("{it.repeats} {it.spread}")) else "- -"
    "RULE {key.0} {key.1} {@ranks.get(key)?.name else "-"} {counts}\n"
  })
}

fn Model.subscription_lines(self) -> List<Text> {
  @subscribed.map((link, asked) => {
    state = if not @cuts.has(link) {
      "active"
    } else if @is_vital(link) {
      "overridden"
    } else {
      "suspended"
    }

    Allowance { repeats, spread } = @allowed(link)
    importances = "{asked.name} {@counts_as(link, asked).name}"
    "SUBSCRIPTION {link.client} {link.filter} {importances} {repeats} {spread} {state}\n"
  })
}

// A space comes before anything in a name or a filter, so whole lines can be sorted.
fn Model.list(edit self, client: Str, lines: [Text]) {
  if client != "owner" { return @tell(client, "ERR owner_only\n") }

  @write_exempt(client, "OK {lines.size}\n{lines.sorted().join("")}")
}

// ## The model's loops

fn Model.is_suspended(self, link: Link) -> Bool {
  @cuts.has(link) and @counts_as(link, @subscribed.get(link) else :low) is not :essential
}

fn Model.entry(self, id: Int) -> Entry { @log[id - 1] }

fn Model.ancestors(self, cause: Int?) -> List<Int> {
  id = cause else return []
  @ancestors(@entry(id).cause) + [id]
}

table rank(importance: Importance) -> Int {
  :low       => 1
  :normal    => 2
  :high      => 3
  :essential => 4
}

fn Model.rank_of(self, id: Int) -> Int {
  Entry { link, asked, .. } = @entry(id)
  rank(@counts_as(link, @subscribed.get(link) else asked))
}

const max_cycle_size = 256

// A pass is forgotten, with those before it, if the chain takes too long to come back to the link.
fn Model.passes(self, path: [Int], link: Link) -> Int {
  at = path.find_last_where(id => @entry(id).link == link) else return 0
  if path.size - at > max_cycle_size { 0 } else { 1 + @passes(path[..at], link) }
}

data Round { ids: List<Int>, is_guess: Bool = false }

// Returns the latest whole round from a link back to it.
fn Model.round(self, path: [Int], link: Link) -> Round {
  ids = path.last_items(max_cycle_size)
  way = ids.map(id => @entry(id).link)

  // Of the rounds through the link that were made twice, take the one that has gone on longest.
  var round_size = 0, longest = 0
  for size in 1..=way.size / 2 {
    var steps = size
    while steps < way.size and way[way.size - 1 - steps] == way[way.size - 1 - steps + size] {
      steps += 1
    }

    if way.last_items(size).has(link) and steps >= 2 * size and steps > longest {
      (round_size, longest) = (size, steps)
    }
  }

  starts = ids.filter(id => @entry(id).link == link)
  if round_size == 0 {
    return Round { ids: ids.filter(id => id >= starts[0]), is_guess: true }
  }

  // A whole round is followed by the link again, if only as the message that's on its way now.
  onward = way + [link]
  for end in reverse round_size..onward.size {
    if onward[end] == link and onward[end - round_size] == link {
      return Round { ids: ids[end - round_size..end] }
    }
  }

  panic("a round that was made twice has come back to the link")
}

fn Model.is_temporary(self, id: Int, cycle: [Int]) -> Bool {
  link = @entry(id).link
  answers = cycle.filter(it => @entry(it).link.client == link.client)
  own = answers.filter(it => @entry(it).link == link)
  outside = answers.count(it => it < own[0] or it > own[own.size - 1])
  outside > answers.size - outside and answers.any(it => not @subscribed.has(@entry(it).link))
}

fn Model.inspect(edit self, chain: Int, path: [Int], link: Link) -> Report? {
  passes = @passes(path, link)
  if passes == 0 { return none }

  if not @remembers(@counted, chain, link) {
    @counted.push((chain, link))
    @returns.retain(it => it != (chain, link))
  }

  @returns.push((chain, link))
  is_repeating = passes > @allowed(link).repeats
  is_multiplying = passes > 1
    and @returns.count(it => it == (chain, link)) > @allowed(link).spread
    and @remembers(@noted, chain, link)
    and @answers.any(id => @is_at(id, chain, link) and not path.has(id))
  if not is_repeating and not is_multiplying { return none }

  (number, kind) = (@reports.size + 1, if is_repeating { "repeating" } else { "multiplying" })
  Round { ids, is_guess } = @round(path, link)
  cycle = ids.map(id => @entry(id).link)
  if cycle.any(it => @is_suspended(it)) { return none }

  may_be_cut = ids.filter(id => @rank_of(id) < rank(:essential))
  in_order = may_be_cut.sorted_by(id => (is_guess and @is_temporary(id, ids), @rank_of(id), id))
  if in_order.first() is some(weakest) {
    cut = @entry(weakest).link
    @cuts[cut] = number
    return Report { number, kind, ids, cut }
  }

  closed = cycle + [cycle[0]]
  hops = List.filled_by(cycle.size, at => (chain, closed[at], closed[at + 1]))
  if hops.all(hop => @remembers_hop(hop)) { return none }
  for hop in hops {
    if not @remembers_hop(hop) { @shown.push(hop) }
  }

  Report { number, kind, ids, cut: none }
}

// ## The model's lines

fn Model.is_heeded(self, client: Str) -> Bool {
  @unread.get(client) is some(output) and output.ending is none
}

fn Model.drop_subscriptions(edit self, client: Str) {
  @subscribed.retain((link, _) => link.client != client)
}

fn Model.write(edit self, client: Str, text: Str) { @unread[client].text.add(text) }

fn Model.write_exempt(edit self, client: Str, text: Str) {
  @write(client, text)
  @exempt[client] += text.size
}

fn Model.behind(self, client: Str) -> Int { @unread[client].text.size - @exempt[client] }

fn Model.must_wait(self, client: Str) -> Bool {
  client == "owner" and @is_heeded(client) and @exempt[client] > @max_unread
}

fn Model.trim(edit self, client: Str) {
  lost = @subscribed.keys().filter(it => it.client == client and not @is_vital(it))
  @subscribed.retain((link, _) => not lost.has(link))
  for link in lost { @write(client, "DROPPED {link.filter}\n") }

  if lost.size > 0 and client != "owner" { @tell("owner", "SLOW {client} trimmed\n") }
}

fn Model.overflow(edit self, client: Str) {
  @unread[client].ending = :slow
  @drop_subscriptions(client)
  if client != "owner" { @tell("owner", "SLOW {client} disconnected\n") }
}

fn Model.weigh(edit self, client: Str) {
  if not @is_heeded(client) { return }

  is_vital = @subscribed.any((link, _) => link.client == client and @is_vital(link))
  size = @behind(client)
  if size > @max_unread * (if is_vital { 2 } else { 1 }) {
    @overflow(client)
  } else if size > @max_unread {
    @trim(client)
  }
}

fn Model.tell(edit self, client: Str, text: Str) {
  if @is_heeded(client) { @write(client, text) }
  @weigh(client)
}

fn Model.headline(self, report: Report) -> Text {
  cut = report.cut else return "LOOP {report.number} {report.kind} uncut\n"
  note = if @is_vital(cut) { " overridden" } else { "" }
  "LOOP {report.number} {report.kind} suspended {cut.client} {cut.filter}{note}\n"
}

fn Model.in_full(self, report: Report) -> Text {
  var text = @headline(report)
  for at, id in report.ids {
    Entry { link, importance, message, .. } = @entry(id)
    text.add("STEP {at + 1}/{report.ids.size} {link.client} {link.filter} {importance.name}")
    text.add(" {id} {message}\n")
  }

  text
}

fn Model.subscribe(edit self, link: Link, importance: Importance) {
  becomes_essential = @counts_as(link, importance) is :essential and not @is_vital(link)
  @subscribed[link] = importance
  @tell(link.client, if @is_suspended(link) { "OK suspended\n" } else { "OK\n" })
  if becomes_essential and @cuts.has(link) {
    number = @cuts[link].map(it => Text("{it}")) else "-"
    @tell("owner", "OVERRIDDEN {number} {link.client} {link.filter}\n")
  }
}

fn Model.publish(edit self, sender: Str, room: Room, payload: Str, named: Int?) {
  @message_count += 1
  cause = if named is some(id) and @knows(sender, id) { named } else { none }
  chain = if cause is some(id) { @entry(id).chain } else { @message_count }
  path = @ancestors(cause)
  if cause is some(id) { @note_answer(id) }

  listening = @subscribed.keys().filter(link => {
    (link.filter == "#" or link.filter == room.name) and not @is_suspended(link)
  })

  (earlier_reports, earlier_entries) = (@reports.size, @log.size)
  for link in listening {
    if @inspect(chain, path, link) is some(report) { @reports.push(report) }
  }

  message = "{room.name} {payload}"
  for link in listening.filter(it => not @is_suspended(it)) {
    passes = @passes(path, link)
    asked = @subscribed[link]
    @log.push(Entry {
      link,
      asked,
      importance: @counts_as(link, asked),
      cause,
      chain,
      passes,
      message,
    })
  }

  note = if cause == named { "" } else { " untraced" }
  @write(sender, "OK {@log.size - earlier_entries}{note}\n")
  for id in earlier_entries + 1..=@log.size {
    link = @entry(id).link
    @write(link.client, "MSG {id} {link.filter} {message}\n")
  }

  written_to = Set.of([Text(sender)] + @log[earlier_entries..].map(it => it.link.client)).keys()
  for client in written_to.filter(it => @behind(it) > @max_unread) { @weigh(client) }

  for report in copy @reports[earlier_reports..] {
    if report.cut is some(link) { @tell(link.client, "SUSPENDED {link.filter}\n") }
    @tell("owner", @in_full(report))
  }
}

fn Model.manage(edit self, client: Str, verb: Verb, number: Int) {
  if client != "owner" { return @tell(client, "ERR owner_only\n") }

  uncut = @reports.filter(it => it.cut is none).map(it => it.number)
  open =
    (@cuts.filter_map((_, it) => it) + uncut.last_items(100)).sorted().map(it => @reports[it - 1])
  if verb is :list {
    return @tell(client, "OK {open.size}\n" + open.map(it => @headline(it)).join(""))
  }

  report =
    open.first_where(it => it.number == number) else return @tell(client, "ERR no_such_loop\n")
  if verb is :show {
    return @tell(client, "OK {report.ids.size + 1}\n{@in_full(report)}")
  }

  link = report.cut else return @tell(client, "ERR not_cut\n")
  @resume(client, link)
}

fn Model.suspend(edit self, sender: Str, link: Link) {
  if sender != "owner" { return @tell(sender, "ERR owner_only\n") }
  if not @subscribed.has(link) { return @tell(sender, "ERR no_such_subscription\n") }
  if @is_vital(link) { return @tell(sender, "ERR essential\n") }

  @write_exempt(sender, "OK\n")
  if not @is_suspended(link) {
    @cuts[link] = none
    @write_exempt(link.client, "SUSPENDED {link.filter}\n")
  }
}

fn Model.resume(edit self, sender: Str, link: Link) {
  if sender != "owner" { return @tell(sender, "ERR owner_only\n") }
  if not @cuts.has(link) { return @tell(sender, "ERR not_suspended\n") }

  @cuts.retain((other, _) => other != link)
  @tell(sender, "OK\n")
  @tell(link.client, "RESUMED {link.filter}\n")
}

// ## Running both

type Pair {
  real: Hub,
  model: Model,
  sessions: Map<Text, Session> = Map(),
  stalled: Set<Text> = Set(),
}

fn Pair.new(allowance: Allowance, max_unread: Size = 1 << 20, memory: Size = 10_000) -> Pair {
  clients = Client.all.map(it => Text(it.name))
  Pair {
    real: Hub(allowance, max_unread, memory, clients: clients),
    model: Model { allowance, max_unread, memory },
  }
}

fn Pair.sign_in(edit self, client: Str) {
  var tx = Tx.for_test()
  session = @real.join(edit tx, client)

  // Nothing that the old connection still does has any effect.
  if @sessions.get(client) is some(replaced) {
    @real.run(edit tx, replaced, :subscribe("#", :low))
    @real.reply(edit tx, replaced, "ERR topic\n")
    expect @real.has_output(replaced)
    expect @real.take_output(edit tx, replaced) == Output { ending: :replaced }
    @real.finish(edit tx, replaced, :malformed)
    @real.time_out(edit tx, replaced)
    @real.leave(replaced)
  }

  @sessions[client] = session
  @model.drop_subscriptions(client)
  @model.unread[client] = Output {}
  @model.exempt[client] = 0
  @model.tell(client, "OK {client}\n")
}

fn Pair.disconnect(edit self, client: Str) {
  @real.leave(@sessions.swap_remove(client) else return)
  @model.drop_subscriptions(client)
  @model.unread.swap_remove(client)
}

fn Pair.time_out(edit self, client: Str) {
  var tx = Tx.for_test()
  @real.time_out(edit tx, @sessions.get(client) else return)
  if @model.unread[client].ending != :slow { @model.overflow(client) }
  @disconnect(client)
}

fn Pair.garble(edit self, client: Str) {
  var tx = Tx.for_test()
  @real.finish(edit tx, @sessions.get(client) else return, :malformed)
  if @model.is_heeded(client) { @model.unread[client].ending = :malformed }
  @model.drop_subscriptions(client)
}

// Each client that isn't stalled reads its lines.
fn Pair.compare(edit self) {
  var tx = Tx.for_test()
  for client in @sessions.keys() {
    expect @real.has_output(@sessions[client]) == (@model.unread[client] != Output {})
    expect @real.is_heeded(@sessions[client]) == @model.is_heeded(client)
    expect @real.ending(@sessions[client]) == @model.unread[client].ending
    expect @real.has_room(@sessions[client]) == not @model.must_wait(client)
    if @stalled.has(client) { continue }

    output = @real.take_output(edit tx, @sessions[client])
    expect output == replace(edit @model.unread[client], Output {})
    @model.exempt[client] = 0
    if output.ending is not none { @disconnect(client) }
  }
}

// Gives a line to the hub, signing in if need be. Returns true if the model should act on it.
fn Pair.send(edit self, client: Str, line: Str) -> Bool {
  if not @sessions.has(client) { @sign_in(client) }

  var tx = Tx.for_test()
  session = @sessions[client]
  command = protocol.parse_command(line) else panic("it's a command")
  {
    if @real.run(edit tx, session, command) is some(order) { @real.carry_out(edit tx, order) }
  } catch refusal {
    @real.reply(edit tx, session, refusal.line())
  }

  @model.is_heeded(client)
}

fn Pair.publish(edit self, sender: Str, room: Room, cause: Int?) {
  verb = if cause is some(id) { "REACT {id}" } else { "PUB" }
  payload = "after {@model.message_count}"
  if @send(sender, "{verb} {room.name} {payload}") { @model.publish(sender, room, payload, cause) }
}

fn Pair.recent_id(self, age: Age) -> Int? {
  if @model.log.is_empty() { none } else { @model.log.size - age % @model.log.size }
}

fn Pair.react(edit self, age: Age, room: Room) {
  id = @recent_id(age) else return
  @publish(@model.entry(id).link.client, room, id)
}

fn Pair.manage(edit self, client: Str, verb: Verb, age: Age) {
  number = max(@model.reports.size - age, 0)
  line = match verb {
    :list => "LOOPS"
    :show => "SHOW {number}"
    :resume => "RESUME {number}"
  }

  if @send(client, line) { @model.manage(client, verb, number) }
}

fn Pair.suspend(edit self, sender: Str, link: Link) {
  if @send(sender, "SUSPEND {link.client} {link.filter}") { @model.suspend(sender, link) }
}

fn Pair.resume(edit self, sender: Str, link: Link) {
  if @send(sender, "RESUME {link.client} {link.filter}") { @model.resume(sender, link) }
}

fn Pair.decree(edit self, sender: Str, client: Client, scope: Scope, decree: Decree) {
  filter: Text = if scope is :exactly(target) { link_of(client, target).filter } else { "*" }
  line = match decree {
    :rank(importance) => "RANK {client.name} {filter} {importance.name}"
    :allow(repeats, spread) => "ALLOW {client.name} {filter} {repeats} {spread}"
    :clear => "CLEAR {client.name} {filter}"
  }

  if @send(sender, line) { @model.decree(sender, client.name, filter, decree) }
}

fn Pair.survey(edit self, client: Str) {
  if @send(client, "RULES") { @model.list(client, @model.rule_lines()) }
  if @send(client, "SUBS") { @model.list(client, @model.subscription_lines()) }
}

fn Pair.step(edit self, step: Step) {
  match step {
    :subscribe(client, target, importance) => {
      link = link_of(client, target)
      if @send(client.name, "SUB {link.filter} {importance.name}") {
        @model.subscribe(link, importance)
      }
    }
    :unsubscribe(client, target) => {
      link = link_of(client, target)
      if @send(client.name, "UNSUB {link.filter}") {
        @model.subscribed.retain((other, _) => other != link)
        @model.tell(client.name, "OK\n")
      }
    }
    :disconnect(client) => @disconnect(client.name)
    :time_out(client) => @time_out(client.name)
    :garble(client) => @garble(client.name)
    :sign_in_again(client) => @sign_in(client.name)
    :stall(client) => if not @stalled.add(client.name) { @stalled.swap_remove(client.name) }
    :manage(verb, age) => @manage("owner", verb, age)
    :pry(client, verb, age) => @manage(client.name, verb, age)
    :suspend(client, target) => @suspend("owner", link_of(client, target))
    :resume(client, target) => @resume("owner", link_of(client, target))
    :usurp(sender, client, target) => {
      @suspend(sender.name, link_of(client, target))
      @resume(sender.name, link_of(client, target))
    }
    :rule(client, scope, decree) => @decree("owner", client, scope, decree)
    :meddle(sender, client, scope, decree) => @decree(sender.name, client, scope, decree)
    :survey(client) => @survey(client.name)
    :publish(client, room) => @publish(client.name, room, none)
    :forge(client, age, room) => @publish(client.name, room, @recent_id(age))
    :react(age, room) => @react(age, room)
    :rally(age, room) => for _ in 0..6 { @react(age, room) }
  }

  @compare()
}

fn Pair.run(edit self, importances: [Importance; 3], steps: [Step]) {
  @sign_in("owner")
  @step(:subscribe(:ann, :room(:hall), importances[0]))
  @step(:subscribe(:bob, :room(:yard), importances[1]))
  @step(:subscribe(:cat, :everything, importances[2]))
  @step(:publish(:ann, :hall))
  for step in steps { @step(step) }

  @stalled.clear()
  @compare()
  @step(:manage(:list, 0))
  @step(:survey(:owner))
}

test "the hub agrees with the model" (
  repeats: Few,
  spread: Few,
  importances: [Importance; 3],
  steps: List<Step>,
) {
  var pair = Pair(Allowance { repeats, spread })
  pair.run(importances, steps.flat_map(step => [step, Step.manage(:list, 0)]))
}

test "they agree when outboxes are small enough to overflow" (
  repeats: Few,
  room: u8,
  importances: [Importance; 3],
  more: [(Client, Target, Importance); 4],
  stalled: List<Client>,
  steps: List<Step>,
) {
  var pair = Pair(Allowance { repeats, spread: 2 }, max_unread: 20 + Int(room))
  opening = more.map(it => Step.subscribe(it.0, it.1, it.2)) + stalled.map(it => Step.stall(it))
  pair.run(importances, [Step.subscribe(:cat, :room(:hall), :high)] + opening + steps)
}

test "they agree when memory is short enough to forget causes, counts and reports" (
  repeats: Few,
  spread: Few,
  memory: Few,
  importances: [Importance; 3],
  steps: List<Step>,
) {
  var pair = Pair(Allowance { repeats, spread }, memory: memory)

  // These reach nobody, and bring the chain that's remembered for longer close.
  for _ in 0..58 { pair.step(:publish(:ann, :hall)) }

  pair.run(importances, steps)
}

// A rally between changes makes cuts for the ranks to override, and fills the outboxes of those who
// have stalled.
test "they agree when the rules keep changing" (
  repeats: Few,
  room: u8?,
  importances: [Importance; 3],
  rounds: List<(Client, Scope, Decree, Age, Room, Step)>,
) {
  set_time_limit(120s)
  var pair =
    Pair(Allowance { repeats, spread: 2 }, max_unread: room.map(it => 200 + Int(it)) else (1 << 20))
  pair.run(
    importances,
    rounds.first_items(30).flat_map(((client, scope, decree, age, to, step)) => {
      [Step.rule(client, scope, decree), :rally(age, to), step]
    }),
  )
}

// Each round picks on one filter, so that a cut by hand often meets a loop's, a SUB or a rank.
test "they agree when the owner keeps suspending and resuming" (
  repeats: Few,
  room: u8?,
  importances: [Importance; 3],
  rounds: List<(Client, Target, [Importance; 2], Decree, Room, Step, Bool)>,
) {
  set_time_limit(120s)
  var pair =
    Pair(Allowance { repeats, spread: 2 }, max_unread: room.map(it => 200 + Int(it)) else (1 << 20))
  pair.run(
    importances,
    rounds.first_items(15).flat_map(((client, target, asked, decree, to, step, resumes)) => {
      [
        Step.subscribe(client, target, asked[0]),
        :rally(0, to),
        :suspend(client, target),
        step,
        :subscribe(client, target, asked[1]),
        :rule(client, :star, decree),
        :rally(1, to),
        if resumes { :resume(client, target) } else { :survey(:owner) },
      ]
    }),
  )
}

// With plenty of repeats and few subscriptions, it's the spread that decides.
test "they agree on which chains multiply" (
  spread: Few,
  memory: Few,
  importances: [Importance; 3],
  answers: List<(Age, Room)>,
) {
  set_time_limit(120s)
  var pair = Pair(Allowance { repeats: 1_000, spread }, memory: each(memory, 10_000))
  pair.run(importances, answers.first_items(60).map(it => Step.react(it.0, it.1)))
}

test "they agree on a chain that comes back after about 256 steps" {
  var pair = Pair(Allowance { repeats: 0, spread: 0 })
  pair.step(:subscribe(:ann, :room(:hall), :low))
  pair.step(:subscribe(:bob, :room(:yard), :essential))
  pair.step(:publish(:ann, :hall))
  steps = each(256, 257)
  for _ in 1..steps { pair.step(:react(0, :yard)) }

  pair.step(:react(0, :hall))
  expect pair.model.cuts.size == if steps == 256 { 1 } else { 0 }
}
