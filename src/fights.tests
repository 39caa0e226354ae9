// Draws fights that keep going the same way round, and checks what the owner is promised of them.
// What's expected comes from the route that was drawn, and not from looking back along a chain.
import random
import ./broker { Broker }
import ./chains { Delivery, Message }
import ./links { Importance, Link }
import ./loops { Allowance, Loop }
import ./topics { Filter, Topic }

// With so few, a route often passes through one of them several times, as it would a valve.
type Actor = ann | bob | cat | dan
type Route = List<Actor> where 1 <= it.size <= 8

// One that overhears gets every message, and still only answers when it's its turn.
data Role { importance: Importance, overhears: Bool = false }

type Fight {
  broker: Broker,
  deliveries: List<Frozen<Delivery>> = [],
  loops: List<Frozen<Loop>> = [],
}

fn Fight.new(allowance: Allowance) -> Fight { Fight { broker: Broker(allowance) } }

fn Fight.join(edit self, client: Str, role: Role) {
  filter = Filter(if role.overhears { "#" } else { client })
  expect @broker.subscriptions.add(Link { client, filter }, role.importance)
}

// A message's topic is the client whose turn it is, and its payload is that turn's number.
fn Fight.send(edit self, sender: Str, cause: Int?, turn: Int, client: Str) {
  outcome = @broker.publish(Message { sender, topic: Topic(client), payload: "{turn}", cause })
  @deliveries.extend(outcome.deliveries.filter(it => it.link.client == client))
  @loops.extend(outcome.loops)
}

// Returns true if the fight ended by itself, and false if it was still going after `max_answers`.
fn Fight.run(
  edit self,
  max_answers: Int,
  client_at: fn(Int) -> Text,
  copies_at: fn(Int) -> Int,
) -> Bool {
  @send("sensor", none, 0, client_at(0))
  for at in 0..max_answers {
    delivery = @deliveries.get(at) else return true
    turn = delivery.message.payload.to_int() else panic("a payload is a number")
    for _ in 0..copies_at(turn) {
      @send(delivery.link.client, delivery.id, turn + 1, client_at(turn + 1))
    }
  }

  false
}

fn rotated(route: [Text], start: Int) -> List<Text> { route[start..] + route[..start] }

// A route such as ann, bob, ann, bob is two rounds.
fn one_round(route: [Text]) -> List<Text> {
  for size in 1..route.size {
    if rotated(route, size) == route { return route[..size] }
  }

  route
}

type Few = Int where 0 <= it <= 3

// The allowance has to let the fight go round twice. An early script answers once, before the
// first round.
fn check_fight(
  route: Route,
  roles: [Role; 4],
  has_early_script: Bool,
  allowance: Allowance,
  copies: Int,
) {
  var fight = Fight(allowance)
  for actor in Actor.all { fight.join(actor.name, roles[Int(actor)]) }

  fight.join("early", Role { importance: :low, overhears: true })
  round = one_round(route.map(actor => Text(actor.name)))
  opening: List<Text> = if has_early_script { [round[0], "early"] } else { [] }
  has_ended = fight.run(
    2_000,
    turn => opening.get(turn) else round[(turn - opening.size) % round.size],
    turn => if turn >= opening.size and (turn - opening.size) % round.size == 0 {
      copies
    } else {
      1
    },
  )

  // There's one loop, which shows the whole round once.
  expect fight.loops.size == 1
  runaway = fight.loops[0]
  shown = runaway.cycle.map(step => step.link.client)
  expect any start in 0..round.size { shown == rotated(round, start) }

  // It's cut at the least important of all who fought, and that ends it.
  least = route.map(actor => roles[Int(actor)].importance).min_by(importance => Int(importance))
  if least == :essential {
    expect runaway.cut is none and not has_ended
  } else {
    expect runaway.cut == runaway.cycle.first_where(step => step.importance == least)?.link
    expect has_ended
  }
}

test "a fight that repeats is cut once, at the least important link of its whole round" (
  route: Route,
  roles: [Role; 4],
  has_early_script: Bool,
  spare_repeats: Few,
) {
  most_passes = route.map(actor => route.count(other => other == actor)).max() else 0
  repeats = 2 * most_passes + spare_repeats + (if has_early_script { 1 } else { 0 })
  check_fight(route, roles, has_early_script, Allowance { repeats, spread: 10_000 }, copies: 1)
}

test "a fight that multiplies is cut once, at the least important link of its whole round" (
  route: Route,
  roles: [Role; 4],
  has_early_script: Bool,
) {
  check_fight(route, roles, has_early_script, Allowance { repeats: 100, spread: 60 }, copies: 2)
}

test "a script that overhears its own messages isn't taken for a loop by itself" {
  low = Role { importance: :low }
  roles = [Role { importance: each(:normal, :essential), overhears: true }, low, low, low]
  check_fight([:ann, :bob], roles, false, Allowance { repeats: 2, spread: 10_000 }, copies: 1)
  check_fight([:bob, :ann], roles, false, Allowance { repeats: 100, spread: 60 }, copies: 2)
}

test "a script that answers several times in each round isn't taken for a loop by itself" {
  roles = [
    Role { importance: :essential },
    Role { importance: :high, overhears: each(false, true) },
    Role { importance: :normal },
    Role { importance: :low },
  ]
  route = [Actor.ann, :bob, :ann, :bob, :ann, :bob, :ann, :cat]
  start = each(0..route.size)
  allowance = Allowance { repeats: 8, spread: 200 }
  check_fight(route[start..] + route[..start], roles, false, allowance, copies: 1)
}

// ## Chains that haven't gone the same way round twice

// An essential valve, and scripts that are named for their positions in `importances`.
fn valve_and_scripts(importances: [Importance], repeats: Size) -> Fight {
  var fight = Fight(Allowance { repeats, spread: 10_000 })
  fight.join("valve", Role { importance: :essential })
  for at, importance in importances { fight.join("s{at}", Role { importance }) }

  fight
}

// The valve has every other turn, and `script_at` chooses the script for each lap.
fn Fight.run_laps(edit self, max_laps: Int, script_at: fn(Int) -> Int) -> Bool {
  @run(2 * max_laps, turn => if turn % 2 == 0 { "valve" } else { "s{script_at(turn / 2)}" }, _ => 1)
}

fn Fight.cuts(self) -> List<Text> { @loops.filter_map(it => it.cut?.client) }

test "up to nine scripts that take turns at a valve are cut at the least important" {
  count = each(5..=9)
  least = each(0..count)
  importances = List.filled_by(count, at => if at == least { Importance.low } else { :high })
  var fight = valve_and_scripts(importances, repeats: 8)
  expect fight.run_laps(100, lap => lap % count)

  // The cycle is a guess: all nine laps since the valve's first message.
  expect fight.loops.size == 1 and fight.cuts() == ["s{least}"]
  expect fight.loops[0].cycle.map(step => step.id) == List.filled_by(18, at => at + 1)
}

test "a round of 128 steps is found, and a longer one is guessed from the last 256" {
  (count, shown) = each((64, 128), (65, 256))
  importances = List.filled_by(count, at => if at == 7 { Importance.low } else { :high })
  var fight = valve_and_scripts(importances, repeats: 300)
  expect fight.run_laps(400, lap => lap % count)
  expect fight.cuts() == ["s7"] and fight.loops.map(it => it.cycle.size) == [shown]
}

// Thue's sequence of 0, 1 and 2, in which no stretch ever comes twice in a row.
fn never_twice(at: Int) -> Int { parity(at + 1) - parity(at) + 1 }
fn parity(number: Int) -> Int { number.to_radix(2, 1).count("1") % 2 }

test "a loop that never goes the same way twice is cut, even after an earlier cut" {
  var fight = valve_and_scripts([:essential, :essential, :high, :low], repeats: 8)
  expect fight.run_laps(200, lap => if lap == 8 { 3 } else { never_twice(lap) })
  expect fight.cuts() == ["s3", "s2"]
}

test "in whatever order scripts take their turns, each one that keeps looping is cut" (
  importances: [Importance; 4],
  repeats: Few,
  seed: u64,
) {
  var fight = valve_and_scripts(importances, repeats), rng = random.new(seed)
  fight.send("sensor", none, 0, "valve")

  // They're as stubborn as can be: the chain goes on for as long as any of them is listening.
  for _ in 0..300 {
    listening = ["s0", "s1", "s2", "s3"].filter(it => not fight.cuts().has(it))
    script = rng.choice(listening) else break
    to_valve = fight.deliveries.last_where(it => it.link.client == "valve") else panic("it began")
    fight.send("valve", to_valve.id, 0, script)
    if fight.deliveries.last() is some(last) and last.link.client == script {
      fight.send(script, last.id, 0, "valve")
    }
  }

  expect every at, importance in importances {
    fight.cuts().has("s{at}") == (importance is not :essential)
  }
}

// ## Scripts that keep changing their subscriptions

type Habit =
  | keeps   // It has one subscription.
  | renews  // It makes a new one for each turn.
  | asks    // It has one, and after each turn takes another on one that's made for a reply.

data Manner { habit: Habit, importance: Importance, reply_importance: Importance }

// A subscription that isn't lasting is only there for this turn.
data Turn { link: Link, importance: Importance, is_lasting: Bool }

fn Manner.turns(self, client: Str, number: Int) -> List<Turn> {
  (own, new) =
    (Link { client, filter: Filter(client) }, Link { client, filter: Filter("t{number}") })
  lasting = Turn { link: own, importance: @importance, is_lasting: true }
  passing = Turn { link: new, importance: @reply_importance, is_lasting: false }
  match @habit {
    :keeps => [lasting]
    :renews => [passing]
    :asks => [lasting, passing]
  }
}

// Returns true if the fight ended before its turns ran out.
fn Fight.take_turns(edit self, turns: [Turn], unsubscribes_first: Bool) -> Bool {
  for at, turn in turns {
    expect @broker.subscriptions.add(turn.link, turn.importance)
    cause = @deliveries.last()
    (sender, id) = (cause?.link.client else "sensor", cause?.id)
    is_used_up = at > 0 and not turns[at - 1].is_lasting
    if is_used_up and unsubscribes_first { @broker.subscriptions.remove(turns[at - 1].link) }

    outcome =
      @broker.publish(Message { sender, topic: Topic(turn.link.filter), payload: "", cause: id })
    if is_used_up { @broker.subscriptions.remove(turns[at - 1].link) }

    @loops.extend(outcome.loops)
    @deliveries.push(outcome.deliveries.first() else return true)
  }

  false
}

test "if a fight needs a subscription that may be cut, it ends, and no cut is wasted" (
  route: Route,
  manners: [Manner; 4],
  unsubscribes_first: Bool,
  spare_repeats: Few,
) {
  // There's room for three rounds, so that a subscription can be seen not to last.
  most_passes = route.map(actor => route.count(other => other == actor)).max() else 0
  repeats = 3 * most_passes + spare_repeats
  var turns = List<Turn>()
  for number in 0..(repeats + 3) * route.size {
    actor = route[number % route.size]
    turns.extend(manners[Int(actor)].turns(actor.name, number))
  }

  needed = turns.filter(it => it.is_lasting and it.importance is not :essential).map(it => it.link)
  if needed.is_empty() { return }

  var fight = Fight(Allowance { repeats, spread: 10_000 })
  expect fight.take_turns(turns, unsubscribes_first)
  expect fight.loops.filter_map(it => it.cut).all(link => needed.has(link))
}

// Returns the filters that are cut when the valve and a script take turns.
fn cuts_at_valve(valve: Importance, script: Manner) -> List<Text> {
  keeper = Manner { habit: :keeps, importance: valve, reply_importance: valve }
  var turns = List<Turn>(), fight = Fight(Allowance { repeats: 8, spread: 10_000 })
  for number in 0..12 {
    turns += keeper.turns("valve", number) + script.turns("soil", number)
  }

  _ = fight.take_turns(turns, unsubscribes_first: each(false, true))
  fight.loops.map(it => Text(it.cut?.filter else "uncut"))
}

test "a temporary subscription is only cut if nothing else in the cycle may be" {
  asker = Manner { habit: :asks, importance: :normal, reply_importance: :low }
  expect cuts_at_valve(:high, asker) == ["soil"]
  expect cuts_at_valve(:high, Manner { ..asker, habit: :renews }) == ["valve"]
  expect cuts_at_valve(:essential, Manner { ..asker, habit: :renews }) == ["t0"]
}

test "a guess passes over none of a script's subscriptions while it keeps them all" {
  stops: List<(Text, Filter, Importance)> = [
    ("valve", "set", :high),
    ("soil", "a", :normal),
    ("soil", "b", :low),
    ("soil", "c", :normal),
  ]
  turns = stops.map(((client, filter, importance)) => {
    Turn { link: Link { client, filter }, importance, is_lasting: true }
  })

  var fight = Fight(Allowance { repeats: 0, spread: 10_000 })
  expect fight.take_turns(turns + turns, unsubscribes_first: false)
  expect fight.loops.map(it => it.cut) == [turns[2].link]
}
