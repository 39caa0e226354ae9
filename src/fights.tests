// Draws fights that keep going the same way round, and checks what the owner is promised of them.
// What's expected comes from the route that was drawn, and not from looking back along a chain.
import ./broker { Broker }
import ./chains { Delivery, Message }
import ./links { Importance, Link }
import ./loops { Allowance, Loop }
import ./topics { Filter, Topic }

// With so few, a route often passes through one of them several times, as it would a valve.
type Actor = ann | bob | cat | dan
type Route = List<Actor> where 1 <= it.size <= 8

// One that overhears gets every message, and still only answers when it's its turn.
data Role { importance: Importance, overhears: Bool = false }

type Fight {
  broker: Broker,
  deliveries: List<Frozen<Delivery>> = [],
  loops: List<Frozen<Loop>> = [],
}

fn Fight.new(allowance: Allowance) -> Fight { Fight { broker: Broker(allowance) } }

fn Fight.join(edit self, client: Str, role: Role) {
  filter = Filter(if role.overhears { "#" } else { client })
  expect @broker.subscriptions.add(Link { client, filter }, role.importance)
}

// A message's topic is the client whose turn it is, and its payload is that turn's number.
fn Fight.send(edit self, sender: Str, cause: Int?, turn: Int, client: Str) {
  outcome = @broker.publish(Message { sender, topic: Topic(client), payload: "{turn}", cause })
  @deliveries.extend(outcome.deliveries.filter(it => it.link.client == client))
  @loops.extend(outcome.loops)
}

// Returns true if the fight ended by itself, and false if it was still going after `max_answers`.
fn Fight.run(
  edit self,
  max_answers: Int,
  client_at: fn(Int) -> Text,
  copies_at: fn(Int) -> Int,
) -> Bool {
  @send("sensor", none, 0, client_at(0))
  for at in 0..max_answers {
    delivery = @deliveries.get(at) else return true
    turn = delivery.message.payload.to_int() else panic("a payload is a number")
    for _ in 0..copies_at(turn) {
      @send(delivery.link.client, delivery.id, turn + 1, client_at(turn + 1))
    }
  }

  false
}

fn rotated(route: [Text], start: Int) -> List<Text> { route[start..] + route[..start] }

// A route such as ann, bob, ann, bob is two rounds.
fn one_round(route: [Text]) -> List<Text> {
  for size in 1..route.size {
    if rotated(route, size) == route { return route[..size] }
  }

  route
}

type Few = Int where 0 <= it <= 3

// The allowance has to let the fight go round twice. An early script answers once, before the
// first round.
fn check_fight(
  route: Route,
  roles: [Role; 4],
  has_early_script: Bool,
  allowance: Allowance,
  copies: Int,
) {
  var fight = Fight(allowance)
  for actor in Actor.all { fight.join(actor.name, roles[Int(actor)]) }

  fight.join("early", Role { importance: :low, overhears: true })
  round = one_round(route.map(actor => Text(actor.name)))
  opening: List<Text> = if has_early_script { [round[0], "early"] } else { [] }
  has_ended = fight.run(
    2_000,
    turn => opening.get(turn) else round[(turn - opening.size) % round.size],
    turn => if turn >= opening.size and (turn - opening.size) % round.size == 0 {
      copies
    } else {
      1
    },
  )

  // There's one loop, which shows the whole round once.
  expect fight.loops.size == 1
  runaway = fight.loops[0]
  shown = runaway.cycle.map(step => step.link.client)
  expect any start in 0..round.size { shown == rotated(round, start) }

  // It's cut at the least important of all who fought, and that ends it.
  least = route.map(actor => roles[Int(actor)].importance).min_by(importance => Int(importance))
  if least == :essential {
    expect runaway.cut is none and not has_ended
  } else {
    expect runaway.cut == runaway.cycle.first_where(step => step.importance == least)?.link
    expect has_ended
  }
}

test "a fight that repeats is cut once, at the least important link of its whole round" (
  route: Route,
  roles: [Role; 4],
  has_early_script: Bool,
  spare_repeats: Few,
) {
  most_passes = route.map(actor => route.count(other => other == actor)).max() else 0
  repeats = 2 * most_passes + spare_repeats + (if has_early_script { 1 } else { 0 })
  check_fight(route, roles, has_early_script, Allowance { repeats, spread: 10_000 }, copies: 1)
}

test "a fight that multiplies is cut once, at the least important link of its whole round" (
  route: Route,
  roles: [Role; 4],
  has_early_script: Bool,
) {
  check_fight(route, roles, has_early_script, Allowance { repeats: 100, spread: 60 }, copies: 2)
}

test "a script that overhears its own messages isn't taken for a loop by itself" {
  low = Role { importance: :low }
  roles = [Role { importance: each(:normal, :essential), overhears: true }, low, low, low]
  check_fight([:ann, :bob], roles, false, Allowance { repeats: 2, spread: 10_000 }, copies: 1)
  check_fight([:bob, :ann], roles, false, Allowance { repeats: 100, spread: 60 }, copies: 2)
}

test "a script that answers several times in each round isn't taken for a loop by itself" {
  roles = [
    Role { importance: :essential },
    Role { importance: :high, overhears: each(false, true) },
    Role { importance: :normal },
    Role { importance: :low },
  ]
  route = [Actor.ann, :bob, :ann, :bob, :ann, :bob, :ann, :cat]
  start = each(0..route.size)
  allowance = Allowance { repeats: 8, spread: 200 }
  check_fight(route[start..] + route[..start], roles, false, allowance, copies: 1)
}
