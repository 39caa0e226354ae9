// A broker with no hub around it, and scripts that answer whatever it delivers.
import ../broker { Broker, Outcome }
import ../chains { Delivery, Message }
import ../links { Importance, Link }
import ../loops { Allowance, Loop }
import ../topics { Filter, Topic }

pub data Bench { broker: Broker }

pub fn Bench.new(allowance: Allowance, memory: Size = broker.default_memory) -> Bench {
  Bench { broker: Broker(allowance, memory) }
}

pub fn allow(repeats: Size, spread: Size = 1_000) -> Allowance { Allowance { repeats, spread } }

pub fn Bench.subscribe(edit self, client: Str, filter: Filter, importance: Importance) {
  expect @broker.subscriptions.add(Link { client, filter }, importance)
}

pub fn Bench.send(edit self, sender: Str, topic: Topic, cause: Int? = none) -> Outcome {
  @broker.publish(Message { sender, topic, payload: "", cause })
}

// A script that answers each message on one topic with some messages on another.
pub data Script { client: Text, hears: Topic, says: Topic, importance: Importance, copies: Int = 1 }

pub fn script(client: Str, hears: Topic, says: Topic, importance: Importance) -> Script {
  Script { client, hears, says, importance }
}

pub fn Bench.install(edit self, scripts: [Script]) {
  for script in scripts {
    @subscribe(script.client, Filter(script.hears), script.importance)
  }
}

// Everything that happened in a run.
pub data Run { deliveries: List<Frozen<Delivery>> = [], loops: List<Frozen<Loop>> = [] }

fn Run.record(edit self, outcome: Outcome) {
  @deliveries.extend(outcome.deliveries)
  @loops.extend(outcome.loops)
}

pub fn Run.count_for(self, client: Str) -> Int { @deliveries.count(it => it.link.client == client) }

pub fn Run.cuts(self) -> List<Text> { @loops.map(it => it.cut?.client else "nobody") }

// Publishes to each topic in `starts`, and lets the scripts answer the first `answered` deliveries.
pub fn Bench.play(edit self, scripts: [Script], starts: [Topic], answered: Int = 5_000) -> Run {
  var run = Run {}
  for topic in starts { run.record(@send("sensor", topic)) }

  for at in 0..answered {
    delivery = run.deliveries.get(at) else break
    for script in scripts {
      if script.client != delivery.link.client or script.hears != delivery.link.filter { continue }
      for _ in 0..script.copies { run.record(@send(script.client, script.says, delivery.id)) }
    }
  }

  run
}

pub fn play(
  allowance: Allowance,
  scripts: [Script],
  starts: [Topic],
  answered: Int = 5_000,
) -> Run {
  var bench = Bench(allowance)
  bench.install(scripts)
  bench.play(scripts, starts, answered)
}

pub fn rally(first: Importance, second: Importance) -> List<Script> {
  [script("a", "ping", "pong", first), script("b", "pong", "ping", second)]
}
