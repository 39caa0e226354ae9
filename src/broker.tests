import ./subscriptions { Importance, Link }
import ./topics { Filter, Topic }

fn Broker.subscribe(edit self, client: Str, filter: Filter, importance: Importance) {
  expect @subscriptions.add(Link { client, filter }, importance)
}

fn Broker.send(edit self, sender: Str, topic: Topic, cause: Int? = none) -> Outcome {
  @publish(Message { sender, topic, payload: "", cause })
}

// ## Tracing

test "repeats are counted along a chain, and not across chains" {
  var broker = Broker(Limits {})
  broker.subscribe("a", "ping", :normal)
  broker.subscribe("b", "pong", :normal)
  outcomes = [
    broker.send("sensor", "ping"),
    broker.send("a", "pong", 1),
    broker.send("b", "ping", 2),
    broker.send("a", "pong", 3),
    broker.send("b", "ping", 4),
    broker.send("b", "ping"),
    broker.send("b", "ping", 2),
  ]
  expect outcomes.map(outcome => outcome.deliveries[0].repeats) == [0, 0, 1, 1, 2, 0, 1]
  expect outcomes.all(outcome => not outcome.is_untraced)
}

test "a cause has to be one of the sender's own recent messages" {
  var broker = Broker(Limits { remembered: 2 })
  broker.subscribe("a", "ping", :normal)
  broker.subscribe("b", "pong", :normal)
  _ = broker.send("sensor", "pong")
  for _ in 0..3 { _ = broker.send("sensor", "ping") }

  // The first is b's, the second has been forgotten, and the last hasn't happened.
  outcome = broker.send("a", "ping", each(1, 2, 99))
  expect outcome.is_untraced and outcome.deliveries.map(delivery => delivery.repeats) == [0]
  expect not broker.send("b", "ping", 1).is_untraced
}
