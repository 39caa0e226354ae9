import ./topics { Filter }

fn Hub.subscribe(edit self, session: Session, filter: Filter) {
  var tx = Tx.for_test()
  @run(edit tx, session, :subscribe(filter, :low))
}

// Returns the sender's output, which begins with its reply.
fn Hub.send(edit self, session: Session, payload: Str) -> Text {
  var tx = Tx.for_test()
  _ = @take_output(session)
  @run(edit tx, session, :publish("camera", payload, none))
  @take_output(session).text
}

test "a client that has fallen too far behind can't subscribe again before it's disconnected" {
  var hub = Hub(Allowance { repeats: 8, spread: 200 }), tx = Tx.for_test()
  (logger, sensor) = (hub.join(edit tx, "logger"), hub.join(edit tx, "sensor"))
  hub.subscribe(logger, "#")
  expect hub.send(sensor, "x".repeat(4 << 20)) == "OK 1\n"

  // Its task may read a line that was already waiting, before it looks at the outbox again.
  hub.subscribe(logger, "#")
  expect hub.send(sensor, "") == "OK 0\n"
  expect hub.take_output(logger).farewell == :slow
}
