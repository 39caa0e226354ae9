import ./topics { Filter }

fn Hub.subscribe_low(edit self, session: Session, filter: Filter) {
  var tx = Tx.for_test()
  @run(edit tx, session, :subscribe(filter, :low))
}

// Returns the sender's output, which begins with its reply.
fn Hub.send(edit self, session: Session, payload: Str, topic: Topic = "camera") -> Text {
  var tx = Tx.for_test()
  _ = @take_output(session)
  @run(edit tx, session, :publish(topic, payload, none))
  @take_output(session).text
}

test "a client that has fallen too far behind can't subscribe again before it's disconnected" {
  var hub = Hub(Allowance { repeats: 8, spread: 200 }), tx = Tx.for_test()
  (logger, sensor) = (hub.join(edit tx, "logger"), hub.join(edit tx, "sensor"))
  hub.subscribe_low(logger, "#")
  expect hub.send(sensor, "x".repeat(4 << 20)) == "OK 1\n"

  // Its task may read a line that was already waiting, before it looks at the outbox again.
  hub.subscribe_low(logger, "#")
  expect hub.send(sensor, "") == "OK 0\n"
  expect hub.take_output(logger).ending == :slow
}

type Flooded = camera | any_level | everything
type Event = subscribe(Flooded) | frames(u8) | shutoff | read_all

test "no flood on a valve's other subscriptions costs it a shutoff" (events: List<Event>) {
  var hub = Hub(Allowance { repeats: 8, spread: 200 }, max_outbox_size: 2_000), tx = Tx.for_test()
  (valve, sensor) = (hub.join(edit tx, "valve"), hub.join(edit tx, "sensor"))
  hub.run(edit tx, valve, :subscribe("shutoff", :essential))

  // The valve may ignore any number of frames, but reads before 20 other events have piled up.
  var heard = ""
  for at, event in events {
    match event {
      :subscribe(:camera) => hub.subscribe_low(valve, "camera")
      :subscribe(:any_level) => hub.subscribe_low(valve, "+")
      :subscribe(:everything) => hub.subscribe_low(valve, "#")
      :frames(size) => for _ in 0..20 { _ = hub.send(sensor, "x".repeat(size)) }
      :shutoff => _ = hub.send(sensor, "", topic: "shutoff")
      :read_all => {}
    }

    if event is :read_all or at % 20 == 19 { heard.add(hub.take_output(valve).text) }
  }

  output = hub.take_output(valve)
  expect output.ending is none
  expect (heard + output.text).count(" shutoff shutoff\n") == events.count(it => it is :shutoff)
}

test "a suspension costs no other subscription a message, however close to its limit a client is" {
  var hub = Hub(Allowance { repeats: 8, spread: 200 }, max_outbox_size: 100), tx = Tx.for_test()
  sessions = [owner, "logger"].map(client => hub.join(edit tx, client))
  sensor = hub.join(edit tx, "sensor")
  for session in sessions {
    for filter in ["camera", "door"] { hub.subscribe_low(session, Filter(filter)) }
    _ = hub.take_output(session)
  }

  // The largest of these fills both outboxes to the last byte.
  expect hub.send(sensor, "x".repeat(each(60..=79))) == "OK 2\n"
  suspended = each(owner, "logger")
  hub.run(edit tx, sessions[0], :manage(:suspend(Link { client: suspended, filter: "door" })))
  expect hub.send(sensor, "") == "OK 2\n"
  expect hub.take_output(sessions[1]).text.ends_with("MSG 4 camera camera\n")
}

test "the owner is shown each of three essential loops that one chain goes round" {
  var hub = Hub(Allowance { repeats: 8, spread: 200 }), tx = Tx.for_test()
  sessions = Map.of([owner, "sensor", "a", "b", "c"], it => (Text(it), hub.join(edit tx, it)))
  for client in ["a", "b", "c"] {
    hub.run(edit tx, sessions[client], :subscribe(Filter("t/{client}"), :essential))
  }

  // Each message has a client and a payload, which names that client and the one to answer to.
  var messages: List<(Text, Text)> = [("a", "go"), ("b", "ab"), ("c", "ac"), ("b", "bc")]
  hub.run(edit tx, sessions["sensor"], :publish("t/a", "go", none))
  for (client, payload) in messages[1..] {
    hub.run(edit tx, sessions["a"], :publish(Topic("t/{client}"), payload, 1))
  }

  for id in 2..=2_000 {
    (client, payload) = messages[id - 1]
    other = payload.replace(client, "")
    hub.run(edit tx, sessions[client], :publish(Topic("t/{other}"), payload, id))
    messages.push((other, payload))
  }

  hub.run(edit tx, sessions[owner], :manage(:list_loops))
  expect hub.take_output(sessions[owner]).text.lines() == [
    "OK owner",
    "LOOP 1 repeating uncut",
    "STEP 1/2 a t/a essential 47 t/a ab",
    "STEP 2/2 b t/b essential 50 t/b ab",
    "LOOP 2 repeating uncut",
    "STEP 1/2 a t/a essential 48 t/a ac",
    "STEP 2/2 c t/c essential 51 t/c ac",
    "LOOP 3 repeating uncut",
    "STEP 1/2 b t/b essential 52 t/b bc",
    "STEP 2/2 c t/c essential 55 t/c bc",
    "OK 3",
    "LOOP 1 repeating uncut",
    "LOOP 2 repeating uncut",
    "LOOP 3 repeating uncut",
  ]
}
