import ./testing/house { House }
import ./topics { Filter }

// Returns the sender's output, which begins with its reply.
fn House.send(edit self, session: Session, payload: Str, topic: Topic = "camera") -> Text {
  _ = @read(session)
  @publish(session, topic, payload)
  @read(session)
}

test "a client that has fallen too far behind can't subscribe again before it's disconnected" {
  var house = House()
  (logger, sensor) = (house.join("logger"), house.join("sensor"))
  house.subscribe(logger, "#", :low)
  expect house.send(sensor, "x".repeat(4 << 20)) == "OK 1\n"

  // Its task may read a line that was already waiting, before it looks at the outbox again.
  house.subscribe(logger, "#", :low)
  expect house.send(sensor, "") == "OK 0\n"
  expect house.take_output(logger).ending == :slow
}

type Flooded = camera | any_level | everything
type Event = subscribe(Flooded) | frames(u8) | shutoff | read_all

test "no flood on a valve's other subscriptions costs it a shutoff" (events: List<Event>) {
  var house = House(max_outbox_size: 2_000)
  (valve, sensor) = (house.join("valve"), house.join("sensor"))
  house.subscribe(valve, "shutoff", :essential)

  // The valve may ignore any number of frames, but reads before 20 other events have piled up.
  var heard = ""
  for at, event in events {
    match event {
      :subscribe(:camera) => house.subscribe(valve, "camera", :low)
      :subscribe(:any_level) => house.subscribe(valve, "+", :low)
      :subscribe(:everything) => house.subscribe(valve, "#", :low)
      :frames(size) => for _ in 0..20 { _ = house.send(sensor, "x".repeat(size)) }
      :shutoff => _ = house.send(sensor, "", topic: "shutoff")
      :read_all => {}
    }

    if event is :read_all or at % 20 == 19 { heard.add(house.read(valve)) }
  }

  output = house.take_output(valve)
  expect output.ending is none
  expect (heard + output.text).count(" shutoff shutoff\n") == events.count(it => it is :shutoff)
}

test "a cut by hand costs no other subscription a message, however close to its limit a client is" {
  var house = House(max_outbox_size: 100)
  sessions = [owner, "logger"].map(client => house.join(client))
  sensor = house.join("sensor")
  for session in sessions {
    for filter in ["camera", "door"] { house.subscribe(session, Filter(filter), :low) }
    _ = house.read(session)
  }

  // The largest of these fills both outboxes to the last byte.
  expect house.send(sensor, "x".repeat(each(60..=79))) == "OK 2\n"
  suspended = each(owner, "logger")
  house.run(sessions[0], :manage(:suspend(Link { client: suspended, filter: "door" })))
  expect house.send(sensor, "") == "OK 2\n"
  expect house.read(sessions[1]).ends_with("MSG 4 camera camera\n")
}
