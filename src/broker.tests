import ./testing/bench { Bench, Script, allow, play, rally, script }
import ./topics { Filter, Topic }

// ## Tracing

test "repeats are counted along a chain, and not across chains" {
  var bench = Bench(allow(8))
  bench.subscribe("a", "ping", :normal)
  bench.subscribe("b", "pong", :normal)
  outcomes = [
    bench.send("sensor", "ping"),
    bench.send("a", "pong", 1),
    bench.send("b", "ping", 2),
    bench.send("a", "pong", 3),
    bench.send("b", "ping", 4),
    bench.send("b", "ping"),
    bench.send("b", "ping", 2),
  ]
  expect outcomes.map(outcome => outcome.deliveries[0].repeats) == [0, 0, 1, 1, 2, 0, 1]
  expect outcomes.all(outcome => not outcome.is_untraced)
}

test "a cause has to be one of the sender's own recent messages" {
  var bench = Bench(allow(8), memory: 2)
  bench.subscribe("a", "ping", :normal)
  bench.subscribe("b", "pong", :normal)
  _ = bench.send("sensor", "pong")
  for _ in 0..3 { _ = bench.send("sensor", "ping") }

  // The first is b's, the second has been forgotten, and the last hasn't happened.
  outcome = bench.send("a", "ping", each(1, 2, 99))
  expect outcome.is_untraced and outcome.deliveries.map(delivery => delivery.repeats) == [0]
  expect not bench.send("b", "ping", 1).is_untraced
}

test "a client can name any of its last 10,000 messages, however many others get" {
  var bench = Bench(allow(8))
  bench.subscribe("a", "ping", :normal)
  bench.subscribe("b", "#", :normal)
  for _ in 0..10_000 { _ = bench.send("sensor", "ping") }

  expect not bench.send("a", "log", 1).is_untraced
  _ = bench.send("sensor", "ping")
  expect bench.send("a", "log", 1).is_untraced
}

// ## Repeating

test "a chain may use all of its repeats, and is cut at the next" {
  repeats = each(0, 1, 8, 300)
  allowed = 2 * (repeats + 1)
  settled = play(allow(repeats), rally(:low, :low), ["ping"], answered: allowed - 1)
  expect settled.deliveries.size == allowed and settled.loops.is_empty()

  runaway = play(allow(repeats), rally(:low, :low), ["ping"])
  expect runaway.deliveries.size == allowed and runaway.cuts() == ["a"]
  expect runaway.loops[0].cycle.map(delivery => delivery.id) == [allowed - 1, allowed]
}

test "only the loop's least important link is cut, however many messages are going round" {
  scripts = [
    script("leads-in", "start", "one", :low),
    script("a", "one", "two", :essential),
    script("b", "two", "three", :high),
    script("c", "three", "four", :normal),
    script("d", "four", "one", :high),
    script("watches", "two", "log", :low),
  ]
  run = play(allow(2), scripts, ["start", each("start", "two", "three", "four")])
  expect run.cuts() == ["c"] and run.deliveries.size < 50
  expect run.count_for("watches") == run.count_for("b")
}

test "two loops through an essential link get a cut each" {
  scripts = rally(:essential, :low) + [script("c", "pong", "ping", :high)]
  expect play(allow(2), scripts, ["ping"]).cuts() == ["b", "c"]
}

test "a ring of 256 subscriptions is cut" {
  ring = List.filled_by(256, i => script("s{i}", Topic("t{i}"), Topic("t{(i + 1) % 256}"), :normal))
  expect play(allow(1), ring, ["t0"]).loops.map(it => it.cycle.size) == [256]
}

test "scripts that unsubscribe while they react are cut too" {
  var bench = Bench(allow(0))
  bench.install(rally(:high, :low))
  _ = bench.send("sensor", "ping")
  _ = bench.send("a", "pong", 1)
  bench.broker.subscriptions.remove_client("b")
  expect bench.send("b", "ping", 2).loops.map(it => it.cut?.client else "") == ["b"]
}

test "a link that has become essential since the lap began isn't cut" {
  var bench = Bench(allow(0))
  bench.install(rally(:low, :high))
  _ = bench.send("sensor", "ping")
  _ = bench.send("a", "pong", 1)
  bench.subscribe("a", "ping", :essential)
  outcome = bench.send("b", "ping", 2)
  expect outcome.deliveries.size == 1 and outcome.loops.map(it => it.cut?.client else "") == ["b"]
}

// ## Multiplying

test "a loop that multiplies is cut once, long before it has used its repeats" {
  scripts = [
    Script { ..script("a", "ping", "pong", :high), copies: each(2, 3, 10) },
    script("b", "pong", "ping", :low),
  ]
  run = play(allow(50, spread: 200), scripts, ["ping"])
  expect run.cuts() == ["b"] and run.loops[0].kind == :multiplying
  expect run.deliveries.size < 5_000 and run.deliveries.all(delivery => delivery.repeats < 10)
}

test "twenty scripts that all echo one topic are stopped within a few laps" {
  scripts = List.filled_by(20, i => script("s{i}", "ping", "ping", :normal))
  run = play(allow(8, spread: 500), scripts, ["ping"], answered: 10_000)

  // Each one is a loop by itself.
  expect run.cuts().sorted() == scripts.map(it => it.client).sorted()
}

test "a chain may use all of its spread, and is cut at the next repeat" {
  var bench = Bench(allow(8, spread: 3))
  bench.subscribe("a", "ping", :normal)
  _ = bench.send("sensor", "ping")
  for cause in [1, 2, 3] { expect bench.send("a", "ping", cause).deliveries.size == 1 }

  // A branch's first repeat is let through even so.
  if each(false, true) { expect bench.send("a", "ping", 1).deliveries.size == 1 }

  outcome = bench.send("a", "ping", 2)
  expect outcome.deliveries.is_empty() and outcome.loops.map(it => it.kind) == [:multiplying]
}

test "a scene that gets an answer from each of a thousand lamps settles untouched" {
  scripts = [
    Script { ..script("scene", "home", "lamps", :low), copies: 1_000 },
    script("lamps", "lamps", "home", :low),
  ]
  run = play(allow(8, spread: 0), scripts, ["home"], answered: 1_001)
  expect run.loops.is_empty() and run.count_for("scene") == 1_001
}

// Has a client answer a delivery, and returns the id of the one copy, which no loop has stopped.
fn Bench.pass_on(edit self, sender: Str, topic: Topic, cause: Int?) -> Int {
  outcome = @send(sender, topic, cause)
  expect outcome.loops.is_empty() and outcome.deliveries.size == 1 and not outcome.is_untraced
  outcome.deliveries[0].id
}

// A scene turns the power on through a bridge. Returns the id of the scene's second message.
fn Bench.start_scene(edit self) -> Int {
  @subscribe("scene", "home/#", :normal)
  @subscribe("bridge", "set/+", :high)
  go = @pass_on("sensor", "home/go", none)
  @pass_on("bridge", "home/power", @pass_on("scene", "set/power", go))
}

test "a scene that answers twice and then only overhears 250 lamps is delivered untouched" {
  var bench = Bench(allow(8, spread: 200))
  power = bench.start_scene()
  commands = if each(true, false) {
    List.filled(250, bench.pass_on("scene", "set/all", power))
  } else {
    List.filled_by(250, lamp => bench.pass_on("scene", Topic("set/lamp{lamp}"), power))
  }

  for lamp, command in commands {
    _ = bench.pass_on("bridge", Topic("home/lamp{lamp}"), command)
  }
}

test "a fade of 255 steps is delivered untouched if it has the repeats" {
  scripts = [
    script("fade", "lamp/state", "lamp/set", :normal),
    script("lamp", "lamp/set", "lamp/state", :high),
  ]
  run = play(allow(300, spread: 200), scripts, ["lamp/set"], answered: 511)
  expect run.loops.is_empty() and run.count_for("lamp") == 256 and run.count_for("fade") == 256
}

test "a script that answers each of its own messages three times gets 201 of them" {
  run = play(allow(8, spread: 200), [Script { ..script("a", "x", "x", :normal), copies: 3 }], ["x"])
  expect run.count_for("a") == 201 and run.cuts() == ["a"] and run.loops[0].kind == :multiplying
}

// The chain goes to one of three scripts, `steps` times over. Each time, the last script's answer
// also reaches all three on `asides` other branches, which nobody answers.
type Leg { script: Int where 0 <= it <= 2, steps: u8, asides: Int where 0 <= it <= 2 }

test "a chain that nobody answers on two branches is never cut, however long or wide" (
  legs: [Leg; 6],
) {
  var bench = Bench(allow(10_000, spread: 0)), sender = "sensor", cause: Int? = none
  for script in 0..3 { bench.subscribe("s{script}", Filter("s{script}/#"), :low) }

  for leg in legs {
    for _ in 0..leg.steps {
      for aside in 0..3 * leg.asides {
        _ = bench.pass_on(sender, Topic("s{aside % 3}/aside"), cause)
      }

      cause = bench.pass_on(sender, Topic("s{leg.script}"), cause)
      sender = "s{leg.script}"
    }
  }
}

test "one answer on another branch makes a long chain multiply, however early it was" {
  var bench = Bench(allow(1_000, spread: 600))
  bench.subscribe("a", "x", :normal)
  var cause = bench.pass_on("sensor", "x", none)
  early = each(0, 1, 300, 597)
  for step in 0..599 {
    aside = if step == early { some(bench.pass_on("a", "x", cause)) } else { none }
    cause = bench.pass_on("a", "x", cause)
    if aside is some(id) { _ = bench.send("a", "log", id) }
  }

  expect bench.send("a", "x", cause).loops.map(it => it.kind) == [:multiplying]
}

test "chains that each stay within the spread don't add up" {
  var bench = Bench(allow(8, spread: 2))
  bench.install(rally(:low, :low))
  for _ in 0..10 {
    run = bench.play(rally(:low, :low), ["ping"], answered: 5)
    expect run.deliveries.size == 6 and run.loops.is_empty()
  }
}

// ## Floods

test "a loop is cut even if its scripts are further behind than the broker remembers" {
  var bench = Bench(allow(2), memory: 10)
  bench.install(rally(:high, :low))

  // Starting at both ends keeps each script 150 messages behind at all times.
  starts = List.filled_by(300, i => Topic(if i % 2 == 0 { "ping" } else { "pong" }))
  expect bench.play(rally(:high, :low), starts).cuts() == ["b"]
}

test "a repeat is remembered for longer than other messages" {
  var bench = Bench(allow(1), memory: 2)
  bench.subscribe("a", "ping", :normal)
  _ = bench.send("sensor", "ping")
  _ = bench.send("a", "ping", 1)
  for _ in 0..10 { _ = bench.send("sensor", "ping") }

  expect bench.send("a", "ping", 2).loops.size == 1
}
