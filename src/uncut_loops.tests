// Loops whose links are all essential: in the broker, in the hub, and then in the whole program.
import server/scenarios
import ./hub { owner }
import ./main { with_repeats }
import ./testing/bench { Bench, allow, play, rally, script }
import ./testing/clients { receive, send, sign_in, subscribe }
import ./testing/house { House }
import ./topics { Filter, Topic }

test "a loop of essential links keeps going, and is reported once" {
  scripts = rally(:essential, :essential) + [script("logger", "pong", "log", :low)]
  run = play(allow(2), scripts, ["ping"], answered: 1_500)
  expect run.cuts() == ["nobody"] and run.count_for("a") == 501 and run.count_for("logger") == 500
}

test "a tangle of essential scripts is only reported while it has a hop that's new" {
  scripts = ["a", "b", "c"].map(client => script(client, "news", "news", :essential))
  run = play(allow(8, spread: 200), scripts, ["news"], answered: 20_000)
  expect 1 <= run.loops.size <= 9 and run.cuts().all(it => it == "nobody")

  var hops = Set<(Text, Text)>()
  for runaway in run.loops {
    (way, before) = (runaway.cycle.map(it => it.link.client), hops.size)
    for at, client in way { hops.add((client, way[(at + 1) % way.size])) }

    expect hops.size > before
  }
}

test "a script that hears its own echo of an essential loop isn't blamed for that loop" {
  var bench = Bench(allow(2, spread: 5))
  bench.subscribe("a", "ping", :essential)
  bench.subscribe("logger", "#", :low)
  var deliveries = bench.send("sensor", "ping").deliveries
  for _ in 0..50 {
    expect bench.send("logger", "log", deliveries[1].id).deliveries.size == 1
    deliveries = bench.send("a", "ping", deliveries[0].id).deliveries
  }
}

test "uncut loops don't push a cut one off the owner's list" {
  scripts = rally(:low, :low) + [script("c", "echo", "echo", :essential)]
  var bench = Bench(allow(0))
  bench.install(scripts)
  _ = bench.play(scripts, ["ping"])
  for _ in 0..150 { _ = bench.play(scripts, ["echo"], answered: 3) }

  expect bench.broker.open_loops().map(it => it.number) == [1] + List.filled_by(100, i => 52 + i)
}

test "the owner is shown each of three essential loops that one chain goes round" {
  var house = House()
  sessions = Map.of([owner, "sensor", "a", "b", "c"], it => (Text(it), house.join(it)))
  for client in ["a", "b", "c"] {
    house.subscribe(sessions[client], Filter("t/{client}"), :essential)
  }

  // Each message has a client and a payload, which names that client and the one to answer to.
  var messages: List<(Text, Text)> = [("a", "go"), ("b", "ab"), ("c", "ac"), ("b", "bc")]
  house.publish(sessions["sensor"], "t/a", "go")
  for (client, payload) in messages[1..] {
    house.publish(sessions["a"], Topic("t/{client}"), payload, 1)
  }

  for id in 2..=2_000 {
    (client, payload) = messages[id - 1]
    other = payload.replace(client, "")
    house.publish(sessions[client], Topic("t/{other}"), payload, id)
    messages.push((other, payload))
  }

  house.run(sessions[owner], :manage(:list_loops))
  expect house.read(sessions[owner]).lines() == [
    "OK owner",
    "LOOP 1 repeating uncut",
    "STEP 1/2 a t/a essential 47 t/a ab",
    "STEP 2/2 b t/b essential 50 t/b ab",
    "LOOP 2 repeating uncut",
    "STEP 1/2 a t/a essential 48 t/a ac",
    "STEP 2/2 c t/c essential 51 t/c ac",
    "LOOP 3 repeating uncut",
    "STEP 1/2 b t/b essential 52 t/b bc",
    "STEP 2/2 c t/c essential 55 t/c bc",
    "OK 3",
    "LOOP 1 repeating uncut",
    "LOOP 2 repeating uncut",
    "LOOP 3 repeating uncut",
  ]
}

test "the owner is told of a loop that's too essential to cut" with scenarios {
  with_repeats(1, () => {
    sign_in("owner")
    subscribe("valve", "valve essential")
    _ = send("valve", "PUB valve {"é".repeat(50)}")
    for id in 1..5 {
      expect send("valve", "REACT {id} valve x{"é".repeat(50)}").starts_with("OK 1\nMSG {id + 1} ")
    }

    // The report has the payload's first 80 bytes, less any character that they'd split.
    expect receive("owner")
      == "LOOP 1 repeating uncut\nSTEP 1/1 valve valve essential 2 valve x{"é".repeat(39)}\n"
    expect send("owner", "RESUME 1\nLOOPS") == "ERR not_cut\nOK 1\nLOOP 1 repeating uncut\n"
  })
}

test "each chain's uncut loop is reported once, and is still cut when it stops being essential"
    with scenarios {
  with_repeats(0, () => {
    for client in ["owner", "a"] { sign_in(client) }
    (first, second, third) =
      ("LOOP 1 repeating uncut\n", "LOOP 2 repeating uncut\n", "LOOP 3 repeating suspended a x\n")
    turns: List<(Text, Text, Text)> = [
      ("SUB x essential", "OK\n", ""),
      ("PUB x one", "OK 1\nMSG 1 x x one\n", ""),
      ("REACT 1 x", "OK 1\nMSG 2 x x\n", "{first}STEP 1/1 a x essential 1 x one\n"),
      ("REACT 2 x", "OK 1\nMSG 3 x x\n", ""),
      ("PUB x two", "OK 1\nMSG 4 x x two\n", ""),
      ("REACT 4 x", "OK 1\nMSG 5 x x\n", "{second}STEP 1/1 a x essential 4 x two\n"),
      ("SUB x low", "OK\n", ""),
      ("REACT 3 x", "OK 0\nSUSPENDED x\n", "{third}STEP 1/1 a x essential 3 x\n"),
    ]
    for (command, reply, report) in turns {
      expect send("a", command) == reply and receive("owner") == report
    }

    expect send("owner", "LOOPS") == "OK 3\n{first}{second}{third}" and receive("a") == ""
  })
}
