// The owner's SUSPEND and RESUME, which make and end a cut by hand.
import tasks
import server/scenarios { close, start }
import ../main { with_data, with_defaults }
import ../testing/clients {
  listed_rules, order, receive, send, send_all, sign_in, subscribe, subscribe_to_x,
}
import ../testing/garden { Garden, Script, high_valve, saver, settled_garden, soil, soil_cut }

with scenarios

test "the owner can end a fight that the broker can't see" {
  with_defaults(() => {
    var garden = Garden([saver, soil, Script { ..high_valve, names_causes: false }], "on")
    while garden.payloads("valve").size < 41 { expect garden.step() }

    order(["SUSPEND soil sprinklers/state"])
    garden.settle()
    expect garden.payloads("valve")[40..] == ["on", "off"]
    expect garden.payloads("saver").size == 42 and garden.payloads("soil").size == 40
    expect garden.lines("soil")[40..] == ["SUSPENDED sprinklers/state"]
    expect garden.replies.all(it => it.client == "valve" or it.line == "OK 1")
    expect garden.lines("valve").size == 42 and garden.lines("owner").is_empty()
    expect send_all("owner", ["LOOPS", "SUBS"]) == [
      "OK 0",
      "OK 3",
      "SUBSCRIPTION saver sprinklers/state high high 8 200 active",
      "SUBSCRIPTION soil sprinklers/state normal normal 8 200 suspended",
      "SUBSCRIPTION valve sprinklers/set high high 8 200 active",
    ]
  })
}

test "other subscriptions keep their messages, and a suspended client can still answer" {
  with_defaults(() => {
    subscribe_to_x()
    expect send("a", "SUB # normal") == "OK\n"
    subscribe("b", "x low")
    expect send("sensor", "PUB x 1") == "OK 3\n"
    order(["SUSPEND a x"])
    expect send("sensor", "PUB x 2") == "OK 2\n"
    expect receive("a") == "MSG 1 x x 1\nMSG 2 # x 1\nSUSPENDED x\nMSG 4 # x 2\n"
    expect receive("b") == "MSG 3 x x 1\nMSG 5 x x 2\n"
    expect send("a", "REACT 1 x 3") == "OK 2\nMSG 6 # x 3\n"
  })
}

test "a cut by hand outlasts the connection, a new importance, a rank and UNSUB" {
  with_defaults(() => {
    subscribe_to_x()
    order(["SUSPEND a x", "SUSPEND a x"])
    expect receive("a") == "SUSPENDED x\n"
    close("a")
    sign_in("a")
    expect send("a", "SUB x high") == "OK suspended\n"
    order(["RANK a x normal"])
    expect send("sensor", "PUB x") == "OK 0\n"
    expect send("a", "UNSUB x") == "OK\n"
    expect send("owner", "SUSPEND a x") == "ERR no_such_subscription\n"

    order(["RESUME a x"])
    expect send("a", "SUB x low") == "RESUMED x\nOK\n"
    expect send("sensor", "PUB x") == "OK 1\n"
    expect send("owner", "RESUME a x") == "ERR not_suspended\n"
  })
}

test "SUSPEND leaves a loop's cut that loop's" {
  with_defaults(() => {
    expect settled_garden([saver, soil, high_valve], "on").lines("owner")[0] == soil_cut
    order(["SUSPEND soil sprinklers/state"])
    expect receive("soil") == "" and send_all("owner", ["LOOPS"]) == ["OK 1", soil_cut]

    order(["RESUME soil sprinklers/state"])
    expect receive("soil") == "RESUMED sprinklers/state\n"
    expect send_all("owner", ["LOOPS", "RESUME 1"]) == ["OK 0", "ERR no_such_loop"]
  })
}

test "a cut by hand takes no loop number" {
  with_defaults(() => {
    var garden = Garden { scripts: [saver, soil, high_valve] }
    for client in ["owner", "sensor"] { sign_in(client) }
    for script in garden.scripts { subscribe(script.client, script.subscription) }
    order(["SUSPEND saver sprinklers/state"])
    garden.send("sensor", "PUB sprinklers/set on")
    garden.settle()
    expect garden.lines("valve") == ["MSG 1 sprinklers/set sprinklers/set on"]
    expect send("owner", "RESUME 1") == "ERR no_such_loop\n"

    order(["RESUME saver sprinklers/state"])
    garden.send("sensor", "PUB sprinklers/set on")
    garden.settle()
    expect garden.report() == [soil_cut, "valve 24", "soil 26", "valve 27", "saver 28"]
  })
}

test "a SUSPEND or a RESUME that's refused changes nothing" {
  with_defaults(() => {
    subscribe_to_x()
    for (command, reason) in [
      ("SUSPEND a *", "filter"),
      ("RESUME a *", "filter"),
      ("RESUME a x/#/y", "filter"),
      ("SUSPEND a", "arguments"),
      ("SUSPEND a x y", "arguments"),
      ("RESUME a x y", "arguments"),
      ("RESUME a", "number"),
    ] {
      for client in ["owner", "a"] { expect send(client, command) == "ERR {reason}\n" }
    }

    for command in ["SUSPEND a x", "SUSPEND nobody x", "RESUME a x"] {
      expect send("a", command) == "ERR owner_only\n"
    }

    for link in ["a y", "a #", "nobody x"] {
      expect send("owner", "SUSPEND {link}") == "ERR no_such_subscription\n"
    }

    for link in ["a x", "nobody x"] {
      expect send("owner", "RESUME {link}") == "ERR not_suspended\n"
    }

    expect send("sensor", "PUB x") == "OK 1\n"
  })
}

test "a cut by hand is no rule, and a restart forgets it" {
  with_data(() => {
    subscribe_to_x()
    order(["SUSPEND a x"])
    expect listed_rules() == ["OK 0"]
    start([])
    for client in ["owner", "sensor", "a"] { close(client) }
    subscribe_to_x()
    expect send("sensor", "PUB x") == "OK 1\n"
  })
}

test "a cut by hand holds one of its client's 100 places, until it's resumed" {
  with_defaults(() => {
    subscribe_to_x()
    order(["SUSPEND a x"])
    expect send("a", "UNSUB x") == "SUSPENDED x\nOK\n"
    expect send("a", List.filled_by(100, i => "SUB bed/{i} low").join("\n"))
      == "OK\n".repeat(99) + "ERR too_many\n"
    order(["RESUME a x"])
    expect send("a", "SUB bed/99 low") == "RESUMED x\nOK\n"
  })
}

test "not even the owner can suspend an essential subscription" {
  with_defaults(() => {
    subscribe_to_x()
    (client, raise, lower) =
      each(("a", "SUB x essential", "SUB x low"), ("owner", "RANK a * essential", "CLEAR a *"))
    expect send(client, raise) == "OK\n"
    expect send("owner", "SUSPEND a x") == "ERR essential\n"
    expect send("sensor", "PUB x") == "OK 1\n" and receive("a") == "MSG 1 x x\n"

    // The refusal left nothing behind.
    expect send(client, lower) == "OK\n" and send("sensor", "PUB x") == "OK 1\n"
  })
}

test "a cut by hand is overridden while its subscription is essential" {
  with_defaults(() => {
    subscribe_to_x()
    order(["SUSPEND a x"])
    expect send("a", "SUB x essential") == "SUSPENDED x\nOK\n"
    expect send_all("owner", ["SUSPEND a x", "LOOPS", "SUBS"]) == [
      "OVERRIDDEN - a x",
      "ERR essential",
      "OK 0",
      "OK 1",
      "SUBSCRIPTION a x essential essential 8 200 overridden",
    ]
    expect send("sensor", "PUB x") == "OK 1\n"
    expect send("a", "SUB x low") == "MSG 1 x x\nOK suspended\n"

    order(["RANK a x essential"])
    expect send("sensor", "PUB x") == "OK 1\n"
    order(["CLEAR a x"])
    expect send("sensor", "PUB x") == "OK 0\n"
    expect receive("a") == "RESUMED x\nMSG 2 x x\nSUSPENDED x\n"
  })
}

test "the owner can manage a subscription of its own" {
  with_defaults(() => {
    for client in ["owner", "a"] { sign_in(client) }
    for (command, reply) in [
      ("SUB x low", "OK\n"),
      ("SUSPEND owner x", "OK\nSUSPENDED x\n"),
      ("SUB x essential", "OK\nOVERRIDDEN - owner x\n"),
      ("SUB x low", "OK suspended\n"),
      ("RANK owner * essential", "OK\nRESUMED x\n"),
      ("CLEAR owner *", "OK\nSUSPENDED x\n"),
      ("RESUME owner x", "OK\nRESUMED x\n"),
    ] {
      expect send("owner", command) == reply
    }

    expect receive("a") == ""
  })
}

test "in an owner's command, # names just that filter" {
  with_defaults(() => {
    subscribe_to_x()
    expect send("a", "SUB # low") == "OK\n"
    order(["RANK a # high", "SUSPEND a #"])
    expect receive("a") == "SUSPENDED #\n"
    expect send_all("owner", ["SUBS"]) == [
      "OK 2",
      "SUBSCRIPTION a # low high 8 200 suspended",
      "SUBSCRIPTION a x low low 8 200 active",
    ]
    expect send("owner", "PUB x") == "OK 1\n" and receive("a") == "MSG 1 x x\n"
    expect send("owner", "PUB y") == "OK 0\n" and receive("a") == ""
  })
}

test "when the owner suspends as others publish, no message follows SUSPENDED, and no other is lost" {
  with_defaults(() => {
    subscribe_to_x()
    subscribe("b", "x low")
    sign_in("soil")
    commands = [("sensor", "PUB x\nPUB x"), ("owner", "SUSPEND a x"), ("soil", "PUB x\nPUB x")]
    replies = simulate(only: [], () => tasks.map(commands, it => send(it.0, it.1)))
    heard = receive("a")
    expect replies[1] == "OK\n" and heard.ends_with("SUSPENDED x\n")
    expect heard.count("MSG ") == replies.sum(reply => reply.count("OK 2\n"))
    expect receive("b").count("MSG ") == 4
  })
}
