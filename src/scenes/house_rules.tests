// Setting and listing the owner's rules, and what allowances and ranks do.
import server/scenarios { close }
import ../main { with_defaults, with_repeats }
import ../testing/clients { listed_rules, order, receive, send, send_all, sign_in, subscribe }
import ../testing/garden {
  Garden, fight_over_sprinklers, saver, saver_cut, settled_garden, soil, soil_cut, valve,
}
import ../testing/received { Received, message_ids, messages, only_message }

with scenarios

test "RANK and ALLOW each replace their own part of a rule, and CLEAR removes it" {
  with_defaults(() => {
    sign_in("owner")
    order(["RANK soil x low", "ALLOW soil x 1 2", "RANK soil x high"])
    expect listed_rules() == ["OK 1", "RULE soil x high 1 2"]
    order(["ALLOW soil x 3 4"])
    expect listed_rules() == ["OK 1", "RULE soil x high 3 4"]
    expect send_all("owner", [
      "CLEAR soil *", "CLEAR saver x", "CLEAR soil x", "CLEAR soil x", "RULES",
    ]) == ["ERR no_such_rule", "ERR no_such_rule", "OK", "ERR no_such_rule", "OK 0"]
  })
}

test "rules are listed by client and then by filter, in byte order" {
  with_defaults(() => {
    sign_in("owner")
    order(["a", "B", "+", "*", "#"].map(filter => "RANK soil {filter} low") + ["ALLOW a z 0 0"])
    expect listed_rules()
      == ["OK 6", "RULE a z - 0 0"]
        + ["#", "*", "+", "B", "a"].map(filter => "RULE soil {filter} low - -")
  })
}

test "a list keeps its place among the owner's other lines" {
  with_defaults(() => {
    subscribe("owner", "x low")
    expect send_all("owner", ["PUB x", "RULES", "PING", "SUBS", "PUB x"]) == [
      "OK 1",
      "MSG 1 x x",
      "OK 0",
      "OK",
      "OK 1",
      "SUBSCRIPTION owner x low low 8 200 active",
      "OK 1",
      "MSG 2 x x",
    ]
  })
}

test "only the owner may see or change the rules" {
  with_defaults(() => {
    for client in ["owner", "saver"] { sign_in(client) }
    order(["RANK saver x low"])
    for command in [
      "RANK saver * high",
      "RANK nobody x low",
      "ALLOW saver * 99 999",
      "CLEAR saver x",
      "CLEAR saver y",
      "RULES",
      "SUBS",
    ] {
      expect send("saver", command) == "ERR owner_only\n"
    }

    expect listed_rules() == ["OK 1", "RULE saver x low - -"]
  })
}

test "wrong arguments for a rule are refused first, whoever sends them" {
  with_defaults(() => {
    for client in ["owner", "saver"] { sign_in(client) }
    for (command, reason) in [
      ("RANK saver x top", "importance"),
      ("RANK nobody x top", "importance"),
      ("RANK saver a/#/b low", "filter"),
      ("CLEAR saver a/*", "filter"),
      ("SUB * low", "filter"),
      ("RANK saver x", "arguments"),
      ("ALLOW saver x 5", "arguments"),
      ("CLEAR saver", "arguments"),
      ("RULES saver", "arguments"),
      ("SUBS saver", "arguments"),
      ("ALLOW saver x 100001 200", "number"),
      ("ALLOW saver x 8 100001", "number"),
      ("ALLOW saver x -1 200", "number"),
    ] {
      for client in ["owner", "saver"] { expect send(client, command) == "ERR {reason}\n" }
    }

    expect send_all("owner", ["RANK nobody x low", "ALLOW nobody x 1 1", "CLEAR nobody x", "RULES"])
      == ["ERR no_such_client", "ERR no_such_client", "ERR no_such_rule", "OK 0"]
  })
}

test "a client may have 100 rules" {
  with_defaults(() => {
    sign_in("owner")
    order(List.filled_by(100, i => "RANK saver t{i} low"))
    expect send("owner", each("RANK saver * low", "ALLOW saver x 1 1")) == "ERR too_many\n"
    expect listed_rules()[0] == "OK 100"
    order(["ALLOW saver t0 100000 0", "RANK soil * low", "CLEAR saver t1", "RANK saver * low"])
  })
}

test "SUBS lists what's subscribed in byte order, and takes each part from the exact rule or else *" {
  with_defaults(() => {
    sign_in("owner")
    order([
      "RANK soil * high", "ALLOW soil * 1 2", "RANK soil b low", "ALLOW soil a 3 4",
      "RANK soil gone low",
    ])
    sign_in("soil")
    _ = send_all("soil", ["b", "a", "Z", "a/#"].map(filter => "SUB {filter} normal"))
    subscribe("a", "z low")
    expect send_all("owner", ["SUBS"]) == [
      "OK 5",
      "SUBSCRIPTION a z low low 8 200 active",
      "SUBSCRIPTION soil Z normal high 1 2 active",
      "SUBSCRIPTION soil a normal high 3 4 active",
      "SUBSCRIPTION soil a/# normal high 1 2 active",
      "SUBSCRIPTION soil b normal low 1 2 active",
    ]
  })
}

// ## Allowances

// Has the sensor start a fade. Returns the levels that the fade gets, once all is quiet.
fn run_fade() -> List<Int> {
  expect send("sensor", "PUB lamp/set 0") == "OK 1\n"
  var levels = List<Int>()
  while only_message(receive("lamp")) is some(command) {
    expect send("lamp", "REACT {command.id} lamp/state {command.payload}").starts_with("OK ")
    state = only_message(receive("fade")) else break
    level = state.payload.to_int() else panic("a level is a number")
    levels.push(level)
    if level != 100 { _ = send("fade", "REACT {state.id} lamp/set {level + 5}") }
  }

  levels
}

fn set_up_fade(rules: [Text]) {
  for client in ["owner", "sensor"] { sign_in(client) }
  subscribe("fade", "lamp/state normal")
  subscribe("lamp", "lamp/set high")
  order(rules)
}

fn levels_to(last: Int) -> List<Int> { List.filled_by(last / 5 + 1, step => 5 * step) }

const fade_cut = "LOOP 1 repeating suspended fade lamp/state"

test "a fade with an allowance runs to its end, and a fight is still cut as soon" {
  with_defaults(() => {
    set_up_fade(["ALLOW fade lamp/state 20 200", "ALLOW lamp lamp/set 20 200"])
    expect run_fade() == levels_to(100) and receive("owner") == ""

    for client in ["owner", "sensor"] { close(client) }
    garden = settled_garden([saver, soil, valve], "on")
    expect garden.lines("owner")[0] == soil_cut and garden.lines("valve").size == 10
  })
}

test "a fade is cut if its allowance is one short" {
  with_defaults(() => {
    set_up_fade(["ALLOW fade lamp/state 19 200", "ALLOW lamp lamp/set 19 200"])
    expect run_fade() == levels_to(95) and receive("owner").lines()[0] == fade_cut
  })
}

test "a fade needs an allowance for its lamp too, and that doesn't end its cut" {
  with_defaults(() => {
    set_up_fade(["ALLOW fade lamp/state 20 200"])
    expect run_fade() == levels_to(40) and receive("owner").lines()[0] == fade_cut

    order(["ALLOW lamp lamp/set 20 200"])
    expect send_all("owner", ["LOOPS", "RESUME 1"]) == ["OK 1", fade_cut, "OK"]
    expect receive("fade") == "RESUMED lamp/state\n"
    expect run_fade() == levels_to(100) and receive("owner") == ""
  })
}

test "a lower allowance for the valve ends a fight sooner" {
  with_defaults(() => {
    garden = settled_garden([saver, soil, valve], "on", ["ALLOW valve sprinklers/set 3 200"])
    expect garden.suspended() == ["soil"]
    expect garden.lines("valve").size == 6 and garden.lines("valve")[5].ends_with(" off")
  })
}

test "a change of allowance holds in a chain that's under way, and resets no count" {
  with_repeats(1, () => {
    sign_in("owner")
    subscribe("a", "x normal")
    expect send("a", "PUB x\nREACT 1 x") == "OK 1\nMSG 1 x x\nOK 1\nMSG 2 x x\n"
    order(["ALLOW a * 3 200"])
    expect send("a", "REACT 2 x") == "OK 1\nMSG 3 x x\n"
    order([each("ALLOW a x 2 200", "CLEAR a *")])
    expect send("a", "REACT 3 x") == "OK 0\nSUSPENDED x\n"
  })
}

// A scene sets 120 lamps three times each, through a bridge. Returns how many messages each got.
fn run_scene() -> (Int, Int) {
  expect send("sensor", "PUB home/go") == "OK 1\n"
  var to_scene = messages(receive("scene")), counts = (0, 0)
  while not to_scene.is_empty() {
    commands = to_scene.flat_map(scene_answers)
    counts.0 += to_scene.size
    if commands.is_empty() { break }

    _ = send_all("scene", commands)
    states = messages(receive("bridge")).map(it => {
      "REACT {it.id} home/{it.topic.trim_prefix("set/")} {it.payload}"
    })

    counts.1 += states.size
    _ = send_all("bridge", states)
    to_scene = messages(receive("scene"))
  }

  counts
}

fn scene_answers(message: Received) -> List<Text> {
  Received { id, topic, payload } = message
  if topic == "home/go" {
    return List.filled_by(120, lamp => "REACT {id} set/{lamp} 1")
  }

  level = payload.to_int() else panic("a level is a number")
  if level < 3 { ["REACT {id} set/{topic.trim_prefix("home/")} {level + 1}"] } else { [] }
}

test "a wide scene runs on an allowance for *, until its exact filter has its own" {
  with_defaults(() => {
    for client in ["owner", "sensor"] { sign_in(client) }
    subscribe("scene", "home/# normal")
    subscribe("bridge", "set/+ high")
    order(["ALLOW scene * 8 400", "ALLOW bridge * 8 400", "RANK scene home/# low"])
    expect run_scene() == (361, 360)
    expect listed_rules()
      == ["OK 3", "RULE bridge * - 8 400", "RULE scene * - 8 400", "RULE scene home/# low - -"]

    order(["ALLOW scene home/# 8 200"])
    _ = run_scene()
    expect receive("owner").lines()[0] == "LOOP 1 multiplying suspended scene home/#"
  })
}

// ## Ranks

test "a rank decides who wins a fight, and doesn't lower what a client asks for as essential" {
  with_defaults(() => {
    sign_in("owner")
    order(["RANK saver sprinklers/state low", "RANK valve * low"])
    sign_in("sensor")
    for script in [saver, soil, valve] { subscribe(script.client, script.subscription) }
    expect send("saver", "SUB sprinklers/state high") == "OK\n"

    var garden = Garden { scripts: [saver, soil, valve] }
    garden.send("sensor", "PUB sprinklers/set on")
    garden.settle()
    expect garden.lines("valve").size == 11 and garden.lines("valve")[10].ends_with(" on")
    expect garden.lines("owner") == [
      saver_cut,
      "STEP 1/4 valve sprinklers/set essential 22 sprinklers/set off",
      "STEP 2/4 soil sprinklers/state normal 24 sprinklers/state off",
      "STEP 3/4 valve sprinklers/set essential 25 sprinklers/set on",
      "STEP 4/4 saver sprinklers/state low 26 sprinklers/state on",
    ]
    expect send_all("owner", ["SUBS"]) == [
      "OK 3",
      "SUBSCRIPTION saver sprinklers/state high low 8 200 suspended",
      "SUBSCRIPTION soil sprinklers/state normal normal 8 200 active",
      "SUBSCRIPTION valve sprinklers/set essential essential 8 200 active",
    ]
  })
}

// Has `a` answer itself on a topic until it's suspended.
fn loop_on(topic: Str) {
  var reply = send("a", "SUB {topic} low\nPUB {topic}")
  for _ in 0..9 { reply = send("a", "REACT {message_ids(reply)[0]} {topic}") }
  expect reply == "OK 0\nSUSPENDED {topic}\n"
}

test "a rank of essential overrides a cut, until it's cleared" {
  with_defaults(() => {
    for client in ["a", "sensor"] { sign_in(client) }
    loop_on("x")
    sign_in("owner")
    order(["RANK a x essential"])
    expect receive("a") == "RESUMED x\n"
    expect send("owner", "LOOPS") == "OK 1\nLOOP 1 repeating suspended a x overridden\n"
    expect send("a", "SUB x low") == "OK\n" and receive("owner") == ""
    expect send("owner", "SUBS") == "OK 1\nSUBSCRIPTION a x low essential 8 200 overridden\n"
    expect send("sensor", "PUB x") == "OK 1\n"

    order(["CLEAR a x"])
    expect receive("a") == "MSG 10 x x\nSUSPENDED x\n"
    expect send("sensor", "PUB x") == "OK 0\n"
    expect send("owner", "CLEAR a x") == "ERR no_such_rule\n"
  })
}

test "a client is told of just the cuts that a rank changes, oldest first" {
  with_defaults(() => {
    subscribe("a", "x low")
    for topic in ["z", "x", "own", "ranked", "ended", "y"] { loop_on(topic) }
    expect send("a", "SUB own essential\nUNSUB ended") == "OK\nOK\n"
    sign_in("owner")
    order(["RANK a ranked high", "RANK a * essential", "ALLOW a x 5 5"])
    expect receive("a") == "RESUMED z\nRESUMED x\nRESUMED y\n"

    // It's the SUB that overrides this one.
    expect send("a", "SUB ended low") == "OK\n" and receive("owner") == "OVERRIDDEN 5 a ended\n"
    order([each("RANK a * high", "CLEAR a *")])
    expect receive("a") == "SUSPENDED z\nSUSPENDED x\nSUSPENDED ended\nSUSPENDED y\n"
  })
}

test "a subscription that has ended counts at its present rank, and its step shows the old one" {
  with_repeats(0, () => {
    (before, after, shown, cut) = each(
      ("RANK soil * low", "RANK soil * essential", "low", "saver on"),
      ("RANK soil * high", "RANK soil * low", "high", "soil off"),
      ("RANK soil * essential", "CLEAR soil *", "essential", "soil off"),
    )

    sign_in("owner")
    order([before])
    subscribe("saver", "on normal")
    subscribe("soil", "off low")
    _ = send("saver", "PUB on\nREACT 1 off")
    _ = send("soil", "UNSUB off")
    order([after])
    _ = send("soil", "REACT 2 on")
    expect receive("owner").lines() == [
      "LOOP 1 repeating suspended {cut}",
      "STEP 1/2 saver on normal 1 on",
      "STEP 2/2 soil off {shown} 2 off",
    ]
  })
}

test "an old cut doesn't stand for a loop once it's ranked essential, even while it's unsubscribed" {
  with_repeats(1, () => {
    fight_over_sprinklers()
    sign_in("owner")
    order(["RANK soil * essential", "ALLOW soil * 100 200"])
    expect send("saver", "REACT 5 sprinklers/off") == "OK 1\n"
    _ = send("soil", "UNSUB sprinklers/off\nREACT 6 sprinklers/on")
    expect receive("owner").lines()[0] == "LOOP 2 repeating suspended saver sprinklers/on"
  })
}
