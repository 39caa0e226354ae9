// These tests run the real main on a simulated network and clock.
import tasks
import server/scenarios {
  checkpoint, close, count_writes_containing, kill, power_loss, read_file, send_sigterm,
  set_disk_fault, start, wait, write_bytes, write_bytes_until, write_file,
}
import ./testing/clients {
  listed_rules, order, receive, restart_for_owner, send, send_all, send_and_await, sign_in,
  subscribe, subscribe_to_x,
}
import ./testing/garden {
  Garden, Script, fight_over_sprinklers, high_valve, saver, saver_cut, settled_garden, soil,
  soil_cut, valve,
}
import ./testing/received { Received, message_ids, messages, only_message }

with scenarios

const names: List<Text> = [
  "owner", "sensor", "saver", "soil", "valve", "logger", "relay", "timer", "a", "fade", "lamp",
  "scene", "bridge", "b",
]

pub fn token(client: Str) -> Text { "{client}-0123456789abcdef" }

pub fn with_flags(flags: [Text], scenario: fn()) {
  tokens = names.map(client => "{client}:{token(client)}").join(",")
  settings: List<Text> = ["--listen", "127.0.0.1:8090", "TOKENS={tokens}"] + flags
  scenarios.run(main, settings: settings.map(setting => setting[..]), scenario)
}

// These three number the messages from 1.
pub fn with_defaults(scenario: fn()) { with_flags(["--first-id", "1"], scenario) }

pub fn with_repeats(repeats: Size, scenario: fn()) {
  with_flags(["--first-id", "1", "--repeats", "{repeats}"], scenario)
}

pub fn with_data(scenario: fn()) {
  with_flags(["--first-id", "1", "--data", "hub/rules"], scenario)
}

// ## Settings

test "the broker doesn't start without an owner, or with a name that isn't a word" {
  scenarios.run(main, autostart: false, () => {
    since = checkpoint()
    tokens = each("soil:{token("soil")}", "owner:{token("owner")},dry soil:{token("soil")}")
    start(["--listen", "127.0.0.1:8090", "TOKENS={tokens}"])
    expect since.exit_codes() == [2]
  })
}

test "the broker doesn't start with any other first id" {
  scenarios.run(main, autostart: false, () => {
    since = checkpoint()
    first_id = each("0", "4503599627370496", "-1", "1.5", "one", "", "9".repeat(20))
    start(["--listen", "127.0.0.1:8090", "--first-id", first_id, "TOKENS=owner:{token("owner")}"])
    expect since.exit_codes() == [2]
  })
}

// ## Essential loops

test "the owner is told of a loop that's too essential to cut" {
  with_repeats(1, () => {
    sign_in("owner")
    subscribe("valve", "valve essential")
    _ = send("valve", "PUB valve {"é".repeat(50)}")
    for id in 1..5 {
      expect send("valve", "REACT {id} valve x{"é".repeat(50)}").starts_with("OK 1\nMSG {id + 1} ")
    }

    // The report has the payload's first 80 bytes, less any character that they'd split.
    expect receive("owner")
      == "LOOP 1 repeating uncut\nSTEP 1/1 valve valve essential 2 valve x{"é".repeat(39)}\n"
    expect send("owner", "RESUME 1\nLOOPS") == "ERR not_cut\nOK 1\nLOOP 1 repeating uncut\n"
  })
}

test "each chain's uncut loop is reported once, and is still cut when it stops being essential" {
  with_repeats(0, () => {
    for client in ["owner", "a"] { sign_in(client) }
    (first, second, third) =
      ("LOOP 1 repeating uncut\n", "LOOP 2 repeating uncut\n", "LOOP 3 repeating suspended a x\n")
    turns: List<(Text, Text, Text)> = [
      ("SUB x essential", "OK\n", ""),
      ("PUB x one", "OK 1\nMSG 1 x x one\n", ""),
      ("REACT 1 x", "OK 1\nMSG 2 x x\n", "{first}STEP 1/1 a x essential 1 x one\n"),
      ("REACT 2 x", "OK 1\nMSG 3 x x\n", ""),
      ("PUB x two", "OK 1\nMSG 4 x x two\n", ""),
      ("REACT 4 x", "OK 1\nMSG 5 x x\n", "{second}STEP 1/1 a x essential 4 x two\n"),
      ("SUB x low", "OK\n", ""),
      ("REACT 3 x", "OK 0\nSUSPENDED x\n", "{third}STEP 1/1 a x essential 3 x\n"),
    ]
    for (command, reply, report) in turns {
      expect send("a", command) == reply and receive("owner") == report
    }

    expect send("owner", "LOOPS") == "OK 3\n{first}{second}{third}" and receive("a") == ""
  })
}

// ## House rules

test "RANK and ALLOW each replace their own part of a rule, and CLEAR removes it" {
  with_defaults(() => {
    sign_in("owner")
    order(["RANK soil x low", "ALLOW soil x 1 2", "RANK soil x high"])
    expect listed_rules() == ["OK 1", "RULE soil x high 1 2"]
    order(["ALLOW soil x 3 4"])
    expect listed_rules() == ["OK 1", "RULE soil x high 3 4"]
    expect send_all("owner", [
      "CLEAR soil *", "CLEAR saver x", "CLEAR soil x", "CLEAR soil x", "RULES",
    ]) == ["ERR no_such_rule", "ERR no_such_rule", "OK", "ERR no_such_rule", "OK 0"]
  })
}

test "rules are listed by client and then by filter, in byte order" {
  with_defaults(() => {
    sign_in("owner")
    order(["a", "B", "+", "*", "#"].map(filter => "RANK soil {filter} low") + ["ALLOW a z 0 0"])
    expect listed_rules()
      == ["OK 6", "RULE a z - 0 0"]
        + ["#", "*", "+", "B", "a"].map(filter => "RULE soil {filter} low - -")
  })
}

test "a list keeps its place among the owner's other lines" {
  with_defaults(() => {
    subscribe("owner", "x low")
    expect send_all("owner", ["PUB x", "RULES", "PING", "SUBS", "PUB x"]) == [
      "OK 1",
      "MSG 1 x x",
      "OK 0",
      "OK",
      "OK 1",
      "SUBSCRIPTION owner x low low 8 200 active",
      "OK 1",
      "MSG 2 x x",
    ]
  })
}

test "only the owner may see or change the rules" {
  with_defaults(() => {
    for client in ["owner", "saver"] { sign_in(client) }
    order(["RANK saver x low"])
    for command in [
      "RANK saver * high",
      "RANK nobody x low",
      "ALLOW saver * 99 999",
      "CLEAR saver x",
      "CLEAR saver y",
      "RULES",
      "SUBS",
    ] {
      expect send("saver", command) == "ERR owner_only\n"
    }

    expect listed_rules() == ["OK 1", "RULE saver x low - -"]
  })
}

test "wrong arguments for a rule are refused first, whoever sends them" {
  with_defaults(() => {
    for client in ["owner", "saver"] { sign_in(client) }
    for (command, reason) in [
      ("RANK saver x top", "importance"),
      ("RANK nobody x top", "importance"),
      ("RANK saver a/#/b low", "filter"),
      ("CLEAR saver a/*", "filter"),
      ("SUB * low", "filter"),
      ("RANK saver x", "arguments"),
      ("ALLOW saver x 5", "arguments"),
      ("CLEAR saver", "arguments"),
      ("RULES saver", "arguments"),
      ("SUBS saver", "arguments"),
      ("ALLOW saver x 100001 200", "number"),
      ("ALLOW saver x 8 100001", "number"),
      ("ALLOW saver x -1 200", "number"),
    ] {
      for client in ["owner", "saver"] { expect send(client, command) == "ERR {reason}\n" }
    }

    expect send_all("owner", ["RANK nobody x low", "ALLOW nobody x 1 1", "CLEAR nobody x", "RULES"])
      == ["ERR no_such_client", "ERR no_such_client", "ERR no_such_rule", "OK 0"]
  })
}

test "a client may have 100 rules" {
  with_defaults(() => {
    sign_in("owner")
    order(List.filled_by(100, i => "RANK saver t{i} low"))
    expect send("owner", each("RANK saver * low", "ALLOW saver x 1 1")) == "ERR too_many\n"
    expect listed_rules()[0] == "OK 100"
    order(["ALLOW saver t0 100000 0", "RANK soil * low", "CLEAR saver t1", "RANK saver * low"])
  })
}

// ## Allowances

// Has the sensor start a fade. Returns the levels that the fade gets, once all is quiet.
fn run_fade() -> List<Int> {
  expect send("sensor", "PUB lamp/set 0") == "OK 1\n"
  var levels = List<Int>()
  while only_message(receive("lamp")) is some(command) {
    expect send("lamp", "REACT {command.id} lamp/state {command.payload}").starts_with("OK ")
    state = only_message(receive("fade")) else break
    level = state.payload.to_int() else panic("a level is a number")
    levels.push(level)
    if level != 100 { _ = send("fade", "REACT {state.id} lamp/set {level + 5}") }
  }

  levels
}

fn set_up_fade(rules: [Text]) {
  for client in ["owner", "sensor"] { sign_in(client) }
  subscribe("fade", "lamp/state normal")
  subscribe("lamp", "lamp/set high")
  order(rules)
}

fn levels_to(last: Int) -> List<Int> { List.filled_by(last / 5 + 1, step => 5 * step) }

const fade_cut = "LOOP 1 repeating suspended fade lamp/state"

test "a fade with an allowance runs to its end, and a fight is still cut as soon" {
  with_defaults(() => {
    set_up_fade(["ALLOW fade lamp/state 20 200", "ALLOW lamp lamp/set 20 200"])
    expect run_fade() == levels_to(100) and receive("owner") == ""

    for client in ["owner", "sensor"] { close(client) }
    garden = settled_garden([saver, soil, valve], "on")
    expect garden.lines("owner")[0] == soil_cut and garden.lines("valve").size == 10
  })
}

test "a fade is cut if its allowance is one short" {
  with_defaults(() => {
    set_up_fade(["ALLOW fade lamp/state 19 200", "ALLOW lamp lamp/set 19 200"])
    expect run_fade() == levels_to(95) and receive("owner").lines()[0] == fade_cut
  })
}

test "a fade needs an allowance for its lamp too, and that doesn't end its cut" {
  with_defaults(() => {
    set_up_fade(["ALLOW fade lamp/state 20 200"])
    expect run_fade() == levels_to(40) and receive("owner").lines()[0] == fade_cut

    order(["ALLOW lamp lamp/set 20 200"])
    expect send_all("owner", ["LOOPS", "RESUME 1"]) == ["OK 1", fade_cut, "OK"]
    expect receive("fade") == "RESUMED lamp/state\n"
    expect run_fade() == levels_to(100) and receive("owner") == ""
  })
}

test "a lower allowance for the valve ends a fight sooner" {
  with_defaults(() => {
    garden = settled_garden([saver, soil, valve], "on", ["ALLOW valve sprinklers/set 3 200"])
    expect garden.suspended() == ["soil"]
    expect garden.lines("valve").size == 6 and garden.lines("valve")[5].ends_with(" off")
  })
}

test "a change of allowance holds in a chain that's under way, and resets no count" {
  with_repeats(1, () => {
    sign_in("owner")
    subscribe("a", "x normal")
    expect send("a", "PUB x\nREACT 1 x") == "OK 1\nMSG 1 x x\nOK 1\nMSG 2 x x\n"
    order(["ALLOW a * 3 200"])
    expect send("a", "REACT 2 x") == "OK 1\nMSG 3 x x\n"
    order([each("ALLOW a x 2 200", "CLEAR a *")])
    expect send("a", "REACT 3 x") == "OK 0\nSUSPENDED x\n"
  })
}

// A scene sets 120 lamps three times each, through a bridge. Returns how many messages each got.
fn run_scene() -> (Int, Int) {
  expect send("sensor", "PUB home/go") == "OK 1\n"
  var to_scene = messages(receive("scene")), counts = (0, 0)
  while not to_scene.is_empty() {
    commands = to_scene.flat_map(scene_answers)
    counts.0 += to_scene.size
    if commands.is_empty() { break }

    _ = send_all("scene", commands)
    states = messages(receive("bridge")).map(it => {
      "REACT {it.id} home/{it.topic.trim_prefix("set/")} {it.payload}"
    })

    counts.1 += states.size
    _ = send_all("bridge", states)
    to_scene = messages(receive("scene"))
  }

  counts
}

fn scene_answers(message: Received) -> List<Text> {
  Received { id, topic, payload } = message
  if topic == "home/go" {
    return List.filled_by(120, lamp => "REACT {id} set/{lamp} 1")
  }

  level = payload.to_int() else panic("a level is a number")
  if level < 3 { ["REACT {id} set/{topic.trim_prefix("home/")} {level + 1}"] } else { [] }
}

test "a wide scene runs on an allowance for *, until its exact filter has its own" {
  with_defaults(() => {
    for client in ["owner", "sensor"] { sign_in(client) }
    subscribe("scene", "home/# normal")
    subscribe("bridge", "set/+ high")
    order(["ALLOW scene * 8 400", "ALLOW bridge * 8 400", "RANK scene home/# low"])
    expect run_scene() == (361, 360)
    expect listed_rules()
      == ["OK 3", "RULE bridge * - 8 400", "RULE scene * - 8 400", "RULE scene home/# low - -"]

    order(["ALLOW scene home/# 8 200"])
    _ = run_scene()
    expect receive("owner").lines()[0] == "LOOP 1 multiplying suspended scene home/#"
  })
}

// ## Ranks

test "a rank decides who wins a fight, and doesn't lower what a client asks for as essential" {
  with_defaults(() => {
    sign_in("owner")
    order(["RANK saver sprinklers/state low", "RANK valve * low"])
    sign_in("sensor")
    for script in [saver, soil, valve] { subscribe(script.client, script.subscription) }
    expect send("saver", "SUB sprinklers/state high") == "OK\n"

    var garden = Garden { scripts: [saver, soil, valve] }
    garden.send("sensor", "PUB sprinklers/set on")
    garden.settle()
    expect garden.lines("valve").size == 11 and garden.lines("valve")[10].ends_with(" on")
    expect garden.lines("owner") == [
      saver_cut,
      "STEP 1/4 valve sprinklers/set essential 22 sprinklers/set off",
      "STEP 2/4 soil sprinklers/state normal 24 sprinklers/state off",
      "STEP 3/4 valve sprinklers/set essential 25 sprinklers/set on",
      "STEP 4/4 saver sprinklers/state low 26 sprinklers/state on",
    ]
    expect send_all("owner", ["SUBS"]) == [
      "OK 3",
      "SUBSCRIPTION saver sprinklers/state high low 8 200 suspended",
      "SUBSCRIPTION soil sprinklers/state normal normal 8 200 active",
      "SUBSCRIPTION valve sprinklers/set essential essential 8 200 active",
    ]
  })
}

// Has `a` answer itself on a topic until it's suspended.
fn loop_on(topic: Str) {
  var reply = send("a", "SUB {topic} low\nPUB {topic}")
  for _ in 0..9 { reply = send("a", "REACT {message_ids(reply)[0]} {topic}") }
  expect reply == "OK 0\nSUSPENDED {topic}\n"
}

test "a rank of essential overrides a cut, until it's cleared" {
  with_defaults(() => {
    for client in ["a", "sensor"] { sign_in(client) }
    loop_on("x")
    sign_in("owner")
    order(["RANK a x essential"])
    expect receive("a") == "RESUMED x\n"
    expect send("owner", "LOOPS") == "OK 1\nLOOP 1 repeating suspended a x overridden\n"
    expect send("a", "SUB x low") == "OK\n" and receive("owner") == ""
    expect send("owner", "SUBS") == "OK 1\nSUBSCRIPTION a x low essential 8 200 overridden\n"
    expect send("sensor", "PUB x") == "OK 1\n"

    order(["CLEAR a x"])
    expect receive("a") == "MSG 10 x x\nSUSPENDED x\n"
    expect send("sensor", "PUB x") == "OK 0\n"
    expect send("owner", "CLEAR a x") == "ERR no_such_rule\n"
  })
}

test "a client is told of just the cuts that a rank changes, oldest first" {
  with_defaults(() => {
    subscribe("a", "x low")
    for topic in ["z", "x", "own", "ranked", "ended", "y"] { loop_on(topic) }
    expect send("a", "SUB own essential\nUNSUB ended") == "OK\nOK\n"
    sign_in("owner")
    order(["RANK a ranked high", "RANK a * essential", "ALLOW a x 5 5"])
    expect receive("a") == "RESUMED z\nRESUMED x\nRESUMED y\n"

    // It's the SUB that overrides this one.
    expect send("a", "SUB ended low") == "OK\n" and receive("owner") == "OVERRIDDEN 5 a ended\n"
    order([each("RANK a * high", "CLEAR a *")])
    expect receive("a") == "SUSPENDED z\nSUSPENDED x\nSUSPENDED ended\nSUSPENDED y\n"
  })
}

test "a subscription that has ended counts at its present rank, and its step shows the old one" {
  with_repeats(0, () => {
    (before, after, shown, cut) = each(
      ("RANK soil * low", "RANK soil * essential", "low", "saver on"),
      ("RANK soil * high", "RANK soil * low", "high", "soil off"),
      ("RANK soil * essential", "CLEAR soil *", "essential", "soil off"),
    )

    sign_in("owner")
    order([before])
    subscribe("saver", "on normal")
    subscribe("soil", "off low")
    _ = send("saver", "PUB on\nREACT 1 off")
    _ = send("soil", "UNSUB off")
    order([after])
    _ = send("soil", "REACT 2 on")
    expect receive("owner").lines() == [
      "LOOP 1 repeating suspended {cut}",
      "STEP 1/2 saver on normal 1 on",
      "STEP 2/2 soil off {shown} 2 off",
    ]
  })
}

test "an old cut doesn't stand for a loop once it's ranked essential, even while it's unsubscribed" {
  with_repeats(1, () => {
    fight_over_sprinklers()
    sign_in("owner")
    order(["RANK soil * essential", "ALLOW soil * 100 200"])
    expect send("saver", "REACT 5 sprinklers/off") == "OK 1\n"
    _ = send("soil", "UNSUB sprinklers/off\nREACT 6 sprinklers/on")
    expect receive("owner").lines()[0] == "LOOP 2 repeating suspended saver sprinklers/on"
  })
}

test "SUBS lists what's subscribed in byte order, and takes each part from the exact rule or else *" {
  with_defaults(() => {
    sign_in("owner")
    order([
      "RANK soil * high", "ALLOW soil * 1 2", "RANK soil b low", "ALLOW soil a 3 4",
      "RANK soil gone low",
    ])
    sign_in("soil")
    _ = send_all("soil", ["b", "a", "Z", "a/#"].map(filter => "SUB {filter} normal"))
    subscribe("a", "z low")
    expect send_all("owner", ["SUBS"]) == [
      "OK 5",
      "SUBSCRIPTION a z low low 8 200 active",
      "SUBSCRIPTION soil Z normal high 1 2 active",
      "SUBSCRIPTION soil a normal high 3 4 active",
      "SUBSCRIPTION soil a/# normal high 1 2 active",
      "SUBSCRIPTION soil b normal low 1 2 active",
    ]
  })
}

// ## Suspending by hand

test "the owner can end a fight that the broker can't see" {
  with_defaults(() => {
    var garden = Garden([saver, soil, Script { ..high_valve, names_causes: false }], "on")
    while garden.payloads("valve").size < 41 { expect garden.step() }

    order(["SUSPEND soil sprinklers/state"])
    garden.settle()
    expect garden.payloads("valve")[40..] == ["on", "off"]
    expect garden.payloads("saver").size == 42 and garden.payloads("soil").size == 40
    expect garden.lines("soil")[40..] == ["SUSPENDED sprinklers/state"]
    expect garden.replies.all(it => it.client == "valve" or it.line == "OK 1")
    expect garden.lines("valve").size == 42 and garden.lines("owner").is_empty()
    expect send_all("owner", ["LOOPS", "SUBS"]) == [
      "OK 0",
      "OK 3",
      "SUBSCRIPTION saver sprinklers/state high high 8 200 active",
      "SUBSCRIPTION soil sprinklers/state normal normal 8 200 suspended",
      "SUBSCRIPTION valve sprinklers/set high high 8 200 active",
    ]
  })
}

test "other subscriptions keep their messages, and a suspended client can still answer" {
  with_defaults(() => {
    subscribe_to_x()
    expect send("a", "SUB # normal") == "OK\n"
    subscribe("b", "x low")
    expect send("sensor", "PUB x 1") == "OK 3\n"
    order(["SUSPEND a x"])
    expect send("sensor", "PUB x 2") == "OK 2\n"
    expect receive("a") == "MSG 1 x x 1\nMSG 2 # x 1\nSUSPENDED x\nMSG 4 # x 2\n"
    expect receive("b") == "MSG 3 x x 1\nMSG 5 x x 2\n"
    expect send("a", "REACT 1 x 3") == "OK 2\nMSG 6 # x 3\n"
  })
}

test "a cut by hand outlasts the connection, a new importance, a rank and UNSUB" {
  with_defaults(() => {
    subscribe_to_x()
    order(["SUSPEND a x", "SUSPEND a x"])
    expect receive("a") == "SUSPENDED x\n"
    close("a")
    sign_in("a")
    expect send("a", "SUB x high") == "OK suspended\n"
    order(["RANK a x normal"])
    expect send("sensor", "PUB x") == "OK 0\n"
    expect send("a", "UNSUB x") == "OK\n"
    expect send("owner", "SUSPEND a x") == "ERR no_such_subscription\n"

    order(["RESUME a x"])
    expect send("a", "SUB x low") == "RESUMED x\nOK\n"
    expect send("sensor", "PUB x") == "OK 1\n"
    expect send("owner", "RESUME a x") == "ERR not_suspended\n"
  })
}

test "SUSPEND leaves a loop's cut that loop's" {
  with_defaults(() => {
    expect settled_garden([saver, soil, high_valve], "on").lines("owner")[0] == soil_cut
    order(["SUSPEND soil sprinklers/state"])
    expect receive("soil") == "" and send_all("owner", ["LOOPS"]) == ["OK 1", soil_cut]

    order(["RESUME soil sprinklers/state"])
    expect receive("soil") == "RESUMED sprinklers/state\n"
    expect send_all("owner", ["LOOPS", "RESUME 1"]) == ["OK 0", "ERR no_such_loop"]
  })
}

test "a cut by hand takes no loop number" {
  with_defaults(() => {
    var garden = Garden { scripts: [saver, soil, high_valve] }
    for client in ["owner", "sensor"] { sign_in(client) }
    for script in garden.scripts { subscribe(script.client, script.subscription) }
    order(["SUSPEND saver sprinklers/state"])
    garden.send("sensor", "PUB sprinklers/set on")
    garden.settle()
    expect garden.lines("valve") == ["MSG 1 sprinklers/set sprinklers/set on"]
    expect send("owner", "RESUME 1") == "ERR no_such_loop\n"

    order(["RESUME saver sprinklers/state"])
    garden.send("sensor", "PUB sprinklers/set on")
    garden.settle()
    expect garden.report() == [soil_cut, "valve 24", "soil 26", "valve 27", "saver 28"]
  })
}

test "a SUSPEND or a RESUME that's refused changes nothing" {
  with_defaults(() => {
    subscribe_to_x()
    for (command, reason) in [
      ("SUSPEND a *", "filter"),
      ("RESUME a *", "filter"),
      ("RESUME a x/#/y", "filter"),
      ("SUSPEND a", "arguments"),
      ("SUSPEND a x y", "arguments"),
      ("RESUME a x y", "arguments"),
      ("RESUME a", "number"),
    ] {
      for client in ["owner", "a"] { expect send(client, command) == "ERR {reason}\n" }
    }

    for command in ["SUSPEND a x", "SUSPEND nobody x", "RESUME a x"] {
      expect send("a", command) == "ERR owner_only\n"
    }

    for link in ["a y", "a #", "nobody x"] {
      expect send("owner", "SUSPEND {link}") == "ERR no_such_subscription\n"
    }

    for link in ["a x", "nobody x"] {
      expect send("owner", "RESUME {link}") == "ERR not_suspended\n"
    }

    expect send("sensor", "PUB x") == "OK 1\n"
  })
}

test "a cut by hand is no rule, and a restart forgets it" {
  with_data(() => {
    subscribe_to_x()
    order(["SUSPEND a x"])
    expect listed_rules() == ["OK 0"]
    start([])
    for client in ["owner", "sensor", "a"] { close(client) }
    subscribe_to_x()
    expect send("sensor", "PUB x") == "OK 1\n"
  })
}

test "a cut by hand holds one of its client's 100 places, until it's resumed" {
  with_defaults(() => {
    subscribe_to_x()
    order(["SUSPEND a x"])
    expect send("a", "UNSUB x") == "SUSPENDED x\nOK\n"
    expect send("a", List.filled_by(100, i => "SUB bed/{i} low").join("\n"))
      == "OK\n".repeat(99) + "ERR too_many\n"
    order(["RESUME a x"])
    expect send("a", "SUB bed/99 low") == "RESUMED x\nOK\n"
  })
}

test "not even the owner can suspend an essential subscription" {
  with_defaults(() => {
    subscribe_to_x()
    (client, raise, lower) =
      each(("a", "SUB x essential", "SUB x low"), ("owner", "RANK a * essential", "CLEAR a *"))
    expect send(client, raise) == "OK\n"
    expect send("owner", "SUSPEND a x") == "ERR essential\n"
    expect send("sensor", "PUB x") == "OK 1\n" and receive("a") == "MSG 1 x x\n"

    // The refusal left nothing behind.
    expect send(client, lower) == "OK\n" and send("sensor", "PUB x") == "OK 1\n"
  })
}

test "a cut by hand is overridden while its subscription is essential" {
  with_defaults(() => {
    subscribe_to_x()
    order(["SUSPEND a x"])
    expect send("a", "SUB x essential") == "SUSPENDED x\nOK\n"
    expect send_all("owner", ["SUSPEND a x", "LOOPS", "SUBS"]) == [
      "OVERRIDDEN - a x",
      "ERR essential",
      "OK 0",
      "OK 1",
      "SUBSCRIPTION a x essential essential 8 200 overridden",
    ]
    expect send("sensor", "PUB x") == "OK 1\n"
    expect send("a", "SUB x low") == "MSG 1 x x\nOK suspended\n"

    order(["RANK a x essential"])
    expect send("sensor", "PUB x") == "OK 1\n"
    order(["CLEAR a x"])
    expect send("sensor", "PUB x") == "OK 0\n"
    expect receive("a") == "RESUMED x\nMSG 2 x x\nSUSPENDED x\n"
  })
}

test "the owner can manage a subscription of its own" {
  with_defaults(() => {
    for client in ["owner", "a"] { sign_in(client) }
    for (command, reply) in [
      ("SUB x low", "OK\n"),
      ("SUSPEND owner x", "OK\nSUSPENDED x\n"),
      ("SUB x essential", "OK\nOVERRIDDEN - owner x\n"),
      ("SUB x low", "OK suspended\n"),
      ("RANK owner * essential", "OK\nRESUMED x\n"),
      ("CLEAR owner *", "OK\nSUSPENDED x\n"),
      ("RESUME owner x", "OK\nRESUMED x\n"),
    ] {
      expect send("owner", command) == reply
    }

    expect receive("a") == ""
  })
}

test "in an owner's command, # names just that filter" {
  with_defaults(() => {
    subscribe_to_x()
    expect send("a", "SUB # low") == "OK\n"
    order(["RANK a # high", "SUSPEND a #"])
    expect receive("a") == "SUSPENDED #\n"
    expect send_all("owner", ["SUBS"]) == [
      "OK 2",
      "SUBSCRIPTION a # low high 8 200 suspended",
      "SUBSCRIPTION a x low low 8 200 active",
    ]
    expect send("owner", "PUB x") == "OK 1\n" and receive("a") == "MSG 1 x x\n"
    expect send("owner", "PUB y") == "OK 0\n" and receive("a") == ""
  })
}

test "when the owner suspends as others publish, no message follows SUSPENDED, and no other is lost" {
  with_defaults(() => {
    subscribe_to_x()
    subscribe("b", "x low")
    sign_in("soil")
    commands = [("sensor", "PUB x\nPUB x"), ("owner", "SUSPEND a x"), ("soil", "PUB x\nPUB x")]
    replies = simulate(only: [], () => tasks.map(commands, it => send(it.0, it.1)))
    heard = receive("a")
    expect replies[1] == "OK\n" and heard.ends_with("SUSPENDED x\n")
    expect heard.count("MSG ") == replies.sum(reply => reply.count("OK 2\n"))
    expect receive("b").count("MSG ") == 4
  })
}

// ## Saving

const rules_path = "hub/rules/rules.json"

test "rules outlast a restart, even those of a client that has left TOKENS" {
  with_data(() => {
    sign_in("owner")
    order([
      "RANK saver sprinklers/state low",
      "ALLOW fade * 20 200",
      "RANK soil * high",
      "CLEAR soil *",
    ])
    if each(true, false) { kill() } else { power_loss() }

    restart_for_owner()
    saved: List<Text> = ["OK 2", "RULE fade * - 20 200", "RULE saver sprinklers/state low - -"]
    expect listed_rules() == saved
    close("owner")
    expect settled_garden([saver, soil, valve], "on").suspended() == ["saver"]

    restart_for_owner(["TOKENS=owner:{token("owner")},saver:{token("saver")}"])
    expect send("owner", "LOOPS") == "OK 0\n" and listed_rules() == saved
    expect send_all("owner", ["ALLOW fade * 9 200", "CLEAR fade *"]) == ["ERR no_such_client", "OK"]

    restart_for_owner(["--listen", "127.0.0.1:8090"])
    expect listed_rules() == ["OK 0"]
  })
}

test "of the owner's commands in one write, just those before a bad line are run and saved" {
  with_data(() => {
    sign_in("owner")
    subscribe("a", "x low")
    reply = write_bytes("owner", "RANK a x high\nRULES\nSUSPEND a x\nWATER\nRESUME a x\n", 1s)
    expect reply.bytes() == "OK\nOK 1\nRULE a x high - -\nOK\nBYE malformed\n" and reply.is_closed()
    expect receive("a") == "SUSPENDED x\n"
    expect send("a", "SUB x low") == "OK suspended\n"

    restart_for_owner()
    expect listed_rules() == ["OK 1", "RULE a x high - -"]
    close("a")
    subscribe("a", "x low")
  })
}

test "without --data, nothing is written" {
  with_defaults(() => {
    sign_in("owner")
    order(["RANK saver * low"])
    expect count_writes_containing("saver") == 0
    restart_for_owner()
    expect listed_rules() == ["OK 0"]
  })
}

test "the broker doesn't start on a plain file, or on rules that it can't understand" {
  scenarios.run(main, autostart: false, () => {
    (path, contents) = each(("hub/rules", "a file"), (rules_path, "nonsense"), (rules_path, ""))
    write_file(path, contents)
    since = checkpoint()
    start(["--listen", "127.0.0.1:8090", "--data", "hub/rules", "TOKENS=owner:{token("owner")}"])
    expect since.exit_codes() == [1] and since.was_logged("can't use the rules")
    expect read_file(path) == contents and since.output() == ""
  })
}

test "a change that the disk refuses changes nothing, and messages keep flowing" {
  with_data(() => {
    for client in ["owner", "sensor"] { sign_in(client) }
    subscribe("valve", "sprinklers/set essential")
    order(["RANK soil * high"])
    saved = listed_rules()

    // The last of these lets the new file take the old one's place first.
    set_disk_fault(each(:full, :error, :error_after(1), :error_after(2)))
    expect send("owner", each("RANK saver * low", "CLEAR soil *")) == "ERR not_saved\n"
    expect listed_rules() == saved
    expect send("sensor", "PUB sprinklers/set off") == "OK 1\n"
    expect receive("valve") == "MSG 1 sprinklers/set sprinklers/set off\n"

    set_disk_fault(:ok)
    if each(true, false) { restart_for_owner() }
    expect listed_rules() == saved
    order(["ALLOW soil * 1 2"])
    power_loss()
    restart_for_owner()
    expect listed_rules() == ["OK 1", "RULE soil * high 1 2"]
  })
}

fn only_rule(repeats: Int) -> List<Text> { ["OK 1", "RULE fade * - {repeats} 200"] }

test "whatever fails, a change that got OK is kept, and one that was refused isn't" {
  set_time_limit(120s)
  with_data(() => {
    sign_in("owner")
    order(["ALLOW fade * 0 200"])
    var possible: List<Int> = [0]
    simulate(() => {
      for repeats in 1..=2 {
        reply = send_and_await("owner", "ALLOW fade * {repeats} 200")
        if reply == "OK\n" {
          possible = [repeats]
        } else if reply != "ERR not_saved\n" {
          possible.push(repeats)  // The broker stopped before it could reply.
          break
        }
      }
    })

    close("owner")
    sign_in("owner")
    expect possible.any(repeats => listed_rules() == only_rule(repeats))
    power_loss()
    restart_for_owner()
    expect possible.any(repeats => listed_rules() == only_rule(repeats))
  })
}

test "changes from an owner who keeps signing in are saved one at a time" {
  with_data(() => {
    set_disk_fault(:slow(50ms))
    connections: List<Text> = ["one", "two", "three"]
    replies = simulate(only: [], () => {
      tasks.map_index(3, at => {
        wait(60ms * at)
        commands = "HELLO {token("owner")}\nRANK soil {connections[at]} low\nRANK soil * low\n"
        write_bytes_until(connections[at], commands, 5s, _ => false).bytes().utf8_lossy()
      })
    })

    set_disk_fault(:ok)
    sign_in("owner")
    listed = listed_rules()
    expect replies.any(reply => reply == "OK owner\nOK\nOK\n")
    for at, reply in replies {
      if reply.starts_with("OK owner\nOK\n") {
        expect listed.has("RULE soil {connections[at]} low - -")
      }
    }

    power_loss()
    restart_for_owner()
    expect listed_rules() == listed
  })
}

test "earlier replies and messages don't wait for a save" {
  with_data(() => {
    subscribe("owner", "x low")
    sign_in("sensor")
    set_disk_fault(:slow(2s))
    expect send("owner", "PING\nRANK soil * low\nPING") == "OK\n"
    expect send("sensor", "PUB x") == "OK 1\n" and receive("owner") == "MSG 1 x x\n"
    expect send_and_await("owner", "PING") == "OK\n".repeat(3)
  })
}

test "a save that a shutdown interrupts is finished, and gets its OK" {
  with_data(() => {
    sign_in("owner")
    set_disk_fault(:slow(200ms))
    (reply, _) = tasks.all(
      () => send_and_await("owner", "ALLOW fade * 1 200"),
      () => {
        wait(each(100ms, 300ms, 500ms))
        send_sigterm()
      },
    )

    expect reply.starts_with("OK\n")
    set_disk_fault(:ok)
    restart_for_owner()
    expect listed_rules() == only_rule(1)
  })
}
