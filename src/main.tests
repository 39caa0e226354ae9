// These tests run the real main on a simulated network and clock.
import tasks
import server/scenarios {
  checkpoint, close, count_writes_containing, kill, power_loss, read_file, send_sigterm,
  set_disk_fault, start, wait, write_bytes, write_bytes_until, write_file,
}
import ./testing/clients {
  listed_rules, order, receive, restart_for_owner, send, send_all, send_and_await, sign_in,
  subscribe, subscribe_to_x,
}
import ./testing/garden { Garden, Script, high_valve, saver, settled_garden, soil, soil_cut, valve }

with scenarios

const names: List<Text> = [
  "owner", "sensor", "saver", "soil", "valve", "logger", "relay", "timer", "a", "fade", "lamp",
  "scene", "bridge", "b",
]

pub fn token(client: Str) -> Text { "{client}-0123456789abcdef" }

pub fn with_flags(flags: [Text], scenario: fn()) {
  tokens = names.map(client => "{client}:{token(client)}").join(",")
  settings: List<Text> = ["--listen", "127.0.0.1:8090", "TOKENS={tokens}"] + flags
  scenarios.run(main, settings: settings.map(setting => setting[..]), scenario)
}

// These three number the messages from 1.
pub fn with_defaults(scenario: fn()) { with_flags(["--first-id", "1"], scenario) }

pub fn with_repeats(repeats: Size, scenario: fn()) {
  with_flags(["--first-id", "1", "--repeats", "{repeats}"], scenario)
}

pub fn with_data(scenario: fn()) {
  with_flags(["--first-id", "1", "--data", "hub/rules"], scenario)
}

// ## Settings

test "the broker doesn't start without an owner, or with a name that isn't a word" {
  scenarios.run(main, autostart: false, () => {
    since = checkpoint()
    tokens = each("soil:{token("soil")}", "owner:{token("owner")},dry soil:{token("soil")}")
    start(["--listen", "127.0.0.1:8090", "TOKENS={tokens}"])
    expect since.exit_codes() == [2]
  })
}

test "the broker doesn't start with any other first id" {
  scenarios.run(main, autostart: false, () => {
    since = checkpoint()
    first_id = each("0", "4503599627370496", "-1", "1.5", "one", "", "9".repeat(20))
    start(["--listen", "127.0.0.1:8090", "--first-id", first_id, "TOKENS=owner:{token("owner")}"])
    expect since.exit_codes() == [2]
  })
}

// ## Essential loops

test "the owner is told of a loop that's too essential to cut" {
  with_repeats(1, () => {
    sign_in("owner")
    subscribe("valve", "valve essential")
    _ = send("valve", "PUB valve {"é".repeat(50)}")
    for id in 1..5 {
      expect send("valve", "REACT {id} valve x{"é".repeat(50)}").starts_with("OK 1\nMSG {id + 1} ")
    }

    // The report has the payload's first 80 bytes, less any character that they'd split.
    expect receive("owner")
      == "LOOP 1 repeating uncut\nSTEP 1/1 valve valve essential 2 valve x{"é".repeat(39)}\n"
    expect send("owner", "RESUME 1\nLOOPS") == "ERR not_cut\nOK 1\nLOOP 1 repeating uncut\n"
  })
}

test "each chain's uncut loop is reported once, and is still cut when it stops being essential" {
  with_repeats(0, () => {
    for client in ["owner", "a"] { sign_in(client) }
    (first, second, third) =
      ("LOOP 1 repeating uncut\n", "LOOP 2 repeating uncut\n", "LOOP 3 repeating suspended a x\n")
    turns: List<(Text, Text, Text)> = [
      ("SUB x essential", "OK\n", ""),
      ("PUB x one", "OK 1\nMSG 1 x x one\n", ""),
      ("REACT 1 x", "OK 1\nMSG 2 x x\n", "{first}STEP 1/1 a x essential 1 x one\n"),
      ("REACT 2 x", "OK 1\nMSG 3 x x\n", ""),
      ("PUB x two", "OK 1\nMSG 4 x x two\n", ""),
      ("REACT 4 x", "OK 1\nMSG 5 x x\n", "{second}STEP 1/1 a x essential 4 x two\n"),
      ("SUB x low", "OK\n", ""),
      ("REACT 3 x", "OK 0\nSUSPENDED x\n", "{third}STEP 1/1 a x essential 3 x\n"),
    ]
    for (command, reply, report) in turns {
      expect send("a", command) == reply and receive("owner") == report
    }

    expect send("owner", "LOOPS") == "OK 3\n{first}{second}{third}" and receive("a") == ""
  })
}

// ## Suspending by hand

test "the owner can end a fight that the broker can't see" {
  with_defaults(() => {
    var garden = Garden([saver, soil, Script { ..high_valve, names_causes: false }], "on")
    while garden.payloads("valve").size < 41 { expect garden.step() }

    order(["SUSPEND soil sprinklers/state"])
    garden.settle()
    expect garden.payloads("valve")[40..] == ["on", "off"]
    expect garden.payloads("saver").size == 42 and garden.payloads("soil").size == 40
    expect garden.lines("soil")[40..] == ["SUSPENDED sprinklers/state"]
    expect garden.replies.all(it => it.client == "valve" or it.line == "OK 1")
    expect garden.lines("valve").size == 42 and garden.lines("owner").is_empty()
    expect send_all("owner", ["LOOPS", "SUBS"]) == [
      "OK 0",
      "OK 3",
      "SUBSCRIPTION saver sprinklers/state high high 8 200 active",
      "SUBSCRIPTION soil sprinklers/state normal normal 8 200 suspended",
      "SUBSCRIPTION valve sprinklers/set high high 8 200 active",
    ]
  })
}

test "other subscriptions keep their messages, and a suspended client can still answer" {
  with_defaults(() => {
    subscribe_to_x()
    expect send("a", "SUB # normal") == "OK\n"
    subscribe("b", "x low")
    expect send("sensor", "PUB x 1") == "OK 3\n"
    order(["SUSPEND a x"])
    expect send("sensor", "PUB x 2") == "OK 2\n"
    expect receive("a") == "MSG 1 x x 1\nMSG 2 # x 1\nSUSPENDED x\nMSG 4 # x 2\n"
    expect receive("b") == "MSG 3 x x 1\nMSG 5 x x 2\n"
    expect send("a", "REACT 1 x 3") == "OK 2\nMSG 6 # x 3\n"
  })
}

test "a cut by hand outlasts the connection, a new importance, a rank and UNSUB" {
  with_defaults(() => {
    subscribe_to_x()
    order(["SUSPEND a x", "SUSPEND a x"])
    expect receive("a") == "SUSPENDED x\n"
    close("a")
    sign_in("a")
    expect send("a", "SUB x high") == "OK suspended\n"
    order(["RANK a x normal"])
    expect send("sensor", "PUB x") == "OK 0\n"
    expect send("a", "UNSUB x") == "OK\n"
    expect send("owner", "SUSPEND a x") == "ERR no_such_subscription\n"

    order(["RESUME a x"])
    expect send("a", "SUB x low") == "RESUMED x\nOK\n"
    expect send("sensor", "PUB x") == "OK 1\n"
    expect send("owner", "RESUME a x") == "ERR not_suspended\n"
  })
}

test "SUSPEND leaves a loop's cut that loop's" {
  with_defaults(() => {
    expect settled_garden([saver, soil, high_valve], "on").lines("owner")[0] == soil_cut
    order(["SUSPEND soil sprinklers/state"])
    expect receive("soil") == "" and send_all("owner", ["LOOPS"]) == ["OK 1", soil_cut]

    order(["RESUME soil sprinklers/state"])
    expect receive("soil") == "RESUMED sprinklers/state\n"
    expect send_all("owner", ["LOOPS", "RESUME 1"]) == ["OK 0", "ERR no_such_loop"]
  })
}

test "a cut by hand takes no loop number" {
  with_defaults(() => {
    var garden = Garden { scripts: [saver, soil, high_valve] }
    for client in ["owner", "sensor"] { sign_in(client) }
    for script in garden.scripts { subscribe(script.client, script.subscription) }
    order(["SUSPEND saver sprinklers/state"])
    garden.send("sensor", "PUB sprinklers/set on")
    garden.settle()
    expect garden.lines("valve") == ["MSG 1 sprinklers/set sprinklers/set on"]
    expect send("owner", "RESUME 1") == "ERR no_such_loop\n"

    order(["RESUME saver sprinklers/state"])
    garden.send("sensor", "PUB sprinklers/set on")
    garden.settle()
    expect garden.report() == [soil_cut, "valve 24", "soil 26", "valve 27", "saver 28"]
  })
}

test "a SUSPEND or a RESUME that's refused changes nothing" {
  with_defaults(() => {
    subscribe_to_x()
    for (command, reason) in [
      ("SUSPEND a *", "filter"),
      ("RESUME a *", "filter"),
      ("RESUME a x/#/y", "filter"),
      ("SUSPEND a", "arguments"),
      ("SUSPEND a x y", "arguments"),
      ("RESUME a x y", "arguments"),
      ("RESUME a", "number"),
    ] {
      for client in ["owner", "a"] { expect send(client, command) == "ERR {reason}\n" }
    }

    for command in ["SUSPEND a x", "SUSPEND nobody x", "RESUME a x"] {
      expect send("a", command) == "ERR owner_only\n"
    }

    for link in ["a y", "a #", "nobody x"] {
      expect send("owner", "SUSPEND {link}") == "ERR no_such_subscription\n"
    }

    for link in ["a x", "nobody x"] {
      expect send("owner", "RESUME {link}") == "ERR not_suspended\n"
    }

    expect send("sensor", "PUB x") == "OK 1\n"
  })
}

test "a cut by hand is no rule, and a restart forgets it" {
  with_data(() => {
    subscribe_to_x()
    order(["SUSPEND a x"])
    expect listed_rules() == ["OK 0"]
    start([])
    for client in ["owner", "sensor", "a"] { close(client) }
    subscribe_to_x()
    expect send("sensor", "PUB x") == "OK 1\n"
  })
}

test "a cut by hand holds one of its client's 100 places, until it's resumed" {
  with_defaults(() => {
    subscribe_to_x()
    order(["SUSPEND a x"])
    expect send("a", "UNSUB x") == "SUSPENDED x\nOK\n"
    expect send("a", List.filled_by(100, i => "SUB bed/{i} low").join("\n"))
      == "OK\n".repeat(99) + "ERR too_many\n"
    order(["RESUME a x"])
    expect send("a", "SUB bed/99 low") == "RESUMED x\nOK\n"
  })
}

test "not even the owner can suspend an essential subscription" {
  with_defaults(() => {
    subscribe_to_x()
    (client, raise, lower) =
      each(("a", "SUB x essential", "SUB x low"), ("owner", "RANK a * essential", "CLEAR a *"))
    expect send(client, raise) == "OK\n"
    expect send("owner", "SUSPEND a x") == "ERR essential\n"
    expect send("sensor", "PUB x") == "OK 1\n" and receive("a") == "MSG 1 x x\n"

    // The refusal left nothing behind.
    expect send(client, lower) == "OK\n" and send("sensor", "PUB x") == "OK 1\n"
  })
}

test "a cut by hand is overridden while its subscription is essential" {
  with_defaults(() => {
    subscribe_to_x()
    order(["SUSPEND a x"])
    expect send("a", "SUB x essential") == "SUSPENDED x\nOK\n"
    expect send_all("owner", ["SUSPEND a x", "LOOPS", "SUBS"]) == [
      "OVERRIDDEN - a x",
      "ERR essential",
      "OK 0",
      "OK 1",
      "SUBSCRIPTION a x essential essential 8 200 overridden",
    ]
    expect send("sensor", "PUB x") == "OK 1\n"
    expect send("a", "SUB x low") == "MSG 1 x x\nOK suspended\n"

    order(["RANK a x essential"])
    expect send("sensor", "PUB x") == "OK 1\n"
    order(["CLEAR a x"])
    expect send("sensor", "PUB x") == "OK 0\n"
    expect receive("a") == "RESUMED x\nMSG 2 x x\nSUSPENDED x\n"
  })
}

test "the owner can manage a subscription of its own" {
  with_defaults(() => {
    for client in ["owner", "a"] { sign_in(client) }
    for (command, reply) in [
      ("SUB x low", "OK\n"),
      ("SUSPEND owner x", "OK\nSUSPENDED x\n"),
      ("SUB x essential", "OK\nOVERRIDDEN - owner x\n"),
      ("SUB x low", "OK suspended\n"),
      ("RANK owner * essential", "OK\nRESUMED x\n"),
      ("CLEAR owner *", "OK\nSUSPENDED x\n"),
      ("RESUME owner x", "OK\nRESUMED x\n"),
    ] {
      expect send("owner", command) == reply
    }

    expect receive("a") == ""
  })
}

test "in an owner's command, # names just that filter" {
  with_defaults(() => {
    subscribe_to_x()
    expect send("a", "SUB # low") == "OK\n"
    order(["RANK a # high", "SUSPEND a #"])
    expect receive("a") == "SUSPENDED #\n"
    expect send_all("owner", ["SUBS"]) == [
      "OK 2",
      "SUBSCRIPTION a # low high 8 200 suspended",
      "SUBSCRIPTION a x low low 8 200 active",
    ]
    expect send("owner", "PUB x") == "OK 1\n" and receive("a") == "MSG 1 x x\n"
    expect send("owner", "PUB y") == "OK 0\n" and receive("a") == ""
  })
}

test "when the owner suspends as others publish, no message follows SUSPENDED, and no other is lost" {
  with_defaults(() => {
    subscribe_to_x()
    subscribe("b", "x low")
    sign_in("soil")
    commands = [("sensor", "PUB x\nPUB x"), ("owner", "SUSPEND a x"), ("soil", "PUB x\nPUB x")]
    replies = simulate(only: [], () => tasks.map(commands, it => send(it.0, it.1)))
    heard = receive("a")
    expect replies[1] == "OK\n" and heard.ends_with("SUSPENDED x\n")
    expect heard.count("MSG ") == replies.sum(reply => reply.count("OK 2\n"))
    expect receive("b").count("MSG ") == 4
  })
}

// ## Saving

const rules_path = "hub/rules/rules.json"

test "rules outlast a restart, even those of a client that has left TOKENS" {
  with_data(() => {
    sign_in("owner")
    order([
      "RANK saver sprinklers/state low",
      "ALLOW fade * 20 200",
      "RANK soil * high",
      "CLEAR soil *",
    ])
    if each(true, false) { kill() } else { power_loss() }

    restart_for_owner()
    saved: List<Text> = ["OK 2", "RULE fade * - 20 200", "RULE saver sprinklers/state low - -"]
    expect listed_rules() == saved
    close("owner")
    expect settled_garden([saver, soil, valve], "on").suspended() == ["saver"]

    restart_for_owner(["TOKENS=owner:{token("owner")},saver:{token("saver")}"])
    expect send("owner", "LOOPS") == "OK 0\n" and listed_rules() == saved
    expect send_all("owner", ["ALLOW fade * 9 200", "CLEAR fade *"]) == ["ERR no_such_client", "OK"]

    restart_for_owner(["--listen", "127.0.0.1:8090"])
    expect listed_rules() == ["OK 0"]
  })
}

test "of the owner's commands in one write, just those before a bad line are run and saved" {
  with_data(() => {
    sign_in("owner")
    subscribe("a", "x low")
    reply = write_bytes("owner", "RANK a x high\nRULES\nSUSPEND a x\nWATER\nRESUME a x\n", 1s)
    expect reply.bytes() == "OK\nOK 1\nRULE a x high - -\nOK\nBYE malformed\n" and reply.is_closed()
    expect receive("a") == "SUSPENDED x\n"
    expect send("a", "SUB x low") == "OK suspended\n"

    restart_for_owner()
    expect listed_rules() == ["OK 1", "RULE a x high - -"]
    close("a")
    subscribe("a", "x low")
  })
}

test "without --data, nothing is written" {
  with_defaults(() => {
    sign_in("owner")
    order(["RANK saver * low"])
    expect count_writes_containing("saver") == 0
    restart_for_owner()
    expect listed_rules() == ["OK 0"]
  })
}

test "the broker doesn't start on a plain file, or on rules that it can't understand" {
  scenarios.run(main, autostart: false, () => {
    (path, contents) = each(("hub/rules", "a file"), (rules_path, "nonsense"), (rules_path, ""))
    write_file(path, contents)
    since = checkpoint()
    start(["--listen", "127.0.0.1:8090", "--data", "hub/rules", "TOKENS=owner:{token("owner")}"])
    expect since.exit_codes() == [1] and since.was_logged("can't use the rules")
    expect read_file(path) == contents and since.output() == ""
  })
}

test "a change that the disk refuses changes nothing, and messages keep flowing" {
  with_data(() => {
    for client in ["owner", "sensor"] { sign_in(client) }
    subscribe("valve", "sprinklers/set essential")
    order(["RANK soil * high"])
    saved = listed_rules()

    // The last of these lets the new file take the old one's place first.
    set_disk_fault(each(:full, :error, :error_after(1), :error_after(2)))
    expect send("owner", each("RANK saver * low", "CLEAR soil *")) == "ERR not_saved\n"
    expect listed_rules() == saved
    expect send("sensor", "PUB sprinklers/set off") == "OK 1\n"
    expect receive("valve") == "MSG 1 sprinklers/set sprinklers/set off\n"

    set_disk_fault(:ok)
    if each(true, false) { restart_for_owner() }
    expect listed_rules() == saved
    order(["ALLOW soil * 1 2"])
    power_loss()
    restart_for_owner()
    expect listed_rules() == ["OK 1", "RULE soil * high 1 2"]
  })
}

fn only_rule(repeats: Int) -> List<Text> { ["OK 1", "RULE fade * - {repeats} 200"] }

test "whatever fails, a change that got OK is kept, and one that was refused isn't" {
  set_time_limit(120s)
  with_data(() => {
    sign_in("owner")
    order(["ALLOW fade * 0 200"])
    var possible: List<Int> = [0]
    simulate(() => {
      for repeats in 1..=2 {
        reply = send_and_await("owner", "ALLOW fade * {repeats} 200")
        if reply == "OK\n" {
          possible = [repeats]
        } else if reply != "ERR not_saved\n" {
          possible.push(repeats)  // The broker stopped before it could reply.
          break
        }
      }
    })

    close("owner")
    sign_in("owner")
    expect possible.any(repeats => listed_rules() == only_rule(repeats))
    power_loss()
    restart_for_owner()
    expect possible.any(repeats => listed_rules() == only_rule(repeats))
  })
}

test "changes from an owner who keeps signing in are saved one at a time" {
  with_data(() => {
    set_disk_fault(:slow(50ms))
    connections: List<Text> = ["one", "two", "three"]
    replies = simulate(only: [], () => {
      tasks.map_index(3, at => {
        wait(60ms * at)
        commands = "HELLO {token("owner")}\nRANK soil {connections[at]} low\nRANK soil * low\n"
        write_bytes_until(connections[at], commands, 5s, _ => false).bytes().utf8_lossy()
      })
    })

    set_disk_fault(:ok)
    sign_in("owner")
    listed = listed_rules()
    expect replies.any(reply => reply == "OK owner\nOK\nOK\n")
    for at, reply in replies {
      if reply.starts_with("OK owner\nOK\n") {
        expect listed.has("RULE soil {connections[at]} low - -")
      }
    }

    power_loss()
    restart_for_owner()
    expect listed_rules() == listed
  })
}

test "earlier replies and messages don't wait for a save" {
  with_data(() => {
    subscribe("owner", "x low")
    sign_in("sensor")
    set_disk_fault(:slow(2s))
    expect send("owner", "PING\nRANK soil * low\nPING") == "OK\n"
    expect send("sensor", "PUB x") == "OK 1\n" and receive("owner") == "MSG 1 x x\n"
    expect send_and_await("owner", "PING") == "OK\n".repeat(3)
  })
}

test "a save that a shutdown interrupts is finished, and gets its OK" {
  with_data(() => {
    sign_in("owner")
    set_disk_fault(:slow(200ms))
    (reply, _) = tasks.all(
      () => send_and_await("owner", "ALLOW fade * 1 200"),
      () => {
        wait(each(100ms, 300ms, 500ms))
        send_sigterm()
      },
    )

    expect reply.starts_with("OK\n")
    set_disk_fault(:ok)
    restart_for_owner()
    expect listed_rules() == only_rule(1)
  })
}
