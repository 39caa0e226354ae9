// These tests run the real main on a simulated network and clock.
import tasks
import server/scenarios { checkpoint, close, send_sigterm, start, wait, write_bytes }

with scenarios

const clients: List<Text> = ["owner", "sensor", "saver", "soil", "valve", "logger"]

fn token(client: Str) -> Text { "{client}-0123456789abcdef" }

fn with_broker(scenario: fn()) {
  tokens = clients.map(client => "{client}:{token(client)}").join(",")
  settings: List<Text> = ["--listen", "127.0.0.1:8090", "--repeats", "1", "TOKENS={tokens}"]
  scenarios.run(main, settings: settings.map(setting => setting[..]), scenario)
}

// Sends a line on the named connection, which stays open, and returns what arrives within a second.
fn send(connection: Str, line: Str) -> Text {
  write_bytes(connection, "{line}\n", 1s).bytes().utf8_lossy()
}

fn receive(connection: Str) -> Text { write_bytes(connection, "", 1s).bytes().utf8_lossy() }

// Signs a client in, on a connection that has its name.
fn sign_in(client: Str) {
  expect send(client, "HELLO {token(client)}") == "OK {client}\n"
}

fn subscribe(client: Str, arguments: Str) {
  sign_in(client)
  expect send(client, "SUB {arguments}") == "OK\n"
}

// ## Connections

test "nothing is run without a known token" {
  with_broker(() => {
    first_line = each("HELLO wrong", "HELLO ", "HELLO owner", "PING")
    reply = write_bytes("stranger", "{first_line}\nPING\n", 1s)
    expect reply.bytes() == "BYE denied\n" and reply.is_closed()
  })
}

test "a line that isn't a command closes the connection" {
  with_broker(() => {
    sign_in("soil")
    reply = write_bytes("soil", "PING\nWATER\nPING\n", 1s)
    expect reply.bytes() == "OK\nBYE malformed\n" and reply.is_closed()

    sign_in("valve")
    expect send("valve", "x".repeat(4_097)) == "BYE too_long\n"
  })
}

test "only a client that has signed in may stay silent" {
  with_broker(() => {
    sign_in("valve")
    expect receive("stranger") == ""
    wait(5m)
    expect write_bytes("stranger", "", 1s).is_closed()
    expect send("valve", "PING") == "OK\n"
  })
}

test "a client that signs in again replaces its old connection" {
  with_broker(() => {
    sign_in("valve")
    expect send("valve again", "HELLO {token("valve")}") == "OK valve\n"
    expect receive("valve") == "BYE replaced\n"
    expect send("valve again", "PING") == "OK\n"
  })
}

test "a shutdown doesn't wait for an idle client" {
  with_broker(() => {
    sign_in("valve")
    since = checkpoint()
    send_sigterm()
    expect since.exit_codes() == [0]
    expect checkpoint().at - since.at < 1000
    expect receive("valve") == "BYE stopping\n"
  })
}

// ## Publishing

test "each matching subscription gets its own copy of a message" {
  with_broker(() => {
    subscribe("valve", "garden/sprinklers essential")
    subscribe("logger", "# low")
    expect send("logger", "SUB garden/+ low") == "OK\n"
    sign_in("soil")

    expect send("soil", "PUB garden/sprinklers on  for 5 min ") == "OK 3\n"
    expect receive("valve") == "MSG 1 garden/sprinklers garden/sprinklers on  for 5 min \n"
    expect receive("logger")
      == "MSG 2 # garden/sprinklers on  for 5 min \nMSG 3 garden/+ garden/sprinklers on  for 5 min \n"
    expect send("logger", "PUB doorbell") == "OK 1\nMSG 4 # doorbell\n"
    expect receive("valve") == ""
  })
}

test "a reaction is delivered even if its cause isn't known, and its sender is told" {
  with_broker(() => {
    subscribe("soil", "garden/soil normal")
    subscribe("valve", "garden/sprinklers essential")
    expect send("soil", "PUB garden/soil dry") == "OK 1\nMSG 1 garden/soil garden/soil dry\n"
    expect send("soil", "REACT 1 garden/sprinklers on") == "OK 1\n"
    expect send("soil", "REACT 2 garden/sprinklers off") == "OK 1 untraced\n"
    expect send("soil", "REACT {each("one", "-1", "9".repeat(20))} garden on") == "ERR number\n"
    expect receive("valve").lines().size == 2
  })
}

test "a subscription ends with UNSUB, or with its connection" {
  with_broker(() => {
    subscribe("logger", "# low")
    match each(0, 1, 2) {
      0 => expect send("logger", "UNSUB #") == "OK\n"
      1 => close("logger")
      else => expect send("logger again", "HELLO {token("logger")}") == "OK logger\n"
    }

    sign_in("soil")
    expect send("soil", "PUB garden/soil dry") == "OK 0\n"
  })
}

test "a mistaken command is refused, and the connection stays open" {
  with_broker(() => {
    sign_in("soil")
    expect send("soil", "SUB garden") == "ERR arguments\n"
    expect send("soil", "SUB #/garden low") == "ERR filter\n"
    expect send("soil", "SUB garden vital") == "ERR importance\n"
    expect send("soil", "PUB garden/+ on") == "ERR topic\n"
    expect send("soil", "PUB garden on\rMSG 1 # door open") == "ERR payload\n"
    expect send("soil", "PUB garden 21 °C") == "OK 0\n"
  })
}

test "a client may have 100 subscriptions" {
  with_broker(() => {
    sign_in("soil")
    expect send("soil", List.filled_by(101, i => "SUB bed/{i} low").join("\n"))
      == "OK\n".repeat(100) + "ERR too_many\n"
    expect send("soil", "SUB bed/0 high") == "OK\n"
    subscribe("valve", "bed/0 essential")
  })
}

test "a client that stops reading is dropped, and holds nobody up" {
  with_broker(() => {
    subscribe("logger", "# low")
    subscribe("valve", "garden/sprinklers essential")
    sign_in("sensor")
    replies =
      send("sensor", List.filled(1_200, "PUB camera {"x".repeat(4_000)}").join("\n")).lines()
    expect replies.size == 1_200 and replies[1_000] == "OK 1" and replies.last() == "OK 0"

    expect send("sensor", "PUB garden/sprinklers off") == "OK 1\n"
    expect receive("valve").ends_with(" garden/sprinklers off\n")

    lines = receive("logger").lines()
    expect lines.last() == "BYE slow" and lines.size - 1 == replies.count(reply => reply == "OK 1")
  })
}

test "when clients publish at once, each message arrives once and in its sender's order" {
  with_broker(() => {
    subscribe("logger", "# low")
    senders: List<Text> = ["sensor", "saver", "soil"]
    for sender in senders { sign_in(sender) }

    replies = simulate(only: [], () => {
      tasks.map(senders, sender => send(sender, "PUB {sender} first\nPUB {sender} second"))
    })

    expect replies.all(reply => reply == "OK 1\nOK 1\n")

    lines = receive("logger").lines()
    expect lines.size == 6
    for sender in senders {
      own = lines.filter(line => line.contains(sender))
      expect own is [first, second] and first.ends_with("first") and second.ends_with("second")
    }
  })
}

// ## Loops

// Two scripts fight over the sprinklers, until the broker suspends the one that waters dry soil.
fn fight_over_sprinklers() {
  subscribe("soil", "sprinklers/off low")
  subscribe("saver", "sprinklers/on high")
  expect send("soil", "PUB sprinklers/on dry") == "OK 1\n"
  expect send("saver", "REACT 1 sprinklers/off drought").ends_with("OK 1\n")
  expect send("soil", "REACT 2 sprinklers/on dry").ends_with("OK 1\n")
  expect send("saver", "REACT 3 sprinklers/off drought").ends_with("OK 1\n")
  expect send("soil", "REACT 4 sprinklers/on dry").ends_with("OK 1\nSUSPENDED sprinklers/off\n")
  expect receive("saver") == "MSG 5 sprinklers/on sprinklers/on dry\n"
  expect send("saver", "REACT 5 sprinklers/off drought") == "OK 0\n"
}

test "after a cut, everything but the suspended subscription keeps flowing" {
  with_broker(() => {
    fight_over_sprinklers()
    subscribe("valve", "sprinklers/+ essential")
    expect send("soil", "SUB rain low") == "OK\n"
    expect send("saver", "PUB sprinklers/off\nPUB rain") == "OK 1\nOK 1\n"
    expect send("soil", "PUB sprinklers/on") == "MSG 7 rain rain\nOK 2\n"
    expect receive("valve")
      == "MSG 6 sprinklers/+ sprinklers/off\nMSG 9 sprinklers/+ sprinklers/on\n"
  })
}

test "a suspension outlasts UNSUB and the connection, but ends if the link becomes essential" {
  with_broker(() => {
    fight_over_sprinklers()
    expect send("soil", "UNSUB sprinklers/off\nSUB sprinklers/off high") == "OK\nOK suspended\n"
    close("soil")
    sign_in("soil")
    expect send("soil", "SUB sprinklers/off low") == "OK suspended\n"
    expect send("saver", "PUB sprinklers/off") == "OK 0\n"

    expect send("soil", "SUB sprinklers/off essential") == "OK\n"
    expect send("saver", "PUB sprinklers/off") == "OK 1\n"
  })
}

test "a suspension holds one of its client's 100 places" {
  with_broker(() => {
    fight_over_sprinklers()
    expect send("soil", "UNSUB sprinklers/off") == "OK\n"
    expect send("soil", List.filled_by(100, i => "SUB bed/{i} low").join("\n"))
      == "OK\n".repeat(99) + "ERR too_many\n"
    expect send("soil", "SUB sprinklers/off low") == "OK suspended\n"
  })
}

// ## The owner

const fight_line = "LOOP 1 repeating suspended soil sprinklers/off\n"

const fight_report = fight_line
  + "STEP 1/2 saver sprinklers/on high 3 sprinklers/on dry\n"
  + "STEP 2/2 soil sprinklers/off low 4 sprinklers/off drought\n"

test "the owner is shown the cycle at once, and nobody else is" {
  with_broker(() => {
    sign_in("owner")
    sign_in("logger")
    fight_over_sprinklers()
    expect receive("owner") == fight_report
    expect send("logger", each("LOOPS", "SHOW 1", "RESUME 1")) == "ERR owner_only\n"
    expect send("saver", "PUB sprinklers/off") == "OK 0\n"
  })
}

test "an owner who was away can look at a loop, and resume its subscription" {
  with_broker(() => {
    fight_over_sprinklers()
    sign_in("owner")
    expect send("owner", "LOOPS") == "OK 1\n{fight_line}"
    expect send("owner", "SHOW 1") == "OK 3\n{fight_report}"
    expect send("owner", "RESUME 1") == "OK\n"
    expect send("owner", "LOOPS\nSHOW 1\nRESUME 1") == "OK 0\nERR no_such_loop\nERR no_such_loop\n"

    expect send("saver", "PUB sprinklers/off") == "OK 1\n"
    expect receive("soil") == "RESUMED sprinklers/off\nMSG 6 sprinklers/off sprinklers/off\n"
  })
}

test "the owner is told of a loop that's too essential to cut" {
  with_broker(() => {
    sign_in("owner")
    subscribe("valve", "valve essential")
    _ = send("valve", "PUB valve {"é".repeat(50)}")
    for id in 1..5 {
      expect send("valve", "REACT {id} valve x{"é".repeat(50)}").starts_with("OK 1\nMSG {id + 1} ")
    }

    // The report has the payload's first 80 bytes, less any character that they'd split.
    expect receive("owner")
      == "LOOP 1 repeating uncut\nSTEP 1/1 valve valve essential 2 valve x{"é".repeat(39)}\n"
    expect send("owner", "RESUME 1\nLOOPS") == "ERR not_cut\nOK 1\nLOOP 1 repeating uncut\n"
  })
}

test "when two scripts close the same loop at once, it's cut once" {
  with_broker(() => {
    sign_in("owner")
    subscribe("soil", "to/soil normal")
    subscribe("saver", "to/saver normal")
    _ = send("owner", "PUB to/soil\nPUB to/saver")

    // Two chains go round together, one starting at each script, and use up their repeats.
    for round in 0..3 {
      (to_soil, to_saver) = if round == 0 { (1, 2) } else { (2 * round + 2, 2 * round + 1) }
      expect send("soil", "REACT {to_soil} to/saver").ends_with("OK 1\n")
      expect send("saver", "REACT {to_saver} to/soil").ends_with("OK 1\n")
    }

    expect send("owner", "LOOPS") == "OK 0\n"
    simulate(only: [], () => {
      _ = tasks.all(() => send("soil", "REACT 8 to/saver"), () => send("saver", "REACT 7 to/soil"))
    })

    expect receive("owner").count("LOOP ") == 1
  })
}

test "the broker doesn't start without an owner, or with a name that isn't a word" {
  scenarios.run(main, autostart: false, () => {
    since = checkpoint()
    tokens = each("soil:{token("soil")}", "owner:{token("owner")},dry soil:{token("soil")}")
    start(["--listen", "127.0.0.1:8090", "TOKENS={tokens}"])
    expect since.exit_codes() == [2]
  })
}
