// What a loop's cut does, and what the owner sees of it.
import tasks
import server/scenarios { close, wait }
import ../main { with_defaults, with_repeats }
import ../testing/clients { receive, send, send_all, sign_in, subscribe }
import ../testing/garden { fight_over_sprinklers }
import ../testing/received { message_ids }

with scenarios

test "after a cut, everything but the suspended subscription keeps flowing" {
  with_repeats(1, () => {
    fight_over_sprinklers()
    subscribe("valve", "sprinklers/+ essential")
    expect send("soil", "SUB rain low") == "OK\n"
    expect send("saver", "PUB sprinklers/off\nPUB rain") == "OK 1\nOK 1\n"
    expect send("soil", "PUB sprinklers/on") == "MSG 7 rain rain\nOK 2\n"
    expect receive("valve")
      == "MSG 6 sprinklers/+ sprinklers/off\nMSG 9 sprinklers/+ sprinklers/on\n"
  })
}

test "a cut outlasts UNSUB and the connection, but yields if the link becomes essential" {
  with_repeats(1, () => {
    fight_over_sprinklers()
    expect send("soil", "UNSUB sprinklers/off\nSUB sprinklers/off high") == "OK\nOK suspended\n"
    close("soil")
    sign_in("soil")
    expect send("soil", "SUB sprinklers/off low") == "OK suspended\n"
    expect send("saver", "PUB sprinklers/off") == "OK 0\n"

    expect send("soil", "SUB sprinklers/off essential") == "OK\n"
    expect send("saver", "PUB sprinklers/off") == "OK 1\n"
  })
}

test "a cut holds one of its client's 100 places" {
  with_repeats(1, () => {
    fight_over_sprinklers()
    expect send("soil", "UNSUB sprinklers/off") == "OK\n"
    expect send("soil", List.filled_by(100, i => "SUB bed/{i} low").join("\n"))
      == "OK\n".repeat(99) + "ERR too_many\n"
    expect send("soil", "SUB sprinklers/off low") == "OK suspended\n"
  })
}

// ## The owner

const fight_line = "LOOP 1 repeating suspended soil sprinklers/off\n"

const override_notice = "OVERRIDDEN 1 soil sprinklers/off\n"

const fight_report = fight_line
  + "STEP 1/2 saver sprinklers/on high 3 sprinklers/on dry\n"
  + "STEP 2/2 soil sprinklers/off low 4 sprinklers/off drought\n"

test "the owner is shown the cycle at once, and nobody else is" {
  with_repeats(1, () => {
    sign_in("owner")
    sign_in("logger")
    fight_over_sprinklers()
    expect receive("owner") == fight_report
    expect send("logger", each("LOOPS", "SHOW 1", "RESUME 1")) == "ERR owner_only\n"
    expect send("saver", "PUB sprinklers/off") == "OK 0\n"
  })
}

test "README.md's example runs as it's shown" {
  with_repeats(1, () => {
    for client in ["owner", "saver", "soil"] { sign_in(client) }
    wait(1m)

    (on, off) = ("sprinklers/on dry", "sprinklers/off drought")
    turns: List<(Text, Text, Text, Text)> = [
      ("saver", "SUB sprinklers/on high", "OK\n", ""),
      ("soil", "SUB sprinklers/off low", "OK\n", ""),
      ("soil", "PUB {on}", "OK 1\n", "MSG 1 sprinklers/on {on}\n"),
      ("saver", "REACT 1 {off}", "OK 1\n", "MSG 2 sprinklers/off {off}\n"),
      ("soil", "REACT 2 {on}", "OK 1\n", "MSG 3 sprinklers/on {on}\n"),
      ("saver", "REACT 3 {off}", "OK 1\n", "MSG 4 sprinklers/off {off}\n"),
      ("soil", "REACT 4 {on}", "OK 1\nSUSPENDED sprinklers/off\n", "MSG 5 sprinklers/on {on}\n"),
      ("saver", "REACT 5 {off}", "OK 0\n", ""),
    ]
    for (client, command, reply, heard) in turns {
      expect send(client, command) == reply
      expect receive(if client == "soil" { "saver" } else { "soil" }) == heard
    }

    expect receive("owner") == fight_report
    expect send("owner", "RESUME 1") == "OK\n" and receive("soil") == "RESUMED sprinklers/off\n"
  })
}

test "an owner who was away can look at a loop, and resume its subscription" {
  with_repeats(1, () => {
    fight_over_sprinklers()
    sign_in("owner")
    expect send("owner", "LOOPS") == "OK 1\n{fight_line}"
    expect send("owner", "SHOW 1") == "OK 3\n{fight_report}"
    expect send("owner", "RESUME 1") == "OK\n"
    expect send("owner", "LOOPS\nSHOW 1\nRESUME 1") == "OK 0\nERR no_such_loop\nERR no_such_loop\n"

    expect send("saver", "PUB sprinklers/off") == "OK 1\n"
    expect receive("soil") == "RESUMED sprinklers/off\nMSG 6 sprinklers/off sprinklers/off\n"
  })
}

test "the owner can resume a loop's cut by its client and filter, whatever has become of them" {
  with_repeats(1, () => {
    fight_over_sprinklers()
    command = each("PING", "UNSUB sprinklers/off", "SUB sprinklers/off essential", "")
    if command == "" { close("soil") } else { expect send("soil", command) == "OK\n" }

    sign_in("owner")
    expect send("saver", "RESUME soil sprinklers/off") == "ERR owner_only\n"
    expect send_all("owner", ["RESUME soil #", "RESUME saver sprinklers/off", "LOOPS"])[..3]
      == ["ERR not_suspended", "ERR not_suspended", "OK 1"]
    expect send_all("owner", ["RESUME soil sprinklers/off", "LOOPS", "RESUME 1"])
      == ["OK", "OK 0", "ERR no_such_loop"]

    if command == "" {
      sign_in("soil")
    } else {
      expect receive("soil") == "RESUMED sprinklers/off\n"
    }

    expect send("soil", "SUB sprinklers/off low") == "OK\n"
    expect send("saver", "PUB sprinklers/off") == "OK 1\n"
  })
}

test "a script can't end its cut by being essential for a while" {
  with_repeats(1, () => {
    fight_over_sprinklers()
    sign_in("owner")
    expect send("soil", "SUB sprinklers/off essential") == "OK\n"
    expect receive("owner") == override_notice
    overridden = "LOOP 1 repeating suspended soil sprinklers/off overridden\n"
    expect send("owner", "LOOPS") == "OK 1\n{overridden}"
    expect send("owner", "SHOW 1").starts_with("OK 3\n{overridden}STEP 1/2 ")

    if each(false, true) {
      close("soil")
      sign_in("soil")
    }

    expect send("soil", "SUB sprinklers/off low") == "OK suspended\n"
    expect send("saver", "PUB sprinklers/off") == "OK 0\n"
    expect send("owner", "LOOPS") == "OK 1\n{fight_line}"
  })
}

test "the owner can resume a subscription while it's essential" {
  with_repeats(1, () => {
    fight_over_sprinklers()
    sign_in("owner")
    expect send("soil", "SUB sprinklers/off essential") == "OK\n"
    expect send("owner", "RESUME 1\nLOOPS") == "{override_notice}OK\nOK 0\n"
    expect send("soil", "SUB sprinklers/off low") == "RESUMED sprinklers/off\nOK\n"
  })
}

test "the owner is told each time that a SUB makes a cut overridden" {
  with_defaults(() => {
    subscribe("a", "x normal")
    for client in ["owner", "sensor"] { sign_in(client) }

    // The script answers each message three times, in the order that they came.
    expect send("sensor", "PUB x") == "OK 1\n"
    var ids = message_ids(receive("a")), heard = 0
    while not ids.is_empty() {
      heard += ids.size
      ids = message_ids(send("a", ids.flat_map(id => List.filled(3, "REACT {id} x")).join("\n")))
    }

    expect heard == 201
    expect receive("owner") == "LOOP 1 multiplying suspended a x\nSTEP 1/1 a x normal 67 x\n"

    expect send("a", "SUB x essential\nSUB x essential") == "OK\nOK\n"
    expect receive("owner") == "OVERRIDDEN 1 a x\n"
    _ = send("a", each("SUB x low", "UNSUB x"))
    expect send("a", "SUB x/# essential") == "OK\n" and receive("owner") == ""
    expect send("a", "SUB x essential") == "OK\n"
    expect receive("owner") == "OVERRIDDEN 1 a x\n"
  })
}

test "when two scripts close the same loop at once, it's cut once" {
  with_repeats(1, () => {
    sign_in("owner")
    subscribe("soil", "to/soil normal")
    subscribe("saver", "to/saver normal")
    _ = send("owner", "PUB to/soil\nPUB to/saver")

    // Two chains go round together, one starting at each script, and use up their repeats.
    for round in 0..3 {
      (to_soil, to_saver) = if round == 0 { (1, 2) } else { (2 * round + 2, 2 * round + 1) }
      expect send("soil", "REACT {to_soil} to/saver").ends_with("OK 1\n")
      expect send("saver", "REACT {to_saver} to/soil").ends_with("OK 1\n")
    }

    expect send("owner", "LOOPS") == "OK 0\n"
    simulate(only: [], () => {
      _ = tasks.all(() => send("soil", "REACT 8 to/saver"), () => send("saver", "REACT 7 to/soil"))
    })

    expect receive("owner").count("LOOP ") == 1
  })
}
