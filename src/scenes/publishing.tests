// Subscribing and publishing, where there's no loop.
import tasks
import server/scenarios { close }
import ../main { token, with_repeats }
import ../testing/clients { receive, send, sign_in, subscribe }

with scenarios

test "each matching subscription gets its own copy of a message" {
  with_repeats(1, () => {
    subscribe("valve", "garden/sprinklers essential")
    subscribe("logger", "# low")
    expect send("logger", "SUB garden/+ low") == "OK\n"
    sign_in("soil")

    expect send("soil", "PUB garden/sprinklers on  for 5 min ") == "OK 3\n"
    expect receive("valve") == "MSG 1 garden/sprinklers garden/sprinklers on  for 5 min \n"
    expect receive("logger")
      == "MSG 2 # garden/sprinklers on  for 5 min \nMSG 3 garden/+ garden/sprinklers on  for 5 min \n"
    expect send("logger", "PUB doorbell") == "OK 1\nMSG 4 # doorbell\n"
    expect receive("valve") == ""
  })
}

test "the longest line makes a MSG that's longer only by an id and a filter" {
  with_repeats(1, () => {
    topic = "x".repeat(128)
    subscribe("valve", "{topic} essential")
    sign_in("soil")
    expect send("soil", "PUB {topic} ".pad_end(4_096, 'y')) == "OK 1\n"

    // README.md's figure allows for an id of 19 digits, and this one has 1.
    expect receive("valve").trim_end().size == 4_245 - 18
  })
}

test "a reaction is delivered even if its cause isn't known, and its sender is told" {
  with_repeats(1, () => {
    subscribe("soil", "garden/soil normal")
    subscribe("valve", "garden/sprinklers essential")
    expect send("soil", "PUB garden/soil dry") == "OK 1\nMSG 1 garden/soil garden/soil dry\n"
    expect send("soil", "REACT 1 garden/sprinklers on") == "OK 1\n"
    expect send("soil", "REACT 2 garden/sprinklers off") == "OK 1 untraced\n"
    expect send("soil", "REACT {each("one", "-1", "9".repeat(20))} garden on") == "ERR number\n"
    expect receive("valve").lines().size == 2
  })
}

test "a subscription ends with UNSUB, or with its connection" {
  with_repeats(1, () => {
    subscribe("logger", "# low")
    match each(0, 1, 2) {
      0 => expect send("logger", "UNSUB #") == "OK\n"
      1 => close("logger")
      else => expect send("logger again", "HELLO {token("logger")}") == "OK logger\n"
    }

    sign_in("soil")
    expect send("soil", "PUB garden/soil dry") == "OK 0\n"
  })
}

test "a mistaken command is refused, and the connection stays open" {
  with_repeats(1, () => {
    sign_in("soil")
    expect send("soil", "SUB garden") == "ERR arguments\n"
    expect send("soil", "SUB #/garden low") == "ERR filter\n"
    expect send("soil", "SUB garden vital") == "ERR importance\n"
    expect send("soil", "PUB garden/+ on") == "ERR topic\n"
    expect send("soil", "PUB garden on\rMSG 1 # door open") == "ERR payload\n"
    expect send("soil", "PUB garden 21 °C") == "OK 0\n"
  })
}

test "a client may have 100 subscriptions" {
  with_repeats(1, () => {
    sign_in("soil")
    expect send("soil", List.filled_by(101, i => "SUB bed/{i} low").join("\n"))
      == "OK\n".repeat(100) + "ERR too_many\n"
    expect send("soil", "SUB bed/0 high") == "OK\n"
    subscribe("valve", "bed/0 essential")
  })
}

test "when clients publish at once, each message arrives once and in its sender's order" {
  with_repeats(1, () => {
    subscribe("logger", "# low")
    senders: List<Text> = ["sensor", "saver", "soil"]
    for sender in senders { sign_in(sender) }

    replies = simulate(only: [], () => {
      tasks.map(senders, sender => send(sender, "PUB {sender} first\nPUB {sender} second"))
    })

    expect replies.all(reply => reply == "OK 1\nOK 1\n")

    lines = receive("logger").lines()
    expect lines.size == 6
    for sender in senders {
      own = lines.filter(line => line.contains(sender))
      expect own is [first, second] and first.ends_with("first") and second.ends_with("second")
    }
  })
}
