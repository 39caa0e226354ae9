// Saving the owner's rules with --data, on a disk that may be slow, full or broken.
import tasks
import server/scenarios {
  close, count_writes_containing, kill, power_loss, send_sigterm, set_disk_fault, wait, write_bytes,
  write_bytes_until,
}
import ../main { token, with_data, with_defaults }
import ../testing/clients {
  listed_rules, order, receive, restart_for_owner, send, send_all, send_and_await, sign_in,
  subscribe,
}
import ../testing/garden { saver, settled_garden, soil, valve }

with scenarios

test "rules outlast a restart, even those of a client that has left TOKENS" {
  with_data(() => {
    sign_in("owner")
    order([
      "RANK saver sprinklers/state low",
      "ALLOW fade * 20 200",
      "RANK soil * high",
      "CLEAR soil *",
    ])
    if each(true, false) { kill() } else { power_loss() }

    restart_for_owner()
    saved: List<Text> = ["OK 2", "RULE fade * - 20 200", "RULE saver sprinklers/state low - -"]
    expect listed_rules() == saved
    close("owner")
    expect settled_garden([saver, soil, valve], "on").suspended() == ["saver"]

    restart_for_owner(["TOKENS=owner:{token("owner")},saver:{token("saver")}"])
    expect send("owner", "LOOPS") == "OK 0\n" and listed_rules() == saved
    expect send_all("owner", ["ALLOW fade * 9 200", "CLEAR fade *"]) == ["ERR no_such_client", "OK"]

    restart_for_owner(["--listen", "127.0.0.1:8090"])
    expect listed_rules() == ["OK 0"]
  })
}

test "of the owner's commands in one write, just those before a bad line are run and saved" {
  with_data(() => {
    sign_in("owner")
    subscribe("a", "x low")
    reply = write_bytes("owner", "RANK a x high\nRULES\nSUSPEND a x\nWATER\nRESUME a x\n", 1s)
    expect reply.bytes() == "OK\nOK 1\nRULE a x high - -\nOK\nBYE malformed\n" and reply.is_closed()
    expect receive("a") == "SUSPENDED x\n"
    expect send("a", "SUB x low") == "OK suspended\n"

    restart_for_owner()
    expect listed_rules() == ["OK 1", "RULE a x high - -"]
    close("a")
    subscribe("a", "x low")
  })
}

test "without --data, nothing is written" {
  with_defaults(() => {
    sign_in("owner")
    order(["RANK saver * low"])
    expect count_writes_containing("saver") == 0
    restart_for_owner()
    expect listed_rules() == ["OK 0"]
  })
}

test "a change that the disk refuses changes nothing, and messages keep flowing" {
  with_data(() => {
    for client in ["owner", "sensor"] { sign_in(client) }
    subscribe("valve", "sprinklers/set essential")
    order(["RANK soil * high"])
    saved = listed_rules()

    // The last of these lets the new file take the old one's place first.
    set_disk_fault(each(:full, :error, :error_after(1), :error_after(2)))
    expect send("owner", each("RANK saver * low", "CLEAR soil *")) == "ERR not_saved\n"
    expect listed_rules() == saved
    expect send("sensor", "PUB sprinklers/set off") == "OK 1\n"
    expect receive("valve") == "MSG 1 sprinklers/set sprinklers/set off\n"

    set_disk_fault(:ok)
    if each(true, false) { restart_for_owner() }
    expect listed_rules() == saved
    order(["ALLOW soil * 1 2"])
    power_loss()
    restart_for_owner()
    expect listed_rules() == ["OK 1", "RULE soil * high 1 2"]
  })
}

fn only_rule(repeats: Int) -> List<Text> { ["OK 1", "RULE fade * - {repeats} 200"] }

test "whatever fails, a change that got OK is kept, and one that was refused isn't" {
  set_time_limit(120s)
  with_data(() => {
    sign_in("owner")
    order(["ALLOW fade * 0 200"])
    var possible: List<Int> = [0]
    simulate(() => {
      for repeats in 1..=2 {
        reply = send_and_await("owner", "ALLOW fade * {repeats} 200")
        if reply == "OK\n" {
          possible = [repeats]
        } else if reply != "ERR not_saved\n" {
          possible.push(repeats)  // The broker stopped before it could reply.
          break
        }
      }
    })

    close("owner")
    sign_in("owner")
    expect possible.any(repeats => listed_rules() == only_rule(repeats))
    power_loss()
    restart_for_owner()
    expect possible.any(repeats => listed_rules() == only_rule(repeats))
  })
}

test "changes from an owner who keeps signing in are saved one at a time" {
  with_data(() => {
    set_disk_fault(:slow(50ms))
    connections: List<Text> = ["one", "two", "three"]
    replies = simulate(only: [], () => {
      tasks.map_index(3, at => {
        wait(60ms * at)
        commands = "HELLO {token("owner")}\nRANK soil {connections[at]} low\nRANK soil * low\n"
        write_bytes_until(connections[at], commands, 5s, _ => false).bytes().utf8_lossy()
      })
    })

    set_disk_fault(:ok)
    sign_in("owner")
    listed = listed_rules()
    expect replies.any(reply => reply == "OK owner\nOK\nOK\n")
    for at, reply in replies {
      if reply.starts_with("OK owner\nOK\n") {
        expect listed.has("RULE soil {connections[at]} low - -")
      }
    }

    power_loss()
    restart_for_owner()
    expect listed_rules() == listed
  })
}

test "earlier replies and messages don't wait for a save" {
  with_data(() => {
    subscribe("owner", "x low")
    sign_in("sensor")
    set_disk_fault(:slow(2s))
    expect send("owner", "PING\nRANK soil * low\nPING") == "OK\n"
    expect send("sensor", "PUB x") == "OK 1\n" and receive("owner") == "MSG 1 x x\n"
    expect send_and_await("owner", "PING") == "OK\n".repeat(3)
  })
}

test "a save that a shutdown interrupts is finished, and gets its OK" {
  with_data(() => {
    sign_in("owner")
    set_disk_fault(:slow(200ms))
    (reply, _) = tasks.all(
      () => send_and_await("owner", "ALLOW fade * 1 200"),
      () => {
        wait(each(100ms, 300ms, 500ms))
        send_sigterm()
      },
    )

    expect reply.starts_with("OK\n")
    set_disk_fault(:ok)
    restart_for_owner()
    expect listed_rules() == only_rule(1)
  })
}
