// Clients that fall behind in reading.
import server/scenarios { close, wait }
import ../main { token, with_data, with_defaults, with_repeats }
import ../testing/clients {
  dial, order, read_waiting, receive, say, send, send_all, sign_in, subscribe,
}
import ../testing/floods { flood, frame, frame_lines }

with scenarios

test "a client that stops reading is dropped, and holds nobody up" {
  with_repeats(1, () => {
    subscribe("logger", "# low")
    subscribe("valve", "garden/sprinklers essential")
    sign_in("sensor")
    replies =
      send("sensor", List.filled(1_200, "PUB camera {"x".repeat(4_000)}").join("\n")).lines()
    expect replies.size == 1_200 and replies[1_000] == "OK 1" and replies.last() == "OK 0"

    expect send("sensor", "PUB garden/sprinklers off") == "OK 1\n"
    expect receive("valve").ends_with(" garden/sprinklers off\n")

    lines = receive("logger").lines()
    expect lines.last() == "BYE slow" and lines.size - 1 == replies.count(reply => reply == "OK 1")
  })
}

test "each copy that's counted is sent, even if an earlier copy overflowed its client's outbox" {
  with_repeats(1, () => {
    subscribe("logger", "# low")
    for filter in ["+", "+/#", "camera", "camera/#"] {
      expect send("logger", "SUB {filter} low") == "OK\n"
    }

    sign_in("sensor")
    command = "PUB camera {"x".repeat(each(3_900, 4_000))}"
    replies = send("sensor", List.filled(300, command).join("\n")).lines()
    expect replies.last() == "OK 0" and replies.all(reply => reply == "OK 5" or reply == "OK 0")

    lines = receive("logger").lines()
    expect lines.last() == "BYE slow"
    expect lines.size - 1 == 5 * replies.count(reply => reply == "OK 5")
  })
}

// Connects the owner, the sensor and the saver, and a valve with these subscriptions.
fn connect_valve(subscriptions: [Text]) {
  for client in ["owner", "sensor", "saver", "valve"] { sign_in(client) }
  for subscription in subscriptions { expect send("valve", "SUB {subscription}") == "OK\n" }
}

test "a valve that's behind on a camera's topic loses that, and still gets its shutoff" {
  with_defaults(() => {
    connect_valve(["sprinklers/set essential", "camera low"])
    counted = flood(3_000)
    expect send("saver", "PUB sprinklers/set off") == "OK 1\n"
    expect receive("owner") == "SLOW valve trimmed\n"

    shutoff = "MSG {counted + 1} sprinklers/set sprinklers/set off\n"
    expect receive("valve").strip_prefix(frame_lines(counted)) == "DROPPED camera\n{shutoff}"

    expect send("valve", "SUB camera low") == "OK\n"
    expect flood(1) == 1
    expect receive("valve") == "MSG {counted + 2} camera camera {frame}\n"
    expect send("owner", "LOOPS") == "OK 0\n"
  })
}

test "a slow client that has nothing to keep, or nothing to lose, is disconnected" {
  with_defaults(() => {
    (importance, frames, limit) = each(("low", 3_000, 4 << 20), ("essential", 6_000, 8 << 20))
    connect_valve(["camera {importance}"])
    counted = flood(frames)
    expect receive("owner") == "SLOW valve disconnected\n"

    // The network holds a little too.
    lines = frame_lines(counted)
    expect limit < lines.size < limit + (256 << 10)
    expect receive("valve").strip_prefix(lines) == "BYE slow\n"
    expect receive("owner") == ""
  })
}

test "the owner is told once of a client that's disconnected for reading nothing for a minute" {
  with_defaults(() => {
    (importance, frames, notices) =
      each(("low", 100, ""), ("essential", 100, ""), ("essential", 1_200, "SLOW valve trimmed\n"))

    connect_valve(["sprinklers/set {importance}", "camera low"])
    _ = flood(frames)
    wait(50s)
    expect receive("owner") == notices
    wait(15s)
    expect receive("owner") == "SLOW valve disconnected\n"
    expect send("saver", "PUB sprinklers/set off") == "OK 0\n"
  })
}

test "the owner is told nothing more when a client that's behind goes away, or was disconnected" {
  with_defaults(() => {
    connect_valve(["camera low"])
    match each(0, 1, 2) {
      0 => expect flood(1_200) < 1_200 and receive("owner") == "SLOW valve disconnected\n"
      1 => {
        _ = flood(100)
        wait(50s)
        close("valve")
      }
      else => {
        _ = flood(100)
        expect send("valve again", "HELLO {token("valve")}") == "OK valve\n"
      }
    }

    wait(2m)
    expect receive("owner") == ""
  })
}

// ## With a rank of essential

// Leaves the valve over 4 MiB behind, with just the subscription that the owner made essential.
// Returns how many frames are waiting for it.
fn flood_ranked_valve() -> Int {
  for client in ["owner", "sensor"] { sign_in(client) }
  order(["RANK valve sprinklers/set essential"])
  subscribe("valve", "sprinklers/set normal")
  expect send("valve", "SUB camera low") == "OK\n"
  counted = flood(3_000)
  expect receive("owner") == "SLOW valve trimmed\n"
  counted
}

test "a valve that's ranked essential keeps its shutoff when it falls behind" {
  with_defaults(() => {
    counted = flood_ranked_valve()
    expect send("sensor", "PUB sprinklers/set off") == "OK 1\n" and receive("owner") == ""
    expect receive("valve").strip_prefix(frame_lines(counted))
      == "DROPPED camera\nMSG {counted + 1} sprinklers/set sprinklers/set off\n"
  })
}

test "a client that's behind is disconnected when it loses its only rank of essential" {
  with_defaults(() => {
    counted = flood_ranked_valve()
    expect send("owner", "CLEAR valve sprinklers/set") == "OK\nSLOW valve disconnected\n"
    expect receive("valve").strip_prefix(frame_lines(counted)) == "DROPPED camera\nBYE slow\n"
  })
}

// ## Talking while behind

// The network holds about 16 frames each way.
type FrameCount = Int where 0 <= it <= 40

type Remark = fall_behind(FrameCount) | long_answers(FrameCount) | shutoff | mistake | list | rule

test "a client's commands run at once and in order, whatever is waiting for it to read" (
  is_owner: Bool,
  remarks: [Remark; 6],
) {
  set_time_limit(120s)
  with_data(() => {
    subscribe("valve", "shutoff essential")
    sign_in("sensor")
    socket = dial(if is_owner { "owner" } else { "saver" }, ["camera low"])

    var waiting = "", ids = 0
    for remark in [Remark.fall_behind(20)] + remarks[..] + [Remark.shutoff] {
      match remark {
        :fall_behind(count) => {
          if count > 0 { expect flood(count) == count }
          for at in 1..=count { waiting.add("MSG {ids + at} camera camera {frame}\n") }
          ids += count
        }
        :long_answers(count) => {
          say(socket, "REACT 1 seen {frame}\n".repeat(count))
          waiting.add("OK 0\n".repeat(count))
        }
        :shutoff => {
          say(socket, "PUB shutoff now\n")
          ids += 1
          expect receive("valve") == "MSG {ids} shutoff shutoff now\n"
          waiting.add("OK 1\n")
        }
        :mistake => {
          say(socket, "SUB camera\n")
          waiting.add("ERR arguments\n")
        }
        :list => {
          say(socket, "RULES\n")
          waiting.add(if is_owner { "OK 0\n" } else { "ERR owner_only\n" })
        }
        :rule => {
          say(socket, "RANK soil x low\nCLEAR soil x\n")
          waiting.add((if is_owner { "OK\n" } else { "ERR owner_only\n" }).repeat(2))
        }
      }

      wait(100ms)
    }

    expect read_waiting(socket) == waiting
  })
}

test "an owner's command waits while 4 MiB of lists do, and no list is lost" {
  with_defaults(() => {
    filters = List.filled_by(100, i => "{i.zero_pad(128)}")
    sign_in("valve")
    _ = send_all("valve", filters.map(filter => "SUB {filter} low"))
    socket = dial("owner", [])

    // Each list has 17 KB.
    say(socket, "SUBS\n".repeat(200) + "PUB {filters[0]}\n")
    expect receive("valve").starts_with("MSG 1 ")
    say(socket, "SUBS\n".repeat(200) + "PUB {filters[0]}\n")
    expect receive("valve") == ""

    lines = filters.map(filter => "SUBSCRIPTION valve {filter} low low 8 200 active\n")
    expect read_waiting(socket) == ("OK 100\n{lines.join("")}".repeat(200) + "OK 1\n").repeat(2)
    expect receive("valve").starts_with("MSG 2 ")
  })
}

test "a client that doesn't read its replies is disconnected" {
  with_defaults(() => {
    connect_valve([])
    socket = dial("saver", ["camera low"])

    // The network holds 17 of these, and the rest leave room for under 1,000 replies.
    expect flood(1_059) == 1_059 and receive("owner") == ""
    say(socket, "PING\n".repeat(1_000))
    expect receive("owner") == "SLOW saver disconnected\n"
  })
}
