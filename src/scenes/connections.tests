// Signing in, the lines that are no command, and the ways that a connection ends.
import net
import tasks
import server/scenarios { checkpoint, send_sigterm, wait, write_bytes }
import ../main { token, with_defaults, with_repeats }
import ../testing/clients {
  dial, read_slowly, read_waiting, receive, say, send, sign_in, subscribe,
}
import ../testing/floods { flood, frame, frame_lines }

with scenarios

test "nothing is run without a known token" {
  with_repeats(1, () => {
    first_line = each("HELLO wrong", "HELLO ", "HELLO owner", "PING")
    reply = write_bytes("stranger", "{first_line}\nPING\n", 1s)
    expect reply.bytes() == "BYE denied\n" and reply.is_closed()
  })
}

test "a line that isn't a command closes the connection" {
  with_repeats(1, () => {
    sign_in("soil")
    reply = write_bytes("soil", "PING\nWATER\nPING\n", 1s)
    expect reply.bytes() == "OK\nBYE malformed\n" and reply.is_closed()

    sign_in("valve")
    expect send("valve", "x".repeat(4_097)) == "BYE too_long\n"
  })
}

test "a client's lines may end in CR and LF, and the broker's end in just LF" {
  with_defaults(() => {
    expect send("a", "HELLO {token("a")}\r\nSUB x low\r\nPUB x on\r")
      == "OK a\nOK\nOK 1\nMSG 1 x x on\n"
  })
}

test "a stray space is refused, but an empty line, lower case or a second HELLO is no command" {
  with_defaults(() => {
    for client in ["owner", "a"] { sign_in(client) }
    expect send("a", "PING ") == "ERR arguments\n"
    expect send("a", "PUB  x") == "ERR topic\n"

    reply = write_bytes("a", "{each("", "ping", "HELLO {token("a")}")}\n", 1s)
    expect reply.bytes() == "BYE malformed\n" and reply.is_closed()
    expect receive("owner") == ""
  })
}

test "only a client that has signed in may stay silent" {
  with_repeats(1, () => {
    sign_in("valve")
    expect receive("stranger") == ""
    wait(5m)
    expect write_bytes("stranger", "", 1s).is_closed()
    expect send("valve", "PING") == "OK\n"
  })
}

// ## Signing in again

test "a client that signs in again replaces its old connection" {
  with_repeats(1, () => {
    sign_in("valve")
    expect send("valve again", "HELLO {token("valve")}") == "OK valve\n"
    expect receive("valve") == "BYE replaced\n"
    expect send("valve again", "PING") == "OK\n"
  })
}

type SignIns = List<Bool> where 1 <= it.size <= 5

test "of a client's old connections that are behind, only the latest is kept" (garbles: SignIns) {
  set_time_limit(120s)
  with_defaults(() => {
    sign_in("sensor")
    sockets = garbles.map(is_garbled => {
      socket = dial("valve", ["camera low"])
      expect flood(20) == 20
      if is_garbled { say(socket, "WATER\n") }
      socket
    })

    sign_in("valve")
    wait(1s)
    for at, socket in sockets {
      expect read_waiting(socket).ends_with("\nBYE replaced\n") == (at == sockets.size - 1)
    }
  })
}

test "when a client signs in several times at once, all but one connection get their BYE" {
  with_defaults(() => {
    connections: List<Text> = ["one", "two", "three", "four"]
    replies =
      simulate(only: [], () => tasks.map(connections, it => send(it, "HELLO {token("valve")}")))
    expect replies.count(reply => reply.ends_with("BYE replaced\n")) == 3
  })
}

// ## What's sent at the end

test "a shutdown doesn't wait for an idle client" {
  with_repeats(1, () => {
    sign_in("valve")
    since = checkpoint()
    send_sigterm()
    expect since.exit_codes() == [0]
    expect checkpoint().at - since.at < 1000
    expect receive("valve") == "BYE stopping\n"
  })
}

test "a message that's counted as a shutdown begins is still sent" {
  with_repeats(1, () => {
    subscribe("valve", "sprinklers essential")
    sign_in("saver")
    (replies, _) = simulate(only: [], () => {
      tasks.all(() => send("saver", "PUB sprinklers off"), send_sigterm)
    })

    message = if replies.starts_with("OK 1\n") { "MSG 1 sprinklers sprinklers off\n" } else { "" }
    expect receive("valve") == "{message}BYE stopping\n"
  })
}

type Ending = stopping | malformed | too_long

fn end_connection(client: Str, ending: Ending) -> Text {
  match ending {
    :stopping => {
      send_sigterm()
      ""
    }
    :malformed => send(client, "WATER")
    :too_long => send(client, "x".repeat(4_097))
  }
}

test "before it says goodbye, the broker sends every copy that it has counted" {
  with_repeats(1, () => {
    ending = each(Ending.all)
    subscribe("valve", "sprinklers essential")
    senders: List<Text> = ["saver", "soil"]
    for sender in senders { sign_in(sender) }

    (replies, heard) = simulate(only: [], () => {
      tasks.all(
        () => tasks.map(senders, sender => send(sender, "PUB sprinklers on\nPUB sprinklers off")),
        () => end_connection("valve", ending),
      )
    })

    text = if ending is :stopping { receive("valve") } else { heard }
    expect text.count("MSG ") == replies.sum(reply => reply.count("OK 1\n"))
    expect text.ends_with("BYE {ending.name}\n")
  })
}

type Offense = unknown_command | not_utf8 | long_line | too_slow
type Chatter = command | bad_line | long_answers | endless_line
type Pace = Int where 1 <= it <= 10

test "a client that keeps reading gets all that was counted and its BYE, whatever it sends" (
  offense: Offense,
  frames: u8,
  chatter: Chatter,
  pace: Pace,
) {
  set_time_limit(120s)
  with_defaults(() => {
    subscribe("owner", "after low")
    sign_in("sensor")
    socket = dial("valve", ["camera low"])
    counted = flood(if offense is :too_slow { 1_100 } else { 1 + Int(frames) })
    (line, farewell): (List<u8>, Str) = match offense {
      :unknown_command => (concat(["WATER\n"]), "malformed")
      :not_utf8 => (concat(["PUB temp 21", [0xb0], "C\n"]), "malformed")
      :long_line => (concat(["x".repeat(4_097), "\n"]), "too_long")
      :too_slow => ([], "slow")
    }

    remark: Text = match chatter {
      :command => "PUB after\n"
      :bad_line => "\n"
      :long_answers => "REACT 1 after {frame}\n".repeat(20)
      :endless_line => frame
    }

    say(socket, line)
    expect read_slowly(socket, remark, pace).strip_prefix(frame_lines(counted))
      == "BYE {farewell}\n"
    expect receive("owner") == if offense is :too_slow { "SLOW valve disconnected\n" } else { "" }
  })
}

test "a client that closes its side, or never finishes a line, still gets all that was counted" {
  with_defaults(() => {
    sign_in("sensor")
    socket = dial("valve", ["camera low"])
    expect flood(1_000) == 1_000
    (start, closes, rest) = each(("", true, ""), ("PUB af", true, ""), ("PUB af", false, "ter\n"))
    say(socket, start)
    if closes { Net.shutdown(socket) }

    // The rest of the line comes too late, just before the last frames are read.
    wait(1s)
    expect read_slowly(socket, rest, 200).strip_prefix(frame_lines(1_000)) == ""
  })
}

test "at the end, a client has an hour to close, unless it signs in again or the broker stops" {
  with_defaults(() => {
    socket = dial("valve", [])
    match each(0, 1, 2) {
      0 => say(socket, "WATER\n")
      1 => say(socket, "x".repeat(5_000))
      else => {
        say(socket, "PUB af")
        wait(1m)
      }
    }

    _ = read_slowly(socket, "", 1)
    wait(59m)
    expect not is_reset_by_talking(socket)

    since = checkpoint()
    match each(0, 1, 2) {
      0 => wait(1m)
      1 => sign_in("valve")
      else => {
        send_sigterm()
        expect since.exit_codes() == [0] and checkpoint().at - since.at < 1000
      }
    }

    expect is_reset_by_talking(socket)
  })
}

fn is_reset_by_talking(socket: net.Conn) -> Bool {
  for _ in 0..15 {
    if Net.write(socket, "PING\n") is :closed { return true }
    wait(1s)
  }

  false
}
