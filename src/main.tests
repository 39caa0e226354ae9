// These tests run the real main on a simulated network and clock.
import server/scenarios { checkpoint, send_sigterm, wait, write_bytes }

with scenarios

const clients: List<Text> = ["owner", "sensor", "saver", "soil", "valve", "logger"]

fn token(client: Str) -> Text { "{client}-0123456789abcdef" }

fn with_broker(scenario: fn()) {
  tokens = clients.map(client => "{client}:{token(client)}").join(",")
  scenarios.run(main, settings: ["--listen", "127.0.0.1:8090", "TOKENS={tokens}"], scenario)
}

// Sends a line on the named connection, which stays open, and returns what arrives within a second.
fn send(connection: Str, line: Str) -> Text {
  write_bytes(connection, "{line}\n", 1s).bytes().utf8_lossy()
}

fn receive(connection: Str) -> Text { write_bytes(connection, "", 1s).bytes().utf8_lossy() }

// Signs a client in, on a connection that has its name.
fn sign_in(client: Str) {
  expect send(client, "HELLO {token(client)}") == "OK {client}\n"
}

// ## Connections

test "nothing is run without a known token" {
  with_broker(() => {
    first_line = each("HELLO wrong", "HELLO ", "HELLO owner", "PING")
    reply = write_bytes("stranger", "{first_line}\nPING\n", 1s)
    expect reply.bytes() == "BYE denied\n" and reply.is_closed()
  })
}

test "a line that isn't a command closes the connection" {
  with_broker(() => {
    sign_in("soil")
    reply = write_bytes("soil", "PING\nWATER\nPING\n", 1s)
    expect reply.bytes() == "OK\nBYE malformed\n" and reply.is_closed()

    sign_in("valve")
    expect send("valve", "x".repeat(4_097)) == "BYE too_long\n"
  })
}

test "only a client that has signed in may stay silent" {
  with_broker(() => {
    sign_in("valve")
    expect receive("stranger") == ""
    wait(5m)
    expect write_bytes("stranger", "", 1s).is_closed()
    expect send("valve", "PING") == "OK\n"
  })
}

test "a client that signs in again replaces its old connection" {
  with_broker(() => {
    sign_in("valve")
    expect send("valve again", "HELLO {token("valve")}") == "OK valve\n"
    expect receive("valve") == "BYE replaced\n"
    expect send("valve again", "PING") == "OK\n"
  })
}

test "a shutdown doesn't wait for an idle client" {
  with_broker(() => {
    sign_in("valve")
    since = checkpoint()
    send_sigterm()
    expect since.exit_codes() == [0]
    expect checkpoint().at - since.at < 1000
    expect receive("valve") == "BYE stopping\n"
  })
}
