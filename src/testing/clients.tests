// Plays the clients of a broker that src/main.tests has started.
import net
import tasks
import server/scenarios { close, start, wait, write_bytes }
import ../main { token }

// Sends a line on the named connection, which stays open, and returns what arrives within a second.
pub fn send(connection: Str, line: Str) -> Text {
  write_bytes(connection, "{line}\n", 1s).bytes().utf8_lossy()
}

// Sends the commands in one write, and returns the lines that arrive.
pub fn send_all(client: Str, commands: [Text]) -> List<Text> {
  send(client, commands.join("\n")).lines().map(line => Text(line))
}

// This is `send` for a reply that may take up to half a minute, as on a slow disk.
pub fn send_and_await(connection: Str, line: Str) -> Text {
  write_bytes(connection, "{line}\n", 30s).bytes().utf8_lossy()
}

pub fn receive(connection: Str) -> Text { write_bytes(connection, "", 1s).bytes().utf8_lossy() }

// Signs a client in, on a connection that has its name.
pub fn sign_in(client: Str) {
  expect send(client, "HELLO {token(client)}") == "OK {client}\n"
}

pub fn subscribe(client: Str, arguments: Str) {
  sign_in(client)
  expect send(client, "SUB {arguments}") == "OK\n"
}

// ## The owner

// Has the owner give commands, and expects nothing but an OK for each.
pub fn order(commands: [Text]) {
  expect send_all("owner", commands) == List.filled(commands.size, Text("OK"))
}

pub fn listed_rules() -> List<Text> { send_all("owner", ["RULES"]) }

// Starts the broker again, and signs the owner in. Any arguments replace the earlier ones.
pub fn restart_for_owner(settings: [Text] = []) {
  start(settings)
  close("owner")
  sign_in("owner")
}

// Connects the owner and the sensor, and subscribes `a` to x.
pub fn subscribe_to_x() {
  for client in ["owner", "sensor"] { sign_in(client) }
  subscribe("a", "x low")
}

// ## Clients that choose when to read

// Unlike `send`, this connection reads nothing unless it's asked to.
pub fn dial(client: Str, subscriptions: [Text]) -> net.Conn {
  :ok(socket) = Net.connect("127.0.0.1", 8090) else panic("the broker is listening")
  say(socket, "HELLO {token(client)}\n" + subscriptions.map(it => "SUB {it}\n").join(""))
  expect read_waiting(socket) == "OK {client}\n" + "OK\n".repeat(subscriptions.size)
  socket
}

// The broker has to take this at once, or a script that blocks on its writes would stand still.
pub fn say(socket: net.Conn, bytes: [u8]) {
  expect tasks.limit_waits(1s, () => Net.write(socket, bytes)) is :sent
}

pub fn read_waiting(socket: net.Conn) -> Text {
  var heard = List<u8>()
  while tasks.limit_waits(1s, () => Net.read(socket, edit heard, 1 << 20)) is :ok(_) {}
  heard.utf8_lossy()
}

// Reads 20 KB a second to a clean end, and makes a remark after every `pace` seconds.
pub fn read_slowly(socket: net.Conn, remark: Str, pace: Int) -> Text {
  var heard = List<u8>(), seconds = 0
  loop {
    outcome = tasks.limit_waits(1s, () => Net.read(socket, edit heard, 20_000))
    if outcome is :closed { return heard.utf8_lossy() }

    expect outcome is :ok(_)
    wait(1s)
    seconds += 1
    if seconds % pace == 0 and remark != "" { say(socket, remark) }
  }
}
