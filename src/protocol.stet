// Parses the lines that clients send. README.md lists them.

pub type Command = | ping

// Why the broker ends a connection. The client gets "BYE" and the case's name.
pub type Farewell =
  | denied     // The first line wasn't HELLO with a known token.
  | malformed  // A line wasn't a command.
  | too_long   // A line was over the size limit.
  | replaced   // The same client signed in on another connection.
  | busy       // The broker can't take the connection now.
  | stopping   // The broker is shutting down.

pub fn Farewell.line(self) -> Text { "BYE {@name}\n" }

// Returns the token in a connection's first line.
pub fn parse_hello(line: [u8]) -> Str? { (try line.utf8()).strip_prefix("HELLO ") }

pub fn parse_command(line: [u8]) -> Command? {
  match (try line.utf8()).split(' ').list() {
    ["PING"] => :ping
    else => none
  }
}
