// A home automation broker that cuts runaway loops. README.md describes its protocol.
import cli
import net
import tasks
import server/config
import server/listener
import ./broker { Limits }
import ./hub { Shared }
import ./talk

data Options is cli.Cli {
  listen: net.Address,  // where clients connect, as HOST:PORT
  repeats: Size = 8,    // how many times in a row a chain may come back to one subscription
}

// The exit code is 2 for a bad setting, and 1 for any other failure.
fn main() {
  Options { listen: address, repeats } = cli.read<Options>("loop-breaker")
  tokens = config.tokens_from_env("TOKENS")
  with Shared = hub.new(Limits { repeats }) {
    has_listened = listener.serve(
      address.host,
      address.port,
      talk.options,
      port => Console.line("listening on {address.line_with_port(port)}"),
      connection => talk.handle_connection(edit connection, tokens),
      talk.send_goodbye,
    )
    if not has_listened { tasks.quit(1) }
  }
}
