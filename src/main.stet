// A home automation broker that cuts runaway loops. README.md describes its protocol.
import cli
import net
import semaphore { Semaphore }
import tasks
import server/config
import server/listener
import ./broker
import ./history { FirstId }
import ./hub { Shared }
import ./loops { Allowance }
import ./protocol
import ./rule_file { RuleFile }
import ./rules { Rules }
import ./talk { RuleChanges }
import ./topics

data Options is cli.Cli {
  listen: net.Address,  // where clients connect, as HOST:PORT
  repeats: Size = 8,    // how many times in a row a chain may come back to one subscription
  spread: Size = 200,   // how many times it may in all, over every branch
  first_id: FirstId?,   // the first message's id, for examples and tests; otherwise it's random
  data: cli.File?,      // the folder to save the owner's rules in; otherwise nothing is saved
}

// There's no way to the shared state but by signing in, and no other place where the owner's lists
// are worded.
claim never uses Shared except [talk.serve_client]
claim never uses talk.serve_client except [talk.handle_connection]
claim never uses hub.Hub.manage except [hub.Hub.run]
claim never uses broker.Broker.open_loops except [hub.Hub.manage]
claim never uses protocol.loop_line except [hub.Hub.announce, hub.Hub.manage]
claim never uses protocol.rule_line except [hub.Hub.manage]
claim never uses protocol.subscription_line except [hub.Hub.manage]

// Nor is there a way to change the rules that skips saving them.
claim never uses hub.Hub.carry_out except [talk.change_rule]

// A script may still hold ids from an earlier run. The clock wouldn't keep the runs apart, since a
// hub with no battery can start at the same time of day after each power cut.
fn random_first_id() -> FirstId { FirstId(1 + Random.below(history.max_first_id)) }

fn open_rules(data: cli.File?) -> (RuleFile?, Rules) {
  folder = data else return (none, Rules())
  (file, saved) = rule_file.open(folder.path()) catch e {
    fail config.exit_error(1, "can't use the rules in {folder}: {e}")
  }

  (file, saved)
}

// The exit code is 2 for a bad setting, and 1 for any other failure.
fn main() {
  Options { listen: address, repeats, spread, first_id, data } = cli.read<Options>("loop-breaker")
  tokens = config.tokens_from_env("TOKENS")
  if not tokens.has(hub.owner) { fail config.exit_error(2, "TOKENS has no token for `owner`") }

  // A name is one word of the lines that the owner gets.
  if not tokens.names().all(name => topics.is_name(name)) {
    fail config.exit_error(2, "a name in TOKENS may only have letters, digits, `-`, `_` and `.`")
  }

  (file, saved) = open_rules(data)
  allowance = Allowance { repeats, spread }
  state = hub.new(allowance, first_id else random_first_id(), tokens.names(), saved)
  with Shared = take state, RuleChanges = Semaphore(1) {
    has_listened = listener.serve(
      address.host,
      address.port,
      talk.options,
      port => Console.line("listening on {address.line_with_port(port)}"),
      connection => talk.handle_connection(edit connection, tokens, file),
      talk.send_goodbye,
    )
    if not has_listened { tasks.quit(1) }
  }
}
