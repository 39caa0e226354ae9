// Parses the lines that clients send, and words the ones that they get. README.md lists both.
import ./broker { Outcome }
import ./chains { Delivery }
import ./endings { Ending }
import ./links { Importance, Link }
import ./loops { Allowance, Loop }
import ./rules { Change, Entry, Rule, Scope }
import ./subscriptions { Reason, Status }
import ./topics { Filter, Topic }

pub type Command =
  | ping
  | subscribe(filter: Filter, importance: Importance)
  | unsubscribe(filter: Filter)
  | publish(topic: Topic, payload: Text, cause: Int?)
  | manage(OwnerCommand)

pub type OwnerCommand =
  | list_loops
  | show(number: Int)
  | resume_loop(number: Int)
  | suspend(Link)
  | resume(Link)
  | change_rule(Change)
  | list_rules
  | list_subscriptions

// Why a command did nothing. The client gets "ERR" and the case's name.
pub type Refusal =
  | arguments             // There are too many arguments, or too few.
  | topic                 // The topic isn't well formed.
  | filter                // The filter isn't well formed.
  | importance            // There's no such importance.
  | number                // A number isn't well formed, or is too large for an allowance.
  | payload               // The payload has a control character.
  | too_many              // The client has too many subscriptions, or too many rules.
  | owner_only            // Only the owner may do that.
  | no_such_loop          // No open loop has that number.
  | not_cut               // The loop is uncut, so there's nothing to resume.
  | no_such_subscription  // The client isn't subscribed to exactly that filter.
  | essential             // The subscription counts as essential, and so is never suspended.
  | not_suspended         // The client has no cut on exactly that filter.
  | no_such_client        // TOKENS has no such name.
  | no_such_rule          // The client has no rule for exactly that filter.
  | not_saved             // The change of rules couldn't be saved.

// What falling behind has cost a client. The owner gets "SLOW", the client and the case's name.
pub type Setback =
  | trimmed       // It lost its subscriptions that aren't essential.
  | disconnected  // It lost its connection.

// ## From clients

// Returns the token in a connection's first line.
pub fn parse_hello(line: [u8]) -> Str? { (try line.utf8()).strip_prefix("HELLO ") }

// Returns none if the line isn't a command at all.
pub fn parse_command(line: [u8]) -> Command? fails Refusal {
  words = (try line.utf8()).split(' ').list()
  match words {
    ["PING"] => :ping
    ["SUB", filter, importance] => :subscribe(parse_filter(filter), parse_importance(importance))
    ["UNSUB", filter] => :unsubscribe(parse_filter(filter))
    ["PUB", topic, ..] => :publish(parse_topic(topic), parse_payload(words[2..]), none)
    ["REACT", cause, topic, ..] =>
      :publish(parse_topic(topic), parse_payload(words[3..]), parse_number(cause))
    ["LOOPS"] => :manage(:list_loops)
    ["SHOW", number] => :manage(:show(parse_number(number)))
    ["RESUME", number] => :manage(:resume_loop(parse_number(number)))
    ["SUSPEND", client, filter] => :manage(:suspend(Link { client, filter: parse_filter(filter) }))
    ["RESUME", client, filter] => :manage(:resume(Link { client, filter: parse_filter(filter) }))
    ["RANK", client, scope, importance] =>
      change_rule(client, parse_scope(scope), :rank(parse_importance(importance)))
    ["ALLOW", client, scope, repeats, spread] =>
      change_rule(client, parse_scope(scope), :allow(parse_allowance(repeats, spread)))
    ["CLEAR", client, scope] => change_rule(client, parse_scope(scope), :clear)
    ["RULES"] => :manage(:list_rules)
    ["SUBS"] => :manage(:list_subscriptions)
    ["PING" | "SUB" | "UNSUB" | "PUB" | "REACT" | "LOOPS" | "SHOW" | "RESUME", ..] =>
      fail Refusal.arguments
    ["SUSPEND" | "RANK" | "ALLOW" | "CLEAR" | "RULES" | "SUBS", ..] => fail Refusal.arguments
    else => none
  }
}

fn change_rule(client: Str, scope: Scope, action: rules.Action) -> Command {
  :manage(:change_rule(Change { client, scope, action }))
}

fn parse_number(word: Str) -> Int { word.parse_digits(10) else fail Refusal.number }
fn parse_topic(word: Str) -> Topic { Topic.of(word) else fail Refusal.topic }
fn parse_filter(word: Str) -> Filter { Filter.of(word) else fail Refusal.filter }
fn parse_scope(word: Str) -> Scope { Scope.of(word) else fail Refusal.filter }

fn parse_allowance(repeats: Str, spread: Str) -> Allowance {
  Allowance { repeats: parse_count(repeats), spread: parse_count(spread) }
}

fn parse_count(word: Str) -> rules.Count {
  rules.Count.of(parse_number(word)) else fail Refusal.number
}

fn parse_importance(word: Str) -> Importance {
  Importance.from_name(word) else fail Refusal.importance
}

// With a control character, such as CR, a payload could pass for a line from the broker.
fn parse_payload(words: [Str]) -> Text {
  payload = words.join(" ")
  if payload.chars.any(char => is_control(char)) { fail Refusal.payload }
  payload
}

// Some clients also split lines at Unicode's line and paragraph separators.
fn is_control(char: Char) -> Bool { Int(char) is 0..=0x1f | 0x7f..=0x9f | 0x2028 | 0x2029 }

// ## To clients

pub fn Refusal.line(self) -> Text { "ERR {@name}\n" }

pub fn bye_line(ending: Ending) -> Text {
  if ending.has_bye { "BYE {ending.name}\n" } else { "" }
}

pub fn Setback.line(self, client: Str) -> Text { "SLOW {client} {@name}\n" }

pub fn published_line(outcome: Outcome) -> Text {
  "OK {outcome.deliveries.size}{if outcome.is_untraced { " untraced" } else { "" }}\n"
}

pub fn message_line(delivery: Delivery, payload: Str) -> Text {
  with_payload("MSG {delivery.id} {delivery.link.filter} {delivery.message.topic}", payload)
}

// The line says "suspended" for any loop that has a cut, even one that's overridden.
pub fn loop_line(runaway: Loop, is_overridden: Bool = false) -> Text {
  action = if runaway.cut is some(link) { "suspended {link.client} {link.filter}" } else { "uncut" }
  "LOOP {runaway.number} {runaway.kind.name} {action}{if is_overridden { " overridden" } else { "" }}\n"
}

// Returns the loop's line, and then a line for each delivery in its cycle.
pub fn loop_report(runaway: Loop, is_overridden: Bool = false) -> List<Text> {
  var lines: List<Text> = [loop_line(runaway, is_overridden)]
  for at, delivery in runaway.cycle {
    subscription = "{delivery.link.client} {delivery.link.filter} {delivery.importance.name}"
    head =
      "STEP {at + 1}/{runaway.cycle.size} {subscription} {delivery.id} {delivery.message.topic}"
    lines.push(with_payload(head, delivery.message.payload))
  }

  lines
}

// What the owner is sent as soon as a loop is found.
pub fn announcement(runaway: Loop) -> Text { loop_report(runaway).join("") }

pub fn overridden_line(reason: Reason, link: Link) -> Text {
  number: Text = if reason is :runaway(found) { "{found.number}" } else { "-" }
  "OVERRIDDEN {number} {link.client} {link.filter}\n"
}

pub fn rule_line(entry: Entry) -> Text {
  Rule { rank, allowance } = entry.rule
  counts = if allowance is some(it) { "{it.repeats} {it.spread}" } else { "- -" }
  "RULE {entry.client} {entry.scope} {rank?.name else "-"} {counts}\n"
}

pub fn subscription_line(status: Status, allowance: Allowance) -> Text {
  Status { link, asked, counted, state } = status
  terms = "{asked.name} {counted.name} {allowance.repeats} {allowance.spread}"
  "SUBSCRIPTION {link.client} {link.filter} {terms} {state.name}\n"
}

pub fn listing(lines: [Text]) -> Text { "OK {lines.size}\n{lines.join("")}" }

fn with_payload(head: Str, payload: Str) -> Text {
  if payload.is_empty() { "{head}\n" } else { "{head} {payload}\n" }
}
