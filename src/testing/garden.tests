// Scripts that fight over the sprinklers, either directly or through a valve.
import ./clients { order, receive, send, sign_in, subscribe }
import ./received { Received, parse_message }

// Two scripts fight over the sprinklers, until the broker suspends the one that waters dry soil.
pub fn fight_over_sprinklers() {
  subscribe("soil", "sprinklers/off low")
  subscribe("saver", "sprinklers/on high")
  expect send("soil", "PUB sprinklers/on dry") == "OK 1\n"
  expect send("saver", "REACT 1 sprinklers/off drought").ends_with("OK 1\n")
  expect send("soil", "REACT 2 sprinklers/on dry").ends_with("OK 1\n")
  expect send("saver", "REACT 3 sprinklers/off drought").ends_with("OK 1\n")
  expect send("soil", "REACT 4 sprinklers/on dry").ends_with("OK 1\nSUSPENDED sprinklers/off\n")
  expect receive("saver") == "MSG 5 sprinklers/on sprinklers/on dry\n"
  expect send("saver", "REACT 5 sprinklers/off drought") == "OK 0\n"
}

// ## Through a valve

// A client that reacts on the topic `says` to each payload that it has an answer for.
pub data Script {
  client: Text,
  subscription: Text,
  says: Text,
  answers: List<(Text, Text)>,
  names_causes: Bool = true,
}

pub const saver = Script {
  client: "saver",
  subscription: "sprinklers/state high",
  says: "sprinklers/set",
  answers: [("on", "off")],
}

pub const soil = Script {
  client: "soil",
  subscription: "sprinklers/state normal",
  says: "sprinklers/set",
  answers: [("off", "on")],
}

pub const valve = Script {
  client: "valve",
  subscription: "sprinklers/set essential",
  says: "sprinklers/state",
  answers: [("on", "on"), ("off", "off"), ("drip", "drip")],
}

pub const high_valve = Script { ..valve, subscription: "sprinklers/set high" }

pub data Heard { client: Text, line: Text }

pub data Garden {
  scripts: List<Script>,
  replies: List<Heard> = [],
  heard: List<Heard> = [],  // all the other lines
  handled: Size = 0,
}

// Connects the owner and the scripts, and has the sensor give the valve its first command.
pub fn Garden.new(scripts: [Script], command: Str, rules: [Text] = []) -> Garden {
  sign_in("owner")
  if not rules.is_empty() { order(rules) }
  sign_in("sensor")
  for script in scripts { subscribe(script.client, script.subscription) }

  var garden = Garden { scripts }
  garden.send("sensor", "PUB sprinklers/set {command}")
  garden
}

pub fn Garden.send(edit self, sender: Str, command: Str) {
  reply = send(sender, command).lines()
  expect reply[0].starts_with("OK ")
  @replies.push(Heard { client: sender, line: reply[0] })
  for line in reply[1..] { @heard.push(Heard { client: sender, line }) }

  for client in @scripts.map(script => script.client) + ["owner"] {
    for line in receive(client).lines() { @heard.push(Heard { client, line }) }
  }
}

// Handles the oldest line that's waiting. Returns false if all is quiet.
pub fn Garden.step(edit self) -> Bool {
  Heard { client, line } = @heard.get(@handled) else return false
  @handled += 1
  expect @handled < 200

  if parse_message(line) is some(Received { id, payload, .. })
      and @scripts.first_where(it => it.client == client) is some(script)
      and script.answers.first_where(it => it.0 == payload) is some((_, answer)) {
    verb: Text = if script.names_causes { "REACT {id}" } else { "PUB" }
    @send(client, "{verb} {script.says} {answer}")
  }

  true
}

pub fn Garden.settle(edit self) {
  while @step() {}
}

pub fn settled_garden(scripts: [Script], command: Str, rules: [Text] = []) -> Garden {
  var garden = Garden(scripts, command, rules)
  garden.settle()
  garden
}

pub fn Garden.lines(self, client: Str) -> List<Text> {
  @heard.filter(it => it.client == client).map(it => it.line)
}

pub fn Garden.payloads(self, client: Str) -> List<Text> {
  @lines(client).filter_map(line => parse_message(line)?.payload)
}

pub fn Garden.suspended(self) -> List<Text> {
  @heard.filter(it => it.line.starts_with("SUSPENDED ")).map(it => it.client)
}

// The owner's lines, with just the client and the id of each step.
pub fn Garden.report(self) -> List<Text> {
  @lines("owner").map(line => {
    if line.split(' ').list() is ["STEP", _, client, _, _, id, ..] { "{client} {id}" } else { line }
  })
}

pub const soil_cut = "LOOP 1 repeating suspended soil sprinklers/state"
pub const saver_cut = "LOOP 1 repeating suspended saver sprinklers/state"
