// Starts the real main on a simulated network, clock and disk, for the tests here and in scenes/.
import server/scenarios { checkpoint, read_file, start, write_file }

with scenarios

const names: List<Text> = [
  "owner", "sensor", "saver", "soil", "valve", "logger", "relay", "timer", "a", "fade", "lamp",
  "scene", "bridge", "b",
]

pub fn token(client: Str) -> Text { "{client}-0123456789abcdef" }

pub fn with_flags(flags: [Text], scenario: fn()) {
  tokens = names.map(client => "{client}:{token(client)}").join(",")
  settings: List<Text> = ["--listen", "127.0.0.1:8090", "TOKENS={tokens}"] + flags
  scenarios.run(main, settings: settings.map(setting => setting[..]), scenario)
}

// These three number the messages from 1.
pub fn with_defaults(scenario: fn()) { with_flags(["--first-id", "1"], scenario) }

pub fn with_repeats(repeats: Size, scenario: fn()) {
  with_flags(["--first-id", "1", "--repeats", "{repeats}"], scenario)
}

pub fn with_data(scenario: fn()) {
  with_flags(["--first-id", "1", "--data", "hub/rules"], scenario)
}

// ## Settings

test "the broker doesn't start without an owner, or with a name that isn't a word" {
  scenarios.run(main, autostart: false, () => {
    since = checkpoint()
    tokens = each("soil:{token("soil")}", "owner:{token("owner")},dry soil:{token("soil")}")
    start(["--listen", "127.0.0.1:8090", "TOKENS={tokens}"])
    expect since.exit_codes() == [2]
  })
}

test "the broker doesn't start with a first id that isn't from 1 to 2^52 - 1" {
  scenarios.run(main, autostart: false, () => {
    since = checkpoint()
    first_id = each("0", "4503599627370496", "-1", "1.5", "one", "", "9".repeat(20))
    start(["--listen", "127.0.0.1:8090", "--first-id", first_id, "TOKENS=owner:{token("owner")}"])
    expect since.exit_codes() == [2]
  })
}

const rules_path = "hub/rules/rules.json"

test "the broker doesn't start on a plain file, or on rules that it can't understand" {
  scenarios.run(main, autostart: false, () => {
    (path, contents) = each(("hub/rules", "a file"), (rules_path, "nonsense"), (rules_path, ""))
    write_file(path, contents)
    since = checkpoint()
    start(["--listen", "127.0.0.1:8090", "--data", "hub/rules", "TOKENS=owner:{token("owner")}"])
    expect since.exit_codes() == [1] and since.was_logged("can't use the rules")
    expect read_file(path) == contents and since.output() == ""
  })
}
