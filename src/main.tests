// Starts the real main on a simulated network, clock and disk, for the tests here and in scenes/.
import server/scenarios { checkpoint, read_file, start, write_file }
import ./testing/clients { receive, send, sign_in, subscribe }

with scenarios

const names: List<Text> = [
  "owner", "sensor", "saver", "soil", "valve", "logger", "relay", "timer", "a", "fade", "lamp",
  "scene", "bridge", "b",
]

pub fn token(client: Str) -> Text { "{client}-0123456789abcdef" }

pub fn with_flags(flags: [Text], scenario: fn()) {
  tokens = names.map(client => "{client}:{token(client)}").join(",")
  settings: List<Text> = ["--listen", "127.0.0.1:8090", "TOKENS={tokens}"] + flags
  scenarios.run(main, settings: settings.map(setting => setting[..]), scenario)
}

// These three number the messages from 1.
pub fn with_defaults(scenario: fn()) { with_flags(["--first-id", "1"], scenario) }

pub fn with_repeats(repeats: Size, scenario: fn()) {
  with_flags(["--first-id", "1", "--repeats", "{repeats}"], scenario)
}

pub fn with_data(scenario: fn()) {
  with_flags(["--first-id", "1", "--data", "hub/rules"], scenario)
}

// ## Settings

test "the broker doesn't start without an owner, or with a name that isn't a word" {
  scenarios.run(main, autostart: false, () => {
    since = checkpoint()
    tokens = each("soil:{token("soil")}", "owner:{token("owner")},dry soil:{token("soil")}")
    start(["--listen", "127.0.0.1:8090", "TOKENS={tokens}"])
    expect since.exit_codes() == [2]
  })
}

test "the broker doesn't start with any other first id" {
  scenarios.run(main, autostart: false, () => {
    since = checkpoint()
    first_id = each("0", "4503599627370496", "-1", "1.5", "one", "", "9".repeat(20))
    start(["--listen", "127.0.0.1:8090", "--first-id", first_id, "TOKENS=owner:{token("owner")}"])
    expect since.exit_codes() == [2]
  })
}

const rules_path = "hub/rules/rules.json"

test "the broker doesn't start on a plain file, or on rules that it can't understand" {
  scenarios.run(main, autostart: false, () => {
    (path, contents) = each(("hub/rules", "a file"), (rules_path, "nonsense"), (rules_path, ""))
    write_file(path, contents)
    since = checkpoint()
    start(["--listen", "127.0.0.1:8090", "--data", "hub/rules", "TOKENS=owner:{token("owner")}"])
    expect since.exit_codes() == [1] and since.was_logged("can't use the rules")
    expect read_file(path) == contents and since.output() == ""
  })
}

// ## Essential loops

test "the owner is told of a loop that's too essential to cut" {
  with_repeats(1, () => {
    sign_in("owner")
    subscribe("valve", "valve essential")
    _ = send("valve", "PUB valve {"é".repeat(50)}")
    for id in 1..5 {
      expect send("valve", "REACT {id} valve x{"é".repeat(50)}").starts_with("OK 1\nMSG {id + 1} ")
    }

    // The report has the payload's first 80 bytes, less any character that they'd split.
    expect receive("owner")
      == "LOOP 1 repeating uncut\nSTEP 1/1 valve valve essential 2 valve x{"é".repeat(39)}\n"
    expect send("owner", "RESUME 1\nLOOPS") == "ERR not_cut\nOK 1\nLOOP 1 repeating uncut\n"
  })
}

test "each chain's uncut loop is reported once, and is still cut when it stops being essential" {
  with_repeats(0, () => {
    for client in ["owner", "a"] { sign_in(client) }
    (first, second, third) =
      ("LOOP 1 repeating uncut\n", "LOOP 2 repeating uncut\n", "LOOP 3 repeating suspended a x\n")
    turns: List<(Text, Text, Text)> = [
      ("SUB x essential", "OK\n", ""),
      ("PUB x one", "OK 1\nMSG 1 x x one\n", ""),
      ("REACT 1 x", "OK 1\nMSG 2 x x\n", "{first}STEP 1/1 a x essential 1 x one\n"),
      ("REACT 2 x", "OK 1\nMSG 3 x x\n", ""),
      ("PUB x two", "OK 1\nMSG 4 x x two\n", ""),
      ("REACT 4 x", "OK 1\nMSG 5 x x\n", "{second}STEP 1/1 a x essential 4 x two\n"),
      ("SUB x low", "OK\n", ""),
      ("REACT 3 x", "OK 0\nSUSPENDED x\n", "{third}STEP 1/1 a x essential 3 x\n"),
    ]
    for (command, reply, report) in turns {
      expect send("a", command) == reply and receive("owner") == report
    }

    expect send("owner", "LOOPS") == "OK 3\n{first}{second}{third}" and receive("a") == ""
  })
}
