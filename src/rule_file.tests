import ./links { Importance }
import ./loops { Allowance }
import ./rules { Change, Count, Scope }

type Client = ann | bob

type Drawn {
  client: Client,
  scope: Int where 0 <= it <= 2,
  rank: Importance?,
  counts: (Count, Count)?,
}

test "whatever the owner's commands make is read back" (steps: List<Drawn>) {
  var all = Rules()
  for step in steps {
    action: rules.Action = match (step.rank, step.counts) {
      (some(rank), _) => :rank(rank)
      (none, some((repeats, spread))) => :allow(Allowance { repeats, spread })
      (none, none) => :clear
    }

    scope = Scope(["*", "#", "a/+"][step.scope])
    all = all.after(Change { client: step.client.name, scope, action }) else all
    expect decode(encode(all)).entries() == all.entries()
  }
}

fn entry(client: Str, scope: Str, rule: Str) -> Text {
  `{"client":"` + client + `","scope":"` + scope + `","rule":{` + rule + "}}"
}

fn file_of(entries: [Text]) -> Text { `{"rules":[` + entries.join(",") + "]}" }

const low = `"rank":"low"`

test "a file is only understood if the broker could have written it" {
  most = List.filled_by(100, i => entry("a", "t{i}", low))
  expect decode(file_of(most)).entries().size == 100

  for contents in [
    Text(`{}`),
    file_of(most + [entry("a", "*", low)]),
    file_of([most[0], most[0]]),
  ] {
    expect decode(contents) fails _
  }

  for (client, scope, rule) in [
    ("a b", "x", low),
    ("a", "#/x", low),
    ("a", "x", ""),
    ("a", "x", `"rank":"top"`),
    ("a", "x", `"rank":"low","limit":1`),
    ("a", "x", `"allowance":{"repeats":1}`),
    ("a", "x", `"allowance":{"repeats":-1,"spread":1}`),
    ("a", "x", `"allowance":{"repeats":1,"spread":100001}`),
  ] {
    expect decode(file_of([entry(client, scope, rule)])) fails _
  }

  whole = file_of(most[..2])
  for size in 0..whole.size { expect decode(whole[..size]) fails _ }
}
