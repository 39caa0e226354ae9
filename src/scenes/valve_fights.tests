// Fights that go through a valve, so that a round passes through its subscription several times.
import server/scenarios
import ../main { with_defaults }
import ../testing/clients { receive, send, sign_in, subscribe }
import ../testing/garden { Garden, Script, saver, settled_garden, soil, soil_cut, valve }
import ../testing/received { messages }

with scenarios

test "a fight through a valve is one loop, and the saver has the last word" {
  with_defaults(() => {
    garden = settled_garden([saver, soil, valve], "on")
    expect garden.lines("owner") == [
      soil_cut,
      "STEP 1/4 valve sprinklers/set essential 22 sprinklers/set off",
      "STEP 2/4 soil sprinklers/state normal 24 sprinklers/state off",
      "STEP 3/4 valve sprinklers/set essential 25 sprinklers/set on",
      "STEP 4/4 saver sprinklers/state high 26 sprinklers/state on",
    ]
    expect garden.suspended() == ["soil"]
    expect garden.lines("soil").last() == "SUSPENDED sprinklers/state"
    expect garden.lines("valve").last() == "MSG 28 sprinklers/set sprinklers/set off"
  })
}

test "the saver still answers if the fight is cut while the water is on" {
  with_defaults(() => {
    garden = settled_garden([saver, soil, valve], "off")
    expect garden.report() == [soil_cut, "valve 22", "saver 23", "valve 25", "soil 27"]
    expect garden.lines("valve").last_items(2)
      == ["MSG 28 sprinklers/set sprinklers/set on", "MSG 30 sprinklers/set sprinklers/set off"]
  })
}

test "the fight is cut at soil if the valve is only high, or the saver is essential" {
  with_defaults(() => {
    scripts: List<Script> = if each(true, false) {
      [saver, soil, Script { ..valve, subscription: "sprinklers/set high" }]
    } else {
      [Script { ..saver, subscription: "sprinklers/state essential" }, soil, valve]
    }

    garden = settled_garden(scripts, "on")
    expect garden.report() == [soil_cut, "valve 22", "soil 24", "valve 25", "saver 26"]
  })
}

test "a fight through a valve and a relay is one loop" {
  with_defaults(() => {
    relay = Script { ..valve, client: "relay", subscription: "sprinklers/raw essential" }
    garden = settled_garden([saver, soil, Script { ..valve, says: "sprinklers/raw" }, relay], "on")
    expect garden.report()
      == [soil_cut, "valve 29", "relay 30", "soil 32", "valve 33", "relay 34", "saver 35"]
    expect garden.lines("valve").last() == "MSG 37 sprinklers/set sprinklers/set off"
  })
}

test "three scripts that take turns at a valve are one loop, wherever it starts" {
  with_defaults(() => {
    timer = Script {
      client: "timer",
      subscription: "sprinklers/state low",
      says: "sprinklers/set",
      answers: [("drip", "on")],
    }

    scripts = [saver, Script { ..soil, answers: [("off", "drip")] }, valve, timer]
    garden = settled_garden(scripts, each("on", "off", "drip"))
    expect garden.report()[0] == "LOOP 1 repeating suspended timer sprinklers/state"
    expect garden.report().size == 1 + 6 and garden.suspended() == ["timer"]
    expect garden.lines("valve").last() is some(line) and line.ends_with(" drip")
  })
}

test "what still loops after a cut gets its own cut" {
  with_defaults(() => {
    var garden = Garden([saver, soil, valve], "on")
    while garden.suspended().is_empty() { expect garden.step() }

    garden.scripts[0].answers.push(("off", "off"))
    garden.settle()
    expect garden.report()[..5] == [soil_cut, "valve 22", "soil 24", "valve 25", "saver 26"]
    expect garden.report()[5] == "LOOP 2 repeating suspended saver sprinklers/state"
    expect garden.report()[6..].map(step => Text(step.cut(' ').0)) == ["valve", "saver"]
    expect garden.lines("valve").size <= 10 + 9
  })
}

test "a script that answered once, early on, is no part of a loop" {
  with_defaults(() => {
    garden = settled_garden([Script { ..saver, answers: [("on", "on")] }, soil, valve], "off")
    expect garden.report()
      == ["LOOP 1 repeating suspended saver sprinklers/state", "valve 25", "saver 26"]
    expect garden.suspended() == ["saver"]
  })
}

// ## Subscriptions that are made for one reply

// Has a client react to its latest new message with that payload. Returns false if there's none.
fn react_to(client: Str, payload: Str, reaction: Str) -> Bool {
  message = messages(receive(client)).last_where(it => it.payload == payload) else return false
  expect send(client, "REACT {message.id} {reaction}").starts_with("OK ")
  true
}

test "a fight is cut even if a script asks for a reading on a new subscription each time" {
  with_defaults(() => {
    for script in [saver, soil, valve] { subscribe(script.client, script.subscription) }

    subscribe("sensor", "moisture/ask essential")
    sign_in("owner")
    expect send("owner", "PUB sprinklers/set on") == "OK 1\n"
    for round in 0..10 {
      expect react_to("valve", "on", "sprinklers/state on")
      expect react_to("saver", "on", "sprinklers/set off")
      expect react_to("valve", "off", "sprinklers/state off")
      if not react_to("soil", "off", "moisture/ask {round}") { break }

      expect send("soil", "SUB moisture/{round} low") == "OK\n"
      expect react_to("sensor", "{round}", "moisture/{round} dry")
      expect react_to("soil", "dry", "sprinklers/set on")
      expect send("soil", "UNSUB moisture/{round}") == "OK\n"
    }

    expect receive("owner").lines().filter(it => it.starts_with("LOOP ")) == [soil_cut]
    expect receive("valve") == ""
  })
}
