// Draws scripts that answer all that they get, in storms too large for the broker to remember. Its
// memory is made short, so that a small storm is enough.
import shared_state { Tx }
import ./hub { Hub, Session }
import ./links { Importance }
import ./loops { Allowance }
import ./topics { Filter, Topic }

const memory = 20

type Room = hall | yard

data Habit { hears: Room, says: Room, copies: Int where 1 <= it <= 2 }

type Script { session: Session, habit: Habit, unanswered: Deque<Int> = Deque() }

type House { hub: Hub = Hub(Allowance { repeats: 8, spread: 200 }, memory: memory) }

fn House.join(edit self, client: Str, filter: Filter, importance: Importance) -> Session {
  var tx = Tx.for_test()
  session = @hub.join(edit tx, client)
  @hub.run(edit tx, session, :subscribe(filter, importance))
  session
}

fn House.send(edit self, session: Session, topic: Topic, cause: Int? = none) {
  var tx = Tx.for_test()
  @hub.run(edit tx, session, :publish(topic, "", cause))
}

fn message_ids(text: Str) -> List<Int> {
  text.lines().filter_map(line => (try line.strip_prefix("MSG ")).cut(' ').0.to_int())
}

// Has a script read its messages and answer the oldest. Returns false if it has none.
fn House.take_turn(edit self, edit script: Script) -> Bool {
  for id in message_ids(@hub.take_output(script.session).text) { script.unanswered.push_back(id) }

  cause = script.unanswered.pop_front() else return false
  for _ in 0..script.habit.copies { @send(script.session, Topic(script.habit.says.name), cause) }

  true
}

type Crowd = List<Habit> where 1 <= it.size <= 8

test "any storm ends, and an essential subscription hears all of it" (crowd: Crowd, starts: u8) {
  set_time_limit(120s)
  var house = House {}, scripts = List<Script>()
  for at, habit in crowd {
    scripts.push(Script { session: house.join("s{at}", Filter(habit.hears.name), :normal), habit })
  }

  valve = house.join("valve", "#", :essential)
  for _ in 0..starts { house.send(valve, "hall") }

  var published = Int(starts), heard = 0
  loop {
    before = published
    for edit script in scripts {
      if house.take_turn(edit script) { published += script.habit.copies }
    }

    heard += message_ids(house.hub.take_output(valve).text).size
    if published == before { break }
    expect published < 100_000
  }

  expect heard == published
}
