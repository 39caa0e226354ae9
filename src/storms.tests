// Draws scripts that answer all that they get, in storms too large for the broker to remember. Its
// memory is made short, so that a small storm is enough.
import ./testing/house { House }
import ./hub { Session }
import ./testing/received { message_ids }
import ./topics { Filter, Topic }

const memory = 100

type Room = hall | yard

data Habit { hears: Room, says: Room, copies: Int where 1 <= it <= 2 }

type Script { session: Session, habit: Habit, unanswered: Deque<Int> = Deque() }

// Has a script read its messages and answer the oldest. Returns false if it has none.
fn House.take_turn(edit self, edit script: Script) -> Bool {
  for id in message_ids(@read(script.session)) { script.unanswered.push_back(id) }

  cause = script.unanswered.pop_front() else return false
  for _ in 0..script.habit.copies {
    @publish(script.session, Topic(script.habit.says.name), cause: cause)
  }

  true
}

type Crowd = List<Habit> where 1 <= it.size <= 8

test "any storm ends, and an essential subscription hears all of it" (crowd: Crowd, starts: u8) {
  set_time_limit(120s)
  var house = House(memory: memory), scripts = List<Script>()
  for at, habit in crowd {
    scripts.push(Script {
      session: house.join_with("s{at}", Filter(habit.hears.name), :normal),
      habit,
    })
  }

  valve = house.join_with("valve", "#", :essential)
  for _ in 0..starts { house.publish(valve, "hall") }

  var published = Int(starts), heard = 0
  loop {
    before = published
    for edit script in scripts {
      if house.take_turn(edit script) { published += script.habit.copies }
    }

    heard += message_ids(house.read(valve)).size
    if published == before { break }
    expect published < 100_000
  }

  expect heard == published
}

test "an echo ends, however many messages are going round and however many repeats it has" {
  (starts, repeats) = (each(49, 101, 149, 150, 700, 800, 1_600, 20_001), each(8, 300))
  var house = House(repeats, memory: memory)
  var script = Script {
    session: house.join_with("echo", "hall", :normal),
    habit: Habit { hears: :hall, says: :hall, copies: 1 },
  }

  for _ in 0..starts { house.publish(script.session, "hall") }

  var turns = 0
  while house.take_turn(edit script) {
    turns += 1
    expect turns < 100_000
  }
}
