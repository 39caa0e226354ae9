// Draws scripts that answer all that they get, in storms too large for the broker to remember. Its
// memory is made short, so that a small storm is enough.
import ./history { FirstId }
import ./testing/house { House }
import ./hub { Session }
import ./testing/received { message_ids }
import ./topics { Filter, Topic }

const memory = 100  // Like the real one, it holds more than the few answers that a timer may owe.

type Room = hall | yard

data Habit { hears: Room, says: Room, copies: Int where 1 <= it <= 2 }

type Script { session: Session, habit: Habit, unanswered: Deque<Int> = Deque() }

// Has a script read its messages and answer the oldest. Returns false if it has none.
fn House.take_turn(edit self, edit script: Script) -> Bool {
  for id in message_ids(@read(script.session)) { script.unanswered.push_back(id) }

  cause = script.unanswered.pop_front() else return false
  for _ in 0..script.habit.copies {
    @publish(script.session, Topic(script.habit.says.name), cause: cause)
  }

  true
}

type Crowd = List<Habit> where 1 <= it.size <= 8

test "any storm ends, and an essential subscription hears all of it" (crowd: Crowd, starts: u8) {
  set_time_limit(120s)
  var house = House(memory: memory), scripts = List<Script>()
  for at, habit in crowd {
    scripts.push(Script {
      session: house.join_with("s{at}", Filter(habit.hears.name), :normal),
      habit,
    })
  }

  valve = house.join_with("valve", "#", :essential)
  for _ in 0..starts { house.publish(valve, "hall") }

  var published = Int(starts), heard = 0
  loop {
    before = published
    for edit script in scripts {
      if house.take_turn(edit script) { published += script.habit.copies }
    }

    heard += message_ids(house.read(valve)).size
    if published == before { break }
    expect published < 100_000
  }

  expect heard == published
}

test "an echo ends, however many messages are going round and however many repeats it has" {
  (starts, repeats) = (each(49, 101, 149, 150, 700, 800, 1_600, 20_001), each(8, 300))
  var house = House(repeats, memory: memory)
  var script = Script {
    session: house.join_with("echo", "hall", :normal),
    habit: Habit { hears: :hall, says: :hall, copies: 1 },
  }

  for _ in 0..starts { house.publish(script.session, "hall") }

  var turns = 0
  while house.take_turn(edit script) {
    turns += 1
    expect turns < 100_000
  }
}

// ## Who is far behind

// A timer that hears every tick, with an owner who's connected.
type Clockwork { house: House, owner: Session, timer: Session }

fn Clockwork.new(first_id: FirstId = 1) -> Clockwork {
  var house = House(memory: memory, first_id: first_id)
  (owner, timer) =
    (house.join_with("owner", "news", :low), house.join_with("timer", "tick", :normal))
  _ = house.read(owner)
  Clockwork { house, owner, timer }
}

// Publishes as the owner, who shouldn't have been told anything, and returns the timer's ids.
fn Clockwork.tick(edit self, count: Size, topic: Topic = "tick") -> List<Int> {
  for _ in 0..count { @house.publish(@owner, topic) }

  expect @house.read(@owner) == "OK 1\n".repeat(count)
  message_ids(@house.read(@timer))
}

// Returns what the timer is sent.
fn Clockwork.answer(edit self, causes: [Int]) -> Text {
  for cause in causes { @house.publish(@timer, "log", cause: cause) }

  @house.read(@timer)
}

fn untraced(count: Size) -> Text { "OK 0 untraced\n".repeat(count) }

const patience = 200 * memory

test "a script that's far behind is trimmed when its time is up, and may subscribe again" {
  var clockwork = Clockwork()
  clockwork.house.subscribe(clockwork.timer, "stop", :essential)

  // It's far behind from the 50th of these.
  ids = clockwork.tick(49 + patience)
  expect clockwork.answer(ids[..50]) == untraced(50)

  // It takes 50 more answers to show that it still was at the next id.
  _ = clockwork.tick(1)
  expect clockwork.answer(ids[50..100]) == untraced(50) + "DROPPED tick\n"
  expect clockwork.house.read(clockwork.owner) == "SLOW timer trimmed\n"

  // It has nothing more to lose.
  expect clockwork.answer(ids[..50]) == untraced(50)
  expect clockwork.tick(1, "stop").size == 1

  clockwork.house.subscribe(clockwork.timer, "tick", :normal)
  expect clockwork.answer(ids[..49]) == "OK\n" + untraced(49)
  expect clockwork.answer([ids[49]]) == untraced(1) + "DROPPED tick\n"
}

// In these two, each round has a multiple of 61 messages, so no answer is to a sampled chain.
test "a timer with a few late answers outstanding loses nothing, however many it gives" {
  var clockwork = Clockwork()
  for _ in 0..3 {
    ids = clockwork.tick(400 * 61)
    expect clockwork.answer(List.filled_by(8 * 61, at => ids[at % 49])) == untraced(8 * 61)
  }
}

test "a script that catches up after each flood loses nothing" {
  var clockwork = Clockwork()
  for _ in 0..5 {
    ids = clockwork.tick(200 * 61 + 1)
    expect clockwork.answer(ids[..60]) == untraced(60)
  }
}

test "ids that aren't from this run are never late" {
  var clockwork = Clockwork(first_id: 1_000)
  _ = clockwork.tick(patience + 1_000)
  start = each(0, 900, 50_000, Int.max_value() - 100)
  expect clockwork.answer(List.filled_by(100, at => start + at)) == untraced(100)
}

test "an answer is never late while its cause is remembered" {
  var house = House(memory: memory)
  (timer, sensor) =
    (house.join_with("timer", "tick", :normal), house.join_with("sensor", "noise", :low))
  for at in 0..patience + 1_000 {
    house.publish(sensor, if at < 100 { "tick" } else { "noise" })
  }

  for id in message_ids(house.read(timer)) { house.publish(timer, "log", cause: id) }

  expect house.read(timer) == "OK 0\n".repeat(100)
}
