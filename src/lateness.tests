import ./history { FirstId }
import ./hub { Session }
import ./testing/house { House }
import ./testing/received { message_ids }
import ./topics { Topic }

// ## Who is far behind

type Batch = Int where 0 <= it <= 70

type Event =
  | pass(u8)    // These ids go to others, or are answered in time.
  | owe(Batch)  // These go to the script, which will answer them late.
  | answer_oldest(Batch)
  | answer_newest(Batch)
  | repeat_an_answer(u8)

// With a memory of 1, a script may be far behind for 200 ids.
type Script {
  lateness: Lateness = Lateness(memory: 1),
  next_id: Int = 0,
  owed: Deque<Int> = Deque(),
  answered_at: Map<Int, Int> = Map(),  // for each cause, the next id at its latest answer
}

// The most ids in a row that went out while 50 of the script's answers were outstanding.
fn Script.longest_far_behind(self) -> Int {
  var changes = List.filled(@next_id + 1, 0)
  for cause, end in @answered_at {
    changes[cause] += 1
    changes[end] -= 1
  }

  var outstanding = 0, run = 0, longest = 0
  for change in changes {
    outstanding += change
    run = if outstanding >= 50 { run + 1 } else { 0 }
    longest = max(longest, run)
  }

  longest
}

fn Script.answer(edit self, cause: Int) {
  @answered_at[cause] = @next_id
  if @lateness.add("script", cause, @next_id) {
    expect @longest_far_behind() > 200
    @answered_at.clear()
  }
}

test "a script is only trimmed if it was far behind throughout" (events: [Event; 30]) {
  var script = Script {}
  for event in events {
    match event {
      :pass(count) => script.next_id += count
      :owe(count) => for _ in 0..count {
        script.owed.push_back(script.next_id)
        script.next_id += 1
      }
      :answer_oldest(count) => for _ in 0..count {
        script.answer(script.owed.pop_front() else break)
      }
      :answer_newest(count) => for _ in 0..count {
        script.answer(script.owed.pop_back() else break)
      }
      :repeat_an_answer(at) => if script.answered_at.keys().get(at) is some(id) {
        script.answer(id)
      }
    }
  }
}

// ## What the hub does about it

const memory = 100  // Like the real one, it holds more than the few answers that a timer may owe.
const patience = 200 * memory

// A timer that hears every tick, with an owner who's connected.
type Clockwork { house: House, owner: Session, timer: Session }

fn Clockwork.new(first_id: FirstId = 1) -> Clockwork {
  var house = House(memory: memory, first_id: first_id)
  (owner, timer) =
    (house.join_with("owner", "news", :low), house.join_with("timer", "tick", :normal))
  _ = house.read(owner)
  Clockwork { house, owner, timer }
}

// Publishes as the owner, who shouldn't have been told anything, and returns the timer's ids.
fn Clockwork.tick(edit self, count: Size, topic: Topic = "tick") -> List<Int> {
  for _ in 0..count { @house.publish(@owner, topic) }

  expect @house.read(@owner) == "OK 1\n".repeat(count)
  message_ids(@house.read(@timer))
}

// Returns what the timer is sent.
fn Clockwork.answer(edit self, causes: [Int]) -> Text {
  for cause in causes { @house.publish(@timer, "log", cause: cause) }

  @house.read(@timer)
}

fn untraced(count: Size) -> Text { "OK 0 untraced\n".repeat(count) }

test "a script that's far behind is trimmed when its time is up, and may subscribe again" {
  var clockwork = Clockwork()
  clockwork.house.subscribe(clockwork.timer, "stop", :essential)

  // It's far behind from the 50th of these.
  ids = clockwork.tick(49 + patience)
  expect clockwork.answer(ids[..50]) == untraced(50)

  // It takes 50 more answers to show that it still was at the next id.
  _ = clockwork.tick(1)
  expect clockwork.answer(ids[50..100]) == untraced(50) + "DROPPED tick\n"
  expect clockwork.house.read(clockwork.owner) == "SLOW timer trimmed\n"

  // It has nothing more to lose.
  expect clockwork.answer(ids[..50]) == untraced(50)
  expect clockwork.tick(1, "stop").size == 1

  clockwork.house.subscribe(clockwork.timer, "tick", :normal)
  expect clockwork.answer(ids[..49]) == "OK\n" + untraced(49)
  expect clockwork.answer([ids[49]]) == untraced(1) + "DROPPED tick\n"
}

// In these two, each round has a multiple of 61 messages, so no answer is to a sampled chain.
test "a timer with a few late answers outstanding loses nothing, however many it gives" {
  var clockwork = Clockwork()
  for _ in 0..3 {
    ids = clockwork.tick(400 * 61)
    expect clockwork.answer(List.filled_by(8 * 61, at => ids[at % 49])) == untraced(8 * 61)
  }
}

test "a script that catches up after each flood loses nothing" {
  var clockwork = Clockwork()
  for _ in 0..5 {
    ids = clockwork.tick(200 * 61 + 1)
    expect clockwork.answer(ids[..60]) == untraced(60)
  }
}

test "ids that aren't from this run are never late" {
  var clockwork = Clockwork(first_id: 1_000)
  _ = clockwork.tick(patience + 1_000)
  start = each(0, 900, 50_000, Int.max_value() - 100)
  expect clockwork.answer(List.filled_by(100, at => start + at)) == untraced(100)
}

test "an answer is never late while its cause is remembered" {
  var house = House(memory: memory)
  (timer, sensor) =
    (house.join_with("timer", "tick", :normal), house.join_with("sensor", "noise", :low))
  for at in 0..patience + 1_000 {
    house.publish(sensor, if at < 100 { "tick" } else { "noise" })
  }

  for id in message_ids(house.read(timer)) { house.publish(timer, "log", cause: id) }

  expect house.read(timer) == "OK 0\n".repeat(100)
}
