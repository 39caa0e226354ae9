const memory = 1
const patience = 200

type Batch = Int where 0 <= it <= 70

type Event =
  | pass(u8)    // These ids go to others, or are answered in time.
  | owe(Batch)  // These go to the script, which will answer them late.
  | answer_oldest(Batch)
  | answer_newest(Batch)
  | repeat_an_answer(u8)

type Script {
  lateness: Lateness = Lateness(memory),
  next_id: Int = 0,
  owed: Deque<Int> = Deque(),
  answered_at: Map<Int, Int> = Map(),  // for each cause, the next id at its latest answer
}

// The most ids in a row that went out while 50 of the script's answers were outstanding.
fn Script.longest_far_behind(self) -> Int {
  var changes = List.filled(@next_id + 1, 0)
  for cause, end in @answered_at {
    changes[cause] += 1
    changes[end] -= 1
  }

  var outstanding = 0, run = 0, longest = 0
  for change in changes {
    outstanding += change
    run = if outstanding >= 50 { run + 1 } else { 0 }
    longest = max(longest, run)
  }

  longest
}

fn Script.answer(edit self, cause: Int) {
  @answered_at[cause] = @next_id
  if @lateness.add("script", cause, @next_id) {
    expect @longest_far_behind() > patience
    @answered_at.clear()
  }
}

test "a script is only trimmed if it was far behind throughout" (events: [Event; 30]) {
  var script = Script {}
  for event in events {
    match event {
      :pass(count) => script.next_id += count
      :owe(count) => for _ in 0..count {
        script.owed.push_back(script.next_id)
        script.next_id += 1
      }
      :answer_oldest(count) => for _ in 0..count {
        script.answer(script.owed.pop_front() else break)
      }
      :answer_newest(count) => for _ in 0..count {
        script.answer(script.owed.pop_back() else break)
      }
      :repeat_an_answer(at) => if script.answered_at.keys().get(at) is some(id) {
        script.answer(id)
      }
    }
  }
}
