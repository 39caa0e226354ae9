// Finds the scripts that stay far behind in answering. An answer is late if its cause has been
// forgotten, and then a loop that it's in can't be traced.
import shared_state { Table, Visitor }

// A script is far behind while it has this many late answers outstanding at once. A slow timer has
// only a few, however long it runs.
const far_behind = 50

// It may stay so for this many times as many ids as the broker remembers for a client. That leaves
// time to find a loop in an ordinary flood, where one cut does less harm than a trim.
const patience_factor = 200

data LateAnswer {
  cause: Int,
  next_id: Int,  // Every message with a lower id had been sent by the time of this answer.
}

data Lag {
  answers: List<LateAnswer> = [],  // the latest few, whose causes were all waiting at the same time
  since: Int? = none,              // the id from which it has been far behind without a break
}

pub type Lateness { patience: Int, lags: Table<Text, Lag> = Table() }

pub fn Lateness.new(memory: Size) -> Lateness { Lateness { patience: patience_factor * memory } }

pub fn Lateness.visit_tables(edit self, edit visitor: Visitor) { @lags.visit(edit visitor) }

// Notes a late answer. Returns true if its client has been far behind for too long, and then gives
// it a fresh start.
pub fn Lateness.add(edit self, client: Str, cause: Int, next_id: Int) -> Bool {
  edit lag = @lags.get_or_insert(client, Lag {})
  lag.add(LateAnswer { cause, next_id })
  is_too_long = lag.length() > @patience
  if is_too_long { @lags.remove(client) }
  is_too_long
}

fn Lag.add(edit self, answer: LateAnswer) {
  if @answers.any(earlier => earlier.cause == answer.cause) { return }

  // If a cause was sent after one of these answers, the script may have caught up in between.
  if @answers.any(earlier => answer.cause >= earlier.next_id) {
    @answers.retain(earlier => answer.cause < earlier.next_id)
    @since = none
  }

  @answers.push(answer)
  if @answers.size > far_behind { _ = @answers.remove(0) }
  if @answers.size == far_behind and @answers.map(it => it.cause).max() is some(newest) {
    @since = min(@since else newest, newest)
  }
}

// For how many ids the script is known to have been far behind. That ends at the first of its
// latest answers, since it may have had no others to give.
fn Lag.length(self) -> Int {
  first = @since else return 0
  @answers[0].next_id - first
}
