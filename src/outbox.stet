// The lines that wait to be sent on one connection. The hub decides how many may.
import shared_state { Visitor }
import ./endings { Ending }
import ./spool { Spool }

// One or more whole lines, which may count toward their client's falling behind.
pub data Lines { text: Text, is_counted: Bool = true }

pub spec fn Lines.counted_size(self) -> Size {
  if @is_counted { @text.size } else { 0 }
}

// What a session has to send next. If there's an ending, nothing follows this text.
pub data Output { text: Text = "", ending: Ending? = none }

pub type Outbox {
  pub readonly session_number: Int,
  spool: Spool = Spool(),
  pub readonly lines: ProofOnly<List<Lines>> = proof_only([]),  // what's in the spool
  pub readonly counted_size: Int = 0,                           // in bytes, of the lines that count
  pub readonly ending: Ending? = none,
}
  claim @spool.text() == @lines.map(it => it.text).join("")
  claim @counted_size == @lines.sum(lines => lines.counted_size())

pub fn Outbox.new(session_number: Int) -> Outbox { Outbox { session_number } }

pub fn Outbox.visit_tables(edit self, edit visitor: Visitor) { @spool.visit(edit visitor) }

// In bytes, of all that's waiting.
pub fn Outbox.size(self) -> Int { @spool.size }

pub fn Outbox.uncounted_size(self) -> Int { @size() - @counted_size }

pub fn Outbox.is_open(self) -> Bool { @ending is none }

// From now on, its session only sends what's waiting, and then ends.
pub fn Outbox.close(edit self, ending: Ending) { @ending = ending }

pub fn Outbox.add(edit self, text: Text, is_counted: Bool) {
  claim @lines == old @lines + [Lines { text, is_counted }]
  claim @counted_size == old @counted_size + if is_counted { text.size } else { 0 }
  claim @session_number == old @session_number and @ending == old @ending

  @spool.add(text)
  @lines = proof_only(@lines + [Lines { text, is_counted }])
  if is_counted { @counted_size += text.size }
}

pub fn Outbox.drain(edit self) -> Output {
  claim result.text == (old @lines).map(it => it.text).join("") and @lines.is_empty()
  claim @session_number == old @session_number and @ending == old @ending

  @lines = proof_only([])
  @counted_size = 0
  Output { text: @spool.take_all(), ending: @ending }
}
