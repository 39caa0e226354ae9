// Reads the MSG lines that a client has been sent.

pub data Received { id: Int, topic: Text, payload: Text }

// Returns none for any other kind of line.
pub fn parse_message(line: Str) -> Received? {
  (id, after_id) = (try line.strip_prefix("MSG ")).cut(' ')
  (_filter, after_filter) = (after_id else panic("a MSG has a filter")).cut(' ')
  (topic, payload) = (after_filter else panic("a MSG has a topic")).cut(' ')
  Received { id: id.to_int() else panic("an id is a number"), topic, payload: payload else "" }
}

pub fn messages(text: Str) -> List<Received> { text.lines().filter_map(parse_message) }

pub fn message_ids(text: Str) -> List<Int> { messages(text).map(it => it.id) }

// Returns none unless the text is one MSG line and nothing else.
pub fn only_message(text: Str) -> Received? {
  [line] = text.lines() else return none
  parse_message(line)
}
