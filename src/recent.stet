// A table that keeps only the latest rows for each client, so that a busy client can't push out the
// rows of a quiet one.
import shared_state { Queue, Table, Visitor }

pub type Recent<K: Key + Copy + Owned, V: Copy + Owned> {
  max_per_client: Size,
  rows: Table<K, V> = Table(),
  arrivals: Table<Text, Queue<K>> = Table(),  // each client's keys, oldest first
}

pub fn Recent.new<K: Key + Copy + Owned, V: Copy + Owned>(max_per_client: Size) -> Recent<K, V> {
  Recent { max_per_client }
}

pub fn Recent.visit_tables(edit self, edit visitor: Visitor) {
  @rows.visit(edit visitor)
  @arrivals.visit_with_rows(edit visitor, (keys, inner) => keys.visit(edit inner))
}

pub fn Recent.get(self, key: K) -> read V? { @rows.get(key) }

// Replacing a row doesn't make it any younger.
pub fn Recent.put(edit self, client: Str, key: K, take row: V) {
  claim every other: K {
    @get(other) is none
      or identical(@get(other), some(row))
      or identical(@get(other), (old self).get(other))
  }

  is_new = not @rows.has(key)
  @rows.put(key, row)
  if not is_new { return }

  edit keys = @arrivals.get_or_insert(client, Queue())
  keys.push_back(key)
  if keys.size() > @max_per_client and keys.pop_front() is some(oldest) { @rows.remove(oldest) }
}

test "a client's oldest row makes way, and other clients keep theirs" {
  var recent = Recent<Int, Text>.new(2)
  recent.put("quiet", 1, "a")
  for key in [2, 3, 2, 4] { recent.put("busy", key, "b") }

  expect [1, 2, 3, 4].filter(key => recent.get(key) is not none) == [1, 3, 4]
}
