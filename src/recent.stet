// A table that keeps only the latest rows for each client, so that a busy client can't push out the
// rows of a quiet one.
import shared_state { Table, Visitor }
import ./fifo { Fifo }

pub type Recent<K: Key + Copy + Owned, V: Copy + Owned> {
  pub readonly max_per_client: Size,
  rows: Table<K, V> = Table(),
  arrivals: Table<Text, Fifo<K>> = Table(),            // each client's keys, oldest first
  added: ProofOnly<List<(Text, K)>> = proof_only([]),  // the client and key of every new row
}
  // A row is kept until its client has added `max_per_client` newer ones.
  claim every key: K {
    if @rows.has(key) {
      first_client(@added, key) is not none
    } else {
      first_client(@added, key) is none or rows_since(@added, key) >= @max_per_client
    }
  }

  claim every client: Text {
    if @arrivals.get(client) is some(keys) {
      is_in_line(keys.items, client, @added, @max_per_client)
    }
  }

spec fn first_client<K: Key>(added: [(Text, K)], key: K) -> Text? {
  (client, latest) = added.last() else return none
  first_client(added[..added.size - 1], key) else if latest == key { some(client) } else { none }
}

spec fn rows_since<K: Key>(added: [(Text, K)], key: K) -> Int {
  claim result >= 0
  claim if first_client(added, key) is none { result == 0 }

  (client, _) = added.last() else return 0
  earlier = added[..added.size - 1]
  rows_since(earlier, key) + Int(first_client(earlier, key) == client)
}

// Each key is at least as old as the number that are behind it, unless it's too old anyway.
spec fn is_in_line<K: Key>(keys: [K], client: Text, added: [(Text, K)], limit: Int) -> Bool {
  every at, key in keys {
    age = rows_since(added, key)
    age >= limit or (first_client(added, key) == client and age >= keys.size - 1 - at)
  }
}

// The client that first put this key, if any has.
pub spec fn Recent.client_of(self, key: K) -> Text? { first_client(@added, key) }

// How many new rows that client has put since.
pub spec fn Recent.age(self, key: K) -> Int { rows_since(@added, key) }

pub fn Recent.new<K: Key + Copy + Owned, V: Copy + Owned>(max_per_client: Size) -> Recent<K, V> {
  claim result.max_per_client == max_per_client
  claim every key: K { result.get(key) is none and result.client_of(key) is none }

  Recent { max_per_client }
}

pub fn Recent.visit_tables(edit self, edit visitor: Visitor) {
  @rows.visit(edit visitor)
  @arrivals.visit_with_rows(edit visitor, (keys, inner) => keys.visit(edit inner))
}

pub fn Recent.get(self, key: K) -> read V? { @rows.get(key) }

// Replacing a row doesn't make it any younger.
pub fn Recent.put(edit self, client: Str, key: K, take row: V) {
  // Nothing else changes, except that a row that's too old may be forgotten.
  claim every other: K {
    identical(@get(other), if other == key { some(row) } else { (old self).get(other) })
      or (@get(other) is none and @age(other) >= @max_per_client)
  }

  claim every other: K {
    @client_of(other)
      == ((old self).client_of(other) else if other == key { some(client) } else { none })
  }

  claim every other: K {
    @age(other)
      == (old self).age(other)
        + Int((old self).get(key) is none and (old self).client_of(other) == client)
  }

  is_new = not @rows.has(key)
  @rows.put(key, row)
  if not is_new { return }

  @added = proof_only(@added + [(client, key)])
  edit keys = @arrivals.get_or_insert(client, Fifo())
  keys.push(key)
  if keys.size() > @max_per_client and keys.pop() is some(oldest) { @rows.remove(oldest) }
}

test "a client's oldest row makes way, and other clients keep theirs" {
  var recent = Recent<Int, Text>.new(2)
  recent.put("quiet", 1, "a")
  for key in [2, 3, 2, 4] { recent.put("busy", key, "b") }

  expect [1, 2, 3, 4].filter(key => recent.get(key) is not none) == [1, 3, 4]
}
